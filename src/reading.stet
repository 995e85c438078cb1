// Reads a score from a file or standard input, without ever holding all of its text.
import io
import ./score { Score }

const byte_order_mark = "\u{feff}"

pub type NoPlayers {}

pub fn read_score(path: Path?) -> Score {
  duel = read_in_order(io.reader_or_stdin(path))
  if duel.performances.is_empty() { fail NoPlayers {} }
  duel
}

fn read_in_order(take input: io.Reader) -> Score {
  var duel = Score.new(), unfinished = 0
  loop {
    is_over = input.fill(unfinished + 1) <= unfinished
    text = input.buffered()
    last_newline = text[unfinished..].find_last('\n')
    end = if is_over { text.size } else { last_newline.map(at => unfinished + at + 1) else 0 }
    duel.add_lines(without_mark(text[..end], input.position()))
    if is_over { return duel }
    unfinished = text.size - end
    input.skip(end)
  }
}

// Drops any byte-order mark from lines that come at the very start of the input.
fn without_mark(lines: [u8], position: Int) -> [u8] {
  if position == 0 { lines.strip_prefix(byte_order_mark) else lines } else { lines }
}
