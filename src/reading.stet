// Reads a score or a tab from a file or standard input, without ever holding all of its text. A
// large score is read in pieces, on all cores.
import cores
import io
import system
import ./mistakes { BadLine }
import ./score { Score }
import ./tab { Tab }

const byte_order_mark = "\u{feff}"

// A piece is large enough to be worth handing to a core.
const piece_bytes = 256 * 1024

pub fn read_score(path: Path?, piece_size: Size = piece_bytes) -> Score {
  require piece_size >= 1

  // No two players have names that differ only in capitals or spaces.
  claim if succeeds { result.roster.has_distinct_names() }

  score = read_input(path, file => read_score_file(file, piece_size), input => read_whole(input))
  score.roster.check()
  score
}

pub fn read_tab(path: Path?) -> Tab {
  // No two players have names that differ only in capitals or spaces.
  claim if succeeds { result.roster.has_distinct_names() }

  var tab = read_input(path, file => read_staves(file.reader()), input => read_staves(input))
  tab.roster.check()
  tab.pack()
  tab
}

// Decides which input is watched for changes. A regular file is, since parts of two versions could
// join into a stutter that's in neither. Anything else is read as it arrives.
fn read_input<T: Owned, E>(
  path: Path?,
  read_watched: fn(io.File) -> T fails E | io.Error,
  read_stream: fn(take io.Reader) -> T fails E | io.Error,
) -> T {
  match open(path) {
    some(file) if file.stat().kind is :file => file.fail_if_changed(() => read_watched(file))
    some(file) => read_stream(file.reader())
    none => read_stream(io.stdin())
  }
}

// Returns none for standard input that isn't a file, is partly read or is open for writing too.
// Such input can't be watched for changes, short of letting the referee read /dev/stdin.
fn open(path: Path?) -> io.File? {
  if path is some(name) { io.open(name) } else { io.open_stdin() }
}

fn read_staves(take input: io.Reader) -> Tab {
  var tab = Tab.new()
  {
    input.each_line(line => tab.add_line(line))
    tab.end_staff()
  } catch BadLine(bad) {
    fail tab.roster.earliest_mistake(bad)
  }

  tab
}

fn read_score_file(file: io.File, piece_size: Size) -> Score {
  is_large = file.size() > 4 * piece_size
  if is_large { read_in_pieces(file, piece_size) } else { read_whole(file.reader()) }
}

fn read_whole(take input: io.Reader) -> Score {
  var score = Score.new()
  read_lines(edit score, input) catch BadLine(bad) { fail score.roster.earliest_mistake(bad) }

  score
}

// Adds the lines that start before the position `end`.
fn read_lines(edit score: Score, take input: io.Reader, end: Size = system.no_limit) {
  var unfinished = 0
  while input.position() < end {
    is_over = input.fill(unfinished + 1) <= unfinished
    text = input.buffered()
    size = if is_over { text.size } else { whole_lines(text, unfinished, end - input.position()) }
    score.add_lines(without_mark(text[..size], input.position()))
    if is_over { break }
    unfinished = text.size - size
    input.skip(size)
  }
}

// Returns the size of the whole lines that start before `end`. None ends in the first `unfinished`
// bytes.
fn whole_lines(text: [u8], unfinished: Size, end: Size) -> Size {
  last = min(max(end - 1, unfinished), text.size)
  if text[last..].find('\n') is some(at) { return last + at + 1 }
  text[unfinished..last].find_last('\n').map(at => unfinished + at + 1) else 0
}

// Drops any byte-order mark from lines that come at the very start of the input.
fn without_mark(lines: [u8], position: Int) -> [u8] {
  if position == 0 { lines.strip_prefix(byte_order_mark) else lines } else { lines }
}

// A piece can't know its line numbers, or whether its names clash with those before it, so its
// mistake waits until it's joined to the earlier pieces.
data Piece { lines: Score, bad_line: BadLine? = none }

fn read_in_pieces(file: io.File, piece_size: Size) -> Score {
  size = file.size()
  piece_count = size.ceil_div(piece_size)
  cores.fold(
    List.filled_by(piece_count, number => number * piece_size),
    :in_order,
    Score.new(),
    start => read_piece(file, start, min(start + piece_size, size), size),
    (edit score, take piece) => {
      (is_first, lines_before) = (score.roster.entries.is_empty(), score.roster.line_count)
      score.append(take piece.lines)
      if piece.bad_line is some(bad) {
        fail score.roster.earliest_mistake(BadLine { ..bad, number: lines_before + bad.number })
      }

      // What remains of the file is likely to be much the same. Room that's never used costs
      // nothing.
      if is_first { score.reserve(piece_count + 1, size) }
    },
  )
}

// Reads the lines that start from `start` up to `end`, in a file of this size.
fn read_piece(file: io.File, start: Size, end: Size, size: Size) -> Piece {
  // The byte before says whether a line starts on the first.
  before = max(start - 1, 0)
  var input = file.reader(at: before, max_bytes: size - before), is_mid_line = start > 0
  while is_mid_line and input.position() < end and input.fill(1) > 0 {
    newline = input.buffered().find('\n')
    is_mid_line = newline is none
    input.skip(newline.map(at => at + 1) else input.buffered().size)
  }

  // The reader only notices a file that has become shorter since it was made.
  if file.size() < size { fail file.error(:busy) }
  var lines = Score.new()
  read_lines(edit lines, input, end) catch BadLine(bad) { return Piece { lines, bad_line: bad } }

  Piece { lines }
}
