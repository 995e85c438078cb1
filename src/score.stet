// The plain notation for a duel. Each line is a name, a colon and some beats:
//
//   # A comment
//   Ann: K S H K | S K H S
//   Bo:  KSHSKHSH
//   Ann: H K
//
// Each ASCII letter or digit is one beat on the drum that it stands for. Spaces, tabs and bar lines
// are only for the eye. A name that comes up again carries on with the same performance.
import ./mistakes { Mistake }
import ./notation { bars_per_line, check_comment, decode_line, trim_blanks }
import ./performance { Performance }
import ./player { Player }
import ./roster { Roster }

pub type Score { pub readonly roster: Roster<Performance>, last_player: Size = 0 }
  // Packing runs on over any drum that it knows, so a separator must never have become one.
  claim every _, beats in @roster.entries { has_only_beats(beats) }

spec fn has_only_beats(beats: Performance) -> Bool {
  every drum in beats.drums { is_beat(drum) }
}

pub fn Score.new() -> Score { Score { roster: Roster.new() } }

// Reads whole lines, each of which ends with LF or CR LF, unless it's the last of the score. After
// a mistake, the score has the names up to that point, which may hold an earlier one: see
// `Roster.earliest_mistake`.
pub simd fn Score.add_lines(edit self, text: [u8]) {
  var start: Size = 0
  while start < text.size {
    unread = text[start..]
    @roster.count_line()
    label = (@expected_label(unread) else @read_label(first_line(unread))) catch mistake {
      fail @roster.bad_line(mistake)
    }

    (player, label_size) = label else {
      start += unread.find_or_end('\n') + 1
      continue
    }

    @last_player = player
    end = add_beats(edit @roster.playing_of(player), unread, label_size)
    ending =
      line_ending(unread[end..]) else fail @roster.bad_line(bad_beat(first_line(unread), end))
    start += end + ending
  }
}

// Carries on with the score that was read from the lines after these.
pub fn Score.append(edit self, take later: Score) {
  @roster.append(take later.roster, (edit earlier, beats) => earlier.append(beats))
}

pub fn Score.players(self) -> List<Player> {
  @roster.entries.map((name, beats) => Player { name, beats })
}

// Makes room for each performance to become `times` as long, but for no more than `most_beats` in
// all.
pub fn Score.reserve(edit self, times: Size, most_beats: Size) {
  var total = 1
  for _, beats in @roster.entries { total += beats.size }
  factor = min(times, most_beats / total)
  for position in 0..@roster.entries.size {
    edit beats = @roster.playing_of(position)
    beats.reserve(beats.size * factor)
  }
}

fn first_line(text: [u8]) -> [u8] { text[..text.find_or_end('\n')] }

// Returns the size of the line ending that the text starts with.
inline fn line_ending(text: [u8]) -> Size? {
  match text {
    [] => 0
    ['\n', ..] => 1
    ['\r', '\n', ..] => 2
    else => none
  }
}

// Players usually take their lines in turn, or else carry on. If the text starts with the name of
// such a player, this returns their position and where their beats start. That name has been
// checked already.
inline fn Score.expected_label(self, text: [u8]) -> (Size, Size)? {
  if @roster.entries.is_empty() { return none }
  next = if @last_player + 1 < @roster.entries.size { @last_player + 1 } else { 0 }
  @label_of(next, text) else @label_of(@last_player, text)
}

inline fn Score.label_of(self, player: Size, text: [u8]) -> (Size, Size)? {
  name = @roster.entries.key_at(player)
  if not text.starts_with(name) { return none }
  var colon = name.size
  while text.get(colon) == ' ' { colon += 1 }
  if text.get(colon) == ':' { (player, colon + 1) } else { none }
}

// The same for any name, which may be a new player's. Returns none for a line that has no beats.
fn Score.read_label(edit self, line: [u8]) -> (Size, Size)? {
  text = decode_line(line)
  visible = trim_blanks(text)
  if visible.is_blank() { return none }
  if visible.starts_with("#") {
    check_comment(visible)
    return none
  }

  (label, some(_)) = text.cut(':') else fail Mistake.no_name
  player = @roster.enroll(label, Performance.new()) else fail Mistake.no_name
  (player, label.size + 1)
}

// Adds the beats from `start` on, and returns where there's something other than a beat or a
// separator.
inline fn add_beats(edit beats: Performance, text: [u8], start: Size) -> Size {
  proved require has_only_beats(beats), start <= text.size
  claim has_only_beats(beats)

  // It adds each letter and digit, in order, and passes over nothing else but separators.
  claim start <= result <= text.size
  claim beats.played == old beats.played + text[start..result].filter(is_beat)
  claim every at in start..result { is_beat(text[at]) or is_separator(text[at]) }
  claim result == text.size or not (is_beat(text[result]) or is_separator(text[result]))

  var at = start
  while at < text.size {
    invariant has_only_beats(beats) and start <= at <= text.size

    c = text[at]
    if c == '\n' { break }
    if is_beat(c) {
      count = beats.add_some(text[at..])
      prove every i in at..at + count { is_beat(text[i]) }

      at += count
    } else if is_separator(c) {
      at += 1
    } else {
      break
    }
  }

  at
}

fn bad_beat(line: [u8], at: Size) -> Mistake {
  text = line.utf8() else return :not_utf8

  // All that comes before it in the notation is ASCII, so a character starts here.
  (found, _) = text.decode_char(at) else panic("the line is UTF-8")
  :not_a_beat(text[..at].char_count() + 1, found)
}

fn is_beat(c: u8) -> Bool { c.is_letter() or c.is_digit() }
fn is_separator(c: u8) -> Bool { c is ' ' | '\t' | '|' }

// Writes a performance in this notation, in bars of the given size.
pub fn write(name: Str, beats: [u8], bar_size: Size) -> List<u8> {
  require bar_size >= 1

  var notation = List<u8>()
  for line in beats.chunks(bar_size * bars_per_line) {
    notation.extend("{name}:")
    for bar in line.chunks(bar_size) {
      notation.push(' ')
      notation.extend(bar)
    }

    notation.push('\n')
  }

  notation
}
