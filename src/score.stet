// The plain notation for a duel. Each line is a name, a colon and some beats:
//
//   # A comment
//   Ann: K S H K | S K H S
//   Bo:  KSHSKHSH
//   Ann: H K
//
// Each ASCII letter or digit is one beat on the drum that it stands for. Spaces, tabs and bar lines
// are only for the eye. A name that comes up again carries on with the same performance.
import ./mistakes { BadLine, Mistake }
import ./names
import ./notation { bars_per_line, check_comment, read_name, trim_blanks }
import ./performance { Performance }

// Each player's beats, in the order that the players first appear.
pub type Score {
  pub readonly performances: Map<Text, Performance>,
  pub readonly line_count: Int = 0,
  first_lines: List<Int> = [],  // the line on which each player first appears
  last_player: Size = 0,
}
  // Packing runs on over any drum that it knows, so a separator must never have become one.
  claim every _, beats in @performances { has_only_beats(beats) }

spec fn has_only_beats(beats: Performance) -> Bool {
  every drum in beats.drums { is_beat(drum) }
}

pub fn Score.new() -> Score { Score { performances: Map() } }

// Reads whole lines, each of which ends with LF or CR LF, unless it's the last of the score. After
// a mistake, the score has the names up to that point, which may hold an earlier one: see
// `first_clash`.
pub simd fn Score.add_lines(edit self, text: [u8]) {
  var start: Size = 0
  while start < text.size {
    rest = text[start..]
    @line_count += 1
    (player, label_size) = @expected_label(rest) else @read_label(first_line(rest)) else {
      start += rest.find_or_end('\n') + 1
      continue
    }

    @last_player = player
    end = add_beats(edit @performances.value_at(player), rest, label_size)
    ending = line_ending(rest[end..]) else fail @bad_line(bad_beat(first_line(rest), end))
    start += end + ending
  }
}

// Carries on with the score that was read from the lines after these.
pub fn Score.append(edit self, take later: Score) {
  for player, (name, beats) in take later.performances.into_list() {
    if edit @performances.get(name) is some(earlier) {
      earlier.append(beats)
    } else {
      @performances[name] = beats
      @first_lines.push(@line_count + later.first_lines[player])
    }
  }

  @line_count += later.line_count
}

pub fn Score.first_clash(self) -> BadLine? {
  claim if result is none { has_distinct_names(@performances) }

  clash_among(@performances, @first_lines)
}

pub spec fn has_distinct_names<T>(players: Map<Text, T>) -> Bool {
  every later in 0..players.size {
    every earlier in 0..later {
      not names.are_alike(players.key_at(earlier), players.key_at(later))
    }
  }
}

// Finds the first line whose name differs from an earlier one only in capitals or spaces.
pub fn clash_among<T>(players: Map<Text, T>, first_lines: [Int]) -> BadLine? {
  claim if result is none { has_distinct_names(players) }

  var listed = List<Str>()
  listed.reserve(players.size)
  for player in 0..players.size { listed.push(players.key_at(player)) }

  clash = try names.first_clash(listed)
  mistake = Mistake.name_clash(listed[clash.later], listed[clash.earlier])
  BadLine { number: first_lines[clash.later], mistake }
}

// Makes room for each performance to become `times` as long, but for no more than `most_beats` in
// all.
pub fn Score.reserve(edit self, times: Size, most_beats: Size) {
  var total = 1
  for _, beats in @performances { total += beats.size }
  factor = min(times, most_beats / total)
  for position in 0..@performances.size {
    edit beats = @performances.value_at(position)
    beats.reserve(beats.size * factor)
  }
}

fn Score.bad_line(self, mistake: Mistake) -> BadLine { BadLine { number: @line_count, mistake } }

fn first_line(text: [u8]) -> [u8] { text[..text.find_or_end('\n')] }

// Returns the size of the line ending that the text starts with.
inline fn line_ending(text: [u8]) -> Size? {
  match text {
    [] => 0
    ['\n', ..] => 1
    ['\r', '\n', ..] => 2
    else => none
  }
}

// Players usually take their lines in turn, or else carry on. If the text starts with the name of
// such a player, this returns their position and where their beats start. That name has been
// checked already.
inline fn Score.expected_label(self, text: [u8]) -> (Size, Size)? {
  if @performances.is_empty() { return none }
  next = if @last_player + 1 < @performances.size { @last_player + 1 } else { 0 }
  @label_of(next, text) else @label_of(@last_player, text)
}

inline fn Score.label_of(self, player: Size, text: [u8]) -> (Size, Size)? {
  name = @performances.key_at(player)
  if not text.starts_with(name) { return none }
  var colon = name.size
  while text.get(colon) == ' ' { colon += 1 }
  if text.get(colon) == ':' { (player, colon + 1) } else { none }
}

// The same for any name, which may be a new player's. Returns none for a line that has no beats.
fn Score.read_label(edit self, line: [u8]) -> (Size, Size)? {
  text = line.utf8() else fail @bad_line(:not_utf8)
  visible = trim_blanks(text)
  if visible.is_blank() { return none }
  if visible.starts_with("#") {
    check_comment(visible) catch mistake { fail @bad_line(mistake) }
    return none
  }

  (label, some(_)) = text.cut(':') else fail @bad_line(:no_name)
  name = (read_name(label) catch mistake { fail @bad_line(mistake) }) else fail @bad_line(:no_name)
  player = @performances.position_or_insert(name, Performance.new())
  if player == @first_lines.size { @first_lines.push(@line_count) }
  (player, label.size + 1)
}

// Adds the beats from `start` on, and returns where there's something other than a beat or a
// separator.
inline fn add_beats(edit beats: Performance, text: [u8], start: Size) -> Size {
  proved require has_only_beats(beats), start <= text.size
  claim has_only_beats(beats)

  // It adds each letter and digit, in order, and passes over nothing else but separators.
  claim start <= result <= text.size
  claim beats.played == old beats.played + text[start..result].filter(is_beat)
  claim every at in start..result { is_beat(text[at]) or is_separator(text[at]) }
  claim result == text.size or not (is_beat(text[result]) or is_separator(text[result]))

  var at = start
  while at < text.size {
    invariant has_only_beats(beats) and start <= at <= text.size

    c = text[at]
    if c == '\n' { break }
    if is_beat(c) {
      count = beats.add_some(text[at..])
      prove every i in at..at + count { is_beat(text[i]) }

      at += count
    } else if is_separator(c) {
      at += 1
    } else {
      break
    }
  }

  at
}

fn bad_beat(line: [u8], at: Size) -> Mistake {
  text = line.utf8() else return :not_utf8

  // All that comes before it in the notation is ASCII, so a character starts here.
  (found, _) = text.decode_char(at) else panic("the line is UTF-8")
  :not_a_beat(text[..at].char_count() + 1, found)
}

fn is_beat(c: u8) -> Bool { c.is_letter() or c.is_digit() }
fn is_separator(c: u8) -> Bool { c is ' ' | '\t' | '|' }

// Writes a performance in this notation, in bars of the given size.
pub fn write(name: Str, beats: [u8], bar_size: Size) -> List<u8> {
  require bar_size >= 1

  var notation = List<u8>()
  for line in beats.chunks(bar_size * bars_per_line) {
    notation.extend("{name}:")
    for bar in line.chunks(bar_size) {
      notation.push(' ')
      notation.extend(bar)
    }

    notation.push('\n')
  }

  notation
}
