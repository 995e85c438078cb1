// The notation for a duel in drum tabs:
//
//   # A comment
//   Ann:
//   HH|x-x-|x-x-|
//   BD|o---|o---|
//
// A line with a colon names the player of the rows below it, unless a bar line comes before the
// colon. Rows that follow one another make a staff, and a blank line or a name ends it. The other
// rules for comments and names are in notation.stet.
import ./kit { Kit }
import ./mistakes { BadLine, Mistake }
import ./notation { bars_per_line, check_comment, decode_line, trim_blanks }
import ./performance { Performance }
import ./player { Player }
import ./roster { Roster }
import ./staff { Staff, bar_line, is_stroke }

// What one player has played, in their kit's beats.
pub data Part { kit: Kit = Kit.new(), beats: List<u8> = [] }

pub type Tab {
  pub readonly roster: Roster<Part>,
  packed: List<Performance> = [],  // each part's beats, once `pack` has been called
  player: Size = 0,                // who was named last
  staff: Staff,
  last_row: Int = 0,  // its line

  // A comment doesn't end a staff, so its mistake waits to see if the staff has an earlier one.
  bad_comment: BadLine? = none,
}

pub fn Tab.new() -> Tab { Tab { roster: Roster.new(), staff: Staff.new() } }

// Reads a line, without its ending. After a mistake, the tab has the names up to that point, which
// may hold an earlier one: see `Roster.earliest_mistake`.
pub fn Tab.add_line(edit self, line: [u8]) {
  @roster.count_line()
  match kind_of(line) {
    :blank => @end_staff()
    :comment => check_comment(trim_blanks(decode_line(line))) catch mistake {
      if @bad_comment is none { @bad_comment = @roster.bad_line(mistake) }
    }
    :name => {
      @end_staff()
      @add_name(line) catch mistake { fail @roster.bad_line(mistake) }
    }
    :row => {
      if @bad_comment is some(bad) { fail bad }
      @add_row(line) catch mistake {
        fail @roster.bad_line(if line.utf8() is none { :not_utf8 } else { mistake })
      }
    }
  }
}

// Plays the rows so far, if there are any. Call this after the last line too.
pub fn Tab.end_staff(edit self) {
  if not @staff.is_empty() {
    edit part = @roster.playing_of(@player)
    for at, set in @staff.columns {
      if @staff.longest_row[at] == bar_line { continue }
      beat = part.kit.beat_for(set) else fail BadLine { number: @last_row, mistake: :too_many_sets }
      part.beats.push(beat)
    }

    @staff.clear()
  }

  if @bad_comment is some(bad) { fail bad }
}

// Packs each part's beats for the search. A staff can be too short to be worth packing, so this is
// done once, when the last has ended.
pub fn Tab.pack(edit self) {
  @packed = @roster.entries.map((_, part) => Performance.of(part.beats))
}

pub fn Tab.players(self) -> List<Player> {
  List.filled_by(@roster.entries.size, player => Player {
    name: @roster.entries.key_at(player),
    beats: @packed[player],
    kit: @roster.playing_of(player).kit,
  })
}

const spacing = ascii_set(" \t")
const letters_and_digits = ascii_set_where(c => c.is_letter() or c.is_digit())
const cells_and_bars = ascii_set_where(c => is_stroke(c) or c == '-' or c == bar_line)

// What a line has to be, if it has no mistake.
type Kind = blank | comment | name | row

fn kind_of(line: [u8]) -> Kind {
  // Nearly every line is settled by its first byte, and needn't be decoded.
  first = line.get(line.skip(0, spacing)) else return :blank
  if first == '#' { return :comment }
  if not letters_and_digits.has(first) {
    text = line.utf8_lossy()
    visible = trim_blanks(text)
    if visible.is_blank() { return :blank }
    if visible.starts_with("#") { return :comment }
  }

  if line.cut(':') is (label, some(_)) and not label.has(bar_line) { :name } else { :row }
}

fn Tab.add_name(edit self, line: [u8]) {
  (label, _) = decode_line(line).cut(':')
  @player = @roster.enroll(label, Part {}) else fail Mistake.no_name_or_row
  if line.skip(label.size + 1, spacing) < line.size { fail Mistake.text_after_name }
}

inline fn Tab.add_row(edit self, line: [u8]) {
  (name, row) = split_row(line)
  if @roster.entries.is_empty() { fail Mistake.row_before_name }
  if not @staff.lines_up_with(row) { fail Mistake.uneven_row }
  drum = @roster.playing_of(@player).kit.drum_for(name) else fail Mistake.too_many_drums
  if @staff.has_row_for(drum) { fail Mistake.second_row(name.utf8_lossy()) }
  @staff.add_row(drum, row)
  @last_row = @roster.line_count
}

// Returns the drum's name, and the cells and bar lines.
fn split_row(line: [u8]) -> ([u8], [u8]) {
  name_start = line.skip(0, spacing)
  name_end = line.skip(name_start, letters_and_digits)
  start = line.skip(name_end, spacing)
  if name_end == name_start or line.get(start) != bar_line { fail Mistake.no_name_or_row }
  end = line.skip(start, cells_and_bars)
  if line.skip(end, spacing) < line.size {
    // All that comes before it is ASCII, so a character starts here.
    (found, _) = line.decode_char(end) else fail Mistake.not_utf8
    fail Mistake.not_a_cell(end + 1, found)
  }

  row = line[start..end]
  if ends_in_count(row) { fail Mistake.repeat_count }
  (line[name_start..name_end], row)
}

// A count, such as x2 or 16X, is all that follows the last bar line, unless that's the opening one.
fn ends_in_count(row: [u8]) -> Bool {
  // Few rows have a digit so near their end, and the others needn't be searched.
  if row is not [.., '0'..='9'] | [.., '0'..='9', _] { return false }
  (_, some(ending)) = row[1..].cut_last(bar_line) else return false
  number = match ending {
    ['x' | 'X', _, ..] => ending[1..]
    [_, .., 'x' | 'X'] => ending[..ending.size - 1]
    else => return false
  }

  number.all(c => c.is_digit())
}

// Writes a performance as a tab, in bars of the given size. Each beat is the name of one of the
// drums, or else it's written as a rest.
pub fn write(name: Str, beats: [u8], drums: [u8], bar_size: Size) -> List<u8> {
  require bar_size >= 1

  var notation = concat([name, ":"])
  for line in beats.chunks(bar_size * bars_per_line) {
    notation.push('\n')
    for drum in drums {
      notation.extend([drum, bar_line])
      for bar in line.chunks(bar_size) {
        for beat in bar {
          notation.push(if beat == drum { 'x' } else { '-' })
        }

        notation.push(bar_line)
      }

      notation.push('\n')
    }
  }

  notation
}
