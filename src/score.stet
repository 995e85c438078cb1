// The notation for a duel. Each line is a name, a colon and some beats:
//
//   # A comment
//   Ann: K S H K | S K H S
//   Bo:  KSHSKHSH
//   Ann: H K
//
// Each ASCII letter or digit is one beat on the drum that it stands for. Spaces, tabs and bar lines
// are only for the eye. A name that comes up again carries on with the same performance.
import unicode

// Each player's beats, in the order that the players first appear.
pub type Score { pub readonly performances: Map<Text, List<u8>> }

pub type Mistake = not_utf8 | no_name | unprintable_name | not_a_beat(column: Int, found: Char)

pub Mistake is Shown {
  fn text(self) -> Text {
    match self {
      :not_utf8 => "the line isn't UTF-8"
      :no_name => "expected a name, a colon and beats, as in \"Ann: KSHK\""
      :unprintable_name => "the name has a character that can't be printed"
      :not_a_beat(column, found) => {
        shown = if found is '!'..='~' { "'{found}'" } else { "U+{Int(found).hex(4).upper_ascii()}" }
        "{shown} in column {column} isn't a beat: a beat is a letter from A to Z or a digit"
      }
    }
  }
}

pub fn Score.new() -> Score { Score { performances: Map() } }

pub fn Score.add_line(edit self, line: [u8]) {
  text = line.utf8() else fail Mistake.not_utf8
  if text.is_blank() or text.trim_start().starts_with("#") { return }

  (label, some(notation)) = text.cut(':') else fail Mistake.no_name
  name = unicode.trim(label)
  if name.is_empty() { fail Mistake.no_name }
  if name.char_list().any(c => c.is_unsafe_to_print()) { fail Mistake.unprintable_name }

  if notation.bytes.find_where(c => not is_beat(c) and not is_spacing(c)) is some(at) {
    // All that comes before it in the notation is ASCII, so a character starts here.
    (found, _) = notation.decode_char(at) else panic("the line is UTF-8")
    fail Mistake.not_a_beat(label.char_count() + 1 + at + 1, found)
  }

  @performances.get_or_insert(name, []).append(notation.bytes.filter(c => is_beat(c)))
}

fn is_beat(c: u8) -> Bool { c.is_letter() or c.is_digit() }
fn is_spacing(c: u8) -> Bool { c is ' ' | '\t' | '|' }

const bars_per_line = 5

// Writes a performance in this notation, in bars of the given size.
pub fn write(name: Str, beats: [u8], bar_size: Size) -> List<u8> {
  require bar_size >= 1

  var notation = List<u8>()
  for line in beats.chunks(bar_size * bars_per_line) {
    notation.extend("{name}:")
    for bar in line.chunks(bar_size) {
      notation.push(' ')
      notation.extend(bar)
    }

    notation.push('\n')
  }

  notation
}
