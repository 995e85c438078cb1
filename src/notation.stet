// The rules that a plain score and a tab share: how comments and names are typed, and how long a
// line is when the referee writes one.
import unicode
import ./mistakes { Mistake }
import ./names

pub const bars_per_line = 5

pub inline fn decode_line(line: [u8]) -> Str { line.utf8() else fail Mistake.not_utf8 }

pub fn trim_blanks(text: Str) -> Str { unicode.trim_where(text, names.is_blank) }

// The comment has been trimmed, so it starts with its #.
pub fn check_comment(comment: Str) {
  // An editor may show what follows as a line of its own, which mustn't go unread.
  if comment.chars.any(is_line_break) { fail Mistake.break_in_comment }
  if comment.bytes is ['#', '0'..='9', ..] and comment.has(':') { fail Mistake.numbered_comment }
}

pub fn is_line_break(c: Char) -> Bool { c is '\n'..='\r' | '\u{85}' | '\u{2028}' | '\u{2029}' }

// Returns a player's name, given what comes before the colon. If that's blank it returns none,
// since each notation has its own advice for a line with no name.
pub fn read_name(label: Str) -> Text? {
  name = unicode.nfc(trim_blanks(label))  // An accent can be typed in two ways.
  if name.is_empty() { return none }
  for c in name.chars {
    if c.is_unsafe_to_print() { fail Mistake.unprintable_name }
  }

  name
}
