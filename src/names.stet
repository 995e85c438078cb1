// Finds names that are likely to be one player's, typed in two ways.
import parallel
import unicode

// The positions of two names that differ only in capitals or spaces.
pub data Clash { earlier: Size, later: Size }

// Spaces include those with no width. One is the byte-order mark, which joining files leaves at the
// start of a line.
pub fn is_blank(c: Char) -> Bool { c.is_space() or c is '\u{200b}' | '\u{2060}' | '\u{feff}' }

// Finds the first name that clashes with one before it.
pub fn first_clash(names: [Str]) -> Clash? {
  usual = first_repeat(parallel.map(names, name => key(name)))
  if not names.any(name => has_turkish_i(name)) { return usual }

  turkish = first_repeat(parallel.map(names, name => turkish_key(name))) else return usual
  if usual is some(clash) and clash.later <= turkish.later { clash } else { turkish }
}

// What's left of a name without its capitals and spaces. Losing either can let an accent join its
// letter.
fn key(name: Str) -> Text {
  var letters = ""
  letters.reserve(name.size)
  for c in name.chars {
    if not is_blank(c) { letters.push_char(c) }
  }

  if not letters.is_ascii() {
    return unicode.nfc(unicode.fold_simple(unicode.nfc(letters)))
  }

  letters.lower_from(0)
  letters
}

// In Turkish, the capital of i is İ, and I is the capital of ı. One key can't serve for both
// alphabets, since i and ı each clash with I, but not with each other.
fn turkish_key(name: Str) -> Text { key(name.replace("I", "ı").replace("İ", "i")) }

fn has_turkish_i(name: Str) -> Bool { name.contains("ı") or name.contains("İ") }

fn first_repeat(take keys: List<Text>) -> Clash? {
  var seen = Map<Text, Size>()
  seen.reserve(keys.size)
  for later, each in take keys {
    if seen.put(each, later) is some(earlier) { return Clash { earlier, later } }
  }

  none
}
