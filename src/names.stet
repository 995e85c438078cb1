// Finds names that are likely to be one player's, typed in two ways.
import fnv
import parallel
import unicode

// The positions of two names that differ only in capitals or spaces.
pub data Clash { earlier: Size, later: Size }

// Spaces include those with no width. One is the byte-order mark, which joining files leaves at the
// start of a line.
pub fn is_blank(c: Char) -> Bool { c.is_space() or c is '\u{200b}' | '\u{2060}' | '\u{feff}' }

// Two names are alike if they have the same key, or the same Turkish one and either looks Turkish.
pub fn are_alike(one: Str, other: Str) -> Bool {
  key(one) == key(other)
    or ((has_turkish_i(one) or has_turkish_i(other)) and turkish_key(one) == turkish_key(other))
}

// Finds the first name that clashes with one before it.
pub fn first_clash(names: [Str]) -> Clash? {
  // No two names are alike before the one that's found, or at all if none is.
  claim every later in 0..(result?.later else names.size) {
    every earlier in 0..later { not are_alike(names[earlier], names[later]) }
  }

  // Names that differ in any other way never clash.
  claim if result is some(Clash { earlier, later }) {
    earlier < later < names.size
      and (key(names[earlier]) == key(names[later])
        or turkish_key(names[earlier]) == turkish_key(names[later]))
  }

  // Usually no keys match, and their hashes show that sooner.
  hashes = parallel.map(names, name => fnv.hash_64(key(name)))
  usual = if are_distinct(hashes) { none } else { first_repeat(names.map(name => key(name))) }
  if not names.any(name => has_turkish_i(name)) { return usual }

  turkish = first_repeat(parallel.map(names, name => turkish_key(name))) else return usual
  if usual is some(clash) and clash.later <= turkish.later { clash } else { turkish }
}

// What's left of a name without its capitals and spaces. Losing either can let an accent join its
// letter.
fn key(name: Str) -> Text {
  var letters = ""
  letters.reserve(name.size)
  for c in name.chars {
    if not is_blank(c) { letters.push_char(c) }
  }

  if not letters.is_ascii() {
    return unicode.nfc(unicode.fold_simple(unicode.nfc(letters)))
  }

  letters.lower_from(0)
  letters
}

// In Turkish, the capital of i is İ, and I is the capital of ı. One key can't serve for both
// alphabets, since i and ı each clash with I, but not with each other.
fn turkish_key(name: Str) -> Text { key(name.replace("I", "ı").replace("İ", "i")) }

fn has_turkish_i(name: Str) -> Bool {
  not name.is_ascii() and (name.contains("ı") or name.contains("İ"))
}

fn are_distinct(hashes: [u64]) -> Bool {
  claim if result {
    every later in 0..hashes.size {
      every earlier in 0..later { hashes[earlier] != hashes[later] }
    }
  }

  var seen = Set<u64>()
  seen.reserve(hashes.size)
  for hash in hashes {
    if not seen.add(hash) { return false }
  }

  true
}

fn first_repeat(take keys: List<Text>) -> Clash? {
  claim if result is some(Clash { earlier, later }) {
    earlier < later < (old keys).size and (old keys)[earlier] == (old keys)[later]
  }

  claim every later in 0..(result?.later else (old keys).size) {
    every earlier in 0..later { (old keys)[earlier] != (old keys)[later] }
  }

  var seen = Map<Text, Size>()
  seen.reserve(keys.size)
  for later, each in take keys {
    invariant every at in 0..later { seen.get((old keys)[at]) == at }
    invariant every known, at in seen { at < later and (old keys)[at] == known }

    if seen.put(each, later) is some(earlier) { return Clash { earlier, later } }
  }

  none
}
