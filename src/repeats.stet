// What it means to stutter, in the words that the claims use. Nothing here knows of packing or
// searching. Positions count from 0.

// A phrase of `length` beats that's played at `start`, and at once again.
pub data Stutter { start: Size, length: Size }

// The number of the beat that completes the stutter, counting from 1.
pub fn Stutter.finish(self) -> Int { @start + 2 * @length }

// Neighbouring stutters: a phrase of `length` beats is played twice from each position between the
// two starts, inclusive.
pub data Range { length: Size, first_start: Size, last_start: Size }
  where length >= 1, first_start <= last_start

pub fn Range.first(self) -> Stutter { Stutter { start: @first_start, length: @length } }

// The beat at `at` is played again `distance` beats later, or sooner if that's negative.
pub spec fn echoes(played: [u8], at: Int, distance: Int) -> Bool {
  opaque

  claim if result { 0 <= at < played.size and 0 <= at + distance < played.size }

  0 <= at < played.size and 0 <= at + distance < played.size and played[at] == played[at + distance]
}

// So is every beat from `from` up to `to`.
pub spec fn repeats(played: [u8], from: Int, to: Int, distance: Int) -> Bool {
  every at in from..to { echoes(played, at, distance) }
}

// A phrase of `length` beats is played at `start`, and at once again.
pub spec fn is_played_twice(played: [u8], start: Int, length: Int) -> Bool {
  length >= 1
    and 0 <= start
    and start + 2 * length <= played.size
    and repeats(played, start, start + length, length)
}

// That's what the spec's slow comparison of each phrase with the next would say.
pub proof fn is_the_slow_comparison(played: [u8], start: Int, length: Int) {
  require length >= 1, 0 <= start, start + 2 * length <= played.size
  claim is_played_twice(played, start, length)
    == (played[start..start + length] == played[start + length..start + 2 * length])

  phrase = played[start..start + length]
  again = played[start + length..start + 2 * length]
  prove every k in 0..length { echoes(played, start + k, length) == (phrase[k] == again[k]) }
  prove every at in start..start + length {
    echoes(played, at, length) == (phrase[at - start] == again[at - start])
  }
}

pub proof fn a_phrase_of_echoes_fits(played: [u8], start: Int, length: Int) {
  require length >= 1
  claim is_played_twice(played, start, length) == repeats(played, start, start + length, length)

  if repeats(played, start, start + length, length) {
    prove echoes(played, start, length) and echoes(played, start + length - 1, length)
  }
}

pub proof fn echoes_add_up(played: [u8], at: Int, near: Int, further: Int) {
  require echoes(played, at + near, further)
  claim echoes(played, at, near + further) == echoes(played, at, near)
}

// The stutter has no neighbour before it, so it's the first of its range.
pub spec fn opens(played: [u8], start: Int, length: Int) -> Bool {
  is_played_twice(played, start, length) and not echoes(played, start - 1, length)
}

// If a groove goes on from the beat before a stutter, and from the beat before its repeat, then
// that beat starts a stutter too, unless its phrase is shorter than the groove's.
pub proof fn nothing_opens_in_a_groove(played: [u8], start: Int, length: Int, groove: Int) {
  require 1 <= groove <= length
  require echoes(played, start - 1, groove), echoes(played, start - 1 + length, groove)
  claim not opens(played, start, length)

  if is_played_twice(played, start, length) { prove echoes(played, start - 1 + groove, length) }
}
