// The Z algorithm, which finds how far a pattern matches at positions of a text, in linear time. A
// pattern's Z-array holds those lengths for the pattern itself, taken as the text.
//
// The search asks about few positions, so the Z-array is filled only as far as it's needed.
part proofs/z_array

import ./bits { word_size }
import ./performance { Performance }
import ./repeats { echoes, repeats }

pub type Direction = ahead | behind

// Beats that are read from a point between two beats, in a direction that's given separately.
pub data Reading { origin: Size, size: Size }

pub type Matcher {
  pub readonly pattern: Reading,
  pub readonly text: Reading,
  window: Window = Window {},
  filled: Size = 1,                // z is ready below this index
  own_window: Window = Window {},  // for matching the pattern against itself
}

// A stretch of the text that's known to equal the start of the pattern, and the position that was
// asked about last.
type Window { start: Size = 0, end: Size = 0, last: Size = 0 }

pub inline fn Matcher.new(pattern: Reading, text: Reading) -> Matcher {
  claim result.pattern == pattern and result.text == text and result.is_new()

  Matcher { pattern, text }
}

// Returns how many beats match the pattern from `at` beats into the text. Each call needs a larger
// `at`, the same direction, and the same z, which has to reach from the first `at` to the last.
pub inline fn Matcher.match_at(
  edit self,
  beats: Performance,
  direction: Direction,
  edit z: [Size],
  at: Size,
) -> Size {
  proved require @is_ready(beats.played, direction, z, at), at <= @text.size
  claim @is_ready(beats.played, direction, z, at + 1)
  claim @pattern == old @pattern and @text == old @text
  claim is_match(beats.played, direction, @pattern, @text, at, result)

  if @window.needs_z(at) and at - @window.start >= @filled {
    @fill(beats, direction, edit z, at - @window.start)
  }

  @window.match_at(beats, direction, @pattern, z, @text, at)
}

// Fills the Z-array up to and including `last`.
fn Matcher.fill(edit self, beats: Performance, direction: Direction, edit z: [Size], last: Size) {
  proved require @has_z(beats.played, direction, z), @filled <= last <= @pattern.size
  claim @has_z(beats.played, direction, z) and @filled == last + 1
  claim @pattern == old @pattern and @text == old @text and @window == old @window

  for at in @filled..last + 1 {
    invariant is_z_array(beats.played, direction, @pattern, z, at)
    invariant @own_window.end == 0 or @own_window.start >= 1

    length = @own_window.match_at(beats, direction, @pattern, z, @pattern, at)
    z[at] = length
  }

  @filled = last + 1
}

// Inside the window the text is a copy of the pattern, so z has the answer as far as the window's
// end. Not comparing those beats again is what keeps the time linear. It stays linear if we compare
// a word of them for each position since the last call, and that's quicker than filling z.
inline fn Window.needs_z(self, at: Size) -> Bool { (@end - at) / word_size > at - @last }

inline fn Window.match_at(
  edit self,
  beats: Performance,
  direction: Direction,
  pattern: Reading,
  z: [Size],
  text: Reading,
  at: Size,
) -> Size {
  proved require fits(beats.played, direction, pattern), fits(beats.played, direction, text)
  proved require @is_right(beats.played, direction, pattern, text, at), at <= text.size
  proved require if @needs_z(at) {
    is_z_array(beats.played, direction, pattern, z, at - @start + 1)
  }

  claim @is_right(beats.played, direction, pattern, text, at + 1)
  claim @start == at or (@start == old @start and @end == old @end)
  claim is_match(beats.played, direction, pattern, text, at, result)

  var length: Size = 0
  needs_z = @needs_z(at)
  @last = at
  if needs_z {
    length = @end - at

    // The text matches here as far as the pattern matches itself, up to the window's end.
    proof z_has_the_answer(beats.played, direction, pattern, text, @start, @end, at, z[at - @start])
    if z[at - @start] < length { return z[at - @start] }
  }

  room = min(pattern.size, text.size - at) - length
  length += match direction {
    :ahead => beats.match_ahead(pattern.origin + length, text.origin + at + length, room)
    :behind => beats.match_behind(pattern.origin - length, text.origin - at - length, room)
  }

  if at + length >= @end {
    @start = at
    @end = at + length
  }

  length
}
