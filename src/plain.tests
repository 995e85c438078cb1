// The plain Main-Lorentz search, on bytes, which fills whole Z-arrays at every split. It checks the
// real one on performances that are too long for the slow comparison, and shares no code with it.

// Each range as (length, first start, last start), in that order.
pub fn ranges(beats: [u8]) -> List<(Int, Int, Int)> {
  var found = List<(Int, Int, Int)>(), z = List<Size>.filled(beats.size, 0)
  search(beats, beats.reversed(), 0, edit z, (length, start, end) => {
    // If the edge of a segment cut the stretch short, then it crosses an earlier split, and was
    // reported whole from there.
    if is_whole(beats, length, start, end) and beats[start..end].any(beat => beat != '-') {
      found.push((length, start, end - 2 * length))
    }
  })

  found.sorted()
}

// Whether a stretch that repeats every `length` beats stops doing so at both of its ends.
fn is_whole(beats: [u8], length: Size, start: Size, end: Size) -> Bool {
  (start == 0 or beats[start - 1] != beats[start - 1 + length])
    and (end == beats.size or beats[end] != beats[end - length])
}

// Searches the segment of the performance that starts at `low` and is as long as z. It calls found
// with the phrase length, start and end of each stretch that repeats a phrase at least twice and
// crosses a split, as far as the stretch stays inside the segment that was split.
fn search(beats: [u8], reversed: [u8], low: Size, edit z: [Size], found: fn(Size, Size, Size)) {
  if z.size < 2 { return }
  high = low + z.size
  half = z.size / 2
  cross_split(
    beats[low..high],
    reversed[beats.size - high..beats.size - low],
    half,
    edit z,
    (length, start, end) => found(length, low + start, low + end),
  )

  search(beats, reversed, low, edit z[..half], found)
  search(beats, reversed, low + half, edit z[half..], found)
}

// Finds the stretches of a segment that cross its split. For a phrase length, such a stretch also
// reaches the point that far before the split, or else the one that far after it. Z-arrays say how
// many beats match `behind` and `ahead` of the split and that point, and there's a stutter if those
// add up to a whole phrase.
fn cross_split(
  segment: [u8],
  reversed: [u8],
  split: Size,
  edit z: [Size],
  found: fn(Size, Size, Size),
) {
  require reversed.size == segment.size, z.size == segment.size, split <= segment.size

  // Both halves are read outward from the split.
  right = segment[split..]
  left = reversed[right.size..]
  fill_z(left, edit z[..split])
  fill_z(right, edit z[split..])
  left_z = z[..split]
  right_z = z[split..]

  // Stretches with a whole phrase before the split.
  each_match(right, right_z, segment, left.size, (at, ahead) => {
    length = left.size - at
    behind = if length < left.size { left_z[length] } else { 0 }
    if behind + ahead >= length and ahead > 0 { found(length, at - behind, split + ahead) }
  })

  // Stretches with less than a phrase before it.
  each_match(left, left_z, reversed, right.size, (at, behind) => {
    length = right.size - at
    ahead = if length < right.size { right_z[length] } else { 0 }
    if behind + ahead >= length and 0 < behind < length {
      found(length, split - behind, split + length + ahead)
    }
  })
}

// Writes the pattern's Z-array into z.
fn fill_z(pattern: [u8], edit z: [Size]) {
  require z.size == pattern.size

  if pattern.is_empty() { return }
  z[0] = pattern.size
  var window = Window {}
  for at in 1..pattern.size { z[at] = window.match_at(pattern, z, pattern, at) }
}

// Calls visit with each of the text's first `count` positions, and the number of bytes from there
// that match the start of the pattern. z has to be the pattern's Z-array.
fn each_match(pattern: [u8], z: [Size], text: [u8], count: Size, visit: fn(Size, Size)) {
  require z.size == pattern.size, count <= text.size

  var window = Window {}
  for at in 0..count { visit(at, window.match_at(pattern, z, text, at)) }
}

// A stretch of the text that's known to equal the start of the pattern.
type Window { start: Size = 0, end: Size = 0 }

// Returns how many bytes of text[at..] match the pattern. Each call needs a larger `at`.
fn Window.match_at(edit self, pattern: [u8], z: [Size], text: [u8], at: Size) -> Size {
  // Inside the window the text is a copy of the pattern, so z already has the answer, as far as the
  // window's end. Never comparing those bytes again is what keeps the time linear.
  var length: Size = 0
  if at < @end {
    length = @end - at
    if z[at - @start] < length { return z[at - @start] }
  }

  limit = min(pattern.size, text.size - at)
  while length < limit and pattern[length] == text[at + length] { length += 1 }
  @start = at
  @end = at + length
  length
}
