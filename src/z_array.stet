// The Z algorithm, which finds how far a pattern matches at every position of a text, in linear
// time. A pattern's Z-array holds those lengths for the pattern itself, taken as the text.

const word_size = 8

// Writes the pattern's Z-array into z.
pub fn fill(pattern: [u8], edit z: [Size]) {
  require z.size == pattern.size
  claim never allocates

  if pattern.is_empty() { return }
  z[0] = pattern.size
  var window = Window {}
  for at in 1..pattern.size { z[at] = window.match_at(pattern, z, pattern, at) }
}

// Calls visit with each of the text's first `count` positions, and the number of bytes from there
// that match the start of the pattern. z has to be the pattern's Z-array.
pub inline fn each_match(pattern: [u8], z: [Size], text: [u8], count: Size, visit: fn(Size, Size)) {
  require z.size == pattern.size, count <= text.size

  var window = Window {}
  for at in 0..count { visit(at, window.match_at(pattern, z, text, at)) }
}

// A stretch of the text that's known to equal the start of the pattern.
type Window { start: Size = 0, end: Size = 0 }

// Returns how many bytes of text[at..] match the pattern. Each call needs a larger `at`.
inline fn Window.match_at(edit self, pattern: [u8], z: [Size], text: [u8], at: Size) -> Size {
  // Most matches are short. Comparing one word settles those with no branch that's hard to predict.
  if pattern.size >= word_size and at + word_size <= text.size {
    difference = pattern.load_le64(0) ^ text.load_le64(at)
    if difference != 0 { return difference.trailing_zeros() / 8 }
  }

  // Inside the window the text is a copy of the pattern, so z already has the answer, as far as the
  // window's end. Never comparing those bytes again is what keeps the time linear.
  var length: Size = 0
  if at < @end {
    length = @end - at
    if z[at - @start] < length { return z[at - @start] }
  }

  limit = min(pattern.size, text.size - at)
  while length < limit and pattern[length] == text[at + length] { length += 1 }
  @start = at
  @end = at + length
  length
}
