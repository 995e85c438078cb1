fn z_array_of(pattern: [u8]) -> List<Size> {
  var z = List<Size>.filled(pattern.size, 99)
  fill(pattern, edit z)
  z
}

fn matches(pattern: [u8], text: [u8]) -> List<Size> {
  var lengths = List<Size>()
  each_match(pattern, z_array_of(pattern), text, text.size, (_, length) => lengths.push(length))
  lengths
}

fn slow_matches(pattern: [u8], text: [u8]) -> List<Size> {
  List.filled_by(text.size, at => {
    var length: Size = 0
    while length < pattern.size and text[at..].starts_with(pattern[..length + 1]) { length += 1 }
    length
  })
}

test "Z-arrays, worked by hand" {
  expect z_array_of("") == []
  expect z_array_of("aaaa") == [4, 3, 2, 1]
  expect z_array_of("abacaba") == [7, 0, 1, 0, 3, 0, 1]
  expect matches("aba", "ababba") == [3, 0, 2, 0, 0, 1]
  expect matches("", "ab") == [0, 0]
}

// A few pieces that overlap each other give matches both shorter and longer than a word.
table Piece | text: Str {
  a         | "a"
  b         | "b"
  run       | "aaaaaaa"
  pairs     | "abababab"
  fibonacci | "abaababaabaab"
}

fn joined(pieces: [Piece]) -> Text { pieces.map(piece => piece.text).join("") }

test "the lengths are those that a slow comparison finds" (
  first: List<Piece>,
  second: List<Piece>,
) {
  pattern = joined(first)
  text = joined(second) + pattern
  expect z_array_of(pattern) == slow_matches(pattern, pattern)
  expect matches(pattern, text) == slow_matches(pattern, text)
}
