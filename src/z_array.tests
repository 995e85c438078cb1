// Asks about every `step`th position. It does so in both directions, which have to agree.
fn matches(pattern: [u8], text: [u8], step: Size = 1) -> List<Size> {
  whole = concat([pattern, text])
  ahead = matches_in(whole, :ahead, (0, pattern.size), (pattern.size, text.size), step)
  expect ahead == matches_in(
    whole.reversed(),
    :behind,
    (whole.size, pattern.size),
    (text.size, text.size),
    step,
  )
  ahead
}

fn matches_in(
  beats: [u8],
  direction: Direction,
  pattern: (Size, Size),
  text: (Size, Size),
  step: Size,
) -> List<Size> {
  packed = Performance.of(beats)
  var z = List<Size>.filled(text.1, 99), lengths = List<Size>()
  var matcher = Matcher.new(
    Reading { origin: pattern.0, size: pattern.1 },
    Reading { origin: text.0, size: text.1 },
  )

  for at in 0..text.1 by step {
    lengths.push(matcher.match_at(packed, direction, edit z, at))
  }

  lengths
}

fn z_array_of(pattern: [u8]) -> List<Size> { matches(pattern, pattern) }

fn slow_matches(pattern: [u8], text: [u8]) -> List<Size> {
  List.filled_by(text.size, at => {
    var length: Size = 0
    while length < pattern.size and text[at..].starts_with(pattern[..length + 1]) { length += 1 }
    length
  })
}

test "Z-arrays, worked by hand" {
  expect z_array_of("") == []
  expect z_array_of("aaaa") == [4, 3, 2, 1]
  expect z_array_of("abacaba") == [7, 0, 1, 0, 3, 0, 1]
  expect matches("aba", "ababba") == [3, 0, 2, 0, 0, 1]
  expect matches("", "ab") == [0, 0]
}

// A few pieces that overlap each other give matches both shorter and longer than a word.
table Piece | text: Str {
  a         | "a"
  b         | "b"
  run       | "aaaaaaa"
  pairs     | "abababab"
  fibonacci | "abaababaabaab"
}

fn joined(pieces: [Piece]) -> Text { pieces.map(piece => piece.text).join("") }

test "the lengths are those that a slow comparison finds" (
  first: List<Piece>,
  second: List<Piece>,
) {
  pattern = joined(first)
  text = joined(second) + pattern
  expect z_array_of(pattern) == slow_matches(pattern, pattern)
  expect matches(pattern, text) == slow_matches(pattern, text)
}

// Only a match of several words makes the matcher fill its Z-array.
test "so are long matches, even if positions are skipped" (first: List<Piece>, last: Piece) {
  bar = joined(first.first_items(3)) + "a"
  bars = bar.repeat(300 / bar.size)
  pattern = bars + last.text + bars
  text = bars + pattern + bars
  step = each(1, 2, 7)
  expect matches(pattern, text, step)
    == List.filled_by(text.size.ceil_div(step), i => text[i * step..].common_prefix(pattern).size)
}
