fn plain_line(range: Range) -> Text {
  first = (range.first_start + 1).with_commas()
  last = (range.last_start + 1).with_commas()
  starts = if first == last { "beat {first}" } else { "beats {first} to {last}" }
  "  {range.length.with_noun("beat")} twice, starting on {starts}\n"
}

test "lines read as the library would write them" (ranges: List<Range>) {
  var lines = RangeText.new()
  for range in ranges { lines.add(range) }
  expect lines.into_bytes() == ranges.map(plain_line).join("").bytes
}

test "so do numbers on both sides of each power of ten, and the largest" {
  var lines = RangeText.new(), expected = ""
  for power in 1..=17 {
    for below in 0..=2 {
      number = min(10.pow(power), repeats.max_beats) - below
      for last_start in [number - 1, number] {
        range = Range { length: number, first_start: number - 1, last_start }
        lines.add(range)
        expected.add(plain_line(range))
      }
    }
  }

  expect lines.into_bytes() == expected.bytes
}
