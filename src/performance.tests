import ./slow

fn unpacked(packed: Performance) -> List<u8> { packed.beats(0, packed.size) }

test "any bytes come back as they went in, however they're cut up" (pieces: List<List<u8>>) {
  var packed = Performance.new()
  for piece in pieces { packed.extend(piece) }
  expect unpacked(packed) == pieces.flatten()
}

test "or however they were numbered before they were joined" (
  pieces: List<slow.Moves>,
  noise: List<u8>,
) {
  segments = pieces.map(slow.play) + [noise] + pieces.map(slow.play)
  var packed = Performance.new()
  for segment in segments { packed.append(Performance.of(segment)) }
  whole = Performance.of(segments.flatten())
  expect (packed.size, packed.depth) == (whole.size, whole.depth)
  expect packed.drums == whole.drums and packed.words == whole.words
}

test "drums that come in late leave the earlier beats as they were" {
  beats =
    List.filled_by(256 * 35, at => u8(at % (at / 35 + 1))) + List.filled_by(256, drum => u8(drum))
  packed = Performance.of(beats)
  expect packed.depth == 8 and unpacked(packed) == beats
}

test "a performance has no more planes than its drums need" {
  expect ["", "KK", "KS", "KSH", "KSHT", "KSHTC"].map(beats => Performance.of(beats).depth)
    == [0, 0, 1, 2, 2, 3]
}

test "matches are as long as a comparison of the bytes says" (moves: slow.Moves, gap: slow.Count) {
  once = slow.play(moves)
  beats = once + once + once
  packed = Performance.of(beats)
  distance = each(gap, once.size)
  for second in distance..=beats.size {
    first = second - distance
    expect packed.match_ahead(first, second, beats.size - second)
      == beats[first..].common_prefix(beats[second..]).size
    expect packed.match_behind(first, second, first)
      == beats[..first].common_suffix(beats[..second]).size
  }
}
