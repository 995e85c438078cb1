import ./solo

fn distances(prints: Prints, split: Size, nearest: Size, limit: Size) -> List<Size> {
  var found = List<Size>(), reader = prints.echoes(split, nearest)
  while reader.next(prints, limit) is some(distance) { found.push(distance) }
  found
}

fn prints_of(beats: [u8], window: Size) -> Prints {
  var prints = Prints.new(beats.size), covered = min_window
  prints.take_from(Performance.of(beats))
  while covered < window {
    covered *= 2
    prints.widen(covered)
  }

  prints
}

test "a window that's played again is an echo, whatever is around it" (noise: [u8; 7], gap: u8) {
  window = each(min_window, 2 * min_window, max_window)
  phrase = solo.compose(window)
  beats = concat([noise.repeat(16), phrase, noise.repeat(37)[..gap], phrase, noise])
  prints = prints_of(beats, window)
  expect distances(prints, 112, window, window + gap + 1).has(window + gap)
  expect prints.agree(112, 112 + window + gap)
}

test "echoes come in order, and stay between their bounds" {
  prints = prints_of("K".repeat(2000), min_window)
  expect distances(prints, 128, 192, 777) == List<Size>.filled_by(777 - 192, i => 192 + i)
}

test "clean playing has few echoes" {
  expect distances(prints_of(solo.compose(20_000), max_window), 4096, 4096, 12_288).size <= 4
}
