import sim
import ./found
import ./medleys
import ./plain
import ./slow
import ./solo

// Each range as (length, first start, last start), in that order.
fn ranges_of(beats: [u8], edit scratch: Scratch) -> List<(Int, Int, Int)> {
  found.ranges(beats, edit scratch).sorted()
}

fn ranges(beats: [u8]) -> List<(Int, Int, Int)> {
  var scratch = Scratch.new(beats.size)
  ranges_of(beats, edit scratch)
}

// The lists are compared item by item, so a stutter that's counted twice fails too.
fn check(beats: [u8], edit scratch: Scratch) {
  var expanded = List<(Int, Int)>()
  for (length, first, last) in ranges_of(beats, edit scratch) {
    // A range's neighbour would have been part of it.
    expect expanded.last() != (length, first - 1)
    for start in first..=last { expanded.push((length, start)) }
  }

  expect expanded == slow.stutters(beats)
}

test "ranges, worked by hand" {
  expect ranges("") == [] and ranges("K") == [] and ranges("KSHKSK") == []
  expect ranges("KK") == [(1, 0, 0)]
  expect ranges("HKSKSKH") == [(2, 1, 2)]
  expect ranges("KKSKKS") == [(1, 0, 0), (1, 3, 3), (3, 0, 0)]
}

test "a repeat of nothing but rests is no stutter, and any other is" {
  expect ranges("--") == [] and ranges("S----") == [] and ranges("-".repeat(5000)) == []
  expect ranges("S-S-") == [(2, 0, 0)]
  expect ranges("----S--S--S-----") == [(3, 2, 7)]
}

test "every short performance has exactly the slow comparison's stutters" {
  (drums, longest) = each(("KS", 13), ("KSH", 8), ("-S", 13), ("K-H", 8))
  var scratch = Scratch.new(longest)
  for size in 0..=longest {
    for number in 0..drums.size.pow(size) {
      check(slow.numbered(number, size, drums), edit scratch)
    }
  }
}

test "longer performances do too, whoever used the scratch space before" (
  first: slow.Moves,
  second: slow.Moves,
) {
  (earlier, later) = (slow.play(first), slow.play(second))
  var scratch = Scratch.new(max(earlier.size, later.size))
  check(earlier, edit scratch)
  check(later, edit scratch)
}

test "any bytes can be drums" (beats: List<u8>) {
  var scratch = Scratch.new(2 * beats.size)
  check(beats + beats, edit scratch)
}

test "a Fibonacci word, which is dense with stutters of many lengths" {
  beats = medleys.fibonacci_word(600)
  var scratch = Scratch.new(beats.size)
  check(beats, edit scratch)
}

test "hammering one drum gives one range for each length" {
  expect ranges("K".repeat(5000)) == List.filled_by(2500, i => (i + 1, 0, 5000 - 2 * (i + 1)))
}

test "long medleys have the plain search's ranges, whoever used the scratch space" (extra: u8) {
  size = sim.one_of([400, 1500, 4000, 9000]) + extra
  var scratch = Scratch.new(size)
  for beats in [medleys.any_medley(size), medleys.any_medley(size / 3)] {
    expect ranges_of(beats, edit scratch) == plain.ranges(beats)
  }
}

test "so do medleys with rests, before and after one with none" (extra: u8) {
  size = sim.one_of([400, 1500, 4000, 9000]) + extra
  var scratch = Scratch.new(size)
  for beats in [
    medleys.any_medley_with_rests(size),
    medleys.any_medley(size / 3),
    medleys.any_medley_with_rests(size / 3),
  ] {
    expect ranges_of(beats, edit scratch) == plain.ranges(beats)
  }
}

test "so do grooves that slip, which are the worst case for the Z-arrays" {
  groove = each("K", "-", "KS", "--S", "KSHKSKH", solo.compose(100).utf8_lossy()).bytes
  bars = groove.repeat(900 / groove.size)
  beats = concat([each("", "C"), bars, groove.first_items(3), "T", bars, "T", bars, each("", "C")])
  expect ranges(beats) == plain.ranges(beats)
}

test "a lone repeat is found at the edges of each level's lengths and of each split's reach" {
  level = each(finest, coarse_level(128), coarse_level(256), coarse_level(2048))
  var scratch = Scratch.new(7 * level.spacing + 2 * finest.limit)
  clean = solo.compose(scratch.capacity)
  for length in [level.shortest, level.limit - 1] {
    for start in [0, 1, level.spacing - 1, level.spacing, clean.size - 2 * length] {
      found_ranges = ranges_of(slow.lone_repeat(clean, start, length), edit scratch)
      expect found_ranges.filter(range => range.0 == length) == [(length, start, start)]
    }
  }
}

test "one stroke makes a phrase of a silence, at the edges of each level's lengths" {
  length = each(2, 31, finest.shortest, finest.limit - 1, finest.limit, 383, 384)
  stroke = each(0, 1, length - 1)
  phrase = concat(["-".repeat(stroke), "S", "-".repeat(length - stroke - 1)])
  start = each(1, 127, 128)
  beats = concat(["K".repeat(start), phrase, phrase])
  expect ranges(beats).filter(range => range.2 >= start) == [(length, start, start)]
}
