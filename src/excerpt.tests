import ./slow
import ./solo

fn is_suspect(excerpt: Excerpt, length: Length) -> Bool {
  excerpt.next_suspect(length, length + 1) == length
}

// Checks all that the excerpts of a performance say about one length.
fn check(beats: [u8], length: Length, edit excerpt: Excerpt) {
  packed = Performance.of(beats)
  starts = slow.starts(beats, length)
  for origin in 0..=beats.size - 2 * length by excerpt_size {
    excerpt.load(packed, origin)
    end = origin + excerpt.size
    if starts.any(start => origin <= start <= end) { expect is_suspect(excerpt, length) }

    excerpt.mark_stutters(length)
    inside = starts.filter(start => origin <= start < end)
    expect excerpt.count_marks() == inside.size and excerpt.first_mark() == inside.first()

    var range_starts = List<Int>()
    for index in 0..excerpt.size.ceil_div(word_size) {
      edges = excerpt.before_ranges(index)
      for k in 0..word_size {
        if (edges >> k) & 1 == 1 { range_starts.push(origin + index * word_size + k + 1) }
      }
    }

    expect range_starts
      == starts.filter(start => origin < start <= end and not starts.has(start - 1))
  }
}

type Tried = Int where 1 <= it < 256

test "the marks are the stutters that a slow comparison finds" (moves: slow.Moves, length: Tried) {
  var excerpt = Excerpt.new()
  beats = slow.play(moves).repeat(3)
  check(beats, length, edit excerpt)
  for short in 1..=24 { check(beats, short, edit excerpt) }
}

test "so are those of a performance with rests" (moves: slow.Moves, length: Tried) {
  var excerpt = Excerpt.new()
  beats = concat([slow.play(moves).replace("K", "-"), "-".repeat(length)]).repeat(3)
  for tried in [length, length.ceil_div(2), 1, 2, 3, 8] { check(beats, tried, edit excerpt) }
}

test "a silence isn't marked where one excerpt ends and the next begins" {
  var excerpt = Excerpt.new()
  length = each(1, 31, 255)
  clean = solo.compose(excerpt_size + each(-length, -1, 0, 1))
  check(concat([clean, "-".repeat(2 * length), "S"]), length, edit excerpt)
}

test "any bytes can be drums" (beats: List<u8>) {
  var excerpt = Excerpt.new()
  phrase = beats.first_items(255)
  check(concat([phrase, phrase, beats]), max(phrase.size, 1), edit excerpt)
}

test "a lone repeat is suspected wherever it starts in a word" {
  var excerpt = Excerpt.new()
  length = each(1, 2, 3, 4, 7, 8, 15, 16, 31, 32, 63, 64, 65, 127, 128, 129, 255)
  for start in 0..=word_size {
    excerpt.load(Performance.of(slow.lone_repeat(solo.compose(1100), start, length)), 0)
    expect is_suspect(excerpt, length)
  }
}

test "a repeat is found where one excerpt ends and the next begins" {
  var excerpt = Excerpt.new()
  length = each(1, 31, 64, 255)
  start = excerpt_size + each(-2 * length, -length, -1, 0, 1)
  check(slow.lone_repeat(solo.compose(excerpt_size + 600), start, length), length, edit excerpt)
}

test "clean playing isn't suspected" {
  var excerpt = Excerpt.new()
  excerpt.load(Performance.of(solo.compose(2 * excerpt_size)), 0)
  expect excerpt.next_suspect(1, 129) is none
}
