import ./found
import ./medleys
import ./plain
import ./slow
import ./solo

fn check(beats: [u8]) {
  var scratch = stutters.Scratch.new(beats.size)
  expected = plain.ranges(beats).sorted_by(((length, first, _)) => (first + 2 * length, length))
  expect found.ranges(beats, edit scratch) == expected

  packed = Performance.of(beats)
  audit = duel.audit(packed, edit scratch)
  expect Listing.audit_with_ranges(packed, edit scratch).audit == audit
  expect audit.stutter_count == expected.sum(((_, first, last)) => last - first + 1)
  expect audit.first
    == expected.first().map(((length, start, _)) => repeats.Stutter { start, length })
}

test "ranges are listed in the order that they finish, and then by length" (extra: u8) {
  check(medleys.any_medley(page_size + extra))
}

test "silences are left out of the list, the count and the first stutter" (extra: u8) {
  check(medleys.any_medley_with_rests(page_size + extra))
}

test "a repeat that finishes at the turn of a page is listed once" {
  length = each(1, 31, 32, 200)
  end = page_size + each(-1, 0, 1)
  check(slow.lone_repeat(solo.compose(end + each(0, 40)), end - 2 * length, length))
}

test "hammering one drum leaves a few series on each page, and not a range for each length" {
  beats = Performance.of("K".repeat(2 * page_size))
  var scratch = stutters.Scratch.new(beats.size)
  expect Listing.audit_with_ranges(beats, edit scratch).pages.map(page => page.series.size)
    == [1, 1, 1]
}

test "a notebook that fills up is replaced by a larger one, and nothing is left out" {
  beats = medleys.fibonacci_word(1500)
  var roomy = stutters.Scratch.new(beats.size), cramped = stutters.Scratch.new(beats.size)
  make_room(edit cramped, each(1, 2, 5))
  expect found.ranges(beats, edit cramped) == found.ranges(beats, edit roomy)
  expect cramped.findings.notebook.count > 5
}
