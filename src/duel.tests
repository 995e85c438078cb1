import ./slow
import ./solo

fn audit_each(performances: [Str]) -> List<Audit> {
  var scratch = stutters.Scratch.new(performances.sum(beats => beats.size))
  performances.map(beats => audit(Performance.of(beats), edit scratch))
}

test "the first stutter is the one that finishes first, even if another starts sooner" {
  expect audit_each(["KSSHKSSH", "KSHKSHH", "KSH"]) == [
    Audit { stutter_count: 3, first: Stutter { start: 1, length: 1 } },
    Audit { stutter_count: 2, first: Stutter { start: 0, length: 3 } },
    Audit { stutter_count: 0, first: none },
  ]
}

// The clean opening lets the first stutter come late, and be long.
test "an audit agrees with a listener who stops at the first stutter" (
  opening: slow.Count,
  lookback: slow.Lookback,
  moves: slow.Moves,
) {
  clean = solo.compose(opening)
  beats = clean + clean.last_items(lookback) + slow.play(moves)
  var scratch = stutters.Scratch.new(beats.size)
  found = audit(Performance.of(beats), edit scratch)
  first = found.first else panic("the replayed phrase was missed")
  expect [(first.length, first.start)] == slow.first_stutters(beats)
  expect found.stutter_count == slow.stutters(beats).size
}

test "who loses" {
  expect losers(audit_each([])) == []
  expect losers(audit_each(["KSH", "", "SK"])) == []
  expect losers(audit_each(["KSHKSH", "KSHK", "SKHH", "KSKHH"])) == [2]
  expect losers(audit_each(["KSHKSH", "KSKS", "SKHH"])) == [1, 2]
}
