// Why the levels, the splits and the shares find each stutter once between them.
part of stutters

// Whichever stretch a split has to report, it matches these windows.
proof fn a_stretch_has_its_windows(
  taken: Prints,
  level: Level,
  split: Int,
  length: Int,
  window: Int,
) {
  require level.spacing + taken.window() <= level.shortest
  require split <= window <= split + length - level.shortest, not taken.is_echo(window, length)
  claim splits.has_no_stretch(taken.played, level.spacing, split, length)
}

proof fn stretches_are_echoes(taken: Prints, level: Level, split: Int, from: Int, to: Int) {
  require level.spacing + taken.window() <= level.shortest <= from
  require every length in from..to { not taken.is_echo(split, length) }
  claim every length in from..to {
    splits.has_no_stretch(taken.played, level.spacing, split, length)
  } by {
    a_stretch_has_its_windows(taken, level, split, length, split)
  }
}

// The split has reported each of the level's stutters that it should, once.
spec fn reports_level(
  before: [Stutter],
  after: [Stutter],
  played: [u8],
  level: Level,
  split: Int,
) -> Bool {
  reports(before, after, played, level.spacing, split, level.shortest, level.limit)
}

// What it has reported when it has tried the lengths below `next`.
spec fn has_reported(
  before: [Stutter],
  after: [Stutter],
  played: [u8],
  level: Level,
  split: Int,
  next: Int,
) -> Bool {
  if split == 0 {
    reports(before, after, played, level.spacing, 0, level.shortest, next)
  } else {
    after == before
  }
}
