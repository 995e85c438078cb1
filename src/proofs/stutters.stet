// Why the levels, the splits and the shares find each stutter once between them.
part of stutters

// The split has reported each of the level's stutters that it should, once.
spec fn reports_level(
  before: [Stutter],
  after: [Stutter],
  played: [u8],
  level: Level,
  split: Int,
) -> Bool {
  reports(before, after, played, level.spacing, split, level.shortest, level.limit)
}

// What it has reported when it has tried the lengths below `next`.
spec fn has_reported(
  before: [Stutter],
  after: [Stutter],
  played: [u8],
  level: Level,
  split: Int,
  next: Int,
) -> Bool {
  if split == 0 {
    reports(before, after, played, level.spacing, 0, level.shortest, next)
  } else {
    after == before
  }
}

// The position that decides which share finds a stutter. For a short one that's its start. For the
// finest level, it's the beat before its range, and for any other, the split that reports it.
pub spec fn place(played: [u8], stutter: Stutter) -> Int {
  claim if stutter.is_in(played) { -1 <= result < played.size }

  if stutter.length < short_limit { return stutter.start }
  first = opening(played, stutter.start, stutter.length)
  if stutter.length < finest.limit {
    first - 1
  } else {
    split_for(first, spacing_for(stutter.length, first_spacing))
  }
}

pub spec fn Share.lowest(self) -> Int {
  if @start == 0 { -1 } else { @start }
}

pub spec fn Share.has(self, played: [u8], stutter: Stutter) -> Bool {
  @lowest() <= place(played, stutter) < @end
}

// The spacing of the coarse level that has this length, if no finer one than `spacing` does.
spec fn spacing_for(length: Int, spacing: Int) -> Int {
  opaque

  require spacing >= 1
  decreases max(length - spacing, 0)
  claim 1 <= result <= max(length, spacing)

  if length < shortest_for(2 * spacing) { spacing } else { spacing_for(length, 2 * spacing) }
}

spec fn shortest_for(spacing: Int) -> Int { spacing + min(spacing / 2, prints.max_window) }

spec fn split_for(at: Int, spacing: Int) -> Int {
  opaque

  require spacing >= 1, at >= 0
  claim at <= result < at + spacing and result % spacing == 0

  (at + spacing - 1) / spacing * spacing
}

// No level before the one with this spacing has any length from its shortest on.
spec fn are_left_for(spacing: Int) -> Bool {
  spacing >= 1 and every length in shortest_for(spacing)..2 * max_beats {
    spacing_for(length, first_spacing) == spacing_for(length, spacing)
  }
}

proof fn the_next_level_follows_on(spacing: Int) {
  require are_left_for(spacing)
  claim are_left_for(2 * spacing)
}

spec fn is_coarse(level: Level) -> Bool {
  level.shortest >= finest.limit and every length in level.shortest..level.limit {
    spacing_for(length, first_spacing) == level.spacing
  }
}

// Each stutter with a length from `shortest` up to `limit`, and a place from `from` up to `to`, has
// been heard of once more, and no other has.
spec fn covers(
  before: [Stutter],
  after: [Stutter],
  played: [u8],
  shortest: Int,
  limit: Int,
  from: Int,
  to: Int,
) -> Bool {
  every stutter: Stutter {
    after.count_of(stutter)
      == before.count_of(stutter) + Int(
        stutter.is_in(played)
          and shortest <= stutter.length < limit
          and from <= place(played, stutter) < to
      )
  }
}

proof fn no_place_is_between_splits(played: [u8], level: Level, split: Int) {
  require is_coarse(level), split >= 0, split % level.spacing == 0
  claim every stutter: Stutter {
    if level.shortest <= stutter.length < level.limit {
      place(played, stutter) >= 0 and not (split - level.spacing < place(played, stutter) < split)
    }
  }
}

proof fn a_coarse_split_covers(
  before: [Stutter],
  after: [Stutter],
  played: [u8],
  level: Level,
  split: Size,
) {
  require is_coarse(level),
    split % level.spacing == 0,
    reports_level(before, after, played, level, split)
  claim covers(before, after, played, level.shortest, level.limit, split, split + 1)
}

// No range with one of these lengths starts just after any beat from `from` up to `to`.
spec fn has_no_starts(played: [u8], from: Int, to: Int, shortest: Int, limit: Int) -> Bool {
  every length in shortest..limit {
    every start in from + 1..to + 1 { not opens(played, start, length) }
  }
}

// The starts are set for the finest level's lengths below `limit`.
spec fn has_starts(starts: Starts, played: [u8], origin: Int, limit: Int) -> Bool {
  every length in short_limit..limit {
    every start in origin + 1..origin + excerpt_size + 1 {
      if opens(played, start, length) { word_bit(starts, start - 1 - origin) }
    }
  }
}

proof fn clear_lengths_have_nothing(excerpt: Excerpt, from: Int, to: Int) {
  spec played = excerpt.source.played

  require every length in from..to { excerpt.is_clear_of(length) }

  claim has_no_starts(played, excerpt.origin, excerpt.origin + excerpt_size, from, to)
  claim every stutter: Stutter {
    if from <= stutter.length < to
        and excerpt.origin <= stutter.start <= excerpt.origin + excerpt_size {
      not stutter.is_in(played)
    }
  }
}

// Whichever stretch a split has to report, it matches these windows.
proof fn a_stretch_has_its_windows(
  taken: Prints,
  level: Level,
  split: Int,
  length: Int,
  window: Int,
) {
  require level.spacing + taken.window() <= level.shortest
  require split <= window <= split + length - level.shortest, not taken.is_echo(window, length)
  claim splits.has_no_stretch(taken.played, level.spacing, split, length)
}
