// Finds every stutter, which is a phrase that's played twice running, by Main-Lorentz search.
//
// The search halves the performance again and again, and finds the stutters that cross each split
// (splits.stet). Each round of halving takes linear time, so n beats take O(n log n), however many
// stutters they have. It stops at stutters that fit in one word, which are found by comparing words
// (excerpt.stet). Positions count from 0.
part proofs/stutters

import ./bits { bit, low_bits, word_bit, word_size }
import ./excerpt { Excerpt, excerpt_size }
import ./findings { Findings }
import ./notebook { short_limit }
import ./performance { Performance }
import ./prints { Prints }
import ./repeats { Stutter, echoes, is_played_twice, max_beats, opening, opens, repeats }
import ./splits { Level, is_quiet, reports }

// The last round of halving. Its lengths are few enough for excerpts to try each one, and say which
// splits have anything to find.
const finest = Level { spacing: short_limit, shortest: short_limit, limit: 192 }

// The search's working memory, which serves every split of every search.
pub type Scratch {
  pub readonly capacity: Size,
  excerpt: Excerpt,
  prints: Prints,
  splits: splits.Scratch,
  pub findings: Findings,
}

// Makes room for performances of up to `longest` beats.
pub fn Scratch.new(longest: Size) -> Scratch {
  // A coarse level's lengths are at most half of the performance, and differ by less than double.
  most_lengths = max(longest / 4 + 1, finest.limit)
  Scratch {
    capacity: longest,
    excerpt: Excerpt.new(),
    prints: Prints.new(longest),
    splits: splits.Scratch.new(most_lengths),
    findings: Findings.new(),
  }
}

// A share of the search: the splits between two positions, and the short stutters that start
// there. Shares that cover the performance between them find each stutter once. The default share
// is all of any performance.
pub data Share { start: Size = 0, end: Size = max_beats }
  where start % share_unit == 0, end % share_unit == 0

// The list has each stutter of the share once, and nothing else.
pub spec fn has_each_once(heard: [Stutter], played: [u8], share: Share) -> Bool {
  every stutter: Stutter {
    heard.count_of(stutter) == Int(stutter.is_in(played) and share.has(played, stutter))
  }
}

pub const share_unit = excerpt_size

// Leaves the result in `scratch.findings`.
pub fn search(beats: Performance, share: Share, edit scratch: Scratch) {
  spec played = beats.played
  require beats.size <= scratch.capacity

  // It hears once of each stutter in its share, and of no other, whatever was in the scratch space.
  claim scratch.findings.played == played
  claim has_each_once(scratch.findings.heard, played, share)

  scratch.findings.begin(beats)
  search_excerpts(beats, share, edit scratch)
  if 2 * finest.limit > beats.size { return }

  scratch.prints.take_from(beats, share.start)
  var level = coarse_level(first_spacing)
  while 2 * level.shortest <= beats.size {
    invariant level.spacing >= first_spacing and level == coarse_level(level.spacing)
    invariant scratch.prints.played == played and 8 * scratch.prints.first == share.start
    invariant scratch.prints.window() <= window_for(level.spacing)
    invariant covers(
      [],
      scratch.findings.heard,
      played,
      1,
      level.shortest,
      share.lowest(),
      share.end,
    )
    invariant are_left_for(level.spacing)

    scratch.prints.widen(window_for(level.spacing))
    search_level(beats, share, level, edit scratch)
    proof the_next_level_follows_on(level.spacing)
    level = coarse_level(2 * level.spacing)
  }
}

const first_spacing = 2 * prints.min_window

// A coarse level's phrases are longer than its spacing by a *window*. So whichever stretch a split
// has to report, the window after the split is played again a phrase later.
fn coarse_level(spacing: Size) -> Level {
  Level {
    spacing,
    shortest: spacing + window_for(spacing),
    limit: 2 * spacing + window_for(2 * spacing),
  }
}

expect coarse_level(first_spacing).shortest == finest.limit

fn window_for(spacing: Size) -> Size { min(spacing / 2, prints.max_window) }

// Finds the short stutters, and those of the finest level.
fn search_excerpts(beats: Performance, share: Share, edit scratch: Scratch) {
  spec played = beats.played
  proved require scratch.findings.played == played
  claim scratch.findings.played == played
  claim covers(
    old scratch.findings.heard,
    scratch.findings.heard,
    played,
    1,
    finest.limit,
    share.lowest(),
    share.end,
  )

  var search = splits.Search.new(finest), origin = share.start
  if origin == 0 {
    search_split(beats, 0, edit search, edit scratch.splits, edit scratch.findings)
  }

  while origin < min(share.end, beats.size) {
    invariant origin % share_unit == 0 and share.start <= origin <= max(share.start, share.end)
    invariant covers(
      old scratch.findings.heard,
      scratch.findings.heard,
      played,
      1,
      finest.limit,
      share.lowest(),
      origin,
    )

    scratch.excerpt.load(beats, origin)
    var starts: Starts = [0; excerpt_size / word_size]
    may_have_starts = sift(beats, edit scratch.excerpt, edit starts, edit scratch.findings)
    if may_have_starts {
      search_starts(beats, origin, starts, edit search, edit scratch.splits, edit scratch.findings)
    }

    origin += excerpt_size
  }
}

// A bit for each beat of an excerpt, which is set if one of the finest level's stretches starts on
// the next.
type Starts = [u64; excerpt_size / word_size]

// Reports an excerpt's short stutters, and sets the starts of its longer ones. Returns false only
// if there are none of those.
inline fn sift(
  beats: Performance,
  edit excerpt: Excerpt,
  edit starts: Starts,
  edit found: Findings,
) -> Bool {
  spec played = beats.played
  spec origin = old excerpt.origin
  proved require excerpt.source.played == played, found.played == played
  claim found.played == played
  claim covers(old found.heard, found.heard, played, 1, short_limit, origin, origin + excerpt_size)
  claim has_starts(starts, played, origin, finest.limit)
  claim result or has_no_starts(played, origin, origin + excerpt_size, short_limit, finest.limit)

  var next = 1
  loop {
    invariant 1 <= next <= finest.limit
      and excerpt.source.played == played
      and excerpt.origin == origin
    invariant found.played == played and has_starts(starts, played, origin, next)
    invariant covers(
      old found.heard,
      found.heard,
      played,
      1,
      min(next, short_limit),
      origin,
      origin + excerpt_size,
    )

    suspect = excerpt.next_suspect(next, finest.limit)
    proof clear_lengths_have_nothing(excerpt, next, suspect else finest.limit)
    length = suspect else return next > short_limit
    if length >= short_limit and is_groove(beats, excerpt.origin, length) { return true }
    excerpt.mark_stutters(length)
    if length < short_limit {
      found.hear_short(excerpt, length)
    } else {
      add_starts(excerpt, length, edit starts)
    }

    next = length + 1
  }
}

inline fn add_starts(excerpt: Excerpt, length: Size, edit starts: Starts) {
  proved require excerpt.is_marked_for(length), length >= 1
  claim every p in 0..excerpt_size {
    if word_bit(old starts, p) or opens(excerpt.source.played, excerpt.origin + p + 1, length) {
      word_bit(starts, p)
    }
  }

  for index in 0..excerpt.size.ceil_div(word_size) {
    invariant every p in 0..excerpt_size {
      if word_bit(old starts, p)
          or (p < min(index * word_size, excerpt.size)
            and not excerpt.has_mark(p)
            and excerpt.has_mark(p + 1)) {
        word_bit(starts, p)
      }
    }

    starts[index] |= excerpt.before_ranges(index)
  }
}

// Whether an excerpt repeats every `length` beats, and goes on doing so for long enough that none
// of the finest level's stretches of that length or more can start after its origin.
fn is_groove(beats: Performance, origin: Size, length: Size) -> Bool {
  proved require length >= 1
  claim if result {
    has_no_starts(beats.played, origin, origin + excerpt_size, length, finest.limit)
  }

  needed = min(excerpt_size + finest.limit, beats.size - origin - length)
  beats.match_ahead(origin, origin + length, needed) >= needed
}

// Searches those of an excerpt's splits that have a stretch to report.
inline fn search_starts(
  beats: Performance,
  origin: Size,
  starts: Starts,
  edit search: splits.Search,
  edit scratch: splits.Scratch,
  edit found: Findings,
) {
  spec played = beats.played
  proved require search.level == finest, search.split <= origin, search.knows_its_groove(played)
  proved require found.played == played, has_starts(starts, played, origin, finest.limit)
  claim search.level == finest
    and search.split <= origin + excerpt_size
    and search.knows_its_groove(played)
  claim found.played == played
  claim covers(
    old found.heard,
    found.heard,
    played,
    short_limit,
    finest.limit,
    origin,
    origin + excerpt_size,
  )

  for i in 0..excerpt_size / short_limit {
    invariant covers(
      old found.heard,
      found.heard,
      played,
      short_limit,
      finest.limit,
      origin,
      origin + i * short_limit,
    )

    split = origin + (i + 1) * short_limit
    if has_any(starts, i) {
      search_split(beats, split, edit search, edit scratch, edit found)
    }
  }
}

// Whether any bit is set in a half of a word, which has the starts for one split.
inline fn has_any(starts: Starts, half: Size) -> Bool {
  claim result
    or every p in half * short_limit..(half + 1) * short_limit { not word_bit(starts, p) }

  own = (starts[half / 2] >> (half % 2 * short_limit)) & low_bits(short_limit)

  own != 0
}

fn search_split(
  beats: Performance,
  split: Size,
  edit search: splits.Search,
  edit scratch: splits.Scratch,
  edit found: Findings,
) {
  proved require search.knows_its_groove(beats.played), split >= search.split
  proved require split == 0 or split >= search.level.spacing
  claim search.level == old search.level and search.split == split
  proved require found.played == beats.played
  claim search.knows_its_groove(beats.played) and found.played == beats.played
  claim reports_level(old found.heard, found.heard, beats.played, search.level, split)

  search.begin(beats, scratch, split)
  var length = search.level.shortest
  while length < search.limit {
    search.try_length(beats, edit scratch, proof_only(length), length, edit found)
    length += 1
  }

  search.finish(beats, edit scratch, proof_only(length), edit found)
}

simd fn search_level(beats: Performance, share: Share, level: Level, edit scratch: Scratch) {
  spec played = beats.played
  proved require scratch.prints.played == played, 8 * scratch.prints.first == share.start
  proved require level.spacing + scratch.prints.window() <= level.shortest
  proved require scratch.findings.played == played, is_coarse(level)
  claim identical(scratch.prints, old scratch.prints) and scratch.findings.played == played
  claim covers(
    old scratch.findings.heard,
    scratch.findings.heard,
    played,
    level.shortest,
    level.limit,
    share.lowest(),
    share.end,
  )

  var search = splits.Search.new(level), split = share.start.round_up(level.spacing)
  while split < min(share.end, beats.size) {
    invariant covers(
      old scratch.findings.heard,
      scratch.findings.heard,
      played,
      level.shortest,
      level.limit,
      share.lowest(),
      min(split, share.end),
    )

    spec before = scratch.findings.heard
    search_by_prints(
      beats,
      split,
      scratch.prints,
      edit search,
      edit scratch.splits,
      edit scratch.findings,
    )
    proof a_coarse_split_covers(before, scratch.findings.heard, played, level, split)
    proof no_place_is_between_splits(played, level, split + level.spacing)
    split += level.spacing
  }
}

// The same as `search_split`, but it only tries the lengths that the prints can't rule out.
inline fn search_by_prints(
  beats: Performance,
  split: Size,
  taken: Prints,
  edit search: splits.Search,
  edit scratch: splits.Scratch,
  edit found: Findings,
) {
  spec level = old search.level
  proved require search.knows_its_groove(beats.played), split >= search.split
  proved require split == 0 or split >= level.spacing
  proved require taken.played == beats.played, 8 * taken.first <= split
  proved require level.spacing + taken.window() <= level.shortest
  proved require found.played == beats.played
  claim search.level == level and search.split == split and search.knows_its_groove(beats.played)
  claim found.played == beats.played
  claim reports_level(old found.heard, found.heard, beats.played, level, split)

  search.begin(beats, scratch, split)
  var reader = taken.echoes(split, search.level.shortest)
  spec var from = level.shortest
  loop {
    invariant reader.split == split
      and reader.is_reading(taken)
      and level.shortest <= from <= reader.from
    invariant has_reported(old found.heard, found.heard, beats.played, level, split, from)
    invariant is_quiet(beats.played, level.spacing, split, from, reader.from)

    next = reader.next(taken, search.limit)
    length = next else {
      search.finish(beats, edit scratch, proof_only(from), edit found)
      return
    }

    // This is the last window that a stretch is sure to match.
    last = split + length - search.level.shortest
    if taken.agree(last, last + length) {
      search.try_length(beats, edit scratch, proof_only(from), length, edit found)
      spec from = length + 1
    } else {
      // A stretch of this length would have made the prints agree.
      proof a_stretch_has_its_windows(taken, level, split, length, last)
    }
  }
}
