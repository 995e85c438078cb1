// Finds every stutter, which is a phrase that's played twice running, by Main-Lorentz search.
//
// The search halves the performance again and again, and finds the stutters that cross each split
// (splits.stet). Each round of halving takes linear time, so n beats take O(n log n), however many
// stutters they have. It stops at stutters that fit in one word, which are found by comparing words
// (excerpt.stet). Positions count from 0.
part proofs/stutters

import ./bits { word_size }
import ./excerpt { Excerpt }
import ./findings { Findings }
import ./performance { Performance }
import ./prints { Prints }
import ./repeats { Stutter, echoes, is_played_twice, opens, repeats }
import ./splits { Level, is_quiet, reports }

// Phrases of fewer beats than this are *short*.
pub const short_limit = word_size / 2

// The last round of halving. Its lengths are few enough for excerpts to try each one, and say which
// splits have anything to find.
const finest = Level { spacing: short_limit, shortest: short_limit, limit: 192 }

// The search's working memory, which serves every split of every search.
pub type Scratch {
  pub readonly capacity: Size,
  excerpt: Excerpt,
  prints: Prints,
  splits: splits.Scratch,
  pub findings: Findings,
}

// Makes room for performances of up to `longest` beats.
pub fn Scratch.new(longest: Size) -> Scratch {
  // A coarse level's lengths are at most half of the performance, and differ by less than double.
  most_lengths = max(longest / 4 + 1, finest.limit)
  Scratch {
    capacity: longest,
    excerpt: Excerpt.new(),
    prints: Prints.new(longest),
    splits: splits.Scratch.new(most_lengths),
    findings: Findings.new(),
  }
}

// A share of the search: the splits in part of the performance, and the short stutters that start
// there. Shares that cover the performance between them find each stutter once.
pub data Share { start: Size = 0, end: Size = 1 << 56 }
  where start % share_unit == 0, end % share_unit == 0

pub const share_unit = excerpt.max_size

pub fn search(beats: Performance, share: Share, edit scratch: Scratch) {
  require beats.size <= scratch.capacity

  scratch.findings.begin(beats)
  search_excerpts(beats, share, edit scratch)
  if 2 * finest.limit > beats.size { return }

  scratch.prints.take_from(beats, share.start)
  var level = coarse_level(2 * prints.min_window)
  while 2 * level.shortest <= beats.size {
    invariant scratch.findings.played == beats.played
    invariant level.spacing >= 128 and level == coarse_level(level.spacing)
    invariant scratch.prints.played == beats.played and 8 * scratch.prints.first == share.start
    invariant scratch.prints.window() <= window_for(level.spacing)

    scratch.prints.widen(window_for(level.spacing))
    search_level(beats, share, level, edit scratch)
    level = coarse_level(2 * level.spacing)
  }
}

// A coarse level's phrases are longer than its spacing by a *window*. So whichever stretch a split
// has to report, the window after the split is played again a phrase later.
fn coarse_level(spacing: Size) -> Level {
  Level {
    spacing,
    shortest: spacing + window_for(spacing),
    limit: 2 * spacing + window_for(2 * spacing),
  }
}

expect coarse_level(2 * prints.min_window).shortest == finest.limit

fn window_for(spacing: Size) -> Size { min(spacing / 2, prints.max_window) }

// Finds the short stutters, and those of the finest level.
fn search_excerpts(beats: Performance, share: Share, edit scratch: Scratch) {
  proved require scratch.findings.played == beats.played
  claim scratch.findings.played == beats.played

  var search = splits.Search.new(finest)
  if share.start == 0 {
    search_split(beats, 0, edit search, edit scratch.splits, edit scratch.findings)
  }

  edit part = scratch.excerpt
  for origin in share.start..min(share.end, beats.size) by excerpt.max_size {
    invariant search.level == finest
      and search.split <= origin
      and search.knows_its_groove(beats.played)

    part.load(beats, origin)

    // Item i is for the split that ends the excerpt's ith part.
    var has_stretch = [false; excerpt.max_size / short_limit], next = 1
    while part.next_suspect(next, finest.limit) is some(length) {
      next = length + 1
      if length >= short_limit and is_groove(beats, origin, length) { break }
      part.mark_stutters(length)
      if length < short_limit {
        scratch.findings.hear_short(part, length)
      } else {
        part.each_range_start(start => {
          has_stretch[(start - 1 - origin) / finest.spacing] = true
        })
      }
    }

    if next <= short_limit { continue }
    for i, is_wanted in has_stretch {
      invariant search.level == finest
        and search.split <= origin + i * finest.spacing
        and search.knows_its_groove(beats.played)

      split = origin + (i + 1) * finest.spacing
      if is_wanted {
        search_split(beats, split, edit search, edit scratch.splits, edit scratch.findings)
      }
    }
  }
}

// Whether an excerpt repeats every `length` beats, and goes on doing so for long enough that none
// of the finest level's stretches of that length or more can start after its origin.
fn is_groove(beats: Performance, origin: Size, length: Size) -> Bool {
  needed = min(excerpt.max_size + finest.limit, beats.size - origin - length)
  beats.match_ahead(origin, origin + length, needed) == needed
}

fn search_split(
  beats: Performance,
  split: Size,
  edit search: splits.Search,
  edit scratch: splits.Scratch,
  edit found: Findings,
) {
  proved require search.knows_its_groove(beats.played), split >= search.split
  proved require split == 0 or split >= search.level.spacing
  claim search.level == old search.level and search.split == split
  proved require found.played == beats.played
  claim search.knows_its_groove(beats.played) and found.played == beats.played
  claim reports_level(old found.heard, found.heard, beats.played, search.level, split)

  search.begin(beats, scratch, split)
  var length = search.level.shortest
  while length < search.limit {
    invariant search.level == old search.level and search.split == split
    invariant search.is_underway(beats.played, scratch, length) and found.played == beats.played
    invariant has_reported(old found.heard, found.heard, beats.played, search.level, split, length)

    search.try_length(beats, edit scratch, proof_only(length), length, edit found)
    length += 1
  }

  search.finish(beats, edit scratch, proof_only(length), edit found)
}

simd fn search_level(beats: Performance, share: Share, level: Level, edit scratch: Scratch) {
  proved require scratch.prints.played == beats.played, 8 * scratch.prints.first == share.start
  proved require level.spacing + scratch.prints.window() <= level.shortest
  proved require scratch.findings.played == beats.played
  claim identical(scratch.prints, old scratch.prints) and scratch.findings.played == beats.played

  var search = splits.Search.new(level), split = share.start.round_up(level.spacing)
  while split < min(share.end, beats.size) {
    invariant identical(scratch.prints, old scratch.prints)
      and scratch.findings.played == beats.played
    invariant split >= share.start and (split == 0 or split >= level.spacing)
    invariant search.level == level
      and search.split <= split
      and search.knows_its_groove(beats.played)

    search_by_prints(
      beats,
      split,
      scratch.prints,
      edit search,
      edit scratch.splits,
      edit scratch.findings,
    )
    split += level.spacing
  }
}

// The same as `search_split`, but it only tries the lengths that the prints can't rule out.
inline fn search_by_prints(
  beats: Performance,
  split: Size,
  taken: Prints,
  edit search: splits.Search,
  edit scratch: splits.Scratch,
  edit found: Findings,
) {
  spec level = old search.level
  proved require search.knows_its_groove(beats.played), split >= search.split
  proved require split == 0 or split >= level.spacing
  proved require taken.played == beats.played, 8 * taken.first <= split
  proved require level.spacing + taken.window() <= level.shortest
  proved require found.played == beats.played
  claim search.level == level and search.split == split and search.knows_its_groove(beats.played)
  claim found.played == beats.played
  claim reports_level(old found.heard, found.heard, beats.played, level, split)

  search.begin(beats, scratch, split)
  var reader = taken.echoes(split, search.level.shortest)
  spec var from = level.shortest
  loop {
    invariant search.level == level and search.split == split
    invariant reader.split == split
      and reader.is_reading(taken)
      and level.shortest <= from <= reader.from
    invariant search.is_underway(beats.played, scratch, from) and found.played == beats.played
    invariant has_reported(old found.heard, found.heard, beats.played, level, split, from)
    invariant is_quiet(beats.played, level.spacing, split, from, reader.from)

    spec passed = reader.from
    next = reader.next(taken, search.limit)
    proof stretches_are_echoes(taken, level, split, passed, next else search.limit)
    length = next else {
      search.finish(beats, edit scratch, proof_only(from), edit found)
      return
    }

    // This is the last window that a stretch is sure to match.
    last = split + length - search.level.shortest
    if taken.agree(last, last + length) {
      search.try_length(beats, edit scratch, proof_only(from), length, edit found)
      spec from = length + 1
    } else {
      proof a_stretch_has_its_windows(taken, level, split, length, last)
    }
  }
}
