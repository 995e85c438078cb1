// Why a split reports exactly the stretches that start on it or since the last one.
part of splits

// The split has no stretch to report for this length.
pub spec fn has_no_stretch(played: [u8], spacing: Int, split: Int, length: Int) -> Bool {
  every start in split - spacing + 1..split + 1 { not opens(played, start, length) }
}

// Or for any length from `from` up to `to`.
pub spec fn is_quiet(played: [u8], spacing: Int, split: Int, from: Int, to: Int) -> Bool {
  every length in from..to { has_no_stretch(played, spacing, split, length) }
}

proof fn a_silence_has_no_stretch(played: [u8], spacing: Int, split: Int, length: Int) {
  require 1 <= spacing <= length, is_silent(played, split, split + length)
  claim every start in split - spacing + 1..split + 1 { not opens(played, start, length) }
}

// Exactly `ahead` beats from the split on are played again a phrase later.
spec fn matches_ahead(played: [u8], split: Int, length: Int, ahead: Int) -> Bool {
  0 <= ahead <= played.size - split - length
    and repeats(played, split, split + ahead, length)
    and not echoes(played, split + ahead, length)
}

pub spec fn Search.is_new(self) -> Bool { @groove is none }

pub spec fn Search.knows_its_groove(self, played: [u8]) -> Bool {
  @groove is not some(groove) or is_groove(played, @split - @level.spacing, groove)
}

spec fn is_groove(played: [u8], start: Int, groove: Groove) -> Bool {
  groove.length >= 1 and repeats(played, start, groove.end - groove.length, groove.length)
}

proof fn a_groove_is_quiet(played: [u8], spacing: Int, split: Int, groove: Groove, limit: Int) {
  require is_groove(played, split - spacing, groove)
  require groove.end == played.size or groove.end >= split + groove.length + limit
  claim is_quiet(played, spacing, split, groove.length, limit)
}

// The length after the last of the first `count` that are waiting.
spec fn first_untried(level: Level, lengths: [Size], count: Int) -> Int {
  if 0 < count <= lengths.size { lengths[count - 1] + 1 } else { level.shortest }
}

// Item i has been measured, and no length between it and the one before has a stretch.
spec fn is_waiting(
  played: [u8],
  level: Level,
  split: Int,
  lengths: [Size],
  aheads: [Size],
  i: Int,
) -> Bool {
  0 <= i < min(lengths.size, aheads.size)
    and level.shortest <= first_untried(level, lengths, i) <= lengths[i]
    and is_quiet(played, level.spacing, split, first_untried(level, lengths, i), lengths[i])
    and matches_ahead(played, split, lengths[i], aheads[i])
}

spec fn are_waiting(
  played: [u8],
  level: Level,
  split: Int,
  lengths: [Size],
  aheads: [Size],
  count: Int,
) -> Bool {
  opaque

  claim if result and count > 0 { count <= min(lengths.size, aheads.size) }

  every i in 0..count {
    is_waiting(played, level, split, lengths, aheads, i)
      and lengths[i] < first_untried(level, lengths, count)
  }
}

proof fn one_more_is_waiting(
  played: [u8],
  level: Level,
  split: Int,
  lengths: [Size],
  aheads: [Size],
  more_lengths: [Size],
  more_aheads: [Size],
  count: Size,
) {
  require are_waiting(played, level, split, lengths, aheads, count)
  require is_waiting(played, level, split, more_lengths, more_aheads, count)
  require lengths[..count] == more_lengths[..count], aheads[..count] == more_aheads[..count]
  claim are_waiting(played, level, split, more_lengths, more_aheads, count + 1)
}

// Every length below `next` has been ruled out, reported or left waiting, and none from the limit
// on has a stretch.
pub spec fn Search.is_underway(self, played: [u8], scratch: Scratch, next: Int) -> Bool {
  (spacing, untried) = (@level.spacing, first_untried(@level, scratch.lengths, @waiting))
  @split <= played.size
    and (@split >= spacing or (@split == 0 and @waiting == 0))
    and @knows_its_groove(played)
    and @limit <= min(@level.limit, (played.size - @split + min(@split, spacing - 1)) / 2 + 1)
    and is_quiet(played, spacing, @split, @limit, @level.limit)
    and is_silent(played, @split, @split + @silence)
    and (@silence >= @limit or not is_rest(played, @split + @silence))
    and @matcher.pattern == @matcher.text
    and @matcher.text.origin == @split
    and @matcher.text.size == played.size - @split
    and @matcher.is_ready(played, :ahead, scratch.z, next)
    and are_waiting(played, @level, @split, scratch.lengths, scratch.aheads, @waiting)
    and @level.shortest <= untried <= next
    and (@waiting == 0 or untried <= @limit)
    and next <= max(@level.shortest, @level.limit)
    and (@split == 0 or is_quiet(played, spacing, @split, untried, next))
}

// The same as `matches_ahead`, going back no further than the last split.
spec fn matches_behind(played: [u8], spacing: Int, split: Int, length: Int, behind: Int) -> Bool {
  0 <= behind <= min(spacing, split)
    and repeats(played, split - behind, split, length)
    and (behind == spacing or not echoes(played, split - behind - 1, length))
}

// The stutter was played, its length is from `from` up to `to`, and its range is this split's.
pub spec fn is_due(
  played: [u8],
  spacing: Int,
  split: Int,
  from: Int,
  to: Int,
  stutter: Stutter,
) -> Bool {
  stutter.is_in(played)
    and from <= stutter.length < to
    and split - spacing < opening(played, stutter.start, stutter.length) <= split
}

// Each such stutter has been heard of once more, and no other has.
pub spec fn reports(
  before: [Stutter],
  after: [Stutter],
  played: [u8],
  spacing: Int,
  split: Int,
  from: Int,
  to: Int,
) -> Bool {
  every stutter: Stutter {
    after.count_of(stutter)
      == before.count_of(stutter) + Int(is_due(played, spacing, split, from, to, stutter))
  }
}

pub proof fn nothing_to_report(
  heard: [Stutter],
  played: [u8],
  spacing: Int,
  split: Int,
  from: Int,
  to: Int,
) {
  require is_quiet(played, spacing, split, from, to)
  claim every stutter: Stutter { not is_due(played, spacing, split, from, to, stutter) }

  claim reports(heard, heard, played, spacing, split, from, to)
}

// Two reports on lengths that meet make one, in either order.
pub proof fn reports_add_up(
  first: [Stutter],
  second: [Stutter],
  third: [Stutter],
  played: [u8],
  spacing: Int,
  split: Int,
  from: Int,
  middle: Int,
  to: Int,
) {
  require from <= middle <= to
  require (reports(first, second, played, spacing, split, from, middle)
      and reports(second, third, played, spacing, split, middle, to))
    or (reports(first, second, played, spacing, split, middle, to)
      and reports(second, third, played, spacing, split, from, middle))
  claim reports(first, third, played, spacing, split, from, to)
}
