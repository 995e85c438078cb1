// The step of Main-Lorentz search that finds the repeats across one split.
//
// A *stretch* repeats a phrase at least twice, and is as long as it can be. For a phrase length,
// Z-arrays say how many beats match `ahead` of and `behind` the split and the point that far after
// it. There's a stretch if those add up to a whole phrase, and it has a stroke in it.
part proofs/splits

import ./bits { bit, low_bits, lowest_bit }
import ./findings { Findings }
import ./notebook { short_limit }
import ./performance { Performance }
import ./repeats {
  Range, Stutter, echoes, is_played_twice, is_rest, is_silent, max_beats, opening, opens, repeats,
}
import ./z_array { Matcher, Reading }

// One round of halving: its splits are the multiples of `spacing`, and its phrase lengths go from
// `shortest` up to `limit`. A split reports the stretches that start on it or since the last split.
// No phrase is shorter than the spacing, so each stretch's first phrase reaches its split.
pub data Level { spacing: Size, shortest: Size, limit: Size }
  where short_limit <= spacing <= shortest

// Working memory, which serves every split. It's seldom touched beyond its first few items.
pub type Scratch { z: List<Size>, lengths: List<Size>, aheads: List<Size> }

// Makes room to try this many lengths at a split.
pub fn Scratch.new(count: Size) -> Scratch {
  Scratch {
    z: List<Size>.filled(count, 0),
    lengths: List<Size>.filled(count, 0),
    aheads: List<Size>.filled(count, 0),
  }
}

// Searches the splits of one level, in order. For each, call `begin`, then `try_length` with every
// length that could have a stretch, from short to long, and then `finish`.
pub type Search {
  pub readonly level: Level,
  pub readonly split: Size = 0,
  pub readonly limit: Size = 0,  // no length from here on needs to be tried at this split
  silence: Size = 0,             // the rests from the split on, counted once for all of the lengths
  matcher: Matcher,
  waiting: Size = 0,  // how many lengths in the scratch space matched far enough ahead
  groove: Groove? = none,
  has_tried_groove: Bool = false,
}

// Beats that repeat every `length`, from the last split or sooner up to `end`. No stretch of that
// length or more can start inside a groove, unless it starts within two phrases of the groove's
// end. Without this, each split of a long groove would try every multiple of its length.
data Groove { length: Size, end: Size }

pub inline fn Search.new(level: Level) -> Search {
  claim result.level == level and result.split == 0 and result.is_new()

  nothing = Reading { origin: 0, size: 0 }
  Search { level, matcher: Matcher.new(nothing, nothing) }
}

pub inline fn Search.begin(edit self, beats: Performance, scratch: Scratch, split: Size) {
  require split <= beats.size
  proved require @knows_its_groove(beats.played), split >= @split
  proved require split == 0 or split >= @level.spacing
  claim @level == old @level and @split == split
  claim @is_underway(beats.played, scratch, @level.shortest)

  @split = split
  @waiting = 0
  @has_tried_groove = false
  after_split = Reading { origin: split, size: beats.size - split }
  @matcher = Matcher.new(after_split, after_split)
  @limit = min(@level.limit, (after_split.size + min(split, @level.spacing - 1)) / 2 + 1)
  if @groove is some(groove) and @is_covered_by(beats, groove) {
    // Any longer stretch here would reach back into the groove, and so belongs to an earlier split.
    proof a_groove_is_quiet(beats.played, @level.spacing, split, groove, @limit)
    @limit = min(@limit, groove.length)
  }

  @silence = beats.rests_from(split, @limit)
}

inline fn Search.is_covered_by(self, beats: Performance, groove: Groove) -> Bool {
  groove.end == beats.size or groove.end >= @split + groove.length + @limit
}

// The lengths since `from`, which is where the last call left off, have to have been ruled out.
pub inline fn Search.try_length(
  edit self,
  beats: Performance,
  edit scratch: Scratch,
  from: ProofOnly<Size>,
  length: Size,
  edit found: Findings,
) {
  spec played = beats.played
  proved require @is_underway(played, scratch, from), from <= length < @limit
  proved require is_quiet(played, @level.spacing, @split, from, length)
  claim @level == old @level and @split == old @split
  claim @is_underway(played, scratch, length + 1)

  // The first split reports at once, since nothing comes before it.
  proved require found.played == played
  claim found.played == played
  claim if @split == 0 {
    reports(old found.heard, found.heard, played, @level.spacing, 0, from, length + 1)
  } else {
    found.heard == old found.heard
  }

  ahead = @matcher.match_at(beats, :ahead, edit scratch.z, length)
  if @split == 0 {
    report(@level.spacing, 0, from, length, 0, ahead, @silence, edit found)

    return
  }

  // If the shortest repeat that goes on this far isn't a groove, then no longer one is.
  groove = Groove { length, end: @split + length + ahead }
  if not @has_tried_groove and @is_covered_by(beats, groove) {
    @has_tried_groove = true
    if beats.match_behind(@split, @split + length, @level.spacing) == @level.spacing {
      proof a_groove_is_quiet(played, @level.spacing, @split, groove, @limit)
      @groove = groove
      @limit = length
      return
    }
  }

  if falls_short(beats, @level.spacing, @split, length, ahead) { return }
  spec before = scratch
  scratch.lengths[@waiting] = length
  scratch.aheads[@waiting] = ahead
  proof one_more_is_waiting(
    played, @level, @split, before.lengths, before.aheads, scratch.lengths, scratch.aheads,
    @waiting,
  )
  @waiting += 1
}

// Clean playing is full of repeats that fall a few beats short. Those fail at their far end, so
// one word from there saves measuring them from the split.
inline fn falls_short(
  beats: Performance,
  spacing: Size,
  split: Size,
  length: Size,
  ahead: Size,
) -> Bool {
  proved require spacing <= split,
    spacing <= length,
    matches_ahead(beats.played, split, length, ahead)
  claim if result { has_no_stretch(beats.played, spacing, split, length) }

  needed = max(length - ahead, 0)

  if needed >= spacing { return true }
  start = split - needed
  differences = beats.differences(start, start + length) & low_bits(needed)
  differences != 0
}

// Going backward, the Z algorithm has to take the lengths from long to short. Those since `from`
// have to have been ruled out.
pub inline fn Search.finish(
  self,
  beats: Performance,
  edit scratch: Scratch,
  from: ProofOnly<Size>,
  edit found: Findings,
) {
  spec played = beats.played
  proved require @is_underway(played, scratch, from)
  proved require is_quiet(played, @level.spacing, @split, from, @limit), found.played == played
  claim found.played == played
  claim reports(
    old found.heard,
    found.heard,
    played,
    @level.spacing,
    @split,
    if @split == 0 { from } else { @level.shortest },
    @level.limit,
  )

  if @waiting == 0 { return }
  end = @split + @limit
  var matcher = Matcher.new(
    Reading { origin: @split, size: @level.spacing },
    Reading { origin: end, size: end },
  )

  for i in reverse 0..@waiting {
    invariant reports(
      old found.heard,
      found.heard,
      played,
      @level.spacing,
      @split,
      first_untried(@level, scratch.lengths, i),
      @level.limit,
    )

    (length, ahead) = (scratch.lengths[i], scratch.aheads[i])
    prove is_waiting(played, @level, @split, scratch.lengths, scratch.aheads, i) and length < @limit
    behind = matcher.match_at(beats, :behind, edit scratch.z, @limit - length)

    spec untried = first_untried(@level, scratch.lengths, i)
    report(@level.spacing, @split, proof_only(untried), length, behind, ahead, @silence, edit found)
  }
}

// Reports any stretch that these matches make. One that reaches back to the last split has been
// reported already.
inline fn report(
  spacing: Size,
  split: Size,
  from: ProofOnly<Size>,
  length: Size,
  behind: Size,
  ahead: Size,
  silence: Size,
  edit found: Findings,
) {
  spec played = old found.played
  proved require short_limit <= spacing <= from <= length, played.size <= max_beats
  proved require is_quiet(played, spacing, split, from, length)
  proved require matches_ahead(played, split, length, ahead),
    matches_behind(played, spacing, split, length, behind)
  proved require is_silent(played, split, split + length) == (length <= silence)
  claim found.played == played
    and reports(old found.heard, found.heard, played, spacing, split, from, length + 1)

  if behind + ahead < length or behind >= spacing { return }

  // All of a stretch's phrases have the same beats, in turn, as the one from the split on.
  proof repeats.neighbours_are_silent_together(played, split - behind, split, length)
  if length <= silence {
    proof a_silence_has_no_stretch(played, spacing, split, length)
    return
  }

  range = Range { length, first_start: split - behind, last_start: split + ahead - length }
  found.hear_range(range)
}
