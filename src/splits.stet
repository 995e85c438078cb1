// The step of Main-Lorentz search that finds the repeats across one split.
//
// A *stretch* repeats a phrase at least twice, and is as long as it can be. For a phrase length,
// Z-arrays say how many beats match `ahead` of and `behind` the split and the point that far after
// it. There's a stretch if those add up to a whole phrase.
import ./bits { low_bits }
import ./findings { Findings }
import ./performance { Performance }
import ./repeats { Range }
import ./z_array { Matcher, Reading }

// One round of halving: its splits are the multiples of `spacing`, and its phrase lengths go from
// `shortest` up to `limit`. A split reports the stretches that start on it or since the last split.
// No phrase is shorter than the spacing, so each stretch's first phrase reaches its split.
pub data Level { spacing: Size, shortest: Size, limit: Size } where 1 <= spacing <= shortest

// Working memory, which serves every split. It's seldom touched beyond its first few items.
pub type Scratch { z: List<Size>, lengths: List<Size>, aheads: List<Size> }

// Makes room to try this many lengths at a split.
pub fn Scratch.new(count: Size) -> Scratch {
  Scratch {
    z: List<Size>.filled(count, 0),
    lengths: List<Size>.filled(count, 0),
    aheads: List<Size>.filled(count, 0),
  }
}

// Searches the splits of one level, in order. For each, call `begin`, then `try_length` with every
// length that could have a stretch, from short to long, and then `finish`.
pub type Search {
  pub readonly level: Level,
  split: Size = 0,
  pub readonly limit: Size = 0,  // no length from here on needs to be tried at this split
  matcher: Matcher,
  waiting: Size = 0,  // how many lengths in the scratch space matched far enough ahead
  groove: Groove? = none,
  has_tried_groove: Bool = false,
}

// Beats that repeat every `length`, from the last split or sooner up to `end`. No stretch of that
// length or more can start inside a groove, unless it starts within two phrases of the groove's
// end. Without this, each split of a long groove would try every multiple of its length.
data Groove { length: Size, end: Size }

pub inline fn Search.new(level: Level) -> Search {
  nothing = Reading { origin: 0, size: 0 }
  Search { level, matcher: Matcher.new(nothing, nothing) }
}

pub inline fn Search.begin(edit self, beats: Performance, split: Size) {
  require split <= beats.size

  @split = split
  @waiting = 0
  @has_tried_groove = false
  rest = Reading { origin: split, size: beats.size - split }
  @matcher = Matcher.new(rest, rest)
  @limit = min(@level.limit, (rest.size + min(split, @level.spacing - 1)) / 2 + 1)
  if @groove is some(groove) and @is_covered_by(beats, groove) {
    @limit = min(@limit, groove.length)
  }
}

inline fn Search.is_covered_by(self, beats: Performance, groove: Groove) -> Bool {
  groove.end == beats.size or groove.end >= @split + groove.length + @limit
}

pub inline fn Search.try_length(
  edit self,
  beats: Performance,
  edit scratch: Scratch,
  length: Size,
  edit found: Findings,
) {
  ahead = @matcher.match_at(beats, :ahead, edit scratch.z, length)
  if @split == 0 {
    if ahead >= length {
      found.hear_range(Range { length, first_start: 0, last_start: ahead - length })
    }

    return
  }

  // If the shortest repeat that goes on this far isn't a groove, then no longer one is.
  groove = Groove { length, end: @split + length + ahead }
  if not @has_tried_groove and @is_covered_by(beats, groove) {
    @has_tried_groove = true
    if beats.match_behind(@split, @split + length, @level.spacing) == @level.spacing {
      @groove = groove
      @limit = length
      return
    }
  }

  // Clean playing is full of repeats that fall a few beats short. Those fail at their far end, so
  // one word from there saves measuring them from the split.
  needed = max(length - ahead, 0)
  if needed >= @level.spacing { return }
  start = @split - needed
  if beats.differences(start, start + length) & low_bits(needed) != 0 { return }

  scratch.lengths[@waiting] = length
  scratch.aheads[@waiting] = ahead
  @waiting += 1
}

// Going backward, the Z algorithm has to take the lengths from long to short.
pub inline fn Search.finish(self, beats: Performance, edit scratch: Scratch, edit found: Findings) {
  if @waiting == 0 { return }
  end = @split + @limit
  var matcher = Matcher.new(
    Reading { origin: @split, size: @level.spacing },
    Reading { origin: end, size: end },
  )

  for i in reverse 0..@waiting {
    (length, ahead) = (scratch.lengths[i], scratch.aheads[i])
    behind = matcher.match_at(beats, :behind, edit scratch.z, @limit - length)

    // A stretch that reaches back to the last split has been reported already.
    if behind + ahead >= length and behind < @level.spacing {
      found.hear_range(Range {
        length,
        first_start: @split - behind,
        last_start: @split + ahead - length,
      })
    }
  }
}
