// The rules of the duel: what an audit finds in one performance, and who loses.
import ./excerpt { Excerpt }
import ./performance { Performance }
import ./repeats { is_played_twice }
import ./splits { Range }
import ./stutters { Share }

// A phrase of `length` beats that's played at `start`, counting from 0, and at once again.
pub data Stutter { start: Size, length: Size }

// The number of the beat that completes the stutter, counting from 1.
pub fn Stutter.finish(self) -> Int { @start + 2 * @length }

// `first` is the stutter that finished first. Two can't tie for that: if they ended on one beat,
// the longer would hold a third that ended sooner.
pub data Audit { stutter_count: Int, first: Stutter? }

// Every performance gets this audit, the referee's solo included.
pub fn audit(beats: Performance, edit scratch: stutters.Scratch, share: Share = Share {}) -> Audit {
  // Nobody is accused of a stutter that they didn't play.
  claim if result.first is some(first) { is_played_twice(beats.played, first.start, first.length) }

  // The scratch space is all the memory that it needs, besides the stack.
  claim never allocates

  var found = Audit.new()
  stutters.search(beats, share, edit scratch, edit found)
  found.confirm(beats)
  found
}

pub fn Audit.new() -> Audit { Audit { stutter_count: 0, first: none } }

// The search isn't proved, so its evidence is heard again before it can cost anyone the duel.
pub fn Audit.confirm(self, beats: Performance) {
  claim if @first is some(first) { is_played_twice(beats.played, first.start, first.length) }

  stutter = @first else return
  if stutter.length == 0 or stutter.finish() > beats.size { panic(false_report) }
  for at in stutter.start..stutter.start + stutter.length {
    if beats.beat(at) != beats.beat(at + stutter.length) { panic(false_report) }
  }
}

const false_report = "the search reported a stutter that wasn't played"

pub Audit is stutters.Listener {
  fn hear_short(edit self, excerpt: Excerpt, length: Size) {
    start = excerpt.first_mark() else return
    @hear(excerpt.count_marks(), Stutter { start, length })
  }

  fn hear_range(edit self, range: Range) {
    earliest = Stutter { start: range.first_start, length: range.length }
    @hear(range.last_start - range.first_start + 1, earliest)
  }
}

// Takes in the audit of another share of the same performance.
pub fn Audit.join(edit self, other: Audit) {
  if other.first is some(first) { @hear(other.stutter_count, first) }
}

inline fn Audit.hear(edit self, count: Int, earliest: Stutter) {
  @stutter_count += count
  if @first is not some(best) or earliest.finish() < best.finish() { @first = earliest }
}

// Returns the positions of the players who lose, in order. Those whose first stutters finish on the
// same beat lose together.
pub fn losers(audits: [Audit]) -> List<Size> {
  // A player loses exactly when they stuttered, and nobody finished a stutter sooner.
  claim every player, audit in audits {
    result.has(player) == (audit.first is some(own) and finishes_first(own, audits))
  }

  // If anybody stuttered, then somebody loses.
  claim result.is_empty() == every audit in audits { audit.first is none }

  losing_beat = first_finish(audits) else return []
  var players = List<Size>()
  for player, audit in audits {
    invariant every loser in players { loser < player }

    if audit.finishes_on(losing_beat) { players.push(player) }
  }

  players
}

fn Audit.finishes_on(self, beat: Int) -> Bool { @first is some(first) and first.finish() == beat }

// Returns the first beat on which anybody finishes a stutter.
fn first_finish(audits: [Audit]) -> Int? {
  claim if result is some(beat) {
    any audit in audits { audit.finishes_on(beat) }
  }

  claim every audit in audits {
    if audit.first is some(first) { result is some(beat) and beat <= first.finish() }
  }

  var earliest: Int? = none
  for audit in audits {
    stutter = audit.first else continue
    if earliest is not some(beat) or stutter.finish() < beat { earliest = stutter.finish() }
  }

  earliest
}

spec fn finishes_first(own: Stutter, audits: [Audit]) -> Bool {
  every other in audits {
    if other.first is some(rival) { own.start + 2 * own.length <= rival.start + 2 * rival.length }
  }
}
