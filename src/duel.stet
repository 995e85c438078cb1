// The rules of the duel: what an audit finds in one performance, and who loses.
import ./findings { Audit }
import ./performance { Performance }
import ./repeats { Stutter, is_played_twice }
import ./stutters { Share }

// Every performance gets this audit, the referee's solo included, with or without --all.
pub fn audit(beats: Performance, edit scratch: stutters.Scratch, share: Share = Share {}) -> Audit {
  // Nobody is accused of a stutter that they didn't play.
  claim if result.first is some(first) { is_played_twice(beats.played, first.start, first.length) }

  // Nobody who stuttered is called clean, the stutter that's named finished first, and the count is
  // exact. That's so whatever was left in the scratch space.
  claim if share.start == 0 and share.end >= beats.size { result.is_true_of(beats) }

  // The audit of a share says the same of the stutters in that share.
  claim result == scratch.findings.audit and scratch.findings.played == beats.played
  claim stutters.has_each_once(scratch.findings.heard, beats.played, share)

  // The scratch space is all the memory that it needs, besides the stack.
  claim never allocates

  stutters.search(beats, share, edit scratch)
  found = scratch.findings.audit
  proof if share.start == 0 and share.end >= beats.size {
    findings.hearing_each_once_is_true(found, scratch.findings.heard, beats)
  }

  confirm(found, beats)
  found
}

// The evidence is heard again before it can cost anyone the duel. The proofs say that it will pass,
// but this also guards a build that hasn't been proved.
fn confirm(found: Audit, beats: Performance) {
  claim if found.first is some(first) { is_played_twice(beats.played, first.start, first.length) }

  stutter = found.first else return
  if stutter.length == 0 or stutter.finish() > beats.size { panic(false_report) }
  if beats.rests_from(stutter.start, stutter.length) == stutter.length { panic(false_report) }
  for at in stutter.start..stutter.start + stutter.length {
    if beats.beat(at) != beats.beat(at + stutter.length) { panic(false_report) }
  }
}

const false_report = "the search reported a stutter that wasn't played"

// Returns the positions of the players who lose, in order. Those whose first stutters finish on the
// same beat lose together.
pub fn losers(audits: [Audit]) -> List<Size> {
  // A player loses exactly when they stuttered, and nobody finished a stutter sooner.
  claim every player, audit in audits {
    result.has(player) == (audit.first is some(own) and finishes_first(own, audits))
  }

  // If anybody stuttered, then somebody loses.
  claim result.is_empty() == every audit in audits { audit.first is none }

  losing_beat = first_finish(audits) else return []
  var players = List<Size>()
  for player, audit in audits {
    if finishes_on(audit, losing_beat) { players.push(player) }
  }

  players
}

fn finishes_on(found: Audit, beat: Int) -> Bool {
  found.first is some(first) and first.finish() == beat
}

// Returns the first beat on which anybody finishes a stutter.
fn first_finish(audits: [Audit]) -> Int? {
  claim if result is some(beat) {
    any audit in audits { finishes_on(audit, beat) }
  }

  claim every audit in audits {
    if audit.first is some(first) { result is some(beat) and beat <= first.finish() }
  }

  var earliest: Int? = none
  for audit in audits {
    stutter = audit.first else continue
    if earliest is not some(beat) or stutter.finish() < beat { earliest = stutter.finish() }
  }

  earliest
}

spec fn finishes_first(own: Stutter, audits: [Audit]) -> Bool {
  every other in audits {
    if other.first is some(rival) { own.start + 2 * own.length <= rival.start + 2 * rival.length }
  }
}
