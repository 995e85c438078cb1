// What the search has found so far in one performance. It hears of each stutter exactly once, in no
// useful order.
part proofs/findings

import ./excerpt { Excerpt }
import ./notebook { Notebook, short_limit }
import ./performance { Performance }
import ./repeats { Range, Stutter, is_played_twice, max_beats, stutters_between }

// `first` is the stutter that finished first. Two can't tie for that: if they ended on one beat,
// the longer would hold a third that ended sooner.
pub data Audit { stutter_count: Int, first: Stutter? }

// The audit counts these stutters, and names the one among them that finishes first.
pub spec fn Audit.sums_up(self, stutters: [Stutter]) -> Bool {
  @stutter_count == stutters.size and match @first {
    some(first) => stutters.count_of(first) > 0 and every other: Stutter {
      if stutters.count_of(other) > 0 {
        first.start + 2 * first.length <= other.start + 2 * other.length
      }
    }
    none => stutters.is_empty()
  }
}

// The audit says just what the slow comparison of every phrase would.
pub spec fn Audit.is_true_of(self, beats: Performance) -> Bool {
  @stutter_count == repeats.slow_stutters(beats.played, beats.size).size and match @first {
    some(first) => first.is_in(beats.played) and every other: Stutter {
      if other.is_in(beats.played) {
        first.start + 2 * first.length <= other.start + 2 * other.length
      }
    }
    none => every stutter: Stutter { not stutter.is_in(beats.played) }
  }
}

pub fn Audit.new() -> Audit { Audit { stutter_count: 0, first: none } }

// Takes in the audit of another share of the same performance.
pub fn Audit.join(edit self, other: Audit) {
  claim @is_join_of(old self, other)

  if other.first is some(first) { @add(other.stutter_count, first) }
}

inline fn Audit.add(edit self, count: Int, earliest: Stutter) {
  claim @is_join_of(old self, Audit { stutter_count: count, first: earliest })

  @stutter_count += count
  if @first is not some(best) or earliest.finish() < best.finish() { @first = earliest }
}

pub type Findings {
  pub readonly audit: Audit,
  pub readonly notebook: Notebook,

  // For proofs: the performance, and each stutter as often as it's been heard of.
  pub readonly played: ProofOnly<List<u8>> = proof_only([]),
  pub readonly heard: ProofOnly<List<Stutter>> = proof_only([]),
}
  claim @audit.sums_up(@heard)
  claim if @notebook.is_complete { @notebook.has_notes_on(@played, @heard) }

// Its notebook has no room, so it only keeps the audit.
pub fn Findings.new() -> Findings {
  Findings { audit: Audit.new(), notebook: Notebook.new(0, 0) }
}

// The same, with room to list a performance of up to `longest` beats in this many series.
pub fn Findings.with_room(longest: Size, series: Size) -> Findings {
  Findings { audit: Audit.new(), notebook: Notebook.new(longest, series) }
}

// Forgets the last performance, to start on this one.
pub fn Findings.begin(edit self, beats: Performance) {
  claim @played == beats.played and @heard == []

  @audit = Audit.new()
  @notebook.begin(beats.size)
  (@played, @heard) = (proof_only(beats.played), proof_only([]))
}

// The excerpt has just marked its stutters of a short length. They can be too many to hear singly.
pub fn Findings.hear_short(edit self, excerpt: Excerpt, length: Size) {
  spec end = excerpt.origin + excerpt.size
  proved require excerpt.source.played == @played,
    excerpt.is_marked_for(length),
    length < short_limit
  claim @played == old @played
  claim every stutter: Stutter {
    @heard.count_of(stutter)
      == (old @heard).count_of(stutter) + Int(
        stutter.is_in(@played)
          and stutter.length == length
          and excerpt.origin <= stutter.start < end
      )
  }

  start = excerpt.first_mark() else return

  (count, earliest) = (excerpt.count_marks(), Stutter { start, length })
  spec more = stutters_between(@played, length, excerpt.origin, end)
  proof marks_count_stutters(excerpt, length, excerpt.size)

  @audit.add(count, earliest)
  @notebook.note_short(excerpt.origin, excerpt.origin + excerpt.size, length)

  @heard = proof_only(@heard + more)
}

pub inline fn Findings.hear_range(edit self, range: Range) {
  proved require range.is_whole(@played), range.length >= short_limit, @played.size <= max_beats
  claim @played == old @played
  claim every stutter: Stutter {
    @heard.count_of(stutter) == (old @heard).count_of(stutter) + Int(range.has(stutter))
  }

  count = range.last_start - range.first_start + 1
  spec more = stutters_between(@played, range.length, range.first_start, range.last_start + 1)
  proof a_range_counts_stutters(@played, range, range.last_start + 1)
  @audit.add(count, range.first())
  @notebook.note_range(range)

  @heard = proof_only(@heard + more)
}
