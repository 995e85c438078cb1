// What the search has found so far in one performance. It hears of each stutter exactly once, in no
// useful order.
import ./excerpt { Excerpt }
import ./notebook { Notebook }
import ./repeats { Range, Stutter }

// `first` is the stutter that finished first. Two can't tie for that: if they ended on one beat,
// the longer would hold a third that ended sooner.
pub data Audit { stutter_count: Int, first: Stutter? }

pub fn Audit.new() -> Audit { Audit { stutter_count: 0, first: none } }

// Takes in the audit of another share of the same performance.
pub fn Audit.join(edit self, other: Audit) {
  if other.first is some(first) { @add(other.stutter_count, first) }
}

inline fn Audit.add(edit self, count: Int, earliest: Stutter) {
  @stutter_count += count
  if @first is not some(best) or earliest.finish() < best.finish() { @first = earliest }
}

pub type Findings { pub readonly audit: Audit, pub readonly notebook: Notebook }

// Its notebook has no room, so it only keeps the audit.
pub fn Findings.new() -> Findings {
  Findings { audit: Audit.new(), notebook: Notebook.new(0, 0) }
}

// The same, with room to list a performance of up to `longest` beats in this many series.
pub fn Findings.with_room(longest: Size, series: Size) -> Findings {
  Findings { audit: Audit.new(), notebook: Notebook.new(longest, series) }
}

// Forgets the last performance, to start on one of this size.
pub fn Findings.begin(edit self, size: Size) {
  @audit = Audit.new()
  @notebook.begin(size)
}

// The excerpt has just marked its stutters of a short length. They can be too many to hear singly.
pub fn Findings.hear_short(edit self, part: Excerpt, length: Size) {
  start = part.first_mark() else return
  @audit.add(part.count_marks(), Stutter { start, length })
  @notebook.note_short(part.origin, part.origin + part.size, length)
}

// The range is as wide as it can be.
pub inline fn Findings.hear_range(edit self, range: Range) {
  @audit.add(range.last_start - range.first_start + 1, range.first())
  @notebook.note_range(range)
}
