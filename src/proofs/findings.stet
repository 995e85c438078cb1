// Why an audit sums up the stutters that it has heard of.
part of findings

pub spec fn Audit.is_join_of(self, own: Audit, other: Audit) -> Bool {
  rival = other.first else return self == own
  @stutter_count == own.stutter_count + other.stutter_count
    and @first == match own.first {
      some(first) if first.start + 2 * first.length <= rival.start + 2 * rival.length => first
      else => rival
    }
}

pub proof fn joining_sums_up(
  own: Audit,
  heard: [Stutter],
  other: Audit,
  more: [Stutter],
  joined: Audit,
) {
  require own.sums_up(heard), other.sums_up(more), joined.is_join_of(own, other)
  claim joined.sums_up(heard + more)
}

proof fn marks_count_stutters(excerpt: Excerpt, length: Size, end: Size) {
  require excerpt.is_marked_for(length), end <= excerpt.size
  claim stutters_between(excerpt.source.played, length, excerpt.origin, excerpt.origin + end).size
    == excerpt.marks_before(end)

  if end > 0 { marks_count_stutters(excerpt, length, end - 1) }
}

proof fn a_range_counts_stutters(played: [u8], range: Range, end: Size) {
  require range.is_whole(played), range.first_start <= end <= range.last_start + 1
  claim stutters_between(played, range.length, range.first_start, end).size
    == end - range.first_start

  if end > range.first_start {
    a_range_counts_stutters(played, range, end - 1)
    repeats.neighbours_are_silent_together(played, range.first_start, end - 1, range.length)
  }
}

pub proof fn hearing_each_once_is_true(audit: Audit, heard: [Stutter], beats: Performance) {
  require audit.sums_up(heard)
  require every stutter: Stutter { heard.count_of(stutter) == Int(stutter.is_in(beats.played)) }
  claim audit.is_true_of(beats)

  slow = repeats.slow_stutters(beats.played, beats.size)
  prove is_permutation(heard, slow)
}
