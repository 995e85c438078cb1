// What a notebook's notes stand for.
part of notebook

// How many of `count` lengths, which go by `step` and end with `last`, are this one.
pub spec fn hits(length: Int, last: Int, step: Int, count: Int) -> Int {
  claim result >= 0

  if count <= 0 {
    0
  } else {
    hits(length, last, step, count - 1) + Int(length == last - (count - 1) * step)
  }
}

proof fn one_more_step(length: Int, last: Int, step: Int, count: Size) {
  claim hits(length, last + step, step, count + 1)
    == hits(length, last, step, count) + Int(length == last + step)

  if count > 0 { one_more_step(length, last, step, count - 1) }
}

// How often a range is in a series, in any of several, or in a notebook.
pub spec fn Series.times(self, range: Range) -> Int { @times_in_last(@count, range) }

pub spec fn Series.times_in_last(self, count: Int, range: Range) -> Int {
  has_same_beats = range.first_start == @start and range.last_start + 2 * range.length == @end
  if has_same_beats { hits(range.length, @last_length, @step, count) } else { 0 }
}

pub spec fn times_in(all_series: [Series], range: Range) -> Int {
  all_series.sum(series => series.times(range))
}

pub spec fn Notebook.times(self, range: Range) -> Int {
  times_in(@series[..min(@count, @series.size)], range)
}

// The short stutter's length is noted on its page.
pub spec fn Notebook.may_have(self, stutter: Stutter) -> Bool {
  page_of(stutter) < @short_lengths.size and bit(@short_lengths[page_of(stutter)], stutter.length)
}

// How often a longer range should have been noted, once these stutters have been heard of.
pub spec fn times_due(played: [u8], heard: [Stutter], range: Range) -> Int {
  if range.length >= short_limit and range.is_whole(played) {
    heard.count_of(range.first())
  } else {
    0
  }
}

pub spec fn Notebook.has_notes_on(self, played: [u8], heard: [Stutter]) -> Bool {
  opaque

  (every range: Range { @times(range) == times_due(played, heard, range) })
    and every stutter: Stutter {
      if stutter.length < short_limit and heard.count_of(stutter) > 0 { @may_have(stutter) }
    }
}
