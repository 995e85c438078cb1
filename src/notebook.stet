// Where an audit notes enough to list every range afterward. Like all scratch space, it
// never grows during an audit, and says if it had too little room.
part proofs/notebook

import ./bits { bit, with_bit, word_size }
import ./excerpt { excerpt_size }
import ./repeats { Range, Stutter }

// Phrases of fewer beats than this are *short*.
pub const short_limit = word_size / 2

// A page is for the ranges whose first stutters finish in this many beats. A short stutter starts
// less than a word before its page, so one excerpt holds both.
pub const page_size = excerpt_size - word_size

pub fn page_of(stutter: Stutter) -> Int { stutter.finish() / page_size }

// Ranges on one page that cover the same beats, with lengths that go up or down by `step`. A groove
// has one for each multiple of its own length.
pub type Series {
  pub readonly start: Size = 0,
  pub readonly end: Size = 0,
  pub readonly last_length: Size = 0,
  pub readonly step: Int = 0,
  pub readonly count: Size = 0,
}
  claim every range: Range {
    if @times(range) > 0 { page_of(range.first()) == @page() }
  }

pub fn Series.page(self) -> Int { (@start + 2 * @last_length) / page_size }

pub type Notebook {
  // For each page, bit L is set if there may be ranges of that short length. They're quicker to
  // find again than to store.
  pub readonly short_lengths: List<u64>,
  pub readonly series: List<Series>,  // the longer ranges are in the first `count`
  pub readonly count: Size = 0,
  pub readonly is_complete: Bool = false,
}
  claim @count <= @series.size

// Makes room for performances of up to `longest` beats. Room that's never used is never touched.
pub fn Notebook.new(longest: Size, series: Size) -> Notebook {
  claim not result.is_complete

  Notebook {
    short_lengths: List.filled(if series == 0 { 0 } else { pages_for(longest) }, u64(0)),
    series: List.filled(series, Series {}),
  }
}

fn pages_for(size: Size) -> Size { size / page_size + 2 }

pub fn Notebook.begin(edit self, size: Size) {
  claim @count == 0

  @count = 0
  @is_complete = @short_lengths.size >= pages_for(size)
  if @is_complete { @short_lengths[..pages_for(size)].fill(0) }
}

// Notes that stutters of a short length start between these positions.
pub fn Notebook.note_short(edit self, start: Size, end: Size, length: Size) {
  claim @is_complete == old @is_complete and @series == old @series and @count == old @count
  claim every stutter: Stutter {
    if (old self).may_have(stutter)
        or (@is_complete and stutter.length == length and start <= stutter.start < end) {
      @may_have(stutter)
    }
  }

  if not @is_complete { return }
  first = (start + 2 * length) / page_size
  for page in first..(end + 2 * length) / page_size + 1 {
    @short_lengths[page] = with_bit(@short_lengths[page], length)
  }
}

pub inline fn Notebook.note_range(edit self, range: Range) {
  claim @short_lengths == old @short_lengths
  claim if @is_complete {
    old @is_complete and every other: Range {
      @times(other) == (old self).times(other) + Int(other == range)
    }
  }

  if not @is_complete { return }
  if @count > 0 and @series[@count - 1].extend(range) { return }

  if @count == @series.size {
    @is_complete = false
    return
  }

  @series[@count] = Series.of(range)
  @count += 1
}

inline fn Series.of(range: Range) -> Series {
  claim every other: Range { result.times(other) == Int(other == range) }

  end = range.last_start + 2 * range.length
  Series { start: range.first_start, end, last_length: range.length, count: 1 }
}

// Adds the range if it's the next in the series, and says whether it was.
inline fn Series.extend(edit self, range: Range) -> Bool {
  claim result or self == old self
  claim if result {
    every other: Range {
      @times(other) == (old self).times(other) + Int(other == range)
    }
  }

  step = range.length - @last_length
  is_next = @start == range.first_start
    and @end == range.last_start + 2 * range.length
    and (@count == 1 or step == @step)
    and page_of(range.first()) == @page()
  if not is_next { return false }
  prove every other: Range {
    hits(other.length, range.length, step, @count + 1)
      == hits(other.length, @last_length, @step, @count) + Int(other.length == range.length)
  } by {
    one_more_step(other.length, @last_length, step, @count)
  }

  self = Series { ..self, last_length: range.length, step, count: @count + 1 }
  true
}
