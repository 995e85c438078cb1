// Where an audit notes enough to list every range afterward. It's scratch space like the rest: it
// never grows during an audit, and says if it had too little room.
import ./bits { word_size }
import ./excerpt
import ./repeats { Range }

// A page is for the ranges whose first stutters finish in this many beats. A short stutter starts
// less than a word before its page, so one excerpt holds both.
pub const page_size = excerpt.max_size - word_size

pub fn page_of(range: Range) -> Int { range.first().finish() / page_size }

// Ranges on one page that cover the same beats, with lengths that go up or down by `step`. A groove
// has one for each multiple of its own length.
pub data Series { start: Size, end: Size, last_length: Int, step: Int, count: Int }

pub fn Series.page(self) -> Int { (@start + 2 * @last_length) / page_size }

pub type Notebook {
  // For each page, bit L is set if there may be ranges of that short length. They're quicker to
  // find again than to store.
  pub readonly short_lengths: List<u64>,
  pub readonly series: List<Series>,  // the longer ranges are in the first `count`
  pub readonly count: Size = 0,
  pub readonly is_complete: Bool = false,
}

// Makes room for performances of up to `longest` beats. Room that's never used is never touched.
pub fn Notebook.new(longest: Size, series: Size) -> Notebook {
  Notebook {
    short_lengths: List.filled(if series == 0 { 0 } else { pages_for(longest) }, u64(0)),
    series: List.filled(series, Series { start: 0, end: 0, last_length: 0, step: 0, count: 0 }),
  }
}

fn pages_for(size: Size) -> Size { size / page_size + 2 }

pub fn Notebook.begin(edit self, size: Size) {
  @count = 0
  @is_complete = @short_lengths.size >= pages_for(size)
  if @is_complete { @short_lengths[..pages_for(size)].fill(0) }
}

// Notes that stutters of a short length start between these positions.
pub fn Notebook.note_short(edit self, start: Size, end: Size, length: Size) {
  if not @is_complete { return }
  for page in (start + 2 * length) / page_size..(end + 2 * length) / page_size + 1 {
    @short_lengths[page] |= u64(1) << length
  }
}

pub inline fn Notebook.note_range(edit self, range: Range) {
  if not @is_complete { return }
  if @count > 0 and @series[@count - 1].extend(range) { return }
  if @count == @series.size {
    @is_complete = false
    return
  }

  @series[@count] = Series.of(range)
  @count += 1
}

inline fn Series.of(range: Range) -> Series {
  end = range.last_start + 2 * range.length
  Series { start: range.first_start, end, last_length: range.length, step: 0, count: 1 }
}

// Adds the range if it's the next in the series, and says whether it was.
inline fn Series.extend(edit self, range: Range) -> Bool {
  step = range.length - @last_length
  is_next = @start == range.first_start
    and @end == range.last_start + 2 * range.length
    and (@count == 1 or step == @step)
    and page_of(range) == @page()
  if is_next {
    self = Series { ..self, last_length: range.length, step, count: @count + 1 }
  }

  is_next
}
