// An audit that remembers enough to list every range afterward, in the order that their first
// stutters finish, and then by length.
//
// The list comes in pages, each for the ranges whose first stutters finish in a few thousand beats.
// Pages don't depend on each other, and only the one that's being read has its ranges spelled out.
import ./bits { word_size }
import ./duel
import ./excerpt { Excerpt }
import ./findings { Audit, Findings }
import ./notebook { Notebook, Series, page_size }
import ./performance { Performance }
import ./repeats { Range }
import ./stutters { Share }

pub type Listing { pub readonly audit: Audit, pages: List<Page> }

// What a notebook had for one page.
type Page { short_lengths: u64 = 0, series: List<Series> = [] }

// Runs the same audit as without --all, in scratch space that has a notebook, and copies the notes
// out. Only making the notebook and the copy take memory.
pub fn Listing.of(
  beats: Performance,
  edit scratch: stutters.Scratch,
  share: Share = Share {},
) -> Listing {
  claim if result.audit.first is some(first) {
    repeats.is_played_twice(beats.played, first.start, first.length)
  }

  // A Fibonacci word, which is about as dense as they come, needs a series for every 29 beats.
  if scratch.findings.notebook.series.is_empty() {
    make_room(edit scratch, scratch.capacity / 16 + 1)
  }

  loop {
    audit = duel.audit(beats, edit scratch, share)
    if audit.first is none { return Listing.blank(audit) }
    if scratch.findings.notebook.is_complete {
      return Listing {
        audit,
        pages: copy_pages(scratch.findings.notebook, beats.size / page_size + 1),
      }
    }

    make_room(edit scratch, 4 * scratch.findings.notebook.series.size)
  }
}

fn make_room(edit scratch: stutters.Scratch, series: Size) {
  scratch.findings = Findings.with_room(scratch.capacity, series)
}

fn copy_pages(notes: Notebook, count: Size) -> List<Page> {
  var pages = List.filled_by(count, number => Page { short_lengths: notes.short_lengths[number] })
  for series in notes.series[..notes.count] { pages[series.page()].series.push(series) }
  pages
}

// The listing of an audit that was made without one, which has no pages.
pub fn Listing.blank(audit: Audit) -> Listing { Listing { audit, pages: [] } }

// Takes in the listing of another share of the same performance.
pub fn Listing.join(edit self, take other: Listing) {
  @audit.join(other.audit)
  if @pages.is_empty() {
    @pages = other.pages
    return
  }

  @pages.grow_to(other.pages.size, Page {})
  for number, page in take other.pages {
    @pages[number].short_lengths |= page.short_lengths
    @pages[number].series.append(page.series)
  }
}

fn finish(range: Range) -> Int { range.first().finish() }

pub fn Listing.page_count(self) -> Size { @pages.size }

// Returns the numbers of the pages that may have ranges, in order.
pub fn Listing.page_numbers(self) -> List<Size> {
  var numbers = List<Size>()
  for number, page in @pages {
    if page.short_lengths != 0 or not page.series.is_empty() { numbers.push(number) }
  }

  numbers
}

// Calls visit with each range on a page, in order. The beats have to be the ones that were audited.
pub inline fn Listing.each_range(self, beats: Performance, number: Size, visit: fn(Range)) {
  first_finish = number * page_size
  long = spell_out(@pages[number].series)
  short = find_short(beats, first_finish, @pages[number].short_lengths)
  var next_long: Size = 0
  for index, word in short.offsets {
    var offsets = word
    while offsets != 0 {
      offset = index * word_size + offsets.trailing_zeros()
      offsets &= offsets - 1
      end = first_finish + offset
      while next_long < long.size and finish(long[next_long]) < end {
        visit(long[next_long])
        next_long += 1
      }

      var lengths = short.lengths_at[offset]
      while lengths != 0 {
        length = lengths.trailing_zeros()
        lengths &= lengths - 1
        start = end - 2 * length
        neighbours = beats.match_ahead(end - length, end, beats.size - end)
        visit(Range { length, first_start: start, last_start: start + neighbours })
      }
    }
  }

  for range in long[next_long..] { visit(range) }
}

fn spell_out(all_series: [Series]) -> List<Range> {
  var ranges = List<Range>()
  ranges.reserve_exact(all_series.sum(series => series.count))
  for series in all_series {
    for i in reverse 0..series.count {
      length = series.last_length - i * series.step
      ranges.push(Range { length, first_start: series.start, last_start: series.end - 2 * length })
    }
  }

  if not ranges.is_sorted_by(range => (finish(range), range.length)) {
    ranges.sort_by(range => (finish(range), range.length))
  }

  ranges
}

// Where a page's short ranges finish their first stutters, as offsets from the page's first beat.
type ShortRanges {
  offsets: List<u64> = [],     // a bit for each offset that has any
  lengths_at: List<u32> = [],  // for each offset, a bit for each length
}

inline fn ShortRanges.add(edit self, offset: Size, length: Size) {
  @offsets[offset / word_size] |= u64(1) << (offset % word_size)
  @lengths_at[offset] |= u32(1) << length
}

simd fn find_short(beats: Performance, first_finish: Size, lengths: u64) -> ShortRanges {
  if lengths == 0 or first_finish > beats.size { return ShortRanges {} }
  size = min(beats.size + 1 - first_finish, page_size)
  var short = ShortRanges {
    offsets: List.filled(size.ceil_div(word_size), u64(0)),
    lengths_at: List.filled(size, u32(0)),
  }

  origin = max(first_finish - word_size, 0)
  var part = Excerpt.new(beats.depth)
  part.load(beats, origin)
  for length in 1..min(notebook.short_limit, (beats.size - origin) / 2 + 1) {
    if lengths & (u64(1) << length) == 0 { continue }
    part.mark_stutters(length)
    if first_finish == 0 and part.first_mark() == 0 { short.add(2 * length, length) }
    part.each_range_start(start => {
      offset = start + 2 * length - first_finish
      if 0 <= offset < size { short.add(offset, length) }
    })
  }

  short
}
