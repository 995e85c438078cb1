// An audit that remembers enough to list every range afterward, in the order that their first
// stutters finish, and then by length.
//
// The list comes in pages, each for the ranges whose first stutters finish in a few thousand beats.
// Pages don't depend on each other, and only the one that's being read has its ranges spelled out.
import ./bits { word_size }
import ./duel { Audit }
import ./excerpt { Excerpt }
import ./performance { Performance }
import ./splits { Range }
import ./stutters { Share }

// A short stutter starts less than a word before its page, so one excerpt holds both.
pub const page_size = excerpt.max_size - word_size

pub type Listing { pub readonly audit: Audit, pages: List<Page> }

type Page {
  // Bit L is set if there may be ranges of that short length. They're quicker to find again than
  // to store.
  short_lengths: u32 = 0,
  series: List<Series> = [],
}

// Ranges that cover the same beats, with lengths that go up or down by `step`. A groove has one for
// each multiple of its own length.
type Series { start: Size, end: Size, last_length: Int, step: Int = 0, count: Int = 1 }

pub fn Listing.of(
  beats: Performance,
  edit scratch: stutters.Scratch,
  share: Share = Share {},
) -> Listing {
  var listing = Listing { audit: Audit.new(), pages: [] }
  stutters.search(beats, share, edit scratch, edit listing)
  listing.audit.confirm(beats)
  listing
}

// The listing of an audit that was made without one, which has no pages.
pub fn Listing.blank(audit: Audit) -> Listing { Listing { audit, pages: [] } }

// Takes in the listing of another share of the same performance.
pub fn Listing.join(edit self, take other: Listing) {
  @audit.join(other.audit)
  if @pages.is_empty() {
    @pages = other.pages
    return
  }

  @pages.grow_to(other.pages.size, Page {})
  for number, page in take other.pages {
    @pages[number].short_lengths |= page.short_lengths
    @pages[number].series.append(page.series)
  }
}

Listing is stutters.Listener {
  fn hear_short(edit self, part: Excerpt, length: Size) {
    @audit.hear_short(part, length)
    first_finish = part.origin + 2 * length
    for number in first_finish / page_size..=(first_finish + part.size) / page_size {
      @pages.grow_to(number + 1, Page {})
      @pages[number].short_lengths |= u32(1) << length
    }
  }

  fn hear_range(edit self, range: Range) {
    @audit.hear_range(range)
    number = finish(range) / page_size
    if number >= @pages.size { @pages.grow_to(number + 1, Page {}) }
    @pages[number].add(range)
  }
}

fn finish(range: Range) -> Int { range.first_start + 2 * range.length }

inline fn Page.add(edit self, range: Range) {
  end = range.last_start + 2 * range.length
  if edit @series.last() is some(last) and last.start == range.first_start and last.end == end {
    step = range.length - last.last_length
    if last.count == 1 or step == last.step {
      last = Series { ..last, last_length: range.length, step, count: last.count + 1 }
      return
    }
  }

  @series.push(Series { start: range.first_start, end, last_length: range.length })
}

pub fn Listing.page_count(self) -> Size { @pages.size }

// Returns the numbers of the pages that may have ranges, in order.
pub fn Listing.page_numbers(self) -> List<Size> {
  var numbers = List<Size>()
  for number, page in @pages {
    if page.short_lengths != 0 or not page.series.is_empty() { numbers.push(number) }
  }

  numbers
}

// Calls visit with each range on a page, in order. The beats have to be the ones that were audited.
pub inline fn Listing.each_range(self, beats: Performance, number: Size, visit: fn(Range)) {
  first_finish = number * page_size
  long = spell_out(@pages[number].series)
  short = find_short(beats, first_finish, @pages[number].short_lengths)
  var next_long: Size = 0
  for index, word in short.offsets {
    var offsets = word
    while offsets != 0 {
      offset = index * word_size + offsets.trailing_zeros()
      offsets &= offsets - 1
      end = first_finish + offset
      while next_long < long.size and finish(long[next_long]) < end {
        visit(long[next_long])
        next_long += 1
      }

      var lengths = short.lengths_at[offset]
      while lengths != 0 {
        length = lengths.trailing_zeros()
        lengths &= lengths - 1
        start = end - 2 * length
        neighbours = beats.match_ahead(end - length, end, beats.size - end)
        visit(Range { length, first_start: start, last_start: start + neighbours })
      }
    }
  }

  for range in long[next_long..] { visit(range) }
}

fn spell_out(all_series: [Series]) -> List<Range> {
  var ranges = List<Range>()
  ranges.reserve_exact(all_series.sum(series => series.count))
  for series in all_series {
    for i in reverse 0..series.count {
      length = series.last_length - i * series.step
      ranges.push(Range { length, first_start: series.start, last_start: series.end - 2 * length })
    }
  }

  if not ranges.is_sorted_by(range => (finish(range), range.length)) {
    ranges.sort_by(range => (finish(range), range.length))
  }

  ranges
}

// Where a page's short ranges finish their first stutters, as offsets from the page's first beat.
type ShortRanges {
  offsets: List<u64> = [],     // a bit for each offset that has any
  lengths_at: List<u32> = [],  // for each offset, a bit for each length
}

inline fn ShortRanges.add(edit self, offset: Size, length: Size) {
  @offsets[offset / word_size] |= u64(1) << (offset % word_size)
  @lengths_at[offset] |= u32(1) << length
}

simd fn find_short(beats: Performance, first_finish: Size, lengths: u32) -> ShortRanges {
  if lengths == 0 or first_finish > beats.size { return ShortRanges {} }
  size = min(beats.size + 1 - first_finish, page_size)
  var short = ShortRanges {
    offsets: List.filled(size.ceil_div(word_size), u64(0)),
    lengths_at: List.filled(size, u32(0)),
  }

  origin = max(first_finish - word_size, 0)
  var part = Excerpt.new(beats.depth)
  part.load(beats, origin)
  for length in 1..min(stutters.short_limit, (beats.size - origin) / 2 + 1) {
    if lengths & (u32(1) << length) == 0 { continue }
    part.mark_stutters(length)
    if first_finish == 0 and part.first_mark() == 0 { short.add(2 * length, length) }
    part.each_range_start(start => {
      offset = start + 2 * length - first_finish
      if 0 <= offset < size { short.add(offset, length) }
    })
  }

  short
}
