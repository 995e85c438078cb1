// An audit that remembers enough to list every range afterward, in the order that their first
// stutters finish, and then by length.
//
// The list comes in pages, each for the ranges whose first stutters finish in a few thousand beats.
// Pages don't depend on each other, and only the one that's being read has its ranges spelled out.
part proofs/listing

import ./bits { bit, lowest_bit, with_bit, without_lowest_bit, word_bit, word_size }
import ./duel
import ./excerpt { Excerpt, excerpt_size }
import ./findings { Audit, Findings }
import ./notebook { Notebook, Series, page_of, page_size, short_limit, times_due, times_in }
import ./performance { Performance }
import ./repeats { Range, Stutter, opens }
import ./stutters { Share }

pub type Listing {
  pub readonly audit: Audit,
  pages: List<Page> = [],

  // For proofs: whether it keeps ranges, the performance, and the stutters that it has heard of.
  pub readonly has_ranges: ProofOnly<Bool>,
  pub readonly played: ProofOnly<List<u8>>,
  pub readonly heard: ProofOnly<List<Stutter>>,
}
  claim @audit.sums_up(@heard)
  claim if @has_ranges { lists(@pages, @played, @heard) }

// What a notebook had for one page.
type Page { short_lengths: u64 = 0, series: List<Series> = [] }

// Audits nothing. It's the listing of no share at all, for others to join.
pub fn Listing.empty(beats: Performance) -> Listing {
  claim result.has_ranges and result.played == beats.played and result.heard == []

  Listing {
    audit: Audit.new(),
    has_ranges: proof_only(true),
    played: proof_only(beats.played),
    heard: proof_only([]),
  }
}

// The audit without --all, whose listing has no pages.
pub fn Listing.audit_without_ranges(
  beats: Performance,
  edit scratch: stutters.Scratch,
  share: Share,
) -> Listing {
  claim result.is_of(beats, share)

  audit = duel.audit(beats, edit scratch, share)
  Listing {
    audit,
    has_ranges: proof_only(false),
    played: proof_only(beats.played),
    heard: proof_only(scratch.findings.heard),
  }
}

// Runs the same audit in scratch space that has a notebook, and copies the notes out. Only making
// the notebook and the copy take memory.
pub fn Listing.audit_with_ranges(
  beats: Performance,
  edit scratch: stutters.Scratch,
  share: Share = Share {},
) -> Listing {
  claim result.is_of(beats, share) and result.has_ranges

  // A Fibonacci word, which is dense with stutters, needs a series for every 29 beats.
  if scratch.findings.notebook.series.is_empty() {
    make_room(edit scratch, scratch.capacity / 16 + 1)
  }

  loop {
    audit = duel.audit(beats, edit scratch, share)
    if audit.first is none { return Listing.empty(beats) }
    if scratch.findings.notebook.is_complete {
      pages = copy_pages(scratch.findings.notebook, beats.size / page_size + 1)
      proof the_copy_lists_the_same(
        scratch.findings.notebook, pages, beats.played, scratch.findings.heard,
      )
      return Listing {
        audit,
        pages,
        has_ranges: proof_only(true),
        played: proof_only(beats.played),
        heard: proof_only(scratch.findings.heard),
      }
    }

    make_room(edit scratch, 4 * scratch.findings.notebook.series.size)
  }
}

pub spec fn Listing.is_of(self, beats: Performance, share: Share) -> Bool {
  @played == beats.played and stutters.has_each_once(@heard, beats.played, share)
}

// Its audit is true. With ranges, each that's as wide as it can be is listed once, on its own page,
// and nothing else is.
pub spec fn Listing.is_true_of(self, beats: Performance, with_ranges: Bool) -> Bool {
  @audit.is_true_of(beats)
    and (not with_ranges or every number: Size {
      every range: Range {
        @times_listed(beats.played, number, range)
          == Int(range.is_whole(beats.played) and page_of(range.first()) == number)
      }
    })
}

fn make_room(edit scratch: stutters.Scratch, series: Size) {
  scratch.findings = Findings.with_room(scratch.capacity, series)
}

fn copy_pages(notes: Notebook, count: Size) -> List<Page> {
  claim result.size == count and is_copy(result, notes, notes.count)

  var pages = List.filled_by(count, number => Page { short_lengths: notes.short_lengths[number] })
  for done, series in notes.series[..notes.count] {
    invariant pages.size == count and is_copy(pages, notes, done)

    pages[series.page()].series.push(series)
  }

  pages
}

// Takes in the listing of another share of the same performance.
pub fn Listing.join(edit self, take other: Listing) {
  claim @played == old @played and @heard == old @heard + other.heard
  claim @has_ranges == (old @has_ranges and other.has_ranges and other.played == @played)

  spec (own, more) = (self, other)
  @audit.join(other.audit)
  join_pages(edit @pages, other.pages)
  spec has_ranges = own.has_ranges and more.has_ranges and own.played == more.played
  proof if has_ranges { joined_pages_list_both(own, more, @pages) }
  @has_ranges = proof_only(has_ranges)
  @heard = proof_only(own.heard + more.heard)
}

fn join_pages(edit pages: List<Page>, take others: List<Page>) {
  claim are_joined(pages, old pages, others, others.size)

  if pages.is_empty() {
    pages = others
    return
  }

  pages.grow_to(others.size, Page {})
  for number, page in take others {
    pages[number].short_lengths |= page.short_lengths
    pages[number].series.append(page.series)
  }
}

fn finish(range: Range) -> Int { range.first().finish() }

pub fn Listing.page_count(self) -> Size { @pages.size }

// Returns the numbers of the pages that may have ranges, in order.
pub fn Listing.page_numbers(self) -> List<Size> {
  claim result == range_list(0, @page_count()).filter(number => @may_use(number))

  var numbers = List<Size>()
  for number, page in @pages {
    if page.short_lengths != 0 or not page.series.is_empty() { numbers.push(number) }
  }

  numbers
}

// Calls visit with each range on a page, in order. The beats have to be the ones that were audited.
// For proofs, it returns the ranges that it visited.
pub inline fn Listing.each_range(
  self,
  beats: Performance,
  number: Size,
  visit: fn(Range),
) -> Visited {
  claim every range: Range {
    result.count_of(range) == @times_listed(beats.played, number, range)
  }

  first_finish = number * page_size
  long = spell_out(@pages[number].series)
  short = find_short(beats, first_finish, @pages[number].short_lengths)
  var next_long: Size = 0, visited: Visited = proof_only([])
  for index, word in short.offsets {
    invariant next_long <= long.size
    invariant has_visited(
      visited,
      long[..next_long],
      short,
      beats.played,
      first_finish,
      index * word_size,
    )

    var offsets = word
    spec var from = 0
    while offsets != 0 {
      invariant next_long <= long.size and 0 <= from <= word_size
      invariant every k in 0..word_size { bit(offsets, k) == (k >= from and bit(word, k)) }
      invariant has_visited(
        visited,
        long[..next_long],
        short,
        beats.played,
        first_finish,
        index * word_size + from,
      )

      offset = index * word_size + lowest_bit(offsets)
      offsets = without_lowest_bit(offsets)
      end = first_finish + offset
      proof empty_offsets_have_nothing(
        visited,
        long[..next_long],
        short,
        beats.played,
        first_finish,
        index * word_size + from,
        offset,
      )
      while next_long < long.size and finish(long[next_long]) < end {
        invariant next_long <= long.size
        invariant has_visited(visited, long[..next_long], short, beats.played, first_finish, offset)

        prove long[..next_long + 1] == long[..next_long] + [long[next_long]]
        pass_on(long[next_long], visit, edit visited)
        next_long += 1
      }

      lengths = short.lengths_at[offset]
      prove every length in 0..word_size { bit(lengths, length) == short.has(offset, length) }
      each_short_range(beats, end, lengths, visit, edit visited)
      spec from = offset - index * word_size + 1
    }

    proof empty_offsets_have_nothing(
      visited,
      long[..next_long],
      short,
      beats.played,
      first_finish,
      index * word_size + from,
      (index + 1) * word_size,
    )
  }

  for i in next_long..long.size {
    invariant has_visited(
      visited,
      long[..i],
      short,
      beats.played,
      first_finish,
      short.offsets.size * word_size,
    )

    prove long[..i + 1] == long[..i] + [long[i]]
    pass_on(long[i], visit, edit visited)
  }

  prove long[..long.size] == long
  visited
}

pub type Visited = ProofOnly<List<Range>>

// Every call of visit comes through here.
inline fn pass_on(range: Range, visit: fn(Range), edit visited: Visited) {
  claim visited == old visited + [range]

  visit(range)
  visited = proof_only(visited + [range])
}

// Visits the ranges whose first stutters finish at `end`, given a bit for each one's length.
inline fn each_short_range(
  beats: Performance,
  end: Size,
  lengths: u64,
  visit: fn(Range),
  edit visited: Visited,
) {
  spec played = beats.played
  proved require every length in 0..word_size {
    if bit(lengths, length) { opens(played, end - 2 * length, length) }
  }

  claim every range: Range {
    visited.count_of(range)
      == (old visited).count_of(range)
        + Int(range.is_whole(played) and finish(range) == end and bit(lengths, range.length))
  }

  var unvisited = lengths
  while unvisited != 0 {
    invariant every length in 0..word_size {
      if bit(unvisited, length) { bit(lengths, length) }
    }

    invariant every range: Range {
      visited.count_of(range)
        == (old visited).count_of(range) + Int(
          range.is_whole(played)
            and finish(range) == end
            and bit(lengths, range.length)
            and not bit(unvisited, range.length)
        )
    }

    length = lowest_bit(unvisited)
    unvisited = without_lowest_bit(unvisited)
    pass_on(range_from(beats, end - 2 * length, length), visit, edit visited)
  }
}

// Returns the range that starts with this stutter.
inline fn range_from(beats: Performance, start: Size, length: Size) -> Range {
  proved require opens(beats.played, start, length)
  claim every range: Range {
    (range == result)
      == (range.is_whole(beats.played) and range.first_start == start and range.length == length)
  }

  end = start + 2 * length
  neighbours = beats.match_ahead(end - length, end, beats.size - end)
  Range { length, first_start: start, last_start: start + neighbours }
}

fn spell_out(all_series: [Series]) -> List<Range> {
  claim every range: Range { result.count_of(range) == times_in(all_series, range) }

  var ranges = List<Range>()
  ranges.reserve_exact(all_series.sum(series => series.count))
  for series in all_series { add_ranges(series, edit ranges) }

  if not ranges.is_sorted_by(range => (finish(range), range.length)) {
    ranges.sort_by(range => (finish(range), range.length))
  }

  ranges
}

inline fn add_ranges(series: Series, edit ranges: List<Range>) {
  claim every range: Range {
    ranges.count_of(range) == (old ranges).count_of(range) + series.times(range)
  }

  for i in reverse 0..series.count {
    invariant every range: Range {
      ranges.count_of(range) + series.times_in_last(i, range)
        == (old ranges).count_of(range) + series.times(range)
    }

    length = series.last_length - i * series.step
    ranges.push(Range { length, first_start: series.start, last_start: series.end - 2 * length })
  }
}

// Where a page's short ranges finish their first stutters, as offsets from the page's first beat.
type ShortRanges {
  offsets: List<u64> = [],     // a bit for each offset that has any
  lengths_at: List<u32> = [],  // for each offset, a bit for each length
}
  claim every offset in 0..@lengths_at.size {
    @lengths_at[offset] == 0 or word_bit(@offsets, offset)
  }

inline fn ShortRanges.add(edit self, offset: Size, length: Size) {
  claim @lengths_at.size == old @lengths_at.size
  claim every at in 0..@lengths_at.size {
    every each in 0..word_size {
      @has(at, each) == ((old self).has(at, each) or (at == offset and each == length))
    }
  }

  @offsets[offset / word_size] = with_bit(@offsets[offset / word_size], offset % word_size)
  @lengths_at[offset] = u32(with_bit(@lengths_at[offset], length))
}

simd fn find_short(beats: Performance, first_finish: Size, lengths: u64) -> ShortRanges {
  spec played = beats.played
  proved require first_finish % page_size == 0
  claim result.lengths_at.size <= page_size
  claim result.has_exactly(played, first_finish, lengths, short_limit)

  if lengths == 0 or first_finish > beats.size { return ShortRanges {} }
  size = min(beats.size + 1 - first_finish, page_size)
  var short = ShortRanges {
    offsets: List.filled(size.ceil_div(word_size), u64(0)),
    lengths_at: List.filled(size, u32(0)),
  }

  origin = max(first_finish - word_size, 0)
  var excerpt = Excerpt.new(beats.depth)
  excerpt.load(beats, origin)
  for length in 1..min(short_limit, (beats.size - origin) / 2 + 1) {
    invariant short.has_exactly(played, first_finish, lengths, length)

    if (lengths >> length) & 1 == 0 { continue }
    excerpt.mark_stutters(length)
    short.add_marked(excerpt, first_finish, length)
  }

  short
}

// Adds the ranges of the length that the excerpt has just marked.
inline fn ShortRanges.add_marked(edit self, excerpt: Excerpt, first_finish: Size, length: Size) {
  spec played = excerpt.source.played
  spec size = old @lengths_at.size
  proved require excerpt.is_marked_for(length), 1 <= length < short_limit, size <= page_size
  proved require first_finish % page_size == 0, excerpt.origin == max(first_finish - word_size, 0)
  claim @adds(old self, played, first_finish, length, excerpt.origin + excerpt_size)

  if first_finish == 0 and 2 * length < @lengths_at.size and excerpt.first_mark() == 0 {
    @add(2 * length, length)
  }

  for index in 0..excerpt.size.ceil_div(word_size) {
    first = excerpt.origin + index * word_size
    var edges = excerpt.before_ranges(index)
    spec var from = 0

    while edges != 0 {
      invariant 0 <= from <= word_size
        and @adds(old self, played, first_finish, length, first + from)
      invariant every k in 0..word_size {
        bit(edges, k) == (k >= from and opens(played, first + k + 1, length))
      }

      start = first + lowest_bit(edges) + 1

      edges = without_lowest_bit(edges)
      offset = start + 2 * length - first_finish
      if 0 <= offset < @lengths_at.size { @add(offset, length) }
      spec from = start - first
    }
  }
}
