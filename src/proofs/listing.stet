// Why the pages list exactly the ranges that were heard of.
part of listing

spec fn page_at(pages: [Page], number: Int) -> Page { pages.get(number) else Page {} }

pub spec fn Listing.may_use(self, number: Int) -> Bool {
  page_at(@pages, number).short_lengths != 0 or not page_at(@pages, number).series.is_empty()
}

// How often `each_range` visits a range on this page.
pub spec fn Listing.times_listed(self, played: [u8], number: Int, range: Range) -> Int {
  page = page_at(@pages, number)
  is_short = range.length < short_limit and bit(page.short_lengths, range.length)
  times_in(page.series, range)
    + Int(is_short and range.is_whole(played) and page_of(range.first()) == number)
}

// Each long range is on its own page, as often as it's been heard of, and each short one's length.
spec fn lists(pages: [Page], played: [u8], heard: [Stutter]) -> Bool {
  (every number: Size {
    every range: Range {
      times_in(page_at(pages, number).series, range)
        == if page_of(range.first()) == number { times_due(played, heard, range) } else { 0 }
    }
  })
    and every stutter: Stutter {
      if stutter.length < short_limit and heard.count_of(stutter) > 0 {
        bit(page_at(pages, page_of(stutter)).short_lengths, stutter.length)
      }
    }
}

spec fn is_copy(pages: [Page], notes: Notebook, count: Size) -> Bool {
  count <= notes.series.size
    and (every number in 0..pages.size {
      pages[number].short_lengths == notes.short_lengths.get(number)
    })
    and every number: Size {
      every range: Range {
        times_in(page_at(pages, number).series, range)
          == if page_of(range.first()) == number {
            times_in(notes.series[..count], range)
          } else {
            0
          }
      }
    }
}

proof fn the_copy_lists_the_same(notes: Notebook, pages: [Page], played: [u8], heard: [Stutter]) {
  require notes.has_notes_on(played, heard), is_copy(pages, notes, notes.count)
  require pages.size == played.size / page_size + 1
  require every stutter: Stutter {
    if heard.count_of(stutter) > 0 { stutter.is_in(played) }
  }

  claim lists(pages, played, heard)
}

spec fn are_joined(pages: [Page], own: [Page], others: [Page], count: Int) -> Bool {
  every number: Size {
    (page, first) = (page_at(pages, number), page_at(own, number))
    second = if number < count { page_at(others, number) } else { Page {} }
    page.short_lengths == first.short_lengths | second.short_lengths
      and page.series == first.series + second.series
  }
}

proof fn joined_pages_list_both(own: Listing, other: Listing, pages: [Page]) {
  require own.has_ranges, other.has_ranges, own.played == other.played
  require are_joined(pages, own.pages, other.pages, other.pages.size)
  claim lists(pages, own.played, own.heard + other.heard)

  prove every range: Range {
    times_due(own.played, own.heard + other.heard, range)
      == times_due(own.played, own.heard, range) + times_due(own.played, other.heard, range)
  }
}

spec fn ShortRanges.has(self, offset: Int, length: Int) -> Bool {
  0 <= offset < @lengths_at.size and bit(@lengths_at[offset], length)
}

// It has each of the page's ranges whose length is one of these, and is below `limit`.
spec fn ShortRanges.has_exactly(
  self,
  played: [u8],
  first_finish: Int,
  lengths: u64,
  limit: Int,
) -> Bool {
  every offset in 0..page_size {
    every length in 0..word_size {
      @has(offset, length)
        == (length < limit
          and bit(lengths, length)
          and opens(played, first_finish + offset - 2 * length, length))
    }
  }
}

// It has gained the ranges of this length that start up to and on `last`.
spec fn ShortRanges.adds(
  self,
  before: ShortRanges,
  played: [u8],
  first_finish: Int,
  length: Int,
  last: Int,
) -> Bool {
  @lengths_at.size == before.lengths_at.size and every offset in 0..@lengths_at.size {
    every each in 0..word_size {
      start = first_finish + offset - 2 * length
      @has(offset, each)
        == (before.has(offset, each)
          or (each == length and start <= last and opens(played, start, length)))
    }
  }
}

// These long ranges have been visited, and the short ones before this offset.
spec fn has_visited(
  visited: [Range],
  long: [Range],
  short: ShortRanges,
  played: [u8],
  first_finish: Int,
  end: Int,
) -> Bool {
  every range: Range {
    offset = finish(range) - first_finish
    visited.count_of(range)
      == long.count_of(range)
        + Int(offset < end and short.has(offset, range.length) and range.is_whole(played))
  }
}

proof fn empty_offsets_have_nothing(
  visited: [Range],
  long: [Range],
  short: ShortRanges,
  played: [u8],
  first_finish: Int,
  from: Int,
  to: Int,
) {
  require from <= to, has_visited(visited, long, short, played, first_finish, from)
  require every offset in from..to { not word_bit(short.offsets, offset) }
  claim has_visited(visited, long, short, played, first_finish, to)
}

pub proof fn hearing_each_once_is_true(listed: Listing, beats: Performance, with_ranges: Bool) {
  require listed.played == beats.played, listed.has_ranges or not with_ranges
  require every stutter: Stutter {
    listed.heard.count_of(stutter) == Int(stutter.is_in(beats.played))
  }

  claim listed.is_true_of(beats, with_ranges)

  findings.hearing_each_once_is_true(listed.audit, listed.heard, beats)
}
