// What the real search finds, in a form that tests can compare.
import ./listing { Listing }
import ./performance { Performance }
import ./repeats { Range }
import ./stutters

// Each range as (length, first start, last start), in the order that they're listed.
pub fn ranges(beats: [u8], edit scratch: stutters.Scratch) -> List<(Int, Int, Int)> {
  packed = Performance.of(beats)
  listed = Listing.audit_with_ranges(packed, edit scratch)
  ranges_in(listed, packed).map(range => (range.length, range.first_start, range.last_start))
}

// The ranges on all of a listing's pages, in order.
pub fn ranges_in(listed: Listing, beats: Performance) -> List<Range> {
  var found = List<Range>()
  for number in listed.page_numbers() {
    _ = listed.each_range(beats, number, range => found.push(range))
  }

  found
}
