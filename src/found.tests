// What the real search finds, in a form that tests can compare.
import ./listing { Listing }
import ./performance { Performance }
import ./stutters

// Each range as (length, first start, last start), in the order that they're listed.
pub fn ranges(beats: [u8], edit scratch: stutters.Scratch) -> List<(Int, Int, Int)> {
  packed = Performance.of(beats)
  listed = Listing.audit_with_ranges(packed, edit scratch)
  var found = List<(Int, Int, Int)>()
  for number in listed.page_numbers() {
    _ = listed.each_range(packed, number, range => {
      found.push((range.length, range.first_start, range.last_start))
    })
  }

  found
}
