// Finds every stutter, which is a phrase that's played twice running, by Main-Lorentz search.
//
// The search halves the performance, finds the stutters that cross the split, and does the same in
// each half. A split takes linear time, so n beats take O(n log n), however many stutters they
// have. Positions count from 0.
import ./z_array

// Neighbouring stutters: a phrase of `length` beats is played twice from each position between the
// two starts, inclusive.
pub data Range { length: Size, first_start: Size, last_start: Size }
  where length >= 1, first_start <= last_start

// The search's working memory, which serves every split of every search.
pub type Scratch { reversed: List<u8>, z: List<Size> } where reversed.size == z.size

// Makes room for performances of up to `longest` beats.
pub fn Scratch.new(longest: Size) -> Scratch {
  Scratch { reversed: List.filled(longest, u8(0)), z: List<Size>.filled(longest, 0) }
}

pub fn Scratch.capacity(self) -> Size { @z.size }

// Calls visit with ranges that hold each stutter exactly once. Every range is as wide as it can be.
// They come in no useful order.
pub fn each_range(beats: [u8], edit scratch: Scratch, visit: fn(Range)) {
  require beats.size <= scratch.capacity()

  edit reversed = scratch.reversed[..beats.size]
  reversed.copy_from(beats)
  reversed.reverse()

  search(beats, reversed, 0, edit scratch.z[..beats.size], (length, start, end) => {
    // If the edge of a part cut the stretch short, then it crosses an earlier split, and was
    // reported whole from there.
    if is_whole(beats, length, start, end) {
      visit(Range { length, first_start: start, last_start: end - 2 * length })
    }
  })
}

// Whether a stretch that repeats every `length` beats stops doing so at both of its ends.
fn is_whole(beats: [u8], length: Size, start: Size, end: Size) -> Bool {
  (start == 0 or beats[start - 1] != beats[start - 1 + length])
    and (end == beats.size or beats[end] != beats[end - length])
}

// Searches the part of the performance that starts at `low` and is as long as z. It calls found
// with the phrase length, start and end of each stretch that repeats a phrase at least twice and
// crosses a split, as far as the stretch stays inside the part that was split.
fn search(beats: [u8], reversed: [u8], low: Size, edit z: [Size], found: fn(Size, Size, Size)) {
  if z.size < 2 { return }
  high = low + z.size
  half = z.size / 2
  cross_split(
    beats[low..high],
    reversed[beats.size - high..beats.size - low],
    half,
    edit z,
    (length, start, end) => found(length, low + start, low + end),
  )

  search(beats, reversed, low, edit z[..half], found)
  search(beats, reversed, low + half, edit z[half..], found)
}

// Finds the stretches of a part that cross its split. For a phrase length, such a stretch also
// reaches the point that far before the split, or else the one that far after it. Z-arrays say how
// many beats match `behind` and `ahead` of the split and that point, and there's a stutter if those
// add up to a whole phrase.
inline fn cross_split(
  part: [u8],
  reversed: [u8],
  split: Size,
  edit z: [Size],
  found: fn(Size, Size, Size),
) {
  require reversed.size == part.size, z.size == part.size, split <= part.size

  // Both halves are read outward from the split.
  right = part[split..]
  left = reversed[right.size..]
  z_array.fill(left, edit z[..split])
  z_array.fill(right, edit z[split..])
  left_z = z[..split]
  right_z = z[split..]

  // Stretches with a whole phrase before the split.
  z_array.each_match(right, right_z, part, left.size, (at, ahead) => {
    length = left.size - at
    behind = if length < left.size { left_z[length] } else { 0 }
    if behind + ahead >= length and ahead > 0 { found(length, at - behind, split + ahead) }
  })

  // Stretches with only part of a phrase before it.
  z_array.each_match(left, left_z, reversed, right.size, (at, behind) => {
    length = right.size - at
    ahead = if length < right.size { right_z[length] } else { 0 }
    if behind + ahead >= length and 0 < behind < length {
      found(length, split - behind, split + length + ahead)
    }
  })
}
