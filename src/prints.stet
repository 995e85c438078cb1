// Fingerprints of the beats after each position, which rule out nearly every phrase length at a
// split before the Z-arrays are asked about it. Equal beats always give equal prints, so no stretch
// is missed, and prints that agree by chance only cost time.
//
// There's one bit for each beat, which is a mix of that beat and some of the `span` after it. The
// print at a position is the 16 bits from there on.
part proofs/prints

import masks
import ./bits {
  Row, bit, byte_bit, load_row, lowest_bit, row_bytes, row_size, store_row, straddle_rows,
  without_lowest_bit, word_bit, word_size, xor_rows,
}
import ./performance { Performance }
import ./repeats { echoes, repeats }

const print_size = 16
const row_prints = row_size / print_size

// Prints are only compared within this many beats of where a match is sure to start.
pub const min_window = 64
pub const max_window = 1024

// The prints that have been taken are in bytes[first..used].
pub type Prints {
  bytes: List<u8>,
  pub readonly first: Size = 0,
  used: Size = 0,
  span: Size = 0,
  pub readonly played: ProofOnly<List<u8>> = proof_only([]),
}
  claim @played.size <= 8 * @used and is_faithful(@bytes, @played, 8 * @first, @span)

// If this many beats are played again, then the prints say so.
pub spec fn Prints.window(self) -> Int { @span + 2 * print_size }

// Makes room for performances of up to `longest` beats.
pub fn Prints.new(longest: Size) -> Prints {
  Prints { bytes: List.filled(longest / 8 + max_window / 8 + 2 * row_bytes, u8(0)) }
}

// A bit of the blend depends on its own beat and the next.
const blend_span = 1

// The first span is as long as it can be for prints to cover only `min_window` beats.
const first_span = min_window - 2 * print_size

// The first mix reaches `first_far` bits on, which takes the blend to that span. Any smaller number
// would be right for `first_near`. It's about a third, so that the steps are uneven, as in `widen`.
const first_far = first_span - blend_span
const first_near = 11

// Takes prints that cover `min_window` beats, at the positions from `start` on.
pub simd fn Prints.take_from(edit self, beats: Performance, start: Size = 0) {
  require start % word_size == 0
  claim @played == beats.played and 8 * @first == start and @window() == min_window

  (first, used) = (start / 8, beats.size.ceil_div(8))
  store_blend(edit @bytes, beats, first, used)
  mix(
    edit @bytes,
    first,
    used,
    first_near,
    first_far,
    proof_only(beats.played),
    proof_only(blend_span),
  )
  (@first, @used, @span) = (first, used, first_span)
  @played = proof_only(beats.played)
}

inline fn store_blend(edit bytes: [u8], beats: Performance, first: Size, used: Size) {
  proved require first % 8 == 0, beats.size <= 8 * used
  claim is_faithful(bytes, beats.played, 8 * first, blend_span)

  var at = first
  while at < used {
    invariant at % 8 == 0 and at >= first and (at == first or at <= bytes.size)
    invariant every p in 8 * first..8 * at { byte_bit(bytes, p) == beats.blend_bit(beats.depth, p) }

    row = beats.blend_row(at / 8)
    store_row(edit bytes, at, row)

    at += row_bytes
  }

  proof the_blend_is_faithful(bytes, beats, 8 * first)
}

// Makes the prints cover more beats, so that fewer agree. They never cover more than `window`.
pub simd fn Prints.widen(edit self, window: Size) {
  require window <= max_window
  claim @played == old @played and @first == old @first
  claim @window() == max(old @window(), window)

  // Uneven steps keep the mix from falling in with a pattern that doubles, as Thue's does.
  room = window - 2 * print_size - @span
  if room <= 0 { return }
  (near, far) = (room * 3 / 8 + 1, room - room / 16 - 1)
  mix(edit @bytes, @first, @used, near, far, proof_only(@played), proof_only(@span))
  @span += room
}

// Mixes each bit with two later ones. With only one, a steady groove would cancel itself out.
inline fn mix(
  edit bytes: [u8],
  first: Size,
  used: Size,
  near: Size,
  far: Size,
  played: ProofOnly<List<u8>>,
  span: ProofOnly<Size>,
) {
  proved require played.size <= 8 * used, is_faithful(bytes, played, 8 * first, span)
  claim is_faithful(bytes, played, 8 * first, span + max(near, far))

  var at = first
  while at < used {
    invariant every p in 8 * first..8 * at {
      byte_bit(bytes, p) == mixed_bit(old bytes, p, near, far)
    }

    invariant every p in 8 * at..8 * bytes.size { byte_bit(bytes, p) == byte_bit(old bytes, p) }

    later = xor_rows(row_at(bytes, 8 * at + near), row_at(bytes, 8 * at + far))
    mixed = xor_rows(load_row(bytes, at), later)
    prove every p in 0..row_size {
      word_bit(mixed, p) == mixed_bit(old bytes, 8 * at + p, near, far)
    }

    store_row(edit bytes, at, mixed)
    at += row_bytes
  }

  proof a_mix_is_faithful(old bytes, bytes, played, 8 * first, span, near, far)
}

inline fn row_at(bytes: [u8], position: Size) -> Row {
  claim every p in 0..row_size { word_bit(result, p) == byte_bit(bytes, position + p) }

  straddle_rows(load_row(bytes, position / 8), load_row(bytes, position / 8 + 8), position % 8)
}

inline fn Prints.at(self, position: Size) -> u16 {
  claim is_print(result, @bytes, position)

  word = @bytes.load_le32(position / 8)
  proof a_print_of_four_bytes(@bytes, position / 8, position % 8)
  u16.wrap(word >> (position % 8))
}

// Returns false only if the windows at the two positions hold different beats.
pub inline fn Prints.agree(self, first: Size, second: Size) -> Bool {
  claim if 8 * @first <= first < second and @is_echo(first, second - first) { result }

  (early, late) = (@at(first), @at(second))
  proof if 8 * @first <= first < second and @is_echo(first, second - first) {
    same_beats_give_same_prints(self, first, first, second - first, early, late)
  }

  early == late
}

// The window from `start` is played again, that far on.
pub spec fn Prints.is_echo(self, start: Int, distance: Int) -> Bool {
  repeats(@played, start, start + @window(), distance)
}

// Goes through the distances at which the window after a split may be played again.
//
// Only every 16th print needs to be read, if it's compared with 16 neighbours after the split. So
// a row of prints is compared at a time, and each of its *lanes* stands for 16 distances.
pub type Echoes {
  pub readonly split: Size,
  wanted: Wanted,
  next_row: Size,  // the first distance of the row that comes next
  lanes: u64 = 0,  // those of the last row that had a wanted print, and are still to come
  lane_end: Size,  // the distance after the last lane's
  neighbours: u64 = 0,  // that lane's distances that are still to come
  pub readonly from: ProofOnly<Size>,  // every distance before this is behind it
}

// The print at index i is i beats nearer to the split than the first, which is 16 beats after it.
type Wanted = [u16; print_size]

// Starts on the distances from `nearest` on.
pub inline fn Prints.echoes(self, split: Size, nearest: Size) -> Echoes {
  require split % print_size == 0, nearest % print_size == 0
  proved require 8 * @first <= split, nearest >= 1
  claim result.is_reading(self) and result.split == split and result.from == nearest

  after_split = @bytes.load_le32(split / 8)
  var wanted: Wanted = [0; print_size]
  for i in 0..print_size {
    proof a_print_of_four_bytes(@bytes, split / 8, print_size - i)
    wanted[i] = u16.wrap(after_split >> (print_size - i))
  }

  Echoes { split, wanted, next_row: nearest, lane_end: nearest, from: proof_only(nearest) }
}

// Returns the next distance, if it's below `limit`.
pub inline fn Echoes.next(edit self, prints: Prints, limit: Size) -> Size? {
  proved require @is_reading(prints)
  claim @split == old @split
  claim if result is some(distance) {
    old @from <= distance < limit and @from == distance + 1 and @is_reading(prints)
  }

  // It never passes over one at which the window really is played again.
  claim every distance in old @from..(result else limit) { not prints.is_echo(@split, distance) }

  while @neighbours == 0 {
    invariant @is_reading(prints) and @split == old @split and @from == old @from

    if @lanes == 0 {
      if @next_row >= limit { return none }
      @lanes = prints.lanes_from(@split, @next_row, @wanted)
      @next_row += row_size
    } else {
      start = @next_row - row_size + lowest_bit(@lanes) * print_size
      @lanes = without_lowest_bit(@lanes)
      @neighbours = prints.neighbours_from(@split, start, @wanted)
      @lane_end = start + print_size
    }
  }

  distance = @lane_end - print_size + lowest_bit(@neighbours)
  if distance >= limit { return none }
  @neighbours = without_lowest_bit(@neighbours)
  @from = proof_only(distance + 1)
  distance
}

// Returns a bit for each lane of a row that has a wanted print.
inline fn Prints.lanes_from(self, split: Size, start: Size, wanted: Wanted) -> u64 {
  proved require @wants(split, wanted), start >= 1, start % print_size == 0
  claim every lane in row_prints..word_size { not bit(result, lane) }
  claim every distance in start..start + row_size {
    if @is_echo(split, distance) { bit(result, (distance - start) / print_size) }
  }

  at = (split + start + print_size) / 8
  row = @bytes[at..at + row_bytes]
  var found = [u16(0); row_prints]
  for k in 0..row_prints { found[k] = row.load_le16(2 * k) }

  lanes = wanted_among(found, wanted)
  prove every distance in start..start + row_size {
    if @is_echo(split, distance) { bit(lanes, (distance - start) / print_size) }
  } by {
    (lane, i) = ((distance - start) / print_size, (distance - start) % print_size)
    an_echo_has_a_wanted_print(self, split, wanted, start + lane * print_size, i)
  }

  lanes
}

inline fn wanted_among(found: [u16; row_prints], wanted: Wanted) -> u64 {
  claim every lane in row_prints..word_size { not bit(result, lane) }
  claim every lane in 0..row_prints {
    every i in 0..print_size {
      if found[lane] == wanted[i] { bit(result, lane) }
    }
  }

  var gaps = [u16.max_value(); row_prints]
  for i in 0..print_size {
    invariant every lane in 0..row_prints {
      every done in 0..i {
        if found[lane] == wanted[done] { gaps[lane] == 0 }
      }
    }

    for k in 0..row_prints { gaps[k] = min(gaps[k], found[k] ^ wanted[i]) }
  }

  masks.bitmask_x32(k => gaps[k] == 0)
}

// Returns a bit for each of a lane's distances at which the prints agree.
inline fn Prints.neighbours_from(self, split: Size, start: Size, wanted: Wanted) -> u64 {
  proved require @wants(split, wanted), start >= 1, start % print_size == 0
  claim every i in print_size..word_size { not bit(result, i) }
  claim every distance in start..start + print_size {
    if @is_echo(split, distance) { bit(result, distance - start) }
  }

  print = @bytes.load_le16((split + start + print_size) / 8)
  prove every distance in start..start + print_size {
    if @is_echo(split, distance) { wanted[distance - start] == print }
  } by {
    an_echo_has_a_wanted_print(self, split, wanted, start, distance - start)
  }

  masks.bitmask_x16(i => wanted[i] == print)
}
