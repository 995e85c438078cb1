// Fingerprints of the beats after each position, which rule out nearly every phrase length at a
// split before the Z-arrays are asked about it. Equal beats always give equal prints, so no stretch
// is missed, and prints that agree by chance only cost time.
//
// There's one bit for each beat, which is a mix of that beat and some of the `span` after it. The
// print at a position is the 16 bits from there on.
import masks
import ./bits { Row, row_words, straddle, word_size }
import ./performance { Performance }

const print_size = 16
const row_bytes = 8 * row_words
const row_prints = row_bytes / 2

// Prints are only compared within this many beats of where a match is sure to start.
pub const min_window = 64
pub const max_window = 1024

// The prints that have been taken are in bits[first..used].
pub type Prints { bits: List<u8>, first: Size = 0, used: Size = 0, span: Size = 0 }

// Makes room for performances of up to `longest` beats.
pub fn Prints.new(longest: Size) -> Prints {
  Prints { bits: List.filled(longest / 8 + max_window / 8 + 2 * row_bytes, u8(0)) }
}

// Takes prints that cover `min_window` beats, at the positions from `start` on.
pub simd fn Prints.take_from(edit self, beats: Performance, start: Size = 0) {
  require start % word_size == 0

  @first = start / 8
  @used = beats.size.ceil_div(8)
  for at in @first..@used by row_bytes { @store_row(at, beats.blend_row(at / 8)) }
  @mix(11, 31)
  @span = 32
}

// Makes the prints cover more beats, so that fewer agree. They never cover more than `window`.
pub simd fn Prints.widen(edit self, window: Size) {
  require window <= max_window

  // Uneven steps keep the mix from falling in with a pattern that doubles, as Thue's does.
  room = window - 2 * print_size - @span
  if room > 0 { @mix(room * 3 / 8 + 1, room - room / 16 - 1) }
  @span += max(room, 0)
}

// Mixes each bit with two later ones. With only one, a steady groove would cancel itself out.
inline fn Prints.mix(edit self, near: Size, far: Size) {
  for at in @first..@used by row_bytes {
    var mixed: Row = [0; row_words]
    (own, second, third) = (@row_at(8 * at), @row_at(8 * at + near), @row_at(8 * at + far))
    for k in 0..row_words { mixed[k] = own[k] ^ second[k] ^ third[k] }
    @store_row(at, mixed)
  }
}

inline fn Prints.store_row(edit self, at: Size, row: Row) {
  edit bytes = @bits[at..at + row_bytes]
  for k in 0..row_words { bytes.store_le64(8 * k, row[k]) }
}

inline fn Prints.row_at(self, position: Size) -> Row {
  bytes = @bits[position / 8..position / 8 + row_bytes + 8]
  var row: Row = [0; row_words]
  for k in 0..row_words {
    row[k] = straddle(bytes.load_le64(8 * k), bytes.load_le64(8 * k + 8), position % 8)
  }

  row
}

inline fn Prints.at(self, position: Size) -> u16 {
  u16.wrap(@bits.load_le32(position / 8) >> (position % 8))
}

// Returns false only if the windows at the two positions hold different beats.
pub inline fn Prints.agree(self, first: Size, second: Size) -> Bool { @at(first) == @at(second) }

// Calls visit, in order, with each distance from `nearest` up to `limit` at which the window after
// the split may be played again. It stops if visit returns false.
pub inline fn Prints.each_echo(
  self,
  split: Size,
  nearest: Size,
  limit: Size,
  visit: fn(Size) -> Bool,
) {
  require split % print_size == 0, nearest % print_size == 0

  // Only every 16th print needs to be read, if it's compared with 16 neighbours after the split.
  // The one at index i is i beats further from it than the first.
  after_split = @bits.load_le32(split / 8)
  var wanted = [u16(0); print_size]
  for i in 0..print_size { wanted[i] = u16.wrap(after_split >> (print_size - i)) }

  for distance in nearest..limit by row_prints * print_size {
    at = (split + distance + print_size) / 8
    row = @bits[at..at + row_bytes]
    var gaps = [u16.max_value(); row_prints]
    for i in 0..print_size {
      for k in 0..row_prints { gaps[k] = min(gaps[k], row.load_le16(2 * k) ^ wanted[i]) }
    }

    var lanes = masks.bitmask_x32(k => gaps[k] == 0)
    while lanes != 0 {
      lane = lanes.trailing_zeros()
      lanes &= lanes - 1
      print = row.load_le16(2 * lane)
      var neighbours = masks.bitmask_x16(i => wanted[i] == print)
      while neighbours != 0 {
        echo = distance + lane * print_size + neighbours.trailing_zeros()
        neighbours &= neighbours - 1
        if echo >= limit or not visit(echo) { return }
      }
    }
  }
}
