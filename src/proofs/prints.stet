// Why the fingerprints never rule out a window that's really played again.
part of prints

// From `first` on, each bit depends only on its own beat and the `span` after it.
spec fn is_faithful(bytes: [u8], played: [u8], first: Int, span: Int) -> Bool {
  opaque

  every at in first..played.size {
    every later in at + 1..played.size {
      if repeats(played, at, at + span + 1, later - at) {
        byte_bit(bytes, at) == byte_bit(bytes, later)
      }
    }
  }
}

proof fn same_beats_give_same_bits(
  bytes: [u8],
  played: [u8],
  first: Int,
  span: Int,
  at: Int,
  distance: Int,
) {
  require is_faithful(bytes, played, first, span), span >= 0, at >= first, distance >= 1
  require repeats(played, at, at + span + 1, distance)
  claim byte_bit(bytes, at) == byte_bit(bytes, at + distance)
}

proof fn the_blend_is_faithful(bytes: [u8], beats: Performance, first: Int) {
  require every p in first..beats.size { byte_bit(bytes, p) == beats.blend_bit(beats.depth, p) }
  claim is_faithful(bytes, beats.played, first, blend_span)

  prove every at in first..beats.size {
    every later in at + 1..beats.size {
      if repeats(beats.played, at, at + 2, later - at) {
        byte_bit(bytes, at) == byte_bit(bytes, later)
      }
    }
  } by {
    performance.same_beats_blend_alike(beats, beats.depth, at, later - at)
  }
}

spec fn mixed_bit(bytes: [u8], at: Int, near: Int, far: Int) -> Bool {
  byte_bit(bytes, at) != (byte_bit(bytes, at + near) != byte_bit(bytes, at + far))
}

proof fn a_mix_is_faithful(
  before: [u8],
  bytes: [u8],
  played: [u8],
  first: Int,
  span: Size,
  near: Size,
  far: Size,
) {
  require is_faithful(before, played, first, span)
  require every p in first..played.size { byte_bit(bytes, p) == mixed_bit(before, p, near, far) }
  claim is_faithful(bytes, played, first, span + max(near, far))

  prove every at in first..played.size {
    every later in at + 1..played.size {
      if repeats(played, at, at + span + max(near, far) + 1, later - at) {
        byte_bit(bytes, at) == byte_bit(bytes, later)
      }
    }
  } by {
    same_beats_give_same_bits(before, played, first, span, at + near, later - at)
    same_beats_give_same_bits(before, played, first, span, at + far, later - at)
  }
}

spec fn is_print(print: u16, bytes: [u8], position: Int) -> Bool {
  every k in 0..print_size { bit(print, k) == byte_bit(bytes, position + k) }
}

proof fn a_print_of_four_bytes(bytes: [u8], at: Int, shift: Int) {
  require 0 <= at, at + 4 <= bytes.size, 0 <= shift <= print_size
  claim is_print(u16.wrap(bytes.load_le32(at) >> shift), bytes, 8 * at + shift)

  word = bytes.load_le32(at)
  prove every k in 0..32 { bit(word, k) == byte_bit(bytes, 8 * at + k) }
}

proof fn a_print_of_two_bytes(bytes: [u8], at: Int) {
  require 0 <= at, at + 2 <= bytes.size
  claim is_print(bytes.load_le16(at), bytes, 8 * at)
}

proof fn same_beats_give_same_prints(
  prints: Prints,
  start: Int,
  at: Int,
  distance: Int,
  early: u16,
  late: u16,
) {
  require 8 * prints.first <= start <= at <= start + print_size, distance >= 1
  require prints.is_echo(start, distance)
  require is_print(early, prints.bytes, at), is_print(late, prints.bytes, at + distance)
  claim early == late
}

spec fn Prints.wants(self, split: Size, wanted: Wanted) -> Bool {
  8 * @first <= split
    and split % print_size == 0
    and every i in 0..print_size { is_print(wanted[i], @bytes, split + print_size - i) }
}

proof fn an_echo_has_a_wanted_print(
  prints: Prints,
  split: Size,
  wanted: Wanted,
  start: Int,
  i: Int,
) {
  spec at = (split + start + print_size) / 8

  require prints.wants(split, wanted), start >= 1, start % print_size == 0, 0 <= i < print_size
  require at + 2 <= prints.bytes.size, prints.is_echo(split, start + i)

  claim wanted[i] == prints.bytes.load_le16(at)

  a_print_of_two_bytes(prints.bytes, at)
  same_beats_give_same_prints(
    prints,
    split,
    split + print_size - i,
    start + i,
    wanted[i],
    prints.bytes.load_le16(at),
  )
}

// What's still to come is in order, and has every real echo from `from` on.
pub spec fn Echoes.is_reading(self, prints: Prints) -> Bool {
  opaque

  (row, lane) = (@next_row - row_size, @lane_end - print_size)
  prints.wants(@split, @wanted)
    and 1 <= @from <= @lane_end <= @next_row
    and @next_row % print_size == 0
    and (every i in 0..word_size {
      if bit(@neighbours, i) { i < print_size and lane + i >= @from }
    })
    and (every i in 0..word_size {
      if bit(@lanes, i) { i < row_prints and row + i * print_size >= @lane_end }
    })
    and every distance in @from..@next_row {
      if prints.is_echo(@split, distance) {
        bit(@neighbours, distance - lane)
          or (distance >= row and bit(@lanes, (distance - row) / print_size))
      }
    }
}
