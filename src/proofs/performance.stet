// Why packing keeps the beats.
part of performance

// A drum's number, or one past the last if it isn't one of them.
spec fn number_of(drums: [u8], drum: u8) -> Int {
  opaque

  claim 0 <= result <= drums.size and (result < drums.size) == drums.has(drum)
  claim result == drums.size or drums[result] == drum

  drums.find(drum) else drums.size
}

spec fn number_bit(number: Int, plane: Int) -> Bool {
  opaque
  0 <= plane <= max_depth and (number >> plane) & 1 == 1
}

spec fn have_same_bits(a: Int, b: Int, depth: Int) -> Bool {
  every plane in 0..depth { number_bit(a, plane) == number_bit(b, plane) }
}

// No drum has two numbers, and the planes have room for them all.
spec fn is_numbering(drums: [u8], depth: Depth) -> Bool {
  drums.size <= 1 << depth
    and drums.size <= 1 << max_depth
    and every number in 0..drums.size { number_of(drums, drums[number]) == number }
}

spec fn is_played_on(drums: [u8], played: [u8]) -> Bool {
  every at in 0..played.size { number_of(drums, played[at]) < drums.size }
}

// What a plane should hold for a position.
spec fn packed_bit(drums: [u8], played: [u8], plane: Int, at: Int) -> Bool {
  0 <= at < played.size and number_bit(number_of(drums, played[at]), plane)
}

pub spec fn Performance.plane_bit(self, plane: Int, at: Int) -> Bool {
  opaque

  packed_bit(@drums, @played, plane, at)
}

spec fn Performance.number_at(self, at: Int) -> Int {
  if 0 <= at < @played.size { number_of(@drums, @played[at]) } else { 0 }
}

spec fn word_of(words: [u64], depth: Int, plane: Int, index: Int) -> u64 {
  opaque
  words.get(index * depth + plane) else 0
}

spec fn packs(words: [u64], depth: Int, drums: [u8], played: [u8]) -> Bool {
  opaque
  every plane in 0..depth {
    every index: Size {
      every k in 0..word_size {
        bit(word_of(words, depth, plane, index), k)
          == packed_bit(drums, played, plane, index * word_size + k)
      }
    }
  }
}

proof fn same_bits_make_same_number(a: Int, b: Int, depth: Depth) {
  require 0 <= a < 1 << depth, 0 <= b < 1 << depth
  claim have_same_bits(a, b, depth) == (a == b)
}

proof fn next_bit_is_added(number: Int, plane: Depth, is_set: Bool) {
  require 0 <= number < 1 << plane
  claim number_bit(number + (Int(is_set) << plane), plane) == is_set
  claim have_same_bits(number + (Int(is_set) << plane), number, plane)
}

proof fn zeros_change_nothing(
  words: [u64],
  longer: [u64],
  depth: Depth,
  drums: [u8],
  played: [u8],
) {
  require packs(words, depth, drums, played)
  require words.is_prefix_of(longer), every at in words.size..longer.size { longer[at] == 0 }
  claim packs(longer, depth, drums, played)
}

// The words have been copied up to this index and plane, into planes that are otherwise zeros.
spec fn is_deepened(words: [u64], deeper: [u64], depth: Int, index: Int, plane: Int) -> Bool {
  every p in 0..depth + 1 {
    every i: Size {
      word_of(deeper, depth + 1, p, i)
        == if p < depth and (i < index or (i == index and p < plane)) {
          word_of(words, depth, p, i)
        } else {
          0
        }
    }
  }
}

proof fn new_plane_is_empty(
  words: [u64],
  deeper: [u64],
  depth: Depth,
  drums: [u8],
  played: [u8],
  drum: u8,
) {
  require packs(words, depth, drums + [drum], played), is_numbering(drums, depth)
  require is_played_on(drums, played)
  require every known: u8 {
    if drums.has(known) { number_of(drums + [drum], known) == number_of(drums, known) }
  }

  require is_deepened(words, deeper, depth, played.size / word_size + 2, 0)
  claim packs(deeper, depth + 1, drums + [drum], played)
}

// The words say which of a block's bytes are among the first `count` drums, and their numbers.
spec fn is_sorted_out(
  familiar: u64,
  planes: Planes,
  depth: Depth,
  drums: [u8],
  count: Int,
  block: Block,
) -> Bool {
  (every k in 0..word_size { bit(familiar, k) == (number_of(drums, block[k]) < count) })
    and every plane in 0..depth {
      every k in 0..word_size {
        bit(planes[plane], k)
          == (number_of(drums, block[k]) < count and number_bit(number_of(drums, block[k]), plane))
      }
    }
}

// The words start with the numbers of these beats' drums.
spec fn spells(planes: Planes, depth: Depth, drums: [u8], more: [u8]) -> Bool {
  is_played_on(drums, more) and every plane in 0..depth {
    every k in 0..more.size {
      bit(planes[plane], k) == number_bit(number_of(drums, more[k]), plane)
    }
  }
}

proof fn familiar_beats_are_spelled(
  familiar: u64,
  planes: Planes,
  depth: Depth,
  drums: [u8],
  block: Block,
  bytes: [u8],
  count: Int,
) {
  require is_sorted_out(familiar, planes, depth, drums, drums.size, block)
  require 0 <= count <= min(bytes.size, word_size)
  require every k in 0..count { block[k] == bytes[k] },
    every k in 0..count { not bit(~familiar, k) }
  claim spells(planes, depth, drums, bytes[..count])
  claim every k in 0..count { drums.has(bytes[k]) }
}

// What `merge` leaves in the two words of a plane that it writes.
spec fn merged_word(before: u64, word: u64, size: Size, index: Int) -> u64 {
  if index == size / word_size { return before | (word <<% (size % word_size)) }
  if index == size / word_size + 1 { word >> 1 >> (63 - size % word_size) } else { before }
}

spec fn is_merged(
  before: [u64],
  words: [u64],
  depth: Depth,
  done: Int,
  size: Size,
  count: Size,
  planes: Planes,
) -> Bool {
  every p in 0..depth {
    every i: Size {
      word_of(words, depth, p, i)
        == if p < done {
          merged_word(word_of(before, depth, p, i), planes[p] & low_bits(count), size, i)
        } else {
          word_of(before, depth, p, i)
        }
    }
  }
}

proof fn merging_adds_beats(
  before: [u64],
  words: [u64],
  depth: Depth,
  drums: [u8],
  played: [u8],
  planes: Planes,
  more: [u8],
) {
  require more.size <= word_size, played.size <= max_beats
  require packs(before, depth, drums, played), spells(planes, depth, drums, more)
  require is_merged(before, words, depth, depth, played.size, more.size, planes)
  claim packs(words, depth, drums, played + more)

  prove every plane in 0..depth {
    every index: Size {
      every k in 0..word_size {
        bit(word_of(words, depth, plane, index), k)
          == packed_bit(drums, played + more, plane, index * word_size + k)
      }
    }
  } by {
    merged_bit(
      word_of(before, depth, plane, index),
      planes[plane],
      played.size,
      more.size,
      index,
      k,
    )
  }
}

proof fn merged_bit(before: u64, word: u64, size: Size, count: Size, index: Int, k: Shift) {
  require count <= word_size, index * word_size + k < size or not bit(before, k)
  claim bit(merged_word(before, word & low_bits(count), size, index), k)
    == if index * word_size + k < size {
      bit(before, k)
    } else {
      index * word_size + k < size + count and bit(word, index * word_size + k - size)
    }
}

spec fn renumbers(numbers: Numbers, drums: [u8], others: [u8]) -> Bool {
  others.size <= numbers.size and every number in 0..others.size {
    numbers[number] == number_of(drums, others[number]) and numbers[number] < drums.size
  }
}

// The planes have the new numbers of a word's beats, for those on the first `count` drums.
spec fn Performance.is_renumbered(
  self,
  index: Int,
  numbers: Numbers,
  planes: Planes,
  depth: Depth,
  count: Int,
) -> Bool {
  every plane in 0..depth {
    every k in 0..min(@size - index * word_size, word_size) {
      number = @number_at(index * word_size + k)
      bit(planes[plane], k) == (number < count and number_bit(numbers.get(number) else 0, plane))
    }
  }
}

spec fn flipped_bit(numbers: Numbers, plane: Int, low: Bool, high: Bool) -> Bool {
  base = number_bit(numbers[0], plane)
  (base != (low and base != number_bit(numbers[1], plane)))
    != (high and base != number_bit(numbers[2], plane))
}

spec fn is_made_of_flips(numbers: Numbers, count: Int) -> Bool {
  count <= 4 and every plane in 0..2 {
    every number in 0..count {
      number_bit(numbers[number], plane)
        == flipped_bit(numbers, plane, number_bit(number, 0), number_bit(number, 1))
    }
  }
}

proof fn two_planes_are_renumbered_by_flips(numbers: Numbers, drums: [u8], others: [u8]) {
  require is_numbering(drums, 2), is_numbering(others, 2), renumbers(numbers, drums, others)
  claim is_made_of_flips(numbers, others.size)
}

proof fn renumbered_beats_are_spelled(
  later: Performance,
  index: Size,
  numbers: Numbers,
  planes: Planes,
  depth: Depth,
  drums: [u8],
  more: [u8],
) {
  require renumbers(numbers, drums, later.drums)
  require later.is_renumbered(index, numbers, planes, depth, later.drums.size)
  require more.size <= word_size, index * word_size + more.size <= later.size
  require more == later.played[index * word_size..index * word_size + more.size]
  claim spells(planes, depth, drums, more)
}

// In the first `count` planes, a beat has the same bits as the one that's `distance` later.
pub spec fn Performance.planes_agree(self, count: Int, at: Int, distance: Int) -> Bool {
  count <= 0
    or (@planes_agree(count - 1, at, distance)
      and @plane_bit(count - 1, at) == @plane_bit(count - 1, at + distance))
}

pub proof fn agreeing_planes(beats: Performance, count: Int, at: Int, distance: Int) {
  claim beats.planes_agree(count, at, distance) == every plane in 0..count {
    beats.plane_bit(plane, at) == beats.plane_bit(plane, at + distance)
  }
}

pub proof fn planes_tell_beats_apart(beats: Performance, at: Int, distance: Int) {
  require 0 <= at < beats.size, 0 <= at + distance < beats.size
  claim echoes(beats.played, at, distance) == beats.planes_agree(beats.depth, at, distance)

  agreeing_planes(beats, beats.depth, at, distance)
  same_bits_make_same_number(beats.number_at(at), beats.number_at(at + distance), beats.depth)
}

spec fn moved_word(words: [u64], depth: Int, position: Size, at: Int) -> u64 {
  opaque
  start = position / word_size * depth + at
  straddle(words.get(start) else 0, words.get(start + depth) else 0, position % word_size)
}

proof fn moved_word_has_beats(beats: Performance, position: Size, index: Size, plane: Int) {
  require 0 <= plane < beats.depth, index < max_beats / 2
  claim every k in 0..word_size {
    bit(moved_word(beats.words, beats.depth, position, index * beats.depth + plane), k)
      == beats.plane_bit(plane, position + index * word_size + k)
  }

  own = position / word_size + index
  low = word_of(beats.words, beats.depth, plane, own)
  high = word_of(beats.words, beats.depth, plane, own + 1)
  prove moved_word(beats.words, beats.depth, position, index * beats.depth + plane)
    == straddle(low, high, position % word_size)
}

spec fn are_equal_words(words: [u64], depth: Int, first: Size, second: Size, count: Int) -> Bool {
  every at in 0..count {
    moved_word(words, depth, first, at) == moved_word(words, depth, second, at)
  }
}

proof fn equal_words_repeat(beats: Performance, first: Size, second: Size, total: Int, count: Int) {
  require beats.depth > 0, total >= 0, count == total / beats.depth
  require are_equal_words(beats.words, beats.depth, first, second, total)
  claim every at in first..min(first + word_size * count, first + beats.size - max(first, second)) {
    echoes(beats.played, at, second - first)
  } by {
    index = (at - first) / word_size
    prove every plane in 0..beats.depth {
      beats.plane_bit(plane, at) == beats.plane_bit(plane, at + second - first)
    } by {
      moved_word_has_beats(beats, first, index, plane)
      moved_word_has_beats(beats, second, index, plane)
    }

    planes_tell_beats_apart(beats, at, second - first)
  }
}

// A bit of the blend of the first `count` planes.
pub spec fn Performance.blend_bit(self, count: Int, at: Int) -> Bool {
  count > 0 and @blend_bit(count - 1, at) != @plane_bit(count - 1, at + (count - 1) % 2)
}

pub proof fn same_beats_blend_alike(beats: Performance, count: Depth, at: Int, distance: Int) {
  require count <= beats.depth,
    echoes(beats.played, at, distance),
    echoes(beats.played, at + 1, distance)
  claim beats.blend_bit(count, at) == beats.blend_bit(count, at + distance)

  if count > 0 { same_beats_blend_alike(beats, count - 1, at, distance) }
}
