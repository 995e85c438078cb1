// Why the quick tests never pass over a length that has a stutter.
part of excerpt

// No stutter of this length starts in the excerpt, or on the beat after it.
pub spec fn Excerpt.is_clear_of(self, length: Int) -> Bool { @is_clear_before(length, @size + 1) }

pub spec fn Excerpt.is_clear_before(self, length: Int, end: Int) -> Bool {
  every at in @origin..@origin + min(end, @size + 1) {
    not is_played_twice(@source.played, at, length)
  }
}

spec fn Excerpt.is_blend(self, words: Row, row: Int, offset: Int) -> Bool {
  start = row * row_size + offset
  every p in 0..min(row_size, min(@remaining, (@rows + 2) * row_size) - start) {
    word_bit(words, p) == track_bit(@source, 0, @origin + start + p)
  }
}

spec fn Fields.is_right(self) -> Bool {
  (@width == 1 and @low == 0xffff_ffff_ffff_ffff and @high == 0xffff_ffff_ffff_ffff)
    or (@width == 2 and @low == 0x5555_5555_5555_5555 and @high == 0xaaaa_aaaa_aaaa_aaaa)
    or (@width == 4 and @low == 0x1111_1111_1111_1111 and @high == 0x8888_8888_8888_8888)
    or (@width == 8 and @low == 0x0101_0101_0101_0101 and @high == 0x8080_8080_8080_8080)
    or (@width == 16 and @low == 0x0001_0001_0001_0001 and @high == 0x8000_8000_8000_8000)
    or (@width == 32 and @low == 0x0000_0001_0000_0001 and @high == 0x8000_0000_8000_0000)
    or (@width == 64 and @low == 1 and @high == 0x8000_0000_0000_0000)
}

// A field starts at this bit of a word.
spec fn Fields.starts_at(self, k: Shift) -> Bool { bit(@low, k) }

// The first bit of the field that holds a position.
spec fn Fields.start_of(self, at: Size) -> Int {
  opaque

  require @is_right()
  claim at - @width < result <= at and result >= 0 by { cases @width }
  claim result / word_size == at / word_size by { cases @width }
  claim result % word_size + @width <= word_size by { cases @width }
  claim @starts_at(result % word_size) by {
    cases @width
    cases at % word_size
  }

  at - at % @width
}

spec fn Fields.has_found(self, found: Row) -> Bool {
  any k in 0..row_words { found[k] & @high != 0 }
}

spec fn Fields.has_zero(self, words: Row) -> Bool {
  any k in 0..row_words { @find_zero(words[k]) & @high != 0 }
}

spec fn span(from: Shift, count: Size) -> u64 { low_bits(count) <<% from }

proof fn clear_bits(word: u64, from: Shift, count: Size) {
  require from + count <= word_size
  claim (word & span(from, count) == 0) == every k in from..from + count { not bit(word, k) }

  masked = word & span(from, count)

  prove masked == 0 or bit(masked, lowest_bit(masked))
}

proof fn a_zero_field_is_found(fields: Fields, word: u64, from: Shift) {
  require fields.is_right(), fields.starts_at(from), word & span(from, fields.width) == 0
  claim fields.find_zero(word) & fields.high != 0

  prove has_bit(fields.low, from)
}

proof fn a_zero_field_is_in_the_row(fields: Fields, words: Row, at: Size) {
  require fields.is_right(), at < row_size
  require every p in fields.start_of(at)..fields.start_of(at) + fields.width {
    not word_bit(words, p)
  }

  claim fields.has_zero(words)

  (word, from) = (words[at / word_size], fields.start_of(at) % word_size)
  prove every k in from..from + fields.width { not bit(word, k) }

  clear_bits(word, from, fields.width)
  a_zero_field_is_found(fields, word, from)
}

proof fn a_stutter_clears_a_field(
  excerpt: Excerpt,
  fields: Fields,
  row: Rows,
  length: Length,
  early: Row,
  late: Row,
  differences: Row,
) {
  require fields.is_right(), 2 * fields.width <= length
  require excerpt.is_blend(early, row, 0), excerpt.is_blend(late, row, length)
  require every p in 0..row_size {
    word_bit(differences, p) == (word_bit(early, p) != word_bit(late, p))
  }

  spec first = excerpt.origin + row * row_size
  claim every at in max(first - fields.width + 1, excerpt.origin)
      ..min(first + row_size - fields.width, excerpt.origin + excerpt.size) + 1 {
    if is_played_twice(excerpt.source.played, at, length) { fields.has_zero(differences) }
  } by {
    inside = at - first + fields.width - 1
    field = fields.start_of(inside)
    prove every p in field..field + fields.width { not word_bit(differences, p) } by {
      performance.same_beats_blend_alike(excerpt.source, excerpt.depth, first + p, length)
    }

    a_zero_field_is_in_the_row(fields, differences, inside)
  }
}

proof fn negating_keeps_low_zeros(fields: Fields, word: u64, from: Shift, count: Size) {
  require fields.is_right(),
    fields.starts_at(from),
    count <= fields.width,
    word & span(from, count) == 0
  claim fields.from_first_bit(word) & span(from, count) == 0

  prove has_bit(fields.low, from)
}

proof fn first_bits_stop(fields: Fields, count: Size, from: Shift, k: Shift) {
  require fields.is_right(),
    fields.starts_at(from),
    count < fields.width or fields.width == word_size
  require from + count <= k < from + fields.width
  claim not bit(fields.first_bits(count), k)

  prove has_bit(fields.low, from)
  prove not has_bit(fields.first_bits(count), k)
}

// For a stutter that starts `into` beats after the start of a field.
proof fn a_field_is_flawless(
  fields: Fields,
  length: Length,
  head: u64,
  middle: u64,
  tail: u64,
  from: Shift,
  into: Size,
) {
  require fields.is_right(), fields.starts_at(from), from + fields.width <= word_size
  require into <= fields.width <= length, length < 2 * fields.width or fields.width == word_size
  require every k in from + into..from + fields.width { not bit(head, k) }
  require every k in from..from + min(length - fields.width, fields.width) { not bit(middle, k) }
  require every k in from..from + into { not bit(tail, k) }
  claim every k in from..from + fields.width {
    not bit(fields.flaws(head, middle, tail, fields.first_bits(length - fields.width)), k)
  } by {
    clear_bits(tail, from, into)
    negating_keeps_low_zeros(fields, tail, from, into)
    clear_bits(fields.from_first_bit(tail), from, into)
    if k >= from + length - fields.width { first_bits_stop(fields, length - fields.width, from, k) }
  }
}

spec fn Excerpt.are_mismatches(self, words: Row, start: Int, length: Int) -> Bool {
  every p in 0..min(row_size, @remaining - length - start) {
    word_bit(words, p) == not echoes(@source.played, @origin + start + p, length)
  }
}

proof fn a_stutter_leaves_a_flawless_field(
  excerpt: Excerpt,
  fields: Fields,
  row: Rows,
  length: Length,
  head: Row,
  middle: Row,
  tail: Row,
  flaws: Row,
) {
  require fields.is_right(),
    fields.width <= length,
    length < 2 * fields.width or fields.width == word_size
  require excerpt.are_mismatches(head, row * row_size, length)
  require excerpt.are_mismatches(middle, row * row_size + fields.width, length)
  require excerpt.are_mismatches(tail, row * row_size + length, length)
  require every k in 0..row_words {
    flaws[k] == fields.flaws(head[k], middle[k], tail[k], fields.first_bits(length - fields.width))
  }

  spec first = excerpt.origin + row * row_size
  claim every at in first..first + row_size + 1 {
    if is_played_twice(excerpt.source.played, at, length) { fields.has_zero(flaws) }
  } by {
    inside = max(at - first - 1, 0)
    field = fields.start_of(inside)
    (index, from, into) = (inside / word_size, field % word_size, at - first - field)
    prove every k in from + into..from + fields.width { not bit(head[index], k) } by {
      prove not word_bit(head, index * word_size + k)
    }

    prove every k in from..from + min(length - fields.width, fields.width) {
      not bit(middle[index], k)
    } by {
      prove not word_bit(middle, index * word_size + k)
    }

    prove every k in from..from + into { not bit(tail[index], k) } by {
      prove not word_bit(tail, index * word_size + k)
    }

    a_field_is_flawless(fields, length, head[index], middle[index], tail[index], from, into)
    a_zero_field_is_in_the_row(fields, flaws, inside)
  }
}
