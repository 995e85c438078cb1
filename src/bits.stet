// Words, and rows of them, as strings of bits. Bit 0 is the lowest bit of the first word or byte.

import masks

pub const word_size = 64

// A row of words fills the widest vector.
pub const row_words = 8
pub const row_bytes = 8 * row_words
pub const row_size = row_words * word_size
pub type Row = [u64; row_words]

pub type Shift = Int where 0 <= it < word_size

// Bit k of a word. This hides the arithmetic, which few proofs need.
pub spec fn bit(word: u64, k: Int) -> Bool {
  opaque

  claim if result { 0 <= k < word_size and word != 0 }

  has_bit(word, k)
}

// A bit of some words, or of some bytes. There are only zeros outside them.
pub spec fn word_bit(words: [u64], at: Int) -> Bool {
  0 <= at < word_size * words.size and bit(words[at / word_size], at % word_size)
}

pub spec fn byte_bit(bytes: [u8], at: Int) -> Bool {
  opaque

  0 <= at < 8 * bytes.size and bit(bytes[at / 8], at % 8)
}

// Returns the 64 bits that start `shift` bits into the first of two neighbouring words.
pub inline fn straddle(low: u64, high: u64, shift: Shift) -> u64 {
  claim every k in 0..word_size {
    bit(result, k)
      == if k + shift < word_size { bit(low, k + shift) } else { bit(high, k + shift - word_size) }
  }

  (low >> shift) | (high <<% 1 <<% (63 - shift))
}

pub inline fn low_bits(count: Size) -> u64 {
  claim every k in 0..word_size { bit(result, k) == (k < count) }

  if count >= word_size { u64.max_value() } else { (u64(1) << count) - 1 }
}

pub proof fn bit_of_and(a: u64, b: u64, k: Int) {
  about bit(a & b, k)
  claim bit(a & b, k) == (bit(a, k) and bit(b, k))
}

pub proof fn bit_of_or(a: u64, b: u64, k: Int) {
  about bit(a | b, k)
  claim bit(a | b, k) == (bit(a, k) or bit(b, k))
}

pub proof fn bit_of_xor(a: u64, b: u64, k: Int) {
  about bit(a ^ b, k)
  claim bit(a ^ b, k) == (bit(a, k) != bit(b, k))
}

pub proof fn bit_of_not(a: u64, k: Int) {
  about bit(~a, k)
  claim bit(~a, k) == (0 <= k < word_size and not bit(a, k))
}

pub proof fn bit_of_shift_up(word: u64, shift: Shift, k: Int) {
  about bit(word <<% shift, k)
  claim bit(word <<% shift, k) == (k < word_size and bit(word, k - shift))
}

pub proof fn bit_of_shift_down(word: u64, shift: Shift, k: Int) {
  about bit(word >> shift, k)
  claim bit(word >> shift, k) == (k >= 0 and bit(word, k + shift))
}

// Returns the position of the lowest bit that's set, or 64 if none is.
pub inline fn lowest_bit(word: u64) -> Int {
  claim 0 <= result <= word_size and (word == 0) == (result == word_size)
  claim word == 0 or bit(word, result)
  claim every k in 0..result { not bit(word, k) }

  word.trailing_zeros()
}

// Returns how many zeros come just below bit `end`, or at least `end` if they all are.
pub inline fn zeros_below(word: u64, end: Size) -> Size {
  require 1 <= end <= word_size
  claim every k in max(end - result, 0)..end { not bit(word, k) }
  claim result >= end or bit(word, end - result - 1)

  top = word <<% (word_size - end)
  zeros = top.leading_zeros()
  prove every k in 0..end { bit(word, k) == bit(top, k + word_size - end) }
  zeros
}

pub proof fn bit_of_bytes(bytes: [u8], at: Int, k: Shift) {
  require 0 <= at, at + 8 <= bytes.size
  claim bit(bytes.load_le64(at), k) == byte_bit(bytes, 8 * at + k)

  bit_of_byte(bytes.load_le64(at), k)
}

pub proof fn bit_of_byte(word: u64, k: Shift) {
  claim bit(word, k) == bit(byte_of(word, k / 8), k % 8)
}

pub inline fn load_word(bytes: [u8], at: Int) -> u64 {
  claim every k in 0..word_size { bit(result, k) == byte_bit(bytes, 8 * at + k) }

  bytes.load_le64(at)
}

inline fn store_word(edit bytes: [u8], at: Int, word: u64) {
  claim every p in 0..8 * bytes.size {
    byte_bit(bytes, p)
      == if 8 * at <= p < 8 * at + word_size {
        bit(word, p - 8 * at)
      } else {
        byte_bit(old bytes, p)
      }
  }

  bytes.store_le64(at, word)
  prove every p in 8 * at..8 * at + word_size { byte_bit(bytes, p) == bit(word, p - 8 * at) } by {
    bit_of_bytes(bytes, at, p - 8 * at)
  }
}

pub inline fn load_row(bytes: [u8], at: Int) -> Row {
  claim every p in 0..row_size { word_bit(result, p) == byte_bit(bytes, 8 * at + p) }

  var row: Row = [0; row_words]
  for k in 0..row_words {
    invariant every p in 0..k * word_size { word_bit(row, p) == byte_bit(bytes, 8 * at + p) }

    row[k] = load_word(bytes, at + 8 * k)
  }

  row
}

pub inline fn store_row(edit bytes: [u8], at: Int, row: Row) {
  require 0 <= at <= bytes.size - row_bytes
  claim every p in 0..8 * bytes.size {
    byte_bit(bytes, p)
      == if 8 * at <= p < 8 * at + row_size {
        word_bit(row, p - 8 * at)
      } else {
        byte_bit(old bytes, p)
      }
  }

  for k in 0..row_words {
    invariant every p in 0..8 * bytes.size {
      byte_bit(bytes, p)
        == if 8 * at <= p < 8 * at + k * word_size {
          word_bit(row, p - 8 * at)
        } else {
          byte_bit(old bytes, p)
        }
    }

    store_word(edit bytes, at + 8 * k, row[k])
  }
}

pub inline fn xor_rows(a: Row, b: Row) -> Row {
  claim every p in 0..row_size { word_bit(result, p) == (word_bit(a, p) != word_bit(b, p)) }

  var row: Row = [0; row_words]
  for k in 0..row_words { row[k] = a[k] ^ b[k] }
  row
}

pub inline fn or_rows(a: Row, b: Row) -> Row {
  claim every p in 0..row_size { word_bit(result, p) == (word_bit(a, p) or word_bit(b, p)) }

  var row: Row = [0; row_words]
  for k in 0..row_words { row[k] = a[k] | b[k] }
  row
}

// The same as `straddle`, for each word of a row. `high` has the word that follows each of `low`.
pub inline fn straddle_rows(low: Row, high: Row, shift: Shift) -> Row {
  claim every p in 0..row_size {
    word_bit(result, p)
      == if p % word_size + shift < word_size {
        word_bit(low, p + shift)
      } else {
        word_bit(high, p + shift - word_size)
      }
  }

  var row: Row = [0; row_words]
  for k in 0..row_words { row[k] = straddle(low[k], high[k], shift) }
  row
}

pub inline fn without_lowest_bit(word: u64) -> u64 {
  claim every k in 0..word_size { bit(result, k) == (bit(word, k) and k != lowest_bit(word)) }

  masks.clear_first_set_bit(word)
}

pub inline fn with_bit(word: u64, position: Shift) -> u64 {
  claim every k in 0..word_size { bit(result, k) == (bit(word, k) or k == position) }

  word | (u64(1) << position)
}
