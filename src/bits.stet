// Words, and rows of them, as strings of bits. Bit 0 is the lowest bit of the first word or byte.

pub const word_size = 64

// A row of words fills the widest vector.
pub const row_words = 8
pub type Row = [u64; row_words]

pub type Shift = Int where 0 <= it < word_size

// Bit k of a word. This hides the arithmetic, which few proofs need.
pub spec fn bit(word: u64, k: Int) -> Bool {
  opaque

  claim if result { 0 <= k < word_size and word != 0 }

  has_bit(word, k)
}

// Returns the 64 bits that start `shift` bits into the first of two neighbouring words.
pub inline fn straddle(low: u64, high: u64, shift: Shift) -> u64 {
  claim every k in 0..word_size {
    bit(result, k)
      == if k + shift < word_size { bit(low, k + shift) } else { bit(high, k + shift - word_size) }
  }

  (low >> shift) | (high <<% 1 <<% (63 - shift))
}

pub inline fn low_bits(count: Size) -> u64 {
  claim every k in 0..word_size { bit(result, k) == (k < count) }

  if count >= word_size { u64.max_value() } else { (u64(1) << count) - 1 }
}

pub proof fn bit_of_and(a: u64, b: u64, k: Int) {
  about bit(a & b, k)
  claim bit(a & b, k) == (bit(a, k) and bit(b, k))
}

pub proof fn bit_of_or(a: u64, b: u64, k: Int) {
  about bit(a | b, k)
  claim bit(a | b, k) == (bit(a, k) or bit(b, k))
}

pub proof fn bit_of_xor(a: u64, b: u64, k: Int) {
  about bit(a ^ b, k)
  claim bit(a ^ b, k) == (bit(a, k) != bit(b, k))
}

pub proof fn bit_of_not(a: u64, k: Int) {
  about bit(~a, k)
  claim bit(~a, k) == (0 <= k < word_size and not bit(a, k))
}

pub proof fn bit_of_shift_up(word: u64, shift: Shift, k: Int) {
  about bit(word <<% shift, k)
  claim bit(word <<% shift, k) == (k < word_size and bit(word, k - shift))
}

pub proof fn bit_of_shift_down(word: u64, shift: Shift, k: Int) {
  about bit(word >> shift, k)
  claim bit(word >> shift, k) == (k >= 0 and bit(word, k + shift))
}

// Returns the position of the lowest bit that's set, or 64 if none is.
pub inline fn lowest_bit(word: u64) -> Int {
  claim 0 <= result <= word_size and (word == 0) == (result == word_size)
  claim word == 0 or bit(word, result)
  claim every k in 0..result { not bit(word, k) }

  word.trailing_zeros()
}

// Returns how many zeros come just below bit `end`, or at least `end` if they all are.
pub inline fn zeros_below(word: u64, end: Size) -> Size {
  require 1 <= end <= word_size
  claim every k in max(end - result, 0)..end { not bit(word, k) }
  claim result >= end or bit(word, end - result - 1)

  top = word <<% (word_size - end)
  zeros = top.leading_zeros()
  prove every k in word_size - zeros..word_size { not has_bit(top, k) } by bits
  prove top == 0 or has_bit(top, word_size - 1 - zeros) by bits
  prove every k in 0..end { bit(word, k) == bit(top, k + word_size - end) }
  zeros
}
