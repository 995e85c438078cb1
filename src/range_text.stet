// Writes the lines of --all, which can number millions, straight into a buffer.
import ./repeats { Range }

// The line's words and three numbers, with room for a whole store after the last.
const longest_line = 48 + 3 * 26 + 8

// The text is bytes[..size], and what follows is room to write in.
pub type RangeText { bytes: List<u8> = [], size: Size = 0 }

pub fn RangeText.new() -> RangeText { RangeText {} }

pub fn RangeText.into_bytes(take self) -> List<u8> {
  @bytes.truncate(@size)
  @bytes
}

pub fn RangeText.add_words(edit self, words: Str) {
  @bytes.grow_to(@size + words.size, 0)
  @size = put(edit @bytes, @size, words)
}

// Adds a line such as "  2 beats twice, starting on beats 1 to 3". People count beats from 1.
pub inline fn RangeText.add(edit self, range: Range) {
  if @size + longest_line > @bytes.size { @bytes.grow_by(16 * 1024, 0) }
  edit line = @bytes[@size..@size + longest_line]

  // Whether a word is plural can't be predicted, so each is written, and then maybe overwritten.
  has_neighbours = Int(range.last_start > range.first_start)
  var at = put(edit line, 0, "  ")
  at = put_number(edit line, at, range.length)
  at = put(edit line, at, " beats") - Int(range.length == 1)
  at = put(edit line, at, " twice, starting on beats") - 1 + has_neighbours
  at = put(edit line, at, " ")
  at = put_number(edit line, at, range.first_start + 1)
  end = put_number(edit line, put(edit line, at, " to "), range.last_start + 1)
  @size += put(edit line, at + has_neighbours * (end - at), "\n")
}

// Each of these writes at a position, and returns the position after.
inline fn put(edit line: [u8], at: Int, words: Str) -> Int {
  line[at..at + words.size].copy_from(words)
  at + words.size
}

inline fn put_number(edit line: [u8], at: Int, number: Int) -> Int {
  require number >= 0

  if number < 1000 { return put_leading(edit line, at, number) }
  thousands = number / 1000
  comma = if thousands < 1000 {
    put_leading(edit line, at, thousands)
  } else {
    put_large(edit line, at, thousands)
  }

  line.store_le32(comma, groups[number % 1000])
  comma + 4
}

// An inline function can't call itself, so numbers of a million or more come through here.
fn put_large(edit line: [u8], at: Int, number: Int) -> Int { put_number(edit line, at, number) }

inline fn put_leading(edit line: [u8], at: Int, number: Int) -> Int {
  require 0 <= number < 1000

  line.store_le32(at, leading[number])
  at + Int(leading[number] >> 24)
}

// For each number below 1,000: a comma and three digits, and its own digits and then their count.
const groups = List.filled_by(1000, number => ",{number.zero_pad(3)}".load_le32(0))

const leading = List.filled_by(1000, number => {
  digits = "{number}"
  u32(digits.load_le64_padded()) | (u32(digits.size) << 24)
})
