// One player's beats, packed so that 64 of them can be compared at once. Positions count from 0.
//
// The drums are numbered in the order that they're first played, and a *plane* holds one bit of
// each beat's number. Three drums need two planes, so a million beats take 250 KB.
import masks

pub const word_size = 64

// A row of words fills the widest vector.
pub const row_words = 8
pub type Row = [u64; row_words]

// Word i of plane p is words[i * depth + p]. The bits after the last beat are zeros, and there are
// enough of them to read a whole word from any position up to the end.
pub type Performance {
  pub readonly size: Size = 0,
  pub readonly depth: Depth = 0,
  drums: List<u8> = [],
  words: List<u64> = [],
}

// The number of planes.
pub type Depth = Int where 0 <= it <= max_depth
pub const max_depth = 8

pub fn Performance.new() -> Performance { Performance {} }

pub fn Performance.of(beats: [u8]) -> Performance {
  var packed = Performance.new()
  packed.extend(beats)
  packed
}

// Makes room for this many beats in all, on the drums so far.
pub fn Performance.reserve(edit self, size: Size) {
  @words.reserve_exact(max(padded_words(size) * @depth - @words.size, 0))
}

pub simd fn Performance.extend(edit self, beats: [u8]) {
  var at: Size = 0
  while at < beats.size { at += @add_some(beats[at..]) }
}

// Adds the first of these bytes as a beat. It goes on for up to 64, but stops before any that isn't
// one of the drums so far. Returns how many it added.
pub inline fn Performance.add_some(edit self, bytes: [u8]) -> Size {
  require not bytes.is_empty()

  loop {
    count = @add_familiar(bytes)
    if count > 0 { return count }
    @add_drum(bytes[0])
  }
}

// Gives a number to a drum that hasn't been played yet.
fn Performance.add_drum(edit self, drum: u8) {
  require not @drums.has(drum)

  @drums.push(drum)
  if @drums.size <= 1 << @depth { return }
  var deeper = List.filled(padded_words(@size) * (@depth + 1), u64(0))
  for index in 0..padded_words(@size) {
    for plane in 0..@depth { deeper[index * (@depth + 1) + plane] = @word(plane, index) }
  }

  @words = deeper
  @depth += 1
}

fn padded_words(size: Size) -> Size { size / word_size + 2 }

inline fn Performance.add_familiar(edit self, bytes: [u8]) -> Size {
  var block = [u8(0); word_size]
  if bytes.size >= word_size {
    for k in 0..word_size { block[k] = bytes[k] }
  } else {
    block = padded_block(bytes)
  }

  // Three or four drums are the usual kit.
  if @depth == 2 {
    (zero, one, two) =
      (played(block, @drums[0]), played(block, @drums[1]), played(block, @drums[2]))
    three = if @drums.size > 3 { played(block, @drums[3]) } else { 0 }
    (low, high) = (one | three, two | three)
    strangers = ~(zero | low | high)

    // Here the caller doesn't have to wait for the comparisons to know where it's got to.
    if strangers == 0 and bytes.size >= word_size {
      @add_word(2, word_size, plane => if plane == 0 { low } else { high })
      return word_size
    }

    count = min(strangers.trailing_zeros(), bytes.size)
    @add_word(2, count, plane => if plane == 0 { low } else { high })
    return count
  }

  var familiar: u64 = 0, planes = [u64(0); max_depth]
  for number, drum in @drums {
    hits = played(block, drum)
    familiar |= hits
    for plane in 0..@depth { planes[plane] |= hits & spread_bit(number, plane) }
  }

  count = min((~familiar).trailing_zeros(), bytes.size)
  @add_word(@depth, count, plane => planes[plane])
  count
}

inline fn played(block: [u8; word_size], drum: u8) -> u64 {
  masks.bitmask_x64(k => block[k] == drum)
}

fn padded_block(bytes: [u8]) -> [u8; word_size] {
  var block = [u8(0); word_size]
  block[..bytes.size].copy_from(bytes)
  block
}

// Adds up to 64 beats, given a word for each plane that starts with their bits.
inline fn Performance.add_word(edit self, depth: Depth, count: Size, word_in: fn(Size) -> u64) {
  require depth == @depth, count <= word_size

  first = @size / word_size * depth
  shift = @size % word_size
  @size += count
  if shift + count >= word_size {
    for _ in 0..depth { @words.push(0) }
  }

  merge(edit @words[first..], depth, shift, plane => word_in(plane) & low_bits(count))
}

// Carries on with another performance's beats.
pub simd fn Performance.append(edit self, later: Performance) {
  for drum in later.drums {
    if not @drums.has(drum) { @add_drum(drum) }
  }

  // For each of the later performance's numbers, the one that the same drum has here.
  var numbers = [u8(0); 1 << max_depth]
  for number, drum in later.drums {
    numbers[number] = u8(@drums.find(drum) else panic("it was just added"))
  }

  if @depth == 2 and later.depth == 2 {
    // Renumbering two bits always comes to flipping some bits for each that's set.
    (base, for_low, for_high) = (numbers[0], numbers[0] ^ numbers[1], numbers[0] ^ numbers[2])
    @add_words(2, later.size, (index, plane) => {
      spread_bit(base, plane)
        ^ (spread_bit(for_low, plane) & later.words[2 * index])
        ^ (spread_bit(for_high, plane) & later.words[2 * index + 1])
    })
  } else {
    @add_words(@depth, later.size, (index, plane) => {
      var bits: u64 = 0
      for number in 0..later.drums.size {
        if spread_bit(numbers[number], plane) != 0 { bits |= later.played_in(index, number) }
      }

      bits
    })
  }
}

// Returns a bit for each beat of a word that's on the drum with this number.
inline fn Performance.played_in(self, index: Size, number: Size) -> u64 {
  var hits = u64.max_value()
  for plane in 0..@depth { hits &= ~@word(plane, index) ^ spread_bit(number, plane) }
  hits
}

// Adds any number of beats, given each of their words by its index and its plane.
inline fn Performance.add_words(
  edit self,
  depth: Depth,
  count: Size,
  word_at: fn(Size, Size) -> u64,
) {
  require depth == @depth

  first = @size / word_size * depth
  shift = @size % word_size
  whole = count / word_size
  @size += count
  @words.grow_to(padded_words(@size) * depth, 0)
  edit words = @words[first..]
  for index in 0..whole {
    merge(edit words[index * depth..], depth, shift, plane => word_at(index, plane))
  }

  rest = low_bits(count % word_size)
  merge(edit words[whole * depth..], depth, shift, plane => word_at(whole, plane) & rest)
}

// Puts a word in each plane, after the first `shift` beats of these words.
inline fn merge(edit words: [u64], depth: Depth, shift: Shift, word_in: fn(Size) -> u64) {
  require words.size >= 2 * depth

  for plane in 0..depth {
    bits = word_in(plane)
    words[plane] |= bits <<% shift
    words[depth + plane] = bits >> 1 >> (63 - shift)
  }
}

// Returns a word whose bits are all a number's bit for this plane.
inline fn spread_bit(number: Int, plane: Depth) -> u64 { 0 -% u64((number >> plane) & 1) }

// Returns the drums that are played from start up to end.
pub fn Performance.beats(self, start: Size, end: Size) -> List<u8> {
  require start <= end <= @size

  List.filled_by(end - start, i => @beat(start + i))
}

pub fn Performance.beat(self, at: Size) -> u8 {
  require at < @size

  var number = 0
  for plane in 0..@depth {
    number += Int((@word(plane, at / word_size) >> (at % word_size)) & 1) << plane
  }

  @drums[number]
}

inline fn Performance.word(self, plane: Size, index: Size) -> u64 { @words[index * @depth + plane] }

// Returns a row of one plane's words, from word `index` on. Any after the end are zeros.
pub inline fn Performance.plane_row(self, plane: Depth, index: Size) -> Row {
  var row: Row = [0; row_words]
  if @depth == 2 and 2 * (index + row_words) < @words.size {
    // With the usual three or four drums, this is two loads and a shuffle.
    pairs = @words[2 * index + plane..][..2 * row_words]
    for k in 0..row_words { row[k] = pairs[2 * k] }
  } else {
    for k in 0..row_words {
      row[k] = if index + k < padded_words(@size) { @word(plane, index + k) } else { 0 }
    }
  }

  row
}

// Returns a row that stands in for all the planes. Each bit depends on its own beat and the next.
// A single plane would do worse, since two drums can't avoid stutters as three can.
pub inline fn Performance.blend_row(self, index: Size) -> Row {
  var blend: Row = [0; row_words]
  for plane in 0..@depth {
    low = @plane_row(plane, index)
    if plane % 2 == 0 {
      for k in 0..row_words { blend[k] ^= low[k] }
    } else {
      high = @plane_row(plane, index + 1)
      for k in 0..row_words { blend[k] ^= straddle(low[k], high[k], 1) }
    }
  }

  blend
}

// Returns how many beats in a row are the same from the two positions on, up to `limit`.
pub inline fn Performance.match_ahead(self, first: Size, second: Size, limit: Size) -> Size {
  if @depth == 0 { return limit }
  var length: Size = 0
  while length < limit {
    differences = @differences(first + length, second + length)
    if differences != 0 { return min(length + differences.trailing_zeros(), limit) }
    length += word_size
    length += word_size * @equal_words(first + length, second + length, limit - length)
  }

  limit
}

// Returns a number of words that are the same from the two positions on. It takes a row at a time,
// so it may stop short at the end of the performance, or go past `wanted` beats.
inline fn Performance.equal_words(self, first: Size, second: Size, wanted: Int) -> Size {
  depth = @depth
  (early, late) = (first / word_size * depth, second / word_size * depth)
  end = min(wanted / word_size * depth, @words.size - max(early, late) - depth - row_words)
  var at = 0
  while at < end {
    (a, b) = (@row_from(early + at, first % word_size), @row_from(late + at, second % word_size))
    unequal = masks.bitmask_x16(k => k < row_words and a[k % row_words] != b[k % row_words])
    if unequal != 0 {
      at += unequal.trailing_zeros()
      break
    }

    at += row_words
  }

  if depth == 2 { at / 2 } else { at / depth }
}

// Returns a row of `words`, with each moved on by `shift` beats in its own plane.
inline fn Performance.row_from(self, at: Int, shift: Shift) -> Row {
  (low, high) = (@words[at..at + row_words], @words[at + @depth..at + @depth + row_words])
  var row: Row = [0; row_words]
  for k in 0..row_words { row[k] = straddle(low[k], high[k], shift) }
  row
}

// The same as `match_ahead`, going back from just before the two positions.
pub inline fn Performance.match_behind(self, first: Size, second: Size, limit: Size) -> Size {
  require limit <= first, limit <= second

  var length: Size = 0
  while length < limit {
    count = min(word_size, limit - length)
    differences =
      @differences(first - length - count, second - length - count) <<% (word_size - count)
    if differences != 0 { return length + differences.leading_zeros() }
    length += count
  }

  limit
}

// Bit k says whether the beats that come k after the two positions differ.
pub inline fn Performance.differences(self, first: Size, second: Size) -> u64 {
  // Three or four drums are the usual kit, and a constant depth unrolls the loop over planes.
  if @depth == 2 {
    @differences_in(2, first, second)
  } else {
    @differences_in(@depth, first, second)
  }
}

inline fn Performance.differences_in(self, depth: Depth, first: Size, second: Size) -> u64 {
  early = @words[first / word_size * depth..][..2 * depth]
  late = @words[second / word_size * depth..][..2 * depth]
  var differences: u64 = 0
  for plane in 0..depth {
    differences |= straddle(early[plane], early[depth + plane], first % word_size)
      ^ straddle(late[plane], late[depth + plane], second % word_size)
  }

  differences
}

pub type Shift = Int where 0 <= it < word_size

// Returns the 64 bits that start `shift` bits into the first of two neighbouring words.
pub inline fn straddle(low: u64, high: u64, shift: Shift) -> u64 {
  (low >> shift) | (high <<% 1 <<% (63 - shift))
}

pub inline fn low_bits(count: Size) -> u64 {
  if count >= word_size { u64.max_value() } else { (u64(1) << count) - 1 }
}
