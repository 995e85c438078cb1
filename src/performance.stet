// One player's beats, packed so that 64 of them can be compared at once. Positions count from 0.
//
// The drums are numbered in the order that they're first played, and a *plane* holds one bit of
// each beat's number. Three drums need two planes, so a million beats take 250 KB.
part proofs/performance

import masks
import ./bits {
  Row, Shift, bit, low_bits, lowest_bit, row_size, row_words, straddle, straddle_rows, word_bit,
  word_size, xor_rows, zeros_below,
}
import ./repeats { echoes, is_rest, is_silent, max_beats, repeats, rest_beat }

// Word i of plane p is words[i * depth + p]. The bits after the last beat are zeros, and there are
// enough of them to read a whole word from any position up to the end.
pub type Performance {
  pub readonly size: Size = 0,
  pub readonly depth: Depth = 0,
  pub readonly drums: List<u8> = [],
  words: List<u64> = [],

  // The beats as they were given, which all the claims are about. They take no memory.
  pub readonly played: ProofOnly<List<u8>> = proof_only([]),
}
  claim @played.size == @size
  claim is_numbering(@drums, @depth) and is_played_on(@drums, @played)
  claim packs(@words, @depth, @drums, @played)

// The number of planes.
pub type Depth = Int where 0 <= it <= max_depth
pub const max_depth = 8

// Most players use three or four drums, which take two planes. So the busiest code has a fast path
// for that depth, which gives the same answers. Often it's the same inline function, called with
// this constant, which unrolls the loop over planes.
pub const usual_depth = 2

// A word for each plane.
type Planes = [u64; max_depth]

pub fn Performance.new() -> Performance {
  claim result.played == [] and result.drums == []

  Performance {}
}

pub fn Performance.of(beats: [u8]) -> Performance {
  claim result.played == beats

  var packed = Performance.new()
  packed.extend(beats)
  packed
}

// Makes room for this many beats in all, on the drums so far.
pub fn Performance.reserve(edit self, size: Size) {
  claim @played == old @played and @drums == old @drums

  @words.reserve_exact(max(padded_words(size) * @depth - @words.size, 0))
}

pub simd fn Performance.extend(edit self, beats: [u8]) {
  claim @played == old @played + beats

  var at: Size = 0
  while at < beats.size { at += @add_some(beats[at..]) }
}

// Adds the first of these bytes as a beat. It goes on for up to 64, but stops before any that isn't
// one of the drums so far. Returns how many it added.
pub inline fn Performance.add_some(edit self, bytes: [u8]) -> Size {
  require not bytes.is_empty()
  claim 1 <= result <= bytes.size and @played == old @played + bytes[..result]
  claim every k in 0..result { @drums.has(bytes[k]) }
  claim every drum in @drums { drum == bytes[0] or (old @drums).has(drum) }

  loop {
    count = @add_familiar(bytes)
    if count > 0 { return count }
    @add_drum(bytes[0])
  }
}

// Gives a number to a drum that hasn't been played yet.
fn Performance.add_drum(edit self, drum: u8) {
  require not @drums.has(drum)
  claim @played == old @played and @drums == old @drums + [drum]

  @drums.push(drum)
  if @drums.size <= 1 << @depth { return }
  deeper = with_another_plane(@words, @depth, padded_words(@size))
  proof new_plane_is_empty(@words, deeper, @depth, old @drums, @played, drum)
  @words = deeper
  @depth += 1
}

// Copies the first `count` words of each plane, and adds a plane of zeros.
fn with_another_plane(words: [u64], depth: Depth, count: Size) -> List<u64> {
  claim is_deepened(words, result, depth, count, 0)

  var deeper = List.filled(count * (depth + 1), u64(0))
  for index in 0..count {
    for plane in 0..depth {
      invariant is_deepened(words, deeper, depth, index, plane)

      put_word(edit deeper, depth + 1, plane, index, word_in(words, depth, plane, index))
    }
  }

  deeper
}

fn padded_words(size: Size) -> Size { size / word_size + 2 }

inline fn Performance.add_familiar(edit self, bytes: [u8]) -> Size {
  claim result <= bytes.size and @played == old @played + bytes[..result] and @drums == old @drums
  claim every k in 0..result { @drums.has(bytes[k]) }

  block = first_block(bytes)

  if @depth == usual_depth {
    (familiar, planes) = sort_usual_depth(block, @drums)

    // Here the caller doesn't have to wait for the comparisons to know where it's got to.
    if ~familiar == 0 and bytes.size >= word_size {
      proof familiar_beats_are_spelled(
        familiar, planes, usual_depth, @drums, block, bytes, word_size,
      )
      @add_word(usual_depth, word_size, planes, proof_only(bytes[..word_size]))
      return word_size
    }

    count = min(lowest_bit(~familiar), bytes.size)
    proof familiar_beats_are_spelled(familiar, planes, usual_depth, @drums, block, bytes, count)
    @add_word(usual_depth, count, planes, proof_only(bytes[..count]))
    return count
  }

  (familiar, planes) = sort_any_depth(block, @drums, @depth)
  count = min(lowest_bit(~familiar), bytes.size)
  proof familiar_beats_are_spelled(familiar, planes, @depth, @drums, block, bytes, count)
  @add_word(@depth, count, planes, proof_only(bytes[..count]))
  count
}

// Each of these returns a bit for each byte that's one of the drums, and those drums' numbers.
inline fn sort_usual_depth(block: Block, drums: [u8]) -> (u64, Planes) {
  proved require is_numbering(drums, usual_depth)
  claim is_sorted_out(result.0, result.1, usual_depth, drums, drums.size, block)

  (zero, one, two) = (hits(block, drums[0]), hits(block, drums[1]), hits(block, drums[2]))
  three = if drums.size > 3 { hits(block, drums[3]) } else { 0 }
  (low, high) = (one | three, two | three)
  (zero | low | high, two_planes(low, high))
}

inline fn sort_any_depth(block: Block, drums: [u8], depth: Depth) -> (u64, Planes) {
  proved require is_numbering(drums, depth)
  claim is_sorted_out(result.0, result.1, depth, drums, drums.size, block)

  var familiar: u64 = 0, planes: Planes = [0; max_depth]
  for number, drum in drums {
    invariant is_sorted_out(familiar, planes, depth, drums, number, block)

    found = hits(block, drum)
    prove every k in 0..word_size { bit(found, k) == (number_of(drums, block[k]) == number) }
    familiar |= found
    spec before = planes
    for plane in 0..depth {
      invariant every p in 0..max_depth {
        planes[p] == if p < plane { before[p] | (found & spread_bit(number, p)) } else { before[p] }
      }

      planes[plane] |= found & spread_bit(number, plane)
    }
  }

  (familiar, planes)
}

inline fn two_planes(low: u64, high: u64) -> Planes { [low, high, 0, 0, 0, 0, 0, 0] }

type Block = [u8; word_size]

inline fn hits(block: Block, drum: u8) -> u64 {
  claim every k in 0..word_size { bit(result, k) == (block[k] == drum) }

  masks.bitmask_x64(k => block[k] == drum)
}

inline fn first_block(bytes: [u8]) -> Block {
  claim every k in 0..min(bytes.size, word_size) { result[k] == bytes[k] }

  if bytes.size < word_size { return padded_block(bytes) }
  var block: Block = [0; word_size]
  for k in 0..word_size { block[k] = bytes[k] }
  block
}

fn padded_block(bytes: [u8]) -> Block {
  var block: Block = [0; word_size]
  block[..bytes.size].copy_from(bytes)
  block
}

// Adds up to 64 beats, given a word for each plane that starts with their bits.
inline fn Performance.add_word(
  edit self,
  depth: Depth,
  count: Size,
  planes: Planes,
  more: ProofOnly<List<u8>>,
) {
  require depth == @depth, count <= word_size
  proved require count == more.size, spells(planes, depth, @drums, more)
  claim @played == old @played + more and @drums == old @drums

  if @size % word_size + count >= word_size {
    for _ in 0..depth {
      spec before = @words
      @words.push(0)
      proof zeros_change_nothing(before, @words, depth, @drums, @played)
    }
  }

  @merge(depth, count, planes, more)
}

// The same, when there's room for them already.
inline fn Performance.merge(
  edit self,
  depth: Depth,
  count: Size,
  planes: Planes,
  more: ProofOnly<List<u8>>,
) {
  require depth == @depth, count <= word_size
  proved require count == more.size, spells(planes, depth, @drums, more)
  claim @played == old @played + more and @drums == old @drums and @depth == depth

  (index, shift) = (@size / word_size, @size % word_size)
  for plane in 0..depth {
    invariant is_merged(old @words, @words, depth, plane, @size, count, planes)

    word = planes[plane] & low_bits(count)
    low = word_in(@words, depth, plane, index) | (word <<% shift)
    put_word(edit @words, depth, plane, index, low)
    put_word(edit @words, depth, plane, index + 1, word >> 1 >> (63 - shift))
  }

  proof merging_adds_beats(old @words, @words, depth, @drums, @played, planes, more)
  @size += count
  @played = proof_only(@played + more)
}

// Carries on with another performance's beats.
pub simd fn Performance.append(edit self, later: Performance) {
  claim @played == old @played + later.played
  claim every drum in @drums { (old @drums).has(drum) or later.drums.has(drum) }

  for drum in later.drums {
    if not @drums.has(drum) { @add_drum(drum) }
  }

  numbers = numbers_in(@drums, later.drums)
  spec before = @words
  @words.grow_to(padded_words(@size + later.size) * @depth, 0)
  proof zeros_change_nothing(before, @words, @depth, @drums, @played)
  if @depth == usual_depth and later.depth == usual_depth {
    @add_renumbered(usual_depth, true, later, numbers)
  } else {
    @add_renumbered(@depth, false, later, numbers)
  }
}

// For each of another performance's numbers, the one that the same drum has here.
type Numbers = [u8; 1 << max_depth]

fn numbers_in(drums: [u8], others: [u8]) -> Numbers {
  claim renumbers(result, drums, others)

  var numbers: Numbers = [0; 1 << max_depth]
  for number, drum in others {
    numbers[number] = u8(drums.find(drum) else panic("it was just added"))
  }

  numbers
}

inline fn Performance.add_renumbered(
  edit self,
  depth: Depth,
  have_usual_depth: Bool,
  later: Performance,
  numbers: Numbers,
) {
  require depth == @depth
  proved require renumbers(numbers, @drums, later.drums)
  proved require if have_usual_depth { depth == usual_depth and later.depth == usual_depth }
  claim @played == old @played + later.played and @drums == old @drums

  for index in 0..later.size.ceil_div(word_size) {
    invariant @played == old @played + later.played[..min(index * word_size, later.size)]

    count = min(later.size - index * word_size, word_size)
    planes = if have_usual_depth {
      proof two_planes_are_renumbered_by_flips(numbers, @drums, later.drums)
      later.renumbered_by_flips(index, numbers)
    } else {
      later.renumbered(index, numbers, depth)
    }

    spec more = later.played[index * word_size..index * word_size + count]
    proof renumbered_beats_are_spelled(later, index, numbers, planes, depth, @drums, more)
    @merge(depth, count, planes, proof_only(more))
  }
}

// Returns a word of the beats, as it would be if their drums had these numbers.
inline fn Performance.renumbered(self, index: Size, numbers: Numbers, depth: Depth) -> Planes {
  claim @is_renumbered(index, numbers, result, depth, @drums.size)

  var planes: Planes = [0; max_depth]
  for number in 0..@drums.size {
    invariant @is_renumbered(index, numbers, planes, depth, number)

    found = @played_in(index, number)
    for plane in 0..depth { planes[plane] |= found & spread_bit(numbers[number], plane) }
  }

  planes
}

// Renumbering two bits always comes to flipping some bits for each that's set.
inline fn Performance.renumbered_by_flips(self, index: Size, numbers: Numbers) -> Planes {
  proved require @depth == usual_depth, is_made_of_flips(numbers, @drums.size)
  claim @is_renumbered(index, numbers, result, usual_depth, @drums.size)

  (low, high) = (@word(usual_depth, 0, index), @word(usual_depth, 1, index))
  two_planes(flipped(numbers, 0, low, high), flipped(numbers, 1, low, high))
}

inline fn flipped(numbers: Numbers, plane: Depth, low: u64, high: u64) -> u64 {
  claim every k in 0..word_size {
    bit(result, k) == flipped_bit(numbers, plane, bit(low, k), bit(high, k))
  }

  base = spread_bit(numbers[0], plane)
  base
    ^ ((base ^ spread_bit(numbers[1], plane)) & low)
    ^ ((base ^ spread_bit(numbers[2], plane)) & high)
}

// Returns a bit for each beat of a word that's on the drum with this number.
inline fn Performance.played_in(self, index: Size, number: Size) -> u64 {
  proved require number < @drums.size
  claim every k in 0..min(@size - index * word_size, word_size) {
    bit(result, k) == (@number_at(index * word_size + k) == number)
  }

  var found = low_bits(word_size)
  for plane in 0..@depth {
    invariant every k in 0..min(@size - index * word_size, word_size) {
      bit(found, k) == have_same_bits(@number_at(index * word_size + k), number, plane)
    }

    found &= ~@word(@depth, plane, index) ^ spread_bit(number, plane)
  }

  prove every k in 0..min(@size - index * word_size, word_size) {
    bit(found, k) == (@number_at(index * word_size + k) == number)
  } by {
    same_bits_make_same_number(@number_at(index * word_size + k), number, @depth)
  }

  found
}

// Returns a word whose bits are all a number's bit for this plane.
inline fn spread_bit(number: Size, plane: Depth) -> u64 {
  claim every k in 0..word_size { bit(result, k) == number_bit(number, plane) }

  0 -% u64((number >> plane) & 1)
}

// Returns the drums that are played from start up to end.
pub fn Performance.beats(self, start: Size, end: Size) -> List<u8> {
  require start <= end <= @size
  claim result == @played[start..end]

  List.filled_by(end - start, i => @beat(start + i))
}

pub fn Performance.beat(self, at: Size) -> u8 {
  require at < @size
  claim result == @played[at]

  var number = 0
  for plane in 0..@depth {
    invariant 0 <= number < 1 << plane and have_same_bits(number, @number_at(at), plane)

    word = @word(@depth, plane, at / word_size)
    is_set = (word >> (at % word_size)) & 1 == 1
    prove is_set == bit(word, at % word_size)
    proof next_bit_is_added(number, plane, is_set)
    number += Int(is_set) << plane
  }

  proof same_bits_make_same_number(number, @number_at(at), @depth)
  @drums[number]
}

// Returns how many beats in a row are rests from a position on, up to `limit`.
pub inline fn Performance.rests_from(self, start: Size, limit: Size) -> Size {
  claim result <= limit and is_silent(@played, start, start + result)
  claim result == limit or not is_rest(@played, start + result)

  room = min(limit, @size - start)
  if room <= 0 or @beat(start) != rest_beat { return 0 }
  1 + @match_ahead(start, start + 1, room - 1)
}

// Returns a bit for each beat of a word that's a rest.
pub fn Performance.rests_in(self, index: Size) -> u64 {
  claim every k in 0..min(@size - index * word_size, word_size) {
    bit(result, k) == is_rest(@played, index * word_size + k)
  }

  number = @drums.find(rest_beat) else return 0
  @played_in(index, number)
}

// The depth is a parameter so that it can be a constant.
inline fn Performance.word(self, depth: Depth, plane: Size, index: Size) -> u64 {
  proved require depth == @depth, plane < depth
  claim every k in 0..word_size { bit(result, k) == @plane_bit(plane, index * word_size + k) }

  word_in(@words, depth, plane, index)
}

inline fn word_in(words: [u64], depth: Size, plane: Size, index: Size) -> u64 {
  claim result == word_of(words, depth, plane, index)

  words[index * depth + plane]
}

inline fn put_word(edit words: [u64], depth: Size, plane: Size, index: Size, word: u64) {
  proved require plane < depth
  claim every p in 0..depth {
    every i: Size {
      word_of(words, depth, p, i)
        == if p == plane and i == index { word } else { word_of(old words, depth, p, i) }
    }
  }

  words[index * depth + plane] = word
}

// Returns a row of one plane's words, from word `index` on. Any after the end are zeros.
pub inline fn Performance.plane_row(self, plane: Depth, index: Size) -> Row {
  proved require plane < @depth
  claim every p in 0..row_size {
    word_bit(result, p) == @plane_bit(plane, index * word_size + p)
  }

  var row: Row = [0; row_words]
  if @depth == usual_depth and 2 * (index + row_words) < @words.size {
    // The two planes' words alternate, so this is two loads and a shuffle.
    pairs = @words[2 * index + plane..][..2 * row_words]
    for k in 0..row_words { row[k] = pairs[2 * k] }
    prove every k in 0..row_words { row[k] == word_of(@words, @depth, plane, index + k) }
  } else {
    for k in 0..row_words {
      invariant every p in 0..k * word_size {
        word_bit(row, p) == @plane_bit(plane, index * word_size + p)
      }

      row[k] = if index + k < padded_words(@size) { @word(@depth, plane, index + k) } else { 0 }
    }
  }

  row
}

// Returns a row that stands in for all the planes. Each bit depends on its own beat and the next.
// A single plane would do worse, since two drums can't avoid stutters as three can.
pub inline fn Performance.blend_row(self, index: Size) -> Row {
  claim every p in 0..row_size {
    word_bit(result, p) == @blend_bit(@depth, index * word_size + p)
  }

  var blend: Row = [0; row_words]
  for plane in 0..@depth {
    var row = @plane_row(plane, index)
    if plane % 2 == 1 { row = straddle_rows(row, @plane_row(plane, index + 1), 1) }

    blend = xor_rows(blend, row)
  }

  blend
}

// Returns how many beats in a row are the same from the two positions on, up to `limit`.
pub inline fn Performance.match_ahead(self, first: Size, second: Size, limit: Size) -> Size {
  spec distance = second - first
  spec room = @size - max(first, second)
  claim result <= limit and repeats(@played, first, first + min(result, room), distance)
  claim result == limit or not echoes(@played, first + result, distance)

  if @depth == 0 { return limit }

  var length: Size = 0
  while length < limit {
    differences = @differences(first + length, second + length)
    if differences != 0 { return min(length + lowest_bit(differences), limit) }
    length += word_size
    length += word_size * @equal_words(first + length, second + length, limit - length)
  }

  limit
}

// Returns a number of words that are the same from the two positions on. It takes a row at a time,
// so it may stop short at the end of the performance, or go past `wanted` beats.
inline fn Performance.equal_words(self, first: Size, second: Size, wanted: Int) -> Size {
  proved require @depth > 0
  claim repeats(
    @played,
    first,
    min(first + word_size * result, first + @size - max(first, second)),
    second - first,
  )

  depth = @depth
  (early, late) = (first / word_size * depth, second / word_size * depth)
  end = min(wanted / word_size * depth, @words.size - max(early, late) - depth - row_words)
  var at = 0
  while at < end {
    invariant at >= 0 and are_equal_words(@words, depth, first, second, at)

    (a, b) = (@row_from(first, at), @row_from(second, at))
    unequal = masks.bitmask_x16(k => k < row_words and a[k % row_words] != b[k % row_words])
    same = min(unequal.trailing_zeros(), row_words)
    prove every k in 0..same { a[k] == b[k] }
    prove every i in at..at + same {
      moved_word(@words, depth, first, i) == moved_word(@words, depth, second, i)
    } by {
      prove a[i - at] == b[i - at]
    }

    if unequal != 0 {
      at += same
      break
    }

    at += row_words
  }

  // Dividing by a constant is only a shift.
  count = if depth == usual_depth { at / usual_depth } else { at / depth }
  proof equal_words_repeat(self, first, second, at, count)
  count
}

// Returns a row of `words`, from `at` words after a position's own. Each is moved on in its own
// plane, to start where the position does.
inline fn Performance.row_from(self, position: Size, at: Int) -> Row {
  claim every k in 0..row_words { result[k] == moved_word(@words, @depth, position, at + k) }

  start = position / word_size * @depth + at
  (low, high) =
    (@words[start..start + row_words], @words[start + @depth..start + @depth + row_words])
  var row: Row = [0; row_words]
  for k in 0..row_words { row[k] = straddle(low[k], high[k], position % word_size) }
  row
}

// The same as `match_ahead`, going back from just before the two positions.
pub inline fn Performance.match_behind(self, first: Size, second: Size, limit: Size) -> Size {
  spec distance = second - first
  require limit <= first, limit <= second
  spec is_inside = max(first, second) <= @size
  claim result <= limit
  claim if is_inside { repeats(@played, first - result, first, distance) }
  claim result == limit or not echoes(@played, first - result - 1, distance)

  var length: Size = 0
  while length < limit {
    invariant if is_inside { repeats(@played, first - length, first, distance) }

    count = min(word_size, limit - length)
    differences = @differences(first - length - count, second - length - count)
    matched = zeros_below(differences, count)
    if matched < count { return length + matched }
    length += count
  }

  limit
}

// Bit k says whether the beats that come k after the two positions differ.
pub inline fn Performance.differences(self, first: Size, second: Size) -> u64 {
  claim every at in first..first + min(@size - max(first, second), word_size) {
    echoes(@played, at, second - first) == not bit(result, at - first)
  }

  differences = if @depth == usual_depth {
    @differences_in(usual_depth, first, second)
  } else {
    @differences_in(@depth, first, second)
  }

  prove every at in first..first + min(@size - max(first, second), word_size) {
    echoes(@played, at, second - first) == not bit(differences, at - first)
  } by {
    planes_tell_beats_apart(self, at, second - first)
  }

  differences
}

inline fn Performance.differences_in(self, depth: Depth, first: Size, second: Size) -> u64 {
  proved require depth == @depth
  claim every k in 0..word_size {
    bit(result, k) == not @planes_agree(depth, first + k, second - first)
  }

  early = @words[first / word_size * depth..][..2 * depth]
  late = @words[second / word_size * depth..][..2 * depth]
  var differences: u64 = 0
  for plane in 0..depth {
    a = straddle(early[plane], early[depth + plane], first % word_size)
    b = straddle(late[plane], late[depth + plane], second % word_size)
    prove a == moved_word(@words, depth, first, plane)
      and b == moved_word(@words, depth, second, plane)
    proof moved_word_has_beats(self, first, 0, plane)
    proof moved_word_has_beats(self, second, 0, plane)
    differences |= a ^ b
  }

  differences
}
