// Compares a few thousand beats with themselves at one distance, 512 beats at a time. That's the
// quickest way to look for phrases of a given length, so long as there are few lengths to try.
//
// A beat *matches* if it's played again that distance later, so a stutter of length L starts
// wherever L beats in a row match, unless they're all rests.
part proofs/excerpt, proofs/suspects

import masks
import ./bits {
  Row, Shift, bit, byte_bit, load_row, low_bits, lowest_bit, or_rows, row_size, row_words,
  store_row, straddle, straddle_rows, word_bit, word_size, xor_rows,
}
import ./performance { Performance, Depth, max_depth, usual_depth }
import ./repeats { echoes, is_played_twice, is_rest, is_silent, repeats, rest_beat }

const max_rows = 16
pub const excerpt_size = max_rows * row_size

// Comparisons run on for a row after the excerpt, and read into the row after that.
const padded_rows = max_rows + 2
pub type Length = Int where 1 <= it <= row_size / 2

// A *track* is a plane in bytes, once for each shift from 0 to 7 bits. So a row that starts on any
// beat is a single load.
const shift_bytes = padded_rows * row_size / 8
const track_bytes = 8 * shift_bytes

type Rows = Int where 0 <= it <= max_rows

type Marks = [u64; padded_rows * row_words]

pub type Excerpt {
  pub readonly origin: Size = 0,
  pub readonly size: Size where it <= excerpt_size = 0,
  remaining: Size = 0,  // the beats from the origin to the end of the performance
  rows: Rows = 0,
  depth: Depth = 0,
  tracks: List<u8>,      // the blend of all the planes, and then each of them
  marks: Marks,          // a bit for each beat, from the last `mark_stutters`
  rests: Marks? = none,  // a bit for each rest, if the performance has any
  pub readonly source: ProofOnly<Performance>,
} where tracks.size >= (1 + depth) * track_bytes
  claim @origin + @remaining == @source.size and @depth == @source.depth
  claim @size == min(@remaining, excerpt_size) and @rows == @size.ceil_div(row_size)
  claim has_tracks(@tracks, 1 + @depth, @source, @origin, min(@remaining, (@rows + 2) * row_size))
  claim are_rests(@rests, @source.played, @origin, min(@remaining, (@rows + 1) * row_size))

// Makes room for performances with up to this many planes.
pub fn Excerpt.new(depth: Depth = max_depth) -> Excerpt {
  Excerpt {
    tracks: List.filled((1 + depth) * track_bytes, u8(0)),
    marks: [0; padded_rows * row_words],
    source: proof_only(Performance.new()),
  }
}

// Takes the beats from `origin` on, or as many of them as fit.
pub simd fn Excerpt.load(edit self, beats: Performance, origin: Size) {
  require origin % word_size == 0, origin <= beats.size
  require @tracks.size >= (1 + beats.depth) * track_bytes
  claim @source.played == beats.played and @origin == origin

  @source = proof_only(beats)
  @origin = origin
  @remaining = beats.size - origin
  @size = min(@remaining, excerpt_size)
  @rows = @size.ceil_div(row_size)
  @depth = beats.depth

  rows = min(@remaining.ceil_div(row_size), @rows + 2)
  spec end = min(@remaining, (@rows + 2) * row_size)
  add_track(edit @tracks, beats, 0, origin, rows, proof_only(end))
  for plane in 0..@depth {
    add_track(edit @tracks, beats, 1 + plane, origin, rows, proof_only(end))
  }

  @rests = none
  if beats.drums.has(rest_beat) {
    @rests = mark_rests(beats, origin, min(@remaining, (@rows + 1) * row_size))
  }
}

// Returns a bit for each rest among `count` beats from the origin on.
fn mark_rests(beats: Performance, origin: Size, count: Size) -> Marks {
  proved require origin % word_size == 0, origin + count <= beats.size
  claim are_rests(result, beats.played, origin, count)

  var rests: Marks = [0; padded_rows * row_words]
  for index in 0..count.ceil_div(word_size) {
    rests[index] = beats.rests_in(origin / word_size + index)
  }

  rests
}

inline fn add_track(
  edit tracks: [u8],
  beats: Performance,
  number: Size,
  origin: Size,
  rows: Size,
  end: ProofOnly<Int>,
) {
  proved require number <= beats.depth, origin % word_size == 0, end <= rows * row_size
  proved require number == 0 or has_tracks(tracks, number, beats, origin, end)
  claim has_tracks(tracks, number + 1, beats, origin, end)

  fill_track(edit tracks.chunk(number, track_bytes), beats, number, origin, rows)
}

inline fn fill_track(edit track: [u8], beats: Performance, number: Size, origin: Size, rows: Size) {
  require track.size == track_bytes, rows <= padded_rows
  proved require number <= beats.depth, origin % word_size == 0
  claim is_track(track, beats, number, origin, rows * row_size)

  first = origin / word_size
  var next = track_row(beats, number, first)
  for row in 0..rows {
    invariant is_row(next, beats, number, origin + row * row_size)

    low = next
    next = track_row(beats, number, first + (row + 1) * row_words)
    high = following_words(low, next)
    for shift in 0..8 {
      invariant every done in 0..shift {
        every p in row * row_size..(row + 1) * row_size {
          shifted_bit(track, done, p) == track_bit(beats, number, origin + done + p)
        }
      }

      shifted = straddle_rows(low, high, shift)
      store_shifted(edit track, shift, row, shifted)
    }
  }
}

inline fn track_row(beats: Performance, number: Size, index: Size) -> Row {
  proved require number <= beats.depth
  claim is_row(result, beats, number, index * word_size)

  if number == 0 { beats.blend_row(index) } else { beats.plane_row(number - 1, index) }
}

// Returns the word that follows each of a row's.
inline fn following_words(row: Row, next: Row) -> Row {
  claim every p in 0..row_size {
    word_bit(result, p)
      == if p + word_size < row_size {
        word_bit(row, p + word_size)
      } else {
        word_bit(next, p + word_size - row_size)
      }
  }

  var words: Row = [0; row_words]
  for k in 0..row_words {
    words[k] = if k + 1 < row_words { row[(k + 1) % row_words] } else { next[0] }
  }

  words
}

inline fn store_shifted(edit track: [u8], shift: Size, row: Size, words: Row) {
  proved require track.size == track_bytes, shift < 8, row < padded_rows
  claim every each in 0..8 {
    every p in 0..8 * shift_bytes {
      shifted_bit(track, each, p)
        == if each == shift and row * row_size <= p < (row + 1) * row_size {
          word_bit(words, p - row * row_size)
        } else {
          shifted_bit(old track, each, p)
        }
    }
  }

  store_row(edit track, shift * shift_bytes + row * (row_size / 8), words)
}

// Returns a bit for each beat of a row, once that's been moved on by `offset` beats.
inline fn Excerpt.read_row(self, number: Size, row: Rows, offset: Size) -> Row {
  spec start = row * row_size + offset
  require offset <= row_size
  proved require number <= @depth
  claim every p in 0..min(row_size, min(@remaining, (@rows + 2) * row_size) - start) {
    word_bit(result, p) == track_bit(@source, number, @origin + start + p)
  }

  track = @tracks.chunk(number, track_bytes)
  words = load_row(track, offset % 8 * shift_bytes + offset / 8 + row * (row_size / 8))

  prove every p in 0..row_size {
    word_bit(words, p) == shifted_bit(track, offset % 8, start - offset % 8 + p)
  }

  words
}

// Returns a bit for each beat that doesn't match, in a row that's been moved on by `offset`.
inline fn Excerpt.mismatches(self, depth: Depth, row: Rows, offset: Size, length: Length) -> Row {
  spec start = row * row_size + offset
  spec count = min(row_size, @remaining - length - start)
  require offset + length <= row_size
  proved require depth == @depth, row <= @rows
  claim every p in 0..count {
    word_bit(result, p) == not echoes(@source.played, @origin + start + p, length)
  }

  var differences: Row = [0; row_words]
  for plane in 0..depth {
    invariant every p in 0..count {
      word_bit(differences, p) == not @source.planes_agree(plane, @origin + start + p, length)
    }

    early = @read_row(1 + plane, row, offset)
    late = @read_row(1 + plane, row, offset + length)

    differences = or_rows(differences, xor_rows(early, late))
  }

  prove every p in 0..count {
    word_bit(differences, p) == not echoes(@source.played, @origin + start + p, length)
  } by {
    performance.planes_tell_beats_apart(@source, @origin + start + p, length)
  }

  differences
}

// Words that are cut into fields, whose width is a power of two. `low` and `high` have the lowest
// and the highest bit of each field.
data Fields { width: Size, low: u64, high: u64 }

inline fn Fields.widest_within(limit: Length) -> Fields {
  claim result.is_right() and result.width <= limit
  claim limit < 2 * result.width or result.width == word_size

  order = min(limit.bit_width() - 1, 6)
  Fields {
    width: 1 << order,
    low: field_ones[order],
    high: field_ones[order] << ((1 << order) - 1),
  }
}

const field_ones: List<u64> = List.filled_by(7, order => u64.max_value() / low_bits(1 << order))

// The result has one of the `high` bits set exactly if some field of the word is zero.
inline fn Fields.find_zero(self, word: u64) -> u64 { (word -% @low) & ~word }

// Adds what `find_zero` says of each word of a row to what's been found.
inline fn Fields.find_zeros(self, found: Row, words: Row) -> Row {
  claim if @has_found(found) or @has_zero(words) { @has_found(result) }

  var more = found
  for k in 0..row_words { more[k] = found[k] | @find_zero(words[k]) }
  prove every k in 0..row_words {
    (more[k] & @high != 0) == (found[k] & @high != 0 or @find_zero(words[k]) & @high != 0)
  }

  more
}

// Whether `find_zero` found any, in a row of its results.
inline fn Fields.any_zero(self, found: Row) -> Bool {
  claim if @has_found(found) { result }

  masks.bitmask_x16(k => k < row_words and found[k % row_words] & @high != 0) != 0
}

// `has_echo` is the cheaper test, but for shorter phrases its fields have 4 bits or fewer. An
// excerpt has thousands of those, so one would usually match by chance. This only affects the
// speed.
const min_echo_length = 16

// Returns the next length below `limit` for which a stutter may start in the excerpt, or on the
// beat after it. It never passes over one that does, and seldom stops at one that doesn't.
pub simd fn Excerpt.next_suspect(self, first: Length, limit: Length) -> Length? {
  claim if result is some(length) { first <= length < limit }
  claim every length in first..(result else limit) { @is_clear_of(length) }

  // These stay in registers. Any rows after the excerpt's own can only raise a false alarm.
  var blend = [[u64(0); row_words]; max_rows + 1]
  for row in 0..max_rows + 1 { blend[row] = @read_row(0, row, 0) }

  for length in first..min(limit, @remaining / 2 + 1) {
    if length >= min_echo_length and not @has_echo(blend, length) { continue }

    if @depth == usual_depth {
      if @has_matching_ends(usual_depth, length) { return length }
    } else if @has_matching_ends(@depth, length) {
      return length
    }
  }

  none
}

// A stutter's matches cover a whole field of half its length, wherever they start.
inline fn Excerpt.has_echo(self, blend: [Row; max_rows + 1], length: Length) -> Bool {
  require length >= 2
  proved require every row in 0..max_rows + 1 { @is_blend(blend[row], row, 0) }
  claim result or @is_clear_of(length)

  fields = Fields.widest_within(length / 2)
  var found: Row = [0; row_words]
  for row in 0..max_rows + 1 {
    invariant fields.has_found(found) or @is_clear_before(length, row * row_size - fields.width + 1)

    late = @read_row(0, row, length)
    differences = xor_rows(blend[row], late)
    proof a_stutter_clears_a_field(self, fields, row, length, blend[row], late, differences)
    found = fields.find_zeros(found, differences)
  }

  fields.any_zero(found)
}

// If a stutter starts partway into a field, then that field matches from there on, and so does the
// start of the field that's a phrase later, and all that's between them. Of what's between,
// this tests only one field's width, which is all of it for lengths up to 128.
inline fn Excerpt.has_matching_ends(self, depth: Depth, length: Length) -> Bool {
  proved require depth == @depth
  claim result or @is_clear_of(length)

  fields = Fields.widest_within(length)
  between = fields.first_bits(length - fields.width)
  var found: Row = [0; row_words]
  for row in 0..@rows {
    invariant row == 0 or fields.has_found(found) or @is_clear_before(length, row * row_size + 1)

    head = @mismatches(depth, row, 0, length)
    middle = @mismatches(depth, row, fields.width, length)
    tail = @mismatches(depth, row, length, length)
    var flaws: Row = [0; row_words]
    for k in 0..row_words {
      flaws[k] = fields.flaws(head[k], middle[k], tail[k], between)
    }

    proof a_stutter_leaves_a_flawless_field(self, fields, row, length, head, middle, tail, flaws)
    found = fields.find_zeros(found, flaws)
  }

  fields.any_zero(found)
}

// Returns a word with the first `count` bits of each field.
inline fn Fields.first_bits(self, count: Size) -> u64 { @low *% low_bits(count) }

// A field of the result is zero if a stutter could start in it.
inline fn Fields.flaws(self, head: u64, middle: u64, tail: u64, between: u64) -> u64 {
  (head & @from_first_bit(tail)) | (middle & between)
}

// Negating each field sets all of its bits from the first that's set on up.
inline fn Fields.from_first_bit(self, word: u64) -> u64 {
  word | ((@high -% (word & ~@high)) ^ @high)
}

// Marks the start of each stutter of this length, in the excerpt and on the beat after it.
pub simd fn Excerpt.mark_stutters(edit self, length: Length) {
  require 2 * length <= @remaining
  claim @is_marked_for(length)
  claim @source.played == old @source.played and @origin == old @origin and @size == old @size

  spec played = @source.played
  for row in 0..@rows + 1 {
    invariant every p in 0..min(row * row_size, @remaining - length) {
      word_bit(@marks, p) == echoes(played, @origin + p, length)
    }

    differences = @mismatches(@depth, row, 0, length)
    put_opposite(edit @marks, row, differences)
  }

  // Near the end of the performance, there's no later beat to match.
  clear_from(edit @marks, @remaining - length, @rows + 1)

  keep_runs(edit @marks, @rows, length)
  if @rests is some(rests) { clear_silences(edit @marks, rests, @rows, length) }

  prove every p in 0..@size + 1 {
    word_bit(@marks, p) == is_played_twice(played, @origin + p, length)
  } by {
    repeats.a_phrase_of_echoes_fits(played, @origin + p, length)
  }
}

inline fn put_opposite(edit marks: Marks, row: Rows, words: Row) {
  claim every p in 0..(row + 1) * row_size {
    word_bit(marks, p)
      == if p < row * row_size {
        word_bit(old marks, p)
      } else {
        not word_bit(words, p - row * row_size)
      }
  }

  for k in 0..row_words { marks[row * row_words + k] = ~words[k] }
}

// Clears the marks from a position to the end of these rows.
inline fn clear_from(edit marks: Marks, position: Size, rows: Size) {
  claim every p in 0..rows * row_size {
    word_bit(marks, p) == (p < position and word_bit(old marks, p))
  }

  end = rows * row_words
  if position / word_size >= end { return }
  marks[position / word_size] &= low_bits(position % word_size)
  marks[position / word_size + 1..end].fill(0)
}

// Keeps the marks that start a run of `length` in a row.
inline fn keep_runs(edit marks: Marks, last_row: Rows, length: Length) {
  claim marks_runs(marks, old marks, last_row + 1, length)

  var run = 1
  while run < length {
    // A mark stands for `run` in a row. Two marks that far apart make a run twice as long.
    invariant 1 <= run <= length and marks_runs(marks, old marks, last_row + 1, run)

    step = min(run, length - run)
    keep_pairs(edit marks, last_row, step)
    run += step
  }
}

// Clears the marks at which `length` rests in a row start.
simd fn clear_silences(edit marks: Marks, rests: Marks, last_row: Rows, length: Length) {
  claim every p in 0..(last_row + 1) * row_size - length + 1 {
    word_bit(marks, p) == (word_bit(old marks, p) and not is_run(rests, p, length))
  }

  var silences = copy rests
  keep_runs(edit silences, last_row, length)
  for index in 0..(last_row + 1) * row_words { marks[index] &= ~silences[index] }
}

// Keeps the marks that have another `step` beats later.
inline fn keep_pairs(edit marks: Marks, last_row: Rows, step: Length) {
  claim every p in 0..(last_row + 1) * row_size {
    word_bit(marks, p) == (word_bit(old marks, p) and word_bit(old marks, p + step))
  }

  for row in 0..last_row + 1 {
    invariant every i in 0..marks.size {
      marks[i] == if i < row * row_words { paired(old marks, i, step) } else { (old marks)[i] }
    }

    at = row * row_words
    var kept: Row = [0; row_words]
    for k in 0..row_words {
      later = at + k + step / word_size
      kept[k] = marks[at + k] & straddle(marks[later], marks[later + 1], step % word_size)
    }

    for k in 0..row_words { marks[at + k] = kept[k] }
  }

  prove every p in 0..(last_row + 1) * row_size {
    word_bit(marks, p) == (word_bit(old marks, p) and word_bit(old marks, p + step))
  } by {
    paired_bit(old marks, p, step)
  }
}

// Returns how many of the excerpt's beats are marked.
pub simd fn Excerpt.count_marks(self) -> Int {
  claim result == @marks_before(@size)

  whole = @size / word_size
  var count = 0
  for index, word in @marks[..whole] {
    invariant count == @marks_before(index * word_size)

    proof ones_count_marks(self, index, word_size)
    count += word.count_ones()
  }

  count + (@marks[whole] & low_bits(@size % word_size)).count_ones()
}

// Returns the position of the excerpt's first marked beat.
pub fn Excerpt.first_mark(self) -> Size? {
  claim if result is some(at) { @origin <= at < @origin + @size and @has_mark(at - @origin) }
  claim every p in 0..(result else @origin + @size) - @origin { not @has_mark(p) }

  index = try @marks[..@size.ceil_div(word_size)].find_where(word => word != 0)
  at = index * word_size + lowest_bit(@marks[index])
  if at < @size { @origin + at } else { none }
}

// Returns a bit for each of a word's beats that's unmarked, and comes just before a mark. So a
// range that starts on the origin is left out, and one on the beat after the excerpt is included.
pub inline fn Excerpt.before_ranges(self, index: Size) -> u64 {
  spec first = index * word_size
  claim every k in 0..word_size {
    bit(result, k) == (first + k < @size and not @has_mark(first + k) and @has_mark(first + k + 1))
  }

  ~@marks[index]
    & straddle(@marks[index], @marks[index + 1], 1)
    & low_bits(@size - index * word_size)
}
