// Compares a few thousand beats with themselves at one distance, 512 beats at a time. That's the
// quickest way to look for phrases of a given length, so long as there are few lengths to try.
//
// A beat *matches* if it's played again that distance later, so a stutter of length L starts
// wherever L beats in a row match.
import masks
import ./bits { Row, low_bits, row_words, straddle, word_size }
import ./performance { Performance, Depth, max_depth }

const row_size = row_words * word_size
const max_rows = 16
pub const max_size = max_rows * row_size

// Comparisons run on for a row after the excerpt, and read into the row after that.
const padded_rows = max_rows + 2
pub type Length = Int where 1 <= it <= row_size / 2

// A *track* is a plane in bytes, once for each shift from 0 to 7 bits. So a row that starts on any
// beat is a single load.
const shift_bytes = padded_rows * row_size / 8
const track_bytes = 8 * shift_bytes

type Rows = Int where 0 <= it <= max_rows

pub type Excerpt {
  pub readonly origin: Size = 0,
  pub readonly size: Size where it <= max_size = 0,
  remaining: Size = 0,  // the beats from the origin to the end of the performance
  rows: Rows = 0,
  depth: Depth = 0,
  tracks: List<u8>,                       // the blend of all the planes, and then each of them
  marks: [u64; padded_rows * row_words],  // a bit for each beat, from the last `mark_stutters`
} where tracks.size >= (1 + depth) * track_bytes

// Makes room for performances with up to this many planes.
pub fn Excerpt.new(depth: Depth = max_depth) -> Excerpt {
  Excerpt {
    tracks: List.filled((1 + depth) * track_bytes, u8(0)),
    marks: [0; padded_rows * row_words],
  }
}

// Takes the beats from `origin` on, or as many of them as fit.
pub simd fn Excerpt.load(edit self, beats: Performance, origin: Size) {
  require origin % word_size == 0, origin <= beats.size
  require @tracks.size >= (1 + beats.depth) * track_bytes

  @origin = origin
  @remaining = beats.size - origin
  @size = min(@remaining, max_size)
  @rows = @size.ceil_div(row_size)
  @depth = beats.depth

  first = origin / word_size
  rows = min(@remaining.ceil_div(row_size), @rows + 2)
  fill_track(edit @tracks.chunk(0, track_bytes), rows, index => beats.blend_row(first + index))
  for plane in 0..@depth {
    edit track = @tracks.chunk(1 + plane, track_bytes)
    fill_track(edit track, rows, index => beats.plane_row(plane, first + index))
  }
}

inline fn fill_track(edit track: [u8], rows: Size, row_from: fn(Size) -> Row) {
  require track.size == track_bytes, rows <= padded_rows

  var next = row_from(0)
  for row in 0..rows {
    at = row * row_words
    low = next
    next = row_from(at + row_words)
    var high: Row = [0; row_words]
    for k in 0..row_words {
      high[k] = if k + 1 < row_words { low[(k + 1) % row_words] } else { next[0] }
    }

    for shift in 0..8 {
      var shifted: Row = [0; row_words]
      for k in 0..row_words { shifted[k] = straddle(low[k], high[k], shift) }
      for k in 0..row_words {
        track.store_le64(shift * shift_bytes + 8 * (at + k), shifted[k])
      }
    }
  }
}

// Returns a bit for each beat of a row, once that's been moved on by `offset` beats.
inline fn read_row(track: [u8], row: Rows, offset: Size) -> Row {
  require track.size == track_bytes, offset <= row_size

  at = offset % 8 * shift_bytes + offset / 8 + row * (row_size / 8)
  var words: Row = [0; row_words]
  for k in 0..row_words { words[k] = track.load_le64(at + 8 * k) }
  words
}

// Returns a bit for each beat that doesn't match, in a row that's been moved on by `offset`.
inline fn Excerpt.mismatches(self, depth: Depth, row: Rows, offset: Size, length: Length) -> Row {
  require offset + length <= row_size

  var differences: Row = [0; row_words]
  for plane in 0..depth {
    track = @tracks.chunk(1 + plane, track_bytes)
    early = read_row(track, row, offset)
    late = read_row(track, row, offset + length)
    for k in 0..row_words { differences[k] |= early[k] ^ late[k] }
  }

  differences
}

// Words that are cut into fields, whose width is a power of two. `low` and `high` have the lowest
// and the highest bit of each field.
data Fields { width: Size, low: u64, high: u64 }

inline fn Fields.widest_within(limit: Length) -> Fields {
  order = min(limit.bit_width() - 1, 6)
  Fields {
    width: 1 << order,
    low: field_ones[order],
    high: field_ones[order] << ((1 << order) - 1),
  }
}

const field_ones: List<u64> = List.filled_by(7, order => u64.max_value() / low_bits(1 << order))

// The result has one of the `high` bits set exactly if some field of the word is zero.
inline fn Fields.find_zero(self, word: u64) -> u64 { (word -% @low) & ~word }

// Whether `find_zero` found any, in a row of its results.
inline fn Fields.any_zero(self, found: Row) -> Bool {
  masks.bitmask_x16(k => k < row_words and found[k % row_words] & @high != 0) != 0
}

// Returns the next length below `limit` for which a stutter may start in the excerpt, or on the
// beat after it. It never passes over one that does, and seldom stops at one that doesn't.
pub simd fn Excerpt.next_suspect(self, first: Length, limit: Length) -> Length? {
  // These stay in registers. Any rows after the excerpt's own can only raise a false alarm.
  var blend = [[u64(0); row_words]; max_rows + 1]
  for row in 0..=max_rows { blend[row] = read_row(@tracks.chunk(0, track_bytes), row, 0) }

  for length in first..min(limit, @remaining / 2 + 1) {
    if length >= 16 and not @has_echo(blend, length) { continue }

    // Three or four drums are the usual kit, and a constant depth unrolls the loop over planes.
    if @depth == 2 {
      if @has_matching_ends(2, length) { return length }
    } else if @has_matching_ends(@depth, length) {
      return length
    }
  }

  none
}

// A stutter's matches cover a whole field of half its length, wherever they start.
inline fn Excerpt.has_echo(self, blend: [Row; max_rows + 1], length: Length) -> Bool {
  require length >= 2

  fields = Fields.widest_within(length / 2)
  var found: Row = [0; row_words]
  for row in 0..=max_rows {
    late = read_row(@tracks.chunk(0, track_bytes), row, length)
    for k in 0..row_words { found[k] |= fields.find_zero(blend[row][k] ^ late[k]) }
  }

  fields.any_zero(found)
}

// If a stutter starts partway into a field, then the rest of that field matches, and so does the
// first part of the field that's a phrase later, and all that's between them. Of what's between,
// this tests only one field's width, which is all of it for lengths up to 128.
inline fn Excerpt.has_matching_ends(self, depth: Depth, length: Length) -> Bool {
  fields = Fields.widest_within(length)
  between = fields.low *% low_bits(length - fields.width)
  var found: Row = [0; row_words]
  for row in 0..@rows {
    head = @mismatches(depth, row, 0, length)
    middle = @mismatches(depth, row, fields.width, length)
    tail = @mismatches(depth, row, length, length)
    for k in 0..row_words {
      // Negating each field sets all of its bits from the first mismatch up.
      spoiled = tail[k] | ((fields.high -% (tail[k] & ~fields.high)) ^ fields.high)
      found[k] |= fields.find_zero((head[k] & spoiled) | (middle[k] & between))
    }
  }

  fields.any_zero(found)
}

// Marks the start of each stutter of this length, in the excerpt and on the beat after it.
pub simd fn Excerpt.mark_stutters(edit self, length: Length) {
  require 2 * length <= @remaining

  for row in 0..=@rows {
    differences = @mismatches(@depth, row, 0, length)
    for k in 0..row_words { @marks[row * row_words + k] = ~differences[k] }
  }

  // Near the end of the performance, there's no later beat to match.
  valid = @remaining - length
  end = (@rows + 1) * row_words
  if valid / word_size < end {
    @marks[valid / word_size] &= low_bits(valid % word_size)
    @marks[valid / word_size + 1..end].fill(0)
  }

  // A mark stands for `run` matches in a row. Two marks that far apart make a run twice as long.
  var run = 1
  while run < length {
    step = min(run, length - run)
    @keep_pairs(step)
    run += step
  }
}

// Keeps the marks that have another `step` beats later.
inline fn Excerpt.keep_pairs(edit self, step: Length) {
  skip = step / word_size
  for row in 0..=@rows {
    at = row * row_words
    var kept: Row = [0; row_words]
    for k in 0..row_words {
      kept[k] = @marks[at + k]
        & straddle(@marks[at + skip + k], @marks[at + skip + k + 1], step % word_size)
    }

    for k in 0..row_words { @marks[at + k] = kept[k] }
  }
}

// Returns how many of the excerpt's beats are marked.
pub simd fn Excerpt.count_marks(self) -> Int {
  var count = (@marks[@size / word_size] & low_bits(@size % word_size)).count_ones()
  for word in @marks[..@size / word_size] { count += word.count_ones() }
  count
}

// Returns the position of the excerpt's first marked beat.
pub fn Excerpt.first_mark(self) -> Size? {
  index = try @marks[..@size.ceil_div(word_size)].find_where(word => word != 0)
  at = index * word_size + @marks[index].trailing_zeros()
  if at < @size { @origin + at } else { none }
}

// Calls visit with the position of each mark that follows an unmarked beat of the excerpt. So the
// origin is left out, and the beat after the excerpt is included.
pub inline fn Excerpt.each_range_start(self, visit: fn(Size)) {
  for index in 0..@size.ceil_div(word_size) {
    var edges = ~@marks[index]
      & straddle(@marks[index], @marks[index + 1], 1)
      & low_bits(@size - index * word_size)
    while edges != 0 {
      visit(@origin + index * word_size + edges.trailing_zeros() + 1)
      edges &= edges - 1
    }
  }
}
