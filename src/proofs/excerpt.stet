// Why an excerpt's marks are exactly its stutters.
part of excerpt

// What a track should hold for a position in the performance.
spec fn track_bit(beats: Performance, number: Int, at: Int) -> Bool {
  if number == 0 { beats.blend_bit(beats.depth, at) } else { beats.plane_bit(number - 1, at) }
}

spec fn is_row(row: Row, beats: Performance, number: Int, start: Int) -> Bool {
  every p in 0..row_size { word_bit(row, p) == track_bit(beats, number, start + p) }
}

spec fn shifted_bit(track: [u8], shift: Int, p: Int) -> Bool {
  opaque

  byte_bit(track, 8 * shift * shift_bytes + p)
}

// Each shift of the track is right for its first `end` bits.
spec fn is_track(track: [u8], beats: Performance, number: Int, origin: Int, end: Int) -> Bool {
  every shift in 0..8 {
    every p in 0..end {
      shifted_bit(track, shift, p) == track_bit(beats, number, origin + shift + p)
    }
  }
}

spec fn track_of(tracks: [u8], number: Int) -> [u8] {
  if 0 <= number and (number + 1) * track_bytes <= tracks.size {
    tracks[number * track_bytes..(number + 1) * track_bytes]
  } else {
    []
  }
}

spec fn has_tracks(tracks: [u8], count: Int, beats: Performance, origin: Int, end: Int) -> Bool {
  opaque

  every number in 0..count {
    is_track(track_of(tracks, number), beats, number, origin, end)
  }
}

// Whether the beat that's `p` after the origin is marked.
pub spec fn Excerpt.has_mark(self, p: Int) -> Bool { word_bit(@marks, p) }

pub spec fn Excerpt.is_marked_for(self, length: Int) -> Bool {
  every p in 0..@size + 1 {
    @has_mark(p) == is_played_twice(@source.played, @origin + p, length)
  }
}

pub spec fn Excerpt.marks_before(self, end: Int) -> Int {
  if end <= 0 { 0 } else { @marks_before(end - 1) + Int(@has_mark(end - 1)) }
}

// There's a bit for each rest among `count` beats from the origin on.
spec fn are_rests(rests: Marks?, played: [u8], origin: Int, count: Int) -> Bool {
  every p in 0..count {
    is_rest(played, origin + p) == (rests is some(marks) and word_bit(marks, p))
  }
}

spec fn is_run(marks: Marks, start: Int, length: Int) -> Bool {
  every p in start..start + length { word_bit(marks, p) }
}

// Each mark stands for `run` single ones in a row, as long as those lie within the rows.
spec fn marks_runs(marks: Marks, singles: Marks, rows: Int, run: Int) -> Bool {
  every p in 0..rows * row_size - run + 1 { word_bit(marks, p) == is_run(singles, p, run) }
}

spec fn paired(marks: Marks, index: Int, step: Length) -> u64 {
  later = index + step / word_size
  (marks.get(index) else 0)
    & straddle(marks.get(later) else 0, marks.get(later + 1) else 0, step % word_size)
}

proof fn paired_bit(marks: Marks, p: Int, step: Length) {
  require 0 <= p < (max_rows + 1) * row_size
  claim bit(paired(marks, p / word_size, step), p % word_size)
    == (word_bit(marks, p) and word_bit(marks, p + step))
}

proof fn ones_count_marks(excerpt: Excerpt, index: Size, count: Size) {
  require index < excerpt.marks.size, count <= word_size
  claim excerpt.marks_before(index * word_size + count)
    == excerpt.marks_before(index * word_size)
      + (excerpt.marks[index] & low_bits(count)).count_ones()

  if count > 0 {
    ones_count_marks(excerpt, index, count - 1)
    one_more_bit(excerpt.marks[index], count - 1)
  }
}

proof fn one_more_bit(word: u64, k: Shift) {
  claim (word & low_bits(k + 1)).count_ones()
    == (word & low_bits(k)).count_ones() + Int(bit(word, k))
}

pub proof fn an_edge_opens(excerpt: Excerpt, length: Int, p: Int) {
  require excerpt.is_marked_for(length), length >= 1, 0 <= p < excerpt_size
  claim repeats.opens(excerpt.source.played, excerpt.origin + p + 1, length)
    == (p < excerpt.size and not excerpt.has_mark(p) and excerpt.has_mark(p + 1))
}
