// What it means to stutter, in the words that the claims use. Nothing here knows of packing or
// searching. Positions count from 0.

// The beat on which no drum is struck. It's compared like any other, but silence isn't a phrase.
pub const rest_beat: u8 = '-'

// No performance is longer, since its size is a Size. This isn't a limit of the referee's, but
// claims have to state it of `played`, because a list in a proof can be any length.
pub const max_beats = Size.largest()

// A phrase of `length` beats that's played at `start`, and at once again.
pub data Stutter { start: Size, length: Size }

// The number of the beat that completes the stutter, counting from 1.
pub fn Stutter.finish(self) -> Int { @start + 2 * @length }

// Neighbouring stutters: a phrase of `length` beats is played twice from each position between the
// two starts, inclusive.
pub data Range { length: Size, first_start: Size, last_start: Size }
  where length >= 1, first_start <= last_start

pub fn Range.first(self) -> Stutter { Stutter { start: @first_start, length: @length } }

// The beat at `at` is played again `distance` beats later, or sooner if that's negative.
pub spec fn echoes(played: [u8], at: Int, distance: Int) -> Bool {
  opaque

  claim if result { 0 <= at < played.size and 0 <= at + distance < played.size }

  0 <= at < played.size and 0 <= at + distance < played.size and played[at] == played[at + distance]
}

// So is every beat from `from` up to `to`.
pub spec fn repeats(played: [u8], from: Int, to: Int, distance: Int) -> Bool {
  every at in from..to { echoes(played, at, distance) }
}

pub spec fn is_rest(played: [u8], at: Int) -> Bool {
  0 <= at < played.size and played[at] == rest_beat
}

// There's nothing but rests from `from` up to `to`.
pub spec fn is_silent(played: [u8], from: Int, to: Int) -> Bool {
  every at in from..to { is_rest(played, at) }
}

// A phrase of `length` beats, with a stroke in it, is played at `start`, and at once again.
pub spec fn is_played_twice(played: [u8], start: Int, length: Int) -> Bool {
  length >= 1
    and 0 <= start
    and start + 2 * length <= played.size
    and repeats(played, start, start + length, length)
    and not is_silent(played, start, start + length)
}

// That's what the spec's slow comparison of each phrase with the next would say.
pub proof fn is_the_slow_comparison(played: [u8], start: Int, length: Int) {
  require length >= 1, 0 <= start, start + 2 * length <= played.size
  claim is_played_twice(played, start, length)
    == (played[start..start + length] == played[start + length..start + 2 * length]
      and any beat in played[start..start + length] { beat != rest_beat })
}

pub proof fn a_phrase_of_echoes_fits(played: [u8], start: Int, length: Int) {
  require length >= 1
  claim is_played_twice(played, start, length)
    == (repeats(played, start, start + length, length)
      and not is_silent(played, start, start + length))
}

pub proof fn echoes_add_up(played: [u8], at: Int, near: Int, further: Int) {
  require echoes(played, at + near, further)
  claim echoes(played, at, near + further) == echoes(played, at, near)
}

// So leaving out the silent repeats drops whole ranges, and never part of one.
pub proof fn neighbours_are_silent_together(played: [u8], start: Int, later: Int, length: Int) {
  require length >= 1, start <= later, repeats(played, start, later, length)
  decreases later - start
  claim is_silent(played, start, start + length) == is_silent(played, later, later + length)

  if start < later {
    neighbours_are_silent_together(played, start + 1, later, length)
  }
}

// The stutter has no neighbour before it, so it's the first of its range.
pub spec fn opens(played: [u8], start: Int, length: Int) -> Bool {
  is_played_twice(played, start, length) and not echoes(played, start - 1, length)
}

// If a groove goes on from the beat before a stutter, and from the beat before its repeat, then
// that beat starts a stutter too, unless its phrase is shorter than the groove's.
pub proof fn nothing_opens_in_a_groove(played: [u8], start: Int, length: Int, groove: Int) {
  require 1 <= groove <= length
  require echoes(played, start - 1, groove), echoes(played, start - 1 + length, groove)
  claim not opens(played, start, length)
}

pub spec fn Stutter.is_in(self, played: [u8]) -> Bool { is_played_twice(played, @start, @length) }

// Where the first stutter of this one's range starts.
pub spec fn opening(played: [u8], start: Int, length: Int) -> Int {
  opaque

  claim result <= start and (start < 0 or result >= 0)
  claim repeats(played, result, start, length) and not echoes(played, result - 1, length)
  claim if length >= 1 {
    is_silent(played, result, result + length) == is_silent(played, start, start + length)
  } by {
    neighbours_are_silent_together(played, result, start, length)
  }

  if start > 0 and echoes(played, start - 1, length) {
    opening(played, start - 1, length)
  } else {
    start
  }
}

pub proof fn an_opening_opens(played: [u8], start: Int, length: Int) {
  require is_played_twice(played, start, length)
  claim opens(played, opening(played, start, length), length)
}

// Every stutter of the range was played, and it couldn't be any wider.
pub spec fn Range.is_whole(self, played: [u8]) -> Bool {
  @last_start + 2 * @length <= played.size
    and repeats(played, @first_start, @last_start + @length, @length)
    and not is_silent(played, @first_start, @first_start + @length)
    and not echoes(played, @first_start - 1, @length)
    and not echoes(played, @last_start + @length, @length)
}

pub spec fn Range.has(self, stutter: Stutter) -> Bool {
  stutter.length == @length and @first_start <= stutter.start <= @last_start
}

pub proof fn a_range_shares_its_opening(played: [u8], range: Range, stutter: Stutter) {
  require range.is_whole(played)
  claim range.has(stutter)
    == (stutter.is_in(played)
      and stutter.length == range.length
      and opening(played, stutter.start, stutter.length) == range.first_start)

  if range.has(stutter) {
    neighbours_are_silent_together(played, range.first_start, stutter.start, range.length)
  }
}

// The stutters of one length that start from `from` up to `to`.
pub spec fn stutters_between(played: [u8], length: Size, from: Size, to: Int) -> List<Stutter> {
  opaque

  require to <= max_beats
  decreases to
  claim every stutter: Stutter {
    result.count_of(stutter)
      == Int(stutter.is_in(played) and stutter.length == length and from <= stutter.start < to)
  }

  if to <= from { return [] }
  earlier = stutters_between(played, length, from, to - 1)
  if is_played_twice(played, to - 1, length) {
    earlier + [Stutter { start: to - 1, length }]
  } else {
    earlier
  }
}

// What the slow comparison finds, when it has tried every phrase of up to `longest` beats.
pub spec fn slow_stutters(played: [u8], longest: Size) -> List<Stutter> {
  opaque

  require played.size <= max_beats
  claim every stutter: Stutter {
    result.count_of(stutter) == Int(stutter.is_in(played) and stutter.length <= longest)
  }

  if longest == 0 {
    []
  } else {
    slow_stutters(played, longest - 1) + stutters_between(played, longest, 0, played.size)
  }
}

pub proof fn whole_ranges_are_apart(played: [u8], range: Range, other: Range) {
  require range.is_whole(played), other.is_whole(played)
  claim range.has(other.first()) == (range == other)
}

// Where the last stutter of this one's range starts.
spec fn closing(played: [u8], start: Int, length: Int) -> Int {
  require is_played_twice(played, start, length)
  decreases played.size - start
  claim result >= start and result + 2 * length <= played.size
  claim repeats(played, start, result + length, length)
    and not echoes(played, result + length, length)

  if echoes(played, start + length, length) { closing(played, start + 1, length) } else { start }
}

// So a list of each whole range, once, expands to exactly the stutters that were played, each once.
pub proof fn whole_ranges_expand_to_the_stutters(played: [u8], stutter: Stutter) {
  require played.size <= max_beats
  claim stutter.is_in(played) == any range: Range { range.is_whole(played) and range.has(stutter) }
  claim every range: Range {
    every other: Range {
      if range.is_whole(played)
          and range.has(stutter)
          and other.is_whole(played)
          and other.has(stutter) {
        range == other
      }
    }
  } by {
    a_range_shares_its_opening(played, range, stutter)
    a_range_shares_its_opening(played, other, stutter)
    whole_ranges_are_apart(played, range, other)
  }

  if stutter.is_in(played) {
    own = Range {
      length: stutter.length,
      first_start: opening(played, stutter.start, stutter.length),
      last_start: closing(played, stutter.start, stutter.length),
    }

    prove own.is_whole(played) and own.has(stutter)
  }
}
