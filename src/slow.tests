// A slow referee for the tests, written from the spec's words. It shares no code with the real one.

// Every stutter as (phrase length, start), in that order, by comparing each phrase with the next.
pub fn stutters(beats: [u8]) -> List<(Int, Int)> {
  var found = List<(Int, Int)>()
  for length in 1..=beats.size / 2 {
    for start in starts(beats, length) { found.push((length, start)) }
  }

  found
}

// Where the stutters of one length start. A '-' is a rest, and a repeat of nothing else is no
// stutter.
pub fn starts(beats: [u8], length: Size) -> List<Int> {
  var found = List<Int>()
  for start in 0..=beats.size - 2 * length {
    middle = start + length
    phrase = beats[start..middle]
    if phrase == beats[middle..middle + length] and phrase.any(beat => beat != '-') {
      found.push(start)
    }
  }

  found
}

// Listens a beat at a time, and returns the stutters that end on the first beat where any does.
pub fn first_stutters(beats: [u8]) -> List<(Int, Int)> {
  for heard in 1..=beats.size {
    found = stutters(beats[..heard])
    if not found.is_empty() { return found }
  }

  []
}

// Random beats hardly ever have a long stutter, so generated performances also replay their own
// ends.
pub type Move = kick | snare | hat | replay(Lookback, Count)
pub type Moves = List<Move> where it.size <= 16
pub type Lookback = Int where 1 <= it <= 24
pub type Count = Int where 1 <= it <= 24

pub fn play(moves: [Move]) -> List<u8> {
  var beats = List<u8>()
  for move in moves {
    match move {
      :kick => beats.push('K')
      :snare => beats.push('S')
      :hat => beats.push('H')
      :replay(lookback, count) => if lookback <= beats.size {
        for _ in 0..count { beats.push(beats[beats.size - lookback]) }
      }
    }
  }

  beats
}

// The performance of this size whose beats are the digits of `number`, in a base of that many
// drums.
pub fn numbered(number: Int, size: Size, drums: [u8]) -> List<u8> {
  List.filled_by(size, at => drums[number / drums.size.pow(at) % drums.size])
}

// Plays a phrase twice at `start`, between two cowbells, so that it has no neighbours of its
// length.
pub fn lone_repeat(take beats: List<u8>, start: Size, length: Size) -> List<u8> {
  for at in start..start + length { beats[at + length] = beats[at] }
  if start > 0 { beats[start - 1] = 'C' }
  if start + 2 * length < beats.size { beats[start + 2 * length] = 'C' }
  beats
}
