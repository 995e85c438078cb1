// Why a matcher's answers are exact.
part of z_array

pub spec fn fits(played: [u8], direction: Direction, reading: Reading) -> Bool {
  match direction {
    :ahead => reading.origin + reading.size <= played.size
    :behind => reading.size <= reading.origin <= played.size
  }
}

// The position of a reading's beat number k.
pub spec fn position(direction: Direction, reading: Reading, k: Int) -> Int {
  if direction is :ahead { reading.origin + k } else { reading.origin - 1 - k }
}

// How far it is from the start of the pattern to `at` beats into the text.
pub spec fn gap(direction: Direction, pattern: Reading, text: Reading, at: Int) -> Int {
  position(direction, text, at) - position(direction, pattern, 0)
}

// The pattern's first `count` beats are played again that far away.
pub spec fn starts_again(
  played: [u8],
  direction: Direction,
  pattern: Reading,
  count: Int,
  distance: Int,
) -> Bool {
  match direction {
    :ahead => repeats(played, pattern.origin, pattern.origin + count, distance)
    :behind => repeats(played, pattern.origin - count, pattern.origin, distance)
  }
}

// Exactly `length` beats match the pattern, from `at` beats into the text.
pub spec fn is_match(
  played: [u8],
  direction: Direction,
  pattern: Reading,
  text: Reading,
  at: Int,
  length: Int,
) -> Bool {
  most = min(pattern.size, text.size - at)
  distance = gap(direction, pattern, text, at)
  0 <= length <= most
    and starts_again(played, direction, pattern, length, distance)
    and (length == most or not echoes(played, position(direction, pattern, length), distance))
}

spec fn is_z_array(
  played: [u8],
  direction: Direction,
  pattern: Reading,
  z: [Size],
  end: Int,
) -> Bool {
  every at in 1..end {
    at < z.size and is_match(played, direction, pattern, pattern, at, z[at])
  }
}

// The window can be asked about any position from `next` on.
spec fn Window.is_right(
  self,
  played: [u8],
  direction: Direction,
  pattern: Reading,
  text: Reading,
  next: Int,
) -> Bool {
  @start <= @last <= next
    and (@last < next or @end == 0)
    and @start <= @end <= min(@start + pattern.size, text.size)
    and starts_again(
      played,
      direction,
      pattern,
      @end - @start,
      gap(direction, pattern, text, @start),
    )
}

spec fn Matcher.has_z(self, played: [u8], direction: Direction, z: [Size]) -> Bool {
  fits(played, direction, @pattern)
    and @filled >= 1
    and is_z_array(played, direction, @pattern, z, @filled)
    and @own_window.is_right(played, direction, @pattern, @pattern, @filled)
    and (@own_window.end == 0 or @own_window.start >= 1)
}

// So can the matcher, with this z.
pub spec fn Matcher.is_ready(
  self,
  played: [u8],
  direction: Direction,
  z: [Size],
  next: Int,
) -> Bool {
  opaque
  fits(played, direction, @text)
    and @has_z(played, direction, z)
    and @window.is_right(played, direction, @pattern, @text, next)
}

pub spec fn Matcher.is_new(self) -> Bool {
  @window == Window {} and @own_window == Window {} and @filled == 1
}

// Whatever an earlier search left in z, a new matcher doesn't rely on it.
pub proof fn starts_ready(matcher: Matcher, played: [u8], direction: Direction, z: [Size]) {
  require matcher.is_new(),
    fits(played, direction, matcher.pattern),
    fits(played, direction, matcher.text)
  claim matcher.is_ready(played, direction, z, 0)
}

pub proof fn may_skip(
  matcher: Matcher,
  played: [u8],
  direction: Direction,
  z: [Size],
  next: Int,
  later: Int,
) {
  require matcher.is_ready(played, direction, z, next), next <= later
  claim matcher.is_ready(played, direction, z, later)
}

// Inside a window, the text matches the pattern just as the pattern matches itself.
proof fn z_has_the_answer(
  played: [u8],
  direction: Direction,
  pattern: Reading,
  text: Reading,
  start: Int,
  end: Int,
  at: Int,
  known: Int,
) {
  require start < at < end <= min(start + pattern.size, text.size)
  require starts_again(
    played,
    direction,
    pattern,
    end - start,
    gap(direction, pattern, text, start),
  )
  require is_match(played, direction, pattern, pattern, at - start, known)
  claim starts_again(
    played,
    direction,
    pattern,
    min(known, end - at),
    gap(direction, pattern, text, at),
  )
  claim known >= end - at or is_match(played, direction, pattern, text, at, known)

  // Up to `end`, the text repeats the pattern, so comparing with one is comparing with the other.
  own = gap(direction, pattern, pattern, at - start)
  outer = gap(direction, pattern, text, start)
  low = if direction is :ahead { Int(pattern.origin) } else { pattern.origin - (end - at) }
  prove every beat in low..low + end - at {
    echoes(played, beat, gap(direction, pattern, text, at)) == echoes(played, beat, own)
  } by {
    prove echoes(played, beat + own, outer)
    repeats.echoes_add_up(played, beat, own, outer)
  }
}
