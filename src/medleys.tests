import sim
import ./solo

// Clean passages, grooves and replays of all sizes, which reach every level of the search.
pub fn any_medley(size: Size) -> List<u8> {
  clean = solo.compose(size)
  drums = sim.one_of(["K", "KS", "KSH", "KSHTC", "0123456789"])
  var beats = List<u8>()
  while beats.size < size {
    count = 1 + Sim.below(1 << Sim.below(size.bit_width()))
    match Sim.below(4) {
      0 => beats.extend(clean[Sim.below(size)..].first_items(count))
      1 => for _ in 0..count % 8 { beats.push(drums[Sim.below(drums.size)]) }
      else => if not beats.is_empty() {
        lookback = min(beats.size, 1 + Sim.below(1 << Sim.below(size.bit_width())))
        for _ in 0..sim.one_of([count, lookback - 1, lookback, lookback + count]) {
          beats.push(beats[beats.size - lookback])
        }
      }
    }
  }

  beats.truncate(size)
  beats
}

// The same with rests for kicks, and silences of all sizes cut into it.
pub fn any_medley_with_rests(size: Size) -> List<u8> {
  var beats = any_medley(size).replace("K", "-")
  if size == 0 { return beats }
  for _ in 0..Sim.below(8) {
    start = Sim.below(size)
    end = start + Sim.below(2 << Sim.below(size.bit_width()))
    beats[start..min(end, size)].fill('-')
  }

  beats
}

// The first Fibonacci word that's at least this long. It's dense with stutters of many lengths.
pub fn fibonacci_word(least_size: Size) -> Text {
  var shorter = "K", longer = "KS"
  while longer.size < least_size { (shorter, longer) = (longer, longer + shorter) }
  longer
}
