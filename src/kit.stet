// One player's drums in a tab, and the sets of them that they've struck together. The search
// compares bytes, so each set is given one of its own.
import ./repeats { rest_beat }

// These limits come from the notation.
pub const max_drums = 32
pub const max_sets = 200

// The drums are numbered in the order that they're first named, and a set has a bit for each.
pub type Drum = Int where 0 <= it < max_drums
pub type DrumSet = u32

// The beat `rest_beat + i` stands for sets[i].
pub type Kit { drums: List<Text> = [], sets: List<DrumSet> = [0] }
  claim 1 <= @sets.size <= 1 + max_sets and @sets[0] == 0
  claim every later in 0..@sets.size {
    every earlier in 0..later { @sets[earlier] != @sets[later] }
  }

pub fn Kit.new() -> Kit { Kit {} }

// Returns the number of a drum, which may be a new one, or none if that's one too many.
pub fn Kit.drum_for(edit self, name: [u8]) -> Drum? {
  if @drums.find_where(known => known.bytes == name) is some(number) { return number }
  drum = try Drum.of(@drums.size)
  @drums.push(name.utf8_lossy())
  drum
}

pub spec fn Kit.stands_for(self, beat: u8, set: DrumSet) -> Bool {
  @sets.get(Int(beat) - rest_beat) == set
}

// Returns the beat for a set, which may be a new one, or none if that's one too many.
pub fn Kit.beat_for(edit self, set: DrumSet) -> u8? {
  // The kit is full when it has the rest and 200 other sets.
  claim (result is none) == (not (old @sets).has(set) and (old @sets).size == 1 + 200)

  // A set has just one beat, which is the rest only if no drum is struck.
  claim if result is some(beat) {
    (beat == rest_beat) == (set == 0)
      and every other: u8 { @stands_for(other, set) == (other == beat) }
  }

  // A beat never comes to mean another set.
  claim every beat: u8 {
    every known: DrumSet {
      if (old self).stands_for(beat, known) { @stands_for(beat, known) }
    }
  }

  if @sets.find(set) is some(number) { return u8(rest_beat + number) }
  if @sets.size > max_sets { return none }
  @sets.push(set)
  u8(rest_beat + @sets.size - 1)
}

// Returns a beat as a verdict shows it, such as "BD+HH".
pub fn Kit.spell(self, beat: u8) -> Text {
  if beat == rest_beat { return "-" }
  set = @sets[beat - rest_beat]
  var struck = List<Str>()
  for drum, name in @drums {
    if (set >> drum) & 1 == 1 { struck.push(name) }
  }

  struck.sorted().join("+")
}
