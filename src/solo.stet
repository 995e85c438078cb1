// The referee's own solo, which never plays a phrase twice running.
//
// It comes from Leech's substitution (1957), which replaces each beat with a bar of 13, and turns
// any performance that has no stutter into another. The solo is what one kick grows into.
import ./performance { Performance }

pub const full_size = 1_000_000
pub const bar_size = 13
pub const drums = "KSH"

table bar_for(beat: u8) -> Str {
  'K'  => "KSHSKHSHKSHSK"
  'S'  => "SHKHSKHKSHKHS"
  else => "HKSKHSKSHKSKH"
}

// The solo's beat at a position: it starts with a kick, and beat n gives bar n.
pub spec fn solo_beat(at: Int) -> u8 {
  claim result is 'K' | 'S' | 'H'

  if at <= 0 { 'K' } else { in_bar(solo_beat(at / bar_size), at % bar_size) }
}

spec fn in_bar(beat: u8, at: Int) -> u8 {
  claim result is 'K' | 'S' | 'H'

  bar_for(beat).get(at) else 'K'
}

pub spec fn is_solo(beats: [u8]) -> Bool {
  every at in 0..beats.size { beats[at] == solo_beat(at) }
}

// Returns the solo's first `size` beats, on the kick, the snare and the hi-hat.
pub fn compose(size: Size) -> List<u8> {
  claim result.size == size
  claim every beat in result { beat is 'K' | 'S' | 'H' }
  claim is_solo(result)

  // The kick's bar starts with a kick, so substituting leaves the beats so far as they are. The
  // solo can therefore be read as it's written: beat n gives bar n.
  var beats = copy bar_for('K').bytes, next = 1
  while beats.size < size {
    beats.extend(bar_for(beats[next]))
    next += 1
  }

  beats.truncate(size)
  beats
}

// Returns the same beats packed, without holding them all as bytes on the way.
pub fn perform(size: Size) -> Performance {
  claim result.size == size
  claim every beat in result.played { beat is 'K' | 'S' | 'H' }
  claim is_solo(result.played)

  var beats = Performance.new()
  for number, seed in compose(size.ceil_div(section_size)) {
    invariant beats.size == min(number * section_size, size) and is_solo(beats.played)

    section = match seed {
      'K' => sections.kick
      'S' => sections.snare
      else => sections.hat
    }

    beats.extend(section.first_items(size - beats.size))
    beats.reserve(size)  // How much room it takes isn't known until the drums have been played.
  }

  beats
}

// What three substitutions make of the kick, the snare and the hi-hat.
type Sections { kick: List<u8>, snare: List<u8>, hat: List<u8> }
  claim is_section(@kick, 'K') and is_section(@snare, 'S') and is_section(@hat, 'H')

const sections = Sections.new()
const section_size = bar_size * bar_size * bar_size

fn Sections.new() -> Sections {
  Sections { kick: grow('K'), snare: grow('S'), hat: grow('H') }
}

fn grow(seed: u8) -> List<u8> {
  claim is_section(result, seed)

  List.filled_by(
    section_size,
    at => bar_for(bar_for(bar_for(seed)[at / 169])[at / 13 % 13])[at % 13],
  )
}

spec fn is_section(beats: [u8], seed: u8) -> Bool {
  beats.size == section_size and every at in 0..section_size { beats[at] == in_section(seed, at) }
}

spec fn in_section(seed: u8, at: Int) -> u8 {
  in_bar(in_bar(in_bar(seed, at / 169), at / 13 % 13), at % 13)
}

// Spoils a performance, by playing a phrase again over the beats that follow it.
pub fn plant(edit beats: [u8], start: Size, length: Size) {
  require start + 2 * length <= beats.size
  claim beats[start + length..start + 2 * length] == beats[start..start + length]
  claim beats[..start + length] == (old beats)[..start + length]
  claim beats[start + 2 * length..] == (old beats)[start + 2 * length..]
  claim every beat in beats { (old beats).has(beat) }

  beats.copy_items(start, start + length, length)
}
