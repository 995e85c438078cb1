// The referee's own solo, which never plays a phrase twice running.
//
// It comes from Leech's substitution (1957), which replaces each beat with a bar of 13, and turns
// any performance that has no stutter into another. The solo is what one kick grows into.
import ./performance { Performance }

pub const full_size = 1_000_000
pub const bar_size = 13

table bar_for(beat: u8) -> Str {
  'K'  => "KSHSKHSHKSHSK"
  'S'  => "SHKHSKHKSHKHS"
  else => "HKSKHSKSHKSKH"
}

// Returns the solo's first `size` beats, on the kick, the snare and the hi-hat.
pub fn compose(size: Size) -> List<u8> {
  claim result.size == size
  claim every beat in result { beat is 'K' | 'S' | 'H' }

  // The kick's bar starts with a kick, so substituting leaves the beats so far as they are. The
  // solo can therefore be read as it's written: beat n gives bar n.
  var beats = copy bar_for('K').bytes, next = 1
  while beats.size < size {
    beats.extend(bar_for(beats[next]))
    next += 1
  }

  beats.truncate(size)
  beats
}

// Returns the same beats packed, without holding them all as bytes on the way.
pub fn perform(size: Size) -> Performance {
  var beats = Performance.new()
  for seed in compose(size.ceil_div(section_size)) {
    section = match seed {
      'K' => sections[0]
      'S' => sections[1]
      else => sections[2]
    }

    beats.extend(section.first_items(size - beats.size))
    beats.reserve(size)  // How much room it takes isn't known until the drums have been played.
  }

  beats
}

// What three substitutions make of the kick, the snare and the hi-hat.
const sections = ["K", "S", "H"].map(seed => substitute(substitute(substitute(seed))))
const section_size = bar_size * bar_size * bar_size

fn substitute(beats: [u8]) -> List<u8> { beats.flat_map(beat => copy bar_for(beat).bytes) }

// Spoils a performance, by playing a phrase again over the beats that follow it.
pub fn plant(edit beats: [u8], start: Size, length: Size) {
  require start + 2 * length <= beats.size
  claim beats[start + length..start + 2 * length] == beats[start..start + length]
  claim beats[..start + length] == (old beats)[..start + length]
  claim beats[start + 2 * length..] == (old beats)[start + 2 * length..]

  beats.copy_items(start, start + length, length)
}
