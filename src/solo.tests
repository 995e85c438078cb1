import ./found
import ./slow
import ./stutters

fn substitute(beats: [u8]) -> List<u8> { beats.flat_map(beat => copy bar_for(beat).bytes) }

test "the solo is what the substitution makes of one kick" {
  grown = substitute(substitute(substitute("K")))
  expect compose(grown.size) == grown
  for size in 0..=40 { expect compose(size) == grown[..size] }
}

test "the packed solo is the same" {
  size = each(0, 1, section_size - 1, section_size, section_size + 1, 40 * section_size)
  packed = perform(size)
  expect packed.beats(0, packed.size) == compose(size)
}

// By Crochemore's theorem (1982), a substitution whose bars are all one size never makes a stutter
// if it makes none from three clean beats. So this vouches for the whole solo without the search.
test "the substitution keeps any three clean beats clean" {
  trios = List
    .filled_by(27, number => slow.numbered(number, 3, "KSH"))
    .filter(trio => slow.stutters(trio).is_empty())
  expect trios.size == 12
  for trio in trios {
    expect bar_for(trio[0]).size == bar_size
    expect slow.stutters(substitute(trio)) == []
  }
}

test "the slow comparison finds no stutter in the solo's opening" {
  expect slow.stutters(compose(700)) == []
}

fn is_caught(size: Size, start: Size, length: Size, edit scratch: stutters.Scratch) -> Bool {
  var beats = compose(size), catches = 0
  plant(edit beats, start, length)
  for (listed, first, last) in found.ranges(beats, edit scratch) {
    if listed == length and first <= start <= last { catches += 1 }
  }

  catches == 1
}

test "a repeat of every length is caught at every place in the opening" {
  size = 101
  var scratch = stutters.Scratch.new(size)
  for length in 1..=size / 2 {
    for start in 0..=size - 2 * length { expect is_caught(size, start, length, edit scratch) }
  }
}

type Length = Int where 1 <= it <= 1500

test "a long repeat is caught too" (length: Length, place: u16) {
  size = 3001
  var scratch = stutters.Scratch.new(size)
  expect is_caught(size, Int(place) % (size - 2 * length + 1), length, edit scratch)
}
