fn Kit.strike(edit self, names: [Str]) -> u8 {
  var set: DrumSet = 0
  for name in names {
    set |= u32(1) << (@drum_for(name) else panic("there's room"))
  }

  @beat_for(set) else panic("there's room")
}

test "two beats are the same only if their sets are" {
  var kit = Kit.new()
  both = kit.strike(["HH", "BD"])
  expect kit.strike(["BD", "HH"]) == both
  expect kit.strike(["HH"]) != both and kit.strike(["hh", "BD"]) != both
  expect kit.strike([]) == rest_beat
}

test "a beat is shown by its drums in ASCII order" {
  var kit = Kit.new()
  beats = [kit.strike(["kick", "T2", "T10", "Snare", "9"]), kit.strike([]), kit.strike(["T2"])]
  expect beats.map(beat => kit.spell(beat)) == ["9+Snare+T10+T2+kick", "-", "T2"]
}

test "a kit has room for 32 drums" {
  var kit = Kit.new()
  for number in 0..32 { expect kit.drum_for("D{number}") == number }
  expect kit.drum_for("D32") is none
  last = kit.strike(["D31", "D0"])
  expect kit.spell(last) == "D0+D31"
}

test "and for 200 sets, besides the rest" {
  var kit = Kit.new()
  beats = List.filled_by(200, number => kit.beat_for(u32(number + 1)) else panic("there's room"))
  expect Set.of(beats).size == 200 and not beats.has(rest_beat)
  expect kit.beat_for(201) is none
  expect kit.beat_for(0) == rest_beat and kit.beat_for(200) == beats[199]
}
