import ./slow

fn read(notation: [u8]) -> List<(Text, Text)> {
  var score = Score.new()
  for line in notation.split('\n') { score.add_line(line) }
  score.performances.map((name, beats) => (copy name, beats.utf8_lossy()))
}

test "spacing and comments are skipped, and a name that comes up again carries on" {
  expect read("# Final: round 1\n\n Zoë B : K s|1\t\nBo:\n  # Bo: KK\nZoë B:K\n")
    == [("Zoë B", "Ks1K"), ("Bo", "")]
}

test "mistakes" {
  expect read("KSHK") fails :no_name
  expect read("  : KSHK") fails :no_name
  expect read("A\u{1b}[2Jnn: K") fails :unprintable_name
  expect read(['A', ':', 0xff]) fails :not_utf8
  expect read("Zoë: K-S") fails :not_a_beat(7, '-')
  expect read("Ann: Ké") fails :not_a_beat(7, 'é')
  expect read("Ann: KS Bo: SK") fails :not_a_beat(11, ':')
}

test "a character that might not show is given by its number" {
  expect "{Mistake.not_a_beat(6, '\u{a0}')}".starts_with("U+00A0 in column 6 ")
}

test "a performance is written in bars" {
  expect write("Ann", "KSHKSKHSHKHSK", 2) == "Ann: KS HK SK HS HK\nAnn: HS K\n".bytes
}

test "what's written reads back the same" (moves: slow.Moves, bar_size: slow.Count) {
  beats = slow.play([:kick]) + slow.play(moves)
  expect read(write("Ann", beats, bar_size)) == [("Ann", beats.utf8_lossy())]
}
