import sim
import system { FakeDisk }

with Fs, Disk, FileInfo, FileControl = FakeDisk.new()

fn any_text(lines: Size) -> List<u8> {
  var text = copy sim.one_of(["", byte_order_mark]).bytes
  for _ in 0..lines {
    text.extend(sim.one_of(["Ann:", "Bo:", "Cy: ", "#", "\u{feff}Ann:"]))
    for _ in 0..Sim.below(4) {
      text.extend(sim.one_of(["K", "SH", " | ", "HKS", "TC", "SKHS".repeat(20)]))
    }

    if Sim.below(25) == 0 { text.push(sim.one_of([u8('-'), 0xff])) }
    text.extend(sim.one_of(["\n", "\r\n", "\n\n"]))
  }

  concat([text, sim.one_of(["Di: K", "Di: K\n"])])
}

fn unpacked(score: Score) -> List<(Text, List<u8>, List<u8>)> {
  score.roster.entries.map(
    (name, beats) => (copy name, copy beats.drums, beats.beats(0, beats.size))
  )
}

test "a file reads the same wherever it's cut into pieces, mistakes and all" (lines: u8) {
  text = any_text(lines % 16)
  Fs.files["score"] = text
  piece_size = sim.one_of([1, 2, 5, 23, 100])
  var whole = Score.new()
  whole.add_lines(without_mark(text, 0)) catch bad {
    _ = read_score("score", piece_size) catch BadLine(found) {
      expect found == bad
      return
    }

    panic("the mistake was missed")
  }

  expect unpacked(read_score("score", piece_size)) == unpacked(whole)
}

// Each row has ways to type one name, and no two rows have the same name.
const typed_names: List<List<Text>> = [
  ["Ann Lee", "ann lee", "Ann  Lee", "ANNLEE", "Ann\u{a0}Lee", "A\u{2060}nn\u{feff} Lee"],
  ["Zoë", "ZOË", "Zo\u{200b}ë", "Zoe\u{200b}\u{308}"],
  ["Zoe", "Z\u{3000}oe"],
  ["Νίκος", "ΝΊΚΟΣ"],
  ["Işık", "IŞIK", "ı şık"],
  ["Strauß", "STRAUẞ"],
  ["Strauss", "STRAUSS"],
]

// This starts from who played, so it shares no rule with the reader.
test "each player is listed once, or else the earliest mistake is reported" (lines: u8) {
  var text = "", spellings = Map<Size, Text>(), mistakes = List<Text>()
  for number in 1..=1 + lines % 24 {
    player = Sim.below(typed_names.size)
    spelling = sim.one_of(typed_names[player])
    first = copy spellings.get_or_insert(player, spelling)
    name = if Sim.below(3) == 0 { spelling } else { first }
    beats = if Sim.below(12) == 0 { "?" } else { "KS" }
    if name != first { mistakes.push("{number}: \"{name}\" and \"{first}\" ") }
    if beats == "?" { mistakes.push("{number}: '?' ") }
    text.add("{name}: {beats}\n")
  }

  Fs.files["score"] = copy text.bytes
  for piece_size in [1, 16, 40, piece_bytes] {
    score = read_score("score", piece_size) catch BadLine(bad) {
      expect mistakes.first() is some(earliest)
        and "{bad.number}: {bad.mistake}".starts_with(earliest)
      continue
    }

    expect mistakes == []
    expect score.roster.entries.keys() == spellings.values()
  }
}

test "a line can be longer than the reader's buffer, and than a piece" {
  beats = "KSHKHS".repeat(2500)
  Fs.files["score"] = copy "Ann: {beats}\nBo: K\nAnn: {beats}".bytes
  score = read_score("score", each(5000, piece_bytes))
  expect score.roster.entries.map((name, played) => (copy name, played.beats(0, played.size)))
    == [("Ann", beats.bytes.repeat(2)), ("Bo", ['K'])]
}

test "a file that becomes shorter gets no verdict" {
  Fs.files["score"] = copy "Ann: KSH\n".bytes
  expect read_piece(io.open("score"), 0, 10, 20) fails io.Error { reason: :busy, .. }
}
