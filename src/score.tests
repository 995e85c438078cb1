import sim
import unicode
import ./mistakes { BadLine }
import ./notation { is_line_break }
import ./slow

fn checked_score(notation: [u8]) -> Score {
  var score = Score.new()
  score.add_lines(notation) catch bad { fail score.roster.earliest_mistake(bad) }
  score.roster.check() catch roster.NoPlayers(_) {}  // An empty score's lines are still read.
  score
}

fn read(notation: [u8]) -> List<(Text, Text)> {
  score = checked_score(notation) catch bad { fail bad.mistake }
  score.roster.entries.map((name, beats) => (copy name, beats.beats(0, beats.size).utf8_lossy()))
}

test "separators and comments are skipped, and a name that comes up again carries on" {
  expect read("# Final: round 1\n\n Zoë B : K s|1\t\nBo:\n  # Bo: KK\nZoë B:K\n")
    == [("Zoë B", "Ks1K"), ("Bo", "")]
}

test "a name carries on whether its accent is typed as one character or two" {
  expect read("Zo\u{eb}: KS\nZoe\u{308}: KS\n") == [("Zoë", "KSKS")]
}

test "mistakes" {
  expect read("KSHK") fails :no_name
  expect read("  : KSHK") fails :no_name
  expect read("A\u{1b}[2Jnn: K") fails :unprintable_name
  expect read(['A', ':', 0xff]) fails :not_utf8
  expect read("Zoë: K-S") fails :not_a_beat(7, '-')
  expect read("Ann: Ké") fails :not_a_beat(7, 'é')
  expect read("Ann: KS Bo: SK") fails :not_a_beat(11, ':')
}

// The claims on `add_beats` share `is_beat` and `is_separator` with the code, so this spells them
// out.
test "the beats are just the ASCII letters and digits, and the separators a space, a tab and |" {
  drums = "ABCDEFGHIJKLMNOPQRSTUVWXYZabcdefghijklmnopqrstuvwxyz0123456789"
  byte = u8(each(0..256))
  notation = concat(["Ann: K", [byte], "S"])
  if drums.bytes.has(byte) {
    expect read(notation) == [("Ann", "K{Char(byte)}S")]
  } else if " \t|".bytes.has(byte) {
    expect read(notation) == [("Ann", "KS")]
  } else if byte == '\n' {
    expect read(notation) fails :no_name
  } else if byte < 128 {
    expect read(notation) fails :not_a_beat(7, _)
  } else {
    expect read(notation) fails :not_utf8
  }
}

test "a performance is written in bars" {
  expect write("Ann", "KSHKSKHSHKHSK", 2) == "Ann: KS HK SK HS HK\nAnn: HS K\n".bytes
}

test "what's written reads back the same" (moves: slow.Moves, bar_size: slow.Count) {
  beats = slow.play([:kick]) + slow.play(moves)
  expect read(write("Ann", beats, bar_size)) == [("Ann", beats.utf8_lossy())]
}

fn any_blank() -> Text {
  blanks = [" ", "\t", "\u{a0}", "\u{2003}", "\u{3000}", "\u{200b}", "\u{2060}", "\u{feff}"]
  var blank = ""
  for _ in 0..Sim.below(3) { blank.add(sim.one_of(blanks)) }
  blank
}

// This starts from what was played, so it shares no rule with the reader.
test "a score reads as it looks, however its names and the space around them were typed" (
  lines: u8,
) {
  band = [("Ann", "Ann"), ("An", "An"), ("Zoë B", "Zoe\u{308} B"), ("수", "\u{1109}\u{116e}")]
  var notation = "", played = Map<Text, Text>()
  for _ in 0..lines % 16 {
    (name, decomposed) = sim.one_of(band)
    beats = sim.one_of(["", "K", "SH"])
    played.get_or_insert(name, "").add(beats)
    notation.add("{any_blank()}{sim.one_of([name, decomposed])}{any_blank()}: {beats}\n")
    if Sim.below(2) == 0 {
      notation.add(
        "{any_blank()}{sim.one_of(["", "# Round 2", "# Note: good luck", "#Ann: KK"])}\n"
      )
    }
  }

  expect read(notation) == played.into_list()
}

test "whatever ends its lines, a score is read in full or refused" {
  ending = each("\n", "\r\n", "\r", "\r\r\n", "\u{b}", "\u{c}", "\u{85}", "\u{2028}", "\u{2029}")
  line = each("", "# Final", "Ann:")
  played = read("Ann: K\n{line}{ending}Bo: SS\n") catch _ {
    expect ending is not "\n" | "\r\n"
    return
  }

  expect played == [("Ann", "K"), ("Bo", "SS")]
}

test "a line that starts with # is refused just if it could be a numbered player's" (_run: u8) {
  digits = "0123456789".char_list()
  for next in digits + " \u{200b}#/:A٧７²".char_list() {
    for ending in ["", " of 3", ":", "2 Ann: KK", " at 7:30"] {
      notation = "Bo: K\n{any_blank()}#{next}{ending}{sim.one_of(["\n", "\r\n"])}Bo: S"
      if digits.has(next) and ending.contains(":") {
        _ = read(notation) catch mistake {
          expect "{mistake}".contains("drop the #")
          continue
        }

        panic("a player went unread")
      }

      expect read(notation) == [("Bo", "KS")]
    }
  }
}

// The plain reader, which takes a line at a time and checks all of it.
fn plain_read(notation: [u8]) -> List<(Text, Text)> {
  var performances = Map<Text, Text>()
  for index, line in notation.lines() {
    plain_add_line(edit performances, line) catch mistake {
      fail BadLine { number: index + 1, mistake }
    }
  }

  performances.into_list()
}

fn plain_add_line(edit performances: Map<Text, Text>, line: [u8]) {
  text = line.utf8() else fail Mistake.not_utf8
  is_comment = trim_blanks(text).starts_with("#")
  if is_comment and trim_blanks(text).chars.any(is_line_break) { fail Mistake.break_in_comment }
  for digit in 0..=9 {
    if trim_blanks(text).starts_with("#{digit}") and text.contains(":") {
      fail Mistake.numbered_comment
    }
  }

  if text.is_blank() or is_comment { return }

  (label, some(notation)) = text.cut(':') else fail Mistake.no_name
  name = unicode.nfc(trim_blanks(label))
  if name.is_empty() { fail Mistake.no_name }
  if name.char_list().any(c => c.is_unsafe_to_print()) { fail Mistake.unprintable_name }
  for earlier, _ in performances {
    if earlier != name and plain_is_alike(earlier, name) { fail Mistake.name_clash(name, earlier) }
  }

  if notation.bytes.find_where(c => not is_beat(c) and not is_separator(c)) is some(at) {
    // All that comes before it in the notation is ASCII, so a character starts here.
    (found, _) = notation.decode_char(at) else panic("the line is UTF-8")
    fail Mistake.not_a_beat(label.char_count() + 1 + at + 1, found)
  }

  performances.get_or_insert(name, "").add(notation.bytes.filter(c => is_beat(c)).utf8_lossy())
}

// This is enough for the names that `any_line` makes. reading.tests has other spaces and alphabets.
fn plain_is_alike(one: Str, other: Str) -> Bool {
  unicode.equals_no_case(one.replace(" ", ""), other.replace(" ", ""))
}

fn any_line() -> List<u8> {
  labels = ["Ann:", "Ann:", "Bo:", "Bo  :", " Bo:", "Anna:", "Zoë:", "\u{a0}# 1:", "#1", "\u{c}#"]
  slips = ["\u{a0}#1:", "#1:", "ann:", "B o:", "ZOË:"]
  label = if Sim.below(12) == 0 { sim.one_of(slips) } else { sim.one_of(labels) }
  var line = copy label.bytes
  for _ in 0..Sim.below(5) {
    line.extend(sim.one_of([" ", "\t|", "K", "KSH", "T", "c0w8e11", "KSHS".repeat(16)]))
  }

  if Sim.below(12) == 0 {
    line.insert(Sim.below(line.size + 1), sim.one_of([u8(0), 0x1b, 0xff, '\r', '\n', ':', '-']))
  }

  line + sim.one_of(["\n", "\r\n", "\n \r\n"]).bytes
}

test "a score reads as it would a line at a time, mistakes and all" (lines: u8) {
  whole = List.filled_by(lines % 16, _ => any_line()).flatten()
  notation = whole[..max(whole.size - Sim.below(3), 0)]
  expected = plain_read(notation) catch bad {
    _ = checked_score(notation) catch found {
      expect found == bad
      return
    }

    panic("the mistake was missed")
  }

  expect read(notation) == expected
}
