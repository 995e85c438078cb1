import system { FakeDisk }
import ./reading
import ./slow

with Fs, Disk, FileInfo, FileControl = FakeDisk.new()

// Each player's name and beats, as a verdict would show them.
fn read(notation: [u8]) -> List<(Text, Text)> {
  Fs.files["tab"] = copy notation
  tab = reading.read_tab("tab")
  tab.players().map(player => {
    kit = player.kit else panic("a tab's players have kits")
    beats = player.beats.beats(0, player.beats.size)
    (copy player.name, beats.map(beat => kit.spell(beat)).join(" "))
  })
}

fn mistake_in(notation: [u8]) -> (Int, Mistake)? {
  _ = read(notation) catch BadLine(bad) { return (bad.number, bad.mistake) }
  none
}

test "each column is a beat, and a drum with no row in a staff is silent" {
  expect read("Ann:\nHH|x-x|-|\nBD|o--|1|\n\nT|-o\nt|oo\n") == [("Ann", "BD+HH - HH BD t T+t")]
}

test "a blank line or a name ends a staff, and a comment doesn't" {
  expect read("Ann:\nK|x\n# Note: K|x\nS|x") == [("Ann", "K+S")]
  between = each("", " \t", "\u{a0}", "Ann:", "Bo:\nAnn:")
  expect read("Ann:\nK|x\n{between}\nS|x")[0] == ("Ann", "K S")
}

test "names, comments and line endings are read as in a score" {
  expect read("\u{feff}# Final\r\n Zo\u{eb} : \t\r\nK|x\r\nBo:\n\u{feff}Zoe\u{308}:\nS|x")
    == [("Zoë", "K S"), ("Bo", "")]
  expect mistake_in("Ann:\n#7 Bo:\nK|x") == (2, :numbered_comment)
  expect mistake_in("Ann:\n# Final\rK|x") == (2, :break_in_comment)
  expect mistake_in("A\u{1b}nn:") == (1, :unprintable_name)
  expect mistake_in("Ann:\nBo:\nann: K\n") == (3, :name_clash("ann", "Ann"))
  expect mistake_in("Ann:\nK|x\r") == (2, :not_a_cell(4, '\r'))
  expect mistake_in(concat(["Ann:\n", each("", "#", "Bo:", "K|", "K|?"), [0xff]])) == (2, :not_utf8)
}

test "spaces and tabs can stand around a drum's name and at the end of a row" {
  expect read("Ann:\n \tHH \t|x-| \t\nBD|-o|\n\n7|\n") == [("Ann", "HH BD")]
}

test "a row can stop after any cell or bar line, and its drum is then silent" {
  (row, beats) = each(
    ("|", "HH - HH -"),
    ("|o", "HH+SD - HH -"),
    ("|-o", "HH SD HH -"),
    ("|-o|", "HH SD HH -"),
    ("|-o|o", "HH SD HH+SD -"),
    ("|--|-o", "HH - HH SD"),
  )
  expect read("Ann:\nHH|x-|x-|\nSD{row}{each("", " \t", "\r\n")}") == [("Ann", beats)]
}

test "a short row shortens neither its staff nor the rows below it" {
  expect read("Ann:\nHH|x-|--|\nCC|x\nSD|--|-o|\n\nHH|-x\nSD|") == [("Ann", "CC+HH - - SD - HH")]
}

test "a row can run past those above it, which lengthens the staff" {
  (ending, more) = each(("o", " SD"), ("-", " -"), ("|", ""))
  expect read("Ann:\nHH|x-x-|x-x-|\nCC|\nSD|--o-|--o-|{ending}")
    == [("Ann", "HH - HH+SD - HH - HH+SD -{more}")]
}

test "a short row has to line up as far as it goes" {
  row = each("|--o|", "|--o-o", "|--o--", "||")
  expect mistake_in("Ann:\nHH|x-x-|x-x-|\n{each("CC|", "BD|o---|")}\nSD{row}") == (4, :uneven_row)
  expect mistake_in("Ann:\nSD{row}\nCC|\nHH|x-x-|x-x-|") == (4, :uneven_row)
}

// These two are a slow model of a staff, from the notation's words. A row is what follows its
// opening bar line.
fn line_up(a: Str, b: Str) -> Bool {
  every at in 0..min(a.size, b.size) { (a[at] == '|') == (b[at] == '|') }
}

fn slow_beats(rows: [(Str, Str)]) -> Text {
  var beats = List<Text>()
  for at in 0..(rows.map(((_, row)) => row.size).max() else 0) {
    if rows.any(((_, row)) => row.get(at) == '|') { continue }
    struck = rows.filter(((_, row)) => row.get(at) == 'o').map(((drum, _)) => copy drum)
    beats.push(if struck.is_empty() { "-" } else { struck.join("+") })
  }

  beats.join(" ")
}

// It has every order of any three rows, and the model's answer doesn't depend on the order.
test "a staff is read if every two rows line up, with each stroke in the column where it stands" {
  rows = all_texts(["o", "-", "|"], 3)
  top = rows[each(0..rows.size)]
  for middle in rows {
    for bottom in rows {
      notation = "Ann:\nA|{top}\nB|{middle}\nC|{bottom}\n"
      if not line_up(top, middle) {
        expect mistake_in(notation) == (3, :uneven_row)
      } else if not line_up(top, bottom) or not line_up(middle, bottom) {
        expect mistake_in(notation) == (4, :uneven_row)
      } else {
        expect read(notation) == [("Ann", slow_beats([("A", top), ("B", middle), ("C", bottom)]))]
      }
    }
  }
}

test "a short row is still its drum's one row in the staff, and one of the player's 32" {
  expect mistake_in("Ann:\nHH|x-x-|x-x-|\nCC|\nSD|--o\nCC|x---|\n") == (5, :second_row("CC"))
  rows = List.filled_by(31, drum => "D{drum}|\n").join("")
  expect read("Ann:\nHH|x-|\n{rows}") == [("Ann", "HH -")]
  expect mistake_in("Ann:\nHH|x-|\n{rows}CC|") == (34, :too_many_drums)
}

test "mistakes" {
  expect mistake_in("Ann: {each("K", "\u{a0}", ":", "# 1", "K|x")}") == (1, :text_after_name)
  expect mistake_in("# Ann:\nK|x\nAnn:") == (2, :row_before_name)
  expect mistake_in("Ann:\nK|x x|") == (2, :not_a_cell(4, ' '))
  expect mistake_in("Ann:\nHH|x-|x|\nSD|-|-o|") == (3, :uneven_row)
  expect mistake_in("Ann:\nHH|x\nSD|x\n#\nHH|-") == (5, :second_row("HH"))
  expect read("# Nobody came\n\n") fails roster.NoPlayers {}
}

test "a line that's of no kind is refused" {
  line = each("KSH", "|x-|", "H H|x-|", "É|x|", "\u{a0}K|x|", "K-|x|", " :")
  expect mistake_in("Ann:\n{line}") == (2, :no_name_or_row)
}

test "a line that starts as a row does is a row, even if it has a colon" {
  (line, column, found) = each(
    ("HH|x-x-|:", 9, ':'),
    (" \tHH \t|x-|: ", 11, ':'),
    ("HH|:x-x-:|", 4, ':'),
    ("A|B:", 4, ':'),
    ("Ann | Bo:", 6, ' '),
  )
  expect mistake_in("{each("#", "Ann:")}\n{line}\nSD|--o-|") == (2, :not_a_cell(column, found))
}

test "any other line with a bar line before its colon is of no kind" {
  name = each("Jo Ann|B", "|A", "Zoë|B", "A-|B")
  expect mistake_in("{name}:\nK|x") == (1, :no_name_or_row)
}

test "the strokes are just the ASCII letters and digits" {
  strokes = "ABCDEFGHIJKLMNOPQRSTUVWXYZabcdefghijklmnopqrstuvwxyz0123456789"
  byte = u8(each(0..256))
  notation = concat(["Ann:\nK|", [byte], "x"])
  match byte {
    _ if strokes.bytes.has(byte) => expect read(notation) == [("Ann", "K K")]
    '-' => expect read(notation) == [("Ann", "- K")]
    '|' => expect read(notation) == [("Ann", "K")]
    '\n' => expect mistake_in(notation) == (3, :no_name_or_row)
    128..=255 => expect mistake_in(notation) == (2, :not_utf8)
    else => expect mistake_in(notation) == (2, :not_a_cell(3, Char(byte)))
  }
}

// Every text of up to `most` of these pieces.
fn all_texts(pieces: [Str], most: Size) -> List<Text> {
  if most == 0 { return [""] }
  shorter = all_texts(pieces, most - 1)
  var texts: List<Text> = [""]
  for piece in pieces {
    for ending in shorter { texts.push("{piece}{ending}") }
  }

  texts
}

test "a row is refused if it ends in a count, and otherwise each of its cells is a beat" {
  numbers = all_texts(["0", "9"], 3).filter(digits => digits != "")
  counts = numbers.flat_map(n => ["|x{n}", "|X{n}", "|{n}x", "|{n}X"])
  (opening, spaces) = each(("", ""), ("|", ""), ("o-|", ""), ("o-|", " \t"))
  for ending in all_texts(["x", "X", "0", "9", "o", "-", "|"], 4) {
    cells = "{opening}{ending}"
    notation = "Ann:\nSD|{cells}{spaces}\n"
    if counts.any(count => cells.ends_with(count)) {
      expect mistake_in(notation) == (2, :repeat_count)
    } else {
      beats = cells.replace("|", "").bytes.map(cell => if cell == '-' { "-" } else { "SD" })
      expect read(notation) == [("Ann", beats.join(" "))]
    }
  }
}

test "a count is refused as a count, whatever is above its row" {
  above = each("#\n#", "Ann:\nHH|x--|x--|", "Ann:\nHH|x--|", "Ann:\nHH|x-|", "Ann:\nSD|o--|xx")
  count = each("x2", "X16", "4x", "x12345678901234567890")
  expect mistake_in("{above}\nSD|o--|{count}{each("", "\r\n")}") == (3, :repeat_count)
}

test "whatever a line holds, it starts no player with a bar line in their name" {
  for line in all_texts(["B", "|", ":", "-", " ", "\u{a0}", "#", "é"], 4) {
    notation = "Ann:\n{line}\nSD|o\n"
    (label, after_colon) = line.cut(':')
    is_comment = line.replace("\u{a0}", " ").trim().starts_with("#")
    if is_comment {
      expect read(notation) == [("Ann", "SD")]
    } else if after_colon is not none and label.has('|') {
      expect mistake_in(notation) is some((2, :no_name_or_row | :not_a_cell(_, _)))
    } else if mistake_in(notation) is none {
      expect read(notation).all(((name, _)) => not name.has('|'))
      expect read(notation).size == if after_colon is none { 1 } else { 2 }
    }
  }
}

test "each player can name 32 drums, whether or not they're struck" {
  rows = List.filled_by(32, drum => "D{drum}|-\n").join("")
  full = "Ann:\n{rows}Bo:\nK|x\nAnn:\n{rows}\n"
  expect read(full) == [("Ann", "- -"), ("Bo", "K")]
  expect mistake_in("{full}D0|x\nK|-\nS|?") == (71, :too_many_drums)
}

// Eight rows, whose columns spell the numbers from `first` to `last` in binary.
fn counting(first: Int, last: Int) -> Text {
  var rows = ""
  for drum in 0..8 {
    rows.add("D{drum}|")
    for number in first..=last {
      rows.add(if (number >> drum) & 1 == 1 { "x" } else { "-" })
    }

    rows.add("\n")
  }

  rows
}

test "each player can strike 200 sets, and rest too" {
  full = "Ann:\n{counting(0, 150)}Bo:\n{counting(56, 255)}Ann:\n{counting(100, 200)}\n"
  expect mistake_in(full + counting(0, 200)) is none
  expect mistake_in(full + counting(201, 201)) == (36, :too_many_sets)
  expect mistake_in("Ann:\n{counting(1, 200)}\n{counting(201, 201)}") == (18, :too_many_sets)
}

test "a staff with too many sets comes before the mistakes below its last row" {
  below =
    each("", "# Fine\n", "\n?", "ann:", "Bo: K", ":", "#7 Bo:", "#7 Bo:\n#\rK\n\n", "#7:\nBo:")
  expect mistake_in("Ann:\n{counting(1, 201)}{below}") == (9, :too_many_sets)
}

test "but only if it's otherwise sound, and nothing above that row is wrong" {
  (rows, silent_row) = (counting(1, 201), "K|{"-".repeat(201)}")
  expect mistake_in("Ann:\n{rows}K|-|") == (10, :uneven_row)
  expect mistake_in("Ann:\n{rows}K|-") == (10, :too_many_sets)  // A short row is sound.
  expect mistake_in("Ann:\n{rows}K|-:") == (10, :not_a_cell(4, ':'))
  expect mistake_in("Ann:\n{rows}K K|-") == (10, :no_name_or_row)
  expect mistake_in("Ann:\n{rows}#7 Bo:\n#\rK\n{silent_row}") == (10, :numbered_comment)
  expect mistake_in("Ann:\nann:\n{rows}") == (2, :name_clash("ann", "Ann"))
}

test "a bad comment comes before the mistakes below it, and is never dropped" {
  below = each("", "\n", "ann:", "Bo: K", "S|x", "S|?", "K|x", "#\rK", "# Fine")
  expect mistake_in("Ann:\n{each("#", "K|x")}\n#7 Bo:\n{below}") == (3, :numbered_comment)
}

test "a performance is written in bars and staves" {
  expect write("Ann", "KSKSKSKSKSS", "KS", 2)
    == "Ann:\nK|x-|x-|x-|x-|x-|\nS|-x|-x|-x|-x|-x|\n\nK|-|\nS|x|\n".bytes
}

test "what's written reads back the same" (moves: slow.Moves, bar_size: slow.Count) {
  beats = slow.play(moves)
  expect read(write("Ann", beats, "KSH", bar_size))
    == [("Ann", beats.map(beat => "{Char(beat)}").join(" "))]
}
