// These tests run the real main on a simulated machine.
import sim
import server/scenarios { CommandResult, run_command, start_command, write_file }
import ./slow
import ./solo

const final = "# The final\nAnn: K S H K | S K H S | K H\r\nBo:  S K H S | H K S H | K S\n"

fn with_referee(scene: fn()) {
  scenarios.run(main, autostart: false, files: [("final.txt", final)], scene)
}

fn lost(lines: [Str]) -> CommandResult {
  CommandResult { exit_code: 1, stdout: lines.join("\n") + "\n" }
}

fn nobody_lost(summaries: [Str]) -> CommandResult {
  CommandResult {
    stdout: summaries.join("\n") + "\n\nNobody loses: no phrase was played twice running.\n",
  }
}

fn refused(message: Str) -> CommandResult {
  CommandResult { exit_code: 2, stderr: "referee: {message}\n" }
}

test "the loser is named, with the stutter that finished first" with scenarios {
  expected = lost([
    "Ann: 10 beats, 1 stutter, the first ending on beat 10",
    "Bo: 10 beats, 2 stutters, the first ending on beat 9",
    "",
    "Bo loses on beat 9, for playing 3 beats twice running:",
    "  SHK  (beats 4 to 6)",
    "  SHK  (beats 7 to 9)",
  ])

  with_referee(() => {
    expect run_command("judge final.txt") == expected
    expect run_command("judge", input: final) == expected
    expect run_command("judge -", input: final) == expected
  })
}

test "a byte-order mark is dropped from the start, and the last line needs no ending"
    with scenarios {
  with_referee(() => {
    expect run_command("judge", input: "\u{feff}Ann: K\r\nAnn: S").stdout
      .starts_with("Ann: 2 beats, clean\n\n")
    expect run_command("judge", input: "\u{feff}") == refused("there are no players")
  })
}

test "rounds that were each saved with a byte-order mark can be joined" with scenarios {
  round = "\u{feff}Ann: KS\r\n"
  with_referee(() => {
    expect run_command("judge", input: round + round) == lost([
      "Ann: 4 beats, 1 stutter, the first ending on beat 4",
      "",
      "Ann loses on beat 4, for playing 2 beats twice running:",
      "  KS  (beats 1 to 2)",
      "  KS  (beats 3 to 4)",
    ])
  })
}

fn clash(line: Int, later: Str, earlier: Str) -> CommandResult {
  refused(
    "line {line}: \"{later}\" and \"{earlier}\" differ only in capitals or spaces: "
      + "type one player's name the same way each time, or tell two players further apart"
  )
}

test "a name that's typed two ways is refused" with scenarios {
  with_referee(() => {
    expect run_command("judge", input: "Ann: KS\nBo: KSHKK\nann: KS\n") == clash(3, "ann", "Ann")

    write_file("final.txt", "Ann Lee: KSH\nBo: KSHK\nAnn  Lee: KSH\n")
    expect run_command("judge final.txt --all") == clash(3, "Ann  Lee", "Ann Lee")
  })
}

test "a clash of names comes before a bad beat, unless that's on an earlier line" with scenarios {
  with_referee(() => {
    expect run_command("judge", input: "Zoë: KS\nZ\u{200b}OE\u{308}: KS\nBo: K?\n")
      == clash(2, "Z\u{200b}OË", "Zoë")
    expect run_command("judge", input: "Ann: K\nann: ?\n") == clash(2, "ann", "Ann")
    expect run_command("judge", input: "Ann: ?\nann: K\n")
      == refused("line 1: '?' in column 6 isn't a beat: a beat is a letter from A to Z or a digit")
  })
}

test "an accent makes another player, however it's typed" with scenarios {
  with_referee(() => {
    expect run_command("judge", input: "Zoe: KS\nZoë: KS\n Zoe\u{308} : H\n")
      == nobody_lost(["Zoe: 2 beats, clean", "Zoë: 3 beats, clean"])
  })
}

test "a player's number isn't taken for a comment" with scenarios {
  advice = "this could be a player or a comment: "
    + "drop the # for a player, or put a space after it for a comment"
  with_referee(() => {
    expect run_command("judge", input: "#7 Ann: KK\nBo: KSHH\n") == refused("line 1: {advice}")
    expect run_command("judge", input: "Bo: KSHH\n  #7 Ann: KK\nbo: K\n")
      == refused("line 2: {advice}")
    expect run_command("judge", input: "Bo: KSHH\nbo: K\n#7 Ann: KK\n") == clash(2, "bo", "Bo")
  })
}

test "a comment can have a number or a colon, and a name can end with a number" with scenarios {
  with_referee(() => {
    expect run_command("judge", input: "#1 of 3\n# 7 Ann: KK\n#Ann: KK\nBo #7: KSHH\n") == lost([
      "Bo #7: 4 beats, 1 stutter, the first ending on beat 4",
      "",
      "Bo #7 loses on beat 4, for playing 1 beat twice running:",
      "  H  (beat 3)",
      "  H  (beat 4)",
    ])
  })
}

test "a comment can't lose the duel" with scenarios {
  indent = each("\u{a0}", "\u{feff}")
  with_referee(() => {
    expect run_command("judge", input: "Ann: KS\n{indent}# Note: good luck\n")
      == nobody_lost(["Ann: 2 beats, clean"])
  })
}

test "a comment that ends with a lone CR doesn't hide the players after it" with scenarios {
  with_referee(() => {
    expect run_command("judge", input: "Cy: K\n# Final\rAnn: KK\rBo: KS\r")
      == refused("line 2: the comment has a line break in it: end each line with LF or CR LF")
  })
}

test "nobody loses a clean duel" with scenarios {
  with_referee(() => {
    expect run_command("judge", input: "Ann: KSkS\nBo: K\nCy:")
      == nobody_lost(["Ann: 4 beats, clean", "Bo: 1 beat, clean", "Cy: 0 beats, clean"])
  })
}

test "players who stutter on the same beat lose together, even across lines" with scenarios {
  with_referee(() => {
    expect run_command("judge", input: "Ann: KS\nBo: KSH\nAnn: KS\nBo: H") == lost([
      "Ann: 4 beats, 1 stutter, the first ending on beat 4",
      "Bo: 4 beats, 1 stutter, the first ending on beat 4",
      "",
      "It's a tie: 2 players stuttered on the same beat.",
      "",
      "Ann loses on beat 4, for playing 2 beats twice running:",
      "  KS  (beats 1 to 2)",
      "  KS  (beats 3 to 4)",
      "",
      "Bo loses on beat 4, for playing 1 beat twice running:",
      "  H  (beat 3)",
      "  H  (beat 4)",
    ])
  })
}

test "a thousand-beat phrase is shown by its ends" with scenarios {
  // The cowbell, which the solo never plays, keeps the join from making a shorter stutter.
  phrase = solo.compose(999).utf8_lossy() + "C"
  shown = "{phrase[..24]}...{phrase[976..]}"
  with_referee(() => {
    expect run_command("judge", input: "Ann: {phrase} {phrase}") == lost([
      "Ann: 2,000 beats, 1 stutter, the first ending on beat 2,000",
      "",
      "Ann loses on beat 2,000, for playing 1,000 beats twice running:",
      "  {shown}  (beats 1 to 1,000)",
      "  {shown}  (beats 1,001 to 2,000)",
    ])
  })
}

test "--all lists each player's ranges" with scenarios {
  with_referee(() => {
    expect run_command("judge --all", input: "Ann: KSKSKHH\nBo: KSH\nCy: KKKKKK") == lost([
      "Ann: 7 beats, 3 stutters, the first ending on beat 4",
      "  2 beats twice, starting on beats 1 to 2",
      "  1 beat twice, starting on beat 6",
      "Bo: 3 beats, clean",
      "Cy: 6 beats, 9 stutters, the first ending on beat 2",
      "  1 beat twice, starting on beats 1 to 5",
      "  2 beats twice, starting on beats 1 to 3",
      "  3 beats twice, starting on beat 1",
      "",
      "Cy loses on beat 2, for playing 1 beat twice running:",
      "  K  (beat 1)",
      "  K  (beat 2)",
    ])
  })
}

type Band = List<(slow.Count, slow.Moves)> where 1 <= it.size <= 4

test "the losers are those whom a listener would stop first" (band: Band) with scenarios {
  performances = band.map(((opening, moves)) => solo.compose(opening / 4) + slow.play(moves))
  var input = "", expected = List<Text>()
  for i, beats in performances { input.add("P{i}: {beats.utf8_lossy()}\n") }
  for heard in 1..=(performances.map(beats => beats.size).max() else 0) {
    for i, beats in performances {
      for (length, _) in slow.stutters(beats.first_items(heard)) {
        expected.push(
          "P{i} loses on beat {heard}, for playing {length.with_noun("beat")} twice running:"
        )
      }
    }

    if not expected.is_empty() { break }
  }

  with_referee(() => {
    result = run_command("judge", input: input)
    expect result.stdout.lines()
        .filter(line => line.starts_with("P") and line.ends_with(":"))
        .join("\n")
      == expected.join("\n")
    expect result.exit_code == if expected.is_empty() { 0 } else { 1 }
  })
}

test "a score that can't be read gets no verdict" with scenarios {
  with_referee(() => {
    expect run_command("judge x") == refused("\"x\": no such file or folder")
    expect run_command("judge", input: "# Nobody came\n") == refused("there are no players")
    expect run_command("judge", input: "Ann: KK\n\nKSH")
      == refused("line 3: expected a name, a colon and beats, as in \"Ann: KSHK\"")
    expect run_command("judge", input: [0xff]) == refused("line 1: the line isn't UTF-8")
    expect run_command("judge", input: "A\u{1b}nn: K")
      == refused("line 1: the name has a character that can't be printed")
    expect run_command("judge", input: "Ann: K-S")
      == refused("line 1: '-' in column 7 isn't a beat: a beat is a letter from A to Z or a digit")
  })
}

// This many kilobytes of comments.
fn padding(kilobytes: Size) -> Text { "#{"-".repeat(998)}\n".repeat(kilobytes) }

// Saves the corrected version over the draft, at each of the referee's file operations in turn.
// Both are clean, but the start of one and the end of the other make a stutter.
fn check_saves(command: Str, draft: Str, corrected: Str, operations: Int) {
  operation = each(1..=operations)
  with_referee(() => {
    write_file("entry", draft)
    (result, save) = sim.pause_at_file_operation(
      operation,
      1m,
      () => run_command("{command} entry"),
      _ => write_file("entry", corrected),
    )

    if operation == operations { expect save is none }  // So no operation was left out.
    if save is none or result.exit_code != 2 {
      expect result == run_command(command, input: draft)
    } else {
      expect result == refused("\"entry\": it has changed since it was read")
    }
  })
}

test "a score that's saved while it's read is judged as one version, or refused" with scenarios {
  set_time_limit(120s)

  // The smaller file takes several reads, and the larger is read in pieces.
  (kilobytes, operations) = each((10, 20), (1100, 80))
  interval = padding(kilobytes)
  check_saves("judge", "Ann: K\n{interval}Ann: S\n", "Ann: S\n{interval}Ann: K\n", operations)
}

test "a tab that's saved while it's read is judged as one version, or refused" with scenarios {
  interval = padding(10)
  check_saves("judge --tab", "Ann:\nK|x\n\n{interval}S|x\n", "Ann:\nS|x\n\n{interval}K|x\n", 20)
}

const uneven = "the cells and bar lines don't line up with those of a row above it in the staff"

test "a tab is judged by the drums that are struck together" with scenarios {
  ann = "Ann:\nHH|x-x-|x-x-|\nSD|--o-|--o-|\nBD|o---|o---|\n"
  with_referee(() => {
    expect run_command("judge --tab", input: "{ann}\nBo:\nHH|xx--|---x|\nBD|o---|o--o|\n") == lost([
      "Ann: 8 beats, 1 stutter, the first ending on beat 8",
      "Bo: 8 beats, clean",
      "",
      "Ann loses on beat 8, for playing 4 beats twice running:",
      "  BD+HH - HH+SD -  (beats 1 to 4)",
      "  BD+HH - HH+SD -  (beats 5 to 8)",
    ])
  })
}

test "a tab's players can tie, across staves and on their own drums" with scenarios {
  with_referee(() => {
    write_file(
      "final.tab",
      "Ann:\nkick |o-o|\n# the snare comes in\nSnare|xx-|\nBo:\nT|o--\nt|-o-\n\nT|o\n\nt|O-\n"
        + "Ann:\n  Snare|Xg|  \n  kick |1-|\n\nkick|o|\nride|-|\n",
    )
    expect run_command("judge final.tab --tab") == lost([
      "Ann: 6 beats, 1 stutter, the first ending on beat 6",
      "Bo: 6 beats, 1 stutter, the first ending on beat 6",
      "",
      "It's a tie: 2 players stuttered on the same beat.",
      "",
      "Ann loses on beat 6, for playing 3 beats twice running:",
      "  Snare+kick Snare kick  (beats 1 to 3)",
      "  Snare+kick Snare kick  (beats 4 to 6)",
      "",
      "Bo loses on beat 6, for playing 3 beats twice running:",
      "  T t -  (beats 1 to 3)",
      "  T t -  (beats 4 to 6)",
    ])
  })
}

test "a tab's rows can stop short" with scenarios {
  rows = "HH|x-x-|x-x-|\nSD|--o-|--o\nBD|o---|"
  with_referee(() => {
    expect run_command("judge --tab", input: "Ann:\n{rows}\nCC|x\n\nBo:\n{rows}o\n") == lost([
      "Ann: 8 beats, clean",
      "Bo: 8 beats, 1 stutter, the first ending on beat 8",
      "",
      "Bo loses on beat 8, for playing 4 beats twice running:",
      "  BD+HH - HH+SD -  (beats 1 to 4)",
      "  BD+HH - HH+SD -  (beats 5 to 8)",
    ])
    expect run_command(
      "judge --tab --all",
      input: "Cy:\nSD|--o-|\nBD|o\n\nSD|--o-|--|\nBD|o---|o\n",
    )
      == lost([
        "Cy: 10 beats, 3 stutters, the first ending on beat 8",
        "  4 beats twice, starting on beats 1 to 3",
        "",
        "Cy loses on beat 8, for playing 4 beats twice running:",
        "  BD - SD -  (beats 1 to 4)",
        "  BD - SD -  (beats 5 to 8)",
      ])

    write_file(
      "final.tab",
      "Ann:\r\nSD|-o--|----|\r\n# no crash today\r\nCC|\r\nBD|o \t\r\n"
        + "Bo:\r\nHH|x-|--|\r\nBD|-o|\r\nSD|--|o",
    )
    expect run_command("judge --tab final.tab")
      == nobody_lost(["Ann: 8 beats, clean", "Bo: 4 beats, clean"])
  })
}

test "a short row can be on top" with scenarios {
  rows = each("CC|x\nHH|x-x-|", "HH|x-x-|\nCC|x", "HH|x-x-\nSD|--o-|")
  with_referee(() => {
    expect run_command("judge --tab", input: "Ann:\n{rows}\n")
      == nobody_lost(["Ann: 4 beats, clean"])
  })
}

test "a staff is as long as its longest row, wherever that is" with scenarios {
  ann = "Ann:\nCC|x\nHH|x-x-\nSD|--o-|\nBD|o---|o\n"
  bo = "Bo:\nCC|\nBD|o---|o\nSD|--o-|--o\nHH|x-x-|x-x-|\n"
  with_referee(() => {
    expect run_command("judge --tab --all", input: "{ann}\n{bo}") == lost([
      "Ann: 5 beats, clean",
      "Bo: 8 beats, 1 stutter, the first ending on beat 8",
      "  4 beats twice, starting on beat 1",
      "",
      "Bo loses on beat 8, for playing 4 beats twice running:",
      "  BD+HH - HH+SD -  (beats 1 to 4)",
      "  BD+HH - HH+SD -  (beats 5 to 8)",
    ])
  })
}

test "the row that's refused is the first that fails to line up with one above it" with scenarios {
  with_referee(() => {
    expect run_command("judge --tab", input: "Ann:\nCC|x\nHH|x-x-|x-x-|\nBD|o\nSD|--o-o\n")
      == refused("line 5: {uneven}")
    expect run_command("judge --tab", input: "Ann:\nSD|--o|\nCC|x\nHH|x-x-|x-x-|\n")
      == refused("line 4: {uneven}")
  })
}

test "a short row that has dropped something is refused, and so is a second one" with scenarios {
  top = "Ann:\nHH|x-x-|x-x-|\n"
  with_referee(() => {
    expect run_command("judge --tab", input: "{top}BD|o\nSD|--o|\n") == refused("line 4: {uneven}")
    expect run_command("judge --tab", input: "{top}CC|\nBD|o---|\nSD|--o-o\n")
      == refused("line 5: {uneven}")
    expect run_command("judge --tab", input: "{top}CC|\nSD|--o\nCC|x---|\n")
      == refused("line 5: CC has a row in this staff already: end a staff with a blank line")
  })
}

test "a row with a repeat sign is refused in a tab, but is a name in a score" with scenarios {
  with_referee(() => {
    expect run_command("judge --tab", input: "Ann:\nHH|x-x-|:\nSD|--o-|:\n") == refused(
      "line 2: ':' in column 9 isn't a cell: a cell is -, a letter from A to Z or a digit"
    )
    expect run_command("judge", input: "A|B: KS|KS\nHH|x-x-|: K\n") == lost([
      "A|B: 4 beats, 1 stutter, the first ending on beat 4",
      "HH|x-x-|: 1 beat, clean",
      "",
      "A|B loses on beat 4, for playing 2 beats twice running:",
      "  KS  (beats 1 to 2)",
      "  KS  (beats 3 to 4)",
    ])
  })
}

test "a repeat sign starts no player in a tab, even if its row has no drum's name" with scenarios {
  expected = "expected a name and a colon, as in \"Ann:\", or a row, as in \"HH|x-x-|\""
  row = each("Hi-Hat|xxxx|:", "Hi Hat|xxxx|:", "|xxxx|:", "\u{a0}HH|x-x-|:")
  with_referee(() => {
    expect run_command("judge --tab", input: "Ann:\n{row}\nSD|oo--|\n")
      == refused("line 2: {expected}")
    expect run_command("judge", input: "{row} KS").stdout.contains("|: 2 beats, clean\n")
    expect run_command("judge --tab", input: "Ann:\n# HH|x-x-|:\n{row}\nSD|oo--|\n")
      == refused("line 3: {expected}")
  })
}

test "a row that ends in a repeat count is refused" with scenarios {
  advice = "the row ends in a repeat count: repeats must be written out"
  with_referee(() => {
    expect run_command("judge --tab", input: "Ann:\nSD|o--|x2\n") == refused("line 2: {advice}")
    expect run_command("judge --tab", input: "Ann:\nHH|x-x-|x-x-|\nBD|o\nSD|--o-|16X \t\nann:\n")
      == refused("line 4: {advice}")
  })
}

test "what only looks like a repeat count is strokes" with scenarios {
  with_referee(() => {
    expect run_command("judge --tab", input: "Ann:\nSD|x2\nBo:\nSD|o--|x2|\nCy:\nSD|o--|2\n")
      == lost([
        "Ann: 2 beats, 1 stutter, the first ending on beat 2",
        "Bo: 5 beats, 1 stutter, the first ending on beat 5",
        "Cy: 4 beats, clean",
        "",
        "Ann loses on beat 2, for playing 1 beat twice running:",
        "  SD  (beat 1)",
        "  SD  (beat 2)",
      ])
  })
}

test "a double-spaced tab's rows are played one after the other" with scenarios {
  with_referee(() => {
    expect run_command("judge --tab", input: "Ann:\nHH|x-x-|\nSD|--o-|\n").stdout
      .starts_with("Ann: 4 beats, clean\n")
    expect run_command("judge --tab", input: "Ann:\nHH|x-x-|\n\nSD|--o-|\n").stdout
      .starts_with("Ann: 8 beats, 1 stutter, the first ending on beat 4\n")
  })
}

test "silence never loses" with scenarios {
  with_referee(() => {
    expect run_command("judge --tab --all", input: "Ann:\nSD|----|----|\nBo:\nCy:\nSD|o---|---o|\n")
      == nobody_lost(["Ann: 8 beats, clean", "Bo: 0 beats, clean", "Cy: 8 beats, clean"])
  })
}

test "silence never hides a stutter" with scenarios {
  with_referee(() => {
    expect run_command("judge --tab --all", input: "Cy:\nSD|----|o--o|--o-|----|\n") == lost([
      "Cy: 16 beats, 6 stutters, the first ending on beat 8",
      "  3 beats twice, starting on beats 3 to 8",
      "",
      "Cy loses on beat 8, for playing 3 beats twice running:",
      "  - - SD  (beats 3 to 5)",
      "  - - SD  (beats 6 to 8)",
    ])
  })
}

test "a tab's phrase of more than 48 beats is shown by its ends" with scenarios {
  (length, shown) =
    each((48, "BD+CC{" -".repeat(47)}"), (49, "BD+CC{" -".repeat(23)} ...{" -".repeat(24)}"))
  rests = "-".repeat(length - 1)
  with_referee(() => {
    expect run_command("judge --tab", input: "Di:\n" + "CC|x{rests}|\nBD|o{rests}|\n\n".repeat(2))
      == lost([
        "Di: {2 * length} beats, 1 stutter, the first ending on beat {2 * length}",
        "",
        "Di loses on beat {2 * length}, for playing {length} beats twice running:",
        "  {shown}  (beats 1 to {length})",
        "  {shown}  (beats {length + 1} to {2 * length})",
      ])
  })
}

// The sets of drums that the generated playing has, as a verdict shows them.
table set_for(beat: u8) -> Str {
  'S'  => "SD"
  'H'  => "SD+hh"
  'T'  => "2+SD+hh"
  'C'  => "hh"
  else => "-"
}

// Strokes that happen to spell a count would be refused, so they're typed as README.md advises.
fn without_count(row: Str) -> Text {
  (bars, some(ending)) = row.cut_last('|') else panic("a row opens with a bar line")
  number = "3".repeat(max(ending.size - 1, 1))
  is_count = bars != "" and (ending == "x{number}" or ending == "{number}x")
  if is_count { "{bars}|{"x".repeat(ending.size)}" } else { row }
}

// Writes the playing as a tab, with its staves, bars, order of rows and strokes chosen at random.
// If rows may be short, all but one in each staff stop at some point after their last stroke.
fn any_tab(name: Str, beats: [u8], has_short_rows: Bool) -> Text {
  var tab = "{name}:\n", start = 0
  while start < beats.size {
    staff = beats[start..].first_items(1 + Sim.below(20))
    bars = staff.map(_ => sim.one_of(["", "", "|", "||"]))
    var drums: List<Str> = ["hh", "SD", "2", "ride"]
    full_row = sim.one_of(drums)
    while not drums.is_empty() {
      drum = drums.remove(Sim.below(drums.size))
      strokes = staff.map(beat => set_for(beat).split('+').has(drum))
      if not strokes.has(true) and drum != full_row and Sim.below(2) == 0 { continue }
      var row = "{drum}|"
      for at, is_struck in strokes {
        row.add(if is_struck { sim.one_of(["x", "O", "3"]) } else { "-" })
        row.add(bars[at])
      }

      if has_short_rows and drum != full_row {
        needed = max(row.trim_chars(ascii_set("-|")).size, drum.size + 1)
        row.truncate(needed + Sim.below(row.size - needed + 1))
      }

      tab.add(drum + without_count(row[drum.size..]))
      tab.add(sim.one_of(["\n", " \r\n", "\n# Note: loud\n"]))
    }

    tab.add(sim.one_of(["\n", "{name}:\n"]))
    start += staff.size
  }

  tab
}

// This starts from what was played, so it shares no rule with the reader.
test "the same playing gets the slow referee's verdict, however its tab is laid out" (
  moves: slow.Moves,
) with scenarios {
  kit = sim.one_of(["-SH", "--S", "-TC", "SHC"])
  beats = slow.play(moves).map(beat => kit["KSH".find(beat) else panic("it's one of the three")])
  with_referee(() => {
    result = run_command("judge --tab --all", input: any_tab("Ann", beats, false))
    for has_short_rows in [false, true] {
      expect run_command("judge --tab --all", input: any_tab("Ann", beats, has_short_rows))
        == result
    }

    (length, start) = slow.first_stutters(beats).first() else {
      expect result.exit_code == 0
        and result.stdout.starts_with("Ann: {beats.size.with_noun("beat")}, clean\n\n")
      return
    }

    count = slow.stutters(beats).size.with_noun("stutter")
    expect result.exit_code == 1
    expect result.stdout.lines()[0]
      == "Ann: {beats.size} beats, {count}, the first ending on beat {start + 2 * length}"
    if length <= 48 {
      phrase = beats[start..start + length].map(beat => set_for(beat)).join(" ")
      expect result.stdout.count("\n  {phrase}  (") == 2
    }
  })
}

test "a tab that can't be read gets no verdict" with scenarios {
  with_referee(() => {
    expect run_command("judge --tab", input: "Ann:\nHH|x-x-|x-x-|\nSD|--o|---o-|\nann:\n")
      == refused("line 3: {uneven}")
    expect run_command(
      "judge --tab",
      input: "Ann:\nHH|x-x-|\nSD|--o-|\n# second bar\nHH|x--x|\nSD|o o-|\n",
    ) == refused("line 5: HH has a row in this staff already: end a staff with a blank line")
    expect run_command("judge --tab", input: "Ann:\nSD|o o-|\n") == refused(
      "line 2: U+0020 in column 5 isn't a cell: a cell is -, a letter from A to Z or a digit"
    )
    expect run_command("judge --tab final.txt")
      == refused("line 2: there's more after the name's colon: put the rows on the lines below it")
    expect run_command("judge --tab", input: "# Nobody came\n") == refused("there are no players")
  })
}

test "the million-beat solo passes its audit" with scenarios {
  set_time_limit(120s)
  with_referee(() => {
    expect run_command("boast") == nobody_lost(["Referee: 1,000,000 beats, clean"])
  })
}

test "a repeat planted on the solo's last beat is caught" with scenarios {
  set_time_limit(120s)
  with_referee(() => {
    result = run_command("boast --plant 999999 1 --all")
    expect result.exit_code == 1
    expect result.stdout.contains("\n  1 beat twice, starting on beat 999,999\n")
    expect result.stdout.contains("\nReferee loses on beat 1,000,000,")
  })
}

test "a repeat can't be planted outside the solo" with scenarios {
  numbers = each("0 1", "1 0", "1000000 1", "2 500000", "1 9223372036854775807")
  with_referee(() => {
    result = run_command("boast --plant {numbers}")
    expect result.exit_code == 2 and result.stdout == "" and result.stderr.contains("--plant")
  })
}

test "a second plant is refused" with scenarios {
  second = each("--plant 1000 10", "--plant 5 3", "--all --plant 1000 10")
  with_referee(() => {
    expect run_command("boast --plant 5 3 {second}")
      == refused("--plant was given twice (see --help)")
  })
}

test "--all can be repeated, since that drops nothing" with scenarios {
  with_referee(() => {
    expect run_command("judge final.txt --all --all") == run_command("judge final.txt --all")
  })
}

test "a reader that has heard enough of the solo ends it quietly" with scenarios {
  with_referee(() => {
    process = start_command("solo")
    process.close_output()
    expect process.wait_for_exit(1m) == 141
  })
}
