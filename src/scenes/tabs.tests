// Judging drum tabs, and the mistakes for which they're refused.
import server/scenarios { run_command, write_file }
import ../main { clash, lost, nobody_lost, refused, with_referee }

const uneven = "the cells and bar lines don't line up with those of a row above it in the staff"
const no_kind = "expected a name and a colon, as in \"Ann:\", or a row, as in \"HH|x-x-|\""

test "a tab is judged by the drums that are struck together" with scenarios {
  ann = "Ann:\nHH|x-x-|x-x-|\nSD|--o-|--o-|\nBD|o---|o---|\n"
  with_referee(() => {
    expect run_command("judge --tab", input: "{ann}\nBo:\nHH|xx--|---x|\nBD|o---|o--o|\n") == lost([
      "Ann: 8 beats, 1 stutter, the first ending on beat 8",
      "Bo: 8 beats, clean",
      "",
      "Ann loses on beat 8, for playing 4 beats twice running:",
      "  BD+HH - HH+SD -  (beats 1 to 4)",
      "  BD+HH - HH+SD -  (beats 5 to 8)",
    ])
  })
}

test "a tab's players can tie, across staves and on their own drums" with scenarios {
  with_referee(() => {
    write_file(
      "final.tab",
      "Ann:\nkick |o-o|\n# the snare comes in\nSnare|xx-|\nBo:\nT|o--\nt|-o-\n\nT|o\n\nt|O-\n"
        + "Ann:\n  Snare|Xg|  \n  kick |1-|\n\nkick|o|\nride|-|\n",
    )
    expect run_command("judge final.tab --tab") == lost([
      "Ann: 6 beats, 1 stutter, the first ending on beat 6",
      "Bo: 6 beats, 1 stutter, the first ending on beat 6",
      "",
      "It's a tie: 2 players stuttered on the same beat.",
      "",
      "Ann loses on beat 6, for playing 3 beats twice running:",
      "  Snare+kick Snare kick  (beats 1 to 3)",
      "  Snare+kick Snare kick  (beats 4 to 6)",
      "",
      "Bo loses on beat 6, for playing 3 beats twice running:",
      "  T t -  (beats 1 to 3)",
      "  T t -  (beats 4 to 6)",
    ])
  })
}

test "a tab's rows can stop short" with scenarios {
  rows = "HH|x-x-|x-x-|\nSD|--o-|--o\nBD|o---|"
  with_referee(() => {
    expect run_command("judge --tab", input: "Ann:\n{rows}\nCC|x\n\nBo:\n{rows}o\n") == lost([
      "Ann: 8 beats, clean",
      "Bo: 8 beats, 1 stutter, the first ending on beat 8",
      "",
      "Bo loses on beat 8, for playing 4 beats twice running:",
      "  BD+HH - HH+SD -  (beats 1 to 4)",
      "  BD+HH - HH+SD -  (beats 5 to 8)",
    ])
    expect run_command(
      "judge --tab --all",
      input: "Cy:\nSD|--o-|\nBD|o\n\nSD|--o-|--|\nBD|o---|o\n",
    )
      == lost([
        "Cy: 10 beats, 3 stutters, the first ending on beat 8",
        "  4 beats twice, starting on beats 1 to 3",
        "",
        "Cy loses on beat 8, for playing 4 beats twice running:",
        "  BD - SD -  (beats 1 to 4)",
        "  BD - SD -  (beats 5 to 8)",
      ])

    write_file(
      "final.tab",
      "Ann:\r\nSD|-o--|----|\r\n# no crash today\r\nCC|\r\nBD|o \t\r\n"
        + "Bo:\r\nHH|x-|--|\r\nBD|-o|\r\nSD|--|o",
    )
    expect run_command("judge --tab final.tab")
      == nobody_lost(["Ann: 8 beats, clean", "Bo: 4 beats, clean"])
  })
}

test "a short row can be on top" with scenarios {
  rows = each("CC|x\nHH|x-x-|", "HH|x-x-|\nCC|x", "HH|x-x-\nSD|--o-|")
  with_referee(() => {
    expect run_command("judge --tab", input: "Ann:\n{rows}\n")
      == nobody_lost(["Ann: 4 beats, clean"])
  })
}

test "a staff is as long as its longest row, wherever that is" with scenarios {
  ann = "Ann:\nCC|x\nHH|x-x-\nSD|--o-|\nBD|o---|o\n"
  bo = "Bo:\nCC|\nBD|o---|o\nSD|--o-|--o\nHH|x-x-|x-x-|\n"
  with_referee(() => {
    expect run_command("judge --tab --all", input: "{ann}\n{bo}") == lost([
      "Ann: 5 beats, clean",
      "Bo: 8 beats, 1 stutter, the first ending on beat 8",
      "  4 beats twice, starting on beat 1",
      "",
      "Bo loses on beat 8, for playing 4 beats twice running:",
      "  BD+HH - HH+SD -  (beats 1 to 4)",
      "  BD+HH - HH+SD -  (beats 5 to 8)",
    ])
  })
}

test "the row that's refused is the first that fails to line up with one above it" with scenarios {
  with_referee(() => {
    expect run_command("judge --tab", input: "Ann:\nCC|x\nHH|x-x-|x-x-|\nBD|o\nSD|--o-o\n")
      == refused("line 5: {uneven}")
    expect run_command("judge --tab", input: "Ann:\nSD|--o|\nCC|x\nHH|x-x-|x-x-|\n")
      == refused("line 4: {uneven}")
  })
}

test "a short row that has dropped something is refused, and so is a second one" with scenarios {
  top = "Ann:\nHH|x-x-|x-x-|\n"
  with_referee(() => {
    expect run_command("judge --tab", input: "{top}BD|o\nSD|--o|\n") == refused("line 4: {uneven}")
    expect run_command("judge --tab", input: "{top}CC|\nBD|o---|\nSD|--o-o\n")
      == refused("line 5: {uneven}")
    expect run_command("judge --tab", input: "{top}CC|\nSD|--o\nCC|x---|\n")
      == refused("line 5: CC has a row in this staff already: end a staff with a blank line")
  })
}

test "a row with a repeat sign is refused in a tab, but is a name in a score" with scenarios {
  with_referee(() => {
    expect run_command("judge --tab", input: "Ann:\nHH|x-x-|:\nSD|--o-|:\n") == refused(
      "line 2: ':' in column 9 isn't a cell: a cell is -, a letter from A to Z or a digit"
    )
    expect run_command("judge", input: "A|B: KS|KS\nHH|x-x-|: K\n") == lost([
      "A|B: 4 beats, 1 stutter, the first ending on beat 4",
      "HH|x-x-|: 1 beat, clean",
      "",
      "A|B loses on beat 4, for playing 2 beats twice running:",
      "  KS  (beats 1 to 2)",
      "  KS  (beats 3 to 4)",
    ])
  })
}

test "a repeat sign starts no player in a tab, even if its row has no drum's name" with scenarios {
  row = each("Hi-Hat|xxxx|:", "Hi Hat|xxxx|:", "|xxxx|:", "\u{a0}HH|x-x-|:")
  with_referee(() => {
    expect run_command("judge --tab", input: "Ann:\n{row}\nSD|oo--|\n")
      == refused("line 2: {no_kind}")
    expect run_command("judge", input: "{row} KS").stdout.contains("|: 2 beats, clean\n")
    expect run_command("judge --tab", input: "Ann:\n# HH|x-x-|:\n{row}\nSD|oo--|\n")
      == refused("line 3: {no_kind}")
  })
}

test "a row that ends in a repeat count is refused" with scenarios {
  advice = "the row ends in a repeat count: repeats must be written out"
  with_referee(() => {
    expect run_command("judge --tab", input: "Ann:\nSD|o--|x2\n") == refused("line 2: {advice}")
    expect run_command("judge --tab", input: "Ann:\nHH|x-x-|x-x-|\nBD|o\nSD|--o-|16X \t\nann:\n")
      == refused("line 4: {advice}")
  })
}

test "what only looks like a repeat count is strokes" with scenarios {
  with_referee(() => {
    expect run_command("judge --tab", input: "Ann:\nSD|x2\nBo:\nSD|o--|x2|\nCy:\nSD|o--|2\n")
      == lost([
        "Ann: 2 beats, 1 stutter, the first ending on beat 2",
        "Bo: 5 beats, 1 stutter, the first ending on beat 5",
        "Cy: 4 beats, clean",
        "",
        "Ann loses on beat 2, for playing 1 beat twice running:",
        "  SD  (beat 1)",
        "  SD  (beat 2)",
      ])
  })
}

test "silence never loses" with scenarios {
  with_referee(() => {
    expect run_command("judge --tab --all", input: "Ann:\nSD|----|----|\nBo:\nCy:\nSD|o---|---o|\n")
      == nobody_lost(["Ann: 8 beats, clean", "Bo: 0 beats, clean", "Cy: 8 beats, clean"])
  })
}

test "silence never hides a stutter" with scenarios {
  with_referee(() => {
    expect run_command("judge --tab --all", input: "Cy:\nSD|----|o--o|--o-|----|\n") == lost([
      "Cy: 16 beats, 6 stutters, the first ending on beat 8",
      "  3 beats twice, starting on beats 3 to 8",
      "",
      "Cy loses on beat 8, for playing 3 beats twice running:",
      "  - - SD  (beats 3 to 5)",
      "  - - SD  (beats 6 to 8)",
    ])
  })
}

test "a tab's phrase of more than 48 beats is shown by its ends" with scenarios {
  (length, shown) =
    each((48, "BD+CC{" -".repeat(47)}"), (49, "BD+CC{" -".repeat(23)} ...{" -".repeat(24)}"))
  rests = "-".repeat(length - 1)
  with_referee(() => {
    expect run_command("judge --tab", input: "Di:\n" + "CC|x{rests}|\nBD|o{rests}|\n\n".repeat(2))
      == lost([
        "Di: {2 * length} beats, 1 stutter, the first ending on beat {2 * length}",
        "",
        "Di loses on beat {2 * length}, for playing {length} beats twice running:",
        "  {shown}  (beats 1 to {length})",
        "  {shown}  (beats {length + 1} to {2 * length})",
      ])
  })
}

test "a tab that can't be read gets no verdict" with scenarios {
  with_referee(() => {
    expect run_command("judge --tab", input: "Ann:\nHH|x-x-|x-x-|\nSD|--o|---o-|\nann:\n")
      == refused("line 3: {uneven}")
    expect run_command(
      "judge --tab",
      input: "Ann:\nHH|x-x-|\nSD|--o-|\n# second bar\nHH|x--x|\nSD|o o-|\n",
    ) == refused("line 5: HH has a row in this staff already: end a staff with a blank line")
    expect run_command("judge --tab", input: "Ann:\nSD|o o-|\n") == refused(
      "line 2: U+0020 in column 5 isn't a cell: a cell is -, a letter from A to Z or a digit"
    )
    expect run_command("judge --tab final.txt")
      == refused("line 2: there's more after the name's colon: put the rows on the lines below it")
    expect run_command("judge --tab", input: "# Nobody came\n") == refused("there are no players")
    expect run_command("judge --tab", input: "# Nobody came\n\n") == refused("there are no players")
  })
}

test "a blank line ends a staff, and 0 is a stroke" with scenarios {
  with_referee(() => {
    expect run_command("judge --tab --all", input: "Ann:\nHH|x-x-|\n\nSD|--o-|\nBo:\nSD|0---|\n")
      == lost([
        "Ann: 8 beats, 1 stutter, the first ending on beat 4",
        "  2 beats twice, starting on beat 1",
        "Bo: 4 beats, clean",
        "",
        "Ann loses on beat 4, for playing 2 beats twice running:",
        "  HH -  (beats 1 to 2)",
        "  HH -  (beats 3 to 4)",
      ])
  })
}

test "a tab is refused for a blank name, or for a clash of names" with scenarios {
  with_referee(() => {
    expect run_command("judge --tab", input: "Ann:\nSD|o-|\n :\n") == refused("line 3: {no_kind}")
    expect run_command("judge --tab", input: "Ann:\nBo:\nann: K\n") == clash(3, "ann", "Ann")
  })
}
