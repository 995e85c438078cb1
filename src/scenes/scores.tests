// Reading a plain score: its names and comments, and the mistakes for which it's refused.
import server/scenarios { run_command, write_file }
import ../main { clash, lost, nobody_lost, refused, with_referee }

test "a byte-order mark is dropped from the start, and the last line needs no ending"
    with scenarios {
  with_referee(() => {
    expect run_command("judge", input: "\u{feff}Ann: K\r\nAnn: S").stdout
      .starts_with("Ann: 2 beats, clean\n\n")
    expect run_command("judge", input: "\u{feff}") == refused("there are no players")
  })
}

test "rounds that were each saved with a byte-order mark can be joined" with scenarios {
  round = "\u{feff}Ann: KS\r\n"
  with_referee(() => {
    expect run_command("judge", input: round + round) == lost([
      "Ann: 4 beats, 1 stutter, the first ending on beat 4",
      "",
      "Ann loses on beat 4, for playing 2 beats twice running:",
      "  KS  (beats 1 to 2)",
      "  KS  (beats 3 to 4)",
    ])
  })
}

test "a name that's typed two ways is refused" with scenarios {
  with_referee(() => {
    expect run_command("judge", input: "Ann: KS\nBo: KSHKK\nann: KS\n") == clash(3, "ann", "Ann")

    write_file("final.txt", "Ann Lee: KSH\nBo: KSHK\nAnn  Lee: KSH\n")
    expect run_command("judge final.txt --all") == clash(3, "Ann  Lee", "Ann Lee")
  })
}

test "a clash of names comes before a bad beat, unless that's on an earlier line" with scenarios {
  with_referee(() => {
    expect run_command("judge", input: "Zoë: KS\nZ\u{200b}OE\u{308}: KS\nBo: K?\n")
      == clash(2, "Z\u{200b}OË", "Zoë")
    expect run_command("judge", input: "Ann: K\nann: ?\n") == clash(2, "ann", "Ann")
    expect run_command("judge", input: "Ann: ?\nann: K\n")
      == refused("line 1: '?' in column 6 isn't a beat: a beat is a letter from A to Z or a digit")
  })
}

test "an accent makes another player, however it's typed" with scenarios {
  with_referee(() => {
    expect run_command("judge", input: "Zoe: KS\nZoë: KS\n Zoe\u{308} : H\n")
      == nobody_lost(["Zoe: 2 beats, clean", "Zoë: 3 beats, clean"])
  })
}

test "a player's number isn't taken for a comment" with scenarios {
  advice = "this could be a player or a comment: "
    + "drop the # for a player, or put a space after it for a comment"
  with_referee(() => {
    expect run_command("judge", input: "#7 Ann: KK\nBo: KSHH\n") == refused("line 1: {advice}")
    expect run_command("judge", input: "Bo: KSHH\n  #7 Ann: KK\nbo: K\n")
      == refused("line 2: {advice}")
    expect run_command("judge", input: "Bo: KSHH\nbo: K\n#7 Ann: KK\n") == clash(2, "bo", "Bo")
  })
}

test "a comment can have a number or a colon, and a name can end with a number" with scenarios {
  with_referee(() => {
    expect run_command("judge", input: "#1 of 3\n# 7 Ann: KK\n#Ann: KK\nBo #7: KSHH\n") == lost([
      "Bo #7: 4 beats, 1 stutter, the first ending on beat 4",
      "",
      "Bo #7 loses on beat 4, for playing 1 beat twice running:",
      "  H  (beat 3)",
      "  H  (beat 4)",
    ])
  })
}

test "a comment can't lose the duel" with scenarios {
  indent = each("\u{a0}", "\u{feff}")
  with_referee(() => {
    expect run_command("judge", input: "Ann: KS\n{indent}# Note: good luck\n")
      == nobody_lost(["Ann: 2 beats, clean"])
  })
}

test "a comment that ends with a lone CR doesn't hide the players after it" with scenarios {
  with_referee(() => {
    expect run_command("judge", input: "Cy: K\n# Final\rAnn: KK\rBo: KS\r")
      == refused("line 2: the comment has a line break in it: end each line with LF or CR LF")
  })
}

test "a score that can't be read gets no verdict" with scenarios {
  with_referee(() => {
    expect run_command("judge x") == refused("\"x\": no such file or folder")
    expect run_command("judge", input: "# Nobody came\n") == refused("there are no players")
    expect run_command("judge", input: "Ann: KK\n\nKSH")
      == refused("line 3: expected a name, a colon and beats, as in \"Ann: KSHK\"")
    expect run_command("judge", input: [0xff]) == refused("line 1: the line isn't UTF-8")
    expect run_command("judge", input: "A\u{1b}nn: K")
      == refused("line 1: the name has a character that can't be printed")
    expect run_command("judge", input: "Ann: K-S")
      == refused("line 1: '-' in column 7 isn't a beat: a beat is a letter from A to Z or a digit")
    expect run_command("judge", input: "Bo: KS\nZoë: K-S\n")
      == refused("line 2: '-' in column 7 isn't a beat: a beat is a letter from A to Z or a digit")
  })
}
