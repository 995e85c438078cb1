// Who loses a duel, and how the verdict is worded.
import server/scenarios { run_command }
import ../main { final, lost, nobody_lost, with_referee }
import ../slow
import ../solo

test "the loser is named, with the stutter that finished first" with scenarios {
  expected = lost([
    "Ann: 10 beats, 1 stutter, the first ending on beat 10",
    "Bo: 10 beats, 2 stutters, the first ending on beat 9",
    "",
    "Bo loses on beat 9, for playing 3 beats twice running:",
    "  SHK  (beats 4 to 6)",
    "  SHK  (beats 7 to 9)",
  ])

  with_referee(() => {
    expect run_command("judge final.txt") == expected
    expect run_command("judge", input: final) == expected
    expect run_command("judge -", input: final) == expected
  })
}

test "nobody loses a clean duel" with scenarios {
  with_referee(() => {
    expect run_command("judge", input: "Ann: KSkS\nBo: K\nCy:")
      == nobody_lost(["Ann: 4 beats, clean", "Bo: 1 beat, clean", "Cy: 0 beats, clean"])
  })
}

test "players who stutter on the same beat lose together, even across lines" with scenarios {
  with_referee(() => {
    expect run_command("judge", input: "Ann: KS\nBo: KSH\nAnn: KS\nBo: H") == lost([
      "Ann: 4 beats, 1 stutter, the first ending on beat 4",
      "Bo: 4 beats, 1 stutter, the first ending on beat 4",
      "",
      "It's a tie: 2 players stuttered on the same beat.",
      "",
      "Ann loses on beat 4, for playing 2 beats twice running:",
      "  KS  (beats 1 to 2)",
      "  KS  (beats 3 to 4)",
      "",
      "Bo loses on beat 4, for playing 1 beat twice running:",
      "  H  (beat 3)",
      "  H  (beat 4)",
    ])
  })
}

test "a thousand-beat phrase is shown by its ends" with scenarios {
  // The cowbell, which the solo never plays, keeps the join from making a shorter stutter.
  phrase = solo.compose(999).utf8_lossy() + "C"
  shown = "{phrase[..24]}...{phrase[976..]}"
  with_referee(() => {
    expect run_command("judge", input: "Ann: {phrase} {phrase}") == lost([
      "Ann: 2,000 beats, 1 stutter, the first ending on beat 2,000",
      "",
      "Ann loses on beat 2,000, for playing 1,000 beats twice running:",
      "  {shown}  (beats 1 to 1,000)",
      "  {shown}  (beats 1,001 to 2,000)",
    ])
  })
}

test "--all lists each player's ranges" with scenarios {
  with_referee(() => {
    expect run_command("judge --all", input: "Ann: KSKSKHH\nBo: KSH\nCy: KKKKKK") == lost([
      "Ann: 7 beats, 3 stutters, the first ending on beat 4",
      "  2 beats twice, starting on beats 1 to 2",
      "  1 beat twice, starting on beat 6",
      "Bo: 3 beats, clean",
      "Cy: 6 beats, 9 stutters, the first ending on beat 2",
      "  1 beat twice, starting on beats 1 to 5",
      "  2 beats twice, starting on beats 1 to 3",
      "  3 beats twice, starting on beat 1",
      "",
      "Cy loses on beat 2, for playing 1 beat twice running:",
      "  K  (beat 1)",
      "  K  (beat 2)",
    ])
  })
}

type Band = List<(slow.Count, slow.Moves)> where 1 <= it.size <= 4

test "the losers are those whom a listener would stop first" (band: Band) with scenarios {
  performances = band.map(((opening, moves)) => solo.compose(opening / 4) + slow.play(moves))
  var input = "", expected = List<Text>()
  for i, beats in performances { input.add("P{i}: {beats.utf8_lossy()}\n") }
  for heard in 1..=(performances.map(beats => beats.size).max() else 0) {
    for i, beats in performances {
      for (length, _) in slow.stutters(beats.first_items(heard)) {
        expected.push(
          "P{i} loses on beat {heard}, for playing {length.with_noun("beat")} twice running:"
        )
      }
    }

    if not expected.is_empty() { break }
  }

  with_referee(() => {
    result = run_command("judge", input: input)
    expect result.stdout.lines()
        .filter(line => line.starts_with("P") and line.ends_with(":"))
        .join("\n")
      == expected.join("\n")
    expect result.exit_code == if expected.is_empty() { 0 } else { 1 }
  })
}

test "a tie is listed in full, with a player who has no beats" with scenarios {
  rounds = "\u{feff}Ann: KS|KS\r\nBo: K S H\r\nCy:\r\n# round 2\r\nBo: H\r\nAnn: K"
  with_referee(() => {
    expect run_command("judge --all", input: rounds) == lost([
      "Ann: 5 beats, 2 stutters, the first ending on beat 4",
      "  2 beats twice, starting on beats 1 to 2",
      "Bo: 4 beats, 1 stutter, the first ending on beat 4",
      "  1 beat twice, starting on beat 3",
      "Cy: 0 beats, clean",
      "",
      "It's a tie: 2 players stuttered on the same beat.",
      "",
      "Ann loses on beat 4, for playing 2 beats twice running:",
      "  KS  (beats 1 to 2)",
      "  KS  (beats 3 to 4)",
      "",
      "Bo loses on beat 4, for playing 1 beat twice running:",
      "  H  (beat 3)",
      "  H  (beat 4)",
    ])
  })
}

test "a phrase of 49 beats is the shortest that's shown by its ends" with scenarios {
  phrase = "KSHSKHSHKSHSKSHKHSKHKSHKHSHKSKHSKSHKSKHSHKHSKHKSC"
  with_referee(() => {
    expect run_command("judge", input: "Ann: {phrase}\nBo: {phrase}\nAnn: {phrase}\n") == lost([
      "Ann: 98 beats, 1 stutter, the first ending on beat 98",
      "Bo: 49 beats, clean",
      "",
      "Ann loses on beat 98, for playing 49 beats twice running:",
      "  KSHSKHSHKSHSKSHKHSKHKSHK...SHKSKHSKSHKSKHSHKHSKHKSC  (beats 1 to 49)",
      "  KSHSKHSHKSHSKSHKHSKHKSHK...SHKSKHSKSHKSKHSHKHSKHKSC  (beats 50 to 98)",
    ])
  })
}
