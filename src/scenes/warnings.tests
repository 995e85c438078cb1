// Input that README.md warns of, since it's judged as it's typed and not as it may have been meant.
import server/scenarios { run_command }
import ../main { nobody_lost, with_referee }

test "a heading starts a player" with scenarios {
  with_referee(() => {
    expect run_command("judge --tab", input: "Ann:\nSD|o-\n\nChorus:\nSD|o-\n")
      == nobody_lost(["Ann: 2 beats, clean", "Chorus: 2 beats, clean"])
  })
}

test "a name that's commented out gives its rows to the player above" with scenarios {
  with_referee(() => {
    expect run_command("judge --tab", input: "Ann:\nSD|o-\n\n#Bo:\nSD|o-\n").stdout
      .starts_with("Ann: 4 beats, 1 stutter, the first ending on beat 4\n\n")
  })
}

test "a tab that's cut off in mid-row passes for one with a short row" with scenarios {
  with_referee(() => {
    expect run_command("judge --tab", input: "Ann:\nHH|x-x-|\nSD|---o|")
      == nobody_lost(["Ann: 4 beats, clean"])
    expect run_command("judge --tab", input: "Ann:\nHH|x-x-|\nSD|--").stdout
      .starts_with("Ann: 4 beats, 1 stutter, the first ending on beat 4\n\n")
  })
}

test "HH and hh are two drums, and in a plain score HH is two beats" with scenarios {
  with_referee(() => {
    expect run_command("judge --tab", input: "Ann:\nHH|x-\n\nhh|x-\n")
      == nobody_lost(["Ann: 4 beats, clean"])
    expect run_command("judge", input: "Ann: HH SD BD\n").stdout
      .starts_with("Ann: 6 beats, 1 stutter, the first ending on beat 2\n\n")
  })
}

test "joining files hides a line after a comment that has no line ending" with scenarios {
  with_referee(() => {
    expect run_command("judge", input: "Ann: KS\n# end of round 1" + "Ann: KS\nBo: KSH\n")
      == nobody_lost(["Ann: 2 beats, clean", "Bo: 3 beats, clean"])
  })
}

test "a double-spaced tab's rows are played one after the other" with scenarios {
  with_referee(() => {
    expect run_command("judge --tab", input: "Ann:\nHH|x-x-|\nSD|--o-|\n").stdout
      .starts_with("Ann: 4 beats, clean\n")
    expect run_command("judge --tab", input: "Ann:\nHH|x-x-|\n\nSD|--o-|\n").stdout
      .starts_with("Ann: 8 beats, 1 stutter, the first ending on beat 4\n")
  })
}
