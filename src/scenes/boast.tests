// The referee's solo, and the repeats that are planted in it.
import server/scenarios { run_command }
import ../main { lost, nobody_lost, with_referee }

test "the million-beat solo passes its audit" with scenarios {
  set_time_limit(120s)
  with_referee(() => {
    expect run_command("boast") == nobody_lost(["Referee: 1,000,000 beats, clean"])
  })
}

test "a repeat planted on the solo's last beat is caught" with scenarios {
  set_time_limit(120s)
  with_referee(() => {
    result = run_command("boast --plant 999999 1 --all")
    expect result.exit_code == 1
    expect result.stdout.contains("\n  1 beat twice, starting on beat 999,999\n")
    expect result.stdout.contains("\nReferee loses on beat 1,000,000,")
  })
}

test "a repeat can't be planted outside the solo" with scenarios {
  numbers = each("0 1", "1 0", "1000000 1", "2 500000", "1 9223372036854775807")
  with_referee(() => {
    result = run_command("boast --plant {numbers}")
    expect result.exit_code == 2 and result.stdout == "" and result.stderr.contains("--plant")
  })
}

test "the joins of a planted repeat can make stutters of their own" with scenarios {
  set_time_limit(120s)
  with_referee(() => {
    expect run_command("boast --plant 999901 40 --all") == lost([
      "Referee: 1,000,000 beats, 7 stutters, the first ending on beat 999,941",
      "  1 beat twice, starting on beat 999,940",
      "  40 beats twice, starting on beat 999,901",
      "  12 beats twice, starting on beats 999,969 to 999,973",
      "",
      "Referee loses on beat 999,941, for playing 1 beat twice running:",
      "  H  (beat 999,940)",
      "  H  (beat 999,941)",
    ])
  })
}
