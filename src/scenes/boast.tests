// The referee's solo, and the repeats that are planted in it.
import server/scenarios { run_command }
import ../main { nobody_lost, with_referee }

test "the million-beat solo passes its audit" with scenarios {
  set_time_limit(120s)
  with_referee(() => {
    expect run_command("boast") == nobody_lost(["Referee: 1,000,000 beats, clean"])
  })
}

test "a repeat planted on the solo's last beat is caught" with scenarios {
  set_time_limit(120s)
  with_referee(() => {
    result = run_command("boast --plant 999999 1 --all")
    expect result.exit_code == 1
    expect result.stdout.contains("\n  1 beat twice, starting on beat 999,999\n")
    expect result.stdout.contains("\nReferee loses on beat 1,000,000,")
  })
}

test "a repeat can't be planted outside the solo" with scenarios {
  numbers = each("0 1", "1 0", "1000000 1", "2 500000", "1 9223372036854775807")
  with_referee(() => {
    result = run_command("boast --plant {numbers}")
    expect result.exit_code == 2 and result.stdout == "" and result.stderr.contains("--plant")
  })
}
