// The tests of the command line. They run the real main on a simulated machine, and so do those in
// scenes/, which share these helpers.
import server/scenarios { CommandResult, run_command, start_command }

pub const final = "# The final\nAnn: K S H K | S K H S | K H\r\nBo:  S K H S | H K S H | K S\n"

pub fn with_referee(scene: fn()) {
  scenarios.run(main, autostart: false, files: [("final.txt", final)], scene)
}

pub fn lost(lines: [Str]) -> CommandResult {
  CommandResult { exit_code: 1, stdout: lines.join("\n") + "\n" }
}

pub fn nobody_lost(summaries: [Str]) -> CommandResult {
  CommandResult {
    stdout: summaries.join("\n") + "\n\nNobody loses: no phrase was played twice running.\n",
  }
}

pub fn refused(message: Str) -> CommandResult {
  CommandResult { exit_code: 2, stderr: "referee: {message}\n" }
}

pub fn clash(line: Int, later: Str, earlier: Str) -> CommandResult {
  refused(
    "line {line}: \"{later}\" and \"{earlier}\" differ only in capitals or spaces: "
      + "type one player's name the same way each time, or tell two players further apart"
  )
}

test "a second plant is refused" with scenarios {
  second = each("--plant 1000 10", "--plant 5 3", "--all --plant 1000 10")
  with_referee(() => {
    expect run_command("boast --plant 5 3 {second}")
      == refused("--plant was given twice (see --help)")
  })
}

test "--all can be repeated, since that drops nothing" with scenarios {
  with_referee(() => {
    expect run_command("judge final.txt --all --all") == run_command("judge final.txt --all")
  })
}

test "a reader that has heard enough of the solo ends it quietly" with scenarios {
  with_referee(() => {
    process = start_command("solo")
    process.close_output()
    expect process.wait_for_exit(1m) == 141
  })
}
