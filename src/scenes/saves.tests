// A file that's saved while the referee reads it.
import sim
import server/scenarios { run_command, write_file }
import ../main { refused, with_referee }

// This many kilobytes of comments.
fn padding(kilobytes: Size) -> Text { "#{"-".repeat(998)}\n".repeat(kilobytes) }

// Saves the corrected version over the draft, at each of the referee's file operations in turn.
// Both are clean, but the start of one and the end of the other make a stutter.
fn check_saves(command: Str, draft: Str, corrected: Str, operations: Int) {
  operation = each(1..=operations)
  with_referee(() => {
    write_file("entry", draft)
    (result, save) = sim.pause_at_file_operation(
      operation,
      1m,
      () => run_command("{command} entry"),
      _ => write_file("entry", corrected),
    )

    if operation == operations { expect save is none }  // So no operation was left out.
    if save is none or result.exit_code != 2 {
      expect result == run_command(command, input: draft)
    } else {
      expect result == refused("\"entry\": it has changed since it was read")
    }
  })
}

test "a score that's saved while it's read is judged as one version, or refused" with scenarios {
  set_time_limit(120s)

  // The smaller file takes several reads, and the larger is read in pieces.
  (kilobytes, operations) = each((10, 20), (1100, 80))
  interval = padding(kilobytes)
  check_saves("judge", "Ann: K\n{interval}Ann: S\n", "Ann: S\n{interval}Ann: K\n", operations)
}

test "a tab that's saved while it's read is judged as one version, or refused" with scenarios {
  interval = padding(10)
  check_saves("judge --tab", "Ann:\nK|x\n\n{interval}S|x\n", "Ann:\nS|x\n\n{interval}K|x\n", 20)
}
