// A tab's layout never changes its verdict.
import sim
import server/scenarios { run_command }
import ../main { with_referee }
import ../slow

// The sets of drums that the generated playing has, as a verdict shows them.
table set_for(beat: u8) -> Str {
  'S'  => "SD"
  'H'  => "SD+hh"
  'T'  => "2+SD+hh"
  'C'  => "hh"
  else => "-"
}

// Strokes that happen to spell a count would be refused, so they're typed as README.md advises.
fn without_count(row: Str) -> Text {
  (bars, some(ending)) = row.cut_last('|') else panic("a row opens with a bar line")
  number = "3".repeat(max(ending.size - 1, 1))
  is_count = bars != "" and (ending == "x{number}" or ending == "{number}x")
  if is_count { "{bars}|{"x".repeat(ending.size)}" } else { row }
}

// Writes the playing as a tab, with its staves, bars, order of rows and strokes chosen at random.
// If rows may be short, all but one in each staff stop at some point after their last stroke.
fn any_tab(name: Str, beats: [u8], has_short_rows: Bool) -> Text {
  var tab = "{name}:\n", start = 0
  while start < beats.size {
    staff = beats[start..].first_items(1 + Sim.below(20))
    bars = staff.map(_ => sim.one_of(["", "", "|", "||"]))
    var drums: List<Str> = ["hh", "SD", "2", "ride"]
    full_row = sim.one_of(drums)
    while not drums.is_empty() {
      drum = drums.remove(Sim.below(drums.size))
      strokes = staff.map(beat => set_for(beat).split('+').has(drum))
      if not strokes.has(true) and drum != full_row and Sim.below(2) == 0 { continue }
      var row = "{drum}|"
      for at, is_struck in strokes {
        row.add(if is_struck { sim.one_of(["x", "O", "3"]) } else { "-" })
        row.add(bars[at])
      }

      if has_short_rows and drum != full_row {
        needed = max(row.trim_chars(ascii_set("-|")).size, drum.size + 1)
        row.truncate(needed + Sim.below(row.size - needed + 1))
      }

      tab.add(drum + without_count(row[drum.size..]))
      tab.add(sim.one_of(["\n", " \r\n", "\n# Note: loud\n"]))
    }

    tab.add(sim.one_of(["\n", "{name}:\n"]))
    start += staff.size
  }

  tab
}

// This starts from what was played, so it shares no rule with the reader.
test "the same playing gets the slow referee's verdict, however its tab is laid out" (
  moves: slow.Moves,
) with scenarios {
  kit = sim.one_of(["-SH", "--S", "-TC", "SHC"])
  beats = slow.play(moves).map(beat => kit["KSH".find(beat) else panic("it's one of the three")])
  with_referee(() => {
    result = run_command("judge --tab --all", input: any_tab("Ann", beats, false))
    for has_short_rows in [false, true] {
      expect run_command("judge --tab --all", input: any_tab("Ann", beats, has_short_rows))
        == result
    }

    (length, start) = slow.first_stutters(beats).first() else {
      expect result.exit_code == 0
        and result.stdout.starts_with("Ann: {beats.size.with_noun("beat")}, clean\n\n")
      return
    }

    count = slow.stutters(beats).size.with_noun("stutter")
    expect result.exit_code == 1
    expect result.stdout.lines()[0]
      == "Ann: {beats.size} beats, {count}, the first ending on beat {start + 2 * length}"
    if length <= 48 {
      phrase = beats[start..start + length].map(beat => set_for(beat)).join(" ")
      expect result.stdout.count("\n  {phrase}  (") == 2
    }
  })
}
