// The referee's command line. It exits with 0 if nobody loses, 1 if somebody does, and 2 if it
// can't give a verdict.
import cli
import cores
import io
import system
import ./mistakes { BadLine }
import ./performance { Performance }
import ./player { Player }
import ./reading
import ./repeats { is_played_twice }
import ./roster { NoPlayers }
import ./score
import ./solo
import ./tab
import ./verdict

const soloist = "Referee"

// It isn't worth starting the other cores for fewer than this.
const few_passages = 16

// Referees drumming duels, in which you lose the moment you play any phrase twice in a row.
type Command =
  | judge(Judge)  // name the loser of a duel, and show the stutter that finished first
  | boast(Boast)  // compose a million-beat solo, and audit it like anyone's playing
  | solo(Solo)    // print that solo, in the notation that judge reads

data Judge {
  file: cli.FileOrDash?,  // lines such as "Ann: KSHK", from standard input if it's left out
  all: Bool,              // list every stutter, with neighbours of one length as a range
  tab: Bool,              // read drum tabs: a line such as "Ann:", and then rows such as "HH|x-x-|"
}

data Boast {
  plant: (SoloBeats, SoloBeats)?,  // first spoil it, by repeating the LENGTH beats from beat START
  all: Bool,                       // list every stutter, with neighbours of one length as a range
}
  where plant is not some((start, length)) or start - 1 + 2 * length <= solo.full_size,
    "--plant: the phrase and its repeat don't fit in the solo"

data Solo {
  tab: Bool,  // print it as a drum tab
}

type SoloBeats = Int where 1 <= it <= solo.full_size

Command is cli.Cli
Judge is cli.Cli { file as "FILE" }
Boast is cli.Cli { plant as "--plant START LENGTH" }
Solo is cli.Cli

// Prints the verdict, and returns the exit code.
fn announce(players: [Player], lists_ranges: Bool) -> u8 {
  claim if succeeds {
    result == if verdict.has_any_stutter(players) { 1 } else { 0 }
  }

  judged = verdict.judge(players, lists_ranges)
  if judged.passages.size < few_passages {
    io.with_stdout(
      add => for passage in judged.passages { add(judged.spell_out(players, passage)) }
    )
  } else {
    cores.fold(
      judged.passages,
      :in_order,
      (),
      passage => judged.spell_out(players, passage),
      (_, take text) => io.with_stdout(add => add(text)),
    )
  }

  if judged.has_loser { 1 } else { 0 }
}

fn boasted_solo(plant: (SoloBeats, SoloBeats)?) -> Performance {
  // Planted or not, it's a million beats on three drums.
  claim result.size == 1_000_000
  claim every beat in result.played { beat is 'K' | 'S' | 'H' }
  claim if plant is none { solo.is_solo(result.played) }
  claim if plant is some((start, length)) { is_played_twice(result.played, start - 1, length) }

  // Outside the repeat, a spoiled solo is still the solo.
  claim if plant is some((start, length)) {
    every at in 0..result.size {
      start + length <= at + 1 < start + 2 * length or result.played[at] == solo.solo_beat(at)
    }
  }

  (start, length) = plant else return solo.perform(solo.full_size)
  var beats = solo.compose(solo.full_size)
  solo.plant(edit beats, start - 1, length)
  Performance.of(beats)
}

fn run(command: Command) -> u8 {
  match command {
    :judge(options) if options.tab => {
      drum_tab = reading.read_tab(options.file?.path())
      announce(drum_tab.players(), options.all)
    }
    :judge(options) => {
      plain_score = reading.read_score(options.file?.path())
      announce(plain_score.players(), options.all)
    }
    :boast(options) => {
      beats = boasted_solo(options.plant)
      announce([Player { name: soloist, beats }], options.all)
    }
    :solo(options) => {
      beats = solo.compose(solo.full_size)
      notation = if options.tab {
        tab.write(soloist, beats, solo.drums, solo.bar_size)
      } else {
        score.write(soloist, beats, solo.bar_size)
      }

      io.with_stdout(add => add(notation))
      0
    }
  }
}

fn refuse(message: Text) -> u8 { io.report(2, "referee: {system.unquoted_line(message)}") }

fn main() -> u8 {
  command = cli.read<Command>("referee", reject_repeats: true) catch e { return cli.report(e) }
  run(command) catch e {
    match e {
      BadLine(bad) => refuse("line {bad.number}: {bad.mistake}")
      NoPlayers(_) => refuse("there are no players")
      io.Error(error) => io.report(2, "referee: {error}")
    }
  }
}
