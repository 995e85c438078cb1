// The players that a score or a tab has named so far, and how many of its lines have been read.
import ./mistakes { BadLine, Mistake }
import ./names
import ./notation { read_name }

// T is what the notation keeps of each player's playing.
pub type Roster<T> {
  pub readonly entries: Map<Text, T>,  // in the order that the players first appear
  pub readonly line_count: Int = 0,
  first_lines: List<Int> = [],  // the line on which each player first appears
}

pub type NoPlayers {}

pub fn Roster.new<T>() -> Roster<T> { Roster { entries: Map() } }

// Call this as each line starts.
pub inline fn Roster.count_line(edit self) { @line_count += 1 }

// Places a mistake on the line that's being read.
pub fn Roster.bad_line(self, mistake: Mistake) -> BadLine {
  BadLine { number: @line_count, mistake }
}

pub inline fn Roster.playing_of<T>(self, player: Size) -> edit T { @entries.value_at(player) }

// Returns the position of the player who's named by what comes before a colon, or none if that's
// blank. A player who's new starts with `nothing_played`.
pub inline fn Roster.enroll<T>(edit self, label: Str, take nothing_played: T) -> Size? {
  name = try read_name(label)
  player = @entries.position_or_insert(name, nothing_played)
  if player == @first_lines.size { @first_lines.push(@line_count) }
  player
}

// Carries on with the roster of the lines after these. A player who's on both has their later
// playing added by `join`.
pub inline fn Roster.append<T>(edit self, take later: Roster<T>, join: fn(edit T, T)) {
  for player, (name, playing) in take later.entries.into_list() {
    if edit @entries.get(name) is some(earlier) {
      join(edit earlier, playing)
    } else {
      @entries[name] = playing
      @first_lines.push(@line_count + later.first_lines[player])
    }
  }

  @line_count += later.line_count
}

// Once every line has been read, this refuses a duel with no players, or with a clash of names.
pub fn Roster.check(self) {
  claim if succeeds { @has_distinct_names() }

  if @entries.is_empty() { fail NoPlayers {} }
  if @first_clash() is some(clash) { fail clash }
}

// Returns the mistake to report, given the one that stopped the reading. This is what makes the
// earliest mistake win: names aren't compared as they're read, so there may be a clash among those
// so far, and it would come first.
pub fn Roster.earliest_mistake(self, stopped_at: BadLine) -> BadLine {
  @first_clash() else stopped_at
}

// Finds the first line whose name differs from an earlier one only in capitals or spaces.
fn Roster.first_clash(self) -> BadLine? {
  claim if result is none { @has_distinct_names() }

  var listed = List<Str>()
  listed.reserve(@entries.size)
  for player in 0..@entries.size { listed.push(@entries.key_at(player)) }

  clash = try names.first_clash(listed)
  mistake = Mistake.name_clash(listed[clash.later], listed[clash.earlier])
  BadLine { number: @first_lines[clash.later], mistake }
}

pub spec fn Roster.has_distinct_names(self) -> Bool {
  every later in 0..@entries.size {
    every earlier in 0..later {
      not names.are_alike(@entries.key_at(earlier), @entries.key_at(later))
    }
  }
}
