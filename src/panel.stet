// Audits the players on all cores. Each core has one scratch space, which it uses again and again.
import cores
import parallel
import ./duel { Audit }
import ./listing { Listing }
import ./performance { Performance }
import ./stutters

pub data Player { name: Str, beats: read Performance }

// Handing out a job costs about as much as auditing a few thousand beats, and starting on a player
// about as much as a few hundred.
const job_beats = 200_000
const player_beats = 500

// The players from `first` up to `end`, and their listings once it's done.
type Job { first: Size, end: Size, scratch: stutters.Scratch?, listings: List<Listing> = [] }

type Agenda { next_player: Size = 0, spare: List<stutters.Scratch> = [], listings: List<Listing> }

// Returns each player's audit, in order. The listings are blank unless `lists_ranges` is set.
pub fn audit_all(players: [Player], lists_ranges: Bool) -> List<Listing> {
  longest = players.map(player => player.beats.size).max() else 0
  if job_end(players, 0) == players.size {
    var scratch = stutters.Scratch.new(longest)
    return examine(players, lists_ranges, edit scratch)
  }

  finished = parallel.work_through(
    Agenda { listings: List.filled(players.size, Listing.blank(Audit.new())) },
    at_once: cores.count(),
    next: (edit agenda) => {
      first = agenda.next_player
      if first == players.size { return none }
      agenda.next_player = job_end(players, first)
      Job { first, end: agenda.next_player, scratch: agenda.spare.pop() }
    },
    run: (take job) => {
      var scratch = take job.scratch else stutters.Scratch.new(longest)
      listings = examine(players[job.first..job.end], lists_ranges, edit scratch)
      Job { first: job.first, end: job.end, scratch, listings }
    },
    finish: (edit agenda, take job) => {
      Job { first, scratch, listings, .. } = take job
      if take scratch is some(used) { agenda.spare.push(used) }
      for i, listed in take listings { agenda.listings[first + i] = listed }
    },
  )

  finished.listings
}

// Returns the end of the job that starts with this player.
fn job_end(players: [Player], first: Size) -> Size {
  var end = first, work = 0
  while end < players.size and work < job_beats {
    work += players[end].beats.size + player_beats
    end += 1
  }

  end
}

fn examine(players: [Player], lists_ranges: Bool, edit scratch: stutters.Scratch) -> List<Listing> {
  players.map(player => {
    if lists_ranges { return Listing.of(player.beats, edit scratch) }
    Listing.blank(duel.audit(player.beats, edit scratch))
  })
}
