// Audits the players on all cores. Each core has one scratch space, which it uses again and again.
import cores
import parallel
import ./listing { Listing }
import ./performance { Performance }
import ./stutters { Share }

pub data Player { name: Str, beats: read Performance }

// A job has at least this many beats, to be worth handing to a core.
const least_job_beats = 200_000

// Starting on a player costs about as much as auditing this many beats.
const player_beats = 500

// The same share of each player from `first` up to `end`.
data Job { first: Size, end: Size, share: Share = Share {} }

type Agenda { next: Size = 0, spare: List<stutters.Scratch> = [], listings: List<Listing> }

// Returns each player's audit, in order. The listings are blank unless `lists_ranges` is set.
pub fn audit_all(players: [Player], lists_ranges: Bool) -> List<Listing> {
  if players.sum(player => player.beats.size + player_beats) <= least_job_beats {
    var scratch = stutters.Scratch.new(longest(players))
    return examine(players, Job { first: 0, end: players.size }, lists_ranges, edit scratch)
  }

  core_count = cores.count()
  run_jobs(players, plan(players, least_job_beats, core_count), lists_ranges, core_count)
}

fn longest(players: [Player]) -> Size {
  players.max_by(player => player.beats.size)?.beats.size else 0
}

// Short performances go together. Sharing one out repeats some work, so that's only done if it's
// more than a core's part of the whole.
fn plan(players: [Player], least_beats: Size, core_count: Size) -> List<Job> {
  require least_beats >= 1, core_count >= 1

  share_size = max(players.sum(player => player.beats.size).ceil_div(core_count), least_beats)
    .round_up(stutters.share_unit)
  var jobs = List<Job>(), work = least_beats
  for i, player in players {
    if player.beats.size > share_size {
      for start in 0..player.beats.size by share_size {
        jobs.push(Job { first: i, end: i + 1, share: Share { start, end: start + share_size } })
      }

      work = least_beats
      continue
    }

    if work >= least_beats {
      jobs.push(Job { first: i, end: i })
      work = 0
    }

    jobs[jobs.size - 1].end += 1
    work += player.beats.size + player_beats
  }

  jobs
}

fn run_jobs(players: [Player], jobs: [Job], lists_ranges: Bool, core_count: Size) -> List<Listing> {
  capacity = longest(players)
  finished = parallel.work_through(
    Agenda { listings: players.map(player => Listing.new(player.beats)) },
    at_once: core_count,
    next: (edit agenda) => {
      job = try jobs.get(agenda.next)
      agenda.next += 1
      (job, agenda.spare.pop())
    },
    run: (take work) => {
      (job, spare) = take work
      var scratch = spare else stutters.Scratch.new(capacity)
      listings = examine(players, job, lists_ranges, edit scratch)
      (job, scratch, listings)
    },
    finish: (edit agenda, take done) => {
      (job, scratch, listings) = take done
      agenda.spare.push(scratch)
      for i, listed in take listings { agenda.listings[job.first + i].join(listed) }
    },
  )

  finished.listings
}

fn examine(
  players: [Player],
  job: Job,
  lists_ranges: Bool,
  edit scratch: stutters.Scratch,
) -> List<Listing> {
  players[job.first..job.end].map(player => {
    if lists_ranges { return Listing.of(player.beats, edit scratch, job.share) }
    Listing.blank(player.beats, edit scratch, job.share)
  })
}
