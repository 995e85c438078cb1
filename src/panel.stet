// Audits the players on all cores. Each core has one scratch space, which it uses again and again.
part proofs/panel

import cores
import ./listing { Listing }
import ./performance { Performance }
import ./player { Player }
import ./repeats { Stutter }
import ./stutters { Share }

// A job has at least this many beats, to be worth handing to a core.
const least_job_beats = 200_000

// Starting on a player costs about as much as auditing this many beats.
const player_beats = 500

// The same share of each player from `first` up to `end`.
data Job { first: Size, end: Size, share: Share = Share {} }

// The scratch spaces that no core is using.
type Shelf { spare: List<stutters.Scratch> = [] }

fn Shelf.borrow(edit self) -> stutters.Scratch? { @spare.pop() }
fn Shelf.put_back(edit self, take scratch: stutters.Scratch) { @spare.push(scratch) }

locked port Spares = Shelf { borrow, put_back }

// Returns each player's audit, in order. The listings have ranges only if `lists_ranges` is set.
pub fn audit_all(players: [Player], lists_ranges: Bool) -> List<Listing> {
  // Each is true of that player's whole performance, however many cores there are.
  claim are_true(result, players, lists_ranges)

  if players.sum(player => player.beats.size + player_beats) <= least_job_beats {
    var scratch = stutters.Scratch.new(longest(players))
    listings = examine(players, Job { first: 0, end: players.size }, lists_ranges, edit scratch)
    prove every i in 0..players.size { listings[i].is_true_of(players[i].beats, lists_ranges) } by {
      listing.hearing_each_once_is_true(listings[i], players[i].beats, lists_ranges)
    }

    return listings
  }

  run_jobs(players, plan(players, least_job_beats, cores.count()), lists_ranges)
}

pub spec fn are_true(listings: [Listing], players: [Player], lists_ranges: Bool) -> Bool {
  listings.size == players.size
    and every i in 0..players.size { listings[i].is_true_of(players[i].beats, lists_ranges) }
}

fn longest(players: [Player]) -> Size {
  players.max_by(player => player.beats.size)?.beats.size else 0
}

// Short performances go together. Sharing one out repeats some work, so that's only done if it's
// more than one core's fair share of the work.
fn plan(players: [Player], least_beats: Size, core_count: Size) -> List<Job> {
  require least_beats >= 1, core_count >= 1

  // Each beat of each player is in exactly one job.
  claim is_planned(result, players, players.size)

  share_size = max(players.sum(player => player.beats.size).ceil_div(core_count), least_beats)
    .round_up(stutters.share_unit)
  var jobs = List<Job>(), work = least_beats
  for i, player in players {
    invariant is_planned(jobs, players, i) and is_unplanned_from(jobs, i)
    invariant work >= least_beats
      or (jobs.last() is some(last)
        and last.first <= i
        and last.end == i
        and last.share == Share {})

    if player.beats.size > share_size {
      var start: Size = 0
      while start < player.beats.size {
        invariant is_planned(jobs, players, i)
          and is_unplanned_from(jobs, i + 1)
          and reach(jobs, i) == start

        add_job(edit jobs, Job {
          first: i,
          end: i + 1,
          share: Share { start, end: start + share_size },
        })

        start += share_size
      }

      work = least_beats
      continue
    }

    if work >= least_beats {
      add_job(edit jobs, Job { first: i, end: i })
      work = 0
    }

    spec before = jobs
    jobs[jobs.size - 1].end += 1
    proof one_more_player(before, jobs, i)
    work += player.beats.size + player_beats
  }

  jobs
}

inline fn add_job(edit jobs: List<Job>, job: Job) {
  claim jobs.last() == job
  claim every player: Size {
    reach(jobs, player) == job.carries_on(reach(old jobs, player), player)
  }

  jobs.push(job)
}

fn run_jobs(players: [Player], jobs: [Job], lists_ranges: Bool) -> List<Listing> {
  proved require is_planned(jobs, players, players.size)
  claim are_true(result, players, lists_ranges)

  capacity = longest(players)
  reports = with Spares = Shelf {} {
    cores.map(jobs, job => run_job(players, job, lists_ranges, capacity))
  }

  gather(players, jobs, reports, proof_only(lists_ranges))
}

fn run_job(players: [Player], job: Job, lists_ranges: Bool, capacity: Size) -> List<Listing> {
  claim is_report(result, players, job, lists_ranges)

  var scratch = Spares.borrow() else stutters.Scratch.new(capacity)
  report = examine(players, job, lists_ranges, edit scratch)
  Spares.put_back(scratch)
  report
}

// Joins the shares of each player.
fn gather(
  players: [Player],
  jobs: [Job],
  take reports: List<List<Listing>>,
  lists_ranges: ProofOnly<Bool>,
) -> List<Listing> {
  proved require is_planned(jobs, players, players.size), reports.size == jobs.size
  proved require every j in 0..jobs.size { is_report(reports[j], players, jobs[j], lists_ranges) }
  claim are_true(result, players, lists_ranges)

  var listings = players.map(player => Listing.empty(player.beats))
  for j, report in take reports {
    invariant every p in 0..players.size {
      has_reached(listings[p], players[p].beats, lists_ranges, reach(jobs[..j], p))
    }

    spec own = report
    for i, listed in take report {
      invariant every p in 0..players.size {
        has_reached(
          listings[p],
          players[p].beats,
          lists_ranges,
          if p < jobs[j].first + i { reach(jobs[..j + 1], p) } else { reach(jobs[..j], p) },
        )
      }

      player = jobs[j].first + i
      spec before = listings[player]
      listings[player].join(listed)
      proof shares_add_up(
        before,
        own[i],
        listings[player],
        players[player].beats,
        lists_ranges,
        reach(jobs[..j], player),
        jobs[j],
        player,
      )
    }
  }

  prove every p in 0..players.size { listings[p].is_true_of(players[p].beats, lists_ranges) } by {
    listing.hearing_each_once_is_true(listings[p], players[p].beats, lists_ranges)
  }

  listings
}

fn examine(
  players: [Player],
  job: Job,
  lists_ranges: Bool,
  edit scratch: stutters.Scratch,
) -> List<Listing> {
  claim is_report(result, players, job, lists_ranges)

  var report = List<Listing>()
  report.reserve_exact(job.end - job.first)
  for player in players[job.first..job.end] {
    report.push(
      if lists_ranges {
        Listing.audit_with_ranges(player.beats, edit scratch, job.share)
      } else {
        Listing.audit_without_ranges(player.beats, edit scratch, job.share)
      }
    )
  }

  report
}
