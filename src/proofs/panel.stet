// Why the shares cover every beat, and add up to the audit of the whole performance.
part of panel

// How far a player's shares reach after this job, or -1 if they leave a gap or overlap.
spec fn Job.carries_on(self, reached: Int, player: Int) -> Int {
  if not (@first <= player < @end) { return reached }
  if reached == @share.start and @share.start < @share.end { @share.end } else { -1 }
}

spec fn reach(jobs: [Job], player: Int) -> Int {
  last = jobs.last() else return 0
  last.carries_on(reach(jobs[..jobs.size - 1], player), player)
}

// The shares of each of the first `count` players follow on from each other, to their last beat.
spec fn is_planned(jobs: [Job], players: [Player], count: Int) -> Bool {
  every i in 0..min(count, players.size) { reach(jobs, i) >= max(players[i].beats.size, 1) }
}

spec fn is_unplanned_from(jobs: [Job], first: Int) -> Bool {
  every player: Size { player < first or reach(jobs, player) == 0 }
}

proof fn one_more_player(before: [Job], jobs: [Job], player: Size) {
  require before.size > 0, player < Size.largest()

  spec last = before[before.size - 1]

  require last.first <= player,
    last.end == player,
    last.share == Share {},
    reach(before, player) == 0
  require jobs == before.with_item_at(before.size - 1, Job { ..last, end: player + 1 })

  claim every other: Size {
    reach(jobs, other) == if other == player { last.share.end } else { reach(before, other) }
  }
}

// There's a listing of the job's share for each of its players.
spec fn is_report(report: [Listing], players: [Player], job: Job, lists_ranges: Bool) -> Bool {
  job.end <= players.size and report.size == job.end - job.first and every i in 0..report.size {
    report[i].is_of(players[job.first + i].beats, job.share)
      and (report[i].has_ranges or not lists_ranges)
  }
}

spec fn has_reached(listed: Listing, beats: Performance, lists_ranges: Bool, end: Int) -> Bool {
  listed.played == beats.played
    and (listed.has_ranges or not lists_ranges)
    and (end < 0 or every stutter: Stutter {
      listed.heard.count_of(stutter) == Int(
        end > 0 and stutter.is_in(beats.played) and stutters.place(beats.played, stutter) < end
      )
    })
}

proof fn shares_add_up(
  own: Listing,
  other: Listing,
  joined: Listing,
  beats: Performance,
  lists_ranges: Bool,
  reached: Int,
  job: Job,
  player: Int,
) {
  require has_reached(own, beats, lists_ranges, reached), job.first <= player < job.end
  require other.is_of(beats, job.share), joined.has_ranges or not lists_ranges
  require joined.played == own.played, joined.heard == own.heard + other.heard
  claim has_reached(joined, beats, lists_ranges, job.carries_on(reached, player))
}
