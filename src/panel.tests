import sim
import ./found
import ./medleys

test "however the work is divided, each player is audited as if alone" (extra: u8) {
  set_time_limit(120s)
  sizes = [40, 0, 300, 2 * stutters.share_unit + Int(extra), 12, 700, 5]
  band = sizes.map(size => {
    Performance.of(
      if Sim.below(3) == 0 { medleys.any_medley_with_rests(size) } else { medleys.any_medley(size) }
    )
  })

  players = band.map(beats => Player { name: "", beats })
  lists_ranges = Sim.below(4) > 0
  jobs = plan(players, sim.one_of([1, 1200]), sim.one_of([1, 2, 4]))
  listings = run_jobs(players, sim.one_of([jobs, jobs.reversed()]), lists_ranges)
  expect listings.size == band.size
  for i, beats in band {
    var scratch = stutters.Scratch.new(beats.size)
    alone = Listing.audit_with_ranges(beats, edit scratch)
    expect listings[i].audit == alone.audit
    expect found.ranges_in(listings[i], beats)
      == if lists_ranges { found.ranges_in(alone, beats) } else { [] }
  }
}

test "a long performance is shared out, and short ones go together" {
  unit = stutters.share_unit
  band = [1, 1, 1, 2 * unit, 1].map(size => Performance.of("K".repeat(size)))
  expect plan(band.map(beats => Player { name: "", beats }), 2 * player_beats, 4) == [
    Job { first: 0, end: 2 },
    Job { first: 2, end: 3 },
    Job { first: 3, end: 4, share: Share { start: 0, end: unit } },
    Job { first: 3, end: 4, share: Share { start: unit, end: 2 * unit } },
    Job { first: 4, end: 5 },
  ]
}

test "cores that borrow scratch space at the same time don't change each other's audits" {
  band = ["KSKSKHH", "KSH", "K".repeat(70), "SHKSHK"].map(beats => Performance.of(beats))
  players = band.map(beats => Player { name: "", beats })
  alone = players.map(player => audit_all([player], false)[0].audit)
  simulate(only: [], () => {
    expect run_jobs(players, plan(players, 1, 4), true).map(listed => listed.audit) == alone
  })
}
