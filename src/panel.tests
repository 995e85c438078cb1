import ./slow
import ./solo

test "a crowd that takes several jobs is audited in order, each as if alone" (moves: slow.Moves) {
  set_time_limit(120s)
  played = solo.compose(7) + slow.play(moves)
  crowd = List.filled_by(job_beats / player_beats + 9, i => {
    Performance.of(played.last_items(i % 13 + i / 400 * 50))
  })

  listings = audit_all(crowd.map(beats => Player { name: "", beats }), each(false, true))
  expect listings.size == crowd.size
  for i, beats in crowd {
    var scratch = stutters.Scratch.new(beats.size)
    if i % 37 == 0 or i >= 390 { expect listings[i].audit == duel.audit(beats, edit scratch) }
  }
}
