import ./jaw { Post }
import ./playing

fn known_evidence(reign: Reign, week: Int) -> Int {
  act = reign.act(week)
  if act.outcome is :triumph | :buried | :found { 0 } else { act.evidence(reign.chronicle.events) }
}

test "what the king is told to expect of a verdict is what really happens" (seed: u32) {
  set_time_limit(120s)
  for reign in playing.careful_positions(seed).filter(it => it.stage is :credit | :blame) {
    teeth = Post.all.flat_map(post => reign.jaw.row(post))
    for move in playing.allowed_moves(reign) {
      expected = forecast(reign.as_told(), move) else panic("a verdict has no forecast")
      expect forecast(reign, move) == expected

      after = playing.played(reign, [move])
      expect reign.majesty + expected.gain == after.majesty
        and (expected.warning is not none) == after.is_over()
      expect expected.warning == after.ending().map(it => Warning.fall(it))

      learners =
        teeth.filter(it => after.chronicle.precautions(it) != reign.chronicle.precautions(it))
      expect Set.of(expected.converts) == Set.of(learners)

      weeks = reign.acts.map(act => act.week)
      expect expected.leaks
        == weeks.count(it => known_evidence(after, it) > known_evidence(reign, it))

      was_open = threats.threats(reign).filter(it => not it.has_proof_out).map(it => it.week)
      expect expected.completes
        == was_open.filter(week => after.act(week).evidence(after.chronicle.events) >= 2)
    }
  }
}
