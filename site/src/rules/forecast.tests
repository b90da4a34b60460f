import ./jaw { Post }
import ./playing

// Returns each position of a careful king's reign, up to his last move.
fn positions(seed: u32) -> List<Reign> {
  var reign = Reign(seed), all = List<Reign>()
  for move in playing.careful_moves(seed, sees_dentist: each(false, true)) {
    all.push(reign)
    expect reign.play(move)
  }

  all
}

fn known_evidence(reign: Reign, index: Int) -> Int {
  act = reign.acts[index]
  if act.outcome is :triumph | :buried | :found {
    0
  } else {
    act.evidence(index, reign.chronicle.events)
  }
}

test "what the king is told to expect of a verdict is what really happens" (seed: u32) {
  set_time_limit(120s)
  for reign in positions(seed).filter(it => it.stage is :credit | :blame) {
    teeth = Post.all.flat_map(post => reign.jaw.row(post))
    for move in playing.allowed_moves(reign) {
      expected = forecast(reign.as_told(), move) else panic("a verdict has no forecast")
      expect forecast(reign, move) == expected

      var after = copy reign
      expect after.play(move)
      expect reign.majesty + expected.gain == after.majesty
        and expected.is_fatal() == after.is_over()
      expect expected.ending == after.ending()

      learners =
        teeth.filter(it => after.chronicle.precautions(it) != reign.chronicle.precautions(it))
      expect Set.of(expected.converts) == Set.of(learners)

      indexes = List.filled_by(reign.acts.size, index => index)
      expect expected.leaks
        == indexes.count(it => known_evidence(after, it) > known_evidence(reign, it))

      was_open = threats.threats(reign).filter(it => not it.has_proof_out).map(it => it.week)
      expect expected.completes == was_open.filter(
        week => after.acts[week - 1].evidence(week - 1, after.chronicle.events) >= 2
      )
    }
  }
}

test "the liabilities are the ministers whose copies would complete a proof" (seed: u32) {
  set_time_limit(120s)
  for reign in positions(seed) {
    dangerous = reign.jaw.cabinet().filter(minister => reign.acts.any(act => {
      act.outcome is :disaster | :exposed | :confessed
        and act.copiers.has(minister)
        and (act.is_written or known_evidence(reign, act.week - 1) == 1)
    }))

    expect liabilities(reign) == dangerous and liabilities(reign.as_told()) == dangerous
  }
}

test "the ways out that the king is told of are the ones that he really has" (seed: u32) {
  set_time_limit(120s)
  for reign in positions(seed).filter(it => it.stage == :blame) {
    survived = playing.allowed_moves(reign).filter(move => {
      var after = copy reign
      after.play(move) and not after.is_over()
    })

    posts =
      Post.all.filter(post => survived.any(move => move is :blame(blamed, _) and blamed == post))

    for picked in Post.all {
      is_cornered = not survived.has(:take_blame) and not posts.has(picked)
      expect ways_out(reign.as_told(), picked)
        == if is_cornered { posts.map(post => reign.jaw.minister(post)) } else { [] }
    }
  }
}
