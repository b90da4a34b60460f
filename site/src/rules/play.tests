import ./playing { played }

fn first(post: Post) -> Tooth { Tooth { post, number: 0 } }

// A reign in its first week, in which Food has just carried out a bold order.
fn after_act(outcome: Outcome, is_written: Bool = false, copiers: List<Tooth> = []) -> Reign {
  act = Act { week: 1, approach: :bold, handler: first(:food), is_written, copiers, outcome }
  stage: Stage = if outcome == :disaster { :blame } else { :credit }
  Reign { chronicle: Chronicle(0), acts: [act], stage }
}

test "the king gets all of the credit that he takes, and half of what he gives" {
  expect played(after_act(:triumph), [:take_credit]).majesty == 70
  shared = played(after_act(:triumph), [:give_credit(:tides)])
  expect shared.majesty == 65 and shared.medals(first(:tides)) == 1
  expect shared.chronicle.events[0].deed == :passed_over
}

test "a scandal of 21 costs what the scapegoat doesn't soak up" {
  expect played(after_act(:disaster), [:take_blame]).majesty == 39
  expect played(after_act(:disaster), [:blame(:food, :spit)]).majesty == 57
  expect played(after_act(:disaster), [:blame(:tides, :gild)]).majesty == 51
  expect played(after_act(:disaster), [:blame(:tides, :swallow)]).majesty == 60

  decorated = Reign { ..after_act(:disaster), honors: [first(:tides), first(:food)] }
  expect played(decorated, [:blame(:tides, :spit)]).majesty == 59
  expect played(decorated, [:blame(:food, :spit)]).majesty == 60
}

test "every medal soaks up 8 more, and a scapegoat never turns a profit" {
  (medals, majesty) = each((0, 45), (1, 53), (2, 60), (3, 60))
  start = Reign { ..after_act(:disaster), week: 7, honors: List.filled(medals, first(:tides)) }
  expect played(start, [:blame(:tides, each(Disposal.spit, Disposal.gild))]).majesty == majesty
}

test "blame slides off the holder of an order or of its copy, and costs extra" {
  start = after_act(:disaster, is_written: true, copiers: [first(:tides)])
  reign = played(start, [
    :blame(each(Post.food, Post.tides), each(Disposal.spit, Disposal.gild, Disposal.swallow)),
  ])
  expect reign.jaw.shed.is_empty() and reign.majesty == 33
  expect reign.crowns_left() == 3 and reign.weeks_until_hungry() == 0
}

test "the second set of minutes to get out ends the reign" {
  start = after_act(:disaster, copiers: [first(:tides), first(:defense)])
  leaking = played(start, [:blame(:tides, :spit)])
  expect not leaking.is_over()

  again = Reign { ..leaking, stage: :blame }
  expect not played(again, [:blame(:defense, :swallow)]).is_over()
  fallen = played(again, [:blame(:defense, :gild)])
  expect fallen.downfall()?.week == 1 and not fallen.allows(:carry_on)
}

test "an inquiry proves the disaster that takes the last of the king's Majesty" {
  expect played(Reign { ..after_act(:disaster), majesty: 21 }, [:take_blame]).downfall()?.week == 1
  expect not played(Reign { ..after_act(:disaster), majesty: 22 }, [:take_blame]).is_over()
}

test "a buried disaster floats up three weeks later, ahead of that week's crisis" {
  start = played(after_act(:buried), [:take_credit])
  quiet = [2, 3].map(week => Act { ..start.act(1), week, outcome: :triumph })
  second_week = Reign { ..start, week: 2, acts: start.acts + quiet[..1] }
  expect played(second_week, [:carry_on]).stage == :briefing

  exposed = played(Reign { ..start, week: 3, acts: start.acts + quiet }, [:carry_on])
  expect exposed.week == 4 and exposed.stage == :blame and exposed.scandal() == 30
  settled = played(exposed, [:take_blame, :carry_on])
  expect settled.week == 4 and settled.stage == :briefing
}

test "a minister takes six weeks to digest" {
  fed = played(after_act(:disaster), [:blame(:food, :swallow)])
  expect not Reign { ..fed, week: 6, stage: :blame }.allows(:blame(:food, :swallow))
  expect Reign { ..fed, week: 7, stage: :blame }.allows(:blame(:food, :swallow))
}

test "there are only three gold crowns" {
  var reign = after_act(:disaster)
  for _ in 0..3 {
    reign = Reign { ..played(reign, [:blame(:food, :gild)]), stage: :blame }
  }

  expect not reign.allows(:blame(:food, :gild))
}

test "a flossing needs more Majesty than it costs" {
  (move, price) = each((Move.floss(:tides), 1), (Move.old_floss(:tides), 4))
  start = played(after_act(:triumph, copiers: [first(:tides)]), [:take_credit])
  expect played(Reign { ..start, majesty: price + 1 }, [move]).majesty == 1
  expect not Reign { ..start, majesty: price }.allows(move)
}

test "an order goes wrong as often as the briefing says" {
  var promised = 0, disasters = 0
  for seed in 0..3000 {
    reign = Reign(u32(seed))
    promised += reign.risk(:timid, :food)
    if played(reign, [:order(:timid, :food)]).stage == :blame { disasters += 1 }
  }

  expect (disasters - promised / 10).abs() < 90
}

test "only a handler who has learned to hide bad news buries a disaster" {
  // With this seed the first order always goes wrong, and the Minister for Tides is nervous.
  var reign = Reign(1406)
  reign.chronicle.record(Event {
    week: 1,
    act_week: 1,
    deed: :swallowed,
    minister: first(:food),
    witnesses: [first(:tides)],
  })

  expect played(reign, [:order(:bold, :tides)]).act(1).outcome == :buried
  expect played(reign, [:order(:bold, :defense)]).act(1).outcome == :disaster
}
