// What a move would lead to. It's found by playing the move on a copy, so it can't disagree with
// the rules, and it leaves out buried disasters, which the king hasn't heard of.
import ./chronicle { Event }
import ./jaw { Post, Tooth }
import ./reign { Disposal, Move, Reign, keeps_cover_ups_secret }
import ./rulebook
import ./threats { proofs_only_in }

pub data Forecast {
  gain: Int,
  event: Event,
  converts: List<Tooth>,
  // This counts the known disasters that the move lets out evidence of.
  leaks: Int,
  // These are the weeks of the orders that may yet float up, and whose proof the move completes or
  // undoes.
  completes: List<Int>,
  undoes: List<Int>,
  is_fatal: Bool,
}

// Returns none unless the move is a verdict or a treatment, and is allowed now. There's no forecast
// of an X-ray, since that would tell what it's paid to find.
pub fn forecast(reign: Reign, move: Move) -> Forecast? {
  claim (result is none) == (rulebook.deed_done(reign, move) is none or move is :xray(_))

  if not reign.allows(move) or move is :xray(_) { return none }
  after = played(reign, move)
  if after.stage != :aftermath { return none }

  event = try after.chronicle.events.last()
  Forecast {
    gain: after.majesty - reign.majesty,
    event,
    converts: after.chronicle.converts(),
    leaks: leaks(after, event),
    completes: proofs_only_in(after, reign),
    undoes: proofs_only_in(reign, after),
    is_fatal: after.is_over(),
  }
}

// `scandal` is what owning up would then cost.
pub data Confession { scandal: Int, is_fatal: Bool }

// Returns none unless the king can confess that week's order now.
pub fn confession(reign: Reign, week: Int) -> Confession? {
  claim (result is none) == not reign.allows(:confess(week))

  if not reign.allows(:confess(week)) { return none }
  after = played(reign, :confess(week))
  Confession { scandal: after.scandal(), is_fatal: after.is_over() }
}

fn played(reign: Reign, move: Move) -> Reign {
  var after = copy reign
  _ = after.play(move)
  after
}

pub fn leaks(reign: Reign, event: Event) -> Int {
  claim result == range_list(0, reign.acts.size)
    .count(index => rulebook.is_leaked(reign.acts[index], index, event))

  var count = 0
  for index, act in reign.acts {
    if act.is_known_disaster() and act.exhibit(index, event) is not none { count += 1 }
  }

  count
}

// Returns the ministers whose blame could save the king, if he would fall by taking it himself and
// by every way of blaming the one who's `picked`. Otherwise it returns nobody.
pub fn ways_out(reign: Reign, picked: Post) -> List<Tooth> {
  spec is_cornered = not is_survived(reign, :take_blame) and not could_save(reign, picked)
  claim every tooth: Tooth {
    is_minister = tooth == reign.jaw.minister(tooth.post)
    result.has(tooth) == (is_cornered and is_minister and could_save(reign, tooth.post))
  }

  // The king is never sent after a minister to whom the blame wouldn't stick.
  claim every tooth in result { not rulebook.is_protected(reign, tooth.post) }

  if is_safe(reign, :take_blame) or can_safely_blame(reign, picked) { return [] }
  reign.jaw.cabinet().filter(minister => can_safely_blame(reign, minister.post))
}

spec fn is_survived(reign: Reign, move: Move) -> Bool {
  reign.allows(move) and not played(reign, move).is_over()
}

spec fn could_save(reign: Reign, post: Post) -> Bool {
  any disposal: Disposal { is_survived(reign, :blame(post, disposal)) }
}

// A verdict that the king can't afford has no forecast, and so isn't safe.
fn is_safe(reign: Reign, move: Move) -> Bool {
  claim if move is :take_blame | :blame(_, _) { result == is_survived(reign, move) }

  forecast(reign, move)?.is_fatal == false
}

fn can_safely_blame(reign: Reign, post: Post) -> Bool {
  claim result == could_save(reign, post)

  Disposal.all.any(disposal => is_safe(reign, :blame(post, disposal)))
}

// Returns the ministers whose copies would prove a known disaster, if they got out of the mouth.
pub fn liabilities(reign: Reign) -> List<Tooth> {
  reign.jaw.cabinet().filter(minister => could_prove(reign, minister))
}

fn could_prove(reign: Reign, minister: Tooth) -> Bool {
  exit = Event { week: reign.week, act: reign.matter, deed: :framed, minister, witnesses: [] }
  events = reign.chronicle.events + [exit]
  for index, act in reign.acts {
    if act.is_proved(index, events) { return true }
  }

  false
}

// A forecast can't give a buried disaster away. So the page's, which is made from what the king has
// been told, is also the true one.
pub proof fn forecasts_alike(one: Reign, other: Reign, move: Move) {
  require rulebook.looks_alike(one, other)

  claim forecast(one, move) == forecast(other, move)

  keeps_cover_ups_secret(one, other)
  prove one.allows(move) == other.allows(move)
  prove rulebook.deed_done(one, move) == rulebook.deed_done(other, move)
  if move is not :xray(_) and rulebook.deed_done(one, move) is some((deed, minister)) {
    (first, second) = (played(one, move), played(other, move))
    prove rulebook.gain(one, deed, minister) == rulebook.gain(other, deed, minister)
    prove first.chronicle == second.chronicle
    prove rulebook.looks_alike(first, second)
    keeps_cover_ups_secret(first, second)
    event = first.chronicle.events[one.chronicle.events.size]
    prove leaks(first, event) == leaks(second, event)
  }
}
