// What a move would lead to. It's found by playing the move on a copy, so it can't disagree with
// the rules, and it leaves out buried disasters, which the king hasn't heard of.
import ./chronicle { Event }
import ./jaw { Post, Tooth }
import ./reign { Disposal, Ending, Move, Reign }
import ./rulebook
import ./threats { Threat, next_threat, proofs_only_in }

pub data Forecast {
  gain: Int,
  event: Event,
  converts: List<Tooth>,
  // This counts the known disasters that the move lets out evidence of.
  leaks: Int,
  // These are the weeks of the orders that may yet float up, and whose proof the move completes or
  // undoes.
  completes: List<Int>,
  undoes: List<Int>,
  // This is none if the king would reign on.
  ending: Ending?,
}

pub fn Forecast.is_fatal(self) -> Bool { @ending is not none }

// Returns none unless the move is a verdict or a treatment, and is allowed now. There's no forecast
// of an X-ray, since that would tell what it's paid to find.
pub fn forecast(reign: Reign, move: Move) -> Forecast? {
  claim (result is none) == (rulebook.deed_done(reign, move) is none or move is :xray(_))

  if not reign.allows(move) or move is :xray(_) { return none }
  after = reign.after(move)
  if after.stage != :aftermath { return none }

  event = try after.chronicle.events.last()
  Forecast {
    gain: after.majesty - reign.majesty,
    event,
    converts: after.chronicle.converts(),
    leaks: leaks(after, event),
    completes: proofs_only_in(after, reign),
    undoes: proofs_only_in(reign, after),
    ending: after.ending(),
  }
}

// `scandal` is what owning up would then cost. In a dead end, the king survives the confession
// itself, but no verdict that can follow it.
pub data Confession { scandal: Int, is_fatal: Bool, is_dead_end: Bool }

// Returns none unless the king can confess that week's order now.
pub fn confession(reign: Reign, week: Int) -> Confession? {
  claim (result is none) == not reign.allows(:confess(week))
  claim if result is some(expected) {
    expected.scandal == reign.acts[week - 1].approach.scandal + reign.week
  }

  // A dead end is warned of just when he would still reign, with no move that he could survive.
  spec confessed = reign.after(:confess(week))
  claim if result is some(expected) {
    expected.is_dead_end == (not confessed.is_over() and not can_go_on(confessed))
  }

  // He's never trapped without a warning, or scared off a confession that he could get through.
  claim if result is some(expected) {
    confessed.stage == :blame
      and (expected.is_fatal or expected.is_dead_end) == not can_go_on(confessed)
  }

  if not reign.allows(:confess(week)) { return none }
  after = reign.after(:confess(week))
  is_fatal = after.is_over()
  Confession {
    scandal: after.scandal(),
    is_fatal,
    is_dead_end: not is_fatal and not has_safe_verdict(after),
  }
}

// Returns the threat that carrying on now could float up, if that would finish the king. It would
// do so at once if its proof is out, and otherwise it's a dead end, with no verdict that could save
// him.
pub fn omen(reign: Reign) -> Threat? {
  spec floated = reign.as_feared().after(:carry_on)
  claim every threat: Threat {
    is_next = reign.acts.size == reign.week and next_threat(reign) == threat
    if threat.has_proof_out or reign.allows(:carry_on) {
      (result == threat) == (is_next and (threat.has_proof_out or not can_go_on(floated)))
    }
  }

  if not reign.has_faced_crisis() { return none }
  threat = try next_threat(reign)
  if threat.has_proof_out or not has_safe_verdict(reign.as_feared().after(:carry_on)) {
    threat
  } else {
    none
  }
}

// Capping any one of the `patients` would undo the proof for the order of `week`.
pub data Rescue { week: Int, patients: List<Tooth> }

// Returns the rescue from next week's proof that the king would give up by having this treatment,
// since he gets only one a week.
pub fn rescue_ruled_out(reign: Reign, treatment: Move) -> Rescue? {
  // A saving cap is named on every treatment that isn't one itself, and nobody else is.
  spec is_rescue = treatment is :cap(patient) and cap_would_save(reign, patient)
  claim every tooth: Tooth {
    (result is some(rescue) and rescue.patients.has(tooth))
      == (cap_would_save(reign, tooth) and not is_rescue)
  }

  claim if result is some(rescue) {
    rescue.week + 3 == reign.week + 1 and not rescue.patients.is_empty()
  }

  threat = try next_threat(reign)
  patients = saving_caps(reign, threat)
  if patients.is_empty() or (treatment is :cap(tooth) and patients.has(tooth)) { return none }
  Rescue { week: threat.week, patients }
}

// This is asked for every treatment's button, so it weighs the papers and doesn't play each cap.
fn saving_caps(reign: Reign, threat: Threat) -> List<Tooth> {
  proved require next_threat(reign) == threat

  claim every tooth: Tooth { result.has(tooth) == cap_would_save(reign, tooth) }

  // Only a former minister can be capped.
  prove every event in reign.chronicle.events {
    if rulebook.removes(event.deed) { reign.jaw.shed.has(event.minister) }
  }

  prove every tooth: Tooth {
    if cap_would_save(reign, tooth) { reign.jaw.shed.has(tooth) }
  }

  if not threat.has_proof_out { return [] }
  index = threat.week - 1
  var patients = List<Tooth>()
  for at, tooth in reign.jaw.shed {
    invariant every other: Tooth {
      patients.has(other) == (reign.jaw.shed[..at].has(other) and cap_would_save(reign, other))
    }

    is_undone =
      not reign.acts[index].without_copy(tooth).has_proof_out(index, reign.chronicle.events)
    is_saving = is_undone and reign.allows(:cap(tooth))
    prove is_saving == cap_would_save(reign, tooth)
    if is_saving { patients.push(tooth) }
  }

  patients
}

spec fn cap_would_save(reign: Reign, tooth: Tooth) -> Bool {
  reign.allows(:cap(tooth))
    and rulebook.has_proof_due(reign)
    and not rulebook.has_proof_due(reign.after(:cap(tooth)))
}

pub fn leaks(reign: Reign, event: Event) -> Int {
  claim result == range_list(0, reign.acts.size)
    .count(index => rulebook.is_leaked(reign.acts[index], index, event))

  var count = 0
  for index, act in reign.acts {
    if act.is_known_disaster() and act.exhibit(index, event) is not none { count += 1 }
  }

  count
}

// Returns the ministers whose blame could save the king, if he would fall by taking it himself and
// by every way of blaming the one who's `picked`. Otherwise it returns nobody.
pub fn ways_out(reign: Reign, picked: Post) -> List<Tooth> {
  spec is_cornered = not is_survived(reign, :take_blame) and not could_save(reign, picked)
  claim every tooth: Tooth {
    is_minister = tooth == reign.jaw.minister(tooth.post)
    result.has(tooth) == (is_cornered and is_minister and could_save(reign, tooth.post))
  }

  // The king is never sent after a minister to whom the blame wouldn't stick.
  claim every tooth in result { not rulebook.is_protected(reign, tooth.post) }

  if is_safe(reign, :take_blame) or can_safely_blame(reign, picked) { return [] }
  reign.jaw.cabinet().filter(minister => can_safely_blame(reign, minister.post))
}

internal spec fn is_survived(reign: Reign, move: Move) -> Bool {
  reign.allows(move) and not reign.after(move).is_over()
}

spec fn could_save(reign: Reign, post: Post) -> Bool {
  any disposal: Disposal { is_survived(reign, :blame(post, disposal)) }
}

// A verdict that the king can't afford has no forecast, and so isn't safe.
internal fn is_safe(reign: Reign, move: Move) -> Bool {
  claim if move is :take_blame | :blame(_, _) { result == is_survived(reign, move) }

  forecast(reign, move)?.is_fatal() == false
}

fn can_safely_blame(reign: Reign, post: Post) -> Bool {
  claim result == could_save(reign, post)

  Disposal.all.any(disposal => is_safe(reign, :blame(post, disposal)))
}

// This ranges over every move, so that it can't share a slip in the list of verdicts below.
internal spec fn can_go_on(reign: Reign) -> Bool {
  any move: Move { is_survived(reign, move) }
}

internal fn has_safe_verdict(reign: Reign) -> Bool {
  claim if reign.stage == :blame { result == can_go_on(reign) }

  is_safe(reign, :take_blame) or Post.all.any(post => can_safely_blame(reign, post))
}

// Returns the ministers whose copies would prove a known disaster, if they got out of the mouth.
pub fn liabilities(reign: Reign) -> List<Tooth> {
  reign.jaw.cabinet().filter(minister => could_prove(reign, minister))
}

fn could_prove(reign: Reign, minister: Tooth) -> Bool {
  exit = Event { week: reign.week, act: reign.matter, deed: :framed, minister, witnesses: [] }
  events = reign.chronicle.events + [exit]
  for index, act in reign.acts {
    if act.is_proved(index, events) { return true }
  }

  false
}
