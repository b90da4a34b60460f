// What a move would lead to. It's found by playing the move on a copy, so it can't disagree with
// the rules, and it leaves out buried disasters, which the king hasn't heard of.
import ./acts { Act }
import ./chronicle { Event }
import ./jaw { Post, Tooth }
import ./reign { Disposal, Ending, Move, Reign, ends_alike, keeps_cover_ups_secret }
import ./rulebook
import ./threats { Threat, next_threat, proofs_only_in, threats, threats_alike }

pub data Forecast {
  gain: Int,
  event: Event,
  converts: List<Tooth>,
  // This counts the known disasters that the move lets out evidence of.
  leaks: Int,
  // These are the weeks of the orders that may yet float up, and whose proof the move completes or
  // undoes.
  completes: List<Int>,
  undoes: List<Int>,
  // This is none if the king would reign on.
  ending: Ending?,
}

pub fn Forecast.is_fatal(self) -> Bool { @ending is not none }

// Returns none unless the move is a verdict or a treatment, and is allowed now. There's no forecast
// of an X-ray, since that would tell what it's paid to find.
pub fn forecast(reign: Reign, move: Move) -> Forecast? {
  claim (result is none) == (rulebook.deed_done(reign, move) is none or move is :xray(_))

  if not reign.allows(move) or move is :xray(_) { return none }
  after = played(reign, move)
  if after.stage != :aftermath { return none }

  event = try after.chronicle.events.last()
  Forecast {
    gain: after.majesty - reign.majesty,
    event,
    converts: after.chronicle.converts(),
    leaks: leaks(after, event),
    completes: proofs_only_in(after, reign),
    undoes: proofs_only_in(reign, after),
    ending: after.ending(),
  }
}

// `scandal` is what owning up would then cost. In a dead end, the king survives the confession
// itself, but no verdict that can follow it.
pub data Confession { scandal: Int, is_fatal: Bool, is_dead_end: Bool }

// Returns none unless the king can confess that week's order now.
pub fn confession(reign: Reign, week: Int) -> Confession? {
  claim (result is none) == not reign.allows(:confess(week))
  claim if result is some(expected) {
    expected.scandal == reign.acts[week - 1].approach.scandal + reign.week
  }

  // A dead end is warned of just when he would still reign, with no move that he could survive.
  spec confessed = played(reign, :confess(week))
  claim if result is some(expected) {
    expected.is_dead_end == (not confessed.is_over() and not can_go_on(confessed))
  }

  // He's never trapped without a warning, or scared off a confession that he could get through.
  claim if result is some(expected) {
    confessed.stage == :blame
      and (expected.is_fatal or expected.is_dead_end) == not can_go_on(confessed)
  }

  if not reign.allows(:confess(week)) { return none }
  after = played(reign, :confess(week))
  is_fatal = after.is_over()
  Confession {
    scandal: after.scandal(),
    is_fatal,
    is_dead_end: not is_fatal and not has_safe_verdict(after),
  }
}

// Returns the threat that carrying on now could float up, if that would finish the king. It would
// do so at once if its proof is out, and otherwise it's a dead end, with no verdict that could save
// him.
pub fn omen(reign: Reign) -> Threat? {
  spec floated = played(reign.as_feared(), :carry_on)
  claim every threat: Threat {
    is_next = reign.acts.size == reign.week and next_threat(reign) == threat
    if threat.has_proof_out or reign.allows(:carry_on) {
      (result == threat) == (is_next and (threat.has_proof_out or not can_go_on(floated)))
    }
  }

  if not reign.has_faced_crisis() { return none }
  threat = try next_threat(reign)
  if threat.has_proof_out or not has_safe_verdict(played(reign.as_feared(), :carry_on)) {
    threat
  } else {
    none
  }
}

// Capping any one of the `patients` would undo the proof for the order of `week`.
pub data Rescue { week: Int, patients: List<Tooth> }

// Returns the rescue from next week's proof that the king would give up by having this treatment,
// since he gets only one a week.
pub fn rescue_ruled_out(reign: Reign, treatment: Move) -> Rescue? {
  // A saving cap is named on every treatment that isn't one itself, and nobody else is.
  spec is_rescue = treatment is :cap(patient) and cap_would_save(reign, patient)
  claim every tooth: Tooth {
    (result is some(rescue) and rescue.patients.has(tooth))
      == (cap_would_save(reign, tooth) and not is_rescue)
  }

  claim if result is some(rescue) {
    rescue.week + 3 == reign.week + 1 and not rescue.patients.is_empty()
  }

  threat = try next_threat(reign)
  patients = saving_caps(reign, threat)
  if patients.is_empty() or (treatment is :cap(tooth) and patients.has(tooth)) { return none }
  Rescue { week: threat.week, patients }
}

// This is asked for every treatment's button, so it weighs the papers and doesn't play each cap.
fn saving_caps(reign: Reign, threat: Threat) -> List<Tooth> {
  proved require next_threat(reign) == threat

  claim every tooth: Tooth { result.has(tooth) == cap_would_save(reign, tooth) }

  // Only a former minister can be capped.
  prove every event in reign.chronicle.events {
    if rulebook.removes(event.deed) { reign.jaw.shed.has(event.minister) }
  }

  prove every tooth: Tooth {
    if cap_would_save(reign, tooth) { reign.jaw.shed.has(tooth) }
  }

  if not threat.has_proof_out { return [] }
  index = threat.week - 1
  var patients = List<Tooth>()
  for at, tooth in reign.jaw.shed {
    invariant every other: Tooth {
      patients.has(other) == (reign.jaw.shed[..at].has(other) and cap_would_save(reign, other))
    }

    is_undone =
      not reign.acts[index].without_copy(tooth).has_proof_out(index, reign.chronicle.events)
    is_saving = is_undone and reign.allows(:cap(tooth))
    prove is_saving == cap_would_save(reign, tooth)
    if is_saving { patients.push(tooth) }
  }

  patients
}

spec fn cap_would_save(reign: Reign, tooth: Tooth) -> Bool {
  reign.allows(:cap(tooth))
    and rulebook.has_proof_due(reign)
    and not rulebook.has_proof_due(played(reign, :cap(tooth)))
}

fn played(reign: Reign, move: Move) -> Reign {
  var after = copy reign
  _ = after.play(move)
  after
}

pub fn leaks(reign: Reign, event: Event) -> Int {
  claim result == range_list(0, reign.acts.size)
    .count(index => rulebook.is_leaked(reign.acts[index], index, event))

  var count = 0
  for index, act in reign.acts {
    if act.is_known_disaster() and act.exhibit(index, event) is not none { count += 1 }
  }

  count
}

// Returns the ministers whose blame could save the king, if he would fall by taking it himself and
// by every way of blaming the one who's `picked`. Otherwise it returns nobody.
pub fn ways_out(reign: Reign, picked: Post) -> List<Tooth> {
  spec is_cornered = not is_survived(reign, :take_blame) and not could_save(reign, picked)
  claim every tooth: Tooth {
    is_minister = tooth == reign.jaw.minister(tooth.post)
    result.has(tooth) == (is_cornered and is_minister and could_save(reign, tooth.post))
  }

  // The king is never sent after a minister to whom the blame wouldn't stick.
  claim every tooth in result { not rulebook.is_protected(reign, tooth.post) }

  if is_safe(reign, :take_blame) or can_safely_blame(reign, picked) { return [] }
  reign.jaw.cabinet().filter(minister => can_safely_blame(reign, minister.post))
}

spec fn is_survived(reign: Reign, move: Move) -> Bool {
  reign.allows(move) and not played(reign, move).is_over()
}

spec fn could_save(reign: Reign, post: Post) -> Bool {
  any disposal: Disposal { is_survived(reign, :blame(post, disposal)) }
}

// A verdict that the king can't afford has no forecast, and so isn't safe.
fn is_safe(reign: Reign, move: Move) -> Bool {
  claim if move is :take_blame | :blame(_, _) { result == is_survived(reign, move) }

  forecast(reign, move)?.is_fatal() == false
}

fn can_safely_blame(reign: Reign, post: Post) -> Bool {
  claim result == could_save(reign, post)

  Disposal.all.any(disposal => is_safe(reign, :blame(post, disposal)))
}

// This ranges over every move, so that it can't share a slip in the list of verdicts below.
spec fn can_go_on(reign: Reign) -> Bool {
  any move: Move { is_survived(reign, move) }
}

fn has_safe_verdict(reign: Reign) -> Bool {
  claim if reign.stage == :blame { result == can_go_on(reign) }

  is_safe(reign, :take_blame) or Post.all.any(post => can_safely_blame(reign, post))
}

// Returns the ministers whose copies would prove a known disaster, if they got out of the mouth.
pub fn liabilities(reign: Reign) -> List<Tooth> {
  reign.jaw.cabinet().filter(minister => could_prove(reign, minister))
}

fn could_prove(reign: Reign, minister: Tooth) -> Bool {
  exit = Event { week: reign.week, act: reign.matter, deed: :framed, minister, witnesses: [] }
  events = reign.chronicle.events + [exit]
  for index, act in reign.acts {
    if act.is_proved(index, events) { return true }
  }

  false
}

// No verdict, treatment or confession tells the king anything about a triumph, unless it's an X-ray
// of that one.
pub proof fn stay_alike(one: Reign, other: Reign, move: Move) {
  require rulebook.looks_alike(one, other) and one.allows(move)
  require move is not :order(_, _) | :carry_on
  require if move is :xray(week) { one.acts[week - 1] == other.acts[week - 1] }

  claim other.allows(move) and rulebook.looks_alike(played(one, move), played(other, move))

  allowed_alike(one, other, move)
  (first, second) = (played(one, move), played(other, move))
  prove rulebook.deed_done(one, move) == rulebook.deed_done(other, move)
  if rulebook.deed_done(one, move) is some((deed, minister)) {
    prove rulebook.gain(one, move, deed, minister) == rulebook.gain(other, move, deed, minister)
  }

  prove first.chronicle == second.chronicle
  prove first.jaw == second.jaw and first.honors == second.honors
  prove (first.week, first.stage, first.majesty, first.matter)
    == (second.week, second.stage, second.majesty, second.matter)
  prove every index, act in first.acts {
    second.acts[index] == Act { ..act, outcome: second.acts[index].outcome }
  }
}

// Nor does he learn anything from which moves are open to him.
pub proof fn allowed_alike(one: Reign, other: Reign, move: Move) {
  require rulebook.looks_alike(one, other)

  claim one.allows(move) == other.allows(move)

  keeps_cover_ups_secret(one, other)
  prove every tooth: Tooth {
    rulebook.has_copies(one, tooth) == rulebook.has_copies(other, tooth)
  }
}

// A forecast can't give a buried disaster away. So the page's, which is made from what the king has
// been told, is also the true one.
pub proof fn forecasts_alike(one: Reign, other: Reign, move: Move) {
  require rulebook.looks_alike(one, other)

  claim forecast(one, move) == forecast(other, move)

  allowed_alike(one, other, move)
  prove rulebook.deed_done(one, move) == rulebook.deed_done(other, move)
  if move is not :xray(_) and rulebook.deed_done(one, move) is not none {
    (first, second) = (played(one, move), played(other, move))
    stay_alike(one, other, move)
    ends_alike(first, second)
    threats_alike(one, other)
    threats_alike(first, second)
    prove proofs_only_in(first, one) == proofs_only_in(second, other)
    prove proofs_only_in(one, first) == proofs_only_in(other, second)
    event = first.chronicle.events[one.chronicle.events.size]
    prove leaks(first, event) == leaks(second, event)
  }
}

// The same goes for a confession's warnings, though they look a verdict further ahead.
pub proof fn confessions_alike(one: Reign, other: Reign, week: Int) {
  require rulebook.looks_alike(one, other)

  claim confession(one, week) == confession(other, week)

  allowed_alike(one, other, :confess(week))
  if one.allows(:confess(week)) {
    (first, second) = (played(one, :confess(week)), played(other, :confess(week)))
    stay_alike(one, other, :confess(week))
    keeps_cover_ups_secret(first, second)
    safe_verdicts_alike(first, second)
    prove first.scandal() == second.scandal()
  }
}

proof fn safe_verdicts_alike(one: Reign, other: Reign) {
  require rulebook.looks_alike(one, other) and one.stage == :blame

  claim has_safe_verdict(one) == has_safe_verdict(other)

  prove every move: Move {
    if move is :take_blame | :blame(_, _) { is_survived(one, move) == is_survived(other, move) }
  } by {
    forecasts_alike(one, other, move)
    prove is_safe(one, move) == is_safe(other, move)
  }

  prove can_go_on(one) == can_go_on(other)
}

// Says whether a move's button has a warning that it may end the reign, or will.
spec fn is_warned_of(told: Reign, move: Move) -> Bool {
  match move {
    :carry_on => omen(told)?.has_proof_out == true
    :confess(week) => confession(told, week)?.is_fatal == true
    else => forecast(told, move)?.is_fatal() == true
  }
}

// No reign ends on a move that the king wasn't warned of, though the warnings come only from what
// he has been told. Each one comes true, unless it's about a doubtful triumph that was real.
pub proof fn warnings_are_right(reign: Reign, move: Move) {
  require reign.allows(move)

  spec told = reign.as_told()
  spec is_false_alarm = move == :carry_on
    and omen(told) is some(threat)
    and not threat.is_found
    and reign.acts[threat.week - 1].outcome == :triumph
  claim played(reign, move).is_over() == (is_warned_of(told, move) and not is_false_alarm)

  match move {
    :carry_on => {
      threats_alike(told, reign)
      falls_by_carrying_on(reign)
      prove next_threat(told) == next_threat(reign)
    }
    :confess(_) => {
      // He can confess only what he has found, which is the same in the reign that he's told of.
      stay_alike(told, reign, move)
      keeps_cover_ups_secret(played(told, move), played(reign, move))
    }
    else => forecasts_alike(told, reign, move)
  }
}

// A verdict that ends the reign gives the same reason as the last front page, though its button
// knows only what the king has been told.
pub proof fn reasons_are_right(reign: Reign, move: Move) {
  claim if forecast(reign.as_told(), move) is some(expected) {
    expected.ending == played(reign, move).as_told().ending()
  }

  if not reign.is_over() { forecasts_alike(reign.as_told(), reign, move) }
}

proof fn falls_by_carrying_on(reign: Reign) {
  require reign.allows(:carry_on)

  claim played(reign, :carry_on).is_over() == (floats_up(reign) and rulebook.has_proof_due(reign))

  after = played(reign, :carry_on)
  prove every index, act in reign.acts {
    rulebook.papers_suffice(after.acts[index], index, after.chronicle.events)
      == rulebook.papers_suffice(act, index, reign.chronicle.events)
  }
}

// Says whether carrying on would bring a buried disaster to light.
spec fn floats_up(reign: Reign) -> Bool {
  reign.acts.size == reign.week and reign.week >= 3 and reign.acts[reign.week - 3].is_buried()
}

// Carrying on with no warning never leads to a blame screen on which no verdict can save the king,
// and a warning never comes before one that he could get through.
pub proof fn carrying_on_never_traps(reign: Reign) {
  require reign.allows(:carry_on)

  spec after = played(reign, :carry_on)
  spec warning = omen(reign.as_told())
  claim if after.stage == :blame and has_safe_verdict(after) returns _ {
    (warning is none) == can_go_on(after)
  }

  // If what he's warned of floats up, it ends the reign at once just when its proof is out.
  claim if warning is some(threat) and reign.acts[threat.week - 1].is_buried() {
    after.stage == :blame and after.is_over() == threat.has_proof_out
  }

  told = reign.as_told()
  feared = told.as_feared()
  floated = played(feared, :carry_on)
  threats_alike(told, reign)
  prove next_threat(told) == next_threat(reign)
  if floats_up(reign) {
    index = reign.week - 3
    threat = Threat {
      week: index + 1,
      due: reign.week + 1,
      is_found: reign.acts[index].outcome == :found,
      has_proof_out: rulebook.papers_suffice(reign.acts[index], index, reign.chronicle.events),
    }

    // What he fears is then what happens, as far as any verdict can tell.
    floats_up_alike(feared, reign)
    safe_verdicts_alike(floated, after)
    prove told.allows(:carry_on) and told.acts.size == told.week and next_threat(told) == threat
    prove (warning == threat) == (threat.has_proof_out or not can_go_on(floated))
    falls_by_carrying_on(reign)
    prove after.is_over() == threat.has_proof_out
  } else {
    prove if omen(told) is some(threat) {
      next_threat(reign) == threat and not reign.acts[threat.week - 1].is_buried()
    }
  }
}

proof fn floats_up_alike(one: Reign, other: Reign) {
  require rulebook.looks_alike(one, other) and other.allows(:carry_on)
  require floats_up(one) and floats_up(other)

  spec first = played(one, :carry_on)
  claim first.stage == :blame and rulebook.looks_alike(first, played(other, :carry_on))

  allowed_alike(one, other, :carry_on)
}

// A verdict's button names the week of every threat whose proof it would complete, and no other.
pub proof fn names_completed_proofs(reign: Reign, move: Move, index: Int) {
  require not rulebook.is_treatment(move) and 0 <= index < reign.acts.size

  spec act = reign.acts[index]
  claim if forecast(reign, move) is some(expected) {
    expected.completes.has(act.week)
      == ((rulebook.is_doubtful(reign, act) or act.outcome == :found)
        and not rulebook.papers_suffice(act, index, reign.chronicle.events)
        and rulebook.papers_suffice(act, index, played(reign, move).chronicle.events))
  }

  if forecast(reign, move) is some(expected) {
    after = played(reign, move)
    prove after.acts == reign.acts and after.week == reign.week
    prove expected.completes == proofs_only_in(after, reign)
    threat = Threat {
      week: act.week,
      due: act.week + 3,
      is_found: act.outcome == :found,
      has_proof_out: true,
    }

    prove every other in threats(after) {
      if other.week == act.week and other.has_proof_out { other == threat }
    }

    prove expected.completes.has(act.week)
      == (threats(after).has(threat) and not threats(reign).has(threat))
  }
}
