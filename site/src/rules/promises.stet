// The proof that what the buttons promise comes true, though they know only what the king has been
// told. It rests on secrecy.stet.
import ./forecast { Warning, forecast }
import ./jaw { Tooth }
import ./reign { Move, Reign }
import ./rulebook
import ./secrecy {
  floats_up_alike, forecasts_alike, keeps_cover_ups_secret, safe_verdicts_alike, stay_alike,
  threats_alike,
}
import ./threats { Threat, has_harmless_papers, next_threat, proofs_only_in, threats }
import ./warnings { confession, omen }
import ./ways_out { can_go_on, has_safe_verdict }

// Returns the warning that's on a move's button.
spec fn warning_on(told: Reign, move: Move) -> Warning? {
  match move {
    :carry_on => omen(told)?.warning
    :confess(week) => confession(told, week)?.warning
    else => forecast(told, move)?.warning
  }
}

// No reign ends on a move that the king wasn't warned of, though the warnings come only from what
// he has been told. Each one comes true, unless it's about a doubtful triumph that was real.
pub proof fn warnings_are_right(reign: Reign, move: Move) {
  require reign.allows(move)

  spec told = reign.as_told()
  spec is_false_alarm = move == :carry_on
    and omen(told)?.threat is some(threat)
    and not threat.is_found
    and reign.act(threat.week).outcome == :triumph
  claim reign.after(move).is_over()
    == (warning_on(told, move) is some(:fall(_)) and not is_false_alarm)

  match move {
    :carry_on => {
      threats_alike(told, reign)
      falls_by_carrying_on(reign)
      prove next_threat(told) == next_threat(reign)
    }
    :confess(_) => {
      // He can confess only what he has found, which is the same in the reign that he's told of.
      stay_alike(told, reign, move)
      keeps_cover_ups_secret(told.after(move), reign.after(move))
    }
    else => forecasts_alike(told, reign, move)
  }
}

// A verdict that ends the reign gives the same reason as the last front page, though its button
// knows only what the king has been told.
pub proof fn reasons_are_right(reign: Reign, move: Move) {
  claim if forecast(reign.as_told(), move) is some(expected) {
    match reign.after(move).as_told().ending() {
      some(ending) => expected.warning == :fall(ending)
      none => expected.warning is none
    }
  }

  if not reign.is_over() { forecasts_alike(reign.as_told(), reign, move) }
}

// A verdict's button names the week of every threat whose proof it would complete, and no other.
pub proof fn names_completed_proofs(reign: Reign, move: Move, week: Int) {
  require not rulebook.is_treatment(move) and 1 <= week <= reign.acts.size

  spec act = reign.act(week)
  claim if forecast(reign, move) is some(expected) {
    expected.completes.has(act.week)
      == ((rulebook.is_doubtful(reign, act) or act.outcome == :found)
        and not rulebook.papers_suffice(act, reign.chronicle.events)
        and rulebook.papers_suffice(act, reign.after(move).chronicle.events))
  }

  if forecast(reign, move) is some(expected) {
    after = reign.after(move)
    prove after.acts == reign.acts and after.week == reign.week
    prove expected.completes == proofs_only_in(after, reign)
    threat = Threat {
      week: act.week,
      due: act.week + 3,
      is_found: act.outcome == :found,
      has_proof_out: true,
    }

    prove every other in threats(after) {
      if other.week == act.week and other.has_proof_out { other == threat }
    }

    prove expected.completes.has(act.week)
      == (threats(after).has(threat) and not threats(reign).has(threat))
  }
}

// Carrying on ends a reign just when a disaster floats up with its proof out.
proof fn falls_by_carrying_on(reign: Reign) {
  require reign.allows(:carry_on)

  claim reign.after(:carry_on).is_over()
    == (rulebook.floats_up(reign) and rulebook.has_proof_due(reign))

  after = reign.after(:carry_on)
  prove every index, act in reign.acts {
    rulebook.papers_suffice(after.acts[index], after.chronicle.events)
      == rulebook.papers_suffice(act, reign.chronicle.events)
  }
}

// Carrying on with no warning never leads to a blame screen on which no verdict can save the king,
// and a warning never comes before one that he could get through.
pub proof fn carrying_on_never_traps(reign: Reign) {
  require reign.allows(:carry_on)

  spec after = reign.after(:carry_on)
  spec foretold = omen(reign.as_told())

  // `returns _` ignores the answer, and only supposes that the search for a safe verdict doesn't
  // panic or hang. The proof goes through that search on the real reign, which `omen` never makes,
  // and a proof knows nothing about a call unless it's known to return.
  claim if after.stage == :blame and has_safe_verdict(after) returns _ {
    (foretold is none) == can_go_on(after)
  }

  // If what he's warned of floats up, it ends the reign at once just when its proof is out.
  claim if foretold?.threat is some(threat) and reign.act(threat.week).is_buried() {
    after.stage == :blame and after.is_over() == threat.has_proof_out
  }

  told = reign.as_told()
  feared = told.as_feared()
  floated = feared.after(:carry_on)
  threats_alike(told, reign)
  prove next_threat(told) == next_threat(reign)
  if rulebook.floats_up(reign) {
    act = reign.act(reign.week + 1 - 3)
    threat = Threat {
      week: act.week,
      due: reign.week + 1,
      is_found: act.outcome == :found,
      has_proof_out: rulebook.papers_suffice(act, reign.chronicle.events),
    }

    // What he fears is then what happens, as far as any verdict can tell.
    floats_up_alike(feared, reign)
    safe_verdicts_alike(floated, after)
    prove told.allows(:carry_on) and told.acts.size == told.week and next_threat(told) == threat
    prove (foretold?.threat == threat) == (threat.has_proof_out or not can_go_on(floated))
    falls_by_carrying_on(reign)
    prove after.is_over() == threat.has_proof_out
  } else {
    prove if omen(told)?.threat is some(threat) {
      next_threat(reign) == threat and not reign.act(threat.week).is_buried()
    }
  }
}

// Papers that the king is told are harmless are about real triumphs, and never a buried disaster.
// He's told so of all those that he has no reason to doubt.
pub proof fn harmless_papers_are_safe(reign: Reign, keeper: Tooth) {
  claim has_harmless_papers(reign.as_told(), keeper) == every act in reign.acts {
    if act.copiers.has(keeper) {
      act.outcome == :triumph and not rulebook.is_doubtful(reign, act)
    }
  }
}
