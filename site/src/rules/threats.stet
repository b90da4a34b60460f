// What may yet float up, as far as the king can tell.
import ./acts { Act }
import ./jaw { Tooth }
import ./reign { Reign, weeks_buried }
import ./rulebook

// `week` is that of the order, and `due` is the one in which it would float up.
pub data Threat { week: Int, due: Int, is_found: Bool, has_proof_out: Bool }

// Returns the doubtful triumphs and the buried disasters that the king has found, oldest first.
pub fn threats(reign: Reign) -> List<Threat> {
  claim every threat: Threat { result.has(threat) == is_true_of(reign, threat) }

  // With the map as a step of its own, `threats_alike` can compare two reigns act by act.
  reign.acts.map(act => threat_from(reign, act)).filter_map(it => it)
}

internal fn threat_from(reign: Reign, act: Act) -> Threat? {
  is_found = act.outcome == :found
  if not is_found and not reign.is_doubtful(act) { return none }
  Threat {
    week: act.week,
    due: act.week + weeks_buried,
    is_found,
    has_proof_out: act.has_proof_out(reign.chronicle.events),
  }
}

spec fn is_true_of(reign: Reign, threat: Threat) -> Bool {
  act = rulebook.act_in(reign, threat.week) else return false
  (rulebook.is_doubtful(reign, act) or act.outcome == :found)
    and threat.due == threat.week + 3
    and threat.is_found == (act.outcome == :found)
    and threat.has_proof_out == rulebook.papers_suffice(act, reign.chronicle.events)
}

// Returns the threat that's due next week, whether or not this week's crisis has been faced.
pub fn next_threat(reign: Reign) -> Threat? {
  claim every threat: Threat {
    (result == threat) == (is_true_of(reign, threat) and threat.due == reign.week + 1)
  }

  claim (result?.has_proof_out == true) == rulebook.has_proof_due(reign)

  threats(reign).first_where(threat => threat.due == reign.week + 1)
}

// Returns the weeks of the threats whose proof is out in one reign, and not in the other.
pub fn proofs_only_in(reign: Reign, other: Reign) -> List<Int> {
  claim every week: Int {
    result.has(week) == any threat in threats(reign) {
      threat.week == week and threat.has_proof_out and not is_true_of(other, threat)
    }
  }

  others = threats(other)
  threats(reign)
    .filter(threat => threat.has_proof_out and not others.has(threat))
    .map(it => it.week)
}

// Says whether all of a tooth's papers are about triumphs that aren't doubtful.
pub fn has_harmless_papers(reign: Reign, keeper: Tooth) -> Bool {
  reign.acts.all(
    act => not act.copiers.has(keeper) or (act.outcome == :triumph and not reign.is_doubtful(act))
  )
}
