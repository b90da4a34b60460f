// What may yet float up, as far as the king can tell.
import ./reign { Reign, weeks_buried }

// `week` is that of the order, and `due` is the one in which it would float up.
pub data Threat { week: Int, due: Int, is_found: Bool, has_proof_out: Bool }

// Returns the doubtful triumphs and the buried disasters that the king has found, oldest first.
pub fn threats(reign: Reign) -> List<Threat> {
  reign.acts.filter(act => reign.is_doubtful(act) or act.outcome == :found).map(act => Threat {
    week: act.week,
    due: act.week + weeks_buried,
    is_found: act.outcome == :found,
    has_proof_out: act.has_proof_out(act.week - 1, reign.chronicle.events),
  })
}

// Returns the threat that would float up with its proof out, if the king carried on now.
pub fn omen(reign: Reign) -> Threat? {
  if not reign.has_faced_crisis() { return none }
  threats(reign).first_where(threat => threat.due == reign.week + 1 and threat.has_proof_out)
}

// Returns the weeks of the threats whose proof is out in one reign, and not in the other.
pub fn proofs_only_in(reign: Reign, other: Reign) -> List<Int> {
  others = threats(other)
  threats(reign)
    .filter(threat => threat.has_proof_out and not others.has(threat))
    .map(it => it.week)
}
