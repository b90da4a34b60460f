// What may yet float up, as far as the king can tell.
import ./reign { Reign, weeks_buried }

// `week` is that of the order, and `due` is the one in which it would float up.
pub data Threat { week: Int, due: Int, has_proof_out: Bool }

// Returns the doubtful triumphs, oldest first.
pub fn threats(reign: Reign) -> List<Threat> {
  reign.acts.filter(act => reign.is_doubtful(act)).map(act => Threat {
    week: act.week,
    due: act.week + weeks_buried,
    has_proof_out: act.has_proof_out(act.week - 1, reign.chronicle.events),
  })
}
