// The caps that would undo next week's proof, and that any other treatment rules out.
import ./jaw { Tooth }
import ./reign { Move, Reign }
import ./rulebook
import ./threats { Threat, next_threat }

// Capping any one of the `patients` would undo the proof for the order of `week`.
pub data Rescue { week: Int, patients: List<Tooth> }

// Returns the rescue from next week's proof that the king would give up by having this treatment,
// since he gets only one a week.
pub fn rescue_ruled_out(reign: Reign, treatment: Move) -> Rescue? {
  // A saving cap is named on every treatment that isn't one itself, and nobody else is.
  spec is_rescue = treatment is :cap(patient) and cap_would_save(reign, patient)
  claim every tooth: Tooth {
    (result is some(rescue) and rescue.patients.has(tooth))
      == (cap_would_save(reign, tooth) and not is_rescue)
  }

  claim if result is some(rescue) {
    rescue.week + 3 == reign.week + 1 and not rescue.patients.is_empty()
  }

  threat = try next_threat(reign)
  patients = saving_caps(reign, threat)
  if patients.is_empty() or (treatment is :cap(tooth) and patients.has(tooth)) { return none }
  Rescue { week: threat.week, patients }
}

// This is asked for every treatment's button, so it weighs the papers and doesn't play each cap.
fn saving_caps(reign: Reign, threat: Threat) -> List<Tooth> {
  proved require next_threat(reign) == threat

  claim every tooth: Tooth { result.has(tooth) == cap_would_save(reign, tooth) }

  // Only a former minister can be capped.
  prove every event in reign.chronicle.events {
    if rulebook.removes(event.deed) { reign.jaw.shed.has(event.minister) }
  }

  prove every tooth: Tooth {
    if cap_would_save(reign, tooth) { reign.jaw.shed.has(tooth) }
  }

  if not threat.has_proof_out { return [] }
  act = reign.act(threat.week)
  var patients = List<Tooth>()
  for at, tooth in reign.jaw.shed {
    invariant every other: Tooth {
      patients.has(other) == (reign.jaw.shed[..at].has(other) and cap_would_save(reign, other))
    }

    is_undone = not act.without_copy(tooth).has_proof_out(reign.chronicle.events)
    is_saving = is_undone and reign.allows(:cap(tooth))
    prove is_saving == cap_would_save(reign, tooth)
    if is_saving { patients.push(tooth) }
  }

  patients
}

spec fn cap_would_save(reign: Reign, tooth: Tooth) -> Bool {
  reign.allows(:cap(tooth))
    and rulebook.has_proof_due(reign)
    and not rulebook.has_proof_due(reign.after(:cap(tooth)))
}
