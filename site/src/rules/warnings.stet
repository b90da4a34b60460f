// The warnings on confessing and carrying on. Each can lead to a blame screen, so they look one
// verdict further ahead than a forecast does.
import ./forecast { Warning }
import ./reign { Reign }
import ./threats { Threat, next_threat }
import ./ways_out { can_go_on, has_safe_verdict }

// `scandal` is what owning up would then cost.
pub data Confession { scandal: Int, warning: Warning? }

// Returns none unless the king can confess that week's order now.
pub fn confession(reign: Reign, week: Int) -> Confession? {
  claim (result is none) == not reign.allows(:confess(week))
  claim if result is some(expected) {
    expected.scandal == reign.act(week).approach.scandal + reign.week
  }

  // A dead end is warned of just when he would still reign, with no move that he could survive.
  spec confessed = reign.after(:confess(week))
  claim if result is some(expected) {
    (expected.warning == :dead_end) == (not confessed.is_over() and not can_go_on(confessed))
  }

  // He's never trapped without a warning, or scared off a confession that he could get through.
  claim if result is some(expected) {
    confessed.stage == :blame and (expected.warning is none) == can_go_on(confessed)
  }

  if not reign.allows(:confess(week)) { return none }
  after = reign.after(:confess(week))
  warning: Warning? = match after.ending() {
    some(ending) => :fall(ending)
    none => if has_safe_verdict(after) { none } else { :dead_end }
  }

  Confession { scandal: after.scandal(), warning }
}

// The `warning` comes true if the `threat` floats up.
pub data Omen { threat: Threat, warning: Warning }

// Returns the threat that carrying on now could float up, if that would finish the king.
pub fn omen(reign: Reign) -> Omen? {
  spec floated = reign.as_feared().after(:carry_on)
  claim every threat: Threat {
    is_next = reign.acts.size == reign.week and next_threat(reign) == threat
    if threat.has_proof_out or reign.allows(:carry_on) {
      (result?.threat == threat) == (is_next and (threat.has_proof_out or not can_go_on(floated)))
    }
  }

  // It would finish him at once just when its proof is out.
  claim if result is some(found) {
    found.warning == if found.threat.has_proof_out { Warning.fall(:papers) } else { :dead_end }
  }

  if not reign.has_faced_crisis() { return none }
  threat = try next_threat(reign)
  if threat.has_proof_out { return Omen { threat, warning: :fall(:papers) } }
  if has_safe_verdict(reign.as_feared().after(:carry_on)) { return none }
  Omen { threat, warning: :dead_end }
}
