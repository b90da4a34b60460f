// What confessing and carrying on would bring, since each can lead to a blame screen.
import ./reign { Reign }
import ./threats { Threat, next_threat }
import ./ways_out { can_go_on, has_safe_verdict }

// `scandal` is what owning up would then cost. In a dead end, the king survives the confession
// itself, but no verdict that can follow it.
pub data Confession { scandal: Int, is_fatal: Bool, is_dead_end: Bool }

// Returns none unless the king can confess that week's order now.
pub fn confession(reign: Reign, week: Int) -> Confession? {
  claim (result is none) == not reign.allows(:confess(week))
  claim if result is some(expected) {
    expected.scandal == reign.acts[week - 1].approach.scandal + reign.week
  }

  // A dead end is warned of just when he would still reign, with no move that he could survive.
  spec confessed = reign.after(:confess(week))
  claim if result is some(expected) {
    expected.is_dead_end == (not confessed.is_over() and not can_go_on(confessed))
  }

  // He's never trapped without a warning, or scared off a confession that he could get through.
  claim if result is some(expected) {
    confessed.stage == :blame
      and (expected.is_fatal or expected.is_dead_end) == not can_go_on(confessed)
  }

  if not reign.allows(:confess(week)) { return none }
  after = reign.after(:confess(week))
  is_fatal = after.is_over()
  Confession {
    scandal: after.scandal(),
    is_fatal,
    is_dead_end: not is_fatal and not has_safe_verdict(after),
  }
}

// Returns the threat that carrying on now could float up, if that would finish the king. It would
// do so at once if its proof is out, and otherwise it's a dead end, with no verdict that could save
// him.
pub fn omen(reign: Reign) -> Threat? {
  spec floated = reign.as_feared().after(:carry_on)
  claim every threat: Threat {
    is_next = reign.acts.size == reign.week and next_threat(reign) == threat
    if threat.has_proof_out or reign.allows(:carry_on) {
      (result == threat) == (is_next and (threat.has_proof_out or not can_go_on(floated)))
    }
  }

  if not reign.has_faced_crisis() { return none }
  threat = try next_threat(reign)
  if threat.has_proof_out or not has_safe_verdict(reign.as_feared().after(:carry_on)) {
    threat
  } else {
    none
  }
}
