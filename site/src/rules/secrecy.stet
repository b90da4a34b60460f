// The proof that nothing the king is told gives away a buried disaster that he hasn't X-rayed.
//
// Two reigns look alike if they differ only in which of their triumphs are really buried disasters.
// Each lemma takes two such reigns, and shows that they agree on one more thing: first on what the
// king sees now, then on what a move does, and last on the warnings, which play moves ahead. A
// reign looks like the one that he's told of, so promises.stet can go on to show that warnings
// which come from that one are true of the real one.
import ./acts { Act }
import ./forecast { forecast }
import ./jaw { Tooth }
import ./leaks { leaks }
import ./reign { Move, Reign }
import ./rulebook
import ./threats { proofs_only_in, threat_from, threats }
import ./warnings { confession }
import ./ways_out { can_go_on, has_safe_verdict, is_safe, is_survived }

// Until the king falls, what he's told doesn't depend on which triumphs were really disasters.
pub proof fn keeps_cover_ups_secret(one: Reign, other: Reign) {
  require rulebook.looks_alike(one, other)

  claim one.is_over() == other.is_over()
  claim one.is_over() or one.as_told() == other.as_told()
}

// Nor does the way in which he falls.
pub proof fn ends_alike(one: Reign, other: Reign) {
  require rulebook.looks_alike(one, other)

  claim one.ending() == other.ending()

  prove every index, act in one.acts { one.is_proved(act) == other.is_proved(other.acts[index]) }
}

// Nor does the case file's list of threats.
pub proof fn threats_alike(one: Reign, other: Reign) {
  require rulebook.looks_alike(one, other)

  claim threats(one) == threats(other)

  prove every index, act in one.acts {
    threat_from(one, act) == threat_from(other, other.acts[index])
  }
}

// Nor do the moves that are open to him.
pub proof fn allowed_alike(one: Reign, other: Reign, move: Move) {
  require rulebook.looks_alike(one, other)

  claim one.allows(move) == other.allows(move)

  keeps_cover_ups_secret(one, other)
  prove every tooth: Tooth {
    rulebook.has_copies(one, tooth) == rulebook.has_copies(other, tooth)
  }
}

// No verdict, treatment or confession tells the king anything about a triumph, unless it's an X-ray
// of that one.
pub proof fn stay_alike(one: Reign, other: Reign, move: Move) {
  require rulebook.looks_alike(one, other) and one.allows(move)
  require move is not :order(_, _) | :carry_on
  require if move is :xray(week) { one.act(week) == other.act(week) }

  claim other.allows(move) and rulebook.looks_alike(one.after(move), other.after(move))

  allowed_alike(one, other, move)
  (first, second) = (one.after(move), other.after(move))
  prove rulebook.deed_done(one, move) == rulebook.deed_done(other, move)
  if rulebook.deed_done(one, move) is some((deed, minister)) {
    prove rulebook.gain(one, move, deed, minister) == rulebook.gain(other, move, deed, minister)
  }

  prove first.chronicle == second.chronicle
  prove first.jaw == second.jaw and first.honors == second.honors
  prove (first.week, first.stage, first.majesty, first.matter_week)
    == (second.week, second.stage, second.majesty, second.matter_week)
  prove every index, act in first.acts {
    second.acts[index] == Act { ..act, outcome: second.acts[index].outcome }
  }
}

// Nor does carrying on, so long as a disaster floats up in both reigns.
pub proof fn floats_up_alike(one: Reign, other: Reign) {
  require rulebook.looks_alike(one, other) and other.allows(:carry_on)
  require rulebook.floats_up(one) and rulebook.floats_up(other)

  spec first = one.after(:carry_on)
  claim first.stage == :blame and rulebook.looks_alike(first, other.after(:carry_on))

  allowed_alike(one, other, :carry_on)
}

// A forecast can't give a buried disaster away. So the page's, which is made from what the king has
// been told, is also the true one.
pub proof fn forecasts_alike(one: Reign, other: Reign, move: Move) {
  require rulebook.looks_alike(one, other)

  claim forecast(one, move) == forecast(other, move)

  allowed_alike(one, other, move)
  prove rulebook.deed_done(one, move) == rulebook.deed_done(other, move)
  if move is not :xray(_) and rulebook.deed_done(one, move) is not none {
    (first, second) = (one.after(move), other.after(move))
    stay_alike(one, other, move)
    ends_alike(first, second)
    threats_alike(one, other)
    threats_alike(first, second)
    prove proofs_only_in(first, one) == proofs_only_in(second, other)
    prove proofs_only_in(one, first) == proofs_only_in(other, second)
    event = first.chronicle.events[one.chronicle.events.size]
    prove leaks(first, event) == leaks(second, event)
  }
}

// Nor can the search for a verdict that he would survive.
pub proof fn safe_verdicts_alike(one: Reign, other: Reign) {
  require rulebook.looks_alike(one, other) and one.stage == :blame

  claim has_safe_verdict(one) == has_safe_verdict(other)

  prove every move: Move {
    if move is :take_blame | :blame(_, _) { is_survived(one, move) == is_survived(other, move) }
  } by {
    forecasts_alike(one, other, move)
    prove is_safe(one, move) == is_safe(other, move)
  }

  prove can_go_on(one) == can_go_on(other)
}

// So neither can a confession's warning, though it looks a verdict further ahead.
pub proof fn confessions_alike(one: Reign, other: Reign, week: Int) {
  require rulebook.looks_alike(one, other)

  claim confession(one, week) == confession(other, week)

  allowed_alike(one, other, :confess(week))
  if one.allows(:confess(week)) {
    (first, second) = (one.after(:confess(week)), other.after(:confess(week)))
    stay_alike(one, other, :confess(week))
    ends_alike(first, second)
    safe_verdicts_alike(first, second)
    prove first.scandal() == second.scandal()
  }
}
