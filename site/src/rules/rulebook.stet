// The rules as the brief and the handbook give them, for the claims about a reign. None of this
// runs. It repeats what the game works out in other ways, so that a slip in the game isn't shared.
import ./acts { Act, Outcome }
import ./chronicle { Deed, Event, Precaution }
import ./jaw { Jaw, Post, Tooth }
import ./reign { Move, Reign, bystander_cover, embarrassment, handler_cover, medal_cover }

pub spec fn has_it_in_writing(tooth: Tooth, act: Act) -> Bool {
  act.is_written and (tooth == act.handler or act.copiers.has(tooth))
}

// Returns the act of a week, if the king has given that week's order.
pub spec fn act_in(reign: Reign, week: Int) -> Act? { reign.acts.get(week - 1) }

// This is about the act that's in the news.
pub spec fn is_protected(reign: Reign, post: Post) -> Bool {
  act = act_in(reign, reign.matter_week) else return false
  has_it_in_writing(reign.jaw.minister(post), act)
}

// All that can happen to an act, once it's done, is that it's X-rayed, that a copy of it is lost,
// or that a buried disaster comes to light.
pub spec fn is_same_act(was: Act, now: Act) -> Bool {
  (now.week, now.approach, now.handler, now.is_written)
      == (was.week, was.approach, was.handler, was.is_written)
    and (every tooth in now.copiers { was.copiers.has(tooth) })
    and (was.is_unchecked or not now.is_unchecked)
    and (now.outcome == was.outcome
      or (was.outcome is :buried | :found and now.outcome is :found | :exposed | :confessed))
}

// Returns an earlier act's outcome after a move that's allowed.
pub spec fn outcome_after(reign: Reign, move: Move, act: Act) -> Outcome {
  is_due = reign.acts.size == reign.week and reign.week + 1 == act.week + 3
  match act.outcome {
    :buried if move == :xray(act.week) => :found
    :found if move == :confess(act.week) => :confessed
    :buried | :found if move == :carry_on and is_due => :exposed
    else => act.outcome
  }
}

pub spec fn is_treatment(move: Move) -> Bool {
  move is :xray(_) | :floss(_) | :old_floss(_) | :cap(_)
}

pub spec fn has_copies(reign: Reign, tooth: Tooth) -> Bool {
  any act in reign.acts { act.copiers.has(tooth) }
}

pub spec fn has_papers_at_large(reign: Reign, tooth: Tooth) -> Bool {
  has_copies(reign, tooth) and any event in reign.chronicle.events {
    event.minister == tooth and event.deed is :scapegoated | :framed | :gilded
  }
}

// Retirements and caps draw on the same crowns.
pub spec fn crowns_spent(reign: Reign) -> Int {
  reign.chronicle.events.count(event => event.deed is :gilded | :capped)
}

// Says whether a move that's allowed takes a tooth's copies away.
pub spec fn loses_copies(reign: Reign, move: Move, tooth: Tooth) -> Bool {
  move == :cap(tooth)
    or (move is :floss(post) | :old_floss(post) and tooth == reign.jaw.minister(post))
}

// The dentist comes after a verdict, once a week, to a king who has more Majesty than his fee.
pub spec fn can_be_treated(reign: Reign, fee: Int) -> Bool {
  reign.stage == :aftermath and reign.majesty > fee and every event in reign.chronicle.events {
    event.week != reign.week or event.deed is not :xrayed | :flossed | :capped
  }
}

// Returns what a move does to a minister, and to which one. Only credit, blame and treatments do
// anything.
pub spec fn deed_done(reign: Reign, move: Move) -> (Deed, Tooth)? {
  if not reign.allows(move) { return none }
  handler = (try act_in(reign, reign.matter_week)).handler
  match move {
    :order(_, _) | :carry_on | :confess(_) => none
    :take_credit => (:robbed, handler)
    :give_credit(post) if reign.jaw.minister(post) == handler => (:decorated, handler)
    :give_credit(_) => (:passed_over, handler)
    :take_blame => (:spared, handler)
    :blame(post, _) if is_protected(reign, post) => (:shielded, reign.jaw.minister(post))
    :blame(post, :swallow) => (:swallowed, reign.jaw.minister(post))
    :blame(post, :gild) => (:gilded, reign.jaw.minister(post))
    :blame(post, :spit) if reign.jaw.minister(post) == handler => (:scapegoated, handler)
    :blame(post, :spit) => (:framed, reign.jaw.minister(post))
    :xray(week) => (:xrayed, (try act_in(reign, week)).handler)
    :floss(post) | :old_floss(post) => (:flossed, reign.jaw.minister(post))
    :cap(tooth) => (:capped, tooth)
  }
}

pub spec fn removes(deed: Deed) -> Bool { deed is :scapegoated | :framed | :gilded | :swallowed }

pub spec fn teaches(deed: Deed, precaution: Precaution) -> Bool {
  match precaution {
    :written_orders => deed is :scapegoated | :shielded
    :copies => deed is :framed | :robbed | :passed_over
    :hiding => deed is :swallowed | :flossed
  }
}

// A row sees everything that's done to its minister, and the other ministers notice three things.
// Whoever is removed is past learning, and nobody sees an X-ray or a capping.
pub spec fn sees(jaw: Jaw, tooth: Tooth, deed: Deed, minister: Tooth) -> Bool {
  place = tooth.number - jaw.minister(tooth.post).number
  if deed is :xrayed | :capped { return false }
  if tooth == minister and removes(deed) { return false }
  if tooth.post == minister.post { return 0 <= place <= 3 }
  place == 0 and deed is :swallowed | :scapegoated | :shielded
}

pub spec fn is_shown(reign: Reign, move: Move, tooth: Tooth, precaution: Precaution) -> Bool {
  (deed, minister) = deed_done(reign, move) else return false
  teaches(deed, precaution) and sees(reign.jaw, tooth, deed, minister)
}

// Nobody can testify from inside the king, and an original order never leaves him.
pub spec fn lets_out_copies(event: Event, act: Act) -> Bool {
  event.deed is :scapegoated | :framed | :gilded and act.copiers.has(event.minister)
}

// A boast is no evidence against a king who has confessed.
pub spec fn is_boast(event: Event, act: Act) -> Bool {
  event.deed == :robbed and event.act_week == act.week and act.outcome != :confessed
}

pub spec fn is_leaked(act: Act, event: Event) -> Bool {
  act.outcome is :disaster | :exposed | :confessed
    and (lets_out_copies(event, act) or is_boast(event, act))
}

// One copy of a signed order is enough for a proof. So are two lesser exhibits, each of which is a
// former minister's minutes or the king's having taken the credit.
pub spec fn papers_suffice(act: Act, events: [Event]) -> Bool {
  copies = events.count(event => lets_out_copies(event, act))
  boasts = events.count(event => is_boast(event, act))
  (act.is_written and copies >= 1) or copies + boasts >= 2
}

pub spec fn papers_prove(act: Act, events: [Event]) -> Bool {
  act.outcome is :disaster | :exposed | :confessed and papers_suffice(act, events)
}

// A doubt lasts until the week comes in which the act would float up.
pub spec fn is_doubtful(reign: Reign, act: Act) -> Bool {
  act.is_unchecked and reign.week - act.week < 3
}

// Says whether the order that's due to float up next week is doubtful or found, with its proof out.
pub spec fn has_proof_due(reign: Reign) -> Bool {
  act = act_in(reign, reign.week + 1 - 3) else return false
  (is_doubtful(reign, act) or act.outcome == :found) and papers_suffice(act, reign.chronicle.events)
}

// Says whether carrying on would bring a buried disaster to light.
pub spec fn floats_up(reign: Reign) -> Bool {
  act = act_in(reign, reign.week + 1 - 3) else return false
  reign.acts.size == reign.week and act.outcome is :buried | :found
}

// With no Majesty left, an inquiry proves the disaster that's in the news.
pub spec fn can_be_proved(reign: Reign, act: Act) -> Bool {
  papers_prove(act, reign.chronicle.events)
    or (reign.majesty == 0 and act.week == reign.matter_week)
}

// Returns what a move's deed does to the king's Majesty, before that's kept within its bounds.
pub spec fn gain(reign: Reign, move: Move, deed: Deed, minister: Tooth) -> Int {
  act = act_in(reign, reign.matter_week) else return 0
  scandal = act.approach.scandal
    + reign.week
    + if act.outcome == :exposed { embarrassment } else { 0 }
  guilt = if minister == act.handler { handler_cover } else { bystander_cover }
  medals = reign.honors.count(honored => honored == minister)
  match deed {
    :robbed => act.approach.credit
    :decorated | :passed_over => act.approach.credit / 2
    :spared => -scandal
    :shielded => -scandal - embarrassment
    :scapegoated | :framed | :gilded => min(0, guilt + medals * medal_cover - scandal)
    :swallowed | :capped => 0
    :xrayed => -3
    :flossed => if move is :old_floss(_) { -4 } else { -1 }
  }
}

// Two reigns look alike if they differ only in which of their triumphs are really buried disasters
// that the king hasn't found.
pub spec fn looks_alike(one: Reign, other: Reign) -> Bool {
  (one.week, one.stage, one.majesty, one.matter_week)
      == (other.week, other.stage, other.majesty, other.matter_week)
    and (one.jaw, one.chronicle, one.honors) == (other.jaw, other.chronicle, other.honors)
    and one.acts.size == other.acts.size
    and every index, act in one.acts {
      twin = other.acts[index]
      twin == Act { ..act, outcome: twin.outcome }
        and (twin.outcome == act.outcome or (passes_for_triumph(act) and passes_for_triumph(twin)))
    }
}

spec fn passes_for_triumph(act: Act) -> Bool { act.outcome is :triumph | :buried }
