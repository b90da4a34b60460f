// How each move is carried out, once `play` has allowed it.
part of reign

fn Reign.order(edit self, approach: Approach, post: Post) {
  proved require @stage == :briefing and @majesty > 0

  handler = @jaw.minister(post)
  goes_wrong = fortune.gamble(@seed(), @week, approach).roll < @risk(approach, post)
  is_unchecked = @chronicle.has_adopted(handler, :hiding)
  outcome = reported(goes_wrong, is_unchecked)
  is_written = @chronicle.has_adopted(handler, :written_orders)
  copiers = @copiers()

  @matter_week = @week
  @acts.push(Act { week: @week, approach, handler, is_written, copiers, outcome, is_unchecked })
  @stage = if outcome == :disaster { :blame } else { :credit }
}

table reported(goes_wrong: Bool, is_hidden: Bool) -> Outcome {
  false | _     => :triumph
  true  | false => :disaster
  true  | true  => :buried
}

fn Reign.take_credit(edit self) {
  proved require @stage == :credit

  act = @matter()
  @settle(:robbed, act.handler, act.approach.credit)
}

fn Reign.give_credit(edit self, post: Post) {
  proved require @stage == :credit

  favorite = @jaw.minister(post)
  @honors.push(favorite)
  act = @matter()
  deed: Deed = if favorite == act.handler { :decorated } else { :passed_over }
  @settle(deed, act.handler, act.approach.credit / 2)
}

fn Reign.take_blame(edit self) {
  proved require @stage == :blame

  @settle(:spared, @matter().handler, -@scandal())
}

fn Reign.blame(edit self, post: Post, disposal: Disposal) {
  proved require @stage == :blame and @can_afford(disposal)

  minister = @jaw.minister(post)
  if @holds_order(post) {
    return @settle(:shielded, minister, -(@scandal() + embarrassment))
  }

  is_handler = minister == @matter().handler
  guilt = if is_handler { handler_cover } else { bystander_cover }
  cover = guilt + medal_cover * @medals(minister)
  cost = if disposal == :swallow { 0 } else { max(0, @scandal() - cover) }
  @settle(dismissal(disposal, is_handler), minister, -cost)
}

table dismissal(disposal: Disposal, is_handler: Bool) -> Deed {
  :spit    | true  => :scapegoated
  :spit    | false => :framed
  :gild    | _     => :gilded
  :swallow | _     => :swallowed
}

fn Reign.settle(edit self, deed: Deed, minister: Tooth, gain: Int) {
  proved require @stage == :blame or (@stage == :credit and gain >= 0)
  proved require not (deed.is_dismissal and rulebook.has_it_in_writing(minister, @matter()))
  proved require not deed.is_dismissal or minister == @jaw.minister(minister.post)
  proved require not deed.is_treatment() and (deed != :gilded or @crowns_left() > 0)

  // Only a boast, or a minister who gets out of the mouth, adds to the evidence.
  claim if deed is not :robbed | :scapegoated | :framed | :gilded {
    every act in @acts {
      rulebook.papers_prove(act, @chronicle.events)
        == rulebook.papers_prove(act, old @chronicle.events)
    }
  }

  seen_by = witnesses(@jaw, minister, deed)
  @chronicle.record(Event {
    week: @week,
    act_week: @matter_week,
    deed,
    minister,
    witnesses: seen_by,
  })

  if deed.is_dismissal { @jaw.dismiss(minister.post) }
  @majesty = (@majesty + gain).clamp(0, max_majesty)
  @stage = :aftermath
}

// A buried disaster floats up at the start of a week, and is settled before that week's crisis.
fn Reign.carry_on(edit self) {
  is_week_done = @has_faced_crisis()
  @stage = :briefing
  if not is_week_done { return }

  @week += 1
  due = @week - weeks_buried
  if due >= 1 and act_of(@acts, due).is_buried() {
    act_of(edit @acts, due).outcome = :exposed
    @matter_week = due
    @stage = :blame
  }
}

fn Reign.confess(edit self, week: Int) {
  proved require 1 <= week <= @acts.size and @act(week).outcome == :found

  act_of(edit @acts, week).outcome = :confessed
  @matter_week = week
  @stage = :blame
}

fn Reign.xray(edit self, week: Int) {
  proved require @can_be_treated(xray_fee) and 1 <= week <= @acts.size and @is_doubtful(@act(week))

  @treat(:xrayed, @act(week).handler, week, xray_fee)
  edit act = act_of(edit @acts, week)
  act.is_unchecked = false
  if act.outcome == :buried { act.outcome = :found }
}

fn Reign.take_papers(edit self, deed: Deed, patient: Tooth, fee: Int) {
  proved require deed.is_treatment() and fee >= 0 and @can_be_treated(fee)
  proved require deed != :capped or @crowns_left() > 0

  // Taking papers away never makes a proof.
  claim every index, act in @acts {
    if rulebook.papers_prove(act, @chronicle.events) {
      rulebook.papers_prove((old @acts)[index], old @chronicle.events)
    }
  }

  @treat(deed, patient, @matter_week, fee)
  prove every act in @acts {
    rulebook.papers_prove(act, @chronicle.events)
      == rulebook.papers_prove(act, old @chronicle.events)
  }

  spec whole = @acts
  @acts = @acts.map(act => act.without_copy(patient))
  prove every index, act in @acts {
    if rulebook.papers_prove(act, @chronicle.events) {
      rulebook.papers_prove(whole[index], @chronicle.events)
    }
  } by {
    fewer_copies_prove_less(whole[index], act, @chronicle.events)
  }
}

fn Reign.treat(edit self, deed: Deed, patient: Tooth, act_week: Int, fee: Int) {
  proved require deed.is_treatment()
    and fee >= 0
    and @can_be_treated(fee)
    and 1 <= act_week <= @acts.size
  proved require deed != :capped or @crowns_left() > 0

  seen_by = witnesses(@jaw, patient, deed)
  @chronicle.record(Event { week: @week, act_week, deed, minister: patient, witnesses: seen_by })
  @majesty -= fee
}
