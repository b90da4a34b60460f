// Which moves are allowed, and what each one does.
part of reign

pub fn Reign.allows(self, move: Move) -> Bool {
  // Until he falls, the king can make any move that suits the stage, and that he can afford.
  claim result
    == (not @is_over() and match move {
      :order(_, _) => @stage == :briefing
      :take_credit | :give_credit(_) => @stage == :credit
      :take_blame | :blame(_, :spit) => @stage == :blame
      :blame(_, :gild) => @stage == :blame and rulebook.crowns_spent(self) < gold_crowns
      :blame(_, :swallow) => @stage == :blame and every event in @chronicle.events {
        if event.deed == :swallowed { @week >= event.week + weeks_to_digest }
      }
      :carry_on => @stage == :aftermath
      :xray(week) => rulebook.can_be_treated(self, 3)
        and 1 <= week <= @acts.size
        and rulebook.is_doubtful(self, @act(week))
      :floss(post) =>
        rulebook.can_be_treated(self, 1) and rulebook.has_copies(self, @jaw.minister(post))
      :old_floss(post) =>
        rulebook.can_be_treated(self, 4) and rulebook.has_copies(self, @jaw.minister(post))
      :cap(tooth) => rulebook.can_be_treated(self, 0)
        and rulebook.crowns_spent(self) < gold_crowns
        and rulebook.has_papers_at_large(self, tooth)
      :confess(week) =>
        @stage == :aftermath and 1 <= week <= @acts.size and @act(week).outcome == :found
    })

  is_open = match move {
    :order(_, _) => @stage == :briefing
    :take_credit | :give_credit(_) => @stage == :credit
    :take_blame => @stage == :blame
    :blame(_, disposal) => @stage == :blame and @can_afford(disposal)
    :carry_on => @stage == :aftermath
    :xray(week) =>
      @can_be_treated(xray_fee) and 1 <= week <= @acts.size and @is_doubtful(@act(week))
    :floss(post) => @can_be_treated(floss_fee) and @has_copies(@jaw.minister(post))
    :old_floss(post) => @can_be_treated(old_floss_fee) and @has_copies(@jaw.minister(post))
    :cap(tooth) => @can_be_treated(0) and @crowns_left() > 0 and @has_papers_at_large(tooth)
    :confess(week) =>
      @stage == :aftermath and 1 <= week <= @acts.size and @act(week).outcome == :found
  }

  // This comes last, since it goes through all the evidence.
  is_open and not @is_over()
}

fn Reign.can_be_treated(self, fee: Int) -> Bool {
  @stage == :aftermath and not @has_seen_dentist() and @majesty > fee
}

// This is the only way to change a reign. It returns false if the move isn't allowed now. Its
// claims say exactly what a move does, a subject at a time, in the terms of rulebook.stet. The
// brief's rules follow from them, and are in brief.stet.
pub fn Reign.play(edit self, move: Move) -> Bool {
  spec before = old self
  claim result == before.allows(move)
  claim if not result { identical(self, before) }

  // The calendar. A verdict settles the matter in the news, and a treatment leaves it settled. No
  // other move does.
  claim if rulebook.deed_done(before, move) is not none {
    (@stage, @week, @matter_week) == (:aftermath, before.week, before.matter_week)
  } else {
    not result or @stage != :aftermath
  }

  // A week ends once its crisis is settled. A briefing follows, unless a cover-up has come to
  // light, which has to be answered for first.
  claim @week == before.week + Int(result and move == :carry_on and before.acts.size == before.week)
  claim if result and move == :carry_on and @acts == before.acts { @stage == :briefing }
  claim every index, act in before.acts {
    if @acts[index] != act and not rulebook.is_treatment(move) {
      @stage == :blame and @matter_week == act.week
    }
  }

  // The chronicle. It gains one event for each verdict or treatment, which says what this move did
  // and who saw it.
  claim if rulebook.deed_done(before, move) is some((deed, minister)) {
    event = @chronicle.events[before.chronicle.events.size]
    @chronicle.events == before.chronicle.events + [event]
      and event.week == before.week
      and event.act_week == (if move is :xray(week) { week } else { before.matter_week })
      and (event.deed, event.minister) == (deed, minister)
      and event.witnesses == witnesses(before.jaw, minister, deed)
      and every tooth: Tooth {
        event.witnesses.has(tooth) == rulebook.sees(before.jaw, tooth, deed, minister)
      }
  } else {
    @chronicle == before.chronicle
  }

  // Those who see this move take its lesson once, and nobody takes any other.
  claim every tooth: Tooth {
    every precaution: Precaution {
      @chronicle.sightings(tooth, precaution)
        == before.chronicle.sightings(tooth, precaution)
          + Int(rulebook.is_shown(before, move, tooth, precaution))
    }
  }

  // The ministers. Nobody is shed but the one whom a verdict removes.
  claim if rulebook.deed_done(before, move) is some((deed, minister)) {
    @jaw.shed == if rulebook.removes(deed) { before.jaw.shed + [minister] } else { before.jaw.shed }
  }

  claim @honors
    == if result and move is :give_credit(post) {
      before.honors + [before.jaw.minister(post)]
    } else {
      before.honors
    }

  // Majesty. Only a verdict or a treatment changes the king's Majesty. Credit never costs any, and
  // nothing else earns any.
  claim @majesty
    == if rulebook.deed_done(before, move) is some((deed, minister)) {
      max(0, min(max_majesty, before.majesty + rulebook.gain(before, move, deed, minister)))
    } else {
      before.majesty
    }

  claim if before.stage == :credit {
    @majesty >= before.majesty
  } else {
    @majesty <= before.majesty
  }

  // Blaming a holder costs the whole scandal and more, but no crown and no meal.
  claim if result and move is :blame(blamed, _) and rulebook.is_protected(before, blamed) {
    @majesty == max(0, before.majesty - before.scandal() - embarrassment)
      and @majesty < before.majesty
      and @crowns_left() == before.crowns_left()
      and @weeks_until_hungry() == before.weeks_until_hungry()
      and @jaw == before.jaw
      and @honors == before.honors
  }

  // A new order. It's in writing just when its handler demands that, and it's copied by just those
  // ministers who keep copies.
  claim @acts.size == before.acts.size + Int(result and move is :order(_, _))
  claim if result and move is :order(approach, post) {
    act = @matter()
    @matter_week == before.acts.size + 1
      and (act.week, act.approach, act.handler) == (@week, approach, before.jaw.minister(post))
      and act.is_written == before.chronicle.has_adopted(act.handler, :written_orders)
      and every tooth: Tooth {
        act.copiers.has(tooth)
          == (tooth == before.jaw.minister(tooth.post)
            and before.chronicle.has_adopted(tooth, :copies))
      }
  }

  // An order goes wrong by its luck alone. Only a handler who hides bad news buries that, and it
  // then calls for credit, as a triumph does.
  claim if result and move is :order(approach, post) {
    goes_wrong = fortune.gamble(@seed(), @week, approach).roll < before.risk(approach, post)
    hides = before.chronicle.has_adopted(before.jaw.minister(post), :hiding)
    @matter().is_unchecked == hides and match @matter().outcome {
      :triumph => not goes_wrong and @stage == :credit
      :buried => goes_wrong and hides and @stage == :credit
      :disaster => goes_wrong and not hides and @stage == :blame
      :found | :exposed | :confessed => false
    }
  }

  // The earlier orders. No verdict changes any of them.
  claim if rulebook.deed_done(before, move) is not none and not rulebook.is_treatment(move) {
    @acts == before.acts
  }

  // An X-ray ends the doubt about one act, and finds it just if it's a disaster. That can then be
  // confessed, and otherwise it floats up on time.
  claim if result {
    every index, act in before.acts {
      @acts[index].outcome == rulebook.outcome_after(before, move, act)
        and @acts[index].is_unchecked == (act.is_unchecked and move != :xray(act.week))
    }
  }

  // The dentist takes all of his patient's copies, and nobody loses one in any other way.
  claim if result {
    every index, act in before.acts {
      every tooth: Tooth {
        @acts[index].copiers.has(tooth)
          == (act.copiers.has(tooth) and not rulebook.loses_copies(before, move, tooth))
      }
    }
  }

  // Nothing else about an act changes.
  claim every index, act in before.acts {
    now = @acts[index]
    kept = if rulebook.deed_done(before, move) is some((:flossed | :capped, patient)) {
      act.without_copy(patient)
    } else {
      act
    }

    now == Act { ..kept, outcome: now.outcome, is_unchecked: now.is_unchecked }
  }

  // The fall. No treatment ever ends a reign.
  claim if result and rulebook.is_treatment(move) { not @is_over() }

  // The king never falls by giving an order, by giving or taking credit, or by a swallowing.
  claim if result and move is :order(_, _) { not @is_over() }
  claim if result and move is :take_credit | :give_credit(_) { not @is_over() }
  claim if result and move is :blame(post, :swallow) and not rulebook.is_protected(before, post) {
    not @is_over()
  }

  // If he keeps his ministers, only an inquiry or a cover-up's coming to light can bring him down.
  claim if result and @is_over() and @jaw == before.jaw and move is not :carry_on | :confess(_) {
    @majesty == 0
  }

  claim if result and @is_over() and move == :carry_on {
    before.act(@matter_week).outcome is :buried | :found and @matter().outcome == :exposed
  }

  if not @allows(move) { return false }
  match move {
    :order(approach, post) => @order(approach, post)
    :take_credit => @take_credit()
    :give_credit(post) => @give_credit(post)
    :take_blame => @take_blame()
    :blame(post, disposal) => @blame(post, disposal)
    :carry_on => @carry_on()
    :xray(week) => @xray(week)
    :floss(post) => @take_papers(:flossed, @jaw.minister(post), floss_fee)
    :old_floss(post) => @take_papers(:flossed, @jaw.minister(post), old_floss_fee)
    :cap(tooth) => @take_papers(:capped, tooth, 0)
    :confess(week) => @confess(week)
  }

  // A new act has no evidence against it, since its copiers are all still in office.
  prove every event in @chronicle.events {
    if rulebook.removes(event.deed) { @jaw.shed.has(event.minister) }
  }

  // Nobody who has been shed is among them.
  prove if move is :order(_, _) {
    every tooth in @matter().copiers { not @jaw.shed.has(tooth) }
  }

  prove if move is :order(_, _) {
    every event in @chronicle.events {
      not rulebook.lets_out_copies(event, @matter()) and not rulebook.is_boast(event, @matter())
    }
  }

  prove if move is :order(_, _) { not rulebook.can_be_proved(self, @matter()) }

  true
}

// Returns the reign as it would be after a move, or as it is if the move isn't allowed.
pub fn Reign.after(self, move: Move) -> Reign {
  var next = copy self
  _ = next.play(move)
  next
}
