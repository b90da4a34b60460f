// A reign, week by week: give an order, and then say who gets the credit or the blame for it.
import json { Json }
import ./acts { Act, Approach, Exhibit, Outcome, fewer_copies_prove_less }
import ./chronicle { Chronicle, Deed, Event, Precaution, witnesses }
import ./fortune { Crisis }
import ./jaw { Jaw, Post, Tooth }
import ./rulebook

pub const max_majesty = 100
pub const first_majesty = 60
pub const gold_crowns = 3
pub const weeks_to_digest = 6
pub const weeks_buried = 3

// These are the extra chances in ten of a disaster, when a minister takes on another post's crisis.
pub const outsider_risk = 2

// A dismissal soaks up this much of a scandal. The public likes its culprits guilty, or else grand.
pub const handler_cover = 18
pub const bystander_cover = 12
pub const medal_cover = 8

// A scandal grows by this much when it floats up, or when the blame for it fails to stick.
pub const embarrassment = 6

// The dentist's fees are in Majesty.
pub const xray_fee = 3
pub const floss_fee = 1
const old_floss_fee = 4

pub type Majesty = Int where 0 <= it <= max_majesty
pub type Disposal = spit | gild | swallow

pub type Move =
  | order(Approach, Post)
  | take_credit
  | give_credit(Post)
  | take_blame
  | blame(Post, Disposal)
  | carry_on
  | xray(week: Int)
  | cheap_floss(Post)
  | cap(Tooth)
  | confess(week: Int)
  // No button makes this move. It's a flossing that was saved before the price came down, and has
  // to replay as it was played.
  | old_floss(Post)

pub Move is Json { old_floss as "floss" }

pub type Stage = briefing | credit | blame | aftermath

// What proves the disaster that ends a reign.
pub type Ending = papers | inquiry

pub type Reign {
  pub readonly week: Int = 1,
  pub readonly stage: Stage = :briefing,
  pub readonly majesty: Majesty = first_majesty,
  pub readonly jaw: Jaw = Jaw(),
  pub readonly chronicle: Chronicle,
  // There's one act for each week, and `matter` is the position of the one that's in the news.
  pub readonly acts: List<Act> = [],
  pub readonly matter: Size = 0,
  // A tooth is listed here once for each medal, in the order in which they were given.
  pub readonly honors: List<Tooth> = [],
}
  // Dismissed ministers never return, even as deputies.
  claim every pub method {
    every tooth in old @jaw.shed { @jaw.shed.has(tooth) and not @jaw.seats(tooth) }
  }
  // The former ministers are just those whom the chronicle says were dismissed, in the same order.
  claim @jaw.shed
    == @chronicle.events.filter(it => rulebook.removes(it.deed)).map(it => it.minister)
  // Nobody has ever been dismissed over an act for which they hold the king's written order.
  claim every event in @chronicle.events {
    0 <= event.act < @acts.size
      and not (event.deed.is_dismissal
        and rulebook.has_it_in_writing(event.minister, @acts[event.act]))
  }
  // Nobody's temperament changes, and no precaution is ever given up.
  claim every pub method {
    @seed() == (old self).seed() and every tooth: Tooth {
      every precaution: Precaution {
        if (old @chronicle).has_adopted(tooth, precaution) {
          @chronicle.has_adopted(tooth, precaution)
        }
      }
    }
  }
  // The chronicle is in order of time, and gives away no more crowns than the king had.
  claim every later, event in @chronicle.events {
    event.week <= @week
      and every earlier in 0..later { @chronicle.events[earlier].week <= event.week }
  }
  claim @chronicle.events.count(it => it.deed is :gilded | :capped) <= gold_crowns
  // Each week has one act.
  claim @week >= 1 and @week - 1 <= @acts.size <= @week
  claim if @stage == :briefing { @acts.size == @week - 1 }
  claim every index, act in @acts { act.week == index + 1 }
  // No act is ever lost, its handler and its writing never change, and it gains no copiers.
  claim every pub method {
    @acts.size >= old @acts.size
      and every index, act in old @acts { rulebook.is_same_act(act, @acts[index]) }
  }
  // No disaster stays buried past its time, or floats up before it.
  claim every act in @acts {
    if act.outcome is :buried | :found { @week < act.week + weeks_buried }
  }
  claim every act in @acts {
    if act.outcome == :exposed { @week >= act.week + weeks_buried }
  }
  // The king has reason to doubt every disaster that's hidden from him, and none that's reported.
  claim every act in @acts {
    if act.is_unchecked {
      act.outcome is :triumph | :buried | :exposed
    } else {
      act.outcome != :buried
    }
  }
  // Blame is only handed out for a disaster, and only a disaster can use up the king's Majesty.
  claim @stage == :briefing or @matter < @acts.size
  claim if @stage == :blame or @majesty == 0 {
    @matter < @acts.size and @acts[@matter].is_known_disaster()
  }
  claim if @stage == :credit { not @acts[@matter].is_known_disaster() }
  // A reign that's over stays as it was.
  claim every pub method { not (old self).is_over() or identical(self, old self) }

pub fn Reign.new(seed: u32) -> Reign {
  // Nobody starts with a precaution, and the king starts with nothing to answer for.
  claim result.chronicle.events.is_empty() and result.acts.is_empty() and not result.is_over()

  Reign { chronicle: Chronicle(seed) }
}

pub fn Reign.seed(self) -> u32 { @chronicle.seed }

pub fn Reign.crisis(self, week: Int) -> Crisis { fortune.crisis(@seed(), week) }

// A cover-up is settled before its week's crisis, so a verdict doesn't always end the week.
pub fn Reign.has_faced_crisis(self) -> Bool { @acts.size >= @week }

// With no Majesty left, the king can't stop an inquiry from reading up on the act in the news.
pub fn Reign.is_proved(self, index: Int) -> Bool {
  claim result == rulebook.can_be_proved(self, index)

  @acts[index].is_proved(index, @chronicle.events) or (@majesty == 0 and index == @matter)
}

// Returns the position of the disaster that ended the reign, if one has.
pub fn Reign.downfall(self) -> Int? {
  claim (result is none) == every index in 0..@acts.size { not @is_proved(index) }
  claim if result is some(found) { @is_proved(found) and @acts[found].is_known_disaster() }

  // If several can be proved, it's the oldest.
  claim if result is some(found) {
    0 <= found < @acts.size and every index in 0..found { not @is_proved(index) }
  }

  for index in 0..@acts.size {
    if @is_proved(index) { return index }
  }

  none
}

// The last front page tells this, and so does the button of a verdict that would lead to it.
pub fn Reign.ending(self) -> Ending? {
  claim (result is none) == not @is_over()
  claim if @downfall() is some(index) {
    (result == :papers) == rulebook.papers_prove(@acts[index], index, @chronicle.events)
  }

  claim if result == :inquiry { @majesty == 0 }

  index = try @downfall()
  if @acts[index].is_proved(index, @chronicle.events) { :papers } else { :inquiry }
}

pub fn Reign.is_over(self) -> Bool {
  claim result == any index in 0..@acts.size { rulebook.can_be_proved(self, index) }

  @downfall() is not none
}

// Returns the reign as the king knows it, in which a buried disaster is a triumph unless he has
// found it. The truth comes out once he has fallen, in the memoirs.
pub fn Reign.as_told(self) -> Reign {
  claim if @is_over() { result == self } else { rulebook.looks_alike(result, self) }
  claim result.is_over() == @is_over()
  claim result.is_over() or every act in result.acts { act.outcome != :buried }

  if @is_over() { return self }
  Reign { ..self, acts: @acts.map(act => act.as_told()) }
}

// Returns the reign as the king fears it, in which every doubtful triumph is a buried disaster.
pub fn Reign.as_feared(self) -> Reign {
  claim rulebook.looks_alike(result, self)
  claim every index, act in @acts {
    result.acts[index].is_buried() == (rulebook.is_doubtful(self, act) or act.outcome == :found)
  }

  Reign {
    ..self,
    acts: @acts.map(act => if @is_doubtful(act) { Act { ..act, outcome: :buried } } else { act }),
  }
}

pub fn Reign.is_doubtful(self, act: Act) -> Bool {
  claim result == rulebook.is_doubtful(self, act)

  act.is_unchecked and @week < act.week + weeks_buried
}

// Returns the evidence that's out about an act, each piece with the minister whom it concerns.
pub fn Reign.exhibits(self, index: Int) -> List<(Exhibit, Tooth)> {
  @chronicle.events.filter_map(event => (try @acts[index].exhibit(index, event), event.minister))
}

// Returns the former ministers who have copies about the disaster that ended the reign.
pub fn Reign.accusers(self) -> List<Tooth> {
  index = @downfall() else return []
  @exhibits(index).filter(((exhibit, _)) => exhibit != :boast).map(((_, holder)) => holder)
}

// Returns the acts for which a tooth has the king's signature now.
pub fn Reign.orders_held_by(self, tooth: Tooth) -> List<Act> {
  // Nobody has an order that they were never given. Those in the mouth have all that they were
  // given, and a copy stays with its keeper.
  claim every act in result { @acts.has(act) and rulebook.has_it_in_writing(tooth, act) }
  claim every act in @acts {
    is_kept = not @jaw.shed.has(tooth) or act.copiers.has(tooth)
    if rulebook.has_it_in_writing(tooth, act) and is_kept { result.has(act) }
  }

  // While the king reigns, nobody who has got out of him has his signature on a known disaster.
  claim every event in @chronicle.events {
    if event.minister == tooth and event.deed is :scapegoated | :framed | :gilded {
      @is_over() or every act in result { not act.is_known_disaster() }
    }
  }

  // An original stays behind when its holder goes.
  has_gone = @jaw.shed.has(tooth)
  @acts.filter(act => act.order_is_held_by(tooth) and (not has_gone or act.copiers.has(tooth)))
}

// A copy of any order counts, since the king mustn't be able to tell which went wrong.
pub fn Reign.has_copies(self, tooth: Tooth) -> Bool { @acts.any(act => act.copiers.has(tooth)) }

// Nobody's papers are at large while they're in office, or once they've been swallowed.
pub fn Reign.has_papers_at_large(self, tooth: Tooth) -> Bool {
  @has_copies(tooth)
    and @chronicle.events.any(event => event.minister == tooth and event.lets_out())
}

pub fn Reign.medals(self, tooth: Tooth) -> Int { @honors.count(honored => honored == tooth) }

pub fn Reign.crowns_left(self) -> Int {
  gold_crowns - @chronicle.events.count(event => event.deed is :gilded | :capped)
}

pub fn Reign.weeks_until_hungry(self) -> Int {
  meal = @chronicle.events.last_where(event => event.deed == :swallowed) else return 0
  max(0, meal.week + weeks_to_digest - @week)
}

pub fn Reign.can_afford(self, disposal: Disposal) -> Bool {
  match disposal {
    :spit => true
    :gild => @crowns_left() > 0
    :swallow => @weeks_until_hungry() == 0
  }
}

pub fn Reign.has_seen_dentist(self) -> Bool {
  @chronicle.events.any(event => event.week == @week and event.deed.is_treatment())
}

// Returns the treatment that the king has just had, if that was his last move.
pub fn Reign.fresh_treatment(self) -> Event? {
  event = try @chronicle.events.last()
  if @stage == :aftermath and event.deed.is_treatment() { event } else { none }
}

fn Reign.can_be_treated(self, fee: Int) -> Bool {
  @stage == :aftermath and not @has_seen_dentist() and @majesty > fee
}

// Returns the chances in ten that this week's order goes wrong in the hands of a post's minister.
pub fn Reign.risk(self, approach: Approach, post: Post) -> Int {
  risk = fortune.gamble(@seed(), @week, approach).risk
  if post == @crisis(@week).post { risk } else { risk + outsider_risk }
}

// Returns what a disaster would cost this week. The press gets sharper as time goes by.
pub fn Reign.stakes(self, approach: Approach) -> Int { approach.scandal + @week }

pub fn Reign.copiers(self) -> List<Tooth> {
  @jaw.cabinet().filter(minister => @chronicle.has_adopted(minister, :copies))
}

// Returns what the disaster in the news would cost in full.
pub fn Reign.scandal(self) -> Int {
  act = @acts[@matter]
  @stakes(act.approach) + if act.outcome == :exposed { embarrassment } else { 0 }
}

pub fn Reign.holds_order(self, post: Post) -> Bool {
  claim result == rulebook.is_protected(self, post)

  @acts[@matter].order_is_held_by(@jaw.minister(post))
}

pub fn Reign.allows(self, move: Move) -> Bool {
  // Until he falls, the king can make any move that suits the stage, and that he can afford.
  claim result
    == (not @is_over() and match move {
      :order(_, _) => @stage == :briefing
      :take_credit | :give_credit(_) => @stage == :credit
      :take_blame | :blame(_, :spit) => @stage == :blame
      :blame(_, :gild) => @stage == :blame and rulebook.crowns_spent(self) < gold_crowns
      :blame(_, :swallow) => @stage == :blame and every event in @chronicle.events {
        if event.deed == :swallowed { @week >= event.week + weeks_to_digest }
      }
      :carry_on => @stage == :aftermath
      :xray(week) => rulebook.can_be_treated(self, 3)
        and 1 <= week <= @acts.size
        and rulebook.is_doubtful(self, @acts[week - 1])
      :cheap_floss(post) =>
        rulebook.can_be_treated(self, 1) and rulebook.has_copies(self, @jaw.minister(post))
      :old_floss(post) =>
        rulebook.can_be_treated(self, 4) and rulebook.has_copies(self, @jaw.minister(post))
      :cap(tooth) => rulebook.can_be_treated(self, 0)
        and rulebook.crowns_spent(self) < gold_crowns
        and rulebook.has_papers_at_large(self, tooth)
      :confess(week) =>
        @stage == :aftermath and 1 <= week <= @acts.size and @acts[week - 1].outcome == :found
    })

  is_open = match move {
    :order(_, _) => @stage == :briefing
    :take_credit | :give_credit(_) => @stage == :credit
    :take_blame => @stage == :blame
    :blame(_, disposal) => @stage == :blame and @can_afford(disposal)
    :carry_on => @stage == :aftermath
    :xray(week) =>
      @can_be_treated(xray_fee) and 1 <= week <= @acts.size and @is_doubtful(@acts[week - 1])
    :cheap_floss(post) => @can_be_treated(floss_fee) and @has_copies(@jaw.minister(post))
    :old_floss(post) => @can_be_treated(old_floss_fee) and @has_copies(@jaw.minister(post))
    :cap(tooth) => @can_be_treated(0) and @crowns_left() > 0 and @has_papers_at_large(tooth)
    :confess(week) =>
      @stage == :aftermath and 1 <= week <= @acts.size and @acts[week - 1].outcome == :found
  }

  // This comes last, since it goes through all the evidence.
  is_open and not @is_over()
}

// This is the only way to change a reign. It returns false if the move isn't allowed now. Its
// claims say exactly what a move does, a subject at a time, in the terms of rulebook.stet. The
// brief's rules follow from them, and are in brief.stet.
pub fn Reign.play(edit self, move: Move) -> Bool {
  spec before = old self
  claim result == before.allows(move)
  claim if not result { identical(self, before) }

  // The calendar. A verdict settles the matter in the news, and a treatment leaves it settled. No
  // other move does.
  claim if rulebook.deed_done(before, move) is not none {
    (@stage, @week, @matter) == (:aftermath, before.week, before.matter)
  } else {
    not result or @stage != :aftermath
  }

  // A week ends once its crisis is settled. A briefing follows, unless a cover-up has come to
  // light, which has to be answered for first.
  claim @week == before.week + Int(result and move == :carry_on and before.acts.size == before.week)
  claim if result and move == :carry_on and @acts == before.acts { @stage == :briefing }
  claim every index, act in before.acts {
    if @acts[index] != act and not rulebook.is_treatment(move) {
      @stage == :blame and @matter == index
    }
  }

  // The chronicle. It gains one event for each verdict or treatment, which says what this move did
  // and who saw it.
  claim if rulebook.deed_done(before, move) is some((deed, minister)) {
    event = @chronicle.events[before.chronicle.events.size]
    @chronicle.events == before.chronicle.events + [event]
      and event.week == before.week
      and event.act == (if move is :xray(week) { week - 1 } else { Int(before.matter) })
      and (event.deed, event.minister) == (deed, minister)
      and event.witnesses == witnesses(before.jaw, minister, deed)
      and every tooth: Tooth {
        event.witnesses.has(tooth) == rulebook.sees(before.jaw, tooth, deed, minister)
      }
  } else {
    @chronicle == before.chronicle
  }

  // Those who see this move take its lesson once, and nobody takes any other.
  claim every tooth: Tooth {
    every precaution: Precaution {
      @chronicle.sightings(tooth, precaution)
        == before.chronicle.sightings(tooth, precaution)
          + Int(rulebook.is_shown(before, move, tooth, precaution))
    }
  }

  // The ministers. Nobody is shed but the one whom a verdict removes.
  claim if rulebook.deed_done(before, move) is some((deed, minister)) {
    @jaw.shed == if rulebook.removes(deed) { before.jaw.shed + [minister] } else { before.jaw.shed }
  }

  claim @honors
    == if result and move is :give_credit(post) {
      before.honors + [before.jaw.minister(post)]
    } else {
      before.honors
    }

  // Majesty. Only a verdict or a treatment changes the king's Majesty. Credit never costs any, and
  // nothing else earns any.
  claim @majesty
    == if rulebook.deed_done(before, move) is some((deed, minister)) {
      max(0, min(max_majesty, before.majesty + rulebook.gain(before, move, deed, minister)))
    } else {
      before.majesty
    }

  claim if before.stage == :credit {
    @majesty >= before.majesty
  } else {
    @majesty <= before.majesty
  }

  // Blaming a holder costs the whole scandal and more, but no crown and no meal.
  claim if result and move is :blame(blamed, _) and rulebook.is_protected(before, blamed) {
    @majesty == max(0, before.majesty - before.scandal() - embarrassment)
      and @majesty < before.majesty
      and @crowns_left() == before.crowns_left()
      and @weeks_until_hungry() == before.weeks_until_hungry()
      and @jaw == before.jaw
      and @honors == before.honors
  }

  // A new order. It's in writing just when its handler demands that, and it's copied by just those
  // ministers who keep copies.
  claim @acts.size == before.acts.size + Int(result and move is :order(_, _))
  claim if result and move is :order(approach, post) {
    act = @acts[before.acts.size]
    @matter == before.acts.size
      and (act.week, act.approach, act.handler) == (@week, approach, before.jaw.minister(post))
      and act.is_written == before.chronicle.has_adopted(act.handler, :written_orders)
      and every tooth: Tooth {
        act.copiers.has(tooth)
          == (tooth == before.jaw.minister(tooth.post)
            and before.chronicle.has_adopted(tooth, :copies))
      }
  }

  // An order goes wrong by its luck alone. Only a handler who hides bad news buries that, and it
  // then calls for credit, as a triumph does.
  claim if result and move is :order(approach, post) {
    goes_wrong = fortune.gamble(@seed(), @week, approach).roll < before.risk(approach, post)
    hides = before.chronicle.has_adopted(before.jaw.minister(post), :hiding)
    @acts[@matter].is_unchecked == hides and match @acts[@matter].outcome {
      :triumph => not goes_wrong and @stage == :credit
      :buried => goes_wrong and hides and @stage == :credit
      :disaster => goes_wrong and not hides and @stage == :blame
      :found | :exposed | :confessed => false
    }
  }

  // The earlier orders. No verdict changes any of them.
  claim if rulebook.deed_done(before, move) is not none and not rulebook.is_treatment(move) {
    @acts == before.acts
  }

  // An X-ray ends the doubt about one act, and finds it just if it's a disaster. That can then be
  // confessed, and otherwise it floats up on time.
  claim if result {
    every index, act in before.acts {
      @acts[index].outcome == rulebook.outcome_after(before, move, act)
        and @acts[index].is_unchecked == (act.is_unchecked and move != :xray(act.week))
    }
  }

  // The dentist takes all of his patient's copies, and nobody loses one in any other way.
  claim if result {
    every index, act in before.acts {
      every tooth: Tooth {
        @acts[index].copiers.has(tooth)
          == (act.copiers.has(tooth) and not rulebook.loses_copies(before, move, tooth))
      }
    }
  }

  // Nothing else about an act changes.
  claim every index, act in before.acts {
    now = @acts[index]
    kept = if rulebook.deed_done(before, move) is some((:flossed | :capped, patient)) {
      act.without_copy(patient)
    } else {
      act
    }

    now == Act { ..kept, outcome: now.outcome, is_unchecked: now.is_unchecked }
  }

  // The fall. No treatment ever ends a reign.
  claim if result and rulebook.is_treatment(move) { not @is_over() }

  // The king never falls by giving an order, by giving or taking credit, or by a swallowing.
  claim if result and move is :order(_, _) { not @is_over() }
  claim if result and move is :take_credit | :give_credit(_) { not @is_over() }
  claim if result and move is :blame(post, :swallow) and not rulebook.is_protected(before, post) {
    not @is_over()
  }

  // If he keeps his ministers, only an inquiry or a cover-up's coming to light can bring him down.
  claim if result and @is_over() and @jaw == before.jaw and move is not :carry_on | :confess(_) {
    @majesty == 0
  }

  claim if result and @is_over() and move == :carry_on {
    before.acts[@matter].outcome is :buried | :found and @acts[@matter].outcome == :exposed
  }

  if not @allows(move) { return false }
  match move {
    :order(approach, post) => @order(approach, post)
    :take_credit => @take_credit()
    :give_credit(post) => @give_credit(post)
    :take_blame => @take_blame()
    :blame(post, disposal) => @blame(post, disposal)
    :carry_on => @carry_on()
    :xray(week) => @xray(week - 1)
    :cheap_floss(post) => @take_papers(:flossed, @jaw.minister(post), floss_fee)
    :old_floss(post) => @take_papers(:flossed, @jaw.minister(post), old_floss_fee)
    :cap(tooth) => @take_papers(:capped, tooth, 0)
    :confess(week) => @confess(week - 1)
  }

  // A new act has no evidence against it, since its copiers are all still in office.
  prove every event in @chronicle.events {
    if rulebook.removes(event.deed) { @jaw.shed.has(event.minister) }
  }

  // Nobody who has been shed is among them.
  prove if move is :order(_, _) {
    every tooth in @acts[@matter].copiers { not @jaw.shed.has(tooth) }
  }

  prove if move is :order(_, _) {
    every event in @chronicle.events {
      not rulebook.lets_out_copies(event, @acts[@matter])
        and not rulebook.is_boast(event, @acts[@matter], @matter)
    }
  }

  prove if move is :order(_, _) { not rulebook.can_be_proved(self, @matter) }

  true
}

// Returns the reign as it would be after a move, or as it is if the move isn't allowed.
pub fn Reign.after(self, move: Move) -> Reign {
  var next = copy self
  _ = next.play(move)
  next
}

fn Reign.order(edit self, approach: Approach, post: Post) {
  proved require @stage == :briefing and @majesty > 0

  handler = @jaw.minister(post)
  goes_wrong = fortune.gamble(@seed(), @week, approach).roll < @risk(approach, post)
  is_unchecked = @chronicle.has_adopted(handler, :hiding)
  outcome = reported(goes_wrong, is_unchecked)
  is_written = @chronicle.has_adopted(handler, :written_orders)
  copiers = @copiers()

  @matter = @acts.size
  @acts.push(Act { week: @week, approach, handler, is_written, copiers, outcome, is_unchecked })
  @stage = if outcome == :disaster { :blame } else { :credit }
}

table reported(goes_wrong: Bool, is_hidden: Bool) -> Outcome {
  false | _     => :triumph
  true  | false => :disaster
  true  | true  => :buried
}

fn Reign.take_credit(edit self) {
  proved require @stage == :credit

  act = @acts[@matter]
  @settle(:robbed, act.handler, act.approach.credit)
}

fn Reign.give_credit(edit self, post: Post) {
  proved require @stage == :credit

  act = @acts[@matter]
  favorite = @jaw.minister(post)
  deed: Deed = if favorite == act.handler { :decorated } else { :passed_over }
  @honors.push(favorite)
  @settle(deed, act.handler, act.approach.credit / 2)
}

fn Reign.take_blame(edit self) {
  proved require @stage == :blame

  @settle(:spared, @acts[@matter].handler, -@scandal())
}

fn Reign.blame(edit self, post: Post, disposal: Disposal) {
  proved require @stage == :blame and @can_afford(disposal)

  minister = @jaw.minister(post)
  if @holds_order(post) {
    return @settle(:shielded, minister, -(@scandal() + embarrassment))
  }

  is_handler = minister == @acts[@matter].handler
  guilt = if is_handler { handler_cover } else { bystander_cover }
  cover = guilt + medal_cover * @medals(minister)
  cost = if disposal == :swallow { 0 } else { max(0, @scandal() - cover) }
  @settle(dismissal(disposal, is_handler), minister, -cost)
}

table dismissal(disposal: Disposal, is_handler: Bool) -> Deed {
  :spit    | true  => :scapegoated
  :spit    | false => :framed
  :gild    | _     => :gilded
  :swallow | _     => :swallowed
}

fn Reign.settle(edit self, deed: Deed, minister: Tooth, gain: Int) {
  proved require @stage == :blame or (@stage == :credit and gain >= 0)
  proved require not (deed.is_dismissal and rulebook.has_it_in_writing(minister, @acts[@matter]))
  proved require not deed.is_dismissal or minister == @jaw.minister(minister.post)
  proved require not deed.is_treatment() and (deed != :gilded or @crowns_left() > 0)

  // Only a boast, or a minister who gets out of the mouth, adds to the evidence.
  claim if deed is not :robbed | :scapegoated | :framed | :gilded {
    every index, act in @acts {
      rulebook.papers_prove(act, index, @chronicle.events)
        == rulebook.papers_prove(act, index, old @chronicle.events)
    }
  }

  seen_by = witnesses(@jaw, minister, deed)
  @chronicle.record(Event { week: @week, act: @matter, deed, minister, witnesses: seen_by })
  if deed.is_dismissal { @jaw.dismiss(minister.post) }
  @majesty = (@majesty + gain).clamp(0, max_majesty)
  @stage = :aftermath
}

// A buried disaster floats up at the start of a week, and is settled before that week's crisis.
fn Reign.carry_on(edit self) {
  is_week_done = @has_faced_crisis()
  @stage = :briefing
  if not is_week_done { return }

  @week += 1
  due = @acts.size - weeks_buried
  if due >= 0 and @acts[due].is_buried() {
    @acts[due].outcome = :exposed
    @matter = due
    @stage = :blame
  }
}

fn Reign.confess(edit self, index: Int) {
  proved require 0 <= index < @acts.size and @acts[index].outcome == :found

  @acts[index].outcome = :confessed
  @matter = index
  @stage = :blame
}

fn Reign.xray(edit self, index: Int) {
  proved require @can_be_treated(xray_fee)
    and 0 <= index < @acts.size
    and @is_doubtful(@acts[index])

  @treat(:xrayed, @acts[index].handler, index, xray_fee)
  edit act = @acts[index]
  act.is_unchecked = false
  if act.outcome == :buried { act.outcome = :found }
}

fn Reign.take_papers(edit self, deed: Deed, patient: Tooth, fee: Int) {
  proved require deed.is_treatment() and fee >= 0 and @can_be_treated(fee)
  proved require deed != :capped or @crowns_left() > 0

  // Taking papers away never makes a proof.
  claim every index, act in @acts {
    if rulebook.papers_prove(act, index, @chronicle.events) {
      rulebook.papers_prove((old @acts)[index], index, old @chronicle.events)
    }
  }

  @treat(deed, patient, @matter, fee)
  prove every index, act in @acts {
    rulebook.papers_prove(act, index, @chronicle.events)
      == rulebook.papers_prove(act, index, old @chronicle.events)
  }

  spec whole = @acts
  @acts = @acts.map(act => act.without_copy(patient))
  prove every index, act in @acts {
    if rulebook.papers_prove(act, index, @chronicle.events) {
      rulebook.papers_prove(whole[index], index, @chronicle.events)
    }
  } by {
    fewer_copies_prove_less(whole[index], act, index, @chronicle.events)
  }
}

fn Reign.treat(edit self, deed: Deed, patient: Tooth, act: Int, fee: Int) {
  proved require deed.is_treatment() and fee >= 0 and @can_be_treated(fee) and 0 <= act < @acts.size
  proved require deed != :capped or @crowns_left() > 0

  seen_by = witnesses(@jaw, patient, deed)
  @chronicle.record(Event { week: @week, act, deed, minister: patient, witnesses: seen_by })
  @majesty -= fee
}
