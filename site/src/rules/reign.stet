// A reign, week by week: give an order, and then say who gets the credit or the blame for it.
import json { Json }
import ./acts { Act, Approach, Exhibit, Outcome, act_of, fewer_copies_prove_less }
import ./chronicle { Chronicle, Deed, Event, Precaution, witnesses }
import ./fortune { Crisis }
import ./jaw { Jaw, Post, Tooth }
import ./rulebook

part fall, moves, play

pub const max_majesty = 100
pub const first_majesty = 60
pub const gold_crowns = 3
pub const weeks_to_digest = 6
pub const weeks_buried = 3

// These are the extra chances in ten of a disaster, when a minister takes on another post's crisis.
pub const outsider_risk = 2

// A dismissal soaks up this much of a scandal. The public likes its culprits guilty, or else grand.
pub const handler_cover = 18
pub const bystander_cover = 12
pub const medal_cover = 8

// A scandal grows by this much when it floats up, or when the blame for it fails to stick.
pub const embarrassment = 6

// The dentist's fees are in Majesty.
pub const xray_fee = 3
pub const floss_fee = 1
const old_floss_fee = 4

pub type Majesty = Int where 0 <= it <= max_majesty
pub type Disposal = spit | gild | swallow

pub type Move =
  | order(Approach, Post)
  | take_credit
  | give_credit(Post)
  | take_blame
  | blame(Post, Disposal)
  | carry_on
  | xray(week: Int)
  | floss(Post)
  | cap(Tooth)
  | confess(week: Int)
  // No button makes this move. It's a flossing that was saved before the price came down, and has
  // to replay as it was played.
  | old_floss(Post)

// Saves already had the word "floss" for the old price when the new one came in.
pub Move is Json { floss as "cheap_floss", old_floss as "floss" }

pub type Stage = briefing | credit | blame | aftermath

// What proves the disaster that ends a reign.
pub type Ending = papers | inquiry

pub type Reign {
  pub readonly week: Int = 1,
  pub readonly stage: Stage = :briefing,
  pub readonly majesty: Majesty = first_majesty,
  pub readonly jaw: Jaw = Jaw(),
  pub readonly chronicle: Chronicle,
  // There's one act for each week, and `matter_week` is the week of the one that's in the news.
  pub readonly acts: List<Act> = [],
  pub readonly matter_week: Int = 1,
  // A tooth is listed here once for each medal, in the order in which they were given.
  pub readonly honors: List<Tooth> = [],
}
  // Dismissed ministers never return, even as deputies.
  claim every pub method {
    every tooth in old @jaw.shed { @jaw.shed.has(tooth) and not @jaw.seats(tooth) }
  }
  // The former ministers are just those whom the chronicle says were dismissed, in the same order.
  claim @jaw.shed
    == @chronicle.events.filter(it => rulebook.removes(it.deed)).map(it => it.minister)
  // Nobody has ever been dismissed over an act for which they hold the king's written order.
  claim every event in @chronicle.events {
    1 <= event.act_week <= @acts.size
      and not (event.deed.is_dismissal
        and rulebook.has_it_in_writing(event.minister, act_of(@acts, event.act_week)))
  }
  // Nobody's temperament changes, and no precaution is ever given up.
  claim every pub method {
    @seed() == (old self).seed() and every tooth: Tooth {
      every precaution: Precaution {
        if (old @chronicle).has_adopted(tooth, precaution) {
          @chronicle.has_adopted(tooth, precaution)
        }
      }
    }
  }
  // The chronicle is in order of time, and gives away no more crowns than the king had.
  claim every later, event in @chronicle.events {
    event.week <= @week
      and every earlier in 0..later { @chronicle.events[earlier].week <= event.week }
  }
  claim @chronicle.events.count(it => it.deed is :gilded | :capped) <= gold_crowns
  // Each week has one act.
  claim @week >= 1 and @week - 1 <= @acts.size <= @week
  claim if @stage == :briefing { @acts.size == @week - 1 }
  claim every index, act in @acts { act.week == index + 1 }
  // No act is ever lost, its handler and its writing never change, and it gains no copiers.
  claim every pub method {
    @acts.size >= old @acts.size
      and every index, act in old @acts { rulebook.is_same_act(act, @acts[index]) }
  }
  // No disaster stays buried past its time, or floats up before it.
  claim every act in @acts {
    if act.outcome is :buried | :found { @week < act.week + weeks_buried }
  }
  claim every act in @acts {
    if act.outcome == :exposed { @week >= act.week + weeks_buried }
  }
  // The king has reason to doubt every disaster that's hidden from him, and none that's reported.
  claim every act in @acts {
    if act.is_unchecked {
      act.outcome is :triumph | :buried | :exposed
    } else {
      act.outcome != :buried
    }
  }
  // Blame is only handed out for a disaster, and only a disaster can use up the king's Majesty.
  claim @matter_week >= 1 and (@stage == :briefing or @matter_week <= @acts.size)
  claim if @stage == :blame or @majesty == 0 {
    @matter_week <= @acts.size and act_of(@acts, @matter_week).is_known_disaster()
  }
  claim if @stage == :credit { not act_of(@acts, @matter_week).is_known_disaster() }
  // A reign that's over stays as it was.
  claim every pub method { not (old self).is_over() or identical(self, old self) }

pub fn Reign.new(seed: u32) -> Reign {
  // Nobody starts with a precaution, and the king starts with nothing to answer for.
  claim result.chronicle.events.is_empty() and result.acts.is_empty() and not result.is_over()

  Reign { chronicle: Chronicle(seed) }
}

pub fn Reign.seed(self) -> u32 { @chronicle.seed }

pub fn Reign.crisis(self, week: Int) -> Crisis { fortune.crisis(@seed(), week) }

pub fn Reign.act(self, week: Int) -> read Act {
  require 1 <= week <= @acts.size

  claim result.week == week and @acts.has(result)

  act_of(@acts, week)
}

// Returns the act that's in the news. There's none until the first order has been given.
pub fn Reign.matter(self) -> read Act {
  require @matter_week <= @acts.size

  @act(@matter_week)
}

// A cover-up is settled before its week's crisis, so a verdict doesn't always end the week.
pub fn Reign.has_faced_crisis(self) -> Bool { @acts.size >= @week }

// Returns the reign as the king knows it, in which a buried disaster is a triumph unless he has
// found it. The truth comes out once he has fallen, in the memoirs.
pub fn Reign.as_told(self) -> Reign {
  claim if @is_over() { result == self } else { rulebook.looks_alike(result, self) }
  claim result.is_over() == @is_over()
  claim result.is_over() or every act in result.acts { act.outcome != :buried }

  if @is_over() { return self }
  Reign { ..self, acts: @acts.map(act => act.as_told()) }
}

// Returns the reign as the king fears it, in which every doubtful triumph is a buried disaster.
pub fn Reign.as_feared(self) -> Reign {
  claim rulebook.looks_alike(result, self)
  claim every index, act in @acts {
    result.acts[index].is_buried() == (rulebook.is_doubtful(self, act) or act.outcome == :found)
  }

  Reign {
    ..self,
    acts: @acts.map(act => if @is_doubtful(act) { Act { ..act, outcome: :buried } } else { act }),
  }
}

pub fn Reign.is_doubtful(self, act: Act) -> Bool {
  claim result == rulebook.is_doubtful(self, act)

  act.is_unchecked and @week < act.week + weeks_buried
}

// Returns the acts for which a tooth has the king's signature now.
pub fn Reign.orders_held_by(self, tooth: Tooth) -> List<Act> {
  // Nobody has an order that they were never given. Those in the mouth have all that they were
  // given, and a copy stays with its keeper.
  claim every act in result { @acts.has(act) and rulebook.has_it_in_writing(tooth, act) }
  claim every act in @acts {
    is_kept = not @jaw.shed.has(tooth) or act.copiers.has(tooth)
    if rulebook.has_it_in_writing(tooth, act) and is_kept { result.has(act) }
  }

  // While the king reigns, nobody who has got out of him has his signature on a known disaster.
  claim every event in @chronicle.events {
    if event.minister == tooth and event.deed is :scapegoated | :framed | :gilded {
      @is_over() or every act in result { not act.is_known_disaster() }
    }
  }

  // An original stays behind when its holder goes.
  has_gone = @jaw.shed.has(tooth)
  @acts.filter(act => act.order_is_held_by(tooth) and (not has_gone or act.copiers.has(tooth)))
}

// A copy of any order counts, since the king mustn't be able to tell which went wrong.
pub fn Reign.has_copies(self, tooth: Tooth) -> Bool { @acts.any(act => act.copiers.has(tooth)) }

// Nobody's papers are at large while they're in office, or once they've been swallowed.
pub fn Reign.has_papers_at_large(self, tooth: Tooth) -> Bool {
  @has_copies(tooth)
    and @chronicle.events.any(event => event.minister == tooth and event.lets_out())
}

pub fn Reign.medals(self, tooth: Tooth) -> Int { @honors.count(honored => honored == tooth) }

pub fn Reign.crowns_left(self) -> Int {
  gold_crowns - @chronicle.events.count(event => event.deed is :gilded | :capped)
}

pub fn Reign.weeks_until_hungry(self) -> Int {
  meal = @chronicle.events.last_where(event => event.deed == :swallowed) else return 0
  max(0, meal.week + weeks_to_digest - @week)
}

pub fn Reign.can_afford(self, disposal: Disposal) -> Bool {
  match disposal {
    :spit => true
    :gild => @crowns_left() > 0
    :swallow => @weeks_until_hungry() == 0
  }
}

pub fn Reign.has_seen_dentist(self) -> Bool {
  @chronicle.events.any(event => event.week == @week and event.deed.is_treatment())
}

// Returns the treatment that the king has just had, if that was his last move.
pub fn Reign.fresh_treatment(self) -> Event? {
  event = try @chronicle.events.last()
  if @stage == :aftermath and event.deed.is_treatment() { event } else { none }
}

// Returns the chances in ten that this week's order goes wrong in the hands of a post's minister.
pub fn Reign.risk(self, approach: Approach, post: Post) -> Int {
  risk = fortune.gamble(@seed(), @week, approach).risk
  if post == @crisis(@week).post { risk } else { risk + outsider_risk }
}

// Returns what a disaster would cost this week. The press gets sharper as time goes by.
pub fn Reign.stakes(self, approach: Approach) -> Int { approach.scandal + @week }

pub fn Reign.copiers(self) -> List<Tooth> {
  @jaw.cabinet().filter(minister => @chronicle.has_adopted(minister, :copies))
}

// Returns what the disaster in the news would cost in full.
pub fn Reign.scandal(self) -> Int {
  act = @matter()
  @stakes(act.approach) + if act.outcome == :exposed { embarrassment } else { 0 }
}

pub fn Reign.holds_order(self, post: Post) -> Bool {
  claim result == rulebook.is_protected(self, post)

  @matter().order_is_held_by(@jaw.minister(post))
}
