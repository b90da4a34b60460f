// The dentist's treatments, each with its price.
import ../rules/acts { Act }
import ../rules/forecast { forecast }
import ../rules/jaw { Tooth }
import ../rules/reign { Move, Reign, floss_fee, xray_fee }
import ../rules/saving_caps { rescue_ruled_out }
import ../rules/threats { has_harmless_papers }
import ../words/cast
import ../words/crises
import ../words/evidence
import ../words/lessons
import ../words/narration { one_of }
import ../words/patter
import ./controls { Choice, Fatal, Patter }

type Price = majesty(Int) | crown

// A treatment with nothing to work on still has a button, with a `label` and an `excuse`.
table Treatment | price: Price        | label: Str              | excuse: Str {
  xray          | :majesty(xray_fee)  | "X-ray a triumph"       | "No triumph is doubtful."
  floss         | :majesty(floss_fee) | "Floss a minister"      | "No minister has any copies."
  cap           | :crown              | "Cap a former minister" | "Nobody has papers at large."
}

// A treatment of one triumph or one tooth. It takes the papers of its `keeper`, if it has one.
data Offer { key move: Move, title: Text, effect: Text, keeper: Tooth? = none }

pub view Surgery(reign: Reign) {
  var is_open = false

  <button class="consult" aria-expanded={@is_open} on.click={@is_open = not @is_open}>
    "See the dentist"
  </button>
  if @is_open {
    <div class="surgery">
      <Patter treatment={none} words={one_of(patter.greetings, reign.week)}/>
      for treatment in Treatment.all { <Offers reign={reign} treatment={treatment}/> }
    </div>
  }
}

view Offers(reign: Reign, treatment: Treatment) {
  listed = offers_of(reign, treatment)
  figure = price_tag(treatment.price)
  refusal = obstacle(reign, treatment.price)

  for offer in listed {
    <Choice move={offer.move} title={offer.title} figure={figure}>
      if refusal is some(reason) { {reason} } else { <Consequences reign={reign} offer={offer}/> }
    </Choice>
  }
  if listed.is_empty() {
    <Choice move={none} title={treatment.label} figure={figure}>
      {refusal else treatment.excuse}
    </Choice>
  }
}

view Consequences(reign: Reign, offer: Offer) {
  {offer.effect}
  if forecast(reign, offer.move) is some(expected) {
    " {lessons.prospect(reign, expected)}"
    if not expected.undoes.is_empty() {
      <b class="relief">" Undoes the proof for {evidence.weeks(expected.undoes)}."</b>
    }
  }
  if offer.keeper is some(keeper) and has_harmless_papers(reign, keeper) {
    " None of them could ever be evidence."
  }
  if rescue_ruled_out(reign, offer.move) is some(rescue) {
    names = cast.roll_call(reign.seed(), rescue.patients, last_link: "or")
    <Fatal>" Rules out capping {names}, which would undo the proof for week {rescue.week}."</Fatal>
  }
}

fn price_tag(price: Price) -> Text {
  match price {
    :majesty(fee) => "−{fee} Majesty"
    :crown => "−1 gold crown"
  }
}

// Returns what stops the king from having any treatment at this price. Having no crowns comes
// first, since that won't be any better next week.
fn obstacle(reign: Reign, price: Price) -> Text? {
  match price {
    :crown if reign.crowns_left() == 0 => "You have no gold crowns left."
    _ if reign.has_seen_dentist() => "You’ve had this week’s treatment."
    :majesty(fee) if reign.majesty <= fee => "You need more than {fee} Majesty."
    else => none
  }
}

fn offers_of(reign: Reign, treatment: Treatment) -> List<Offer> {
  match treatment {
    :xray => reign.acts.filter(act => reign.is_doubtful(act)).map(act => xray_of(reign, act))
    :floss => reign.jaw.cabinet().filter(it => reign.has_copies(it)).map(it => floss_of(reign, it))
    :cap => reign.jaw.shed.reversed()
      .filter(it => reign.has_papers_at_large(it))
      .map(it => cap_of(reign, it))
  }
}

fn xray_of(reign: Reign, act: Act) -> Offer {
  effect = "You alone learn the truth about {crises.affair(reign, act)}."
  Offer { move: :xray(act.week), title: "X-ray week {act.week}", effect }
}

fn floss_of(reign: Reign, keeper: Tooth) -> Offer {
  var effect = "Destroys their copies from {span(reign, keeper)}."
  if reign.acts.any(act => act.is_written and act.handler == keeper) {
    effect += " An original still protects them for an order that they handled."
  }

  title = "Floss {cast.surname(reign.seed(), keeper)}"
  Offer { move: :floss(keeper.post), title, effect, keeper }
}

fn cap_of(reign: Reign, keeper: Tooth) -> Offer {
  effect = "Their papers from {span(reign, keeper)} stop being evidence, for good."
  Offer { move: :cap(keeper), title: "Cap {cast.surname(reign.seed(), keeper)}", effect, keeper }
}

// A minister copies every order once they've begun, so their papers have no gaps.
fn span(reign: Reign, keeper: Tooth) -> Text {
  weeks = reign.acts.filter(act => act.copiers.has(keeper)).map(act => act.week)
  if weeks.size > 2 { "weeks {weeks[0]} to {weeks[weeks.size - 1]}" } else { evidence.weeks(weeks) }
}
