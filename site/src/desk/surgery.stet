// The dentist's treatments, each with its price, and what he says about them.
import ../rules/chronicle { Event }
import ../rules/forecast { forecast }
import ../rules/jaw { Tooth }
import ../rules/reign { Move, Reign, floss_fee, xray_fee }
import ../rules/saving_caps { rescue_ruled_out }
import ../rules/threats { has_harmless_papers }
import ../words/cast
import ../words/crises
import ../words/evidence
import ../words/lessons
import ../words/narration { one_of }
import ../words/patter
import ./controls { Choice, Fatal, Patter }

pub view Surgery(reign: Reign) {
  var is_open = false

  <button class="consult" aria-expanded={@is_open} on.click={@is_open = not @is_open}>
    "See the dentist"
  </button>
  if @is_open {
    <div class="surgery">
      <Patter treatment={none} words={one_of(patter.greetings, reign.week)}/>
      <Xrays reign={reign}/>
      <Flossings reign={reign}/>
      <Caps reign={reign}/>
    </div>
  }
}

view Xrays(reign: Reign) {
  doubts = reign.acts.filter(act => reign.is_doubtful(act))
  price = "−{xray_fee} Majesty"
  obstacle = refusal(reign, xray_fee)

  for act in doubts key act.week {
    <Offer
      reign={reign}
      move={:xray(act.week)}
      title="X-ray week {act.week}"
      price={price}
      obstacle={obstacle}
    >
      "You alone learn the truth about {crises.affair(reign, act)}."
    </Offer>
  }
  if doubts.is_empty() {
    <Choice move={none} title="X-ray a triumph" figure={price}>
      {obstacle else "No triumph is doubtful."}
    </Choice>
  }
}

view Flossings(reign: Reign) {
  patients = reign.jaw.cabinet().filter(minister => reign.has_copies(minister))
  price = "−{floss_fee} Majesty"
  obstacle = refusal(reign, floss_fee)

  for patient in patients key patient.post {
    move = Move.floss(patient.post)
    <Offer
      reign={reign}
      move={move}
      title="Floss {cast.surname(reign.seed(), patient)}"
      price={price}
      obstacle={obstacle}
    >
      "Destroys their copies from {span(reign, patient)}. "
      if reign.acts.any(act => act.is_written and act.handler == patient) {
        "An original still protects them for an order that they handled. "
      }
      if forecast(reign, move) is some(expected) { {lessons.prospect(reign, expected)} }
      <Harmless reign={reign} keeper={patient}/>
    </Offer>
  }
  if patients.is_empty() {
    <Choice move={none} title="Floss a minister" figure={price}>
      {obstacle else "No minister has any copies."}
    </Choice>
  }
}

view Caps(reign: Reign) {
  patients = reign.jaw.shed.reversed().filter(tooth => reign.has_papers_at_large(tooth))
  price = "−1 gold crown"
  obstacle: Text? = if reign.crowns_left() == 0 {
    "You have no gold crowns left."
  } else {
    refusal(reign, 0)
  }

  for patient in patients key (patient.post, patient.number) {
    move = Move.cap(patient)
    <Offer
      reign={reign}
      move={move}
      title="Cap {cast.surname(reign.seed(), patient)}"
      price={price}
      obstacle={obstacle}
    >
      "Their papers from {span(reign, patient)} stop being evidence, for good. "
      if forecast(reign, move) is some(expected) {
        {lessons.prospect(reign, expected)}
        if not expected.undoes.is_empty() {
          <b class="relief">" Undoes the proof for {evidence.weeks(expected.undoes)}."</b>
        }
      }
      <Harmless reign={reign} keeper={patient}/>
    </Offer>
  }
  if patients.is_empty() {
    <Choice move={none} title="Cap a former minister" figure={price}>
      {obstacle else "Nobody has papers at large."}
    </Choice>
  }
}

view Harmless(reign: Reign, keeper: Tooth) {
  if has_harmless_papers(reign, keeper) { " None of them could ever be evidence." }
}

// A minister copies every order once they've begun, so their papers have no gaps.
fn span(reign: Reign, keeper: Tooth) -> Text {
  weeks = reign.acts.filter(act => act.copiers.has(keeper)).map(act => act.week)
  if weeks.size > 2 { "weeks {weeks[0]} to {weeks[weeks.size - 1]}" } else { evidence.weeks(weeks) }
}

// Returns what stops the king from having any treatment at this fee.
fn refusal(reign: Reign, fee: Int) -> Text? {
  if reign.has_seen_dentist() { return "You’ve had this week’s treatment." }
  if reign.majesty <= fee { return "You need more than {fee} Majesty." }
  none
}

view Offer(reign: Reign, move: Move, title: Str, price: Str, obstacle: Text?, children: view()) {
  <Choice move={move} title={title} figure={price}>
    if obstacle is some(reason) {
      {reason}
    } else {
      children()
      if rescue_ruled_out(reign, move) is some(rescue) {
        names = cast.roll_call(reign.seed(), rescue.patients, last_link: "or")
        <Fatal>
          " Rules out capping {names}, which would undo the proof for week {rescue.week}."
        </Fatal>
      }
    }
  </Choice>
}

// What the dentist has to show for a treatment that he has just given.
pub view Treatment(reign: Reign, event: Event, precedents: Int) {
  act = reign.act(event.act_week)
  plan = crises.plan_of(reign, act)

  if event.deed == :xrayed {
    <div class="xray" class.decayed={act.outcome == :found}>
      if act.outcome == :found {
        <p>"Week {act.week} was a disaster"</p>
        <h3>{plan.disaster}</h3>
      } else {
        <p>"Week {act.week} was a real triumph"</p>
        <h3>{plan.triumph}</h3>
      }
    </div>
  }
  <Patter treatment={event.deed} words={one_of(patter.lines(event.deed), precedents)}/>
}
