// Handing out the credit or the blame, with a warning of what each choice will teach.
import ../game
import ../rules/forecast { Forecast, forecast }
import ../rules/reign { Move, Reign, medal_cover }
import ../rules/ways_out { ways_out }
import ../words/cast
import ../words/evidence
import ../words/lessons
import ./controls { Choice, Fatal, Picker }

pub view Credit(reign: Reign) {
  name = cast.surname(reign.seed(), reign.jaw.minister(game.picked))

  <Picker reign={reign} question="Who gets the credit?"/>
  <p class="remark">
    "A medal fattens a scapegoat. Each one soaks up {medal_cover} more of a scandal."
  </p>
  <div class="choices">
    <Verdict reign={reign} move={:give_credit(game.picked)} title="Pin a medal on {name}"/>
    <Verdict reign={reign} move={:take_credit} title="Take the credit yourself"/>
  </div>
}

pub view Blame(reign: Reign) {
  post = game.picked
  name = cast.surname(reign.seed(), reign.jaw.minister(post))
  digesting = reign.weeks_until_hungry().with_noun("more week", "more weeks")
  saviors = cast.roll_call(reign.seed(), ways_out(reign, post), last_link: "or")

  <Picker reign={reign} question="Who gets the blame?"/>
  if not saviors.is_empty() {
    <p class="way-out">"Every choice here ends your reign, but blaming {saviors} could save it."</p>
  }
  <div class="choices">
    if reign.holds_order(post) {
      <p class="remark">"{name} holds your written order for this, so the blame won’t stick."</p>
      <Verdict reign={reign} move={:blame(post, :spit)} title="Blame {name} anyway"/>
    } else {
      <Verdict reign={reign} move={:blame(post, :spit)} title="Spit {name} out"/>
      <Verdict
        reign={reign}
        move={:blame(post, :gild)}
        title="Retire {name} with a gold crown"
        refusal="You have no gold crowns left."
      />
      <Verdict
        reign={reign}
        move={:blame(post, :swallow)}
        title="Swallow {name}, papers and all"
        refusal="You’ll be digesting the last one for {digesting}."
      />
    }
    <Verdict reign={reign} move={:take_blame} title="Say that mistakes were made"/>
  </div>
}

view Verdict(reign: Reign, move: Move, title: Str, refusal: Str = "") {
  if forecast(reign, move) is some(expected) {
    <Choice move={move} title={title} figure="{signed(expected.gain)} Majesty">
      <Consequences reign={reign} expected={expected}/>
    </Choice>
  } else {
    <Choice move={move} title={title} figure="">{refusal}</Choice>
  }
}

view Consequences(reign: Reign, expected: Forecast) {
  if expected.warning is some(:fall(ending)) {
    reason = match ending {
      :papers => "Their copies would prove a disaster was yours"
      :inquiry => "You couldn’t stop an inquiry"
    }
    <Fatal>"Ends your reign. {reason}."</Fatal>
  } else {
    {lessons.prospect(reign, expected)}
    if expected.leaks > 0 {
      <b class="leak">
        " Leaves with evidence of {expected.leaks.with_noun("disaster", "disasters")}."
      </b>
    }
  }
  if not expected.completes.is_empty() {
    subject = if expected.completes.size == 1 { "it floats" } else { "they float" }
    <b class="ominous">
      " Completes the proof for {evidence.weeks(expected.completes)}, if {subject} up."
    </b>
  }
}

fn signed(number: Int) -> Text {
  if number < 0 { "−{-number}" } else if number > 0 { "+{number}" } else { "±0" }
}
