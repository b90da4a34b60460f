// What the king has just done, and what the witnesses make of it.
import ../game
import ../rules/reign { Reign }
import ../rules/threats { threats }
import ../rules/warnings { Omen, confession, omen }
import ../words/cast
import ../words/crises
import ../words/lessons
import ../words/narration { one_of }
import ./controls { Choice, Fatal, Speech }
import ./surgery { Surgery }
import ./treatment_result { TreatmentResult }

const most_speakers = 3

pub view Aftermath(reign: Reign) {
  event = reign.chronicle.events.last() else return
  office = cast.office(event.minister.post)
  converts = reign.chronicle.converts()
  responses = narration.responses(event.deed)
  heir = event.minister.next_in_row()

  // A cover-up can come to light after its handler has gone, but the dentist goes to the seabed.
  was_present = event.deed.is_dismissal or event.deed == :capped or reign.jaw.seats(event.minister)

  // Counting the deeds of this kind keeps a line from being used twice running.
  precedents = reign.chronicle.events.count(it => it.deed == event.deed) - 1

  <header>
    <p class="kicker">
      if event.deed.is_secret {
        "In strict confidence"
      } else {
        "Before {event.witnesses.size} witnesses"
      }
    </p>
    <h2 id="desk-title" tabindex="-1">{narration.heading(reign, event)}</h2>
  </header>
  <p class="account">
    "You {narration.account(reign, event)}."
    if event.deed.is_dismissal { " {cast.full_name(reign.seed(), heir)} moves forward." }
  </p>
  if event.deed.is_treatment() {
    <TreatmentResult reign={reign} event={event} precedents={precedents}/>
  }
  if was_present and not responses.is_empty() {
    <Speech
      reign={reign}
      tooth={event.minister}
      words={one_of(responses, precedents)}
      about={narration.position(reign, event.minister)}
    />
  }
  if event.deed.is_dismissal and not converts.has(heir) {
    <Speech
      reign={reign}
      tooth={heir}
      words={one_of(narration.acceptances, reign.jaw.shed.size - 1)}
      about="now {office}"
    />
  }
  if event.deed.lesson is some(lesson) and not converts.is_empty() {
    <div class="converts">
      for i, tooth in converts[..min(converts.size, most_speakers)] key i {
        <Speech
          reign={reign}
          tooth={tooth}
          words={one_of(narration.resolutions(lesson), event.week + i)}
          about="who will now {lessons.habit(lesson)}"
        />
      }
      if converts.size > most_speakers {
        <p class="remark">"So will {cast.roll_call(reign.seed(), converts[most_speakers..])}."</p>
      }
    </div>
  }
  <CarryOn reign={reign}/>
  <Confessions reign={reign}/>
  <Surgery key={game.turn} reign={reign}/>
}

view CarryOn(reign: Reign) {
  foretold = omen(reign)

  <button class="primary" class.warned={foretold is not none} on.click={game.play(:carry_on)}>
    if reign.has_faced_crisis() {
      "On to week {reign.week + 1}"
    } else {
      "On to this week’s crisis"
    }
    if foretold is some(ahead) { <small>" {foretell(ahead)}"</small> }
  </button>
}

fn foretell(ahead: Omen) -> Text {
  week = ahead.threat.week
  match (ahead.warning, ahead.threat.is_found) {
    (:fall(_), true) => "Will end your reign. Week {week}’s disaster floats up with its proof out."
    (:fall(_), false) =>
      "May end your reign. If week {week} was no triumph, it floats up with its proof out."
    (:dead_end, true) => "Week {week}’s disaster floats up. No verdict could then save you."
    (:dead_end, false) =>
      "If week {week} was no triumph, it floats up, and no verdict could then save you."
  }
}

view Confessions(reign: Reign) {
  for threat in threats(reign) key threat.week {
    expected = confession(reign, threat.week) else continue
    <Choice move={:confess(threat.week)} title="Confess to week {threat.week}" figure="">
      if expected.warning is some(:fall(_)) {
        <Fatal>"Ends your reign. The evidence that’s out would prove it was yours."</Fatal>
      } else {
        "The {crises.title(reign, reign.act(threat.week))} makes the front page now, and never floats up. "
        "You then hand out the blame, and owning up costs {expected.scandal} Majesty."
        if expected.warning == :dead_end { <Fatal>" No verdict could then save you."</Fatal> }
      }
    </Choice>
  }
}
