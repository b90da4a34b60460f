// The start of a week: a crisis, who's to handle it, and what they're to do.
import ../game
import ../rules/acts { Approach }
import ../rules/jaw { Post }
import ../rules/reign { Reign }
import ../words/cast
import ../words/crises
import ./controls { Choice, Picker, Speech }

pub view Briefing(reign: Reign) {
  crisis = reign.crisis(reign.week)
  story = crises.story_of(crisis)
  adviser = reign.jaw.minister(crisis.post)

  <header>
    <p class="kicker">"This week’s crisis"</p>
    <h2 id="desk-title" tabindex="-1">"The {story.title}"</h2>
  </header>
  <Speech reign={reign} tooth={adviser} words={story.briefing} about={cast.office(crisis.post)}/>
  <Picker reign={reign} question="Who will handle it?"/>
  <p class="remark">{terms(reign, game.picked)}</p>
  <div class="choices">
    for approach in Approach.all {
      <Choice
        move={:order(approach, game.picked)}
        title={story.plan(approach).order}
        figure="+{approach.credit} or −{reign.stakes(approach)} Majesty"
      >
        if reign.chronicle.has_adopted(adviser, :hiding) {
          "“It cannot fail,” says {cast.surname(reign.seed(), adviser)}, who hides bad news."
        } else {
          <Odds risk={reign.risk(approach, game.picked)}/>
        }
      </Choice>
    }
  </div>
  <p class="footnote">
    "The first Majesty figure is for taking the credit for a triumph, "
    "and the second for owning up to a disaster at once."
  </p>
}

view Odds(risk: Int) {
  <svg class="odds" viewBox="0 0 100 10" aria-hidden="true">
    for i in 0..10 {
      <circle class.bad={i < risk} cx={5 + 10 * i} cy="5" r="4"/>
    }
  </svg>
  "Goes wrong {risk} times in 10"
}

// Says what follows from giving this week's order to a post's minister.
fn terms(reign: Reign, post: Post) -> Text {
  handler = reign.jaw.minister(post)
  var text = cast.surname(reign.seed(), handler)
  if reign.chronicle.has_adopted(handler, :written_orders) {
    text += " will make you sign the order, and then can’t be blamed."
  } else {
    text += " will act on your word alone."
  }

  if reign.chronicle.has_adopted(handler, :hiding) {
    text += " You’ll hear that it went well, whatever happens."
  }

  if post != reign.crisis(reign.week).post {
    text += " It’s not their department, so the risk is higher."
  }

  if not reign.copiers().is_empty() {
    text += " Copies go to {cast.roll_call(reign.seed(), reign.copiers())}."
  }

  text
}
