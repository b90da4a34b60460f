// How the week's order turned out, or at least what the press has been told.
import ../rules/reign { Reign }
import ../words/cast
import ../words/crises

pub view FrontPage(stamp: Str, is_good: Bool, headline: Str, children: view()) {
  <header class="newspaper" class.good={is_good}>
    <p class="flag"><span>"The Daily Chum"</span><b>{stamp}</b></p>
    <h2 id="desk-title" tabindex="-1">{headline}</h2>
    <p class="story">children()</p>
  </header>
}

pub view News(reign: Reign) {
  act = reign.matter()
  plan = crises.plan_of(reign, act)
  handler = cast.full_name(reign.seed(), act.handler)
  affair = crises.affair(reign, act)

  match act.outcome {
    :triumph | :buried | :found => <FrontPage
      stamp="Triumph"
      is_good={true}
      headline={plan.triumph}
    >
      "{handler} reports a happy end to {affair}."
    </FrontPage>
    :disaster => <FrontPage stamp="Disaster" is_good={false} headline={plan.disaster}>
      "{handler} handled {affair}. But on whose orders?"
    </FrontPage>
    :exposed => <FrontPage stamp="Cover-up" is_good={false} headline={plan.disaster}>
      "Week {act.week} was no triumph. {handler} hid the truth about {affair}."
    </FrontPage>
    :confessed => <FrontPage stamp="Confession" is_good={false} headline={plan.disaster}>
      "The King admits that week {act.week} was no triumph. {handler} handled {affair}."
    </FrontPage>
  }
}
