// What the dentist has to show for a treatment that he has just given.
import ../rules/chronicle { Event }
import ../rules/reign { Reign }
import ../words/crises
import ../words/narration { one_of }
import ../words/patter
import ./controls { Patter }

pub view TreatmentResult(reign: Reign, event: Event, precedents: Int) {
  act = reign.act(event.act_week)
  plan = crises.plan_of(reign, act)

  if event.deed == :xrayed {
    <div class="xray" class.decayed={act.outcome == :found}>
      if act.outcome == :found {
        <p>"Week {act.week} was a disaster"</p>
        <h3>{plan.disaster}</h3>
      } else {
        <p>"Week {act.week} was a real triumph"</p>
        <h3>{plan.triumph}</h3>
      }
    </div>
  }
  <Patter treatment={event.deed} words={one_of(patter.lines(event.deed), precedents)}/>
}
