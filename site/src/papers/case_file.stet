// How close anybody is to proving that a disaster was the king's.
import ../rules/leaks
import ../rules/reign { Reign }
import ../rules/threats { Threat, threats }
import ../words/cast
import ../words/crises

fn half_proved(reign: Reign) -> Int {
  reign.acts.count(act => act.is_known_disaster() and not reign.exhibits(act).is_empty())
}

pub view CaseFile(reign: Reign) {
  open_cases = half_proved(reign)
  liabilities = leaks.liabilities(reign)
  pending = threats(reign)

  <div
    class="slip"
    class.alarming={not liabilities.is_empty() or pending.any(it => it.has_proof_out)}
  >
    <p>
      <b>"The case against you. "</b>
      if open_cases > 0 {
        "{open_cases.with_noun("disaster is", "disasters are")} half proved."
      } else if pending.is_empty() {
        "No evidence of a disaster has got out."
      } else {
        "No evidence of a reported disaster has got out."
      }
      if not liabilities.is_empty() {
        " Keep {cast.roll_call(reign.seed(), liabilities)} inside you, or there will be proof."
      }
    </p>
    if not pending.is_empty() {
      <ul class="threats">
        for threat in pending key threat.week { <Pending reign={reign} threat={threat}/> }
      </ul>
    }
  </div>
}

view Pending(reign: Reign, threat: Threat) {
  <li>
    "Week {threat.week}’s {crises.title(reign, reign.act(threat.week))} "
    if threat.is_found {
      "is a buried disaster, and will float up in week {threat.due}. "
    } else {
      "is a doubtful triumph, and may float up in week {threat.due}. "
    }
    if threat.has_proof_out {
      <b>"The evidence now out would prove it."</b>
    } else {
      "The evidence now out wouldn’t prove it."
    }
  </li>
}
