// How close anybody is to proving that a disaster was the king's.
import ../rules/forecast
import ../rules/reign { Reign }
import ../words/cast

fn half_proved(reign: Reign) -> Int {
  var count = 0
  for index, act in reign.acts {
    if act.is_known_disaster() and not reign.exhibits(index).is_empty() { count += 1 }
  }

  count
}

pub view CaseFile(reign: Reign) {
  open_cases = half_proved(reign)
  liabilities = forecast.liabilities(reign)

  <p class="slip" class.alarming={not liabilities.is_empty()}>
    <b>"The case against you. "</b>
    if open_cases > 0 {
      "{open_cases.with_noun("disaster is", "disasters are")} half proved."
    } else {
      "No evidence of a disaster has got out."
    }
    if not liabilities.is_empty() {
      " Keep {cast.roll_call(reign.seed(), liabilities)} inside you, or there will be proof."
    }
  </p>
}
