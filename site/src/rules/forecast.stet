// What a verdict would lead to. It's found by playing the move on a copy, so it can't disagree with
// the rules, and it leaves out buried disasters, which the king hasn't heard of.
import ./chronicle { Event }
import ./jaw { Tooth }
import ./reign { Move, Reign }

// `leaks` counts the known disasters that the move lets out evidence of.
pub data Forecast { gain: Int, event: Event, converts: List<Tooth>, leaks: Int, is_fatal: Bool }

// Returns none unless the move gives credit or blame, and is allowed now.
pub fn forecast(reign: Reign, move: Move) -> Forecast? {
  var after = copy reign
  if not after.play(move) or after.stage != :aftermath { return none }

  event = try after.chronicle.events.last()
  Forecast {
    gain: after.majesty - reign.majesty,
    event,
    converts: after.chronicle.converts(),
    leaks: leaks(after, event),
    is_fatal: after.is_over(),
  }
}

pub fn leaks(reign: Reign, event: Event) -> Int {
  var count = 0
  for index, act in reign.acts {
    if act.is_known_disaster() and act.exhibit(index, event) is not none { count += 1 }
  }

  count
}

// Returns the ministers whose copies would prove a known disaster, if they got out of the mouth.
pub fn liabilities(reign: Reign) -> List<Tooth> {
  reign.jaw.cabinet().filter(minister => could_prove(reign, minister))
}

fn could_prove(reign: Reign, minister: Tooth) -> Bool {
  exit = Event { week: reign.week, act: reign.matter, deed: :framed, minister, witnesses: [] }
  events = reign.chronicle.events + [exit]
  for index, act in reign.acts {
    if act.is_proved(index, events) { return true }
  }

  false
}
