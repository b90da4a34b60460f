// The evidence of known disasters that a minister has let out, or would by leaving.
import ./chronicle { Event }
import ./jaw { Tooth }
import ./reign { Reign }
import ./rulebook

// Returns how many known disasters an event let out evidence of.
pub fn leaks(reign: Reign, event: Event) -> Int {
  claim result == range_list(0, reign.acts.size)
    .count(index => rulebook.is_leaked(reign.acts[index], index, event))

  var count = 0
  for index, act in reign.acts {
    if act.is_known_disaster() and act.exhibit(index, event) is not none { count += 1 }
  }

  count
}

// Returns the ministers whose copies would prove a known disaster, if they got out of the mouth.
pub fn liabilities(reign: Reign) -> List<Tooth> {
  reign.jaw.cabinet().filter(minister => could_prove(reign, minister))
}

fn could_prove(reign: Reign, minister: Tooth) -> Bool {
  exit = Event { week: reign.week, act: reign.matter, deed: :framed, minister, witnesses: [] }
  events = reign.chronicle.events + [exit]
  for index, act in reign.acts {
    if act.is_proved(index, events) { return true }
  }

  false
}
