// The evidence of known disasters that a minister has let out, or would by leaving.
import ./chronicle { Event }
import ./jaw { Tooth }
import ./reign { Reign }
import ./rulebook

// Returns how many known disasters an event let out evidence of.
pub fn leaks(reign: Reign, event: Event) -> Int {
  claim result == reign.acts.count(act => rulebook.is_leaked(act, event))

  reign.acts.count(act => act.is_known_disaster() and act.exhibit(event) is not none)
}

// Returns the ministers whose copies would prove a known disaster, if they got out of the mouth.
pub fn liabilities(reign: Reign) -> List<Tooth> {
  reign.jaw.cabinet().filter(minister => could_prove(reign, minister))
}

fn could_prove(reign: Reign, minister: Tooth) -> Bool {
  exit = Event {
    week: reign.week,
    act_week: reign.matter_week,
    deed: :framed,
    minister,
    witnesses: [],
  }

  events = reign.chronicle.events + [exit]
  reign.acts.any(act => act.is_proved_by_papers(events))
}
