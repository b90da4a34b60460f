// What the king has done to his ministers, who saw it, and what they learned from it.
import ./jaw { Jaw, Tooth }
import ./rulebook

pub type Precaution = written_orders | copies | hiding

// The ways in which a week can end for a minister, and then the dentist's treatments. A deed that
// `is_loud` carries along the front bench, one that `is_secret` is seen by nobody, and any other is
// seen only in the minister's own row.
pub table Deed | lesson: Precaution? | is_dismissal: Bool | is_loud: Bool | is_secret: Bool {
  // The credit for their work went to them, to the king, or to a colleague.
  decorated    | none                | false              | false         | false
  robbed       | :copies             | false              | false         | false
  passed_over  | :copies             | false              | false         | false
  // The king took the blame himself, or their written order turned it back on him.
  spared       | none                | false              | false         | false
  shielded     | :written_orders     | false              | true          | false
  // They were spat out for an act that they carried out, or for one that a colleague did.
  scapegoated  | :written_orders     | true               | true          | false
  framed       | :copies             | true               | false         | false
  swallowed    | :hiding             | true               | true          | false
  gilded       | none                | true               | false         | false
  // A triumph that they reported was X-rayed.
  xrayed       | none                | false              | false         | true
  // They were relieved of their copies, while in office.
  flossed      | :hiding             | false              | false         | false
  // They were paid for their papers, after they had left.
  capped       | none                | false              | false         | true
}

pub fn Deed.is_treatment(self) -> Bool { self is :xrayed | :flossed | :capped }

// A temperament says how often a tooth has to see a lesson before acting on it.
pub table Temperament | sightings_needed: Int {
  nervous             | 1
  steady              | 2
  dim                 | 3
}

pub fn temperament(seed: u32, tooth: Tooth) -> Temperament {
  match (Int(seed) + 3 * Int(tooth.post) + tooth.number.floor_mod(4)) % 4 {
    0 => :nervous
    2 => :dim
    else => :steady
  }
}

// `act_week` is the week of the act that was X-rayed or in the news.
pub data Event { week: Int, act_week: Int, deed: Deed, minister: Tooth, witnesses: List<Tooth> }

// Says whether this event let its minister out of the mouth, with whatever they were carrying.
pub fn Event.lets_out(self) -> Bool { @deed.is_dismissal and @deed != :swallowed }

pub fn Event.teaches(self, tooth: Tooth, precaution: Precaution) -> Bool {
  @deed.lesson == precaution and @witnesses.has(tooth)
}

// Returns those who see a deed done to a minister. `jaw` is as it was before the deed, so the tooth
// that grows in afterward knows nothing of it.
pub fn witnesses(jaw: Jaw, minister: Tooth, deed: Deed) -> List<Tooth> {
  claim every tooth: Tooth {
    result.has(tooth) == rulebook.sees(jaw, tooth, deed, minister)
  }

  if deed.is_secret { return [] }
  row = jaw.row(minister.post).filter(tooth => tooth != minister or not deed.is_dismissal)
  row + jaw.cabinet().filter(tooth => deed.is_loud and tooth.post != minister.post)
}

// Precautions are never stored. They're worked out from the events, so nothing else can cause one.
pub type Chronicle { pub readonly seed: u32, pub readonly events: List<Event> }

pub fn Chronicle.new(seed: u32) -> Chronicle { Chronicle { seed, events: [] } }

pub fn Chronicle.sightings(self, tooth: Tooth, precaution: Precaution) -> Int {
  claim result == @events.count(it => it.witnesses.has(tooth) and it.deed.lesson == precaution)

  @events.count(event => event.teaches(tooth, precaution))
}

pub fn Chronicle.has_adopted(self, tooth: Tooth, precaution: Precaution) -> Bool {
  // The nervous need to see a lesson once, the steady twice and the dim three times.
  claim result == match temperament(@seed, tooth) {
    :nervous => @sightings(tooth, precaution) >= 1
    :steady => @sightings(tooth, precaution) >= 2
    :dim => @sightings(tooth, precaution) >= 3
  }

  @sightings(tooth, precaution) >= temperament(@seed, tooth).sightings_needed
}

pub fn Chronicle.precautions(self, tooth: Tooth) -> List<Precaution> {
  claim every precaution: Precaution { result.has(precaution) == @has_adopted(tooth, precaution) }

  Precaution.all.filter(precaution => @has_adopted(tooth, precaution))
}

// Returns the event that made a tooth adopt a precaution, if one has.
pub fn Chronicle.last_straw(self, tooth: Tooth, precaution: Precaution) -> Event? {
  seen = @events.filter(event => event.teaches(tooth, precaution))
  seen.get(temperament(@seed, tooth).sightings_needed - 1)
}

pub fn Chronicle.record(edit self, take event: Event) {
  claim @events == old @events + [event] and @seed == old @seed

  // An event changes nobody but its witnesses, and teaches them nothing but its lesson.
  claim every tooth: Tooth {
    every precaution: Precaution {
      if @has_adopted(tooth, precaution) != (old self).has_adopted(tooth, precaution) {
        event.witnesses.has(tooth) and event.deed.lesson == precaution
      }
    }
  }

  @events.push(event)
}

// Returns those for whom the latest event was the last straw.
pub fn Chronicle.converts(self) -> List<Tooth> {
  event = @events.last() else return []
  lesson = event.deed.lesson else return []
  event.witnesses.filter(
    tooth => @sightings(tooth, lesson) == temperament(@seed, tooth).sightings_needed
  )
}

pub fn Chronicle.departures(self) -> List<Event> {
  @events.filter(event => event.deed.is_dismissal)
}

pub fn Chronicle.departure(self, tooth: Tooth) -> Event? {
  @events.first_where(event => event.deed.is_dismissal and event.minister == tooth)
}

// Returns the weeks in which a deed was done to a tooth.
pub fn Chronicle.weeks_of(self, deed: Deed, tooth: Tooth) -> List<Int> {
  @events.filter(event => event.deed == deed and event.minister == tooth).map(event => event.week)
}
