// The king's orders, the paper that they leave behind, and what it takes to prove one was his.
import ./chronicle { Event }
import ./jaw { Tooth }
import ./rulebook

pub const evidence_for_proof = 2

// `risk` is the usual number of chances in ten of a disaster. `credit` and `scandal` are in
// Majesty.
pub table Approach | risk: Int | credit: Int | scandal: Int {
  timid            | 5         | 4           | 14
  bold             | 6         | 10          | 20
  sharkish         | 7         | 20          | 26
}

// A disaster that's `buried` has been passed off as a triumph, until it's `exposed`. One that's
// `found` is buried too, but the king has seen it on an X-ray, and can make it `confessed`.
pub type Outcome = triumph | disaster | buried | found | exposed | confessed

// There's one act a week, so an act is known by its `week`.
pub data Act {
  week: Int,
  approach: Approach,
  handler: Tooth,
  is_written: Bool,
  // These ministers were in office and keeping copies when the order was given. Any whose copy the
  // dentist has dealt with are moved to `lost_by`.
  copiers: List<Tooth>,
  lost_by: List<Tooth> = [],
  outcome: Outcome,
  // Its handler was hiding bad news when the order was given, and it hasn't been X-rayed.
  is_unchecked: Bool = false,
}

// `acts` is all of a reign's, oldest first.
pub fn act_of(acts: [Act], week: Int) -> edit Act { acts[week - 1] }

pub fn Act.is_known_disaster(self) -> Bool { @outcome is :disaster | :exposed | :confessed }

pub fn Act.is_buried(self) -> Bool { @outcome is :buried | :found }

pub fn Act.as_told(self) -> Act {
  if @outcome == :buried { Act { ..self, outcome: :triumph } } else { self }
}

pub fn Act.without_copy(self, keeper: Tooth) -> Act {
  if not @copiers.has(keeper) { return self }
  Act { ..self, copiers: @copiers.filter(it => it != keeper), lost_by: @lost_by + [keeper] }
}

// A copy of a written order protects its holder as well as the original does.
pub fn Act.order_is_held_by(self, tooth: Tooth) -> Bool {
  claim result == rulebook.has_it_in_writing(tooth, self)

  @is_written and (tooth == @handler or @copiers.has(tooth))
}

pub table Exhibit | weight: Int {
  // A former minister's note of an order that was only spoken.
  minutes         | 1
  signed_copy     | 2
  // The king's own words, when he took the credit for what turned out to be a disaster. A
  // confession takes them back.
  boast           | 1
}

// Returns the evidence about an act that an event let out. Originals never leave the palace, and a
// swallowed minister's copies go down with them.
pub fn Act.exhibit(self, event: Event) -> Exhibit? {
  claim if event.deed == :swallowed { result is none }
  claim if result == :signed_copy { @order_is_held_by(event.minister) }

  if event.deed == :robbed and event.act_week == @week and @outcome != :confessed { return :boast }
  if not event.lets_out() or not @copiers.has(event.minister) { return none }
  if @is_written { :signed_copy } else { :minutes }
}

pub fn Act.evidence(self, events: [Event]) -> Int {
  events.sum(event => @exhibit(event)?.weight else 0)
}

// Says whether the evidence that's out would prove this act, if it were known to be a disaster.
pub fn Act.has_proof_out(self, events: [Event]) -> Bool {
  claim result == rulebook.papers_suffice(self, events)

  @evidence(events) >= evidence_for_proof
}

// An inquiry can prove an act without any papers, which only `Reign.is_proved` takes into account.
pub fn Act.is_proved_by_papers(self, events: [Event]) -> Bool {
  claim result == rulebook.papers_prove(self, events)

  @is_known_disaster() and @has_proof_out(events)
}

pub proof fn fewer_copies_prove_less(act: Act, rest: Act, events: [Event]) {
  require (rest.week, rest.is_written, rest.outcome) == (act.week, act.is_written, act.outcome)
  require every tooth in rest.copiers { act.copiers.has(tooth) }

  claim if rulebook.papers_prove(rest, events) { rulebook.papers_prove(act, events) }

  // Whoever got out with a copy of the rest got out with one of the whole act.
  prove every event in events {
    if rulebook.lets_out_copies(event, rest) { rulebook.lets_out_copies(event, act) }
  }
}
