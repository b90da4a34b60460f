// Whether the king has fallen, and on what evidence.
part of reign

pub fn Reign.is_over(self) -> Bool {
  claim result == any act in @acts { rulebook.can_be_proved(self, act) }

  @acts.any(act => @is_proved(act))
}

// With no Majesty left, the king can't stop an inquiry from reading up on the act in the news.
pub fn Reign.is_proved(self, act: Act) -> Bool {
  claim result == rulebook.can_be_proved(self, act)

  act.is_proved_by_papers(@chronicle.events) or (@majesty == 0 and act.week == @matter_week)
}

// Returns the disaster that ended the reign, if one has.
pub fn Reign.downfall(self) -> Act? {
  claim (result is none) == every act in @acts { not @is_proved(act) }
  claim if result is some(fatal) { @is_proved(fatal) and fatal.is_known_disaster() }

  // If several can be proved, it's the oldest.
  claim if result is some(fatal) {
    @acts.has(fatal) and every act in @acts { act.week >= fatal.week or not @is_proved(act) }
  }

  @acts.first_where(act => @is_proved(act))
}

// The last front page tells this, and so does the button of a verdict that would lead to it.
pub fn Reign.ending(self) -> Ending? {
  claim (result is none) == not @is_over()
  claim if @downfall() is some(fatal) {
    (result == :papers) == rulebook.papers_prove(fatal, @chronicle.events)
  }

  claim if result == :inquiry { @majesty == 0 }

  fatal = try @downfall()
  if fatal.is_proved_by_papers(@chronicle.events) { :papers } else { :inquiry }
}

// Returns the evidence that's out about an act, each piece with the minister whom it concerns.
pub fn Reign.exhibits(self, act: Act) -> List<(Exhibit, Tooth)> {
  @chronicle.events.filter_map(event => (try act.exhibit(event), event.minister))
}

// Returns the former ministers who have copies about the disaster that ended the reign.
pub fn Reign.accusers(self) -> List<Tooth> {
  fatal = @downfall() else return []
  @exhibits(fatal).filter(((exhibit, _)) => exhibit != :boast).map(((_, holder)) => holder)
}
