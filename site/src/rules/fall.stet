// Whether the king has fallen, and on what evidence.
part of reign

pub fn Reign.is_over(self) -> Bool {
  claim result == any index in 0..@acts.size { rulebook.can_be_proved(self, index) }

  @downfall() is not none
}

// With no Majesty left, the king can't stop an inquiry from reading up on the act in the news.
pub fn Reign.is_proved(self, index: Int) -> Bool {
  claim result == rulebook.can_be_proved(self, index)

  @acts[index].is_proved(index, @chronicle.events) or (@majesty == 0 and index == @matter)
}

// Returns the position of the disaster that ended the reign, if one has.
pub fn Reign.downfall(self) -> Int? {
  claim (result is none) == every index in 0..@acts.size { not @is_proved(index) }
  claim if result is some(found) { @is_proved(found) and @acts[found].is_known_disaster() }

  // If several can be proved, it's the oldest.
  claim if result is some(found) {
    0 <= found < @acts.size and every index in 0..found { not @is_proved(index) }
  }

  for index in 0..@acts.size {
    if @is_proved(index) { return index }
  }

  none
}

// The last front page tells this, and so does the button of a verdict that would lead to it.
pub fn Reign.ending(self) -> Ending? {
  claim (result is none) == not @is_over()
  claim if @downfall() is some(index) {
    (result == :papers) == rulebook.papers_prove(@acts[index], index, @chronicle.events)
  }

  claim if result == :inquiry { @majesty == 0 }

  index = try @downfall()
  if @acts[index].is_proved(index, @chronicle.events) { :papers } else { :inquiry }
}

// Returns the evidence that's out about an act, each piece with the minister whom it concerns.
pub fn Reign.exhibits(self, index: Int) -> List<(Exhibit, Tooth)> {
  @chronicle.events.filter_map(event => (try @acts[index].exhibit(index, event), event.minister))
}

// Returns the former ministers who have copies about the disaster that ended the reign.
pub fn Reign.accusers(self) -> List<Tooth> {
  index = @downfall() else return []
  @exhibits(index).filter(((exhibit, _)) => exhibit != :boast).map(((_, holder)) => holder)
}
