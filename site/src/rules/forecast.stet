// What a verdict or a treatment would lead to. It's found by playing the move on a copy, so it
// can't disagree with the rules, and it leaves out buried disasters, which the king hasn't heard
// of.
import ./chronicle { Event }
import ./jaw { Tooth }
import ./leaks { leaks }
import ./reign { Ending, Move, Reign }
import ./rulebook
import ./threats { proofs_only_in }

// What a button warns of. A `fall` comes with the move itself. In a `dead_end` the king survives
// the move, but no verdict on the blame screen that it leads to.
pub type Warning = fall(Ending) | dead_end

pub data Forecast {
  gain: Int,
  event: Event,
  converts: List<Tooth>,
  // This counts the known disasters that the move lets out evidence of.
  leaks: Int,
  // These are the weeks of the orders that may yet float up, and whose proof the move completes or
  // undoes.
  completes: List<Int>,
  undoes: List<Int>,
  // No verdict or treatment leads to a blame screen, so this is never of a dead end.
  warning: Warning?,
}

// Returns none unless the move is a verdict or a treatment, and is allowed now. There's no forecast
// of an X-ray, since that would tell what it's paid to find.
pub fn forecast(reign: Reign, move: Move) -> Forecast? {
  claim (result is none) == (rulebook.deed_done(reign, move) is none or move is :xray(_))
  claim if result is some(expected) {
    if reign.after(move).is_over() {
      expected.warning is some(:fall(_))
    } else {
      expected.warning is none
    }
  }

  if not reign.allows(move) or move is :xray(_) { return none }
  after = reign.after(move)
  if after.stage != :aftermath { return none }

  event = try after.chronicle.events.last()
  Forecast {
    gain: after.majesty - reign.majesty,
    event,
    converts: after.chronicle.converts(),
    leaks: leaks(after, event),
    completes: proofs_only_in(after, reign),
    undoes: proofs_only_in(reign, after),
    warning: after.ending().map(ending => Warning.fall(ending)),
  }
}
