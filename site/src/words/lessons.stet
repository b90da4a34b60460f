// The names of the precautions, and who's about to learn one.
import ../rules/chronicle { Precaution }
import ../rules/forecast { Forecast }
import ../rules/reign { Reign }
import ./cast

// This follows "will" or "learns to".
pub table habit(precaution: Precaution) -> Str {
  :written_orders => "demand written orders"
  :copies         => "keep copies"
  :hiding         => "hide bad news"
}

pub table label(precaution: Precaution) -> Str {
  :written_orders => "Demands written orders"
  :copies         => "Keeps copies"
  :hiding         => "Hides bad news"
}

// Says who would learn what from a move.
pub fn prospect(reign: Reign, expected: Forecast) -> Text {
  if expected.event.deed == :spared { return "Nobody is shed, and nobody learns anything." }
  precaution = expected.event.deed.lesson else return "Nobody learns anything."
  practice = habit(precaution)
  if not expected.converts.is_empty() {
    return "{cast.roll_call(reign.seed(), expected.converts)} will start to {practice}."
  }

  pupils =
    expected.event.witnesses.count(tooth => not reign.chronicle.has_adopted(tooth, precaution))
  if pupils == 0 { return "Those watching already {practice}." }
  "Tempts {pupils.with_noun("witness", "witnesses")} to {practice}."
}
