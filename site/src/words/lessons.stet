// The names of the precautions.
import ../rules/chronicle { Precaution }

// This follows "will" or "learns to".
pub table habit(precaution: Precaution) -> Str {
  :written_orders => "demand written orders"
  :copies         => "keep copies"
  :hiding         => "hide bad news"
}

pub table label(precaution: Precaution) -> Str {
  :written_orders => "Demands written orders"
  :copies         => "Keeps copies"
  :hiding         => "Hides bad news"
}
