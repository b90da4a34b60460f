// How the evidence against the king is described.
import ../rules/acts { Act }
import ../rules/reign { Reign }
import ./cast

pub fn describe(reign: Reign, act: Act) -> List<Text> {
  reign.exhibits(act).map(((exhibit, holder)) => match exhibit {
    :minutes => "{cast.surname(reign.seed(), holder)}’s minutes"
    :signed_copy => "{cast.surname(reign.seed(), holder)}’s copy of the signed order"
    :boast => "the King’s own boast"
  })
}

// `act` is the disaster that ended the reign.
pub fn proof(reign: Reign, act: Act) -> Text {
  if reign.ending() == :papers {
    "The proof is in {describe(reign, act).join(" and ")}."
  } else {
    "With no Majesty left to stop it, an inquiry pried his jaws open and read the record."
  }
}

// Returns "week 4", or a list such as "weeks 13 and 14".
pub fn weeks(numbers: [Int]) -> Text {
  noun = if numbers.size == 1 { "week" } else { "weeks" }
  "{noun} {cast.series(numbers.map(number => "{number}"), "and")}"
}
