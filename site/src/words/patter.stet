// What the dentist says, while the king can't answer.
import ../rules/chronicle { Deed }

pub const dentist = "Mr. Openwide, the Royal Dentist"

pub const greetings: List<Text> = [
  "Open wide, sire. No, that’s wide enough.",
  "And have we been chewing ministers between meals?",
  "I see that we’ve had another reshuffle. Do they bleed when you brush?",
  "The usual terms, sire. I go in, and I come out again.",
]

// Only a treatment has any lines.
pub fn lines(treatment: Deed) -> List<Text> {
  match treatment {
    :xrayed => [
      "Perfectly safe, sire. I only hide behind the rock out of respect.",
      "Bite on the film. On the film, sire. Thank you.",
      "I’ve never seen through a minister so quickly.",
      "This stays between you, me and the radiation.",
    ]
    :flossed => [
      "Goodness. That’s a whole filing cabinet, and some spinach.",
      "You may feel a slight shredding sensation.",
      "Carbon builds up below the gum line, sire. It’s what turns into testimony.",
      "Rinse, please. No, don’t spit! Never spit, sire.",
    ]
    :capped => [
      "I do house calls, sire. Even when the house is a patch of sand.",
      "The nerve is quite dead now. Gold does that.",
      "A snug fit. Not a word will get out of there.",
      "It isn’t a bribe, sire. It’s restorative work.",
    ]
    else => []
  }
}
