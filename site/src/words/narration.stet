// How an event is told, and what those who were there say about it.
import ../rules/chronicle { Deed, Event, Precaution }
import ../rules/jaw { Tooth }
import ../rules/reign { Reign }
import ./cast
import ./crises

pub fn position(reign: Reign, tooth: Tooth) -> Text {
  office = cast.office(tooth.post)
  match reign.jaw.depth(tooth) {
    0 => office
    1 => "First Deputy {office}"
    2 => "Second Deputy {office}"
    3 => "Third Deputy {office}"
    else => "Former {office}"
  }
}

pub fn heading(reign: Reign, event: Event) -> Text {
  name = cast.surname(reign.seed(), event.minister)
  match event.deed {
    :decorated => "{name} gets a medal"
    :robbed => "It was all your idea"
    :passed_over => "{name} is passed over"
    :spared => "Mistakes were made"
    :shielded => "{name} has it in writing"
    :scapegoated | :framed => "{name} is spat out"
    :swallowed => "{name} moves to an internal role"
    :gilded => "{name} retires in gold"
    :xrayed => "The X-ray comes back"
    :flossed => "{name} is flossed"
    :capped => "{name} is capped"
  }
}

// Returns what the king did, to follow "You" or "The King".
pub fn account(reign: Reign, event: Event) -> Text {
  name = cast.surname(reign.seed(), event.minister)
  affair = crises.affair(reign, reign.act(event.act_week))
  match event.deed {
    :decorated => "decorated {name} for handling {affair}"
    :robbed => "took the credit for {name}’s work on {affair}"
    :passed_over => "gave a colleague the medal for {name}’s work on {affair}"
    :spared => "blamed nobody for {name}’s handling of {affair}"
    :shielded => "tried to blame {name} for {affair}, and ran into a written order"
    :scapegoated => "spat out {name} for obeying orders in {affair}"
    :framed => "spat out {name} over {affair}, which somebody else had handled"
    :swallowed => "swallowed {name} over {affair}"
    :gilded => "retired {name} with a gold crown over {affair}"
    :xrayed => "had {name}’s triumph in {affair} X-rayed"
    :flossed => "had {name} flossed, and every copy destroyed"
    :capped => "had {name} capped in gold, and their papers sealed up for good"
  }
}

pub fn one_of(lines: [Text], number: Int) -> Text { lines[number % lines.size] }

// What the minister says about it. They never hear of an X-ray.
pub fn responses(deed: Deed) -> List<Text> {
  match deed {
    :decorated => [
      "For me? It’s very heavy. Is that barbecue sauce?",
      "I feel that I have a long future here.",
      "I should like to thank the whole mouth.",
    ]
    :robbed => [
      "So glad to have been nearby while Your Majesty did it.",
      "No, no. I only thought of it and carried it out.",
      "I am not grinding. This is my pleased face.",
    ]
    :passed_over => [
      "Richly deserved. I’ll tell them what it was for.",
      "I’m told that I may hold it on weekends.",
    ]
    :spared => [
      "The passive voice, sire. How brave.",
      "And I had already packed.",
      "Lessons will be learned, though not by anyone.",
    ]
    :shielded => ["Is this not your signature, sire? And your bite mark?", "I had it laminated."]
    :scapegoated => [
      "But you told me to! You said it right past me!",
      "I take full responsibility for doing as I was told.",
      "This morning I had your full confidence!",
      "I am leaving to spend more time with the sand.",
    ]
    :framed => [
      "The what? I wasn’t even in that meeting!",
      "I deeply regret whatever it is that has happened.",
      "Could somebody tell me what I did, for the letter?",
    ]
    :swallowed => [
      "It’s roomier than the old office.",
      "I remain very close to the King.",
      "Oh, so this is where the last inquiry went.",
    ]
    :gilded => [
      "I have never been so handsomely at fault.",
      "Disgraced, and twenty-four carat. Mother will be thrilled.",
    ]
    :xrayed => []
    :flossed => [
      "Those were my memoirs! I mean, my menus.",
      "I had no idea that I was carrying so much.",
      "Very refreshing, sire. I shall start a new box.",
    ]
    :capped => [
      "Papers? I was never much of a reader.",
      "It’s all going dark and expensive.",
      "I had a story to tell, but it doesn’t go with the gold.",
    ]
  }
}

// What a witness says on adopting a precaution.
pub fn resolutions(precaution: Precaution) -> List<Text> {
  match precaution {
    :written_orders => [
      "My hearing has gone, sire. Could you jot things down?",
      "I’ve taken up collecting autographs.",
      "Just initial here, here and here. It’s a formality.",
      "I trust you completely. Press hard, please.",
    ]
    :copies => [
      "This? It’s a sort of scrapbook.",
      "One for the file, and one for my sister.",
      "Would you say that again, slowly, with the date?",
      "I simply love the smell of carbon paper.",
    ]
    :hiding => [
      "Everything in my department is wonderful, forever.",
      "Bad news? I don’t believe we stock it.",
      "I have ordered a much larger rug.",
      "Those are screams of approval, sire.",
    ]
  }
}

// What a deputy says on taking over.
pub const acceptances: List<Text> = [
  "An honor, sire. The socket is still warm.",
  "I saw nothing, and I shall never forget it.",
  "I had an excellent view.",
  "I was really very happy at the back.",
  "I intend to build on my predecessor’s cavity.",
  "Is it always this drafty at the front?",
  "I won’t unpack.",
]
