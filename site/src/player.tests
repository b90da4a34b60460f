// The steps that page tests share.
import json
import test_tabs { BrowserTab, css, open_blank_tab, wait }
import ./rules/playing
import ./rules/reign { Move, Reign }
import ./rules/save { Save }
import ./words/cast

// Opens the page in a browser that has this text as its save.
pub fn open_stored(stored: Str) -> BrowserTab {
  tab = open_blank_tab()
  tab.store(:local, "reign", stored)
  tab.visit("/")
  tab
}

// Opens the page partway through a reign.
pub fn resume(seed: u32, moves: [Move]) -> BrowserTab {
  open_stored(json.encode(Save { seed, moves }))
}

pub fn choose(tab: BrowserTab, title: Str) {
  tab.click(css(".choice strong", text: title))
  wait(500ms)
}

// Plays random reigns until one is in the wanted position, and opens the page there.
pub fn resume_where(is_wanted: fn(Reign) -> Bool) -> (BrowserTab, Reign) {
  for seed in 0..500 {
    moves = playing.random_moves(u32(seed))
    var reign = Reign(u32(seed))
    for i, move in moves {
      _ = reign.play(move)
      if is_wanted(reign) { return (resume(u32(seed), moves[..=i]), reign) }
    }
  }

  panic("no reign reached that position")
}

// Returns the week, the Majesty, the gold crowns and the stomach.
pub fn standing(tab: BrowserTab) -> List<Text> { tab.texts(css(".standing dd")) }

// Picks the minister whom a move concerns.
pub fn aim(tab: BrowserTab, move: Move) {
  if move is :order(_, post) | :give_credit(post) | :blame(post, _) {
    tab.click(css(".picker label:nth-of-type({Int(post) + 1}) input"))
  }
}

// Returns the selector of a move's button.
pub fn button(move: Move) -> Text {
  match move {
    :order(approach, _) => ".choice:nth-of-type({Int(approach) + 1})"
    :blame(_, disposal) => ".choice:nth-of-type({Int(disposal) + 1})"
    :give_credit(_) => ".choice:first-of-type"
    :take_credit | :take_blame => ".choice:last-of-type"
    :carry_on => ".desk .primary"
    else => panic("a treatment or a confession is chosen by its title")
  }
}

// Returns the title of the button for a treatment or a confession.
pub fn title(reign: Reign, move: Move) -> Text? {
  match move {
    :xray(week) => "X-ray week {week}"
    :floss(post) => "Floss {cast.surname(reign.seed(), reign.jaw.minister(post))}"
    :cap(tooth) => "Cap {cast.surname(reign.seed(), tooth)}"
    :confess(week) => "Confess to week {week}"
    else => none
  }
}

pub fn make(tab: BrowserTab, move: Move) {
  aim(tab, move)
  tab.click(css(button(move)))
  wait(500ms)
}

// Returns the outcomes in the Cabinet record, oldest first.
pub fn recorded(tab: BrowserTab) -> List<Text> {
  tab.click("Cabinet record")
  outcomes = tab.texts(css("[data-outcome]")).reversed()
  tab.press("escape")
  outcomes
}

pub fn treat(tab: BrowserTab, title: Str) {
  tab.click("See the dentist")
  choose(tab, title)
}

// Takes a book down from the shelf, and returns all that it says.
pub fn read_book(tab: BrowserTab, author: Str) -> Text {
  tab.click(css(".spine[aria-label$=' {author}']"))
  tab.texts(css(".leaf p")).join(" ")
}
