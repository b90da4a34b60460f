// The steps that page tests share: opening the page, making a move and reading what's there.
import json
import test_tabs { BrowserTab, css, open_blank_tab, wait }
import ./rules/playing
import ./rules/reign { Move, Reign }
import ./rules/save { Save }
import ./samples { decoded }
import ./words/cast

// Opens the page in a browser that has this text as its save.
pub fn open_stored(text: Str) -> BrowserTab {
  tab = open_blank_tab()
  tab.store(:local, "reign", text)
  tab.visit("/")
  tab
}

// Opens the page partway through a reign.
pub fn resume(seed: u32, moves: [Move]) -> BrowserTab {
  open_stored(json.encode(Save { seed, moves }))
}

// Opens the page after a stored save's first moves.
pub fn resume_after(text: Str, turn: Int) -> BrowserTab {
  save = decoded(text)
  resume(save.seed, save.moves[..turn])
}

// Opens the page at a wanted position. It's always the same one, unless there's a `draw`.
pub fn resume_where(is_wanted: fn(Reign) -> Bool, draw: u32? = none) -> (BrowserTab, Reign) {
  save = match draw {
    none => playing.first_where(is_wanted)
    some(number) => playing.drawn_where(number, is_wanted)
  }

  (resume(save.seed, save.moves), save.reign())
}

pub fn stored(tab: BrowserTab) -> Text {
  tab.stored(:local, "reign") else panic("nothing is saved")
}

pub fn saved(tab: BrowserTab) -> Save { decoded(stored(tab)) }

// Makes any move that has a button.
pub fn make(tab: BrowserTab, move: Move) { press(tab, css(button(tab, move))) }

// Presses a button by its title, for a test that's about the words or about who's picked already.
pub fn choose(tab: BrowserTab, title: Str) {
  target = css(".choice strong", text: title)
  if tab.count(target) == 0 { call_dentist(tab) }
  press(tab, target)
}

// The page ignores a move that comes straight after another.
fn press(tab: BrowserTab, target: Str) {
  tab.click(target)
  wait(500ms)
}

fn call_dentist(tab: BrowserTab) {
  if tab.count(css(".surgery")) == 0 { tab.click("See the dentist") }
}

// Picks the minister whom a move concerns, or calls the dentist for a treatment.
pub fn aim(tab: BrowserTab, move: Move) {
  if move is :order(_, post) | :give_credit(post) | :blame(post, _) {
    tab.click(css(".picker label:nth-of-type({Int(post) + 1}) input"))
  }

  if move is :xray(_) | :floss(_) | :cap(_) { call_dentist(tab) }
}

// Brings a move's button onto the desk, and returns its selector.
pub fn button(tab: BrowserTab, move: Move) -> Text {
  aim(tab, move)
  match move {
    :order(approach, _) => ".choice:nth-of-type({Int(approach) + 1})"
    :blame(_, disposal) => ".choice:nth-of-type({Int(disposal) + 1})"
    :give_credit(_) => ".choice:first-of-type"
    :take_credit | :take_blame => ".choice:last-of-type"
    :carry_on => ".desk .primary"
    // The button that carries on comes before the confessions.
    :confess(_) => ".desk > .choice:nth-of-type({place(tab, ".desk > .choice", move) + 2})"
    else => ".surgery > .choice:nth-of-type({place(tab, ".surgery > .choice", move) + 1})"
  }
}

// Returns how many of these choices come before the one that has a move's title.
fn place(tab: BrowserTab, choices: Str, move: Move) -> Int {
  wanted = title(saved(tab).reign(), move)
  tab.texts(css("{choices} strong")).find_where(it => it == wanted)
    else panic("no button makes that move")
}

// Returns the title of the button for a treatment or a confession.
pub fn title(reign: Reign, move: Move) -> Text? {
  match move {
    :xray(week) => "X-ray week {week}"
    :floss(post) => "Floss {cast.surname(reign.seed(), reign.jaw.minister(post))}"
    :cap(tooth) => "Cap {cast.surname(reign.seed(), tooth)}"
    :confess(week) => "Confess to week {week}"
    else => none
  }
}

// Returns the week, the Majesty, the gold crowns and the stomach.
pub fn standing(tab: BrowserTab) -> List<Text> { tab.texts(css(".standing dd")) }

// Calls the dentist, and returns all that each of his buttons says, as "title, price: effect".
pub fn offers(tab: BrowserTab) -> List<Text> {
  call_dentist(tab)
  titles = tab.texts(css(".surgery strong"))
  prices = tab.texts(css(".surgery .stakes"))
  effects = tab.texts(css(".surgery .choice small"))
  List.filled_by(titles.size, i => "{titles[i]}, {prices[i]}: {effects[i]}")
}

pub data Row { crisis: Text, week: Text, handler: Text, order: Text, outcome: Text, evidence: Text }

// Returns the rows that the Cabinet record is showing.
pub fn rows(tab: BrowserTab) -> List<Row> {
  all = tab.texts(css("tbody tr > *")).chunks(6).map(cells => {
    [crisis, week, handler, order, outcome, evidence] = cells else panic("a row is short")
    Row { crisis, week, handler, order, outcome, evidence }
  })

  expect tab.texts(css("[data-outcome]")) == all.map(row => row.outcome)
  all
}

// Opens the Cabinet record for long enough to read its first page, which has the newest first.
pub fn record(tab: BrowserTab) -> List<Row> {
  tab.click("Cabinet record")
  all = rows(tab)
  tab.press("escape")
  all
}

// Returns the outcomes in the Cabinet record, oldest first.
pub fn recorded(tab: BrowserTab) -> List<Text> { record(tab).reversed().map(row => row.outcome) }

// Takes a book down from the shelf, and returns all that it says.
pub fn read_book(tab: BrowserTab, author: Str) -> Text {
  tab.click(css(".spine[aria-label$=' {author}']"))
  tab.texts(css(".leaf p")).join(" ")
}
