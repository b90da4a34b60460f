// Plays whole reigns with the buttons, and reads the page back at every move. The rules are proved,
// so what's checked here is that the page tells the player what they say.
import test_tabs { BrowserTab, css }
import ./player { button, make, resume, saved, standing, title }
import ./rules/acts { Approach }
import ./rules/chronicle { Precaution }
import ./rules/jaw { Post, Tooth }
import ./rules/playing
import ./rules/reign { Move, Reign }
import ./samples
import ./words/cast
import ./words/crises

with test_tabs

fn drawn(reign: Reign, tooth: Tooth) -> Text {
  ".member[aria-label='{cast.full_name(reign.seed(), tooth)}']"
}

fn expect_mouth(tab: BrowserTab, reign: Reign) {
  digesting = reign.weeks_until_hungry()
  stomach = if digesting > 0 { "Full, {digesting} wk" } else { "Empty" }
  expect standing(tab) == ["{reign.week}", "{reign.majesty}", "{reign.crowns_left()}", stomach]
  expect tab.texts(css(".holder")) == reign.jaw.cabinet().map(it => cast.surname(reign.seed(), it))
  expect tab.count(css(".member:not(.fallen)")) == 20

  for tooth in Post.all.flat_map(post => reign.jaw.row(post)) {
    member = "{drawn(reign, tooth)}:not(.fallen)"
    gear = Precaution.all.filter(it => tab.count(css("{member} [data-gear={it.name}]")) == 1)
    expect gear == reign.chronicle.precautions(tooth)
    expect tab.count(css("{member} .medal")) == min(3, reign.medals(tooth))
  }

  for event in reign.chronicle.departures() {
    expect tab.count(css("{drawn(reign, event.minister)}.fallen")) == 1
  }
}

fn expect_desk(tab: BrowserTab, reign: Reign) {
  match reign.stage {
    :briefing => expect tab.texts(css(".stakes"))
      == Approach.all.map(it => "+{it.credit} or −{it.scandal + reign.week} Majesty")
    :credit | :blame => {
      act = reign.matter()
      plan = crises.plan_of(reign, act)
      expect tab.texts(css("h2"))
        == [if reign.stage == :credit { plan.triumph } else { plan.disaster }]

      obvious = reign.jaw.minister(act.handler.post)
      expect tab.is_checked("{cast.surname(reign.seed(), obvious)}, {obvious.post.title}")
    }
    :aftermath => {
      event = reign.chronicle.events.last() else panic("nothing has been done")
      heir = cast.full_name(reign.seed(), reign.jaw.minister(event.minister.post))
      expect tab.has_text(css(".account"), "{heir} moves forward.") == event.deed.is_dismissal

      converts = reign.chronicle.converts()
      expect tab.count(css(".converts .speech")) == min(3, converts.size)
    }
  }
}

// Returns the change in Majesty that a move's button promises.
fn promise(tab: BrowserTab, move: Move) -> Int? {
  figure = tab.texts(css("{button(tab, move)} .stakes"))[0]
  (try figure.strip_suffix(" Majesty")).replace("−", "-").replace("±", "").to_int()
}

test "the page follows the reign, and each verdict costs what its button says" {
  set_time_limit(120s)
  save = samples.decoded(each(samples.minutes, samples.inquiry))
  tab = resume(save.seed, [])
  var reign = Reign(save.seed)
  for move in save.moves {
    expect_desk(tab, reign)
    before = copy reign
    expect reign.play(move)
    if before.stage is :credit | :blame {
      expect promise(tab, move) == reign.majesty - before.majesty
      expect tab.count(css("{button(tab, move)} .fatal")) == Int(reign.is_over())
    }

    make(tab, move)
    expect_mouth(tab, reign)
  }
}

// The page has the true headline of a buried disaster only once it has been X-rayed.
fn expect_secrets_kept(tab: BrowserTab, reign: Reign) {
  for act in reign.acts.filter(it => it.outcome == :buried) {
    expect not tab.screen().contains(crises.plan_of(reign, act).disaster)
    expect tab.has_text(
      css(".threats"),
      "Week {act.week}’s {crises.title(reign, act)} is a doubtful triumph",
    )
  }
}

test "the page offers just what the dentist can do, and warns of the move that ends the reign" {
  set_time_limit(120s)
  seed: u32 = each(230, 273)
  moves = playing.careful_moves(seed, sees_dentist: true)
  expect moves.any(it => it is :floss(_))
    and moves.any(it => it is :cap(_))
    and moves.any(it => it is :confess(_))

  tab = resume(seed, [])
  var reign = Reign(seed)
  for move in moves {
    expect_desk(tab, reign)
    expect_secrets_kept(tab, reign)
    if reign.stage == :aftermath {
      tab.click("See the dentist")
      expect tab.texts(css(".choice:enabled strong")).sorted()
        == playing.allowed_moves(reign).filter_map(it => title(reign, it)).sorted()
    }

    target = css(button(tab, move))
    before = copy reign
    expect reign.play(move)
    if reign.is_over() { expect tab.has_text(target, "your reign.") }
    if move is :xray(_) | :floss(_) {
      expect tab.has_text(target, "−{before.majesty - reign.majesty} Majesty")
    }

    make(tab, move)
    expect_mouth(tab, reign)
  }

  expect tab.count(css(".scene .cap")) == moves.count(it => it is :cap(_))
  expect saved(tab).moves == moves
}
