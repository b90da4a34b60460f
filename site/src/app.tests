import json
import test_tabs { css, open_tab, wait }
import ./player { choose, make, resume, resume_after, resume_where, standing, stored }
import ./rules/playing
import ./rules/save { Save }
import ./samples

with test_tabs

test "the first week goes as README.md shows it" {
  tab = open_tab("/")
  expect tab.is_visible("The Surfer Misunderstanding") and tab.is_checked("Fluoride, Surface")
  choose(tab, "Blame the dolphins")
  expect tab.is_visible("Dolphins Have Better Lawyers") and standing(tab)[1] == "60"
  expect tab.texts(css(".stakes")).last() == "−21 Majesty"

  choose(tab, "Spit Fluoride out")
  expect standing(tab)[1] == "57" and tab.has_text(css(".account"), "Plaque moves forward.")
  expect tab.texts(css(".converts small")) == [
    "Sir Rootwell, who will now demand written orders",
    "Dr. Bicuspid, who will now demand written orders",
  ]

  tab.click("On to week 2")
  expect standing(tab)[0] == "2" and tab.is_visible("Who will handle it?")
}

test "a king who always takes the first choice falls, and his record outlasts him" {
  set_time_limit(120s)
  tab = open_tab("/")
  while not tab.is_visible("The Memoirs") {
    tab.click(css(".desk .choice:first-of-type, .desk .primary"))
    wait(500ms)
  }

  weeks = standing(tab)[0]
  tab.click("Crown a new king")
  tab.click("Long live the king")
  expect stored(tab).contains(`"longest":` + weeks)
}

test "abdicating asks first" {
  tab = open_tab("/")
  choose(tab, "Blame the dolphins")
  tab.click("Abdicate")
  tab.click("Cling on")
  expect tab.is_visible("Who gets the blame?")
  tab.click("Abdicate")
  tab.click("Give up the crown")
  expect tab.is_visible("Who will handle it?")
}

test "two tabs share one reign, and a pick doesn't carry over into the other's move" {
  (one, other) = (open_tab("/"), open_tab("/"))
  other.click("Bristle, Food")
  choose(one, "Blame the dolphins")
  choose(other, "Swallow Fluoride, papers and all")
  expect one.is_visible("Fluoride moves to an internal role")
}

test "an abdication that's left unanswered in one tab can't erase the next reign" {
  (one, other) = (open_tab("/"), open_tab("/"))
  choose(one, "Blame the dolphins")
  one.click("Abdicate")
  expect one.is_visible("Give up the crown")

  other.click("Abdicate")
  other.click("Give up the crown")
  wait(500ms)
  make(other, :order(:bold, :food))
  next_reign = stored(other)

  expect not one.is_visible("Give up the crown") and stored(one) == next_reign

  // The question can be put again, about the reign that's now on the screen.
  one.click("Abdicate")
  one.click("Give up the crown")
  expect other.is_visible("Who will handle it?")
}

type Decision = move | abdication | coronation

test "a decision about one reign never changes what another tab has saved since" {
  set_time_limit(120s)
  moves = playing.random_moves(5)
  decision = each(Decision.move, Decision.abdication, Decision.coronation)
  tab = resume(5, if decision == :coronation { moves[..] } else { moves[..3] })
  if decision == :abdication { tab.click("Abdicate") }
  if decision == :coronation { tab.click("Crown a new king") }

  // The other tab has played on, or finished, or is just as far into the next reign.
  newer = each(
    Save { seed: 5, moves: moves[..6] },
    Save { seed: 5, moves, longest: 1 },
    Save { seed: 6, moves: playing.random_moves(6)[..3] },
  )

  // A tab that has heard shows the newer reign, and only an open question is about the older one.
  is_heard = decision != :move and each(false, true)
  tab.store(:local, "reign", json.encode(newer), is_heard: is_heard)
  match decision {
    :move => make(tab, :order(:bold, :food))
    _ if is_heard => expect tab.count(css("dialog.confirm")) == 0
    :abdication => tab.click("Give up the crown")
    :coronation => tab.click("Long live the king")
  }

  expect stored(tab) == json.encode(newer)
  expect standing(tab)[..2] == ["{newer.reign().week}", "{newer.reign().majesty}"]
}

test "the game goes on when it can't be saved" {
  tab = open_tab("/")
  tab.set_storage_full(true)
  choose(tab, "Blame the dolphins")
  choose(tab, "Spit Fluoride out")
  expect tab.is_visible("Fluoride is spat out")
}

test "the blame and the memoirs fit a phone" {
  set_time_limit(120s)
  is_over = each(false, true)
  (tab, _) = resume_where(it => if is_over { it.is_over() } else { it.stage == :blame })
  tab.resize(360, 740)
  expect not tab.overflows_horizontally(css("html"))
    and not tab.overflows_horizontally(css(".office"))
}

test "random clicking breaks nothing" {
  set_time_limit(120s)
  open_tab("/").run_random_steps(120)
}

test "two tabs get one treatment between them" {
  one = resume_after(samples.cover_up, 21)
  one.click("See the dentist")
  xrayed = Save {
    seed: 4000000001,
    moves: samples.decoded(samples.cover_up).moves[..21] + [:xray(4)],
  }

  one.store(:local, "reign", json.encode(xrayed), is_heard: false)
  choose(one, "Cap Enamel")
  expect stored(one) == json.encode(xrayed) and standing(one)[1..3] == ["59", "3"]
}
