import json
import test_tabs { css, open_tab }
import ../player {
  choose, open_stored, read_book, recorded, resume, resume_after, resume_where, saved, standing,
  stored,
}
import ../rules/forecast { forecast }
import ../rules/playing
import ../rules/save { Save }
import ../samples
import ../words/cast

with test_tabs

test "a dismissal that's marked as fatal ends the reign, and its victim is named as the proof" {
  (tab, reign) = resume_where(
    it => it.majesty > 50
      and not it.holds_order(:food)
      and forecast(it, :blame(:food, :spit))?.warning is not none
  )
  name = cast.surname(reign.seed(), reign.jaw.minister(:food))
  tab.click("{name}, Food")
  expect tab.has_text(css(".choice:first-child"), "Ends your reign. Their copies")
  expect not tab.is_visible("The Memoirs")

  choose(tab, "Spit {name} out")
  expect tab.is_visible("It Was the King") and tab.has_text(css(".story"), "{name}’s")
  expect tab.texts(css(".epitaph dd"))
    == ["{reign.week}", "{reign.jaw.shed.size + 1}", "{reign.week}"]
  expect tab.is_visible("The Memoirs") and tab.count(css(".spine")) == reign.jaw.shed.size + 7
  expect tab.count(css(".choice")) == 0
}

test "running out of Majesty brings an inquiry" {
  (tab, _) = resume_where(it => it.allows(:take_blame) and it.majesty <= it.scandal())
  expect tab.has_text(css(".choice:last-child"), "Ends your reign. You couldn’t stop an inquiry.")
  choose(tab, "Say that mistakes were made")
  expect tab.has_text(css(".story"), "an inquiry pried his jaws open")
}

test "the accuser's book lies open, and any other can be taken down" {
  (tab, reign) = resume_where(it => it.is_over() and it.majesty > 0)
  expect tab.texts(css(".byline")) == [cast.full_name(reign.seed(), reign.accusers()[0])]
  tab.click("Read the memoirs")
  tab.click("Let Down by My Teeth, by The Former King")
  expect tab.has_text(css(".leaf"), "I reigned for {reign.week} weeks.")
}

test "a new king starts with a clean mouth" {
  (tab, _) = resume_where(it => it.is_over())
  tab.click("Crown a new king")
  tab.click("Long live the king")
  expect standing(tab) == ["1", "60", "3", "Empty"] and not tab.is_visible("The Memoirs")
  expect tab.count(css(".member")) == 20 and tab.count(css(".member .gear")) == 0
}

test "crowning a new king asks first, and declining changes nothing" {
  tab = open_stored(samples.signed_copy)
  tab.click("Let Down by My Teeth, by The Former King")
  before = tab.screen()
  tab.click("Crown a new king")
  expect tab.is_visible("Crown a new king?")
  expect tab.has_text(css("dialog"), "The memoirs will be lost")
  if each(false, true) { tab.click("Keep the memoirs") } else { tab.press("escape") }
  expect tab.screen() == before and stored(tab) == samples.signed_copy

  tab.click("Crown a new king")
  tab.click("Long live the king")
  save = saved(tab)
  expect standing(tab)[0] == "1" and save.moves == [] and save.longest == 31
}

test "the question is withdrawn when another tab crowns a king" {
  (one, other) = (open_stored(samples.signed_copy), open_tab("/"))
  one.click("Crown a new king")
  other.click("Crown a new king")
  other.click("Long live the king")
  expect not one.is_visible("Crown a new king?") and one.is_visible("Who will handle it?")
}

test "a longer reign from before is still the longest" {
  tab = open_tab("/")
  tab.store(:local, "reign", json.encode(Save {
    seed: 5,
    moves: playing.random_moves(5),
    longest: 99,
  }))

  expect tab.texts(css(".epitaph dd"))[2] == "99"
}

test "a disaster that was still buried at the fall comes out in its handler's memoirs" {
  (tab, reign) = resume_where(it => it.is_over() and it.acts.any(act => act.outcome == :buried))
  act = reign.acts.last_where(it => it.outcome == :buried) else panic("nothing is buried")
  tab.click(css(".spine[aria-label$='by {cast.full_name(reign.seed(), act.handler)}']"))
  expect tab.has_text(css(".leaf"), "should have been “{crises.plan_of(reign, act).disaster}.”")
}

// Drill buries the disasters of weeks 5 and 6, and the last move brings the king down in week 7.
const twice_buried = Save {
  seed: 216,
  moves: [
    :order(:timid, :surface), :blame(:tides, :swallow), :carry_on, :order(:timid, :surface),
    :take_credit, :carry_on, :order(:bold, :food), :take_credit, :carry_on, :order(:bold, :surface),
    :take_credit, :carry_on, :blame(:surface, :gild), :carry_on, :order(:timid, :treasury),
    :take_credit, :carry_on, :order(:sharkish, :treasury), :give_credit(:tides), :carry_on,
  ],
}

test "a handler with two disasters still buried reveals both, and the king owns up to neither" {
  tab = resume(twice_buried.seed, twice_buried.moves)
  book = read_book(tab, "Drill")
  revelations: List<Text> = [
    "the Krill Shortage",
    "“Leaflet Shows King at Banquet.”",
    "the Cuttlefish Spy Ring",
    "“Palace Was Load-Bearing.”",
  ]
  places = revelations.filter_map(words => book.find_bytes(words))
  expect places.size == 4 and places == places.sorted()
  expect read_book(tab, "Former King")
    .contains("I achieved 3 triumphs, while 3 disasters occurred.")
}

test "the record says which disasters are buried once the king has fallen, and not before" {
  has_fallen = each(false, true)
  tab = resume(twice_buried.seed, twice_buried.moves[..if has_fallen { 20 } else { 19 }])
  from_week_3 = recorded(tab)[2..].join(", ")
  expect from_week_3
    == if has_fallen {
      "Triumph, Cover-up, Buried, Buried"
    } else {
      "Triumph, Triumph, Triumph, Triumph"
    }
}

test "an accuser's book names the disaster on the last front page, its week and their paper" {
  (stored, author, charge) = each(
    (
      samples.signed_copy,
      "Enamel",
      "the Pufferfish Overrun, in week 20, and I have a copy of the signed order.",
    ),
    (samples.minutes, "Socket", "the Free Worm Craze, in week 5, and I have minutes of it."),
  )
  expect read_book(open_stored(stored), author).contains(charge)
}

test "a hasty second click can't throw the memoirs away" {
  tab = resume_after(samples.inquiry, 68)
  tab.click(css(".choice:last-of-type"))
  tab.click("Crown a new king")
  expect tab.is_visible("The Memoirs") and not tab.is_visible("Crown a new king?")
}

test epithet {
  9  => "the Brief"
  10 => "the Loose-Toothed"
  20 => "the Slippery"
  30 => "the Plausibly Deniable"
  40 => "the Great Whitewash"
}
