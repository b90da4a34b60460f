import json
import test_tabs { css, open_tab }
import ../old_saves
import ../player { choose, resume_where, standing }
import ../rules/forecast { forecast }
import ../rules/playing
import ../rules/save { Save }
import ../words/cast

with test_tabs

test "a dismissal that's marked as fatal ends the reign, and its victim is named as the proof" {
  (tab, reign) = resume_where(
    it => it.majesty > 50
      and not it.holds_order(:food)
      and (forecast(it, :blame(:food, :spit))?.is_fatal else false)
  )
  name = cast.surname(reign.seed(), reign.jaw.minister(:food))
  tab.click("{name}, Food")
  expect tab.has_text(css(".choice:first-child"), "Ends your reign. Their copies")
  expect not tab.is_visible("The Memoirs")

  choose(tab, "Spit {name} out")
  expect tab.is_visible("It Was the King") and tab.has_text(css(".story"), "{name}’s")
  expect tab.texts(css(".epitaph dd"))
    == ["{reign.week}", "{reign.jaw.shed.size + 1}", "{reign.week}"]
  expect tab.is_visible("The Memoirs") and tab.count(css(".spine")) == reign.jaw.shed.size + 7
  expect tab.count(css(".choice")) == 0
}

test "running out of Majesty brings an inquiry" {
  (tab, _) = resume_where(it => it.allows(:take_blame) and it.majesty <= it.scandal())
  expect tab.has_text(css(".choice:last-child"), "Ends your reign. You couldn’t stop an inquiry.")
  choose(tab, "Say that mistakes were made")
  expect tab.has_text(css(".story"), "an inquiry pried his jaws open")
}

test "the accuser's book lies open, and any other can be taken down" {
  (tab, reign) = resume_where(it => it.is_over() and it.majesty > 0)
  expect tab.texts(css(".byline")) == [cast.full_name(reign.seed(), reign.accusers()[0])]
  tab.click("Read the memoirs")
  tab.click("Let Down by My Teeth, by The Former King")
  expect tab.has_text(css(".leaf"), "I reigned for {reign.week} weeks.")
}

test "a new king starts with a clean mouth" {
  (tab, _) = resume_where(it => it.is_over())
  tab.click("Crown a new king")
  expect standing(tab) == ["1", "60", "3", "Empty"] and not tab.is_visible("The Memoirs")
  expect tab.count(css(".member")) == 20 and tab.count(css(".member .gear")) == 0
}

test "a longer reign from before is still the longest" {
  tab = open_tab("/")
  tab.store(:local, "reign", json.encode(Save {
    seed: 5,
    moves: playing.random_moves(5),
    longest: 99,
  }))

  expect tab.texts(css(".epitaph dd"))[2] == "99"
}

test "a disaster that was still buried at the fall comes out in its handler's memoirs" {
  (tab, reign) = resume_where(it => it.is_over() and it.acts.any(act => act.outcome == :buried))
  act = reign.acts.last_where(it => it.outcome == :buried) else panic("nothing is buried")
  tab.click(css(".spine[aria-label$='by {cast.full_name(reign.seed(), act.handler)}']"))
  expect tab.has_text(css(".leaf"), "should have been “{crises.plan_of(reign, act).disaster}.”")
}

test "a hasty second click can't throw the memoirs away" {
  tab = old_saves.resume_before_inquiry()
  tab.click(css(".choice:last-of-type"))
  tab.click("Crown a new king")
  expect tab.is_visible("The Memoirs")
}

test epithet {
  9  => "the Brief"
  10 => "the Loose-Toothed"
  20 => "the Slippery"
  30 => "the Plausibly Deniable"
  40 => "the Great Whitewash"
}
