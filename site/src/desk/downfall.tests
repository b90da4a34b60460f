import json
import test_tabs { css, open_tab }
import ../player { choose, open_stored, resume_after, resume_where, saved, standing, stored }
import ../rules/forecast { forecast }
import ../rules/playing
import ../rules/save { Save }
import ../samples
import ../words/cast

with test_tabs

test "a dismissal that's marked as fatal ends the reign, and its victim is named as the proof" {
  (tab, reign) = resume_where(
    it => it.majesty > 50
      and not it.holds_order(:food)
      and forecast(it, :blame(:food, :spit))?.warning is not none
  )
  name = cast.surname(reign.seed(), reign.jaw.minister(:food))
  tab.click("{name}, Food")
  expect tab.has_text(css(".choice:first-child"), "Ends your reign. Their copies")
  expect not tab.is_visible("The Memoirs")

  choose(tab, "Spit {name} out")
  expect tab.is_visible("It Was the King") and tab.has_text(css(".story"), "{name}’s")
  expect tab.texts(css(".epitaph dd"))
    == ["{reign.week}", "{reign.jaw.shed.size + 1}", "{reign.week}"]
  expect tab.is_visible("The Memoirs") and tab.count(css(".spine")) == reign.jaw.shed.size + 7
  expect tab.count(css(".choice")) == 0
}

test "running out of Majesty brings an inquiry" {
  (tab, _) = resume_where(it => it.allows(:take_blame) and it.majesty <= it.scandal())
  expect tab.has_text(css(".choice:last-child"), "Ends your reign. You couldn’t stop an inquiry.")
  choose(tab, "Say that mistakes were made")
  expect tab.has_text(css(".story"), "an inquiry pried his jaws open")
}

test "a new king starts with a clean mouth" {
  (tab, _) = resume_where(it => it.is_over())
  tab.click("Crown a new king")
  tab.click("Long live the king")
  expect standing(tab) == ["1", "60", "3", "Empty"] and not tab.is_visible("The Memoirs")
  expect tab.count(css(".member")) == 20 and tab.count(css(".member .gear")) == 0
}

test "crowning a new king asks first, and declining changes nothing" {
  tab = open_stored(samples.signed_copy)
  tab.click("Let Down by My Teeth, by The Former King")
  before = tab.screen()
  tab.click("Crown a new king")
  expect tab.is_visible("Crown a new king?")
  expect tab.has_text(css("dialog"), "The memoirs will be lost")
  if each(false, true) { tab.click("Keep the memoirs") } else { tab.press("escape") }
  expect tab.screen() == before and stored(tab) == samples.signed_copy

  tab.click("Crown a new king")
  tab.click("Long live the king")
  save = saved(tab)
  expect standing(tab)[0] == "1" and save.moves == [] and save.longest == 31
}

test "the question is withdrawn when another tab crowns a king" {
  (one, other) = (open_stored(samples.signed_copy), open_tab("/"))
  one.click("Crown a new king")
  other.click("Crown a new king")
  other.click("Long live the king")
  expect not one.is_visible("Crown a new king?") and one.is_visible("Who will handle it?")
}

test "a longer reign from before is still the longest" {
  tab = open_tab("/")
  tab.store(:local, "reign", json.encode(Save {
    seed: 5,
    moves: playing.random_moves(5),
    longest: 99,
  }))

  expect tab.texts(css(".epitaph dd"))[2] == "99"
}

test "a hasty second click can't throw the memoirs away" {
  tab = resume_after(samples.inquiry, 68)
  tab.click(css(".choice:last-of-type"))
  tab.click("Crown a new king")
  expect tab.is_visible("The Memoirs") and not tab.is_visible("Crown a new king?")
}

test epithet {
  9  => "the Brief"
  10 => "the Loose-Toothed"
  20 => "the Slippery"
  30 => "the Plausibly Deniable"
  40 => "the Great Whitewash"
}
