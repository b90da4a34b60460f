import test_tabs { BrowserTab, css, open_tab }
import ../player { choose, open_stored, resume_after, standing }
import ../samples

with test_tabs

test "the mouth opens on five ministers, with three deputies behind each" {
  tab = open_tab("/")
  expect tab.texts(css(".nameplate .post")) == ["Treasury", "Defense", "Tides", "Food", "Surface"]
  expect tab.count(css(".member")) == 20
}

test "the deputy is drawn in the minister's old place, and the minister on the seabed" {
  tab = open_tab("/")
  front = tab.attribute("Sir Fluoride", "style") else panic("a tooth has no place")
  second = tab.attribute("Dr. Plaque", "style")
  choose(tab, "Blame the dolphins")
  choose(tab, "Spit Fluoride out")
  expect tab.attribute("Dr. Plaque", "style") == front and second != front
  expect tab.attribute("Sir Rootwell", "style") == second
  expect (tab.attribute("Sir Fluoride", "style") else "").contains("translate(400px, 742px)")
}

fn face(tab: BrowserTab) -> Text? { tab.attribute(css(".scene .shark"), "data-mood") }

test "the king is smug until he's down to 30 Majesty" {
  tab = resume_after(samples.inquiry, 62)
  expect standing(tab)[1] == "33" and face(tab) == "smug"
  choose(tab, "X-ray week 15")
  expect standing(tab)[1] == "30" and face(tab) == "worried"
}

test "he's worried whenever there's blame to hand out" {
  tab = open_tab("/")
  choose(tab, "Blame the dolphins")
  expect standing(tab)[1] == "60" and face(tab) == "worried"
}

test "he's ruined once he has fallen" { expect face(open_stored(samples.inquiry)) == "ruined" }
