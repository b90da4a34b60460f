import test_tabs { BrowserTab, css, open_tab }
import ../player { choose, open_stored, resume_after, standing }
import ../samples

with test_tabs

fn face(tab: BrowserTab) -> Text? { tab.attribute(css(".scene .shark"), "data-mood") }

test "the king is smug until he's down to 30 Majesty" {
  tab = resume_after(samples.inquiry, 62)
  expect standing(tab)[1] == "33" and face(tab) == "smug"
  choose(tab, "X-ray week 15")
  expect standing(tab)[1] == "30" and face(tab) == "worried"
}

test "he's worried whenever there's blame to hand out" {
  tab = open_tab("/")
  choose(tab, "Blame the dolphins")
  expect standing(tab)[1] == "60" and face(tab) == "worried"
}

test "he's ruined once he has fallen" { expect face(open_stored(samples.inquiry)) == "ruined" }
