import test_tabs { BrowserTab, css }
import ../old_saves { resume_after }
import ../player { choose, recorded, standing, treat }

with test_tabs

// Calls the dentist, and returns all that his buttons say.
fn offers(tab: BrowserTab) -> List<Text> {
  tab.click("See the dentist")
  titles = tab.texts(css(".surgery strong"))
  prices = tab.texts(css(".surgery .stakes"))
  effects = tab.texts(css(".surgery .choice small"))
  List.filled_by(titles.size, i => "{titles[i]}, {prices[i]}: {effects[i]}")
}

test "the dentist is on call after a verdict, and at no other time" {
  (turn, is_on_call) = each((0, false), (1, false), (2, true), (4, false), (5, true))
  tab = resume_after(old_saves.minutes, turn)
  expect tab.is_visible("See the dentist") == is_on_call and tab.count(css(".scene .dentist")) == 1
}

test "an X-ray finds a buried disaster, which stays buried" {
  tab = resume_after(old_saves.cover_up, 21)
  expect offers(tab)[0]
    == "X-ray week 4, −3 Majesty: You alone learn the truth about the Octopus Audit."
  expect recorded(tab)[3] == "Triumph" and not tab.screen().contains("Auditor Returns With Squid")

  choose(tab, "X-ray week 4")
  if each(false, true) { tab.reload() }
  expect standing(tab)[..3] == ["6", "59", "3"] and recorded(tab)[3] == "Buried"
  expect tab.texts(css(".xray > *")) == ["Week 4 was a disaster", "Auditor Returns With Squid"]
  expect tab.is_visible("In strict confidence") and tab.count(css(".member.lit")) == 0
  expect tab.texts(css(".speech small")) == ["Mr. Openwide, the Royal Dentist"]
  expect tab.texts(css(".threats li")) == [
    "Week 4’s Octopus Audit is a buried disaster, and will float up in week 7. The evidence now out would prove it.",
  ]
  expect tab.texts(css(".desk .primary"))
    == ["On to week 7 Will end your reign. Week 4’s disaster floats up with its proof out."]

  tab.click(css(".desk .primary"))
  expect tab.is_visible("It Was the King") and recorded(tab)[3] == "Cover-up"
}

test "an X-ray clears a real triumph" {
  tab = resume_after(old_saves.minutes, 5)
  expect standing(tab)[1] == "62" and tab.has_text(css(".threats"), "Week 2’s")
  treat(tab, "X-ray week 2")
  expect standing(tab)[1] == "59" and tab.count(css(".threats li")) == 0
  expect tab.texts(css(".xray p")) == ["Week 2 was a real triumph"]
    and recorded(tab)[1] == "Triumph"
  expect tab.count(css(".choice")) == 0
  expect offers(tab)[0] == "X-ray a triumph, −3 Majesty: You’ve had this week’s treatment."
}
