import test_tabs { BrowserTab, css }
import ../player { choose, resume_after }
import ../samples

with test_tabs

fn listed(tab: BrowserTab) -> List<Text> { tab.texts(css(".threats li")) }

const audit = "Week 4’s Octopus Audit is a doubtful triumph, and may float up in week 7."

test "the case file says when a doubtful triumph is due, and whether its proof is out" {
  tab = resume_after(samples.cover_up, 20)
  expect listed(tab) == ["{audit} The evidence now out wouldn’t prove it."]

  tab.click("Enamel, Defense")
  choose(tab, "Spit Enamel out")
  expect listed(tab) == ["{audit} The evidence now out would prove it."]
  expect tab.count(css(".alarming .threats")) == 1
}

test "a briefing has the list too" {
  tab = resume_after(samples.cover_up, 19)
  expect tab.is_visible("Who will handle it?")
  expect listed(tab) == ["{audit} The evidence now out wouldn’t prove it."]
}

test "a real triumph is doubted like any other, until the week in which it would float up" {
  (turn, is_listed) = each((3, false), (4, true), (11, true), (12, false))
  tab = resume_after(samples.minutes, turn)
  expect listed(tab).any(line => line.starts_with("Week 2’s School Dinner Mix-Up")) == is_listed
}
