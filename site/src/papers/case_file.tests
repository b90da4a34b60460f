import test_tabs { BrowserTab, css }
import ../player { choose, record, resume, resume_after, resume_where }
import ../rules/forecast { forecast }
import ../rules/jaw { Post }
import ../samples

with test_tabs

fn listed(tab: BrowserTab) -> List<Text> { tab.texts(css(".threats li")) }

const audit = "Week 4’s Octopus Audit is a doubtful triumph, and may float up in week 7."

test "the case file says when a doubtful triumph is due, and whether its proof is out" {
  tab = resume_after(samples.cover_up, 20)
  expect listed(tab) == ["{audit} The evidence now out wouldn’t prove it."]

  tab.click("Enamel, Defense")
  choose(tab, "Spit Enamel out")
  expect listed(tab) == ["{audit} The evidence now out would prove it."]
  expect tab.count(css(".alarming .threats")) == 1
}

test "a briefing has the list too" {
  tab = resume_after(samples.cover_up, 19)
  expect tab.is_visible("Who will handle it?")
  expect listed(tab) == ["{audit} The evidence now out wouldn’t prove it."]
}

test "a real triumph is doubted like any other, until the week in which it would float up" {
  (turn, is_listed) = each((3, false), (4, true), (11, true), (12, false))
  tab = resume_after(samples.minutes, turn)
  expect listed(tab).any(line => line.starts_with("Week 2’s School Dinner Mix-Up")) == is_listed
}

test "the case file is empty while no papers have got out" {
  tab = resume(1406, [
    :order(:bold, :surface), :blame(:surface, :spit), :carry_on, :order(:timid, :tides),
  ])
  expect tab.has_text(css(".office"), "No evidence of a disaster has got out.")
}

test "the first minister to leave with minutes half proves each disaster that they sat through" {
  (tab, reign) = resume_where(
    it => not it.is_over()
      and it.acts.any(
        act => act.is_known_disaster() and act.copiers.any(tooth => it.jaw.shed.has(tooth))
      )
  )
  leaver = reign.jaw.shed[reign.jaw.shed.size - 1]
  count = reign.acts.count(act => act.is_known_disaster() and act.copiers.has(leaver))
  expect tab.has_text(css(".office"), "against you. {count} disaster")
  minutes = "{cast.surname(reign.seed(), leaver)}’s minutes"
  expect record(tab).count(row => row.evidence == minutes) == count
}

fn fatal_posts(reign: Reign) -> List<Post> {
  Post.all.filter(post => forecast(reign, :blame(post, :spit))?.warning is not none)
}

test "the case file names just the ministers whom it would be fatal to spit out" {
  (tab, reign) = resume_where(
    it => it.majesty > it.scandal()
      and not it.matter().is_written
      and not fatal_posts(it).is_empty()
  )
  names = cast.roll_call(reign.seed(), fatal_posts(reign).map(post => reign.jaw.minister(post)))
  expect tab.has_text(css(".alarming"), "Keep {names} inside you")
}

test "late in a reign, the case file has every cover-up that has come out" {
  tab = resume_after(samples.inquiry, 68)

  // He boasted of weeks 9, 10 and 13, and Plaque left with the minutes of week 12.
  expect tab.texts(css(".alarming p")) == [
    "The case against you. 4 disasters are half proved. Keep Bridgework, Tartar, Snaggle and Bracewell inside you, or there will be proof.",
  ]
}
