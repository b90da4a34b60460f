import test_tabs { css, open_tab }
import ../player { Row, choose, open_stored, record, recorded, resume, resume_after, resume_where }
import ../rules/forecast { forecast }
import ../rules/jaw { Post }
import ../samples
import ../words/cast

with test_tabs

test "the record lists each order, newest first" {
  tab = resume(1406, [
    :order(:bold, :surface), :blame(:surface, :spit), :carry_on, :order(:timid, :tides),
  ])
  expect tab.has_text(css(".office"), "No evidence of a disaster has got out.")
  expect record(tab).map(it => (it.crisis, it.week, it.handler, it.order, it.outcome, it.evidence))
    == [
      ("School Dinner Mix-Up", "2", "Bicuspid", "Written", "Triumph", ""),
      ("Surfer Misunderstanding", "1", "Fluoride", "Spoken", "Disaster", ""),
    ]
}

test "an empty record says so" {
  tab = open_tab("/")
  tab.click("Cabinet record")
  expect tab.has_text(css("dialog"), "You haven’t given an order yet.")
}

test "the record doesn't give away a buried disaster" {
  (tab, _) =
    resume_where(it => it.matter().outcome == :buried and it.exhibits(it.matter()).size > 0)
  newest = record(tab)[0]
  expect (newest.outcome, newest.evidence) == ("Triumph", "")
}

fn finding(row: Row) -> List<Text> { [row.week, row.outcome, row.evidence] }

test "the record lists the evidence of a buried disaster once the king has found it" {
  tab = resume_after(samples.cover_up, 21)
  expect finding(record(tab)[2]) == ["4", "Triumph", ""]
  choose(tab, "X-ray week 4")
  expect finding(record(tab)[2]) == ["4", "Buried", "the King’s own boast, Enamel’s minutes"]
}

test "it lists that of any buried disaster once he has fallen, though it proves nothing" {
  tab = open_stored(samples.signed_copy)
  expect finding(record(tab)[1])
    == ["29", "Buried", "the King’s own boast, Enamel’s copy of the signed order"]
  expect tab.has_text(css(".story"), "he ordered in week 20")
}

test "the first minister to leave with minutes half proves each disaster that they sat through" {
  (tab, reign) = resume_where(
    it => not it.is_over()
      and it.acts.any(
        act => act.is_known_disaster() and act.copiers.any(tooth => it.jaw.shed.has(tooth))
      )
  )
  leaver = reign.jaw.shed[reign.jaw.shed.size - 1]
  count = reign.acts.count(act => act.is_known_disaster() and act.copiers.has(leaver))
  expect tab.has_text(css(".office"), "against you. {count} disaster")
  minutes = "{cast.surname(reign.seed(), leaver)}’s minutes"
  expect record(tab).count(row => row.evidence == minutes) == count
}

fn fatal_posts(reign: Reign) -> List<Post> {
  Post.all.filter(post => forecast(reign, :blame(post, :spit))?.warning is not none)
}

test "the case file names just the ministers whom it would be fatal to spit out" {
  (tab, reign) = resume_where(
    it => it.majesty > it.scandal()
      and not it.matter().is_written
      and not fatal_posts(it).is_empty()
  )
  names = cast.roll_call(reign.seed(), fatal_posts(reign).map(post => reign.jaw.minister(post)))
  expect tab.has_text(css(".alarming"), "Keep {names} inside you")
}

test "late in a reign, the case file and the record have every cover-up that has come out" {
  tab = resume_after(samples.inquiry, 68)

  // He boasted of weeks 9, 10 and 13, and Plaque left with the minutes of week 12.
  expect tab.texts(css(".alarming p")) == [
    "The case against you. 4 disasters are half proved. Keep Bridgework, Tartar, Snaggle and Bracewell inside you, or there will be proof.",
  ]

  // Weeks 17 and 18 are still buried.
  initials = recorded(tab).map(outcome => "{outcome[..1]}")
  expect initials.join("") == "TTDTDTCDCCTCCCCCTT"
}

test "the handbook gives the dentist's prices" {
  tab = open_tab("/")
  tab.click("How to reign")
  expect tab.texts(css(".treatments b")) == [
    "X-ray a doubtful triumph, 3 Majesty.",
    "Floss a minister, 1 Majesty.",
    "Cap a former minister, one of your gold crowns.",
  ]
  expect tab.has_text(css("dialog"), "without the extra 6 for a cover-up")
}
