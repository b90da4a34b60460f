import test_tabs { css }
import ../player { aim, choose, make, read_book, record, recorded, resume, resume_after, standing }
import ../rules/jaw { Post }
import ../samples

with test_tabs

test "a confession takes back the boast and the 6 for a cover-up, and never floats up" {
  tab = resume_after(samples.cover_up, 21)
  expect tab.count(css(".choice")) == 0
  choose(tab, "X-ray week 4")
  expect tab.texts(css(".choice small")) == [
    "The Octopus Audit makes the front page now, and never floats up. You then hand out the blame, and owning up costs 20 Majesty.",
  ]

  choose(tab, "Confess to week 4")
  expect tab.is_visible("Confession") and tab.is_visible("Auditor Returns With Squid")
  expect standing(tab)[..2] == ["6", "59"] and tab.count(css(".threats li")) == 0
  row = record(tab)[2]
  expect (row.outcome, row.evidence) == ("Confessed", "Enamel’s minutes")

  expect tab.texts(css(".stakes")).last() == "−20 Majesty"
  make(tab, :take_blame)
  expect standing(tab)[1] == "39" and tab.texts(css(".desk .primary")) == ["On to week 7"]
  make(tab, :carry_on)
  tab.reload()
  expect standing(tab)[0] == "7" and tab.is_visible("Who will handle it?")
  expect recorded(tab)[3] == "Confessed"
}

test "a confession that the evidence proves is marked, and ends the reign" {
  tab = resume_after(samples.inquiry, 48)
  make(tab, :blame(:surface, :spit))
  choose(tab, "X-ray week 14")
  expect standing(tab)[..2] == ["15", "54"]
  expect tab.texts(css(".choice small"))
    == ["Ends your reign. The evidence that’s out would prove it was yours."]
  expect tab.texts(css(".choice .fatal")) == tab.texts(css(".choice small"))

  choose(tab, "Confess to week 14")
  expect standing(tab)[0] == "15" and tab.is_visible("It Was the King")
  expect tab.has_text(
    css(".story"),
    "It was a disaster, as he himself confessed. The proof is in Bracewell’s copy of the signed order.",
  )
  expect recorded(tab)[12..] == ["Buried", "Confessed"]
  expect read_book(tab, "Bracewell").contains("the Oil Spill, his exact words")
  expect tab.has_text(css(".leaf"), "I can now reveal")

  // Weeks 3, 5 and 8 were reported, weeks 7, 9, 10 and 12 floated up, and week 14 was confessed.
  expect read_book(tab, "Former King")
    .contains("I achieved 6 triumphs, while 8 disasters occurred.")
}

test "a confession warns of a dead end, and still leads there" {
  tab = resume_after(samples.inquiry, 59)
  choose(tab, "X-ray week 15")
  expect standing(tab)[1] == "20"
  expect tab.texts(css(".choice small")) == [
    "The Free Worm Craze makes the front page now, and never floats up. You then hand out the blame, and owning up costs 37 Majesty. No verdict could then save you.",
  ]
  expect tab.texts(css(".choice .fatal")) == ["No verdict could then save you."]

  choose(tab, "Confess to week 15")
  expect tab.is_visible("Who gets the blame?") and standing(tab)[1] == "20"
  for post in Post.all {
    aim(tab, :blame(post, :spit))
    open = tab.texts(css(".choice:enabled small"))
    expect open.size >= 2 and open.all(it => it.starts_with("Ends your reign."))
  }
}

test "a confession has no warning if one verdict would save the king, though owning up wouldn't" {
  tab = resume_after(samples.inquiry, 62)
  choose(tab, "X-ray week 15")
  expect standing(tab)[1] == "30" and tab.count(css(".choice .fatal")) == 0
  expect tab.texts(css(".choice small")) == [
    "The Free Worm Craze makes the front page now, and never floats up. You then hand out the blame, and owning up costs 37 Majesty.",
  ]

  choose(tab, "Confess to week 15")
  make(tab, :blame(:food, :spit))
  expect tab.is_visible("Lockjaw is spat out") and standing(tab)[1] == "13"
  expect not tab.is_visible("The Memoirs")
}

test "several disasters can be confessed in turn, and the week goes on from where it was" {
  // Weeks 4 and 5 have been found, and a cover-up has been settled ahead of week 6's crisis.
  tab = resume(1340, [
    :order(:timid, :surface), :take_credit, :carry_on, :order(:bold, :surface),
    :blame(:food, :swallow), :carry_on, :order(:bold, :surface), :take_credit, :carry_on,
    :order(:sharkish, :treasury), :give_credit(:surface), :xray(4), :carry_on,
    :order(:bold, :treasury), :take_credit, :xray(5), :carry_on, :blame(:food, :spit),
  ])
  expect tab.texts(css(".choice strong")) == ["Confess to week 4", "Confess to week 5"]

  // Each costs its own order's scandal, at week 6's price.
  choose(tab, "Confess to week 5")
  expect tab.texts(css(".stakes")).last() == "−26 Majesty"
  make(tab, :blame(:treasury, :gild))
  choose(tab, "Confess to week 4")
  expect tab.texts(css(".stakes")).last() == "−32 Majesty"
  make(tab, :blame(:treasury, :spit))

  // Neither was this week's treatment.
  tab.click("See the dentist")
  expect tab.texts(css(".choice small"))[0] == "No triumph is doubtful."
  tab.click("On to this week’s crisis")
  expect standing(tab)[0] == "6" and tab.is_visible("Who will handle it?")
  expect recorded(tab)[2..] == ["Cover-up", "Confessed", "Confessed"]
}
