import test_tabs { css }
import ../player { resume }
import ../rules/reign { Move }

with test_tabs

// Fluoride is spat out, and then Bicuspid carries out a written order and is robbed of the credit.
const two_weeks: List<Move> = [
  :order(:bold, :surface), :blame(:surface, :spit), :carry_on, :order(:timid, :tides), :take_credit,
]

test "a dossier lists what its tooth saw, learned and holds" {
  tab = resume(1406, two_weeks)
  tab.press_in("Dr. Bicuspid", "enter")
  expect tab.texts(css(".schooling small")) == ["Learned", "Learned", "Seen 0 of 1"]
  expect tab.texts(css(".holdings")) == ["School Dinner Mix-Up"]
  expect tab.texts(css(".memories li")) == [
    "Week 2. You took the credit for Bicuspid’s work on the School Dinner Mix-Up.",
    "Week 1. You spat out Fluoride for obeying orders in the Surfer Misunderstanding.",
  ]

  tab.click("Close")
  tab.click("Dr. Plaque")
  expect tab.texts(css(".schooling small")) == ["Seen 1 of 2", "Seen 0 of 2", "Seen 0 of 2"]
  expect tab.count(css(".memories li")) == 1 and tab.count(css(".holdings")) == 0
}

test "the tooth that grew in after a dismissal knows nothing of it" {
  tab = resume(1406, two_weeks)
  tab.click(cast.full_name(1406, Tooth { post: :surface, number: 4 }))
  expect tab.is_visible("Third Deputy Minister for Surface Affairs")
  expect tab.is_visible("Nothing yet, and thinks the world of you.")
}
