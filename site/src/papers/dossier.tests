import test_tabs { css }
import ../player { make, resume, resume_after, resume_where }
import ../rules/reign { Move }
import ../samples

with test_tabs

// Fluoride is spat out, and then Bicuspid carries out a written order and is robbed of the credit.
const two_weeks: List<Move> = [
  :order(:bold, :surface), :blame(:surface, :spit), :carry_on, :order(:timid, :tides), :take_credit,
]

test "a dossier lists what its tooth saw, learned and holds" {
  tab = resume(1406, two_weeks)
  tab.press_in("Dr. Bicuspid", "enter")
  expect tab.texts(css(".schooling small")) == ["Learned", "Learned", "Seen 0 of 1"]
  expect tab.texts(css(".holdings")) == ["School Dinner Mix-Up"]
  expect tab.texts(css(".memories li")) == [
    "Week 2. You took the credit for Bicuspid’s work on the School Dinner Mix-Up.",
    "Week 1. You spat out Fluoride for obeying orders in the Surfer Misunderstanding.",
  ]

  tab.click("Close")
  tab.click("Dr. Plaque")
  expect tab.texts(css(".schooling small")) == ["Seen 1 of 2", "Seen 0 of 2", "Seen 0 of 2"]
  expect tab.count(css(".memories li")) == 1 and tab.count(css(".holdings")) == 0
}

test "the tooth that grew in after a dismissal knows nothing of it" {
  tab = resume(1406, two_weeks)
  tab.click(cast.full_name(1406, Tooth { post: :surface, number: 4 }))
  expect tab.is_visible("Third Deputy Minister for Surface Affairs")
  expect tab.is_visible("Nothing yet, and thinks the world of you.")
}

test "a dossier lists copies of known disasters, and not of buried ones" {
  (tab, reign) = resume_where(
    it => copied(it, :buried).size > 0
      and copied(it, :disaster).size == 1
      and copied(it, :exposed).is_empty()
  )
  tab.click(cast.full_name(reign.seed(), reign.jaw.minister(:food)))
  expect tab.texts(css(".holdings")).last() == crises.title(reign, copied(reign, :disaster)[0])
}

fn copied(reign: Reign, outcome: acts.Outcome) -> List<Act> {
  reign.acts.filter(act => act.outcome == outcome and act.copiers.has(reign.jaw.minister(:food)))
}

test "a veteran's dossier has every order that he holds, whether he handled it or copied it" {
  tab = resume_after(samples.inquiry, 68)
  tab.click("Lord Tartar")
  expect tab.has_text(css(".subject"), "Has 4 medals.")
  expect tab.texts(css(".schooling .adopted b"))
    == ["Demands written orders", "Keeps copies", "Hides bad news"]

  // He also handled the Surfer Misunderstanding, on a spoken order and before he kept copies.
  expect tab.texts(css(".holdings")) == [
    "Oil Spill, Vegetarian Movement, Free Worm Craze, Cage Summit, Great Bleaching",
    "Fish Finger Inquiry, School Dinner Mix-Up, Whirlpool Bypass, Salmon Exodus, Oil Spill, Vegetarian Movement, Free Worm Craze, Cage Summit",
  ]
  expect tab.is_visible("Week 10. You swallowed Denture over the Surfer Misunderstanding.")
}

test "a dossier gives its tooth's place in the row" {
  (number, place) = each((0, "Former "), (1, ""), (2, "First Deputy "), (3, "Second Deputy "))
  tab = resume(1406, two_weeks)
  tab.click(cast.full_name(1406, Tooth { post: :surface, number }))
  expect tab.texts(css(".subject .kicker")) == ["{place}Minister for Surface Affairs"]
}

test "a minister who's shed with no copy leaves the signed order behind" {
  tab = resume(1406, [
    :order(:bold, :surface), :blame(:surface, :spit), :carry_on, :order(:bold, :tides), :take_blame,
    :carry_on, :order(:bold, :food),
  ])
  tab.click("Dr. Bicuspid")
  expect tab.texts(css(".holdings")) == ["School Dinner Mix-Up"]
  tab.click("Close")

  make(tab, :blame(:tides, :gild))
  expect tab.has_text(css(".office"), "No evidence of a disaster has got out.")
  tab.press_in("Dr. Bicuspid", "enter")
  expect tab.is_visible("Former Minister for Tides") and tab.texts(css(".holdings")) == []
}

test "a minister who was spat out doesn't think the world of the king" {
  tab = resume(1406, two_weeks)
  tab.click("Sir Fluoride")
  expect tab.is_visible("Former Minister for Surface Affairs")
  expect not tab.is_visible("Nothing yet, and thinks the world of you.")
  expect tab.is_visible("Nothing, and never saw it coming.")
}

// Enamel is flossed in week 6, copies that week's order, is spat out, and is capped in week 7.
fn flossed_and_capped() -> List<Move> {
  samples.decoded(samples.cover_up).moves[..18] + [
    :floss(:defense),
    :carry_on,
    :order(:timid, :food),
    :blame(:defense, :spit),
    :carry_on,
    :take_blame,
    :cap(Tooth { post: :defense, number: 0 }),
  ]
}

test "a dossier tells of the papers that its tooth has lost, and of the flossings that it saw" {
  tab = resume(4000000001, flossed_and_capped()[..19])
  flossing = "Week 6. You had Enamel flossed, and every copy destroyed."
  tab.click("Dr. Enamel")
  expect tab.has_text(css(".subject"), "Flossed in week 6.") and tab.is_visible(flossing)
  expect tab.texts(css("dialog h3")) == ["Lost these papers to the dentist", "Has witnessed"]
  expect tab.texts(css(".holdings")) == ["School Dinner Mix-Up, Octopus Audit, Loan Shark Affair"]

  tab.click("Close")
  tab.click("Lady Mandible")
  expect tab.is_visible(flossing) and tab.count(css(".holdings")) == 0
  tab.click("Close")
  tab.click("Dame Cuspid")
  expect not tab.is_visible(flossing)
}

test "a capped minister's dossier has every paper as lost" {
  tab = resume(4000000001, flossed_and_capped())
  tab.press_in("Dr. Enamel", "enter")
  expect tab.has_text(css(".subject"), "Flossed in week 6. Capped in week 7.")
  expect tab.texts(css("dialog h3")) == ["Lost these papers to the dentist", "Has witnessed"]
  expect tab.texts(css(".holdings"))
    == ["School Dinner Mix-Up, Octopus Audit, Loan Shark Affair, Whirlpool Bypass"]
}
