import test_tabs { css }
import ./player { open_stored, read_book, resume, resume_where }
import ./samples
import ./words/crises

with test_tabs

test "the accuser's book lies open, and any other can be taken down" {
  (tab, reign) = resume_where(it => it.is_over() and it.majesty > 0)
  expect tab.texts(css(".byline")) == [cast.full_name(reign.seed(), reign.accusers()[0])]
  tab.click("Read the memoirs")
  tab.click("Let Down by My Teeth, by The Former King")

  // Chromium drops the space after the floating capital, so that's read apart from the rest.
  opening = tab.texts(css(".leaf p"))[0]
  expect opening[..1] == "I" and opening[1..].trim().starts_with("reigned for {reign.week} weeks.")
}

test "an accuser's book names the disaster on the last front page, its week and their paper" {
  (stored, author, charge) = each(
    (
      samples.signed_copy,
      "Enamel",
      "the Pufferfish Overrun, in week 20, and I have a copy of the signed order.",
    ),
    (samples.minutes, "Socket", "the Free Worm Craze, in week 5, and I have minutes of it."),
  )
  expect read_book(open_stored(stored), author).contains(charge)
}

test "a disaster that was still buried at the fall comes out in its handler's memoirs" {
  (tab, reign) = resume_where(it => it.is_over() and it.acts.any(act => act.outcome == :buried))
  act = reign.acts.last_where(it => it.outcome == :buried) else panic("nothing is buried")
  tab.click(css(".spine[aria-label$='by {cast.full_name(reign.seed(), act.handler)}']"))
  expect tab.has_text(css(".leaf"), "should have been “{crises.plan_of(reign, act).disaster}.”")
}

test "a handler with two disasters still buried reveals both, and the king owns up to neither" {
  tab = resume(samples.twice_buried.seed, samples.twice_buried.moves)
  book = read_book(tab, "Drill")
  revelations: List<Text> = [
    "the Krill Shortage",
    "“Leaflet Shows King at Banquet.”",
    "the Cuttlefish Spy Ring",
    "“Palace Was Load-Bearing.”",
  ]
  places = revelations.filter_map(words => book.find_bytes(words))
  expect places.size == 4 and places == places.sorted()
  expect read_book(tab, "Former King")
    .contains("I achieved 3 triumphs, while 3 disasters occurred.")
}

test "an author who learned a lesson at first hand says that it happened to them" {
  expect read_book(open_stored(samples.minutes), "Socket").contains(
    "After what happened to Bristle in week 1, I resolved that the King would never hear bad news from me. After what happened to me in week 2, I copied everything, including the menus."
  )
}
