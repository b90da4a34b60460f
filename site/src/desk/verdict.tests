import test_tabs { css, open_tab }
import ../player { aim, choose, make, resume, resume_after, resume_where, standing }
import ../rules/jaw { Post }
import ../samples

with test_tabs

test "each way of settling a disaster says what it costs and who learns from it" {
  tab = resume(1406, [:order(:bold, :surface)])
  expect tab.texts(css(".stakes")) == ["−3 Majesty", "−3 Majesty", "±0 Majesty", "−21 Majesty"]
  expect tab.texts(css(".choice small")) == [
    "Rootwell and Bicuspid will start to demand written orders.",
    "Nobody learns anything.",
    "Rootwell and Bicuspid will start to hide bad news.",
    "Nobody is shed, and nobody learns anything.",
  ]

  tab.click("Bicuspid, Tides")
  expect tab.texts(css(".stakes"))[0] == "−9 Majesty"
  expect tab.is_visible("Tempts 3 witnesses to keep copies.")
}

test "a retirement spends a crown, and gives the post to the deputy" {
  tab = open_tab("/")
  expect standing(tab) == ["1", "60", "3", "Empty"]
  choose(tab, "Blame the dolphins")
  choose(tab, "Retire Fluoride with a gold crown")
  expect standing(tab) == ["1", "57", "2", "Empty"]
  expect tab.texts(css(".holder")) == ["Tartar", "Munchley", "Bicuspid", "Bristle", "Plaque"]
  expect tab.attribute(css(".fallen"), "aria-label") == "Sir Fluoride"
}

test "a medal is worth half the credit, and is drawn on its wearer" {
  tab = resume(1406, [:order(:bold, :surface), :blame(:surface, :swallow), :carry_on])
  choose(tab, "Reduce class sizes")
  expect tab.texts(css(".stakes")) == ["+10 Majesty", "+20 Majesty"]
  tab.click("Tartar, Treasury")
  choose(tab, "Pin a medal on Tartar")
  expect standing(tab) == ["2", "70", "3", "Full, 5 wk"]
  expect tab.count(css(".member[aria-label='Lord Tartar'] .medal")) == 1
  expect tab.count(css(".member .medal")) == 1
}

test "a king who's still digesting can't swallow" {
  (tab, _) = resume_where(
    it => it.allows(:take_blame) and it.weeks_until_hungry() == 2 and not it.matter().is_written
  )
  expect tab.is_disabled(css(".choice", showing: "digesting the last one for 2 more weeks"))
}

test "a minister with a written order is marked, and survives being blamed" {
  (tab, reign) = resume_where(it => it.allows(:take_blame) and it.holds_order(:food))
  name = cast.surname(reign.seed(), reign.jaw.minister(:food))
  expect tab.count(css(".seal")) == Post.all.count(post => reign.holds_order(post))
  tab.click("{name}, Food")
  choose(tab, "Blame {name} anyway")
  expect tab.texts(css(".holder"))[3] == name
}

test "a hasty second click doesn't make the next decision" {
  tab = open_tab("/")
  tab.click(css(".choice:first-child"))
  tab.click(css(".choice:first-child"))
  expect tab.is_visible("Who gets the blame?") and standing(tab)[1] == "60"
}

test "a dismissal warns of the copied disasters that it lets out, and doesn't count triumphs" {
  (tab, reign) = resume_where(it => {
    copied = it.acts.filter(act => act.copiers.has(it.jaw.minister(:food)))
    copied.map(act => act.outcome) == [:triumph, :disaster]
      and not it.holds_order(:food)
      and forecast(it, :blame(:food, :spit)) is some(expected)
      and expected.warning is none
  })

  tab.click("{cast.surname(reign.seed(), reign.jaw.minister(:food))}, Food")
  expect tab.texts(css(".choice:first-child .leak")) == ["Leaves with evidence of 1 disaster."]
}

test "a dismissal's warning doesn't count a buried disaster either" {
  (tab, reign) = resume_where(it => {
    copied = it.acts.filter(act => act.copiers.has(it.jaw.minister(:food)))
    copied.any(act => act.outcome == :buried)
      and copied.count(act => act.is_known_disaster()) == 1
      and not it.holds_order(:food)
      and forecast(it, :blame(:food, :spit)) is some(expected)
      and expected.warning is none
  })

  tab.click("{cast.surname(reign.seed(), reign.jaw.minister(:food))}, Food")
  expect tab.texts(css(".choice:first-child .leak")) == ["Leaves with evidence of 1 disaster."]
}

test "taking the credit for a buried disaster carries no warning" {
  (tab, _) = resume_where(it => it.stage == :credit and it.matter().outcome == :buried)
  expect tab.count(css(".choice")) == 2 and tab.count(css(".leak, .fatal")) == 0
}

test "witnesses who have learned a lesson already aren't counted as tempted" {
  (tab, _) = resume_where(it => {
    expected = forecast(it, :take_credit) else return false
    learned = expected.event.witnesses.count(tooth => it.chronicle.has_adopted(tooth, :copies))
    expected.converts.is_empty() and learned == 3
  })

  expect tab.texts(css(".choice:last-child small")) == ["Tempts 1 witness to keep copies."]
}

test "when every choice on the screen is fatal, the minister who could save the king is named" {
  tab = resume_after(samples.inquiry, 63)
  tab.click("Snaggle, Tides")
  expect standing(tab)[..2] == ["18", "33"]
  expect tab.count(css(".choice")) == 2 and tab.count(css(".fatal")) == 2
  expect tab.texts(css(".way-out"))
    == ["Every choice here ends your reign, but blaming Lockjaw could save it."]

  tab.click("Lockjaw, Food")
  expect tab.texts(css(".way-out")) == []
}

test "no way out is offered to a king whom nothing can save" {
  tab = resume_after(samples.inquiry, 68)
  aim(tab, :blame(each(Post.all), :spit))
  expect standing(tab)[..2] == ["19", "14"] and tab.texts(css(".way-out")) == []
}

test "the way out names each minister whose own buttons have a choice that isn't fatal" {
  set_time_limit(120s)
  size = each(1, 2, 3)
  (tab, reign) = resume_where(it => Post.all.any(post => ways_out(it, post).size == size))

  var safe = List<Text>(), lines = List<List<Text>>()
  for post in Post.all {
    aim(tab, :blame(post, :spit))
    if tab.count(css(".choice:enabled")) > tab.count(css(".fatal")) {
      safe.push(cast.surname(reign.seed(), reign.jaw.minister(post)))
      expect tab.texts(css(".way-out")) == []
    } else {
      lines.push(tab.texts(css(".way-out")))
    }
  }

  names = match safe {
    [only] => only
    [first, second] => "{first} or {second}"
    else => "{safe[0]}, {safe[1]} or {safe[2]}"
  }

  expect safe.size == size
  for line in lines {
    expect line == ["Every choice here ends your reign, but blaming {names} could save it."]
  }
}

test "the seals keep clear of the ministers' faces, and of each other" {
  tab = resume_after(samples.inquiry, 63)
  tab.resize(each(360, 1280), 800)
  seals = tab.bounding_boxes(css(".seal"))
  faces = tab.bounding_boxes(css(".picker .eyes"))
  expect seals.size == 4 and faces.size == 5
  for seal in seals {
    expect not faces.any(face => face.overlaps(seal))
    expect seals.count(other => other.overlaps(seal)) == 1
  }
}

test "a verdict that takes the last Majesty blames the papers, if the last front page will" {
  tab = resume_after(samples.signed_copy, 62)
  expect standing(tab)[..2] == ["19", "25"]
  tab.click(css(".picker label", showing: "Twinge"))
  expect tab.texts(css(".choice:first-child > *")) == [
    "Spit Twinge out",
    "−25 Majesty",
    "Ends your reign. Their copies would prove a disaster was yours. Completes the proof for week 18, if it floats up.",
  ]
  expect tab.texts(css(".choice:last-child .fatal"))
    == ["Ends your reign. You couldn’t stop an inquiry."]

  choose(tab, "Spit Twinge out")
  expect tab.has_text(css(".story"), "he ordered in week 14")
  expect tab.has_text(css(".story"), "The proof is in Fillingham’s minutes and Twinge’s minutes.")
}

test "it blames the inquiry, if that proves an older disaster than the papers do" {
  tab = resume_after(samples.old_floss, 56)
  choose(tab, "Confess to week 11")
  tab.click(css(".picker label", showing: "Molar"))
  choose(tab, "Spit Molar out")
  make(tab, :carry_on)
  expect standing(tab)[..2] == ["13", "31"]
  tab.click(css(".picker label", showing: "Enamel"))
  expect tab.texts(css(".choice:first-child .fatal"))
    == ["Ends your reign. You couldn’t stop an inquiry."]

  choose(tab, "Spit Enamel out")
  expect tab.has_text(css(".story"), "he ordered in week 10")
  expect tab.has_text(css(".story"), "an inquiry pried his jaws open")
}
