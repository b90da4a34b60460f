import test_tabs { BrowserTab, css, wait }
import ../player {
  button, choose, make, offers, open_stored, record, recorded, resume, resume_after, saved,
  standing,
}
import ../rules/jaw { Post }
import ../samples

with test_tabs

test "the dentist is on call after a verdict, and at no other time" {
  (turn, is_on_call) = each((0, false), (1, false), (2, true), (4, false), (5, true))
  tab = resume_after(samples.minutes, turn)
  expect tab.is_visible("See the dentist") == is_on_call and tab.count(css(".scene .dentist")) == 1
}

test "an X-ray finds a buried disaster, which stays buried" {
  tab = resume_after(samples.cover_up, 21)
  expect offers(tab)[0]
    == "X-ray week 4, −3 Majesty: You alone learn the truth about the Octopus Audit. Rules out capping Enamel, which would undo the proof for week 4."
  expect recorded(tab)[3] == "Triumph" and not tab.screen().contains("Auditor Returns With Squid")

  choose(tab, "X-ray week 4")
  if each(false, true) { tab.reload() }
  expect standing(tab)[..3] == ["6", "59", "3"] and recorded(tab)[3] == "Buried"
  expect tab.texts(css(".xray > *")) == ["Week 4 was a disaster", "Auditor Returns With Squid"]
  expect tab.is_visible("In strict confidence") and tab.count(css(".member.lit")) == 0
  expect tab.texts(css(".speech small")) == ["Mr. Openwide, the Royal Dentist"]
  expect tab.texts(css(".threats li")) == [
    "Week 4’s Octopus Audit is a buried disaster, and will float up in week 7. The evidence now out would prove it.",
  ]
  expect tab.texts(css(".desk .primary"))
    == ["On to week 7 Will end your reign. Week 4’s disaster floats up with its proof out."]

  expect offers(tab).last() == "Cap Enamel, −1 gold crown: You’ve had this week’s treatment."
  expect tab.is_disabled(css(".choice", showing: "Cap Enamel"))

  tab.click(css(".desk .primary"))
  expect tab.is_visible("It Was the King") and recorded(tab)[3] == "Cover-up"
}

test "an X-ray clears a real triumph" {
  tab = resume_after(samples.minutes, 5)
  expect standing(tab)[1] == "62" and tab.has_text(css(".threats"), "Week 2’s")
  choose(tab, "X-ray week 2")
  expect standing(tab)[1] == "59" and tab.count(css(".threats li")) == 0
  expect tab.texts(css(".xray p")) == ["Week 2 was a real triumph"]
    and recorded(tab)[1] == "Triumph"
  expect tab.count(css(".choice")) == 0
  expect offers(tab)[0] == "X-ray a triumph, −3 Majesty: You’ve had this week’s treatment."
}

// Returns how often each tooth in the mouth has seen the lesson in hiding bad news, row by row.
fn hiding_lessons(reign: Reign) -> List<Int> {
  Post.all.flat_map(post => reign.jaw.row(post)).map(it => reign.chronicle.sightings(it, :hiding))
}

test "a flossing destroys the copies so far, and teaches one row to hide bad news" {
  tab = resume_after(samples.cover_up, 18)
  before = saved(tab).reign()
  expect standing(tab)[..2] == ["6", "70"]
  expect offers(tab).has(
    "Floss Enamel, −1 Majesty: Destroys their copies from weeks 3 to 5. Tempts 3 witnesses to hide bad news."
  )

  choose(tab, "Floss Enamel")
  if each(false, true) { tab.reload() }
  expect standing(tab)[1] == "69" and tab.is_visible("Enamel is flossed")
  expect tab.is_visible("Before 4 witnesses") and tab.count(css(".member.lit")) == 4
  expect tab.count(css(".converts")) == 0 and tab.count(css(".patter")) == 1
  for seat, lessons in hiding_lessons(saved(tab).reign()) {
    expect lessons == hiding_lessons(before)[seat] + Int(4 <= seat < 8)
  }

  make(tab, :carry_on)
  make(tab, :order(:timid, :food))
  make(tab, :blame(:defense, :spit))
  expect standing(tab)[..2] == ["6", "61"]
  has_minutes = record(tab).map(row => row.evidence.contains("Enamel’s minutes"))
  expect has_minutes[0] and not has_minutes[1..].has(true)
  expect offers(tab).all(it => it.ends_with("You’ve had this week’s treatment."))
  expect tab.count(css(".choice:enabled")) == 0

  tab.click("On to week 7")
  expect tab.is_visible("Auditor Returns With Squid") and tab.is_visible("Who gets the blame?")
}

fn has_seal(tab: BrowserTab, name: Str) -> Bool {
  tab.texts(css(".picker label")).any(it => it.starts_with(name) and it.ends_with("In writing"))
}

test "a signed copy that's been flossed neither protects its keeper nor gets out" {
  tab = resume_after(samples.inquiry, 62)
  expect standing(tab)[..2] == ["17", "33"]
  choose(tab, "Floss Tartar")
  expect standing(tab)[1] == "32"
  make(tab, :carry_on)
  expect tab.has_text(css(".story"), "Week 15 was no triumph.")
  expect not has_seal(tab, "Tartar") and has_seal(tab, "Bridgework")

  tab.click("Tartar, Defense")
  expect tab.count(css(".choice:first-child b")) == 0
  choose(tab, "Spit Tartar out")
  expect tab.is_visible("Tartar is spat out") and standing(tab)[1] == "32"
  expect not record(tab).any(row => row.evidence.contains("Tartar’s"))
}

test "an original order survives a flossing, and still protects its handler" {
  tab = resume_after(samples.inquiry, 62)
  expect offers(tab)
    .any(it => it.starts_with("Floss Snaggle") and it.contains("An original still protects them"))
  choose(tab, "Floss Snaggle")
  make(tab, :carry_on)
  expect has_seal(tab, "Snaggle") and tab.count(css(".choice:first-of-type .fatal")) == 1
  choose(tab, "Blame Snaggle anyway")
  expect tab.is_visible("It Was the King") and tab.texts(css(".holder"))[2] == "Snaggle"
}

test "a flossing's button names those who'll start to hide bad news, and they do" {
  tab = resume_after(samples.minutes, 11)
  expect offers(tab)[2]
    == "Floss Socket, −1 Majesty: Destroys their copies from weeks 3 and 4. Wisdom will start to hide bad news."
  choose(tab, "Floss Socket")
  expect tab.texts(css(".converts small")).map(it => "{it.cut(' ').1 else ""}")
    == ["Wisdom, who will now hide bad news"]
}

test "a cap costs a crown, and takes a former minister's papers out of the evidence" {
  tab = resume_after(samples.cover_up, 21)
  expect tab.count(css(".cap")) == 0
  expect offers(tab).filter(it => it.starts_with("Cap")) == [
    "Cap Enamel, −1 gold crown: Their papers from weeks 3 to 6 stop being evidence, for good. Nobody learns anything. Undoes the proof for week 4.",
  ]

  choose(tab, "Cap Enamel")
  if each(false, true) { tab.reload() }
  expect standing(tab)[..3] == ["6", "62", "2"] and tab.is_visible("Enamel is capped")
  expect tab.count(css(".scene .cap")) == 1
    and tab.count(css(".fallen[aria-label='Dr. Enamel'] .cap")) == 1
  expect tab.count(css(".member.lit")) == 0

  tab.click("On to week 7")
  wait(500ms)
  row = record(tab)[2]
  expect (row.outcome, row.evidence) == ("Cover-up", "the King’s own boast")
  expect tab.texts(css(".stakes")).last() == "−27 Majesty"
  make(tab, :take_blame)
  expect standing(tab)[..2] == ["7", "35"]
  expect offers(tab).last() == "Cap a former minister, −1 gold crown: Nobody has papers at large."
}

test "a king who's too poor is told why, and no treatment takes his last Majesty" {
  tab = resume_after(samples.inquiry, 60)
  make(tab, :order(:bold, :food))
  choose(tab, "Spit Lockjaw out")
  expect standing(tab)[1..3] == ["4", "0"]
  listed = offers(tab)
  expect listed.has("Cap Plaque, −1 gold crown: You have no gold crowns left.")
  expect tab.texts(css(".choice:enabled strong")) == [
    "X-ray week 15", "X-ray week 16", "Floss Bridgework", "Floss Tartar", "Floss Snaggle",
    "Floss Bracewell",
  ]

  choose(tab, "X-ray week 15")
  expect standing(tab)[1] == "1" and not tab.is_visible("The Memoirs")
}

test "a king with 4 Majesty can floss, and so get rid of a minister who had it in writing" {
  tab = resume_after(samples.inquiry, 60)
  make(tab, :order(:bold, :food))
  choose(tab, "Spit Lockjaw out")
  expect standing(tab)[1] == "4"
  choose(tab, "Floss Tartar")
  expect standing(tab)[1] == "3"

  make(tab, :carry_on)
  make(tab, :blame(:defense, :spit))
  expect tab.is_visible("Tartar is spat out") and standing(tab)[1] == "3"
  expect not tab.is_visible("The Memoirs")
}

test "a king with 1 Majesty can't floss anyone, and is told why" {
  tab = resume_after(samples.inquiry, 61)
  make(tab, :give_credit(:defense))
  make(tab, :carry_on)
  make(tab, :blame(:food, :spit))
  expect standing(tab)[..2] == ["18", "1"]
  expect offers(tab).filter(it => it.starts_with("Floss"))
    == ["Bridgework", "Tartar", "Snaggle", "Bracewell"].map(
      it => "Floss {it}, −1 Majesty: You need more than 1 Majesty."
    )
  expect tab.count(css(".choice:enabled")) == 0
}

test "the dentist, his buttons and what follows from them fit a phone" {
  set_time_limit(120s)
  (stored, turn, title) = each(
    (samples.cover_up, 21, "X-ray week 4"),
    (samples.cover_up, 21, "Cap Enamel"),
    (samples.inquiry, 62, "Floss Bracewell"),
  )
  tab = resume_after(stored, turn)
  tab.resize(360, 740)
  tab.click("See the dentist")
  expect not tab.overflows_horizontally(css("html, .office, .desk, .desk button"))

  choose(tab, title)
  wait(2s)
  expect not tab.overflows_horizontally(css("html, .office, .desk, .desk button"))
  dentist = tab.bounding_box(css(".scene .dentist"))
  expect dentist.x >= 0.0 and dentist.x + dentist.width <= 360.0
}

// Week 6 is doubtful and due next week, and Chatter has left with a copy of its signed order.
const chatter_at_large = `{"seed":2089967836,"moves":[{"order":["timid","tides"]},{"blame":["defense","spit"]},"carry_on",{"order":["timid","surface"]},{"blame":["food","spit"]},"carry_on",{"order":["bold","tides"]},{"blame":["treasury","swallow"]},{"cheap_floss":"defense"},"carry_on",{"order":["sharkish","treasury"]},{"blame":["treasury","gild"]},"carry_on",{"order":["timid","food"]},{"blame":["food","spit"]},"carry_on",{"order":["sharkish","surface"]},"take_credit","carry_on",{"order":["timid","treasury"]},{"give_credit":"defense"},{"cheap_floss":"surface"},"carry_on",{"order":["bold","tides"]},{"blame":["defense","spit"]}]}`

test "a treatment says that it rules out the cap that would save the king, and can still be had" {
  tab = open_stored(chatter_at_large)
  expect standing(tab)[..3] == ["8", "52", "2"]
  line = "Rules out capping Chatter, which would undo the proof for week 6."
  listed = offers(tab)
  for title in ["X-ray week 6", "Floss Gingiva"] {
    expect listed.any(it => it.starts_with(title) and it.ends_with(". {line}"))
  }

  expect listed.any(it => it.starts_with("Cap Chatter") and not it.contains("Rules out"))
  expect tab.texts(css(".surgery .fatal"))
    == listed.filter(it => it.ends_with(line)).map(_ => "{line}")

  if each(false, true) {
    choose(tab, "X-ray week 6")
    expect standing(tab)[1] == "49"
  } else {
    choose(tab, "Cap Chatter")
    make(tab, :carry_on)
    expect standing(tab)[..2] == ["9", "52"] and not tab.is_visible("The Memoirs")
  }
}

test "treatments rule out a cap before the week's crisis too, and name only next week's proof" {
  tab = resume_after(samples.old_floss, 58)
  expect standing(tab)[..3] == ["13", "18", "1"]
  expect tab.texts(css(".desk .primary")) == ["On to this week’s crisis"]
  others = offers(tab).filter(it => it.starts_with("X-ray week 12") or it.starts_with("Floss"))
  expect others.size == 4
  for offer in others {
    expect offer.ends_with(". Rules out capping Molar, which would undo the proof for week 11.")
  }
}

test "when either of two caps would undo the proof, both are named, and neither has the line" {
  tab = resume(5393, [
    :order(:timid, :food), :blame(:tides, :swallow), :carry_on, :order(:sharkish, :defense),
    :give_credit(:tides), :carry_on, :order(:sharkish, :tides), :take_credit, :xray(3), :carry_on,
    :order(:sharkish, :defense), :give_credit(:defense), :xray(2), :confess(2),
    :blame(:tides, :spit), :confess(3), :blame(:defense, :gild), :carry_on, :order(:bold, :defense),
    :blame(:food, :gild), :floss(:tides), :carry_on, :order(:bold, :tides), :take_credit,
  ])
  line = ". Rules out capping Palate or Fillingham, which would undo the proof for week 4."
  listed = offers(tab)
  expect listed.filter(it => it.ends_with(line)).map(it => "{it.cut(',').0}")
    == ["X-ray week 4", "X-ray week 6", "Floss Plaque"]
  expect listed.filter(it => not it.contains("Rules out")).map(it => "{it.cut(',').0}")
    == ["Cap Fillingham", "Cap Palate"]
}

test "no treatment rules out a cap when there's none to have" {
  tab = resume_after(samples.minutes, 73)
  expect not offers(tab).any(it => it.contains("Rules out"))
  expect tab.count(css(".surgery .choice:enabled")) > 0
}

// Overbite has left with papers about weeks 4 and 5, which the king knows were real triumphs.
const overbite_at_large = `{"seed":3774703581,"moves":[{"order":["timid","food"]},{"blame":["tides","swallow"]},"carry_on",{"order":["bold","treasury"]},"take_credit","carry_on",{"order":["sharkish","tides"]},"take_credit","carry_on",{"order":["timid","treasury"]},"take_credit","carry_on",{"order":["timid","food"]},{"give_credit":"food"},{"cheap_floss":"treasury"},"carry_on",{"blame":["tides","gild"]}]}`

const harmless = "None of them could ever be evidence."

test "a cap says when the papers could never be evidence, and can still be had" {
  tab = open_stored(overbite_at_large)
  expect offers(tab).filter(it => it.starts_with("Cap Overbite")) == [
    "Cap Overbite, −1 gold crown: Their papers from weeks 4 and 5 stop being evidence, for good. Nobody learns anything. {harmless}",
  ]
  expect tab.count(css(".surgery .choice b")) == 0 and standing(tab)[2] == "2"

  choose(tab, "Cap Overbite")
  expect tab.is_visible("Overbite is capped") and standing(tab)[2] == "1"
}

test "so does a flossing, but not of papers about a real triumph that's still doubtful" {
  listed = offers(resume_after(samples.signed_copy, 42))
  (title, is_harmless) =
    each(("Floss Twinge", true), ("Floss Fang", false), ("Floss Fillingham", false))
  expect listed.filter(it => it.starts_with(title)).map(it => it.contains(harmless))
    == [is_harmless]
}

// Gingiva's only copy is of a real triumph, and Tonsil has left with the proof for week 3.
const tonsil_at_large = `{"seed":631,"moves":[{"order":["timid","food"]},{"blame":["treasury","swallow"]},"carry_on",{"order":["bold","treasury"]},"take_credit",{"xray":2},"carry_on",{"order":["bold","food"]},"take_credit","carry_on",{"order":["timid","surface"]},"take_credit","carry_on",{"blame":["treasury","spit"]}]}`

test "a remark comes before a warning, and only the warning is marked as fatal" {
  tab = open_stored(tonsil_at_large)
  expect standing(tab)[..2] == ["5", "68"]
  warning = "Rules out capping Tonsil, which would undo the proof for week 3."
  expect offers(tab).has(
    "Floss Gingiva, −1 Majesty: Destroys their copies from week 4. Tempts 3 witnesses to hide bad news. {harmless} {warning}"
  )
  expect tab.texts(css("{button(tab, :floss(:food))} .fatal")) == [warning]
}

// The king has 3 Majesty and a doubtful triumph, and nobody has any papers.
const nothing_to_treat = `{"seed":2481,"moves":[{"order":["timid","tides"]},{"blame":["tides","gild"]},"carry_on",{"order":["timid","treasury"]},{"give_credit":"food"},"carry_on",{"order":["bold","surface"]},"take_blame","carry_on",{"order":["timid","treasury"]},{"blame":["surface","spit"]},"carry_on",{"order":["timid","surface"]},{"blame":["food","swallow"]},"carry_on",{"order":["sharkish","surface"]},"take_blame","carry_on",{"order":["timid","defense"]},{"give_credit":"surface"}]}`

test "each treatment that can't be had gives its own reason" {
  tab = open_stored(nothing_to_treat)
  expect standing(tab)[..3] == ["7", "3", "2"]
  expect offers(tab) == [
    "X-ray week 7, −3 Majesty: You need more than 3 Majesty.",
    "Floss a minister, −1 Majesty: No minister has any copies.",
    "Cap a former minister, −1 gold crown: Nobody has papers at large.",
  ]
  expect tab.count(css(".choice:enabled")) == 0
  expect tab.has_text(css(".office"), "No evidence of a reported disaster has got out.")
}

test "a cap with two obstacles gives the lack of a crown" {
  tab = resume_after(samples.minutes, 73)
  choose(tab, "X-ray week 18")
  listed = offers(tab)
  treated = listed.filter(it => it.ends_with(": You’ve had this week’s treatment."))
  expect treated.map(it => "{it.cut(' ').0}").join(" ")
    == "X-ray X-ray Floss Floss Floss Floss Floss"
  expect listed.has("Cap Twinge, −1 gold crown: You have no gold crowns left.")
}
