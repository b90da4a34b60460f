import test_tabs { css }
import ../player { choose, make, open_stored, resume, resume_after, resume_where, standing }
import ../rules/jaw { Post }
import ../rules/playing
import ../rules/save { Save }
import ../samples

with test_tabs

test "the nervous witnesses of a scapegoating take up the quill, and nobody else does" {
  tab = resume(1406, [:order(:bold, :surface)])
  choose(tab, "Spit Fluoride out")
  expect tab.texts(css(".converts small")) == [
    "Sir Rootwell, who will now demand written orders",
    "Dr. Bicuspid, who will now demand written orders",
  ]
  expect tab.count(css(".member .gear")) == 2
  expect tab.attribute(css("[aria-label='Dr. Bicuspid'] .gear"), "data-gear") == "written_orders"
  expect tab.is_visible("Before 7 witnesses") and tab.count(css(".member.lit")) == 7

  tab.click("On to week 2")
  expect tab.is_focused(css("h2", text: "The School Dinner Mix-Up"))
  tab.click("Bicuspid, Tides")
  expect tab.has_text(css(".desk .remark"), "Bicuspid will make you sign")
  expect tab.attribute(css(".member.lit"), "aria-label") == "Dr. Bicuspid"
}

test "a cover-up is settled first, and the week still has its own crisis" {
  (tab, reign) = resume_where(
    it => it.allows(:take_blame) and it.matter().outcome == :exposed and it.majesty > it.scandal()
  )
  expect tab.is_visible("Cover-up")
  choose(tab, "Say that mistakes were made")
  tab.click("On to this week’s crisis")
  expect standing(tab)[0] == "{reign.week}" and tab.is_visible("Who will handle it?")
}

test "when more than three learn at once, the rest are named in a line" {
  (tab, reign) = resume_where(it => it.allows(:carry_on) and it.chronicle.converts().size == 4)
  last = cast.surname(reign.seed(), reign.chronicle.converts()[3])
  expect tab.count(css(".converts .speech")) == 3
  expect tab.texts(css(".converts .remark")) == ["So will {last}."]
}

// Nougat buries a disaster in week 2, and is retired before it comes to light.
const orphaned_cover_up = Save {
  seed: 21,
  moves: [
    :order(:timid, :treasury), :blame(:food, :swallow), :carry_on, :order(:bold, :defense),
    :give_credit(:food), :carry_on, :order(:sharkish, :surface), :blame(:defense, :gild), :carry_on,
    :order(:sharkish, :treasury), :give_credit(:defense), :carry_on,
  ],
}

test "a handler who has gone doesn't come back to be spared" {
  tab = resume(orphaned_cover_up.seed, orphaned_cover_up.moves)
  choose(tab, "Say that mistakes were made")
  expect tab.has_text(css(".account"), "You blamed nobody for Nougat’s handling")
  expect tab.texts(css(".speech small")) == []
}

test "whatever the verdict, only those who were in the mouth for it speak about it" {
  set_time_limit(120s)

  // These are a spoken disaster, a written one, a triumph and a cover-up.
  save = each(
    Save { moves: [:order(:bold, :surface)] },
    Save {
      moves: [:order(:bold, :surface), :blame(:surface, :spit), :carry_on, :order(:bold, :tides)],
    },
    Save { moves: [:order(:bold, :surface), :take_blame, :carry_on, :order(:timid, :tides)] },
    orphaned_cover_up,
  )
  before = save.reign()
  moves = save.moves + [each(playing.allowed_moves(before))]
  speakers = resume(save.seed, moves).texts(css(".speech small")).map(line => "{line.cut(',').0}")

  present = Post.all.flat_map(post => before.jaw.row(post)).map(it => cast.full_name(save.seed, it))
  expect speakers.all(speaker => present.has(speaker))

  event = Save { ..save, moves }.reign().chronicle.events.last() else panic("nothing has been done")
  subject = cast.full_name(save.seed, event.minister)
  expect speakers.has(subject) == present.has(subject)
}

test "a king who lets out a doubtful triumph's proof is warned twice, and falls as he always did" {
  tab = resume_after(samples.cover_up, 20)
  tab.click("Enamel, Defense")
  expect tab.texts(css(".choice:first-child .ominous"))
    == ["Completes the proof for week 4, if it floats up."]
  expect tab.count(css(".choice:first-child .fatal")) == 0

  choose(tab, "Spit Enamel out")
  expect standing(tab)[..2] == ["6", "62"]
  expect tab.texts(css(".desk .primary")) == [
    "On to week 7 May end your reign. If week 4 was no triumph, it floats up with its proof out.",
  ]

  make(tab, :carry_on)
  expect tab.has_text(css(".story"), "The proof is in the King’s own boast and Enamel’s minutes.")
}

test "carrying on warns only of a proof that's due in the week that it leads to" {
  // The proofs for weeks 13 and 14 get out in week 15, before its crisis.
  tab = resume_after(samples.inquiry, 48)
  tab.click("Bracewell, Surface")
  expect tab.texts(css(".choice:first-child .ominous"))
    == ["Completes the proof for weeks 13 and 14, if they float up."]

  choose(tab, "Spit Bracewell out")
  expect tab.texts(css(".desk .primary")) == ["On to this week’s crisis"]
}

test "carrying on warns of a dead end that the king has found, where confessing gets him through" {
  tab = resume_after(samples.minutes, 73)
  expect standing(tab)[..2] == ["20", "32"]
  expect tab.texts(css(".desk .primary")) == ["On to week 21"] and tab.count(css(".warned")) == 0

  choose(tab, "X-ray week 18")
  expect standing(tab)[1] == "29"
  expect tab.texts(css(".desk .primary.warned"))
    == ["On to week 21 Week 18’s disaster floats up. No verdict could then save you."]
  expect tab.count(css(".choice .fatal")) == 0

  choose(tab, "Confess to week 18")
  tab.click("Incisor, Tides")
  choose(tab, "Spit Incisor out")
  expect standing(tab)[1] == "7" and not tab.is_visible("The Memoirs")
}

test "carrying on doesn't warn if one verdict would save the king" {
  tab = resume_after(samples.minutes, 73)
  make(tab, :carry_on)
  tab.click("Incisor, Tides")
  choose(tab, "Spit Incisor out")
  expect standing(tab)[..2] == ["21", "3"] and not tab.is_visible("The Memoirs")
}

test "carrying on warns of a doubtful triumph's dead end, though the triumph is real" {
  tab = resume_after(samples.signed_copy, 80)
  expect standing(tab)[..2] == ["23", "28"]
  expect tab.texts(css(".desk .primary.warned")) == [
    "On to week 24 If week 21 was no triumph, it floats up, and no verdict could then save you.",
  ]

  make(tab, :carry_on)
  expect standing(tab)[0] == "24" and tab.is_visible("Who will handle it?")
}

test "it says the same of one that does float up" {
  tab = resume_after(samples.inquiry, 67)
  expect tab.texts(css(".desk .primary.warned")) == [
    "On to week 19 If week 16 was no triumph, it floats up, and no verdict could then save you.",
  ]

  make(tab, :carry_on)
  expect tab.has_text(css(".story"), "Week 16 was no triumph.")
  expect tab.is_visible("Who gets the blame?")
}

// Week 11 is doubtful and due next week, and Retainer has left with papers that would prove it.
const retainer_at_large = `{"seed":2590,"moves":[{"order":["sharkish","treasury"]},{"blame":["treasury","swallow"]},"carry_on",{"order":["bold","treasury"]},{"blame":["treasury","spit"]},"carry_on",{"order":["sharkish","food"]},"take_credit","carry_on",{"order":["timid","food"]},{"blame":["food","spit"]},"carry_on",{"order":["bold","tides"]},"take_credit",{"xray":5},"carry_on",{"order":["timid","tides"]},"take_credit","carry_on",{"order":["sharkish","food"]},{"blame":["treasury","swallow"]},"carry_on",{"blame":["treasury","gild"]},{"cheap_floss":"tides"},"carry_on",{"order":["timid","food"]},"take_credit","carry_on",{"blame":["treasury","spit"]},{"cheap_floss":"tides"},"carry_on",{"order":["bold","food"]},"take_credit","carry_on",{"order":["bold","treasury"]},{"blame":["treasury","spit"]},"carry_on",{"order":["bold","defense"]},"take_credit",{"xray":9},{"confess":9},{"blame":["treasury","gild"]},"carry_on",{"order":["sharkish","treasury"]},{"blame":["treasury","spit"]},"carry_on",{"order":["sharkish","treasury"]},{"blame":["treasury","swallow"]}]}`

test "a cap that undoes a proof can leave a dead end, which carrying on then warns of" {
  tab = open_stored(retainer_at_large)
  expect standing(tab)[..3] == ["13", "16", "1"]
  expect tab.texts(css(".desk .primary.warned")) == [
    "On to week 14 May end your reign. If week 11 was no triumph, it floats up with its proof out.",
  ]

  choose(tab, "Cap Retainer")
  expect tab.texts(css(".desk .primary.warned")) == [
    "On to week 14 If week 11 was no triumph, it floats up, and no verdict could then save you.",
  ]
}
