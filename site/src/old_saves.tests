// A save is only a seed and its moves, so if a test here fails, a change has rewritten the reigns
// that players have saved.
import json
import test_tabs { css, open_tab }
import ./player { choose, make, open_stored, resume_after, saved, standing, stored }
import ./rules/jaw { Tooth }
import ./rules/reign { Reign }
import ./samples { cover_up, decoded, inquiry, minutes, old_floss, signed_copy }

// Returns the initial of each week's outcome, and the Majesty after each verdict or treatment.
fn course(text: Str) -> List<Text> {
  save = decoded(text)
  var reign = Reign(save.seed), majesties = List<Text>()
  for move in save.moves {
    expect reign.play(move)
    if reign.stage == :aftermath { majesties.push("{reign.majesty}") }
  }

  expect reign.is_over() and reign == save.reign()
  [reign.acts.map(act => "{act.outcome.name[..1]}").join(""), majesties.join(" ")]
}

test "every move of an old save is still allowed, and turns out as it did" {
  expect course(minutes) == [
    "dtetetetetdetetdeett",
    "60 62 67 71 91 85 89 91 63 65 85 85 89 89 57 61 66 76 61 63 47 47 52 54 56 22 32 32",
  ]
  expect course(signed_copy) == [
    "ddddtedtdettteeedttetttttteebb",
    "60 60 55 55 60 80 77 82 53 50 70 80 84 84 100 100 100 100 71 52 20 25 25 45 50 55 75 26 28 32 42 46 66 71 81 81 91 60",
  ]
  expect course(inquiry) == [
    "ttdtdtedeeteeeeebb",
    "80 84 84 94 81 91 100 98 100 100 100 100 88 93 66 76 86 57 62 62 72 23 33 9 14 0",
  ]
  expect course(cover_up) == ["deeetd", "60 70 75 79 62 82 70 62"]
  expect course(old_floss) == [
    "detcteeetecc",
    "60 64 61 71 67 77 74 61 42 62 59 69 69 71 67 71 67 54 50 52 42 38 48 37 34 44 48 45 18 18 15 0",
  ]
}

// Returns the standing, the epitaph, the last Cabinet and the front page.
fn ending(text: Str) -> List<Text> {
  tab = open_stored(text)
  expect tab.is_visible("The Memoirs")
  [".standing dd", ".epitaph dd", ".holder", ".story"].map(it => tab.texts(css(it)).join(", "))
}

test "the page shows the same end for an old save" with test_tabs {
  set_time_limit(120s)
  expect ending(minutes) == [
    "21, 32, 0, Full, 2 wk",
    "21, 11, 21",
    "Chatter, Gingiva, Incisor, Wisdom, Plaque",
    "“Pull back, hard,” he ordered in week 5, during the Free Worm Craze. It was a disaster, and was passed off as a triumph. The proof is in the King’s own boast and Socket’s minutes.",
  ]
  expect ending(signed_copy) == [
    "31, 60, 0, Full, 5 wk",
    "31, 14, 31",
    "Chatter, Buckley, Fang, Fluoride, Overbite",
    "“Parade it through town,” he ordered in week 20, during the Pufferfish Overrun. It was a disaster, and was passed off as a triumph. The proof is in Enamel’s copy of the signed order.",
  ]
  expect ending(inquiry) == [
    "19, 0, 0, Full, 3 wk",
    "19, 9, 19",
    "Bridgework, Tartar, Snaggle, Wisdom, Bracewell",
    "“Treat it as a lunchbox,” he ordered in week 16, during the Cage Summit. It was a disaster, and was passed off as a triumph. With no Majesty left to stop it, an inquiry pried his jaws open and read the record.",
  ]
  expect ending(cover_up) == [
    "7, 62, 3, Empty",
    "7, 4, 17",
    "Gnawton, Mandible, Abscess, Cuspid, Nougat",
    "“Ask for more time,” he ordered in week 4, during the Octopus Audit. It was a disaster, and was passed off as a triumph. The proof is in the King’s own boast and Enamel’s minutes.",
  ]
  expect ending(old_floss) == [
    "13, 0, 0, Full, 6 wk",
    "13, 9, 13",
    "Rootwell, Bridgework, Enamel, Fang, Dentine",
    "“Send a thank-you letter,” he ordered in week 12, during the Oil Spill. It was a disaster, as he himself confessed. With no Majesty left to stop it, an inquiry pried his jaws open and read the record.",
  ]
}

test "a first reign that's played with the buttons is stored just as it was" with test_tabs {
  set_time_limit(120s)
  tab = open_tab("/")
  for move in decoded(minutes).moves { make(tab, move) }

  expect stored(tab) == minutes.trim()
}

test "treatments and confessions are read as they were first stored" {
  text = `{"seed":7,"moves":[{"xray":4},{"floss":"tides"},{"cap":{"post":"food","number":2}},{"confess":4},{"cheap_floss":"food"}],"longest":0}`
  expect decoded(text).moves == [
    :xray(4),
    :old_floss(:tides),
    :cap(Tooth { post: :food, number: 2 }),
    :confess(4),
    :floss(:food),
  ]
  expect json.encode(decoded(text)) == text
}

test "a reign keeps what it paid for old flossings, and pays 1 for the next" with test_tabs {
  // He flossed in week 3, and has just given the credit for week 7.
  tab = resume_after(old_floss, 29)
  expect standing(tab)[..2] == ["7", "71"]
  choose(tab, "Floss Bridgework")
  expect standing(tab)[1] == "70"
  tab.reload()
  expect standing(tab)[1] == "70" and tab.is_visible("Bridgework is flossed")
  expect saved(tab).moves == decoded(old_floss).moves[..29] + [:floss(:defense)]
}
