// What the page shows and says when a save isn't as it was written.
import json
import test_tabs { BrowserTab, css, open_tab, wait }
import ./player { choose, make, open_stored, resume, saved, standing, stored }
import ./rules/jaw { Tooth }
import ./rules/playing
import ./rules/reign { Move, Reign }
import ./rules/save { Save }
import ./samples { decoded }

with test_tabs

const unreadable =
  "The saved reign and the record couldn’t be read. You’re back at the start of the first reign."

fn back_in(week: Int) -> Text {
  "The rest of the save couldn’t be loaded. You’re back in week {week}."
}

fn notices(tab: BrowserTab) -> List<Text> { tab.texts(css(".save-notice p")) }

// The move that's missing is the retirement of the Minister for Tides, in week 5.
fn missing_a_move() -> Text {
  var save = decoded(samples.inquiry)
  save.moves.remove(13)
  json.encode(save)
}

fn cut_short() -> Text { samples.signed_copy[..200] }

test "a save opens just before its first refused move, says so, and goes on from there" {
  tab = open_stored(missing_a_move())
  expect standing(tab)[..2] == ["5", "94"] and tab.is_visible("Who gets the blame?")
  expect notices(tab) == [back_in(5)]

  make(tab, :blame(:tides, :gild))
  expect notices(tab) == []
  tab.reload()
  expect standing(tab)[..2] == ["5", "81"] and notices(tab) == []
  expect saved(tab) == Save { seed: 1453, moves: decoded(samples.inquiry).moves[..14], longest: 17 }
}

test "a save that's cut short starts the first reign, and says so until the first move" {
  tab = open_stored(cut_short())
  expect standing(tab)[0] == "1" and tab.is_visible("The Surfer Misunderstanding")
  expect notices(tab) == [unreadable]

  choose(tab, "Blame the dolphins")
  expect notices(tab) == []
  tab.reload()
  expect tab.is_visible("Dolphins Have Better Lawyers") and notices(tab) == []
}

test "a damaged save starts a new reign" {
  tab = open_stored("bite marks")
  choose(tab, "Blame the dolphins")
  expect tab.is_visible("Who gets the blame?")
}

test "an unreadable save is put by when the first move replaces it, and not before" {
  tab = open_stored("bite marks")
  expect tab.stored(:local, "reign.unread") is none
  choose(tab, "Blame the dolphins")
  expect tab.stored(:local, "reign.unread") == "bite marks"
}

test "a save with no text, or whose first move is refused, opens on the welcome" {
  (text, notice) =
    each(("", unreadable), (`{"seed":0,"moves":["carry_on"],"longest":0}`, back_in(1)))
  tab = open_stored(text)
  expect tab.has_text(css(".slip"), "You are the king") and notices(tab) == [notice]
}

test "a save that has lost its moves isn't passed off as a reign that has just begun" {
  tab = open_stored(samples.inquiry.replace("moves", "mopes"))
  expect notices(tab) == [unreadable] and tab.is_visible("The Surfer Misunderstanding")
}

test "a save that has lost its seed isn't replayed with the first reign's luck" {
  tab = open_stored(`{"moves":[{"order":["bold","surface"]}],"longest":0}`)
  expect notices(tab) == [unreadable] and tab.is_visible("The Surfer Misunderstanding")
}

test "a sound save gets no notice" {
  tab = open_stored(each(samples.minutes, samples.signed_copy, samples.inquiry, samples.cover_up))
  expect tab.is_visible("The Memoirs") and notices(tab) == []
}

test "a browser with no save gets no notice" { expect notices(open_tab("/")) == [] }

fn each_damaged_save() -> (Text, Text) {
  if each(false, true) { (missing_a_move(), back_in(5)) } else { (cut_short(), unreadable) }
}

test "a notice outlasts everything that isn't a move" {
  (text, notice) = each_damaged_save()
  tab = open_stored(text)
  tab.click(css(".picker label:first-of-type input"))
  tab.click("Cabinet record")
  tab.press("escape")
  wait(10m)
  expect notices(tab) == [notice]
  tab.reload()
  expect notices(tab) == [notice]
}

test "dismissing a notice changes nothing else, and doesn't hide the next one" {
  (text, _) = each_damaged_save()
  tab = open_stored(text)
  before = standing(tab)
  tab.click("Dismiss")
  expect notices(tab) == [] and standing(tab) == before and stored(tab) == text

  tab.store(:local, "reign", json.encode(Save { moves: [:carry_on] }))
  expect notices(tab) == [back_in(1)]
}

test "a new reign takes the notice away, and keeps the record" {
  tab = open_stored(missing_a_move())
  tab.click("Abdicate")
  tab.click("Cling on")
  expect notices(tab) == [back_in(5)]
  tab.click("Abdicate")
  tab.click("Give up the crown")
  expect notices(tab) == [] and standing(tab)[0] == "1" and saved(tab).longest == 17
}

test "a move takes the notice away in every tab" {
  (text, notice) = each_damaged_save()
  (one, other) = (open_stored(text), open_tab("/"))
  expect notices(other) == [notice]
  one.click(css(".choice:first-of-type"))
  expect notices(other) == [] and standing(other) == standing(one)
}

test "a move takes the notice away even when it can't be saved" {
  (text, _) = each_damaged_save()
  tab = open_stored(text)
  tab.set_storage_full(true)
  tab.click(css(".choice:first-of-type"))
  expect notices(tab) == []
}

test "a decision that's dropped because the save has lost a move since brings the notice" {
  tab = resume(1406, [:order(:bold, :surface)])
  is_abdicating = each(false, true)
  if is_abdicating { tab.click("Abdicate") }

  tab.store(:local, "reign", missing_a_move(), is_heard: false)
  if is_abdicating { tab.click("Give up the crown") } else { make(tab, :take_blame) }
  expect notices(tab) == [back_in(5)] and stored(tab) == missing_a_move()
}

test "a reign that's open outlasts a save that can't be read, and isn't said to be lost" {
  tab = resume(1406, [:order(:bold, :surface)])
  tab.store(:local, "reign", cut_short(), is_heard: each(false, true))
  expect tab.is_visible("Who gets the blame?") and notices(tab) == []
  make(tab, :take_blame)
  expect saved(tab).moves == [:order(:bold, :surface), :take_blame] and notices(tab) == []
}

type Damage = dropped | doubled | swapped | replaced(Move)

fn damaged(take moves: List<Move>, index: Int, damage: Damage) -> List<Move> {
  match damage {
    :dropped => _ = moves.remove(index)
    :doubled => moves.insert(index, moves[index])
    :swapped => moves.swap(index, (index + 1) % moves.size)
    :replaced(move) => moves[index] = move
  }

  moves
}

test "whatever befalls a move, the page is as far as the moves go, and says if any are left" (
  seed: u32,
  place: u8,
  damage: Damage,
) {
  set_time_limit(120s)
  whole = playing.careful_moves(seed)
  moves = damaged(whole, Int(place) % whole.size, damage)

  var reign = Reign(seed), played = List<Move>()
  for move in moves {
    if not reign.play(move) { break }
    played.push(move)
  }

  tab = open_stored(json.encode(Save { seed, moves, longest: 17 }))
  expect notices(tab) == if played == moves { [] } else { [back_in(reign.week)] }

  // Apart from the notice, it's the page of a player who stopped there.
  shown = tab.texts(css(".standing, .office, .scene, .library"))
  tab.store(:local, "reign", json.encode(Save { seed, moves: played, longest: 17 }))
  expect tab.texts(css(".standing, .office, .scene, .library")) == shown and notices(tab) == []
}

test "wherever a save is cut short, the page says that it couldn't be read" (place: u16) {
  set_time_limit(120s)
  whole = samples.minutes.trim()
  tab = open_stored(whole[..Int(place) % whole.size])
  expect notices(tab) == [unreadable] and standing(tab) == ["1", "60", "3", "Empty"]
}

// Returns a field as it was written, or else left out, misnamed or null.
fn each_form(field: Str) -> List<Text> {
  (name, _) = field.cut(':')
  forms: List<List<Text>> = [[field], [], [field.replace(name, `"other"`)], ["{name}:null"]]
  each(forms)
}

test "a reign opens just when its text gives both its seed and its moves" {
  (seed, moves) = (`"seed":1453`, `"moves":[{"order":["sharkish","tides"]},"take_credit"]`)
  fields = each_form(seed) + each_form(moves) + [`"longest":17`]
  tab = open_stored("\{{fields.join(",")}}")
  is_whole = fields.has(seed) and fields.has(moves)
  expect standing(tab)[1] == if is_whole { "80" } else { "60" }
  expect notices(tab) == if is_whole { [] } else { [unreadable] }
}

test "a treatment or a confession that names no real week or tooth is refused like any move" {
  number = each(Int.min_value(), -1, 0, 7, Int.max_value())
  stranger = Tooth { post: :defense, number: if number == 0 { 1 } else { number } }
  move = each(Move.xray(number), Move.confess(number), Move.cap(stranger))
  tab = resume(4000000001, decoded(samples.cover_up).moves[..21] + [move])
  expect notices(tab) == [back_in(6)] and standing(tab)[..3] == ["6", "62", "3"]
}

test "an old flossing that the king couldn't afford is still refused" {
  poor = decoded(samples.inquiry).moves[..60] + [:order(:bold, :food), :blame(:food, :spit)]
  tab = resume(1453, poor + [:old_floss(:defense)])
  expect notices(tab) == [back_in(17)] and standing(tab)[1] == "4"
}
