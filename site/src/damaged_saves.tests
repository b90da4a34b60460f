// What the page shows and says when a save isn't as it was written.
import json
import test_tabs { BrowserTab, css, open_tab }
import ./old_saves { decoded }
import ./player { choose, make, open_stored, standing }
import ./rules/playing
import ./rules/reign { Move, Reign }
import ./rules/save { Save }

with test_tabs

const unreadable =
  "The saved reign and the record couldn’t be read. You’re back at the start of the first reign."

fn back_in(week: Int) -> Text {
  "The rest of the save couldn’t be loaded. You’re back in week {week}."
}

fn notices(tab: BrowserTab) -> List<Text> { tab.texts(css(".save-notice p")) }

fn stored(tab: BrowserTab) -> Text { tab.stored(:local, "reign") else panic("nothing is saved") }

// The move that's missing is the retirement of the Minister for Tides, in week 5.
fn missing_a_move() -> Text {
  var save = decoded(old_saves.inquiry)
  save.moves.remove(13)
  json.encode(save)
}

fn cut_short() -> Text { old_saves.signed_copy[..200] }

test "a save opens just before its first refused move, says so, and goes on from there" {
  tab = open_stored(missing_a_move())
  expect standing(tab)[..2] == ["5", "94"] and tab.is_visible("Who gets the blame?")
  expect notices(tab) == [back_in(5)]

  make(tab, :blame(:tides, :gild))
  expect notices(tab) == []
  tab.reload()
  expect standing(tab)[..2] == ["5", "81"] and notices(tab) == []
  expect decoded(stored(tab))
    == Save { seed: 1453, moves: decoded(old_saves.inquiry).moves[..14], longest: 17 }
}

test "a save that's cut short starts the first reign, and says so until the first move" {
  tab = open_stored(cut_short())
  expect standing(tab)[0] == "1" and tab.is_visible("The Surfer Misunderstanding")
  expect notices(tab) == [unreadable]

  choose(tab, "Blame the dolphins")
  expect notices(tab) == []
  tab.reload()
  expect tab.is_visible("Dolphins Have Better Lawyers") and notices(tab) == []
}

test "a sound save gets no notice" {
  tab = open_stored(
    each(old_saves.minutes, old_saves.signed_copy, old_saves.inquiry, old_saves.cover_up)
  )
  expect tab.is_visible("The Memoirs") and notices(tab) == []
}

test "a browser with no save gets no notice" { expect notices(open_tab("/")) == [] }

type Damage = dropped | doubled | swapped | replaced(Move)

fn damaged(take moves: List<Move>, index: Int, damage: Damage) -> List<Move> {
  match damage {
    :dropped => _ = moves.remove(index)
    :doubled => moves.insert(index, moves[index])
    :swapped => moves.swap(index, (index + 1) % moves.size)
    :replaced(move) => moves[index] = move
  }

  moves
}

test "whatever befalls a move, the page is as far as the moves go, and says if any are left" (
  seed: u32,
  place: u8,
  damage: Damage,
) {
  set_time_limit(120s)
  whole = playing.careful_moves(seed)
  moves = damaged(whole, Int(place) % whole.size, damage)

  var reign = Reign(seed), played = List<Move>()
  for move in moves {
    if not reign.play(move) { break }
    played.push(move)
  }

  tab = open_stored(json.encode(Save { seed, moves, longest: 17 }))
  expect notices(tab) == if played == moves { [] } else { [back_in(reign.week)] }

  // Apart from the notice, it's the page of a player who stopped there.
  shown = tab.texts(css(".standing, .office, .scene, .library"))
  tab.store(:local, "reign", json.encode(Save { seed, moves: played, longest: 17 }))
  expect tab.texts(css(".standing, .office, .scene, .library")) == shown and notices(tab) == []
}

test "wherever a save is cut short, the page says that it couldn't be read" (place: u16) {
  set_time_limit(120s)
  whole = old_saves.minutes.trim()
  tab = open_stored(whole[..Int(place) % whole.size])
  expect notices(tab) == [unreadable] and standing(tab) == ["1", "60", "3", "Empty"]
}
