import test_tabs { css }
import ../player { open_stored, rows }
import ../rules/playing
import ../samples

test "the record calls a buried disaster a triumph until it's found or the king falls" (seed: u32) {
  set_time_limit(120s)
  var reign = Reign(seed)
  for move in playing.careful_moves(seed, sees_dentist: each(false, true)) {
    expect reign.play(move)
    told = reign.as_told()
    for act in reign.acts {
      expect entry(told, told.act(act.week)).outcome == match act.outcome {
        :triumph => "Triumph"
        :disaster => "Disaster"
        :exposed => "Cover-up"
        :confessed => "Confessed"
        :found => "Buried"
        :buried => if reign.is_over() { "Buried" } else { "Triumph" }
      }
    }
  }
}

// Returns what has got out about an act, from who left with its papers and who took its credit.
fn at_large(reign: Reign, act: Act) -> List<Text> {
  papers = if act.is_written { "copy of the signed order" } else { "minutes" }
  reign.chronicle.events.filter_map(event => match event.deed {
    :robbed if event.act_week == act.week and act.outcome != :confessed => "the King’s own boast"
    :scapegoated | :framed | :gilded if act.copiers.has(event.minister) =>
      "{cast.surname(reign.seed(), event.minister)}’s {papers}"
    else => none
  })
}

test "a row lists all of its evidence unless it says that it was a triumph" (seed: u32) {
  set_time_limit(120s)
  var reign = Reign(seed)
  for move in playing.careful_moves(seed, sees_dentist: true) {
    expect reign.play(move)
    told = reign.as_told()
    for act in reign.acts {
      row = entry(told, told.act(act.week))
      expect row.evidence
        == if row.outcome == "Triumph" { "" } else { at_large(reign, act).join(", ") }
    }
  }
}

// Returns the weeks from the latest down to the earliest, as the record writes them.
fn weeks_down(latest: Int, earliest: Int) -> List<Text> {
  List.filled_by(latest - earliest + 1, row => "{latest - row}")
}

test "a long record has pages, and can be turned to start with the oldest" with test_tabs {
  tab = open_stored(samples.signed_copy)
  tab.click("Cabinet record")
  expect tab.has_text(css("dialog"), "1–25 of 30")
    and rows(tab).map(row => row.week) == weeks_down(30, 6)
  tab.click("Next page")
  expect rows(tab).map(row => row.week) == weeks_down(5, 1)
  tab.click(css("th button", text: "Week"))
  first = rows(tab)[0]
  expect (first.week, first.crisis) == ("1", "Cuttlefish Spy Ring")
}
