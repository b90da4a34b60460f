import test_tabs { css, open_tab }
import ../player {
  Row, choose, open_stored, record, recorded, resume, resume_after, resume_where, rows,
}
import ../rules/playing
import ../samples

test "the record lists each order, newest first" with test_tabs {
  tab = resume(1406, [
    :order(:bold, :surface), :blame(:surface, :spit), :carry_on, :order(:timid, :tides),
  ])
  expect record(tab).map(it => (it.crisis, it.week, it.handler, it.order, it.outcome, it.evidence))
    == [
      ("School Dinner Mix-Up", "2", "Bicuspid", "Written", "Triumph", ""),
      ("Surfer Misunderstanding", "1", "Fluoride", "Spoken", "Disaster", ""),
    ]
}

test "an empty record says so" with test_tabs {
  tab = open_tab("/")
  tab.click("Cabinet record")
  expect tab.has_text(css("dialog"), "You haven’t given an order yet.")
}

test "the record doesn't give away a buried disaster" with test_tabs {
  (tab, _) =
    resume_where(it => it.matter().outcome == :buried and it.exhibits(it.matter()).size > 0)
  newest = record(tab)[0]
  expect (newest.outcome, newest.evidence) == ("Triumph", "")
}

fn finding(row: Row) -> List<Text> { [row.week, row.outcome, row.evidence] }

test "the record lists the evidence of a buried disaster once the king has found it"
    with test_tabs {
  tab = resume_after(samples.cover_up, 21)
  expect finding(record(tab)[2]) == ["4", "Triumph", ""]
  choose(tab, "X-ray week 4")
  expect finding(record(tab)[2]) == ["4", "Buried", "the King’s own boast, Enamel’s minutes"]
}

test "it lists that of any buried disaster once he has fallen, though it proves nothing"
    with test_tabs {
  tab = open_stored(samples.signed_copy)
  expect finding(record(tab)[1])
    == ["29", "Buried", "the King’s own boast, Enamel’s copy of the signed order"]
  expect tab.has_text(css(".story"), "he ordered in week 20")
}

test "the record says which disasters are buried once the king has fallen, and not before"
    with test_tabs {
  has_fallen = each(false, true)
  tab = resume(
    samples.twice_buried.seed,
    samples.twice_buried.moves[..if has_fallen { 20 } else { 19 }],
  )
  from_week_3 = recorded(tab)[2..].join(", ")
  expect from_week_3
    == if has_fallen {
      "Triumph, Cover-up, Buried, Buried"
    } else {
      "Triumph, Triumph, Triumph, Triumph"
    }
}

test "late in a reign, the record has every cover-up that has come out" with test_tabs {
  // Weeks 17 and 18 are still buried.
  initials = recorded(resume_after(samples.inquiry, 68)).map(outcome => "{outcome[..1]}")
  expect initials.join("") == "TTDTDTCDCCTCCCCCTT"
}

// Returns the weeks from the latest down to the earliest, as the record writes them.
fn weeks_down(latest: Int, earliest: Int) -> List<Text> {
  List.filled_by(latest - earliest + 1, row => "{latest - row}")
}

test "a long record has pages, and can be turned to start with the oldest" with test_tabs {
  tab = open_stored(samples.signed_copy)
  tab.click("Cabinet record")
  expect tab.has_text(css("dialog"), "1–25 of 30")
    and rows(tab).map(row => row.week) == weeks_down(30, 6)
  tab.click("Next page")
  expect rows(tab).map(row => row.week) == weeks_down(5, 1)
  tab.click(css("th button", text: "Week"))
  first = rows(tab)[0]
  expect (first.week, first.crisis) == ("1", "Cuttlefish Spy Ring")
}

test "the record calls a buried disaster a triumph until it's found or the king falls" (seed: u32) {
  set_time_limit(120s)
  var reign = Reign(seed)
  for move in playing.careful_moves(seed, sees_dentist: each(false, true)) {
    expect reign.play(move)
    told = reign.as_told()
    for act in reign.acts {
      expect entry(told, told.act(act.week)).outcome == match act.outcome {
        :triumph => "Triumph"
        :disaster => "Disaster"
        :exposed => "Cover-up"
        :confessed => "Confessed"
        :found => "Buried"
        :buried => if reign.is_over() { "Buried" } else { "Triumph" }
      }
    }
  }
}

// Returns what has got out about an act, from who left with its papers and who took its credit.
fn at_large(reign: Reign, act: Act) -> List<Text> {
  papers = if act.is_written { "copy of the signed order" } else { "minutes" }
  reign.chronicle.events.filter_map(event => match event.deed {
    :robbed if event.act_week == act.week and act.outcome != :confessed => "the King’s own boast"
    :scapegoated | :framed | :gilded if act.copiers.has(event.minister) =>
      "{cast.surname(reign.seed(), event.minister)}’s {papers}"
    else => none
  })
}

test "a row lists all of its evidence unless it says that it was a triumph" (seed: u32) {
  set_time_limit(120s)
  var reign = Reign(seed)
  for move in playing.careful_moves(seed, sees_dentist: true) {
    expect reign.play(move)
    told = reign.as_told()
    for act in reign.acts {
      row = entry(told, told.act(act.week))
      expect row.evidence
        == if row.outcome == "Triumph" { "" } else { at_large(reign, act).join(", ") }
    }
  }
}
