// Opens the page at drawn positions, and compares what it tells the king with what really follows
// when the moves are played.
import sim
import test_tabs { BrowserTab, css }
import ./player { button, make, offers, resume_where, title }
import ./rules/acts { Act }
import ./rules/jaw { Tooth }
import ./rules/playing { played }
import ./rules/reign { Move, Reign }
import ./words/cast

with test_tabs

// Returns each treatment that can be had, with all that its button says.
fn open_offers(tab: BrowserTab, reign: Reign) -> List<(Move, Text)> {
  listed = offers(tab)
  playing.allowed_moves(reign).filter_map(move => {
    start = "{try title(reign, move)}, "
    (move, try listed.first_where(it => it.starts_with(start)))
  })
}

// Returns the weeks that the king has reason to fear, and whose proof is out.
fn proofs_out(reign: Reign) -> List<Int> {
  reign.acts
    .filter(act => act.outcome == :found or reign.is_doubtful(act))
    .filter(act => act.evidence(reign.chronicle.events) >= 2)
    .map(act => act.week)
}

test "no treatment gives up a cap that would undo next week's proof, without saying so" (
  draw: u32,
) {
  set_time_limit(120s)
  (tab, reign) = resume_where(
    it => it.allows(:carry_on) and not it.has_seen_dentist() and not proofs_out(it).is_empty(),
    draw: draw,
  )
  week = reign.week - 2
  saviors: List<Tooth> = reign.jaw.shed.filter(
    tooth => reign.allows(:cap(tooth))
      and proofs_out(reign).has(week)
      and not proofs_out(played(reign, [:cap(tooth)])).has(week)
  )
  names = saviors.map(tooth => cast.surname(reign.seed(), tooth)).join(" or ")

  var warned = 0
  for (move, words) in open_offers(tab, reign) {
    if saviors.is_empty() or saviors.any(tooth => move == :cap(tooth)) {
      expect not words.contains("Rules out")
    } else {
      expect words.ends_with(
        ". Rules out capping {names}, which would undo the proof for week {week}."
      )
      warned += 1
    }
  }

  expect tab.count(css(".surgery .fatal")) == warned
}

// Returns the verdicts that have a button of their own, and would end the reign.
fn fatal_verdicts(reign: Reign) -> List<Move> {
  if reign.stage != :blame { return [] }
  playing.allowed_moves(reign).filter(
    move => not (move is :blame(post, :gild | :swallow) and reign.holds_order(post))
      and played(reign, [move]).is_over()
  )
}

// Says whether papers prove a disaster, and the king has no Majesty left to stop an inquiry either.
fn has_both_endings(reign: Reign) -> Bool {
  reign.majesty == 0 and reign.acts.any(act => act.is_proved_by_papers(reign.chronicle.events))
}

test "a verdict that ends the reign gives the same reason as the last front page" (
  draw: u32,
  has_both: Bool,
) {
  set_time_limit(120s)
  (tab, reign) = resume_where(
    it => fatal_verdicts(it).any(move => has_both_endings(played(it, [move])) == has_both),
    draw: draw,
  )
  move = sim.one_of(
    fatal_verdicts(reign).filter(it => has_both_endings(played(reign, [it])) == has_both)
  )
  warning = tab.texts(css("{button(tab, move)} .fatal"))

  make(tab, move)
  is_inquiry = tab.has_text(css(".story"), "an inquiry pried his jaws open")
  expect tab.has_text(css(".story"), "The proof is in") != is_inquiry
  expect warning
    == if is_inquiry {
      ["Ends your reign. You couldn’t stop an inquiry."]
    } else {
      ["Ends your reign. Their copies would prove a disaster was yours."]
    }
}

// Returns the orders whose papers a treatment would take.
fn papers_taken(reign: Reign, treatment: Move) -> List<Act> {
  treated = played(reign, [treatment])
  reign.acts.filter(act => treated.act(act.week).copiers != act.copiers)
}

test "a treatment says that its papers could never be evidence just when the king can be sure" (
  draw: u32,
) {
  set_time_limit(120s)
  (tab, reign) = resume_where(
    it => playing.allowed_moves(it).any(move => move is :floss(_) | :cap(_)),
    draw: draw,
  )
  doubts = tab.texts(css(".threats li"))
  for (move, words) in open_offers(tab, reign) {
    papers = papers_taken(reign, move)
    is_harmless = not papers.is_empty()
      and papers.all(
        act => act.outcome == :triumph and not doubts.any(it => it.starts_with("Week {act.week}’s"))
      )
    expect words.contains(". None of them could ever be evidence.") == is_harmless
  }
}
