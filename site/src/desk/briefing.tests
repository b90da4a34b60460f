import test_tabs { css, open_tab }
import ../player { choose, resume, resume_where }
import ../rules/chronicle { Precaution }
import ../rules/fortune

with test_tabs

fn first_risks() -> List<Int> { Approach.all.map(it => fortune.gamble(1406, 1, it).risk) }

test "a briefing gives each order's stakes and odds" {
  tab = open_tab("/")
  expect tab.is_visible("The Surfer Misunderstanding") and tab.is_checked("Fluoride, Surface")
  expect tab.texts(css(".stakes"))
    == ["+4 or −15 Majesty", "+10 or −21 Majesty", "+20 or −27 Majesty"]
  expect tab.texts(css(".choice small")) == first_risks().map(n => "Goes wrong {n} times in 10")
  expect tab.count(css(".odds .bad")) == first_risks().sum()
}

test "a briefing says once what its two figures are for" {
  tab = open_tab("/")
  expect tab.has_text(css(".choice", showing: "Blame the dolphins"), "+10 or −21 Majesty")
  expect tab.texts(css(".footnote")) == [
    "The first Majesty figure is for taking the credit for a triumph, and the second for owning up to a disaster at once.",
  ]

  choose(tab, "Blame the dolphins")
  expect tab.texts(css(".footnote")) == []
}

test "another department can have the job, at worse odds" {
  tab = open_tab("/")
  tab.click("Tartar, Treasury")
  expect tab.texts(css(".choice small")) == first_risks().map(n => "Goes wrong {n + 2} times in 10")
  choose(tab, "Return the leg with a card")
  expect tab.is_visible("Wrong Leg") and tab.has_text(css(".story"), "Lord Tartar handled")
}

test "a reload doesn't undo a disaster" {
  tab = open_tab("/")
  choose(tab, "Blame the dolphins")
  tab.reload()
  expect tab.is_visible("Dolphins Have Better Lawyers")
}

test "a briefing names those who will copy the order" {
  tab = resume(1406, [
    :order(:bold, :surface), :take_blame, :carry_on, :order(:timid, :tides), :take_credit,
    :carry_on,
  ])
  expect tab.texts(css(".desk .remark"))
    == ["Tartar will act on your word alone. Copies go to Bicuspid."]
}

test "a minister who hides bad news gives no odds" {
  (tab, _) = resume_where(
    it => it.stage == :briefing
      and it.chronicle.has_adopted(it.jaw.minister(it.crisis(it.week).post), :hiding)
  )
  expect tab.count(css(".choice", showing: "It cannot fail")) == 3 and tab.count(css(".odds")) == 0
}

// Returns each of the eight sets of precautions in turn.
fn each_set_of_precautions() -> List<Precaution> { Precaution.all.filter(_ => each(false, true)) }

fn precautions_at(reign: Reign, post: Post) -> List<Precaution> {
  reign.chronicle.precautions(reign.jaw.minister(post))
}

fn adviser_post(reign: Reign) -> Post { reign.crisis(reign.week).post }

test "the odds are withheld by an adviser who hides bad news, and by no other" {
  set_time_limit(120s)
  taken = each_set_of_precautions()
  (tab, _) = resume_where(
    it => it.allows(:order(:bold, :food)) and precautions_at(it, adviser_post(it)) == taken
  )
  shown = (tab.count(css(".odds")), tab.count(css(".choice", showing: "It cannot fail")))
  expect shown == if taken.has(:hiding) { (0, 3) } else { (3, 0) }
}

test "the handler's own precautions set the terms, but the adviser still gives the odds" {
  set_time_limit(120s)
  taken = each_set_of_precautions()
  (tab, reign) = resume_where(
    it => it.allows(:order(:bold, :food))
      and precautions_at(it, :food) == taken
      and precautions_at(it, adviser_post(it)).has(:hiding) != taken.has(:hiding)
  )
  tab.click("{cast.surname(reign.seed(), reign.jaw.minister(:food))}, Food")
  remark = tab.texts(css(".desk .remark"))[0]
  expect remark.contains("will make you sign") == taken.has(:written_orders)
  expect remark.contains("will act on your word alone") != taken.has(:written_orders)
  expect remark.contains("You’ll hear that it went well") == taken.has(:hiding)
  expect remark.contains("It’s not their department")
  expect tab.count(css(".odds")) == if taken.has(:hiding) { 3 } else { 0 }
}
