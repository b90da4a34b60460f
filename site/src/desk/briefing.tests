import test_tabs { css, open_tab }
import ../player { choose, resume }
import ../rules/fortune

with test_tabs

fn first_risks() -> List<Int> { Approach.all.map(it => fortune.gamble(1406, 1, it).risk) }

test "a briefing gives each order's stakes and odds" {
  tab = open_tab("/")
  expect tab.is_visible("The Surfer Misunderstanding") and tab.is_checked("Fluoride, Surface")
  expect tab.texts(css(".stakes"))
    == ["+4 or −15 Majesty", "+10 or −21 Majesty", "+20 or −27 Majesty"]
  expect tab.texts(css(".choice small")) == first_risks().map(n => "Goes wrong {n} times in 10")
  expect tab.count(css(".odds .bad")) == first_risks().sum()
}

test "another department can have the job, at worse odds" {
  tab = open_tab("/")
  tab.click("Tartar, Treasury")
  expect tab.texts(css(".choice small")) == first_risks().map(n => "Goes wrong {n + 2} times in 10")
  choose(tab, "Return the leg with a card")
  expect tab.is_visible("Wrong Leg") and tab.has_text(css(".story"), "Lord Tartar handled")
}

test "a reload doesn't undo a disaster" {
  tab = open_tab("/")
  choose(tab, "Blame the dolphins")
  tab.reload()
  expect tab.is_visible("Dolphins Have Better Lawyers")
}

test "a briefing names those who will copy the order" {
  tab = resume(1406, [
    :order(:bold, :surface), :take_blame, :carry_on, :order(:timid, :tides), :take_credit,
    :carry_on,
  ])
  expect tab.texts(css(".desk .remark"))
    == ["Tartar will act on your word alone. Copies go to Bicuspid."]
}
