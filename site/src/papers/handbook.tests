import test_tabs { css, open_tab, role }

with test_tabs

test "the handbook gives the dentist's prices" {
  tab = open_tab("/")
  tab.click("How to reign")
  expect tab.texts(css(".treatments b")) == [
    "X-ray a doubtful triumph, 3 Majesty.",
    "Floss a minister, 1 Majesty.",
    "Cap a former minister, one of your gold crowns.",
  ]
  expect tab.has_text(css("dialog"), "without the extra 6 for a cover-up")
}

test "reading the handbook keeps the minister who was picked" {
  tab = open_tab("/")
  tab.click("Bristle, Food")
  tab.click(role(:button, "How to reign"))
  expect tab.is_visible("They are watching")
  tab.press("escape")
  expect not tab.is_visible("They are watching") and tab.is_checked("Bristle, Food")
}
