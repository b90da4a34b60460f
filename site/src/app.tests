import test_tabs { css, open_tab }

with test_tabs

test "the mouth opens on five ministers, with three deputies behind each" {
  tab = open_tab("/")
  expect tab.texts(css(".nameplate .post")) == ["Treasury", "Defense", "Tides", "Food", "Surface"]
  expect tab.count(css(".member")) == 20
}
