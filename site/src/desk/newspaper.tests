import test_tabs
import ../player { resume_where }

with test_tabs

test "a buried disaster is printed as a triumph" {
  (tab, reign) = resume_where(it => it.matter().outcome == :buried)
  expect tab.is_visible("Triumph")
  expect tab.is_visible(crises.plan_of(reign, reign.matter()).triumph)
}
