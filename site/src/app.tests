import test_tabs { css, open_tab }
import ./visits { bags_drawn, count_first_acacia, lock_first_acacia, open_with, two_species }

with test_tabs

test "Undo takes back a count and its replanning, and Redo restores them" {
  tab = open_with(two_species())
  expect tab.is_disabled("Undo")
  lock_first_acacia(tab)
  count_first_acacia(tab, "400")
  tab.press("ctrl+z")
  expect bags_drawn(tab) == ["1,000", "1,000", "200", "200"]
    and tab.count(css(".batch.locked")) == 1
  tab.click("Redo")
  expect bags_drawn(tab) == ["1,000", "500", "1,000", "200", "200"]
}

test "Undo can't erase what another tab has done" {
  tab = open_with(two_species())
  lock_first_acacia(tab)
  expect tab.is_enabled("Undo")
  count_first_acacia(open_tab("/"), "400")
  expect tab.is_disabled("Undo") and bags_drawn(tab).size == 5
}
