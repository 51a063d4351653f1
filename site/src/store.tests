import test_tabs { css }
import ./visits { count_first_acacia, lock_first_acacia, open_with, two_species }

with test_tabs

test "a count that the device can't keep isn't said to be saved" {
  tab = open_with(two_species())
  lock_first_acacia(tab)
  tab.set_storage_full(true)
  count_first_acacia(tab, "400")
  expect not tab.has_text(css("body"), "Saved Acacia")
}
