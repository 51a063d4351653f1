import test_tabs { css, open_tab }
import ./visits { bags_drawn, count_first_acacia, go_to, lock_first_acacia, open_with, two_species }

with test_tabs

test "Undo takes back a count and its replanning, and Redo restores them" {
  tab = open_with(two_species())
  expect tab.is_disabled("Undo")
  lock_first_acacia(tab)
  count_first_acacia(tab, "400")
  tab.press("ctrl+z")
  expect bags_drawn(tab) == ["1,000", "1,000", "200", "200"]
    and tab.count(css(".batch.locked")) == 1
  tab.click("Redo")
  expect bags_drawn(tab) == ["1,000", "500", "1,000", "200", "200"]
}

test "Undo can't erase what another tab has done" {
  tab = open_with(two_species())
  lock_first_acacia(tab)
  expect tab.is_enabled("Undo")
  count_first_acacia(open_tab("/"), "400")
  expect tab.is_disabled("Undo") and bags_drawn(tab).size == 5
}

test "every section fits a phone" {
  set_time_limit(120s)
  tab = open_tab("/")
  tab.resize(360, 740)
  for section in Section.all {
    go_to(tab, section.label)
    expect not tab.overflows_horizontally(css("html"))
  }
}

test "whatever has a tooltip takes the focus, or follows a button that has one" {
  tab = open_tab("/")
  for section in Section.all {
    go_to(tab, section.label)
    expect tab.count(css("[data-tip]:not(button):not([tabindex])"))
      == tab.count(css("button[data-tip] + div[data-tip]"))
  }
}

test "random use never breaks the page" {
  set_time_limit(120s)
  tab = open_with(two_species(litres: 1000))
  go_to(tab, Section.all[each(0..4)].label)
  tab.run_random_steps(60)
}
