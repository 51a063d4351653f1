import test_tabs { BrowserTab, css, open_tab, role }
import ../visits {
  bags_drawn, bags_proposed, cells, count_first_acacia, go_to, half_sown, large, lock_first_acacia,
  needs_in, open_with, row_of, set_row, small, switch_acacia, tallies, two_species,
}

with test_tabs

fn fill_in_neem(tab: BrowserTab) {
  go_to(tab, "Species")
  tab.click("Add a species")
  tab.type("Common name", " Neem ")
  tab.type("Seedlings wanted", "90")
  tab.type("Youngest to plant (weeks)", "10")
  tab.type("Oldest to plant (weeks)", "25")
  tab.type("Bags that sprout (%)", "50")
  tab.type("Sprouts that survive (%)", "90")
  tab.type("Litres a week for one bag", "0.75")
  tab.type("Bag size", "Large, 25 to a m²")
}

test "a new species is listed as it was entered, and gets a batch" {
  tab = open_with(two_species())
  fill_in_neem(tab)
  tab.type(css("#substitutes"), "mor")
  tab.click(role(:option, "Moringa"))
  tab.click("Save and replan")
  expect cells(tab, 3)
    == ["Neem", "90", "10–25 weeks", "50%", "90%", "0.75 L a bag", "Large", "Moringa", ""]
  go_to(tab, "Plan")
  expect tab.is_visible("Open Neem of Mar 8") and bags_drawn(tab)[1] == "200"
}

test "a species that makes no sense is refused, with the reason" {
  tab = open_with(two_species())
  fill_in_neem(tab)
  mistakes = [
    ("Oldest to plant (weeks)", "9", "The oldest age can't be less than the youngest."),
    ("Common name", " ACACIA", "There's already a species called Acacia."),
    ("Common name", "  ", "Give the species a name."),
  ]

  for (field, text, message) in mistakes {
    tab.type(field, text)
    tab.click("Save and replan")
    expect tab.is_visible(message)
  }

  tab.click("Cancel")
  expect tab.count(css("tbody tr")) == 2
  tab.click("Add a species")
  expect tab.value("Seedlings wanted") == ""
}

test "a new species has one bag to a row, and can have up to 1,000" {
  tab = open_with(two_species())
  fill_in_neem(tab)
  tab.click("Save and replan")
  expect row_of(tab, "Neem") == "1"
  set_row(tab, "Neem", "1,000")
  expect row_of(tab, "Neem") == "1000" and row_of(tab, "Acacia") == "1"
}

test "a row that isn't from 1 to 1,000 whole bags is refused, with the reason" {
  tab = open_with(two_species())
  saved = tab.stored(:unsent, "nursery")
  go_to(tab, "Species")
  tab.click("Edit Acacia")
  tab.type("Bags to a row", each("0", "1,001", "1001", "2.5", "-30", "thirty", ""))
  tab.click("Save and replan")
  expect tab.texts(css("dialog .alert"))
    == ["A row has to be a whole number of bags, from 1 to 1,000."]
  expect tab.stored(:unsent, "nursery") == saved
}

test "a new sprouting rate changes estimates, and never a count" {
  tab = open_with(two_species())
  lock_first_acacia(tab)
  count_first_acacia(tab, "800")
  go_to(tab, "Species")
  tab.click("Edit Acacia")
  tab.type("Bags that sprout (%)", "40")
  tab.click("Save and replan")
  go_to(tab, "Plan")
  expect bags_drawn(tab) == ["1,000", "2,000", "200", "200"] and tallies(tab)[0] == "700"
}

test "removing a species asks first if it has locked batches, and the last leaves an empty page" {
  tab = open_with(two_species())
  lock_first_acacia(tab)
  go_to(tab, "Species")
  tab.click("Edit Moringa")
  tab.click("Remove species")
  expect cells(tab, 1)[7] == "None"
  tab.click("Edit Acacia")
  tab.click("Remove species")
  expect tab.is_visible("That also removes its 1 locked batch.")
  tab.click("Keep it")
  tab.click("Remove species")
  tab.click("Remove")
  expect tab.is_visible("There are no species yet.")
  go_to(tab, "Plan")
  expect tab.is_visible("There's nothing to plan yet")
}

test "saving a species' form untouched changes nothing" {
  tab = open_with(two_species())
  go_to(tab, "Species")
  for name in ["Acacia", "Moringa"] {
    tab.click("Edit {name}")
    tab.click("Save and replan")
    expect tab.is_visible("Saved {name}. The sowings stay as they were.")
      and tab.is_disabled("Undo")
  }
}

test "a form that was left open doesn't put back a rate that another tab has changed" {
  (tab, other) = (open_with(two_species()), open_tab("/"))
  for it in [tab, other] {
    go_to(it, "Species")
    it.click("Edit Acacia")
  }

  other.type("Sprouts that survive (%)", "40")
  other.click("Save and replan")
  tab.click("Save and replan")
  expect cells(tab, 1)[4] == "40%"
}

test "sown bags don't shrink when their species is switched to small ones" {
  tab = open_with(half_sown())
  switch_acacia(tab, small, "1")
  if each(false, true) { tab.reload() }
  expect needs_in(tab, "Mar 1") == ["1,000 L", "40 m²"]
  expect bags_proposed(tab) == [] and tallies(tab) == ["600", "600", "600"]
}

test "a batch keeps its litres if its species' size and litres change in one save" {
  tab = open_with(half_sown(litres: 1000, bed_area: 100))
  switch_acacia(tab, small, "0.5")
  expect needs_in(tab, "Mar 1") == ["1,000 L", "40 m²"] and bags_proposed(tab) == []
}

test "a batch follows its species' litres if the size stays the same" {
  tab = open_with(half_sown(litres: 1000, bed_area: 100))
  switch_acacia(tab, large, "0.5")
  expect bags_proposed(tab) == ["1,000 bags"] and tallies(tab) == ["1,200", "1,200", "1,200"]

  // That's 500 L for each of the two batches.
  expect needs_in(tab, "Jun 7") == ["1,000 L", "80 m²"]
}
