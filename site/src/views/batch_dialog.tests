import test_tabs { BrowserTab, css, open_tab, role, wait }
import ../rules/samples { march, save_ahead }
import ../visits {
  bags_drawn, bags_proposed, come_back, count_first_acacia, half_sown, large, lock_first_acacia,
  medium, needs_in, open_with, small, switch_acacia, tallies, two_species,
}

with test_tabs

test "a locked batch stays, with the rest of the plan, through a reload" {
  set_time_limit(120s)
  tab = open_with(two_species())
  tab.click("Open Acacia of Mar 1")
  expect tab.is_visible("1,000 bags → 800 expected to sprout (80%) → 600 expected to survive (75%)")
  expect tab.texts(css(".forecast dd")) == ["600 ready", "600 ready", "too old"]
  tab.double_click("Lock batch")
  tab.reload()
  expect tab.count(css(".batch.locked")) == 1
  expect bags_drawn(tab) == ["1,000", "1,000", "200", "200"]
  expect tab.is_visible("700 seedlings wanted · 1,000 bags locked · 1,400 bags still to sow")
}

test "a poor count replaces the estimate, and is made up where there's still time" {
  set_time_limit(120s)
  tab = open_with(two_species())
  lock_first_acacia(tab)
  wait(24h * 21)
  count_first_acacia(tab, "400")
  expect tallies(tab) == ["400", "700", "700"]
  count_first_acacia(tab, "0")
  expect tallies(tab) == ["100", "700", "700"]
  count_first_acacia(tab, "")
  expect tallies(tab) == ["700", "700", "700"]
}

test "empty bags are watered until the week after they're cleared" {
  set_time_limit(120s)
  tab = open_with(two_species())
  lock_first_acacia(tab)
  wait(24h * 7)
  tab.click("Open Acacia of Mar 1")
  tab.type("Bags that sprouted", "800")
  tab.click("I've cleared away the empty bags")
  tab.click("Save and replan")
  expect tab.count(role(:img, "Week of Mar 8: 500 L of 5,000 L")) == 1
  expect tab.count(role(:img, "Week of Mar 15: 400 L of 5,000 L")) == 1

  // Opening the count again doesn't put the bags back.
  wait(24h * 7)
  count_first_acacia(tab, "800")
  expect tab.count(role(:img, "Week of Mar 15: 400 L of 5,000 L")) == 1
}

test "sowing fewer than proposed brings a batch for the rest" {
  tab = open_with(two_species())
  tab.click("Open Acacia of Mar 1")
  tab.type("Bags sown", "700")
  tab.click("Lock batch")
  expect bags_drawn(tab) == ["700", "300", "1,000", "200", "200"]
  expect tab.is_visible("Locked Acacia of Mar 1. That leaves 700 bags fewer to sow.")
}

test "a mistake in the form locks nothing" {
  tab = open_with(two_species())
  mistakes = [
    ("Bags sown", "12.5"),
    ("Bags sown", "0"),
    ("Bags sown", ""),
    ("Bags that sprouted", "-1"),
    ("Bags that sprouted", "many"),
    ("Bags that sprouted", "1001"),
    ("Sown in the week of", "0027-03-01"),
  ]

  for (field, text) in mistakes {
    tab.click("Open Acacia of Mar 1")
    tab.type(field, text)
    tab.click("Lock batch")
    tab.click("Cancel")
    expect tab.count(css(".batch.locked")) == 0
  }
}

test "too high a count is explained, and an unlocked batch is proposed again" {
  tab = open_with(two_species())
  lock_first_acacia(tab)
  count_first_acacia(tab, "1001")
  expect tab.is_visible("No more can have sprouted than the 1,000 bags sown.")
  tab.click("Unlock: it wasn't sown")
  expect tab.count(css(".batch.locked")) == 0 and tab.count(css(".batch")) == 4
}

test "a count doesn't bring back a batch that another tab has unlocked" {
  tab = open_with(two_species())
  lock_first_acacia(tab)
  tab.click("Open Acacia of Mar 1")
  other = open_tab("/")
  other.click("Open Acacia of Mar 1")
  other.click("Unlock: it wasn't sown")
  tab.click("Save and replan")
  expect tab.is_visible("That has changed since you opened it, so nothing was saved.")
  expect tab.count(css(".batch.locked")) == 0
}

test "a proposal that's locked in two tabs counts once, whatever date each gives it" {
  tab = open_with(two_species())
  tab.click("Open Acacia of Mar 1")
  tab.type("Sown in the week of", each("2027-03-01", "2027-02-26"))
  lock_first_acacia(open_tab("/"))
  tab.click("Lock batch")
  expect tab.count(css(".batch.locked")) == 1
}

test "a batch that was sown in another week than proposed ages from the week that she enters" {
  tab = open_with(two_species())
  tab.click("Open Acacia of Mar 1")
  tab.type("Sown in the week of", "2027-02-21")
  tab.click("Lock batch")
  tab.click("Open Acacia of Feb 15")
  expect tab.texts(css(".forecast dd")) == ["600 ready", "too old", "too old"]
}

test "correcting a batch's bags keeps its count" {
  tab = open_with(two_species())
  lock_first_acacia(tab)
  count_first_acacia(tab, "900")
  tab.click("Open Acacia of Mar 1")
  tab.type("Bags sown", "950")
  tab.click("Save and replan")
  expect bags_drawn(tab)[0] == "950" and tab.texts(css(".batch .note"))[0] == "675 ready"
}

test "a form that was left open doesn't erase a count from another tab" {
  tab = open_with(two_species())
  lock_first_acacia(tab)
  tab.click("Open Acacia of Mar 1")
  count_first_acacia(open_tab("/"), "400")
  tab.type("Bags sown", "990")
  tab.click(each("Save and replan", "Unlock: it wasn't sown"))
  expect tab.texts(css(".batch .note"))[0] == "300 ready"
}

// The form refuses a date to come, so such a batch is one that was already saved.
fn with_cleared_batch(day: Str) -> BrowserTab {
  var nursery = two_species(bed_area: 0)
  week = weeks.containing(Date.parse(day) else panic("that's a date"))
  if week > march {
    count = batch.Count { sprouted: 100, cleared_in: week }
    save_ahead(edit nursery, Sowing { species_id: 1, week, bags: 1000, count })
    return open_with(nursery)
  }

  tab = open_with(nursery)
  tab.click("Record another sowing")
  tab.type(css("dialog select"), "Acacia")
  tab.type("Sown in the week of", day)
  tab.type("Bags sown", "1000")
  tab.type("Bags that sprouted", "100")
  tab.click("I've cleared away the empty bags")
  tab.click("Lock batch")
  tab
}

// She has recorded a batch with its empty bags cleared, and corrects its date to February 8.
fn recorded_in_error(mistyped: Str) -> BrowserTab {
  tab = with_cleared_batch(mistyped)
  tab.click(css(".batch.locked button"))
  tab.type("Sown in the week of", "2027-02-08")
  tab.click("Save and replan")
  tab
}

test "cleared bags stay cleared when a mistyped year is corrected" {
  expect recorded_in_error("2028-02-08").count(role(:img, "Week of Mar 8: 50 L of 5,000 L")) == 1
}

test "whatever date a batch first had, its empty bags go in the week that she says so" {
  tab = recorded_in_error(
    each("2026-02-08", "2027-02-08", "2027-03-07", "2027-03-08", "2027-12-08")
  )
  for reading in ["Week of Mar 1: 500 L of 5,000 L", "Week of Mar 8: 50 L of 5,000 L"] {
    expect tab.count(role(:img, reading)) == 1
  }
}

const litres_field = "Litres a week for one bag"

test "a batch's form shows the size that it was sown in, and takes a correction" {
  tab = open_with(half_sown())
  switch_acacia(tab, small, "1")
  tab.click("Open Acacia of Mar 1")
  expect tab.value("Bag size") == "large"
  tab.type("Bag size", small)
  expect not tab.is_visible(litres_field)
  tab.click("Save and replan")
  expect bags_proposed(tab) == ["1,000 bags"] and tallies(tab) == ["1,200", "1,200", "1,200"]
}

test "a batch in bags of its own has litres of its own, which a count leaves alone" {
  tab = open_with(half_sown())
  switch_acacia(tab, small, "0.5")
  tab.click("Open Acacia of Mar 1")
  expect tab.is_visible(litres_field) and tab.value(litres_field) == "1.00"
  tab.type(litres_field, "1.25")
  tab.click("Save and replan")
  count_first_acacia(tab, "800")
  expect needs_in(tab, "Mar 1") == ["1,250 L", "40 m²"]
  switch_acacia(tab, large, "0.75")
  expect needs_in(tab, "Mar 1") == ["750 L", "40 m²"]
}

test "a sowing is recorded in its species' bags, unless she gives another size" {
  tab = open_with(half_sown())
  tab.click("Record another sowing")
  tab.type(css("dialog select"), "Acacia")
  tab.type("Bags sown", "100")
  is_medium = each(false, true)
  if is_medium { tab.type("Bag size", medium) }
  tab.click("Lock batch")
  expect needs_in(tab, "Mar 1") == ["1,100 L", if is_medium { "42 m²" } else { "44 m²" }]
}

test "a form that was left open doesn't take a size that another tab gave the species" {
  tab = open_with(half_sown(bed_area: 0))
  (opener, saver, room) = each(
    ("Open Acacia of Mar 1", "Save and replan", "40 m²"),
    ("Record another sowing", "Lock batch", "80 m²"),
  )
  tab.click(opener)
  if saver == "Lock batch" { tab.type(css("dialog select"), "Acacia") }
  tab.type("Bags sown", "1000")
  switch_acacia(open_tab("/"), small, "1")
  tab.click(saver)
  expect needs_in(tab, "Mar 1")[1] == room
}

test "a form that was left open is refused if the batch's size has changed, and not its species'" {
  tab = open_with(half_sown(bed_area: 0))
  tab.click("Open Acacia of Mar 1")
  tab.type("Bags that sprouted", "400")
  (other, is_resized) = (open_tab("/"), each(true, false))
  switch_acacia(other, small, "0.5")
  if is_resized {
    other.click("Open Acacia of Mar 1")
    other.type("Bag size", small)
    other.click("Save and replan")
  }

  tab.click("Save and replan")
  expect needs_in(tab, "Mar 1")
    == if is_resized { ["500 L", "10 m²"] } else { ["1,000 L", "40 m²"] }
  expect tallies(tab)[0] == if is_resized { "600" } else { "300" }
}

const not_yet = "That week hasn't come yet. Give the date on which it was really sown."

test "a sowing is refused for next Monday, and locked for this Sunday" {
  tab = open_with(half_sown())
  saved = tab.stored(:unsent, "nursery")
  tab.click("Record another sowing")
  tab.type(css("dialog select"), "Acacia")
  tab.type("Sown in the week of", "2027-03-08")
  tab.type("Bags sown", "100")
  tab.click("Lock batch")
  expect tab.stored(:unsent, "nursery") == saved and tab.is_visible(not_yet)
  expect tab.value("Sown in the week of") == "2027-03-08" and tab.value("Bags sown") == "100"
  tab.type("Sown in the week of", "2027-03-07")
  tab.click("Lock batch")
  expect tab.texts(css(".batch.locked small")) == ["1,000 bags", "100 bags"]
}

test "a batch's date can't be corrected to next Monday" {
  tab = open_with(half_sown())
  saved = tab.stored(:unsent, "nursery")
  tab.click("Open Acacia of Mar 1")
  tab.type("Sown in the week of", "2027-03-08")
  tab.click("Save and replan")
  expect tab.stored(:unsent, "nursery") == saved and tab.is_visible(not_yet)
}

test "a later proposal has its forecast, and is only locked with the date that it was sown on" {
  tab = open_with(two_species())
  tab.click("Open Acacia of Apr 12")
  expect tab.texts(css(".forecast dd")) == ["too young", "too young", "600 ready"]
  tab.click("Lock batch")
  expect tab.is_visible(not_yet) and tab.count(css(".batch.locked")) == 0
  tab.type("Sown in the week of", "2027-02-26")
  tab.click("Lock batch")
  expect tab.is_visible("Open Acacia of Feb 22") and tab.count(css(".batch.locked")) == 1
}

test "a batch that was saved ahead stays until she changes it" {
  var nursery = two_species()
  save_ahead(edit nursery, Sowing { species_id: 1, week: march + 6, bags: 1100 })
  tab = open_with(nursery)
  lock_first_acacia(tab)
  tab.click("Open Acacia of Apr 12")
  tab.type("Bags sown", "900")
  tab.click("Save and replan")
  expect tab.is_visible(not_yet)
  expect tab.texts(css(".batch.locked small")) == ["1,000 bags", "1,100 bags"]
  tab.click("Unlock: it wasn't sown")
  expect tab.texts(css(".batch.locked small")) == ["1,000 bags"]
}

const box = "I've cleared away the empty bags"

// She counted 800 on March 22 and cleared the rest, and it's now March 29.
fn cleared_last_week() -> BrowserTab {
  tab = come_back(open_with(half_sown()), 3)
  tab.click("Open Acacia of Mar 1")
  tab.type("Bags that sprouted", "800")
  tab.click(box)
  tab.click("Save and replan")
  come_back(tab, 1)
}

test "a lower recount frees no room until the week after she clears again" {
  tab = cleared_last_week()
  expect bags_proposed(tab) == ["200 bags"] and tab.is_visible("Open Acacia of Mar 29")
  count_first_acacia(tab, "500")
  expect bags_proposed(tab) == ["200 bags"] and tallies(tab) == ["375", "375", "495"]

  // From March 29, 200 L and 8 m² of these are for the proposal.
  for week in ["Mar 22", "Mar 29", "Apr 5"] { expect needs_in(tab, week) == ["1,000 L", "40 m²"] }

  tab.click("Open Acacia of Mar 1")
  expect not tab.is_checked(box)
  tab.click(box)
  tab.click("Save and replan")
  expect bags_proposed(tab) == ["200 bags"]
  expect ["Mar 29", "Apr 5"].map(week => needs_in(tab, week)[0]) == ["1,000 L", "700 L"]
}

test "typing a lower count unticks the box, and passing through one doesn't" {
  tab = cleared_last_week()
  tab.click("Open Acacia of Mar 1")
  for (sprouted, is_ticked) in [("800", true), ("799", false), ("400", false), ("900", true)] {
    tab.type("Bags that sprouted", sprouted)
    expect tab.is_checked(box) == is_ticked
    if not is_ticked { tab.click(box) }
  }
}

test "unticking the box takes back the last clearing, and no earlier one" {
  tab = cleared_last_week()
  tab.click("Open Acacia of Mar 1")
  tab.type("Bags that sprouted", "500")
  for label in [box, "Save and replan", "Open Acacia of Mar 1", box, "Save and replan"] {
    tab.click(label)
  }

  expect bags_proposed(tab) == ["200 bags"] and needs_in(tab, "Apr 5") == ["1,000 L", "40 m²"]
}

const mondays = ["Mar 1", "Mar 8", "Mar 15", "Mar 22"]

// `in_beds` has the bags that stand in each week. Only clearing takes any away, and a higher count
// shows that some were there all along.
test "whether a count falls, stays or rises, the chart has each bag that she hasn't cleared" {
  set_time_limit(120s)
  var tab = open_with(half_sown(bed_area: 0))
  var in_beds = [1000; 4], saved = 1000, is_ticked = false
  for now, (sprouted, clears) in [
    (800, true), (each(0, 800, 900), each(false, true)), (600, false),
  ] {
    tab.click("Open Acacia of Mar 1")
    tab.type("Bags that sprouted", "{sprouted}")
    (is_ticked, saved) = (is_ticked and sprouted >= saved, sprouted)
    expect tab.is_checked(box) == is_ticked
    if clears and not is_ticked {
      tab.click(box)
      is_ticked = true
      in_beds[now + 1..].fill(sprouted)
    }

    tab.click("Save and replan")
    for week, edit bags in in_beds {
      bags = max(bags, sprouted)
      expect needs_in(tab, mondays[week])[1] == "{bags / 25} m²"
    }

    tab = come_back(tab, 1)
  }
}
