import test_tabs { BrowserTab, css, open_tab }
import ../visits {
  bags_drawn, bags_proposed, cells, come_back, count_first_acacia, go_to, lock_first_acacia,
  needs_in, open_backup, open_with, read_cistern, row_of, small, switch_acacia, tallies,
  two_species,
}

with test_tabs

test "a first visit has the example, until she starts her own" {
  tab = open_tab("/")
  expect tab.count(css(".batch.locked")) == 3
  tab.click("Start my own")
  tab.reload()
  expect tab.is_visible("There's nothing to plan yet") and not tab.is_visible("Start my own")
}

test "her own nursery is only replaced if she agrees, and Undo brings it back" {
  tab = open_with(two_species())
  for (answer, batches) in [("Cancel", 4), ("Replace it", 0)] {
    tab.click("Nursery")
    tab.click("Start an empty nursery")
    tab.click(answer)
    expect tab.count(css(".batch")) == batches
  }

  tab.click("Undo")
  expect tab.count(css(".batch")) == 4
}

test "a backup carries the counts to another device" {
  set_time_limit(120s)
  tab = open_with(two_species())
  lock_first_acacia(tab)
  count_first_acacia(tab, "400")
  tab.click("Nursery")
  tab.click("Download a backup")
  phone = open_tab("/", browser: "phone")
  open_backup(phone, tab.downloads()[0].text())
  expect bags_drawn(phone) == ["1,000", "500", "1,000", "200", "200"]
  expect phone.texts(css(".batch .note"))[0] == "300 ready"
}

test "a file that isn't a backup changes nothing" {
  set_time_limit(120s)
  tab = open_with(two_species())
  open_backup(tab, each("", "\{}", "Acacia,600"))
  expect tab.has_text(css("dialog"), "Nothing has changed.") and tab.count(css(".batch")) == 4
}

test "a damaged save is reported, and isn't written over just by opening the page" {
  tab = open_tab("/")
  tab.store(:unsent, "nursery", "broken")
  tab.reload()
  expect tab.has_text(css(".alert"), "couldn't be read")
  expect tab.stored(:unsent, "nursery") == "broken"
}

// The page made this on March 22, in its first saved layout. It has 1,000 large bags of acacia,
// counted at 800 and cleared that day.
const first_layout: Str = embed "first_layout.json"

test "a nursery or a backup in the first layout has the same figures, and keeps its bags" {
  set_time_limit(120s)
  tab = come_back(open_tab("/"), 4)
  if each(false, true) {
    open_backup(tab, first_layout)
  } else {
    tab.store(:unsent, "nursery", first_layout)
    tab.reload()
  }

  expect bags_proposed(tab) == ["200 bags"] and tallies(tab) == ["600", "600", "720"]
  expect named_as_made_up(tab) == []
  switch_acacia(tab, small, "1")

  // The batch's 32 m² leave room for 800 small bags.
  expect bags_proposed(tab) == ["800 bags"] and needs_in(tab, "Mar 29") == ["1,600 L", "40 m²"]
}

// The page made this of the example on March 1, before it knew of cisterns.
const second_layout: Str = embed "second_layout.json"

test "the example has the figures that it had before cisterns, and so does a backup of it" {
  set_time_limit(120s)
  tab = open_tab("/")
  (drawn, ready) = (bags_drawn(tab), tallies(tab))
  expect ready == ["5,955", "6,079", "5,816"]
  tab.click("Start my own")
  open_backup(tab, second_layout)
  expect tallies(tab) == ready and bags_drawn(tab) == drawn
}

// The page made this of the example on March 1, before it knew of rows.
const third_layout: Str = embed "third_layout.json"

test "the example has one bag to a row and its old figures, and so does an older save of it" {
  set_time_limit(120s)
  tab = open_tab("/")
  match each("example", "save", "backup") {
    "save" => {
      tab.store(:unsent, "nursery", third_layout)
      tab.reload()
    }
    "backup" => {
      tab.click("Start my own")
      open_backup(tab, third_layout)
    }
    else => {}
  }

  expect tallies(tab) == ["5,955", "6,079", "5,816"]
  for name in ["Gum arabic", "Gao", "Desert date", "Jujube", "Baobab", "Moringa"] {
    expect row_of(tab, name) == "1"
  }
}

test "a backup carries the cistern's readings" {
  set_time_limit(120s)
  tab = open_with(two_species())
  read_cistern(tab, size: "2000", loss: "10", level: "500")
  for label in ["Nursery", "Download a backup"] { tab.click(label) }

  phone = open_tab("/", browser: "phone")
  open_backup(phone, tab.downloads()[0].text())
  go_to(phone, "Rains, beds & well")
  expect cells(phone, 1) == ["Mar 1, 2027", "500 L", "2,000 L", "10%"]
}

fn named_as_made_up(tab: BrowserTab) -> List<Text> { tab.texts(css(".made-up b")) }

fn unlock(tab: BrowserTab, batch: Str) {
  tab.click("Open {batch}")
  tab.click("Unlock: it wasn't sown")
}

const example_batches: List<Text> = [
  "Baobab of Nov 16",
  "Desert date of Dec 7",
  "Desert date of Dec 14",
]

test "the example's batches are named as made up, until she has unlocked them all" {
  tab = open_tab("/")
  for label in ["Open Jujube of Mar 1", "Lock batch"] { tab.click(label) }

  tab.reload()
  expect named_as_made_up(tab) == example_batches
  for batch in example_batches { unlock(tab, batch) }

  expect tab.count(css(".made-up")) == 0
  tab.click("Undo")
  expect tab.texts(css(".made-up"))
    == ["Made up for the example: Desert date of Dec 14. The plan counts it until you unlock it."]
}

type Deed = nothing | count | redate | switch_bags | remove_species | sow_her_own | back_up

// Returns the made-up batches that are then left.
fn do_to_baobab(tab: BrowserTab, deed: Deed) -> List<Text> {
  var left = copy example_batches
  match deed {
    :nothing => {}
    :count => {
      tab.click("Open Baobab of Nov 16")
      tab.type("Bags that sprouted", "200")
      tab.click("Save and replan")
    }
    :redate => {
      tab.click("Open Baobab of Nov 16")
      tab.type("Sown in the week of", "2026-11-23")
      tab.click("Save and replan")
      left[0] = "Baobab of Nov 23"
    }
    :switch_bags => {
      go_to(tab, "Species")
      tab.click("Edit Baobab")
      tab.type("Bag size", small)
      tab.click("Save and replan")
    }
    :remove_species => {
      go_to(tab, "Species")
      for label in ["Edit Baobab", "Remove species", "Remove"] { tab.click(label) }
      _ = left.remove(0)
    }
    :sow_her_own => {
      unlock(tab, left.remove(0))
      tab.click("Record another sowing")
      tab.type(css("dialog select"), "Baobab")
      tab.type("Sown in the week of", "2026-11-16")
      tab.type("Bags sown", "740")
      tab.click("Lock batch")
    }
    :back_up => {
      for label in ["Nursery", "Download a backup", "Start my own"] { tab.click(label) }
      expect named_as_made_up(tab) == []
      open_backup(tab, tab.downloads()[0].text())
    }
  }

  left
}

test "whatever she does to the example, just its batches that are left are named as made up" {
  set_time_limit(120s)
  tab = open_tab("/")
  left = do_to_baobab(tab, each(Deed.all))
  expect named_as_made_up(tab) == left
  tab.reload()
  expect named_as_made_up(tab) == left
}
