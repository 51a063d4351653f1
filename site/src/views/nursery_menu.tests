import test_tabs { BrowserTab, css, open_tab }
import ../visits { bags_drawn, count_first_acacia, lock_first_acacia, open_with, two_species }

with test_tabs

fn open_backup(tab: BrowserTab, text: Str) {
  tab.click("Nursery")
  tab.click("Open a backup…")
  tab.add_file("backup.json", "application/json", text.bytes)
  tab.drop_files(css(".drop-zone"), ["backup.json"])
}

test "a first visit has the example, until she starts her own" {
  tab = open_tab("/")
  expect tab.count(css(".batch.locked")) == 3
  tab.click("Start my own")
  tab.reload()
  expect tab.is_visible("There's nothing to plan yet") and not tab.is_visible("Start my own")
}

test "her own nursery is only replaced if she agrees, and Undo brings it back" {
  tab = open_with(two_species())
  for (answer, batches) in [("Cancel", 4), ("Replace it", 0)] {
    tab.click("Nursery")
    tab.click("Start an empty nursery")
    tab.click(answer)
    expect tab.count(css(".batch")) == batches
  }

  tab.click("Undo")
  expect tab.count(css(".batch")) == 4
}

test "a backup carries the counts to another device" {
  set_time_limit(120s)
  tab = open_with(two_species())
  lock_first_acacia(tab)
  count_first_acacia(tab, "400")
  tab.click("Nursery")
  tab.click("Download a backup")
  phone = open_tab("/", browser: "phone")
  open_backup(phone, tab.downloads()[0].text())
  expect bags_drawn(phone) == ["1,000", "500", "1,000", "200", "200"]
  expect phone.texts(css(".batch .note"))[0] == "300 ready"
}

test "a file that isn't a backup changes nothing" {
  set_time_limit(120s)
  tab = open_with(two_species())
  open_backup(tab, each("", "\{}", "Acacia,600"))
  expect tab.has_text(css("dialog"), "Nothing has changed.") and tab.count(css(".batch")) == 4
}

test "a damaged save is reported, and isn't written over just by opening the page" {
  tab = open_tab("/")
  tab.store(:unsent, "nursery", "broken")
  tab.reload()
  expect tab.has_text(css(".alert"), "couldn't be read")
  expect tab.stored(:unsent, "nursery") == "broken"
}
