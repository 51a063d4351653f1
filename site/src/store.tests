import clock { FakeClock }
import json
import test_tabs { BrowserTab, css, open_tab, wait }
import ./rules/samples { march }
import ./visits { bags_drawn, count_first_acacia, lock_first_acacia, open_with, two_species }

with test_tabs

test "a count that the device can't keep isn't said to be saved" {
  tab = open_with(two_species())
  lock_first_acacia(tab)
  tab.set_storage_full(true)
  count_first_acacia(tab, "400")
  expect not tab.has_text(css("body"), "Saved Acacia")
}

type Step = count | undo | redo | start_afresh

fn take_step(tab: BrowserTab, step: Step) {
  match step {
    :count => count_first_acacia(tab, "400")
    :undo => tab.click("Undo")
    :redo => tab.click("Redo")
    :start_afresh => for label in ["Nursery", "Start an empty nursery", "Replace it"] {
      tab.click(label)
    }
  }
}

// It has one locked batch, a step to undo and a step to redo.
fn open_with_history() -> BrowserTab {
  tab = open_with(two_species())
  lock_first_acacia(tab)
  count_first_acacia(tab, "600")
  tab.click("Undo")
  tab
}

fn batches(tab: BrowserTab) -> (List<Text>, Int) {
  (bags_drawn(tab), tab.count(css(".batch.locked")))
}

test "a warning stays up just when a reload would lose what she sees" {
  tab = open_with_history()
  tab.set_storage_full(each(false, true))
  take_step(tab, each(Step.all))
  wait(1m)
  (shown, is_warned) = (batches(tab), tab.count(css(".alert.danger")) > 0)
  tab.reload()
  expect is_warned == (batches(tab) != shown)
}

test "changes that couldn't be saved add up, and are saved with the next one that can be" {
  tab = open_with(two_species())
  tab.set_storage_full(true)
  lock_first_acacia(tab)
  tab.hide()
  tab.show()
  count_first_acacia(tab, "800")
  tab.set_storage_full(false)
  count_first_acacia(tab, "400")
  expect tab.count(css(".alert.danger")) == 0
  tab.reload()
  expect tab.texts(css(".batch .note"))[0] == "300 ready"
}

fn clock_at(moment: Str) -> FakeClock {
  FakeClock { ms: (time.parse(moment) else panic("that's a time")).ms() }
}

const sunday_night = "2027-03-07T23:59:00Z"

// Monday comes before the page's timer does, as it would if the device had been asleep.
fn left_open_on_sunday() -> BrowserTab {
  tab = open_with(two_species())
  tab.hide()
  wait(2m)
  tab
}

test "a tab from last week doesn't bring back a question that she has answered"
    with Clock = clock_at(sunday_night) {
  _ = left_open_on_sunday()
  tab = open_tab("/")
  tab.click("No, these weren't sown")
  wait(10s)
  expect not tab.is_visible("Did you sow these?") and tab.is_enabled("Undo")
}

test "a tab from last week has this week's jobs as soon as she comes back to it"
    with Clock = clock_at(sunday_night) {
  tab = left_open_on_sunday()
  tab.show()
  expect tab.is_visible("To do, week of Mar 8")
}

test "whatever is saved, a tab from last week never takes it back to that week"
    with Clock = clock_at(sunday_night) {
  _ = left_open_on_sunday()
  tab = open_tab("/")
  for label in ["Lock Acacia of Mar 1", "Lock batch"] { tab.click(label) }

  count_first_acacia(tab, "600")
  tab.click("Undo")
  take_step(tab, each(Step.all))
  for _ in 0..10 {
    wait(1s)
    text = tab.stored(:unsent, "nursery") else panic("it has been saved")
    expect json.decode<Nursery>(text).planned_in != march
  }
}

test "a sowing that's recorded in a tab from last week is of this week"
    with Clock = clock_at(sunday_night) {
  tab = open_with(two_species())
  wait(2m)
  tab.click("Record another sowing")
  expect tab.value("Sown in the week of") == "2027-03-08"
}

test "a form that was opened on Sunday takes Monday's sowing on Monday"
    with Clock = clock_at(sunday_night) {
  tab = open_with(two_species())
  tab.click("Open Acacia of Mar 1")
  tab.type("Sown in the week of", "2027-03-08")
  wait(2m)
  tab.click("Lock batch")
  expect tab.count(css(".batch.locked")) == 1
}

test "her nursery still opens if the device's clock has been reset"
    with Clock = clock_at("1970-01-01T00:10:00Z") {
  tab = open_with(two_species())
  expect bags_drawn(tab) == ["1,000", "1,000", "200", "200"]
}

// She stays in it for a while, and touches nothing.
fn look_at(other: BrowserTab, from: BrowserTab, time: Duration) {
  from.hide()
  other.show()
  wait(time)
  other.hide()
  from.show()
}

test "Undo brings back her nursery after a glance at another tab" {
  first = open_with(two_species())
  lock_first_acacia(first)
  count_first_acacia(first, "400")
  first.hide()
  second = open_tab("/")
  take_step(second, :start_afresh)
  wait(1s)
  look_at(first, second, 5s)
  expect second.is_enabled("Undo")
  second.click("Undo")
  for tab in [first, second] { expect tab.texts(css(".batch .note"))[0] == "300 ready" }
}
