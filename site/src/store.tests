import clock { FakeClock }
import json
import random
import test_tabs { BrowserTab, css, open_tab, wait }
import ./rules/samples { march }
import ./visits {
  bags_drawn, come_back, count_first_acacia, go_to, lock_first_acacia, open_with, two_species,
}

with test_tabs

test "a count that the device can't keep isn't said to be saved" {
  tab = open_with(two_species())
  lock_first_acacia(tab)
  tab.set_storage_full(true)
  count_first_acacia(tab, "400")
  expect not tab.has_text(css("body"), "Saved Acacia")
}

type Step = count | undo | redo | start_afresh

fn take_step(tab: BrowserTab, step: Step) {
  match step {
    :count => count_first_acacia(tab, "400")
    :undo => tab.click("Undo")
    :redo => tab.click("Redo")
    :start_afresh => for label in ["Nursery", "Start an empty nursery", "Replace it"] {
      tab.click(label)
    }
  }
}

// It has one locked batch, a step to undo and a step to redo.
fn open_with_history() -> BrowserTab {
  tab = open_with(two_species())
  lock_first_acacia(tab)
  count_first_acacia(tab, "600")
  tab.click("Undo")
  tab
}

fn batches(tab: BrowserTab) -> (List<Text>, Int) {
  (bags_drawn(tab), tab.count(css(".batch.locked")))
}

test "a warning stays up just when a reload would lose what she sees" {
  tab = open_with_history()
  tab.set_storage_full(each(false, true))
  take_step(tab, each(Step.all))
  wait(1m)
  (shown, is_warned) = (batches(tab), tab.count(css(".alert.danger")) > 0)
  tab.reload()
  expect is_warned == (batches(tab) != shown)
}

test "changes that couldn't be saved add up, and are saved with the next one that can be" {
  tab = open_with(two_species())
  tab.set_storage_full(true)
  lock_first_acacia(tab)
  tab.hide()
  tab.show()
  count_first_acacia(tab, "800")
  tab.set_storage_full(false)
  count_first_acacia(tab, "400")
  expect tab.count(css(".alert.danger")) == 0
  tab.reload()
  expect tab.texts(css(".batch .note"))[0] == "300 ready"
}

fn clock_at(moment: Str) -> FakeClock {
  FakeClock { ms: (time.parse(moment) else panic("that's a time")).ms() }
}

const sunday_night = "2027-03-07T23:59:00Z"

// Monday comes before the page's timer does, as it would if the device had been asleep.
fn left_open_on_sunday() -> BrowserTab {
  tab = open_with(two_species())
  tab.hide()
  wait(2m)
  tab
}

test "a tab from last week doesn't bring back a question that she has answered"
    with Clock = clock_at(sunday_night) {
  _ = left_open_on_sunday()
  tab = open_tab("/")
  tab.click("No, these weren't sown")
  wait(10s)
  expect not tab.is_visible("Did you sow these?") and tab.is_enabled("Undo")
}

test "a tab from last week has this week's jobs as soon as she comes back to it"
    with Clock = clock_at(sunday_night) {
  tab = left_open_on_sunday()
  tab.show()
  expect tab.is_visible("To do, week of Mar 8")
}

test "whatever is saved, a tab from last week never takes it back to that week"
    with Clock = clock_at(sunday_night) {
  _ = left_open_on_sunday()
  tab = open_tab("/")
  for label in ["Lock Acacia of Mar 1", "Lock batch"] { tab.click(label) }

  count_first_acacia(tab, "600")
  tab.click("Undo")
  take_step(tab, each(Step.all))
  for _ in 0..10 {
    wait(1s)
    text = tab.stored(:unsent, "nursery") else panic("it has been saved")
    expect json.decode<Nursery>(text).planned_in != march
  }
}

test "a sowing that's recorded in a tab from last week is of this week"
    with Clock = clock_at(sunday_night) {
  tab = open_with(two_species())
  wait(2m)
  tab.click("Record another sowing")
  expect tab.value("Sown in the week of") == "2027-03-08"
}

test "a form that was opened on Sunday takes Monday's sowing on Monday"
    with Clock = clock_at(sunday_night) {
  tab = open_with(two_species())
  tab.click("Open Acacia of Mar 1")
  tab.type("Sown in the week of", "2027-03-08")
  wait(2m)
  tab.click("Lock batch")
  expect tab.count(css(".batch.locked")) == 1
}

test "her nursery still opens if the device's clock has been reset"
    with Clock = clock_at("1970-01-01T00:10:00Z") {
  tab = open_with(two_species())
  expect bags_drawn(tab) == ["1,000", "1,000", "200", "200"]
}

// She stays in it for a while, and touches nothing.
fn look_at(other: BrowserTab, from: BrowserTab, time: Duration) {
  from.hide()
  other.show()
  wait(time)
  other.hide()
  from.show()
}

test "Undo brings back her nursery after a glance at another tab" {
  first = open_with(two_species())
  lock_first_acacia(first)
  count_first_acacia(first, "400")
  first.hide()
  second = open_tab("/")
  take_step(second, :start_afresh)
  wait(1s)
  look_at(first, second, 5s)
  expect second.is_enabled("Undo")
  second.click("Undo")
  for tab in [first, second] { expect tab.texts(css(".batch .note"))[0] == "300 ready" }
}

type Deed =
  | set_beds
  | open_old_backup
  | start_empty
  | deny_sowing
  | save_unchanged
  | undo
  | redo
  | switch_tabs
  | reload
  | stay_a_moment
  | stay_a_week

// How many steps a tab should be able to undo, and to redo.
data Reach { back: Int = 0, forward: Int = 0 }

// Returns whether she changed the nursery. `area` is one that it has never had.
fn changes_by(deed: Deed, tab: BrowserTab, area: Int) -> Bool {
  has_species = not tab.is_visible("There's nothing to plan yet")
  match deed {
    :set_beds => {
      go_to(tab, "Rains, beds & well")
      tab.type("Square metres of beds", "{area}")
      tab.press("enter")
      go_to(tab, "Plan")
    }
    :open_old_backup => {
      var backup = two_species(bed_area: area)
      backup.replan_for_week(march - 2)
      for label in ["Nursery", "Open a backup…"] { tab.click(label) }
      tab.add_file("{area}.json", "application/json", json.encode(backup).bytes)
      tab.type(css("input[type=file]"), "{area}.json")
    }
    :start_empty if has_species => take_step(tab, :start_afresh)
    :deny_sowing if tab.is_visible("Did you sow these?") => tab.click("No, these weren't sown")
    :save_unchanged if has_species => {
      go_to(tab, "Species")
      for label in ["Edit Acacia", "Save and replan"] { tab.click(label) }
      go_to(tab, "Plan")
      return false
    }
    else => return false
  }

  true
}

fn expect_undo_to_last(deeds: [Deed]) {
  tabs = [open_with(two_species()), open_tab("/")]
  var reaches = [Reach {}, Reach {}], here = 1
  for at, deed in deeds {
    (tab, Reach { back, forward }) = (tabs[here], copy reaches[here])
    var after: Reach? = none
    match deed {
      :undo if back > 0 => {
        tab.click("Undo")
        after = Reach { back: back - 1, forward: forward + 1 }
      }
      :redo if forward > 0 => {
        tab.click("Redo")
        after = Reach { back: back + 1, forward: forward - 1 }
      }
      :switch_tabs => {
        tab.hide()
        here = 1 - here
        tabs[here].show()
      }
      :reload => {
        tab.reload()
        reaches[here] = Reach {}
      }
      :stay_a_moment => wait(5s)
      :stay_a_week => wait(24h * 7)
      else => if changes_by(deed, tab, 200 + at) { after = Reach { back: back + 1 } }
    }

    if after is some(reach) { (reaches[here], reaches[1 - here]) = (reach, Reach {}) }
    for i, reach in reaches {
      expect tabs[i].is_enabled("Undo") == (reach.back > 0)
      expect tabs[i].is_enabled("Redo") == (reach.forward > 0)
    }
  }
}

// Opening a tab is slow, so this draws a few long visits.
test "only a change of her own, or leaving the page, takes away Undo or Redo" {
  set_time_limit(120s)
  var rng = random.new(each(0..6))
  expect_undo_to_last(List.filled_by(30, _ => Deed.all[rng.below(Deed.all.size)]))
}

test "after a Monday, her other tab takes away Undo and Redo just if she changes something there" {
  set_time_limit(120s)
  expect_undo_to_last([
    :set_beds,
    :open_old_backup,
    :set_beds,
    :undo,
    :switch_tabs,
    :stay_a_week,
    each(Deed.all),
    :stay_a_moment,
  ])
}

test "a Monday's plan is asked about later, however briefly she saw it" {
  tab = come_back(come_back(open_with(two_species()), 1), 1)
  expect tab.texts(css(".overdue small"))
    == ["Proposed for the week of Mar 1", "Proposed for the week of Mar 8"]
}
