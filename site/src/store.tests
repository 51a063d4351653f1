import test_tabs { BrowserTab, css, wait }
import ./visits { bags_drawn, count_first_acacia, lock_first_acacia, open_with, two_species }

with test_tabs

test "a count that the device can't keep isn't said to be saved" {
  tab = open_with(two_species())
  lock_first_acacia(tab)
  tab.set_storage_full(true)
  count_first_acacia(tab, "400")
  expect not tab.has_text(css("body"), "Saved Acacia")
}

type Step = count | undo | redo | start_afresh

fn take_step(tab: BrowserTab, step: Step) {
  match step {
    :count => count_first_acacia(tab, "400")
    :undo => tab.click("Undo")
    :redo => tab.click("Redo")
    :start_afresh => for label in ["Nursery", "Start an empty nursery", "Replace it"] {
      tab.click(label)
    }
  }
}

// It has one locked batch, a step to undo and a step to redo.
fn open_with_history() -> BrowserTab {
  tab = open_with(two_species())
  lock_first_acacia(tab)
  count_first_acacia(tab, "600")
  tab.click("Undo")
  tab
}

fn batches(tab: BrowserTab) -> (List<Text>, Int) {
  (bags_drawn(tab), tab.count(css(".batch.locked")))
}

test "a warning stays up just when a reload would lose what she sees" {
  tab = open_with_history()
  tab.set_storage_full(each(false, true))
  take_step(tab, each(Step.all))
  wait(1m)
  (shown, is_warned) = (batches(tab), tab.count(css(".alert.danger")) > 0)
  tab.reload()
  expect is_warned == (batches(tab) != shown)
}

test "changes that couldn't be saved add up, and are saved with the next one that can be" {
  tab = open_with(two_species())
  tab.set_storage_full(true)
  lock_first_acacia(tab)
  tab.hide()
  tab.show()
  count_first_acacia(tab, "800")
  tab.set_storage_full(false)
  count_first_acacia(tab, "400")
  expect tab.count(css(".alert.danger")) == 0
  tab.reload()
  expect tab.texts(css(".batch .note"))[0] == "300 ready"
}
