// Whole visits to a nursery of one species. Acacia's target takes 1,000 bags, 10 m² and 500 L a
// week. Each visit starts on March 1, and the rains are June 7, 14 and 21 unless it says otherwise.
import test_tabs { BrowserTab, css, open_tab, wait }
import time
import ./rules/nursery { Sowing }
import ./rules/samples { acacia, june_rains, march, moringa, nursery_of, season_of }
import ./visits {
  bags_proposed, cells, come_back, count_first_acacia, enter, go_to, job_titles, lock_first_acacia,
  open_backup, open_with, remedies, tallies,
}

with test_tabs

fn open_acacia(
  rains: [Int; 3] = june_rains,
  bed_area: Int = 100,
  litres: Int = 5000,
  changes: List<(Int, Int)> = [],
) -> BrowserTab {
  open_with(nursery_of(season_of(rains, bed_area, litres, changes: changes), [acacia()]))
}

fn headline(tab: BrowserTab) -> Text { tab.texts(css("h1")).join("|") }

// Returns each batch that "Did you sow these?" asks about.
fn questions(tab: BrowserTab) -> List<Text> { tab.texts(css(".overdue li span, .overdue small")) }

test "with too little of both, a cistern is offered in place of just the litres" {
  tab = open_acacia(bed_area: 5, litres: 1000, changes: [(13, 300)])
  expect bags_proposed(tab) == ["500 bags"]
  expect headline(tab) == "You'll be 300 seedlings short, whenever the rains come"
  expect tab.is_visible("It has no acceptable substitutes.")
  expect remedies(tab) == [
    "200 L more a week, in the weeks of May 31 to Jun 21",
    "5 m² more of shaded beds",
    "A cistern of 800 L would do in place of the extra litres, if it starts empty this week and loses nothing.",
  ]
}

test "a well that falls twice and recovers gets one remedy, for all its low weeks" {
  tab = open_acacia(litres: 1000, changes: [(5, 400), (9, 300), (15, 600)])
  expect bags_proposed(tab) == ["600 bags"]
  expect headline(tab) == "You'll be 240 seedlings short, whenever the rains come"
  expect remedies(tab) == [
    "200 L more a week, in the weeks of Apr 5 to Jun 7",
    "A cistern of 1,600 L would do in place of the extra litres, if it starts empty this week and loses nothing.",
  ]
}

test "a warning is of what the locked batches lack, and a remedy is for the targets too" {
  var nursery = nursery_of(season_of(june_rains, 100, 400), [acacia(), moringa()])
  nursery.apply(:lock(Sowing { species_id: 1, week: march, bags: 1000 }, none), march)
  tab = open_with(nursery)
  expect bags_proposed(tab) == []
  expect tab.has_text(
    css(".overfull"),
    "need up to 100 L more than the well gives, in the weeks of Mar 1 to Jun 21.",
  )
  expect remedies(tab) == ["400 L more a week, in the weeks of Mar 1 to Jun 21"]
}

test "a backup carries the proposals whose weeks have gone" {
  set_time_limit(120s)
  tab = come_back(come_back(open_acacia(), 1), 1)
  for label in ["Nursery", "Download a backup"] { tab.click(label) }

  phone = open_tab("/", browser: "phone")
  open_backup(phone, tab.downloads()[0].text())
  for device in [tab, phone] {
    expect questions(device) == [
      "1,000 bags of Acacia",
      "Proposed for the week of Mar 1",
      "1,000 bags of Acacia",
      "Proposed for the week of Mar 8",
    ]
    expect job_titles(device) == ["Sow 1,000 bags of Acacia"]
  }
}

fn expect_bags_on_march_8(tab: BrowserTab, bags: Str) {
  expect job_titles(tab) == ["Sow {bags} bags of Acacia"]
  expect questions(tab) == ["{bags} bags of Acacia", "Proposed for the week of Mar 1"]
}

test "after a Monday, Undo and Redo change both the job and the question" {
  set_time_limit(120s)
  tab = open_acacia()
  go_to(tab, "Rains, beds & well")
  enter(tab, "Square metres of beds", "5")
  go_to(tab, "Plan")
  wait(24h * 7)
  expect_bags_on_march_8(tab, "500")
  tab.click("Undo")
  expect_bags_on_march_8(tab, "1,000")
  tab.press("ctrl+shift+z")
  expect_bags_on_march_8(tab, "500")
}

test "later rains move the sowing, and can be up to 26 weeks after the early ones" {
  set_time_limit(120s)
  tab = open_acacia()
  go_to(tab, "Rains, beds & well")
  enter(tab, "Late", "2027-07-12")
  expect tab.is_visible("Saved the rain dates. The sowings have moved.")
  expect bags_proposed(tab) == ["1,000 bags"] and tab.is_visible("Open Acacia of Mar 8")
  enter(tab, "Late", "2027-12-13")
  expect tab.is_visible("Not saved yet. Early and late can be 26 weeks apart at most.")
  enter(tab, "Late", "2027-12-12")
  go_to(tab, "Plan")
  expect tab.texts(css(".rain-card .date"))[2] == "Dec 12, 2027"
}

test "it's too late for two of the rains, and with no water it's short for all three" {
  tab = open_acacia(rains: [10, 11, 16])
  expect bags_proposed(tab) == ["1,000 bags"] and tab.is_visible("Open Acacia of Mar 8")
  expect headline(tab) == "At worst you'll be 600 seedlings short, with early or usual rains"
  go_to(tab, "Rains, beds & well")
  enter(tab, "Litres a week, at first", "0")
  go_to(tab, "Plan")
  expect headline(tab) == "You'll be 600 seedlings short, whenever the rains come"
  expect tab.is_visible("Nothing can be sown.")
  go_to(tab, "Batches")
  expect tab.is_visible("Nothing is sown or proposed.")
}

test "she can look at the example, and Undo brings back her own count" {
  set_time_limit(120s)
  tab = open_acacia()
  lock_first_acacia(tab)
  count_first_acacia(tab, "400")
  for label in ["Nursery", "Load the example"] { tab.click(label) }

  expect tab.is_visible("Replace this nursery?")
  tab.click("Replace it")
  expect tallies(tab) == ["5,955", "6,079", "5,816"] and tab.count(css(".made-up b")) == 3
  tab.click("Undo")
  expect tab.texts(css(".batch.locked .note")) == ["300 ready"]
  expect job_titles(tab) == ["Sow 500 bags of Acacia"] and tab.count(css(".made-up")) == 0
}

// The days are a Monday, a Sunday, one in the rainy season and New Year's Eve.
test "the steps in README.md give its figures on any day" {
  set_time_limit(120s)
  open_tab("/").close()
  wait(24h * each(0, 6, 130, 305))
  tab = open_tab("/")
  tab.click("Start my own")
  go_to(tab, "Rains, beds & well")
  for (field, weeks_on) in [("Early", 14), ("Usual", 15), ("Late", 16)] {
    enter(tab, field, "{time.date(Clock.now() + 24h * 7 * weeks_on)}")
  }

  go_to(tab, "Species")
  tab.click("Add a species")
  for (field, text) in [
    ("Common name", "Acacia"),
    ("Seedlings wanted", "600"),
    ("Youngest to plant (weeks)", "12"),
    ("Oldest to plant (weeks)", "18"),
    ("Bags that sprout (%)", "80"),
    ("Sprouts that survive (%)", "75"),
    ("Litres a week for one bag", "0.5"),
  ] {
    tab.type(field, text)
  }

  tab.click("Save and replan")
  go_to(tab, "Plan")
  expect job_titles(tab) == ["Sow 1,000 bags of Acacia"] and tallies(tab) == ["600", "600", "600"]
  tab.click(css(".to-do button", text: "Lock"))
  tab.click("Lock batch")
  go_to(tab, "Batches")
  tab.click(css("tbody button", text: "Count"))
  tab.type("Bags that sprouted", "400")
  tab.click("Save and replan")
  expect cells(tab, 1)[5..8] == ["300 ready", "300 ready", "300 ready"]
  go_to(tab, "Plan")
  expect job_titles(tab) == ["Sow 500 bags of Acacia"] and tallies(tab) == ["600", "600", "600"]
}
