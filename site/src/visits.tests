// Opens the page on a nursery that's small enough to work out by hand. With plenty of everything,
// its plan is:
//
//   Acacia   Mar 1    1,000 bags   600 seedlings, for early and usual rains
//   Acacia   Apr 12   1,000 bags   600 seedlings, for late rains
//   Moringa  Apr 26     200 bags   100 seedlings, for early and usual rains
//   Moringa  May 24     200 bags   100 seedlings, for late rains
import json
import test_tabs { BrowserTab, css, open_tab, role, wait }
import ./rules/nursery { Nursery, Sowing }
import ./rules/samples {
  acacia, june_rains, march, moringa, nursery_of, season_of, season_with, thirsty_acacia,
}
import ./rules/season { BedArea, Season, Yield }
import ./rules/species { Species }

pub const small = "Small, 100 to a m²"
pub const medium = "Medium, 50 to a m²"
pub const large = "Large, 25 to a m²"

pub fn two_species(litres: Yield = 5000, bed_area: BedArea = 100) -> Nursery {
  all_species = [Species { ..acacia(), substitutes: [2] }, moringa()]
  nursery_of(season_with(litres: litres, bed_area: bed_area), all_species)
}

// The rains are June 7, 14 and 21, and 1,200 acacias are wanted. Half of those are locked for
// March 1, in 1,000 large bags that take 40 m² and 1,000 L a week.
pub fn half_sown(litres: Yield = 5000, bed_area: BedArea = 40) -> Nursery {
  acacia_in(season_of(june_rains, bed_area, litres), bags: 1000)
}

// 1,200 acacias are wanted, and these bags of them are locked for March 1.
pub fn acacia_in(season: Season, bags: Int = 0) -> Nursery {
  var nursery = nursery_of(season, [thirsty_acacia()])
  if bags > 0 {
    nursery.apply(:lock(Sowing { species_id: 1, week: march, bags }, none), march)
  }

  nursery
}

pub fn open_with(nursery: Nursery) -> BrowserTab {
  tab = open_tab("/")
  tab.store(:unsent, "nursery", json.encode(nursery))
  tab.reload()
  tab
}

// She closes the page, and opens it again some weeks later.
pub fn come_back(tab: BrowserTab, weeks_on: Int) -> BrowserTab {
  tab.close()
  wait(24h * 7 * weeks_on)
  open_tab("/")
}

// Returns how many seedlings the cards say are ready, for early, usual and late rains.
pub fn tallies(tab: BrowserTab) -> List<Text> { tab.texts(css(".tally b")) }

pub fn job_titles(tab: BrowserTab) -> List<Text> { tab.texts(css(".to-do li span")) }

// A remedy and a cistern's size are worked out in the background.
pub fn remedies(tab: BrowserTab) -> List<Text> {
  wait(1s)
  tab.texts(css(".remedies li, .remedies p"))
}

pub fn choose_rain(tab: BrowserTab, name: Str) { tab.click(css(".rain-card[data-rain={name}]")) }

// Returns the bags in each of the chart's batches, in order of sowing.
pub fn bags_drawn(tab: BrowserTab) -> List<Text> {
  tab.texts(css(".batch small")).map(text => text.replace(" bags", ""))
}

pub fn bags_proposed(tab: BrowserTab) -> List<Text> { tab.texts(css(".batch:not(.locked) small")) }

// Returns the water and the room that the chart gives for a week, such as "Mar 1".
pub fn needs_in(tab: BrowserTab, week: Str) -> List<Text> {
  start = "Week of {week}: "
  ["water", "beds"].map(resource => {
    column = css("[data-resource={resource}] [aria-label^='{start}']")
    label = tab.attribute(column, "aria-label") else panic("the chart has that week")
    "{label.replace(start, "").cut_text(" of ").0}"
  })
}

pub fn switch_acacia(tab: BrowserTab, size: Str, litres: Str) {
  go_to(tab, "Species")
  tab.click("Edit Acacia")
  tab.type("Bag size", size)
  tab.type("Litres a week for one bag", litres)
  tab.click("Save and replan")
  go_to(tab, "Plan")
}

pub fn set_row(tab: BrowserTab, name: Str, bags: Str) {
  go_to(tab, "Species")
  tab.click("Edit {name}")
  tab.type("Bags to a row", bags)
  tab.click("Save and replan")
  go_to(tab, "Plan")
}

// Returns the bags to a row that a species' form shows.
pub fn row_of(tab: BrowserTab, name: Str) -> Text {
  go_to(tab, "Species")
  tab.click("Edit {name}")
  bags = tab.value("Bags to a row")
  tab.click("Cancel")
  go_to(tab, "Plan")
  bags
}

pub fn lock_first_acacia(tab: BrowserTab) {
  tab.click("Open Acacia of Mar 1")
  tab.click("Lock batch")
}

pub fn count_first_acacia(tab: BrowserTab, sprouted: Str) {
  tab.click("Open Acacia of Mar 1")
  tab.type("Bags that sprouted", sprouted)
  tab.click("Save and replan")
}

pub const cistern_size = "Size in litres"
pub const cistern_loss = "Weekly loss (%)"

// Its label has this week's date.
pub fn cistern_level() -> Text { css("#cistern-level") }

// Types over some of what the cistern's form offers, saves it, and goes back to the plan.
pub fn read_cistern(tab: BrowserTab, size: Str? = none, loss: Str? = none, level: Str? = none) {
  go_to(tab, "Rains, beds & well")
  if size is some(text) { tab.type(cistern_size, text) }
  if loss is some(text) { tab.type(cistern_loss, text) }
  if level is some(text) { tab.type(cistern_level(), text) }
  tab.click("Save the reading")
  go_to(tab, "Plan")
}

// Fills in a field that saves itself.
pub fn enter(tab: BrowserTab, field: Str, text: Str) {
  tab.type(role(:field, field), text)
  tab.press("enter")
}

pub fn open_backup(tab: BrowserTab, text: Str) {
  tab.click("Nursery")
  tab.click("Open a backup…")
  tab.add_file("backup.json", "application/json", text.bytes)
  tab.drop_files(css(".drop-zone"), ["backup.json"])
}

pub fn go_to(tab: BrowserTab, section: Str) { tab.click(role(:tab, section)) }

// Returns the cells of a table's row, which counts from 1.
pub fn cells(tab: BrowserTab, row: Int) -> List<Text> {
  tab.texts(css("tbody tr:nth-child({row}) > *"))
}
