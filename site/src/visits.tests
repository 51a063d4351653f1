// Opens the page on a nursery that's small enough to work out by hand. With plenty of everything,
// its plan is:
//
//   Acacia   Mar 1    1,000 bags   600 seedlings, for early and usual rains
//   Acacia   Apr 12   1,000 bags   600 seedlings, for late rains
//   Moringa  Apr 26     200 bags   100 seedlings, for early and usual rains
//   Moringa  May 24     200 bags   100 seedlings, for late rains
import json
import test_tabs { BrowserTab, css, open_tab, role }
import ./rules/nursery { Nursery }
import ./rules/samples { acacia, march, moringa, season_with }
import ./rules/season { BedArea, Yield }
import ./rules/species { Species }

pub fn two_species(litres: Yield = 5000, bed_area: BedArea = 100) -> Nursery {
  var nursery = Nursery(season_with(litres: litres, bed_area: bed_area))
  nursery.apply(:add_species(Species { ..acacia(), substitutes: [2] }), march)
  nursery.apply(:add_species(moringa()), march)
  nursery
}

pub fn open_with(nursery: Nursery) -> BrowserTab {
  tab = open_tab("/")
  tab.store(:unsent, "nursery", json.encode(nursery))
  tab.reload()
  tab
}

// Returns how many seedlings the cards say are ready, for early, usual and late rains.
pub fn tallies(tab: BrowserTab) -> List<Text> { tab.texts(css(".tally b")) }

pub fn choose_rain(tab: BrowserTab, name: Str) { tab.click(css(".rain-card[data-rain={name}]")) }

// Returns the bags in each of the chart's batches, in order of sowing.
pub fn bags_drawn(tab: BrowserTab) -> List<Text> {
  tab.texts(css(".batch small")).map(text => text.replace(" bags", ""))
}

pub fn lock_first_acacia(tab: BrowserTab) {
  tab.click("Open Acacia of Mar 1")
  tab.click("Lock batch")
}

pub fn count_first_acacia(tab: BrowserTab, sprouted: Str) {
  tab.click("Open Acacia of Mar 1")
  tab.type("Bags that sprouted", sprouted)
  tab.click("Save and replan")
}

pub fn go_to(tab: BrowserTab, section: Str) { tab.click(role(:tab, section)) }

// Returns the cells of a table's row, which counts from 1.
pub fn cells(tab: BrowserTab, row: Int) -> List<Text> {
  tab.texts(css("tbody tr:nth-child({row}) > *"))
}
