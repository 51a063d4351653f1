// Opens the page on a nursery that's small enough to work out by hand. With plenty of everything,
// its plan is:
//
//   Acacia   Mar 1    1,000 bags   600 seedlings, for early and usual rains
//   Acacia   Apr 12   1,000 bags   600 seedlings, for late rains
//   Moringa  Apr 26     200 bags   100 seedlings, for early and usual rains
//   Moringa  May 24     200 bags   100 seedlings, for late rains
import json
import test_tabs { BrowserTab, css, open_blank_tab }
import ./rules/nursery { Nursery }
import ./rules/samples { acacia, march, moringa, season_with }
import ./rules/season { BedArea, Yield }
import ./rules/species { Species }

pub fn two_species(litres: Yield = 5000, bed_area: BedArea = 100) -> Nursery {
  var nursery = Nursery(season_with(litres: litres, bed_area: bed_area))
  nursery.apply(:add_species(Species { ..acacia(), substitutes: [2] }), march)
  nursery.apply(:add_species(moringa()), march)
  nursery
}

pub fn open_with(nursery: Nursery) -> BrowserTab {
  tab = open_blank_tab()
  tab.store(:local, "nursery", json.encode(nursery))
  tab.visit("/")
  tab
}

// Returns how many seedlings the cards say are ready, for early, usual and late rains.
pub fn tallies(tab: BrowserTab) -> List<Text> { tab.texts(css(".tally b")) }

pub fn choose_rain(tab: BrowserTab, name: Str) { tab.click(css(".rain-card[data-rain={name}]")) }
