import test_tabs { BrowserTab, css, open_tab, role }
import ../rules/nursery { Sowing }
import ../rules/samples { march, rains_of }
import ../visits { bags_drawn, enter, go_to, lock_first_acacia, open_with, tallies, two_species }

with test_tabs

fn open_settings() -> BrowserTab {
  tab = open_with(two_species())
  go_to(tab, "Rains, beds & well")
  tab
}

test "rain dates are held back until all three are in order" {
  tab = open_settings()
  enter(tab, "Late", "2027-06-21")
  expect tab.is_visible("Not saved yet. The dates have to be in order: early, usual, late.")
  expect bags_drawn(tab).size == 4
  enter(tab, "Usual", "2027-06-14")
  expect bags_drawn(tab) == ["1,000", "200"] and tab.count(css(".alert")) == 0
}

test "a date is saved if she goes straight back to the plan" {
  tab = open_settings()
  tab.type(role(:field, "Early"), "2027-05-23")
  go_to(tab, "Plan")
  expect tallies(tab) == ["100", "700", "700"]
}

test "she's told if she goes back to the plan with a date that couldn't be saved" {
  tab = open_settings()
  tab.type(role(:field, "Early"), "2027-07-01")
  go_to(tab, "Plan")
  expect tab.is_visible(
    "The rain dates weren't saved. The dates have to be in order: early, usual, late."
  )
}

// A number that's only blanked isn't an entry, and keeps its old value.
test "whatever she types in a field that saves itself, a notice says what became of it" {
  tab = open_settings()
  field = each("Litres a week, at first", "Square metres of beds", "Early", "Usual", "Late")
  entries: List<Text> = if season.Rain.all.any(rain => rain.label == field) {
    ["2027-06-20", "2027-08-01", "0027-06-20", ""]
  } else {
    ["40", "12.5", "-3", "lots"]
  }

  tab.type(role(:field, field), each(entries))
  expect not tab.screen().contains("Dismiss")
  go_to(tab, "Batches")
  expect tab.screen().contains("Dismiss")
}

test "beds are saved as they're entered, unless they make no sense" {
  tab = open_settings()
  for text in ["40", "-3", "lots", ""] {
    enter(tab, "Square metres of beds", text)
    expect tab.is_visible("There's room for 4,000 small or 2,000 medium or 1,000 large bags.")
  }
}

test "the well's first yield reaches the chart" {
  tab = open_settings()
  enter(tab, "Litres a week, at first", "1600")
  expect tab.is_visible("Tightest in the week of May 24: 1,600 L of 1,600 L")
}

test "a well that fails shrinks the proposals, and warns of what's locked" {
  tab = open_settings()
  lock_first_acacia(tab)
  tab.type("Changes on", "2027-07-07")
  tab.type("To litres a week", "450")
  tab.click("Add the change")
  expect tab.has_text(css(".overfull"), "50 L more than the well gives, in the week of Jul 5.")
  expect bags_drawn(tab) == ["1,000", "200"]
  enter(tab, "Litres a week from Jul 5, 2027", "500")
  expect tab.count(css(".overfull")) == 0
  tab.click("Remove the change of Jul 5, 2027")
  expect bags_drawn(tab).size == 4
}

test "a change in a mistyped year isn't added" {
  tab = open_settings()
  tab.type("Changes on", "0027-07-07")
  tab.type("To litres a week", "450")
  tab.click("Add the change")
  expect tab.count(css("div.amount-row")) == 0
  tab.type("Changes on", "2027-07-07")
  tab.click("Add the change")
  expect tab.count(css("div.amount-row")) == 1
}

fn open_after_season() -> BrowserTab {
  var nursery = two_species()
  nursery.apply(:set_rains(rains_of([-38, -35, -31])), march)
  nursery.apply(:set_yield_change(YieldChange { from: march - 45, litres: 4000 }), march)
  nursery.apply(:lock(Sowing { species_id: 1, week: march - 52, bags: 77 }, none), march)
  open_with(nursery)
}

test "when a season is over, the next one keeps the species and drops the batches" {
  tab = open_after_season()
  tab.click("Start next season")
  tab.click("Start it")
  expect bags_drawn(tab) == ["1,000", "1,000", "200", "200"]
  go_to(tab, "Rains, beds & well")
  expect tab.value("Litres a week from Apr 19, 2027") == "4000"
}

test "a season that's started in two tabs moves on once, and keeps its new batches" {
  (tab, other) = (open_after_season(), open_tab("/"))
  for it in [tab, other] { it.click("Start next season") }

  other.click("Start it")
  lock_first_acacia(other)
  tab.click("Start it")
  expect tab.texts(css(".rain-card .date"))[0] == "Jun 7, 2027"
  expect tab.count(css(".batch.locked")) == 1
}
