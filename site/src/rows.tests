// Sowing in whole rows, from the species' form through to the jobs, the chart and the calendar.
import json
import test_tabs { BrowserTab, css }
import ./rules/nursery { Nursery }
import ./rules/samples { acacia, in_rows, june_rains, moringa, nursery_of, season_of, season_with }
import ./rules/season { Season }
import ./rules/species { Species }
import ./visits {
  bags_drawn, bags_proposed, cells, come_back, count_first_acacia, go_to, job_titles,
  lock_first_acacia, needs_in, open_with, row_of, set_row,
}

with test_tabs

// The rains are June 7, 14 and 21, and there's plenty of everything.
fn close_rains() -> Season { season_of(june_rains, 1000, 100_000) }

// The first species is acacia, at 30 to a row.
fn open_in_rows(season: Season = close_rains(), others: [Species] = []) -> BrowserTab {
  open_with(nursery_of(season, [in_rows(acacia(), 30)] + others))
}

// Returns how each species stands under each of the rains.
fn standings(tab: BrowserTab) -> List<Text> { tab.texts(css(".standing")) }

fn for_each_rain(standing: Text) -> List<Text> { List.filled(3, standing) }

// Returns the Bags column under Batches.
fn bags_listed(tab: BrowserTab) -> List<Text> {
  go_to(tab, "Batches")
  bags = List.filled_by(tab.count(css("tbody tr")), at => cells(tab, at + 1)[3])
  go_to(tab, "Plan")
  bags
}

fn lock_as(tab: BrowserTab, bags: Str) {
  tab.click("Lock Acacia of Mar 1")
  tab.type("Bags sown", bags)
  tab.click("Lock batch")
}

test "the bags that fill the last row count in every figure" {
  tab = open_in_rows()
  expect job_titles(tab) == ["Sow 1,020 bags of Acacia, in 34 rows of 30"]
  expect bags_listed(tab) == ["1,020 34 rows of 30"] and bags_proposed(tab) == ["1,020 bags"]
  expect standings(tab) == for_each_rain("612 12 spare")
  expect needs_in(tab, "Mar 1") == ["510 L", "10.2 m²"]
}

test "a new row's length replans, and rows of one bag aren't mentioned" {
  tab = open_in_rows()
  (length, job, listed) = each(
    ("25", "Sow 1,000 bags of Acacia, in 40 rows of 25", "1,000 40 rows of 25"),
    ("1000", "Sow 1,000 bags of Acacia, in 1 row of 1,000", "1,000 1 row of 1,000"),
    ("1", "Sow 1,000 bags of Acacia", "1,000"),
  )
  set_row(tab, "Acacia", length)
  expect job_titles(tab) == [job] and bags_listed(tab) == [listed]
}

test "the rows are on paper too" {
  set_time_limit(120s)
  tab = open_in_rows()
  go_to(tab, "Batches")
  tab.set_printing(true)
  expect tab.is_visible("34 rows of 30") and not tab.is_visible("Spreadsheet")
}

test "the longest rows don't push the calendar off the paper" {
  set_time_limit(120s)
  vast = season_of(june_rains, 10_000, 10_000_000)
  tab = open_in_rows(season: vast, others: [
    in_rows(Species { ..moringa(), target: 200_000 }, 1000),
  ])
  go_to(tab, "Batches")
  tab.resize(720, 900)
  tab.set_printing(true)
  expect tab.is_visible("400 rows of 1,000") and not tab.overflows_horizontally(css("html"))
}

test "the spreadsheet keeps its columns" {
  tab = open_in_rows()
  go_to(tab, "Batches")
  tab.click("Spreadsheet")
  expect tab.downloads()[0].text().lines()[1..]
    == ["2027-03-01,Acacia,proposed,1020,816,612,612,612"]
}

test "a top-up after a count is a whole row" {
  var tab = open_in_rows()
  lock_first_acacia(tab)
  tab = come_back(tab, 3)
  count_first_acacia(tab, "790")
  expect job_titles(tab) == ["Sow 30 bags of Acacia, in 1 row of 30"]
    and tab.is_visible("This week")
  expect bags_listed(tab) == ["1,020", "30 1 row of 30"]
  expect standings(tab) == ["592 8 short", "610 10 spare", "610 10 spare"]
}

test "she can lock any number of bags, and a new row's length leaves them alone" {
  tab = open_in_rows()
  lock_as(tab, "1003")
  expect standings(tab) == for_each_rain("601 1 spare") and bags_proposed(tab) == []
  set_row(tab, "Acacia", "12")
  expect bags_listed(tab) == ["1,003"]
}

test "locking too few bags brings a row for the rest" {
  tab = open_in_rows()
  lock_as(tab, "990")
  expect job_titles(tab) == ["Sow 30 bags of Acacia, in 1 row of 30"]
    and tab.is_visible("This week")
  expect standings(tab) == for_each_rain("612 12 spare")
}

test "each species has its own rows, and locking one batch leaves the others alone" {
  tab = open_in_rows(season: season_with(), others: [in_rows(moringa(), 12)])
  others: List<Text> = ["1,020 34 rows of 30", "204 17 rows of 12", "204 17 rows of 12"]
  expect bags_listed(tab) == ["1,020 34 rows of 30"] + others
  lock_first_acacia(tab)
  expect bags_listed(tab) == ["1,020"] + others
  for name in ["Acacia of Apr 12", "Moringa of Apr 26", "Moringa of May 24"] {
    expect tab.is_visible("Open {name}")
  }

  expect standings(tab) == for_each_rain("612 12 spare") + for_each_rain("102 2 spare")
}

test "the last row's seedlings can stand in, and extra substitutes are whole rows" {
  baobab = Species {
    id: 2,
    name: "Baobab",
    target: 100,
    youngest: 26,
    oldest: 40,
    sprouting: 60,
    survival: 90,
    water: 1,
    bag: :large,
    substitutes: [1],
  }

  tab = open_in_rows(others: [baobab])
  expect tab.texts(css(".swap")) == ["Plant 12 spare Acacia instead."]
  tab.click("Sow extra substitutes if there's room")
  expect job_titles(tab) == ["Sow 1,170 bags of Acacia, in 39 rows of 30"]
    and tab.is_visible("This week")
  expect standings(tab)[..3] == for_each_rain("702 102 spare, 100 lent")
}

test "a row's length goes with Undo, a reload, a backup and the next season" {
  set_time_limit(120s)
  var tab = open_in_rows()
  set_row(tab, "Acacia", "25")
  tab.click("Undo")
  expect row_of(tab, "Acacia") == "30" and bags_drawn(tab) == ["1,020"]
  tab.reload()
  expect row_of(tab, "Acacia") == "30"
  for label in ["Nursery", "Download a backup"] { tab.click(label) }
  expect json.decode<Nursery>(tab.downloads()[0].text()).species[1].bags_to_a_row == 30

  tab = come_back(tab, 17)
  for label in ["Start next season", "Start it"] { tab.click(label) }
  expect row_of(tab, "Acacia") == "30" and bags_drawn(tab) == ["1,020"]
}
