import test_tabs { BrowserTab, css, wait }
import ../rules/batch { Clearing, Count }
import ../rules/nursery { Sowing }
import ../rules/samples { march, save_ahead }
import ../rules/season { Rains }
import ../rules/weeks
import ../visits { count_first_acacia, go_to, open_with, tallies, two_species }

with test_tabs

fn titles(tab: BrowserTab) -> List<Text> { tab.texts(css(".to-do li span")) }

test "a batch is to be sown, then counted, and the next sowing is announced" {
  tab = open_with(two_species())
  expect titles(tab) == ["Sow 1,000 bags of Acacia"] and tab.is_visible("This week")
  tab.click("Lock Acacia of Mar 1")
  tab.click("Lock batch")
  wait(24h * 14)
  expect tab.texts(css(".to-do li small")) == ["Not until the week of Apr 12"]
  wait(24h * 7)
  expect titles(tab) == ["Count sprouts in 1,000 bags of Acacia", "Sow 1,000 bags of Acacia"]
  count_first_acacia(tab, "800")
  expect titles(tab) == ["Sow 1,000 bags of Acacia"]
}

test "a batch that has spoiled is to be cleared away" {
  var nursery = two_species()
  nursery.apply(:lock(Sowing { species_id: 1, week: march - 18, bags: 1000 }, none), march)
  tab = open_with(nursery)
  expect not titles(tab).has("Clear away 1,000 bags of Acacia")
  wait(24h * 7)
  expect titles(tab).has("Clear away 1,000 bags of Acacia")
}

test "only what's still in the beds is to be cleared away" {
  var nursery = two_species()
  count = each(
    Count { sprouted: 400, cleared_in: march - 15 },
    Count { sprouted: 250, earlier: [Clearing { week: march - 15, left: 400 }] },
  )
  nursery.apply(:lock(Sowing { species_id: 1, week: march - 19, bags: 1000, count }, none), march)
  expect titles(open_with(nursery)).has("Clear away 400 bags of Acacia")

  planted_on = weeks.monday(march - 3)
  nursery.apply(:set_rains(Rains { early: planted_on, usual: planted_on, late: planted_on }), march)
  expect open_with(nursery).is_visible("There's nothing to sow or count.")
}

test "a batch that she sowed and forgot to lock can be locked weeks later" {
  tab = open_with(two_species())
  wait(24h * 21)
  expect tallies(tab)[0] == "100"
  tab.click("Lock Acacia of Mar 1")
  tab.click("Lock batch")
  expect tallies(tab)[0] == "700" and tab.is_visible("Did you sow these?")
  tab.click("No, these weren't sown")
  expect tallies(tab)[0] == "700" and not tab.is_visible("Did you sow these?")
}

test "a forgotten batch that she records herself isn't asked about as well" {
  tab = open_with(two_species())
  wait(24h * 7)
  expect tab.is_visible("Did you sow these?")
  tab.click("Record another sowing")
  tab.type(css("dialog select"), "Acacia")
  tab.type("Sown in the week of", "2027-03-02")
  tab.type("Bags sown", "1000")
  tab.click("Lock batch")
  expect not tab.is_visible("Did you sow these?")
}

test "a sowing that overfills the beds is recorded, with a warning, and nothing joins it" {
  tab = open_with(two_species(litres: 9000))
  tab.click("Record another sowing")
  tab.type("Bags sown", "10050")
  tab.click("Lock batch")
  expect tab.count(css(".batch.locked")) == 0
  tab.type(css("dialog select"), "Acacia")
  tab.click("Lock batch")
  expect tab.has_text(
    css(".overfull"),
    "need up to 1 m² more than the beds have, in the weeks of Mar 1 to Jul 5.",
  )
  expect tab.count(css(".batch")) == 1 and tab.count(css(".week.over")) == 15
  expect tab.texts(css("h1")) == ["What's locked needs more than the nursery has"]
}

// It's sown after the usual rains, so the chart of the early ones shows nothing wrong.
test "a week that only late rains would overfill is warned of, wherever she plans" {
  var nursery = two_species()
  save_ahead(edit nursery, Sowing { species_id: 2, week: march + 19, bags: 6000 })
  tab = open_with(nursery)
  expect tab.count(css(".week.over")) == 0
  ending = "in the weeks of Jul 12 to Jul 26. The plan adds nothing to a week that's over."
  for section in ["Plan", "Batches", "Rains, beds & well"] {
    go_to(tab, section)
    expect tab.texts(css(".overfull")) == [
      "Locked batches need up to 4,000 L more than the well gives, {ending}",
      "Locked batches need up to 20 m² more than the beds have, {ending}",
    ]
  }
}
