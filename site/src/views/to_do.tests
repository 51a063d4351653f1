import test_tabs { BrowserTab, css, wait }
import ../rules/batch { Clearing, Count }
import ../rules/nursery { Sowing }
import ../rules/samples {
  acacia, dry_june, march, nursery_of, rains_of, save_ahead, season_of, with_cistern,
}
import ../rules/season { Yield, YieldChange }
import ../visits {
  acacia_in, cistern_level, come_back, count_first_acacia, go_to, half_sown, job_titles, medium,
  open_with, read_cistern, tallies, two_species,
}

with test_tabs

test "a batch is to be sown, then counted, and the next sowing is announced" {
  set_time_limit(120s)
  tab = open_with(two_species())
  expect job_titles(tab) == ["Sow 1,000 bags of Acacia"] and tab.is_visible("This week")
  tab.click("Lock Acacia of Mar 1")
  tab.click("Lock batch")
  wait(24h * 14)
  expect tab.texts(css(".to-do li small")) == ["Not until the week of Apr 12"]
  wait(24h * 7)
  expect job_titles(tab) == ["Count sprouts in 1,000 bags of Acacia", "Sow 1,000 bags of Acacia"]
  count_first_acacia(tab, "800")
  expect job_titles(tab) == ["Sow 1,000 bags of Acacia"]
}

test "a batch that has spoiled is to be cleared away" {
  var nursery = two_species()
  nursery.apply(:lock(Sowing { species_id: 1, week: march - 18, bags: 1000 }, none), march)
  tab = open_with(nursery)
  expect not job_titles(tab).has("Clear away 1,000 bags of Acacia")
  wait(24h * 7)
  expect job_titles(tab).has("Clear away 1,000 bags of Acacia")
}

// Two batches of 1,000 bags are locked, for March 1 and April 12. The first is too old from
// July 12.
fn with_spoiled_batch(count: Count?, weeks_on: Int) -> BrowserTab {
  var nursery = nursery_of(season_of([14, 17, 21], 100, 5000), [acacia()])
  nursery.apply(:lock(Sowing { species_id: 1, week: march, bags: 1000, count }, none), march + 3)
  nursery.apply(:lock(Sowing { species_id: 1, week: march + 6, bags: 1000 }, none), march + 6)
  come_back(open_with(nursery), weeks_on)
}

fn jobs_to_clear(tab: BrowserTab) -> List<Text> {
  details = tab.texts(css(".to-do li small"))
  jobs = List.filled_by(details.size, at => "{job_titles(tab)[at]}: {details[at]}")
  jobs.filter(job => job.starts_with("Clear away"))
}

test "the job to clear a batch away says when it was sown, and why" {
  tab = with_spoiled_batch(each(none, Count { sprouted: 0 }), each(19, 20))
  expect jobs_to_clear(tab) == [
    "Clear away 1,000 bags of Acacia: Sown in the week of Mar 1. It's too old, so the plan gives it no water or room",
  ]
}

test "a batch whose bags have all been cleared isn't to be cleared away" {
  tab = with_spoiled_batch(Count { sprouted: 0, cleared_in: march + 3 }, each(19, 20))
  expect jobs_to_clear(tab) == []
}

// The batches differ only in their weeks, and are of every age that has a job or none.
test "every job says which batch it's about" {
  var nursery = two_species(litres: each(1000, 100_000), bed_area: 1000)
  for age in 0..=22 {
    nursery.apply(:lock(Sowing { species_id: 1, week: march - age, bags: 1000 }, none), march)
  }

  tab = open_with(nursery)
  jobs = tab.texts(css(".to-do li div"))
  expect jobs.size >= 18 and Set.of(jobs).size == jobs.size
}

test "only what's still in the beds is to be cleared away" {
  var nursery = two_species()
  count = each(
    Count { sprouted: 400, cleared_in: march - 15 },
    Count { sprouted: 250, earlier: [Clearing { week: march - 15, left: 400 }] },
  )
  nursery.apply(:lock(Sowing { species_id: 1, week: march - 19, bags: 1000, count }, none), march)
  expect job_titles(open_with(nursery)).has("Clear away 400 bags of Acacia")

  nursery.apply(:set_rains(rains_of([-3, -3, -3])), march)
  expect open_with(nursery).is_visible("There's nothing to sow or count.")
}

test "a batch that she sowed and forgot to lock can be locked weeks later" {
  set_time_limit(120s)
  tab = open_with(two_species())
  wait(24h * 21)
  expect tallies(tab)[0] == "100"
  tab.click("Lock Acacia of Mar 1")
  tab.click("Lock batch")
  expect tallies(tab)[0] == "700" and tab.is_visible("Did you sow these?")
  tab.click("No, these weren't sown")
  expect tallies(tab)[0] == "700" and not tab.is_visible("Did you sow these?")
}

test "a forgotten batch that she records herself isn't asked about as well" {
  tab = open_with(two_species())
  wait(24h * 7)
  expect tab.is_visible("Did you sow these?")
  tab.click("Record another sowing")
  tab.type(css("dialog select"), "Acacia")
  tab.type("Sown in the week of", "2027-03-02")
  tab.type("Bags sown", "1000")
  tab.click("Lock batch")
  expect not tab.is_visible("Did you sow these?")
}

test "a sowing that overfills the beds is recorded, with a warning, and nothing joins it" {
  tab = open_with(two_species(litres: 9000))
  tab.click("Record another sowing")
  tab.type("Bags sown", "10050")
  tab.click("Lock batch")
  expect tab.count(css(".batch.locked")) == 0
  tab.type(css("dialog select"), "Acacia")
  tab.click("Lock batch")
  expect tab.has_text(
    css(".overfull"),
    "need up to 1 m² more than the beds have, in the weeks of Mar 1 to Jul 5.",
  )
  expect tab.count(css(".batch")) == 1 and tab.count(css(".week.over")) == 15
  expect tab.texts(css("h1")) == ["What's locked needs more than the nursery has"]
}

// It's sown after the usual rains, so the chart of the early ones shows nothing wrong.
test "a week that only late rains would overfill is warned of, wherever she plans" {
  var nursery = two_species()
  save_ahead(edit nursery, Sowing { species_id: 2, week: march + 19, bags: 6000 })
  tab = open_with(nursery)
  expect tab.count(css(".week.over")) == 0
  ending = "in the weeks of Jul 12 to Jul 26. The plan adds nothing to a week that's overfull."
  for section in ["Plan", "Batches", "Rains, beds & well"] {
    go_to(tab, section)
    expect tab.texts(css(".overfull")) == [
      "Locked batches need up to 4,000 L more than the well gives, {ending}",
      "Locked batches need up to 20 m² more than the beds have, {ending}",
    ]
  }
}

// She counted 800 on March 22. It's now April 5, and the well gives these litres until May 3.
fn as_the_well_falls(litres: Yield) -> BrowserTab {
  var nursery = half_sown()
  nursery.apply(:set_yield_change(YieldChange { from: march + 5, litres }), march)
  nursery.apply(:set_yield_change(YieldChange { from: march + 9, litres: 5000 }), march)
  tab = come_back(open_with(nursery), 3)
  count_first_acacia(tab, "800")
  come_back(tab, 2)
}

fn expect_job_for(tab: BrowserTab, dry_week: Str) {
  expect job_titles(tab) == ["Count what's alive in 1,000 bags of Acacia"]
  expect tab.texts(css(".to-do li small"))
    == ["Sown in the week of Mar 1, and short of water in the week of {dry_week}"]
  expect tab.texts(css(".dry-spell")) == [
    "These figures may be too high. The well has run short, so count 1 batch on the to-do list.",
  ]
}

fn has_no_job(tab: BrowserTab) -> Bool {
  job_titles(tab) == [] and tab.count(css(".dry-spell")) == 0
}

test "after a dry week she's asked for a count, until she saves one" {
  var tab = as_the_well_falls(0)
  expect has_no_job(tab)
  for (weeks_on, dry_week) in [(1, "Apr 5"), (3, "Apr 26")] {
    tab = come_back(tab, weeks_on)
    expect_job_for(tab, dry_week)
    expect tallies(tab) == ["600", "600", "600"]
  }

  (sprouted, ready) = each(("200", "150"), ("800", "600"))
  count_first_acacia(tab, sprouted)
  tab.reload()
  expect has_no_job(tab) and tallies(tab) == [ready, ready, ready]
}

test "a count in a dry week only answers for the weeks before it" {
  tab = come_back(as_the_well_falls(0), 2)
  expect_job_for(tab, "Apr 12")
  count_first_acacia(tab, "800")
  expect has_no_job(tab)
  expect_job_for(come_back(tab, 1), "Apr 19")
}

test "a week is dry if the well is one litre short, and not if it's just enough" {
  weeks_on = each(1, 4)
  litres = each(999, 1000)
  tab = come_back(as_the_well_falls(litres), weeks_on)
  if litres == 999 {
    expect_job_for(tab, if weeks_on == 1 { "Apr 5" } else { "Apr 26" })
  } else {
    expect has_no_job(tab)
  }
}

test "saving the count's form untouched answers for a dry week, and so does correcting the well" {
  tab = come_back(as_the_well_falls(0), 4)
  if each(false, true) {
    tab.click("Recount Acacia of Mar 1")
    tab.click("Save and replan")
  } else {
    go_to(tab, "Rains, beds & well")
    tab.click("Remove the change of Apr 5, 2027")
    go_to(tab, "Plan")
  }

  expect has_no_job(tab)
}

test "correcting a batch only answers for a dry week if she enters a count too" {
  tab = come_back(as_the_well_falls(0), 4)
  (field, text) =
    each(("Bag size", medium), ("Bags sown", "990"), ("Sown in the week of", "2027-02-22"))
  is_counted = each(false, true)
  tab.click("Recount Acacia of Mar 1")
  tab.type(field, text)
  if is_counted { tab.type("Bags that sprouted", "800") }
  tab.click("Save and replan")
  expect has_no_job(tab) == is_counted
}

test "a week is only overfull by what the well and the cistern together lack" {
  season = with_cistern(dry_june(), 2000, loss: 10)
  expect open_with(acacia_in(season, bags: 1381)).count(css(".overfull")) == 0
  expect open_with(acacia_in(season, bags: 1500)).has_text(
    css(".overfull"),
    "need up to 408 L more than the well and the cistern give, in the week of Jun 21.",
  )
}

test "a week is dry if the well and the cistern are one litre short, and not if it's just enough" {
  size = each(1499, 1500)
  tab = come_back(open_with(acacia_in(with_cistern(dry_june(), size), bags: 1500)), 16)
  expect tab.texts(css(".dry-spell"))
    == if size == 1500 {
      []
    } else {
      [
        "These figures may be too high. The well and the cistern have run short, so count 1 batch on the to-do list.",
      ]
    }
}

fn cistern_jobs(tab: BrowserTab) -> List<Text> { tab.texts(css(".cistern-job span")) }

// The cistern holds 2,000 L, which is just what these bags need from May 31.
fn open_with_cistern() -> BrowserTab {
  open_with(acacia_in(with_cistern(dry_june(), 2000), bags: 1500))
}

fn has_warning(tab: BrowserTab, ending: Str) -> Bool {
  tab.has_text(
    css(".overfull"),
    "up to 500 L more than {ending}, in the weeks of Jun 14 to Jun 21.",
  )
}

test "she's told what to put in and draw, and is asked for a reading after four weeks" {
  set_time_limit(120s)
  var tab = open_with_cistern()
  expect job_titles(tab) == ["Put 1,500 L in the cistern"] and tab.count(css(".overfull")) == 0
  tab = come_back(tab, 1)
  expect job_titles(tab) == ["Put 500 L in the cistern"]
  tab = come_back(tab, 1)
  expect job_titles(tab) == []
  tab = come_back(tab, 1)
  count_first_acacia(tab, "1100")
  expect job_titles(tab) == []
  tab = come_back(tab, 1)
  expect job_titles(tab) == ["Read the cistern"]
  tab.click("Enter a reading")
  expect tab.is_focused(cistern_level())
  read_cistern(tab)
  expect job_titles(tab) == []
  tab = come_back(tab, 9)
  expect job_titles(tab) == ["Draw 500 L from the cistern", "Read the cistern"]
  tab = come_back(tab, 3)
  expect job_titles(tab) == ["Draw 500 L from the cistern", "Read the cistern"]
  expect tab.count(css(".dry-spell")) == 0 and job_titles(come_back(tab, 1)) == []
}

test "what's to be put in allows for this week's proposals" {
  tab = open_with(acacia_in(with_cistern(dry_june(), 4000)))
  expect job_titles(tab) == ["Put 1,000 L in the cistern", "Sow 2,000 bags of Acacia"]
}

// She counted 1,100 on March 22, and it's now this many weeks after that.
fn counted_and_left(take tab: BrowserTab, weeks_on: Int) -> BrowserTab {
  tab = come_back(tab, 3)
  count_first_acacia(tab, "1100")
  come_back(tab, weeks_on)
}

test "a low reading brings a warning, and a count once a week has been dry" {
  set_time_limit(120s)
  var tab = counted_and_left(open_with_cistern(), 10)
  go_to(tab, "Rains, beds & well")
  expect tab.value(cistern_level()) == "2000"
  read_cistern(tab, level: "1200")
  expect has_warning(tab, "the well and the cistern give")
  tab = come_back(tab, 2)
  expect job_titles(tab) == ["Draw 200 L from the cistern"]
  expect_job_of_1500(come_back(tab, 1), "Jun 14")
}

fn expect_job_of_1500(tab: BrowserTab, dry_week: Str) {
  expect job_titles(tab).has("Count what's alive in 1,500 bags of Acacia")
  expect tab.is_visible("Sown in the week of Mar 1, and short of water in the week of {dry_week}")
}

test "a cistern that cracks makes no past week dry" {
  set_time_limit(120s)
  tab = counted_and_left(open_with_cistern(), 12)
  read_cistern(tab, size: "0", level: "0")
  expect has_warning(tab, "the well gives") and has_no_job(tab)
}

test "a new cistern ends the warning, but not the count after the weeks that were dry" {
  set_time_limit(120s)
  tab = counted_and_left(open_with(acacia_in(dry_june(), bags: 1500)), 12)
  expect has_warning(tab, "the well gives") and cistern_jobs(tab) == []
  read_cistern(tab, size: "2000", level: "2000")
  expect tab.count(css(".overfull")) == 0 and cistern_jobs(tab) == ["Draw 500 L from the cistern"]
  expect_job_of_1500(tab, "Jun 7")
}
