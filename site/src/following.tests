// Following the plan through a season, with each proposal locked as it stands, in its week.
import random
import test_tabs { BrowserTab, css }
import ./rules/batch { Count }
import ./rules/cistern { Reading }
import ./rules/nursery { Change, Nursery, Sowing }
import ./rules/samples { drawn, in_rows, march, missing, nursery_of, outlooks, season_of, tree }
import ./rules/species { Species }
import ./visits { come_back, open_with, two_species }

const enough = "With substitutes, you'll have enough whenever the rains come"

// The dates can't be watered until the late rains, so extra moringa stands in for them.
fn dates_and_moringa() -> Nursery {
  all_species = [
    tree("Moringa", 600, (6, 9), (60, 90), 1.25, :large),
    tree("Date", 1800, (20, 28), (50, 100), 0.75, :large, accepts: [1]),
  ]
  season = season_of([19, 21, 22], 500, 8300, changes: [(21, 4100)])
  nursery_of(season, all_species, sows_substitutes: true)
}

// The moringa's last row covers what the beds leave the acacia short of.
fn tight_rows() -> Nursery {
  nursery_of(season_of([12, 13, 14], 46, 10_700), [
    in_rows(tree("Acacia", 1600, (8, 14), (50, 85), 1.25, :small, accepts: [2]), 12),
    in_rows(tree("Moringa", 500, (7, 14), (75, 80), 0.75, :small), 50),
  ])
}

fn lock_proposals(edit nursery: Nursery, week: Int) {
  for batch in nursery.plan(week).proposed.filter(it => it.week == week) {
    nursery.apply(:lock(Sowing.of(batch), Sowing.of(batch)), week)
  }
}

test "a plan that has enough still has on every Monday" {
  var nursery = each(dates_and_moringa(), tight_rows())
  for week in march..=nursery.season.rains.week(:late) {
    if week > march { nursery.replan_for_week(week) }
    expect missing(nursery) == [0, 0, 0]
    lock_proposals(edit nursery, week)
  }
}

// Returns what she might enter this week if all goes to plan, or better.
fn good_news(nursery: Nursery, week: Int, edit rng: random.Rng) -> List<Change> {
  plan = nursery.plan(week)
  var changes = List<Change>()
  for id, seen in nursery.sown {
    if seen.count is not none or rng.chance(0.7) { continue }
    estimate = nursery.batch_of(seen).sprouts()
    count = Count {
      sprouted: if rng.chance(0.5) { estimate } else { rng.between(estimate, seen.bags) },
      cleared_in: if rng.chance(0.5) { week } else { none },
      counted_in: week,
    }

    changes.push(:amend(id, seen, Sowing { ..seen, count }))
  }

  if rng.chance(0.1) { changes.push(:forget_overdue) }
  if rng.chance(0.2) {
    seen = copy nursery.species[1]
    changes.push(:edit_species(seen, Species { ..seen, substitutes: seen.substitutes.reversed() }))
  }

  now = plan.this_weeks_water()
  if now.reading.size > 0 and rng.chance(0.25) {
    changes.push(:read_cistern(Reading { ..now.reading, week, level: now.level }))
  }

  changes
}

fn expect_no_worse(now: Nursery, shown: Nursery) {
  before = outlooks(shown)
  for at, after in outlooks(now) {
    expect after.missing() <= before[at].missing()
    expect after.short() <= before[at].short()
  }
}

test "while she follows the plan, no Monday and no good news leaves her worse off" (seed: u32) {
  var nursery = drawn(seed), rng = random.new(seed)
  for week in march..=nursery.season.rains.week(:late) {
    var shown = copy nursery
    if week > march { nursery.replan_for_week(week) }
    expect_no_worse(nursery, shown)
    for change in good_news(nursery, week, edit rng) {
      shown = copy nursery
      nursery.apply(change, week)
      expect_no_worse(nursery, shown)
    }

    shown = copy nursery
    lock_proposals(edit nursery, week)
    expect_no_worse(nursery, shown)
  }
}

test "a count that's better than expected still saves her bags" {
  var nursery = two_species()
  lock_proposals(edit nursery, march)
  seen = Sowing { species_id: 1, week: march + 6, bags: 600 }
  nursery.apply(:lock(seen, none), march + 6)
  expect nursery.plan(march + 6).proposed[0].bags == 400
  nursery.apply(:amend(4, seen, Sowing { ..seen, count: Count { sprouted: 600 } }), march + 6)
  expect nursery.plan(march + 6).proposed[0].bags == 250 and missing(nursery) == [0, 0, 0]
}

fn lock(tab: BrowserTab, batch: Str) {
  for label in ["Lock {batch}", "Lock batch"] { tab.click(label) }
}

test "she still has enough on the next Monday, or after a count that's just as expected"
    with test_tabs {
  set_time_limit(120s)
  var tab = open_with(dates_and_moringa())
  lock(tab, "Date of Mar 1")
  tab = come_back(tab, 10)
  lock(tab, "Moringa of May 10")
  expect tab.texts(css("h1")) == [enough]
  if each(false, true) {
    tab.click("Count Date of Mar 1")
    tab.type("Bags that sprouted", "1800")
    tab.click("Save and replan")
  } else {
    tab = come_back(tab, 1)
  }

  expect tab.texts(css("h1")) == [enough]
}
