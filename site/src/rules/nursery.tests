import time { Date }
import ./batch { Resource }
import ./samples { acacia, in_rows, march, moringa, nursery_of, save_ahead, season_with }
import ./season { Rain }
import ./species { BagSize, BagWater, Litres }

// The week of April 26, when the first moringa is to be sown.
const april = march + 8

// It proposes 200 bags of moringa, whose id is 1, in each of two weeks.
fn small_nursery() -> Nursery {
  var nursery = Nursery(season_with())
  nursery.apply(:add_species(moringa()), april)
  nursery
}

fn sowing(weeks_on: Int, bags: Bags) -> Sowing {
  Sowing { species_id: 1, week: march + weeks_on, bags }
}

fn proposed(nursery: Nursery, this_week: Int = april) -> List<Sowing> {
  nursery.plan(this_week).proposed.map(Sowing.of)
}

test "locking a batch as it was proposed leaves the rest alone" {
  var nursery = small_nursery()
  nursery.apply(:lock(sowing(8, 200), sowing(8, 200)), april)
  expect proposed(nursery) == [sowing(12, 200)]
  nursery.apply(:unlock(2, sowing(8, 200)), april)
  expect proposed(nursery) == [sowing(8, 200), sowing(12, 200)]
}

test "sowing fewer bags than proposed brings a batch for the rest" {
  var nursery = small_nursery()
  nursery.apply(:lock(sowing(8, 150), sowing(8, 200)), april)
  expect proposed(nursery) == [sowing(8, 50), sowing(12, 200)]
}

test "a proposal whose week has gone isn't counted, and is asked about until it's answered" {
  var nursery = small_nursery()
  nursery.replan_for_week(march + 9)
  nursery.replan_for_week(march + 10)
  expect nursery.plan(march + 10).ready(1, :early) == 0

  // The second was proposed in place of the first, and then its own week went by.
  expect nursery.overdue(march + 10).map(Sowing.of) == [sowing(8, 200), sowing(9, 200)]
  nursery.apply(:forget_overdue, march + 10)
  expect nursery.overdue(march + 10).is_empty()
}

type Route = own_button | another_sowing | later_proposal | corrected_date

test "however she records a forgotten batch, that answers its question and no other" (
  route: Route,
  bags: Bags,
) {
  var nursery = small_nursery()
  now = march + 10
  for week in [now - 1, now] { nursery.replan_for_week(week) }

  (forgotten, other) = each((8, 9), (9, 8))
  (sown, later) = (sowing(forgotten, bags), proposed(nursery, this_week: now)[0])
  match route {
    :own_button => nursery.apply(:lock(sown, sowing(forgotten, 200)), now)
    :another_sowing => nursery.apply(:lock(sown, none), now)
    :later_proposal => nursery.apply(:lock(sown, later), now)
    :corrected_date => {
      nursery.apply(:lock(later, later), now)
      nursery.apply(:amend(2, later, sown), now)
    }
  }

  expect nursery.overdue(now).map(Sowing.of) == [sowing(other, 200)]
}

test "counting part of a proposal doesn't answer whether the rest was sown" {
  var nursery = small_nursery()
  nursery.apply(:lock(sowing(8, 150), sowing(8, 200)), april)
  counted = Sowing { ..sowing(8, 150), count: Count { sprouted: 75 } }
  nursery.apply(:amend(2, sowing(8, 150), counted), march + 10)
  expect nursery.overdue(march + 10).map(Sowing.of) == [sowing(8, 50)]
}

test "a locked batch follows a change to its species' ages, rates and water" {
  var nursery = small_nursery()
  nursery.apply(:lock(sowing(8, 200), sowing(8, 200)), april)
  changed = Species {
    ..moringa(),
    id: 1,
    target: 0,
    youngest: 7,
    oldest: 13,
    sprouting: 90,
    survival: 50,
    water: 2,
  }

  nursery.apply(:edit_species(nursery.species[1], changed), april)
  plan = nursery.plan(april)
  expect Rain.all.map(rain => plan.ready(1, rain)) == [0, 90, 90]
  expect Resource.all.map(resource => plan.need(resource, march + 21, :late)) == [400_00, 4_00]
}

test "however its species changes, a batch has its own room, and litres that suit its bags" (
  sown_in: BagSize,
  edits: [(BagSize, BagWater); 4],
) {
  var nursery = Nursery(season_with())
  nursery.apply(:add_species(Species { ..acacia(), target: 0, bag: sown_in }), april)
  nursery.apply(:lock(sowing(0, 100), none), april)
  var litres = acacia().water
  for (bag, water) in edits {
    seen = copy nursery.species[1]
    nursery.apply(:edit_species(seen, Species { ..seen, bag, water }), april)
    if bag == sown_in { litres = water }
    plan = json.decode<Nursery>(json.encode(nursery)).plan(april)
    expect plan.need(:beds, march, :late) == [1_00, 2_00, 4_00][Int(sown_in)]
    expect plan.need(:water, march, :late) == 100 * litres.units
  }
}

test "a species takes its batches and its place as a substitute with it" {
  var nursery = small_nursery()
  nursery.apply(:add_species(Species { ..acacia(), substitutes: [1] }), april)
  nursery.apply(:lock(sowing(8, 200), none), april)
  nursery.apply(:remove_species(nursery.species[1]), april)
  expect nursery.sown.is_empty() and nursery.species[2].substitutes.is_empty()
  expect proposed(nursery).all(it => it.species_id == 2)
  expect nursery.apply(:lock(sowing(8, 200), none), april) fails Stale {}
}

test "a nursery reads back as it was saved, and a proposal that was edited is cut to fit" {
  text = json.encode(small_nursery())
  expect json.try_decode<Nursery>(text) == small_nursery()
  edited = json.decode<Nursery>(text.replace(`"bed_area":1000`, `"bed_area":5`))
  expect proposed(edited) == [sowing(8, 200), sowing(12, 50)]
}

test "a file whose rows were edited still proposes whole rows" {
  text = json.encode(small_nursery()).replace(`"bags_to_a_row":1`, `"bags_to_a_row":12`)
  expect proposed(json.decode<Nursery>(text)) == [sowing(8, 204), sowing(12, 204)]
  expect json.try_decode<Nursery>(text.replace(`_row":12`, `_row":0`)) is none
}

test "changing a row's length leaves a proposal whose week has gone as it was" {
  var nursery = small_nursery()
  seen = copy nursery.species[1]
  nursery.apply(:edit_species(seen, in_rows(seen, 12)), march + 9)
  expect nursery.overdue(march + 9).map(Sowing.of) == [sowing(8, 200)]
  expect proposed(nursery, this_week: march + 9)[0] == sowing(9, 204)
}

test "locking one of a file's two identical proposals leaves the other" {
  text = json.encode(small_nursery()).replace("{march + 12}", "{march + 8}")
  var edited = json.decode<Nursery>(text)
  edited.apply(:lock(sowing(8, 200), sowing(8, 200)), april)
  expect proposed(edited) == [sowing(8, 200)]
}

test "locking a proposal that was cut to fit leaves the rest alone" {
  var edited = small_nursery()
  (edited.season.bed_area, edited.proposals) = (5, [sowing(11, 30), sowing(8, 300)])
  edited.apply(:lock(sowing(8, 220), sowing(8, 220)), april)
  expect proposed(edited) == [sowing(11, 30)]
}

test "a proposal that was cut to fit isn't mistaken for one that another tab has locked" {
  var edited = small_nursery()
  edited.apply(:lock(sowing(8, 100), none), april)
  edited.season.bed_area = 3
  expect proposed(edited) == [sowing(8, 50)]
  expect edited.apply(:lock(sowing(8, 50), sowing(8, 50)), april) succeeds
  expect edited.apply(:lock(sowing(8, 50), sowing(8, 50)), april) fails Stale {}
}

test "a file is refused if a batch has no species, part of a bag, or more sprouts than bags" {
  var nursery = small_nursery()
  nursery.apply(:lock(Sowing { ..sowing(8, 177), count: Count { sprouted: 99 } }, none), april)
  text = json.encode(nursery)
  for (good, bad) in [(`"species_id":1`, `"species_id":9`), (":177", ":177.5"), (":99", ":178")] {
    expect json.try_decode<Nursery>(text.replace(good, bad)) is none
  }
}

test "a reading is saved for this week alone" {
  var nursery = small_nursery()
  reading = Reading { week: april, size: 2000, loss: 10, level: 500 }
  for week in [april - 1, april + 1] {
    expect nursery.apply(:read_cistern(reading), week) fails Stale {}
  }

  nursery.apply(:read_cistern(reading), april)
  expect json.decode<Nursery>(json.encode(nursery)).season.cistern.readings.values() == [reading]
}

// As weeks after March 1, these reach just past the late rains.
type Figure = Int where 0 <= it <= 22

type Entry =
  | rains(Figure, Figure)
  | beds(Figure)
  | well(Figure, Figure)
  | sown(Figure, Figure)
  | counted(Figure, Figure)
  | substitutes(Bool)
  | bag(BagSize, Figure)
  | row(Figure)
  | cistern(Figure, Figure, Figure)

fn change_for(entry: Entry, seen: Species) -> Change {
  match entry {
    :rains(start, gap) => {
      first = weeks.monday(march + start)
      dates = [1, 2, 4].map(n => first.plus_days(n * gap) else panic("that's in 2027"))
      :set_rains(Rains { early: dates[0], usual: dates[1], late: dates[2] })
    }
    :beds(area) => :set_bed_area(area)
    :well(week, litres) =>
      :set_yield_change(YieldChange { from: march + week, litres: litres * 53 })
    :sown(week, bags) => :lock(sowing(week - 5, bags * 31 + 1), none)
    :counted(week, sprouted) => {
      :lock(
        Sowing { ..sowing(week, 300), count: Count { sprouted, cleared_in: march + week + 2 } },
        none,
      )
    }
    :substitutes(is_on) => :sow_substitutes(is_on)
    :bag(bag, thirst) =>
      :edit_species(seen, Species { ..seen, bag, water: Litres.units(thirst * 10 + 10) })
    :row(length) => :edit_species(seen, in_rows(seen, length * length + 1))
    :cistern(size, loss, fill) =>
      :read_cistern(Reading { week: march, size: size * 220, loss, level: size * 10 * fill })
  }
}

fn after_entries(entries: [Entry]) -> Nursery {
  all_species = [moringa(), Species { ..acacia(), substitutes: [1] }]
  var nursery = nursery_of(season_with(litres: 900, bed_area: 20), all_species)
  for entry in entries {
    match change_for(entry, nursery.species[1]) {
      :lock(sown, _) if sown.week > march => save_ahead(edit nursery, sown)
      change => nursery.apply(change, march)
    }
  }

  nursery
}

// The claims start from what's saved, so they don't say that it's the planner's latest answer. No
// entry here locks a proposal or counts a saved batch, and no Monday comes. Those can keep older
// proposals, which following.tests covers.
test "entering the season, the species and her own sowings leaves the plan that's made afresh" (
  entries: [Entry; 4],
) {
  nursery = after_entries(entries)
  shown = nursery.plan(march)
  var fresh = Plan(nursery.season, march, shown.locked)
  proposal.sow_targets(edit fresh, nursery.all_species())
  if nursery.sows_substitutes { proposal.sow_substitutes(edit fresh, nursery.all_species()) }
  expect shown == fresh
}

// Returns the litres and the square centimetres that the batches take in each week.
fn tally(batches: [Batch], rains: Date) -> (Map<Int, Litres>, Map<Int, Int>) {
  var litres = Map<Int, Litres>(), square_cm = Map<Int, Int>()
  for batch in batches {
    for week in batch.week..=batch.week + batch.species.oldest {
      if weeks.monday(week) > rains { break }
      is_cleared = week > (batch.count?.cleared_in else week)
      bags: Int = if is_cleared { batch.sprouts() } else { batch.bags }
      size = batch.own_bag?.size else batch.species.bag
      litres.get_or_insert(week, 0) += (batch.own_bag?.water else batch.species.water) * bags
      square_cm.get_or_insert(week, 0) += bags * 10_000 / [100, 50, 25][Int(size)]
    }
  }

  (litres, square_cm)
}

// Returns the hundredths of a litre that are lacking in each week from March 1.
fn lacking(season: Season, litres: Map<Int, Litres>) -> List<Int> {
  reading = season.cistern.readings.get(march)
  (size, loss) = (Int(reading?.size else 0), Int(reading?.loss else 0))
  var level: Int = reading?.level else 0, lacks = List<Int>()
  for week in march..march + 50 {
    left = (level + season.well.litres_in(week)) * 100 - (litres.get(week)?.units else 0)
    lacks.push(max(0, -left))
    level = min(max(0, left), size * 100) * (100 - loss) / 100 / 100
  }

  lacks
}

// This takes its own route from the entered figures to each week's totals, in case the claims
// share a mistake with the code.
test "whatever is entered, a tally by hand finds no proposed week overfull, and none made worse" (
  entries: [Entry; 8],
) {
  plan = after_entries(entries).plan(march)
  for date in [plan.season.rains.early, plan.season.rains.usual, plan.season.rains.late] {
    (litres, square_cm) = tally(plan.proposed + plan.locked, date)
    lacks = lacking(plan.season, litres)
    expect lacks == lacking(plan.season, tally(plan.locked, date).0)
    for week in tally(plan.proposed, date).0.keys() {
      expect lacks[week - march] == 0
      expect square_cm[week] <= plan.season.bed_area * 10_000
    }
  }
}
