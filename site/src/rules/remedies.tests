import ./nursery { Nursery, Sowing }
import ./outlook { Outlook }
import ./samples {
  Few, acacia, drawn, dry_june, in_rows, march, moringa, nursery_of, outlooks, planned, season_of,
  season_with, thirsty_acacia, tree, with_cistern,
}
import ./season { Rain, YieldChange }
import ./species { BagWater, Percent, RowLength, Target }

fn remedy_in(nursery: Nursery) -> List<Increase> {
  remedy_for(nursery.plan(nursery.planned_in else march), nursery.all_species())
}

// Returns the nursery once she has entered these, as she would.
fn after_entering(take nursery: Nursery, found: [Increase]) -> Nursery {
  (was, week) = (copy nursery.season, nursery.planned_in else march)
  for it in found.filter(it => it.amount > 0) {
    if it.resource is :beds {
      nursery.apply(:set_bed_area(was.bed_area + it.amount), week)
      continue
    }

    steps = was.well.changes.map(step => Int(step.from)) + [it.first_week, it.last_week + 1]
    for from in steps {
      more = if it.first_week <= from <= it.last_week { it.amount } else { 0 }
      litres = was.well.litres_in(from) + more
      nursery.apply(:set_yield_change(YieldChange { from, litres }), week)
    }
  }

  nursery
}

// Returns whether the page then blames no shortfall on the water or the beds, and warns of no week.
// Where there's time for every target, it mustn't blame one on that either.
fn does_its_job(nursery: Nursery, found: [Increase], may_be_too_late: Bool = false) -> Bool {
  after = after_entering(nursery, found)
  lines = outlooks(after).flat_map(it => it.lines)
  lines.all(line => line.balance.short() == 0 or (may_be_too_late and line.cause == :too_late))
    and excesses(after.plan(after.planned_in else march), after.season).is_empty()
}

test "the remedy is enough to meet every target" (litres: u8, beds: u8, target: u16) {
  all_species = [acacia(), Species { ..moringa(), target, sprouting: 67, survival: 83 }]
  nursery = nursery_of(season_with(litres: Int(litres) * 10, bed_area: beds), all_species)
  expect does_its_job(nursery, remedy_in(nursery))
}

test "at any size, a remedy that's offered is enough" (
  target: Target,
  sprouting: Percent,
  water: BagWater,
) {
  nursery = nursery_of(season_with(), [acacia(), Species { ..moringa(), target, sprouting, water }])
  found = remedy_in(nursery)
  expect found.is_empty() or does_its_job(nursery, found)
}

test "a few seedlings aren't lost to rounding, once she has found the water" {
  nursery = each(
    nursery_of(season_of([14, 16, 18], 218, 4828), [
      tree("Acacia", 1800, (13, 15), (73, 59), 0.76, :medium),
    ]),
    nursery_of(season_of([12, 15, 18], 142, 6300, changes: [(12, 5600)]), [
      tree("Acacia", 1500, (10, 13), (65, 70), 0.5, :small),
      tree("Moringa", 900, (8, 15), (60, 75), 1.25, :medium),
    ]),
  )
  found = remedy_in(nursery)
  expect found.size == 1 and found[0].resource is :water and found[0].amount < 1700
  expect does_its_job(nursery, found)
}

type WeeksOn = Int where 0 <= it <= 5

// What she has sown may be more than the nursery can carry.
test "a shortage has a remedy that does its job, and wouldn't with a part left out or cut" (
  seed: u32,
  sown: u16?,
  weeks_on: WeeksOn,
) {
  var nursery = drawn(seed)
  if sown is some(bags) {
    nursery.apply(:lock(Sowing { species_id: 1, week: march, bags: bags % 5000 + 1 }, none), march)
  }

  if weeks_on > 0 { nursery.replan_for_week(march + weeks_on) }
  if does_its_job(nursery, [], may_be_too_late: true) { return }
  found = remedy_in(nursery)
  expect does_its_job(nursery, found, may_be_too_late: true)
  for at, increase in found {
    for amount in [0, increase.amount - increase.amount.ceil_div(10)] {
      var less = copy found
      less[at].amount = amount
      expect not does_its_job(nursery, less, may_be_too_late: true)
    }
  }
}

// The two sowings that it takes would cover 13,334 m².
test "no remedy is offered for a target that the largest beds couldn't meet" {
  all_species = [Species { ..acacia(), target: 400_000 }]
  expect remedy_for(planned(season_with(), all_species), all_species) == []
}

fn size_offered(season: Season, all_species: [Species], this_week: Int = march) -> Int? {
  plan = planned(season, all_species, this_week: this_week)
  cistern_instead(plan, all_species, remedy_for(plan, all_species)).map(size => Int(size))
}

test "the size that's offered goes by the loss, unless she has no cistern" {
  // Each litre that's left after the four dry weeks' losses has to be stored too.
  expect size_offered(with_cistern(dry_june(), 2000, loss: 10), [thirsty_acacia()]) == 5300
  expect size_offered(with_cistern(dry_june(), 0, loss: 10), [thirsty_acacia()]) == 4000
  expect size_offered(with_cistern(dry_june(), 2000, loss: 100), [thirsty_acacia()]) is none
  expect size_offered(with_cistern(dry_june(), 3999), [thirsty_acacia()]) == 4000
}

fn meets_every_target(season: Season, all_species: [Species]) -> Bool {
  plan = planned(season, all_species)
  Rain.all.all(rain => Outlook.of(plan, all_species, rain).short() == 0)
}

test "the size that's offered is enough with the extra beds, and a little less isn't" (
  low: Few,
  beds: Few,
  size: Few,
  loss: Few,
  fill: Few,
) {
  all_species = [acacia(), Species { ..moringa(), target: 333, sprouting: 67, survival: 83 }]
  var season = season_with(litres: 2500, bed_area: beds * 4)
  season.well.set_change(YieldChange { from: march + 12, litres: low * 100 })
  (level, lost) = (size * 7 * fill, if size == 0 { 0 } else { loss / 2 })
  season = with_cistern(season, size * 140, loss: lost, level: level)
  found = remedy_for(planned(season, all_species), all_species)
  offered = size_offered(season, all_species)
  season.bed_area += found.sum(it => if it.resource is :beds { it.amount } else { 0 })
  if offered is some(litres) {
    expect litres % 100 == 0 and litres > size * 140
    expect meets_every_target(with_cistern(season, litres, loss: lost, level: level), all_species)
    less = litres * 97 / 100 - 100
    expect less <= size * 140
      or not meets_every_target(with_cistern(season, less, loss: lost, level: level), all_species)
  } else if found.any(it => it.resource is :water) {
    vast = with_cistern(season, 1_000_000, loss: lost, level: level)
    expect not meets_every_target(vast, all_species)
  }
}

test "with a cistern, the remedy's litres are enough too" (
  litres: u8,
  size: u16,
  loss: Few,
  target: u8,
) {
  all_species = [acacia(), Species { ..moringa(), target, sprouting: 67, survival: 83 }]
  season = with_cistern(season_with(litres: Int(litres) * 10), size, loss: loss)
  nursery = nursery_of(season, all_species)
  expect does_its_job(nursery, remedy_in(nursery))
}

// When the solver always left a margin, it split a sowing here, and rounding lost a seedling.
test "a cistern doesn't spoil a remedy that's only just enough" {
  all_species = [acacia(), Species { ..moringa(), target: 2, sprouting: 67, survival: 83 }]
  nursery = nursery_of(with_cistern(season_with(litres: 1000), 1), all_species)
  expect does_its_job(nursery, remedy_in(nursery))
}

test "in rows, the remedy is enough too" (
  rows: (RowLength, RowLength),
  litres: u8,
  beds: u8,
  size: u16,
  target: u8,
) {
  all_species = [
    in_rows(acacia(), rows.0),
    in_rows(Species { ..moringa(), target, sprouting: 67, survival: 83 }, rows.1),
  ]
  season = season_with(litres: Int(litres) * 10, bed_area: beds)
  nursery = nursery_of(with_cistern(season, size, loss: 10), all_species)
  expect does_its_job(nursery, remedy_in(nursery))
}

// The beds hold 1,000 bags, and the well waters 1,000, so it's only the last row that's left out.
test "a last row that doesn't fit is a shortfall, with its cause and its remedy" {
  (season, resource, amount) = each(
    (season_with(bed_area: 10), Resource.beds, 1),
    (season_with(litres: 500), Resource.water, 10),
  )
  all_species = [in_rows(Species { ..acacia(), oldest: 30 }, 30)]
  plan = planned(season, all_species)
  expect plan.proposed.map(it => Int(it.bags)) == [990]
  line = Outlook.of(plan, all_species, :usual).lines[0]
  expect line.missing() == 6 and line.cause == :lack_of(resource)
  expect remedy_for(plan, all_species).map(it => (it.resource, it.amount)) == [(resource, amount)]
}

// Left to itself, the planner split a sowing here, and came up short with the remedy's litres.
test "a remedy that's only just enough for the rows is enough" {
  season = season_of([20, 22, 25], 3, 161)
  species = Species {
    ..acacia(),
    target: 44,
    youngest: 7,
    oldest: 10,
    sprouting: 46,
    survival: 85,
    water: 1.19,
  }

  nursery = nursery_of(with_cistern(season, 635, loss: 10), [in_rows(species, 30)])
  expect does_its_job(nursery, remedy_in(nursery))
}

test "the size that's offered has the water for the last row" {
  // 2,010 bags draw 1,010 L in each of the four dry weeks.
  expect size_offered(dry_june(), [in_rows(thirsty_acacia(), 30)]) == 4100
}
