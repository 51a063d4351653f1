import ./batch { Batch, Count }
import ./options { target_of }
import ./samples {
  acacia, dry_june, in_rows, march, moringa, season_of, season_with, thirsty_acacia, with_cistern,
}
import ./season { Season }
import ./species { BagSize, Litres }

// It calls `fill` alone, where the page would first try the plan for plenty.
fn filled(season: Season, wanted: [Species], this_week: Int = march, locked: [Batch] = []) -> Plan {
  var plan = Plan(season, this_week, locked)
  fill(edit plan, wanted.map(target_of))
  plan
}

// Each batch as its weeks after March 1 and its bags.
fn sowings(plan: Plan) -> List<(Int, Int)> {
  plan.proposed.map(batch => (batch.week - march, Int(batch.bags))).sorted()
}

test "one batch serves all three rains if the species can wait, with weeks in hand" {
  patient = Species { ..acacia(), youngest: 8, oldest: 30 }
  expect sowings(filled(season_with(), [patient])) == [(3, 1000)]
}

test "a species that spoils quickly is sown twice" {
  expect sowings(filled(season_with(), [moringa()])) == [(8, 200), (12, 200)]
}

test "a poor count is made up, for the rains that there's still time for" {
  patient = Species { ..acacia(), oldest: 30 }
  poor = Batch { species: patient, week: march, bags: 1000, count: Count { sprouted: 400 } }
  plan = filled(season_with(), [patient], this_week: march + 3, locked: [poor])
  expect sowings(plan) == [(3, 500)]
  expect Rain.all.map(rain => plan.ready(1, rain)) == [300, 600, 600]
}

test "a shortage of beds is shared between species" {
  first = Species { ..acacia(), oldest: 30 }
  plan = filled(season_with(bed_area: 10), [first, Species { ..first, id: 2 }])
  expect [plan.ready(1, :usual), plan.ready(2, :usual)] == [300, 300]
}

test "nothing is proposed with no water, no species, no target or no time" {
  expect filled(season_with(litres: 0), [acacia()]).proposed.is_empty()
  expect filled(season_with(), []).proposed.is_empty()
  expect filled(season_with(), [Species { ..acacia(), target: 0 }]).proposed.is_empty()
  expect filled(season_with(), [acacia()], this_week: march + 500).proposed.is_empty()
}

test "the largest target at the worst rates fills the beds and no more" {
  hopeless = Species { ..acacia(), target: 1_000_000, oldest: 30, sprouting: 1, survival: 1 }
  plan = filled(season_with(litres: 10_000_000, bed_area: 10_000), [hopeless])
  expect plan.proposed.sum(batch => batch.bags) == 1_000_000
}

type Small = Int where 1 <= it <= 20

data Traits {
  target: Small,
  youngest: Small,
  wait: Small,
  rate: Small,
  thirst: Small,
  bag: BagSize,
  row: Small = 1,
}

fn species_from(id: Int, traits: Traits) -> Species {
  Species {
    ..acacia(),
    id,
    target: traits.target * 97,
    youngest: traits.youngest,
    oldest: traits.youngest + traits.wait / 2,
    sprouting: 40 + traits.rate * 3,
    water: Litres.units(traits.thirst * 10),
    bag: traits.bag,
    bags_to_a_row: traits.row * traits.row,
  }
}

fn numbered(traits: [Traits]) -> List<Species> {
  List.filled_by(traits.size, i => species_from(i, traits[i]))
}

test "with plenty of everything, each target that there's time for is met" (traits: [Traits; 4]) {
  plan = filled(season_with(litres: 10_000_000, bed_area: 10_000), numbered(traits))
  for species in numbered(traits) {
    for rain in Rain.all {
      has_time = march + species.youngest <= plan.season.rains.week(rain)
      expect (plan.ready(species.id, rain) >= species.target) == has_time
    }
  }
}

test "no target is left short while there's room for a seedling" (
  traits: [Traits; 3],
  water: Small,
  beds: Small,
  stored: (Small, Small)?,
) {
  var season = season_with(litres: water * 400, bed_area: beds * 8)
  if stored is some((size, loss)) {
    season = with_cistern(season, size * 500, loss: loss * 5 - 5)
  }

  plan = filled(season, numbered(traits))
  expect plan.proposed.all(batch => batch.seedlings() > 0)
  for species in numbered(traits) {
    for option in options_for(plan, species) {
      if option.serves.all(rain => plan.ready(species.id, rain) >= species.target) { continue }
      expect plan.room(species, option.week) < species.rounded_up(species.bags_for(1))
    }
  }
}

// The locked batch is too old for the late rains. It leaves 310 bags to sow for the others, and the
// late ones take 690 more. Rounded up one by one, those would be 400 and 700.
test "a row isn't sown if another batch's spare seedlings cover it" {
  patient = in_rows(Species { ..acacia(), oldest: 20 }, 100)
  plan =
    filled(season_with(), [patient], locked: [Batch { species: patient, week: march, bags: 690 }])
  expect plan.proposed.sum(batch => batch.bags) == 1000 and ready(plan, 1).all(it => it >= 600)
}

// The beds hold 1,000 bags. A row of the first species would take 900, for just 30 seedlings.
test "a row that's mostly spare doesn't crowd out another species' target" {
  patient = Species { ..acacia(), oldest: 30 }
  wanted = [
    in_rows(Species { ..patient, target: 30 }, 900),
    in_rows(Species { ..patient, id: 2, target: 540 }, 30),
  ]
  plan =
    filled(season_with(bed_area: 10), if each(false, true) { wanted } else { wanted.reversed() })
  expect ready(plan, 1) + ready(plan, 2) == [0, 0, 0, 540, 540, 540]
}

test "a shortage doesn't cost a small target its only row" {
  patient = in_rows(Species { ..acacia(), oldest: 30 }, 100)
  wanted = [patient, Species { ..patient, id: 2, target: 50 }]
  plan =
    filled(season_with(bed_area: 10), if each(false, true) { wanted } else { wanted.reversed() })
  expect ready(plan, 1) + ready(plan, 2) == [540, 540, 540, 60, 60, 60]
}

test "no row is proposed that every target could do without" (
  traits: [Traits; 3],
  water: Small,
  sown: Small,
) {
  wanted = numbered(traits)
  locked = wanted.map(species => Batch { species, week: march - 2, bags: sown * 37 })
  plan = filled(season_with(litres: water * 1000), wanted, locked: locked)
  for at, batch in plan.proposed {
    species = batch.species
    if species.bags_to_a_row == 1 { continue }
    var fewer = copy plan
    fewer.withdraw(at)
    fewer.propose(species, batch.week, batch.bags - species.bags_to_a_row)
    served = Rain.all.filter(rain => batch.ready(plan.season.rains.week(rain)) > 0)
    expect served.any(rain => fewer.ready(species.id, rain) < species.target)
  }
}

// The solver splits the second species' last sowing, and rounding once left it four short.
test "a sowing that the solver split is joined, and loses nothing" {
  quick = Traits { target: 1, youngest: 1, wait: 1, rate: 1, thirst: 1, bag: :medium }
  middling = Traits { ..quick, target: 3, youngest: 5, wait: 4 }
  slow = Traits { ..quick, youngest: 18, rate: 2, bag: :large }
  plan = filled(season_with(litres: 400, bed_area: 56), numbered([quick, middling, slow]))
  expect plan.proposed.count(batch => batch.species.id == 1) == 3
  expect Rain.all.map(rain => plan.ready(1, rain)) == [291, 291, 291]
}

fn ready(plan: Plan, id: Int) -> List<Int> { Rain.all.map(rain => plan.ready(id, rain)) }

test "stored water meets more of a target" {
  (size, loss, bags, seedlings) =
    each((0, 0, 1000, 600), (4000, 0, 2000, 1200), (2000, 0, 1500, 900), (2000, 10, 1381, 828))
  plan = filled(with_cistern(dry_june(), size, loss: loss), [thirsty_acacia()])
  expect sowings(plan) == [(0, bags)] and ready(plan, 1) == [seedlings, seedlings, seedlings]
}

test "stored water is used in whole rows" {
  plan = filled(with_cistern(dry_june(), 2000, loss: 10), [in_rows(thirsty_acacia(), 30)])
  expect sowings(plan) == [(0, 1380)]
}

test "a shortage of stored water is shared between species" {
  first = thirsty_acacia()
  plan = filled(with_cistern(dry_june(), 4000), [first, Species { ..first, id: 2 }])
  expect ready(plan, 1) + ready(plan, 2) == List.filled(6, 600)
}

test "a cistern that isn't needed moves no sowing" (size: Small, loss: Small) {
  season = with_cistern(season_with(), size * 500, loss: loss * 5 - 5)
  expect filled(season, [acacia(), moringa()]).proposed
    == filled(season_with(), [acacia(), moringa()]).proposed
}

test "a cistern that has gone changes no sowing" (traits: [Traits; 3], water: Small, beds: Small) {
  season = season_with(litres: water * 400, bed_area: beds * 8)
  cracked = with_cistern(with_cistern(season, 5000, level: 5000, weeks_on: -2), 0, loss: 10)
  expect filled(cracked, numbered(traits)).proposed == filled(season, numbered(traits)).proposed
}

// With no margin, the solver spent it all on sowing early, and rounding then lost a few seedlings.
test "once a cistern is big enough for every target, so is a bigger one" {
  wanted = [
    Species {
      id: 1,
      name: "A",
      target: 291,
      youngest: 4,
      oldest: 12,
      sprouting: 45,
      survival: 97,
      water: 1.13,
    },
    Species {
      id: 2,
      name: "B",
      target: 401,
      youngest: 10,
      oldest: 10,
      sprouting: 91,
      survival: 73,
      water: 0.95,
    },
    Species {
      id: 3,
      name: "C",
      target: 473,
      youngest: 11,
      oldest: 13,
      sprouting: 65,
      survival: 92,
      water: 1.27,
    },
  ]
  plan = filled(
    with_cistern(
      season_of([14, 14, 16], 1000, 2721, changes: [(15, 2639)]),
      each(14..40) * 100,
      loss: 10,
    ),
    wanted,
  )
  expect wanted.all(species => ready(plan, species.id).all(it => it >= species.target))
}

// With a margin of just one seedling, some of these sizes had no water for a last row.
test "once a cistern is big enough for every target in rows, so is a bigger one" {
  species = in_rows(
    Species {
      ..acacia(),
      target: 76,
      youngest: 5,
      oldest: 9,
      sprouting: 51,
      survival: 80,
      water: 1.28,
    },
    30,
  )
  season = season_of([14, 16, 20], 1000, 343, changes: [(21, 329)])
  is_enough = List.filled_by(40, step => {
    plan = filled(with_cistern(season, step * 100, loss: 10), [species])
    ready(plan, 1).all(it => it >= species.target)
  })

  expect is_enough.has(true) and is_enough == is_enough.sorted()
}

fn worth(plan: Plan, wanted: [Species]) -> Int {
  var total = 0
  for species in wanted {
    for seedlings in ready(plan, species.id) {
      for nth in 0..min(seedlings, species.target) {
        total += [64, 16, 4, 1][nth * 4 / species.target]
      }
    }
  }

  total
}

// What a leaky cistern keeps over many weeks is tiny, which once sent the solver astray.
test "a cistern that loses most of its water doesn't spoil the plan" {
  wanted = [acacia(), moringa(), Species { ..acacia(), id: 3, youngest: 30, oldest: 50, water: 2 }]
  season = season_of([50, 58, 66], 1000, each(900, 2000, 3100), changes: [(each(20, 45), 1500)])
  without = filled(season, wanted)
  plan = filled(with_cistern(season, 1_000_000, loss: each(50, 75, 90, 99)), wanted)
  expect worth(plan, wanted) >= worth(without, wanted) * 99 / 100
}
