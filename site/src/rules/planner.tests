import ./batch { Batch, Count }
import ./options { target_of }
import ./samples { acacia, march, moringa, season_with }
import ./season { Season }
import ./species { BagSize, Litres }

fn planned(
  season: Season,
  wanted: [Species],
  this_week: Int = march,
  locked: [Batch] = [],
) -> Plan {
  var plan = Plan(season, this_week, locked)
  fill(edit plan, wanted.map(target_of))
  plan
}

// Each batch as its weeks after March 1 and its bags.
fn sowings(plan: Plan) -> List<(Int, Int)> {
  plan.proposed.map(batch => (batch.week - march, Int(batch.bags))).sorted()
}

test "one batch serves all three rains if the species can wait, with weeks in hand" {
  patient = Species { ..acacia(), youngest: 8, oldest: 30 }
  expect sowings(planned(season_with(), [patient])) == [(3, 1000)]
}

test "a species that spoils quickly is sown twice" {
  expect sowings(planned(season_with(), [moringa()])) == [(8, 200), (12, 200)]
}

test "a poor count is made up, for the rains that there's still time for" {
  patient = Species { ..acacia(), oldest: 30 }
  poor = Batch { species: patient, week: march, bags: 1000, count: Count { sprouted: 400 } }
  plan = planned(season_with(), [patient], this_week: march + 3, locked: [poor])
  expect sowings(plan) == [(3, 500)]
  expect Rain.all.map(rain => plan.ready(1, rain)) == [300, 600, 600]
}

test "a shortage of beds is shared between species" {
  first = Species { ..acacia(), oldest: 30 }
  plan = planned(season_with(bed_area: 10), [first, Species { ..first, id: 2 }])
  expect [plan.ready(1, :usual), plan.ready(2, :usual)] == [300, 300]
}

test "nothing is proposed with no water, no species, no target or no time" {
  expect planned(season_with(litres: 0), [acacia()]).proposed.is_empty()
  expect planned(season_with(), []).proposed.is_empty()
  expect planned(season_with(), [Species { ..acacia(), target: 0 }]).proposed.is_empty()
  expect planned(season_with(), [acacia()], this_week: march + 500).proposed.is_empty()
}

test "the largest target at the worst rates fills the beds and no more" {
  hopeless = Species { ..acacia(), target: 1_000_000, oldest: 30, sprouting: 1, survival: 1 }
  plan = planned(season_with(litres: 10_000_000, bed_area: 10_000), [hopeless])
  expect plan.proposed.sum(batch => batch.bags) == 1_000_000
}

type Small = Int where 1 <= it <= 20

data Traits {
  target: Small,
  youngest: Small,
  wait: Small,
  rate: Small,
  thirst: Small,
  bag: BagSize,
}

fn species_from(id: Int, traits: Traits) -> Species {
  Species {
    ..acacia(),
    id,
    target: traits.target * 97,
    youngest: traits.youngest,
    oldest: traits.youngest + traits.wait / 2,
    sprouting: 40 + traits.rate * 3,
    water: Litres.units(traits.thirst * 10),
    bag: traits.bag,
  }
}

fn numbered(traits: [Traits]) -> List<Species> {
  List.filled_by(traits.size, i => species_from(i, traits[i]))
}

test "with plenty of everything, each target that there's time for is met" (traits: [Traits; 4]) {
  plan = planned(season_with(litres: 10_000_000, bed_area: 10_000), numbered(traits))
  for species in numbered(traits) {
    for rain in Rain.all {
      has_time = march + species.youngest <= plan.season.rains.week(rain)
      expect (plan.ready(species.id, rain) >= species.target) == has_time
    }
  }
}

test "no target is left short while there's room for a seedling" (
  traits: [Traits; 3],
  water: Small,
  beds: Small,
) {
  plan = planned(season_with(litres: water * 400, bed_area: beds * 8), numbered(traits))
  expect plan.proposed.all(batch => batch.seedlings() > 0)
  for species in numbered(traits) {
    for option in options_for(plan, species) {
      if option.serves.all(rain => plan.ready(species.id, rain) >= species.target) { continue }
      expect plan.room(species, option.week) < species.bags_for(1)
    }
  }
}

// The solver splits the second species' last sowing, and rounding once left it four short.
test "a sowing that the solver split is joined, and loses nothing" {
  quick = Traits { target: 1, youngest: 1, wait: 1, rate: 1, thirst: 1, bag: :medium }
  middling = Traits { ..quick, target: 3, youngest: 5, wait: 4 }
  slow = Traits { ..quick, youngest: 18, rate: 2, bag: :large }
  plan = planned(season_with(litres: 400, bed_area: 56), numbered([quick, middling, slow]))
  expect plan.proposed.count(batch => batch.species.id == 1) == 3
  expect Rain.all.map(rain => plan.ready(1, rain)) == [291, 291, 291]
}
