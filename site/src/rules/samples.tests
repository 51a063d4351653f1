// The species, seasons and nurseries that the tests share.
import random
import ./batch { Batch }
import ./cistern { Loss, Reading, Volume }
import ./nursery { Nursery, Sowing }
import ./outlook { Outlook }
import ./plan { Plan }
import ./proposal
import ./season { BedArea, Rain, Rains, Season, Well, Yield, YieldChange }
import ./species { BagSize, BagWater, Litres, RowLength, Species }
import ./weeks

// The week of Monday, March 1, 2027, which is also where a page test's clock starts.
pub const march = 2983

expect "{weeks.monday(march)}" == "2027-03-01"

pub type Few = Int where 0 <= it <= 20

// The early, usual and late rains begin on the Mondays this many weeks after March 1.
pub fn rains_of(rain_weeks: [Int; 3]) -> Rains {
  dates = rain_weeks.map(on => weeks.monday(march + on))
  Rains { early: dates[0], usual: dates[1], late: dates[2] }
}

// June 7, 14 and 21.
pub const june_rains = [14, 15, 16]

// The rains and the well's changes are given in weeks after March 1.
pub fn season_of(
  rain_weeks: [Int; 3],
  bed_area: BedArea,
  litres: Yield,
  changes: List<(Int, Int)> = [],
) -> Season {
  Season {
    rains: rains_of(rain_weeks),
    bed_area,
    well: Well {
      litres,
      changes: changes.map(it => YieldChange { from: march + it.0, litres: it.1 }),
    },
  }
}

// The rains may begin on June 7, June 28 or July 26.
pub fn season_with(litres: Yield = 100_000, bed_area: BedArea = 1000) -> Season {
  season_of([14, 17, 21], bed_area, litres)
}

// A hundred bags give 80 sprouts and 60 seedlings.
pub fn acacia() -> Species {
  Species {
    id: 1,
    name: "Acacia",
    target: 600,
    youngest: 12,
    oldest: 18,
    sprouting: 80,
    survival: 75,
    water: 0.5,
  }
}

// A hundred bags give 50 seedlings, which spoil quickly.
pub fn moringa() -> Species {
  Species {
    id: 2,
    name: "Moringa",
    target: 100,
    youngest: 6,
    oldest: 9,
    sprouting: 50,
    survival: 100,
    water: 1.5,
    bag: :medium,
  }
}

pub fn in_rows(species: Species, bags_to_a_row: RowLength) -> Species {
  Species { ..species, bags_to_a_row }
}

// No change can lock a batch ahead of its week, but a nursery may have been saved with one.
pub fn save_ahead(edit nursery: Nursery, sowing: Sowing) {
  nursery.apply(:lock(sowing, none), sowing.week)
  nursery.replan_for_week(march)
}

// The rains are `june_rains`. The well gives 3,000 L a week, and 1,000 L from May 31.
pub fn dry_june() -> Season { season_of(june_rains, 100, 3000, changes: [(13, 1000)]) }

pub fn with_cistern(
  take season: Season,
  size: Volume,
  loss: Loss = 0,
  level: Volume = 0,
  weeks_on: Int = 0,
) -> Season {
  season.cistern.record(Reading { week: march + weeks_on, size, loss, level })
  season
}

// Its target takes 2,000 large bags, at a litre a week each.
pub fn thirsty_acacia() -> Species { Species { ..acacia(), target: 1200, water: 1, bag: :large } }

pub fn thirsty_batch(bags: Int) -> Batch { Batch { species: thirsty_acacia(), week: march, bags } }

// `rates` are the percentages that sprout and that survive.
pub fn tree(
  name: Str,
  target: Int,
  ages: (Int, Int),
  rates: (Int, Int),
  water: BagWater,
  bag: BagSize,
  accepts: List<Int> = [],
) -> Species {
  Species {
    id: 0,
    name,
    target,
    youngest: ages.0,
    oldest: ages.1,
    sprouting: rates.0,
    survival: rates.1,
    water,
    bag,
    substitutes: accepts,
  }
}

// The species are numbered from 1, in this order.
pub fn nursery_of(
  season: Season,
  all_species: [Species],
  sows_substitutes: Bool = false,
) -> Nursery {
  var nursery = Nursery(season)
  for species in all_species { nursery.apply(:add_species(species), march) }

  nursery.apply(:sow_substitutes(sows_substitutes), march)
  nursery
}

// Returns the proposals for the species' own targets, with nothing locked.
pub fn planned(season: Season, all_species: [Species], this_week: Int = march) -> Plan {
  var plan = Plan(season, this_week, [])
  proposal.sow_targets(edit plan, all_species)
  plan
}

// Returns what the page shows for each of the rains, in the week that was last planned.
pub fn outlooks(nursery: Nursery) -> List<Outlook> {
  plan = nursery.plan(nursery.planned_in else march)
  Rain.all.map(rain => Outlook.of(plan, nursery.all_species(), rain))
}

pub fn missing(nursery: Nursery) -> List<Int> { outlooks(nursery).map(it => it.missing()) }

// Returns a nursery of up to four species, which is often short of water, beds or time. Some have
// rows, a cistern or extra substitutes.
pub fn drawn(seed: Int) -> Nursery {
  var rng = random.new(seed)
  (count, has_rows) = (rng.between(1, 4), rng.chance(0.5))
  var all_species = List<Species>()
  for id in 1..=count {
    youngest = rng.between(5, 18)
    species = tree(
      "Tree {id}",
      rng.between(1, 18) * 100,
      (youngest, youngest + rng.between(1, 9)),
      (rng.between(45, 95), rng.between(55, 100)),
      Litres.units(rng.between(30, 150)),
      BagSize.all[rng.below(3)],
      accepts: [1, 2, 3, 4].filter(other => other <= count and other != id and rng.chance(0.6)),
    )
    all_species.push(in_rows(species, if has_rows { rng.between(1, 100) } else { 1 }))
  }

  early = rng.between(11, 20)
  usual = early + rng.between(0, 4)
  litres = count * rng.between(500, 3500)
  var season = season_of(
    [early, usual, usual + rng.between(0, 4)],
    count * rng.between(15, 90),
    litres,
    changes: [(rng.between(8, 24), litres * rng.between(40, 110) / 100)],
  )
  if rng.chance(0.25) {
    season = with_cistern(season, rng.between(1, 80) * 100, loss: rng.between(0, 20))
  }

  nursery_of(season, all_species, sows_substitutes: rng.chance(0.5))
}
