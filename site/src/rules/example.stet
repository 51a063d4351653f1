// The nursery that a first visit opens with. Its figures are plausible, but they aren't advice.
import time { Date }
import ./batch { Count }
import ./nursery { Change, Nursery, Sowing }
import ./options { weeks_to_sprout }
import ./season { Rains, Season, Well, YieldChange }
import ./species { BagSize, BagWater, Species }
import ./weeks

table Tree | title: Str | latin: Str | target: Int | ages: (Int, Int) | rates: (Int, Int)
    | water: BagWater | bag: BagSize {
  gum     | "Gum arabic"  | "Senegalia senegal"    | 2400 | (13, 20) | (80, 90) | 0.35 | :small
  gao     | "Gao"         | "Faidherbia albida"    | 1200 | (12, 16) | (75, 85) | 0.4  | :small
  date    | "Desert date" | "Balanites aegyptiaca" | 900  | (22, 32) | (65, 90) | 0.5  | :medium
  jujube  | "Jujube"      | "Ziziphus mauritiana"  | 800  | (14, 21) | (70, 85) | 0.4  | :small
  baobab  | "Baobab"      | "Adansonia digitata"   | 400  | (26, 40) | (60, 90) | 1.0  | :large
  moringa | "Moringa"     | "Moringa oleifera"     | 500  | (6, 10)  | (85, 90) | 0.9  | :medium
}

table substitutes_for(tree: Tree) -> List<Tree> {
  :gum     => [:gao]
  :gao     => [:gum]
  :date    => [:jujube]
  :jujube  => [:date]
  :baobab  => [:date, :moringa]
  :moringa => [:jujube]
}

// A new nursery numbers its species from 1, in the order that they're added.
fn Tree.id(self) -> Int { Int(self) + 1 }

fn Tree.species(self) -> Species {
  Species {
    id: @id(),
    name: @title,
    botanical_name: @latin,
    target: @target,
    youngest: @ages.0,
    oldest: @ages.1,
    sprouting: @rates.0,
    survival: @rates.1,
    water: @water,
    bag: @bag,
    substitutes: substitutes_for(self).map(tree => tree.id()),
  }
}

fn day_in(year: Int, month: Int, day: Int) -> Date {
  Date.of(year, month, day) else panic("every year has this day")
}

// The well falls as the dry season wears on.
fn season_in(by_clock: Int) -> Season {
  // A device's clock can be far out, and the page still has to open.
  year = by_clock.clamp(weeks.first_year, weeks.last_year)
  rains = Rains { early: day_in(year, 6, 7), usual: day_in(year, 6, 28), late: day_in(year, 7, 19) }
  changes = [(3, 6500), (4, 6000), (5, 5400), (6, 5000), (7, 4800)].map(((month, litres)) => {
    YieldChange { from: weeks.containing(day_in(year, month, 7)), litres }
  })

  Season { rains, bed_area: 175, well: Well { litres: 7000, changes } }
}

// The slow growers are sown before the new year. One batch came up badly and one well, and the last
// is left for the visitor to count.
fn sown_by(this_week: Int, early: Int) -> List<Sowing> {
  history: List<(Tree, Int, Int, Int?)> = [
    (:baobab, 29, 740, 310), (:date, 26, 1000, 820), (:date, 25, 540, none),
  ]
  var sown = List<Sowing>()
  for (tree, weeks_before, bags, sprouted) in history {
    var sowing = Sowing { species_id: tree.id(), week: early - weeks_before, bags }
    counted_in = sowing.week + weeks_to_sprout
    if counted_in < this_week {
      sowing.count = sprouted.map(it => Count { sprouted: it, cleared_in: counted_in, counted_in })
    }

    if sowing.week < this_week { sown.push(sowing) }
  }

  sown
}

// From April there's little left to show, so the example is of the next year.
pub fn nursery_for(today: Date) -> Nursery {
  var nursery = Nursery(season_in(if today.month < 4 { today.year } else { today.year + 1 }))
  (early, this_week) = (nursery.season.rains.week(:early), weeks.containing(today))
  sown = sown_by(this_week, early)
  changes = Tree.all.map(tree => Change.add_species(tree.species()))
    + sown.map(sowing => Change.lock(sowing, none))
  for change in changes {
    nursery.apply(change, this_week) catch _ { panic("the example has each species that it sows") }
  }

  nursery.mark_made_up()
  nursery
}

// A real nursery may be taken up at any time before its rains, and its well is its own.
pub fn empty_nursery(today: Date) -> Nursery {
  var season = season_in(if today.month < 7 { today.year } else { today.year + 1 })
  season.well.changes.clear()
  Nursery(season)
}

test "there's something to sow on any day of the year" {
  today = day_in(2027, each(1..=12), 20)
  expect not nursery_for(today).plan(weeks.containing(today)).proposed.is_empty()
}

test "there's a nursery to start from, whatever the clock says" (today: Date) {
  expect nursery_for(today).species.size == Tree.all.size
  expect empty_nursery(today).species.is_empty()
}

// The solver uses a third sowing, which once left the usual rains nine short for no reason.
test "in January, gao is sown twice, and meets its target for the usual rains" {
  today = day_in(2027, 1, 8)
  plan = nursery_for(today).plan(weeks.containing(today))
  expect plan.proposed.count(batch => batch.species.id == Tree.gao.id()) == 2
  expect plan.ready(Tree.gao.id(), :usual) >= Tree.gao.target
}
