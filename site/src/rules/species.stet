// What the manager knows about a species, and the estimates that follow from it.
import fields { Fields }
import json { Json }

pub const max_age = 104

pub type Name = Text where not it.is_empty()
pub type Target = Int where 0 <= it <= 1_000_000, "Enter a whole number from 0 to 1,000,000."
pub type Age = Int where 1 <= it <= max_age, "Enter a whole number of weeks from 1 to 104."
pub type Percent = Int where 1 <= it <= 100, "Enter a whole percentage from 1 to 100."
pub type RowLength = Int where 1 <= it <= 1000, "Enter a whole number of bags from 1 to 1,000."
pub type Litres = Decimal(2)
pub type BagWater = Litres where 0.01 <= it <= 50, "Enter from 0.01 to 50 litres."

pub const one_litre: Litres = 1

// A bag's footprint is in hundredths of a square metre.
pub table BagSize | label: Str | footprint: Int {
  small           | "Small"    | 1
  medium          | "Medium"   | 2
  large           | "Large"    | 4
}

// What one bag takes: its room, and its water for a week.
pub data Bag { size: BagSize, water: BagWater }
pub Bag is Json

// A seedling can be planted from `youngest` to `oldest` weeks after sowing. `sprouting` is the
// share of bags that come up, and `survival` the share of those that live until planting. `water`
// is for one bag for one week. `substitutes` has the ids of the species that may take its place.
pub data Species {
  key id: Int,
  name: Name,
  botanical_name: Text = "",
  target: Target,
  youngest: Age,
  oldest: Age,
  sprouting: Percent,
  survival: Percent,
  water: BagWater,
  bag: BagSize = :small,
  bags_to_a_row: RowLength = 1,
  substitutes: List<Int> = [],
} where youngest <= oldest

pub Species is Json
pub Species is Fields

pub spec fn have_distinct_ids(all: [Species]) -> Bool {
  every i, one in all {
    every j, other in all { i == j or one.id != other.id }
  }
}

pub fn Species.usual_bag(self) -> Bag { Bag { size: @bag, water: @water } }

// Returns what a batch in this bag has to keep, or none if it can follow its species.
pub fn Species.bag_to_keep(self, bag: Bag) -> Bag? {
  if bag.size == @bag { none } else { bag }
}

// Estimates round down, so that the plan never counts on part of a seedling.
pub fn Species.sprouts_from(self, bags: Int) -> Int { bags * @sprouting / 100 }

pub fn Species.survivors_of(self, sprouts: Int) -> Int { sprouts * @survival / 100 }

// Returns the fewest bags that are expected to give this many seedlings.
pub fn Species.bags_for(self, seedlings: Int) -> Int {
  require seedlings > 0
  claim @survivors_of(@sprouts_from(result)) >= seedlings
  claim @survivors_of(@sprouts_from(result - 1)) < seedlings

  sprouts = (seedlings * 100).ceil_div(@survival)
  (sprouts * 100).ceil_div(@sprouting)
}

pub fn Species.has_rows(self) -> Bool { @bags_to_a_row > 1 }

// Returns the bags in the fewest whole rows that hold this many.
pub fn Species.rounded_up(self, bags: Int) -> Int {
  claim result % @bags_to_a_row == 0 and bags <= result < bags + @bags_to_a_row

  bags.ceil_div(@bags_to_a_row) * @bags_to_a_row
}

// Returns the bags in the most whole rows that this many fill.
pub fn Species.rounded_down(self, bags: Int) -> Int {
  claim result % @bags_to_a_row == 0 and bags - @bags_to_a_row < result <= bags

  bags.floor_div(@bags_to_a_row) * @bags_to_a_row
}
