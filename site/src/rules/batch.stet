// A batch is some bags of one species that are sown in the same week. This file says how many
// seedlings it gives, when they're ready, and what it uses in the meantime.
import json { Json }
import ./species { Bag, BagSize, Litres, Species }
import ./units { hundredths_per_litre, hundredths_per_square_metre }
import ./weeks { Week }

pub const max_bags = 1_000_000

pub type Bags = Int where 1 <= it <= max_bags, "Enter a whole number of bags from 1 to 1,000,000."
pub type Sprouts = Int where 0 <= it <= max_bags, "Enter a whole number from 0 to 1,000,000."

// In this week she took some of a batch's bags off the beds, and `left` stayed.
pub data Clearing { week: Week, left: Sprouts }

// How many bags really came up. `cleared_in` is the week in which the last of the rest were taken
// off the beds, and `earlier` has the clearings from before the count fell. A count that was saved
// with no `counted_in` is taken as older than any dry week.
pub data Count {
  sprouted: Sprouts,
  cleared_in: Week? = none,
  earlier: List<Clearing> = [],
  counted_in: Week? = none,
}

pub Count is Json

// Returns how many of the sown bags haven't been cleared when a week begins.
pub fn Count.bags_left(self, sown: Int, week: Int) -> Int {
  // It's what the fullest clearing before that week left, but never less than the count.
  spec is_cleared = @cleared_in is some(cleared_in) and cleared_in < week
  claim @sprouted <= result <= max(sown, @sprouted)
  claim every it in @earlier { it.week >= week or result <= max(it.left, @sprouted) }
  claim if is_cleared {
    result == @sprouted
  } else {
    result >= sown or any it in @earlier { it.week < week and result >= it.left }
  }

  if @cleared_in is some(cleared_in) and week > cleared_in { return @sprouted }
  var left = sown
  for clearing in @earlier {
    if clearing.week < week { left = min(left, clearing.left) }
  }

  max(left, @sprouted)
}

// Returns the count that takes this one's place. `is_cleared` says that no empty bag is left.
pub fn Count.recounted(self, sprouted: Sprouts, is_cleared: Bool, this_week: Week) -> Count {
  claim result.sprouted == sprouted and (result.cleared_in is not none) == is_cleared

  // No bag's water or room is given away until the week after she says that it's cleared.
  claim every sown: Int {
    every week: Int {
      if sown >= @sprouted and (week <= this_week or not is_cleared) {
        result.bags_left(sown, week) >= @bags_left(sown, week)
      }
    }
  }

  claim if is_cleared and (sprouted < @sprouted or @cleared_in is none) {
    result.cleared_in == this_week
  }

  // A lower count brings back no bag that she had cleared, in any week.
  claim every sown: Int {
    every week: Int {
      if sprouted < @sprouted { result.bags_left(sown, week) <= @bags_left(sown, week) }
    }
  }

  // A count that was raised shows that at least as many bags were left each time.
  var earlier = @earlier.map(it => Clearing { ..it, left: max(it.left, @sprouted) })
  var cleared_in = this_week
  if @cleared_in is some(week) {
    if sprouted < @sprouted {
      earlier.push(Clearing { week, left: @sprouted })
    } else {
      cleared_in = week
    }
  }

  Count { ..self, sprouted, cleared_in: if is_cleared { cleared_in } else { none }, earlier }
}

// A mistyped sowing date can leave a clearing before the real one, or in a week to come.
pub fn Count.cleared_between(self, sown_in: Week, this_week: Week) -> Count {
  claim if sown_in <= (@cleared_in else sown_in) <= this_week
      and @earlier.all(it => sown_in <= it.week <= this_week) {
    result == self
  }

  Count {
    ..self,
    cleared_in: @cleared_in.map(week => max(sown_in, min(week, this_week))),
    earlier: @earlier.map(it => Clearing { ..it, week: max(sown_in, min(it.week, this_week)) }),
  }
}

// A batch has an `own_bag` while its bags aren't of its species' size.
pub data Batch {
  species: Species,
  week: Week,
  bags: Bags,
  count: Count? = none,
  own_bag: Bag? = none,
} where (count?.sprouted else 0) <= bags

// Amounts of both are in hundredths of their unit.
pub table Resource | label: Str | unit: Str | hundredths_per_unit: Int {
  water            | "Water"    | "L"       | hundredths_per_litre
  beds             | "Beds"     | "m²"      | hundredths_per_square_metre
}

pub spec fn bags_to_a_square_metre(size: BagSize) -> Int {
  match size {
    :small => 100
    :medium => 50
    :large => 25
  }
}

pub fn Resource.per_bag(self, bag: Bag) -> Int {
  claim result > 0
  claim if self is :water { Litres.units(result) == bag.water }
  claim if self is :beds { result * bags_to_a_square_metre(bag.size) == 100 }

  match self {
    :water => bag.water.units
    :beds => bag.size.footprint
  }
}

pub fn Batch.bag(self) -> Bag {
  claim result.size == (@own_bag?.size else @species.bag)
  claim if result.size == @species.bag {
    result.water == @species.water
  } else {
    @own_bag == result
  }

  if @own_bag is some(own) and own.size != @species.bag { own } else { @species.usual_bag() }
}

pub fn Batch.sprouts(self) -> Int {
  claim 0 <= result <= @bags
  claim if @count is some(count) { result == count.sprouted }

  @count?.sprouted else @species.sprouts_from(@bags)
}

pub fn Batch.seedlings(self) -> Int {
  claim 0 <= result <= @sprouts()
  claim if @count is some(count) { result == count.sprouted * @species.survival / 100 }

  @species.survivors_of(@sprouts())
}

pub type Stage = too_young | ready | too_old

pub fn stage_at(species: Species, age: Int) -> Stage {
  if age < species.youngest { :too_young } else if age > species.oldest { :too_old } else { :ready }
}

pub fn Batch.stage(self, week: Int) -> Stage { stage_at(@species, week - @week) }

// Returns how many seedlings can be planted if the rains begin in this week.
pub fn Batch.ready(self, rain_week: Int) -> Int {
  spec is_of_age = @species.youngest <= rain_week - @week <= @species.oldest
  claim if not is_of_age { result == 0 }

  // A count replaces the estimate, whether it's better or worse, and even if it's zero.
  claim if is_of_age and @count is some(count) {
    result == count.sprouted * @species.survival / 100
  }

  claim if is_of_age and @count is none {
    result == @bags * @species.sprouting / 100 * @species.survival / 100
  }

  // The planters are never promised more seedlings than were seen, or than there are bags.
  claim 0 <= result <= (@count?.sprouted else @bags)

  if @stage(rain_week) is :ready { @seedlings() } else { 0 }
}

// A batch stays through the week of the rains, unless it has been thrown out as too old by then.
pub fn last_week(species: Species, sown_in: Int, rain_week: Int) -> Int {
  min(rain_week, sown_in + species.oldest)
}

// Returns how many of its bags need water and room in a week. Empty ones do too, to the end of the
// week in which they're cleared.
pub fn Batch.standing(self, week: Int, rain_week: Int) -> Int {
  spec is_in_beds = @week <= week <= rain_week and week - @week <= @species.oldest
  claim result == if is_in_beds { @count?.bags_left(@bags, week) else @bags } else { 0 }
  claim if is_in_beds { @sprouts() <= result <= @bags }

  // No seedling is counted on unless it has been provided for in every week of its life.
  claim if @week <= week <= rain_week { result >= @ready(rain_week) }

  if week < @week or week > last_week(@species, @week, rain_week) { return 0 }
  @count?.bags_left(@bags, week) else @bags
}

pub fn Batch.need(self, resource: Resource, week: Int, rain_week: Int) -> Int {
  // This is the planner's innermost sum, and making a Bag for every batch slows it.
  each_bag = match resource {
    _ if @own_bag is not none => resource.per_bag(@bag())
    :water => @species.water.units
    :beds => @species.bag.footprint
  }

  @standing(week, rain_week) * each_bag
}

pub spec fn needed(batches: [Batch], resource: Resource, week: Int, rain_week: Int) -> Int {
  batches.sum(batch => batch.standing(week, rain_week) * resource.per_bag(batch.bag()))
}

pub fn total_need(batches: [Batch], resource: Resource, week: Int, rain_week: Int) -> Int {
  claim result == needed(batches, resource, week, rain_week)

  batches.sum(batch => batch.need(resource, week, rain_week))
}
