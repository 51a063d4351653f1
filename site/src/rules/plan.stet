// The sowing plan. Whatever suggests a batch, it only gets in through `propose`, which cuts it down
// to what the well and the beds can carry.
import ./batch { Bags, Batch, Resource, needed, total_need }
import ./season { Rain, Season }
import ./species { Species, one_litre }
import ./weeks { Week }

part proofs/plan

// Locked batches are facts, so they may need more than there is. Nothing is added to such a week.
pub type Plan {
  pub readonly season: Season,
  pub readonly this_week: Int,
  pub readonly locked: List<Batch>,
  pub readonly proposed: List<Batch>,
}
  // Whenever the rains come, no week that has a proposed batch in the beds needs more water or
  // more room than there is.
  claim every rain: Rain {
    every resource: Resource {
      every week: Int { fits(@season, @locked, @proposed, resource, week, rain) }
    }
  }
  // The plan never asks for a sowing in a week that has gone, and never makes up a count or a bag.
  claim every batch in @proposed { is_to_sow(batch, @this_week) }
  // Planning changes nothing that's locked.
  claim every method { identical(self, Plan { ..old self, proposed: @proposed }) }

pub spec fn is_to_sow(it: Batch, this_week: Int) -> Bool {
  it.week >= this_week and it.count is none and it.own_bag is none
}

spec fn fits(
  season: Season,
  locked: [Batch],
  proposed: [Batch],
  resource: Resource,
  week: Int,
  rain: Rain,
) -> Bool {
  for_locked = needed(locked, resource, week, season.rains.week(rain))
  for_proposed = needed(proposed, resource, week, season.rains.week(rain))
  for_proposed == 0 or for_locked + for_proposed <= season.supply(resource, week)
}

// The same rule in the figures that the manager entered. It doesn't go by `supply` or `per_bag`, so
// a slip in their units can't hide here too.
pub proof fn fits_what_was_entered(plan: Plan, week: Int, rain: Rain) {
  spec rain_week = plan.season.rains.week(rain)
  spec batches = plan.locked + plan.proposed

  require any it in plan.proposed { it.standing(week, rain_week) > 0 }

  claim centilitres(batches, week, rain_week) <= plan.season.well.litres_in(week) * one_litre.units
  claim square_centimetres(batches, week, rain_week) <= plan.season.bed_area * 10_000

  prove every resource: Resource {
    needed(batches, resource, week, rain_week) <= plan.season.supply(resource, week)
  } by {
    prove needed(plan.proposed, resource, week, rain_week) > 0
    prove fits(plan.season, plan.locked, plan.proposed, resource, week, rain)
  }

  units_agree(batches, week, rain_week)
}

spec fn centilitres(batches: [Batch], week: Int, rain_week: Int) -> Int {
  batches.sum(it => it.standing(week, rain_week) * it.bag().water.units)
}

spec fn square_centimetres(batches: [Batch], week: Int, rain_week: Int) -> Int {
  batches.sum(
    it => it.standing(week, rain_week) * (10_000 / batch.bags_to_a_square_metre(it.bag().size))
  )
}

pub fn Plan.new(take season: Season, this_week: Int, take locked: List<Batch>) -> Plan {
  claim result.locked == locked and result.proposed.is_empty()

  Plan { season, this_week, locked, proposed: [] }
}

pub fn Plan.need(self, resource: Resource, week: Int, rain: Rain) -> Int {
  claim result == needed(@locked + @proposed, resource, week, @season.rains.week(rain))

  rain_week = @season.rains.week(rain)
  total_need(@locked, resource, week, rain_week) + total_need(@proposed, resource, week, rain_week)
}

pub fn Plan.spare(self, resource: Resource, week: Int, rain: Rain) -> Int {
  max(0, @season.supply(resource, week) - @need(resource, week, rain))
}

// Returns how many more bags one resource could carry from their sowing to these rains.
pub fn Plan.room_in(self, resource: Resource, species: Species, sown_in: Week, rain: Rain) -> Int {
  spec last = batch.last_week(species, sown_in, @season.rains.week(rain))
  claim 0 <= result <= batch.max_bags
  claim every week in sown_in..=last {
    result * resource.per_bag(species.usual_bag()) <= @spare(resource, week, rain)
  }

  // No room is held back: one more bag would be too many in some week.
  claim result == batch.max_bags or any week in sown_in..=last {
    (result + 1) * resource.per_bag(species.usual_bag()) > @spare(resource, week, rain)
  }

  claim result == batch.max_bags
    or are_too_many(@season, @locked + @proposed, species, sown_in, result + 1)

  var room = batch.max_bags
  for week in sown_in..=batch.last_week(species, sown_in, @season.rains.week(rain)) {
    room = min(room, @spare(resource, week, rain) / resource.per_bag(species.usual_bag()))
  }

  room
}

// Returns how many more bags could be sown in a week, whenever the rains come.
pub fn Plan.room(self, species: Species, sown_in: Week) -> Int {
  claim every rain: Rain {
    every resource: Resource { result <= @room_in(resource, species, sown_in, rain) }
  }

  claim any rain: Rain {
    any resource: Resource { result == @room_in(resource, species, sown_in, rain) }
  }

  early = @room_until(:early, species, sown_in)
  usual = @room_until(:usual, species, sown_in)
  late = @room_until(:late, species, sown_in)
  min(early, min(usual, late))
}

fn Plan.room_until(self, rain: Rain, species: Species, sown_in: Week) -> Int {
  min(@room_in(:water, species, sown_in, rain), @room_in(:beds, species, sown_in, rain))
}

// Adds a batch with as many of the wanted bags as there's room for, if there's room for any.
pub fn Plan.propose(edit self, species: Species, week: Week, wanted: Int) {
  spec fitting = if week < old @this_week { 0 } else { min(wanted, (old self).room(species, week)) }
  claim if fitting <= 0 {
    @proposed == old @proposed
  } else {
    @proposed == old @proposed + [Batch { species, week, bags: fitting }]
  }

  // A batch is only cut where one more bag would be too many.
  claim if week >= @this_week and fitting < wanted <= batch.max_bags {
    are_too_many(@season, @locked + old @proposed, species, week, fitting + 1)
  }

  if week < @this_week { return }
  bags = Bags.of(min(wanted, @room(species, week))) else return
  added = Batch { species, week, bags }
  prove every rain: Rain {
    every resource: Resource {
      every later: Int {
        has_room(@season, @locked, @proposed, added, resource, later, rain)
      }
    }
  } by {
    prove resource.per_bag(added.bag()) == resource.per_bag(species.usual_bag())
    prove bags <= @room_in(resource, species, week, rain)
    prove if added.standing(later, @season.rains.week(rain)) > 0 {
      bags * resource.per_bag(species.usual_bag()) <= @spare(resource, later, rain)
    }
  }

  @proposed.push(added)
}

// In any week, the added batch needs nothing, or else no more than the others leave.
spec fn has_room(
  season: Season,
  locked: [Batch],
  proposed: [Batch],
  added: Batch,
  resource: Resource,
  week: Int,
  rain: Rain,
) -> Bool {
  rain_week = season.rains.week(rain)
  extra = added.standing(week, rain_week) * resource.per_bag(added.bag())
  others = needed(locked, resource, week, rain_week) + needed(proposed, resource, week, rain_week)
  extra == 0 or others + extra <= season.supply(resource, week)
}

pub spec fn all_fit(season: Season, locked: [Batch], proposed: [Batch]) -> Bool {
  every rain: Rain {
    every resource: Resource {
      every week: Int { fits(season, locked, proposed, resource, week, rain) }
    }
  }
}

// Rebuilds a plan from the batches that were proposed earlier.
pub fn Plan.restore(season: Season, this_week: Int, locked: [Batch], saved: [Batch]) -> Plan {
  proved require every it in saved { is_to_sow(it, this_week) }
  claim result.season == season and result.this_week == this_week and result.locked == locked

  // If they still fit, the plan has them all, whole and in order.
  claim if all_fit(season, locked, saved) { result.proposed == saved }

  // Otherwise a batch is only cut or left out if there's no room for one more bag of it.
  claim every it in saved {
    result.proposed.has(it) or is_crowded_out(season, locked, result.proposed, it)
  }

  // Nothing else gets in.
  claim every it in result.proposed {
    any whole in saved {
      whole.species == it.species and whole.week == it.week and whole.bags >= it.bags
    }
  }

  var plan = Plan(season, this_week, locked)
  for at, it in saved {
    invariant plan.season == season and plan.this_week == this_week and plan.locked == locked
    invariant if all_fit(season, locked, saved) { plan.proposed == saved[..at] }
    invariant every done in saved[..at] {
      plan.proposed.has(done) or is_crowded_out(season, locked, plan.proposed, done)
    }

    spec before = plan.proposed
    proof fewer_fit(season, locked, saved[..at + 1], saved[at + 1..], [])
    prove saved[..at] + [it] == saved[..at + 1] and saved[..at + 1] + saved[at + 1..] == saved
    plan.propose_again(it)
    prove every done in saved[..at] {
      if is_crowded_out(season, locked, before, done) {
        is_crowded_out(season, locked, plan.proposed, done)
      }
    } by {
      prove before + plan.proposed[before.size..] == plan.proposed
      fewer_fit(season, locked, before, plan.proposed[before.size..], [one_bag_of(done)])
    }
  }

  plan
}

fn Plan.propose_again(edit self, it: Batch) {
  proved require is_to_sow(it, @this_week)
  claim (old @proposed).is_prefix_of(@proposed)
  claim if all_fit(@season, @locked, old @proposed + [it]) { @proposed == old @proposed + [it] }
  claim @proposed.has(it) or is_crowded_out(@season, @locked, @proposed, it)

  spec earlier = @proposed
  @propose(it.species, it.week, it.bags)
  spec added = @proposed[earlier.size..]
  spec too_many = added.sum(part => part.bags) + 1
  prove @proposed == earlier + added
    and @proposed + [one_bag_of(it)] == earlier + (added + [one_bag_of(it)])
  proof overfills(@season, @locked, earlier, it, too_many, [it])
  proof overfills(@season, @locked, earlier, it, too_many, added + [one_bag_of(it)])
}

// In some week of their life, this many bags would need more than the others leave.
spec fn are_too_many(
  season: Season,
  others: [Batch],
  species: Species,
  sown_in: Int,
  bags: Int,
) -> Bool {
  any rain: Rain {
    any resource: Resource {
      any week: Int {
        are_too_many_in(season, others, species, sown_in, bags, resource, week, rain)
      }
    }
  }
}

spec fn are_too_many_in(
  season: Season,
  others: [Batch],
  species: Species,
  sown_in: Int,
  bags: Int,
  resource: Resource,
  week: Int,
  rain: Rain,
) -> Bool {
  rain_week = season.rains.week(rain)
  spare = max(0, season.supply(resource, week) - needed(others, resource, week, rain_week))
  sown_in <= week <= min(rain_week, sown_in + species.oldest)
    and bags * resource.per_bag(species.usual_bag()) > spare
}

spec fn one_bag_of(it: Batch) -> Batch { Batch { species: it.species, week: it.week, bags: 1 } }

pub spec fn is_crowded_out(season: Season, locked: [Batch], proposed: [Batch], it: Batch) -> Bool {
  not all_fit(season, locked, proposed + [one_bag_of(it)])
}

// Locking one of its proposals leaves room for all the others.
pub proof fn fits_once_locked(plan: Plan, at: Size) {
  require at < plan.proposed.size

  spec locked = plan.locked + [plan.proposed[at]]
  claim all_fit(plan.season, locked, plan.proposed.without(at))

  prove every rain: Rain {
    every resource: Resource {
      every week: Int {
        fits(plan.season, locked, plan.proposed.without(at), resource, week, rain)
      }
    }
  } by {
    prove fits(plan.season, plan.locked, plan.proposed, resource, week, rain)
  }
}

pub fn Plan.withdraw(edit self, position: Size) {
  require position < @proposed.size

  _ = @proposed.remove(position)
}

// The brief's rule for a species' total: only the batches that are within its age range, each by
// its count if it has one.
pub spec fn plantable(batches: [Batch], species_id: Int, rain_week: Int) -> Int {
  batches.sum(it => if it.species.id == species_id { plantable_from(it, rain_week) } else { 0 })
}

pub spec fn plantable_from(it: Batch, rain_week: Int) -> Int {
  if not (it.species.youngest <= rain_week - it.week <= it.species.oldest) { return 0 }
  if it.count is some(count) { return count.sprouted * it.species.survival / 100 }
  it.bags * it.species.sprouting / 100 * it.species.survival / 100
}

// Returns how many seedlings of a species can be planted when these rains begin.
pub fn Plan.ready(self, species_id: Int, rain: Rain) -> Int {
  claim result == plantable(@locked + @proposed, species_id, @season.rains.week(rain))
  claim result >= 0

  rain_week = @season.rains.week(rain)
  ready_among(@locked, species_id, rain_week) + ready_among(@proposed, species_id, rain_week)
}

fn ready_among(batches: [Batch], species_id: Int, rain_week: Int) -> Int {
  claim result == plantable(batches, species_id, rain_week)

  batches.sum(batch => if batch.species.id == species_id { batch.ready(rain_week) } else { 0 })
}
