// The sowing plan. Whatever suggests a batch, it only gets in through `propose`, which rounds it up
// to whole rows, and cuts it down to those that the well, the cistern and the beds can carry.
import ./batch { Bags, Batch, Resource, needed, total_need }
import ./season { Rain, Season }
import ./species { Species, one_litre }
import ./units { hundredths_per_litre }
import ./water { Water, lack, level_on }
import ./weeks { Week }

part proofs/plan

// Locked batches are facts, so they may need more than there is. Nothing is added to such a week.
pub type Plan {
  pub readonly season: Season,
  pub readonly this_week: Int,
  pub readonly locked: List<Batch>,
  pub readonly proposed: List<Batch>,
  // The water that the locked batches leave, which is worked out once as it may go back years.
  locked_water: List<Water>,
}
  // Whenever the rains come, no week that has a proposed batch in the beds lacks water or room, and
  // no other week lacks more than it would with the locked batches alone.
  claim every rain: Rain {
    every resource: Resource {
      every week: Int { fits(@season, @locked, @proposed, resource, week, rain) }
    }
  }
  // The plan never asks for a sowing in a week that has gone, and never makes up a count or a bag.
  // Each batch that it proposes is a whole number of its species' rows.
  claim every batch in @proposed { is_to_sow(batch, @this_week) }
  claim @locked_water.is_empty()
    or water.runs_to(@locked_water, @season, @locked, @season.rains.week(:late))
  // Planning changes nothing that's locked.
  claim every method { identical(self, Plan { ..old self, proposed: @proposed }) }

pub spec fn is_to_sow(it: Batch, this_week: Int) -> Bool {
  it.week >= this_week
    and it.count is none
    and it.own_bag is none
    and it.bags % it.species.bags_to_a_row == 0
}

spec fn fits(
  season: Season,
  locked: [Batch],
  proposed: [Batch],
  resource: Resource,
  week: Int,
  rain: Rain,
) -> Bool {
  rain_week = season.rains.week(rain)
  is_used = needed(proposed, resource, week, rain_week) > 0
  lack(season, locked + proposed, resource, week, rain_week)
    <= if is_used { 0 } else { lack(season, locked, resource, week, rain_week) }
}

// The same rule in the figures that the manager entered. It doesn't go by `supply` or `per_bag`, so
// a slip in their units can't hide here too.
pub proof fn fits_what_was_entered(plan: Plan, week: Int, rain: Rain) {
  spec rain_week = plan.season.rains.week(rain)
  spec batches = plan.locked + plan.proposed
  spec litres = plan.season.well.litres_in(week) + level_on(plan.season, batches, week, rain_week)

  require any it in plan.proposed { it.standing(week, rain_week) > 0 }

  claim centilitres(batches, week, rain_week) <= litres * one_litre.units
  claim square_centimetres(batches, week, rain_week) <= plan.season.bed_area * 10_000

  prove every resource: Resource { lack(plan.season, batches, resource, week, rain_week) == 0 } by {
    prove needed(plan.proposed, resource, week, rain_week) > 0
  }

  units_agree(batches, week, rain_week)
}

spec fn centilitres(batches: [Batch], week: Int, rain_week: Int) -> Int {
  batches.sum(it => it.standing(week, rain_week) * it.bag().water.units)
}

spec fn square_centimetres(batches: [Batch], week: Int, rain_week: Int) -> Int {
  batches.sum(
    it => it.standing(week, rain_week) * (10_000 / batch.bags_to_a_square_metre(it.bag().size))
  )
}

pub fn Plan.new(take season: Season, this_week: Int, take locked: List<Batch>) -> Plan {
  claim result.locked == locked and result.proposed.is_empty()

  var locked_water = List<Water>()
  if season.cistern.was_read() {
    first = max(this_week, season.rains.week(:early) - species.max_age)
    late_week = season.rains.week(:late)
    locked_water = water.course(season, locked, late_week, first, late_week + 1)
  }

  Plan { season, this_week, locked, proposed: [], locked_water }
}

// Returns whether she has one in any week that's still to be planned.
pub fn Plan.has_cistern(self) -> Bool { @locked_water.any(it => it.reading.size > 0) }

// Returns the water of each week from `first`, up to but not including `end`.
pub fn Plan.water_in(self, rain: Rain, first: Int, end: Int) -> List<Water> {
  water.course(@season, @locked + @proposed, @season.rains.week(rain), first, end)
}

// It goes by the late rains, as if the seedlings were still in the beds until then.
pub fn Plan.this_weeks_water(self) -> Water {
  water.in_week(@season, @locked + @proposed, @this_week, @season.rains.week(:late))
}

pub fn Plan.need(self, resource: Resource, week: Int, rain: Rain) -> Int {
  claim result == needed(@locked + @proposed, resource, week, @season.rains.week(rain))

  rain_week = @season.rains.week(rain)
  total_need(@locked, resource, week, rain_week) + total_need(@proposed, resource, week, rain_week)
}

spec fn Plan.unused(self, resource: Resource, week: Int, rain: Rain) -> Int {
  max(
    0,
    @season.supply(resource, week)
      - needed(@locked + @proposed, resource, week, @season.rains.week(rain)),
  )
}

// Returns what's left of the well's yield or the beds. It leaves out the cistern.
pub fn Plan.spare(self, resource: Resource, week: Int, rain: Rain) -> Int {
  claim result == @unused(resource, week, rain)

  max(0, @season.supply(resource, week) - @need(resource, week, rain))
}

// One resource would do for these proposals under the late rains, which keep the beds full longest.
spec fn lasts(season: Season, locked: [Batch], proposed: [Batch], resource: Resource) -> Bool {
  every week: Int { fits(season, locked, proposed, resource, week, :late) }
}

// It would do for this many more bags, and no room is held back: one more would be too many.
spec fn Plan.is_most(self, bags: Int, resource: Resource, species: Species, week: Week) -> Bool {
  0 <= bags <= batch.max_bags
    and (bags == 0
      or lasts(@season, @locked, @proposed + [Batch { species, week, bags }], resource))
    and (bags == batch.max_bags
      or not lasts(
        @season,
        @locked,
        @proposed + [Batch { species, week, bags: bags + 1 }],
        resource,
      ))
}

// Returns how many more bags one resource could carry, whenever the rains come.
pub fn Plan.room_in(self, resource: Resource, species: Species, sown_in: Week) -> Int {
  claim @is_most(result, resource, species, sown_in)

  if resource is :water and @season.cistern.was_read() {
    @room_with_cistern(species, sown_in)
  } else {
    room = @room_in_supply(resource, species, sown_in)
    if room > 0 {
      proof lasts_if_each_week_does(self, resource, Batch { species, week: sown_in, bags: room })
    }

    // The same lemma shows that one more bag is too many.
    if room < batch.max_bags {
      proof lasts_if_each_week_does(self, resource, Batch {
        species,
        week: sown_in,
        bags: room + 1,
      })
    }

    room
  }
}

// Where nothing is stored, it's the tightest week of the batch's life that decides.
fn Plan.room_in_supply(self, resource: Resource, species: Species, sown_in: Week) -> Int {
  spec last = batch.last_week(species, sown_in, @season.rains.week(:late))
  claim 0 <= result <= batch.max_bags
  claim every week in sown_in..=last {
    result * resource.per_bag(species.usual_bag()) <= @unused(resource, week, :late)
  }

  claim result == batch.max_bags or any week in sown_in..=last {
    (result + 1) * resource.per_bag(species.usual_bag()) > @unused(resource, week, :late)
  }

  var room = batch.max_bags
  for week in sown_in..=batch.last_week(species, sown_in, @season.rains.week(:late)) {
    room = min(room, @spare(resource, week, :late) / resource.per_bag(species.usual_bag()))
  }

  room
}

// Water that's drawn or never stored can be missed in any later week, and each week's level is
// rounded, so this searches by halves.
fn Plan.room_with_cistern(self, species: Species, sown_in: Week) -> Int {
  claim @is_most(result, :water, species, sown_in)

  late_week = @season.rains.week(:late)
  first = min(sown_in, @proposed.map(it => it.week).min() else sown_in)
  left = @locked_water_from(first)
  wanted = left.map(it => total_need(@proposed, :water, it.week, late_week))
  var added = Batch { species, week: sown_in, bags: 1 }
  var enough = 0, too_many = batch.max_bags + 1
  while enough + 1 < too_many {
    added.bags = (enough + too_many) / 2
    if @has_water_for(added, left, wanted) { enough = added.bags } else { too_many = added.bags }
  }

  enough
}

fn Plan.locked_water_from(self, first: Week) -> List<Water> {
  claim result.size == max(0, @season.rains.week(:late) + 1 - first)
  claim water.runs_to(result, @season, @locked, @season.rains.week(:late))

  late_week = @season.rains.week(:late)
  if @locked_water.first() is some(earliest) and earliest.week <= first <= late_week {
    return @locked_water[first - earliest.week..]
  }

  water.course(@season, @locked, late_week, first, late_week + 1)
}

// `left` is the water that the locked batches leave, from the first week that has any other batch,
// and `wanted` is what the proposals need in each of those weeks.
fn Plan.has_water_for(self, added: Batch, left: [Water], wanted: [Int]) -> Bool {
  spec rain_week = @season.rains.week(:late)
  spec first = rain_week + 1 - left.size
  spec batches = @proposed + [added]
  proved require water.runs_to(left, @season, @locked, rain_week)
  proved require every it in batches { it.week >= first }
  proved require wanted.size == left.size
    and every at, it in left { wanted[at] == needed(@proposed, :water, it.week, rain_week) }
  claim result == lasts(@season, @locked, batches, :water)

  late_week = @season.rains.week(:late)
  prove every week: Int {
    if week < first or week > rain_week { fits(@season, @locked, batches, :water, week, :late) }
  } by {
    if week < first { untouched_until(@season, @locked, batches, week, rain_week) }
  }

  var balance = 0
  for at, alone in left {
    invariant at == 0
      or balance == water.balance_in(@season, @locked + batches, first + at - 1, rain_week)
    invariant every week: Int {
      if week < first + at { fits(@season, @locked, batches, :water, week, :late) }
    }

    if at == 0 {
      proof untouched_until(@season, @locked, batches, alone.week, rain_week)
    }

    level = if at == 0 {
      alone.level
    } else {
      water.level_after(balance, alone.reading, alone.week)
    }

    extra = wanted[at] + added.need(:water, alone.week, late_week)
    balance = level * hundredths_per_litre + alone.spare - extra
    prove level == level_on(@season, @locked + batches, alone.week, rain_week)
    prove extra == needed(batches, :water, alone.week, rain_week)
    prove balance == water.balance_in(@season, @locked + batches, alone.week, rain_week)
    prove fits(@season, @locked, batches, :water, alone.week, :late)
      == (balance >= if extra > 0 { 0 } else { -alone.lacking() })
    if balance < if extra > 0 { 0 } else { -alone.lacking() } { return false }
  }

  true
}

// Returns how many more bags could be sown in a week, whenever the rains come.
pub fn Plan.room(self, species: Species, sown_in: Week) -> Int {
  claim every resource: Resource { result <= @room_in(resource, species, sown_in) }
  claim any resource: Resource { result == @room_in(resource, species, sown_in) }

  min(@room_in(:water, species, sown_in), @room_in(:beds, species, sown_in))
}

// Returns whether the whole rows that would fit are enough to give one seedling.
pub fn Plan.has_room_to_grow(self, species: Species, sown_in: Week) -> Bool {
  species.rounded_down(@room(species, sown_in)) >= species.bags_for(1)
}

// Rounds the wanted bags up to whole rows, and adds a batch with as many of those as there's room
// for, if there's room for any.
pub fn Plan.propose(edit self, species: Species, week: Week, wanted: Int) {
  spec row = species.bags_to_a_row
  spec most = species.rounded_down((old self).room(species, week))
  spec fitting = if week < old @this_week { 0 } else { min(species.rounded_up(wanted), most) }
  claim if fitting <= 0 {
    @proposed == old @proposed
  } else {
    @proposed == old @proposed + [Batch { species, week, bags: fitting }]
  }

  // A batch is only cut where one more row would be too many.
  claim if week >= @this_week and fitting < wanted and fitting + row <= batch.max_bags {
    not all_fit(@season, @locked, old @proposed + [Batch { species, week, bags: fitting + row }])
  }

  if week < @this_week { return }
  prove if fitting < wanted and fitting + row <= batch.max_bags {
    not all_fit(@season, @locked, @proposed + [Batch { species, week, bags: fitting + row }])
  } by {
    overfills_beyond_room(self, Batch { species, week, bags: fitting + row })
  }

  room = species.rounded_down(@room(species, week))
  bags = Bags.of(min(species.rounded_up(wanted), room)) else return
  proof fits_in_room(self, Batch { species, week, bags })
  @proposed.push(Batch { species, week, bags })
}

pub spec fn all_fit(season: Season, locked: [Batch], proposed: [Batch]) -> Bool {
  every rain: Rain {
    every resource: Resource {
      every week: Int { fits(season, locked, proposed, resource, week, rain) }
    }
  }
}

// Rebuilds a plan from the batches that were proposed earlier.
pub fn Plan.restore(season: Season, this_week: Int, locked: [Batch], saved: [Batch]) -> Plan {
  proved require every it in saved { is_to_sow(it, this_week) }
  claim identical(result.season, season)
    and result.this_week == this_week
    and result.locked == locked

  // If they still fit, the plan has them all, whole and in order.
  claim if all_fit(season, locked, saved) { result.proposed == saved }

  // Otherwise a batch is only cut or left out if there's no room for one more row of it.
  claim every it in saved {
    result.proposed.has(it) or is_crowded_out(season, locked, result.proposed, it)
  }

  // Nothing else gets in.
  claim every it in result.proposed {
    any whole in saved {
      whole.species == it.species and whole.week == it.week and whole.bags >= it.bags
    }
  }

  var plan = Plan(season, this_week, locked)
  for at, it in saved {
    invariant identical(plan.season, season)
      and plan.this_week == this_week
      and plan.locked == locked
    invariant if all_fit(season, locked, saved) { plan.proposed == saved[..at] }
    invariant every done in saved[..at] {
      plan.proposed.has(done) or is_crowded_out(season, locked, plan.proposed, done)
    }

    spec before = plan.proposed
    proof fewer_fit(season, locked, saved[..at + 1], saved[at + 1..], [])
    prove saved[..at] + [it] == saved[..at + 1] and saved[..at + 1] + saved[at + 1..] == saved
    plan.propose_again(it)
    prove every done in saved[..at] {
      if is_crowded_out(season, locked, before, done) {
        is_crowded_out(season, locked, plan.proposed, done)
      }
    } by {
      prove before + plan.proposed[before.size..] == plan.proposed
      fewer_fit(season, locked, before, plan.proposed[before.size..], [one_row_of(done)])
    }
  }

  plan
}

fn Plan.propose_again(edit self, it: Batch) {
  proved require is_to_sow(it, @this_week)
  claim (old @proposed).is_prefix_of(@proposed)
  claim if all_fit(@season, @locked, old @proposed + [it]) { @proposed == old @proposed + [it] }
  claim @proposed.has(it) or is_crowded_out(@season, @locked, @proposed, it)

  spec earlier = @proposed
  @propose(it.species, it.week, it.bags)
  spec added = @proposed[earlier.size..]
  spec too_many = added.sum(part => part.bags) + it.species.bags_to_a_row
  prove @proposed == earlier + added
    and @proposed + [one_row_of(it)] == earlier + (added + [one_row_of(it)])
  proof overfills(@season, @locked, earlier, it, too_many, [it])
  proof overfills(@season, @locked, earlier, it, too_many, added + [one_row_of(it)])
}

spec fn one_row_of(it: Batch) -> Batch {
  Batch { species: it.species, week: it.week, bags: it.species.bags_to_a_row }
}

pub spec fn is_crowded_out(season: Season, locked: [Batch], proposed: [Batch], it: Batch) -> Bool {
  not all_fit(season, locked, proposed + [one_row_of(it)])
}

// Locking one of its proposals leaves room for all the others.
pub proof fn fits_once_locked(plan: Plan, at: Size) {
  require at < plan.proposed.size

  spec locked = plan.locked + [plan.proposed[at]]
  claim all_fit(plan.season, locked, plan.proposed.without(at))

  prove every rain: Rain {
    every resource: Resource {
      every week: Int {
        fits(plan.season, locked, plan.proposed.without(at), resource, week, rain)
      }
    }
  } by {
    fits_week_once_locked(plan.season, plan.locked, plan.proposed, at, resource, week, rain)
  }
}

pub fn Plan.withdraw(edit self, position: Size) {
  require position < @proposed.size

  proof less_all_fit(@season, @locked, @proposed, @proposed.without(position))
  _ = @proposed.remove(position)
}

// The brief's rule for a species' total: only the batches that are within its age range, each by
// its count if it has one.
pub spec fn plantable(batches: [Batch], species_id: Int, rain_week: Int) -> Int {
  batches.sum(it => if it.species.id == species_id { plantable_from(it, rain_week) } else { 0 })
}

pub spec fn plantable_from(it: Batch, rain_week: Int) -> Int {
  if not (it.species.youngest <= rain_week - it.week <= it.species.oldest) { return 0 }
  if it.count is some(count) { return count.sprouted * it.species.survival / 100 }
  it.bags * it.species.sprouting / 100 * it.species.survival / 100
}

// Returns how many seedlings of a species can be planted when these rains begin.
pub fn Plan.ready(self, species_id: Int, rain: Rain) -> Int {
  claim result == plantable(@locked + @proposed, species_id, @season.rains.week(rain))
  claim result >= 0

  rain_week = @season.rains.week(rain)
  ready_among(@locked, species_id, rain_week) + ready_among(@proposed, species_id, rain_week)
}

fn ready_among(batches: [Batch], species_id: Int, rain_week: Int) -> Int {
  claim result == plantable(batches, species_id, rain_week)

  batches.sum(batch => if batch.species.id == species_id { batch.ready(rain_week) } else { 0 })
}
