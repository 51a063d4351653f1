// Works out what she'd have to find to end a shortage: more water or beds, or a bigger cistern.
// Each answer is tried on the planner itself, so these searches are slow.
import ./batch { Resource }
import ./cistern { Reading, Volume }
import ./overfull { Excess, excesses }
import ./plan { Plan }
import ./proposal { meets_targets, plenty }
import ./season { Season }
import ./species { Species }
import ./units { hundred_percent }
import ./weeks { Week }

// One part of a remedy: `amount` more litres in each of these weeks, or more square metres of beds.
// Beds can't be added for just some weeks, so theirs only say when they're needed.
pub data Increase { key resource: Resource, amount: Int, first_week: Int, last_week: Int }

// Returns the increases that would meet every target that there's still time for. It starts from
// what the plan for plenty needs, and cuts that for as long as the planner can do with less. If
// even the most that she could enter isn't enough, there's no remedy to offer.
pub fn remedy_for(plan: Plan, all_species: [Species]) -> List<Increase> {
  claim result.is_empty() or ends_shortage(result, plan, all_species)
  claim every at in 0..result.size { is_needed(result, at, plan, all_species) }

  unlimited = replanned(plenty(plan.season), plan, all_species)
  if not meets_targets(unlimited, all_species) { return [] }
  var found = excesses(unlimited, plan.season).map(increase_to_cover)
  if ends_shortage([], plan, all_species) or not ends_shortage(found, plan, all_species) {
    return []
  }

  // Less of one can change how much of the other will do, so each cut starts the checks again.
  loop { found = lesser(found, plan, all_species) else return found }
}

fn increase_to_cover(excess: Excess) -> Increase {
  Excess { resource, amount, first_week, last_week } = excess
  Increase { resource, amount, first_week, last_week }
}

// It wouldn't end the shortage with this part left out, or cut by a tenth.
spec fn is_needed(found: [Increase], at: Size, plan: Plan, all_species: [Species]) -> Bool {
  amount = found[at].amount
  not ends_shortage(with_amount(found, at, 0), plan, all_species)
    and not ends_shortage(with_amount(found, at, amount - amount.ceil_div(10)), plan, all_species)
}

// Halving stops once an amount that's too little is within this share of one that's enough.
const increase_leeway_percent = 2

// Returns a smaller remedy that ends the shortage too, if it finds one.
fn lesser(found: [Increase], plan: Plan, all_species: [Species]) -> List<Increase>? {
  claim if result is some(less) {
    ends_shortage(less, plan, all_species)
  } else {
    every at in 0..found.size { is_needed(found, at, plan, all_species) }
  }

  for at in 0..found.size {
    rest = with_amount(found, at, 0)
    if ends_shortage(rest, plan, all_species) { return rest }
  }

  for at, it in found {
    var too_little = 0, enough = it.amount - it.amount.ceil_div(10)
    if not ends_shortage(with_amount(found, at, enough), plan, all_species) { continue }
    while enough - too_little > max(1, enough * increase_leeway_percent / hundred_percent) {
      middle = (too_little + enough) / 2
      if ends_shortage(with_amount(found, at, middle), plan, all_species) {
        enough = middle
      } else {
        too_little = middle
      }
    }

    return with_amount(found, at, enough)
  }

  none
}

// An amount of 0 leaves that part out.
fn with_amount(found: [Increase], at: Size, amount: Int) -> List<Increase> {
  var changed: List<Increase> = copy found
  if amount > 0 { changed[at].amount = amount } else { _ = changed.remove(at) }
  changed
}

// Returns whether the page would meet its targets, and warn of no week, once she had entered these.
fn ends_shortage(found: [Increase], plan: Plan, all_species: [Species]) -> Bool {
  // With nothing to enter, it wouldn't replan.
  if found.is_empty() { return has_no_shortage(plan, all_species) }
  has_no_shortage(replanned(increased(plan.season, found), plan, all_species), all_species)
}

fn has_no_shortage(plan: Plan, all_species: [Species]) -> Bool {
  meets_targets(plan, all_species) and excesses(plan, plan.season).is_empty()
}

// Returns the season once she has entered these, up to the most that she can.
fn increased(take entered: Season, increases: [Increase]) -> Season {
  for it in increases {
    match it.resource {
      :water => entered.well = entered.well.raised(it.amount, it.first_week, it.last_week)
      :beds => entered.bed_area = min(entered.bed_area + it.amount, season.max_bed_area)
    }
  }

  entered
}

// Returns the plan that she'd get afresh in another season, with the same batches locked.
fn replanned(take season: Season, plan: Plan, all_species: [Species]) -> Plan {
  var other = Plan(season, plan.this_week, plan.locked)
  proposal.sow_targets(edit other, all_species)
  other
}

// A cistern is offered in steps of this many litres.
const litres_per_step = 100

// The search for one stops once a size that's too small is within this share of one that's enough.
const cistern_leeway_percent = 1

// Returns the size of a bigger cistern that would do in place of the remedy's litres, if any would.
pub fn cistern_instead(plan: Plan, all_species: [Species], remedy: [Increase]) -> Volume? {
  claim if result is some(size) {
    size % 100 == 0 and size > plan.season.cistern.as_of(plan.this_week).size
  }

  if not remedy.any(it => it.resource is :water) { return none }
  roomier = increased(plan.season, remedy.filter(it => it.resource is :beds))
  now = plan.this_weeks_water()
  loss = if now.reading.size > 0 { now.reading.loss } else { 0 }
  largest = Reading {
    week: try Week.of(plan.this_week),
    size: cistern.max_size,
    loss,
    level: now.level,
  }

  // These are in steps.
  var too_small = now.reading.size / litres_per_step, enough = cistern.max_size / litres_per_step
  if too_small == enough or not is_big_enough(largest, roomier, plan, all_species) { return none }
  while enough - too_small > max(1, enough * cistern_leeway_percent / hundred_percent) {
    middle = (too_small * enough).isqrt().clamp(too_small + 1, enough - 1)
    tried = Reading { ..largest, size: middle * litres_per_step }
    if is_big_enough(tried, copy roomier, plan, all_species) {
      enough = middle
    } else {
      too_small = middle
    }
  }

  enough * litres_per_step
}

// A cistern is judged by the targets alone, so it may leave a warning about locked batches.
fn is_big_enough(
  reading: Reading,
  take season: Season,
  plan: Plan,
  all_species: [Species],
) -> Bool {
  season.cistern.record(reading)
  meets_targets(replanned(season, plan, all_species), all_species)
}
