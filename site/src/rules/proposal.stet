// Makes the whole proposal: each species' own target first, and then substitutes in the room that's
// left. It also works out what the nursery would need in order to do better.
import ./batch { Resource }
import ./cistern { Reading, Volume }
import ./options { Goal, target_of }
import ./outlook { Outlook }
import ./plan { Plan }
import ./planner
import ./season { Rain, Season, Well }
import ./species { Species }
import ./units { hundred_percent }
import ./water { lack }
import ./weeks { Week }

pub fn sow_targets(edit plan: Plan, all_species: [Species]) {
  require plan.proposed.is_empty()

  // Near a limit, the planner may split a sowing, and have no room to round up both halves. A
  // remedy starts from the plan for plenty, so that plan has to be found wherever it fits.
  var unlimited = Plan(plenty(plan.season), plan.this_week, plan.locked)
  planner.fill(edit unlimited, all_species.map(target_of))
  var trial = copy plan
  for it in unlimited.proposed { trial.propose(it.species, it.week, it.bags) }
  if meets_targets(trial, all_species) {
    plan = trial
  } else {
    planner.fill(edit plan, all_species.map(target_of))
  }
}

// Uses any room that's left for the targets, and gives up no seedling that the plan already has.
pub fn add_to(edit plan: Plan, all_species: [Species]) {
  goals = all_species.map(species => Goal {
    species,
    wanted: Rain.all.map(rain => max(species.target, plan.ready(species.id, rain))),
  })

  planner.fill(edit plan, goals)
}

// Returns a season with the same rains, and the most beds and water that she could enter.
fn plenty(actual: Season) -> Season {
  Season {
    rains: actual.rains,
    bed_area: season.max_bed_area,
    well: Well { litres: season.max_yield },
  }
}

// Returns whether it meets every target that there's still time for.
fn meets_targets(plan: Plan, all_species: [Species]) -> Bool {
  lines = Rain.all.flat_map(rain => Outlook.of(plan, all_species, rain).lines)
  not lines.any(line => line.cause is some(:lack_of(_)))
}

// Rounding can leave a little uncovered, so each round tries the species that still have room.
pub fn sow_substitutes(edit plan: Plan, all_species: [Species]) {
  for _ in 0..all_species.size {
    goals = planner.goals_for_substitutes(plan, all_species)
    if goals.is_empty() { return }
    planner.fill(edit plan, goals)
  }
}

// Between two weeks, inclusive, a resource is exceeded by up to `amount` litres or square metres.
pub data Excess { key resource: Resource, amount: Int, first_week: Int, last_week: Int }

// How much more a plan needs in a week than `season` supplies or has stored, in hundredths.
spec fn over_by(plan: Plan, season: Season, resource: Resource, week: Int, rain: Rain) -> Int {
  lack(season, plan.locked + plan.proposed, resource, week, plan.season.rains.week(rain))
}

spec fn covers(excess: Excess, week: Int, hundredths: Int) -> Bool {
  excess.first_week <= week <= excess.last_week and excess.amount * 100 >= hundredths
}

// It begins and ends in weeks that late rains would overfill, and a smaller amount wouldn't do.
spec fn is_real(excess: Excess, plan: Plan, season: Season) -> Bool {
  plan.this_week <= excess.first_week
    and over_by(plan, season, excess.resource, excess.first_week, :late) > 0
    and over_by(plan, season, excess.resource, excess.last_week, :late) > 0
    and any week in excess.first_week..=excess.last_week {
      over_by(plan, season, excess.resource, week, :late) > (excess.amount - 1) * 100
    }
}

// Weeks that have gone are left out, since nothing can be done about them.
pub fn excesses(plan: Plan, season: Season) -> List<Excess> {
  // Whenever the rains come, no week from now on is overfull without her being told how badly.
  claim every resource: Resource {
    every rain: Rain {
      every week: Int {
        if week >= plan.this_week and over_by(plan, season, resource, week, rain) > 0 {
          any it in result {
            it.resource == resource
              and covers(it, week, over_by(plan, season, resource, week, rain))
          }
        }
      }
    }
  }

  claim every excess in result { is_real(excess, plan, season) }

  Resource.all.filter_map(resource => excess_of(resource, plan, season))
}

fn excess_of(resource: Resource, plan: Plan, season: Season) -> Excess? {
  claim every rain: Rain {
    every week: Int {
      if week >= plan.this_week and over_by(plan, season, resource, week, rain) > 0 {
        result is some(it) and covers(it, week, over_by(plan, season, resource, week, rain))
      }
    }
  }

  claim if result is some(it) { it.resource == resource and is_real(it, plan, season) }

  // No rains need more than the late ones, so it's enough to look at those.
  prove every rain: Rain {
    every week: Int {
      over_by(plan, season, resource, week, rain) <= over_by(plan, season, resource, week, :late)
    }
  } by {
    water.same_until_rains(
      season,
      plan.locked + plan.proposed,
      resource,
      week,
      plan.season.rains.week(rain),
      plan.season.rains.week(:late),
    )
  }

  batches = plan.locked + plan.proposed
  first_sown = try batches.map(batch => batch.week).min()
  (start, end) = (max(plan.this_week, first_sown), plan.season.rains.week(:late) + 1)
  prove every week: Int {
    if week < first_sown or week >= end { over_by(plan, season, resource, week, :late) <= 0 }
  }

  lacks = water.lacks(season, batches, resource, end - 1, start, end)
  var over = List<Int>(), most = 0
  for week in start..end {
    invariant every it in over {
      start <= it < week and over_by(plan, season, resource, it, :late) > 0
    }

    invariant every earlier in start..week {
      if over_by(plan, season, resource, earlier, :late) > 0 {
        over.size > 0
          and over[0] <= earlier <= over[over.size - 1]
          and over_by(plan, season, resource, earlier, :late) <= most
      }
    }

    invariant if over.is_empty() {
      most == 0
    } else {
      any it in over { over_by(plan, season, resource, it, :late) == most }
    }

    excess = lacks[week - start]
    if excess > 0 { over.push(week) }
    most = max(most, excess)
  }

  Excess {
    resource,
    amount: most.ceil_div(resource.hundredths_per_unit),
    first_week: try over.first(),
    last_week: try over.last(),
  }
}

// Returns extra water and beds that would meet every target that there's still time for. It starts
// from what the plan for plenty needs, and cuts that for as long as the planner can do with less.
// If even the most that she could enter isn't enough, there's no remedy to offer.
pub fn remedies(plan: Plan, all_species: [Species]) -> List<Excess> {
  claim result.is_empty() or does_job(result, plan, all_species)
  claim every at in 0..result.size { is_needed(result, at, plan, all_species) }

  unlimited = meeting_targets(plenty(plan.season), plan, all_species) else return []
  var found = excesses(unlimited, plan.season)
  if does_job([], plan, all_species) or not does_job(found, plan, all_species) { return [] }

  // Less of one can change how much of the other will do, so each cut starts the checks again.
  loop { found = lesser(found, plan, all_species) else return found }
}

// It wouldn't do its job with this part left out, or cut by a tenth.
spec fn is_needed(found: [Excess], at: Size, plan: Plan, all_species: [Species]) -> Bool {
  amount = found[at].amount
  not does_job(with_amount(found, at, 0), plan, all_species)
    and not does_job(with_amount(found, at, amount - amount.ceil_div(10)), plan, all_species)
}

// Returns a smaller remedy that does the job too, if it finds one.
fn lesser(found: [Excess], plan: Plan, all_species: [Species]) -> List<Excess>? {
  claim if result is some(less) {
    does_job(less, plan, all_species)
  } else {
    every at in 0..found.size { is_needed(found, at, plan, all_species) }
  }

  for at in 0..found.size {
    rest = with_amount(found, at, 0)
    if does_job(rest, plan, all_species) { return rest }
  }

  for at, it in found {
    var too_little = 0, enough = it.amount - it.amount.ceil_div(10)
    if not does_job(with_amount(found, at, enough), plan, all_species) { continue }
    while enough - too_little > max(1, enough / 50) {
      middle = (too_little + enough) / 2
      if does_job(with_amount(found, at, middle), plan, all_species) {
        enough = middle
      } else {
        too_little = middle
      }
    }

    return with_amount(found, at, enough)
  }

  none
}

// An amount of 0 leaves that part out.
fn with_amount(found: [Excess], at: Size, amount: Int) -> List<Excess> {
  var changed: List<Excess> = copy found
  if amount > 0 { changed[at].amount = amount } else { _ = changed.remove(at) }
  changed
}

// Returns whether the page would meet its targets, and warn of no week, once she had entered these.
fn does_job(found: [Excess], plan: Plan, all_species: [Species]) -> Bool {
  // With nothing to enter, it wouldn't replan.
  if found.is_empty() {
    return meets_targets(plan, all_species) and excesses(plan, plan.season).is_empty()
  }

  var entered = copy plan.season
  for it in found {
    match it.resource {
      :water => entered.well = entered.well.raised(it.amount, it.first_week, it.last_week)
      :beds => entered.bed_area = min(entered.bed_area + it.amount, season.max_bed_area)
    }
  }

  meeting_targets(entered, plan, all_species) is some(other)
    and excesses(other, other.season).is_empty()
}

// Replans for another season. Returns none if that misses a target that there's still time for.
fn meeting_targets(take season: Season, plan: Plan, all_species: [Species]) -> Plan? {
  var other = Plan(season, plan.this_week, plan.locked)
  sow_targets(edit other, all_species)
  if meets_targets(other, all_species) { other } else { none }
}

// A cistern is offered in steps of this many litres.
const litres_per_step = 100

// The search for one stops within this share of a size that's too small.
const percent_of_leeway = 1

// Returns the size of a bigger cistern that would do in place of the remedies' litres, if any
// would. Each size is tried on the planner itself.
pub fn size_instead(plan: Plan, all_species: [Species], remedies: [Excess]) -> Volume? {
  claim if result is some(size) {
    size % 100 == 0 and size > plan.season.cistern.as_of(plan.this_week).size
  }

  if not remedies.any(it => it.resource is :water) { return none }
  extra_beds = remedies.sum(it => if it.resource is :beds { it.amount } else { 0 })
  roomier = Season {
    ..plan.season,
    bed_area: min(plan.season.bed_area + extra_beds, season.max_bed_area),
  }

  now = plan.this_weeks_water()
  loss = if now.reading.size > 0 { now.reading.loss } else { 0 }
  largest = Reading {
    week: try Week.of(plan.this_week),
    size: cistern.max_size,
    loss,
    level: now.level,
  }

  // These are in steps.
  var too_small = now.reading.size / litres_per_step, enough = cistern.max_size / litres_per_step
  if too_small == enough or not would_do(largest, roomier, plan, all_species) { return none }
  while enough - too_small > max(1, enough * percent_of_leeway / hundred_percent) {
    middle = (too_small * enough).isqrt().clamp(too_small + 1, enough - 1)
    if would_do(
      Reading { ..largest, size: middle * litres_per_step },
      copy roomier,
      plan,
      all_species,
    ) {
      enough = middle
    } else {
      too_small = middle
    }
  }

  enough * litres_per_step
}

fn would_do(reading: Reading, take season: Season, plan: Plan, all_species: [Species]) -> Bool {
  season.cistern.record(reading)
  meeting_targets(season, plan, all_species) is not none
}
