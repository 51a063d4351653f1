// Makes the whole proposal: each species' own target first, and then substitutes in the room that's
// left.
import ./options { Goal, target_of }
import ./outlook { Outlook }
import ./plan { Plan }
import ./planner
import ./season { Rain, Season, Well }
import ./species { Species }

pub fn sow_targets(edit plan: Plan, all_species: [Species]) {
  require plan.proposed.is_empty()

  // Near a limit, the planner may split a sowing, and have no room to round up both halves. A
  // remedy starts from the plan for plenty, so that plan has to be found wherever it fits.
  var unlimited = Plan(plenty(plan.season), plan.this_week, plan.locked)
  planner.fill(edit unlimited, all_species.map(target_of))
  var trial = copy plan
  for it in unlimited.proposed { trial.propose(it.species, it.week, it.bags) }
  if meets_targets(trial, all_species) {
    plan = trial
  } else {
    planner.fill(edit plan, all_species.map(target_of))
  }
}

// Uses any room that's left for the targets, and gives up no seedling that the plan already has.
pub fn add_to(edit plan: Plan, all_species: [Species]) {
  goals = all_species.map(species => Goal {
    species,
    wanted: Rain.all.map(rain => max(species.target, plan.ready(species.id, rain))),
  })

  planner.fill(edit plan, goals)
}

// Returns a season with the same rains, and the most beds and water that she could enter.
pub fn plenty(actual: Season) -> Season {
  Season {
    rains: actual.rains,
    bed_area: season.max_bed_area,
    well: Well { litres: season.max_yield },
  }
}

// Returns whether it meets every target that there's still time for.
pub fn meets_targets(plan: Plan, all_species: [Species]) -> Bool {
  lines = Rain.all.flat_map(rain => Outlook.of(plan, all_species, rain).lines)
  not lines.any(line => line.cause is some(:lack_of(_)))
}

// Rounding can leave a little uncovered, so each round tries the species that still have room.
pub fn sow_substitutes(edit plan: Plan, all_species: [Species]) {
  for _ in 0..all_species.size {
    goals = planner.goals_for_substitutes(plan, all_species)
    if goals.is_empty() { return }
    planner.fill(edit plan, goals)
  }
}
