// Chooses what to sow and when. Nothing here has to be right for the plan to be safe, since each
// choice goes through `Plan.propose`. It only decides how good the plan is.
import ./batch { Resource }
import ./options { Goal, Option, options_for }
import ./plan { Plan }
import ./rounding { Share }
import ./season { Rain }
import ./simplex { Activity, Program }
import ./species { Species }

// What a seedling is worth in each quarter of its target. The first are worth far more than the
// last, so a shortage is shared out, as long as there's room for a quarter of every target.
const worth_by_quarter = [64.0, 16.0, 4.0, 1.0]

// Proposes the batches that bring the plan as near to its goals as water and room allow.
pub fn fill(edit plan: Plan, goals: [Goal]) {
  options = goals.flat_map(goal => options_for(plan, goal.species))
  bags = program_for(plan, goals, options).solve()

  var shares = List<Share>()
  for i, option in options {
    seedlings = bags[i] * seedlings_per_bag(option.species)
    if seedlings >= 0.5 { shares.push(Share { option, seedlings }) }
  }

  rounding.propose_shares(edit plan, shares)
  rounding.gather(edit plan)
  plan = rounding.merged(plan)
  for goal in goals { rounding.top_up(edit plan, goal) }
}

fn seedlings_per_bag(species: Species) -> F64 {
  F64(species.sprouting * species.survival) / 10_000.0
}

// Its first activities are the options, in bags. The rest plant out the seedlings that those give.
fn program_for(plan: Plan, goals: [Goal], options: [Option]) -> Program {
  var program = Program()

  // Each of these limits says that no more are planted than were grown.
  var stocks = Map<(Int, Rain), Size>()
  for goal in goals {
    for rain in Rain.all { stocks[(goal.species.id, rain)] = program.add_limit(0.0) }
  }

  supplies = add_supplies(edit program, plan, options)
  for option in options {
    (species, seedlings) = (option.species, seedlings_per_bag(option.species))
    var usage = option.serves.map(rain => (stocks[(species.id, rain)], -seedlings))
    for week in option.week..=batch.last_week(species, option.week, plan.season.rains.week(:late)) {
      for resource in Resource.all {
        usage.push((supplies[(resource, week)], F64(resource.per_bag(species.usual_bag()))))
      }
    }

    program.add_activity(Activity { gain: -seedlings * cost_per_seedling(option), usage })
  }

  for goal in goals {
    for rain in Rain.all {
      id = goal.species.id
      add_planting(edit program, stocks[(id, rain)], plan.ready(id, rain), goal.wanted[Int(rain)])
    }
  }

  program
}

// Late rains keep the beds full for longest, so what fits them fits the others too.
fn add_supplies(
  edit program: Program,
  plan: Plan,
  options: [Option],
) -> Map<(Resource, Int), Size> {
  var supplies = Map<(Resource, Int), Size>()
  first = options.map(option => option.week).min() else return supplies
  for week in first..=plan.season.rains.week(:late) {
    for resource in Resource.all {
      supplies[(resource, week)] = program.add_limit(F64(plan.spare(resource, week, :late)))
    }
  }

  supplies
}

fn add_planting(edit program: Program, stock: Size, ready: Int, wanted: Int) {
  for quarter, worth in worth_by_quarter {
    missing = wanted * (quarter + 1) / 4 - max(ready, wanted * quarter / 4)
    if missing <= 0 { continue }
    limit = program.add_limit(F64(missing))
    program.add_activity(Activity { gain: worth, usage: [(stock, 1.0), (limit, 1.0)] })
  }
}

// This is far below any seedling's worth, so it only chooses among plans that plant as many. It
// favors growing fewer, and then sowing at the best time.
fn cost_per_seedling(option: Option) -> F64 { 0.01 + 0.00001 * F64(option.weeks_off) }
