// Chooses what to sow and when. Nothing here has to be right for the plan to be safe, since each
// choice goes through `Plan.propose`. It only decides how good the plan is.
import ./batch { Resource }
import ./options { Goal, Option, options_for }
import ./outlook
import ./plan { Plan }
import ./rounding { Share }
import ./season { Rain }
import ./simplex { Activity, Program }
import ./species { Species, one_litre }
import ./substitutes { Balance }
import ./units { hundred_percent }
import ./water { Water }

// What a seedling is worth in each quarter of its target. The first are worth far more than the
// last, so a shortage is shared out, as long as there's room for a quarter of every target.
const worth_by_quarter = [64.0, 16.0, 4.0, 1.0]

// Proposes the batches that bring the plan as near to its goals as water and room allow.
pub fn fill(edit plan: Plan, goals: [Goal]) {
  options = goals.flat_map(goal => options_for(plan, goal.species))
  shares = solve(plan, goals, options, has_margins: false)
  var filled = rounded(plan, goals, options, shares)

  // Whole rows take a little more than the solver allows. If it has spent the cistern on sowing at
  // the best time, no other week has the water to make that up, so it's asked to leave some.
  if plan.has_cistern()
      and would_meet(plan, goals, options, shares)
      and not would_meet(filled, goals, options, []) {
    other = rounded(plan, goals, options, solve(plan, goals, options, has_margins: true))
    if would_meet(other, goals, options, []) { filled = other }
  }

  plan = filled
}

fn solve(plan: Plan, goals: [Goal], options: [Option], has_margins: Bool) -> List<Share> {
  bags = program_for(plan, goals, options, has_margins).solve(is_delicate: plan.has_cistern())
  var shares = List<Share>()
  for i, option in options {
    seedlings = bags[i] * seedlings_per_bag(option.species)
    if seedlings >= 0.5 { shares.push(Share { option, seedlings }) }
  }

  shares
}

fn rounded(plan: Plan, goals: [Goal], options: [Option], shares: [Share]) -> Plan {
  var best = copy plan
  rounding.propose_shares(edit best, shares)
  finish(edit best, goals)
  if not goals.any(it => it.species.has_rows()) or would_meet(best, goals, options, []) {
    return best
  }

  // Where the last rows don't all fit, one that's mostly spare can crowd out another's target, and
  // a cut can cost a small batch its only row. So this tries other ways to round them too.
  for most_spare in [100, 50, 0] {
    var other = copy plan
    rounding.propose_rows(edit other, shares, most_spare)
    finish(edit other, goals)
    if worth_of(other, goals) > worth_of(best, goals) { best = other }
  }

  best
}

fn worth_of(plan: Plan, goals: [Goal]) -> F64 {
  var total = 0.0
  for goal in goals {
    for rain in Rain.all {
      (ready, wanted) = (plan.ready(goal.species.id, rain), goal.wanted[Int(rain)])
      for quarter, worth in worth_by_quarter {
        total += worth * F64(max(0, min(ready, wanted * (quarter + 1) / 4) - wanted * quarter / 4))
      }
    }
  }

  total
}

fn finish(edit plan: Plan, goals: [Goal]) {
  rounding.gather(edit plan)
  plan = rounding.merged(plan)

  // Dropping rows frees room for top-ups, whose own rows can make others needless in turn.
  for goal in goals { rounding.drop_needless_rows(edit plan, goal) }
  loop {
    for goal in goals { rounding.top_up(edit plan, goal) }
    topped_up = copy plan.proposed
    for goal in goals { rounding.drop_needless_rows(edit plan, goal) }
    if plan.proposed == topped_up { return }
  }
}

// Returns whether the plan and the shares come within a seedling of each goal that there's time
// for.
fn would_meet(plan: Plan, goals: [Goal], options: [Option], shares: [Share]) -> Bool {
  for goal in goals {
    for rain in Rain.all {
      id = goal.species.id
      if not options.any(it => it.is_for(id, rain)) { continue }
      more = shares.sum(it => if it.option.is_for(id, rain) { it.seedlings } else { 0.0 })
      if F64(goal.wanted[Int(rain)] - plan.ready(id, rain)) - more >= 1.0 { return false }
    }
  }

  true
}

fn seedlings_per_bag(species: Species) -> F64 {
  F64(species.sprouting * species.survival) / F64(hundred_percent * hundred_percent)
}

// Its first activities are the options, in bags. The rest plant out the seedlings that those give,
// or use the cistern.
fn program_for(plan: Plan, goals: [Goal], options: [Option], has_margins: Bool) -> Program {
  var program = Program()

  // Each of these limits says that no more are planted than were grown.
  var stocks = Map<(Int, Rain), Size>()
  for goal in goals {
    for rain in Rain.all { stocks[(goal.species.id, rain)] = program.add_limit(0.0) }
  }

  course = course_for(plan, options)
  supplies = add_supplies(edit program, plan, course)
  add_sowings(edit program, plan, options, stocks, supplies)
  for goal in goals {
    for rain in Rain.all {
      id = goal.species.id
      add_planting(edit program, stocks[(id, rain)], plan.ready(id, rain), goal.wanted[Int(rain)])
    }
  }

  add_storage(edit program, course, supplies)
  if has_margins { add_margins(edit program, course, supplies, goals) }
  program
}

// Returns a goal for each species whose extra seedlings would best stand in for those that are
// short. Its program's first activities are the options, and the next lend what those give.
pub fn goals_for_substitutes(plan: Plan, all_species: [Species]) -> List<Goal> {
  balances = Rain.all.map(rain => outlook.balances_of(plan, all_species, rain))
  short = balances.flat_map(all => all.filter(it => it.short() > 0))
  givers = all_species.filter(giver => short.any(it => it.species.substitutes.has(giver.id)))
  all_options = givers.flat_map(species => options_for(plan, species))
  options = all_options.filter(it => plan.has_room_to_grow(it.species, it.week))
  if options.is_empty() { return [] }

  // Each of these limits says that no more are lent than are spare.
  var program = Program(), stocks = Map<(Int, Rain), Size>()
  for rain in Rain.all {
    for it in balances[Int(rain)] {
      stocks[(it.species.id, rain)] = program.add_limit(F64(it.spare()))
    }
  }

  course = course_for(plan, options)
  supplies = add_supplies(edit program, plan, course)
  add_sowings(edit program, plan, options, stocks, supplies)
  loans = add_loans(edit program, balances, givers, stocks)
  add_storage(edit program, course, supplies)
  add_room_to_round(edit program, supplies, givers)
  amounts = program.solve(is_delicate: plan.has_cistern())
  var lent = Map<(Int, Rain), F64>()
  for at, loan in loans { lent.get_or_insert(loan, 0.0) += amounts[options.size + at] }

  givers.filter_map(species => goal_to_lend(plan, species, lent))
}

// Returns none if the species has that many spare already.
fn goal_to_lend(plan: Plan, species: Species, lent: Map<(Int, Rain), F64>) -> Goal? {
  ready = Rain.all.map(rain => plan.ready(species.id, rain))
  wanted = Rain.all.map(rain => {
    // Part of a seedling takes a whole one, unless it's just the solver's noise.
    extra = rounding.whole((lent.get((species.id, rain)) else 0.0) + 0.49)
    max(ready[Int(rain)], if extra > 0 { species.target + extra } else { 0 })
  })

  if wanted == ready { none } else { Goal { species, wanted } }
}

// Adds an activity for each pair of a short species and a giver that it accepts, and returns the
// giver and the rains of each. The rains with most missing are served first, but under each it's
// only the total that counts.
fn add_loans(
  edit program: Program,
  balances: [List<Balance>],
  givers: [Species],
  stocks: Map<(Int, Rain), Size>,
) -> List<(Int, Rain)> {
  covered = List.filled_by(Rain.all.size, _ => program.add_limit(0.0))
  var loans = List<(Int, Rain)>()
  for at, rain in Rain.all {
    for taker in balances[at].filter(it => it.short() > 0) {
      need = program.add_limit(F64(taker.short()))
      for giver in givers.filter(it => taker.species.substitutes.has(it.id)) {
        program.add_activity(Activity {
          gain: 0.0,
          usage: [(stocks[(giver.id, rain)], 1.0), (need, 1.0), (covered[at], -1.0)],
        })

        loans.push((giver.id, rain))
      }
    }
  }

  totals = balances.map(all => all.sum(it => it.short()))
  worst = totals.max() else 0
  for at, total in totals {
    add_planting(edit program, covered[at], worst - total, worst)
  }

  loans
}

fn course_for(plan: Plan, options: [Option]) -> List<Water> {
  late_week = plan.season.rains.week(:late)
  first = options.map(option => Int(option.week)).min() else late_week + 1
  plan.water_in(:late, first, late_week + 1)
}

fn add_sowings(
  edit program: Program,
  plan: Plan,
  options: [Option],
  stocks: Map<(Int, Rain), Size>,
  supplies: Map<(Resource, Int), Size>,
) {
  late_week = plan.season.rains.week(:late)
  for option in options {
    (species, seedlings) = (option.species, seedlings_per_bag(option.species))
    var usage = option.serves.map(rain => (stocks[(species.id, rain)], -seedlings))
    for week in option.week..=batch.last_week(species, option.week, late_week) {
      for resource in Resource.all {
        usage.push((supplies[(resource, week)], F64(resource.per_bag(species.usual_bag()))))
      }
    }

    program.add_activity(Activity { gain: -seedlings * cost_per_seedling(option), usage })
  }
}

// Late rains keep the beds full for longest, so what fits them fits the others too.
fn add_supplies(edit program: Program, plan: Plan, course: [Water]) -> Map<(Resource, Int), Size> {
  var supplies = Map<(Resource, Int), Size>()
  for it in course {
    supplies[(:water, it.week)] = program.add_limit(F64(max(0, it.spare - it.put_in())))
    supplies[(:beds, it.week)] = program.add_limit(F64(plan.spare(:beds, it.week, :late)))
  }

  supplies
}

// A week's supply is just the water that would go undrawn. It can also have what the cistern would
// keep, and the next week then has to make that up in the same way, less what would have been lost.
fn add_storage(edit program: Program, course: [Water], supplies: Map<(Resource, Int), Size>) {
  for at, it in course {
    kept = it.stored() + it.put_in() - it.drawn()
    if kept == 0 { continue }
    var usage: List<(Size, F64)> = [
      (supplies[(:water, it.week)], -1.0),
      (program.add_limit(F64(kept)), 1.0),
    ]
    if course.get(at + 1) is some(next) and next.reading == it.reading {
      // This counts what's rounded away as lost, or an emptied cistern would seem to owe it.
      usage.push((supplies[(:water, next.week)], F64(next.stored()) / F64(kept)))
    }

    program.add_activity(Activity { gain: 0.0, usage })
  }
}

// Leaves each week the water for one more seedling of each species, and the rest of its row. The
// gain for that is above the cost of sowing a week off, and far below any seedling's worth.
fn add_margins(
  edit program: Program,
  course: [Water],
  supplies: Map<(Resource, Int), Size>,
  goals: [Goal],
) {
  for_a_seedling = goals.map(goal => (goal.species.bags_for(1) + 1) * goal.species.water.units)
  gain = 0.005 / F64(for_a_seedling.max() else return)
  for_last_rows = goals.sum(goal => (goal.species.bags_to_a_row - 1) * goal.species.water.units)
  for it in course {
    if it.reading.size == 0 { continue }
    limit = program.add_limit(F64(for_a_seedling.sum() + for_last_rows + one_litre.units))
    program.add_activity(Activity {
      gain,
      usage: [(supplies[(:water, it.week)], 1.0), (limit, 1.0)],
    })
  }
}

// Of two species that would cover as many, one may only just fit, and then lose a few to rounding.
// So wherever it costs no seedling, each week is left the room for a little more of each.
fn add_room_to_round(
  edit program: Program,
  supplies: Map<(Resource, Int), Size>,
  givers: [Species],
) {
  for (resource, _), supply in supplies {
    amounts =
      givers.map(it => (it.bags_for(1) + it.bags_to_a_row) * resource.per_bag(it.usual_bag()))
    limit = program.add_limit(F64(amounts.sum()))
    gain = 0.002 / F64(amounts.max() else return)
    program.add_activity(Activity { gain, usage: [(supply, 1.0), (limit, 1.0)] })
  }
}

fn add_planting(edit program: Program, stock: Size, ready: Int, wanted: Int) {
  for quarter, worth in worth_by_quarter {
    missing = wanted * (quarter + 1) / 4 - max(ready, wanted * quarter / 4)
    if missing <= 0 { continue }
    limit = program.add_limit(F64(missing))
    program.add_activity(Activity { gain: worth, usage: [(stock, 1.0), (limit, 1.0)] })
  }
}

// This is far below any seedling's worth, so it only chooses among plans that plant as many. It
// favors growing fewer, and then sowing at the best time.
fn cost_per_seedling(option: Option) -> F64 { 0.01 + 0.00001 * F64(option.weeks_off) }
