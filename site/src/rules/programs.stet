// The planner's two linear programs. Both sow within the same water and beds. One plants the
// seedlings toward their own goals, and the other lends them to species that are short.
import ./batch { Resource }
import ./margins { Margin }
import ./options { Goal, Option }
import ./plan { Plan }
import ./rounding { Share }
import ./season { Rain }
import ./simplex { Activity, Program }
import ./species { Species }
import ./substitutes { Balance }
import ./units { hundred_percent }
import ./water { Water }
import ./worth { quarters_of }

// These are far below any seedling's worth, so they only choose among plans that plant as many.
// They favor growing fewer, and then sowing at the best time.
const cost_of_a_seedling = 0.01
const cost_of_a_week_off = 0.00001

// Anything less would round to no seedling.
const least_share = 0.5

// Returns how many seedlings each option should give, to come nearest to the goals.
pub fn best_shares(plan: Plan, goals: [Goal], options: [Option], margins: [Margin]) -> List<Share> {
  var in_stock = Map<(Int, Rain), Int>()
  for goal in goals {
    for rain in Rain.all { in_stock[(goal.species.id, rain)] = 0 }
  }

  var model = Model(plan, options, in_stock)
  for goal in goals {
    for rain in Rain.all {
      id = goal.species.id
      model.add_planting(model.stocks[(id, rain)], plan.ready(id, rain), goal.wanted[Int(rain)])
    }
  }

  bags = model.solve(plan, margins)
  var shares = List<Share>()
  for at, option in options {
    seedlings = bags[at] * seedlings_per_bag(option.species)
    if seedlings >= least_share { shares.push(Share { option, seedlings }) }
  }

  shares
}

// Returns how many seedlings each giver should lend under each of the rains, to leave fewest
// missing. `balances` has a list for each of the rains.
pub fn best_loans(
  plan: Plan,
  balances: [List<Balance>],
  givers: [Species],
  options: [Option],
  margins: [Margin],
) -> Map<(Int, Rain), F64> {
  var in_stock = Map<(Int, Rain), Int>()
  for rain in Rain.all {
    for it in balances[Int(rain)] { in_stock[(it.species.id, rain)] = it.spare() }
  }

  var model = Model(plan, options, in_stock)
  loans = model.add_loans(balances, givers)
  amounts = model.solve(plan, margins)
  var lent = Map<(Int, Rain), F64>()
  for at, loan in loans { lent.get_or_insert(loan, 0.0) += amounts[options.size + at] }

  lent
}

// A program whose first activities sow the options, in bags. `stocks` has the limits that say no
// more of a species are used under some rains than there are, and `supplies` has each week's
// limits.
//
// Among equally good answers, the order of the limits and activities decides which is found.
type Model {
  program: Program,
  course: List<Water>,
  stocks: Map<(Int, Rain), Size>,
  supplies: Map<(Resource, Int), Size>,
}

// `in_stock` has the seedlings that can be used without sowing any.
fn Model.new(plan: Plan, options: [Option], in_stock: Map<(Int, Rain), Int>) -> Model {
  // Late rains keep the beds full for longest, so what fits them fits the others too.
  late_week = plan.season.rains.week(:late)
  first = options.map(option => Int(option.week)).min() else late_week + 1
  course = plan.water_in(:late, first, late_week + 1)
  var model = Model { program: Program(), course, stocks: Map(), supplies: Map() }
  for stock, seedlings in in_stock {
    model.stocks[stock] = model.program.add_limit(F64(seedlings))
  }

  model.add_supplies(plan)
  for option in options { model.add_sowing(option, late_week) }

  model
}

// Returns the amount of each activity. This comes last, since it adds the cistern and the margins.
fn Model.solve(edit self, plan: Plan, margins: [Margin]) -> List<F64> {
  @add_storage()
  @add_margins(margins)
  @program.solve(is_delicate: plan.has_cistern())
}

fn Model.add_supplies(edit self, plan: Plan) {
  for it in @course {
    @supplies[(:water, it.week)] = @program.add_limit(F64(max(0, it.spare - it.put_in())))
    @supplies[(:beds, it.week)] = @program.add_limit(F64(plan.spare(:beds, it.week, :late)))
  }
}

fn Model.add_sowing(edit self, option: Option, late_week: Int) {
  (species, seedlings) = (option.species, seedlings_per_bag(option.species))
  var usage = option.serves.map(rain => (@stocks[(species.id, rain)], -seedlings))
  for week in option.week..=batch.last_week(species, option.week, late_week) {
    for resource in Resource.all {
      usage.push((@supplies[(resource, week)], F64(resource.per_bag(species.usual_bag()))))
    }
  }

  cost = cost_of_a_seedling + cost_of_a_week_off * F64(option.weeks_off)
  @program.add_activity(Activity { gain: -seedlings * cost, usage })
}

fn seedlings_per_bag(species: Species) -> F64 {
  F64(species.sprouting * species.survival) / F64(hundred_percent * hundred_percent)
}

// Adds an activity that takes from one limit, up to `most`, and gains this much for each unit.
fn Model.add_use(edit self, source: Size, most: Int, gain: F64) {
  limit = @program.add_limit(F64(most))
  @program.add_activity(Activity { gain, usage: [(source, 1.0), (limit, 1.0)] })
}

fn Model.add_planting(edit self, stock: Size, ready: Int, wanted: Int) {
  for quarter in quarters_of(wanted) {
    missing = quarter.missing(ready)
    if missing > 0 { @add_use(stock, missing, quarter.worth) }
  }
}

// Adds an activity for each pair of a short species and a giver that it accepts, and returns the
// giver and the rains of each. The rains with most missing are served first, but under each it's
// only the total that counts.
fn Model.add_loans(edit self, balances: [List<Balance>], givers: [Species]) -> List<(Int, Rain)> {
  covered = List.filled_by(Rain.all.size, _ => @program.add_limit(0.0))
  var loans = List<(Int, Rain)>()
  for at, rain in Rain.all {
    for taker in balances[at].filter(it => it.short() > 0) {
      need = @program.add_limit(F64(taker.short()))
      for giver in givers.filter(it => taker.species.substitutes.has(it.id)) {
        @program.add_activity(Activity {
          gain: 0.0,
          usage: [(@stocks[(giver.id, rain)], 1.0), (need, 1.0), (covered[at], -1.0)],
        })

        loans.push((giver.id, rain))
      }
    }
  }

  totals = balances.map(all => all.sum(it => it.short()))
  worst = totals.max() else 0
  for at, total in totals { @add_planting(covered[at], worst - total, worst) }

  loans
}

// A week's supply is just the water that would go undrawn. It can also have what the cistern would
// keep, and the next week then has to make that up in the same way, less what would have been lost.
fn Model.add_storage(edit self) {
  for at, it in @course {
    kept = it.stored() + it.put_in() - it.drawn()
    if kept == 0 { continue }
    var usage: List<(Size, F64)> = [
      (@supplies[(:water, it.week)], -1.0),
      (@program.add_limit(F64(kept)), 1.0),
    ]
    if @course.get(at + 1) is some(next) and next.reading == it.reading {
      // This counts what's rounded away as lost, or an emptied cistern would seem to owe it.
      usage.push((@supplies[(:water, next.week)], F64(next.stored()) / F64(kept)))
    }

    @program.add_activity(Activity { gain: 0.0, usage })
  }
}

fn Model.add_margins(edit self, margins: [Margin]) {
  for it in copy @course {
    for margin in margins {
      if margin.needs_cistern and it.reading.size == 0 { continue }
      @add_use(@supplies[(margin.resource, it.week)], margin.hundredths, margin.gain)
    }
  }
}
