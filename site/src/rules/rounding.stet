// Turns the solver's answer, which has fractions and sometimes splits a sowing over two weeks for
// little gain, into batches that someone would want to sow. There are three ways to round, and
// planner.stet chooses among them.
import ./batch { Batch }
import ./options { Goal, Option, options_for }
import ./plan { Plan }
import ./season { Rain }
import ./units { hundred_percent }

pub data Share { option: Option, seedlings: F64 }

// The solver's own rounding errors leave a share this near to a whole number, if it's meant as one.
const noise_in_a_share = 0.0001

// A number that's within this many seedlings below a whole one isn't rounded down past it, and one
// that's within this many above isn't rounded up. They only have to be tiny, and more than noise.
const ignored_below = 0.001
const ignored_above = 0.01

fn nearest(seedlings: F64) -> Int {
  seedlings.round().to_int() else panic("a number of seedlings is finite")
}

fn whole_below(seedlings: F64) -> Int { nearest(seedlings - (0.5 - ignored_below)) }

pub fn whole_above(seedlings: F64) -> Int { nearest(seedlings + (0.5 - ignored_above)) }

pub fn Share.whole(self) -> Int { nearest(@seedlings) }

// Returns the plan with each share added, to its nearest seedling.
pub fn to_nearest(take plan: Plan, shares: [Share]) -> Plan {
  for it in whole_ones_first(shares) { propose_seedlings(edit plan, it.option, it.whole()) }

  plan
}

// Returns the plan with each share added, less any part of a seedling.
pub fn down(take plan: Plan, shares: [Share]) -> Plan {
  for it in whole_ones_first(shares) {
    seedlings = whole_below(it.seedlings)
    if seedlings > 0 { propose_seedlings(edit plan, it.option, seedlings) }
  }

  plan
}

// Rounding up to whole rows can overfill a week, and then the last batches are trimmed. A share
// with a fraction was already cut short by a limit, so those go last.
fn whole_ones_first(shares: [Share]) -> List<Share> {
  shares.sorted_by(it => (it.seedlings - it.seedlings.round()).abs() > noise_in_a_share)
}

// Returns the plan with each share added. It's rounded up if that leaves no more than `most_spare`
// percent of its last row spare, and otherwise down. The smallest go first, since they have most to
// lose if a week fills up.
pub fn by_rows(take plan: Plan, shares: [Share], most_spare: Int) -> Plan {
  for share in shares.sorted_by(it => (not it.rounds_up(most_spare), it.seedlings)) {
    (species, week) = (share.option.species, share.option.week)
    bags = if share.rounds_up(most_spare) {
      share.bags()
    } else {
      species.rounded_down(share.bags())
    }

    if bags >= species.bags_for(1) and plan.has_room_to_grow(species, week) {
      plan.propose(species, week, bags)
    }
  }

  plan
}

fn Share.bags(self) -> Int { @option.species.bags_for(@whole()) }

fn Share.rounds_up(self, most_spare: Int) -> Bool {
  species = @option.species
  (species.rounded_up(@bags()) - @bags()) * hundred_percent <= most_spare * species.bags_to_a_row
}

// Returns the plan in fewer sowings, with no needless rows, and with what rounding lost made up.
pub fn tidied(take plan: Plan, goals: [Goal]) -> Plan {
  gather(edit plan)
  plan = merged(plan)

  // Dropping rows frees room for top-ups, whose own rows can make others needless in turn.
  for goal in goals { drop_needless_rows(edit plan, goal) }
  loop {
    for goal in goals { top_up(edit plan, goal) }
    topped_up = copy plan.proposed
    for goal in goals { drop_needless_rows(edit plan, goal) }
    if plan.proposed == topped_up { return plan }
  }
}

// Moves a batch into the week of another of its species, wherever there's room and it would be
// ready for no fewer rains. That's one sowing less, for at least as many seedlings.
fn gather(edit plan: Plan) {
  // A batch that moves goes to the end of the list, so this works backward.
  for position in reverse 0..plan.proposed.size {
    moving = copy plan.proposed[position]
    for host in plan.proposed.filter(other => can_host(plan, other, moving)) {
      var trial = copy plan
      trial.withdraw(position)
      if trial.room(moving.species, host.week) < moving.bags { continue }
      trial.propose(moving.species, host.week, moving.bags)
      plan = trial
      break
    }
  }
}

fn can_host(plan: Plan, host: Batch, moving: Batch) -> Bool {
  if host.species.id != moving.species.id or host.week == moving.week { return false }
  rain_weeks = Rain.all.map(rain => plan.season.rains.week(rain))
  rain_weeks.all(week => host.stage(week) is :ready or moving.stage(week) is not :ready)
}

// Makes up what rounding and trimming lost, wherever there's room. The weeks that already have a
// batch of the species are tried first.
fn top_up(edit plan: Plan, goal: Goal) {
  id = goal.species.id
  used = plan.proposed.filter(batch => batch.species.id == id).map(batch => batch.week)
  options = options_for(plan, goal.species)
  for option in options.sorted_by(it => (not used.has(it.week), -it.serves.size, it.weeks_off)) {
    missing = option.serves.map(rain => goal.wanted[Int(rain)] - plan.ready(id, rain))
    if missing.max() is some(most) and most > 0 { enlarge(edit plan, option, most) }
  }
}

// One batch loses less to rounding than two, so a batch that the week already has is replaced.
fn enlarge(edit plan: Plan, option: Option, extra: Int) {
  var seedlings = extra
  found =
    plan.proposed.find_where(it => it.species.id == option.species.id and it.week == option.week)
  if found is some(position) {
    seedlings += plan.proposed[position].seedlings()
    plan.withdraw(position)
  }

  propose_seedlings(edit plan, option, seedlings)
}

// A species' batches are rounded up one by one, so together they can have rows that no rains need.
fn drop_needless_rows(edit plan: Plan, goal: Goal) {
  species = goal.species
  if not species.has_rows() { return }

  // The smallest goes first, since that may save a sowing.
  for batch in plan.proposed.filter(it => it.species.id == species.id).sorted_by(it => it.bags) {
    served = Rain.all.filter(rain => batch.stage(plan.season.rains.week(rain)) is :ready)
    spare = served.map(rain => plan.ready(species.id, rain) - goal.wanted[Int(rain)])

    // One that was kept from an edited backup may be for none of the rains.
    needed = if spare.min() is some(least) { batch.seedlings() - least } else { 0 }
    bags = if needed > 0 { species.rounded_up(species.bags_for(needed)) } else { 0 }
    if bags >= batch.bags { continue }
    plan.withdraw(plan.proposed.find(batch) else panic("only this loop has changed the plan"))
    plan.propose(species, batch.week, bags)
  }
}

// Returns the same plan in order of sowing, with one batch for each species in a week.
fn merged(plan: Plan) -> Plan {
  var tidy = Plan(copy plan.season, plan.this_week, copy plan.locked)
  var done = Set<(Int, Int)>()
  var in_order = copy plan.proposed
  in_order.sort_by(batch => (batch.week, batch.species.id))
  for batch in in_order {
    (id, week) = (batch.species.id, batch.week)
    if done.has((id, week)) { continue }
    done.add((id, week))
    parts = plan.proposed.filter(other => other.species.id == id and other.week == week)
    tidy.propose(batch.species, week, parts.sum(part => part.bags))
  }

  tidy
}

// A scrap of room that wouldn't give one seedling is left empty.
fn propose_seedlings(edit plan: Plan, option: Option, seedlings: Int) {
  species = option.species
  if not plan.has_room_to_grow(species, option.week) { return }
  plan.propose(species, option.week, species.bags_for(seedlings))
}

test "part of a seedling is rounded away, unless it's only the solver's noise" {
  expect [6.9999, 7.0, 7.0001, 7.3, 7.99].map(whole_below) == [7, 7, 7, 7, 7]
  expect [6.02, 6.7, 6.9999, 7.0, 7.0001].map(whole_above) == [7, 7, 7, 7, 7]
}
