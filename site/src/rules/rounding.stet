// Turns the solver's answer, which has fractions and sometimes splits a sowing over two weeks for
// little gain, into batches that someone would want to sow.
import ./batch { Batch }
import ./options { Goal, Option, options_for }
import ./plan { Plan }
import ./season { Rain }
import ./units { hundred_percent }

pub data Share { option: Option, seedlings: F64 }

pub fn propose_shares(edit plan: Plan, shares: [Share]) {
  // Rounding up to whole rows can overfill a week, and then the last batches are trimmed. A share
  // with a fraction was already cut short by a limit, so those go last.
  in_order = shares.sorted_by(it => (it.seedlings - it.seedlings.round()).abs() > 1e-4)
  earlier = plan.proposed.size
  for share in in_order {
    propose_seedlings(edit plan, share.option, whole(share.seedlings))
  }

  // Stored water ties all the weeks together, so one thirsty seedling too many can cost another
  // batch hundreds. Then it's better to round down, and have `top_up` use what that leaves.
  grown = plan.proposed[earlier..].sum(batch => batch.seedlings())
  if plan.has_cistern() and grown < shares.sum(it => whole(it.seedlings)) {
    while plan.proposed.size > earlier { plan.withdraw(earlier) }
    for share in in_order {
      seedlings = whole(share.seedlings - 0.499)
      if seedlings > 0 { propose_seedlings(edit plan, share.option, seedlings) }
    }
  }
}

// Rounds up the shares that would leave no more than `most_spare` percent of their last row spare,
// and the others down. The smallest go first, since they have most to lose if a week fills up.
pub fn propose_rows(edit plan: Plan, shares: [Share], most_spare: Int) {
  for share in shares.sorted_by(it => (not it.rounds_up(most_spare), it.seedlings)) {
    (species, week) = (share.option.species, share.option.week)
    bags = if share.rounds_up(most_spare) {
      share.bags()
    } else {
      species.rounded_down(share.bags())
    }

    if bags >= species.bags_for(1) and plan.has_room_to_grow(species, week) {
      plan.propose(species, week, bags)
    }
  }
}

fn Share.bags(self) -> Int { @option.species.bags_for(whole(@seedlings)) }

fn Share.rounds_up(self, most_spare: Int) -> Bool {
  species = @option.species
  (species.rounded_up(@bags()) - @bags()) * hundred_percent <= most_spare * species.bags_to_a_row
}

// Moves a batch into the week of another of its species, wherever there's room and it would be
// ready for no fewer rains. That's one sowing less, for at least as many seedlings.
pub fn gather(edit plan: Plan) {
  // A batch that moves goes to the end of the list, so this works backward.
  for position in reverse 0..plan.proposed.size {
    moving = copy plan.proposed[position]
    for host in plan.proposed.filter(other => can_host(plan, other, moving)) {
      var trial = copy plan
      trial.withdraw(position)
      if trial.room(moving.species, host.week) < moving.bags { continue }
      trial.propose(moving.species, host.week, moving.bags)
      plan = trial
      break
    }
  }
}

fn can_host(plan: Plan, host: Batch, moving: Batch) -> Bool {
  if host.species.id != moving.species.id or host.week == moving.week { return false }
  rain_weeks = Rain.all.map(rain => plan.season.rains.week(rain))
  rain_weeks.all(week => host.stage(week) is :ready or moving.stage(week) is not :ready)
}

// Makes up what rounding and trimming lost, wherever there's room. The weeks that already have a
// batch of the species are tried first.
pub fn top_up(edit plan: Plan, goal: Goal) {
  id = goal.species.id
  used = plan.proposed.filter(batch => batch.species.id == id).map(batch => batch.week)
  options = options_for(plan, goal.species)
  for option in options.sorted_by(it => (not used.has(it.week), -it.serves.size, it.weeks_off)) {
    missing = option.serves.map(rain => goal.wanted[Int(rain)] - plan.ready(id, rain))
    if missing.max() is some(most) and most > 0 { enlarge(edit plan, option, most) }
  }
}

// One batch loses less to rounding than two, so a batch that the week already has is replaced.
fn enlarge(edit plan: Plan, option: Option, extra: Int) {
  var seedlings = extra
  found =
    plan.proposed.find_where(it => it.species.id == option.species.id and it.week == option.week)
  if found is some(position) {
    seedlings += plan.proposed[position].seedlings()
    plan.withdraw(position)
  }

  propose_seedlings(edit plan, option, seedlings)
}

// A species' batches are rounded up one by one, so together they can have rows that no rains need.
pub fn drop_needless_rows(edit plan: Plan, goal: Goal) {
  species = goal.species
  if not species.has_rows() { return }

  // The smallest goes first, since that may save a sowing.
  for batch in plan.proposed.filter(it => it.species.id == species.id).sorted_by(it => it.bags) {
    served = Rain.all.filter(rain => batch.stage(plan.season.rains.week(rain)) is :ready)
    spare = served.map(rain => plan.ready(species.id, rain) - goal.wanted[Int(rain)])

    // One that was kept from an edited backup may be for none of the rains.
    needed = if spare.min() is some(least) { batch.seedlings() - least } else { 0 }
    bags = if needed > 0 { species.rounded_up(species.bags_for(needed)) } else { 0 }
    if bags >= batch.bags { continue }
    plan.withdraw(plan.proposed.find(batch) else panic("only this loop has changed the plan"))
    plan.propose(species, batch.week, bags)
  }
}

// Returns the same plan in order of sowing, with one batch for each species in a week.
pub fn merged(plan: Plan) -> Plan {
  var tidy = Plan(copy plan.season, plan.this_week, copy plan.locked)
  var done = Set<(Int, Int)>()
  var in_order = copy plan.proposed
  in_order.sort_by(batch => (batch.week, batch.species.id))
  for batch in in_order {
    (id, week) = (batch.species.id, batch.week)
    if done.has((id, week)) { continue }
    done.add((id, week))
    parts = plan.proposed.filter(other => other.species.id == id and other.week == week)
    tidy.propose(batch.species, week, parts.sum(part => part.bags))
  }

  tidy
}

// A scrap of room that wouldn't give one seedling is left empty.
fn propose_seedlings(edit plan: Plan, option: Option, seedlings: Int) {
  species = option.species
  if not plan.has_room_to_grow(species, option.week) { return }
  plan.propose(species, option.week, species.bags_for(seedlings))
}

pub fn whole(seedlings: F64) -> Int {
  seedlings.round().to_int() else panic("a number of seedlings is finite")
}
