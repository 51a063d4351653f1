// Turns the solver's answer, which has fractions and sometimes splits a sowing over two weeks for
// little gain, into batches that someone would want to sow.
import ./options { Goal, Option, options_for }
import ./plan { Plan }

pub data Share { option: Option, seedlings: F64 }

pub fn propose_shares(edit plan: Plan, shares: [Share]) {
  first_new = plan.proposed.size

  // Rounding up to whole bags can overfill a week, and then the last batches are trimmed. A share
  // with a fraction was already cut short by a limit, so those go last.
  for share in shares.sorted_by(it => (it.seedlings - it.seedlings.round()).abs() > 1e-4) {
    propose_seedlings(edit plan, share.option, whole(share.seedlings))
  }

  for i, share in shares {
    if shares[..i].any(other => are_alike(other.option, share.option)) { continue }
    parts = shares.filter(other => are_alike(other.option, share.option))
    if parts.size > 1 and joined(copy plan, first_new, parts) is some(simpler) { plan = simpler }
  }
}

fn are_alike(a: Option, b: Option) -> Bool { a.species.id == b.species.id and a.serves == b.serves }

// Returns the plan with one batch in place of these parts, if any week has room for them all.
fn joined(take plan: Plan, first_new: Size, parts: [Share]) -> Plan? {
  species = parts[0].option.species
  for i in reverse first_new..plan.proposed.size {
    (id, week) = (plan.proposed[i].species.id, plan.proposed[i].week)
    if id == species.id and parts.any(part => part.option.week == week) { plan.withdraw(i) }
  }

  bags = species.bags_for(whole(parts.sum(part => part.seedlings)))
  alike = options_for(plan, species).filter(option => are_alike(option, parts[0].option))
  roomy = alike.filter(option => plan.room(species, option.week) >= bags)
  best = try roomy.min_by(option => option.weeks_off)
  plan.propose(species, best.week, bags)
  plan
}

// Makes up what rounding and trimming lost, wherever there's room. The weeks that already have a
// batch of the species are tried first.
pub fn top_up(edit plan: Plan, goal: Goal) {
  id = goal.species.id
  used = plan.proposed.filter(batch => batch.species.id == id).map(batch => batch.week)
  options = options_for(plan, goal.species)
  for option in options.sorted_by(it => (not used.has(it.week), -it.serves.size, it.weeks_off)) {
    missing = option.serves.map(rain => goal.wanted[Int(rain)] - plan.ready(id, rain))
    propose_seedlings(edit plan, option, missing.max() else 0)
  }
}

// Returns the same plan in order of sowing, with one batch for each species in a week.
pub fn merged(plan: Plan) -> Plan {
  var tidy = Plan(copy plan.season, plan.this_week, copy plan.locked)
  var done = Set<(Int, Int)>()
  var in_order = copy plan.proposed
  in_order.sort_by(batch => (batch.week, batch.species.id))
  for batch in in_order {
    (id, week) = (batch.species.id, batch.week)
    if done.has((id, week)) { continue }
    done.add((id, week))
    parts = plan.proposed.filter(other => other.species.id == id and other.week == week)
    tidy.propose(batch.species, week, parts.sum(part => part.bags))
  }

  tidy
}

fn propose_seedlings(edit plan: Plan, option: Option, seedlings: Int) {
  if seedlings > 0 {
    plan.propose(option.species, option.week, option.species.bags_for(seedlings))
  }
}

fn whole(seedlings: F64) -> Int {
  seedlings.round().to_int() else panic("a number of seedlings is finite")
}
