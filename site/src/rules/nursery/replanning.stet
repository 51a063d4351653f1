// When the saved proposals are kept, and when they're made afresh. There are three ways to go on:
//
//   lock_and_keep_others  She locks one of this week's proposals just as it stands.
//   replan_or_keep        A Monday comes, or she makes a change that `may_keep_proposals`.
//   plan_afresh           She makes any other change.
part of nursery

fn Nursery.record_and_replan(edit self, change: Change, this_week: Int) {
  if change is :lock(sowing, proposal)
      and proposal == sowing
      and @planned_in == this_week
      and @other_proposals(sowing, this_week) is some(others) {
    @lock_and_keep_others(sowing, others, this_week)
  } else if @may_keep_proposals(change, this_week) {
    before = @plan(this_week)
    @record(change, this_week)
    @replan_or_keep(before, this_week)
  } else {
    @record(change, this_week)
    @plan_afresh(this_week)
  }
}

// Brings the plan up to another week. It's made afresh if there was none, or the clock has gone
// back.
pub fn Nursery.replan_for_week(edit self, this_week: Int) {
  claim identical(self, Nursery { ..old self, proposals: @proposals, planned_in: this_week })

  // If no proposal's week has gone by unlocked, none of the rains has more missing than before.
  claim if old @planned_in is some(earlier) and (old self).is_followed(earlier, this_week) {
    every rain: Rain {
      Outlook.of(@plan(this_week), @all_species(), rain).missing()
        <= Outlook.of((old self).plan(earlier), @all_species(), rain).missing()
    }
  }

  if @planned_in is some(earlier) and earlier < this_week {
    @replan_or_keep(@plan(earlier), this_week)
  } else {
    @plan_afresh(this_week)
  }
}

// Returns the plan's other proposals, or none if it doesn't propose this sowing.
fn Nursery.other_proposals(self, sowing: Sowing, this_week: Int) -> List<Batch>? {
  spec shown = @plan(this_week).proposed
  claim if position_of(sowing, shown) is some(at) {
    result is some(others) and others == shown.without(at)
  } else {
    result is none
  }

  claim if result is some(others) { @can_keep(others, sowing, this_week) }

  plan = @plan(this_week)
  at = try position_of(sowing, plan.proposed)
  proof fits_once_locked(plan, at)
  prove plan.proposed[at] == @batch_of(sowing)
  var others = copy plan.proposed
  _ = others.remove(at)
  others
}

fn Nursery.lock_and_keep_others(edit self, sowing: Sowing, others: [Batch], this_week: Int) {
  proved require @can_keep(others, sowing, this_week)
  claim @plan(this_week).proposed == others
  claim every id, it in old @sown { @sown.get(id) == it }

  @add_sown(sowing)
  @save_proposals(others, this_week)
}

// Returns whether the change leaves the rains, beds, water and species as the plan had them, and
// each batch's week and bags. It may still be bad news, since any count will do, even one of zero.
fn Nursery.may_keep_proposals(self, change: Change, this_week: Int) -> Bool {
  match change {
    :lock(sowing, some(seen)) | :amend(_, seen, sowing) => {
      Sowing { ..sowing, count: none } == Sowing { ..seen, count: none }
    }
    :read_cistern(reading) => {
      expected = @plan(this_week).this_weeks_water()
      reading == Reading { ..expected.reading, week: reading.week, level: expected.level }
    }
    :edit_species(seen, species) => {
      Species { ..species, substitutes: seen.substitutes } == seen
        and species.substitutes.sorted() == seen.substitutes.sorted()
    }
    :forget_overdue => true
    else => false
  }
}

// Planning afresh can lose seedlings to rounding, or trade one rain's for another's. So this takes
// the first of these that's no worse than she was shown: a fresh plan, the saved proposals topped
// up, or those alone. If even the saved ones are now worse, as after a poor count, it takes the
// fresh plan.
fn Nursery.replan_or_keep(edit self, shown: Plan, this_week: Int) {
  claim identical(self, Nursery { ..old self, proposals: @proposals, planned_in: this_week })
  claim if (old self).is_no_worse_than(shown, this_week) { @is_no_worse_than(shown, this_week) }
  claim if have_same_batches((old self).plan(this_week), shown) {
    @is_no_worse_than(shown, this_week)
  }

  kept = Nursery { ..self, planned_in: this_week }
  @plan_afresh(this_week)
  if @is_no_worse_than(shown, this_week) or not kept.is_no_worse_than(shown, this_week) { return }

  var plan = kept.plan(this_week)
  proposal.add_to(edit plan, @all_species())
  @save_with_substitutes(plan, this_week)
  if not @is_no_worse_than(shown, this_week) { self = kept }
}

// Returns whether none of the rains would leave her shorter than `shown`, with substitutes or
// without.
fn Nursery.is_no_worse_than(self, shown: Plan, this_week: Int) -> Bool {
  claim if have_same_batches(@plan(this_week), shown) { result }

  (plan, all_species) = (@plan(this_week), @all_species())
  Rain.all.all(rain => outlook.is_no_worse(plan, shown, all_species, rain))
}

fn Nursery.plan_afresh(edit self, this_week: Int) {
  claim identical(self, Nursery { ..old self, proposals: @proposals, planned_in: this_week })

  var plan = Plan(copy @season, this_week, @locked())
  proposal.sow_targets(edit plan, @all_species())
  @save_with_substitutes(plan, this_week)
}

// Saves a plan for the species' own targets, with extra substitutes if she has asked for those.
fn Nursery.save_with_substitutes(edit self, take plan: Plan, this_week: Int) {
  claim identical(self, Nursery { ..old self, proposals: @proposals, planned_in: this_week })

  if @sows_substitutes { proposal.sow_substitutes(edit plan, @all_species()) }
  @save_proposals(plan.proposed, this_week)
  @planned_in = this_week
}

// Those whose week has gone stay too, until she says whether they were sown.
fn Nursery.save_proposals(edit self, batches: [Batch], this_week: Int) {
  claim if (old self).are_still_to_sow(batches, this_week) {
    upcoming(@proposals, @species, this_week) == batches
  }

  missed = @overdue(this_week).map(Sowing.of)
  prove upcoming(missed, @species, this_week) == []
  prove if @are_still_to_sow(batches, this_week) {
    upcoming(batches.map(Sowing.of), @species, this_week) == batches
  }

  @proposals = missed + batches.map(Sowing.of)
}
