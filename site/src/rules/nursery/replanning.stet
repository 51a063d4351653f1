// When the saved proposals are kept, and when they're made afresh.
part of nursery

// Brings the plan up to another week.
pub fn Nursery.replan(edit self, this_week: Int) {
  claim identical(self, Nursery { ..old self, proposals: @proposals, planned_in: this_week })

  // If no proposal's week has gone by unlocked, none of the rains has more missing than before.
  claim if old @planned_in is some(earlier) and (old self).is_followed(earlier, this_week) {
    every rain: Rain {
      Outlook.of(@plan(this_week), @all_species(), rain).missing()
        <= Outlook.of((old self).plan(earlier), @all_species(), rain).missing()
    }
  }

  if @planned_in is some(earlier) and earlier < this_week {
    @replan_without_loss(@plan(earlier), this_week)
  } else {
    @plan_afresh(this_week)
  }
}

// Returns whether a change only reports how the plan is going, and alters nothing that it went by.
fn Nursery.is_progress(self, change: Change, this_week: Int) -> Bool {
  match change {
    :lock(sowing, some(seen)) | :amend(_, seen, sowing) => {
      Sowing { ..sowing, count: none } == Sowing { ..seen, count: none }
    }
    :read_cistern(reading) => {
      expected = @plan(this_week).this_weeks_water()
      reading == Reading { ..expected.reading, week: reading.week, level: expected.level }
    }
    :edit_species(seen, species) => {
      Species { ..species, substitutes: seen.substitutes } == seen
        and species.substitutes.sorted() == seen.substitutes.sorted()
    }
    :forget_overdue => true
    else => false
  }
}

// Returns the plan's other proposals, or none if it doesn't propose this sowing.
fn Nursery.proposed_beside(self, sowing: Sowing, this_week: Int) -> List<Batch>? {
  spec shown = @plan(this_week).proposed
  claim if position_of(sowing, shown) is some(at) {
    result is some(others) and others == shown.without(at)
  } else {
    result is none
  }

  claim if result is some(others) { @can_keep(others, sowing, this_week) }

  plan = @plan(this_week)
  at = try position_of(sowing, plan.proposed)
  proof fits_once_locked(plan, at)
  prove plan.proposed[at] == @batch_of(sowing)
  var others = copy plan.proposed
  _ = others.remove(at)
  others
}

fn Nursery.follow_plan(edit self, sowing: Sowing, others: [Batch], this_week: Int) {
  proved require @can_keep(others, sowing, this_week)
  claim @plan(this_week).proposed == others
  claim every id, it in old @sown { @sown.get(id) == it }

  @add_sown(sowing)
  @save_proposals(others, this_week)
}

// Planning afresh can lose seedlings to rounding, or trade one rain's for another's. Then the
// proposals that are left stay, if they still give what she was shown, and are only added to.
fn Nursery.replan_without_loss(edit self, shown: Plan, this_week: Int) {
  claim identical(self, Nursery { ..old self, proposals: @proposals, planned_in: this_week })
  claim if (old self).lives_up_to(shown, this_week) { @lives_up_to(shown, this_week) }
  claim if have_same_batches((old self).plan(this_week), shown) { @lives_up_to(shown, this_week) }

  kept = Nursery { ..self, planned_in: this_week }
  @plan_afresh(this_week)
  if @lives_up_to(shown, this_week) or not kept.lives_up_to(shown, this_week) { return }

  var plan = kept.plan(this_week)
  proposal.add_to(edit plan, @all_species())
  @adopt(plan, this_week)
  if not @lives_up_to(shown, this_week) { self = kept }
}

// Returns whether none of the rains would leave her shorter, with substitutes or without.
fn Nursery.lives_up_to(self, shown: Plan, this_week: Int) -> Bool {
  claim if have_same_batches(@plan(this_week), shown) { result }

  (plan, all_species) = (@plan(this_week), @all_species())
  Rain.all.all(rain => outlook.is_no_worse(plan, shown, all_species, rain))
}

fn Nursery.plan_afresh(edit self, this_week: Int) {
  claim identical(self, Nursery { ..old self, proposals: @proposals, planned_in: this_week })

  var plan = Plan(copy @season, this_week, @locked())
  proposal.sow_targets(edit plan, @all_species())
  @adopt(plan, this_week)
}

// Saves a plan for the species' own targets, with extra substitutes if she has asked for those.
fn Nursery.adopt(edit self, take plan: Plan, this_week: Int) {
  claim identical(self, Nursery { ..old self, proposals: @proposals, planned_in: this_week })

  if @sows_substitutes { proposal.sow_substitutes(edit plan, @all_species()) }
  @save_proposals(plan.proposed, this_week)
  @planned_in = this_week
}

fn Nursery.save_proposals(edit self, batches: [Batch], this_week: Int) {
  claim if (old self).are_still_to_sow(batches, this_week) {
    upcoming(@proposals, @species, this_week) == batches
  }

  missed = @overdue(this_week).map(Sowing.of)
  prove upcoming(missed, @species, this_week) == []
  prove if @are_still_to_sow(batches, this_week) {
    upcoming(batches.map(Sowing.of), @species, this_week) == batches
  }

  @proposals = missed + batches.map(Sowing.of)
}
