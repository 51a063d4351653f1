// All that the page saves: what the manager has entered, and the batches that were last proposed.
// This file has the saved type and reads a plan from it. Its parts change it.
import json { Json }
import ./batch { Bags, Batch, Count }
import ./cistern { Reading, is_recorded }
import ./outlook { Outlook, have_same_batches }
import ./plan { Plan, all_fit, fits_once_locked, is_crowded_out, is_to_sow }
import ./proposal
import ./season { BedArea, Rain, Rains, Season, Well, Yield, YieldChange }
import ./species { Bag, Species, have_distinct_ids }
import ./weeks { Week }

part nursery/changes, nursery/replanning, nursery/specs

// A batch as it's saved. It names its species, so that it follows that one's ages and rates.
pub data Sowing {
  species_id: Int,
  week: Week,
  bags: Bags,
  count: Count? = none,
  own_bag: Bag? = none,
} where (count?.sprouted else 0) <= bags

pub fn Sowing.of(batch: Batch) -> Sowing {
  Sowing {
    species_id: batch.species.id,
    week: batch.week,
    bags: batch.bags,
    count: batch.count,
    own_bag: batch.own_bag,
  }
}

// Proposals are kept so that locking one doesn't disturb the others, and so that the page can ask
// about one whose week has gone. `planned_in` is the week in which they were made.
// `made_up` has the ids of the batches that came with the example. No id is ever used again.
pub type Nursery {
  pub readonly season: Season,
  pub readonly species: Map<Int, Species>,
  pub readonly sown: Map<Int, Sowing>,
  pub readonly sows_substitutes: Bool = false,
  pub readonly planned_in: Int? = none,
  pub readonly made_up: List<Int> = [],
  proposals: List<Sowing> = [],
  next_id: Int = 1,
}
  claim every id, species in @species { species.id == id and id < @next_id }
  claim every id, sowing in @sown { id < @next_id and @species.has(sowing.species_id) }
  claim every id in @made_up { id < @next_id }
  // Only `apply` and its private helpers touch what she has entered. The example marks its batches.
  claim every method except [
    apply,
    record_and_replan,
    record,
    lock,
    lock_and_keep_others,
    add_sown,
    edit_species,
    remove_species,
    mark_made_up,
  ] {
    identical(self, Nursery { ..old self, proposals: @proposals, planned_in: @planned_in })
  }

pub Nursery is Json

pub fn Nursery.new(take season: Season) -> Nursery {
  Nursery { season, species: Map(), sown: Map() }
}

pub fn Nursery.mark_made_up(edit self) {
  claim identical(self, Nursery { ..old self, made_up: @made_up }) and @made_up == @sown.keys()

  @made_up = @sown.keys()
}

pub fn Nursery.all_species(self) -> List<Species> {
  claim have_distinct_ids(result)
  claim every it in result { @species.get(it.id) == it }
  claim every _, it in @species { result.has(it) }

  @species.values()
}

pub fn Nursery.batch_of(self, sowing: Sowing) -> Batch {
  require @species.has(sowing.species_id)
  claim Sowing.of(result) == sowing
  claim @is_current(result)

  Batch {
    species: @species[sowing.species_id],
    week: sowing.week,
    bags: sowing.bags,
    count: sowing.count,
    own_bag: sowing.own_bag,
  }
}

fn Nursery.locked(self) -> List<Batch> {
  claim result == batches_of(@sown.values(), @species)

  @sown.values().map(sowing => @batch_of(sowing))
}

// Saved proposals pass the same check as new ones, so not even an edited file can overfill a week.
pub fn Nursery.plan(self, this_week: Int) -> Plan {
  claim identical(result.season, @season) and result.this_week == this_week
  claim result.locked.map(Sowing.of) == @sown.values()
  claim result.locked == batches_of(@sown.values(), @species)
  claim every batch in result.locked + result.proposed { @is_current(batch) }

  // Every proposal is a whole number of the rows that its species has now, whatever was saved.
  claim every batch in result.proposed {
    @species.get(batch.species.id) is some(now) and batch.bags % now.bags_to_a_row == 0
  }

  // The saved proposals that still fit reach the plan, and no others do.
  spec saved = upcoming(@proposals, @species, this_week)
  claim if all_fit(@season, result.locked, saved) { result.proposed == saved }
  claim every it in saved {
    result.proposed.has(it) or is_crowded_out(@season, result.locked, result.proposed, it)
  }

  claim every it in result.proposed {
    any whole in saved {
      whole.species == it.species and whole.week == it.week and whole.bags >= it.bags
    }
  }

  Plan.restore(@season, this_week, @locked(), @still_to_sow(this_week))
}

fn Nursery.still_to_sow(self, this_week: Int) -> List<Batch> {
  claim result == upcoming(@proposals, @species, this_week)
  claim @are_still_to_sow(result, this_week)

  var batches = List<Batch>()
  for it in @proposals {
    species = @species.get(it.species_id) else continue
    if it.week >= this_week {
      batches.push(Batch { species, week: it.week, bags: in_whole_rows(species, it.bags) })
    }
  }

  batches
}

// The planner's proposals are in whole rows already, but an edited file's may not be.
fn in_whole_rows(species: Species, bags: Bags) -> Bags {
  claim result % species.bags_to_a_row == 0 and (result - bags).abs() < species.bags_to_a_row
  claim if bags % species.bags_to_a_row == 0 { result == bags }

  min(species.rounded_up(bags), species.rounded_down(batch.max_bags))
}

// Returns the proposals whose week went by without their being locked. The plan doesn't count them.
pub fn Nursery.overdue(self, this_week: Int) -> List<Batch> {
  missed = @proposals.filter(sowing => sowing.week < this_week and @species.has(sowing.species_id))
  missed.map(sowing => @batch_of(sowing))
}
