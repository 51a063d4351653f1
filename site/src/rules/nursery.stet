// All that the page saves: what the manager has entered, and the batches that were last proposed.
import json { Json }
import ./batch { Bags, Batch, Count }
import ./cistern { Reading, is_recorded }
import ./outlook { Outlook, have_same_batches }
import ./plan { Plan, all_fit, fits_once_locked, is_crowded_out, is_to_sow }
import ./proposal
import ./season { BedArea, Rain, Rains, Season, Well, Yield, YieldChange }
import ./species { Bag, Species, have_distinct_ids }
import ./weeks { Week }

// A batch as it's saved. It names its species, so that it follows that one's ages and rates.
pub data Sowing {
  species_id: Int,
  week: Week,
  bags: Bags,
  count: Count? = none,
  own_bag: Bag? = none,
} where (count?.sprouted else 0) <= bags

pub fn Sowing.of(batch: Batch) -> Sowing {
  Sowing {
    species_id: batch.species.id,
    week: batch.week,
    bags: batch.bags,
    count: batch.count,
    own_bag: batch.own_bag,
  }
}

// Once she has said what she sowed of a species in a week, asking again could count it twice.
fn Sowing.answers(self, proposal: Sowing) -> Bool {
  @species_id == proposal.species_id and @week == proposal.week
}

// Proposals are kept so that locking one doesn't disturb the others, and so that the page can ask
// about one whose week has gone. `planned_in` is the week in which they were made.
// `made_up` has the ids of the batches that came with the example. No id is ever used again.
pub type Nursery {
  pub readonly season: Season,
  pub readonly species: Map<Int, Species>,
  pub readonly sown: Map<Int, Sowing>,
  pub readonly sows_substitutes: Bool = false,
  pub readonly planned_in: Int? = none,
  pub readonly made_up: List<Int> = [],
  proposals: List<Sowing> = [],
  next_id: Int = 1,
}
  claim every id, species in @species { species.id == id and id < @next_id }
  claim every id, sowing in @sown { id < @next_id and @species.has(sowing.species_id) }
  claim every id in @made_up { id < @next_id }
  // Only `apply` and its private helpers touch what she has entered. The example marks its batches.
  claim every method except [
    apply,
    record,
    lock,
    follow_plan,
    add_sown,
    edit_species,
    remove_species,
    mark_made_up,
  ] {
    identical(self, Nursery { ..old self, proposals: @proposals, planned_in: @planned_in })
  }

pub Nursery is Json

pub fn Nursery.new(take season: Season) -> Nursery {
  Nursery { season, species: Map(), sown: Map() }
}

pub fn Nursery.mark_made_up(edit self) {
  claim identical(self, Nursery { ..old self, made_up: @made_up }) and @made_up == @sown.keys()

  @made_up = @sown.keys()
}

pub fn Nursery.all_species(self) -> List<Species> {
  claim have_distinct_ids(result)
  claim every it in result { @species.get(it.id) == it }
  claim every _, it in @species { result.has(it) }

  @species.values()
}

// The batch has its species as it now stands.
pub spec fn Nursery.is_current(self, batch: Batch) -> Bool {
  @species.get(batch.species.id) == batch.species
}

pub fn Nursery.batch_of(self, sowing: Sowing) -> Batch {
  require @species.has(sowing.species_id)
  claim Sowing.of(result) == sowing
  claim @is_current(result)

  Batch {
    species: @species[sowing.species_id],
    week: sowing.week,
    bags: sowing.bags,
    count: sowing.count,
    own_bag: sowing.own_bag,
  }
}

fn Nursery.locked(self) -> List<Batch> {
  claim result == batches_of(@sown.values(), @species)

  @sown.values().map(sowing => @batch_of(sowing))
}

// Saved proposals pass the same check as new ones, so not even an edited file can overfill a week.
pub fn Nursery.plan(self, this_week: Int) -> Plan {
  claim identical(result.season, @season) and result.this_week == this_week
  claim result.locked.map(Sowing.of) == @sown.values()
  claim result.locked == batches_of(@sown.values(), @species)
  claim every batch in result.locked + result.proposed { @is_current(batch) }

  // Every proposal is a whole number of the rows that its species has now, whatever was saved.
  claim every batch in result.proposed {
    @species.get(batch.species.id) is some(now) and batch.bags % now.bags_to_a_row == 0
  }

  // The saved proposals that still fit reach the plan, and no others do.
  spec saved = upcoming(@proposals, @species, this_week)
  claim if all_fit(@season, result.locked, saved) { result.proposed == saved }
  claim every it in saved {
    result.proposed.has(it) or is_crowded_out(@season, result.locked, result.proposed, it)
  }

  claim every it in result.proposed {
    any whole in saved {
      whole.species == it.species and whole.week == it.week and whole.bags >= it.bags
    }
  }

  Plan.restore(@season, this_week, @locked(), @still_to_sow(this_week))
}

spec fn upcoming(proposals: [Sowing], all_species: Map<Int, Species>, this_week: Int) -> [Batch] {
  proposals.flat_map(
    it => if it.week >= this_week and all_species.get(it.species_id) is some(species) {
      [Batch { species, week: it.week, bags: in_whole_rows(species, it.bags) }]
    } else {
      []
    }
  )
}

fn Nursery.still_to_sow(self, this_week: Int) -> List<Batch> {
  claim result == upcoming(@proposals, @species, this_week)
  claim @are_still_to_sow(result, this_week)

  var batches = List<Batch>()
  for it in @proposals {
    species = @species.get(it.species_id) else continue
    if it.week >= this_week {
      batches.push(Batch { species, week: it.week, bags: in_whole_rows(species, it.bags) })
    }
  }

  batches
}

// The planner's proposals are in whole rows already, but an edited file's may not be.
fn in_whole_rows(species: Species, bags: Bags) -> Bags {
  claim result % species.bags_to_a_row == 0 and (result - bags).abs() < species.bags_to_a_row
  claim if bags % species.bags_to_a_row == 0 { result == bags }

  min(species.rounded_up(bags), species.rounded_down(batch.max_bags))
}

// Returns the proposals whose week went by without their being locked. The plan doesn't count them.
pub fn Nursery.overdue(self, this_week: Int) -> List<Batch> {
  missed = @proposals.filter(sowing => sowing.week < this_week and @species.has(sowing.species_id))
  missed.map(sowing => @batch_of(sowing))
}

// Brings the plan up to another week.
pub fn Nursery.replan(edit self, this_week: Int) {
  claim identical(self, Nursery { ..old self, proposals: @proposals, planned_in: this_week })

  // If no proposal's week has gone by unlocked, none of the rains has more missing than before.
  claim if old @planned_in is some(earlier) and (old self).is_followed(earlier, this_week) {
    every rain: Rain {
      Outlook.of(@plan(this_week), @all_species(), rain).missing()
        <= Outlook.of((old self).plan(earlier), @all_species(), rain).missing()
    }
  }

  if @planned_in is some(earlier) and earlier < this_week {
    @replan_without_loss(@plan(earlier), this_week)
  } else {
    @plan_afresh(this_week)
  }
}

// No saved proposal falls between the two weeks, and they all fit, unless a file was edited.
spec fn Nursery.is_followed(self, earlier: Int, this_week: Int) -> Bool {
  saved = upcoming(@proposals, @species, earlier)
  earlier < this_week
    and saved == upcoming(@proposals, @species, this_week)
    and all_fit(@season, batches_of(@sown.values(), @species), saved)
}

fn Nursery.plan_afresh(edit self, this_week: Int) {
  claim identical(self, Nursery { ..old self, proposals: @proposals, planned_in: this_week })

  var plan = Plan(copy @season, this_week, @locked())
  proposal.sow_targets(edit plan, @all_species())
  @adopt(plan, this_week)
}

// Planning afresh can lose seedlings to rounding, or trade one rain's for another's. Then the
// proposals that are left stay, if they still give what she was shown, and are only added to.
fn Nursery.replan_without_loss(edit self, shown: Plan, this_week: Int) {
  claim identical(self, Nursery { ..old self, proposals: @proposals, planned_in: this_week })
  claim if (old self).lives_up_to(shown, this_week) { @lives_up_to(shown, this_week) }
  claim if have_same_batches((old self).plan(this_week), shown) { @lives_up_to(shown, this_week) }

  kept = Nursery { ..self, planned_in: this_week }
  @plan_afresh(this_week)
  if @lives_up_to(shown, this_week) or not kept.lives_up_to(shown, this_week) { return }

  var plan = kept.plan(this_week)
  proposal.add_to(edit plan, @all_species())
  @adopt(plan, this_week)
  if not @lives_up_to(shown, this_week) { self = kept }
}

// Returns whether none of the rains would leave her shorter, with substitutes or without.
fn Nursery.lives_up_to(self, shown: Plan, this_week: Int) -> Bool {
  claim if have_same_batches(@plan(this_week), shown) { result }

  (plan, all_species) = (@plan(this_week), @all_species())
  Rain.all.all(rain => outlook.is_no_worse(plan, shown, all_species, rain))
}

// Saves a plan for the species' own targets, with extra substitutes if she has asked for those.
fn Nursery.adopt(edit self, take plan: Plan, this_week: Int) {
  claim identical(self, Nursery { ..old self, proposals: @proposals, planned_in: this_week })

  if @sows_substitutes { proposal.sow_substitutes(edit plan, @all_species()) }
  @save_proposals(plan.proposed, this_week)
  @planned_in = this_week
}

fn Nursery.save_proposals(edit self, batches: [Batch], this_week: Int) {
  claim if (old self).are_still_to_sow(batches, this_week) {
    upcoming(@proposals, @species, this_week) == batches
  }

  missed = @overdue(this_week).map(Sowing.of)
  prove upcoming(missed, @species, this_week) == []
  prove if @are_still_to_sow(batches, this_week) {
    upcoming(batches.map(Sowing.of), @species, this_week) == batches
  }

  @proposals = missed + batches.map(Sowing.of)
}

// `proposal` is the proposed batch that a sowing carries out, though perhaps not to the letter.
// `seen` is what she was shown of the thing that a change replaces or removes.
pub type Change =
  | set_rains(Rains)
  | set_bed_area(BedArea)
  | set_yield(Yield)
  | set_yield_change(YieldChange)
  | remove_yield_change(week: Int)
  | read_cistern(Reading)
  | add_species(Species)
  | edit_species(seen: Species, species: Species)
  | remove_species(seen: Species)
  | lock(sowing: Sowing, proposal: Sowing?)
  | amend(id: Int, seen: Sowing, sowing: Sowing)
  | unlock(id: Int, seen: Sowing)
  | forget_overdue
  | sow_substitutes(Bool)
  | start_season(seen: Season, next: Season)

// What a change is about is no longer as she saw it, as when another tab has changed or removed it.
pub data Stale {}

// A sowing is dated in a week that hasn't come.
pub data NotYetSown {}

spec fn may_alter(change: Change, before: Nursery, id: Int, sowing: Sowing) -> Bool {
  match change {
    :amend(chosen, seen, _) | :unlock(chosen, seen) => chosen == id and seen == sowing
    :remove_species(seen) => before.species.get(sowing.species_id) == seen
    :start_season(seen, _) => before.season == seen
    else => false
  }
}

// A batch keeps its week, its bags, their size and its count. It takes its species' litres if that
// has the same size, and otherwise keeps the litres that it had.
spec fn keeps_its_bags(before: Nursery, after: Nursery, id: Int) -> Bool {
  (some(was), some(now)) = (before.sown.get(id), after.sown.get(id)) else return false
  species = after.species.get(was.species_id) else return false
  (had, has) = (before.batch_of(was).bag(), after.batch_of(now).bag())
  now == Sowing { ..was, own_bag: now.own_bag }
    and has.size == had.size
    and has.water == if has.size == species.bag { species.water } else { had.water }
}

spec fn is_season_after(change: Change, was: Season, now: Season, this_week: Int) -> Bool {
  has_same_rest = now == Season { ..was, well: Well { ..was.well, changes: now.well.changes } }
  match change {
    :set_rains(rains) => now == Season { ..was, rains }
    :set_bed_area(bed_area) => now == Season { ..was, bed_area }
    :set_yield(litres) => now == Season { ..was, well: Well { ..was.well, litres } }
    :set_yield_change(step) => has_same_rest
      and is_permutation(
        now.well.changes,
        was.well.changes.filter(it => it.from != step.from) + [step],
      )
    :remove_yield_change(week) =>
      has_same_rest and now.well.changes == was.well.changes.filter(it => it.from != week)
    :read_cistern(reading) if reading.week == this_week => now
        == Season { ..was, cistern: now.cistern }
      and is_recorded(was.cistern, now.cistern, reading)
    :start_season(seen, next) => now == if was == seen { next } else { was }
    else => now == was
  }
}

spec fn is_species_after(change: Change, before: Nursery, id: Int, now: Species?) -> Bool {
  was = before.species.get(id)
  match change {
    :add_species(added) if id == before.next_id => now == Species { ..added, id }
    :edit_species(seen, edited) if id == edited.id => was == seen and now == edited
    :remove_species(seen) => {
      if id == seen.id { return was == seen and now is none }
      (some(earlier), some(later)) = (was, now) else return now == was
      drops_substitute(earlier, later, seen.id)
    }
    else => now == was
  }
}

spec fn drops_substitute(was: Species, now: Species, removed: Int) -> Bool {
  now == Species { ..was, substitutes: now.substitutes }
    and now.substitutes == was.substitutes.filter(other => other != removed)
}

spec fn Nursery.offers(self, planned: Sowing, this_week: Int) -> Bool {
  @proposals.has(planned) or position_of(planned, @plan(this_week).proposed) is not none
}

spec fn is_stale(change: Change, nursery: Nursery, this_week: Int) -> Bool {
  match change {
    :edit_species(seen, species) => nursery.species.get(species.id) != seen
    :remove_species(seen) => nursery.species.get(seen.id) != seen
    :amend(id, seen, sowing) =>
      nursery.sown.get(id) != seen or not nursery.species.has(sowing.species_id)
    :unlock(id, seen) => nursery.sown.get(id) != seen
    :start_season(seen, _) => nursery.season != seen
    :read_cistern(reading) => reading.week != this_week
    :lock(sowing, _) if not nursery.species.has(sowing.species_id) => true
    :lock(_, some(planned)) => not nursery.offers(planned, this_week)
    else => false
  }
}

spec fn is_ahead(change: Change, this_week: Int) -> Bool {
  match change {
    :lock(sowing, _) | :amend(_, _, sowing) => sowing.week > this_week
    else => false
  }
}

// Makes a change, and replans unless it only did what the plan said.
pub fn Nursery.apply(edit self, change: Change, this_week: Int) {
  // A locked batch stays just as it is, until the manager herself changes or removes it. A form
  // that shows something which has since changed can do neither.
  claim every id, sowing in old @sown {
    if change is :edit_species(_, edited) and edited.id == sowing.species_id {
      keeps_its_bags(old self, self, id)
    } else {
      may_alter(change, old self, id, sowing) or @sown.get(id) == sowing
    }
  }

  claim if succeeds and change is :amend(id, _, sowing) { @sown.get(id) == sowing }
  claim if succeeds and change is :lock(sowing, _) { @sown.get(old @next_id) == sowing }

  // No batch appears unless she locks it, and one that she takes back doesn't stay.
  claim every id, _ in @sown {
    (old @sown).has(id) or (change is :lock(_, _) and id == old @next_id)
  }

  claim if succeeds and change is :unlock(id, _) { not @sown.has(id) }
  claim if succeeds and change is :start_season(_, _) { @sown.is_empty() }

  // No batch is locked for a week that hasn't come, unless it was already saved so. Even then she
  // can't amend it and leave it there.
  claim every id, sowing in @sown {
    sowing.week <= this_week or (old @sown).get(id)?.week == sowing.week
  }

  claim if succeeds and change is :amend(_, _, sowing) { sowing.week <= this_week }

  // A made-up batch never passes for her own, and none of hers is taken as made up.
  claim @made_up == old @made_up
  claim every id, _ in @sown { (old @sown).has(id) or not @made_up.has(id) }

  // A proposal that's no longer on offer may have been locked already, so it can't be locked now.
  claim if succeeds and change is :lock(_, some(planned)) { (old self).offers(planned, this_week) }

  // The season and the species are as she entered them, and nothing else changes them.
  claim is_season_after(change, old @season, @season, this_week)
  claim if succeeds {
    every id: Int { is_species_after(change, old self, id, @species.get(id)) }
  }

  // A change is only refused if it's dated ahead, or what it's about has changed or gone. Then
  // nothing is saved.
  claim fails == (is_ahead(change, this_week) or is_stale(change, old self, this_week))
  claim if fails { identical(self, old self) }

  // Locking one of this week's batches, just as it was proposed, leaves the others alone.
  spec shown = (old self).plan(this_week).proposed
  claim if old @planned_in == this_week
      and change is :lock(sowing, proposal)
      and proposal == sowing
      and sowing.week <= this_week {
    if position_of(sowing, shown) is some(at) {
      succeeds and @plan(this_week).proposed == shown.without(at)
    }
  }

  if change is :lock(dated, _) | :amend(_, _, dated) and dated.week > this_week {
    fail NotYetSown {}
  }

  if change is :lock(sowing, proposal)
      and proposal == sowing
      and @planned_in == this_week
      and @proposed_beside(sowing, this_week) is some(others) {
    @follow_plan(sowing, others, this_week)
  } else if @is_progress(change, this_week) {
    before = @plan(this_week)
    @record(change, this_week)
    @replan_without_loss(before, this_week)
  } else {
    @record(change, this_week)
    @plan_afresh(this_week)
  }
}

// Returns whether a change only reports how the plan is going, and alters nothing that it went by.
fn Nursery.is_progress(self, change: Change, this_week: Int) -> Bool {
  match change {
    :lock(sowing, some(seen)) | :amend(_, seen, sowing) => {
      Sowing { ..sowing, count: none } == Sowing { ..seen, count: none }
    }
    :read_cistern(reading) => {
      expected = @plan(this_week).this_weeks_water()
      reading == Reading { ..expected.reading, week: reading.week, level: expected.level }
    }
    :edit_species(seen, species) => {
      Species { ..species, substitutes: seen.substitutes } == seen
        and species.substitutes.sorted() == seen.substitutes.sorted()
    }
    :forget_overdue => true
    else => false
  }
}

// Returns the plan's other proposals, or none if it doesn't propose this sowing.
fn Nursery.proposed_beside(self, sowing: Sowing, this_week: Int) -> List<Batch>? {
  spec shown = @plan(this_week).proposed
  claim if position_of(sowing, shown) is some(at) {
    result is some(others) and others == shown.without(at)
  } else {
    result is none
  }

  claim if result is some(others) { @can_keep(others, sowing, this_week) }

  plan = @plan(this_week)
  at = try position_of(sowing, plan.proposed)
  proof fits_once_locked(plan, at)
  prove plan.proposed[at] == @batch_of(sowing)
  var others = copy plan.proposed
  _ = others.remove(at)
  others
}

fn position_of(sowing: Sowing, batches: [Batch]) -> Size? {
  claim if result is some(at) { at < batches.size and Sowing.of(batches[at]) == sowing }
  claim if result is none {
    every it in batches { Sowing.of(it) != sowing }
  }

  batches.find_where(it => Sowing.of(it) == sowing)
}

// These proposals will still stand once the sowing is locked.
spec fn Nursery.can_keep(self, others: [Batch], sowing: Sowing, this_week: Int) -> Bool {
  @species.has(sowing.species_id)
    and @are_still_to_sow(others, this_week)
    and all_fit(@season, batches_of(@sown.values() + [sowing], @species), others)
}

spec fn batches_of(sowings: [Sowing], all_species: Map<Int, Species>) -> [Batch] {
  sowings.flat_map(it => if all_species.get(it.species_id) is some(species) {
    [Batch { species, week: it.week, bags: it.bags, count: it.count, own_bag: it.own_bag }]
  } else {
    []
  })
}

spec fn Nursery.are_still_to_sow(self, batches: [Batch], this_week: Int) -> Bool {
  every it in batches { is_to_sow(it, this_week) and @is_current(it) }
}

fn Nursery.follow_plan(edit self, sowing: Sowing, others: [Batch], this_week: Int) {
  proved require @can_keep(others, sowing, this_week)
  claim @plan(this_week).proposed == others
  claim every id, it in old @sown { @sown.get(id) == it }

  @add_sown(sowing)
  @save_proposals(others, this_week)
}

fn Nursery.add_sown(edit self, sowing: Sowing) {
  proved require @species.has(sowing.species_id)
  claim @sown.values() == old @sown.values() + [sowing]
  claim every id: Int {
    @sown.get(id) == if id == old @next_id { sowing } else { (old @sown).get(id) }
  }

  @sown[@next_id] = sowing
  @next_id += 1
}

fn Nursery.record(edit self, change: Change, this_week: Int) {
  match change {
    :set_rains(rains) => @season.rains = rains
    :set_bed_area(area) => @season.bed_area = area
    :set_yield(litres) => @season.well.litres = litres
    :set_yield_change(step) => @season.well.set_change(step)
    :remove_yield_change(week) => @season.well.remove_change(week)
    :read_cistern(reading) => {
      // A form that was left open over Sunday night has last Monday's level.
      if reading.week != this_week { fail Stale {} }
      @season.cistern.record(reading)
    }
    :add_species(species) => {
      @species[@next_id] = Species { ..species, id: @next_id }
      @next_id += 1
    }
    :edit_species(seen, species) => {
      if @species.get(species.id) != seen { fail Stale {} }
      @edit_species(species)
    }
    :remove_species(seen) => {
      if @species.get(seen.id) != seen { fail Stale {} }
      @remove_species(seen)
    }
    :lock(sowing, proposal) => @lock(sowing, proposal, this_week)
    :amend(id, seen, sowing) => {
      if @sown.get(id) != seen or not @species.has(sowing.species_id) { fail Stale {} }
      @sown[id] = sowing
      if sowing.week != seen.week { @proposals.retain(other => not sowing.answers(other)) }
    }
    :unlock(id, seen) => {
      if @sown.get(id) != seen { fail Stale {} }
      @sown.retain((other, _) => other != id)
    }
    :forget_overdue => @proposals.retain(sowing => sowing.week >= this_week)
    :sow_substitutes(is_on) => @sows_substitutes = is_on
    :start_season(seen, next) => {
      if @season != seen { fail Stale {} }
      (@season, @sown, @proposals) = (next, Map(), [])
    }
  }
}

fn Nursery.lock(edit self, sowing: Sowing, proposal: Sowing?, this_week: Int) {
  claim every id, it in old @sown { @sown.get(id) == it }

  // Two tabs can each have the same proposal's form open, and it was only sown once.
  is_withdrawn = proposal is some(planned)
    and not @proposals.has(planned)
    and position_of(planned, @plan(this_week).proposed) is none
  if is_withdrawn or not @species.has(sowing.species_id) { fail Stale {} }
  @proposals.retain(other => other != proposal and not sowing.answers(other))
  @add_sown(sowing)
}

fn Nursery.edit_species(edit self, species: Species) {
  proved require @species.has(species.id)
  claim every id, _ in old @sown { keeps_its_bags(old self, self, id) }
  claim every id, it in old @sown { it.species_id == species.id or @sown.get(id) == it }
  claim every id, _ in @sown { (old @sown).has(id) }

  before = copy self
  for _, edit sowing in @sown {
    if sowing.species_id == species.id {
      sowing.own_bag = species.bag_to_keep(before.batch_of(sowing).bag())
    }
  }

  @species[species.id] = species
}

fn Nursery.remove_species(edit self, seen: Species) {
  proved require @species.get(seen.id) == seen
  claim every key, it in old @sown { it.species_id == seen.id or @sown.get(key) == it }
  claim every other: Int {
    is_species_after(:remove_species(seen), old self, other, @species.get(other))
  }

  id = seen.id
  @sown.retain((_, sowing) => sowing.species_id != id)
  @species.retain((other, _) => other != id)
  spec remaining = @species
  for _, edit species in @species {
    invariant every key, was in remaining {
      @species.get(key) is some(now)
        and if _rest.has(key) { now == was } else { drops_substitute(was, now, id) }
    }

    species.substitutes.retain(other => other != id)
  }
}
