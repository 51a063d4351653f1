// Each change that the manager can make, and how it's recorded or refused.
part of nursery

// `proposal` is the proposed batch that a sowing carries out, though perhaps not to the letter.
// `seen` is what she was shown of the thing that a change replaces or removes.
pub type Change =
  | set_rains(Rains)
  | set_bed_area(BedArea)
  | set_yield(Yield)
  | set_yield_change(YieldChange)
  | remove_yield_change(week: Int)
  | read_cistern(Reading)
  | add_species(Species)
  | edit_species(seen: Species, species: Species)
  | remove_species(seen: Species)
  | lock(sowing: Sowing, proposal: Sowing?)
  | amend(id: Int, seen: Sowing, sowing: Sowing)
  | unlock(id: Int, seen: Sowing)
  | forget_overdue
  | sow_substitutes(Bool)
  | start_season(seen: Season, next: Season)

// What a change is about is no longer as she saw it, as when another tab has changed or removed it.
pub data Stale {}

// A sowing is dated in a week that hasn't come.
pub data NotYetSown {}

// Makes a change, or refuses it. replanning.stet says what becomes of the proposals.
pub fn Nursery.apply(edit self, change: Change, this_week: Int) {
  // A locked batch stays just as it is, until the manager herself changes or removes it. A form
  // that shows something which has since changed can do neither.
  claim every id, sowing in old @sown {
    if change is :edit_species(_, edited) and edited.id == sowing.species_id {
      keeps_its_bags(old self, self, id)
    } else {
      may_alter(change, old self, id, sowing) or @sown.get(id) == sowing
    }
  }

  claim if succeeds and change is :amend(id, _, sowing) { @sown.get(id) == sowing }
  claim if succeeds and change is :lock(sowing, _) { @sown.get(old @next_id) == sowing }

  // No batch appears unless she locks it, and one that she takes back doesn't stay.
  claim every id, _ in @sown {
    (old @sown).has(id) or (change is :lock(_, _) and id == old @next_id)
  }

  claim if succeeds and change is :unlock(id, _) { not @sown.has(id) }
  claim if succeeds and change is :start_season(_, _) { @sown.is_empty() }

  // No batch is locked for a week that hasn't come, unless it was already saved so. Even then she
  // can't amend it and leave it there.
  claim every id, sowing in @sown {
    sowing.week <= this_week or (old @sown).get(id)?.week == sowing.week
  }

  claim if succeeds and change is :amend(_, _, sowing) { sowing.week <= this_week }

  // A made-up batch never passes for her own, and none of hers is taken as made up.
  claim @made_up == old @made_up
  claim every id, _ in @sown { (old @sown).has(id) or not @made_up.has(id) }

  // A proposal that's no longer on offer may have been locked already, so it can't be locked now.
  claim if succeeds and change is :lock(_, some(planned)) { (old self).offers(planned, this_week) }

  // The season and the species are as she entered them, and nothing else changes them.
  claim is_season_after(change, old @season, @season, this_week)
  claim if succeeds {
    every id: Int { is_species_after(change, old self, id, @species.get(id)) }
  }

  // A change is only refused if it's dated ahead, or what it's about has changed or gone. Then
  // nothing is saved.
  claim fails == (is_ahead(change, this_week) or is_stale(change, old self, this_week))
  claim if fails { identical(self, old self) }

  // Locking one of this week's batches, just as it was proposed, leaves the others alone.
  spec shown = (old self).plan(this_week).proposed
  claim if old @planned_in == this_week
      and change is :lock(sowing, proposal)
      and proposal == sowing
      and sowing.week <= this_week {
    if position_of(sowing, shown) is some(at) {
      succeeds and @plan(this_week).proposed == shown.without(at)
    }
  }

  if change is :lock(dated, _) | :amend(_, _, dated) and dated.week > this_week {
    fail NotYetSown {}
  }

  @record_and_replan(change, this_week)
}

fn Nursery.record(edit self, change: Change, this_week: Int) {
  match change {
    :set_rains(rains) => @season.rains = rains
    :set_bed_area(area) => @season.bed_area = area
    :set_yield(litres) => @season.well.litres = litres
    :set_yield_change(step) => @season.well.set_change(step)
    :remove_yield_change(week) => @season.well.remove_change(week)
    :read_cistern(reading) => {
      // A form that was left open over Sunday night has last Monday's level.
      if reading.week != this_week { fail Stale {} }
      @season.cistern.record(reading)
    }
    :add_species(species) => {
      @species[@next_id] = Species { ..species, id: @next_id }
      @next_id += 1
    }
    :edit_species(seen, species) => {
      if @species.get(species.id) != seen { fail Stale {} }
      @edit_species(species)
    }
    :remove_species(seen) => {
      if @species.get(seen.id) != seen { fail Stale {} }
      @remove_species(seen)
    }
    :lock(sowing, proposal) => @lock(sowing, proposal, this_week)
    :amend(id, seen, sowing) => {
      if @sown.get(id) != seen or not @species.has(sowing.species_id) { fail Stale {} }
      @sown[id] = sowing
      if sowing.week != seen.week { @proposals.retain(other => not sowing.answers(other)) }
    }
    :unlock(id, seen) => {
      if @sown.get(id) != seen { fail Stale {} }
      @sown.retain((other, _) => other != id)
    }
    :forget_overdue => @proposals.retain(sowing => sowing.week >= this_week)
    :sow_substitutes(is_on) => @sows_substitutes = is_on
    :start_season(seen, next) => {
      if @season != seen { fail Stale {} }
      (@season, @sown, @proposals) = (next, Map(), [])
    }
  }
}

fn Nursery.lock(edit self, sowing: Sowing, proposal: Sowing?, this_week: Int) {
  claim every id, it in old @sown { @sown.get(id) == it }

  // Two tabs can each have the same proposal's form open, and it was only sown once.
  is_withdrawn = proposal is some(planned)
    and not @proposals.has(planned)
    and position_of(planned, @plan(this_week).proposed) is none
  if is_withdrawn or not @species.has(sowing.species_id) { fail Stale {} }
  @proposals.retain(other => other != proposal and not sowing.answers(other))
  @add_sown(sowing)
}

// Once she has said what she sowed of a species in a week, asking again could count it twice.
fn Sowing.answers(self, proposal: Sowing) -> Bool {
  @species_id == proposal.species_id and @week == proposal.week
}

fn position_of(sowing: Sowing, batches: [Batch]) -> Size? {
  claim if result is some(at) { at < batches.size and Sowing.of(batches[at]) == sowing }
  claim if result is none {
    every it in batches { Sowing.of(it) != sowing }
  }

  batches.find_where(it => Sowing.of(it) == sowing)
}

fn Nursery.add_sown(edit self, sowing: Sowing) {
  proved require @species.has(sowing.species_id)
  claim @sown.values() == old @sown.values() + [sowing]
  claim every id: Int {
    @sown.get(id) == if id == old @next_id { sowing } else { (old @sown).get(id) }
  }

  @sown[@next_id] = sowing
  @next_id += 1
}

fn Nursery.edit_species(edit self, species: Species) {
  proved require @species.has(species.id)
  claim every id, _ in old @sown { keeps_its_bags(old self, self, id) }
  claim every id, it in old @sown { it.species_id == species.id or @sown.get(id) == it }
  claim every id, _ in @sown { (old @sown).has(id) }

  before = copy self
  for _, edit sowing in @sown {
    if sowing.species_id == species.id {
      sowing.own_bag = species.bag_to_keep(before.batch_of(sowing).bag())
    }
  }

  @species[species.id] = species
}

fn Nursery.remove_species(edit self, seen: Species) {
  proved require @species.get(seen.id) == seen
  claim every key, it in old @sown { it.species_id == seen.id or @sown.get(key) == it }
  claim every other: Int {
    is_species_after(:remove_species(seen), old self, other, @species.get(other))
  }

  id = seen.id
  @sown.retain((_, sowing) => sowing.species_id != id)
  @species.retain((other, _) => other != id)
  spec remaining = @species
  for _, edit species in @species {
    invariant every key, was in remaining {
      @species.get(key) is some(now)
        and if _rest.has(key) { now == was } else { drops_substitute(was, now, id) }
    }

    species.substitutes.retain(other => other != id)
  }
}
