// The terms in which the nursery's claims are written. None of this runs, and where it looks like a
// copy of the code, that's so that one slip can't change both.
part of nursery

// The batch has its species as it now stands.
pub spec fn Nursery.is_current(self, batch: Batch) -> Bool {
  @species.get(batch.species.id) == batch.species
}

spec fn batches_of(sowings: [Sowing], all_species: Map<Int, Species>) -> [Batch] {
  sowings.flat_map(it => if all_species.get(it.species_id) is some(species) {
    [Batch { species, week: it.week, bags: it.bags, count: it.count, own_bag: it.own_bag }]
  } else {
    []
  })
}

spec fn upcoming(proposals: [Sowing], all_species: Map<Int, Species>, this_week: Int) -> [Batch] {
  proposals.flat_map(
    it => if it.week >= this_week and all_species.get(it.species_id) is some(species) {
      [Batch { species, week: it.week, bags: in_whole_rows(species, it.bags) }]
    } else {
      []
    }
  )
}

spec fn Nursery.are_still_to_sow(self, batches: [Batch], this_week: Int) -> Bool {
  every it in batches { is_to_sow(it, this_week) and @is_current(it) }
}

// No saved proposal falls between the two weeks, and they all fit, unless a file was edited.
spec fn Nursery.is_followed(self, earlier: Int, this_week: Int) -> Bool {
  saved = upcoming(@proposals, @species, earlier)
  earlier < this_week
    and saved == upcoming(@proposals, @species, this_week)
    and all_fit(@season, batches_of(@sown.values(), @species), saved)
}

// These proposals will still stand once the sowing is locked.
spec fn Nursery.can_keep(self, others: [Batch], sowing: Sowing, this_week: Int) -> Bool {
  @species.has(sowing.species_id)
    and @are_still_to_sow(others, this_week)
    and all_fit(@season, batches_of(@sown.values() + [sowing], @species), others)
}

spec fn may_alter(change: Change, before: Nursery, id: Int, sowing: Sowing) -> Bool {
  match change {
    :amend(chosen, seen, _) | :unlock(chosen, seen) => chosen == id and seen == sowing
    :remove_species(seen) => before.species.get(sowing.species_id) == seen
    :start_season(seen, _) => before.season == seen
    else => false
  }
}

// A batch keeps its week, its bags, their size and its count. It takes its species' litres if that
// has the same size, and otherwise keeps the litres that it had.
spec fn keeps_its_bags(before: Nursery, after: Nursery, id: Int) -> Bool {
  (some(was), some(now)) = (before.sown.get(id), after.sown.get(id)) else return false
  species = after.species.get(was.species_id) else return false
  (had, has) = (before.batch_of(was).bag(), after.batch_of(now).bag())
  now == Sowing { ..was, own_bag: now.own_bag }
    and has.size == had.size
    and has.water == if has.size == species.bag { species.water } else { had.water }
}

spec fn is_season_after(change: Change, was: Season, now: Season, this_week: Int) -> Bool {
  has_same_rest = now == Season { ..was, well: Well { ..was.well, changes: now.well.changes } }
  match change {
    :set_rains(rains) => now == Season { ..was, rains }
    :set_bed_area(bed_area) => now == Season { ..was, bed_area }
    :set_yield(litres) => now == Season { ..was, well: Well { ..was.well, litres } }
    :set_yield_change(step) => has_same_rest
      and is_permutation(
        now.well.changes,
        was.well.changes.filter(it => it.from != step.from) + [step],
      )
    :remove_yield_change(week) =>
      has_same_rest and now.well.changes == was.well.changes.filter(it => it.from != week)
    :read_cistern(reading) if reading.week == this_week => now
        == Season { ..was, cistern: now.cistern }
      and is_recorded(was.cistern, now.cistern, reading)
    :start_season(seen, next) => now == if was == seen { next } else { was }
    else => now == was
  }
}

spec fn is_species_after(change: Change, before: Nursery, id: Int, now: Species?) -> Bool {
  was = before.species.get(id)
  match change {
    :add_species(added) if id == before.next_id => now == Species { ..added, id }
    :edit_species(seen, edited) if id == edited.id => was == seen and now == edited
    :remove_species(seen) => {
      if id == seen.id { return was == seen and now is none }
      (some(earlier), some(later)) = (was, now) else return now == was
      drops_substitute(earlier, later, seen.id)
    }
    else => now == was
  }
}

spec fn drops_substitute(was: Species, now: Species, removed: Int) -> Bool {
  now == Species { ..was, substitutes: now.substitutes }
    and now.substitutes == was.substitutes.filter(other => other != removed)
}

spec fn Nursery.offers(self, planned: Sowing, this_week: Int) -> Bool {
  @proposals.has(planned) or position_of(planned, @plan(this_week).proposed) is not none
}

spec fn is_stale(change: Change, nursery: Nursery, this_week: Int) -> Bool {
  match change {
    :edit_species(seen, species) => nursery.species.get(species.id) != seen
    :remove_species(seen) => nursery.species.get(seen.id) != seen
    :amend(id, seen, sowing) =>
      nursery.sown.get(id) != seen or not nursery.species.has(sowing.species_id)
    :unlock(id, seen) => nursery.sown.get(id) != seen
    :start_season(seen, _) => nursery.season != seen
    :read_cistern(reading) => reading.week != this_week
    :lock(sowing, _) if not nursery.species.has(sowing.species_id) => true
    :lock(_, some(planned)) => not nursery.offers(planned, this_week)
    else => false
  }
}

spec fn is_ahead(change: Change, this_week: Int) -> Bool {
  match change {
    :lock(sowing, _) | :amend(_, _, sowing) => sowing.week > this_week
    else => false
  }
}
