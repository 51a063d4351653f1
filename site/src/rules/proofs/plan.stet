part of plan

proof fn units_agree(batches: [Batch], week: Int, rain_week: Int) {
  claim centilitres(batches, week, rain_week) == needed(batches, :water, week, rain_week)
  claim square_centimetres(batches, week, rain_week)
    == needed(batches, :beds, week, rain_week) * 100

  if batches.size > 0 { units_agree(batches[..batches.size - 1], week, rain_week) }
}

// Proposals that need no more than others in any week fit wherever those do.
proof fn less_fits(
  season: Season,
  locked: [Batch],
  more: [Batch],
  less: [Batch],
  resource: Resource,
  week: Int,
  rain: Rain,
) {
  spec rain_week = season.rains.week(rain)

  require every other: Int {
    needed(less, resource, other, rain_week) <= needed(more, resource, other, rain_week)
  }

  claim if fits(season, locked, more, resource, week, rain) {
    fits(season, locked, less, resource, week, rain)
  }

  water.more_lack_more(season, locked + less, locked + more, resource, week, rain_week)
}

proof fn less_all_fit(season: Season, locked: [Batch], more: [Batch], less: [Batch]) {
  require every rain: Rain {
    every resource: Resource {
      every week: Int {
        needed(less, resource, week, season.rains.week(rain))
          <= needed(more, resource, week, season.rains.week(rain))
      }
    }
  }

  claim if all_fit(season, locked, more) { all_fit(season, locked, less) }

  if all_fit(season, locked, more) {
    prove every rain: Rain {
      every resource: Resource {
        every week: Int { fits(season, locked, less, resource, week, rain) }
      }
    } by {
      less_fits(season, locked, more, less, resource, week, rain)
    }
  }
}

// What fits the late rains fits the others.
proof fn late_is_enough(
  season: Season,
  locked: [Batch],
  proposed: [Batch],
  resource: Resource,
  week: Int,
  rain: Rain,
) {
  require fits(season, locked, proposed, resource, week, :late)
  claim fits(season, locked, proposed, resource, week, rain)

  spec sooner = season.rains.week(rain)
  spec later = season.rains.week(:late)
  water.same_until_rains(season, locked, resource, week, sooner, later)
  water.same_until_rains(season, locked + proposed, resource, week, sooner, later)
}

// The cistern's level doesn't change before the first proposal is sown.
proof fn untouched_until(
  season: Season,
  locked: [Batch],
  proposed: [Batch],
  week: Int,
  rain_week: Int,
) {
  require every it in proposed { it.week >= week }
  claim level_on(season, locked + proposed, week, rain_week)
    == level_on(season, locked, week, rain_week)

  prove every earlier: Int {
    if earlier < week { needed(proposed, :water, earlier, rain_week) == 0 }
  }

  // Neither has needed more than the other, so neither leaves less.
  water.more_leaves_less(season, locked, rain_week, locked + proposed, rain_week, week)
  water.more_leaves_less(season, locked + proposed, rain_week, locked, rain_week, week)
}

// Where nothing is stored, a batch only has to fit in what each week of its own life has spare.
proof fn lasts_if_each_week_does(plan: Plan, resource: Resource, added: Batch) {
  spec rain_week = plan.season.rains.week(:late)
  spec last = batch.last_week(added.species, added.week, rain_week)
  spec each_week = added.bags * resource.per_bag(added.species.usual_bag())

  require resource is :beds or not plan.season.cistern.was_read()
  require added.count is none and added.own_bag is none

  claim lasts(plan.season, plan.locked, plan.proposed + [added], resource)
    == every week in added.week..=last { each_week <= plan.unused(resource, week, :late) }

  prove every week: Int {
    fits(plan.season, plan.locked, plan.proposed + [added], resource, week, :late)
      == (not (added.week <= week <= last) or each_week <= plan.unused(resource, week, :late))
  } by {
    prove resource is :beds or plan.season.cistern.as_of(week).size == 0
    prove resource.per_bag(added.bag()) == resource.per_bag(added.species.usual_bag())
    prove needed([added], resource, week, rain_week)
      == if added.week <= week <= last { each_week } else { 0 }
    prove fits(plan.season, plan.locked, plan.proposed, resource, week, :late)
  }
}

// A batch fits if it has no more bags than there's room for.
proof fn fits_in_room(plan: Plan, added: Batch) {
  require added.count is none and added.own_bag is none
  require added.bags <= plan.room(added.species, added.week)
  claim all_fit(plan.season, plan.locked, plan.proposed + [added])

  prove every rain: Rain {
    every resource: Resource {
      every week: Int {
        fits(plan.season, plan.locked, plan.proposed + [added], resource, week, rain)
      }
    }
  } by {
    spec room = plan.room_in(resource, added.species, added.week)
    spec most = Batch { species: added.species, week: added.week, bags: room }
    prove fits(plan.season, plan.locked, plan.proposed + [most], resource, week, :late)
    prove every other: Int {
      needed([added], resource, other, plan.season.rains.week(:late))
        <= needed([most], resource, other, plan.season.rains.week(:late))
    }

    less_fits(
      plan.season,
      plan.locked,
      plan.proposed + [most],
      plan.proposed + [added],
      resource,
      week,
      :late,
    )
    late_is_enough(plan.season, plan.locked, plan.proposed + [added], resource, week, rain)
  }
}

// With more bags than there's room for, it doesn't.
proof fn overfills_beyond_room(plan: Plan, added: Batch) {
  require is_to_sow(added, added.week) and added.bags > plan.room(added.species, added.week)
  claim not all_fit(plan.season, plan.locked, plan.proposed + [added])

  spec bags = plan.room(added.species, added.week) + 1
  overfills(plan.season, plan.locked, plan.proposed, added, bags, [added])
}

// Leaving out a proposal never overfills a week.
proof fn fewer_fit(
  season: Season,
  locked: [Batch],
  first: [Batch],
  dropped: [Batch],
  last: [Batch],
) {
  claim if all_fit(season, locked, first + dropped + last) { all_fit(season, locked, first + last) }

  less_all_fit(season, locked, first + dropped + last, first + last)
}

// Too many bags don't fit, however they're split into batches.
proof fn overfills(
  season: Season,
  locked: [Batch],
  proposed: [Batch],
  it: Batch,
  bags: Int,
  parts: [Batch],
) {
  require every part in parts {
    part.species == it.species and part.week == it.week and is_to_sow(part, it.week)
  }

  claim if 1 <= bags <= batch.max_bags
      and parts.sum(part => part.bags) >= bags
      and all_fit(season, locked, proposed + parts) {
    all_fit(season, locked, proposed + [Batch { species: it.species, week: it.week, bags }])
  }

  if 1 <= bags <= batch.max_bags and parts.sum(part => part.bags) >= bags {
    spec whole = Batch { species: it.species, week: it.week, bags }
    prove every rain: Rain {
      every resource: Resource {
        every week: Int {
          needed([whole], resource, week, season.rains.week(rain))
            <= needed(parts, resource, week, season.rains.week(rain))
        }
      }
    } by {
      spec rain_week = season.rains.week(rain)
      prove if it.week <= week <= min(rain_week, it.week + it.species.oldest) {
        needed(parts, resource, week, rain_week)
          == resource.per_bag(it.species.usual_bag()) * parts.sum(part => part.bags)
      } by {
        sum_scaled(
          parts,
          resource.per_bag(it.species.usual_bag()),
          part => part.bags,
          part => part.standing(week, rain_week) * resource.per_bag(part.bag()),
        )
      }
    }

    less_all_fit(season, locked, proposed + parts, proposed + [whole])
  }
}

// Locking a proposal changes no week's need, and the locked batches can only come to lack more.
proof fn fits_week_once_locked(
  season: Season,
  locked: [Batch],
  proposed: [Batch],
  at: Size,
  resource: Resource,
  week: Int,
  rain: Rain,
) {
  require at < proposed.size and fits(season, locked, proposed, resource, week, rain)
  claim fits(season, locked + [proposed[at]], proposed.without(at), resource, week, rain)

  spec rain_week = season.rains.week(rain)
  spec more = locked + [proposed[at]]
  prove every other: Int {
    needed(more + proposed.without(at), resource, other, rain_week)
      == needed(locked + proposed, resource, other, rain_week)
  } by {
    sum_without(proposed, at, it => it.standing(other, rain_week) * resource.per_bag(it.bag()))
  }

  water.more_lack_more(season, locked, more, resource, week, rain_week)
  water.more_lack_more(
    season,
    more + proposed.without(at),
    locked + proposed,
    resource,
    week,
    rain_week,
  )
}
