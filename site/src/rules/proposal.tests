import ./batch { Batch }
import ./nursery { Nursery }
import ./options { options_for }
import ./outlook { Cause }
import ./overfull { excesses }
import ./samples {
  acacia, drawn, dry_june, in_rows, march, missing, moringa, nursery_of, planned, rains_of,
  season_of, season_with, thirsty_acacia, thirsty_batch, tree, with_cistern,
}
import ./season { YieldChange }

fn causes(plan: Plan) -> List<Cause?> {
  Rain.all.map(rain => Outlook.of(plan, [acacia()], rain).lines[0].cause)
}

test "a shortfall is put down to time, water or beds" {
  expect causes(planned(season_with(), [acacia()], this_week: march + 3)) == [:too_late, none, none]
  expect causes(planned(season_with(litres: 50), [acacia()])).all(it => it == :lack_of(:water))
  expect causes(planned(season_with(bed_area: 1), [acacia()])).all(it => it == :lack_of(:beds))
}

test "a plan that's added to keeps its spare seedlings, and drops a row that no rains would use" {
  all_species = [in_rows(acacia(), 100)]
  var plan = Plan(season_with(), march, [])
  for (weeks_on, bags) in [(0, 1500), (20, 100)] {
    plan.propose(all_species[0], march + weeks_on, bags)
  }

  add_to(edit plan, all_species)
  expect plan.proposed.map(it => (it.week - march, Int(it.bags))).sorted() == [(0, 1500), (6, 1000)]
}

test "when it's too late for a species, extra of its substitute is sown" {
  all_species = [Species { ..acacia(), substitutes: [2] }, moringa()]
  var plan = planned(season_with(), all_species, this_week: march + 3)
  expect Outlook.of(plan, all_species, :early).missing() == 600

  sow_substitutes(edit plan, all_species)
  early = Outlook.of(plan, all_species, :early)
  expect (early.own(), early.short(), early.substituted(), early.missing()) == (100, 600, 600, 0)
  expect early.lines[1].lent == 600 and early.lines[1].balance.ready == 700
}

// It's too late for all but the moringa. The third has 600 to spare, and the second takes no other.
test "a substitute is sown if that frees another, for a species that has no choice" {
  all_species = [
    Species { ..acacia(), substitutes: [3, 4] },
    Species { ..acacia(), id: 2, substitutes: [3] },
    Species { ..acacia(), id: 3 },
    Species { ..moringa(), id: 4 },
  ]
  var plan =
    Plan(season_with(), march + 3, [Batch { species: all_species[2], week: march, bags: 2000 }])
  sow_targets(edit plan, all_species)
  sow_substitutes(edit plan, all_species)
  expect Outlook.of(plan, all_species, :early).missing() == 0 and plan.ready(4, :early) == 700
}

test "substitutes never take room from a species' own target" (beds: u8, weeks_on: u8) {
  all_species = [
    Species { ..acacia(), substitutes: [2] },
    Species { ..moringa(), substitutes: [1] },
  ]
  before = planned(season_with(bed_area: beds % 40), all_species, this_week: march + weeks_on % 16)
  var after = copy before
  sow_substitutes(edit after, all_species)
  for rain in Rain.all {
    expect [1, 2].all(id => after.ready(id, rain) >= before.ready(id, rain))
  }
}

type Pick = Int where 0 <= it <= 5

// Four species are too late for the early rains, and two of those have seedlings to spare.
test "once substitutes are sown, no other sowing would leave fewer missing" (
  accepts: [[Pick; 2]; 6],
  beds: u8,
) {
  all_species = List.filled_by(accepts.size, id => {
    kind = if id < 4 { acacia() } else { moringa() }
    Species { ..kind, id, substitutes: accepts[id].map(other => Int(other)) }
  })

  locked = all_species[..2].map(species => Batch { species, week: march, bags: 1700 })
  var plan = Plan(season_with(bed_area: 80 + Int(beds)), march + 3, locked)
  sow_targets(edit plan, all_species)
  sow_substitutes(edit plan, all_species)
  for option in all_species.flat_map(species => options_for(plan, species)) {
    var trial = copy plan
    trial.propose(option.species, option.week, batch.max_bags)
    for rain in option.serves {
      expect Outlook.of(trial, all_species, rain).missing()
        == Outlook.of(plan, all_species, rain).missing()
    }
  }
}

fn with_extras(season: Season, all_species: [Species]) -> Plan {
  var plan = planned(season, all_species)
  sow_substitutes(edit plan, all_species)
  plan
}

// Returns each batch that's proposed, and who stands in for whom under each of the rains.
fn figures(season: Season, all_species: [Species]) -> List<(Int, Int, Int)> {
  plan = with_extras(season, all_species)
  var found = plan.proposed.map(it => (it.species.id, Int(it.week), Int(it.bags)))
  for line in Rain.all.flat_map(rain => Outlook.of(plan, all_species, rain).lines) {
    for it in line.substitutes {
      found.push((line.balance.species.id, it.species.id, it.seedlings))
    }
  }

  found
}

test "the order of her picks changes no figure" (seed: u32) {
  nursery = drawn(seed)
  reversed =
    nursery.all_species().map(it => Species { ..it, substitutes: it.substitutes.reversed() })
  expect figures(nursery.season, nursery.all_species()) == figures(nursery.season, reversed)
}

// With one date for the rains and no rows, only a few seedlings can be lost to rounding.
test "extra sowings cover as much as any two that she could choose by hand" (seed: u32) {
  nursery = drawn(seed)
  early = nursery.season.rains.week(:early) - march
  season = Season { ..nursery.season, rains: rains_of([early, early, early]) }
  all_species = nursery.all_species().map(it => in_rows(it, 1))
  (own, plan) = (planned(season, all_species), with_extras(season, all_species))
  lasts = all_species.filter_map(species => options_for(own, species).last())
  for first in lasts {
    for second in lasts {
      for tenths in 1..=10 {
        var by_hand = copy own
        by_hand.propose(
          first.species,
          first.week,
          own.room(first.species, first.week) * tenths / 10,
        )
        by_hand.propose(second.species, second.week, batch.max_bags)
        expect Outlook.of(plan, all_species, :early).missing()
          <= Outlook.of(by_hand, all_species, :early).missing() + 5
      }
    }
  }
}

// Each of these can be covered by one mix of substitutes that only just fits, and by one with room.
fn close_calls() -> List<Nursery> {
  [
    nursery_of(season_of([13, 16, 20], 156, 8104, changes: [(18, 7455)]), [
      tree("Tree 1", 500, (10, 11), (94, 79), 0.66, :small, accepts: [3, 4]),
      tree("Tree 2", 300, (15, 21), (49, 64), 0.72, :large, accepts: [3, 4]),
      tree("Tree 3", 600, (7, 9), (63, 93), 0.94, :small, accepts: [1, 2, 4]),
      tree("Tree 4", 600, (17, 25), (64, 97), 0.91, :small, accepts: [1, 2, 3]),
    ]),
    nursery_of(
      with_cistern(season_of([13, 14, 15], 165, 7170, changes: [(13, 7098)]), 2600, loss: 20),
      [
        in_rows(tree("Tree 1", 1400, (15, 21), (75, 82), 0.97, :medium, accepts: [2, 3]), 28),
        in_rows(tree("Tree 2", 1100, (11, 17), (84, 97), 1.39, :large, accepts: [1]), 17),
        in_rows(tree("Tree 3", 1500, (12, 16), (94, 93), 0.83, :small, accepts: [2]), 68),
      ],
    ),
    nursery_of(season_of([12, 13, 15], 192, 9748, changes: [(20, 9748)]), [
      in_rows(tree("Tree 1", 900, (7, 16), (84, 61), 1.11, :medium), 28),
      in_rows(tree("Tree 2", 1500, (7, 15), (46, 96), 1.47, :medium, accepts: [1, 4]), 98),
      in_rows(tree("Tree 3", 1800, (17, 25), (94, 56), 0.95, :small, accepts: [1, 4]), 30),
      in_rows(tree("Tree 4", 1700, (7, 14), (57, 87), 0.3, :small, accepts: [1, 3]), 31),
    ]),
  ]
}

// With no room left to round, the solver chose a mix that only just fitted, and a few were lost.
test "where one substitute has room to spare, rounding leaves none missing" {
  nursery = each(close_calls())
  expect missing(nursery) != [0, 0, 0]
  plan = with_extras(nursery.season, nursery.all_species())
  expect Rain.all.all(rain => Outlook.of(plan, nursery.all_species(), rain).missing() == 0)
}

test "in any nursery, extra sowings cost no species a seedling of its own" (seed: u32) {
  nursery = drawn(seed)
  (season, all_species) = (nursery.season, nursery.all_species())
  (own, plan) = (planned(season, all_species), with_extras(season, all_species))
  for rain in Rain.all {
    expect all_species.all(it => plan.ready(it.id, rain) >= min(it.target, own.ready(it.id, rain)))
  }
}

// The locked bags take all that the well gives, and 2,000 L from the cistern once it has failed.
test "locked batches have first call on the cistern, even after a proposal would have gone" {
  season = season_of([14, 14, 18], 100, 1000, changes: [(17, 0)])
  all_species = [
    Species { ..thirsty_acacia(), target: 600 },
    Species { ..moringa(), oldest: 6, sprouting: 100, water: 1, bag: :small },
  ]
  size = each(1500, 2000, 3400)
  locked = Batch { ..thirsty_batch(1000), species: all_species[0] }
  var plan = Plan(with_cistern(season, size, level: size), march, [locked])
  sow_targets(edit plan, all_species)
  expect plan.proposed.map(it => (it.species.id, it.week - march, Int(it.bags)))
    == if size == 3400 { [(2, 8, 100), (2, 12, 100)] } else { [] }
  expect excesses(plan, plan.season).map(it => (it.amount, it.first_week, it.last_week))
    == if size == 1500 { [(500, march + 18, march + 18)] } else { [] }
  expect Rain.all.all(rain => Outlook.of(plan, all_species, rain).short() == 0) == (size == 3400)
}

// It's too late for the acacia, and the well has nothing to spare once the moringa could be sown.
test "extra substitutes are sown with stored water" {
  all_species = [Species { ..acacia(), substitutes: [2] }, Species { ..moringa(), target: 0 }]
  var season = with_cistern(dry_june(), each(0, 20_000), weeks_on: 5)
  season.well.set_change(YieldChange { from: march + 13, litres: 0 })
  var plan = planned(season, all_species, this_week: march + 5)
  sow_substitutes(edit plan, all_species)
  expect Outlook.of(plan, all_species, :late).missing() == if plan.has_cistern() { 0 } else { 600 }
}

// It's too late for the acacia. The moringa's own 204 bags leave room for 96 more.
test "extra substitutes take the whole rows that there's room for" {
  all_species = [
    Species { ..acacia(), youngest: 18, substitutes: [2] },
    in_rows(moringa(), each(12, 34, 102)),
  ]
  var plan = planned(Season { ..dry_june(), bed_area: 6 }, all_species)
  sow_substitutes(edit plan, all_species)
  expect plan.proposed.sum(it => it.bags) == 300 - 300 % all_species[1].bags_to_a_row
}
