import ./batch { Batch }
import ./outlook { Cause }
import ./samples { acacia, march, moringa, season_with }
import ./season { YieldChange }
import ./species { BagWater, Percent, Target }

fn planned(season: Season, all_species: [Species], this_week: Int = march) -> Plan {
  var plan = Plan(season, this_week, [])
  sow_targets(edit plan, all_species)
  plan
}

fn causes(plan: Plan) -> List<Cause?> {
  Rain.all.map(rain => Outlook.of(plan, [acacia()], rain).lines[0].cause)
}

test "a shortfall is put down to time, water or beds" {
  expect causes(planned(season_with(), [acacia()], this_week: march + 3)) == [:too_late, none, none]
  expect causes(planned(season_with(litres: 50), [acacia()])).all(it => it == :lack_of(:water))
  expect causes(planned(season_with(bed_area: 1), [acacia()])).all(it => it == :lack_of(:beds))
}

test "when it's too late for a species, extra of its substitute is sown" {
  all_species = [Species { ..acacia(), substitutes: [2] }, moringa()]
  var plan = planned(season_with(), all_species, this_week: march + 3)
  expect Outlook.of(plan, all_species, :early).missing() == 600

  sow_substitutes(edit plan, all_species)
  early = Outlook.of(plan, all_species, :early)
  expect (early.own(), early.short(), early.substituted(), early.missing()) == (100, 600, 600, 0)
  expect early.lines[1].lent == 600 and early.lines[1].balance.ready == 700
}

// It's too late for all but the moringa. The third has 600 to spare, and the second takes no other.
test "a substitute is sown if that frees another, for a species that has no choice" {
  all_species = [
    Species { ..acacia(), substitutes: [3, 4] },
    Species { ..acacia(), id: 2, substitutes: [3] },
    Species { ..acacia(), id: 3 },
    Species { ..moringa(), id: 4 },
  ]
  var plan =
    Plan(season_with(), march + 3, [Batch { species: all_species[2], week: march, bags: 2000 }])
  sow_targets(edit plan, all_species)
  sow_substitutes(edit plan, all_species)
  expect Outlook.of(plan, all_species, :early).missing() == 0 and plan.ready(4, :early) == 700
}

test "substitutes never take room from a species' own target" (beds: u8, weeks_on: u8) {
  all_species = [
    Species { ..acacia(), substitutes: [2] },
    Species { ..moringa(), substitutes: [1] },
  ]
  before = planned(season_with(bed_area: beds % 40), all_species, this_week: march + weeks_on % 16)
  var after = copy before
  sow_substitutes(edit after, all_species)
  for rain in Rain.all {
    expect [1, 2].all(id => after.ready(id, rain) >= before.ready(id, rain))
  }
}

type Pick = Int where 0 <= it <= 5

// Four species are too late for the early rains, and two of those have seedlings to spare.
test "once substitutes are sown, no other sowing would leave fewer missing" (
  accepts: [[Pick; 2]; 6],
  beds: u8,
) {
  all_species = List.filled_by(accepts.size, id => {
    kind = if id < 4 { acacia() } else { moringa() }
    Species { ..kind, id, substitutes: accepts[id].map(other => Int(other)) }
  })

  locked = all_species[..2].map(species => Batch { species, week: march, bags: 1700 })
  var plan = Plan(season_with(bed_area: 80 + Int(beds)), march + 3, locked)
  sow_targets(edit plan, all_species)
  sow_substitutes(edit plan, all_species)
  for option in all_species.flat_map(species => options_for(plan, species)) {
    var trial = copy plan
    trial.propose(option.species, option.week, batch.max_bags)
    for rain in option.serves {
      expect Outlook.of(trial, all_species, rain).missing()
        == Outlook.of(plan, all_species, rain).missing()
    }
  }
}

test "locked batches that outrun the well are reported, from this week on" {
  var drying = season_with(litres: 40)
  drying.well.set_change(YieldChange { from: march + 10, litres: 20 })
  plan = Plan(drying, march + 2, [Batch { species: acacia(), week: march, bags: 101 }])
  expect excesses(plan, drying)
    == [Excess { resource: :water, amount: 31, first_week: march + 2, last_week: march + 18 }]
}

fn is_remedied(take season: Season, all_species: [Species]) -> Bool {
  for remedy in remedies(planned(season, all_species), all_species) {
    match remedy.resource {
      :beds => season.bed_area += remedy.amount
      :water => {
        usual = season.well.litres
        season.well.set_change(YieldChange {
          from: remedy.first_week,
          litres: usual + remedy.amount,
        })

        season.well.set_change(YieldChange { from: remedy.last_week + 1, litres: usual })
      }
    }
  }

  plan = planned(season, all_species)
  Rain.all.all(rain => Outlook.of(plan, all_species, rain).short() == 0)
}

test "the remedy is enough to meet every target" (litres: u8, beds: u8, target: u16) {
  all_species = [acacia(), Species { ..moringa(), target, sprouting: 67, survival: 83 }]
  expect is_remedied(season_with(litres: Int(litres) * 10, bed_area: beds), all_species)
}

test "at any size, a remedy that's offered is enough" (
  target: Target,
  sprouting: Percent,
  water: BagWater,
) {
  all_species = [acacia(), Species { ..moringa(), target, sprouting, water }]
  expect remedies(planned(season_with(), all_species), all_species).is_empty()
    or is_remedied(season_with(), all_species)
}

// The two sowings that it takes would cover 13,334 m².
test "no remedy is offered for a target that the largest beds couldn't meet" {
  all_species = [Species { ..acacia(), target: 400_000 }]
  expect remedies(planned(season_with(), all_species), all_species) == []
}
