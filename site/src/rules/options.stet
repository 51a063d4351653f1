// The weeks in which a species could be sown, and what the planner thinks of each.
import ./batch
import ./plan { Plan }
import ./season { Rain }
import ./species { Species }
import ./weeks { Week }

// Where it costs nothing, a batch is sown this long before its last chance. That leaves time to
// count the sprouts and sow again.
pub const weeks_to_sprout = 3

// `wanted` has a number of seedlings for each of `Rain.all`.
pub data Goal { species: Species, wanted: List<Int> }

pub fn target_of(species: Species) -> Goal {
  Goal { species, wanted: Rain.all.map(_ => Int(species.target)) }
}

// `serves` has the rains that the batch would be ready for, and `weeks_off` is how far it is from
// the best time to sow for those.
pub data Option { species: Species, week: Week, serves: List<Rain>, weeks_off: Int }

pub fn Option.is_for(self, species_id: Int, rain: Rain) -> Bool {
  @species.id == species_id and @serves.has(rain)
}

pub fn options_for(plan: Plan, species: Species) -> List<Option> {
  rains = plan.season.rains
  first = max(plan.this_week, rains.week(:early) - species.oldest)
  var options = List<Option>()
  for week in first..=rains.week(:late) - species.youngest {
    serves = Rain.all.filter(rain => batch.stage_at(species, rains.week(rain) - week) is :ready)
    soonest = serves.first() else continue
    best_week = rains.week(soonest) - species.youngest - weeks_to_sprout
    options.push(Option { species, week, serves, weeks_off: (week - best_week).abs() })
  }

  options
}
