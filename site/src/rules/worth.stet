// What a plan's seedlings are worth. The solver and the choice among roundings both go by this.
import ./options { Goal }
import ./plan { Plan }
import ./season { Rain }

// What a seedling is worth in each quarter of its target. The first are worth far more than the
// last, so a shortage is shared out, as long as there's room for a quarter of every target.
const worth_by_quarter = [64.0, 16.0, 4.0, 1.0]

// The seedlings beyond the first `after`, through the first `through`, each have this `worth`.
pub data Quarter { after: Int, through: Int, worth: F64 }

pub fn quarters_of(wanted: Int) -> List<Quarter> {
  parts = worth_by_quarter.size
  List.filled_by(parts, at => Quarter {
    after: wanted * at / parts,
    through: wanted * (at + 1) / parts,
    worth: worth_by_quarter[at],
  })
}

// Returns how many of this quarter are still to be grown, if `ready` seedlings are.
pub fn Quarter.missing(self, ready: Int) -> Int { @through - ready.clamp(@after, @through) }

pub fn worth_of(plan: Plan, goals: [Goal]) -> F64 {
  var total = 0.0
  for goal in goals {
    for rain in Rain.all {
      ready = plan.ready(goal.species.id, rain)
      for it in quarters_of(goal.wanted[Int(rain)]) {
        total += it.worth * F64(it.through - it.after - it.missing(ready))
      }
    }
  }

  total
}

test "a target's quarters cover it once, and are filled in order" {
  expect quarters_of(10).map(it => (it.after, it.through)) == [(0, 2), (2, 5), (5, 7), (7, 10)]
  expect quarters_of(10).map(it => it.missing(3)) == [0, 2, 2, 3]
}
