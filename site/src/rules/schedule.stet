// The plan's batches in one list, as the views show them.
import time { Date }
import ./batch { Batch }
import ./nursery { Nursery, Sowing }
import ./plan { Plan }
import ./weeks

// `locked_as` is its id among the sown batches, or none if it's only proposed.
pub data Listing { batch: Batch, locked_as: Int? = none }

pub fn Listing.is_locked(self) -> Bool { @locked_as is not none }

pub fn listings(nursery: Nursery, plan: Plan) -> List<Listing> {
  // Each locked batch is listed under its own id, with its species as it now stands.
  claim every id, _ in nursery.sown {
    any it in result { it.locked_as == id }
  }

  claim every it in result {
    if it.locked_as is some(id) {
      nursery.sown.get(id) == Sowing.of(it.batch) and nursery.is_current(it.batch)
    }
  }

  // The rest are just what the plan proposes.
  claim result.size == nursery.sown.size + plan.proposed.size
  claim every batch: Batch {
    result.count(it => it == Listing { batch }) == plan.proposed.count(it => it == batch)
  }

  locked =
    nursery.sown.map((id, sowing) => Listing { batch: nursery.batch_of(sowing), locked_as: id })
  all = locked + plan.proposed.map(batch => Listing { batch })
  all.sorted_by(listing => (listing.batch.week, listing.batch.species.id))
}

// The weeks that the charts cover, from `first` up to but not including `end`.
pub data Span { first: Int, end: Int } where first < end

// It starts with the first batch, but one that was left over from long ago can't stretch it. A
// cistern may be filling before then, so with one it has this week too.
pub fn Span.of(plan: Plan) -> Span {
  early = plan.season.rains.week(:early)
  first_sown = (plan.locked + plan.proposed).map(batch => Int(batch.week)).min() else early
  start = if plan.has_cistern() { min(first_sown, plan.this_week) } else { first_sown }
  Span { first: (start - 1).clamp(early - 105, early - 8), end: plan.season.rains.week(:late) + 3 }
}

// Returns how far along the span a week begins, from 0 to 100.
pub fn Span.percent(self, week: Int) -> F64 {
  100.0 * F64(week.clamp(@first, @end) - @first) / F64(@end - @first)
}

pub fn Span.middle_of(self, week: Int) -> F64 { (@percent(week) + @percent(week + 1)) / 2.0 }

// Returns the first day of each month in the span, with how far along that is.
pub fn Span.month_starts(self) -> List<(Date, F64)> {
  days = weeks.monday(@first).through(weeks.monday(@end))
  var starts = List<(Date, F64)>()
  for i, day in days {
    // A month that has barely begun has no room for its name.
    if day.day == 1 and i < days.size - 14 {
      starts.push((day, 100.0 * F64(i) / F64(days.size - 1)))
    }
  }

  starts
}
