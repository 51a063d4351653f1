// What the plan asks the manager to do now.
import ./batch { Batch, needed }
import ./options { weeks_to_sprout }
import ./plan { Plan, plantable_from }
import ./schedule { Listing }
import ./species { one_litre }
import ./water { level_on }

pub type Task = sow | count | throw_out

// `dry_week` is the week whose lack of water is the reason for a count.
pub data Job { task: Task, listing: Listing, bags: Int, dry_week: Int? = none }

// The plan stops watering a batch once it's too old, so she's reminded of that for a while.
const weeks_to_remind = 2

spec fn is_in_beds(job: Job, this_week: Int, late_week: Int) -> Bool {
  batch = job.listing.batch
  is_planted = late_week < this_week and plantable_from(batch, late_week) > 0
  not is_planted
    and job.bags
      == if batch.count is some(count) and count.cleared_in is not none {
        Int(count.sprouted)
      } else {
        batch.count?.bags_left(batch.bags, this_week + 1) else batch.bags
      }
}

// It's a past week, in which the locked batches needed more than the well and the cistern gave.
spec fn was_dry(plan: Plan, week: Int) -> Bool {
  late_week = plan.season.rains.week(:late)
  litres = plan.season.well.litres_in(week) + level_on(plan.season, plan.locked, week, late_week)
  week < plan.this_week and needed(plan.locked, :water, week, late_week) > litres * one_litre.units
}

spec fn is_due_a_count(listing: Listing, plan: Plan, dry_week: Int) -> Bool {
  (batch, late_week) = (listing.batch, plan.season.rains.week(:late))
  listing.is_locked()
    and was_dry(plan, dry_week)
    and batch.standing(dry_week, late_week) > 0
    and not (batch.count?.counted_in is some(week) and week > dry_week)
    and not (batch.count is some(count) and count.sprouted == 0)
    and 3 <= plan.this_week - batch.week <= batch.species.oldest
    and plan.this_week <= late_week
}

// The sowings are this week's, or else those of the next week that has any.
pub fn due(listings: [Listing], plan: Plan) -> List<Job> {
  // No job is about seedlings that have been planted, or about empty bags that she has cleared.
  claim every job in result {
    is_in_beds(job, plan.this_week, plan.season.rains.week(:late))
  }

  // Nor is one about a batch that has no bags left.
  claim every job in result { job.bags > 0 }

  // Every batch that's due a count after a dry week has that job, with a reason that's true.
  claim every listing in listings {
    every week: Int {
      if is_due_a_count(listing, plan, week) {
        any job in result { job.listing == listing and job.dry_week is not none }
      }
    }
  }

  claim every job in result {
    if job.dry_week is some(week) {
      job.task is :count and is_due_a_count(job.listing, plan, week)
    }
  }

  // No batch has two jobs.
  claim every listing: Listing {
    result.count(job => job.listing == listing) <= listings.count(it => it == listing)
  }

  next_sowing = listings.filter(it => not it.is_locked()).map(it => Int(it.batch.week)).min()
  last_dry = last_dry_week(plan)
  jobs = listings.filter_map(listing => job_for(listing, plan, next_sowing, last_dry))
  jobs.sorted_by(job => (job.listing.batch.week > plan.this_week, Int(job.task)))
}

// A batch that stood in any dry week, and is still in the beds, stood in the last one too.
fn last_dry_week(plan: Plan) -> Int? {
  claim if result is some(last) { was_dry(plan, last) }
  claim every week: Int {
    if was_dry(plan, week) { result is some(last) and week <= last }
  }

  late_week = plan.season.rains.week(:late)
  first_sown = try plan.locked.map(batch => batch.week).min()
  end = min(plan.this_week, late_week + 1)
  lacks = water.lacks(plan.season, plan.locked, :water, late_week, first_sown, end)
  first_sown + try lacks.find_last_where(it => it > 0)
}

fn job_for(listing: Listing, plan: Plan, next_sowing: Int?, last_dry: Int?) -> Job? {
  (batch, this_week, late_week) = (listing.batch, plan.this_week, plan.season.rains.week(:late))
  bags = bags_left(batch, this_week)
  if bags == 0 { return none }
  if this_week > late_week {
    if batch.stage(late_week) is :ready { return none }
  } else if last_dry is some(dry_week) and is_in_doubt(listing, dry_week, this_week) {
    return Job { task: :count, listing, bags, dry_week }
  }

  Job { task: try task_for(listing, this_week, next_sowing), listing, bags }
}

fn is_in_doubt(listing: Listing, dry_week: Int, this_week: Int) -> Bool {
  batch = listing.batch
  listing.is_locked()
    and max(batch.week, batch.count?.counted_in else batch.week) <= dry_week
    and weeks_to_sprout <= this_week - batch.week <= batch.species.oldest
    and batch.count?.sprouted != 0
}

// Bags that she cleared this week have already gone, though the plan allows for them until Monday.
fn bags_left(batch: Batch, this_week: Int) -> Int {
  count = batch.count else return batch.bags
  if count.cleared_in is none { count.bags_left(batch.bags, this_week + 1) } else { count.sprouted }
}

fn task_for(listing: Listing, this_week: Int, next_sowing: Int?) -> Task? {
  batch = listing.batch
  age = this_week - batch.week
  if not listing.is_locked() {
    if next_sowing == Int(batch.week) { return :sow }
  } else if age > batch.species.oldest {
    if age <= batch.species.oldest + weeks_to_remind { return :throw_out }
  } else if batch.count is none and age >= weeks_to_sprout {
    return :count
  }

  none
}

// The amounts are in hundredths of a litre.
pub type CisternJob = put_in(Int) | draw(Int) | take_reading(last_week: Int)

const weeks_between_readings = 4

pub fn due_at_cistern(plan: Plan) -> List<CisternJob> {
  spec season = plan.season
  spec week = plan.this_week
  spec rain_week = season.rains.week(:late)
  spec batches = plan.locked + plan.proposed
  spec latest = season.cistern.as_of(week)
  spec is_in_use = latest.size > 0 and week <= rain_week
  spec held = level_on(season, batches, week, rain_week) * 100
  spec spare = season.well.litres_in(week) * 100 - needed(batches, :water, week, rain_week)

  // She's told to store all that the well can spare and the cistern can hold, and to draw all that
  // the batches need and it has.
  claim every amount: Int {
    result.has(:put_in(amount))
      == (is_in_use and amount > 0 and amount == min(spare, latest.size * 100 - held))
  }

  claim every amount: Int {
    result.has(:draw(amount)) == (is_in_use and amount > 0 and amount == min(-spare, held))
  }

  claim every last: Int {
    result.has(:take_reading(last)) == (is_in_use and last == latest.week and week - last >= 4)
  }

  late_week = plan.season.rains.week(:late)
  now = plan.this_weeks_water()
  var jobs = List<CisternJob>()
  if now.reading.size == 0 or plan.this_week > late_week { return jobs }
  if now.put_in() > 0 { jobs.push(:put_in(now.put_in())) }
  if now.drawn() > 0 { jobs.push(:draw(now.drawn())) }
  if plan.this_week - now.reading.week >= weeks_between_readings {
    jobs.push(:take_reading(now.reading.week))
  }

  jobs
}
