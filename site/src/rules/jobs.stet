// What the plan asks the manager to do now.
import ./options { weeks_to_sprout }
import ./schedule { Listing }

pub type Task = sow | count | throw_out

pub data Job { task: Task, listing: Listing }

// The plan stops watering a batch once it's too old, so she's reminded of that for a while.
const weeks_to_remind = 2

// The sowings are this week's, or else those of the next week that has any.
pub fn due(listings: [Listing], this_week: Int) -> List<Job> {
  next_sowing = listings.filter(it => not it.is_locked()).map(it => Int(it.batch.week)).min()
  jobs = listings.filter_map(listing => task_for(listing, this_week, next_sowing)
    .map(task => Job { task, listing }))
  jobs.sorted_by(job => (job.listing.batch.week > this_week, Int(job.task)))
}

fn task_for(listing: Listing, this_week: Int, next_sowing: Int?) -> Task? {
  batch = listing.batch
  age = this_week - batch.week
  if not listing.is_locked() {
    if next_sowing == Int(batch.week) { return :sow }
  } else if age > batch.species.oldest {
    if age <= batch.species.oldest + weeks_to_remind { return :throw_out }
  } else if batch.count is none and age >= weeks_to_sprout {
    return :count
  }

  none
}
