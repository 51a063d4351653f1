import ./batch { Count }
import ./samples { acacia, march, season_with }
import ./season { YieldChange }
import ./species { Bag }

// It needs 50 L a week.
fn hundred_bags(weeks_on: Int, count: Count? = none) -> Batch {
  Batch { species: acacia(), week: march + weeks_on, bags: 100, count }
}

// The well gives 60 L in one week, and plenty in the others. Returns the sowing week of each batch
// that's to be counted for that. All the weeks are counted from March 1.
fn asked_about(locked: [Batch], low: Int, now: Int) -> List<Int> {
  var season = season_with()
  season.well.set_change(YieldChange { from: march + low, litres: 60 })
  season.well.set_change(YieldChange { from: march + low + 1, litres: 5000 })
  jobs = due(
    locked.map(batch => Listing { batch, locked_as: batch.week }),
    Plan(season, march + now, locked),
  )
  jobs.filter(job => job.dry_week == march + low).map(job => job.listing.batch.week - march)
}

test "a week is dry by what all its batches needed, in the bags that they then had" {
  expect asked_about([hundred_bags(0), hundred_bags(6)], 5, 10) == []
  expect asked_about([hundred_bags(0), hundred_bags(5), hundred_bags(6)], 5, 10) == [0, 5]

  thirsty = Batch { ..hundred_bags(0), own_bag: Bag { size: :large, water: 1 } }
  for (cleared, is_asked) in [(4, false), (5, true)] {
    count = Count { sprouted: 60, cleared_in: march + cleared }
    expect asked_about([Batch { ..thirsty, count }], 5, 10).has(0) == is_asked
  }
}

test "a batch is asked about from three weeks old, until it's too old or the late rains are past" {
  asked = [7, 8, 18, 19, 21, 22].map(now => asked_about([hundred_bags(0), hundred_bags(5)], 5, now))
  expect asked == [[0], [0, 5], [0, 5], [5], [5], []]
}

test "a week after the early rains can be dry too" {
  expect asked_about([hundred_bags(4), hundred_bags(5)], 19, 20) == [4, 5]
}

test "a count only settles it if it's of a later week, or of nothing" {
  counts = [
    (Count { sprouted: 80 }, true),
    (Count { sprouted: 80, counted_in: march + 5 }, true),
    (Count { sprouted: 80, counted_in: march + 6 }, false),
    (Count { sprouted: 0 }, false),
  ]
  for (count, is_asked) in counts {
    expect asked_about([hundred_bags(0, count: count), hundred_bags(1)], 5, 10).has(0) == is_asked
  }
}
