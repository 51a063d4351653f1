// Follows the water from week to week: the well first, and then the cistern. A level is in whole
// litres, and every other amount is in hundredths.
import ./batch { Batch, Resource, needed, total_need }
import ./cistern { Reading }
import ./season { Season }
import ./units { hundred_percent, hundredths_per_litre }

part proofs/water

// The litres in the cistern on a week's Monday.
pub spec fn level_on(season: Season, batches: [Batch], week: Int, rain_week: Int) -> Int {
  // It never holds more than its size, so with no cistern nothing is stored.
  claim 0 <= result <= season.cistern.as_of(week).size

  reading = season.cistern.as_of(week)
  if week <= reading.week { return reading.level }
  had = level_on(season, batches, week - 1, rain_week) * 100 + season.supply(:water, week - 1)
  left = max(0, had - needed(batches, :water, week - 1, rain_week))
  min(left, reading.size * 100) * (100 - reading.loss) / 10_000
}

// What the batches need in a week, and can't get from the beds, or the well and the cistern.
pub spec fn lack(
  season: Season,
  batches: [Batch],
  resource: Resource,
  week: Int,
  rain_week: Int,
) -> Int {
  stored = if resource is :water { level_on(season, batches, week, rain_week) * 100 } else { 0 }
  max(0, needed(batches, resource, week, rain_week) - season.supply(resource, week) - stored)
}

// What the well and the cistern together have to spare in a week, which may be negative.
pub spec fn balance_in(season: Season, batches: [Batch], week: Int, rain_week: Int) -> Int {
  level_on(season, batches, week, rain_week) * 100
    + season.supply(:water, week)
    - needed(batches, :water, week, rain_week)
}

// One week's water. `spare` is what the well gives beyond the batches' need, and may be negative.
pub data Water { key week: Int, reading: Reading, level: Int, spare: Int }
  where 0 <= level <= reading.size

pub spec fn Water.is_of(self, season: Season, batches: [Batch], rain_week: Int) -> Bool {
  @reading == season.cistern.as_of(@week)
    and @level == level_on(season, batches, @week, rain_week)
    and @spare == season.supply(:water, @week) - needed(batches, :water, @week, rain_week)
}

// These are the batches' weeks, one after another, through that of the rains.
pub spec fn runs_to(all: [Water], season: Season, batches: [Batch], rain_week: Int) -> Bool {
  every at, it in all {
    it.week == rain_week + 1 - all.size + at and it.is_of(season, batches, rain_week)
  }
}

// Returns Monday's level in hundredths.
pub fn Water.stored(self) -> Int { @level * hundredths_per_litre }

// Returns what the well and the cistern together have to spare, which may be negative too.
pub fn Water.balance(self) -> Int { @stored() + @spare }

pub fn Water.lacking(self) -> Int { max(0, -@balance()) }

pub fn Water.put_in(self) -> Int {
  // It's all the well's spare water, or else as much as fills the cistern.
  claim 0 <= result <= max(0, @spare) and @level * 100 + result <= @reading.size * 100
  claim result >= @spare or @level * 100 + result == @reading.size * 100

  @spare.clamp(0, (@reading.size - @level) * hundredths_per_litre)
}

pub fn Water.drawn(self) -> Int {
  // It's all that the well leaves them short of, or else all that's in the cistern.
  claim 0 <= result <= @level * 100 and result + @lacking() == max(0, -@spare)

  (-@spare).clamp(0, @stored())
}

// No water comes from nowhere. Unless she reads it, the cistern has no more on Monday than it had
// the Monday before, with what was put in and less what was drawn.
pub proof fn gains_nothing(
  season: Season,
  batches: [Batch],
  rain_week: Int,
  last: Water,
  next: Water,
) {
  require last.is_of(season, batches, rain_week) and next.is_of(season, batches, rain_week)
  require next.week == last.week + 1
  claim if season.cistern.readings.get(next.week) is some(reading) {
    next.level == reading.level
  } else {
    next.level * 100 <= last.level * 100 + last.put_in() - last.drawn()
  }
}

// Returns a Monday's level, from the reading that holds then and the balance of the week before.
pub fn level_after(balance: Int, reading: Reading, week: Int) -> Int {
  if week <= reading.week { return reading.level }
  hundredths_left = balance.clamp(0, reading.size * hundredths_per_litre)
  percent_kept = hundred_percent - reading.loss
  hundredths_left * percent_kept / (hundred_percent * hundredths_per_litre)
}

// Returns the water of each week from `first`, up to but not including `end`.
pub fn course(
  season: Season,
  batches: [Batch],
  rain_week: Int,
  first: Int,
  end: Int,
) -> List<Water> {
  claim result.size == max(0, end - first)
  claim every at, it in result {
    it.week == first + at and it.is_of(season, batches, rain_week)
  }

  latest = season.cistern.as_of(first)
  start = if latest.size > 0 { Int(latest.week) } else { first }
  var found = List<Water>(), balance = 0
  for week in start..end {
    invariant found.size == max(0, week - first)
    invariant if week > start {
      balance == balance_in(season, batches, week - 1, rain_week)
    } else {
      balance == 0
    }

    reading = season.cistern.as_of(week)
    spare = season.supply(:water, week) - total_need(batches, :water, week, rain_week)
    water = Water { week, reading, level: level_after(balance, reading, week), spare }
    prove water.level == level_on(season, batches, week, rain_week)
    balance = water.balance()
    if week >= first { found.push(water) }
  }

  found
}

pub fn in_week(season: Season, batches: [Batch], week: Int, rain_week: Int) -> Water {
  claim result.week == week and result.is_of(season, batches, rain_week)

  course(season, batches, rain_week, week, week + 1)[0]
}

// Returns what's lacking in each week from `first`, up to but not including `end`.
pub fn lacks(
  season: Season,
  batches: [Batch],
  resource: Resource,
  rain_week: Int,
  first: Int,
  end: Int,
) -> List<Int> {
  claim result.size == max(0, end - first)
  claim every at, it in result { it == lack(season, batches, resource, first + at, rain_week) }

  match resource {
    :water => course(season, batches, rain_week, first, end).map(it => it.lacking())
    :beds => List.filled_by(max(0, end - first), at => {
      max(0, total_need(batches, :beds, first + at, rain_week) - season.supply(:beds, first + at))
    })
  }
}
