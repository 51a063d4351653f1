// What a season offers: three dates on which the rains may begin, the beds and the water.
import json { Json }
import time { Date }
import ./batch { Resource }
import ./cistern { Cistern }
import ./species { one_litre }
import ./units { hundredths_per_litre, hundredths_per_square_metre }
import ./weeks { Week }

pub table Rain | label: Str {
  early        | "Early"
  usual        | "Usual"
  late         | "Late"
}

// Half a year between the early and late dates is far more likely to be a mistyped year.
pub const max_spread = 26

pub data Rains { early: Date, usual: Date, late: Date }
  where problem_with_dates(early, usual, late) is none

pub Rains is Json

pub type DateProblem = unsupported_year | out_of_order | too_far_apart

pub fn problem_with_dates(early: Date, usual: Date, late: Date) -> DateProblem? {
  if not weeks.is_supported(early) or not weeks.is_supported(late) { return :unsupported_year }
  if usual < early or late < usual { return :out_of_order }
  if weeks.containing(late) - weeks.containing(early) > max_spread { return :too_far_apart }
  none
}

pub fn Rains.date(self, rain: Rain) -> Date {
  match rain {
    :early => @early
    :usual => @usual
    :late => @late
  }
}

pub fn Rains.week(self, rain: Rain) -> Int {
  claim if rain is :early { result == weeks.containing(@early) }
  claim if rain is :usual { result == weeks.containing(@usual) }
  claim if rain is :late { result == weeks.containing(@late) }
  claim weeks.containing(@early) <= result <= weeks.containing(@late)

  weeks.containing(@date(rain))
}

pub const max_yield = 10_000_000
pub const max_bed_area = 10_000

pub type Yield = Int where 0 <= it <= max_yield, "Enter whole litres, from 0 to 10,000,000."
pub type BedArea = Int where 0 <= it <= max_bed_area, "Enter whole square metres, from 0 to 10,000."

pub data YieldChange { key from: Week, litres: Yield }

// The well gives `litres` a week until its first change.
pub data Well { litres: Yield, changes: List<YieldChange> = [] }
  where Set.of(changes.map(change => change.from)).size == changes.size

pub Well is Json

pub fn Well.litres_in(self, week: Int) -> Yield {
  claim if @changes.all(change => change.from > week) {
    result == @litres
  } else {
    any latest in @changes {
      latest.from <= week
        and result == latest.litres
        and @changes.all(other => not (latest.from < other.from <= week))
    }
  }

  @changes.filter(change => change.from <= week).max_by(change => change.from)?.litres else @litres
}

// A week has one change at most, so this replaces any that it had.
pub fn Well.set_change(edit self, change: YieldChange) {
  claim @litres == old @litres
  claim is_permutation(@changes, (old @changes).filter(it => it.from != change.from) + [change])

  @remove_change(change.from)
  @changes.push(change)
  @changes.sort_by(other => other.from)
}

pub fn Well.remove_change(edit self, from: Int) {
  claim @litres == old @litres and @changes == (old @changes).filter(it => it.from != from)

  @changes.retain(change => change.from != from)
}

// Returns the well with more litres in each of these weeks, up to the most that can be entered.
pub fn Well.raised(self, more: Int, first_week: Week, last_week: Week) -> Well {
  require more >= 0 and first_week <= last_week
  tested claim every week: Int {
    result.litres_in(week)
      == min(@litres_in(week) + if first_week <= week <= last_week { more } else { 0 }, max_yield)
  }

  var well = copy self
  for from in @changes.map(it => Int(it.from)) + [first_week, last_week + 1] {
    extra = if first_week <= from <= last_week { more } else { 0 }
    well.set_change(YieldChange { from, litres: min(@litres_in(from) + extra, max_yield) })
  }

  well
}

pub data Season { rains: Rains, bed_area: BedArea, well: Well, cistern: Cistern = Cistern() }
pub Season is Json

// Returns what the well or the beds give in a week, in hundredths of a litre or of a square metre.
pub fn Season.supply(self, resource: Resource, week: Int) -> Int {
  claim if resource is :water { result == @well.litres_in(week) * one_litre.units }
  claim if resource is :beds { result == @bed_area * 100 }

  match resource {
    :water => @well.litres_in(week) * hundredths_per_litre
    :beds => @bed_area * hundredths_per_square_metre
  }
}

// Returns the same season 52 weeks later, which keeps the gaps between all its weeks. Its cistern
// starts from empty this week.
pub fn Season.a_year_on(self, this_week: Int) -> Season? {
  [early, usual, late] =
    Rain.all.filter_map(rain => @rains.date(rain).plus_days(52 * 7)) else return none
  if problem_with_dates(early, usual, late) is not none { return none }
  var next = Season { ..self, rains: Rains { early, usual, late } }
  next.cistern = @cistern.emptied_in(try Week.of(this_week))
  for edit change in next.well.changes { change.from = try Week.of(change.from + 52) }

  next
}
