import ./samples { Few, acacia, dry_june, march, season_with, thirsty_batch, with_cistern }
import ./season { Rain, YieldChange }
import ./species { Species }

const late = march + 16

// Returns the levels on May 31, June 7, June 14 and June 21.
fn last_levels(season: Season, bags: Int, rain_week: Int = late) -> List<Int> {
  course(season, [thirsty_batch(bags)], rain_week, march + 13, late + 1).map(it => it.level)
}

test "the cistern fills from the well's spare water, and makes up for it later" {
  season = with_cistern(dry_june(), 2000)
  spring = course(season, [thirsty_batch(1500)], late, march - 1, march + 3)
  expect spring.map(it => (it.level, it.put_in()))
    == [(0, 0), (0, 1500_00), (1500, 500_00), (2000, 0)]
  expect last_levels(season, 1500) == [2000, 1500, 1000, 500]
  expect last_levels(season, 1500, rain_week: march + 14) == [2000, 1500, 1000, 2000]
}

test "the loss is taken after the week's water has gone in or out, and rounds down" {
  season = with_cistern(dry_june(), 2000, loss: 10)
  expect last_levels(season, 1381) == [1800, 1277, 806, 382]
  expect lacks(season, [thirsty_batch(1500)], :water, late, late - 1, late + 2) == [0, 408_00, 0]
}

test "a reading replaces the estimate, and a new size doesn't reach back" {
  season = with_cistern(dry_june(), 2000)
  expect last_levels(with_cistern(season, 2000, level: 1200, weeks_on: 13), 1500)
    == [1200, 700, 200, 0]
  expect last_levels(with_cistern(season, 10_000, level: 2000, weeks_on: 13), 1500)
    == [2000, 1500, 1000, 500]
  expect last_levels(with_cistern(season, 2000, level: 1900, weeks_on: 15), 1500)
    == [2000, 1500, 1900, 1400]
}

// The tally starts before the first reading. Each week it takes any reading, draws on the well and
// then on the cistern, stores what the well has left, takes off the loss, and rounds down to a
// litre.
test "whatever is entered, each week is as a tally by hand has it" (
  readings: [(Few, Few, Few, Few); 3],
  yields: [(Few, Few); 3],
  sown: [(Few, Few); 3],
  from: Few,
  rain: Rain,
) {
  var season = season_with(litres: 90)
  for (on, size, loss, fill) in readings {
    season =
      with_cistern(season, size * 17, loss: loss * 5, level: size * 17 * fill / 20, weeks_on: on)
  }

  for (on, litres) in yields {
    season.well.set_change(YieldChange { from: march + on, litres: litres * 11 })
  }

  species = Species { ..acacia(), water: 0.37 }
  batches = sown.map(((on, bags)) => Batch { species, week: march + on - 3, bags: bags * 13 + 1 })
  rain_week = season.rains.week(rain)
  var size = 0, loss = 0, held = 0, tally = List<(Int, Int, Int, Int)>()
  for week in march..march + 25 {
    if season.cistern.readings.get(week) is some(reading) {
      (size, loss, held) = (reading.size * 100, reading.loss, reading.level * 100)
    }

    need = batches.sum(it => it.standing(week, rain_week) * 37)
    from_well = min(need, season.well.litres_in(week) * 100)
    from_cistern = min(need - from_well, held)
    stored = min(season.well.litres_in(week) * 100 - from_well, size - held)
    tally.push((held / 100, stored, from_cistern, need - from_well - from_cistern))
    held = (held + stored - from_cistern) * (100 - loss) / 100
    held -= held % 100
  }

  found = course(season, batches, rain_week, march + from, march + 25)
  expect found.map(it => (it.level, it.put_in(), it.drawn(), it.lacking())) == tally[from..]
}
