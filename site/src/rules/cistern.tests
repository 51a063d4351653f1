fn with_readings(readings: [Reading]) -> Cistern {
  var cistern = Cistern()
  for reading in readings { cistern.record(reading) }

  cistern
}

const cracked = Reading { week: 20, size: 0, loss: 0, level: 0 }
const built = Reading { week: 10, size: 2000, loss: 10, level: 500 }

test "a size holds from its reading until the next, in whatever order they were saved" {
  cistern = with_readings([cracked, built])
  expect [9, 10, 19, 20, 99].map(week => cistern.as_of(week).size) == [0, 2000, 2000, 0, 0]
}

test "a second reading for a week replaces the first" {
  lower = Reading { ..built, level: 300 }
  expect with_readings([built, lower]).readings.values() == [lower]
}

test "a new season keeps the size and loss, and makes up no cistern" {
  expect with_readings([built]).emptied_in(15).readings.values()
    == [Reading { week: 15, size: 2000, loss: 10, level: 0 }]
  expect Cistern().emptied_in(15) == Cistern()
}

test "a file is refused if a reading is impossible, or is filed under another week" {
  text = json.encode(with_readings([built]))
  expect json.try_decode<Cistern>(text) == with_readings([built])
  for (good, bad) in [
    (":500", ":2001"),
    (":500", ":1.5"),
    (`"loss":10`, `"loss":101`),
    ("[10", "[9"),
  ] {
    expect json.try_decode<Cistern>(text.replace(good, bad)) is none
  }
}
