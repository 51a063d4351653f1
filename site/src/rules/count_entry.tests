// The batch was sown in week 10, and it's now week 14.
const saved = Count { sprouted: 800, cleared_in: 13, counted_in: 13 }

fn type_in(edit entry: CountEntry, sprouted: Sprouts?) {
  entry.sprouted = sprouted
  entry.note_typing()
}

test "typing a higher count, digit by digit, keeps the saved clearing" {
  var entry = CountEntry(saved)
  for sprouted in [9, 90, 900] { type_in(edit entry, sprouted) }

  expect entry.count(10, 14, false) == Count { sprouted: 900, cleared_in: 13, counted_in: 14 }
}

test "a lower count's tick only lasts until she types again" {
  var entry = CountEntry(saved)
  type_in(edit entry, 500)
  entry.set_cleared(true)
  expect entry.count(10, 14, false)?.cleared_in == 14
  type_in(edit entry, 400)
  expect not entry.is_cleared()
}

test "a correction only renews a count that she types, and a blank one is no count" {
  var entry = CountEntry(saved)
  expect entry.count(10, 14, true) == saved
  type_in(edit entry, 800)
  expect entry.count(10, 14, true)?.counted_in == 14
  type_in(edit entry, none)
  expect entry.count(10, 14, false) is none
}
