// The cistern, as the manager has read it. water.stet works out the weeks between her readings.
import json { Json }
import ./weeks { Week }

pub const max_size = 10_000_000

pub type Volume = Int where 0 <= it <= max_size, "Enter whole litres, from 0 to 10,000,000."
pub type Loss = Int where 0 <= it <= 100, "Enter a whole percentage from 0 to 100."

// `level` is what it held on the week's Monday, and `loss` is the percentage that it loses in a
// week. A size of 0 means that there's no cistern.
pub data Reading { week: Week, size: Volume, loss: Loss, level: Volume } where level <= size

// Until her first reading, it's as if she had always had no cistern.
pub const no_cistern = Reading { week: 0, size: 0, loss: 0, level: 0 }

pub type Cistern { pub readonly readings: Map<Int, Reading> = Map() }
  claim every week, reading in @readings { reading.week == week }

pub Cistern is Json

pub fn Cistern.new() -> Cistern { Cistern {} }

// Returns the reading whose size and loss hold in a week.
pub fn Cistern.as_of(self, week: Int) -> Reading {
  // It's the latest that had been made by then, so none reaches back into past weeks.
  claim if every made_in, _ in @readings { made_in > week } {
    result == no_cistern
  } else {
    result.week <= week
      and @readings.get(result.week) == result
      and every made_in, _ in @readings { not (result.week < made_in <= week) }
  }

  var latest = no_cistern
  for _, reading in @readings {
    if latest.week <= reading.week <= week { latest = reading }
  }

  latest
}

pub fn Cistern.was_read(self) -> Bool { not @readings.is_empty() }

pub fn Cistern.exists_in(self, week: Int) -> Bool { @as_of(week).size > 0 }

// A week has one reading at most, so this replaces any that it had.
pub fn Cistern.record(edit self, reading: Reading) {
  claim is_recorded(old self, self, reading)

  @readings[reading.week] = reading
}

pub spec fn is_recorded(was: Cistern, now: Cistern, reading: Reading) -> Bool {
  every week: Int {
    now.readings.get(week) == if week == reading.week { reading } else { was.readings.get(week) }
  }
}

// Returns the cistern that a new season starts with.
pub fn Cistern.emptied_in(self, week: Week) -> Cistern {
  spec was = @as_of(week)
  claim result.readings.values()
    == if @readings.is_empty() {
      []
    } else {
      [Reading { week, size: was.size, loss: was.loss, level: 0 }]
    }

  var emptied = Cistern()
  if @was_read() {
    emptied.readings[week] = Reading { ..@as_of(week), week, level: 0 }
  }

  emptied
}
