// What she has entered of a batch's count while its form is open, and the count that this comes to.
import ./batch { Count, Sprouts }
import ./weeks { Week }

// The form has one box, which says that the empty bags are cleared. A count below the saved one has
// its own tick for that, or typing 900 over 800 would lose the saved tick at the 9.
pub type CountEntry {
  saved: Count?,
  pub sprouted: Sprouts?,
  was_typed: Bool = false,
  usual_tick: Bool,
  lower_tick: Bool = false,
}

pub fn CountEntry.new(take saved: Count?) -> CountEntry {
  CountEntry { sprouted: saved?.sprouted, usual_tick: saved?.cleared_in is not none, saved }
}

fn CountEntry.is_lower(self) -> Bool {
  @sprouted is some(number) and @saved is some(saved) and number < saved.sprouted
}

pub fn CountEntry.is_cleared(self) -> Bool {
  if @is_lower() { @lower_tick } else { @usual_tick }
}

pub fn CountEntry.set_cleared(edit self, is_cleared: Bool) {
  if @is_lower() { @lower_tick = is_cleared } else { @usual_tick = is_cleared }
}

// Each lower number that she types leaves other bags empty, so she has to tick the box again.
pub fn CountEntry.note_typing(edit self) { (@was_typed, @lower_tick) = (true, false) }

// Returns none if the count is blank. `is_correction` says that she has changed the batch's date or
// bags, which doesn't say that its old count still holds. Any other save does.
pub fn CountEntry.count(self, sown_in: Week, this_week: Week, is_correction: Bool) -> Count? {
  sprouted = try @sprouted
  var count = (@saved else Count { sprouted }).recounted(sprouted, @is_cleared(), this_week)
  if @was_typed or not is_correction { count.counted_in = this_week }
  count.cleared_between(sown_in, this_week)
}
