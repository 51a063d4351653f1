// The cistern's form, and the readings that she has saved with it.
import fields { Fields }
import locale
import time { Date }
import extra/data_table { column }
import ../rules/cistern { Loss, Reading, Volume }
import ../rules/weeks { Week }
import ../store
import ../words
import ./whole_table { WholeTable }

pub view CisternSettings() {
  <section class="panel cistern">
    <hgroup>
      <h2>"The cistern"</h2>
      <p>
        "It stores the well's spare water. A size of 0 means that there's none. "
        "Saving this is the week's reading, and replaces the page's estimate."
      </p>
    </hgroup>
    <ReadingForm/>
    if store.cistern.was_read() { <Readings/> }
  </section>
}

view ReadingForm() {
  var size: Volume? = store.this_weeks_water.reading.size
  var loss: Loss? = store.this_weeks_water.reading.loss
  var level: Volume? = store.this_weeks_water.level
  var problem: Text? = none
  live offered = (store.this_week, store.this_weeks_water.reading, store.this_weeks_water.level)

  // What's offered can also change by Undo, in another tab, or when a new week begins.
  task follow_offer {
    restart on @offered

    (_, latest, estimate) = @offered
    (@size, @loss, @level, @problem) = (latest.size, latest.loss, estimate, none)
  }

  fn submit() {
    @problem = save(@size else return, @loss else return, @level else return)
  }

  // The browser stops at the first field that it can't read, so that's the one to explain.
  fn refuse(reason: Str) { @problem = @problem else reason }

  <form on.submit={submit()}>
    <div class="entries" on.input={@problem = none}>
      <label>
        "Size in litres"
        <input
          inputmode="numeric"
          required
          value={edit @size}
          on.invalid={refuse("The size has to be whole litres, from 0 to 10,000,000.")}
        />
      </label>
      <label>
        "Weekly loss (%)"
        <input
          inputmode="numeric"
          required
          value={edit @loss}
          on.invalid={refuse("The loss has to be a whole percentage, from 0 to 100.")}
        />
      </label>
      <label>
        "Litres in it on Monday, {words.week(store.this_week)}"
        <input
          inputmode="numeric"
          required
          id="cistern-level"
          value={edit @level}
          on.invalid={refuse("What's in it has to be whole litres, from 0 to its size.")}
        />
      </label>
      <button>"Save the reading"</button>
    </div>
    if @problem is some(message) {
      <p class="alert danger" role="alert">"Not saved. {message}"</p>
    }
  </form>
}

// Returns what's wrong with the reading, if it can't be saved.
fn save(size: Volume, loss: Loss, level: Volume) -> Text? {
  if level > size {
    return "It can't hold more than its size, which is {words.litres(size)}."
  }

  week = Week.of(store.this_week) else return "This device's date is wrong."
  store.apply(:read_cistern(Reading { week, size, loss, level }), "Saved the reading.")
  none
}

data Row { monday: Date, size: Int, loss: Int, level: Int }
Row is Fields

view Readings() {
  live rows = store.cistern.readings.values()
    .sorted_by(it => -it.week)
    .map(it => Row { monday: weeks.monday(it.week), size: it.size, loss: it.loss, level: it.level })
  live columns = [
    column("monday", "Monday"),
    column("level", "Held"),
    column("size", "Size"),
    column("loss", "Weekly loss"),
  ]

  <WholeTable
    rows={@rows}
    id_of={row => "{row.monday}"}
    columns={@columns}
    label="Readings"
    cards={false}
  >
    view cell(row, field) {
      match field {
        "monday" => "{locale.date(row.monday)}"
        "level" => "{words.litres(row.level)}"
        "size" => "{words.litres(row.size)}"
        else => "{row.loss}%"
      }
    }
  </WholeTable>
}
