// The rain dates, the beds and the well. A field is saved as she leaves it, except in the two
// forms, for a new change in the well and for the cistern, which are saved when she submits them.
import icons { Icon }
import locale
import time { Date }
import widgets/dialog
import widgets/toasts
import ../rules/season { BedArea, DateProblem, Rains, Yield, YieldChange }
import ../rules/species { BagSize }
import ../rules/units { hundredths_per_square_metre }
import ../rules/weeks
import ../sections
import ../store
import ../words
import ./cistern_settings { CisternSettings }
import ./season_chart { SeasonChart }
import ./to_do { Overfull }

pub view SeasonSettings() {
  <h1 class="sr-only">"Rains, beds and well"</h1>
  <div class="settings">
    <RainDates/>
    <WellYield/>
    <BedSpace/>
  </div>
  <CisternSettings/>
  <Overfull/>
  <SeasonChart rain={:late}/>
}

// Why the dates in the fields aren't saved. It outlives them, so that she's told if she leaves.
var date_problem: Text? = none

task report_dropped_dates {
  run while sections.current != :season

  message = @date_problem.take() else return
  toasts.show("The rain dates weren't saved. {message}", kind: :error, duration: 0s)
}

view RainDates() {
  var early: Date? = store.rains.early
  var usual: Date? = store.rains.usual
  var late: Date? = store.rains.late

  // The saved dates can also change by Undo, or in another tab.
  task follow_saved_dates {
    restart on store.rains

    (@early, @usual, @late) = (store.rains.early, store.rains.usual, store.rains.late)
    @date_problem = none
  }

  fn save() { @date_problem = save_rains(@early, @usual, @late) }

  <section class="panel">
    <hgroup>
      <h2>"When the rains may begin"</h2>
      <p>"Seedlings go out in the week of the first rains. The plan has to work for all three."</p>
    </hgroup>
    <div class="entries" on.focusout={save()} on.keydown.enter={save()}>
      <label>"Early" <input type="date" value={edit @early}/></label>
      <label>"Usual" <input type="date" value={edit @usual}/></label>
      <label>"Late" <input type="date" value={edit @late}/></label>
    </div>
    if @date_problem is some(message) {
      <p class="alert danger" role="alert">"Not saved yet. {message}"</p>
    }
  </section>
}

// Returns what's wrong with the dates, if they can't be saved.
fn save_rains(first: Date?, second: Date?, third: Date?) -> Text? {
  (some(early), some(usual), some(late)) =
    (first, second, third) else return "Fill in all three dates."
  if season.problem_with_dates(early, usual, late) is some(problem) { return explain(problem) }
  rains = Rains { early, usual, late }
  if rains != store.rains { store.apply(:set_rains(rains), "Saved the rain dates.") }
  none
}

fn explain(problem: DateProblem) -> Text {
  match problem {
    :unsupported_year => "Years have to be from {weeks.first_year} to {weeks.last_year}."
    :out_of_order => "The dates have to be in order: early, usual, late."
    :too_far_apart => "Early and late can be {season.max_spread} weeks apart at most."
  }
}

view BedSpace() {
  live area: BedArea = store.nursery.season.bed_area
  live capacities = BagSize.all.map(
    size => "{words.number(@area * hundredths_per_square_metre / size.footprint)} {size.name}"
  )

  <section class="panel">
    <hgroup>
      <h2>"Beds under shade"</h2>
      <p>"There's room for {@capacities.join(" or ")} bags."</p>
    </hgroup>
    <label class="amount-row">
      <span>"Square metres of beds"</span>
      <input
        inputmode="numeric"
        value={@area}
        on.change={store.apply(:set_bed_area(value), "Saved the beds.")}
      />
    </label>
  </section>
}

view WellYield() {
  live well = store.nursery.season.well

  <section class="panel well" tabindex="-1">
    <hgroup>
      <h2>"The well's weekly yield"</h2>
      <p>
        "Add a change for each week in which it falls or recovers. Only a cistern carries unused water over."
      </p>
    </hgroup>
    <label class="amount-row">
      <span>"Litres a week, at first"</span>
      <input
        inputmode="numeric"
        value={@well.litres}
        on.change={store.apply(:set_yield(value), "Saved the yield.")}
      />
    </label>
    for change in @well.changes { <YieldChangeRow change={change}/> }
    <NewYieldChange/>
  </section>
}

fn save_yield_change(from: Int, litres: Yield) {
  store.apply(:set_yield_change(YieldChange { from, litres }), "Saved the yield.")
}

view YieldChangeRow(change: YieldChange) {
  live week = locale.date(weeks.monday(change.from))

  <div class="amount-row">
    <span>"From {@week}"</span>
    <input
      inputmode="numeric"
      aria-label="Litres a week from {@week}"
      value={change.litres}
      on.change={save_yield_change(change.from, value)}
    />
    <button
      class="ghost icon"
      aria-label="Remove the change of {@week}"
      on.click={store.apply(:remove_yield_change(change.from), "Removed the change.")}
    >
      <Icon name={icons.x}/>
    </button>
  </div>
}

view NewYieldChange() {
  var day: Date? = none
  var litres: Yield? = none

  fn add() {
    date = @day else return
    save_yield_change(weeks.containing(date), @litres else return)
    (@day, @litres) = (none, none)
  }

  <form class="entries" on.submit={add()}>
    <label>
      "Changes on"
      <input
        type="date"
        required
        min="{weeks.first_year}-01-01"
        max="{weeks.last_year}-12-31"
        value={edit @day}
      />
    </label>
    <label>"To litres a week" <input inputmode="numeric" required value={edit @litres}/></label>
    <button>"Add the change"</button>
  </form>
}

pub view SeasonOver() {
  if store.this_week > store.rains.week(:late) {
    <section class="panel">
      <header>
        <hgroup>
          <h2>"This season is over"</h2>
          <p>"Even the late rains' date has gone by."</p>
        </hgroup>
        <button class="primary" on.click={start_next_season()}>"Start next season"</button>
      </header>
    </section>
  }
}

action start_next_season() {
  skip if running

  seen = copy store.nursery.season
  var detail: Text =
    "The rain dates and the well's changes move on a year, and the locked batches are cleared."
  if seen.cistern.exists_in(store.this_week) { detail.add(" The cistern is taken as empty.") }
  if await dialog.confirm("Start next season?", detail: detail, accept: "Start it") {
    store.check_date()
    next = seen.a_year_on(store.this_week) else return
    store.apply(:start_season(seen, next), "Started next season.")
  }
}
