// The nursery as it's saved in this browser, and the plan that follows from it.
import json { Json }
import locale
import storage
import time { Date }
import extra/undo { History }
import widgets/toasts
import ./rules/example
import ./rules/jobs
import ./rules/nursery { Change, Nursery }
import ./rules/outlook { Outlook }
import ./rules/overfull
import ./rules/schedule
import ./rules/season { Rain }
import ./rules/species { Species }
import ./rules/weeks
import ./summary { Summary }

pub var today = local_today()
var example_nursery = example.nursery_for(local_today())
var history = History<Nursery>.new(max_steps: 100)

// Counts can't be taken again, so they go in the area that outlasts a crash or a power cut. Undo
// would erase another tab's work, so it starts afresh after that. Only her own changes are saved
// here, or a tab that's just open would end Undo in the others.
live saved = storage.slot(
  "nursery",
  @example_nursery,
  area: :unsent,
  shows_notice: false,
  on.outside_change: @history.clear(),
)

// What the Mondays since her last change have made of the saved nursery.
data Replanned { from: Nursery, to: Nursery }
Replanned is Json

live replanned = storage.slot<Replanned?>("replanned", none, shows_notice: false)

pub live is_example = @saved.found is none
pub live is_unreadable = @saved.is_unreadable
pub live is_unsaved = @saved.has_failed
pub live can_undo = @history.can_undo()
pub live can_redo = @history.can_redo()

pub live this_week = weeks.containing(@today)
pub live nursery = up_to_date(@saved.value, @replanned.value, @this_week)
pub live rains = @nursery.season.rains
pub live cistern = @nursery.season.cistern
pub live has_cistern = @cistern.exists_in(@this_week)
pub live all_species = @nursery.all_species()
pub live plan = @nursery.plan(@this_week)
pub live listings = schedule.listings(@nursery, @plan)
pub live due = jobs.due(@listings, @plan)
pub live excesses = overfull.excesses(@plan, @plan.season)
pub live this_weeks_water = @plan.this_weeks_water()
pub live outlooks = Rain.all.map(rain => Outlook.of(@plan, @all_species, rain))

pub fn substitute_names(species: Species) -> List<Text> {
  @all_species.filter(other => species.substitutes.has(other.id)).map(other => "{other.name}")
}

fn local_today() -> Date { locale.local_date(Clock.now()) else time.date(Clock.now()) }

pub fn check_date() { @today = local_today() }

fn up_to_date(stored: Nursery, latest: Replanned?, week: Int) -> Nursery {
  var current = if latest is some(it) and it.from == stored { it.to } else { stored }
  if current.planned_in != week { current.replan_for_week(week) }
  current
}

fn apply_in_week(edit stored: Nursery, latest: Replanned?, change: Change, week: Int) {
  // A lock only leaves the other proposals alone if they were planned in the same week.
  claim before Nursery.apply(changed, _, in_week) { changed.planned_in == in_week }

  shown = up_to_date(stored, latest, week)
  var current = copy shown
  current.apply(change, week)
  if current != shown { stored = current }
}

// A plan goes out of date each Monday, even if the page is left open.
task follow_calendar {
  loop {
    await sleep(10m)
    check_date()
  }
}

// Timers stop while a device sleeps, so she may come back to a page that's weeks behind.
task follow_returns {
  loop {
    await Window.wait_for(["visibilitychange", "focus"])
    check_date()
  }
}

// The new week's plan is saved so that its batches can be asked about later.
task save_new_week {
  restart on @this_week, @saved.value

  check_date()
  if @saved.value != @nursery and not @is_example {
    @replanned.set(Replanned { from: @saved.value, to: @nursery })
  }
}

// Saves a change. The notice says what was `done`, and what that did to the plan.
pub fn apply(change: Change, done: Str) {
  check_date()
  (week, before, earlier) = (@this_week, copy @nursery, Summary.of(@plan, @outlooks))
  latest = copy @replanned.value
  @saved.change(it => apply_in_week(edit it, latest, change, week)) catch _ {
    return toasts.show("That has changed since you opened it, so nothing was saved.", kind: :error)
  }

  if before != @nursery { @history.record(before) }
  announce("{done} {Summary.of(@plan, @outlooks).news_since(earlier)}")
}

pub fn replace_with(other: Nursery, done: Str) {
  @history.record(@nursery)
  @saved.set(other)
  announce(done)
}

fn announce(done: Str) {
  if @is_unsaved {
    toasts.show("That couldn't be saved on this device.", kind: :error)
  } else {
    toasts.show(done)
  }
}

pub fn undo_change() {
  var restored = copy @nursery
  if @history.undo(edit restored) { @saved.set(restored) }
}

pub fn redo_change() {
  var restored = copy @nursery
  if @history.redo(edit restored) { @saved.set(restored) }
}
