// The nursery as it's saved in this browser, and the plan that follows from it.
import locale
import storage
import time { Date }
import widgets/toasts
import ./rules/example
import ./rules/nursery { Change, Sowing }
import ./rules/outlook { Outlook }
import ./rules/proposal
import ./rules/schedule
import ./rules/season { Rain }
import ./rules/species { Species }
import ./rules/weeks
import ./words

pub var today = local_today()
var example_nursery = example.nursery_for(local_today())

live saved = storage.slot("nursery", @example_nursery)

pub live this_week = weeks.containing(@today)
pub live nursery = @saved.value
pub live rains = @nursery.season.rains
pub live all_species = @nursery.species.values()
pub live plan = @nursery.plan(@this_week)
pub live listings = schedule.listings(@nursery, @plan)
pub live excesses = proposal.excesses(@plan, @plan.season)
pub live outlooks = Rain.all.map(rain => Outlook.of(@plan, @all_species, rain))

pub fn substitute_names(species: Species) -> List<Text> {
  @all_species.filter(other => species.substitutes.has(other.id)).map(other => "{other.name}")
}

fn local_today() -> Date { locale.local_date(Clock.now()) else time.date(Clock.now()) }

// A plan goes out of date each Monday, even if the page is left open.
task follow_calendar {
  restart on @nursery.planned_in

  loop {
    @today = local_today()
    week = @this_week
    if @nursery.planned_in != week { @saved.change(it => it.replan(week)) }
    await sleep(10m)
  }
}

// Saves a change. The notice says what was `done`, and what that did to the plan.
pub fn apply(change: Change, done: Str) {
  @today = local_today()
  (week, before) = (@this_week, proposals())
  @saved.change(it => it.apply(change, week)) catch _ {
    return toasts.show("That has changed in another tab, so nothing was saved.", kind: :error)
  }

  toasts.show("{done} {difference(before, proposals())}")
}

fn proposals() -> List<Sowing> { @plan.proposed.map(Sowing.of) }

fn difference(before: [Sowing], after: [Sowing]) -> Text {
  more = after.sum(sowing => sowing.bags) - before.sum(sowing => sowing.bags)
  if before == after {
    "The plan is unchanged."
  } else if more == 0 {
    "The plan's batches have moved."
  } else {
    "That leaves {words.bags(more.abs())} {if more > 0 { "more" } else { "fewer" }} to sow."
  }
}
