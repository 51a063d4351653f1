// How the page writes numbers, weeks and other small things that several views show.
import locale
import ./rules/batch { Batch, Resource }
import ./rules/weeks

pub fn number(value: Int) -> Text { locale.number(value) }

pub fn counted(value: Int, one: Str, many: Str) -> Text {
  "{number(value)} {if value == 1 { one } else { many }}"
}

pub fn bags(value: Int) -> Text { counted(value, "bag", "bags") }

// A proposal is in whole rows, which are only worth giving if they have more than one bag.
pub fn rows(proposal: Batch) -> Text? {
  if not proposal.species.has_rows() { return none }
  length = proposal.species.bags_to_a_row
  "{counted(proposal.bags / length, "row", "rows")} of {number(length)}"
}

pub fn seedlings(value: Int) -> Text { counted(value, "seedling", "seedlings") }

pub fn litres(value: Int) -> Text { "{number(value)} L" }

// A week is named by its Monday.
pub fn week(value: Int) -> Text { locale.date(weeks.monday(value), :month_and_day) }

pub fn week_range(first: Int, last: Int) -> Text {
  if first == last {
    "the week of {week(first)}"
  } else {
    "the weeks of {week(first)} to {week(last)}"
  }
}

pub fn amount(resource: Resource, hundredths: Int) -> Text {
  "{locale.number(F64(hundredths) / 100.0)} {resource.unit}"
}

// What a batch comes to if the rains begin in this week.
pub fn outcome(batch: Batch, rain_week: Int) -> Text {
  match batch.stage(rain_week) {
    :too_young => if batch.week > rain_week { "not sown" } else { "too young" }
    :ready => "{number(batch.ready(rain_week))} ready"
    :too_old => "too old"
  }
}

pub fn batch_name(batch: Batch) -> Text { "{batch.species.name} of {week(batch.week)}" }
