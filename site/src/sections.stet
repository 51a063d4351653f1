// Which part of the page is showing.
pub table Section | label: Str {
  plan            | "Plan"
  batches         | "Batches"
  species         | "Species"
  season          | "Rains, beds & well"
}

pub var current = Section.plan

pub fn show(section: Section) { @current = section }
