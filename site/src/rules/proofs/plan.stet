part of plan

proof fn units_agree(batches: [Batch], week: Int, rain_week: Int) {
  claim centilitres(batches, week, rain_week) == needed(batches, :water, week, rain_week)
  claim square_centimetres(batches, week, rain_week)
    == needed(batches, :beds, week, rain_week) * 100

  if batches.size > 0 { units_agree(batches[..batches.size - 1], week, rain_week) }
}

// Leaving out a proposal never overfills a week.
proof fn fewer_fit(
  season: Season,
  locked: [Batch],
  first: [Batch],
  dropped: [Batch],
  last: [Batch],
) {
  claim if all_fit(season, locked, first + dropped + last) { all_fit(season, locked, first + last) }
}

// Too many bags don't fit, however they're split into batches.
proof fn overfills(
  season: Season,
  locked: [Batch],
  proposed: [Batch],
  it: Batch,
  bags: Int,
  parts: [Batch],
) {
  require every part in parts {
    part.species == it.species and part.week == it.week and is_to_sow(part, it.week)
  }

  claim if 1 <= bags <= batch.max_bags
      and parts.sum(part => part.bags) >= bags
      and all_fit(season, locked, proposed + parts) {
    all_fit(season, locked, proposed + [Batch { species: it.species, week: it.week, bags }])
  }
}
