part of water

// Needing more never leaves more in the cistern.
pub proof fn more_leaves_less(
  season: Season,
  fewer: [Batch],
  fewer_until: Int,
  more: [Batch],
  more_until: Int,
  week: Int,
) {
  require every earlier: Int {
    if earlier < week {
      needed(fewer, :water, earlier, fewer_until) <= needed(more, :water, earlier, more_until)
    }
  }

  claim level_on(season, more, week, more_until) <= level_on(season, fewer, week, fewer_until)

  if week > season.cistern.as_of(week).week {
    more_leaves_less(season, fewer, fewer_until, more, more_until, week - 1)
  }
}

// So it never makes a week lack less.
pub proof fn more_lack_more(
  season: Season,
  fewer: [Batch],
  more: [Batch],
  resource: Resource,
  week: Int,
  rain_week: Int,
) {
  require every earlier: Int {
    if earlier <= week {
      needed(fewer, resource, earlier, rain_week) <= needed(more, resource, earlier, rain_week)
    }
  }

  claim lack(season, fewer, resource, week, rain_week)
    <= lack(season, more, resource, week, rain_week)

  if resource is :water {
    more_leaves_less(season, fewer, rain_week, more, rain_week, week)
  }
}

// Until the sooner of two rains, it makes no difference which comes. After it, nothing is needed.
pub proof fn same_until_rains(
  season: Season,
  batches: [Batch],
  resource: Resource,
  week: Int,
  sooner: Int,
  later: Int,
) {
  require sooner <= later
  claim needed(batches, resource, week, sooner)
    == if week <= sooner { needed(batches, resource, week, later) } else { 0 }
  claim lack(season, batches, resource, week, sooner)
    == if week <= sooner { lack(season, batches, resource, week, later) } else { 0 }

  if week <= sooner {
    more_leaves_less(season, batches, sooner, batches, later, week)
    more_leaves_less(season, batches, later, batches, sooner, week)
  }
}
