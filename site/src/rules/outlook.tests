import ./batch { Batch, Count }
import ./samples { acacia, march, season_with }

// Each species has a target of 600, and one counted batch that's ready for the usual rains.
fn outlook_with(counts: [(Int, List<Int>)]) -> Outlook {
  batches = List.filled_by(counts.size, at => {
    (sprouted, accepts) = counts[at]
    species = Species { ..acacia(), id: 10 + at, survival: 100, substitutes: accepts }
    Batch { species, week: march, bags: 1000, count: Count { sprouted } }
  })

  Outlook.of(Plan(season_with(), march, batches), batches.map(it => it.species), :usual)
}

// The claims would allow an outlook that offered no substitutes at all.
test "two species share one substitute, and one of them draws on a second" {
  outlook = outlook_with([(500, [12]), (400, [12, 13]), (750, []), (750, []), (590, [])])
  expect outlook.lines.map(line => line.substitutes.map(it => (it.species.id, it.seedlings)))
    == [[(12, 100)], [(12, 50), (13, 150)], [], [], []]
  expect outlook.lines.map(line => line.lent) == [0, 0, 150, 150, 0]
  expect (outlook.target(), outlook.own(), outlook.short()) == (3000, 2690, 310)
  expect (outlook.substituted(), outlook.missing()) == (300, 10)
}
