import test_tabs { BrowserTab, css, open_tab, wait }
import ../rules/batch { Count }
import ../rules/nursery { Sowing }
import ../rules/samples {
  acacia, dry_june, june_rains, march, moringa, nursery_of, rains_of, season_of, season_with, tree,
}
import ../rules/season { Season, Well }
import ../visits {
  acacia_in, bags_drawn, cells, choose_rain, count_first_acacia, go_to, lock_first_acacia,
  open_with, read_cistern, remedies, tallies, two_species,
}

with test_tabs

fn sentences(tab: BrowserTab) -> List<Text> { tab.texts(css(".shortfalls p")) }

// 400 sprouts give 300 seedlings, and it's too late to sow more for early rains.
fn after_poor_count() -> BrowserTab {
  tab = open_with(two_species())
  lock_first_acacia(tab)
  wait(24h * 21)
  count_first_acacia(tab, "400")
  tab
}

test "a shortfall is explained, under the rains that have it" {
  set_time_limit(120s)
  tab = after_poor_count()
  expect tab.texts(css(".shortfalls h3")) == ["Acacia 300 of 600"]
  expect sentences(tab) == [
    "300 short. The last chance to sow it was the week of Mar 15.",
    "No Moringa is spare for the last 300.",
  ]
  choose_rain(tab, "usual")
  expect sentences(tab) == ["There are none. Every species meets its own target."]
}

test "extra substitutes are sown when she asks, and stand in" {
  set_time_limit(120s)
  tab = after_poor_count()
  tab.click("Sow extra substitutes if there's room")
  expect tab.is_visible(
    "Replanned. That leaves 600 bags more to sow. The worst shortfall goes from 300 to 0."
  )
  expect sentences(tab)[1..] == ["Plant 300 spare Moringa instead."]
  expect tab.is_visible("With substitutes, you'll have enough whenever the rains come")
  expect tab.texts(css(".gaps"))[0] == "300 substitutes"
  expect tab.count(css("[data-rain=early] .seedling.substitute")) == 9
  expect tab.texts(css(".standing"))[3] == "400 300 spare, 300 lent"
  for (part, share) in [("own", 300), ("substitute", 300), ("missing", 0)] {
    expect tab.attribute(css(".meter .{part}"), "style") == "flex-grow: {share};"
  }
}

// It's too late for the baobab. The well can water 600 more acacias, but not 600 more moringas.
test "she has enough in whichever order she picked the substitutes, or added the species" {
  set_time_limit(120s)
  (acacia_at, moringa_at, baobab_at) =
    each((0, 1, 2), (0, 2, 1), (1, 0, 2), (1, 2, 0), (2, 0, 1), (2, 1, 0))
  picks: List<Int> = each([moringa_at + 1, acacia_at + 1], [acacia_at + 1, moringa_at + 1])
  var all_species = List.filled(3, acacia())
  all_species[moringa_at] = moringa()
  all_species[baobab_at] = tree("Baobab", 600, (26, 40), (60, 90), 1, :large, accepts: picks)
  season = season_of(june_rains, 100, 1500)
  tab = open_with(nursery_of(season, all_species, sows_substitutes: true))
  expect tab.texts(css("h1")) == ["With substitutes, you'll have enough whenever the rains come"]
}

// One more sowing of 1,000 bags serves both the usual rains and the late ones.
test "the table has each species under each rain" {
  set_time_limit(120s)
  tab = after_poor_count()
  expect cells(tab, 1)[..2] == ["Acacia", "600"]
  expect tab.texts(css(".standing"))
    == ["300 300 short", "900 300 spare", "600 on target"] + List<Text>.filled(3, "100 on target")
}

test "a weak well is blamed, with the water that would be enough" {
  tab = open_with(two_species(litres: 1000))
  choose_rain(tab, "late")
  expect tab.has_text(css(".shortfalls"), "The well can't water any more.")
  expect tab.is_visible("Working out what would meet every target…")
  wait(1s)
  expect tab.texts(css(".remedies li")) == ["600 L more a week, in the weeks of Apr 26 to Jul 5"]
}

test "small beds are blamed, with the room that would be enough" {
  tab = open_with(two_species(bed_area: 10))
  expect tab.has_text(css(".shortfalls"), "The beds can't hold any more.")
  expect remedies(tab) == ["18 m² more of shaded beds"]
}

// The rains come in this week or the next two, so it's too late to sow. No two figures are alike,
// so one that's drawn in another's place will show.
fn partly_covered() -> BrowserTab {
  var nursery = nursery_of(Season { ..season_with(), rains: rains_of([0, 1, 2]) }, [
    Species { ..acacia(), substitutes: [2, 3] },
    moringa(),
    Species { ..moringa(), name: "Neem", target: 50 },
  ])
  for (species_id, age, sprouted) in [(1, 12, 440), (1, 11, 320), (2, 6, 180), (3, 9, 110)] {
    sowing = Sowing { species_id, week: march - age, bags: 500, count: Count { sprouted } }
    nursery.apply(:lock(sowing, none), march)
  }

  open_with(nursery)
}

test "where substitutes cover part of a shortfall, each figure is the right one" {
  tab = partly_covered()
  expect tab.texts(css("h1")) == ["At worst you'll be 130 seedlings short, with early rains"]
  expect tab.texts(css(".tally")) == ["480 of 750 ready", "670 of 750 ready", "670 of 750 ready"]
  expect tab.texts(css("[data-rain=early] .gaps span")) == ["140 substitutes", "130 short"]
  expect tab.texts(css(".shortfalls h3")) == ["Acacia 330 of 600"]
  expect sentences(tab) == [
    "270 short. The last chance to sow it was the week of Dec 7.",
    "Plant 80 spare Moringa instead.",
    "Plant 60 spare Neem instead.",
    "No Moringa or Neem is spare for the last 130.",
  ]
  standings = tab.texts(css(".standing"))
  expect standings[..3] == ["330 270 short", "570 30 short", "570 30 short"]
  expect standings[3..6]
    == ["180 80 spare, 80 lent", "180 80 spare, 30 lent", "180 80 spare, 30 lent"]
  expect standings[6..] == ["110 60 spare, 60 lent", "0 50 short", "0 50 short"]
}

test "a cistern is offered beside the litres, and meets the target" {
  set_time_limit(120s)
  tab = open_with(acacia_in(dry_june()))
  expect remedies(tab) == [
    "1,000 L more a week, in the weeks of May 31 to Jun 21",
    "A cistern of 4,000 L would do in place of the extra litres, if it starts empty this week and loses nothing.",
  ]

  read_cistern(tab, size: "2000")
  expect sentences(tab)[0] == "300 short. The well and the cistern can't water any more."
  expect remedies(tab) == [
    "1,000 L more a week than the well and the cistern give, in the weeks of Jun 14 to Jun 21",
    "A cistern of 4,000 L would do in place of the extra litres, with the same level and loss as yours.",
  ]

  read_cistern(tab, size: "4000")
  expect tallies(tab) == ["1,200", "1,200", "1,200"] and remedies(tab) == []
}

test "no cistern is offered if the well would never fill it" {
  tab = open_with(acacia_in(Season { ..dry_june(), well: Well { litres: 1000 } }))
  expect remedies(tab) == ["1,000 L more a week, in the weeks of Mar 1 to Jun 21"]
}

test "a small cistern meets all of the example's targets that there's time for" {
  set_time_limit(120s)
  tab = open_tab("/")
  expect remedies(tab)[1].starts_with("A cistern of 400 L would do")
  read_cistern(tab, size: "400")
  expect tallies(tab) == ["6,079", "6,079", "6,079"]
}

test "a size isn't left showing once the plan that it was for has changed" {
  tab = open_with(acacia_in(dry_june()))
  read_cistern(tab, size: "2000", loss: "10")
  expect remedies(tab)[1].starts_with("A cistern of 5,300 L")
  tab.click("Undo")
  expect not tab.has_text(css(".remedies"), "5,300")
  expect remedies(tab)[1].starts_with("A cistern of 4,000 L")
}

test "a remedy isn't left showing once the plan that it was for has changed" {
  tab = open_with(two_species(bed_area: 10))
  expect remedies(tab) == ["18 m² more of shaded beds"]
  go_to(tab, "Rains, beds & well")
  tab.type("Square metres of beds", "11")
  tab.press("enter")
  go_to(tab, "Plan")
  expect remedies(tab) == ["17 m² more of shaded beds"]
  tab.click("Undo")
  expect not tab.has_text(css(".remedies"), "17")
  expect remedies(tab) == ["18 m² more of shaded beds"]
}

const every_target = "You'll have enough seedlings, whenever the rains come"

test "the remedy asks for no water, and no more beds than will do" {
  all_species = [tree("Moringa", 600, (6, 8), (75, 100), 1, :large)]
  tab = open_with(nursery_of(season_of([20, 24, 27], 60, 1600), all_species))
  choose_rain(tab, "usual")
  expect tab.texts(css("h1")) == ["At worst you'll be 75 seedlings short, with usual rains"]
  expect remedies(tab) == ["4 m² more of shaded beds"]
  go_to(tab, "Rains, beds & well")
  tab.type("Square metres of beds", "64")
  tab.press("enter")
  go_to(tab, "Plan")
  expect tab.texts(css("h1")) == [every_target]
}

test "a well that's just enough for the plan with plenty meets every target" {
  season = season_of([14, 16, 18], 218, 4828, changes: [(4, 6354), (17, 4828)])
  tab = open_with(nursery_of(season, [tree("Acacia", 1800, (13, 15), (73, 59), 0.76, :medium)]))
  expect tab.texts(css("h1")) == [every_target] and bags_drawn(tab) == ["4,180", "4,180"]
}
