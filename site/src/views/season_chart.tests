import test_tabs { BrowserTab, css, open_blank_tab, role, wait }
import ../rules/nursery { Sowing }
import ../rules/samples { dry_june, march, rains_of, with_cistern }
import ../rules/season { YieldChange }
import ../rules/species { Species }
import ../visits { acacia_in, choose_rain, read_cistern, lock_first_acacia, open_with, two_species }

with test_tabs

// The chart has 25 weeks from February 22, so each is 4% of its width.
fn column(resource: Str, weeks_after_march: Int) -> Text {
  "[data-resource={resource}] .week:nth-child({weeks_after_march + 2})"
}

fn reading(tab: BrowserTab, resource: Str, weeks_after_march: Int) -> Text? {
  tab.attribute(css(column(resource, weeks_after_march)), "aria-label")
}

test "each batch says what it comes to under the chosen rains" {
  tab = open_with(two_species())
  expect tab.texts(css(".batch .name")) == ["Acacia", "Acacia", "Moringa", "Moringa"]
  expect tab.texts(css(".batch small")) == ["1,000 bags", "1,000 bags", "200 bags", "200 bags"]
  expect tab.texts(css(".batch .note")) == ["600 ready", "too young", "100 ready", "too young"]
  choose_rain(tab, "late")
  expect tab.texts(css(".batch .note")) == ["too old", "600 ready", "too old", "100 ready"]
}

test "bars, columns and the rains' line are drawn where they belong" {
  set_time_limit(120s)
  tab = open_with(two_species())
  expect tab.attribute(css(".months + .batch .growing"), "style") == "left: 4%; right: 48%;"
  expect tab.attribute(css(".months + .batch .ready"), "style") == "left: 52%; right: 20%;"
  expect tab.attribute(css(".months span", text: "Mar"), "style")?.starts_with("left: 4%;") == true
  expect tab.attribute(css(".marker.chosen"), "style") == "left: 62%;"
  expect tab.attribute(css(".marker.now"), "style") == "left: 6%;"
  expect tab.attribute(css("{column("water", 12)} .needed"), "style") == "height: 32%;"
  expect tab.attribute(css("{column("water", 12)} .locked"), "style") == "height: 0%;"
  expect tab.attribute(css("{column("water", 12)} .supply"), "style") == "height: 100%;"

  lock_first_acacia(tab)
  expect tab.attribute(css("{column("water", 14)} .locked"), "style") == "height: 10%;"
  expect tab.attribute(css("{column("water", 15)} .locked"), "style") == "height: 0%;"
}

test "water and beds are needed until the chosen rains, and not after" {
  tab = open_with(two_species())
  expect tab.texts(css(".load .label small")) == [
    "Tightest in the week of May 24: 1,600 L of 5,000 L",
    "Tightest in the week of May 24: 28 m² of 100 m²",
  ]
  expect reading(tab, "water", 0) == "Week of Mar 1: 500 L of 5,000 L"
  expect reading(tab, "water", 19) == "Week of Jul 12: 0 L of 5,000 L"
  choose_rain(tab, "late")
  expect reading(tab, "water", 19) == "Week of Jul 12: 800 L of 5,000 L"
  expect reading(tab, "beds", 19) == "Week of Jul 12: 14 m² of 100 m²"
}

test "each week is set against its own yield, and one that's just full isn't marked as over" {
  var nursery = two_species()
  nursery.apply(:set_yield_change(YieldChange { from: march + 19, litres: 800 }), march)
  tab = open_with(nursery)
  choose_rain(tab, "late")
  expect reading(tab, "water", 18) == "Week of Jul 5: 1,300 L of 5,000 L"
  expect reading(tab, "water", 19) == "Week of Jul 12: 800 L of 800 L"
  expect tab.count(css(".week.over")) == 0 and tab.count(css(".overfull")) == 0
}

fn tip_after(tab: BrowserTab, key: Str) -> Text {
  tab.press(key)
  wait(1s)
  tab.texts(role(:tooltip)).join("|")
}

test "the keyboard can read when a batch is ready, and each week's water and beds" {
  set_time_limit(120s)
  tab = open_with(two_species())
  tab.focus("Open Moringa of Apr 26")
  expect tip_after(tab, "tab")
    == "Sown in the week of May 24. Ready from the week of Jul 5 through that of Jul 26."
  expect tip_after(tab, "tab") == "Week of Mar 1: 500 L of 5,000 L"
  expect tip_after(tab, "right") == "Week of Mar 8: 500 L of 5,000 L"
  expect tip_after(tab, "end") == "Week of Aug 9: 0 L of 5,000 L"
  expect tip_after(tab, "tab") == "Week of Mar 1: 10 m² of 100 m²"
  expect tip_after(tab, "left") == "Week of Feb 22: 0 m² of 100 m²"
}

test "no label covers another, however close the rains are to each other or to this week" {
  set_time_limit(120s)
  var nursery = two_species()
  (first, gap) = each((14, 1), (14, 0), (0, 1), (2, 1))
  nursery.apply(:set_rains(rains_of([first, first + gap, first + 2 * gap])), march)
  nursery.apply(:lock(Sowing { species_id: 1, week: march - 20, bags: 10 }, none), march)
  tab = open_with(nursery)
  for (width, shown) in [(1280, 4), (720, 4), (360, 2)] {
    tab.resize(width, 900)
    labels = tab.bounding_boxes(css(".marker span"))
    expect labels.size == shown
    for at, label in labels { expect not labels[..at].any(other => other.overlaps(label)) }
  }
}

fn cistern_weeks(tab: BrowserTab, weeks_after_march: [Int]) -> List<Text> {
  weeks_after_march.filter_map(on => reading(tab, "cistern", on))
}

test "the cistern's level is drawn for the chosen rains, and a week that it covers isn't over" {
  tab = open_with(acacia_in(dry_june()))
  expect tab.count(css("[data-resource=cistern]")) == 0
  read_cistern(tab, size: "2000")
  choose_rain(tab, "late")
  expect cistern_weeks(tab, [-1, 0, 2, 13, 14, 15, 16]) == [
    "Week of Feb 22: no cistern",
    "Week of Mar 1: 0 L on Monday, 1,500 L put in",
    "Week of Mar 15: 2,000 L on Monday, none put in or drawn",
    "Week of May 31: 2,000 L on Monday, 500 L drawn",
    "Week of Jun 7: 1,500 L on Monday, 500 L drawn",
    "Week of Jun 14: 1,000 L on Monday, 500 L drawn",
    "Week of Jun 21: 500 L on Monday, 500 L drawn",
  ]
  expect tab.count(css(".week.over")) == 0
    and tab.is_visible(
      "Tightest in the week of Jun 21: 1,500 L of 1,000 L, with 500 L more in the cistern"
    )
  choose_rain(tab, "early")
  expect cistern_weeks(tab, [15]) == ["Week of Jun 14: 1,000 L on Monday, 1,000 L put in"]
}

test "a week is over once the cistern runs out" {
  set_time_limit(120s)
  tab = open_with(acacia_in(with_cistern(dry_june(), 2000, loss: 10), bags: 1500))
  choose_rain(tab, "late")
  expect tab.count(css(".week.over")) == 1 and tab.count(css("{column("water", 16)}.over")) == 1
  expect cistern_weeks(tab, [16]) == ["Week of Jun 21: 92 L on Monday, 92 L drawn"]
  expect tab.attribute(css("{column("cistern", 13)} .needed"), "style") == "height: 90%;"
}

test "the chart has the weeks in which the cistern fills, before anything is sown" {
  var nursery = acacia_in(with_cistern(dry_june(), 9000))
  seen = copy nursery.species[1]
  nursery.apply(:edit_species(seen, Species { ..seen, youngest: 4 }), march)
  expect cistern_weeks(open_with(nursery), [1])
    == ["Week of Mar 8: 3,000 L on Monday, 3,000 L put in"]
}

test "the keyboard and a finger can read each of the cistern's weeks" {
  set_time_limit(120s)
  tab = open_with(acacia_in(with_cistern(dry_june(), 2000), bags: 1500))
  tab.focus("The cistern's week after")
  expect tip_after(tab, "tab") == "Week of Mar 1: 0 L on Monday, 1,500 L put in"
  expect tip_after(tab, "right") == "Week of Mar 8: 1,500 L on Monday, 500 L put in"

  phone = open_blank_tab()
  phone.add_touch_screen()
  phone.visit("/")
  phone.resize(360, 740)
  phone.tap(css(column("cistern", 13)))
  written = css("[data-resource=cistern] .label small")
  expect phone.texts(written) == ["Week of May 31: 2,000 L on Monday, 500 L drawn"]
  phone.tap("The cistern's week after")
  expect phone.texts(written) == ["Week of Jun 7: 1,500 L on Monday, 500 L drawn"]
  expect not phone.overflows_horizontally(css("html"))
}
