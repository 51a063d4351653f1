import test_tabs { BrowserTab, css, role, wait }
import ../rules/nursery { Sowing }
import ../rules/samples { march }
import ../rules/season { Rains, YieldChange }
import ../rules/weeks
import ../visits { choose_rain, lock_first_acacia, open_with, two_species }

with test_tabs

// The chart has 25 weeks from February 22, so each is 4% of its width.
fn column(resource: Str, weeks_after_march: Int) -> Text {
  "[data-resource={resource}] .week:nth-child({weeks_after_march + 2})"
}

fn reading(tab: BrowserTab, resource: Str, weeks_after_march: Int) -> Text? {
  tab.attribute(css(column(resource, weeks_after_march)), "aria-label")
}

test "each batch says what it comes to under the chosen rains" {
  tab = open_with(two_species())
  expect tab.texts(css(".batch .name")) == ["Acacia", "Acacia", "Moringa", "Moringa"]
  expect tab.texts(css(".batch small")) == ["1,000 bags", "1,000 bags", "200 bags", "200 bags"]
  expect tab.texts(css(".batch .note")) == ["600 ready", "too young", "100 ready", "too young"]
  choose_rain(tab, "late")
  expect tab.texts(css(".batch .note")) == ["too old", "600 ready", "too old", "100 ready"]
}

test "bars, columns and the rains' line are drawn where they belong" {
  set_time_limit(120s)
  tab = open_with(two_species())
  expect tab.attribute(css(".months + .batch .growing"), "style") == "left: 4%; right: 48%;"
  expect tab.attribute(css(".months + .batch .ready"), "style") == "left: 52%; right: 20%;"
  expect tab.attribute(css(".months span", text: "Mar"), "style")?.starts_with("left: 4%;") == true
  expect tab.attribute(css(".marker.chosen"), "style") == "left: 62%;"
  expect tab.attribute(css(".marker.now"), "style") == "left: 6%;"
  expect tab.attribute(css("{column("water", 12)} .needed"), "style") == "height: 32%;"
  expect tab.attribute(css("{column("water", 12)} .locked"), "style") == "height: 0%;"
  expect tab.attribute(css("{column("water", 12)} .supply"), "style") == "height: 100%;"

  lock_first_acacia(tab)
  expect tab.attribute(css("{column("water", 14)} .locked"), "style") == "height: 10%;"
  expect tab.attribute(css("{column("water", 15)} .locked"), "style") == "height: 0%;"
}

test "water and beds are needed until the chosen rains, and not after" {
  tab = open_with(two_species())
  expect tab.texts(css(".load .label small")) == [
    "Tightest in the week of May 24: 1,600 L of 5,000 L",
    "Tightest in the week of May 24: 28 m² of 100 m²",
  ]
  expect reading(tab, "water", 0) == "Week of Mar 1: 500 L of 5,000 L"
  expect reading(tab, "water", 19) == "Week of Jul 12: 0 L of 5,000 L"
  choose_rain(tab, "late")
  expect reading(tab, "water", 19) == "Week of Jul 12: 800 L of 5,000 L"
  expect reading(tab, "beds", 19) == "Week of Jul 12: 14 m² of 100 m²"
}

test "each week is set against its own yield, and one that's just full isn't marked as over" {
  var nursery = two_species()
  nursery.apply(:set_yield_change(YieldChange { from: march + 19, litres: 800 }), march)
  tab = open_with(nursery)
  choose_rain(tab, "late")
  expect reading(tab, "water", 18) == "Week of Jul 5: 1,300 L of 5,000 L"
  expect reading(tab, "water", 19) == "Week of Jul 12: 800 L of 800 L"
  expect tab.count(css(".week.over")) == 0 and tab.count(css(".overfull")) == 0
}

fn tip_after(tab: BrowserTab, key: Str) -> Text {
  tab.press(key)
  wait(1s)
  tab.texts(role(:tooltip)).join("|")
}

test "the keyboard can read when a batch is ready, and each week's water and beds" {
  set_time_limit(120s)
  tab = open_with(two_species())
  tab.focus("Open Moringa of Apr 26")
  expect tip_after(tab, "tab")
    == "Sown in the week of May 24. Ready from the week of Jul 5 through that of Jul 26."
  expect tip_after(tab, "tab") == "Week of Mar 1: 500 L of 5,000 L"
  expect tip_after(tab, "right") == "Week of Mar 8: 500 L of 5,000 L"
  expect tip_after(tab, "end") == "Week of Aug 9: 0 L of 5,000 L"
  expect tip_after(tab, "tab") == "Week of Mar 1: 10 m² of 100 m²"
  expect tip_after(tab, "left") == "Week of Feb 22: 0 m² of 100 m²"
}

test "no label covers another, however close the rains are to each other or to this week" {
  set_time_limit(120s)
  var nursery = two_species()
  (first, gap) = each((14, 1), (14, 0), (0, 1), (2, 1))
  [early, usual, late] =
    [0, 1, 2].map(n => weeks.monday(march + first + n * gap)) else panic("three dates")
  nursery.apply(:set_rains(Rains { early, usual, late }), march)
  nursery.apply(:lock(Sowing { species_id: 1, week: march - 20, bags: 10 }, none), march)
  tab = open_with(nursery)
  for (width, shown) in [(1280, 4), (720, 4), (360, 2)] {
    tab.resize(width, 900)
    labels = tab.bounding_boxes(css(".marker span"))
    expect labels.size == shown
    for at, label in labels { expect not labels[..at].any(other => other.overlaps(label)) }
  }
}
