import test_tabs { css, wait }
import ../visits { open_with, tallies, two_species }

with test_tabs

test "with plenty of everything, each card meets the target" {
  tab = open_with(two_species())
  expect tab.texts(css("h1")) == ["You'll have enough seedlings, whenever the rains come"]
  expect tab.is_visible("700 seedlings wanted · 0 bags locked · 2,400 bags still to sow")
  expect tab.texts(css(".rain-card .date")) == ["Jun 7, 2027", "Jun 28, 2027", "Jul 26, 2027"]
  expect tallies(tab) == ["700", "700", "700"] and tab.count(css(".seedling")) == 60
}

test "a page that's left open replans as the weeks go by" {
  tab = open_with(two_species())
  wait(24h * 21)
  expect tab.texts(css("h1")) == ["At worst you'll be 600 seedlings short, with early rains"]
  expect tallies(tab) == ["100", "700", "700"]
  expect tab.texts(css(".gaps")) == ["600 short", "Every target met", "Every target met"]
  expect tab.count(css("[data-rain=early] .seedling")) == 2
}

test "a dry well leaves every rain short" {
  tab = open_with(two_species(litres: 0))
  expect tab.texts(css("h1")) == ["You'll be 700 seedlings short, whenever the rains come"]
  expect tab.count(css(".seedling")) == 0
}
