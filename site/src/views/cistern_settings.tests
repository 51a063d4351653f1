import clock { FakeClock }
import test_tabs { BrowserTab, css, open_tab, wait }
import time
import ../rules/samples { dry_june, with_cistern }
import ../visits {
  acacia_in, bags_proposed, cells, cistern_level, cistern_loss, cistern_size, come_back, go_to,
  open_with, read_cistern, tallies,
}

with test_tabs

fn form(tab: BrowserTab) -> List<Text> {
  [tab.value(cistern_size), tab.value(cistern_loss), tab.value(cistern_level())]
}

fn readings(tab: BrowserTab) -> List<Text> {
  go_to(tab, "Rains, beds & well")
  List.filled_by(tab.count(css(".cistern tbody tr")), at => cells(tab, at + 1).join(" | "))
}

test "saving a cistern replans" {
  tab = open_with(acacia_in(dry_june()))
  expect tallies(tab) == ["600", "600", "600"]
  read_cistern(tab, size: "2,000")
  expect bags_proposed(tab) == ["1,500 bags"] and tallies(tab) == ["900", "900", "900"]
  read_cistern(tab, loss: "10")
  expect bags_proposed(tab) == ["1,381 bags"] and tallies(tab) == ["828", "828", "828"]
}

test "a reading that makes no sense is refused with the reason, and the form keeps it" {
  tab = open_with(acacia_in(dry_june()))
  go_to(tab, "Rains, beds & well")
  expect form(tab) == ["0", "0", "0"]
  saved = tab.stored(:unsent, "nursery")
  (entries, reason) = each(
    (["2000", "10", "2001"], "It can't hold more than its size, which is 2,000 L."),
    (["2000", "101", "500"], "The loss has to be a whole percentage, from 0 to 100."),
    (["1.5", "10", "0"], "The size has to be whole litres, from 0 to 10,000,000."),
    (["10000001", "10", "0"], "The size has to be whole litres, from 0 to 10,000,000."),
    (["2000", "10", "-1"], "What's in it has to be whole litres, from 0 to its size."),
    (["2000", "", "0"], "The loss has to be a whole percentage, from 0 to 100."),
  )
  for at, field in [cistern_size, cistern_loss, cistern_level()] { tab.type(field, entries[at]) }

  tab.click("Save the reading")
  expect tab.texts(css(".cistern .alert")) == ["Not saved. {reason}"]
  expect form(tab) == entries.map(it => "{it}") and tab.stored(:unsent, "nursery") == saved
}

test "a week has one reading, which goes with Undo, a reload and the next season" {
  set_time_limit(120s)
  var tab = open_with(acacia_in(dry_june()))
  expect readings(tab) == []
  read_cistern(tab, size: "2000", loss: "10", level: "500")
  read_cistern(tab, level: "300")
  expect readings(tab) == ["Mar 1, 2027 | 300 L | 2,000 L | 10%"]
  tab.click("Undo")
  expect form(tab) == ["2000", "10", "500"]
  tab.reload()
  expect readings(tab) == ["Mar 1, 2027 | 500 L | 2,000 L | 10%"]

  tab = come_back(tab, 17)
  read_cistern(tab)
  expect readings(tab)
    == ["Jun 28, 2027 | 1,800 L | 2,000 L | 10%", "Mar 1, 2027 | 500 L | 2,000 L | 10%"]
  go_to(tab, "Plan")
  for label in ["Start next season", "Start it"] { tab.click(label) }

  expect readings(tab) == ["Jun 28, 2027 | 0 L | 2,000 L | 10%"]
    and form(tab) == ["2000", "10", "0"]
}

test "a form that's open in one tab follows a reading that's saved in another" {
  tab = open_with(acacia_in(dry_june()))
  go_to(tab, "Rains, beds & well")
  read_cistern(open_tab("/"), size: "2000", level: "700")
  expect form(tab) == ["2000", "0", "700"]
}

test "a form that was opened on Sunday doesn't save last Monday's level as this one's"
    with Clock = FakeClock {
      ms: (time.parse("2027-03-07T23:59:00Z") else panic("that's a time")).ms(),
    } {
  tab = open_with(acacia_in(with_cistern(dry_june(), 2000), bags: 1500))
  go_to(tab, "Rains, beds & well")
  wait(2m)
  tab.click("Save the reading")
  expect tab.is_visible("That has changed since you opened it, so nothing was saved.")
  expect readings(tab).size == 1 and tab.value("Litres in it on Monday, Mar 8") == "1500"
}
