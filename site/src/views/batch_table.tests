import test_tabs { css }
import ../visits { cells, count_first_acacia, go_to, lock_first_acacia, open_with, two_species }

with test_tabs

test "the calendar and its spreadsheet have each batch's count or estimate" {
  tab = open_with(two_species())
  lock_first_acacia(tab)
  count_first_acacia(tab, "900")
  go_to(tab, "Batches")
  expect cells(tab, 1).join("|")
    == "Acacia|Mar 1, 2027|counted|1,000|900|675 ready|675 ready|too old|Recount"
  expect cells(tab, 4).join("|")
    == "Moringa|May 24, 2027|proposed|200|≈ 100|too young|too young|100 ready|Lock"

  tab.click("Spreadsheet")
  expect tab.downloads()[0].text().lines()[1..] == [
    "2027-03-01,Acacia,counted,1000,900,675,675,0",
    "2027-04-12,Acacia,proposed,1000,800,0,0,600",
    "2027-04-26,Moringa,proposed,200,100,100,100,0",
    "2027-05-24,Moringa,proposed,200,100,0,0,100",
  ]
}

test "after sorting, a row's button still locks that row's batch" {
  tab = open_with(two_species())
  go_to(tab, "Batches")
  tab.click(css("th button", text: "Bags"))
  tab.click(css("tbody tr:first-child button"))
  expect tab.value("Sown in the week of") == "2027-04-26"
  tab.type("Sown in the week of", "2027-03-01")
  tab.click("Lock batch")
  expect cells(tab, 1)[..3] == ["Moringa", "Mar 1, 2027", "locked"]
}
