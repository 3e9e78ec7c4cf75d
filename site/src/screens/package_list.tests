import test_tabs { css, open_tab }
import ../steps { coverage, open_journal, problem, save, summary }

with test_tabs

test "each package shows its journals, what only it has, and its price" {
  tab = open_tab("/packages")
  expect tab.is_visible("The library spends $100,850 a year on 5 packages.")
  expect tab.texts(css("tbody td:nth-child(2)")) == ["2", "3", "3", "5", "5"]
  expect tab.texts(css("tbody td:nth-child(3)"))
    == ["Nothing", "25 years 9 months", "48 years", "62 years", "6 years"]
  expect tab.texts(css("tbody td:nth-child(4)"))
    == ["$6,800", "$14,250", "$9,400", "$48,500", "$21,900"]

  tab.click("Lantern Archive")
  expect tab.texts(css("tbody td:nth-child(2)")) == [
    "1961–present · latest 5 calendar years withheld",
    "1959–1979",
    "1978–present · latest 4 calendar years withheld",
  ]
  expect tab.texts(css("tbody td:nth-child(3)"))
    == ["1975–1977, 1991–1999", "1959–1974", "1978–1997"]
}

test "a new package needs its own name and a price, which is then the saving" {
  tab = open_tab("/packages")
  tab.type("Currency", "EUR")
  tab.click("Add package")
  save(tab, [("Name", "lantern archive"), ("Yearly price", "12,50")])
  expect problem(tab).starts_with("Enter the yearly price")
  save(tab, [("Yearly price", "1,250.50")])
  expect problem(tab) == "There's already a package with that name."
  save(tab, [("Name", "Beacon")])
  tab.click("Try canceling")
  expect summary(tab) == ["€1,250.50", "of €102,100.50 spent", "Nothing", "Nothing"]
}

test "a package can be repriced" {
  tab = open_tab("/packages")
  tab.click("Lantern Archive")
  tab.click("Edit details")
  save(tab, [])
  expect tab.is_visible("$9,400 a year for 3 journals")
  tab.click("Edit details")
  save(tab, [("Yearly price", "9900")])
  expect tab.is_visible("$9,900 a year for 3 journals")
}

test "deleting a ticked package leaves the owned years, and takes it out of the saving" {
  tab = open_tab("/cancel")
  tab.click("Meridian Science Complete")
  tab.visit("/packages")
  tab.click("Meridian Science Complete")
  tab.click("Edit details")
  tab.click("Delete package")
  tab.click("Cancellations")
  expect summary(tab) == ["$0", "of $52,350 spent", "Nothing", "Nothing"]
  open_journal(tab, "Materials Letters and Methods")
  expect coverage(tab) == ["2001–2016", "1986–2000, Jan 2017–Mar 2027", "2005–2014"]
}

test "a price that another tab has changed isn't overwritten" {
  (tab, other) = (open_tab("/packages/3"), open_tab("/packages/3"))
  for each in [tab, other] { each.click("Edit details") }
  save(other, [("Yearly price", "12000")])
  save(tab, [("Name", "Lamp Archive")])
  expect other.is_visible("$12,000 a year for 3 journals")
  expect problem(tab) == "That package has been changed or deleted in another tab."
}
