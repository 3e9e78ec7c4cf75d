import test_tabs { css, open_tab }
import ../steps { coverage, open_journal, problem, save, summary }

with test_tabs

test "a print run fills just the part of a gap that it has" {
  tab = open_tab("/")
  open_journal(tab, "Coastal Systems")
  tab.click("Add holding")
  tab.click("On the shelf")
  save(tab, [("Location", "Annex"), ("Years", "1985-Nov 1986")])
  expect coverage(tab)[1] == "Dec 1986"
  tab.click("Edit Annex")
  tab.click("Delete holding")
  expect coverage(tab)[1] == "1985–1986"
}

test "a package's walls are previewed, saved and shown again" {
  tab = open_tab("/")
  open_journal(tab, "Coastal Systems")
  tab.click("Add holding")
  tab.type("Package", "Lantern Archive")
  tab.type("Years", "1980-")
  tab.type("Withholds the latest", "3")
  tab.type("Offers only the latest", "42")
  expect tab.texts(css("output")) == ["Today this supplies 1986–2026."]
  save(tab, [("Withholds the latest, in", "calendar years")])
  expect coverage(tab)[1] == "1985"
  expect tab.is_visible(
    "1980–present · only the latest 42 calendar years · latest 3 calendar years withheld"
  )

  tab.click("Edit Lantern Archive")
  expect tab.texts(css("output")) == ["Today this supplies 1986–2024."]
}

test "years that are bought outright stop being a loss" {
  tab = open_tab("/")
  open_journal(tab, "Coastal Systems")
  tab.click("Add holding")
  tab.type("Withholds the latest", "nonsense")
  tab.click("Owned permanently")
  save(tab, [("Years", "1996-")])
  expect problem(tab) == "Owned years need an end. Give the last one that's been paid for."
  save(tab, [("Years", "1996")])

  tab.click("Cancellations")
  tab.click("Omnia Academic Search")
  expect summary(tab)[2..4] == ["5 years", "from 1 journal"]
}

test "a holding needs a package and years that can be read" {
  tab = open_tab("/")
  open_journal(tab, "Coastal Systems")
  tab.click("Add holding")
  save(tab, [("Years", "1971-84")])
  expect problem(tab) == "Choose a package."
  save(tab, [("Package", "Lantern Archive")])
  expect problem(tab).starts_with("Couldn't read “1971-84”.")
}

test "a holding that another tab has changed isn't overwritten" {
  (tab, other) = (open_tab("/"), open_tab("/"))
  for each in [tab, other] {
    open_journal(each, "Coastal Systems")
    each.click("Edit Meridian backfile")
  }

  save(other, [("Years", "2005-2016")])
  save(tab, [("Years", "2000")])
  expect problem(tab) == "That holding has been changed or deleted in another tab."
  expect coverage(tab)[2] == "1972–1984, 1987–1995, 2005–2016"
}
