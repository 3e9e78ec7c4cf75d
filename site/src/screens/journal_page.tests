import test_tabs { css, open_tab }
import ../steps { add_journal, coverage, has_bar, look_up, open_journal, problem, save }

with test_tabs

test "a journal's page gives its coverage, its gaps and its names" {
  tab = open_tab("/")
  open_journal(tab, "Coastal Systems")
  expect coverage(tab)
    == ["1972–1984, Jan 1987–Mar 2027", "1985–1986", "1972–1984, 1987–1995, 2005–2014"]
  expect tab.texts(css(".names small"))
    == ["At first · ISSN 9900-1012", "From 1998 · ISSN 9900-1020"]
}

test "a new journal that's renamed is found under both names, after a reload too" {
  tab = open_tab("/journals")
  add_journal(tab, "Peat Notes", [("Began", "1980")])
  expect coverage(tab) == ["None", "Jan 1980–Mar 2027", "None"]
  tab.click("Record a name change")
  save(tab, [("New title", "Wetland Science"), ("First used in", "Jul 2001")])
  expect tab.texts(css("h1")) == ["Wetland Science"]

  tab.reload()
  for citation in ["Peat Notes 1990", "Wetland Science 1990"] {
    expect look_up(tab, citation) == "1990 can't be read here today"
    expect tab.texts(css("article h2")) == ["Wetland Science"]
  }
}

test "ceasing a journal ends its coverage, and points out years that no longer fit" {
  tab = open_tab("/")
  open_journal(tab, "Coastal Systems")
  tab.click("Edit details")
  save(tab, [("Ceased", "2012")])
  expect coverage(tab)[0] == "1972–1984, 1987–2012"
  expect tab.is_visible(
    "2013–2014 is recorded but not counted, since the journal wasn't published then."
  )
}

test "deleting a journal can be undone and redone" {
  tab = open_tab("/")
  open_journal(tab, "Coastal Systems")
  tab.click("Edit details")
  tab.click("Delete journal")
  expect tab.count(css("tbody .journal-title")) == 7
  tab.click("Undo")
  expect tab.is_visible("Coastal Systems") and tab.is_disabled("Undo")
  tab.click("Redo")
  expect tab.count(css("tbody .journal-title")) == 7
}

test "two tabs keep each other's changes, and Undo can't erase them" {
  (tab, other) = (open_tab("/journals"), open_tab("/journals"))
  for each in [tab, other] { each.click("Add journal") }
  save(tab, [("Title", "Peat Notes")])
  save(other, [("Title", "Peat Notes")])
  expect problem(other).starts_with("That title or ISSN is already")
  save(other, [("Title", "Reed Notes")])

  expect tab.is_disabled("Undo")
  tab.visit("/journals")
  expect tab.count(css("tbody .journal-title")) == 10
}

test "with no Began date, every screen counts gaps from the first name change" {
  tab = open_tab("/journals")
  add_journal(tab, "Alder Notes")
  tab.click("Record a name change")
  save(tab, [("New title", "Birch Papers"), ("First used in", "2000")])
  tab.click("Add holding")
  save(tab, [("Package", "Lantern Archive"), ("Years", "2010-present")])
  expect coverage(tab)[1] == "2000–2009"
  for address in [tab.address(), "/", "/journals", "/?citation=Alder+Notes"] {
    tab.visit(address)
    expect has_bar(tab, "Gap: 2000–2009")
  }

  tab.click("Cancellations")
  tab.click("Lantern Archive")
  expect tab.count(css(".loss .bar[aria-label=\"Gap: 2000–2009\"]")) == 2

  open_journal(tab, "Birch Papers")
  tab.click("Add holding")
  tab.click("On the shelf")
  save(tab, [("Years", "1995-1996")])
  expect coverage(tab)[1] == "1997–2009"
  tab.click("Edit details")
  save(tab, [("Began", "1990")])
  expect coverage(tab)[1] == "1990–1994, 1997–2009"
}
