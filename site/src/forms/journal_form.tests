import test_tabs { BrowserTab, css, open_tab }
import ../steps {
  add_journal, add_package, coverage, has_bar, look_up, open_journal, problem, save,
}

with test_tabs

test "a form that's refused says why and keeps its entries, and one that's closed forgets them" {
  tab = open_tab("/journals")
  tab.click("Add journal")
  save(tab, [])
  expect problem(tab) == "Enter the journal's title."
  save(tab, [("Title", "tropical health")])
  expect problem(tab)
    == "That title or ISSN is already in the register, under Global Health Practice."
  save(tab, [("Title", "Peat Notes"), ("Began", "1990"), ("Ceased", "1980")])
  expect problem(tab) == "A journal can't cease before it begins."
    and tab.value("Title") == "Peat Notes"

  tab.press("escape")
  expect tab.count(css("tbody .journal-title")) == 8 and tab.is_disabled("Undo")
  tab.click("Add journal")
  expect tab.value("Title") == "" and problem(tab) == ""
}

test "a name change can be corrected or deleted" {
  tab = open_tab("/")
  open_journal(tab, "Coastal Systems")
  tab.click("Edit the name Coastal Systems")
  save(tab, [("First used in", "Mar 1999")])
  expect tab.texts(css(".names small"))[1] == "From Mar 1999 · ISSN 9900-1020"
  tab.click("Edit the name Coastal Systems")
  tab.click("Delete name change")
  expect tab.texts(css("h1")) == ["Estuarine Research Quarterly"]
}

test "a journal's details that another tab has changed aren't overwritten" {
  (tab, other) = (open_tab("/"), open_tab("/"))
  for each in [tab, other] {
    open_journal(each, "Urban Transport Studies")
    each.click("Edit details")
  }

  save(other, [("ISSNs", "9900-707X, 9900-7088")])
  save(tab, [("Began", "1990")])
  expect tab.texts(css(".names small")) == ["At first · ISSN 9900-707X, 9900-7088"]
  expect problem(tab) == "That journal has been changed or deleted in another tab."

  tab.click("Close")
  tab.click("Edit details")
  save(tab, [("Began", "1990")])
  expect other.is_visible("Published since 1990")
}

test "a change to a title that has its own record joins the two, without inventing years" {
  tab = open_tab("/")
  open_journal(tab, "Annals of Applied Acoustics")
  tab.click("Edit details")
  save(tab, [("Ceased", "1999")])
  tab.click("Record a name change")
  save(tab, [("New title", "revue d'economie rurale"), ("First used in", "2000")])
  tab.click("Cancel")
  expect tab.texts(css("h1")) == ["Annals of Applied Acoustics"]

  tab.click("Save")
  tab.click("Join them")
  expect tab.texts(css("h1")) == ["Revue d’économie rurale"] and tab.count(css("dialog")) == 0
  expect coverage(tab)[..2] == ["Jan 1959–Mar 2027", "None"]

  // Meridian had the Annals from 1995 "to the present", which ended when they ceased.
  expect tab.is_visible("1995–1999")
  tab.visit("/journals")
  expect tab.count(css("tbody .journal-title")) == 7
}

test "a join that would erase owned years is refused, and goes through once the date is mended" {
  tab = open_tab("/")
  open_journal(tab, "Materials Letters and Methods")
  tab.click("Edit details")
  save(tab, [("Ceased", "2009")])
  tab.click("Record a name change")
  save(tab, [("New title", "Urban Transport Studies"), ("First used in", "2010")])
  tab.click("Join them")
  expect problem(tab)
    .starts_with("Joining would lose 2010–2014, which Materials Letters and Methods has owned")

  tab.press("escape")
  tab.click("Edit details")
  save(tab, [("Ceased", "")])
  tab.click("Record a name change")
  save(tab, [("New title", "Urban Transport Studies"), ("First used in", "2010")])
  tab.click("Join them")
  expect tab.texts(css("h1")) == ["Urban Transport Studies"] and coverage(tab)[2] == "2005–2014"
}

test "a join is refused if the title isn't the other record's first, or comes after its next" {
  tab = open_tab("/")
  open_journal(tab, "Annals of Applied Acoustics")
  tab.click("Record a name change")
  for (title, since) in [
    ("Coastal Systems", "2005"),
    ("Coastal Systems", "1990"),
    ("Estuarine Research Quarterly", "2005"),
  ] {
    save(tab, [("New title", title), ("First used in", since)])
    tab.click("Join them")
    expect tab.texts(css("h1")) == ["Annals of Applied Acoustics"]
    expect problem(tab)
      == "That record was called Estuarine Research Quarterly until 1998. To join the two, enter that title and an earlier date."
  }

  save(tab, [("First used in", "1990")])
  tab.click("Join them")
  expect tab.texts(css("h1")) == ["Coastal Systems"]
}

test "a join keeps an ISSN that's entered with the new title" {
  tab = open_tab("/")
  open_journal(tab, "Annals of Applied Acoustics")
  tab.click("Record a name change")
  tab.type("ISSNs", "9900-707X, 9900-7088")
  save(tab, [("New title", "Urban Transport Studies"), ("First used in", "1991")])
  tab.click("Join them")
  expect tab.texts(css(".names small"))[1] == "From 1991 · ISSN 9900-707X, 9900-7088"
}

test "a join by ISSN takes the title that was entered, and keeps the record's own" {
  tab = open_tab("/")
  add_package(tab, "Reseller", "500", ["JTS Online|9900-9099|1998||"])
  add_journal(tab, "Old Tides")
  tab.click("Record a name change")
  tab.type("ISSNs", "9900-9099")
  save(tab, [("New title", "Journal of Tidal Science"), ("First used in", "1998")])
  tab.click("Join them")
  expect tab.texts(css("h1")) == ["Journal of Tidal Science"]
  expect tab.texts(css(".other-titles li")) == ["JTS Online"]
  for title in ["Journal of Tidal Science", "JTS Online", "Old Tides"] {
    expect look_up(tab, "{title} 2000") == "2000 can be read today"
  }
}

test "a join is refused if the new name fits two records" {
  tab = open_tab("/")
  open_journal(tab, "Annals of Applied Acoustics")
  tab.click("Record a name change")
  tab.type("ISSNs", "9900-707X, 9900-8084")
  save(tab, [("New title", "Urban Transport Studies"), ("First used in", "1991")])
  tab.click("Join them")
  expect problem(tab)
    == "That title or ISSN also fits Revue d’économie rurale. Enter just the ISSNs of the record to join."
}

fn join_question(tab: BrowserTab, title: Str, since: Str) -> Text {
  tab.click("Record a name change")
  save(tab, [("New title", title), ("First used in", since)])
  tab.texts(css("dialog")).last() else ""
}

test "a join says first that the old title's run to the present will count for the new one" {
  tab = open_tab("/")
  open_journal(tab, "Annals of Applied Acoustics")
  expect join_question(tab, "Revue d’économie rurale", "2000").contains(
    "Annals of Applied Acoustics runs “to the present” in Meridian Science Complete, and that will count for the new title too. If it shouldn't, cancel and enter when the old title ceased."
  )
}

test "a join names a run of the first title that will count for the middle one" {
  tab = open_tab("/")
  open_journal(tab, "Coastal Systems")
  expect join_question(tab, "Revue d’économie rurale", "1996").contains(
    "Coastal Systems runs “to the present” in Meridian Science Complete and Omnia Academic Search, and that will count for the new title too. If it shouldn't, cancel and correct those years. Revue d’économie rurale runs “to the present” in Harbor Humanities, and that will count for Coastal Systems too."
  )
}

test "a join is refused if another tab has added an open run since the question was asked" {
  (tab, other) = (open_tab("/"), open_tab("/"))
  for each in [tab, other] { open_journal(each, "Annals of Applied Acoustics") }
  expect not join_question(tab, "Revue d’économie rurale", "2000").contains("Harbor")
  other.click("Add holding")
  save(other, [("Package", "Harbor Humanities"), ("Years", "1980-present")])
  tab.click("Join them")
  expect tab.texts(css("h1")) == ["Annals of Applied Acoustics"]
  expect problem(tab) == "That journal has been changed or deleted in another tab."

  tab.click("Save")
  expect tab.has_text(css("body"), "in Meridian Science Complete and Harbor Humanities")
  tab.click("Join them")
  expect tab.texts(css("h1")) == ["Revue d’économie rurale"]
}

test "a join says first which of a package's years it will drop" {
  tab = open_tab("/")
  open_journal(tab, "Revue d’économie rurale")
  tab.click("Edit details")
  save(tab, [("Ceased", "2005")])
  question = join_question(tab, "Urban Transport Studies", "2006")
  expect question.contains(
    "It will drop 2006–2008, which a package has of Revue d’économie rurale outside that record's dates."
  )
  expect not question.contains("to the present")
}

test "a join names the years that it drops of each record, and then the open runs" {
  tab = open_tab("/")
  add_journal(tab, "Old Tides", [("Began", "1972")])
  add_journal(tab, "New Tides", [("Began", "1998")])
  add_package(tab, "Early", "500", ["Old Tides||1960||", "New Tides||1990|2005|"])
  package_page = tab.address()
  open_journal(tab, "Old Tides")
  expect join_question(tab, "New Tides", "1998").contains(
    [
      "It will drop 1960–1971, which a package has of Old Tides outside that record's dates.",
      "It will drop 1990–1997, which a package has of New Tides outside that record's dates.",
      "Old Tides runs “to the present” in Early,",
    ].join(" ")
  )

  tab.click("Join them")
  tab.visit(package_page)
  expect tab.texts(css("tbody td:nth-child(2)")) == ["1972–present; 1998–2005"]
}

// Old Tides became New Tides in 2005, and Middle Tides has a record of its own.
fn open_with_middle_title(ceased: Str, backfile_ends: Str) -> BrowserTab {
  tab = open_tab("/journals")
  add_journal(tab, "Old Tides", [("Ceased", ceased)])
  tab.click("Record a name change")
  save(tab, [("New title", "New Tides"), ("First used in", "2005")])
  add_package(tab, "Current", "3000", ["New Tides||2005||"])
  add_package(tab, "Backfile", "500", ["Middle Tides||1990|{backfile_ends}|"])
  open_journal(tab, "New Tides")
  tab
}

test "joining a middle title names just its open run, which ends if the title has ceased" {
  set_time_limit(120s)
  tab = open_with_middle_title("", "")
  question = join_question(tab, "Middle Tides", "1990")
  expect question.contains(
    "Middle Tides runs “to the present” in Backfile, and that will count for New Tides too. If it shouldn't, cancel and enter when Middle Tides ceased."
  )
  expect not question.contains("Current")

  tab.click("Cancel")
  open_journal(tab, "Middle Tides")
  tab.click("Edit details")
  save(tab, [("Ceased", "2004")])
  open_journal(tab, "New Tides")
  again = join_question(tab, "Middle Tides", "1990")
  expect not again.contains("Backfile") and not again.contains("Current")
  tab.click("Join them")
  expect tab.is_visible("Still published") and has_bar(tab, "In a package: 1990–2004")

  tab.click("Cancellations")
  expect tab.texts(css(".stake")).has("Would lose 22 years 3 months")
  tab.click("Tick what we can spare")
  expect tab.texts(css(".is-ticked strong")) == ["Current Issues Online"]
}

test "joining a middle title leaves the journal's Ceased date" {
  set_time_limit(120s)
  tab = open_with_middle_title("2015", "2004")
  _ = join_question(tab, "Middle Tides", "1990")
  tab.click("Join them")
  expect tab.is_visible("Ceased in 2015") and coverage(tab)[..2] == ["1990–2015", "None"]
  expect tab.count(css(".names li")) == 3
}
