import test_tabs { BrowserTab, css, open_tab, wait }
import ../steps {
  accept, add_collection, choose_file, choose_lines, coverage, exposed, look_up, lost_today,
  open_journal, problem, save, summary, table_rows, unticked,
}

with test_tabs

const nothing_exposed = "Nothing would stop being safe from any cancellation."

fn choose_rows(tab: BrowserTab, rows: [Text]) {
  choose_file(tab, "\u{feff}{rows.join("\r\n")}\r\n".bytes)
}

// The journals that are known, added and dropped, and for owned years the lines that are cut.
fn counts(tab: BrowserTab) -> List<Text> { tab.texts(css(".changes b")) }

fn left_out(tab: BrowserTab) -> List<Text> {
  tab.click(css(".skipped summary"))
  tab.texts(css(".skipped li"))
}

fn routes(tab: BrowserTab, citation: Str) -> List<Text> {
  _ = look_up(tab, citation)
  tab.texts(css(".route strong"))
}

fn open_collection(tab: BrowserTab, name: Str) {
  tab.visit("/collections")
  tab.click(name)
}

fn import_perpetual(tab: BrowserTab) {
  add_collection(tab, "Meridian perpetual", :owned)
  choose_lines(tab, [
    "Coastal Systems|9900-1020|1998||",
    "Annals of Applied Acoustics|9900-2027|1995||",
    "Materials Letters and Methods|9900-6065|1986|2020|",
  ])
  tab.type("Paid through", "2026")
  expect counts(tab) == ["3", "0", "0", "2"] and exposed(tab) == [nothing_exposed]
  tab.click("Save")
}

fn import_annex(tab: BrowserTab) {
  add_collection(tab, "Annex", :print)
  choose_rows(tab, [
    "years,TITLE,Barcode,ISSN,Place",
    `"v.26(1989)-v.29(1992), v.31(1994)-v.32(1995)",Tropical Health,101,9900-4054,"Annex, row 4"`,
    "1985,Estuarine Research Quarterly,102,,",
    "v.1(1990)-,Alder Notes,103,8800-001X; 8800-0028,",
  ])
  expect counts(tab) == ["2", "1", "0"] and not tab.is_visible("Paid through")
  tab.click("Save")
}

test "a publisher's list of owned years shrinks a loss, and outlasts the package" {
  set_time_limit(120s)
  tab = open_tab("/cancel")
  tab.click("Meridian Science Complete")
  expect [summary(tab)[2], summary(tab)[4]] == ["62 years", "64 years"]

  import_perpetual(tab)
  tab.click("Cancellations")
  expect [summary(tab)[0], summary(tab)[2], summary(tab)[4]]
    == ["$48,500", "13 years 9 months", "16 years 9 months"]
  expect lost_today(tab, "Annals of Applied Acoustics") == "Jan–Mar 2027"
  expect not tab.has_text(css(".choices"), "Meridian perpetual")

  tab.visit("/packages/1")
  tab.click("Edit details")
  tab.click("Delete package")
  expect look_up(tab, "Annals of Applied Acoustics 2020") == "2020 can be read today"
  expect tab.texts(css(".route strong")) == ["Meridian perpetual"]
}

test "a catalog's print runs count under their place, or else the collection's present name" {
  set_time_limit(120s)
  tab = open_tab("/")
  import_annex(tab)
  expect table_rows(tab, 2) == [
    "Alder Notes|1990–present",
    "Coastal Systems Formerly Estuarine Research Quarterly|1985",
    "Global Health Practice Formerly Bulletin of Tropical Medicine, Tropical Health|1989–1992, 1994–1995 · Annex, row 4",
  ]
  tab.type("Search its titles", "tropical")
  wait(1s)
  expect tab.texts(css("tbody .journal-title")) == ["Global Health Practice"]

  open_journal(tab, "Alder Notes")
  expect tab.texts(css(".names small")) == ["At first · ISSN 8800-001X, 8800-0028"]
  open_journal(tab, "Coastal Systems")
  expect coverage(tab)[1] == "1986"
  expect routes(tab, "Tropical Health 1990").has("Annex, row 4")

  tab.click("Cancellations")
  tab.click("Meridian Science Complete")
  expect summary(tab)[2] == "56 years" and lost_today(tab, "Global Health Practice") == "1993"

  expect routes(tab, "Estuarine Research Quarterly 1985") == ["Annex"]
  open_collection(tab, "Annex")
  tab.click("Rename")
  save(tab, [("Name", "Depot")])
  expect routes(tab, "Estuarine Research Quarterly 1985") == ["Depot"]
}

test "years that would need a guess are left out, and a file with nothing usable is refused" {
  tab = open_tab("/")
  add_collection(tab, "Annex", :print)
  rows: List<Text> = [
    "Title,Years",
    "Alder Notes,v.1(1971)-v.14(1984) lacks v.5",
    "Alder Notes,v.1:no.3(1971)-v.4(1974)",
    "Alder Notes,v.1(1971/72)-v.4(1974/75)",
    `Alder Notes,"v.1(1971)-v.5(1973), v.7(1974)-v.9(1975)"`,
    `Alder Notes,"1971-1974, 19x5"`,
    "Birch Papers,v.3(1980)",
  ]
  choose_rows(tab, rows)
  expect left_out(tab).map(it => "{it.cut_text(". ").0}") == [
    "Line 2: “v.1(1971)-v.14(1984) lacks v.5” has a note, or isn't volumes with their years",
    "Line 3: “v.1:no.3(1971)-v.4(1974)” has issue numbers",
    "Line 4: “v.1(1971/72)-v.4(1974/75)” has a split year or volume",
    "Line 5: Two of its parts have no whole year between them, so the gap would vanish.",
    "Line 6: Couldn't read “19x5”",
  ]
  tab.click("Save")
  expect table_rows(tab, 2) == ["Birch Papers|1980"]

  choose_rows(tab, rows[..6])
  expect left_out(tab).size == 5 and exposed(tab) == []
  tab.click("Save")
  expect problem(tab) == "No line can be used, so the collection stays as it is."
  tab.click("Close")
  choose_rows(tab, ["Title,Holdings", "Alder Notes,1971"])
  expect tab.is_visible("That file has no column called Years.")
  expect table_rows(tab, 2) == ["Birch Papers|1980"]
  tab.visit("/journals")
  expect tab.is_visible("Birch Papers") and not tab.is_visible("Alder Notes")
}

test "every line that's left out is listed, however many there are" {
  tab = open_tab("/")
  add_collection(tab, "Annex", :print)
  choose_rows(tab, List.filled_by(81, at => if at == 0 { "Title,Years" } else { "Alder Notes," }))
  expect left_out(tab) == List.filled_by(80, at => "Line {at + 2}: It has no years.")
}

test "owned years need a paid-through date, no later than next year, and stop there" {
  tab = open_tab("/")
  add_collection(tab, "Perpetual", :owned)
  lines: List<Text> = [
    "Alder Notes||2010||P1Y",
    "Birch Papers||2021||",
    "Cedar Letters||2010|2024|",
  ]
  choose_lines(tab, lines)
  save(tab, [])
  expect problem(tab) == "Enter the year or the month that's been paid through."
  save(tab, [("Paid through", "2029")])
  expect problem(tab) == "The paid-through date can't be later than next year, 2028."

  tab.type("Paid through", "Jun 2020")
  expect counts(tab) == ["0", "1", "0", "1"] and problem(tab) == ""
  expect left_out(tab) == [
    "Line 2: It has an embargo or a rolling window, “P1Y”.",
    "Line 3: It begins after Jun 2020, the last month that's paid for.",
  ]
  tab.click("Save")
  expect table_rows(tab, 2) == ["Cedar Letters|Jan 2010–Jun 2020"]

  choose_lines(tab, lines)
  expect tab.value("Paid through") == ""
  tab.type("Paid through", "2028")
  expect counts(tab) == ["1", "1", "0", "1"] and exposed(tab) == [nothing_exposed]
  tab.click("Save")
  expect table_rows(tab, 2) == ["Birch Papers|2021–2028", "Cedar Letters|2010–2024"]
}

test "a shorter list is saved only once its losses are accepted, afresh if another tab changes them" {
  tab = open_tab("/")
  import_perpetual(tab)
  choose_lines(tab, ["Annals of Applied Acoustics|9900-2027|1995|2010|"])
  tab.type("Paid through", "2026")
  expect exposed(tab) == [
    "60 years from 3 journals would stop being safe from any cancellation.",
    "All of it could still be read today.",
    "Annals of Applied Acoustics|2011–2026|Nothing",
    "Coastal Systems|1998–2004, 2015–2026|Nothing",
    "Materials Letters and Methods|1986–2004, 2015–2020|Nothing",
  ]
  tab.click("Download as a spreadsheet")
  expect tab.downloads()[0].text().lines()[1..] == [
    "Annals of Applied Acoustics,9900-2027,Jan 2011,Dec 2026,192,,0,Meridian perpetual",
    "Coastal Systems,9900-1012 9900-1020,Jan 1998,Dec 2004,84,,0,Meridian perpetual",
    "Coastal Systems,9900-1012 9900-1020,Jan 2015,Dec 2026,144,,0,Meridian perpetual",
    "Materials Letters and Methods,9900-6065,Jan 1986,Dec 2004,228,,0,Meridian perpetual",
    "Materials Letters and Methods,9900-6065,Jan 2015,Dec 2020,72,,0,Meridian perpetual",
  ]
  tab.click("Save")
  expect problem(tab) == unticked
  tab.click(accept)

  other = open_tab("/")
  open_journal(other, "Coastal Systems")
  other.click("Edit Meridian backfile")
  other.click("Delete holding")
  tab.click("Save")
  expect not tab.is_checked(accept) and problem(tab) == unticked
  expect exposed(tab)[0] == "70 years from 3 journals would stop being safe from any cancellation."
  expect exposed(tab)[3] == "Coastal Systems|1998–2026|Nothing"
  tab.click(accept)
  tab.click("Save")
  expect table_rows(tab, 2) == ["Annals of Applied Acoustics|1995–2010"]
  expect routes(other, "Materials Letters and Methods 2010").has("Meridian backfile")

  tab.click("Undo")
  expect tab.texts(css("tbody td:nth-child(2)")) == ["1995–2026", "1998–2026", "1986–2020"]
}

test "a tick is cleared when the paid-through date changes the stretches" {
  tab = open_tab("/")
  import_perpetual(tab)
  choose_lines(tab, ["Annals of Applied Acoustics|9900-2027|1995||"])
  tab.type("Paid through", "2026")
  tab.click(accept)
  save(tab, [("Paid through", "2025")])
  expect problem(tab) == unticked and exposed(tab)[2] == "Annals of Applied Acoustics|2026|Nothing"
}

test "deleting a collection allows for another that stays, and keeps the journals" {
  tab = open_tab("/")
  import_annex(tab)
  add_collection(tab, "Store", :print)
  choose_lines(tab, ["Tropical Health|9900-4054|1989|1990|"])
  tab.click("Save")

  open_collection(tab, "Annex")
  tab.click("Delete collection")
  expect exposed(tab) == [
    "42 years 3 months from 3 journals would stop being safe from any cancellation.",
    "Of that, 38 years 3 months from 2 journals couldn't be read at all today.",
    "Alder Notes|Jan 1990–Mar 2027|Jan 1990–Mar 2027",
    "Coastal Systems|1985|1985",
    "Global Health Practice|1991–1992, 1994–1995|Nothing",
  ]
  tab.click(accept)
  tab.click("Delete")
  open_journal(tab, "Alder Notes")
  expect tab.has_text(css(".empty"), "Nothing is held yet.")
  expect routes(tab, "Tropical Health 1990") == ["Meridian Science Complete", "Store"]
}

test "a line with no last date is listed as for a package, though it's cut" {
  tab = open_tab("/")
  add_collection(tab, "Perpetual", :owned)
  choose_lines(tab, [
    "Estuarine Res. Q.|9900-1012|1972||",
    "Coastal Syst.|9900-1020|1998||",
    "Coastal Systems|9900-1012|1998||",
  ])
  tab.type("Paid through", "2026")
  expect tab.texts(css(".doubts li")) == [
    "Line 2, Estuarine Res. Q., has a former title's ISSN and no last date, and will count for Coastal Systems too.",
  ]
}

test "an owned line is said to count for a later title only if it's paid for that far" {
  tab = open_tab("/")
  add_collection(tab, "Perpetual", :owned)
  choose_lines(tab, ["Estuarine Research Quarterly|9900-1012|1972||"])
  tab.type("Paid through", "1990")
  expect counts(tab) == ["1", "0", "0", "1"] and tab.texts(css(".doubts li")) == []
  tab.type("Paid through", "2020")
  expect tab.texts(css(".doubts li")) == [
    "Line 2, Estuarine Research Quarterly, is a former title with no last date, and will count for Coastal Systems too.",
  ]
}

test "a holding keeps its collection through a join, a correction and a backup" {
  set_time_limit(120s)
  tab = open_tab("/")
  add_collection(tab, "Annex", :print)
  choose_lines(tab, ["Alder Notes||1990|1999|", "Birch Papers||2000|2005|"])
  tab.click("Save")
  tab.click("Alder Notes")
  tab.click("Record a name change")
  save(tab, [("New title", "Birch Papers"), ("First used in", "2000")])
  tab.click("Join them")

  tab.click(css(".lane:nth-child(4) .holding button"))
  expect tab.value("Years") == "1990–1999" and tab.count(css("dialog .segmented")) == 0
  save(tab, [("Years", "1992-1999"), ("Location", "Row 4")])

  tab.click("Backup")
  tab.click("Download a backup")
  tab.click("Start empty")
  tab.click("Replace")
  tab.click("Backup")
  choose_file(tab, tab.downloads()[0].body)
  expect tab.is_visible("Restore 9 journals, 5 packages and 1 collection?")
  tab.click("Replace")
  tab.click("Birch Papers")
  expect tab.texts(css(".holding strong")) == ["Row 4", "Annex"]
  expect tab.texts(css(".holding .collection")) == List.filled(2, "In the collection Annex")

  open_collection(tab, "Annex")
  tab.click("Delete collection")
  expect exposed(tab) == [
    "14 years from 1 journal would stop being safe from any cancellation.",
    "Of that, 14 years from 1 journal couldn't be read at all today.",
    "Birch Papers|1992–2005|1992–2005",
  ]
}

test "an owned collection's holding still needs an end, and can be removed" {
  tab = open_tab("/")
  import_perpetual(tab)
  tab.click("Annals of Applied Acoustics")
  tab.click("Edit Meridian perpetual")
  save(tab, [("Years", "1995-")])
  expect problem(tab) == "Owned years need an end. Give the last one that's been paid for."
  tab.click("Delete holding")
  expect coverage(tab)[2] == "Jan 1975–Jun 1983, Nov 1983–Dec 1998"
}
