import test_tabs { BrowserTab, css, open_tab, wait }
import ../parts/list_changes { most_reasons }
import ../rules/words
import ../steps {
  add_collection, add_journal, add_package, choose_file, choose_lines, harbor, import_lines,
  lantern, look_up, open_journal, problem, save,
}

with test_tabs

const with_both_issns = "Urban Transport Studies|9900-707X|9900-7088|1991|1995|"
const with_online_issn = "Urban Transport Studies||9900-7088|1991||"

fn journal_count(tab: BrowserTab) -> Int {
  tab.visit("/journals")
  tab.count(css("tbody .journal-title"))
}

fn warnings(tab: BrowserTab) -> List<Text> { tab.texts(css(".namesakes li")) }

test "a title list is previewed, changes nothing until it's saved, and can be undone" {
  tab = open_tab(lantern)
  lines: List<Text> = [
    "Estuarine Research Quarterly||1985|1990|",
    "Peat Notes||1990||P2Y",
    "Moss||2000||",
    "Reed||||",
  ]
  choose_lines(tab, lines)
  expect tab.texts(css(".changes b")) == ["1", "2", "3"]
  tab.click("1 line will be left out")
  expect tab.is_visible("Line 5: It has no first date.")
  tab.click("Close")
  expect tab.is_visible("Annals of Applied Acoustics") and tab.is_disabled("Undo")

  choose_lines(tab, lines)
  tab.click("Save")
  expect tab.texts(css("tbody .journal-title")) == ["Coastal Systems", "Moss", "Peat Notes"]
  expect tab.texts(css("tbody td:nth-child(3)")) == ["1985–1986", "Jan 2000–Mar 2027", "1990–2025"]
  tab.click("Undo")
  expect tab.is_visible("Annals of Applied Acoustics")
}

test "the wrong file, or a list with nothing usable, leaves the package alone" {
  tab = open_tab(lantern)
  choose_file(tab, [0xff, 0xfe, 0x00])
  expect tab.is_visible("That file isn't UTF-8 text.")
  choose_file(tab, "title,from".bytes)
  expect tab.is_visible("That isn't a KBART title list. It has no column called publication_title.")
  choose_lines(tab, ["Reed||||"])
  tab.click("Save")
  expect problem(tab) == "No line can be used, so the package was left as it is."
  expect tab.count(css("tbody .journal-title")) == 3
}

test "a package's preview counts every line that's left out, but names only the first fifty" {
  tab = open_tab(lantern)
  choose_lines(tab, ["Alder Notes||1990||"] + List.filled_by(52, at => "Reed {at}||||"))
  tab.click("52 lines will be left out")
  expect tab.texts(css(".skipped li"))[49..] == ["Line 52: It has no first date.", "And 2 more."]
}

test "a list with no usable line is refused at Save for a package, and at once for a collection" {
  tab = open_tab(lantern)
  choose_lines(tab, ["Reed||||"])
  expect problem(tab) == ""
  tab.click("Save")
  expect problem(tab) == "No line can be used, so the package was left as it is."
  tab.click("Close")

  add_collection(tab, "Annex", :print)
  choose_lines(tab, ["Reed||||"])
  expect problem(tab) == "No line can be used, so the collection stays as it is."
}

test "a list that's cut short is refused, so it can't make a package look spare" {
  cut_short = """
    publication_title\tdate_first_issue_online\tdate_last_issue_online\tembargo_info
    Coastal Systems\t1996\t1996\t
    Revue d’économie rurale\t1968
    """
  refusal = "That list seems to be cut short at line 3. Download it again."
  tab = open_tab("/")
  add_package(tab, "Reseller", "500")
  saved = tab.stored(:local, "register")
  choose_file(tab, cut_short.bytes)
  expect tab.is_visible(refusal) and tab.count(css("dialog")) == 0
  expect tab.stored(:local, "register") == saved

  choose_file(tab, "{cut_short}\t1981\t".bytes)
  tab.click("Save")
  tab.click("Cancellations")
  tab.click("Tick what we can spare")
  expect tab.texts(css("#spared p")) == [
    "Ticked Current Issues Online. That saves $6,800 a year, and loses nothing more, today or next year.",
  ]

  tab.reload()
  add_collection(tab, "Annex", :print)
  choose_file(tab, cut_short.bytes)
  expect tab.is_visible(refusal) and tab.count(css("dialog")) == 0
}

test "a list whose every line matches two journals leaves the package alone" {
  tab = open_tab("/")
  import_lines(tab, lantern, ["X|9900-1020|9900-2027|1990||"], with_online: true)
  expect problem(tab) == "No line can be used, so the package was left as it is."
  expect tab.count(css("tbody .journal-title")) == 3 and tab.is_disabled("Undo")
}

test "a line whose depth is Full Text is used, and one with only abstracts isn't" {
  tab = open_tab(lantern)
  choose_lines(tab, ["Alder Notes||1990|||Full Text", "Birch Papers||1990|||abstracts"])
  tab.click("1 line will be left out")
  expect tab.is_visible("Line 3: It doesn't have the full text.")
  tab.click("Save")
  expect tab.texts(css("tbody .journal-title")) == ["Alder Notes"]
}

test "a journal that two lists give different ISSNs for stays one, and loses nothing" {
  tab = open_tab("/")
  import_lines(tab, lantern, [with_both_issns], with_online: true)
  tab.visit(harbor)
  choose_lines(tab, [with_online_issn], with_online: true)
  expect tab.texts(css(".changes b"))[..2] == ["1", "0"] and warnings(tab) == []
  tab.click("Save")
  expect journal_count(tab) == 8

  tab.click("Cancellations")
  tab.click("Meridian Science Complete")
  tab.click("Omnia Academic Search")
  losers = tab.texts(css(".loss h2"))
  expect losers.has("Coastal Systems") and not losers.has("Urban Transport Studies")
}

test "an ISSN that a list brought finds its journal, until the import is undone" {
  tab = open_tab("/")
  import_lines(tab, lantern, [with_both_issns], with_online: true)
  tab.click("Find")
  tab.type("Where can I read it?", "9900-7088 1993")
  expect tab.texts(css("article h2")) == ["Urban Transport Studies"]
  expect tab.is_visible("1993 can be read today")
  tab.click("Undo")
  expect tab.is_visible("No journal in the register has that title.")
}

test "the preview says which line will be a second journal with its title" {
  tab = open_tab(harbor)
  choose_lines(tab, [with_online_issn], with_online: true)
  expect tab.texts(css(".changes b"))[..2] == ["0", "1"]
  expect warnings(tab)
    == ["Line 2, Urban Transport Studies, will be a second journal with that title."]
  tab.click("Save")
  expect journal_count(tab) == 9
}

test "every such line is listed, however many there are, and under a former title too" {
  tab = open_tab("/")
  issns = List.filled_by(999, number => "9911{number.zero_pad(4)}").filter_map(words.read_issn)
  tab.visit(harbor)
  choose_lines(tab, issns.map(issn => "tropical health||{issn}|1991||"), with_online: true)
  expect issns.size > most_reasons
  expect warnings(tab) == List.filled_by(
    issns.size,
    at => "Line {at + 2}, tropical health, will be a second journal with that title.",
  )
}

test "the preview warns of a journal that another tab adds while it's open" {
  (tab, other) = (open_tab(harbor), open_tab("/"))
  choose_lines(tab, ["Peat Notes||9900-7088|1991||"], with_online: true)
  expect warnings(tab) == []
  import_lines(other, lantern, ["Peat Notes|0028-0836|1991||"])
  wait(1s)
  expect warnings(tab) == ["Line 2, Peat Notes, will be a second journal with that title."]
}

const under_one_issn: List<Text> = [
  "Alder Notes|8800-001X|1990|1999|",
  "Birch Papers|8800-001X|2000||",
]

const not_found = "No journal in the register has that title."

fn also_listed(tab: BrowserTab) -> List<Text> {
  open_journal(tab, "Alder Notes")
  tab.texts(css(".other-titles li"))
}

test "a new title that kept the old ISSN finds its journal, until it's removed" {
  tab = open_tab("/")
  for _ in 0..2 {
    import_lines(tab, lantern, under_one_issn)
    expect journal_count(tab) == 9
    for citation in ["Birch Papers 2005", "Lee K. Bark in winter. Birch Papers. 2005;6:1-9."] {
      expect look_up(tab, citation) == "2005 can be read today"
      expect tab.texts(css("article h2")) == ["Alder Notes"]
      expect tab.is_visible("Found under its other title, Birch Papers")
    }

    expect also_listed(tab) == ["Birch Papers"]
    expect tab.is_visible("Also listed as") and tab.count(css(".names li")) == 1
  }

  tab.click("Remove the title Birch Papers")
  expect not tab.is_visible("Also listed as")
  expect look_up(tab, "Birch Papers 2005") == not_found
}

test "Undo takes back an other title, and brings back one that was removed" {
  tab = open_tab("/")
  import_lines(tab, lantern, ["Estuary Letters|9900-1012|1972|1997|"])
  tab.click("Coastal Systems")
  tab.click("Remove the title Estuary Letters")
  tab.click("Undo")
  expect tab.texts(css(".other-titles li")) == ["Estuary Letters"]
  tab.click("Undo")
  expect look_up(tab, "Estuary Letters 1980") == not_found
}

test "an other title matches no line, and the preview warns of a second journal with it" {
  tab = open_tab("/")
  import_lines(tab, lantern, under_one_issn)
  tab.visit(harbor)
  choose_lines(tab, ["Birch Papers||1960|1970|"])
  expect warnings(tab) == ["Line 2, Birch Papers, will be a second journal with that title."]
  tab.click("Save")
  expect journal_count(tab) == 10
  expect look_up(tab, "Alder Notes 1965") == "1965 can't be read here today"

  expect look_up(tab, "Birch Papers 1965") == "Not sure which journal this is."
  expect tab.texts(css(".suggestions button")) == ["Birch Papers (Alder Notes)", "Birch Papers"]
  tab.click("Birch Papers")
  expect tab.is_visible("1965 can be read today")
}

test "an other title blocks no name in a form, and goes if it becomes the journal's own" {
  tab = open_tab("/")
  import_lines(tab, lantern, under_one_issn)
  add_journal(tab, "Birch Papers")
  expect journal_count(tab) == 10 and also_listed(tab) == ["Birch Papers"]

  tab.click("Record a name change")
  save(tab, [("New title", "Birch Papers"), ("First used in", "2000")])
  tab.click("Join them")
  expect tab.count(css(".names li")) == 2 and not tab.is_visible("Also listed as")
}

test "the tables' searches find a journal under an other title" {
  tab = open_tab("/")
  import_lines(tab, lantern, under_one_issn + ["Peat Notes||1990||"])
  for (address, search) in [
    (lantern, "Search its titles"),
    ("/journals", "Search titles and ISSNs"),
  ] {
    tab.visit(address)
    tab.type(search, "birch")
    wait(1s)
    expect tab.texts(css("tbody .journal-title")) == ["Alder Notes"]
  }
}

test "two lines that share only the placeholder 0000-0000 are two journals" {
  tab = open_tab("/")
  import_lines(
    tab,
    lantern,
    ["Alder Notes|8800-001X|0000-0000|1990|1995|", "Birch Papers|8800-0028|0000-0000|2000|2005|"],
    with_online: true,
  )
  expect journal_count(tab) == 10
  for (title, issn) in [("Alder Notes", "8800-001X"), ("Birch Papers", "8800-0028")] {
    open_journal(tab, title)
    expect tab.texts(css(".names small")) == ["At first · ISSN {issn}"]
  }

  expect look_up(tab, "Alder Notes 2002") == "2002 can't be read here today"
  expect look_up(tab, "Birch Papers 2002") == "2002 can be read today"

  add_journal(tab, "Peat Notes", [("ISSNs", "0000-0000")])
  expect problem(tab) == "“0000-0000” isn't an ISSN. It's a placeholder, so leave it out."
}

test "the preview lists each line that may hide a loss, and counts it all the same" {
  tab = open_tab("/")
  for (title, issn) in [("Nature", "8800-0036"), ("The Lancet", "")] {
    add_journal(tab, title, [("ISSNs", issn)])
  }

  tab.visit(lantern)
  choose_lines(tab, [
    "Estuarine Research Quarterly|9900-1012|1972||",
    "Bulletin of Tropical Medicine|9900-4046|1964|1988|",
    "La Nature||1900|1950|",
    "Lancet||1950||",
  ])
  expect tab.texts(css(".doubts li")) == [
    "Line 2, Estuarine Research Quarterly, is a former title with no last date, and will count for Coastal Systems too.",
    "Line 4, La Nature, differs in minor words, and will go to Nature.",
  ]

  tab.click("Save")
  for citation in ["Coastal Systems 2020", "Nature 1920"] {
    _ = look_up(tab, citation)
    expect tab.texts(css(".route strong")).has("Lantern Archive")
  }
}

test "the preview lists an open line with a former name's ISSN and another title" {
  tab = open_tab(lantern)
  choose_lines(
    tab,
    [
      "Estuarine Res. Q.|9900-1012||1972||",
      "Coastal Syst.|9900-1020||1998||",
      "Coastal Systems|9900-1012||1998||",
      "Estuarine and Coastal|9900-1012|9900-1020|1972||",
    ],
    with_online: true,
  )
  expect tab.texts(css(".doubts li")) == [
    "Line 2, Estuarine Res. Q., has a former title's ISSN and no last date, and will count for Coastal Systems too.",
  ]
}
