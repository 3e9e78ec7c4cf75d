import test_tabs { BrowserTab, css, open_tab, wait }
import ../rules/helpers { title_list, title_list_with_online }
import ../rules/words
import ../steps { choose_file, problem }

with test_tabs

const lantern = "/packages/3"
const harbor = "/packages/4"
const with_both_issns = "Urban Transport Studies|9900-707X|9900-7088|1991|1995|"
const with_online_issn = "Urban Transport Studies||9900-7088|1991||"

fn choose_lines(tab: BrowserTab, package: Str, lines: [Text]) {
  tab.visit(package)
  choose_file(tab, title_list_with_online(lines).bytes)
}

fn journal_count(tab: BrowserTab) -> Int {
  tab.visit("/journals")
  tab.count(css("tbody .journal-title"))
}

fn warnings(tab: BrowserTab) -> List<Text> { tab.texts(css(".namesakes li")) }

test "a title list is previewed, changes nothing until it's saved, and can be undone" {
  tab = open_tab(lantern)
  list = title_list([
    "Estuarine Research Quarterly||1985|1990|",
    "Peat Notes||1990||P2Y",
    "Moss||2000||",
    "Reed||||",
  ])
  choose_file(tab, list.bytes)
  expect tab.texts(css(".changes b")) == ["1", "2", "3"]
  tab.click("1 line will be left out")
  expect tab.is_visible("Line 5: It has no first date.")
  tab.click("Close")
  expect tab.is_visible("Annals of Applied Acoustics") and tab.is_disabled("Undo")

  choose_file(tab, list.bytes)
  tab.click("Save")
  expect tab.texts(css("tbody .journal-title")) == ["Coastal Systems", "Moss", "Peat Notes"]
  expect tab.texts(css("tbody td:nth-child(3)")) == ["1985–1986", "Jan 2000–Mar 2027", "1990–2025"]
  tab.click("Undo")
  expect tab.is_visible("Annals of Applied Acoustics")
}

test "the wrong file, or a list with nothing usable, leaves the package alone" {
  tab = open_tab(lantern)
  choose_file(tab, [0xff, 0xfe, 0x00])
  expect tab.is_visible("That file isn't UTF-8 text.")
  choose_file(tab, "title,from".bytes)
  expect tab.is_visible("That isn't a KBART title list. It has no column called publication_title.")
  choose_file(tab, title_list(["Reed||||"]).bytes)
  tab.click("Save")
  expect problem(tab) == "No line can be used, so the package was left as it is."
  expect tab.count(css("tbody .journal-title")) == 3
}

test "a journal that two lists give different ISSNs for stays one, and loses nothing" {
  tab = open_tab("/")
  choose_lines(tab, lantern, [with_both_issns])
  tab.click("Save")
  choose_lines(tab, harbor, [with_online_issn])
  expect tab.texts(css(".changes b"))[..2] == ["1", "0"] and warnings(tab) == []
  tab.click("Save")
  expect journal_count(tab) == 8

  tab.click("Cancellations")
  tab.click("Meridian Science Complete")
  tab.click("Omnia Academic Search")
  losers = tab.texts(css(".loss h2"))
  expect losers.has("Coastal Systems") and not losers.has("Urban Transport Studies")
}

test "an ISSN that a list brought finds its journal, until the import is undone" {
  tab = open_tab("/")
  choose_lines(tab, lantern, [with_both_issns])
  tab.click("Save")
  tab.click("Find")
  tab.type("Where can I read it?", "9900-7088 1993")
  expect tab.texts(css("article h2")) == ["Urban Transport Studies"]
  expect tab.is_visible("1993 can be read today")
  tab.click("Undo")
  expect tab.is_visible("No journal in the register has that title.")
}

test "the preview says which line will be a second journal with its title" {
  tab = open_tab("/")
  choose_lines(tab, harbor, [with_online_issn])
  expect tab.texts(css(".changes b"))[..2] == ["0", "1"]
  expect warnings(tab)
    == ["Line 2, Urban Transport Studies, will be a second journal with that title."]
  tab.click("Save")
  expect journal_count(tab) == 9
}

test "every such line is listed, however many there are, and under a former title too" {
  tab = open_tab("/")
  issns = List.filled_by(999, number => "9911{number.zero_pad(4)}").filter_map(words.read_issn)
  choose_lines(tab, harbor, issns.map(issn => "tropical health||{issn}|1991||"))
  expect issns.size > most_reasons
  expect warnings(tab) == List.filled_by(
    issns.size,
    at => "Line {at + 2}, tropical health, will be a second journal with that title.",
  )
}

test "the preview warns of a journal that another tab adds while it's open" {
  (tab, other) = (open_tab("/"), open_tab("/"))
  choose_lines(tab, harbor, ["Peat Notes||9900-7088|1991||"])
  expect warnings(tab) == []
  choose_lines(other, lantern, ["Peat Notes|0028-0836||1991||"])
  other.click("Save")
  wait(1s)
  expect warnings(tab) == ["Line 2, Peat Notes, will be a second journal with that title."]
}
