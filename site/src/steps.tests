// Steps and questions that the page tests share. Their clock starts on March 1, 2027, and a first
// visit shows the example library.
import test_tabs { BrowserTab, css }
import ./rules/helpers { title_list }
import ./rules/holdings { CollectionKind }

// The pages of three of the example's packages.
pub const meridian = "/packages/1"
pub const lantern = "/packages/3"
pub const harbor = "/packages/4"

pub fn look_up(tab: BrowserTab, citation: Str) -> Text {
  tab.visit("/")
  tab.type("Where can I read it?", citation)
  tab.texts(css(".verdict h3, .empty strong")).join("")
}

// Whether exactly one bar inside `within` is described by these words.
pub fn has_bar(tab: BrowserTab, words: Str, within: Str = "") -> Bool {
  tab.count(css("{within} .bar[aria-label=\"{words}\"]")) == 1
}

// The saving and the losses, from the top of the cancellation screen.
pub fn summary(tab: BrowserTab) -> List<Text> { tab.texts(css(".summary dd")) }

// What one journal would lose today, on the cancellation screen.
pub fn lost_today(tab: BrowserTab, title: Str) -> Text {
  at = tab.texts(css(".loss h2")).find(title) else return "Nothing"
  tab.texts(css(".loss:nth-of-type({at + 1}) .stretches > div:first-child dd")).join(", ")
}

// Fills in the open form, and saves it.
pub fn save(tab: BrowserTab, entries: [(Text, Text)]) {
  for (label, text) in entries { tab.type(label, text) }
  tab.click("Save")
}

pub fn problem(tab: BrowserTab) -> Text { tab.texts(css("dialog [role=alert]")).join("") }

pub fn open_journal(tab: BrowserTab, title: Str) {
  tab.visit("/journals")
  tab.click(title)
}

// What's readable, the gaps, and what's safe from any cancellation.
pub fn coverage(tab: BrowserTab) -> List<Text> { tab.texts(css(".facts dd")) }

// Chooses a file with the screen's one file button.
pub fn choose_file(tab: BrowserTab, contents: [u8]) {
  tab.add_file("chosen.txt", "text/plain", contents)
  tab.type(css("input[type=file]"), "chosen.txt")
}

// Chooses a KBART list. Its lines are written as for `title_list`.
pub fn choose_lines(tab: BrowserTab, lines: [Text], with_online: Bool = false) {
  choose_file(tab, title_list(lines, with_online: with_online).bytes)
}

// Imports such a list into the package whose page is at the address `into`.
pub fn import_lines(tab: BrowserTab, into: Str, lines: [Text], with_online: Bool = false) {
  tab.visit(into)
  choose_lines(tab, lines, with_online: with_online)
  tab.click("Save")
}

// Adds a journal, with any other `details` of its form, which leaves the tab on its page.
pub fn add_journal(tab: BrowserTab, title: Str, details: [(Text, Text)] = []) {
  tab.click("Journals")
  tab.click("Add journal")
  tab.type("Title", title)
  save(tab, details)
}

// Adds a package and imports its lines, if it has any, which leaves the tab on its page.
pub fn add_package(tab: BrowserTab, name: Str, price: Str, lines: [Text] = []) {
  tab.click("Packages")
  tab.click("Add package")
  save(tab, [("Name", name), ("Yearly price", price)])
  if not lines.is_empty() {
    choose_lines(tab, lines)
    tab.click("Save")
  }
}

// Adds a collection, which leaves the tab on its page.
pub fn add_collection(tab: BrowserTab, name: Str, kind: CollectionKind) {
  tab.click("Collections")
  tab.click("Add collection")
  save(tab, [("Name", name), ("Kind", kind.label)])
}

// Each row of the screen's own table, with "|" between its cells.
pub fn table_rows(tab: BrowserTab, columns: Size) -> List<Text> {
  tab.texts(css("tbody td")).chunks(columns).map(cells => cells.join("|"))
}

pub const accept = "I accept that these will no longer be safe"
pub const unticked = "Tick that you accept the stretches that would stop being safe."

// What the open dialog says would stop being safe: its totals, and then each journal's row.
pub fn exposed(tab: BrowserTab) -> List<Text> {
  tab.texts(css("p.exposed, .exposed p"))
    + tab.texts(css("dialog tbody td")).chunks(3).map(cells => cells.join("|"))
}
