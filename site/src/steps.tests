// Steps and questions that the page tests share. Their clock starts on March 1, 2027, and a first
// visit shows the example library.
import test_tabs { BrowserTab, css }
import ./rules/helpers { title_list, title_list_with_online }
import ./rules/holdings { CollectionKind }

pub fn look_up(tab: BrowserTab, citation: Str) -> Text {
  tab.visit("/")
  tab.type("Where can I read it?", citation)
  tab.texts(css(".verdict h3, .empty strong")).join("")
}

// Whether exactly one bar inside `within` is described by these words.
pub fn has_bar(tab: BrowserTab, words: Str, within: Str = "") -> Bool {
  tab.count(css("{within} .bar[aria-label=\"{words}\"]")) == 1
}

// The saving and the losses, from the top of the cancellation screen.
pub fn summary(tab: BrowserTab) -> List<Text> { tab.texts(css(".summary dd")) }

// Fills in the open form, and saves it.
pub fn save(tab: BrowserTab, entries: [(Text, Text)]) {
  for (label, text) in entries { tab.type(label, text) }
  tab.click("Save")
}

pub fn problem(tab: BrowserTab) -> Text { tab.texts(css("dialog [role=alert]")).join("") }

pub fn open_journal(tab: BrowserTab, title: Str) {
  tab.visit("/journals")
  tab.click(title)
}

// What's readable, the gaps, and what's safe from any cancellation.
pub fn coverage(tab: BrowserTab) -> List<Text> { tab.texts(css(".facts dd")) }

// Chooses a file with the screen's one file button.
pub fn choose_file(tab: BrowserTab, contents: [u8]) {
  tab.add_file("chosen.txt", "text/plain", contents)
  tab.type(css("input[type=file]"), "chosen.txt")
}

// Imports a title list into Lantern Archive. A line has a title, two ISSNs, two dates and an
// embargo.
pub fn import_lines(tab: BrowserTab, lines: [Text]) {
  tab.visit("/packages/3")
  choose_file(tab, title_list_with_online(lines).bytes)
  tab.click("Save")
}

// Adds a package and imports its lines, if it has any, which leaves the tab on Cancellations.
pub fn add_package(tab: BrowserTab, name: Str, price: Str, lines: [Text] = []) {
  tab.click("Packages")
  tab.click("Add package")
  save(tab, [("Name", name), ("Yearly price", price)])
  if not lines.is_empty() {
    choose_file(tab, title_list(lines).bytes)
    tab.click("Save")
  }

  tab.click("Cancellations")
}

// Adds a collection, which leaves the tab on its page.
pub fn add_collection(tab: BrowserTab, name: Str, kind: CollectionKind) {
  tab.click("Collections")
  tab.click("Add collection")
  save(tab, [("Name", name), ("Kind", kind.label)])
}

// Each row of the screen's own table, with "|" between its cells.
pub fn table_rows(tab: BrowserTab, columns: Size) -> List<Text> {
  tab.texts(css("tbody td")).chunks(columns).map(cells => cells.join("|"))
}

pub const accept = "I accept that these will no longer be safe"

// What the open dialog says would stop being safe: its totals, and then each journal's row.
pub fn exposed(tab: BrowserTab) -> List<Text> {
  tab.texts(css("p.exposed, .exposed p"))
    + tab.texts(css("dialog tbody td")).chunks(3).map(cells => cells.join("|"))
}
