import json
import test_tabs { BrowserTab, css, open_tab, wait }
import ../rules/example
import ../rules/holdings
import ../rules/journals { JournalId }
import ../rules/notation
import ../steps { accept, add_collection, coverage, exposed, open_journal, problem, save, unticked }

with test_tabs

// Annex has 1984 to 1996 of Coastal Systems. Only 1985, 1986 and 1996 aren't on another shelf.
fn open_annex() -> BrowserTab {
  var all = example.library()
  id = all.add_collection("Annex", :print)
  all.add_holding(
    JournalId(6),
    holdings.in_collection(id, :print, "", notation.read_run("1984-1996")),
  )
  tab = open_tab("/collections/{Int(id)}")
  tab.store(:local, "register", json.encode(all))
  tab
}

test "deleting a collection shows what would stop being safe, needs a tick, and is undone in one step" {
  tab = open_annex()
  tab.click("Delete collection")
  expect exposed(tab) == [
    "3 years from 1 journal would stop being safe from any cancellation.",
    "Of that, 2 years from 1 journal couldn't be read at all today.",
    "Coastal Systems|1985–1986, 1996|1985–1986",
  ]

  for _ in 0..2 { tab.click(accept) }
  tab.click("Delete")
  expect problem(tab) == unticked
  tab.click(accept)
  tab.click("Delete")
  expect tab.is_visible("There are no collections yet.")
  tab.click(css("nav a", text: "Journals"))
  tab.click("Coastal Systems")
  expect coverage(tab)[1] == "1985–1986"
  tab.click("Undo")
  expect coverage(tab)[1] == "None" and tab.is_disabled("Undo")
}

test "an empty collection is deleted with nothing to accept" {
  tab = open_tab("/")
  add_collection(tab, "Annex", :print)
  tab.click("Delete collection")
  expect exposed(tab) == ["Nothing would stop being safe from any cancellation."]
  expect not tab.is_visible(accept)
  tab.click("Delete")
  expect tab.is_visible("There are no collections yet.")
}

test "a tick outlasts another tab's change only if the stretches are the same all along" {
  tab = open_annex()
  tab.click("Delete collection")
  tab.click(accept)

  other = open_tab("/")
  open_journal(other, "Coastal Systems")
  other.click("Edit Meridian backfile")
  save(other, [("Years", "2005-2016")])
  wait(1s)
  expect tab.is_checked(accept)

  // Without this package, 1996 couldn't be read.
  other.click("Edit Omnia Academic Search")
  other.click("Delete holding")
  wait(1s)
  expect exposed(tab)[2] == "Coastal Systems|1985–1986, 1996|1985–1986, 1996"
  expect not tab.is_checked(accept)

  other.click("Undo")
  wait(1s)
  tab.click("Delete")
  expect problem(tab) == unticked
}
