import test_tabs { css, open_tab }
import ../steps { add_collection, problem, save, table_rows }

with test_tabs

test "a collection is added with a kind and its own name, and isn't among the packages to tick" {
  tab = open_tab("/collections")
  expect tab.is_visible("There are no collections yet.")
  add_collection(tab, "Meridian perpetual", :owned)
  expect tab.is_visible("Owned permanently · 0 journals")

  add_collection(tab, " ", :print)
  expect problem(tab) == "Enter the collection's name."
  save(tab, [("Name", "MERIDIAN perpetual")])
  expect problem(tab) == "There's already a collection with that name."
  save(tab, [("Name", "Annex")])
  tab.click("Collections")
  expect table_rows(tab, 3) == ["Annex|In print|0", "Meridian perpetual|Owned permanently|0"]

  tab.click("Cancellations")
  expect tab.count(css(".choice")) == 5
  tab.click("Backup")
  expect tab.has_text(css("main"), "its 8 journals, 5 packages and 2 collections.")
}

test "a collection is renamed but keeps its kind, and another tab's name isn't overwritten" {
  tab = open_tab("/")
  add_collection(tab, "Annex", :print)
  other = open_tab(tab.address())
  for each in [tab, other] { each.click("Rename") }
  expect tab.count(css("dialog select")) == 0
  save(other, [("Name", "Depot")])
  save(tab, [("Name", "Store")])
  expect problem(tab) == "That collection has been changed or deleted in another tab."
  expect other.texts(css("h1")) == ["Depot"] and other.is_visible("In print · 0 journals")
}
