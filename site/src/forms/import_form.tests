import test_tabs { css, open_tab }
import ../rules/helpers { title_list }
import ../steps { choose_file, problem }

with test_tabs

const lantern = "/packages/3"

test "a title list is previewed, changes nothing until it's saved, and can be undone" {
  tab = open_tab(lantern)
  list = title_list([
    "Estuarine Research Quarterly||1985|1990|",
    "Peat Notes||1990||P2Y",
    "Moss||2000||",
    "Reed||||",
  ])
  choose_file(tab, list.bytes)
  expect tab.texts(css(".changes b")) == ["1", "2", "3"]
  tab.click("1 line will be left out")
  expect tab.is_visible("Line 5: It has no first date.")
  tab.click("Close")
  expect tab.is_visible("Annals of Applied Acoustics") and tab.is_disabled("Undo")

  choose_file(tab, list.bytes)
  tab.click("Save")
  expect tab.texts(css("tbody .journal-title")) == ["Coastal Systems", "Moss", "Peat Notes"]
  expect tab.texts(css("tbody td:nth-child(3)")) == ["1985–1986", "Jan 2000–Mar 2027", "1990–2025"]
  tab.click("Undo")
  expect tab.is_visible("Annals of Applied Acoustics")
}

test "the wrong file, or a list with nothing usable, leaves the package alone" {
  tab = open_tab(lantern)
  choose_file(tab, [0xff, 0xfe, 0x00])
  expect tab.is_visible("That file isn't UTF-8 text.")
  choose_file(tab, "title,from".bytes)
  expect tab.is_visible("That isn't a KBART title list. It has no column called publication_title.")
  choose_file(tab, title_list(["Reed||||"]).bytes)
  tab.click("Save")
  expect problem(tab) == "No line can be used, so the package was left as it is."
  expect tab.count(css("tbody .journal-title")) == 3
}
