import test_tabs { css, open_tab, wait }
import ../steps { has_bar, import_lines, lantern }

with test_tabs

test "the journals are listed by their latest titles, each with its number of gaps" {
  tab = open_tab("/journals")
  expect tab.texts(css("tbody .journal-title")) == [
    "Agrarian History Review of the North", "Annals of Applied Acoustics", "Coastal Systems",
    "Global Health Practice", "Journal of Comparative Poetics", "Materials Letters and Methods",
    "Revue d’économie rurale", "Urban Transport Studies",
  ]
  expect tab.texts(css("tbody td:last-child")) == ["0", "1", "1", "0", "0", "0", "2", "0"]
}

test "the list finds a journal under a former title or ISSN" {
  tab = open_tab("/journals")
  for typed in ["estuarine", "9900-1012", "coastal"] {
    tab.type("Search titles and ISSNs", typed)
    wait(1s)
    expect tab.texts(css("tbody .journal-title")) == ["Coastal Systems"]
  }
}

test "a journal's line shows how each year is held, where it falls on the axis" {
  tab = open_tab("/journals")
  tab.type("Search titles and ISSNs", "coastal")
  wait(1s)
  expect tab.count(css(".bar")) == 6
  for words in [
    "On the shelf: 1972–1984", "Gap: 1985–1986", "On the shelf: 1987–1995",
    "In a package: 1996–2004", "Owned permanently: 2005–2014", "In a package: Jan 2015–Mar 2027",
  ] {
    expect has_bar(tab, words)
  }

  // The axis has the 78 years from 1950 to 2027.
  (track, gap) = (tab.bounding_box(css(".track")), tab.bounding_box(css(".bar.ink-missing")))
  expect ((gap.x - track.x) / track.width * 78.0).round() == 35.0
  expect (gap.width / track.width * 78.0).round() == 2.0
}

test "a table's search takes a final ’s the same way however it's written" {
  tab = open_tab("/")
  title = "Journal of Women{each("", "'", "’")}s Health"
  import_lines(tab, lantern, ["{title}||1992||", "Peat Notes||1990||"])
  for (address, search) in [
    ("/packages/3", "Search its titles"),
    ("/journals", "Search titles and ISSNs"),
  ] {
    tab.visit(address)
    for typed in ["womens health", "women's health", "Women’s"] {
      tab.type(search, typed)
      wait(1s)
      expect tab.texts(css("tbody .journal-title")) == [title]
    }
  }
}
