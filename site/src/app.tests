// Tests of the page as a whole. Each screen's own are beside it.
import test_tabs { css, open_blank_tab, open_tab, wait }
import ./steps {
  accept, add_collection, choose_file, exposed, has_bar, import_lines, look_up, lost_today,
  open_journal, save, summary,
}

with test_tabs

test "the README's examples run as shown, in any month" {
  tab = open_blank_tab()
  wait(24h * 31 * each(0, 4, 9, 10, 125))
  expect look_up(tab, "Okafor, N. (1993). Salt wedges. Estuarine Research Quarterly, 22(2), 45–67.")
    == "1993 can be read today"
  expect tab.texts(css("article h2")) == ["Coastal Systems"]
  expect tab.texts(css(".route strong")) == ["Omnia Academic Search", "Level 2, GC96 .E8"]
  tab.type("Cited date", "1985")
  expect tab.is_visible("1985 can't be read here today")

  tab.click("Cancellations")
  tab.click("Omnia Academic Search")
  expect summary(tab)[0] == "$21,900" and summary(tab)[2..4] == ["6 years", "from 2 journals"]
  expect lost_today(tab, "Revue d’économie rurale") == "1999–2003"
  expect lost_today(tab, "Coastal Systems") == "1996"

  materials = "Materials Letters and Methods"
  expect lost_today(tab, materials) == "Nothing"
  tab.click("Meridian Science Complete")
  expect lost_today(tab, materials).starts_with("1986–2004, ")
  expect lost_today(tab, materials).contains("2015–")
  tab.click("Omnia Academic Search")
  expect lost_today(tab, materials).starts_with("1986–2000, ")
}

test "every screen fits a phone" {
  tab = open_tab("/cancel")
  tab.resize(360, 740)
  tab.click("Meridian Science Complete")
  for address in [
    "/", "/?citation=tropical+health+1990", "/cancel", "/journals", "/journals/6", "/packages",
    "/packages/2", "/collections", "/backup",
  ] {
    tab.visit(address)
    expect not tab.overflows_horizontally(css("html"))
  }
}

test "the bar fits a tablet" {
  tab = open_tab("/collections")
  for width in [768, 769, 992] {
    tab.resize(width, 740)
    expect not tab.overflows_horizontally(css("html"))
  }
}

test "one missing month can be seen on a phone, in a run of fifty years" {
  tab = open_tab("/")
  tab.resize(360, 740)
  open_journal(tab, "Coastal Systems")
  tab.click("Edit Level 2, GC96 .E8")
  save(tab, [("Years", "1972-Apr 1985, Jun 1985-1995")])
  expect has_bar(tab, "Gap: May 1985") and has_bar(tab, "Missing from this run: May 1985")
  expect tab.bounding_box(css(".bar.ink-missing")).width >= 4.0
  expect tab.bounding_box(css(".bar.ink-break_in_run")).width >= 3.0
}

test "three packages of two thousand titles each are imported, searched and canceled" {
  set_time_limit(120s)
  tab = open_tab("/")
  for (package, years) in [(1, "1990|2009"), (2, "2000|2019"), (3, "2005|2005")] {
    lines = List.filled_by(2000, number => "Journal of Subject {number} Studies||{years}|")
    import_lines(tab, "/packages/{package}", lines)
  }

  expect look_up(tab, "Ray (2015). Tall waves. Journal of Subject 1234 Studies, 3.")
    == "2015 can be read today"
  expect tab.texts(css(".route strong")) == ["Omnia Academic Search"]

  // Of the three, only Lantern Archive is covered by the others.
  tab.click("Cancellations")
  tab.click("Tick what we can spare")
  expect tab.texts(css(".is-ticked strong")) == ["Lantern Archive"]
  tab.click("Untick all")

  // Each title loses 1990 to 2019, apart from 2005.
  tab.click("Meridian Science Complete")
  tab.click("Omnia Academic Search")
  expect summary(tab)[2..4] == ["58,000 years", "from 2,000 journals"]
  tab.click("Show more (1,980 to go)")
  expect tab.count(css(".loss")) == 40
}

test "three thousand owned titles are imported, imported again with less, and deleted" {
  set_time_limit(120s)
  tab = open_tab("/")
  add_collection(tab, "Perpetual", :owned)
  rows = List.filled_by(3000, number => "Journal of Subject {number} Studies,v.1(1990)-")
  for (paid, is_less) in [("2020", false), ("2019", true)] {
    choose_file(tab, "Title,Years\n{rows.join("\n")}".bytes)
    tab.type("Paid through", paid)
    if is_less {
      expect exposed(tab)[0].starts_with("3,000 years from 3,000 journals")
      tab.click(accept)
    }

    tab.click("Save")
  }

  tab.click("Delete collection")
  expect exposed(tab)[0].starts_with("90,000 years from 3,000 journals")
  tab.click(accept)

  // The table's own buttons are inside the form, and mustn't send it.
  tab.click(css("dialog button[aria-label=\"Next page\"]"))
  expect exposed(tab)[2] == "Journal of Subject 25 Studies|1990–2019|1990–2019"
  tab.click(css("dialog th button"))
  tab.click("Download as a spreadsheet")
  expect tab.downloads()[0].text().lines().size == 3001
  tab.click("Delete")
  expect tab.is_visible("There are no collections yet.")
}

test "clicking and typing at random never breaks the page" {
  set_time_limit(5m)
  for address in ["/", "/cancel", "/journals/6", "/packages/1"] {
    open_tab(address, browser: address).run_random_steps(60)
  }
}
