// Tests of the page as a whole. Each screen's own are beside it.
import test_tabs { css, open_tab }
import ./rules/helpers { title_list }
import ./steps { choose_file, has_bar, look_up, open_journal, save, summary }

with test_tabs

test "every screen fits a phone" {
  tab = open_tab("/cancel")
  tab.resize(360, 740)
  tab.click("Meridian Science Complete")
  for address in [
    "/", "/?citation=tropical+health+1990", "/cancel", "/journals", "/journals/6", "/packages",
    "/packages/2", "/collections", "/backup",
  ] {
    tab.visit(address)
    expect not tab.overflows_horizontally(css("html"))
  }
}

test "one missing month can be seen on a phone, in a run of fifty years" {
  tab = open_tab("/")
  tab.resize(360, 740)
  open_journal(tab, "Coastal Systems")
  tab.click("Edit Level 2, GC96 .E8")
  save(tab, [("Years", "1972-Apr 1985, Jun 1985-1995")])
  expect has_bar(tab, "Gap: May 1985") and has_bar(tab, "Missing from this run: May 1985")
  expect tab.bounding_box(css(".bar.ink-missing")).width >= 4.0
  expect tab.bounding_box(css(".bar.ink-break_in_run")).width >= 3.0
}

test "three packages of two thousand titles each are imported, searched and canceled" {
  set_time_limit(120s)
  tab = open_tab("/")
  for (package, years) in [(1, "1990|2009"), (2, "2000|2019"), (3, "2005|2005")] {
    tab.visit("/packages/{package}")
    lines = List.filled_by(2000, number => "Journal of Subject {number} Studies||{years}|")
    choose_file(tab, title_list(lines).bytes)
    tab.click("Save")
  }

  expect look_up(tab, "Ray (2015). Tall waves. Journal of Subject 1234 Studies, 3.")
    == "2015 can be read today"
  expect tab.texts(css(".route strong")) == ["Omnia Academic Search"]

  // Each title loses 1990 to 2019, apart from 2005.
  tab.click("Cancellations")
  tab.click("Meridian Science Complete")
  tab.click("Omnia Academic Search")
  expect summary(tab)[2..4] == ["58,000 years", "from 2,000 journals"]
  tab.click("Show more (1,980 to go)")
  expect tab.count(css(".loss")) == 40
}

test "clicking and typing at random never breaks the page" {
  set_time_limit(5m)
  for address in ["/", "/cancel", "/journals/6", "/packages/1"] {
    open_tab(address, browser: address).run_random_steps(60)
  }
}
