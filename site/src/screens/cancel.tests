// Every figure here was worked out by hand from rules/example.stet, for March 2027.
import test_tabs { BrowserTab, css, open_blank_tab, open_tab, wait }
import ../steps {
  add_collection, add_package, choose_file, has_bar, import_lines, lantern, open_journal, save,
  summary,
}

with test_tabs

fn stakes(tab: BrowserTab) -> List<Text> { tab.texts(css(".stake")) }

fn stretches(tab: BrowserTab, card: Int) -> List<Text> {
  ["first", "last"].map(
    row => tab.texts(css(".loss:nth-of-type({card}) .stretches > :{row}-child dd")).join(", ")
  )
}

test "with nothing ticked, each package says what it would lose by itself" {
  tab = open_tab("/cancel")
  expect summary(tab) == ["$0", "of $100,850 spent", "Nothing", "Nothing"]
  expect stakes(tab) == [
    "Would lose nothing by itself",
    // Agrarian 2023 on is 51 months, Poetics 2024 on is 39, and Revue 2009 on is 219.
    "Would lose 25 years 9 months",
    // Acoustics 1959–74, Agrarian 1975–77 and 1991–99, and Poetics 1978–97.
    "Would lose 48 years",
    // Coastal 18 months, Acoustics 339, Global Health 84, and Materials 180 and 123.
    "Would lose 62 years",
    // Coastal 1996, and Revue 1999–2003.
    "Would lose 6 years",
  ]
}

test "a package that others cover loses nothing, and saves its price" {
  tab = open_tab("/cancel")
  tab.click("Current Issues Online")
  expect summary(tab) == ["$6,800", "of $100,850 spent", "Nothing", "Nothing"]
  expect tab.is_visible("Nothing would be lost, today or a year from now.")
}

test "losses are listed largest first, now and next year" {
  tab = open_tab("/cancel")
  tab.click("Meridian Science Complete")
  expect summary(tab) == [
    "$48,500", "of $100,850 spent", "62 years", "from 4 journals", "64 years", "from 4 journals",
  ]
  expect tab.texts(css(".loss h2")) == [
    "Annals of Applied Acoustics",
    "Materials Letters and Methods",
    "Global Health Practice",
    "Coastal Systems",
  ]
  expect stretches(tab, 2) == ["1986–2000, Jan 2017–Mar 2027", "1986–2000, Jan 2017–Mar 2028"]
  expect stretches(tab, 4) == ["Oct 2025–Mar 2027", "Oct 2026–Mar 2028"]
  expect tab.texts(css(".loss:nth-of-type(4) .notes li")) == [
    "Owned permanently, so it stays: 2005–2014",
    "Back within a year, as an embargo moves on: Oct 2025–Sep 2026",
    "Newly lost a year from now: Apr 2027–Mar 2028",
  ]
  expect has_bar(
    tab,
    "Lost: Oct 2025–Mar 2027",
    within: ".loss:nth-of-type(4) .lane:nth-last-child(2)",
  )
  expect has_bar(tab, "Lost: Oct 2026–Mar 2028", within: ".loss:nth-of-type(4) .lane:last-child")
  expect has_bar(
    tab,
    "Readable: Jan 1987–Sep 2026",
    within: ".loss:nth-of-type(4) .lane:last-child",
  )
  expect has_bar(tab, "Canceled: Jan 1997–Mar 2027", within: ".loss:nth-of-type(4)")

  // Current Issues Online was free to cancel, but is now all that has 12 and 6 embargoed months.
  expect stakes(tab)[0] == "Would also lose 1 year 6 months"
  expect stakes(tab)[3] == "Keeping it would rescue 62 years"
}

test "two canceled packages don't cover for each other, and owned years survive both" {
  tab = open_tab("/cancel")
  tab.click("Meridian Science Complete")
  tab.click("Omnia Academic Search")
  expect summary(tab)[0] == "$70,400"
  expect tab.texts(css(".loss h2"))[..3]
    == ["Global Health Practice", "Urban Transport Studies", "Materials Letters and Methods"]

  // Only Current Issues Online is left, and its window rolls past 2023 next year.
  expect stretches(tab, 2) == ["1991–2022", "1991–2023"]
  expect stretches(tab, 3) == ["1986–2004, Jan 2015–Mar 2027", "1986–2004, Jan 2015–Mar 2028"]
  expect tab.is_visible("Lost only because these packages go together: 2001–2004, 2015–2016")
}

test "the ticks outlast a reload, show in another tab, and can be cleared" {
  (tab, other) = (open_tab("/cancel"), open_tab("/cancel"))
  tab.click("Lantern Archive")
  other.click("Harbor Humanities")
  tab.reload()
  expect summary(tab)[0] == "$23,650"
  tab.click("Lantern Archive")
  expect summary(tab)[0] == "$14,250"
  tab.click("Untick all")
  expect summary(other)[0] == "$0" and tab.count(css(".loss")) == 0
}

test "the spreadsheet has a row for each stretch, now and next year" {
  tab = open_tab("/cancel")
  tab.click("Omnia Academic Search")
  tab.click("Download as a spreadsheet")
  expect tab.downloads()[0].body.starts_with("\u{feff}Journal,")
  expect tab.downloads()[0].text().lines()[1..] == [
    "Revue d’économie rurale,9900-8084,Mar 2027,Jan 1999,Dec 2003,60,Omnia Academic Search",
    "Revue d’économie rurale,9900-8084,Mar 2028,Jan 1999,Dec 2003,60,Omnia Academic Search",
    "Coastal Systems,9900-1012 9900-1020,Mar 2027,Jan 1996,Dec 1996,12,Omnia Academic Search",
    "Coastal Systems,9900-1012 9900-1020,Mar 2028,Jan 1996,Dec 1996,12,Omnia Academic Search",
  ]
}

// Urban Transport Studies is left with just Current Issues Online, which has it from 2023 for now.
fn open_with_only_the_window() -> BrowserTab {
  tab = open_tab("/")
  open_journal(tab, "Urban Transport Studies")
  for package in ["Meridian Science Complete", "Omnia Academic Search"] {
    tab.click("Edit {package}")
    tab.click("Delete holding")
  }

  tab
}

test "a rolling window that's the only other source makes a loss that starts next year" {
  tab = open_with_only_the_window()
  import_lines(tab, lantern, ["Urban Transport Studies||2023|2023|"])

  tab.click("Cancellations")
  expect stakes(tab)[2] == "Would lose nothing today, but 1 year next year"
  tab.click("Lantern Archive")
  expect summary(tab)[2..] == ["Nothing", "1 year", "from 1 journal"]
  expect stretches(tab, 1) == ["Nothing", "2023"]

  // With both gone, 2023 is lost today, and next year too, when Lantern would still have had it.
  tab.click("Current Issues Online")
  expect stretches(tab, 1) == ["Jan 2023–Mar 2027", "Jan 2023–Mar 2028"]
}

test "years that a canceled window was about to drop are pointed out" {
  tab = open_with_only_the_window()
  tab.click("Cancellations")
  tab.click("Current Issues Online")
  expect tab.is_visible("Would have rolled out of the package within a year anyway: 2023")
}

test "a new package doesn't inherit the tick of one that was undone" {
  tab = open_tab("/packages")
  tab.click("Add package")
  save(tab, [("Name", "Beacon"), ("Yearly price", "100")])
  tab.click("Try canceling")
  tab.click("Undo")

  tab.click("Packages")
  tab.click("Add package")
  save(tab, [("Name", "Compass"), ("Yearly price", "200")])
  tab.click("Cancellations")
  expect summary(tab)[0] == "$0"
}

test "a journal that changed only its ISSN has no former title, on any screen" {
  tab = open_tab("/")
  open_journal(tab, "Revue d’économie rurale")
  tab.click("Record a name change")
  tab.type("ISSNs", "9900-7088")
  save(tab, [("New title", "Revue d’économie rurale"), ("First used in", "2005")])
  tab.click("Cancellations")
  tab.click("Omnia Academic Search")
  for address in ["/cancel", "/journals", "/packages/2"] {
    tab.visit(address)
    expect tab.texts(css(".titles")).has("Revue d’économie rurale")
  }
}

const spare = "Tick what we can spare"
const nothing_more = "Nothing more can be spared."

fn message(tab: BrowserTab) -> List<Text> { tab.texts(css("#spared p")) }

fn ticks(tab: BrowserTab) -> List<Text> { tab.texts(css(".is-ticked strong")) }

fn ticked_text(names: Str, saving: Str) -> Text {
  "Ticked {names}. That saves {saving} a year, and loses nothing more, today or next year."
}

test "the button ticks what can be spared, once, and changes nothing in the register" {
  tab = open_tab("/cancel")
  expect message(tab).is_empty()
  tab.click(spare)
  expect ticks(tab) == ["Current Issues Online"]
  expect message(tab) == [
    "Ticked Current Issues Online. That saves $6,800 a year, and loses nothing more, today or next year.",
  ]
  expect summary(tab) == ["$6,800", "of $100,850 spent", "Nothing", "Nothing"]

  tab.click(spare)
  expect message(tab) == [nothing_more] and ticks(tab) == ["Current Issues Online"]
  expect tab.is_disabled("Undo") and tab.stored(:local, "register") is none
}

test "a package that was ticked by hand stays, and isn't named among those that were spared" {
  tab = open_tab("/cancel")
  tab.click("Lantern Archive")
  lost: List<Text> = ["48 years", "from 3 journals", "48 years", "from 3 journals"]
  expect summary(tab)[2..] == lost
  tab.click(spare)
  expect ticks(tab) == ["Current Issues Online", "Lantern Archive"]
  expect message(tab) == [ticked_text("Current Issues Online", "$6,800")]
  expect summary(tab)[0] == "$16,200" and summary(tab)[2..] == lost

  tab.click("Download as a spreadsheet")
  expect tab.downloads()[0].text().lines()[1].contains("Current Issues Online")
}

test "a print collection lets another package be spared" {
  tab = open_tab("/")
  add_collection(tab, "Annex", :print)
  choose_file(tab, "Title,Years\nCoastal Systems,1996\nRevue d’économie rurale,1999-2003\n".bytes)
  tab.click("Save")
  tab.click("Cancellations")
  tab.click(spare)
  expect message(tab) == [ticked_text("Omnia Academic Search and Current Issues Online", "$28,700")]
  expect summary(tab) == ["$28,700", "of $100,850 spent", "Nothing", "Nothing"]
}

test "a package that would lose something only next year isn't spared" {
  tab = open_tab("/")
  add_package(tab, "Forward", "500", ["Alder Notes||2027-06||"])
  tab.click("Cancellations")
  expect stakes(tab)[1] == "Would lose nothing today, but 10 months next year"
  tab.click(spare)
  expect ticks(tab) == ["Current Issues Online"]
}

test "a free package is left alone, and so are those with no years, which are named" {
  tab = open_tab("/packages/5")
  tab.click("Edit details")
  save(tab, [("Yearly price", "0")])
  add_package(tab, "Trial", "1000")
  tab.click("Cancellations")
  tab.click(spare)
  expect ticks(tab).is_empty()
  expect message(tab) == [nothing_more, "Trial has no years recorded, so import its list."]

  add_package(tab, "Sample", "0")
  add_package(tab, "Ticked", "5")
  add_package(tab, "Backfile", "1.50", ["Coastal Systems|9900-1020|2005|2009|"])
  tab.click("Cancellations")
  tab.click("Ticked")
  tab.click(spare)
  expect message(tab) == [
    ticked_text("Backfile", "$1.50"),
    "Trial and Sample have no years recorded, so import their lists.",
  ]
}

test "spared packages are named by price and then by name, and their ticks are ordinary" {
  tab = open_tab("/")
  add_package(tab, "Birch Backfile", "1000", ["Coastal Systems|9900-1020|2005|2009|"])
  add_package(tab, "Alder Backfile", "1000", ["Bulletin of Tropical Medicine|9900-4046|1964|1988|"])
  tab.click("Cancellations")
  tab.click(spare)
  expect message(tab)
    == [ticked_text("Current Issues Online, Alder Backfile and Birch Backfile", "$8,800")]
  tab.click("Alder Backfile")
  expect message(tab).is_empty()
  tab.reload()
  expect ticks(tab) == ["Birch Backfile", "Current Issues Online"] and summary(tab)[0] == "$7,800"
}

type Change = tick | untick_all | price | currency

test "the message goes at the next change in either tab, and stays away when that's taken back" {
  set_time_limit(120s)
  (change, is_elsewhere) = (each(Change.tick, :untick_all, :price, :currency), each(false, true))
  tab = open_tab("/cancel")
  changer = if is_elsewhere { open_tab("/cancel") } else { tab }
  tab.click(spare)
  changer.click("Packages")
  changer.click("Cancellations")
  expect message(tab) == [ticked_text("Current Issues Online", "$6,800")]

  match change {
    :tick => changer.click("Lantern Archive")
    :untick_all => changer.click("Untick all")
    :price => {
      changer.click("Packages")
      changer.click("Lantern Archive")
      changer.click("Edit details")
      save(changer, [("Yearly price", "1")])
    }
    :currency => {
      changer.click("Packages")
      changer.type("Currency", "EUR")
    }
  }

  changer.click("Cancellations")
  expect message(tab).is_empty()
  changer.click(match change {
    :tick => "Lantern Archive"
    :untick_all => "Current Issues Online"
    :price | :currency => "Undo"
  })

  expect message(tab).is_empty() and ticks(tab) == ["Current Issues Online"]
}

test "the message outlasts another tab's press that ticks nothing, but not the month" {
  set_time_limit(120s)

  // February has an hour to go in Honolulu.
  tab = open_blank_tab()
  tab.set_time_zone("Pacific/Honolulu")
  tab.visit("/cancel")
  other = open_tab("/cancel")
  tab.click(spare)
  other.click(spare)
  wait(2m)
  expect message(other) == [nothing_more]
  expect message(tab) == [ticked_text("Current Issues Online", "$6,800")]
  wait(1h)
  expect message(tab).is_empty()
}

test "a press keeps and counts a tick that this tab hasn't heard of yet" {
  tab = open_tab("/cancel")
  tab.store(:local, "selection", `{"ticked":[1]}`, is_heard: false)
  tab.click(spare)
  expect message(tab) == [nothing_more] and ticks(tab) == ["Meridian Science Complete"]
}

test "on a phone, the message is brought into view from under the bar" {
  tab = open_blank_tab()
  tab.add_touch_screen()
  tab.resize(360, 640)
  tab.visit("/cancel")

  // Leaves just enough room for the button.
  button = tab.bounding_box(spare)
  height = button.y + button.height + tab.bounding_box(css("nav")).height
  tab.resize(360, height.to_int_clamped(0, 2000) + 2)
  tab.tap(spare)
  wait(1s)
  expect message(tab) == [ticked_text("Current Issues Online", "$6,800")]
  shown = tab.bounding_box(css("#spared"))
  expect shown.y + shown.height <= tab.bounding_box(css("nav")).y
  expect not tab.overflows_horizontally(css("html"))
}
