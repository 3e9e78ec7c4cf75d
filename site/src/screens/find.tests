import test_tabs { BrowserTab, css, open_blank_tab, open_tab, wait }
import ../steps { add_journal, has_bar, import_lines, lantern, look_up, meridian }

with test_tabs

const not_sure = "Not sure which journal this is."

const well_known: List<Text> = [
  "Brain",
  "Cancer",
  "Cell",
  "JAMA",
  "The Lancet",
  "New England Journal of Medicine",
  "Public Health",
]

// Adds these journals, each in a package from 1950 to the present.
fn open_with(titles: [Text]) -> BrowserTab {
  tab = open_tab("/")
  import_lines(tab, meridian, titles.map(title => "{title}||1950||"))
  tab
}

fn answered(tab: BrowserTab) -> List<Text> { tab.texts(css("article h2")) }

fn offers(tab: BrowserTab) -> List<Text> { tab.texts(css(".suggestions button")) }

test "a citation under a former title lists every place that has its year" {
  tab = open_tab("/")
  tab.click("a renamed journal")
  expect tab.texts(css("article h2")) == ["Coastal Systems"]
  expect tab.is_visible("Found under its former title, Estuarine Research Quarterly")
  expect tab.is_visible("1993 can be read today")
  expect tab.texts(css(".route strong")) == ["Omnia Academic Search", "Level 2, GC96 .E8"]
  expect tab.texts(css(".route small")) == ["Online, 1993", "In print, 1993"]
  expect look_up(tab, "Coastal Systems 1993") == "1993 can be read today"
}

test "four missing months make a year partly readable, until the month is given" {
  tab = open_tab("/")
  tab.click("a gap on the shelf")
  expect tab.is_visible("Only part of 1983 can be read")
  expect tab.is_visible("Nothing has Jul–Oct 1983. Check the article's month.")
  expect tab.texts(css(".route small")) == ["In print, Jan–Jun 1983, Nov–Dec 1983"]

  tab.type("Cited date", "Sep 1983")
  expect tab.is_visible("Sep 1983 can't be read here today") and tab.count(css(".route")) == 0
  tab.type("Cited date", "Nov 1983")
  expect tab.is_visible("Nov 1983 can be read today")
}

test "a package that withholds the month says when it opens, and is drawn short" {
  tab = open_tab("/")
  tab.click("a recent article")
  expect tab.texts(css(".route strong")) == ["Meridian Science Complete", "Current Issues Online"]
  expect tab.texts(css(".wait small")) == ["Withholds Mar 2027, opening from Mar 2028"]
  expect has_bar(tab, "In a package: Jan 1996–Mar 2026")
  expect has_bar(tab, "Withheld for now: Apr 2026–Mar 2027")
  expect has_bar(tab, "In a package: Jan 2023–Mar 2027")
  expect tab.attribute(css(".era", text: "Tropical Health"), "data-tip")
    == "Tropical Health, Jan 1989–Jun 2011"
}

test "the answer moves with the calendar while the page is open" {
  tab = open_blank_tab()
  wait(24h * 30)
  expect look_up(tab, "Coastal Systems, April 2027") == "There's no issue from Apr 2027"
  wait(16h)
  expect tab.is_visible("Apr 2027 can be read today")
}

test "a citation with no year, a year too early or an unknown journal is told so" {
  tab = open_tab("/")
  expect look_up(tab, "revue d'economie").starts_with("Which year?")
  expect tab.is_visible("Readable today: 1968–1980, 1982–1993, Jan 1999–Mar 2027.")
  _ = look_up(tab, "Coastal Systems 1960")
  expect tab.is_visible("The journal began in 1972.")
  expect look_up(tab, "Coral Notes 1990") == "No journal in the register has that title."
}

test "a year after the journal ceased, or one that's still to come, has no issue" {
  tab = open_tab("/")
  add_journal(tab, "Old Tides", [("Began", "1972"), ("Ceased", "1990")])
  expect look_up(tab, "Old Tides 1995") == "There's no issue from 1995"
  expect tab.is_visible("The journal ceased in 1990.")
  expect look_up(tab, "Old Tides") == "Which year? Enter a cited date, such as 1994 or Mar 1994."
  expect tab.is_visible("None of this journal can be read today.")
  expect look_up(tab, "Coastal Systems 2029") == "There's no issue from 2029"
  expect tab.is_visible("That's still to come.")
}

test "with no citation, the first ten journals are shown, and a link to them all" {
  tab = open_tab("/")
  import_lines(tab, meridian, [
    "Alder Notes||1990||",
    "Birch Papers||1990||",
    "Cedar Letters||1990||",
  ])
  tab.click("Find")
  shown = tab.texts(css(".journal-title"))
  expect shown.size == 10
  expect [shown[0], shown[9]] == ["Agrarian History Review of the North", "Revue d’économie rurale"]
  tab.click("See all 11 journals")
  expect tab.address() == "/journals"
}

test "a volume or issue label may follow a title, but only some need no comma before them" {
  tab = open_tab("/")
  for citation in [
    "Coastal Systems, Heft 3, 2010",
    "Coastal Systems, tome XIV, 2010",
    "Coastal Systems vol 3, 2010",
  ] {
    expect look_up(tab, citation) == "2010 can be read today"
  }

  expect look_up(tab, "Coastal Systems Heft 3, 2010") == not_sure
  expect offers(tab) == ["Coastal Systems"]
}

test "a title inside a longer one is offered, and answered only once it's picked" {
  tab = open_tab("/")
  expect look_up(tab, "Wu (2001). Sand. Arctic Coastal Systems, 3.") == not_sure
  tab.click("Coastal Systems")
  expect tab.is_visible("2001 can be read today")
}

test "a pick doesn't outlast its citation" {
  tab = open_tab("/")
  _ = look_up(tab, "Wu (2001). Sand. Arctic Coastal Systems, 3.")
  tab.click("Coastal Systems")
  expect answered(tab) == ["Coastal Systems"]
  tab.type("Where can I read it?", "Wu (2002). Mud. Tropical Coastal Systems, 4.")
  expect answered(tab) == [] and offers(tab) == ["Coastal Systems"]
}

test "a title that ends another journal's abbreviation is only offered" {
  tab = open_with(well_known)
  expect look_up(tab, "Lee, K. Tumor margins. Br. J. Cancer 107, 1–9 (2012).") == not_sure
  expect answered(tab) == [] and offers(tab) == ["Cancer"]
  expect look_up(tab, "Lee, K. Tumor margins. Mol. Cell 48, 1–9 (2012).") == not_sure
  expect answered(tab) == [] and offers(tab) == ["Cell"]
  expect look_up(tab, "Lee, K. Tumor margins. Cancer 118, 1–9 (2012).") == "2012 can be read today"
  expect answered(tab) == ["Cancer"] and offers(tab) == []
}

test "a title that begins another journal's is only offered" {
  tab = open_with(well_known)
  expect look_up(tab, "Lee, K. (2012). Stress in mice. Brain, Behavior, and Immunity, 26(1), 1–9.")
    == not_sure
  expect answered(tab) == [] and offers(tab) == ["Brain"]
  expect look_up(tab, "Lee, K. (2012). Reefs and rain. Coral Notes, 2.")
    == "No journal in the register has that title."
  expect offers(tab) == []
}

test "a title inside the article's is only offered, and the journal's is answered" {
  tab = open_with(well_known)
  expect look_up(tab, "Lee K. Obesity, public health, and the law. JAMA. 2007;297(1):87-90.")
    == "2007 can be read today"
  expect answered(tab) == ["JAMA"] and offers(tab) == ["Public Health"]
}

test "a one-word article costs a click, and typing a title doesn't" {
  tab = open_with(well_known)
  expect look_up(tab, "Haslam DW. Obesity. Lancet. 2005;366:1197-209.") == not_sure
  expect answered(tab) == [] and offers(tab) == ["The Lancet"]
  tab.click("The Lancet")
  expect answered(tab) == ["The Lancet"] and tab.is_visible("2005 can be read today")

  expect look_up(tab, "Lancet 2005") == "2005 can be read today"
  expect answered(tab) == ["The Lancet"]
  expect look_up(tab, "new eng med 2020") == "2020 can be read today"
  expect answered(tab) == ["New England Journal of Medicine"]
}

test "an abbreviation with single letters is offered, and answered once it's picked" {
  tab = open_with(well_known)
  expect look_up(tab, "Lee K. A vaccine trial. N Engl J Med. 2020;383(27):2603-15.") == not_sure
  expect answered(tab) == [] and offers(tab) == ["New England Journal of Medicine"]
  tab.click("New England Journal of Medicine")
  expect tab.is_visible("2020 can be read today")
}

test "a journal can be picked even if six others are offered before it" {
  tab = open_with(["Reefs", "Tides", "Waves", "Sand", "Mud", "Salt", "Rain"])
  expect look_up(tab, "Wu (2001). Rain, salt, mud, sand, waves, tides and reefs again.") == not_sure
  expect offers(tab) == ["Reefs", "Tides", "Waves", "Sand", "Mud", "Salt", "or 1 more?"]
  tab.click("or 1 more?")
  expect offers(tab) == ["Reefs", "Tides", "Waves", "Sand", "Mud", "Salt", "Rain"]
  tab.click("Rain")
  expect answered(tab) == ["Rain"] and tab.is_visible("2001 can be read today")
}

test "a corrected date doesn't outlast its citation, and the citation outlasts a reload" {
  tab = open_tab("/")
  _ = look_up(tab, "Coastal Systems 1990")
  tab.type("Cited date", "1985")
  tab.type("Where can I read it?", "Coastal Systems 1991")
  expect tab.value("Cited date") == "1991"
  wait(1s)
  tab.reload()
  expect tab.is_visible("1991 can be read today")
}

test "the cited year, the names and the readable years are drawn where they belong" {
  tab = open_tab("/")
  tab.resize(1280, 900)
  tab.click("a renamed journal")
  expect has_bar(tab, "Readable: 1972–1984") and has_bar(tab, "Readable: Jan 1987–Mar 2027")

  // The axis has the 58 years from 1970 to 2027.
  track = tab.bounding_box(css(".sum-lane .track"))
  drawn = tab.bounding_boxes(css(".marks span")) + tab.bounding_boxes(css(".era"))
  expect drawn.map(box => (1970.0 + (box.x - track.x) / track.width * 58.0).round())
    == [1993.0, 1972.0, 1998.0]
  expect drawn.map(box => (box.width / track.width * 58.0).round()) == [1.0, 26.0, 29.0]
}

const look_alikes: List<Text> = [
  "Forum|8800-001X|1950|1970|",
  "Forum|8800-0028|1980||",
  "Physical Review||1950||",
  "Physiological Reviews||1950||",
]

test "a title that two journals share is answered only once one is picked, or by its ISSN" {
  tab = open_tab("/")
  import_lines(tab, lantern, look_alikes)
  for citation in ["Forum", "Forum 1990"] {
    expect look_up(tab, citation) == not_sure
    expect answered(tab) == [] and offers(tab) == ["Forum (8800-001X)", "Forum (8800-0028)"]
  }

  tab.click("Forum (8800-0028)")
  expect tab.is_visible("1990 can be read today")
  expect look_up(tab, "8800-0028 1990") == "1990 can be read today"
  expect look_up(tab, "Forum, 8800-001X, 1990") == "1990 can't be read here today"
}

test "an abbreviation that fits two journals is answered for neither" {
  tab = open_tab("/")
  import_lines(tab, lantern, look_alikes)
  expect look_up(tab, "Phys Rev 1960") == not_sure
  expect answered(tab) == [] and offers(tab) == ["Physical Review", "Physiological Reviews"]
  expect look_up(tab, "Physiol Rev 1960") == "1960 can be read today"
  expect answered(tab) == ["Physiological Reviews"]
}

test "the offers are centered under the message" {
  tab = open_tab("/")
  tab.resize(1280, 900)
  expect look_up(tab, "Wu (2001). Sand. Arctic Coastal Systems, 3.") == not_sure
  message = tab.bounding_box(css(".empty strong"))
  [label, offer] = tab.bounding_boxes(css(".suggestions > *")) else panic("there's no offer")
  expect (label.x + offer.x + offer.width - 2.0 * message.x - message.width).abs() < 2.0
  expect offer.y > message.y
}

test "a long offer fits a phone" {
  tab = open_tab("/")
  tab.resize(360, 740)
  title = "Proceedings of the Northern Society for Alder and Birch Studies"
  import_lines(tab, lantern, ["{title}|8800-001X|1950||", "{title}|8800-0028|1950||"])
  expect look_up(tab, title) == not_sure and not tab.overflows_horizontally(css("html"))
}

test "a title's ’s is found with either apostrophe, or with none" {
  tab = open_tab("/")
  import_lines(tab, lantern, ["Journal of Women's Health||1992||"])
  for citation in [
    "Lee K. Sleep in midlife. J Womens Health. 2005;14:1-9.",
    "Journal of Womens Health 2005",
    "Journal of Women’s Health 2005",
  ] {
    expect look_up(tab, citation) == "2005 can be read today"
    expect answered(tab) == ["Journal of Women's Health"]
  }
}

const which_year = "Which year?"

fn years_offered(tab: BrowserTab) -> List<Text> { tab.texts(css(".dates button")) }

test "a citation that could be from either of two years is answered for the one that's picked" {
  tab = open_tab("/")
  reply =
    "Smith, John. 1985. “A Reply to Jones (1984).” Estuarine Research Quarterly 14 (2): 45–67."
  expect look_up(tab, reply) == which_year and years_offered(tab) == ["1984", "1985"]
  expect tab.count(css(".route")) == 0 and tab.value("Cited date") == ""
  tab.click("1985")
  expect tab.is_visible("1985 can't be read here today") and tab.value("Cited date") == "1985"
  tab.click("1984")
  expect tab.is_visible("1984 can be read today")

  wedges = "Smith, J. (1985). Salt wedges. Estuarine Research Quarterly, 14(2), 45–67."
  tab.type("Where can I read it?", "{wedges} Published online: 3 March 2010.")
  expect tab.is_visible(which_year) and years_offered(tab) == ["1985", "Mar 2010"]
  expect look_up(tab, "{wedges} Accessed 3 March 2020.") == "1985 can't be read here today"
  expect years_offered(tab) == []
  expect look_up(tab, "Haas R. Echoes in empty halls. Ann Appl Acoust. 1983;25:1990-2004.")
    == "Only part of 1983 can be read"
}

test "an author isn't a month, and a span of months or a split year counts whole" {
  tab = open_tab("/")
  for (citation, answer) in [
    (
      "Li, Jun. 1983. “Empty halls.” Annals of Applied Acoustics 25 (3): 45–67.",
      "Only part of 1983 can be read",
    ),
    (
      "Haas, R. (1983, June). Empty halls. Annals of Applied Acoustics, 25(3), 1–9.",
      "Jun 1983 can be read today",
    ),
    ("Jun 1983 Annals of Applied Acoustics", "Jun 1983 can be read today"),
    (
      "Haas R. Empty halls. Annals of Applied Acoustics. 1983 Jun-Aug;25(3):1-9.",
      "Only part of Jun–Aug 1983 can be read",
    ),
    (
      "Smith, J. “Salt Wedges.” Estuarine Research Quarterly 13 (1984/85): 45–67.",
      "Only part of 1984–1985 can be read",
    ),
    (
      "Smith, J. “Salt Wedges.” Estuarine Research Quarterly 14 (1985–86): 45–67.",
      "1985–1986 can't be read here today",
    ),
    (
      "Smith J. Salt wedges. Estuarine Research Quarterly. 1985-03-01;14:45.",
      "Mar 1985 can't be read here today",
    ),
  ] {
    tab.type("Where can I read it?", citation)
    expect tab.texts(css(".verdict h3")) == [answer]
  }
}

test "an author's ORCID isn't taken for a journal's ISSN" {
  tab = open_tab("/")
  import_lines(tab, lantern, ["Journal of the American Chemical Society|0002-7863|1879||"])
  for link in ["https://orcid.org/", ""] {
    expect look_up(
      tab,
      "Smith, J. ORCID: {link}0000-0002-7863-1238 (1985) Salt wedges. Estuarine Research Quarterly, 14 (2). pp. 45-67.",
    ) == "1985 can't be read here today"
    expect answered(tab) == ["Coastal Systems"] and offers(tab) == []
  }
}
