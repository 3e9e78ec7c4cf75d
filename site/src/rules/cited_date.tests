import ./helpers { journal_with, month }
import ./journals { Journal, Name }

fn date_in(citation: Str, title: Str = "Tides") -> Text {
  found = titles.find([journal_with([], title)], citation).first() else return "no journal"
  dates = find(citation, found.sighting, month("Mar 2027"))
  if dates.is_empty() { "no date" } else { dates.map(notation.stretch_text).join(" or ") }
}

test "the date is found in each of the usual styles" {
  expect date_in("Ray, P. (1994a). Waves. Tides, 12(3), 1845.") == "1994"
  expect date_in("Ray, P. (1994, March 12). Waves. Tides, 12.") == "Mar 1994"
  expect date_in("Ray, P. “Waves.” Tides, vol. 12, no. 3, Sept. 1994, pp. 1845-67.") == "Sep 1994"
  expect date_in("Ray P. Waves. Tides. 1994 Sep 3;12(1845):1990-2004.") == "Sep 1994"
  expect date_in("Ray, P. 1994. Waves. Tides 12, 1845.") == "1994"
  expect date_in("P. Ray, Tides 12, 1845 (June 1994)") == "Jun 1994"
  expect date_in("Tides, June 3, 1994") == "Jun 1994"
  expect date_in("1994 tides") == "1994"
  expect date_in("Ray P. The flood (1953). T Res. 1994;12:1", title: "Tidal Research") == "1994"
}

test "a year in the article's or the journal's title isn't the date" {
  expect date_in("Ray P. The 1918 pandemic. Tides. 1994;12:1") == "1994"
  expect date_in("Ray P. 1918 and after. Tides. 1994;12:1") == "1994"
  expect date_in("Ray, P. The flood (1953) revisited. Tides, vol. 12, 1994.") == "1994"
  expect date_in("Ray P. Waves, 1914. Tides. 1994;12:3") == "1994"
  expect date_in("Science 2000, 1994", title: "Science 2000") == "1994"
}

test "an author called May isn't a month" {
  expect date_in("May (1976). Chaos. Tides, 261.") == "1976"
  expect date_in("Ray (1976). May flies. Tides, 261.") == "1976"
}

test "pages, issues, links and days of access are never taken for the date" {
  for citation in [
    "Tides 12: 1845", "Tides 12(1845)", "Tides, 1990-2004", "Tides, p. 1990", "Tides, e1994",
    "Tides, doi:10.1999/tid.2001.12", "Tides. Accessed 3 May 2020", "Tides 2450",
  ] {
    expect date_in(citation) == "no date"
  }
}

test "no citation makes the reader panic" (citation: Text) {
  _ = date_in("{citation}, Tides, {citation}")
}

test "a volume of four digits isn't the date" {
  for citation in [
    "Ray, P. (2016). Mice and men. Brain Research, 1650, 12–20.",
    "Ray, P. Mice and men. Brain Res. 1650, 12–20 (2016).",
    "P. Ray, Mice and men, Brain Res. 1650 (2016) 12–20.",
    "Ray, P. (2016). Mice and men. Brain Research, 1650, 147150. https://doi.org/10.1016/j.1",
    "Ray, P. (2016) 'Mice and men', Brain Research, vol. 12, article 1845.",
  ] {
    expect date_in(citation, title: "Brain Research") == "2016"
  }
}

test "a word of the journal's title or the article's isn't the month" {
  expect date_in("Ray P. Red algae. Bot Mar. 1994;37:1-9.", title: "Botanica Marina") == "1994"
  expect date_in("Ray, P 1994, 'May flies', Tides, vol. 3, pp. 1-9.") == "1994"
}

test "the day that an article was looked up isn't its date" {
  expect date_in("Ray, P 1994, 'Waves', Tides, vol. 3, pp. 1-9, viewed 3 March 2020.") == "1994"
  expect date_in("Ray, P. (1994) 'Waves', Tides, 3. (Accessed: 3rd March 2020).") == "1994"
  expect date_in("Ray, P. Waves. Retrieved March 3, 2020, from Tides") == "no date"
  expect date_in("Ray P. The most cited. Tides. 1994;3:1.") == "1994"
}

test "an ISSN at the end doesn't change the date that's read" {
  journal = Journal {
    ..journal_with([]),
    first_name: Name { title: "Tides", issns: ["9900-1012"] },
  }

  citation = "Ray P. The flood of March 1953. Tides. 1994;3:1. ISSN 9900-1012"
  sighting = titles.find([journal], citation)[0].sighting
  expect find(citation, sighting, month("Mar 2027")).map(notation.stretch_text) == ["1994"]
}
