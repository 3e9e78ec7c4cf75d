import ./helpers { journal_with, month }
import ./journals { Journal, Name }
import ./titles

fn date_in(citation: Str, title: Str = "Tides") -> Text {
  found = titles.find([journal_with([], title)], citation).first() else return "no journal"
  dates = find(citation, found.sighting, month("Mar 2027"))
  if dates.is_empty() { "no date" } else { dates.map(notation.stretch_text).join(" or ") }
}

test "the date is found in each of the usual styles" {
  expect date_in("Ray, P. (1994a). Waves. Tides, 12(3), 1845-1850.") == "1994"
  expect date_in("Ray, P. (1994, March 12). Waves. Tides, 12.") == "Mar 1994"
  expect date_in("Ray, P. “Waves.” Tides, vol. 12, no. 3, Sept. 1994, pp. 1845-67.") == "Sep 1994"
  expect date_in("Ray P. Waves. Tides. 1994 Sep 3;12(1845):1990-2004.") == "Sep 1994"
  expect date_in("Ray, P. 1994. Waves. Tides 12, 845.") == "1994"
  expect date_in("P. Ray, Tides 12, 1845 (June 1994)") == "Jun 1994"
  expect date_in("Tides, June 3, 1994") == "Jun 1994"
  expect date_in("1994 tides") == "1994"
  expect date_in("Science 2000, 1994", title: "Science 2000") == "1994"
}

test "a year in the article's title is offered beside its own" {
  expect date_in("Ray P. The 1918 pandemic. Tides. 1994;12:1") == "1918 or 1994"
  expect date_in("Ray P. 1918 and after. Tides. 1994;12:1") == "1918 or 1994"
  expect date_in("Ray, P. The flood (1953) revisited. Tides, vol. 12, 1994.") == "1953 or 1994"
  expect date_in("Ray P. Waves, 1914. Tides. 1994;12:3") == "1914 or 1994"
  expect date_in("Ray P. The flood (1953). T Res. 1994;12:1", title: "Tidal Research")
    == "1953 or 1994"
}

test "a bare page or volume is offered, since a year could stand in its place" {
  expect date_in("Ray, P. (1994a). Waves. Tides, 12(3), 1845.") == "1845 or 1994"
  expect date_in("Ray, P. 1994. Waves. Tides 12, 1845.") == "1845 or 1994"
  expect date_in("Ray, P. (2016). Waves. Tides, 1750, 12–20.") == "1750 or 2016"
  for ending in [
    ", 14(2), 1985.", ", 1985, 12–20.", ", 14, 45–67, 1985.", ".1985;14:45", ", 14:45-67,1985",
    ", Spring issue 1985", ", 1.3.1985", ", no. 2/1985", ", vol. 14 – 1985",
  ] {
    expect date_in("Smith, J.: Comment on Jones (1984), Tides{ending}") == "1984 or 1985"
  }

  expect date_in("Ray, P. “The most cited” (1985). Tides. Online 2010") == "1985 or 2010"
}

test "of dates in one year, the issue's is taken, or else all their months" {
  expect date_in("Ray, P. (1994). Waves. Tides, 12, June 1994.") == "Jun 1994"
  expect date_in("Ray P. Waves. Tides. 1994 Jun;12:1. Epub 1994 Mar 3.") == "Jun 1994"
  expect date_in("Ray, P. (1994). Waves. Tides, 12. Published online: 3 March 1994.") == "1994"
  expect date_in("Ray P. Waves. Tides. 1994 Jun;12:1. Erratum: 1994 Sep") == "Jun–Sep 1994"
}

test "an author called May isn't a month" {
  expect date_in("May (1976). Chaos. Tides, 261.") == "1976"
  expect date_in("Ray (1976). May flies. Tides, 261.") == "1976"
}

test "pages, issues, links and days of access are never taken for the date" {
  for citation in [
    "Tides 12: 1845",
    "Tides 12(1845)",
    "Tides, 1990-2004",
    "Tides, p. 1990",
    "Tides, e1994",
    "Tides, doi:10.1999/tid.2001.12",
    "Tides. Accessed 3 May 2020",
    "Tides 2450",
    "Tides, Vol. 14, page 1990",
    "Tides, Volume 1750, Issue 1845",
    "Tides 12(Suppl):1845",
    "Tides, https://example.org/a_2001?year=2002",
    "Tides, arXiv:2001.01234",
    "Tides, ISSN 9900-2027",
    "Tides. Date of access: 3 Mar. 2020",
    "Tides. Accessed 03/03/2020",
    "Tides. Accessed Mon., 3 March 2020",
    "Tides. Downloaded on 3 March 2020",
    "Tides. Retrieved from JSTOR on March 3, 2020",
  ] {
    expect date_in(citation) == "no date"
    expect date_in("Ray, P. (1994). Waves. {citation}") == "1994"
  }
}

test "no citation makes the reader panic" (citation: Text) {
  _ = date_in("{citation}, Tides, {citation}")
}

test "a volume of four digits isn't the date" {
  for citation in [
    "Ray, P. (2016). Mice and men. Brain Research, 1650, 12–20.",
    "Ray, P. Mice and men. Brain Res. 1650, 12–20 (2016).",
    "P. Ray, Mice and men, Brain Res. 1650 (2016) 12–20.",
    "Ray, P. (2016). Mice and men. Brain Research, 1650, 147150. https://doi.org/10.1016/j.1",
    "Ray, P. (2016) 'Mice and men', Brain Research, vol. 12, article 1845.",
  ] {
    expect date_in(citation, title: "Brain Research") == "2016"
  }
}

test "a word of the journal's title or the article's isn't the month" {
  expect date_in("Ray P. Red algae. Bot Mar. 1994;37:1-9.", title: "Botanica Marina") == "1994"
  expect date_in("Ray, P 1994, 'May flies', Tides, vol. 3, pp. 1-9.") == "1994"
}

test "the day that an article was looked up isn't its date" {
  expect date_in("Ray, P 1994, 'Waves', Tides, vol. 3, pp. 1-9, viewed 3 March 2020.") == "1994"
  expect date_in("Ray, P. (1994) 'Waves', Tides, 3. (Accessed: 3rd March 2020).") == "1994"
  expect date_in("Ray, P. Waves. Retrieved March 3, 2020, from Tides") == "no date"
  expect date_in("Ray P. The most cited. Tides. 1994;3:1.") == "1994"
}

test "an ISSN at the end doesn't change the date that's read" {
  journal = Journal {
    ..journal_with([]),
    first_name: Name { title: "Tides", issns: ["9900-1012"] },
  }

  for (citation, expected) in [
    ("Ray P. The flood (1953). Tides. 1994 Jun;3:1.", "1953 or Jun 1994"),
    ("Ray, P. 1994. The flood (1953). Zs. f. G. 3, p. 1845.", "1953 or 1994"),
  ] {
    numbered = "{citation} ISSN 9900-1012"
    dates = find(numbered, titles.find([journal], numbered)[0].sighting, month("Mar 2027"))
    expect dates.map(notation.stretch_text).join(" or ") == expected
  }
}

test "before the journal's title, a month counts only in brackets with its year, or typed alone" {
  for citation in [
    "Ray, P. (June 1983). Waves. Tides, 25.",
    "Ray, P. (3 June 1983) Waves. Tides, 25.",
    "Ray, P. [1983, June 3]. Waves. Tides, 25.",
    "3 June 1983, Tides",
    "1983 June tid",
  ] {
    expect date_in(citation) == "Jun 1983"
  }

  for citation in [
    "Bloch, Marc. 1983. Waves. Tides 25.",
    "Smith, A., and R. M. May, 1983: Waves. Tides, 25.",
    "Ray, P. 1983, June. Waves. Tides, 25.",
    "Ray, P. 1983 (June). Waves. Tides, 25.",
    "Ray P. 1983-06-01. Waves. Tides, 25.",
    "May, 1983. Tides 25: 1–9.",
    "(Li, Jun. 1983. Empty halls. Tides 25)",
  ] {
    expect date_in(citation) == "1983"
  }
}

test "with an ISSN and no title, any month could be an author" {
  name = Name { title: "Tides", issns: ["9900-707X"] }
  for (citation, expected) in [
    ("Li, Jun. 1983. Empty halls. Zs. f. G. 25. ISSN 9900-707X", "1983"),
    ("Li, W. Empty halls. Zs. f. G. 25 (June 1983). ISSN 9900-707X", "Jun 1983"),
    ("ISSN 9900-707X, June 1983", "Jun 1983"),
  ] {
    found = titles.find([Journal { ..journal_with([]), first_name: name }], citation)
    expect find(citation, found[0].sighting, month("Mar 2027")).map(notation.stretch_text)
      == [expected]
  }
}

test "a year and a number may be a month, several years or pages" {
  expect date_in("Tides, 1985-03") == "Mar 1985" and date_in("Tides, 1985/3") == "1985"
  expect date_in("Tides 14 (1984–1986)") == "1984–1986" and date_in("Tides (1984/5)") == "1984–1985"
  expect date_in("Ray, P. (1985). Waves. Tides, 14 (pp. 1990-2004).") == "1985"
  expect date_in("Ray, P. (1985). Waves. Tides (ISSN 1996-2002), 14, 1990-94.") == "1985"
}

const pieces: List<Text> = [
  "1665", "1984", "1985", "85", "03", "3", "10", "Jan", "Dec", "to", "the", "Tides", "p", "cited",
  " ", " ", "-", "/", ".", ", ", "(", ")", ":", ";",
]

type Piece = Int where 0 <= it < 24

test "whatever is typed, each date that's offered reads back from its button" (drawn: List<Piece>) {
  text = drawn.map(it => pieces[it]).join("")
  for citation in ["{text}, Tides", "Tides, {text}"] {
    found = titles.find([journal_with([])], citation).first() else continue
    for date in find(citation, found.sighting, month("Mar 2027")) {
      expect notation.read_run(notation.stretch_text(date)).stretches == [date]
    }
  }
}

test "a title that's cut to minor words, at the very end, leaves the date readable" {
  expect date_in("Ray (1994). Des. For.", title: "Design Forest") == "1994"
}

test "a title that's cut to minor words has no place at the very start, so no month follows it" {
  expect date_in("Des. For. 3, Mar 1990, Ray", title: "Design Forest") == "1990"
  expect date_in("Wu. Des. For. 3, Mar 1990, Ray", title: "Design Forest") == "Mar 1990"
}
