// Whole citations in the usual styles, built from drawn parts, and read back.
import time
import ./cited_date
import ./helpers { journal_for, journal_with, month }
import ./journals { Journal, Name }
import ./months
import ./notation
import ./runs { Stretch }
import ./titles
import ./words

type Style = apa | chicago | mla | vancouver | nature | elsevier | harvard | agps | acs | publisher
type Year = Int where 1900 <= it <= 2026
type MonthNumber = Int where 1 <= it <= 12
type Volume = Int where 1 <= it <= 2100
type Page = Int where 1 <= it <= 20_000
type PageCount = Int where 1 <= it <= 60

data Article { year: Year, month: MonthNumber, volume: Volume, page: Page, length: PageCount }

fn Article.cited(self, style: Style, journal: Str, title: Str = "Tall waves") -> Text {
  (year, volume, pages) = (@year, @volume, "{@page}-{@page + @length}")
  date = "{time.month_names[@month - 1]} {year}"
  match style {
    :apa => "Ray, P. ({year}). {title}. {journal}, {volume}(2), {pages}."
    :chicago => "Ray, P. “{title}.” {journal} {volume}, no. 2 ({date}): {pages}."
    :mla => "Ray, P. “{title}.” {journal}, vol. {volume}, no. 2, {date}, pp. {pages}."
    :vancouver => "Ray P. {title}. {journal}. {year};{volume}(2):{pages}."
    :nature => "Ray, P. {title}. {journal} {volume}, {pages} ({year})."
    :elsevier => "P. Ray, {title}, {journal} {volume} ({year}) {pages}."
    :harvard => "Ray, P., {year}. {title}. {journal} {volume}, {pages}."
    :agps => "Ray, P {year}, '{title}', {journal}, vol. {volume}, no. 2, pp. {pages}."
    :acs => "Ray, P. {title}. {journal} {year}, {volume} (2), {pages}."
    :publisher => "{title}, {journal}, Volume {volume}, Issue 2, {date}, Pages {pages}"
  }
}

test "no journal is answered for a citation's date, numbers or labels" (article: Article) {
  labels: List<Text> = ["Spring", "Volume", "Vol", "Issue", "No", "Pages", "PP"]
  numbers = [2, article.year, article.volume, article.page].map(number => "{number}")
  decoys = (labels + numbers + time.month_names.map(name => "{name}")).map(
    title => journal_with([], title)
  )
  for style in Style.all {
    citation = article.cited(style, "Tides")
    expect journal_for(decoys + [journal_with([], "Tides")], citation)?.title() == "Tides"
    expect journal_for(decoys, citation) is none
  }
}

// Each ISSN whose digits stand side by side somewhere in the text, whatever is around them.
fn issns_hidden_in(text: Str) -> List<Text> {
  digits = text.replace("-", "")
  List
    .filled_by(digits.size, at => digits.slice(at, min(at + 8, digits.size)) else "")
    .filter_map(words.read_issn)
}

type PubMedNumber = Int where 10_000_000 <= it <= 45_000_000

test "no journal is answered for an ISSN in a citation's pages or PubMed number" (
  article: Article,
  number: PubMedNumber,
  style: Style,
) {
  // One in eleven has the right check digit.
  for step in 1..=22 {
    citation = "{Article { ..article, length: step }.cited(style, "Tides")} PMID: {number + step}"
    decoy = Journal {
      ..journal_with([]),
      first_name: Name { title: "Decoy", issns: issns_hidden_in(citation) },
    }

    expect journal_for([decoy, journal_with([], "Tides")], citation)?.title() == "Tides"
    expect journal_for([decoy], citation) is none
  }
}

type Block = Int where 0 <= it <= 10
type Digits = Int where 0 <= it <= 9999

test "no journal is even offered for a part of an ORCID, and it's no date" (
  block: Block,
  third: Digits,
  fourth: Digits,
  is_newer: Bool,
) {
  // Among these last digits, each group has one that makes it end a valid ISSN.
  for last in "0123456789X".chars {
    groups: List<Text> = [
      if is_newer { "0009" } else { "0000" },
      block.zero_pad(4),
      "{(third / 10).zero_pad(3)}{last.to_digit(10) else 0}",
      "{(fourth / 10).zero_pad(3)}{last}",
    ]
    name = Name { title: "Decoy", issns: issns_hidden_in(groups.join("")) }
    decoy = Journal { ..journal_with([]), first_name: name }
    for orcid in [groups.join("-"), groups.join("–"), groups.join("- "), groups.join("")] {
      for lead in ["", "ORCID: ", "ORCID: https://orcid.org/"] {
        citation = "Ray, P. {lead}{orcid} (1994) Tall waves. Tides, 14 (2). pp. 45-67."
        expect (citation, titles.find([decoy], citation).size) == (citation, 0)
        expect titles.find([decoy], "{lead}{orcid}").is_empty()
        expect dates_in(citation).map(notation.stretch_text) == ["1994"]
      }
    }
  }
}

test "no journal is answered for an author's initials" {
  starts: List<Text> = ["American", "British", "Journal", "Quarterly", "Zeitschrift"]
  decoys = starts.flat_map(first => starts.map(second => journal_with([], "{first} {second}")))
  for first in 'A'..='Z' {
    for second in 'A'..='Z' {
      citation = "Wang, {Char(first)}. {Char(second)}. (1997). Tall waves. Tides, 2."
      expect journal_for(decoys, citation) is none
    }
  }
}

table Cited     | title: Str            | text: Str {
  plain         | "Tides"               | "Tides"
  abbreviated   | "Brain Research"      | "Brain Res."
  ends_in_month | "Botanica Marina"     | "Bot. Mar."
  with_a_year   | "Science 2000 Review" | "Science 2000 Review"
}

// Each with the year that's in it.
const article_titles: List<(Text, Int?)> = [
  ("Tall waves", none),
  ("May flies", none),
  ("The 1918 pandemic", 1918),
  ("The flood of March 1953", 1953),
  ("The most cited", none),
]

// The numbers after the journal's title that have no label, and could as well be the year.
fn Article.bare_years(self, style: Style) -> List<Int> {
  if style is :mla | :vancouver | :agps | :publisher { return [] }

  // Two pages in a row could be a split year.
  has_two = @length == 1 and 1665 <= @page <= 2031 and style != :chicago
  pages: List<Int> = if has_two { [@page, @page + 1] } else { [] }
  [Int(@volume)].filter(it => 1665 <= it <= 2032) + pages
}

const endings: List<Text> = [
  "", " ISSN 9900-1012", " https://doi.org/10.1999/tid.2001.12", " Viewed 3 March 2027.",
  " (Accessed: 3rd March 2027).", " Retrieved on March 3rd, 2027.", " [cited 2027 Mar 3]",
]

test "the dates that are read are the article's own and any bare year, in every style" (
  article: Article,
  cited: Cited,
  is_other_title: Bool,
) {
  journal = Journal {
    ..journal_with([]),
    first_name: Name {
      title: if is_other_title { "Zoology" } else { cited.title },
      issns: ["9900-1012"],
    },
    other_titles: if is_other_title { [cited.title] } else { [] },
  }

  for style in Style.all {
    bare = article.bare_years(style)
    own = if style is :chicago | :mla | :publisher and not bare.has(article.year) {
      months.of(article.year, article.month).map(notation.one_month)
    } else {
      notation.whole_year(article.year)
    }

    for (title, in_title) in article_titles {
      years = Set.of(bare + [Int(article.year), in_title else article.year]).keys().sorted()
      expected =
        years.filter_map(it => if it == article.year { own } else { notation.whole_year(it) })
      for ending in endings {
        citation = "{article.cited(style, cited.text, title)}{ending}"
        sighting = titles.find([journal], citation)[0].sighting
        expect (citation, cited_date.find(citation, sighting, month("Mar 2027")))
          == (citation, expected)
      }
    }
  }
}

fn dates_in(citation: Str) -> List<Stretch> {
  sighting = titles.find([journal_with([], "Tides")], citation)[0].sighting
  cited_date.find(citation, sighting, month("Mar 2027"))
}

// Ways to give another year, in the article's title or after the citation.
const rival_titles: List<Text> = [
  "A reply to Jones (YEAR)",
  "Waves, YEAR",
  "YEAR and after",
  "The flood of March YEAR",
]

const rival_endings: List<Text> = [
  " Published online: 3 March YEAR.",
  " Epub YEAR Mar 3.",
  " (Original work published YEAR)",
  " Reprinted in YEAR.",
  " Posted 03/01/YEAR.",
  " Accessed 3 March 2027. First issued YEAR.",
]

test "a citation with two years is answered for neither, and both are offered" (
  article: Article,
  other: Year,
) {
  for style in Style.all {
    citations = rival_titles.map(title => article.cited(style, "Tides", title))
      + rival_endings.map(ending => article.cited(style, "Tides") + ending)
    for citation in citations.map(it => it.replace("YEAR", "{other}")) {
      offered = dates_in(citation).map(it => months.year_of(it.first))
      for year in [article.year, other] {
        expect (citation, offered.count(it => it == year)) == (citation, 1)
      }
    }
  }
}

test "the author's name makes no difference to the date" (article: Article, name: MonthNumber) {
  full = time.month_names[name - 1]
  for style in Style.all {
    citation = article.cited(style, "Tides")
    for author in ["Li, {full}.", "Li, {full.first_bytes(3)}.", "Cyert, R., and J. {full}."] {
      renamed = citation.replace("Ray, P.", author).replace("Ray, P ", "{author} ")
      expect (renamed, dates_in(renamed)) == (renamed, dates_in(citation))
    }
  }
}

type MonthCount = Int where 1 <= it <= 11

// The usual ways to write an issue's months, each with the months that it means.
fn issue_dates(first: months.Month, last: months.Month) -> List<(Text, Stretch)> {
  (from, to) = (months.short_name(first), months.short_name(last))
  (year, last_year) = (months.year_of(first), months.year_of(last))
  spans: List<Text> = [
    "{year} {from}-{to}",
    "{year} {from} 28-{to} 3",
    "{year} {from}-{last_year} {to}",
    "{from}–{to} {last_year}",
    "{from}./{to}. {last_year}",
    "{from} and {to} {last_year}",
    "{from} to {to} {last_year}",
    "{from} 28–{to} 3, {last_year}",
    "28 {from}–3 {to} {last_year}",
    "{from} {year}–{to} {last_year}",
    "28 {from} {year}–3 {to} {last_year}",
    "{from} 28, {year} to {to} 3, {last_year}",
  ]

  day = "{year}-{months.number_of(first).zero_pad(2)}-28"
  spans.map(it => (it, Stretch { first, last })) + [(day, notation.one_month(first))]
}

test "every month of an issue's date counts, and no other" (
  year: Year,
  number: MonthNumber,
  more: MonthCount,
) {
  first = months.of(year, number) else panic("that's no month")
  for (date, meant) in issue_dates(first, first + more) {
    for citation in [
      "Ray P. Tall waves. Tides. {date};25(3):1-9.",
      "Ray, P. “Tall waves.” Tides 25, no. 3 ({date}): 1–9.",
      "Ray, P. ({date}). Tall waves. Tides, 25(3), 1–9.",
      "Tides {date}",
      "{date} Tides",
    ] {
      expect (citation, dates_in(citation)) == (citation, [meant])
    }
  }
}

test "a split year counts whole in brackets, and outside them both years are offered" {
  year = each(1900..=2026)
  [one, other] = [year, year + 1].filter_map(notation.whole_year) else panic("that's no year")
  for next in ["{year + 1}", ((year + 1) % 100).zero_pad(2)] {
    for date in ["{year}/{next}", "{year}–{next}", "{year} - {next}"] {
      for citation in [
        "Ray, P. “Tall waves.” Tides 25 ({date}): 1–9.",
        "Ray, P. “Tall waves.” Tides 25({date}): 1–9.",
        "Ray, P. “Tall waves.” Tides 25 (Winter {date}): 1–9.",
        "Ray, P. [{date}]. Tall waves. Tides, 25(3), 1–9.",
      ] {
        expect (citation, dates_in(citation))
          == (citation, [Stretch { first: one.first, last: other.last }])
      }

      expect dates_in("Ray P. Tall waves. Tides. {date};25:1-9.") == [one, other]
    }
  }
}
