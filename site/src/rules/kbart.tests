import time
import ./helpers { in_months, in_package, in_years, month, title_list }
import ./holdings { CollectionId }
import ./journals { Name }

fn read_lines(lines: [Text]) -> TitleList { read(title_list(lines), :package(PackageId(1))) }

test "dates and embargoes are read as KBART defines them" {
  list = read_lines([
    `"Tides" Weekly|9900-1012|1997-03-01|2004|`,
    "B||1990||P1Y|fulltext",
    "C||1990|2001-06|R10Y;P30D",
    "D||1990||R180D",
    "E||1990||p365d",
  ])

  expect list.lines[0].name == Name { title: `"Tides" Weekly`, issns: ["9900-1012"] }
  expect list.lines.map(line => line.holding) == [
    in_package(1, "Mar 1997-2004"),
    in_package(1, "1990-", withholds: in_years(1)),
    in_package(1, "1990-Jun 2001", withholds: in_months(2), offers_only: in_years(10)),
    in_package(1, "1990-", offers_only: in_months(5)),
    in_package(1, "1990-", withholds: in_months(13)),
  ]
}

test "a line that's doubtful is left out with its reason, and never guessed at" {
  list = read_lines([
    "A||1990|||abstracts", "B||||", "", "C||1990|3/4/2001|", "D||1990||1 year", "E||1990|1980|",
    "||1990||",
  ])

  expect list.lines.is_empty()
  expect list.skipped.map(it => "{it.number}: {it.reason}") == [
    "2: It doesn't have the full text.", "3: It has no first date.", "5: “3/4/2001” isn't a date.",
    "6: “1 year” isn't an embargo.", "7: It ends before it begins.", "8: It has no title.",
  ]
}

test "a stray carriage return spoils only its own line" {
  list = read_lines(["A||19\r90||", "B||1990||"])
  expect list.lines.size == 1 and list.skipped.size == 1
}

test "another kind of file is refused" {
  for text in ["", "title,from,to\nTides,1990,2000"] {
    expect read(text, :package(PackageId(1))) fails Mistake { .. }
  }
}

test "no cell makes the reader panic" (date: Text, embargo: Text) {
  _ = read_lines(["A||{date}||", "B||1990||{embargo}", "C||1990||P{embargo}D"])
}

test "an embargo in days withholds the month that it reaches into" {
  [days_30, days_365] = read_lines(["A||1990||P30D", "B||1990||P365D"]).lines else panic("left out")
  today = month("Mar 2027")

  // On March 2, the issue of February 15 is 15 days old, and that of last March 20 is 347.
  expect not days_30.holding.offered(today).has(month("Feb 2027"))
  expect not days_365.holding.offered(today).has(month("Mar 2026"))
}

type Days = Int where 31 <= it <= 1500

// Months differ in length, so a wall of whole months may be out by this many days.
const leeway = 3

// For each day of four years, the ages in days of the oldest and the newest issue that's offered.
fn ages_offered(embargo: Str) -> List<(Int, Int)> {
  holding = read_lines(["A||1990||{embargo}"]).lines[0].holding
  first_day(month("2025")).through(first_day(month("2029"))).map(today => {
    this_month = months.of(today.year, today.month) else panic("that's no month")
    offered = holding.offered(this_month).stretches[0]
    (oldest, after) = (first_day(offered.first), first_day(min(offered.last, this_month) + 1))
    (today.day_number() - oldest.day_number(), today.day_number() - after.day_number() + 1)
  })
}

fn first_day(of: months.Month) -> time.Date {
  time.Date.of(months.year_of(of), months.number_of(of), 1) else panic("that's no date")
}

test "a wall in days never offers what the publisher doesn't, and is no stricter than that needs" (
  days: Days,
) {
  newest = ages_offered("P{days}D").map(ages => ages.1).min() else panic("there are no days")
  expect days - leeway <= newest <= days + 31 + leeway

  oldest = ages_offered("R{days}D").map(ages => ages.0).max() else panic("there are no days")
  expect days - 31 - leeway <= oldest < days + leeway
}

test "a list with all of KBART's 25 columns is read" {
  rows: List<Text> = [
    "publication_title|print_identifier|online_identifier|date_first_issue_online|num_first_vol_online|num_first_issue_online|date_last_issue_online|num_last_vol_online|num_last_issue_online|title_url|first_author|title_id|embargo_info|coverage_depth|notes|publisher_name|publication_type|date_monograph_published_print|date_monograph_published_online|monograph_volume|monograph_edition|first_editor|parent_publication_title_id|preceding_publication_title_id|access_type",
    "Estuarine Research Quarterly|9900-1012||1972-01-01|1|1|1997-10-01|26|4|https://example.org/erq||erq||fulltext||Meridian|serial||||||||P",
    "Coastal Systems|9900-1020|9900-707X|1998-03-01|27|1||||https://example.org/cs||cs|P1Y|fulltext|Excludes reviews|Meridian|serial|||||||erq|P",
    "Salt Wedges|978-0-00-000000-2||||||||https://example.org/sw|Okafor|sw||fulltext||Meridian|monograph|2001|2010||2||||P",
  ]

  list = read(rows.join("\n").replace("|", "\t"), :package(PackageId(1)))
  expect list.lines.map(line => line.name) == [
    Name { title: "Estuarine Research Quarterly", issns: ["9900-1012"] },
    Name { title: "Coastal Systems", issns: ["9900-1020", "9900-707X"] },
  ]
  expect list.lines.map(line => line.holding)
    == [in_package(1, "1972-Oct 1997"), in_package(1, "Mar 1998-", withholds: in_years(1))]
  expect list.skipped == [Skipped { number: 4, reason: "It's a book." }]
}

test "a collection takes a line's years as its own kind, but no line that has a wall" {
  text = title_list(["A||1990|2001-06|", "B||1990||P1Y", "C||1990||R10Y", "D||1990||1 year"])
  for (kind, source) in [
    (holdings.CollectionKind.owned, holdings.Source.owned("")),
    (:print, :shelf("")),
  ] {
    list = read(text, :collection(CollectionId(1), kind))
    expect list.lines.map(line => line.holding) == [
      Holding { source, years: notation.read_run("1990-Jun 2001"), collection: CollectionId(1) },
    ]
    expect list.skipped.map(it => it.number) == [3, 4, 5]
    expect list.skipped[0].reason == "It has an embargo or a rolling window, “P1Y”."
  }
}

data Drawn { ends: Bool, has_embargo: Bool, is_abstracts: Bool }
type Download = List<Drawn> where it.size <= 3

fn Drawn.row(self) -> Text {
  (last, embargo) = (if @ends { "1981-06" } else { "" }, if @has_embargo { "R10Y;P1Y" } else { "" })
  "Tides|1968-03|{last}|{embargo}|{if @is_abstracts { "abstracts" } else { "fulltext" }}|A note"
}

test "wherever a download stops, it's refused or has only lines that the whole list has" (
  drawn: Download,
  is_crlf: Bool,
) {
  heading = "publication_title|date_first_issue_online|date_last_issue_online|embargo_info|coverage_depth|notes"
  rows = [heading] + drawn.map(it => it.row())
  text = rows.map(row => row + (if is_crlf { "\r\n" } else { "\n" })).join("").replace("|", "\t")
  for supplier in [Supplier.package(PackageId(1)), :collection(CollectionId(1), :print)] {
    whole = read(text, supplier)
    for size in heading.size..=text.size {
      part = text.first_bytes(size)
      list = read(part, supplier) catch mistake {
        expect mistake.message.contains("cut short at line {part.lines().size}.")
        expect not (part.ends_with("\n") or part.ends_with("A note"))
        continue
      }

      expect list.lines == whole.lines[..min(list.lines.size, whole.lines.size)]
    }
  }
}

test "a line may leave off its last cells if a line break follows, and a blank one always may" {
  text = title_list(["A||1990", "B||1990|1995"])
  for ending in ["", " ", "C||1990|||"] {
    list = read(text + ending.replace("|", "\t"), :package(PackageId(1)))
    expect list.lines[..2].map(it => it.holding)
      == [in_package(1, "1990-"), in_package(1, "1990-1995")]
  }
}

type Spacing = tight | space | no_break_space

test "case and spaces in the depth make no difference" (marks: List<(Bool, Spacing)>) {
  for (depth, is_used) in [("fulltext", true), ("abstracts", false), ("selectedarticles", false)] {
    var written = ""
    for at, letter in depth.chars.list() {
      (is_upper, spacing) = marks.get(at) else (false, Spacing.tight)
      written.add(if is_upper { "{letter}".upper_ascii() } else { "{letter}" })
      written.add(["", " ", "\u{a0}"][Int(spacing)])
    }

    expect read_lines(["A||1990|||{written}"]).lines.size == if is_used { 1 } else { 0 }
  }
}
