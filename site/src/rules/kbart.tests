import ./helpers { in_months, in_package, in_years, month, title_list }

fn read_lines(lines: [Text]) -> TitleList { read(title_list(lines), PackageId(1)) }

test "dates and embargoes are read as KBART defines them" {
  list = read_lines([
    `"Tides" Weekly|9900-1012|1997-03-01|2004|`,
    "B||1990||P1Y|fulltext",
    "C||1990|2001-06|R10Y;P30D",
    "D||1990||R180D",
    "E||1990||p365d",
  ])

  expect list.lines[0].name == Name { title: `"Tides" Weekly`, issns: ["9900-1012"] }
  expect list.lines.map(line => line.holding) == [
    in_package(1, "Mar 1997-2004"),
    in_package(1, "1990-", withholds: in_years(1)),
    in_package(1, "1990-Jun 2001", withholds: in_months(1), offers_only: in_years(10)),
    in_package(1, "1990-", offers_only: in_months(5)),
    in_package(1, "1990-", withholds: in_months(12)),
  ]
}

test "a line that's doubtful is left out with its reason, and never guessed at" {
  list = read_lines([
    "A||1990|||abstracts", "B||||", "", "C||1990|3/4/2001|", "D||1990||1 year", "E||1990|1980|",
    "||1990||",
  ])

  expect list.lines.is_empty()
  expect list.skipped.map(it => "{it.number}: {it.reason}") == [
    "2: It doesn't have the full text.", "3: It has no first date.", "5: “3/4/2001” isn't a date.",
    "6: “1 year” isn't an embargo.", "7: It ends before it begins.", "8: It has no title.",
  ]
}

test "a stray carriage return spoils only its own line" {
  list = read_lines(["A||19\r90||", "B||1990||"])
  expect list.lines.size == 1 and list.skipped.size == 1
}

test "another kind of file is refused" {
  for text in ["", "title,from,to\nTides,1990,2000"] {
    expect read(text, PackageId(1)) fails Mistake { .. }
  }
}

test "no cell makes the reader panic" (date: Text, embargo: Text) {
  _ = read_lines(["A||{date}||", "B||1990||{embargo}", "C||1990||P{embargo}D"])
}

test "an embargo in days withholds the month that it reaches into" {
  [days_30, days_365] = read_lines(["A||1990||P30D", "B||1990||P365D"]).lines else panic("left out")
  today = month("Mar 2027")

  // On March 2, the issue of February 15 is 15 days old, and that of last March 20 is 347.
  expect not days_30.holding.offered(today).has(month("Feb 2027"))
  expect not days_365.holding.offered(today).has(month("Mar 2026"))
}
