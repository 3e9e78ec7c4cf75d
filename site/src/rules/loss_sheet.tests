import ./helpers { in_months, in_package, in_years, journal_with, month, owned }
import ./holdings { PackageId }

// The rows under the heading, as another program reads them, with "|" between the cells.
fn read_back(all: [Journal]) -> List<Text> {
  today = month("Jun 2026")
  report = losses.report(all, [PackageId(1), PackageId(3)], today)
  text = write(report, ["Big, Inc.", "Small"], today)
  csv.rows(text, ',')[1..].map(cells => cells.join("|"))
}

test "each cell is in its column, and a month that stays splits a row" {
  tides = journal_with(
    [in_package(1, "2024-"), in_package(2, "2026-", withholds: in_months(3)), owned("Jul 2024")],
    title: `Tides, "Reefs"`,
  )
  peat = journal_with(
    [in_package(3, "2022-2024"), in_package(2, "2000-", offers_only: in_years(5))],
    title: "Peat",
  )

  expect read_back([tides, journal_with([in_package(2, "2000-")]), peat]) == [
    `Tides, "Reefs"||Jun 2026|Jan 2024|Jun 2024|6|Big, Inc.; Small`,
    `Tides, "Reefs"||Jun 2026|Aug 2024|Dec 2025|17|Big, Inc.; Small`,
    `Tides, "Reefs"||Jun 2026|Apr 2026|Jun 2026|3|Big, Inc.; Small`,
    `Tides, "Reefs"||Jun 2027|Jan 2024|Jun 2024|6|Big, Inc.; Small`,
    `Tides, "Reefs"||Jun 2027|Aug 2024|Dec 2025|17|Big, Inc.; Small`,
    `Tides, "Reefs"||Jun 2027|Apr 2027|Jun 2027|3|Big, Inc.; Small`,
    "Peat||Jun 2027|Jan 2022|Dec 2022|12|Big, Inc.; Small",
  ]
  expect read_back([]) == []
}

test "a publisher's title can't run as a formula" {
  journal = journal_with([in_package(1, "2000")], title: "=1+1")
  expect read_back([journal])[0].starts_with("'=1+1|")
}
