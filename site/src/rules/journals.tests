import ./helpers { in_months, in_package, in_years, journal_with, month, on_shelf, owned }
import ./notation { run_text }

fn readable_in(today: Str, holding: Holding) -> Text {
  run_text(journal_with([holding]).readable(month(today)))
}

test "a wall of months moves every month" {
  holding = in_package(1, "2000-", withholds: in_months(12))
  expect readable_in("Jun 2026", holding) == "Jan 2000–Jun 2025"
  expect readable_in("Jul 2026", holding) == "Jan 2000–Jul 2025"
}

test "a wall of calendar years moves only in January" {
  holding = in_package(1, "2000-", withholds: in_years(2))
  expect readable_in("Jan 2026", holding) == "2000–2024"
  expect readable_in("Dec 2026", holding) == "2000–2024"
  expect readable_in("Jan 2027", holding) == "2000–2025"
}

test "a rolling window drops its oldest months, and may withhold its latest too" {
  holding = in_package(1, "2000-", withholds: in_months(1), offers_only: in_years(5))
  expect readable_in("Jun 2026", holding) == "Jan 2022–May 2026"
  expect readable_in("Jun 2002", holding) == "Jan 2000–May 2002"
}

test "a wall doesn't shorten years that ended long before it" {
  expect readable_in("Jun 2026", in_package(1, "2000-2010", withholds: in_years(3))) == "2000–2010"
}

test "a wall longer than the run leaves nothing" {
  expect readable_in("Jun 2026", in_package(1, "2000-", withholds: in_years(999))) == ""
}

test "only months that were published can be read, or be missing" {
  journal = Journal {
    ..journal_with([in_package(1, "1980-1991, 1995-")]),
    began: month("1990"),
    ceased: month("Mar 2010"),
  }

  expect run_text(journal.readable(month("Jun 2026"))) == "1990–1991, Jan 1995–Mar 2010"
  expect run_text(journal.missing(month("Jun 2026"))) == "1992–1994"
}

test "one holding fills only the part of another's gap that it has" {
  journal = journal_with([on_shelf("1970-1979, 1985-1989"), owned("1980-Nov 1984")])
  expect run_text(journal.missing(month("Feb 1990"))) == "Dec 1984, Jan–Feb 1990"
}

test "a journal has the name that it had at the time, however the renames were entered" {
  renames = [
    Rename { since: month("2010"), name: Name { title: "Third" } },
    Rename { since: month("Jul 1995"), name: Name { title: "Second" } },
  ]

  journal = Journal { ..journal_with([], title: "First"), renames }
  expect journal.names().map(name => name.title) == ["First", "Second", "Third"]
  expect journal.name_in(month("Jun 1995")).title == "First"
  expect journal.name_in(month("Jul 1995")).title == "Second"
  expect journal.title() == "Third"
}

test "all of an open run's months from before the journal began are pointed out" {
  stray = ["1980-", "1995-", "2015-", "1985-2012"].map(
    years => run_text(
      Journal {
        ..journal_with([on_shelf(years)]),
        began: month("1990"),
        ceased: month("Dec 2010"),
      }.stray()
    )
  )

  expect stray == ["1980–1989", "", "Jan 2015", "1985–1989, 2011–2012"]
}
