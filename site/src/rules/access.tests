import ./helpers { in_months, in_package, in_years, journal_with, month, on_shelf }
import ./notation { read_run, run_text }

test "a year with a hole in it is only partly readable" {
  journal = Journal {
    ..journal_with([on_shelf("1980-Jun 1983, Aug 1983-1990")]),
    began: month("1975"),
  }

  today = month("Mar 2027")
  expect ["1982", "1983", "Jul 1983", "1974", "2028"].map(
    it => verdict(journal, read_run(it), today)
  ) == [Verdict.readable, :partly, :unreadable, :unpublished, :unpublished]
  expect run_text(unreadable(journal, read_run("1983"), today)) == "Jul 1983"
}

test "this year is readable if all of it that has come out is" {
  journal = journal_with([in_package(1, "2000-")])
  expect verdict(journal, read_run("2027"), month("Mar 2027")) == :readable
}

test "each package that withholds the cited months says when it will open them" {
  journal = journal_with([
    in_package(1, "2000-", withholds: in_months(18)),
    in_package(2, "2000-", withholds: in_years(3)),
    in_package(3, "2000-2010", withholds: in_years(3)),
  ])

  (cited, today) = (read_run("2025"), month("Mar 2027"))
  expect routes(journal, cited, today).map(it => run_text(it.months)) == ["Jan–Sep 2025"]
  expect waits(journal, cited, today)
      .map(it => "{run_text(it.months)} from {months.text(it.opens)}")
    == ["Oct–Dec 2025 from Apr 2027", "2025 from Jan 2028"]
}

test "a month that leaves a rolling window before its embargo lifts isn't waited for" {
  journal =
    journal_with([in_package(1, "2000-", withholds: in_months(6), offers_only: in_years(1))])
  shown = [("2026-2027", "Mar 2027"), ("2027", "Sep 2027"), ("Aug 2027", "Sep 2027")].map(
    ((cited, today)) => waits(journal, read_run(cited), month(today))
      .map(it => "{run_text(it.months)} from {months.text(it.opens)}")
      .join("")
  )

  expect shown == ["Jan–Mar 2027 from Jul 2027", "Apr–Jun 2027 from Oct 2027", ""]
}
