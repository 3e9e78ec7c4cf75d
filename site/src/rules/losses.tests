import ./helpers { in_months, in_package, in_years, journal_with, month, on_shelf, owned }
import ./holdings { Holding, Terms, Wall }
import ./notation { run_text }

fn ids(numbers: [Int]) -> List<PackageId> { numbers.map(number => PackageId(number)) }

fn only_loss(journal: Journal, canceled: [Int]) -> Loss {
  [loss] = report([journal], ids(canceled), month("Jun 2026")) else panic("there's no loss")
  loss
}

test "two packages that each lose nothing alone lose their shared years together" {
  journal = journal_with([in_package(1, "1990-2010"), in_package(2, "1990-2010")])
  today = month("Jun 2026")
  expect report([journal], ids([1]), today).is_empty()
  expect report([journal], ids([2]), today).is_empty()
  expect run_text(only_loss(journal, [1, 2]).now) == "1990–2010"
  expect run_text(lost_only_together(journal, ids([1, 2]), today)) == "1990–2010"
  expect at_stake([journal], PackageId(2), [], today).now == Tally { months: 0, journals: 0 }
  expect at_stake([journal], PackageId(2), ids([1]), today).now
    == Tally { months: 252, journals: 1 }
}

test "owned and shelved years split a loss, and their gaps are part of it" {
  journal =
    journal_with([in_package(1, "1990-2010"), owned("2000-2004"), on_shelf("1985-1992, 1994")])
  expect run_text(only_loss(journal, [1]).now) == "1993, 1995–1999, 2005–2010"
}

test "next year an embargo has let some months back, and new ones are lost" {
  journal = journal_with([in_package(1, "2000-"), in_package(2, "2000-", withholds: in_months(18))])
  loss = only_loss(journal, [1])
  expect run_text(loss.now) == "Jan 2025–Jun 2026"
  expect run_text(loss.next_year) == "Jan 2026–Jun 2027"

  moved = loss.movement(ids([1]), month("Jun 2026"))
  expect [moved.returns, moved.expires, moved.grows].map(run_text)
    == ["2025", "", "Jul 2026–Jun 2027"]
}

test "a cancellation that's free today loses a year when the other window rolls on" {
  journal =
    journal_with([in_package(1, "2022-2024"), in_package(2, "2000-", offers_only: in_years(5))])
  loss = only_loss(journal, [1])
  expect loss.now.is_empty() and run_text(loss.next_year) == "2022"
  expect totals([loss]) == Totals {
    now: Tally { months: 0, journals: 0 },
    next_year: Tally { months: 12, journals: 1 },
  }
}

test "what a canceled window would have dropped anyway isn't blamed on canceling" {
  loss = only_loss(journal_with([in_package(1, "2000-2024", offers_only: in_years(5))]), [1])
  expect run_text(loss.now) == "2022–2024" and run_text(loss.next_year) == "2023–2024"

  moved = loss.movement(ids([1]), month("Jun 2026"))
  expect moved.returns.is_empty() and run_text(moved.expires) == "2022"
}

// The rest compares the rules with a model that asks about one month at a time, in a small world
// of four years. Sources 0 to 2 are packages, 3 is a shelf and 4 is owned.
const start = 2020 * 12

type Offset = Int where 0 <= it <= 47
type Source = Int where 0 <= it <= 4
type Length = Int where 0 <= it <= 14
data Line { source: Source, from: Offset, to: Offset, withheld: Length, years_kept: Source }

fn Line.holding(self) -> Holding {
  years = runs.between(start + @from, start + @to)
  if @source == 3 { return Holding { source: :shelf(""), years } }
  if @source == 4 { return Holding { source: :owned(""), years } }

  withholds = if @withheld > 0 { in_months(@withheld) } else { none }
  offers_only = if @years_kept > 0 { in_years(@years_kept) } else { none }
  Holding { source: :package(Terms { package: PackageId(@source), withholds, offers_only }), years }
}

fn Line.has(self, offset: Int, today: Int) -> Bool {
  is_inside_walls =
    offset <= today - @withheld and (@years_kept == 0 or offset / 12 > today / 12 - @years_kept)
  @from <= offset <= min(@to, today) and (@source >= 3 or is_inside_walls)
}

fn model_loss(lines: [Line], canceled: [Source], today: Int) -> Int {
  var count = 0
  for offset in 0..=today {
    having = lines.filter(line => line.has(offset, today))
    if having.size > 0 and having.all(line => line.source < 3 and canceled.has(line.source)) {
      count += 1
    }
  }

  count
}

test "totals agree with asking about each month" (
  library: List<List<Line>>,
  canceled: List<Source>,
  today: Offset,
) {
  all = library.map(lines => journal_with(lines.map(line => line.holding())))
  chosen = canceled.map(it => PackageId(it))
  found = totals(report(all, chosen, start + today))
  expect found.now.months == library.sum(lines => model_loss(lines, canceled, today))
  expect found.now.journals == library.count(lines => model_loss(lines, canceled, today) > 0)
  expect found.next_year.months == library.sum(lines => model_loss(lines, canceled, today + 12))

  (more, fewer) = (canceled + [0], canceled.filter(it => it != 0))
  stake = at_stake(all, PackageId(0), chosen, start + today)
  for (shown, on) in [(stake.now, Int(today)), (stake.next_year, today + 12)] {
    expect shown.months
      == library.sum(lines => model_loss(lines, more, on) - model_loss(lines, fewer, on))
  }
}
