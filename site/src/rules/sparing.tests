import ./helpers { in_months, in_package, in_years, journal_with, month, on_shelf, owned }
import ./holdings { Holding, Terms }
import ./register { Money }
import ./runs

// The packages' ids count from 0.
fn priced(prices: [u16]) -> List<Package> {
  List.filled_by(prices.size, id => Package {
    id: PackageId(id),
    name: "Package {id}",
    yearly_price: Money.units(prices[id]),
  })
}

fn numbers(packages: [Package]) -> List<Int> { packages.map(it => Int(it.id)) }

fn press(held: [Holding], prices: [u16], before: [Int] = []) -> Outcome {
  var ticked = before.map(id => PackageId(id))
  tick_spare(edit ticked, [journal_with(held)], priced(prices), month("Jun 2026"))
}

test "of two packages that cover for each other, the dearer is ticked, or else the first" {
  twins = [in_package(0, "1990-2010"), in_package(1, "1990-2010")]
  expect numbers(press(twins, [100, 101]).spared) == [1]
  expect numbers(press(twins, [100, 100]).spared) == [0]
  expect press(twins, [100, 101], before: [0]).spared.is_empty()
}

test "the most expensive is tried first, though two cheaper ones would save more" {
  held = [in_package(0, "1990-1999"), in_package(1, "2000-2009"), in_package(2, "1990-2009")]
  expect numbers(press(held, [600, 600, 1000]).spared) == [2]
  expect numbers(press(held, [600, 600, 1000], before: [1]).spared) == [0]
}

test "one month keeps a package, whether it's lost only today or only next year" {
  for (years, other) in [
    ("2000-May 2026", in_package(1, "2000-", withholds: in_months(2))),
    ("Dec 2022-2024", in_package(1, "2000-", offers_only: in_years(5))),
  ] {
    expect press([in_package(0, years), other], [100, 0]).spared.is_empty()
    expect numbers(press([in_package(0, years), other, on_shelf("2000-")], [100, 0]).spared) == [0]
  }
}

test "a package that's free is left alone, and goes on covering for the others" {
  held = [in_package(0, "1990"), in_package(1, "1990")]
  expect press(held, [0, 1]) == Outcome { spared: priced([0, 1])[1..], without_years: [] }
  expect press(held + [owned("1990")], [0, 0]) == Outcome { spared: [], without_years: [] }
}

test "unticked packages with no years are named, even if they're free or have an empty holding" {
  hollow = Holding { ..in_package(1, "1990"), years: runs.empty() }
  outcome = press([hollow], [0, 100, 200, 300], before: [2])
  expect outcome.spared.is_empty() and numbers(outcome.without_years) == [3, 1, 0]
  expect press([], []) == Outcome { spared: [], without_years: [] }
}

// The rest compares the rule with a model that asks about one month at a time. The world has four
// years, and lines of whole years so that they often cover each other. Source 4 is a shelf.
const start = 2020 * 12

type Offset = Int where 0 <= it <= 47
type Few = Int where 0 <= it <= 3
type Source = Int where 0 <= it <= 4
data Line { source: Source, from: Few, to: Few, withheld: Few, years_kept: Few }
type Lines = List<Line> where it.size <= 8
type Library = List<Lines> where it.size <= 3

fn Line.holding(self) -> Holding {
  years = runs.between(start + @from * 12, start + @to * 12 + 11)
  if @source == 4 { return Holding { source: :shelf(""), years } }

  withholds = if @withheld > 0 { in_months(@withheld) } else { none }
  offers_only = if @years_kept > 0 { in_years(@years_kept) } else { none }
  Holding { source: :package(Terms { package: PackageId(@source), withholds, offers_only }), years }
}

fn Line.has(self, offset: Int, today: Int) -> Bool {
  is_inside_walls =
    offset <= today - @withheld and (@years_kept == 0 or offset / 12 > today / 12 - @years_kept)
  @from <= offset / 12 <= @to and (@source == 4 or is_inside_walls)
}

// How many months can be read today, and how many next year, added together.
fn model_readable(library: [Lines], canceled: [Int], today: Int) -> Int {
  var count = 0
  for lines in library {
    for on in [today, today + 12] {
      for offset in 0..=on {
        if lines.any(line => line.has(offset, on) and not canceled.has(line.source)) { count += 1 }
      }
    }
  }

  count
}

test "a press agrees with asking about each month, and a second ticks nothing" (
  library: Library,
  prices: [Few; 4],
  first_tick: Few?,
  today: Offset,
) {
  before: List<Int> = if first_tick is some(id) { [id] } else { [] }
  var spared = List<Int>(), without_years = List<Int>()
  for price in reverse 0..=3 {
    for id in 0..4 {
      if prices[id] != price or before.has(id) { continue }
      if not library.any(lines => lines.any(line => line.source == id and line.from <= line.to)) {
        without_years.push(id)
      } else if price > 0
          and model_readable(library, before + spared + [id], today)
            == model_readable(library, before, today) {
        spared.push(id)
      }
    }
  }

  all = library.map(lines => journal_with(lines.map(line => line.holding())))
  packages = priced(prices.map(price => u16(price)))
  var ticked = before.map(id => PackageId(id))
  for expected in [spared, []] {
    outcome = tick_spare(edit ticked, all, packages, start + today)
    expect numbers(outcome.spared) == expected and numbers(outcome.without_years) == without_years
    expect ticked.map(id => Int(id)) == before + spared
  }
}
