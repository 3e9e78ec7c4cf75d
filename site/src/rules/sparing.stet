// Which packages can be canceled at no cost to readers. They're tried one at a time, and each
// that's taken counts as canceled for the rest, so two of them never cover for each other.
import ./holdings { PackageId }
import ./journals { Journal }
import ./losses { is_lost }
import ./months { Month }
import ./register { Package }
import ./runs

// `spared` are the packages that were newly ticked, and `without_years` the unticked ones that have
// no years recorded.
pub data Outcome { spared: List<Package>, without_years: List<Package> }

// Adds to the ticks each package that would lose nothing more. The most expensive is tried and
// named first, and those of one price keep the order of `packages`.
pub fn tick_spare(
  edit ticked: List<PackageId>,
  all: [Journal],
  packages: [Package],
  today: Month,
) -> Outcome {
  // No tick is taken away, and the outcome names just those that were added.
  claim ticked == old ticked + result.spared.map(it => it.id)
  claim every package in result.spared {
    packages.has(package) and not (old ticked).has(package.id) and is_worth_trying(all, package)
  }

  claim loses_the_same(all, old ticked, ticked, today)

  // Nothing that could be spared is left.
  claim every package in packages {
    if is_worth_trying(all, package) and not ticked.has(package.id) {
      is_needed(all, package.id, ticked, today)
    }
  }

  claim every package: Package {
    result.without_years.has(package)
      == (packages.has(package) and not ticked.has(package.id) and not has_years(all, package.id))
  }

  claim is_by_price(result.spared) and is_by_price(result.without_years)

  by_price = packages.sorted_by(package => -package.yearly_price.units)
  var spared = List<Package>()
  for at, package in by_price {
    invariant every tried in by_price[..at] {
      if is_worth_trying(all, tried) and not ticked.has(tried.id) {
        is_needed(all, tried.id, ticked, today)
      }
    }

    if ticked.has(package.id) or package.yearly_price == 0 { continue }
    if is_recorded(all, package.id) and can_spare(all, package.id, ticked, today) {
      ticked.push(package.id)
      spared.push(package)
    }
  }

  without_years = by_price.filter(it => not ticked.has(it.id) and not is_recorded(all, it.id))
  Outcome { spared, without_years }
}

// A second press, with nothing changed in between, ticks nothing more. This is a function since a
// claim can't make a call that edits.
pub fn second_press_ticks_nothing(
  take ticked: List<PackageId>,
  all: [Journal],
  packages: [Package],
  today: Month,
) -> Bool {
  claim result

  _ = tick_spare(edit ticked, all, packages, today)
  tick_spare(edit ticked, all, packages, today).spared.is_empty()
}

spec fn is_worth_trying(all: [Journal], package: Package) -> Bool {
  package.yearly_price > 0 and has_years(all, package.id)
}

spec fn has_years(all: [Journal], package: PackageId) -> Bool {
  any journal in all {
    any holding in journal.holdings {
      holding.source is :package(terms)
        and terms.package == package
        and any month: Int { holding.years.has(month) }
    }
  }
}

// Whether two selections lose the very same months, today and next year.
spec fn loses_the_same(all: [Journal], a: [PackageId], b: [PackageId], today: Month) -> Bool {
  later = months.a_year_after(today)
  every journal in all {
    every month: Month {
      is_lost(journal, month, a, today) == is_lost(journal, month, b, today)
        and is_lost(journal, month, a, later) == is_lost(journal, month, b, later)
    }
  }
}

// Whether canceling this package too would lose another month, today or next year.
spec fn is_needed(all: [Journal], package: PackageId, ticked: [PackageId], today: Month) -> Bool {
  any journal in all {
    loses_more(journal, package, ticked, today)
      or loses_more(journal, package, ticked, months.a_year_after(today))
  }
}

spec fn loses_more(journal: Journal, package: PackageId, ticked: [PackageId], on: Month) -> Bool {
  any month: Month {
    is_lost(journal, month, ticked + [package], on) and not is_lost(journal, month, ticked, on)
  }
}

spec fn is_by_price(packages: [Package]) -> Bool {
  every at in 1..packages.size { packages[at - 1].yearly_price >= packages[at].yearly_price }
}

fn is_recorded(all: [Journal], package: PackageId) -> Bool {
  claim result == has_years(all, package)

  all.any(
    journal => journal.holdings.any(it => it.package() == package and not it.years.is_empty())
  )
}

// Unlike `losses.at_stake`, this stops at the first journal that would lose a month.
fn can_spare(all: [Journal], package: PackageId, ticked: [PackageId], today: Month) -> Bool {
  proved require not ticked.has(package)
  claim result == not is_needed(all, package, ticked, today)

  all.all(
    journal => not journal.is_in(package)
      or is_covered(journal, package, ticked, today)
        and is_covered(journal, package, ticked, months.a_year_after(today))
  )
}

// Whether each month that the package supplies is also offered by a holding that stays.
fn is_covered(journal: Journal, package: PackageId, ticked: [PackageId], on: Month) -> Bool {
  proved require not ticked.has(package)
  claim result == not loses_more(journal, package, ticked, on)

  canceled = ticked + [package]
  staying = journal.holdings.filter(it => not journals.is_canceled(it, canceled))
  kept = runs.union(staying.map(it => it.offered(on)))
  prove every month: Month {
    if kept.has(month) and journals.is_published(journal, month, on) {
      journals.can_read(journal, month, on, canceled)
    }
  }

  for at, holding in journal.holdings {
    invariant every seen in journal.holdings[..at] {
      every month: Month {
        if seen.package() == package
            and holdings.offers(seen, month, on)
            and journals.is_published(journal, month, on) {
          kept.has(month)
        }
      }
    }

    if holding.package() != package { continue }
    uncovered = holding.offered(on).minus(kept)
    if uncovered.is_empty() { continue }
    if uncovered.shared_with(journal.published(on)).stretches.first() is some(lost) {
      prove is_lost(journal, lost.first, canceled, on)
        and not is_lost(journal, lost.first, ticked, on)
      return false
    }
  }

  true
}
