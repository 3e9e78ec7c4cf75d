// What canceling a selection of packages would lose. A loss is always worked out for the whole
// selection at once, and never by adding up what each package would lose alone.
import ./axis { Axis }
import ./holdings { PackageId, offers }
import ./journals { Journal, can_read, is_published }
import ./months { Month }
import ./runs { Run }

// The months that could be read in the month `on` with every package kept, and can't be without
// the canceled ones.
pub fn lost(journal: Journal, canceled: [PackageId], on: Month) -> Run {
  claim every month: Month { result.has(month) == is_lost(journal, month, canceled, on) }

  journal.readable(on).minus(journal.readable(on, canceled))
}

pub spec fn is_lost(journal: Journal, month: Month, canceled: [PackageId], on: Month) -> Bool {
  can_read(journal, month, on, []) and not can_read(journal, month, on, canceled)
}

// A month that's owned, or is on a shelf, can still be read whatever is canceled.
pub proof fn owned_years_survive(journal: Journal, canceled: [PackageId], on: Month, month: Month) {
  claim every holding in journal.holdings {
    if holding.source is :owned(_) | :shelf(_) and holding.years.has(month) {
      not lost(journal, canceled, on).has(month)
        and (if is_published(journal, month, on) { journal.readable(on, canceled).has(month) })
    }
  }
}

// If a month that can be read isn't reported as lost, then something that stays really has it. So
// two canceled packages never cover for each other.
pub proof fn only_what_stays_covers(
  journal: Journal,
  canceled: [PackageId],
  on: Month,
  month: Month,
) {
  claim if journal.readable(on).has(month) and not lost(journal, canceled, on).has(month) {
    any holding in journal.holdings {
      offers(holding, month, on)
        and (if holding.source is :package(terms) { not canceled.has(terms.package) })
    }
  }
}

// Canceling more never makes a loss go away.
pub proof fn more_never_loses_less(
  journal: Journal,
  some_of: [PackageId],
  all_of: [PackageId],
  on: Month,
  month: Month,
) {
  claim if some_of.all(id => all_of.has(id)) and lost(journal, some_of, on).has(month) {
    lost(journal, all_of, on).has(month)
  }
}

pub data Loss { journal: Journal, now: Run, next_year: Run }

// Each journal that would lose anything, either today or in the same month next year.
pub fn report(all: [Journal], canceled: [PackageId], today: Month) -> List<Loss> {
  spec next_year = months.a_year_after(today)
  claim every loss in result {
    all.has(loss.journal)
      and loss.now == lost(loss.journal, canceled, today)
      and loss.next_year == lost(loss.journal, canceled, next_year)
      and not (loss.now.is_empty() and loss.next_year.is_empty())
  }

  claim every journal in all {
    every month: Month {
      if is_lost(journal, month, canceled, today) or is_lost(journal, month, canceled, next_year) {
        any loss in result { loss.journal == journal }
      }
    }
  }

  all.filter_map(journal => loss_of(journal, canceled, today))
}

fn loss_of(journal: Journal, canceled: [PackageId], today: Month) -> Loss? {
  // Most journals are in none of the canceled packages, and need no arithmetic.
  if not journal.holdings.any(holding => journals.is_canceled(holding, canceled)) { return none }

  now = lost(journal, canceled, today)
  next_year = lost(journal, canceled, months.a_year_after(today))
  if now.is_empty() and next_year.is_empty() { none } else { Loss { journal, now, next_year } }
}

// The lost months that no one of the packages would lose by itself, because another has them too.
pub fn lost_only_together(journal: Journal, canceled: [PackageId], on: Month) -> Run {
  claim every month: Month {
    result.has(month)
      == (is_lost(journal, month, canceled, on)
        and every id in canceled { not is_lost(journal, month, [id], on) })
  }

  lost(journal, canceled, on).minus(runs.union(canceled.map(id => lost(journal, [id], on))))
}

// How the loss moves over the year. `returns` are lost today, but something that stays will offer
// them by then. `expires` are lost today, and the canceled packages would have dropped them anyway.
// `grows` aren't lost today, and will be.
pub data Movement { returns: Run, expires: Run, grows: Run }

pub fn Loss.movement(self, canceled: [PackageId], today: Month) -> Movement {
  readable_later = @journal.readable(months.a_year_after(today), canceled)
  Movement {
    returns: @now.shared_with(readable_later),
    expires: @now.minus(readable_later).minus(@next_year),
    grows: @next_year.minus(@now),
  }
}

// The months that a canceled package supplies today, and that stay because they're owned.
pub fn Loss.owned_through_it(self, canceled: [PackageId], today: Month) -> Run {
  owned = @journal.supplied_where(today, holding => holding.source is :owned(_))
  owned.shared_with(@journal.supplied_where(today, it => journals.is_canceled(it, canceled)))
}

// A number of months, and the number of journals that they're from.
pub data Tally { months: Int, journals: Int }
pub data Totals { now: Tally, next_year: Tally }

pub fn totals(losses: [Loss]) -> Totals {
  Totals {
    now: tally(losses.map(loss => loss.now)),
    next_year: tally(losses.map(loss => loss.next_year)),
  }
}

fn tally(lost_runs: [Run]) -> Tally {
  Tally {
    months: lost_runs.sum(run => run.length()),
    journals: lost_runs.count(run => not run.is_empty()),
  }
}

// What one package is keeping, given that the `others` are canceled: the loss with it canceled too,
// less the loss without.
pub fn at_stake(all: [Journal], package: PackageId, others: [PackageId], today: Month) -> Totals {
  without = others.filter(id => id != package)
  with_it = without + [package]
  carried = all.filter(journal => journal.is_in(package))
  (now, later) = (today, months.a_year_after(today))
  Totals {
    now: tally(carried.map(it => it.readable(now, without).minus(it.readable(now, with_it)))),
    next_year: tally(
      carried.map(it => it.readable(later, without).minus(it.readable(later, with_it)))
    ),
  }
}

// An axis that reaches from the first lost month to the end of next year's losses, so that a short
// recent loss isn't dwarfed by the decades before it.
pub fn Loss.axis(self, today: Month) -> Axis {
  first = @now.plus(@next_year).stretches.first()?.first else today
  axis.covering(max(first - 24, months.earliest), months.a_year_after(today))
}
