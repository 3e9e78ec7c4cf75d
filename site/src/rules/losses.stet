// What canceling a selection of packages would lose. A loss is always worked out for the whole
// selection at once, and never by adding up what each package would lose alone.
import ./axis { Axis }
import ./holdings { PackageId, offers }
import ./journals { Journal, can_read, is_published }
import ./months { Month }
import ./runs { Run, count_of }

// The months that could be read in the month `on` with every package kept, and can't be without
// the canceled ones.
pub fn lost(journal: Journal, canceled: [PackageId], on: Month) -> Run {
  claim every month: Month { result.has(month) == is_lost(journal, month, canceled, on) }
  claim count_of(result) == months_lost(journal, canceled, on)

  journal.readable(on).minus(journal.readable(on, canceled))
}

pub spec fn is_lost(journal: Journal, month: Month, canceled: [PackageId], on: Month) -> Bool {
  can_read(journal, month, on, []) and not can_read(journal, month, on, canceled)
}

// The figures on the page, as they'd be counted by hand: one journal and one month at a time.
spec fn months_lost(journal: Journal, canceled: [PackageId], on: Month) -> Int {
  months.all().count(month => Month.of(month) is some(it) and is_lost(journal, it, canceled, on))
}

spec fn is_tally(tally: Tally, all: [Journal], canceled: [PackageId], on: Month) -> Bool {
  tally.months == all.sum(journal => months_lost(journal, canceled, on))
    and tally.journals == all.count(journal => months_lost(journal, canceled, on) > 0)
}

// A month that's owned, or is on a shelf, can still be read whatever is canceled.
pub proof fn owned_years_survive(journal: Journal, canceled: [PackageId], on: Month, month: Month) {
  claim every holding in journal.holdings {
    if holding.source is :owned(_) | :shelf(_) and holding.years.has(month) {
      not lost(journal, canceled, on).has(month)
        and (if is_published(journal, month, on) { journal.readable(on, canceled).has(month) })
    }
  }
}

// If a month that can be read isn't reported as lost, then something that stays really has it. So
// two canceled packages never cover for each other.
pub proof fn only_what_stays_covers(
  journal: Journal,
  canceled: [PackageId],
  on: Month,
  month: Month,
) {
  claim if journal.readable(on).has(month) and not lost(journal, canceled, on).has(month) {
    any holding in journal.holdings {
      offers(holding, month, on)
        and (if holding.source is :package(terms) { not canceled.has(terms.package) })
    }
  }
}

// Canceling more never makes a loss go away.
pub proof fn more_never_loses_less(
  journal: Journal,
  some_of: [PackageId],
  all_of: [PackageId],
  on: Month,
  month: Month,
) {
  claim if some_of.all(id => all_of.has(id)) and lost(journal, some_of, on).has(month) {
    lost(journal, all_of, on).has(month)
  }
}

pub data Loss { journal: Journal, now: Run, next_year: Run }

// Each journal that would lose anything, either today or in the same month next year.
pub fn report(all: [Journal], canceled: [PackageId], today: Month) -> List<Loss> {
  spec next_year = months.a_year_after(today)
  claim every loss in result {
    all.has(loss.journal)
      and loss.now == lost(loss.journal, canceled, today)
      and loss.next_year == lost(loss.journal, canceled, next_year)
      and not (loss.now.is_empty() and loss.next_year.is_empty())
  }

  claim every journal in all {
    every month: Month {
      if is_lost(journal, month, canceled, today) or is_lost(journal, month, canceled, next_year) {
        any loss in result { loss.journal == journal }
      }
    }
  }

  // Each lost month is in the report once.
  claim result.sum(loss => count_of(loss.now)) == all.sum(it => months_lost(it, canceled, today))
  claim result.sum(loss => count_of(loss.next_year))
    == all.sum(it => months_lost(it, canceled, next_year))
  claim result.count(loss => count_of(loss.now) > 0)
    == all.count(it => months_lost(it, canceled, today) > 0)
  claim result.count(loss => count_of(loss.next_year) > 0)
    == all.count(it => months_lost(it, canceled, next_year) > 0)

  var found = List<Loss>()
  for journal in all {
    if loss_of(journal, canceled, today) is some(loss) { found.push(loss) }
  }

  found
}

fn loss_of(journal: Journal, canceled: [PackageId], today: Month) -> Loss? {
  claim months_lost(journal, canceled, today)
    == if result is some(loss) { count_of(loss.now) } else { 0 }
  claim months_lost(journal, canceled, months.a_year_after(today))
    == if result is some(loss) { count_of(loss.next_year) } else { 0 }

  // Most journals are in none of the canceled packages, and need no arithmetic.
  if not journal.holdings.any(holding => journals.is_canceled(holding, canceled)) { return none }

  now = lost(journal, canceled, today)
  next_year = lost(journal, canceled, months.a_year_after(today))
  if now.is_empty() and next_year.is_empty() { none } else { Loss { journal, now, next_year } }
}

// The lost months that no one of the packages would lose by itself, because another has them too.
pub fn lost_only_together(journal: Journal, canceled: [PackageId], on: Month) -> Run {
  claim every month: Month {
    result.has(month)
      == (is_lost(journal, month, canceled, on)
        and every id in canceled { not is_lost(journal, month, [id], on) })
  }

  lost(journal, canceled, on).minus(runs.union(canceled.map(id => lost(journal, [id], on))))
}

// How the loss moves over the year. `returns` are lost today, but something that stays will offer
// them by then. `expires` are lost today, and the canceled packages would have dropped them anyway.
// `grows` aren't lost today, and will be.
pub data Movement { returns: Run, expires: Run, grows: Run }

pub fn Loss.movement(self, canceled: [PackageId], today: Month) -> Movement {
  spec later = months.a_year_after(today)
  claim every month: Month {
    result.returns.has(month) == (@now.has(month) and can_read(@journal, month, later, canceled))
      and result.grows.has(month) == (@next_year.has(month) and not @now.has(month))
  }

  // A month is only said to roll out anyway if keeping every package wouldn't save it.
  claim if @next_year == lost(@journal, canceled, later) {
    every month: Month {
      result.expires.has(month) == (@now.has(month) and not can_read(@journal, month, later, []))
    }
  }

  readable_later = @journal.readable(months.a_year_after(today), canceled)
  Movement {
    returns: @now.shared_with(readable_later),
    expires: @now.minus(readable_later).minus(@next_year),
    grows: @next_year.minus(@now),
  }
}

// The months that a canceled package supplies today, and that stay because they're owned.
pub fn Loss.owned_through_it(self, canceled: [PackageId], today: Month) -> Run {
  claim every month: Month {
    result.has(month)
      == (is_published(@journal, month, today)
        and @journal.holdings.any(it => it.source is :owned(_) and it.years.has(month))
        and @journal.holdings.any(
          it => journals.is_canceled(it, canceled) and offers(it, month, today)
        ))
  }

  owned = @journal.supplied_where(today, holding => holding.source is :owned(_))
  owned.shared_with(@journal.supplied_where(today, it => journals.is_canceled(it, canceled)))
}

// A number of months, and the number of journals that they're from.
pub data Tally { months: Int, journals: Int }
pub data Totals { now: Tally, next_year: Tally }

pub fn totals(losses: [Loss]) -> Totals {
  claim result.now.months == losses.sum(loss => count_of(loss.now))
  claim result.now.journals == losses.count(loss => count_of(loss.now) > 0)
  claim result.next_year.months == losses.sum(loss => count_of(loss.next_year))
  claim result.next_year.journals == losses.count(loss => count_of(loss.next_year) > 0)

  Totals {
    now: tally(losses.map(loss => loss.now)),
    next_year: tally(losses.map(loss => loss.next_year)),
  }
}

// The totals of a report are those of the whole register.
pub proof fn totals_count_each_lost_month(all: [Journal], canceled: [PackageId], today: Month) {
  spec shown = totals(report(all, canceled, today))
  claim is_tally(shown.now, all, canceled, today)
  claim is_tally(shown.next_year, all, canceled, months.a_year_after(today))
}

pub fn tally(lost_runs: [Run]) -> Tally {
  claim result.months == lost_runs.sum(run => count_of(run))
  claim result.journals == lost_runs.count(run => count_of(run) > 0)

  Tally {
    months: lost_runs.sum(run => run.length()),
    journals: lost_runs.count(run => not run.is_empty()),
  }
}

// What one package is keeping, given that the `others` are canceled: the loss with it canceled too,
// less the loss without.
pub fn at_stake(all: [Journal], package: PackageId, others: [PackageId], today: Month) -> Totals {
  claim is_stake(result.now, all, package, others, today)
  claim is_stake(result.next_year, all, package, others, months.a_year_after(today))

  Totals {
    now: stake_in(all, package, others, today),
    next_year: stake_in(all, package, others, months.a_year_after(today)),
  }
}

// How much the total goes up when the package is ticked, or down when it's unticked.
spec fn is_stake(
  tally: Tally,
  all: [Journal],
  package: PackageId,
  others: [PackageId],
  on: Month,
) -> Bool {
  without = others.filter(id => id != package)
  tally.months
    == all.sum(it => months_lost(it, without + [package], on))
      - all.sum(it => months_lost(it, without, on))
}

fn stake_in(all: [Journal], package: PackageId, others: [PackageId], on: Month) -> Tally {
  claim is_stake(result, all, package, others, on)

  without = others.filter(id => id != package)
  with_it = without + [package]
  var kept = List<Run>()
  for at, journal in all {
    invariant kept.sum(run => count_of(run))
      == all[..at].sum(it => months_lost(it, with_it, on))
        - all[..at].sum(it => months_lost(it, without, on))

    if journal.is_in(package) {
      run = journal.readable(on, without).minus(journal.readable(on, with_it))
      prove count_of(run) == months_lost(journal, with_it, on) - months_lost(journal, without, on)
      kept.push(run)
    } else {
      prove months_lost(journal, with_it, on) == months_lost(journal, without, on)
    }
  }

  tally(kept)
}

// An axis that reaches from the first lost month to the end of next year's losses, so that a short
// recent loss isn't dwarfed by the decades before it.
pub fn Loss.axis(self, today: Month) -> Axis {
  // No lost month falls off either end.
  claim every month: Month {
    if (@now.has(month) or @next_year.has(month)) and month <= months.a_year_after(today) {
      result.has(month)
    }
  }

  first = @now.plus(@next_year).stretches.first()?.first else today
  axis.covering(max(first - 24, months.earliest), months.a_year_after(today))
}
