// Joins two records that turn out to be one journal, before and after a change of name.
import ./holdings { Holding, PackageId }
import ./journals { Journal, Rename, can_read, is_published }
import ./months { Month }

pub fn joined(earlier: Journal, later: Journal, since: Month) -> Journal {
  Journal {
    ..earlier,
    renames: earlier.renames + [Rename { since, name: later.first_name }] + later.renames,
    ceased: later.ceased,
    holdings: within_life(earlier) + within_life(later),
  }
}

// A run "to the present" of a title that has ceased mustn't spread over its successor's years.
fn within_life(journal: Journal) -> List<Holding> {
  life = journal.published(months.latest)
  journal.holdings
    .map(it => Holding { ..it, years: it.years.shared_with(life) })
    .filter(it => not it.years.is_empty())
}

// While the joined journal was published, it has just the months that one of the records had.
pub proof fn joining_keeps_coverage(
  earlier: Journal,
  later: Journal,
  since: Month,
  month: Month,
  today: Month,
  canceled: [PackageId],
) {
  claim if is_published(joined(earlier, later, since), month, today) {
    can_read(joined(earlier, later, since), month, today, canceled)
      == (can_read(earlier, month, today, canceled) or can_read(later, month, today, canceled))
  }
}
