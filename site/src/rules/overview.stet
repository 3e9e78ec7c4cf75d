// A journal's coverage in one line: how safely each month is held.
import ./axis { Axis }
import ./journals { Journal, can_read, is_expected, is_published }
import ./months { Month }
import ./runs { Run }

// A month is in just one of these, which is the safest that applies.
pub data Overview { owned: Run, shelved: Run, licensed: Run, missing: Run }

pub fn of(journal: Journal, today: Month) -> Overview {
  // No bar lies over a gap or over another bar, and no month that can be read is left blank.
  claim every month: Month {
    Int(result.owned.has(month)) + Int(result.shelved.has(month)) + Int(result.licensed.has(month))
      == Int(can_read(journal, month, today, []))
  }

  claim every month: Month {
    result.missing.has(month)
      == (is_expected(journal, month)
        and is_published(journal, month, today)
        and not can_read(journal, month, today, []))
  }

  // A month is drawn as safe from cancellation just when it's owned or on a shelf.
  claim every month: Month {
    if is_published(journal, month, today) {
      result.owned.has(month)
          == journal.holdings.any(it => it.source is :owned(_) and it.years.has(month))
        and (result.owned.has(month) or result.shelved.has(month))
          == journal.holdings.any(it => it.source is not :package(_) and it.years.has(month))
    }
  }

  owned = journal.supplied_where(today, holding => holding.source is :owned(_))
  shelved = journal.supplied_where(today, holding => holding.source is :shelf(_)).minus(owned)
  licensed = journal.readable(today).minus(owned).minus(shelved)
  Overview { owned, shelved, licensed, missing: journal.missing(today) }
}

// An axis on which all of these journals fit, up to today.
pub fn axis_for(all: [Journal], today: Month) -> Axis {
  // No gap, and no month that can be read, falls off either end.
  claim every journal in all {
    every month: Month {
      if is_expected(journal, month) and month <= today or can_read(journal, month, today, []) {
        result.has(month)
      }
    }
  }

  axis.covering(all.filter_map(journal => journal.first_known()).min() else today, today)
}
