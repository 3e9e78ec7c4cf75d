// A journal's coverage in one line: how safely each month is held.
import ./axis { Axis }
import ./journals { Journal }
import ./months { Month }
import ./runs { Run }

// A month is in just one of these, which is the safest that applies.
pub data Overview { owned: Run, shelved: Run, licensed: Run, missing: Run }

pub fn of(journal: Journal, today: Month) -> Overview {
  owned = journal.supplied_where(today, holding => holding.source is :owned(_))
  shelved = journal.supplied_where(today, holding => holding.source is :shelf(_)).minus(owned)
  licensed = journal.readable(today).minus(owned).minus(shelved)
  Overview { owned, shelved, licensed, missing: journal.missing(today) }
}

// An axis on which all of these journals fit, up to today.
pub fn axis_for(all: [Journal], today: Month) -> Axis {
  axis.covering(all.filter_map(journal => journal.first_known()).min() else today, today)
}
