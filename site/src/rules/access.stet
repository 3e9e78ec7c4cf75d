// Where the months that a citation names can be read today.
import ./holdings { Holding, offers }
import ./journals { Journal, can_read, is_published }
import ./months { Month }
import ./runs { Run }

// A citation often gives just a year, so it may be only `partly` readable.
pub type Verdict = readable | partly | unreadable | unpublished

pub fn verdict(journal: Journal, cited: Run, today: Month) -> Verdict {
  // One missing month is enough to keep a year from being called readable.
  claim every month: Month {
    if cited.has(month) and is_published(journal, month, today) {
      if can_read(journal, month, today, []) {
        result is :readable | :partly
      } else {
        result is :partly | :unreadable
      }
    }
  }

  claim (result is :readable | :partly)
    == any month: Month { cited.has(month) and can_read(journal, month, today, []) }

  if cited.shared_with(journal.readable(today)).is_empty() {
    if cited.shared_with(journal.published(today)).is_empty() { :unpublished } else { :unreadable }
  } else {
    if unreadable(journal, cited, today).is_empty() { :readable } else { :partly }
  }
}

pub fn unreadable(journal: Journal, cited: Run, today: Month) -> Run {
  claim every month: Month {
    result.has(month)
      == (cited.has(month)
        and is_published(journal, month, today)
        and not can_read(journal, month, today, []))
  }

  cited.shared_with(journal.published(today)).minus(journal.readable(today))
}

// A holding, and the cited months that it supplies.
pub data Route { holding: Holding, months: Run }

pub fn routes(journal: Journal, cited: Run, today: Month) -> List<Route> {
  claim every route in result {
    journal.holdings.has(route.holding) and every month: Month {
      route.months.has(month)
        == (cited.has(month)
          and is_published(journal, month, today)
          and offers(route.holding, month, today))
    }
  }

  claim every holding in journal.holdings {
    every month: Month {
      if cited.has(month)
          and is_published(journal, month, today)
          and offers(holding, month, today) {
        any route in result { route.holding == holding }
      }
    }
  }

  journal.holdings.filter_map(holding => route_through(journal, holding, cited, today))
}

fn route_through(journal: Journal, holding: Holding, cited: Run, today: Month) -> Route? {
  supplied = journal.supplied_by(holding, today).shared_with(cited)
  if supplied.is_empty() { none } else { Route { holding, months: supplied } }
}

// Cited months that a package is withholding, and when it will offer the first of them.
pub data Wait { holding: Holding, months: Run, opens: Month }

pub fn waits(journal: Journal, cited: Run, today: Month) -> List<Wait> {
  wanted = cited.shared_with(journal.published(today))
  journal.holdings.filter_map(holding => wait_for(holding, wanted, today))
}

fn wait_for(holding: Holding, wanted: Run, today: Month) -> Wait? {
  withheld = holding.withheld(today).shared_with(wanted)
  opens = try holding.opens((try withheld.stretches.first()).first)
  Wait { holding, months: withheld, opens }
}
