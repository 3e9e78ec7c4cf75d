// Where the months that a citation names can be read today.
import ./holdings { Holding, is_withheld, offers, opens_in }
import ./journals { Journal, can_read, is_published }
import ./months { Month }
import ./runs { Run }

// A citation often gives just a year, so it may be only `partly` readable.
pub type Verdict = readable | partly | unreadable | unpublished

pub fn verdict(journal: Journal, cited: Run, today: Month) -> Verdict {
  // One missing month is enough to keep a year from being called readable.
  claim every month: Month {
    if cited.has(month) and is_published(journal, month, today) {
      if can_read(journal, month, today, []) {
        result is :readable | :partly
      } else {
        result is :partly | :unreadable
      }
    }
  }

  claim (result is :readable | :partly)
    == any month: Month { cited.has(month) and can_read(journal, month, today, []) }

  // Nobody is warned off a year unless a month of it has really come out and can't be read.
  claim (result is :partly | :unreadable) == any month: Month {
    cited.has(month)
      and is_published(journal, month, today)
      and not can_read(journal, month, today, [])
  }

  if cited.shared_with(journal.readable(today)).is_empty() {
    if cited.shared_with(journal.published(today)).is_empty() { :unpublished } else { :unreadable }
  } else {
    if unreadable(journal, cited, today).is_empty() { :readable } else { :partly }
  }
}

pub fn unreadable(journal: Journal, cited: Run, today: Month) -> Run {
  claim every month: Month {
    result.has(month)
      == (cited.has(month)
        and is_published(journal, month, today)
        and not can_read(journal, month, today, []))
  }

  cited.shared_with(journal.published(today)).minus(journal.readable(today))
}

// A holding, and the cited months that it supplies.
pub data Route { holding: Holding, months: Run }

pub fn routes(journal: Journal, cited: Run, today: Month) -> List<Route> {
  claim every route in result { not route.months.is_empty() }
  claim every route in result {
    journal.holdings.has(route.holding) and every month: Month {
      route.months.has(month)
        == (cited.has(month)
          and is_published(journal, month, today)
          and offers(route.holding, month, today))
    }
  }

  claim every holding in journal.holdings {
    every month: Month {
      if cited.has(month)
          and is_published(journal, month, today)
          and offers(holding, month, today) {
        any route in result { route.holding == holding }
      }
    }
  }

  journal.holdings.filter_map(holding => route_through(journal, holding, cited, today))
}

fn route_through(journal: Journal, holding: Holding, cited: Run, today: Month) -> Route? {
  supplied = journal.supplied_by(holding, today).shared_with(cited)
  if supplied.is_empty() { none } else { Route { holding, months: supplied } }
}

// Cited months that a package is withholding and will offer later, and when it will offer the
// first.
pub data Wait { holding: Holding, months: Run, opens: Month }

pub fn waits(journal: Journal, cited: Run, today: Month) -> List<Wait> {
  claim every wait in result {
    journal.holdings.has(wait.holding) and every month: Month {
      wait.months.has(month)
        == (cited.has(month)
          and is_published(journal, month, today)
          and is_awaited(wait.holding, month, today))
    }
  }

  // The date that's promised is still to come, and is when the first of those months opens.
  claim every wait in result {
    wait.months.stretches.first() is some(stretch)
      and today < wait.opens
      and opens_in(wait.holding, stretch.first, wait.opens)
  }

  claim every holding in journal.holdings {
    every month: Month {
      if cited.has(month)
          and is_published(journal, month, today)
          and is_awaited(holding, month, today) {
        any wait in result { wait.holding == holding }
      }
    }
  }

  wanted = cited.shared_with(journal.published(today))
  journal.holdings.filter_map(holding => wait_for(holding, wanted, today))
}

spec fn is_awaited(holding: Holding, month: Month, today: Month) -> Bool {
  is_withheld(month, holding.source, today) and any later: Month { offers(holding, month, later) }
}

fn wait_for(holding: Holding, wanted: Run, today: Month) -> Wait? {
  claim every month: Month {
    (result is some(wait) and wait.months.has(month))
      == (wanted.has(month) and is_awaited(holding, month, today))
  }

  claim if result is some(wait) {
    wait.holding == holding
      and wait.months.stretches.first() is some(stretch)
      and today < wait.opens
      and opens_in(holding, stretch.first, wait.opens)
  }

  // A rolling window may drop a month before its embargo lifts.
  withheld = holding.withheld(today).shared_with(wanted)
  awaited = withheld.filter(month => holding.opens(month) is not none)
  opens = try holding.opens((try awaited.stretches.first()).first)
  Wait { holding, months: awaited, opens }
}
