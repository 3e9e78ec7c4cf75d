// What a change to the register would leave open to cancellation.
import ./journals { Journal, JournalId, can_read, is_published }
import ./losses { Tally }
import ./months { Month }
import ./register { Register }
import ./runs { Run, count_of }

// One journal's months that stop being safe, and those of them that then can't be read at all.
pub data Exposure { key id: JournalId, title: Text, exposed: Run, unreadable: Run }

// A month is safe if it has come out, and is owned or on a shelf.
pub spec fn is_safe(journal: Journal, month: Month, today: Month) -> Bool {
  is_published(journal, month, today) and any holding in journal.holdings {
    holding.source is :owned(_) | :shelf(_) and holding.years.has(month)
  }
}

// That's the same as being readable with every package canceled.
pub proof fn safe_outlasts_every_package(library: Register, month: Month, today: Month) {
  claim every _, journal in library.journals {
    is_safe(journal, month, today) == can_read(journal, month, today, library.packages.keys())
  }
}

fn safe(journal: Journal, today: Month) -> Run {
  claim every month: Month { result.has(month) == is_safe(journal, month, today) }

  lasting = journal.holdings.filter(holding => holding.source is not :package(_))
  runs.union(lasting.map(holding => holding.years)).shared_with(journal.published(today))
}

// Whether the `shown` stretches are just the months that stop being safe, with each journal once,
// and tell truly which can't be read afterwards.
pub spec fn tells(shown: [Exposure], before: Register, after: Register, today: Month) -> Bool {
  (every it in shown { is_true(it, before, after, today) })
    and (every id, journal in before.journals {
      shown.any(it => it.id == id) or stays_safe(journal, after, today)
    })
    and every later in 0..shown.size {
      every earlier in 0..later { shown[earlier].id != shown[later].id }
    }
}

spec fn is_true(shown: Exposure, before: Register, after: Register, today: Month) -> Bool {
  before.journals.get(shown.id) is some(journal)
    and after.journals.get(shown.id) is some(kept)
    and describes(shown, journal, kept, today)
}

spec fn describes(shown: Exposure, journal: Journal, kept: Journal, today: Month) -> Bool {
  (any month: Month { shown.exposed.has(month) }) and every month: Month {
    shown.exposed.has(month) == (is_safe(journal, month, today) and not is_safe(kept, month, today))
      and shown.unreadable.has(month)
        == (shown.exposed.has(month) and not can_read(kept, month, today, []))
  }
}

spec fn stays_safe(journal: Journal, after: Register, today: Month) -> Bool {
  after.journals.get(journal.id) is some(kept) and every month: Month {
    if is_safe(journal, month, today) { is_safe(kept, month, today) }
  }
}

pub fn exposures(before: Register, after: Register, today: Month) -> List<Exposure> {
  proved require every id, _ in before.journals { after.journals.has(id) }

  claim tells(result, before, after, today)

  var found = List<Exposure>()
  for id, journal in before.journals {
    invariant every it in found { not _rest.has(it.id) and is_true(it, before, after, today) }

    kept = after.journals.get(id) else panic("the journal has gone")
    if exposure_of(journal, kept, today) is some(exposure) { found.push(exposure) }
  }

  found
}

fn exposure_of(journal: Journal, kept: Journal, today: Month) -> Exposure? {
  claim if result is some(shown) {
    shown.id == journal.id and describes(shown, journal, kept, today)
  } else {
    every month: Month {
      if is_safe(journal, month, today) { is_safe(kept, month, today) }
    }
  }

  // Most journals aren't touched, and need no arithmetic.
  if kept == journal { return none }

  exposed = safe(journal, today).minus(safe(kept, today))
  if exposed.is_empty() { return none }
  Exposure {
    id: journal.id,
    title: journal.title(),
    exposed,
    unreadable: exposed.minus(kept.readable(today)),
  }
}

pub data Totals { exposed: Tally, unreadable: Tally }

pub fn totals(all: [Exposure]) -> Totals {
  claim result.exposed.months == all.sum(it => count_of(it.exposed))
  claim result.exposed.journals == all.count(it => count_of(it.exposed) > 0)
  claim result.unreadable.months == all.sum(it => count_of(it.unreadable))
  claim result.unreadable.journals == all.count(it => count_of(it.unreadable) > 0)

  Totals {
    exposed: losses.tally(all.map(it => it.exposed)),
    unreadable: losses.tally(all.map(it => it.unreadable)),
  }
}
