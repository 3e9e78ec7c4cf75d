// Looks over a register that didn't come through the forms, for what they would have refused.
import ./edits
import ./entries
import ./journals { Journal, JournalId }
import ./months
import ./name_index { Index, finds, is_match }
import ./notation { Mistake }
import ./register { Register }

pub fn first_mistake(library: Register) -> Text? {
  claim if result is none {
    every id, journal in library.journals {
      has_sound_years(journal) and has_own_names(library, id, journal)
    }
  }

  index = name_index.of(library)
  for _, journal in library.journals {
    invariant every id, done in library.journals {
      _rest.has(id) or has_sound_years(done) and has_own_names(library, id, done)
    }

    check_journal(journal, index) catch mistake { return "{journal.title()}: {mistake.message}" }
  }

  none
}

fn check_journal(journal: Journal, index: Index) {
  claim if succeeds { has_sound_years(journal) }
  claim if succeeds {
    every name in journal.names() {
      every id: JournalId { id == journal.id or not finds(index, name, id) }
    }
  }

  edits.check_dates(journal)
  for holding in journal.holdings { entries.check_ending(holding) }
  for name in journal.names() {
    if index.find(name).any(id => id != journal.id) {
      fail Mistake { message: "Another journal has its title or ISSN." }
    }
  }
}

spec fn has_sound_years(journal: Journal) -> Bool {
  (journal.began else months.earliest) <= (journal.ceased else months.latest)
    and every holding in journal.holdings {
      not (holding.source is :owned(_) and holding.years.has(months.latest))
    }
}

spec fn has_own_names(library: Register, id: JournalId, journal: Journal) -> Bool {
  every other: JournalId {
    other == id
      or not is_match(library, other, journal.first_name)
        and every rename in journal.renames { not is_match(library, other, rename.name) }
  }
}
