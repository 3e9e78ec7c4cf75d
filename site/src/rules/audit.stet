// Looks over a register that didn't come through the forms, for what they would have refused.
import ./journals { Journal, JournalId }
import ./months
import ./name_index { is_match }
import ./register { Register }

pub fn first_mistake(library: Register) -> Text? {
  claim if result is none {
    every id, journal in library.journals {
      has_sound_years(journal) and has_own_names(library, id, journal)
    }
  }

  none
}

spec fn has_sound_years(journal: Journal) -> Bool {
  (journal.began else months.earliest) <= (journal.ceased else months.latest)
    and every holding in journal.holdings {
      not (holding.source is :owned(_) and holding.years.has(months.latest))
    }
}

spec fn has_own_names(library: Register, id: JournalId, journal: Journal) -> Bool {
  every other: JournalId {
    other == id
      or not is_match(library, other, journal.first_name)
        and every rename in journal.renames { not is_match(library, other, rename.name) }
  }
}
