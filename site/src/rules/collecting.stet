// Imports into a collection, and deletes one. Either may take years that someone relies on, so it
// has a preview, and is refused unless just those years have been accepted.
import ./holdings { CollectionId, Holding }
import ./import_report { Outcome }
import ./importing { holds }
import ./journals { JournalId }
import ./lists { TitleList }
import ./months { Month }
import ./name_index { is_match }
import ./notation { Mistake }
import ./register { Collection, Register }
import ./safety { Exposure, tells }

// `paid` is the last month that's been paid for, which only an owned collection needs.
pub data Import { list: TitleList, paid: Month? }

pub data Preview { outcome: Outcome, exposures: List<Exposure> }

pub fn preview_import(library: Register, chosen: Import, today: Month) -> Preview {
  var changed = library
  outcome = replace_years(edit changed, chosen, today)
  Preview { outcome, exposures: safety.exposures(library, changed, today) }
}

pub fn save_import(edit library: Register, chosen: Import, accepted: [Exposure], today: Month) {
  claim if fails { identical(library, old library) }
  claim if succeeds { tells(accepted, old library, library, today) }
  claim if succeeds and chosen.list.supplier is :collection(id, _) {
    changes_only(id, old library, library) and gives_only(chosen, id, library)
  }

  claim if succeeds and chosen.list.supplier is :collection(_, :owned) {
    chosen.paid is some(paid) and paid / 12 <= today / 12 + 1
  }

  var changed = copy library
  importing.check_usable(replace_years(edit changed, chosen, today), chosen.list.supplier)
  check_accepted(safety.exposures(library, changed, today), accepted)
  library = changed
}

// Whether every journal is still there, with just the holdings that it had outside the collection.
spec fn changes_only(collection: CollectionId, before: Register, after: Register) -> Bool {
  (every id, _ in before.journals { after.journals.has(id) }) and every id: JournalId {
    every holding: Holding {
      holding.collection == collection or holds(after, id, holding) == holds(before, id, holding)
    }
  }
}

// Whether each of the collection's months is stated by a line for its journal, and is paid for if
// it's owned.
spec fn gives_only(chosen: Import, collection: CollectionId, library: Register) -> Bool {
  every id, journal in library.journals {
    every holding in journal.holdings {
      every month: Month {
        if holding.collection == collection and holding.years.has(month) {
          (any line in chosen.list.lines {
            line.holding.years.has(month) and is_match(library, id, line.name)
          }) and (if holding.source is :owned(_) { chosen.paid is some(paid) and month <= paid })
        }
      }
    }
  }
}

fn replace_years(edit library: Register, chosen: Import, today: Month) -> Outcome {
  claim every id, _ in (old library).journals { library.journals.has(id) }
  claim if succeeds and chosen.list.supplier is :collection(id, _) {
    changes_only(id, old library, library)
  }

  claim if succeeds and chosen.list.supplier is :collection(id, _) {
    gives_only(chosen, id, library)
  }

  if chosen.list.supplier is not :collection(_, :owned) {
    return importing.replace_titles(edit library, chosen.list)
  }

  paid = chosen.paid
    else fail Mistake { message: "Enter the year or the month that's been paid through." }
  next_year = months.year_of(today) + 1
  if months.year_of(paid) > next_year {
    fail Mistake { message: "The paid-through date can't be later than next year, {next_year}." }
  }

  importing.replace_titles(edit library, chosen.list.paid_through(paid))
}

pub fn preview_deletion(library: Register, collection: Collection, today: Month) -> List<Exposure> {
  var changed = library
  changed.remove_collection(collection)
  safety.exposures(library, changed, today)
}

pub fn delete(edit library: Register, collection: Collection, accepted: [Exposure], today: Month) {
  claim if fails { identical(library, old library) }
  claim if succeeds { tells(accepted, old library, library, today) }
  claim if succeeds { changes_only(collection.id, old library, library) }
  claim if succeeds { not library.collections.has(collection.id) }

  var changed = copy library
  changed.remove_collection(collection)
  check_accepted(safety.exposures(library, changed, today), accepted)
  library = changed
}

fn check_accepted(exposures: [Exposure], accepted: [Exposure]) {
  if exposures == accepted { return }

  message = if accepted.is_empty() {
    "Tick that you accept the stretches that would stop being safe."
  } else {
    "The stretches that would stop being safe have changed. Look them over again."
  }

  fail Mistake { message }
}
