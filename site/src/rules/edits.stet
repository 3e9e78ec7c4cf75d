// The changes that the forms make, apart from a join. Each is refused if it would contradict the
// rest of the register. What's being replaced is found by its value, since another tab may have
// moved it.
import ./holdings { CollectionId, CollectionKind, Holding, PackageId }
import ./journals { Journal, JournalId, Name, Rename, answers_to }
import ./months { Month }
import ./notation { Mistake }
import ./register { Collection, Package, Price, Register, gone }
import ./words

pub data Details { name: Name, began: Month? = none, ceased: Month? = none }

// A journal that has, or once had, this name, `besides` those that are known to.
pub fn namesake(library: Register, name: Name, besides: [JournalId]) -> Journal? {
  claim (result is none)
    == every id, journal in library.journals { besides.has(id) or not answers_to(journal, name) }

  for id, journal in library.journals {
    if not besides.has(id) and journal.names().any(other => name.matches(other)) { return journal }
  }

  none
}

fn check_name(library: Register, name: Name, besides: [JournalId]) {
  other = namesake(library, name, besides) else return
  fail Mistake { message: "That title or ISSN is already in the register, under {other.title()}." }
}

pub fn check_dates(journal: Journal) {
  (began, ceased) = (journal.began else months.earliest, journal.ceased else months.latest)
  if ceased < began {
    fail Mistake { message: "A journal can't cease before it begins." }
  }

  for rename in journal.renames {
    when = notation.start_text(rename.since)
    if rename.since <= began or rename.since > ceased {
      fail Mistake {
        message: "The name change in {when} has to come after the journal began, and before it ceased.",
      }
    }

    if journal.renames.count(other => other.since == rename.since) > 1 {
      fail Mistake { message: "There's already a name change in {when}." }
    }
  }
}

pub fn details_of(journal: Journal) -> Details {
  Details { name: journal.first_name, began: journal.began, ceased: journal.ceased }
}

fn with_details(journal: Journal, details: Details) -> Journal {
  Journal { ..journal, first_name: details.name, began: details.began, ceased: details.ceased }
}

// Whether every journal still has just the holdings that it had.
spec fn keeps_holdings(before: Register, after: Register) -> Bool {
  every id, journal in before.journals {
    after.journals.get(id) is some(kept) and kept.holdings == journal.holdings
  }
}

// Whether no journal but `owner` has that name.
pub spec fn is_free(library: Register, name: Name, owner: JournalId?) -> Bool {
  every id, journal in library.journals { id == owner or not answers_to(journal, name) }
}

pub fn add_journal(edit library: Register, details: Details) -> JournalId {
  claim keeps_holdings(old library, library)
  claim if succeeds { is_free(old library, details.name, none) }

  check_name(library, details.name, [])
  check_dates(with_details(Journal { id: JournalId(0), first_name: details.name }, details))
  id = library.add_journal(details.name)
  library.save_journal(with_details(library.journal(id), details))
  id
}

pub fn set_details(edit library: Register, id: JournalId, before: Details, details: Details) {
  claim keeps_holdings(old library, library)
  claim if succeeds {
    (old library).journals.get(id)?.first_name == details.name
      or is_free(old library, details.name, id)
  }

  // Only the details that were opened can go.
  claim if succeeds {
    (old library).journals.get(id) is some(journal)
      and journal == with_details(journal, before)
      and library.journals.get(id) == with_details(journal, details).tidied()
  }

  journal = library.journal(id)
  if details_of(journal) != before { fail gone("journal") }
  if details.name != journal.first_name { check_name(library, details.name, [id]) }
  changed = with_details(journal, details)
  check_dates(changed)
  library.save_journal(changed.tidied())
}

// With no `before`, this adds a name change, and with no `after` it removes one.
pub fn replace_rename(edit library: Register, id: JournalId, before: Rename?, after: Rename?) {
  claim keeps_holdings(old library, library)
  claim if succeeds and after is some(rename) {
    library.journals.get(id) is some(journal)
      and journal.renames.has(rename)
      and (before?.name == rename.name or is_free(old library, rename.name, id))
  }

  // Only the name change that was opened can go.
  claim every other, journal in (old library).journals {
    library.journals.get(other) is some(kept) and every rename in journal.renames {
      kept.renames.has(rename) or other == id and before == rename
    }
  }

  if after is some(rename) and rename.name != before?.name {
    check_name(library, rename.name, [id])
  }

  var journal = library.journal(id)
  if not swap_in(edit journal.renames, before, after) { fail gone("name change") }
  check_dates(journal)
  library.save_journal(journal.tidied())
}

pub fn remove_other_title(edit library: Register, id: JournalId, title: Str) {
  claim if succeeds {
    (old library).journals.get(id) is some(journal)
      and library.journals.get(id)
        == Journal { ..journal, other_titles: journal.other_titles.filter(it => it != title) }
  }

  var journal = library.journal(id)
  journal.other_titles.retain(it => it != title)
  library.save_journal(journal)
}

pub fn replace_holding(edit library: Register, id: JournalId, before: Holding?, after: Holding?) {
  // Only the holding that was opened can go.
  claim every other, journal in (old library).journals {
    library.journals.get(other) is some(kept) and every holding in journal.holdings {
      kept.holdings.has(holding) or other == id and before == holding
    }
  }

  claim if succeeds and after is some(holding) {
    library.journals.get(id) is some(journal) and journal.holdings.has(holding)
  }

  // A correction keeps a collection's holding in it, as the same kind, and puts no other there.
  claim if succeeds and after is some(holding) { holding.collection == before?.collection }
  claim if succeeds
      and after is some(holding)
      and before is some(opened)
      and opened.collection is not none {
    holding.supplier() == opened.supplier()
  }

  if after is some(holding) and holding.collection != before?.collection {
    fail Mistake { message: "A holding can't be moved into or out of a collection." }
  }

  var journal = library.journal(id)
  if not swap_in(edit journal.holdings, before, after) { fail gone("holding") }
  library.save_journal(journal)
}

// With no `before`, this adds a package. Packages are shown only by name, so no two may share one.
pub fn put_package(
  edit library: Register,
  before: Package?,
  name: Str,
  yearly_price: Price,
) -> PackageId {
  claim library.journals == (old library).journals
  claim library.collections == (old library).collections

  // Only the name and the price that were opened can go.
  claim every other, package in (old library).packages {
    library.packages.get(other) == package or before == package
  }

  claim if succeeds {
    library.packages.get(result) is some(saved)
      and saved.name == name
      and saved.yearly_price == yearly_price
  }

  if before is some(opened) and library.packages.get(opened.id) != opened { fail gone("package") }

  id = before?.id
  if library.packages.any((other, it) => other != id and words.key(it.name) == words.key(name)) {
    fail Mistake { message: "There's already a package with that name." }
  }

  existing = id else return library.add_package(name, yearly_price)
  library.save_package(Package { id: existing, name, yearly_price })
  existing
}

pub fn add_collection(edit library: Register, name: Str, kind: CollectionKind) -> CollectionId {
  claim library.journals == (old library).journals
  claim succeeds == is_free_for_collection(old library, name, none)

  check_collection_name(library, name, none)
  library.add_collection(name, kind)
}

pub fn rename_collection(edit library: Register, before: Collection, name: Str) {
  claim library.journals == (old library).journals
  claim succeeds
    == ((old library).collections.get(before.id) == before
      and is_free_for_collection(old library, name, before.id))

  // Only the name that was opened can go, and the kind stays.
  claim every id, collection in (old library).collections {
    library.collections.get(id)
      == if succeeds and id == before.id { Collection { ..before, name } } else { collection }
  }

  if library.collections.get(before.id) != before { fail gone("collection") }
  check_collection_name(library, name, before.id)
  library.rename_collection(before.id, name)
}

spec fn is_free_for_collection(library: Register, name: Str, owner: CollectionId?) -> Bool {
  every id, other in library.collections { id == owner or words.key(other.name) != words.key(name) }
}

fn check_collection_name(library: Register, name: Str, owner: CollectionId?) {
  if library.collections.any((id, it) => id != owner and words.key(it.name) == words.key(name)) {
    fail Mistake { message: "There's already a collection with that name." }
  }
}

// Returns false if `before` isn't there.
fn swap_in<T: Equal + Copy + Owned>(edit items: List<T>, before: T?, after: T?) -> Bool {
  var at = items.size
  if before is some(previous) {
    at = items.find(previous) else return false
    _ = items.remove(at)
  }

  if after is some(next) { items.insert(at, next) }
  true
}
