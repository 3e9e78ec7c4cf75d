// The library's journals, packages and collections. This is the value that's saved.
import json { Json }
import ./holdings { CollectionId, CollectionKind, Holding, PackageId, Supplier }
import ./journals { Journal, JournalId, Name }
import ./notation { Mistake }
import ./words

pub type Money = Decimal(2)
pub type Price = Money where 0 <= it <= 1_000_000_000
pub type Currency = usd | eur | gbp | cad | aud | nzd | chf | sek | inr | zar

pub data Package { key id: PackageId, name: Text, yearly_price: Price }

// A list of years that are owned, or of print runs.
pub data Collection { key id: CollectionId, name: Text, kind: CollectionKind }

pub fn Collection.supplier(self) -> Supplier { :collection(@id, @kind) }

pub type Register {
  pub readonly journals: Map<JournalId, Journal> = Map(),
  pub readonly packages: Map<PackageId, Package> = Map(),
  pub readonly collections: Map<CollectionId, Collection> = Map(),
  pub currency: Currency = :usd,
  pub is_example: Bool = false,
  next_id: Int,
}
  claim every id, journal in @journals { journal.id == id and Int(id) < @next_id }
  claim every id, package in @packages { package.id == id and Int(id) < @next_id }
  // Nothing is ever read through a package that has been deleted.
  // allow(slow-guard): the two loops visit each holding once between them.
  claim every _, journal in @journals { has_known_packages(journal, @packages) }
  claim every id, collection in @collections { collection.id == id and Int(id) < @next_id }
  // A collection's holdings are all of its kind, and none outlasts it.
  // allow(slow-guard): the two loops visit each holding once between them.
  claim every _, journal in @journals { has_known_collections(journal, @collections) }

pub Register is Json

fn has_known_packages(journal: Journal, packages: Map<PackageId, Package>) -> Bool {
  journal.holdings.all(
    holding => holding.source is not :package(terms) or packages.has(terms.package)
  )
}

fn has_known_collections(journal: Journal, collections: Map<CollectionId, Collection>) -> Bool {
  journal.holdings.all(
    holding => holding.supplier() is not some(:collection(id, kind))
      or collections.get(id)?.kind == kind
  )
}

pub fn Register.has(self, supplier: Supplier) -> Bool {
  match supplier {
    :package(id) => @packages.has(id)
    :collection(id, kind) => @collections.get(id)?.kind == kind
  }
}

pub fn empty() -> Register { Register { next_id: 1 } }

// An older register or backup may have the placeholder among its ISSNs.
pub fn Register.without_placeholder(self) -> Register {
  var library = self
  for _, edit journal in library.journals {
    journal.first_name.issns.retain(issn => issn != words.placeholder_issn)
    for edit rename in journal.renames {
      rename.name.issns.retain(issn => issn != words.placeholder_issn)
    }
  }

  library
}

// Another tab may have deleted what a form is about.
pub fn gone(thing: Str) -> Mistake {
  Mistake { message: "That {thing} has been changed or deleted in another tab." }
}

pub fn Register.add_journal(edit self, take first_name: Name) -> JournalId {
  claim not (old @journals).has(result) and @journals.has(result)

  id = JournalId(@next_id)
  @next_id += 1
  @journals[id] = Journal { id, first_name }
  id
}

pub fn Register.journal(self, id: JournalId) -> Journal {
  @journals.get(id) else fail gone("journal")
}

// Replaces the journal that has the same id.
pub fn Register.save_journal(edit self, take journal: Journal) {
  claim if fails { identical(self, old self) } else { @journals.get(journal.id) == journal }

  if not @journals.has(journal.id) { fail gone("journal") }
  if not has_known_packages(journal, @packages) { fail gone("package") }
  if not has_known_collections(journal, @collections) { fail gone("collection") }
  id = journal.id
  @journals[id] = journal
}

pub fn Register.add_holding(edit self, id: JournalId, take holding: Holding) {
  var journal = @journal(id)
  journal.holdings.push(holding)
  @save_journal(journal)
}

pub fn Register.learn_issns(edit self, id: JournalId, listed: Name) -> Name? {
  var journal = @journal(id)
  fuller = try journal.learn_issns(listed)
  @save_journal(journal)
  fuller
}

pub fn Register.add_other_title(edit self, id: JournalId, title: Str) {
  var journal = @journal(id)
  journal.other_titles.push(title)
  @save_journal(journal)
}

pub fn Register.remove_journal(edit self, id: JournalId) {
  @journals.retain((other, _) => other != id)
}

pub fn Register.add_package(edit self, name: Str, yearly_price: Price) -> PackageId {
  claim not (old @packages).has(result) and @packages.has(result)

  id = PackageId(@next_id)
  @next_id += 1
  @packages[id] = Package { id, name, yearly_price }
  id
}

pub fn Register.save_package(edit self, take package: Package) {
  if not @packages.has(package.id) { fail gone("package") }
  id = package.id
  @packages[id] = package
}

pub fn Register.add_collection(edit self, name: Str, kind: CollectionKind) -> CollectionId {
  claim not (old @collections).has(result)
  claim @collections.get(result) == Collection { id: result, name, kind }

  id = CollectionId(@next_id)
  @next_id += 1
  @collections[id] = Collection { id, name, kind }
  id
}

pub fn Register.rename_collection(edit self, id: CollectionId, name: Str) {
  collection = @collections.get(id) else fail gone("collection")
  @collections[id] = Collection { ..collection, name }
}

// Takes a package's or a collection's years off every journal, and leaves all the other holdings as
// they were.
pub fn Register.remove_years(edit self, supplier: Supplier) {
  claim identical(@packages, old @packages) and identical(@collections, old @collections)
  claim every id: JournalId { @journals.has(id) == (old @journals).has(id) }
  claim every id, before in old @journals { @journals.get(id) == without(before, supplier) }
  claim every _, journal in @journals { not journal.is_from(supplier) }

  for _, edit journal in @journals {
    journal.holdings.retain(holding => holding.supplier() != supplier)
  }
}

pub spec fn without(journal: Journal, supplier: Supplier) -> Journal {
  Journal { ..journal, holdings: journal.holdings.filter(it => it.supplier() != supplier) }
}

pub fn Register.remove_package(edit self, package: PackageId) {
  // Owned and shelved years outlast the package, even once it's deleted.
  claim every id, before in old @journals {
    every holding in before.holdings {
      if holding.source is :owned(_) | :shelf(_) {
        @journals.get(id) is some(after) and after.holdings.has(holding)
      }
    }
  }

  claim every id, before in old @journals {
    @journals.get(id) == without(before, :package(package))
  }

  claim @collections == old @collections
  claim every id: PackageId {
    @packages.get(id) == if id == package { none } else { (old @packages).get(id) }
  }

  @remove_years(:package(package))
  @packages.retain((other, _) => other != package)
}

pub fn Register.remove_collection(edit self, collection: Collection) {
  claim succeeds == (old self).has(collection.supplier())

  if not @has(collection.supplier()) { fail gone("collection") }
  @remove_years(collection.supplier())
  @collections.retain((other, _) => other != collection.id)
}

// What canceling would save in a year. A package counts once, however often it's listed.
pub fn Register.saving(self, canceled: [PackageId]) -> Money {
  claim result.units
    == @packages.values().filter(it => canceled.has(it.id)).sum(it => it.yearly_price.units)

  Money.units(@packages.values().filter(it => canceled.has(it.id)).sum(it => it.yearly_price.units))
}

pub fn Register.yearly_spend(self) -> Money { @saving(@packages.keys()) }

pub fn Register.collection_of(self, holding: Holding) -> read Collection? {
  @collections.get(try holding.collection)
}

// What a holding is called: its package's name, or its place, or else its collection's name.
pub fn Register.label(self, holding: Holding) -> Text {
  collection = @collection_of(holding)
  match holding.source {
    :package(terms) => (@packages.get(terms.package) else panic("the package is unknown")).name
    :shelf(place) => if place.is_empty() { collection?.name else "On the shelf" } else { place }
    :owned(place) => if place.is_empty() {
      collection?.name else "Owned permanently"
    } else {
      place
    }
  }
}
