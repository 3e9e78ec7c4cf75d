// A holding is one way of reading some years of a journal: through a package, on a shelf, or
// because the library owns them for good.
import ./months { Month }
import ./runs { Run }

pub type PackageId = distinct Int
pub type CollectionId = distinct Int

pub const max_wall = 999

pub type WallLength = Int where 1 <= it <= max_wall
pub type Unit = months | years

// A moving wall stands in front of the latest few months or calendar years, counting the present
// one. So a wall of months moves each month, and a wall of years moves each January.
pub data Wall { length: WallLength, unit: Unit }

// Says whether a month is among those latest few. The code goes by `first_recent`, so this is a
// second opinion.
pub spec fn is_recent(month: Int, wall: Wall, today: Month) -> Bool {
  match wall.unit {
    :months => today - month < wall.length
    :years => today / 12 - month / 12 < wall.length
  }
}

fn Wall.first_recent(self, today: Month) -> Int {
  match @unit {
    :months => today - @length + 1
    :years => (months.year_of(today) - @length + 1) * 12
  }
}

fn Wall.recent(self, today: Month) -> Run {
  claim every month: Month { result.has(month) == is_recent(month, self, today) }

  runs.between(max(@first_recent(today), months.earliest), months.latest)
}

pub fn Wall.text(self) -> Text {
  match @unit {
    :months => @length.with_noun("month", "months")
    :years => @length.with_noun("calendar year", "calendar years")
  }
}

// A package may withhold the latest issues, and it may offer only the latest, dropping the older.
pub data Terms { package: PackageId, withholds: Wall? = none, offers_only: Wall? = none }

// Only a package has walls or can be canceled. `place` says where to go to read the others.
pub type Source = package(Terms) | shelf(place: Text) | owned(place: Text)

// An owned or shelved holding has a `collection` if it was imported, and none if it was typed.
pub data Holding { source: Source, years: Run, collection: CollectionId? = none }
  where collection is none or source is not :package(_)

pub table CollectionKind | label: Str {
  owned                  | "Owned permanently"
  print                  | "In print"
}

// What a title list can be imported into.
pub type Supplier = package(PackageId) | collection(CollectionId, CollectionKind)

pub fn Supplier.noun(self) -> Text {
  if self is :package(_) { "package" } else { "collection" }
}

pub fn Holding.supplier(self) -> Supplier? {
  match @source {
    :package(terms) => Supplier.package(terms.package)
    :shelf(_) => Supplier.collection(try @collection, :print)
    :owned(_) => Supplier.collection(try @collection, :owned)
  }
}

pub fn in_collection(id: CollectionId, kind: CollectionKind, place: Str, years: Run) -> Holding {
  claim result.supplier() == Supplier.collection(id, kind) and result.years == years

  Holding {
    source: if kind is :owned { :owned(place) } else { :shelf(place) },
    years,
    collection: id,
  }
}

pub fn Holding.package(self) -> PackageId? {
  if @source is :package(terms) { terms.package } else { none }
}

// The recorded months that are too recent for the package to offer.
pub fn Holding.withheld(self, today: Month) -> Run {
  claim every month: Month {
    result.has(month) == (@years.has(month) and is_withheld(month, @source, today))
  }

  :package(terms) = @source else return runs.empty()
  wall = terms.withholds else return runs.empty()
  @years.shared_with(wall.recent(today))
}

// The recorded months that have fallen out of a rolling window.
pub fn Holding.dropped(self, today: Month) -> Run {
  claim every month: Month {
    result.has(month) == (@years.has(month) and is_dropped(month, @source, today))
  }

  :package(terms) = @source else return runs.empty()
  wall = terms.offers_only else return runs.empty()
  @years.minus(wall.recent(today))
}

pub fn Holding.offered(self, today: Month) -> Run {
  claim every month: Month { result.has(month) == offers(self, month, today) }

  @years.minus(@withheld(today)).minus(@dropped(today))
}

// When a package that withholds its latest issues first offers `month`, if it ever does.
pub fn Holding.opens(self, month: Month) -> Month? {
  claim if result is some(opening) { opens_in(self, month, opening) }
  claim if result is none and @source is :package(terms) and terms.withholds is not none {
    every on: Month { not offers(self, month, on) }
  }

  :package(terms) = @source else return none
  wall = try terms.withholds
  opening = try Month.of(match wall.unit {
    :months => month + wall.length
    :years => (months.year_of(month) + wall.length) * 12
  })

  if terms.offers_only is some(window) and month < window.first_recent(opening) { return none }
  if @years.has(month) { opening } else { none }
}

pub spec fn opens_in(holding: Holding, month: Month, opening: Month) -> Bool {
  offers(holding, month, opening) and every before: Month {
    if before < opening { not offers(holding, month, before) }
  }
}

pub spec fn offers(holding: Holding, month: Int, today: Month) -> Bool {
  holding.years.has(month)
    and not is_withheld(month, holding.source, today)
    and not is_dropped(month, holding.source, today)
}

pub spec fn is_withheld(month: Int, source: Source, today: Month) -> Bool {
  source is :package(terms) and terms.withholds is some(wall) and is_recent(month, wall, today)
}

pub spec fn is_dropped(month: Int, source: Source, today: Month) -> Bool {
  source is :package(terms)
    and terms.offers_only is some(wall)
    and not is_recent(month, wall, today)
}
