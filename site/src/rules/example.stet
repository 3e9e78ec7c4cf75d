// An invented library for a first visit. Each journal shows something that the register is for.
import ./holdings { Holding, PackageId, Terms, Wall }
import ./journals { Journal, Name, Rename }
import ./months { Month }
import ./notation
import ./register { Register }

// Citations to try, each with what it shows.
pub fn citations(today: Month) -> List<(Text, Text)> {
  [
    (
      "a renamed journal",
      "Okafor, N. (1993). Salt wedges. Estuarine Research Quarterly, 22(2), 45–67.",
    ),
    ("a gap on the shelf", "Haas R. Echoes in empty halls. Ann Appl Acoust. 1983;25:1990-2004."),
    (
      "a recent article",
      "Ito, K. “Fever Clinics.” Global Health Practice ({months.text(today)}): 12–30.",
    ),
  ]
}

pub fn library() -> Register {
  build() catch _ { panic("the example has a mistake") }
}

fn build() -> Register {
  var library = register.empty()
  library.is_example = true
  meridian = library.add_package("Meridian Science Complete", 48_500)
  omnia = library.add_package("Omnia Academic Search", 21_900)
  lantern = library.add_package("Lantern Archive", 9_400)
  harbor = library.add_package("Harbor Humanities", 14_250)
  current = library.add_package("Current Issues Online", 6_800)

  add(
    edit library,
    named("Estuarine Research Quarterly", "9900-1012"),
    "1972",
    [renamed("1998", "Coastal Systems", "9900-1020")],
    [
      licensed(meridian, "1997-"),
      licensed(omnia, "1992-", withholds: months_long(18)),
      owned("Meridian backfile", "2005-2014"),
      shelved("Level 2, GC96 .E8", "1972-1984, 1987-1995"),
    ],
  )
  add(
    edit library,
    named("Annals of Applied Acoustics", "9900-2027"),
    "1959",
    [],
    [
      licensed(meridian, "1995-"),
      licensed(lantern, "1959-1979"),
      shelved("Store, QC221 .A5", "1975-Jun 1983, Nov 1983-1998"),
    ],
  )
  add(
    edit library,
    named("Agrarian History Review of the North", "9900-3031"),
    "1961",
    [],
    [
      licensed(lantern, "1961-", withholds: years_long(5)),
      licensed(harbor, "2000-"),
      shelved("Level 3, HD101 .A4", "1961-1974, 1978-1990"),
    ],
  )
  add(
    edit library,
    named("Bulletin of Tropical Medicine", "9900-4046"),
    "1964",
    [
      renamed("1989", "Tropical Health", "9900-4054"),
      renamed("Jul 2011", "Global Health Practice", "9900-4062"),
    ],
    [
      licensed(meridian, "1989-"),
      licensed(omnia, "1996-", withholds: months_long(12)),
      licensed(current, "2011-", offers_only: years_long(5)),
      owned("Preservation archive", "1964-1988"),
    ],
  )
  add(
    edit library,
    named("Journal of Comparative Poetics", "9900-5050"),
    "1978",
    [],
    [
      licensed(harbor, "1998-"),
      licensed(lantern, "1978-", withholds: years_long(4)),
      owned("Harbor perpetual license", "2008-2019"),
    ],
  )
  add(
    edit library,
    named("Materials Letters and Methods", "9900-6065"),
    "1986",
    [],
    [
      licensed(meridian, "1986-"),
      licensed(omnia, "2001-2016"),
      owned("Meridian backfile", "2005-2014"),
    ],
  )
  add(
    edit library,
    named("Urban Transport Studies", "9900-707X"),
    "1991",
    [],
    [
      licensed(omnia, "1991-", withholds: months_long(6)),
      licensed(meridian, "1991-"),
      licensed(current, "2005-", offers_only: years_long(5)),
    ],
  )
  add(
    edit library,
    named("Revue d’économie rurale", "9900-8084"),
    "1968",
    [],
    [
      licensed(harbor, "2004-"),
      licensed(omnia, "1999-2008"),
      shelved("Level 3, HD1401 .R4", "1968-1980, 1982-1993"),
    ],
  )
  library
}

fn add(edit library: Register, name: Name, began: Str, renames: [Rename], held: [Holding]) {
  id = library.add_journal(name)
  library.save_journal(Journal {
    id,
    first_name: name,
    renames,
    began: start_of(began),
    holdings: held,
  })
}

fn start_of(date: Str) -> Month { notation.read_run(date).stretches[0].first }

fn named(title: Str, issn: Str) -> Name { Name { title, issns: [issn] } }

fn renamed(since: Str, title: Str, issn: Str) -> Rename {
  Rename { since: start_of(since), name: named(title, issn) }
}

fn licensed(
  package: PackageId,
  years: Str,
  withholds: Wall? = none,
  offers_only: Wall? = none,
) -> Holding {
  Holding {
    source: :package(Terms { package, withholds, offers_only }),
    years: notation.read_run(years),
  }
}

fn shelved(place: Str, years: Str) -> Holding {
  Holding { source: :shelf(place), years: notation.read_run(years) }
}

fn owned(place: Str, years: Str) -> Holding {
  Holding { source: :owned(place), years: notation.read_run(years) }
}

fn months_long(length: holdings.WallLength) -> Wall { Wall { length, unit: :months } }

fn years_long(length: holdings.WallLength) -> Wall { Wall { length, unit: :years } }

expect library().journals.size == 8
