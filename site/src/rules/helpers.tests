// Short ways to write the journals that the rules' tests need.
import ./holdings { CollectionId, Holding, PackageId, Terms, Wall }
import ./journals { Journal, JournalId, Name }
import ./months { Month }
import ./notation

pub fn month(text: Str) -> Month {
  (notation.read_date(text) else panic("that's no date")).first
}

pub fn in_package(
  id: Int,
  years: Str,
  withholds: Wall? = none,
  offers_only: Wall? = none,
) -> Holding {
  terms = Terms { package: PackageId(id), withholds, offers_only }
  Holding { source: :package(terms), years: notation.read_run(years) }
}

pub fn on_shelf(years: Str) -> Holding {
  Holding { source: :shelf("Stacks"), years: notation.read_run(years) }
}

pub fn owned(years: Str) -> Holding {
  Holding { source: :owned("Archive"), years: notation.read_run(years) }
}

pub fn collected(id: CollectionId, holding: Holding) -> Holding {
  Holding { ..holding, collection: id }
}

pub fn journal_with(take holdings: List<Holding>, title: Str = "Tides", id: Int = 1) -> Journal {
  Journal { id: JournalId(id), first_name: Name { title }, holdings }
}

pub fn in_months(length: holdings.WallLength) -> Wall { Wall { length, unit: :months } }

pub fn in_years(length: holdings.WallLength) -> Wall { Wall { length, unit: :years } }

// A KBART file, from lines whose cells are separated by "|".
pub fn title_list(lines: [Text]) -> Text { kbart_file("print_identifier", lines) }

// The same, with a cell for the online ISSN after the print one's.
pub fn title_list_with_online(lines: [Text]) -> Text {
  kbart_file("print_identifier|online_identifier", lines)
}

fn kbart_file(identifiers: Str, lines: [Text]) -> Text {
  header = "publication_title|{identifiers}|date_first_issue_online|date_last_issue_online|embargo_info|coverage_depth"
  "\u{feff}{header}\r\n{lines.join("\r\n")}\r\n".replace("|", "\t")
}
