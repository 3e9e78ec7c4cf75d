// Short ways to write the journals and lists that the rules' tests need, and to ask about them.
import ./holdings { CollectionId, Holding, PackageId, Terms, Wall }
import ./journals { Journal, JournalId, Name }
import ./months { Month }
import ./notation
import ./titles

pub fn month(text: Str) -> Month {
  (notation.read_date(text) else panic("that's no date")).first
}

pub fn in_package(
  id: Int,
  years: Str,
  withholds: Wall? = none,
  offers_only: Wall? = none,
) -> Holding {
  terms = Terms { package: PackageId(id), withholds, offers_only }
  Holding { source: :package(terms), years: notation.read_run(years) }
}

pub fn on_shelf(years: Str) -> Holding {
  Holding { source: :shelf("Stacks"), years: notation.read_run(years) }
}

pub fn owned(years: Str) -> Holding {
  Holding { source: :owned("Archive"), years: notation.read_run(years) }
}

pub fn collected(id: CollectionId, holding: Holding) -> Holding {
  Holding { ..holding, collection: id }
}

pub fn journal_with(take holdings: List<Holding>, title: Str = "Tides", id: Int = 1) -> Journal {
  Journal { id: JournalId(id), first_name: Name { title }, holdings }
}

pub fn in_months(length: holdings.WallLength) -> Wall { Wall { length, unit: :months } }

pub fn in_years(length: holdings.WallLength) -> Wall { Wall { length, unit: :years } }

// A KBART file, from lines whose cells are separated by "|". A line has a title, a print ISSN, two
// dates, an embargo and a depth. `with_online` puts an online ISSN after the print one.
pub fn title_list(lines: [Text], with_online: Bool = false) -> Text {
  issns = if with_online { "print_identifier|online_identifier" } else { "print_identifier" }
  header = "publication_title|{issns}|date_first_issue_online|date_last_issue_online|embargo_info|coverage_depth"
  "\u{feff}{header}\r\n{lines.join("\r\n")}\r\n".replace("|", "\t")
}

// The journal that a citation is answered for, before any is picked.
pub fn journal_for(all: [Journal], citation: Str) -> Journal? {
  titles.answered(titles.find(all, citation), none)?.journal
}
