import ./audit
import ./example
import ./helpers { month, on_shelf, owned, title_list }
import ./holdings { PackageId }
import ./journals { Journal, Rename }
import ./kbart
import ./notation
import ./edits
import ./titles

const lantern = PackageId(3)

fn bring_in(edit library: Register, lines: [Text]) -> Outcome {
  replace_titles(edit library, kbart.read(title_list(lines), :package(lantern)))
}

fn readable(library: Register, title: Str) -> Text {
  journal = library.journals.values().first_where(it => it.title() == title) else return "unknown"
  notation.run_text(journal.readable(month("Dec 2026")))
}

test "a list replaces the package's years, under whichever name it gives" {
  var library = example.library()
  lines: List<Text> = [
    "Estuarine research quarterly||1985|1985|",
    "Ann. Acoustics|9900-2027|1970|1979|",
    "Peat Notes||1990|1994|",
    "Peat Notes||1996|1999|",
  ]

  expect bring_in(edit library, lines) == Outcome { known: 2, added: 1, dropped: 2, skipped: [] }
  expect readable(library, "Coastal Systems") == "1972–1985, 1987–2026"
  expect readable(library, "Annals of Applied Acoustics") == "Jan 1970–Jun 1983, Nov 1983–Dec 2026"
  expect readable(library, "Peat Notes") == "1990–1994, 1996–1999"

  once = copy library
  expect bring_in(edit library, lines) == Outcome { known: 3, added: 0, dropped: 0, skipped: [] }
  expect library == once
}

test "journals that share a title are told apart by ISSN, or else left out" {
  var library = example.library()
  outcome =
    bring_in(edit library, ["Coastal Systems|0028-0836|1950|1960|", "Coastal Systems||1985|1986|"])
  expect outcome.added == 1 and outcome.known == 0
  expect outcome.skipped == [Skipped { number: 3, reason: "It matches more than one journal." }]
}

// With so few titles and ISSNs, drawn lines often meet.
type Title = tides | reefs | peat

table Issn | text: Str {
  a        | "9900-1012"
  b        | "9900-1020"
  c        | "9900-2027"
  d        | "9900-3031"
  e        | "9900-4046"
}

data Listed { title: Title, print: Issn?, online: Issn? }
data Recorded { first: Listed, later: Listed? }

fn Listed.name(self) -> Name {
  issns = Set.of([@print, @online].filter_map(it => it)).keys()
  Name { title: @title.name, issns: issns.map(it => "{it.text}") }
}

fn Listed.line(self) -> Text {
  "{@title.name}|{@print?.text else ""}|{@online?.text else "n/a"}|1990|1999|"
}

// What the forms would make of these, leaving out what they refuse.
fn register_of(recorded: [Recorded]) -> Register {
  var library = register.empty()
  for name in ["One", "Two"] { _ = library.add_package(name, 1) }
  for entry in recorded {
    id = edits.add_journal(edit library, edits.Details { name: entry.first.name() }) catch _ {
      continue
    }

    library.add_holding(id, on_shelf("1970-1979"))
    library.add_holding(id, owned("1980-1989"))
    rename = Rename { since: month("1985"), name: (entry.later else continue).name() }
    edits.replace_rename(edit library, id, none, rename) catch _ { continue }
  }

  library
}

// A plain version of an import, which has each journal's titles and its number of lines.
data Model { names: List<Name>, others: List<Text> = [], lines: Int = 0 }

fn Model.has(self, title: Str) -> Bool {
  @names.any(name => name.title == title) or @others.has(title)
}

fn model_of(journal: Journal) -> Model {
  Model { names: journal.names(), others: journal.other_titles }
}

fn shares_issn(a: Name, b: Name) -> Bool { a.issns.any(issn => b.issns.has(issn)) }

fn take_line(edit all: List<Model>, line: Name) {
  is_match = all.map(
    journal => journal.names.any(
      name => shares_issn(name, line)
        or name.title == line.title and (name.issns.is_empty() or line.issns.is_empty())
    )
  )
  if is_match.count(it => it) > 1 { return }

  at = is_match.find(true) else return all.push(Model { names: [line], lines: 1 })
  edit journal = all[at]
  journal.lines += 1
  if not journal.has(line.title) { journal.others.push(line.title) }
  gainer = journal.names.find_where(name => shares_issn(name, line) and name.title == line.title)
    else journal.names.find_where(name => shares_issn(name, line))
    else return
  for issn in line.issns {
    if not journal.names.any(name => name.issns.has(issn)) {
      journal.names[gainer].issns.push(issn)
    }
  }
}

fn lines_in(journal: Journal, package: PackageId) -> Int {
  journal.holdings.count(it => it.package() == package)
}

test "a run of lists gives the same journals and ISSNs as a plain version" (
  recorded: List<Recorded>,
  lists: List<List<Listed>>,
) {
  var library = register_of(recorded)
  for turn, lines in lists {
    package = PackageId(turn % 2 + 1)
    var model = library.journals.values().map(model_of)
    var namesakes = List<Int>()
    for at, line in lines {
      size_before = model.size
      take_line(edit model, line.name())
      is_shared = model.count(it => it.has(line.title.name)) > 1
      if model.size > size_before and is_shared { namesakes.push(at + 2) }
    }

    text = title_list(lines.map(it => it.line()), with_online: true)
    list = kbart.read(text, :package(package))
    had = library.journals.values().map(it => it.is_in(package))
    outcome = replace_titles(edit library, list)
    expect outcome.namesakes.map(it => it.number) == namesakes
    expect outcome.known == model[..had.size].count(it => it.lines > 0)
    expect outcome.added == model.size - had.size
    expect outcome.dropped
      == List.filled_by(had.size, at => had[at] and model[at].lines == 0).count(it => it)
    expect outcome.skipped.size == lines.size - model.sum(it => it.lines)

    journals = library.journals.values()
    expect journals.map(it => Model { ..model_of(it), lines: lines_in(it, package) }) == model
    expect audit.first_mistake(library) is none
    for issn in Issn.all {
      expect journals.count(it => it.names().any(name => name.issns.has(issn.text))) <= 1
    }
  }
}

// Some of these count as the same title, and some have no word to search by.
const spellings: List<Text> = [
  "tides", "The Tides", "Les Tides", "reefs", "Reefs, 1990", "peat", "The", "THE", "?!", "Of the",
]

type Spelling = Int where 0 <= it < 10

test "after an import, each line's title finds the journal that got its years" (
  recorded: List<Recorded>,
  lists: List<List<(Spelling, Issn?)>>,
) {
  var library = register_of(recorded)
  for turn, drawn in lists {
    // Each line has a year of its own.
    lines = List.filled_by(
      drawn.size,
      at => "{spellings[drawn[at].0]}|{drawn[at].1?.text else ""}|{1800 + at}|{1800 + at}|",
    )

    list = kbart.read(title_list(lines), :package(PackageId(turn % 2 + 1)))
    skipped = replace_titles(edit library, list).skipped.map(it => it.number)
    for line in list.lines.filter(it => not skipped.has(it.number)) {
      found = titles.find(library.journals.values(), line.name.title)
      expect found.any(it => it.journal.holdings.has(line.holding))
    }
  }
}

test "a title is kept once, however it's written, and not if it's one of the journal's names" {
  var library = example.library()
  given: List<Text> = ["Shores", "SHORES", "The Shores", "coastal systems", "Bays"]
  _ = bring_in(edit library, given.map(title => "{title}|9900-1012|1985|1985|"))
  expect library.journal(JournalId(6)).other_titles == ["Shores", "Bays"]
}

test "two thousand titles under one ISSN are each kept once" {
  var library = example.library()
  lines = List.filled_by(2000, number => "Notes on Subject {number}|9900-1012|1985|1985|")
  for _ in 0..2 { _ = bring_in(edit library, lines) }
  expect library.journal(JournalId(6)).other_titles.size == 2000
}

test "lines are cut at the month that's paid for, and only those that are used count as cut" {
  var library = example.library()
  id = library.add_collection("Perpetual", :owned)
  lines = title_list([
    "Coastal Systems|0028-0836|2010|2020-06|",
    "Coastal Systems||2010||",
    "Alder Notes||2020-06|2020-07|",
    "Birch Papers||2020-07||",
    "Estuarine Research Quarterly|9900-1012|1972||",
  ])
  list = kbart.read(lines, :collection(id, :owned)).paid_through(month("Jun 2020"))
  outcome = replace_titles(edit library, list)
  expect outcome.cut == 2 and outcome.doubts.map(it => it.line.number) == [6]
  expect outcome.skipped.map(it => "{it.number}: {it.reason}") == [
    "3: It matches more than one journal.",
    "5: It begins after Jun 2020, the last month that's paid for.",
  ]
  expect readable(library, "Alder Notes") == "Jun 2020"
  expect readable(library, "Birch Papers") == "unknown"
}
