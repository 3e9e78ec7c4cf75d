// Replaces a package's years with those of a title list.
import ./edits
import ./holdings { PackageId }
import ./journals { JournalId, Name }
import ./kbart { Line, Skipped, TitleList }
import ./register { Register, gone }
import ./words

// The package ends up with `known` journals that the register had and `added` new ones, and no
// longer has the `dropped` ones. Each of the `namesakes` added a journal whose title another has.
pub data Outcome {
  known: Int,
  added: Int,
  dropped: Int,
  skipped: List<Skipped>,
  namesakes: List<Line> = [],
}

// The journals' names, under each ISSN and each title's key. A list may have thousands of lines.
type Index { entries: Map<Text, List<(JournalId, Name)>> = Map() }

fn keys_of(name: Name) -> List<Text> { name.issns + [words.key(name.title)] }

fn Index.add(edit self, id: JournalId, name: Name) {
  for key in keys_of(name) { @entries.get_or_insert(key, []).push((id, name)) }
}

fn Index.find(self, name: Name) -> List<JournalId> {
  var found = Set<JournalId>()
  for key in keys_of(name) {
    for (id, other) in @entries.get(key) else continue {
      if edits.are_same(name, other) { found.add(id) }
    }
  }

  found.keys()
}

pub fn replace_titles(edit library: Register, package: PackageId, list: TitleList) -> Outcome {
  if not library.packages.has(package) { fail gone("package") }

  var index = Index {}, carried = List<JournalId>()
  for id, journal in library.journals {
    for name in journal.names() { index.add(id, name) }
    if journal.is_in(package) { carried.push(id) }
  }

  library.empty_package(package)
  size_before = library.journals.size
  var listed = Set<JournalId>(), skipped = copy list.skipped, namesakes = List<Line>()
  for line in list.lines {
    found = index.find(line.name)
    if found.size > 1 {
      skipped.push(Skipped { number: line.number, reason: "It matches more than one journal." })
      continue
    }

    id = found.first() else library.add_journal(line.name)
    if found.is_empty() {
      if index.entries.has(words.key(line.name.title)) { namesakes.push(line) }
      index.add(id, line.name)
    }

    if library.learn_issns(id, line.name) is some(fuller) { index.add(id, fuller) }
    library.add_holding(id, line.holding)
    listed.add(id)
  }

  added = library.journals.size - size_before
  Outcome {
    known: listed.size - added,
    added,
    dropped: carried.count(id => not listed.has(id)),
    skipped: skipped.sorted_by(it => it.number),
    namesakes,
  }
}
