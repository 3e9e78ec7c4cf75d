// Replaces a package's years with those of a title list.
import ./edits
import ./holdings { Holding, PackageId }
import ./journals { Journal, JournalId, Name, is_canceled, keeps_names }
import ./kbart { Line, Skipped, TitleList }
import ./register { Register, gone }
import ./words

// The package ends up with `known` journals that the register had and `added` new ones, and no
// longer has the `dropped` ones. Each of the `namesakes` added a journal whose title another has.
pub data Outcome {
  known: Int,
  added: Int,
  dropped: Int,
  skipped: List<Skipped>,
  namesakes: List<Line> = [],
}

// The journals' names, under each ISSN and each title's key. A list may have thousands of lines.
type Index { entries: Map<Text, List<(JournalId, Name)>> = Map() }

fn keys_of(name: Name) -> List<Text> { name.issns + [words.key(name.title)] }

spec fn is_indexed(index: Index, issn: Text, id: JournalId) -> Bool {
  index.entries.get(issn) is some(named) and named.any(it => it.0 == id and it.1.issns.has(issn))
}

fn Index.add(edit self, id: JournalId, name: Name) {
  claim every issn in name.issns { is_indexed(self, issn, id) }
  claim every issn: Text {
    every other: JournalId {
      if is_indexed(old self, issn, other) { is_indexed(self, issn, other) }
    }
  }

  for key in keys_of(name) { @entries.get_or_insert(key, []).push((id, name)) }
}

fn Index.find(self, name: Name) -> List<JournalId> {
  claim every issn in name.issns {
    every id: JournalId {
      if is_indexed(self, issn, id) { result.has(id) }
    }
  }

  var found = Set<JournalId>()
  keys = keys_of(name)
  for at, key in keys {
    invariant every issn in keys[..at] {
      every id: JournalId {
        if name.issns.has(issn) and is_indexed(self, issn, id) { found.has(id) }
      }
    }

    named = @entries.get(key) else continue
    spec earlier = found
    for done, (id, other) in named {
      invariant every it in earlier { found.has(it) }
      invariant every it in named[..done] {
        if name.issns.has(key) and it.1.issns.has(key) { found.has(it.0) }
      }

      if edits.are_same(name, other) { found.add(id) }
    }
  }

  found.keys()
}

spec fn has_issn(library: Register, id: JournalId, issn: Text) -> Bool {
  library.journals.get(id) is some(journal)
    and (journal.first_name.issns.has(issn)
      or any rename in journal.renames { rename.name.issns.has(issn) })
}

// Whether every journal can be looked up by each of its ISSNs.
spec fn covers(index: Index, library: Register) -> Bool {
  every issn: Text {
    every id: JournalId {
      if has_issn(library, id, issn) { is_indexed(index, issn, id) }
    }
  }
}

fn index_of(library: Register) -> Index {
  claim covers(result, library)

  var index = Index {}
  for id, journal in library.journals {
    invariant every issn: Text {
      every done: JournalId {
        if has_issn(library, done, issn) and not _rest.has(done) { is_indexed(index, issn, done) }
      }
    }

    names = journal.names()
    spec earlier = index
    for at, name in names {
      invariant every issn: Text {
        every other: JournalId {
          if is_indexed(earlier, issn, other) { is_indexed(index, issn, other) }
        }
      }

      invariant every it in names[..at] {
        every issn in it.issns { is_indexed(index, issn, id) }
      }

      index.add(id, name)
    }
  }

  index
}

// Whether any two journals that share an ISSN `after` already shared it `before`.
spec fn shares_no_more(before: Register, after: Register) -> Bool {
  every issn: Text {
    every a: JournalId {
      every b: JournalId {
        if a != b and has_issn(after, a, issn) and has_issn(after, b, issn) {
          has_issn(before, a, issn) and has_issn(before, b, issn)
        }
      }
    }
  }
}

// Whether each journal still has its names, its ISSNs, and every holding outside those packages.
spec fn loses_nothing(before: Register, after: Register, emptied: [PackageId]) -> Bool {
  every id, journal in before.journals {
    after.journals.get(id) is some(kept)
      and keeps_names(journal, kept)
      and every holding in journal.holdings {
        is_canceled(holding, emptied) or kept.holdings.has(holding)
      }
  }
}

spec fn outside(journal: Journal, package: PackageId) -> [Holding] {
  journal.holdings.filter(holding => holding.package() != package)
}

// Whether each journal has just the dates and holdings that it had, outside the package. A new one
// has none.
spec fn adds_nothing_else(before: Register, after: Register, package: PackageId) -> Bool {
  after.packages == before.packages and every id, journal in after.journals {
    if before.journals.get(id) is some(earlier) {
      outside(journal, package) == outside(earlier, package)
        and journal.began == earlier.began
        and journal.ceased == earlier.ceased
    } else {
      outside(journal, package).size == 0 and journal.began is none and journal.ceased is none
    }
  }
}

pub fn replace_titles(edit library: Register, list: TitleList) -> Outcome {
  claim shares_no_more(old library, library)
  claim loses_nothing(old library, library, [list.package])
  claim adds_nothing_else(old library, library, list.package)

  package = list.package
  if not library.packages.has(package) { fail gone("package") }

  var carried = List<JournalId>()
  for id, journal in library.journals {
    if journal.is_in(package) { carried.push(id) }
  }

  library.empty_package(package)
  var index = index_of(library)
  size_before = library.journals.size
  var listed = Set<JournalId>(), skipped = copy list.skipped, namesakes = List<Line>()
  for line in list.lines {
    // The index knows each ISSN's journals, so a line that would share one out matches two.
    invariant covers(index, library) and shares_no_more(old library, library)
    invariant loses_nothing(old library, library, [package])
    invariant adds_nothing_else(old library, library, package)

    found = index.find(line.name)
    if found.size > 1 {
      skipped.push(Skipped { number: line.number, reason: "It matches more than one journal." })
      continue
    }

    if found.is_empty() and index.entries.has(words.key(line.name.title)) { namesakes.push(line) }
    listed.add(use_line(edit library, edit index, line, found.first()))
  }

  added = library.journals.size - size_before
  Outcome {
    known: listed.size - added,
    added,
    dropped: carried.count(id => not listed.has(id)),
    skipped: skipped.sorted_by(it => it.number),
    namesakes,
  }
}

// Adds the line to the journal that it matched, or else to a new one.
fn use_line(
  edit library: Register,
  edit index: Index,
  line: Line,
  matched: JournalId?,
) -> JournalId {
  proved require covers(index, library)

  // No other journal has any of the line's ISSNs.
  proved require every issn in line.name.issns {
    every id: JournalId {
      if has_issn(library, id, issn) { matched == id }
    }
  }

  claim if succeeds { covers(index, library) }
  claim shares_no_more(old library, library)
  claim loses_nothing(old library, library, [])
  claim if line.holding.package() is some(package) {
    adds_nothing_else(old library, library, package)
  }

  id = matched else library.add_journal(line.name)
  if matched is none { index.add(id, line.name) }
  if library.learn_issns(id, line.name) is some(fuller) { index.add(id, fuller) }
  library.add_holding(id, line.holding)
  id
}
