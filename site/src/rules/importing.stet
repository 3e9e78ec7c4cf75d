// Replaces a package's or a collection's years with those of a title list.
import ./holdings { Holding, Supplier }
import ./import_report { Outcome, Report }
import ./journals { Journal, JournalId, Name, goes_by, keeps_names }
import ./lists { Line, Skipped, TitleList }
import ./name_index { Index, is_match, mirrors }
import ./notation { Mistake }
import ./register { Register, gone }
import ./words

spec fn has_issn(library: Register, id: JournalId, issn: Text) -> Bool {
  library.journals.get(id) is some(journal)
    and (journal.first_name.issns.has(issn)
      or any rename in journal.renames { rename.name.issns.has(issn) })
}

// Whether any two journals that share an ISSN `after` already shared it `before`.
spec fn shares_no_more(before: Register, after: Register) -> Bool {
  every issn: Text {
    every a: JournalId {
      every b: JournalId {
        if a != b and has_issn(after, a, issn) and has_issn(after, b, issn) {
          has_issn(before, a, issn) and has_issn(before, b, issn)
        }
      }
    }
  }
}

// Whether each journal still has its titles, its ISSNs, and every holding but the `emptied` one's.
spec fn loses_nothing(before: Register, after: Register, emptied: Supplier?) -> Bool {
  every id, journal in before.journals {
    after.journals.get(id) is some(kept)
      and keeps_names(journal, kept)
      and (every title in journal.other_titles { kept.other_titles.has(title) })
      and every holding in journal.holdings {
        emptied is not none and holding.supplier() == emptied or kept.holdings.has(holding)
      }
  }
}

spec fn outside(journal: Journal, supplier: Supplier) -> [Holding] {
  journal.holdings.filter(holding => holding.supplier() != supplier)
}

// Whether each journal has just the dates and holdings that it had, outside the supplier. A new one
// has none.
spec fn adds_nothing_else(before: Register, after: Register, supplier: Supplier) -> Bool {
  after.packages == before.packages
    and after.collections == before.collections
    and every id, journal in after.journals {
      if before.journals.get(id) is some(earlier) {
        outside(journal, supplier) == outside(earlier, supplier)
          and journal.began == earlier.began
          and journal.ceased == earlier.ceased
      } else {
        outside(journal, supplier).size == 0 and journal.began is none and journal.ceased is none
      }
    }
}

pub spec fn holds(library: Register, id: JournalId, holding: Holding) -> Bool {
  library.journals.get(id) is some(journal) and journal.holdings.has(holding)
}

// Whether all that the supplier has of each journal comes from a line for that journal.
spec fn has_only(library: Register, supplier: Supplier, lines: [Line]) -> Bool {
  every id: JournalId {
    every holding: Holding {
      if holds(library, id, holding) and holding.supplier() == supplier {
        any line in lines { line.holding == holding and is_match(library, id, line.name) }
      }
    }
  }
}

spec fn is_titled(library: Register, id: JournalId, title: Str) -> Bool {
  opaque
  library.journals.get(id) is some(journal) and goes_by(journal, title)
}

// Whether the line's years and title went to its journal, which is one that was there `before` if
// any was.
spec fn is_used(before: Register, after: Register, line: Line) -> Bool {
  any id: JournalId {
    is_match(after, id, line.name)
      and holds(after, id, line.holding)
      and is_titled(after, id, line.name.title)
      and every other: JournalId {
        if is_match(before, other, line.name) { other == id }
      }
  }
}

spec fn is_left_out(library: Register, line: Line, skipped: [Skipped]) -> Bool {
  skipped.any(it => it.number == line.number) and any a: JournalId {
    any b: JournalId {
      a != b and is_match(library, a, line.name) and is_match(library, b, line.name)
    }
  }
}

// Whether each name still matches the journals that it did.
spec fn matches_no_fewer(before: Register, after: Register) -> Bool {
  every name: Name {
    every id: JournalId {
      if is_match(before, id, name) { is_match(after, id, name) }
    }
  }
}

spec fn titled_no_fewer(before: Register, after: Register) -> Bool {
  every title: Text {
    every id: JournalId {
      if is_titled(before, id, title) { is_titled(after, id, title) }
    }
  }
}

spec fn supplies_any(library: Register, supplier: Supplier) -> Bool {
  any id: JournalId {
    any holding: Holding {
      holds(library, id, holding) and holding.supplier() == supplier
    }
  }
}

pub fn save_package_list(edit library: Register, list: TitleList) {
  // A list never empties its package.
  claim if fails { identical(library, old library) }
  claim if succeeds { supplies_any(library, list.supplier) }

  var changed = copy library
  check_usable(replace_titles(edit changed, list), list.supplier)
  library = changed
}

// A package's dialog says this after Save, and a collection's says it before.
pub fn check_usable(outcome: Outcome, supplier: Supplier) {
  if outcome.uses_a_line() { return }

  message = match supplier {
    :package(_) => "No line can be used, so the package was left as it is."
    :collection(_, _) => "No line can be used, so the collection stays as it is."
  }

  fail Mistake { message }
}

pub fn replace_titles(edit library: Register, list: TitleList) -> Outcome {
  claim succeeds == (old library).has(list.supplier)
  claim shares_no_more(old library, library)
  claim loses_nothing(old library, library, list.supplier)
  claim adds_nothing_else(old library, library, list.supplier)

  claim every id: JournalId {
    every holding: Holding {
      holding.supplier() == list.supplier
        or holds(library, id, holding) == holds(old library, id, holding)
    }
  }

  // The supplier's old years are gone, and it has each line's, unless the line matches two
  // journals.
  claim if succeeds { has_only(library, list.supplier, list.lines) }
  claim if succeeds {
    every line in list.lines {
      is_used(old library, library, line) or is_left_out(library, line, result.skipped)
    }
  }

  claim if succeeds and result.uses_a_line() { supplies_any(library, list.supplier) }

  supplier = list.supplier
  if not library.has(supplier) { fail gone(supplier.noun()) }
  var report = Report(library, list)
  library.remove_years(supplier)
  var index = name_index.of(library), titles_in_use = title_keys(library)
  for at, line in list.lines {
    invariant loses_nothing(old library, library, supplier)

    // Names only gain ISSNs, so a line that matched a journal goes on matching it.
    invariant mirrors(index, library) and matches_no_fewer(old library, library)

    // The supplier was emptied, so all that it has came from a line.
    invariant has_only(library, supplier, list.lines)
    invariant report.listed.is_empty() or supplies_any(library, supplier)
    invariant every done in list.lines[..at] {
      is_used(old library, library, done) or is_left_out(library, done, report.skipped)
    }

    found = index.find(line.name)
    if found.size > 1 {
      report.leave_out(line, "It matches more than one journal.")
      continue
    }

    is_new_title = titles_in_use.add(words.key(line.name.title))
    report.look_over(line, library, found.first(), is_new_title)
    spec before = library
    id = use_line(edit library, edit index, line, found.first(), is_new_title)
    prove is_used(old library, library, line)
    proof stays_settled(old library, before, library, list.lines[..at], report.skipped)
    report.count(line, id)
  }

  report.outcome(library)
}

// A later line takes nothing back from those that are `done`.
proof fn stays_settled(
  original: Register,
  before: Register,
  after: Register,
  done: [Line],
  skipped: [Skipped],
) {
  require matches_no_fewer(before, after) and titled_no_fewer(before, after)
  require every id: JournalId {
    every holding: Holding {
      if holds(before, id, holding) { holds(after, id, holding) }
    }
  }

  claim every line in done {
    (if is_used(original, before, line) { is_used(original, after, line) })
      and if is_left_out(before, line, skipped) { is_left_out(after, line, skipped) }
  }
}

fn title_keys(library: Register) -> Set<Text> {
  names = library.journals.values().flat_map(journal => journal.search_names())
  Set.of(names.map(name => words.key(name.title)))
}

// Adds the line to the journal that it matched, or else to a new one.
fn use_line(
  edit library: Register,
  edit index: Index,
  line: Line,
  matched: JournalId?,
  is_new_title: Bool,
) -> JournalId {
  proved require mirrors(index, library)
  proved require every id: JournalId { is_match(library, id, line.name) == (matched == id) }
  proved require line.holding.supplier() is some(supplier) and library.has(supplier)

  claim succeeds and (matched is none or matched == result)
  claim mirrors(index, library) and matches_no_fewer(old library, library)
  claim succeeds and is_match(library, result, line.name)
  claim succeeds and is_titled(library, result, line.name.title)
  claim titled_no_fewer(old library, library)
  claim shares_no_more(old library, library) and loses_nothing(old library, library, none)
  claim line.holding.supplier() is some(supplier)
    and adds_nothing_else(old library, library, supplier)
  claim succeeds and every id: JournalId {
    every holding: Holding {
      holds(library, id, holding)
        == (holds(old library, id, holding) or id == result and holding == line.holding)
    }
  }

  id = if matched is some(known) {
    teach_issns(edit library, edit index, known, line.name)
    teach_title(edit library, known, line.name.title, is_new_title)
    known
  } else {
    add_journal(edit library, edit index, line.name)
  }

  prove loses_nothing(old library, library, none) and titled_no_fewer(old library, library)
  add_years(edit library, id, line.holding)
  id
}

// Whether only names and ISSNs have been added, and none that another journal has.
spec fn only_gains_names(before: Register, after: Register) -> Bool {
  shares_no_more(before, after)
    and loses_nothing(before, after, none)
    and matches_no_fewer(before, after)
    and titled_no_fewer(before, after)
    and after.packages == before.packages
    and after.collections == before.collections
    and every id, journal in after.journals {
      if before.journals.get(id) is some(earlier) {
        journal.holdings == earlier.holdings
          and journal.began == earlier.began
          and journal.ceased == earlier.ceased
      } else {
        journal.holdings.size == 0 and journal.began is none and journal.ceased is none
      }
    }
}

fn add_journal(edit library: Register, edit index: Index, name: Name) -> JournalId {
  proved require mirrors(index, library)
  proved require every id: JournalId { not is_match(library, id, name) }

  claim mirrors(index, library)
  claim only_gains_names(old library, library)
  claim is_match(library, result, name) and is_titled(library, result, name.title)

  proof an_issn_matches(library, name)
  id = library.add_journal(name)
  index.add(id, name)
  id
}

fn teach_issns(edit library: Register, edit index: Index, id: JournalId, name: Name) {
  proved require mirrors(index, library)
  proved require every other: JournalId { is_match(library, other, name) == (other == id) }

  claim succeeds
  claim mirrors(index, library)
  claim only_gains_names(old library, library)

  proof an_issn_matches(library, name)
  if library.learn_issns(id, name) is some(fuller) { index.add(id, fuller) }
  prove loses_nothing(old library, library, none)
  prove shares_no_more(old library, library)
  prove titled_no_fewer(old library, library)
}

// A series may list thousands of titles under one ISSN, so they aren't searched for one that's new
// to the whole register.
fn teach_title(edit library: Register, id: JournalId, title: Str, is_new_title: Bool) {
  proved require library.journals.has(id)

  claim succeeds and is_titled(library, id, title)
  claim only_gains_names(old library, library)
  claim every other, before in (old library).journals {
    library.journals.get(other) is some(after)
      and after.first_name == before.first_name
      and after.renames == before.renames
  }

  claim every name: Name {
    every other: JournalId {
      is_match(library, other, name) == is_match(old library, other, name)
    }
  }

  if is_new_title or not library.journal(id).is_listed_as(title) {
    library.add_other_title(id, title)
  }
}

// A line matches every journal that has one of its ISSNs, so one that would share an ISSN out
// matches two.
proof fn an_issn_matches(library: Register, name: Name) {
  claim every issn in name.issns {
    every id: JournalId {
      if has_issn(library, id, issn) { is_match(library, id, name) }
    }
  }
}

fn add_years(edit library: Register, id: JournalId, holding: Holding) {
  proved require library.journals.has(id)
  proved require holding.supplier() is some(supplier) and library.has(supplier)

  claim succeeds
  claim every other, before in (old library).journals {
    library.journals.get(other) is some(after)
      and after.first_name == before.first_name
      and after.renames == before.renames
  }

  claim every name: Name {
    every other: JournalId {
      is_match(library, other, name) == is_match(old library, other, name)
    }
  }

  claim shares_no_more(old library, library) and loses_nothing(old library, library, none)
  claim titled_no_fewer(old library, library)
  claim holding.supplier() is some(supplier) and adds_nothing_else(old library, library, supplier)
  claim every other: JournalId {
    every it: Holding {
      holds(library, other, it) == (holds(old library, other, it) or other == id and it == holding)
    }
  }

  library.add_holding(id, holding)
}
