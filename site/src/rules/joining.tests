import ./helpers { in_package, journal_for, journal_with, month, on_shelf, owned }
import ./notation { run_text }

// A record's dates are written as a run, such as "1980-1999", or are blank if they aren't known.
fn record(title: Str, dates: Str, take held: List<Holding>) -> Journal {
  journal = journal_with(held, title)
  if dates.is_empty() { return journal }
  life = notation.read_run(dates).stretches[0]
  Journal {
    ..journal,
    began: life.first,
    ceased: if life.last < months.latest { life.last } else { none },
  }
}

// Joins the two as the form does, with the new title used from 2000. It's the later record's own,
// unless another is `entered`.
fn after_joining(earlier: Journal, later: Journal, entered: Name? = none) -> Journal {
  var library = register.empty()
  _ = library.add_package("Large", 1)
  (earlier_id, later_id) = (add_record(edit library, earlier), add_record(edit library, later))
  change = Rename { since: month("2000"), name: entered else later.first_name }
  carried = carried_on(library.journal(earlier_id), library.journal(later_id), change.since)
  join(edit library, earlier_id, later_id, change, carried)
  expect library.journals.keys() == [earlier_id]
  library.journal(earlier_id)
}

fn add_record(edit library: Register, journal: Journal) -> JournalId {
  id = library.add_journal(journal.first_name)
  library.save_journal(Journal { ..journal, id })
  id
}

fn refusal(earlier: Journal, later: Journal) -> Text {
  _ = after_joining(earlier, later) catch Mistake(mistake) { return mistake.message.cut('.').0 }
  "They were joined."
}

test "a join is refused if it would erase years that are owned or shelved" {
  expect refusal(record("Tides", "1980-1999", [owned("1990-2005")]), record("Waves", "2000-", []))
    == "Joining would lose 2000–2005, which Tides has owned or shelved"
  expect refusal(record("Tides", "1980-1999", []), record("Waves", "2000-", [on_shelf("1995-")]))
    == "Joining would lose 1995–1999, which Waves has owned or shelved"
}

test "a join is refused if such years would fall outside the joined journal's dates" {
  expect refusal(record("Tides", "1980-", []), record("Waves", "", [owned("1975-1984")]))
    == "Joining would lose 1975–1979, which Waves has owned or shelved"
  expect refusal(record("Tides", "", [on_shelf("1990-2012")]), record("Waves", "2000-2010", []))
    == "Joining would lose 2011–2012, which Tides has owned or shelved"
}

test "a run with no end stops with its own record, or with the joined journal" {
  ceased = after_joining(
    record("Tides", "1980-1999", [on_shelf("1990-")]),
    record("Waves", "2000-", [owned("2005")]),
  )
  expect ceased.holdings == [on_shelf("1990-1999"), owned("2005")]

  open = after_joining(record("Tides", "", [on_shelf("1990-")]), record("Waves", "2000-2010", []))
  expect run_text(open.readable(month("Mar 2027"))) == "1990–2010" and open.stray().is_empty()
}

test "a package's years are cut to their record's dates, and pointed out beyond the joined ones" {
  journal = after_joining(
    record("Tides", "1980-1999", [in_package(1, "1990-2005")]),
    record("Waves", "", [in_package(1, "1975-1984")]),
  )

  expect journal.holdings == [in_package(1, "1990-1999"), in_package(1, "1975-1984")]
  expect run_text(journal.stray()) == "1975–1979"
}

fn renamed(journal: Journal, since: Str, title: Str) -> Journal {
  rename = Rename { since: month(since), name: Name { title } }
  Journal { ..journal, renames: journal.renames + [rename] }
}

// Each run that a join from 2000 would name, with the title that it will newly count for.
fn named(earlier: Journal, later: Journal) -> List<Text> {
  whole = joined(earlier, later, month("2000"))
  carried_on(earlier, later, month("2000"))
    .map(it => "{run_text(it.holding.years)} for {whole.name_in(it.since).title}")
}

test "an open run is named if its record ceased too late to keep it from the next title" {
  waves = record("Waves", "", [in_package(1, "1995-")])
  held: List<Holding> = [in_package(1, "1990-"), on_shelf("1980-2010")]
  expect named(record("Tides", "1980-1999", held), waves) == []
  expect named(record("Tides", "1980-Jan 2000", held), waves) == ["1990–present for Waves"]
}

test "an open run is named only for the other record's titles that it reaches" {
  held: List<Holding> = [in_package(1, "1990-"), in_package(1, "1980-2002, 2005-")]
  tides = renamed(record("Tides", "", held), "2005", "Surf")
  waves = record("Waves", "", [on_shelf("2000-")])
  expect named(tides, waves) == ["1990–present for Waves", "2000–present for Surf"]

  // The two records' titles take turns, and the last is the one that has ceased.
  foam = renamed(record("Waves", "2000-2020", [on_shelf("2010-")]), "2010", "Foam")
  expect named(tides, foam)
    == ["1990–present for Waves", "1990–present for Foam", "1980–2002, 2005–present for Foam"]
  expect joined(tides, foam, month("2000")).ceased == month("Dec 2020")
}

fn listed_as(title: Str, take other_titles: List<Text>, issns: List<Text> = []) -> Journal {
  Journal { ..journal_with([]), first_name: Name { title, issns }, other_titles }
}

test "a join keeps both records' other titles once, apart from those that are now names" {
  earlier = listed_as("Tides", ["Waves", "Surf", "Foam"])
  later = listed_as("Waves", ["Tides", "FOAM", "Spray"])
  expect after_joining(earlier, later).other_titles == ["Surf", "Foam", "Spray"]
}

test "a joined journal is answered for the title that was entered, and each that a record had" {
  spellings: List<Text> = ["Waves", "The WAVES", "Les Waves", "Surf", "Foam", "Tides"]
  (recorded, entered) = (spellings[each(0..5)], spellings[each(0..6)])
  issns: List<Text> = if each(true, false) { ["9900-1012"] } else { [] }

  earlier = listed_as("Tides", ["Ripples"])
  others: List<Text> = if recorded == "Foam" { [] } else { ["Foam"] }
  later = renamed(listed_as(recorded, others, ["9900-1012"]), "2010", "Spray")

  name = Name { title: entered, issns }
  if issns.is_empty() and not words.are_same(recorded, entered) {
    expect after_joining(earlier, later, name) fails Mistake { .. }
    return
  }

  whole = after_joining(earlier, later, name)
  expect whole.name_in(month("2000")).title == if issns.is_empty() { recorded } else { entered }
  for title in [entered, recorded, "Tides", "Ripples", "Foam", "Spray"] {
    expect journal_for([whole], "{title} 2005") == whole
  }
}
