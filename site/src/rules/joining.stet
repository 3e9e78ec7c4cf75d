// Joins two records that turn out to be one journal, before and after a change of name. The
// `earlier` record is the one that's being renamed, and the `later` already has the new name.
// Together they make the `whole` journal. The question that's asked first names the years that
// will be `dropped`, and the runs that will be `carried_on`.
import ./edits { is_free }
import ./holdings { Holding, PackageId, Source, Supplier }
import ./journals {
  Journal, JournalId, Name, Rename, answers_to, are_alike, can_read, is_published, is_stray,
  keeps_titles,
}
import ./months { Month }
import ./notation { Mistake }
import ./register { Register, gone }
import ./runs { Run }
import ./words

// `change` is the name change that was entered, and the later record has its name.
// `named` has the open runs that the question named.
pub fn join(
  edit library: Register,
  earlier_id: JournalId,
  later_id: JournalId,
  change: Rename,
  named: [Carried],
) {
  require earlier_id != later_id

  claim if fails { identical(library, old library) }
  claim library.packages == (old library).packages
  claim every id: JournalId {
    if id != earlier_id and id != later_id {
      library.journals.get(id) == (old library).journals.get(id)
    }
  }

  // The two records become the one that `checked_join` gives, so all its claims hold of that.
  claim if succeeds {
    (old library).journals.get(earlier_id) is some(earlier)
      and (old library).journals.get(later_id) is some(later)
      and are_alike(change.name, later.first_name)
      and checked_join(earlier, later, change, named) returns whole
      and library.journals.get(earlier_id) == whole
      and not library.journals.has(later_id)
  }

  // The name that was entered comes before the later record's other names, and is no third's.
  claim if succeeds {
    (old library).journals.get(later_id) is some(later)
      and later.renames.all(it => it.since > change.since)
  }

  claim if succeeds { is_free(library, change.name, earlier_id) }

  (earlier, later) = (library.journal(earlier_id), library.journal(later_id))
  check_successor(later, change)
  check_no_third(library, change.name, earlier_id, later_id)
  library.save_journal(checked_join(earlier, later, change, named))
  library.remove_journal(later_id)
}

// The part of a join that needs only its two records.
fn checked_join(earlier: Journal, later: Journal, change: Rename, named: [Carried]) -> Journal {
  proved require are_alike(change.name, later.first_name)

  claim if succeeds {
    result == joined(earlier, with_name(later, change.name), change.since)
      and result.id == earlier.id
  }

  // The journal takes the name that was entered.
  claim if succeeds {
    change.name.issns.all(issn => result.has_issn(issn)) and any it in result.renames {
      it.since == change.since
        and are_alike(change.name, it.name)
        and has_title(it.name, change.name, later)
    }
  }

  claim if succeeds {
    keeps_lasting(earlier, result) and keeps_lasting(later, result)
  }

  claim if succeeds {
    keeps_titles(earlier, result) and keeps_titles(later, result)
  }

  // No open run is carried on to a later title unless it was named first.
  claim if succeeds {
    every run: Carried {
      if is_carried_on(run, earlier, later, change.since, result) { named.has(run) }
    }
  }

  as_entered = with_name(later, change.name)
  whole = joined(earlier, as_entered, change.since)
  edits.check_dates(whole)
  check_nothing_stranded(earlier, whole)
  check_nothing_stranded(later, whole)
  if carried_on(earlier, as_entered, change.since) != named { fail gone("journal") }
  whole
}

// Only a record that was matched by its title alone may keep its own spelling of it.
spec fn has_title(name: Name, entered: Name, later: Journal) -> Bool {
  name.title == entered.title
    or words.are_same(name.title, entered.title)
      and not entered.issns.any(issn => later.first_name.issns.has(issn))
}

// Whether each owned or shelved month of a record still counts in the `whole` journal. Only a run
// with no end may be cut short, where one of them ceased.
spec fn keeps_lasting(record: Journal, whole: Journal) -> Bool {
  every holding in record.holdings {
    every stretch in holding.years.stretches {
      every month: Month {
        if holding.source is :owned(_) | :shelf(_) and stretch.has(month) {
          counts(whole, holding.source, month)
            or stretch.last == months.latest
              and month > min(record.ceased else months.latest, whole.ceased else months.latest)
        }
      }
    }
  }
}

// A record can carry a journal on only from its own first name.
fn check_successor(later: Journal, change: Rename) {
  claim if succeeds {
    are_alike(change.name, later.first_name) and later.renames.all(it => it.since > change.since)
  }

  is_first = change.name.matches(later.first_name)
  if is_first and later.renames.all(it => it.since > change.since) { return }

  next = later.history().first() else fail gone("journal")
  fail Mistake {
    message: "That record was called {later.first_name.title} until {notation.start_text(next.since)}. To join the two, enter that title and an earlier date.",
  }
}

fn check_no_third(library: Register, name: Name, earlier_id: JournalId, later_id: JournalId) {
  claim if succeeds {
    every id, journal in library.journals {
      id == earlier_id or id == later_id or not answers_to(journal, name)
    }
  }

  third = edits.namesake(library, name, [earlier_id, later_id]) else return
  fail Mistake {
    message: "That title or ISSN also fits {third.title()}. Enter just the ISSNs of the record to join.",
  }
}

fn check_nothing_stranded(record: Journal, whole: Journal) {
  lost = stranded(record, whole)
  if lost.is_empty() { return }

  years = notation.run_text(lost)
  fail Mistake {
    message: "Joining would lose {years}, which {record.title()} has owned or shelved. Correct the holding, or when the records began and ceased, and try again.",
  }
}

// The later record's first name gains the ISSNs that were entered, if it has no name with them. If
// it was matched by ISSN it takes the entered title too, and its own becomes an other title.
fn with_name(later: Journal, entered: Name) -> Journal {
  claim result
    == Journal { ..later, first_name: result.first_name, other_titles: result.other_titles }
  claim every issn in later.first_name.issns + entered.issns { result.has_issn(issn) }
  claim if are_alike(entered, later.first_name) {
    are_alike(entered, result.first_name) and has_title(result.first_name, entered, later)
  }

  claim result.first_name.title == later.first_name.title
    or result.other_titles.has(later.first_name.title)
  claim every title in later.other_titles { result.other_titles.has(title) }

  own = later.first_name
  issns = own.issns + entered.issns.filter(issn => not later.has_issn(issn))
  if not entered.issns.any(issn => own.issns.has(issn)) {
    return Journal { ..later, first_name: Name { ..own, issns } }
  }

  Journal {
    ..later,
    first_name: Name { title: entered.title, issns },
    other_titles: [own.title] + later.other_titles,
  }
}

fn joined(earlier: Journal, later: Journal, since: Month) -> Journal {
  // Whatever the joined dates are, each source has just the months that it had in one of the
  // records.
  claim every source: Source {
    every month: Month {
      records(result, source, month)
        == (counts(earlier, source, month) or counts(later, source, month))
    }
  }

  // So has each collection.
  claim every supplier: Supplier {
    every month: Month {
      has_from(result.holdings, supplier, month)
        == (counts_from(earlier, supplier, month) or counts_from(later, supplier, month))
    }
  }

  claim result.first_name == earlier.first_name
  claim result.renames.has(Rename { since, name: later.first_name })
  claim every rename in earlier.renames { result.renames.has(rename) }
  claim every rename in later.renames { result.renames.has(rename) }
  claim every rename in result.renames {
    rename.since == since or earlier.renames.has(rename) or later.renames.has(rename)
  }

  claim result.id == earlier.id and result.began == earlier.began

  // The journal ceases when the record with its latest title does.
  claim result.ceased
    == if keeps_latest_title(earlier, later, since) { earlier.ceased } else { later.ceased }

  // An other title stays, unless it's now one of the journal's names, or both records had it.
  claim every title in earlier.other_titles {
    result.other_titles.has(title) or result.is_named(title)
  }

  claim every title in later.other_titles {
    result.other_titles.has(title) or result.is_named(title) or earlier.is_listed_as(title)
  }

  claim every title in result.other_titles { not result.is_named(title) }
  claim keeps_titles(earlier, result) and keeps_titles(later, result)

  Journal {
    ..with_history_of(earlier, later, since),
    holdings: within_life(earlier) + within_life(later),
    other_titles: earlier.other_titles
      + later.other_titles.filter(it => not earlier.is_listed_as(it)),
  }.tidied()
}

// The earlier record, with the joined journal's names and dates.
fn with_history_of(earlier: Journal, later: Journal, since: Month) -> Journal {
  added = [Rename { since, name: later.first_name }] + later.renames
  is_middle = earlier.renames.any(own => added.all(it => it.since < own.since))
  Journal {
    ..earlier,
    renames: earlier.renames + added,
    ceased: if is_middle { earlier.ceased } else { later.ceased },
  }
}

// Whether `later` has only middle titles, since `earlier` has one that comes after them all.
spec fn keeps_latest_title(earlier: Journal, later: Journal, since: Month) -> Bool {
  any own in earlier.renames {
    own.since > since and every other in later.renames { own.since > other.since }
  }
}

spec fn records(journal: Journal, source: Source, month: Month) -> Bool {
  any holding in journal.holdings { holding.source == source and holding.years.has(month) }
}

spec fn has_from(held: [Holding], supplier: Supplier, month: Month) -> Bool {
  any holding in held { holding.supplier() == supplier and holding.years.has(month) }
}

spec fn counts_from(journal: Journal, supplier: Supplier, month: Month) -> Bool {
  has_from(journal.holdings, supplier, month) and is_published(journal, month, months.latest)
}

spec fn counts(journal: Journal, source: Source, month: Month) -> Bool {
  records(journal, source, month) and is_published(journal, month, months.latest)
}

// The owned and shelved months of one record that wouldn't count in the `whole` journal. No title
// list can bring those back.
fn stranded(record: Journal, whole: Journal) -> Run {
  claim every month: Month {
    result.has(month) == any holding in record.holdings {
      holding.source is not :package(_)
        and (is_stray(record, holding.years, month) or is_stray(whole, holding.years, month))
    }
  }

  lasting = record.holdings.filter(holding => holding.source is not :package(_))
  runs.union(lasting.map(it => record.stray_in(it.years).plus(whole.stray_in(it.years))))
}

// A run "to the present" of a title that has ceased mustn't spread over its successor's years.
fn within_life(journal: Journal) -> List<Holding> {
  claim every source: Source {
    every month: Month {
      result.any(it => it.source == source and it.years.has(month))
        == counts(journal, source, month)
    }
  }

  claim every supplier: Supplier {
    every month: Month {
      has_from(result, supplier, month) == counts_from(journal, supplier, month)
    }
  }

  life = journal.published(months.latest)
  journal.holdings
    .map(it => Holding { ..it, years: it.years.shared_with(life) })
    .filter(it => not it.years.is_empty())
}

// While the joined journal was published, it has just the months that one of the records had.
pub proof fn joining_keeps_coverage(
  earlier: Journal,
  later: Journal,
  since: Month,
  month: Month,
  today: Month,
  canceled: [PackageId],
) {
  claim if is_published(joined(earlier, later, since), month, today) {
    can_read(joined(earlier, later, since), month, today, canceled)
      == (can_read(earlier, month, today, canceled) or can_read(later, month, today, canceled))
  }
}

// The packages' months that a join drops from one record.
pub fn dropped(record: Journal) -> Run {
  claim every month: Month {
    result.has(month) == any holding in record.holdings {
      holding.source is :package(_) and is_stray(record, holding.years, month)
    }
  }

  licensed = record.holdings.filter(holding => holding.source is :package(_))
  runs.union(licensed.map(it => record.stray_in(it.years)))
}

// One record's run "to the present", which will count for the title that the other record has had
// `since` that month.
pub data Carried { record: JournalId, holding: Holding, since: Month }

// The open runs that will newly count for a later title, once for each such title.
pub fn carried_on(earlier: Journal, later: Journal, since: Month) -> List<Carried> {
  claim every run: Carried {
    result.has(run) == is_carried_on(run, earlier, later, since, joined(earlier, later, since))
  }

  // Only its names and dates matter here, and its other titles can be slow to merge.
  whole = with_history_of(earlier, later, since)
  added = [since] + later.renames.map(it => it.since)
  following = earlier.renames.map(it => it.since).filter(it => it > since)
  running_under_any(added, earlier, whole) + running_under_any(following, later, whole)
}

fn running_under_any(starts: [Month], record: Journal, whole: Journal) -> List<Carried> {
  claim every run: Carried {
    result.has(run) == (starts.has(run.since) and counts_under(run, record, whole))
  }

  starts.flat_map(since => running_under(since, record, whole))
}

fn running_under(since: Month, record: Journal, whole: Journal) -> List<Carried> {
  claim every run: Carried {
    result.has(run) == (run.since == since and counts_under(run, record, whole))
  }

  counted = whole.months_named_from(since)
    .shared_with(whole.published(months.latest))
    .shared_with(record.published(months.latest))
  record.holdings
    .filter(holding => open_part(holding.years).meets(counted))
    .map(holding => Carried { record: record.id, holding, since })
}

fn open_part(years: Run) -> Run {
  claim every month: Month {
    result.has(month) == years.stretches.any(it => it.last == months.latest and it.has(month))
  }

  runs.of(years.stretches.filter(it => it.last == months.latest))
}

// Every title of `later` comes after the first of `earlier`, and so may some of that one's own.
spec fn is_carried_on(
  run: Carried,
  earlier: Journal,
  later: Journal,
  since: Month,
  whole: Journal,
) -> Bool {
  (run.since == since or later.renames.any(it => it.since == run.since))
      and counts_under(run, earlier, whole)
    or run.since > since
      and earlier.renames.any(it => it.since == run.since)
      and counts_under(run, later, whole)
}

// Whether it's an open run of that record, with a month that counts while the `whole` journal has
// that title.
spec fn counts_under(run: Carried, record: Journal, whole: Journal) -> Bool {
  run.record == record.id and record.holdings.has(run.holding) and any month: Month {
    run.holding.years.stretches.any(it => it.last == months.latest and it.has(month))
      and is_published(record, month, months.latest)
      and is_published(whole, month, months.latest)
      and run.since <= month
      and not whole.renames.any(it => run.since < it.since <= month)
  }
}

// What's `dropped` and what's `carried_on` are all that someone has to be told before a join. It
// takes no other month from a package, except to end a ceased title's "to the present", and gives
// no other run to the latest title for good.
pub proof fn nothing_else_changes(earlier: Journal, later: Journal, since: Month, month: Month) {
  spec whole = joined(earlier, later, since)
  claim every record in [earlier, later] {
    if dropped(record) returns told { is_kept_or_told(record, whole, told, month) }
  }

  spec latest = if keeps_latest_title(earlier, later, since) { earlier } else { later }
  claim every source: Source {
    if carried_on(earlier, later, since) returns told {
      if counts(whole, source, months.latest) {
        counts(latest, source, months.latest) or told.any(it => it.holding.source == source)
      }
    }
  }

  if whole.renames.max_by(it => it.since) is some(last) {
    prove every holding in earlier.holdings + later.holdings {
      every record in [earlier, later] {
        if record.holdings.has(holding)
            and holding.years.has(months.latest)
            and is_published(record, months.latest, months.latest)
            and is_published(whole, months.latest, months.latest) {
          counts_under(Carried { record: record.id, holding, since: last.since }, record, whole)
        }
      }
    }
  }
}

spec fn is_kept_or_told(record: Journal, whole: Journal, told: Run, month: Month) -> Bool {
  every holding in record.holdings {
    every stretch in holding.years.stretches {
      if holding.source is :package(_) and stretch.has(month) {
        records(whole, holding.source, month)
          or told.has(month)
          or stretch.last == months.latest and month > (record.ceased else months.latest)
      }
    }
  }
}
