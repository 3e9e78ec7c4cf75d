// A journal is one record through all its changes of name, and its holdings belong to that record.
import ./holdings { Holding, PackageId, Supplier, offers }
import ./months { Month }
import ./runs { Run, Stretch }
import ./words

pub type JournalId = distinct Int

// A journal usually gets new ISSNs with a new title, one for print and one for online.
pub data Name { title: Text, issns: List<Text> = [] }

pub data Rename { since: Month, name: Name }

// `began` is none if nobody has recorded it, and `ceased` while the journal is still published.
// `other_titles` came from title lists, under one of its ISSNs. They find it, but aren't its names.
pub data Journal {
  key id: JournalId,
  first_name: Name,
  renames: List<Rename> = [],
  began: Month? = none,
  ceased: Month? = none,
  holdings: List<Holding> = [],
  other_titles: List<Text> = [],
}

// The renames, from the earliest to the latest.
pub fn Journal.history(self) -> List<Rename> { @renames.sorted_by(rename => rename.since) }

// Every name that the journal has had, beginning with its first.
pub fn Journal.names(self) -> List<Name> {
  claim result.has(@first_name) and every rename in @renames { result.has(rename.name) }
  claim every name in result {
    name == @first_name or @renames.any(rename => rename.name == name)
  }

  [@first_name] + @history().map(rename => rename.name)
}

// The ISSNs of all its names, beginning with its first.
pub fn Journal.issns(self) -> List<Text> { @names().flat_map(name => name.issns) }

pub fn Journal.name_in(self, month: Month) -> Name {
  @history().last_where(rename => rename.since <= month)?.name else @first_name
}

// The months from one name change until the next.
pub fn Journal.months_named_from(self, since: Month) -> Run {
  claim every month: Month {
    result.has(month) == (since <= month and not @renames.any(it => since < it.since <= month))
  }

  next = @renames.map(it => it.since).filter(it => it > since).min()
  runs.between(since, if next is some(change) { change - 1 } else { months.latest })
}

// The latest of its titles.
pub fn Journal.title(self) -> Text { @name_in(months.latest).title }

pub fn Journal.former_titles(self) -> List<Text> {
  @names().map(name => name.title).filter(title => title != @title())
}

// What a search goes by. An other title has no ISSN of its own, so it may be cited with any of
// them.
pub fn Journal.search_names(self) -> List<Name> {
  if @other_titles.is_empty() { return @names() }

  issns = @issns()
  @names() + @other_titles.map(title => Name { title, issns })
}

// All its titles, for a table's search. That goes letter by letter, so it needs a final "'s"
// written both ways.
pub fn Journal.search_text(self) -> Text {
  titles = @search_names().map(name => name.title).join(", ")
  "{words.without_possessives(titles)}, {words.with_possessives(titles)}"
}

// Whether one of its names has that title, or one that's taken to be the same.
pub fn Journal.is_named(self, title: Str) -> Bool {
  words.are_same(@first_name.title, title)
    or @renames.any(rename => words.are_same(rename.name.title, title))
}

pub fn Journal.is_listed_as(self, title: Str) -> Bool {
  @other_titles.has(title)
    or @is_named(title)
    or @other_titles.any(other => words.are_same(other, title))
}

// Whether `after` has each title of `before`, or one that's taken to be the same, as a name or as
// an other title.
pub spec fn keeps_titles(before: Journal, after: Journal) -> Bool {
  opaque
  goes_by(after, before.first_name.title)
    and (every rename in before.renames { goes_by(after, rename.name.title) })
    and every title in before.other_titles { goes_by(after, title) }
}

// Whether the journal has that title, as a name or as an other title.
pub spec fn goes_by(journal: Journal, title: Str) -> Bool {
  is_same_title(journal.first_name.title, title)
    or (any rename in journal.renames { is_same_title(rename.name.title, title) })
    or any other in journal.other_titles { is_same_title(other, title) }
}

spec fn is_same_title(a: Str, b: Str) -> Bool { a == b or words.key(a) == words.key(b) }

// An other title goes once it has become one of the journal's names.
pub fn Journal.tidied(self) -> Journal {
  Journal { ..self, other_titles: @other_titles.filter(title => not @is_named(title)) }
}

pub fn Journal.has_issn(self, issn: Str) -> Bool {
  @first_name.issns.has(issn) or @renames.any(rename => rename.name.issns.has(issn))
}

// Two names are the same journal's if they share an ISSN, or a title when either has no ISSN.
pub spec fn are_alike(a: Name, b: Name) -> Bool {
  opaque
  (any issn in a.issns { b.issns.has(issn) })
    or (a.issns.size == 0 or b.issns.size == 0) and words.key(a.title) == words.key(b.title)
}

// Different journals can share a title, and are then told apart by their ISSNs.
pub fn Name.matches(self, other: Name) -> Bool {
  claim result == are_alike(self, other)

  if @issns.any(issn => other.issns.has(issn)) { return true }
  (@issns.is_empty() or other.issns.is_empty()) and words.key(@title) == words.key(other.title)
}

pub spec fn answers_to(journal: Journal, name: Name) -> Bool {
  are_alike(name, journal.first_name)
    or any rename in journal.renames { are_alike(name, rename.name) }
}

// Whether `after` has each name of `before`, with its date and all its ISSNs.
pub spec fn keeps_names(before: Journal, after: Journal) -> Bool {
  keeps_name(before.first_name, after.first_name)
    and after.renames.size == before.renames.size
    and every at in 0..before.renames.size {
      after.renames[at].since == before.renames[at].since
        and keeps_name(before.renames[at].name, after.renames[at].name)
    }
}

spec fn keeps_name(before: Name, after: Name) -> Bool {
  after.title == before.title and every issn in before.issns { after.issns.has(issn) }
}

// Gives the ISSNs that the journal lacks to the name that shares one with `listed`, and returns
// that name if it gained any. Of several such names, one with the listed title comes first.
pub fn Journal.learn_issns(edit self, listed: Name) -> Name? {
  claim keeps_names(old self, self)
  claim self == Journal { ..old self, first_name: @first_name, renames: @renames }
  claim if result is none { self == old self }
  claim every issn: Text {
    if @has_issn(issn) and not (old self).has_issn(issn) {
      listed.issns.has(issn) and result is some(fuller) and fuller.issns.has(issn)
    }
  }

  claim every name: Name {
    answers_to(self, name)
      == (answers_to(old self, name) or result is some(fuller) and are_alike(name, fuller))
  }

  lacking = listed.issns.filter(issn => not @has_issn(issn))
  if lacking.is_empty() { return none }

  sharing = @names().filter(name => name.issns.any(issn => listed.issns.has(issn)))
  name = try sharing.min_by(it => words.key(it.title) != words.key(listed.title))
  fuller = Name { ..name, issns: name.issns + lacking }
  if @first_name == name {
    @first_name = fuller
  } else {
    at = @renames.find_where(rename => rename.name == name) else panic("the name is unknown")
    @renames[at].name = fuller
  }

  fuller
}

// Each name, with the months so far in which it was used.
pub fn Journal.eras(self, today: Month) -> List<(Name, Stretch)> {
  starts = [@first_known() else today] + @history().map(rename => rename.since)
  var eras = List<(Name, Stretch)>()
  for at, name in @names() {
    last: Int = if starts.get(at + 1) is some(next) { next - 1 } else { @ceased else today }
    if starts[at] <= last { eras.push((name, Stretch { first: starts[at], last })) }
  }

  eras
}

pub spec fn is_published(journal: Journal, month: Month, today: Month) -> Bool {
  month <= today
    and (if journal.began is some(began) { began <= month })
    and (if journal.ceased is some(ceased) { month <= ceased })
}

// The months that have come out by `today`. No others can be read, or lost.
pub fn Journal.published(self, today: Month) -> Run {
  claim every month: Month { result.has(month) == is_published(self, month, today) }

  runs.between(@began else months.earliest, min(@ceased else today, today))
}

// The months that can be read through one holding.
pub fn Journal.supplied_by(self, holding: Holding, today: Month) -> Run {
  claim every month: Month {
    result.has(month) == (is_published(self, month, today) and offers(holding, month, today))
  }

  holding.offered(today).shared_with(@published(today))
}

pub fn Journal.supplied_where(self, today: Month, is_wanted: fn(Holding) -> Bool) -> Run {
  runs.union(@holdings.filter(is_wanted).map(holding => @supplied_by(holding, today)))
}

pub fn is_canceled(holding: Holding, canceled: [PackageId]) -> Bool {
  claim result == (holding.source is :package(terms) and canceled.has(terms.package))

  canceled.has(holding.package() else return false)
}

pub spec fn can_read(journal: Journal, month: Month, today: Month, canceled: [PackageId]) -> Bool {
  is_published(journal, month, today) and any holding in journal.holdings {
    offers(holding, month, today)
      and not (holding.source is :package(terms) and canceled.has(terms.package))
  }
}

// The months that can be read somewhere, once the `canceled` packages have gone.
pub fn Journal.readable(self, today: Month, canceled: [PackageId] = []) -> Run {
  claim every month: Month { result.has(month) == can_read(self, month, today, canceled) }

  kept = @holdings.filter(holding => not is_canceled(holding, canceled))
  runs.union(kept.map(holding => holding.offered(today))).shared_with(@published(today))
}

// The published months that can't be read anywhere. If it isn't known when the journal began, they
// are counted from the first month that any holding records, or the first name change if that's
// earlier.
pub fn Journal.missing(self, today: Month) -> Run {
  claim every month: Month {
    result.has(month)
      == (is_expected(self, month)
        and is_published(self, month, today)
        and not can_read(self, month, today, []))
  }

  first = @first_known() else return runs.empty()
  runs.between(first, today).shared_with(@published(today)).minus(@readable(today))
}

// Whether the journal is known to have begun by then.
pub spec fn is_expected(journal: Journal, month: Month) -> Bool {
  if journal.began is some(began) { return began <= month }
  journal.renames.any(rename => rename.since <= month)
    or any holding in journal.holdings { holding.years.stretches.any(it => it.first <= month) }
}

pub fn Journal.first_known(self) -> Month? {
  claim every month: Month {
    is_expected(self, month) == (result is some(first) and first <= month)
  }

  if @began is some(began) { return began }
  recorded = @holdings.flat_map(holding => holding.years.stretches).map(it => it.first)
  (recorded + @renames.map(rename => rename.since)).min()
}

pub fn Journal.is_in(self, package: PackageId) -> Bool {
  @holdings.any(holding => holding.package() == package)
}

pub fn Journal.is_from(self, supplier: Supplier) -> Bool {
  @holdings.any(holding => holding.supplier() == supplier)
}

// Months that a holding records from before the journal began, or after it ceased. They aren't
// counted, and one of the two dates is probably wrong.
pub fn Journal.stray(self) -> Run {
  claim every month: Month {
    result.has(month) == any holding in @holdings { is_stray(self, holding.years, month) }
  }

  runs.union(@holdings.map(holding => @stray_in(holding.years)))
}

// A run that has no end just stops with the journal, unless it only starts after that.
pub spec fn is_stray(journal: Journal, years: Run, month: Month) -> Bool {
  any stretch in years.stretches {
    stretch.has(month)
      and (journal.began is some(began) and month < began
        or journal.ceased is some(ceased)
          and month > ceased
          and (stretch.last < months.latest or month == stretch.first))
  }
}

pub fn Journal.stray_in(self, years: Run) -> Run {
  claim every month: Month { result.has(month) == is_stray(self, years, month) }

  stated = years.stretches.map(it => {
    if it.last < months.latest { return it }
    Stretch { first: it.first, last: max(it.first, (@began else it.first) - 1) }
  })

  runs.of(stated).minus(@published(months.latest))
}
