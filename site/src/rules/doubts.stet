// The lines of a title list that are used, but may give a journal years that it hasn't got.
import ./journals { Journal, Name }
import ./lists { Line }
import ./months
import ./words

// A line that `runs_on` has no last date, under a former title. A `former_issn` is the same, under
// just a former name's ISSN. One that's `reworded` was matched by its title alone, which differs in
// minor words.
pub type Reason = runs_on | former_issn | reworded

// `journal` is the latest title of the journal that the line goes to. If the line runs on and is
// cut, it's the latest that the line reaches.
pub data Doubt { line: Line, journal: Text, reason: Reason }

// `journal` is the one that the line matched, before it has gained anything from it.
pub fn of(line: Line, journal: Journal) -> List<Doubt> {
  var found = List<Doubt>()
  if line.is_open() and running_on(line, journal) is some(doubt) { found.push(doubt) }
  if is_reworded(line, journal) {
    found.push(Doubt { line, journal: journal.title(), reason: :reworded })
  }

  found
}

fn running_on(line: Line, journal: Journal) -> Doubt? {
  if former_title(line.name.title, journal) is some(former) {
    later = try later_title(line, journal, name => name.title == former)
    return Doubt { line, journal: later, reason: :runs_on }
  }

  if not has_only_former_issn(line.name, journal) { return none }
  later = try later_title(line, journal, name => name.issns.any(issn => line.name.issns.has(issn)))
  Doubt { line, journal: later, reason: :former_issn }
}

// The last title after the line's own that its months reach.
fn later_title(line: Line, journal: Journal, is_own: fn(Name) -> Bool) -> Text? {
  own = try journal.names().find_where(is_own)
  for rename in reverse journal.history()[own..] {
    is_reached = line.holding.years.meets(journal.months_named_from(rename.since))
    if is_reached and not is_own(rename.name) { return rename.name.title }
  }

  none
}

// Several of a journal's titles may count as this one. It's the one that's most like it, and then
// the latest.
fn former_title(title: Str, journal: Journal) -> Text? {
  if journal.renames.is_empty() { return none }

  alike = journal.names().map(name => name.title).filter(it => words.are_same(it, title))
  closest = try alike.reversed()
    .min_by(it => (every_word(it) != every_word(title), wording(it) != wording(title)))
  if closest == journal.title() { none } else { closest }
}

fn has_only_former_issn(listed: Name, journal: Journal) -> Bool {
  latest = journal.name_in(months.latest)
  listed.issns.any(issn => journal.has_issn(issn))
    and not listed.issns.any(issn => latest.issns.has(issn))
    and not words.are_same(listed.title, latest.title)
}

fn is_reworded(line: Line, journal: Journal) -> Bool {
  if line.name.issns.any(issn => journal.has_issn(issn)) { return false }

  matched = journal.names().filter(name => line.name.matches(name))
  matched.all(name => wording(name.title) != wording(line.name.title))
}

fn every_word(title: Str) -> List<Text> { words.with_minor(title).map(word => word.text) }

// A leading "The", or "&" for "and", makes no difference.
fn wording(title: Str) -> List<Text> {
  var all = every_word(title.replace("&", " and "))
  if all.first() == "the" { _ = all.remove(0) }
  all
}
