// Tells a citation's years from its other numbers of four digits. Only one that's plainly something
// else is passed over, since that can leave another date to be answered unasked.
import ./months { Month }
import ./sightings { Sighting }
import ./vocabulary { is_month }
import ./words { Word }

// A larger number is more likely to be a page than an article that's still to appear.
const years_ahead = 5

const first_journal_year = 1665

// How far before its year a label may begin, as in "Accessed Monday, March 3rd, 2020".
const label_words = 5

// The year that the word `at` could be. If a dash and a number follow, it may yet be a first page.
pub fn year_at(cited: [Word], at: Size, title: Sighting, today: Month) -> Int? {
  if title.has(at) or not has_four_digits(cited[at]) { return none }
  year = try cited[at].text.parse_digits(10)
  if year < first_journal_year or is_far_ahead(year, today) { return none }

  if cited.get(at + 1) is some(next) and title.name.issns.has("{year}-{next.text}") { return none }
  is_other = at > 0
    and (is_other_number(cited, at, title) or is_in_link(cited, at) or is_access(cited, at, title))
  if is_other { none } else { year }
}

pub fn is_far_ahead(year: Int, today: Month) -> Bool { year > months.year_of(today) + years_ahead }

fn has_four_digits(word: Word) -> Bool { word.text.size == 4 and word.is_number() }

pub fn is_day(word: Word) -> Bool { word.is_number() and word.text.size <= 2 }

pub fn is_range_end(word: Word) -> Bool {
  word.is_number() and (word.follows_dash() or word.before == "/")
}

// Whether what comes before it shows it to be a page, an issue, a volume or the end of an ISSN.
fn is_other_number(cited: [Word], at: Size, title: Sighting) -> Bool {
  (word, previous) = (cited[at], cited[at - 1])
  if word.before == "" { return not is_month(previous) }
  if word.before.contains("):") or vocabulary.is_issn_label(previous) { return true }
  if not previous.is_number() { return is_labeled(cited, at, title) }

  // "3.1.1985" and "3/1/1985" are dates.
  if word.follows_dash() or word.before is "." | "/" { return not is_day(previous) }

  // "12(1845)" has an issue, but "13(1984/85)" has a split year.
  if word.before == "(" { return cited.get(at + 1).map(is_range_end) != true }
  word.follows(":")
    or word.before == ";"
    or title.comes_before(at - 1) and word.follows(",") and begins_bracketed_date(cited[at + 1..])
}

// As after the page of "Phys. Rev. 47, 1845 (June 1994)".
fn begins_bracketed_date(rest: [Word]) -> Bool {
  rest.first()?.follows("(") == true
    and rest.first_where(word => not is_month(word)).map(has_four_digits) == true
}

fn is_labeled(cited: [Word], at: Size, title: Sighting) -> Bool {
  // Among the authors, "P." is an initial. If the title wasn't seen, they end at the first number.
  is_past_authors = if title.place is none {
    cited[..at].any(word => word.is_number())
  } else {
    title.comes_before(at)
  }

  if not is_past_authors or cited[at].before.trim() is not "" | "." { return false }

  label = cited[at - 1]
  if not vocabulary.is_label_maybe_of_year(label) {
    return vocabulary.is_label_never_of_year(label)
  }

  // It has to stand apart from the word before it, as the "issue" of "Spring issue" doesn't.
  not label.before.is_blank()
    or title.place?.end == at - 1
    or cited.get(at - 2)?.is_number() == true
}

fn is_in_link(cited: [Word], at: Size) -> Bool {
  is_doi_prefix =
    cited[at - 1].text == "10" and cited[at].before == "." and cited.get(at + 1)?.before == "/"
  if is_doi_prefix { return true }

  for here in reverse 1..=at {
    (word, previous) = (cited[here], cited[here - 1])
    if word.follows(" \n") { break }
    if previous.text is "www" | "doi" | "arxiv" { return true }
    if word.follows("/") and not (is_day(previous) or is_month(previous)) { return true }
  }

  false
}

fn is_access(cited: [Word], at: Size, title: Sighting) -> Bool {
  label = label_of(cited, at, title)
  label.any(
    word => word is "accessed" | "retrieved" | "cited" | "viewed" | "downloaded" | "visited"
  ) or label.has("access") and label.has("date")
}

// Whether the year is labeled as when the article went online, say, and so needn't be its issue's.
pub fn is_another_event(cited: [Word], at: Size, title: Sighting) -> Bool {
  label_of(cited, at, title).any(
    word => word is "online" | "epub" | "published" | "posted" | "received" | "revised" | "accepted"
  )
}

// The few words before a year, since the last sentence, quotation, year or journal's title. So an
// article's "most cited" says nothing of a year that follows it.
fn label_of(cited: [Word], at: Size, title: Sighting) -> List<Text> {
  var label = List<Text>()
  for here in reverse max(0, at - label_words)..at {
    (word, next) = (cited[here], cited[here + 1])
    is_ended =
      next.follows("\"')") or next.before.contains(". ") and not (is_day(word) or is_month(word))
    if is_ended or has_four_digits(word) or title.has(here) { break }
    label.push(word.text)
  }

  label
}
