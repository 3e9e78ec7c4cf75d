// Picks a citation's date out from among its volumes, pages and other numbers.
import ./months { Month }
import ./notation
import ./runs { Stretch }
import ./titles { Sighting }
import ./words { Word }

// A larger number is more likely to be a page than an article that's still to appear.
const years_ahead = 5

// How far before its year a day of access may begin, as in "Accessed Monday, March 3rd, 2020".
const access_words = 5

// The date is a whole year, or one month if the citation names it. `title` is where the journal's
// name was seen, since that may have a number of its own.
pub fn find(citation: Str, title: Sighting, today: Month) -> List<Stretch> {
  cited = words.of(citation)
  var best: Stretch? = none, best_weight = 0
  for at, word in cited {
    if title.start <= at < title.end or word.text.size != 4 { continue }
    year = word.text.parse_digits(10) else continue
    if year > months.year_of(today) + years_ahead or is_another_number(cited, at, title) {
      continue
    }

    date = date_around(cited, at, year, title) else continue
    weight = weigh(cited, at, title)
    if weight > best_weight { (best, best_weight) = (date, weight) }
  }

  if best is some(date) { [date] } else { [] }
}

// Whether four digits are a page, an issue, part of an ISSN or a link, or when it was looked up.
fn is_another_number(cited: [Word], at: Size, title: Sighting) -> Bool {
  if cited.get(at + 1) is some(next) and next.is_number() and is_dash(next.before) { return true }
  if at == 0 { return false }

  (word, previous) = (cited[at], cited[at - 1])
  is_joined = not word.follows(" \n")
  if previous.is_number() and (word.follows(":") or is_dash(word.before)) { return true }
  if is_joined and (previous.is_number() or word.before is "" | "." | "/" | "-") { return true }

  // Before the journal's name, "P." is an author's initial.
  is_labeled =
    previous.text is "p" | "pp" | "no" | "vol" | "article" and word.before.trim() is "" | "."
  if is_labeled and at >= title.end { return true }

  // An article's "most cited" says nothing of a year that comes after the journal's name.
  from = max(if at >= title.end { title.end } else { 0 }, at - access_words)
  cited[from..at].any(it => it.text is "accessed" | "retrieved" | "cited" | "viewed")
}

fn is_dash(gap: Str) -> Bool { gap.trim() is "-" | "–" | "—" }

// The surest year is one that's set out as a date after the journal's name, and then one that
// follows the authors. The least sure is inside a phrase, as in "The 1918 pandemic".
fn weigh(cited: [Word], at: Size, title: Sighting) -> Int {
  (word, next) = (cited[at], cited.get(at + 1))
  has_month = month_of(cited, at - 1, title) is not none
  is_bracketed = word.follows("(") or (has_month and cited[at - 1].follows("("))

  if title.end > 0 and at >= title.end {
    has_volume = cited[title.end..at].any(it => it.text == "vol")
    is_set_out = is_bracketed
      or has_month
      or has_volume
      or at == title.end and not could_be_volume(cited[at + 1..])
    return if is_set_out { 6 } else { 3 }
  }

  ends_phrase = next?.before.is_blank() != true
  follows_initial = cited.get(at - 1)?.text.size == 1
  if is_bracketed { return 5 }
  if at < title.start and (word.follows(".,") or follows_initial) and ends_phrase { return 4 }
  if has_month or word.follows(".,") { 2 } else { 1 }
}

// Whether the number straight after a journal's name could be its volume, going by the `rest`. A
// volume is followed by an issue, pages or the year, and a year by a month, or by a volume and
// more.
fn could_be_volume(rest: [Word]) -> Bool {
  next = rest.first() else return false
  if next.follows(";") { return false }
  if not next.is_number() { return next.text is "no" | "issue" | "article" | "p" | "pp" }
  if next.follows("(:") { return true }

  after = rest.get(1) else return true
  not after.is_number() or is_dash(after.before) or after.text.size == 4 and after.follows("(")
}

// The month may come before the year, with or without a day, or just after it.
fn date_around(cited: [Word], at: Size, year: Int, title: Sighting) -> Stretch? {
  month_at = if at >= 2 and is_day(cited[at - 1]) { at - 2 } else { at - 1 }
  before = if cited[at].follows("(") { none } else { month_of(cited, month_at, title) }
  is_ended = cited.get(at + 1)?.follows(".)'‘\"“") == true
  after = if is_ended { none } else { month_of(cited, at + 1, title) }

  number = before else after else return notation.whole_year(year)
  notation.one_month(try months.of(year, number))
}

fn is_day(word: Word) -> Bool { word.is_number() and word.text.size <= 2 }

// The "Mar." of "Bot. Mar." is part of the journal's name.
fn month_of(cited: [Word], at: Int, title: Sighting) -> Int? {
  if title.start <= at < title.end { return none }
  notation.month_number((try cited.get(at)).text)
}
