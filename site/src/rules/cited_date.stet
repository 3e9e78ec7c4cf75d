// Reads the dates that could be a cited article's.
import ./cited_years { is_day, is_range_end }
import ./months { Month }
import ./notation
import ./runs { Stretch }
import ./sightings { Sighting }
import ./vocabulary
import ./words { Word }

// How far before its year a bracket may open, as in "(December 28, 1984 to January 3, 1985)".
const bracketed_words = 8

// How many words may stand between a span's months, as in "June 28th to 4th July".
const linking_words = 5

// One that `is_of_issue` stands after the journal's title, and isn't labeled as another event.
data Date { months: Stretch, is_of_issue: Bool }

// The dates to choose from, in order. Each is a whole year, or just the months that the citation
// names. `title` is where the journal's name was seen, since that may have a number of its own.
pub fn find(citation: Str, title: Sighting, today: Month) -> List<Stretch> {
  one_for_each_year(dates_in(words.of(citation), title, today))
}

fn one_for_each_year(dates: [Date]) -> List<Stretch> {
  // However unlikely a year looks, it's never passed over for another.
  claim every date in dates { result.any(it => years_of(it) == years_of(date.months)) }

  var choices = List<Stretch>()
  for date in dates {
    years = years_of(date.months)
    if choices.any(it => years_of(it) == years) { continue }

    // In one year, the issue's date is the surest. Any that are as sure as each other all count.
    rivals = dates.filter(it => years_of(it.months) == years)
    surest = if rivals.any(it => it.is_of_issue) {
      rivals.filter(it => it.is_of_issue)
    } else {
      rivals
    }

    choices.push(Stretch {
      first: surest.map(it => it.months.first).min() else panic("there's no date"),
      last: surest.map(it => it.months.last).max() else panic("there's no date"),
    })
  }

  choices.sorted_by(it => (it.first, it.last))
}

fn years_of(date: Stretch) -> (Int, Int) { (months.year_of(date.first), months.year_of(date.last)) }

// A date as it's written, which takes up the words from `start` to just before `end`.
data Written { months: Stretch, start: Size, end: Size }

fn dates_in(cited: [Word], title: Sighting, today: Month) -> List<Date> {
  is_alone = is_typed_alone(cited, title)
  var dates = List<Date>(), taken: Size = 0
  for at in 0..cited.size {
    year = cited_years.year_at(cited, at, title, today) else continue
    whole = notation.whole_year(year) else continue
    is_of_issue = title.comes_before(at) and not cited_years.is_another_event(cited, at, title)
    is_in_brackets = is_bracketed(cited, at, title)

    in_digits = month_in_digits(cited, at, year)
    if in_digits is none and begins_range(cited, at, title) {
      found = range_from(whole, cited[at + 1], is_in_brackets, today)
      dates.extend(found.map(it => Date { months: it, is_of_issue }))
      continue
    }

    written = in_digits
      else months_before(cited, at, year, title, taken)
      else months_after(cited, at, year, title)
      else Written { months: whole, start: at, end: at + 1 }

    // Before the journal's title, a month could be an author, as in "Li, Jun. 1983."
    date = if title.comes_before(at) or is_in_brackets or is_alone { written.months } else { whole }
    if edit dates.last() is some(previous)
        and previous.months.last < date.first
        and is_span(cited, taken, written.start) {
      previous.months = Stretch { first: previous.months.first, last: date.last }
    } else {
      dates.push(Date { months: date, is_of_issue })
    }

    taken = written.end
  }

  dates
}

// Whether nothing is typed but a date and then the journal's title, or a date and its ISSN.
fn is_typed_alone(cited: [Word], title: Sighting) -> Bool {
  if title.basis is :begun { return true }
  if title.place is some(place) and place.end < cited.size { return false }

  for at, word in cited {
    is_issn = vocabulary.is_issn_label(word) or word.text == "x"
    if not (title.has(at) or vocabulary.is_date_part(word) or is_linking(word) or is_issn) {
      return false
    }
  }

  true
}

// Brackets that open before the journal's title have to close before it too.
fn is_bracketed(cited: [Word], at: Size, title: Sighting) -> Bool {
  gaps = cited[max(0, at - bracketed_words)..=at].map(word => word.before).join("")
  if gaps.bytes.last_where(byte => "()[]".has(byte)) is not some('(' | '[') { return false }
  place = title.place else return true
  at >= place.start
    or cited[at + 1..].find_where(word => word.follows(")]")) is some(inside)
      and at + inside < place.start
}

// Reads "1985-03-01", or "1985-03", which can't be a range since it doesn't go up.
fn month_in_digits(cited: [Word], at: Size, year: Int) -> Written? {
  next = try cited.get(at + 1)
  if not (is_day(next) and next.before is "-" | "/") { return none }
  number = try next.text.parse_digits(10)
  month = notation.one_month(try months.of(year, number))

  if cited.get(at + 2) is some(day) and is_day(day) and day.before == next.before {
    return Written { months: month, start: at, end: at + 3 }
  }

  is_month = next.before == "-" and next.text.size == 2 and number <= year % 100
  if is_month { Written { months: month, start: at, end: at + 2 } } else { none }
}

// The number after the dash of "28 Dec 1984–3 Jan 1985" is a day.
fn begins_range(cited: [Word], at: Size, title: Sighting) -> Bool {
  next = cited.get(at + 1) else return false
  is_between_months = is_day(next)
    and month_of(cited, at + 2, title) is not none
    and (month_of(cited, at - 1, title) else month_of(cited, at - 2, title)) is not none
  is_range_end(next) and not is_between_months
}

// What "1984/85" or "1990-2004" could mean. Outside brackets, two years in a row could each be the
// article's, and other numbers with a dash are pages.
fn range_from(year: Stretch, end: Word, is_in_brackets: Bool, today: Month) -> List<Stretch> {
  if second_year(months.year_of(year.first), end, today) is some(second) {
    if is_in_brackets { return [Stretch { first: year.first, last: second.last }] }
    if second.first == year.last + 1 { return [year, second] }
  }

  if end.follows_dash() { [] } else { [year] }
}

// A later year, in full or as its last digits.
fn second_year(year: Int, end: Word, today: Month) -> Stretch? {
  number = try end.text.parse_digits(10)
  second = match end.text.size {
    _ if "{year + 1}".ends_with(end.text) => year + 1
    2 => year - year % 100 + number
    4 => number
    else => return none
  }

  if second <= year or cited_years.is_far_ahead(second, today) { return none }
  notation.whole_year(second)
}

// Reads "Dec 1984", "Dec 3, 1984" or "Dec–Jan 1985", but no word that an earlier date has `taken`.
fn months_before(cited: [Word], at: Size, year: Int, title: Sighting, taken: Size) -> Written? {
  nearest = if at >= 2 and is_day(cited[at - 1]) { at - 2 } else { at - 1 }
  if nearest < taken or cited[nearest + 1..=at].any(word => word.follows("([")) { return none }
  last = try months.of(year, try month_of(cited, nearest, title))

  var start: Size = nearest, first: Int = last
  while next_month(cited, start, -1, title) is some((place, number)) and place >= taken {
    start = place
    first = last - (last + 1 - number).floor_mod(12)
  }

  Written { months: Stretch { first: try Month.of(first), last }, start, end: at + 1 }
}

// Reads "1984 Dec" or "1984 Dec-Jan".
fn months_after(cited: [Word], at: Size, year: Int, title: Sighting) -> Written? {
  if (try cited.get(at + 1)).follows(".)]'‘\"“") { return none }
  first = try months.of(year, try month_of(cited, at + 1, title))

  var end: Size = at + 2, last: Int = first
  while next_month(cited, end - 1, 1, title) is some((place, number)) {
    end = place + 1
    last = first + (number - 1 - first).floor_mod(12)
  }

  Written { months: Stretch { first, last: try Month.of(last) }, start: at, end }
}

// The place and the number of a span's next month, going forward or back from the word `from`.
fn next_month(cited: [Word], from: Size, step: Int, title: Sighting) -> (Size, Int)? {
  for distance in 1..=linking_words + 1 {
    at = from + step * distance
    word = try cited.get(at)
    if is_parted(cited[max(at, at - step)]) { return none }
    if month_of(cited, at, title) is some(number) { return (at, number) }
    if not is_linking(word) { return none }
  }

  none
}

// Whether a date that ends before the word `end` runs on to one at `start`, as in "Dec 1984–Jan
// 1985".
fn is_span(cited: [Word], end: Size, start: Size) -> Bool {
  end <= start
    and cited[end..start].all(is_linking)
    and not cited[end..=start].any(is_parted)
    and cited[end..=start].any(word => word.follows("-/") or word.text is "to" | "through")
}

fn is_linking(word: Word) -> Bool {
  is_day(word) or word.text is "to" | "through" | "st" | "nd" | "rd" | "th"
}

fn is_parted(word: Word) -> Bool { word.follows("()[];:\"") }

// The "Mar." of "Bot. Mar." is part of the journal's name.
fn month_of(cited: [Word], at: Int, title: Sighting) -> Int? {
  if title.has(at) { return none }
  notation.month_number((try cited.get(at)).text)
}
