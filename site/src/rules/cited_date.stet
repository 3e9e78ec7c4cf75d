// Reads the dates that could be a cited article's.
import ./cited_years { is_day }
import ./months { Month }
import ./notation
import ./runs { Stretch }
import ./titles { Sighting }
import ./words { Word }

// One that `is_of_issue` stands after the journal's title, and isn't labeled as another event.
data Date { months: Stretch, is_of_issue: Bool }

// The dates to choose from, in order. Each is a whole year, or just the months that the citation
// names. `title` is where the journal's name was seen, since that may have a number of its own.
pub fn find(citation: Str, title: Sighting, today: Month) -> List<Stretch> {
  one_for_each_year(dates_in(words.of(citation), title, today))
}

fn one_for_each_year(dates: [Date]) -> List<Stretch> {
  // However unlikely a year looks, it's never passed over for another.
  claim every date in dates { result.any(it => years_of(it) == years_of(date.months)) }

  var choices = List<Stretch>()
  for date in dates {
    years = years_of(date.months)
    if choices.any(it => years_of(it) == years) { continue }

    // In one year, the issue's date is the surest. Any that are as sure as each other all count.
    rivals = dates.filter(it => years_of(it.months) == years)
    surest = if rivals.any(it => it.is_of_issue) {
      rivals.filter(it => it.is_of_issue)
    } else {
      rivals
    }

    choices.push(Stretch {
      first: surest.map(it => it.months.first).min() else panic("there's no date"),
      last: surest.map(it => it.months.last).max() else panic("there's no date"),
    })
  }

  choices.sorted_by(it => (it.first, it.last))
}

fn years_of(date: Stretch) -> (Int, Int) { (months.year_of(date.first), months.year_of(date.last)) }

fn dates_in(cited: [Word], title: Sighting, today: Month) -> List<Date> {
  var dates = List<Date>()
  for at in 0..cited.size {
    year = cited_years.year_at(cited, at, title, today) else continue
    dates.push(Date {
      months: date_around(cited, at, year, title) else continue,
      is_of_issue: title.comes_before(at) and not cited_years.is_another_event(cited, at, title),
    })
  }

  dates
}

// The month may come before the year, with or without a day, or just after it.
fn date_around(cited: [Word], at: Size, year: Int, title: Sighting) -> Stretch? {
  month_at = if at >= 2 and is_day(cited[at - 1]) { at - 2 } else { at - 1 }
  before = if cited[at].follows("(") { none } else { month_of(cited, month_at, title) }
  is_ended = cited.get(at + 1)?.follows(".)'‘\"“") == true
  after = if is_ended { none } else { month_of(cited, at + 1, title) }

  number = before else after else return notation.whole_year(year)
  notation.one_month(try months.of(year, number))
}

// The "Mar." of "Bot. Mar." is part of the journal's name.
fn month_of(cited: [Word], at: Int, title: Sighting) -> Int? {
  if title.has(at) { return none }
  notation.month_number((try cited.get(at)).text)
}
