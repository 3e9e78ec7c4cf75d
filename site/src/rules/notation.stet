// Reads and writes runs as a holdings statement does: "1971–1984, Jun 1987–Mar 1990, 1995–present".
import time
import ./months { Month }
import ./runs { Run, Stretch }

// Something that a person has entered can't be used. The message tells them how to mend it.
pub data Mistake { message: Text }

pub fn run_text(run: Run) -> Text { run.stretches.map(stretch_text).join(", ") }

// Months are left out only if the stretch is made of whole years.
pub fn stretch_text(stretch: Stretch) -> Text {
  (first, last) = (stretch.first, stretch.last)
  (from_year, to_year) = (months.year_of(first), months.year_of(last))
  is_whole_years = months.number_of(first) == 1 and months.number_of(last) == 12

  if last == months.latest { return "{start_text(first)}–present" }
  if first == last { return months.text(first) }
  if is_whole_years and from_year == to_year { return "{from_year}" }
  if is_whole_years { return "{from_year}–{to_year}" }
  if from_year == to_year { return "{months.short_name(first)}–{months.text(last)}" }
  "{months.text(first)}–{months.text(last)}"
}

// A start in January is written as just its year, and so is an end in December.
pub fn start_text(month: Month) -> Text {
  if months.number_of(month) == 1 { "{months.year_of(month)}" } else { months.text(month) }
}

pub fn end_text(month: Month) -> Text {
  if months.number_of(month) == 12 { "{months.year_of(month)}" } else { months.text(month) }
}

// A stretch that has no end, such as "1995–", lasts until the latest month there is.
pub fn read_run(text: Str) -> Run {
  var stretches = List<Stretch>()
  for part in text.replace(";", ",").split(',') {
    if not part.is_blank() { stretches.push(read_stretch(part.trim())) }
  }

  if stretches.is_empty() {
    fail Mistake { message: "Enter the years, such as 1971–1984." }
  }

  runs.of(stretches)
}

fn read_stretch(text: Str) -> Stretch {
  dashed = text.lower_ascii().replace("–", "-").replace("—", "-").replace(" to ", "-")
  (from, some(to)) = dashed.cut('-') else return read_date(text) else fail unreadable(text)

  if to.trim() is "" | "present" | "now" {
    start = read_date(from) else fail unreadable(text)
    return Stretch { first: start.first, last: months.latest }
  }

  end = read_date(to) else fail unreadable(text)

  // In "Mar–Jun 1990", the start shares the end's year.
  is_bare_month = month_number(from.trim()) is not none
  dated = if is_bare_month { "{from} {months.year_of(end.last)}" } else { from }
  start = read_date(dated) else fail unreadable(text)
  if start.first > end.last { fail Mistake { message: "“{text}” ends before it begins." } }
  Stretch { first: start.first, last: end.last }
}

fn unreadable(text: Str) -> Mistake {
  Mistake {
    message: "Couldn't read “{text}”. Write years in full, as in 1971–1984 or Jun 1987–Mar 1990.",
  }
}

// Reads a year such as "1987", which is twelve months, or one month such as "June 1987". A year
// needs all four digits, since "2001-06" could be either one month or six years.
pub fn read_date(text: Str) -> Stretch? {
  match text.words().list() {
    [year] => whole_year(try year.parse_digits(10))
    [name, year] => one_month(try months.of(try year.parse_digits(10), try month_number(name)))
    else => none
  }
}

pub fn whole_year(year: Int) -> Stretch? {
  Stretch { first: try months.of(year, 1), last: try months.of(year, 12) }
}

pub fn one_month(month: Month) -> Stretch { Stretch { first: month, last: month } }

// Reads a month's name, or at least its first three letters, as 1 to 12.
pub fn month_number(word: Str) -> Int? {
  letters = (word.strip_suffix(".") else word).lower_ascii()
  if letters.size < 3 { return none }
  (try time.month_names.find_where(name => name.lower_ascii().starts_with(letters))) + 1
}
