// Coverage is counted in whole months, since that's how publishers state what they withhold.
import time

// The first journals came out in 1665.
pub const first_year = 1600
pub const last_year = 2999

pub const earliest = first_year * 12
pub const latest = last_year * 12 + 11

// The number of months since January of the year 0, so that neighbors differ by one.
pub type Month = Int where earliest <= it <= latest

// Every month that there is, for claims that count them one at a time.
pub spec fn all() -> [Int] { range_list(earliest, latest + 1) }

// `number` is 1 for January.
pub fn of(year: Int, number: Int) -> Month? {
  claim if result is some(month) { year_of(month) == year and number_of(month) == number }

  if not (first_year <= year <= last_year and 1 <= number <= 12) { return none }
  year * 12 + number - 1
}

pub fn year_of(month: Month) -> Int { month / 12 }

pub fn number_of(month: Month) -> Int { month % 12 + 1 }

pub fn a_year_after(month: Month) -> Month {
  claim if year_of(month) < last_year {
    year_of(result) == year_of(month) + 1 and number_of(result) == number_of(month)
  }

  min(month + 12, latest)
}

pub fn short_name(month: Month) -> Text { time.month_names[number_of(month) - 1].first_bytes(3) }

// Gives "Mar 1994".
pub fn text(month: Month) -> Text { "{short_name(month)} {year_of(month)}" }

// Gives "2 years 3 months". It never rounds, so one lost month always shows.
pub fn length_text(count: Int) -> Text {
  (years, rest) =
    ((count / 12).with_noun("year", "years"), (count % 12).with_noun("month", "months"))
  if count < 12 { rest } else if count % 12 == 0 { years } else { "{years} {rest}" }
}

expect of(1994, 3).map(month => text(month)) == "Mar 1994"
expect of(1994, 12).map(month => text(a_year_after(month))) == "Dec 1995"
expect of(1994, 13) is none and of(1599, 12) is none
expect [0, 1, 12, 25].map(length_text) == ["0 months", "1 month", "1 year", "2 years 1 month"]
