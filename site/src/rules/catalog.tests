fn tidied(text: Str) -> Text { notation.run_text(read_years(text)) }

fn refusal(text: Str) -> Text {
  _ = read_years(text) catch mistake { return mistake.message.cut_text(" Only whole").0 }
  "It was read."
}

test tidied {
  "v.1(1971)-v.14(1984), v.17(1987)-"      => "1971–1984, 1987–present"
  "v.3(1980)"                              => "1980"
  " V. 9 (1979) – v. 10 (1980); v.1(1971)" => "1971, 1979–1980"
  "v.1990(1971)-v.1991(1971)"              => "1971"
  "1971-1973, 1974-Jun 1975, 1990-present" => "Jan 1971–Jun 1975, 1990–present"
}

test refusal {
  "v.1(1971)-v.14(1984) lacks v.5" => "“v.1(1971)-v.14(1984) lacks v.5” has a note, or isn't volumes with their years."
  "v.1:no.3(1971)-v.4(1974)"       => "“v.1:no.3(1971)-v.4(1974)” has issue numbers."
  "v.1(1971/72)-v.4(1974/75)"      => "“v.1(1971/72)-v.4(1974/75)” has a split year or volume."
  "v.4(1974)-v.1(1971)"            => "“v.4(1974)-v.1(1971)” ends before it begins."
  "v.1(1971), v.3(1972)"           => "Two of its parts have no whole year between them, so the gap would vanish."
  " "                              => "It has no years."
}

test "nothing more is guessed" {
  for text in [
    "v.1(1971-1972)", "v.1(1971-72)-", "v.1(Jun 1971)", "v.1(1971:Mar.)", "v.1(71)", "v.(1971)",
    "(1971)", "v.1-14", "v.1-v.14(1984)", "-v.14(1984)", "v.1(1971)-v.2(1972)-v.3(1973)",
    "v.1(1971)- incomplete", "v.1(1971)-v.4(1974), some missing", "v.1(1971)-v.4(1974) (gaps)",
    "v.1(1971) v.5(1975)", "v.1,3(1971)", "1971-1974 (lacks 1972)", "1960-1965, v.1(1971)",
    "1971-1974, 19x5", "1971/72",
  ] {
    expect read_years(text) fails Mistake { .. }
  }
}

type Year = Int where 1970 <= it <= 1990
type Span = Int where 0 <= it <= 3

// A part with no `more` years is open.
data Part { first: Year, more: Span? }
type Parts = List<Part> where 1 <= it.size <= 4

fn Part.last(self) -> Int { @more.map(more => @first + more) else months.last_year }

fn Part.text(self) -> Text {
  match @more {
    none => "v.1({@first})-"
    some(0) => "v.1({@first})"
    some(_) => "v.1({@first})-v.2({@last()})"
  }
}

test "a statement is read just when a year lies between each two parts, and has just their years" (
  parts: Parts,
) {
  text = parts.map(part => part.text()).join(", ")
  if parts.any(a => parts.count(b => a.first <= b.last() + 1 and b.first <= a.last() + 1) > 1) {
    expect read_years(text) fails Mistake { .. }
    return
  }

  run = read_years(text)
  for month in 1969 * 12..2000 * 12 {
    expect run.has(month) == parts.any(part => part.first <= month / 12 <= part.last())
  }
}
