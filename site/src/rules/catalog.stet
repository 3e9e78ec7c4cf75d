// Reads years as a catalog writes whole volumes: "v.1(1971)-v.14(1984), v.17(1987)-".
import ./months
import ./notation { Mistake }
import ./runs { Run, Stretch }

// Years with no brackets are read as the holding form reads them.
pub fn read_years(text: Str) -> Run {
  if text.is_blank() { fail Mistake { message: "It has no years." } }
  if not text.has('(') { return notation.read_run(text) }

  var parts = List<Stretch>()
  for part in text.replace(";", ",").split(',') {
    if not part.is_blank() { parts.push(read_part(part.trim())) }
  }

  // A break in the statement says that something is missing there. Parts that touch would be
  // joined.
  run = runs.of(parts)
  if run.stretches.size < parts.size {
    fail Mistake {
      message: "Two of its parts have no whole year between them, so the gap would vanish.",
    }
  }

  run
}

fn read_part(text: Str) -> Stretch {
  (from, to) = text.lower_ascii().replace("–", "-").replace("—", "-").cut('-')
  start = read_volume(from) else fail unreadable(text)
  ending = to else return start
  if ending.is_blank() { return Stretch { first: start.first, last: months.latest } }

  end = read_volume(ending) else fail unreadable(text)
  if start.first > end.last { fail Mistake { message: "“{text}” ends before it begins." } }
  Stretch { first: start.first, last: end.last }
}

// Reads "v.14(1984)" as the whole of that year.
fn read_volume(text: Str) -> Stretch? {
  inside = try (try text.trim().strip_prefix("v.")).strip_suffix(")")
  (volume, some(year)) = inside.cut('(') else return none
  if volume.trim().parse_digits(10) is none { return none }
  notation.whole_year(try year.parse_digits(10))
}

fn unreadable(text: Str) -> Mistake {
  why = if text.lower_ascii().contains("no.") {
    "has issue numbers"
  } else if text.has('/') {
    "has a split year or volume"
  } else {
    "has a note, or isn't volumes with their years"
  }

  Mistake { message: "“{text}” {why}. Only whole volumes are read, as in v.1(1971)-v.14(1984)." }
}
