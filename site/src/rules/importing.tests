import ./example
import ./helpers { month, title_list }
import ./notation

const lantern = PackageId(3)

fn bring_in(edit library: Register, lines: [Text]) -> Outcome {
  replace_titles(edit library, lantern, kbart.read(title_list(lines), lantern))
}

fn readable(library: Register, title: Str) -> Text {
  journal = library.journals.values().first_where(it => it.title() == title) else return "unknown"
  notation.run_text(journal.readable(month("Dec 2026")))
}

test "a list replaces the package's years, under whichever name it gives" {
  var library = example.library()
  lines: List<Text> = [
    "Estuarine research quarterly||1985|1985|",
    "Ann. Acoustics|9900-2027|1970|1979|",
    "Peat Notes||1990|1994|",
    "Peat Notes||1996|1999|",
  ]

  expect bring_in(edit library, lines) == Outcome { known: 2, added: 1, dropped: 2, skipped: [] }
  expect readable(library, "Coastal Systems") == "1972–1985, 1987–2026"
  expect readable(library, "Annals of Applied Acoustics") == "Jan 1970–Jun 1983, Nov 1983–Dec 2026"
  expect readable(library, "Peat Notes") == "1990–1994, 1996–1999"

  once = copy library
  expect bring_in(edit library, lines) == Outcome { known: 3, added: 0, dropped: 0, skipped: [] }
  expect library == once
}

test "journals that share a title are told apart by ISSN, or else left out" {
  var library = example.library()
  outcome =
    bring_in(edit library, ["Coastal Systems|0028-0836|1950|1960|", "Coastal Systems||1985|1986|"])
  expect outcome.added == 1 and outcome.known == 0
  expect outcome.skipped == [Skipped { number: 3, reason: "It matches more than one journal." }]
}
