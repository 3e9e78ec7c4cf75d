import ./helpers { month, title_list }
import ./importing
import ./journals { Journal, Name, Rename }
import ./kbart
import ./register

// Imports the lines into a register that has one journal with these names, or none.
fn doubts_of(names: [Name], lines: [Text]) -> List<(Int, Text, Reason)> {
  var library = register.empty()
  package = library.add_package("Large", 1)
  if names.first() is some(first_name) {
    id = library.add_journal(first_name)
    renames = List.filled_by(names.size - 1, at => Rename {
      since: month("{1990 + at}"),
      name: names[at + 1],
    })

    library.save_journal(Journal { id, first_name, renames })
  }

  outcome = importing.replace_titles(edit library, kbart.read(title_list(lines), :package(package)))
  outcome.doubts.map(it => (it.line.number, it.journal, it.reason))
}

// Each two count as one title.
table Pair    | one: Str               | other: Str             | differs: Bool {
  same        | "Nature"               | "Nature"               | false
  in_capitals | "Revue d’économie"     | "REVUE D'ECONOMIE."    | false
  leading_the | "The Lancet"           | "Lancet"               | false
  ampersand   | "Art & Design"         | "Art and Design"       | false
  both        | "The Art&Design"       | "Art and Design"       | false
  leading_la  | "La Nature"            | "Nature"               | true
  la_for_the  | "La Nature"            | "The Nature"           | true
  inner_the   | "Journal of the Tides" | "Journal of Tides"     | true
  preposition | "Journal for Tides"    | "The Journal of Tides" | true
  last_word   | "Hands On"             | "Hands"                | true
  et_for_and  | "Art et Design"        | "Art & Design"         | true
  without_and | "Art and Design"       | "Art Design"           | true
}

type Issns = shared | only_recorded | only_listed | neither

test "a line is listed just when it runs on from a former title, or is matched by other words" {
  (pair, issns) = (each(Pair.all), each(Issns.all))
  (is_former, is_open) = (each(false, true), each(false, true))
  for (recorded, listed) in [(pair.one, pair.other), (pair.other, pair.one)] {
    var names: List<Name> = [Name { title: "Earliest" }, Name { title: recorded }]
    if issns is :shared | :only_recorded { names[1].issns.push("8800-001X") }
    if is_former { names.push(Name { title: "Latest" }) }

    title = names[names.size - 1].title
    var expected = List<(Int, Text, Reason)>()
    if is_former and is_open { expected.push((2, title, :runs_on)) }
    if pair.differs and issns != :shared { expected.push((2, title, :reworded)) }

    issn = if issns is :shared | :only_listed { "8800-001X" } else { "" }
    expect doubts_of(names, ["{listed}|{issn}|1950|{if is_open { "" } else { "1960" }}|"])
      == expected
  }
}

test "of a journal's titles that count as one, a line is under the one that it's most like" {
  names = ["Journal of Tides", "Journal for Tides"].map(title => Name { title })
  expect doubts_of(names, ["The Journal of Tides||1950||", "Journal for Tides||1950||"])
    == [(2, "Journal for Tides", :runs_on)]
  expect doubts_of(["The Forum", "Forum"].map(title => Name { title }), [
    "THE FORUM||1950||",
    "Forum||1950||",
  ]) == [(2, "Forum", :runs_on)]
}

test "a title that the journal has gone back to isn't a former one" {
  names = ["Tides", "Waves", "Tides"].map(title => Name { title })
  expect doubts_of(names, ["Tides||1950||", "Waves||1950||"]) == [(3, "Tides", :runs_on)]
}

test "a line is listed if it's matched to a journal that an earlier line added" {
  expect doubts_of([], ["Nature|8800-001X|1950||", "La Nature||1900|1950|"])
    == [(3, "Nature", :reworded)]
}

test "an open line with a former name's ISSN is listed, unless it has the latest title or ISSN" {
  names = [
    Name { title: "Tides", issns: ["8800-001X", "8800-0036"] },
    Name { title: "Waves", issns: ["8800-0028", "8800-0036"] },
  ]
  expect doubts_of(names, [
    "Tid.|8800-001X|1950||",
    "Tid.|8800-001X|1950|2020|",
    "THE WAVES|8800-001X|1950||",
    "Wav.|8800-0028|1950||",
    "Tid.|8800-0036|1950||",
    "Tides|8800-0028|1950||",
    "Tid.|8800-001X|1950||",
  ]) == [(2, "Waves", :former_issn), (7, "Waves", :runs_on), (8, "Waves", :former_issn)]
  expect doubts_of(names[..1], ["Tid.|8800-001X|1950||"]) == []
}

test "a cut line is listed just when it reaches a later title, and with the last that it reaches" {
  all = [
    Name { title: "Tides", issns: ["8800-001X"] },
    Name { title: "Waves", issns: ["8800-0028"] },
    Name { title: "Surf", issns: ["8800-0036"] },
  ]
  (own, is_by_issn) = (each(0..3), each(false, true))
  (paid, reached) =
    each(("Dec 1989", 0), ("Jan 1990", 1), ("Jun 2000", 1), ("Jul 2000", 2), ("Dec 2020", 2))

  var library = register.empty()
  collection = library.add_collection("Perpetual", :owned)
  id = library.add_journal(all[0])
  library.save_journal(Journal {
    id,
    first_name: all[0],
    renames: [
      Rename { since: month("Jul 2000"), name: all[2] },
      Rename { since: month("Jan 1990"), name: all[1] },
    ],
  })

  line = if is_by_issn { "Abbr.|{all[own].issns[0]}|1950||" } else { "{all[own].title}||1950||" }
  list = kbart.read(title_list([line]), :collection(collection, :owned)).paid_through(month(paid))
  found = importing.replace_titles(edit library, list).doubts.map(it => (it.journal, it.reason))
  reason: Reason = if is_by_issn { :former_issn } else { :runs_on }
  expect found == if reached > own { [(all[reached].title, reason)] } else { [] }
}
