import ./helpers { month }
import ./journals { Journal, Name, Rename }

fn journal(id: Int, title: Str, issns: List<Text> = [], later: Str? = none) -> Journal {
  var made = Journal { id: JournalId(id), first_name: Name { title, issns } }
  if later is some(next) {
    made.renames.push(Rename { since: month("1990"), name: Name { title: next } })
  }

  made
}

fn offered(all: [Journal]) -> List<Text> { labels(titles.find(all, "forum 1990")).values() }

test "a label has just what's needed to tell it from the others" {
  expect offered([journal(1, "Forum", ["8800-001X"]), journal(2, "Le Forum", ["8800-0028"])])
    == ["Forum", "Le Forum"]
  expect offered([journal(1, "Forum", ["8800-001X"]), journal(2, "FORUM", ["8800-0028"])])
    == ["Forum (8800-001X)", "FORUM (8800-0028)"]
  expect offered([journal(1, "Forum", later: "Tides"), journal(2, "Forum")])
    == ["Forum (Tides)", "Forum"]
  expect offered([journal(1, "Forum"), journal(2, "Forum")])
    == ["Forum (record 1)", "Forum (record 2)"]
}

// A backup may have two records that agree in everything.
data Drawn { is_in_capitals: Bool, has_issn: Bool, is_renamed: Bool }

test "no two offers look alike" (drawn: List<Drawn>) {
  all = List.filled_by(
    drawn.size,
    at => journal(
      at,
      if drawn[at].is_in_capitals { "FORUM" } else { "Forum" },
      if drawn[at].has_issn { ["8800-001X"] } else { [] },
      if drawn[at].is_renamed { "Tides" } else { none },
    ),
  )

  expect Set.of(offered(all).map(label => label.lower_ascii())).size == drawn.size
}
