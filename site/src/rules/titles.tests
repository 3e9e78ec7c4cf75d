import ./example
import ./helpers { journal_with }

// Each match as "the name that was seen (how)".
fn found_in(all: [Journal], citation: Str) -> List<Text> {
  find(all, citation).map(it => "{it.sighting.name.title} ({it.sighting.basis.name})")
}

fn found(citation: Str) -> List<Text> { found_in(example.library().journals.values(), citation) }

fn titled(titles: [Text]) -> List<Journal> { titles.map(title => journal_with([], title)) }

test "a journal is found under each of its three titles, and each ISSN" {
  all = example.library().journals.values()
  for citation in [
    "Ito, K. (1970). Fevers. Bulletin of Tropical Medicine, 7, 1-9.",
    "TROPICAL HEALTH 1995",
    "global health practice",
    "9900-4046",
    "ISSN 99004054 (1995)",
    "Bull. Trop. Med. 1970",
  ] {
    expect find(all, citation).first()?.journal.title() == "Global Health Practice"
  }
}

test "titles are recognized in full, abbreviated or just begun" {
  expect found("Revue d'economie rurale, vol. 3") == ["Revue d’économie rurale (title)"]
  expect found("Lee A. Rhyme. J Comp Poet. 2001;3:1")
    == ["Journal of Comparative Poetics (abbreviated)"]
  expect found("estuar march 1990") == ["Estuarine Research Quarterly (begun)"]
}

test "nothing is found for a blank, a bare year, initials or an unknown journal" {
  for citation in ["", " . ", "1994", "the", "Smith, C. S. (1994). Reefs. Coral Notes, 2."] {
    expect found(citation) == []
  }
}

test "a title inside a longer one is only a suggestion" {
  all = titled(["Hydrology", "Physical Review"])
  expect found_in(all, "Wu (1994). Rain. Journal of Applied Hydrology, 3.")
    == ["Hydrology (mentioned)"]
  expect found_in(all, "Phys. Rev. Lett. 12 (1964)") == ["Physical Review (mentioned)"]
  expect found_in(all, "Physical Review D 12 (1975)") == ["Physical Review (mentioned)"]
  expect found_in(all, "Hydrology: Field Notes 12 (1975)") == ["Hydrology (mentioned)"]
}

test "the journal wins over an article that's called after another" {
  all = titled(["Nature", "Mind", "Physical Review", "Physical Review Letters"])
  expect found_in(all, "Ray, P. (1990). Nature. Mind, 99.")[0] == "Mind (title)"
  expect found_in(all, "Phys. Rev. Lett. 12")[0] == "Physical Review Letters (abbreviated)"
  expect found_in(all, "physical review")[0] == "Physical Review (title)"
}

test "no citation makes the search panic" (citation: Text, title: Text) {
  _ = find(titled([title]), citation)
}
