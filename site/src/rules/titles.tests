import ./example
import ./helpers { journal_for, journal_with, month }
import ./journals { Name, Rename }

// Each match as "the name that was seen (how)".
fn found_in(all: [Journal], citation: Str) -> List<Text> {
  find(all, citation).map(it => "{it.sighting.name.title} ({it.sighting.basis.name})")
}

fn found(citation: Str) -> List<Text> { found_in(example.library().journals.values(), citation) }

fn titled(titles: [Text]) -> List<Journal> { titles.map(title => journal_with([], title)) }

test "a journal is found under each of its three titles, and each ISSN" {
  all = example.library().journals.values()
  for citation in [
    "Ito, K. (1970). Fevers. Bulletin of Tropical Medicine, 7, 1-9.",
    "TROPICAL HEALTH 1995",
    "global health practice",
    "9900-4046",
    "ISSN 99004054 (1995)",
    "Bull. Trop. Med. 1970",
  ] {
    expect find(all, citation).first()?.journal.title() == "Global Health Practice"
  }
}

test "titles are recognized in full, abbreviated or just begun" {
  expect found("Revue d'economie rurale, vol. 3") == ["Revue d’économie rurale (title)"]
  expect found("Lee A. Half rhyme. J Comp Poet. 2001;3:1")
    == ["Journal of Comparative Poetics (abbreviated)"]
  expect found("estuar march 1990") == ["Estuarine Research Quarterly (begun)"]
}

test "nothing is found for a blank, a bare year, initials or an unknown journal" {
  for citation in ["", " . ", "1994", "the", "Smith, C. S. (1994). Reefs. Coral Notes, 2."] {
    expect found(citation) == []
  }
}

test "a title inside a longer one is only a suggestion" {
  all = titled(["Hydrology", "Physical Review"])
  expect found_in(all, "Wu (1994). Rain. Journal of Applied Hydrology, 3.")
    == ["Hydrology (mentioned)"]
  expect found_in(all, "Phys. Rev. Lett. 12 (1964)") == ["Physical Review (mentioned)"]
  expect found_in(all, "Physical Review D 12 (1975)") == ["Physical Review (mentioned)"]
  expect found_in(all, "Rev. Phys. Rev. 12 (1964)") == ["Physical Review (doubted)"]
  expect found_in(all, "Hydrology: Field Notes 12 (1975)") == ["Hydrology (mentioned)"]
}

test "the journal wins over an article that's called after another" {
  all = titled(["Nature", "Mind", "Physical Review", "Physical Review Letters"])
  expect found_in(all, "Ray, P. (1990). Nature. Mind, 99.")
    == ["Mind (doubted)", "Nature (mentioned)"]
  expect found_in(all, "Ray, P. (1990). Nature, once again. Mind, 99.")[0] == "Mind (title)"
  expect found_in(all, "Ray, P. (1990). Nature, 1900 to now. Mind, 99.")[0] == "Mind (title)"
  expect found_in(all, "Phys. Rev. Lett. 12")[0] == "Physical Review Letters (abbreviated)"
  expect found_in(all, "physical review")[0] == "Physical Review (title)"
}

// The titles that would be answered unasked.
fn trusted_in(all: [Journal], citation: Str) -> List<Text> {
  find(all, citation).filter(it => it.is_trusted()).map(it => it.sighting.name.title)
}

test "of titles that differ only in minor words, the one that's written is answered" {
  titles: List<Text> = [
    "La Nature", "Nature", "Journal for Tides", "Journal of Tides", "Hands", "Hands On",
  ]
  for all in [titled(titles), titled(titles.reversed())] {
    for title in titles {
      for citation in [
        title,
        "{title.lower_ascii()} 1990",
        "Ray, P. (1990). Tall waves. {title}, 99.",
      ] {
        expect journal_for(all, citation)?.title() == title
      }
    }
  }
}

// What may come before a title, and whether a journal's whole title can be seen to begin there.
table Lead            | text: Str                        | is_clear: Bool {
  nothing             | ""                               | true
  article             | "Lee, K. Tumor margins. "        | true
  quoted_article      | "Lee, K. “Tumor margins.” "      | true
  article_and_comma   | "Lee, K. Tumor margins, "        | true
  question            | "Lee, K. Why? "                  | true
  minor_word_last     | "Lee, K. Moving on. "            | true
  minor_word_first    | "Lee, K. The margins. "          | true
  number              | "Lee K. COVID-19. "              | true
  lettered_year       | "Lee, K. 2012a. "                | true
  author              | "Lee K. "                        | true
  authors             | "Lee, K., et al. "               | true
  initial             | "Lee, K. "                       | false
  one_word            | "Lee K. Obesity. "               | false
  one_quoted_word     | "Lee K. “Obesity.” "             | false
  abbreviation        | "Lee K. Tumor margins. Br. J. "  | false
  without_spaces      | "Lee K. Tumor margins. Br.J."    | false
  in_other_letters    | "Lee K. Tumor margins. Журн. "   | false
  and_a_minor_word    | "Lee K. Tumor margins. J. of "   | false
  first_abbreviation  | "Mol. "                          | false
  like_a_minor_word   | "For. "                          | false
  like_a_month        | "Mar. "                          | false
  like_the_title      | "C. "                            | false
  start_of_long_title | "Lee K. Tumor margins. Applied " | false
}

// What may come after a title, and whether it can be seen to end there.
table Tail          | text: Str                          | is_clear: Bool {
  nothing           | ""                                 | true
  period            | "."                                | true
  volume            | " 118, 1–9 (2012)."                | true
  year              | ". 2012;118(3):1-9."               | true
  bracketed_year    | " (2012): 1–9."                    | true
  month             | ", March 3, 2012."                 | true
  two_months        | " (Mar./Apr. 2012)"                | true
  season            | " (Spring 2012)"                   | true
  volume_label      | ", vol. 118, 2012."                | true
  roman_volume      | ", Volume XII, 2012."              | true
  number_label      | ", no. 3, 2012."                   | true
  issue_label       | ", issue 3, 2012."                 | true
  issn_label        | ", ISSN 0028-0836"                 | true
  issn              | ", 0028-0836"                      | true
  list              | ", Behavior, and Immunity, 26(1)." | false
  next_sentence     | ". Coral Notes, 2."                | false
  brackets          | " (Basel) 4, 2012."                | false
  minor_words       | ", and the 2008 crisis. Tides, 2." | false
  like_a_label      | ", no longer rare. Tides, 2."      | false
  like_a_volume     | " volume in mice. Tides, 2."       | false
  like_a_month      | ", Marburg and Ebola. Tides, 2."   | false
  month_with_no_day | ", may we hope? Tides, 2."         | false
  end_of_long_title | " Letters 3, 2012."                | false
}

table Cited        | title: Str                       | text: Str {
  one_word         | "Cancer"                         | "Cancer"
  two_words        | "Public Health"                  | "public health"
  with_the         | "The Lancet"                     | "The Lancet"
  without_the      | "The Lancet"                     | "Lancet"
  abbreviated      | "Journal of Comparative Poetics" | "J. Comp. Poet"
  minor_word_first | "La. Bar Journal"                | "La. Bar Journal"
  minor_word_last  | "Hands On"                       | "Hands On"
}

test "a title is answered unasked just when both of its ends are clear, and is otherwise offered" {
  var misread = List<Text>()
  for cited in Cited.all {
    for lead in Lead.all {
      for tail in Tail.all {
        citation = "{lead.text}{cited.text}{tail.text}"
        trusts = find(titled([cited.title]), citation).map(it => it.is_trusted())

        // The period in "Applied La. Bar Journal" looks like the end of an article's title.
        seems_clear = lead.is_clear or (lead, cited) is (:start_of_long_title, :minor_word_first)
        if trusts != [seems_clear and tail.is_clear] { misread.push(citation) }
      }
    }
  }

  expect misread == []
}

test "doubt about a journal's title doesn't hand the answer to a less likely one" {
  all = titled(["Brain, Behavior, and Immunity", "Immunity", "Cancer", "Molecular Cancer Research"])
  for citation in [
    "Lee K. Stress. Brain, Behavior, and Immunity, 26.",
    "Lee K. Cancer, 1990 to now. Review. Immunity. 2005;3:1.",
    "Mol. Cancer 12 (2013)",
  ] {
    expect trusted_in(all, citation) == []
  }

  expect trusted_in(all, "Lee, K. Immunity, 1990 to now. Cancer. 2005;3:1.") == ["Cancer"]
}

test "a title that's typed alone is answered, however its date is written" {
  for cited in Cited.all {
    for (before, after) in [
      ("", ""), ("", " 2012"), ("", " in 2012"), ("", ", Mar. 2012"), ("", " March"), ("2012 ", ""),
      ("Mar. 2012, ", ""), ("2012 Mar. ", ""), ("March ", " 2012"),
    ] {
      expect trusted_in(titled([cited.title]), "{before}{cited.text}{after}") == [cited.title]
    }
  }
}

// "Design" and "Forest" can be cut to words that are otherwise minor.
table TitleWord | text: Str {
  new           | "New"
  england       | "England"
  journal       | "Journal"
  medicine      | "Medicine"
  design        | "Design"
  forest        | "Forest"
}

type Letters = Int where 1 <= it <= 8
data Cut { word: TitleWord, letters: Letters, is_after_of: Bool }

fn Cut.text(self) -> Str { @word.text.first_bytes(@letters) }

test "a title is offered however its words are cut, if one keeps three letters" (
  first: Cut,
  second: Cut,
  more: List<Cut>,
  keeps_of: Bool,
) {
  cuts = [first, second] + more
  title = cuts.map(it => "{if it.is_after_of { "of " } else { "" }}{it.word.text}").join(" ")
  short = cuts.map(it => "{if it.is_after_of and keeps_of { "of " } else { "" }}{it.text()}.")
  matches = find(titled([title]), "Wu K. A vaccine trial. {short.join(" ")} 2020;383:1.")

  expect matches.size == if cuts.any(it => it.text().size >= 3) { 1 } else { 0 }
  if cuts.any(it => it.letters < 3 and it.text() != "J") {
    expect not matches.any(it => it.is_trusted())
  }
}

test "cut words aren't offered out of order, apart, or for a title of one word" {
  all = titled([
    "New England Journal of Medicine",
    "The Lancet",
    "Theory and Practice",
    "Science 2000",
    "Новый мир",
  ])
  for cited in [
    "N J Engl Med", "N Engl Dent J Med", "N Engl J", "N Engl J Meds", "N E J M", "Lanc",
    "The Practice", "Sci 20", "S 2000", "Но м",
  ] {
    expect found_in(all, "Wu K. A vaccine trial. {cited}. 2020;383:1.") == []
  }
}

test "no citation makes the search panic" (citation: Text, title: Text) {
  _ = find(titled([title]), citation)
}

test "a citation's month isn't taken for the journal October" {
  all = titled(["Nature", "October"])
  expect trusted_in(all, "Ray, P. “Tall waves.” Nature 371 (October 1994): 1-9.") == ["Nature"]
  expect trusted_in(all, "Nature October 1994") == ["Nature"]
  expect trusted_in(all, "Ray, P. “Tall waves.” Coral Notes 3 (October 1994): 1-9.") == []

  // The journal itself is answered when it's typed, and offered when it's cited.
  expect trusted_in(all, "October 1994") == ["October"]
  expect found_in(all, "Krauss, R. (1979). Sculpture in the field. October, 8, 31-44.")
    == ["October (mentioned)"]
}

fn with_molecular_medicine() -> List<Journal> {
  name = Name { title: "Journal of Molecular Medicine", issns: ["1432-1440"] }
  titled(["Cancer"]) + [Journal { id: JournalId(2), first_name: name }]
}

test "pages and a PubMed number aren't taken for an ISSN" {
  for ending in ["1432-1440.", "11432-14409.", "1-9. PMID: 14321440"] {
    expect trusted_in(with_molecular_medicine(), "Lee K. Tumor margins. Cancer. 2005;104:{ending}")
      == ["Cancer"]
  }
}

test "an ISSN that looks like pages is answered if it's labeled or alone, and is otherwise offered" {
  all = with_molecular_medicine()
  for citation in [
    "1432-1440", "14321440", "1432–1440, Mar 2005", "2005 1432-1440", "JMM 2005, ISSN 1432-1440",
    "JMM 2005, eISSN 14321440", "JMM 2005. ISSN (online): 1432-1440",
  ] {
    expect trusted_in(all, citation) == ["Journal of Molecular Medicine"]
  }

  expect find(all, "JMM 2005, 1432-1440").map(it => it.is_trusted()) == [false]
}

test "an ISSN that can't be pages is answered wherever it stands" {
  name = Name { title: "Tides", issns: ["0140-6736", "1365-294X", "1476-4687", "0009-2665"] }
  all = [Journal { id: JournalId(1), first_name: name }]
  for ending in [
    "0140-6736", "01406736", "1365-294x", "1365294X", "1476-4687",
    "doi:10.1016/S0140-6736(05)67483-1", "doi:10.1111/j.1365-294X.2005.02553.x",
    "doi:10.17323/0140-6736-2005-0012", "doi:10.17323/0009-2665-2005-0012",
    "0000-0002-1825-0097 0140-6736",
  ] {
    expect trusted_in(all, "Ray P. Tall waves. 2005;3:1. {ending}") == ["Tides"]
  }
}

test "an author's initials aren't taken for a whole abbreviation" {
  all = titled(["The Quarterly Journal", "AI Journal"])
  expect found_in(all, "Wang, Q. J. (1997). Tall waves. Coral Notes, 2.") == []
  expect trusted_in(all, "Ray P. Tall waves. Quart J. 1997;2:1.") == ["The Quarterly Journal"]
  expect trusted_in(all, "Ray P. Tall waves. AI J. 1997;2:1.") == ["AI Journal"]
}

test "eight digits inside a link are only offered" {
  name = Name { title: "Tides", issns: ["0140-6736"] }
  all = [Journal { id: JournalId(1), first_name: name }]
  expect found_in(all, "Coral Notes. 2005;3:1. doi:10.1097/01406736-200501000")
    == ["Tides (numbered)"]
}

// These often fit a citation equally, or nearly so.
table Similar   | title: Str              | short: Str {
  forum         | "Forum"                 | "for"
  the_forum     | "The Forum"             | "foru"
  le_forum      | "Le Forum"              | "le forum"
  physical      | "Physical Review"       | "Phys Rev"
  physiological | "Physiological Reviews" | "Physiol. Rev."
}

data Renamed { first: Similar, later: Similar, has_issn: Bool }
type Few = List<Renamed> where it.size <= 4

const issns: List<Text> = ["8800-001X", "8800-0028", "8800-0036", "8800-0044"]

fn journals_of(drawn: [Renamed]) -> List<Journal> {
  List.filled_by(drawn.size, at => Journal {
    id: JournalId(at),
    first_name: Name {
      title: drawn[at].first.title,
      issns: if drawn[at].has_issn { [issns[at]] } else { [] },
    },
    renames: [Rename { since: month("1990"), name: Name { title: drawn[at].later.title } }],
  })
}

fn with_names_swapped(journal: Journal) -> Journal {
  renames = [Rename { since: month("1990"), name: journal.first_name }]
  Journal { ..journal, first_name: journal.renames[0].name, renames }
}

test "the answer doesn't depend on the order of the journals, or of their names" (
  drawn: Few,
  cited: Similar,
) {
  all = journals_of(drawn)
  for text in [cited.title, cited.short] {
    for citation in [
      "{text}",
      "{text} 1990",
      "Ray, P. (1990). Tall waves. {text}, 99.",
      "{text} 1990, ISSN {issns[0]}, ISSN {issns[1]}",
    ] {
      expect journal_for(all.reversed(), citation)?.id == journal_for(all, citation)?.id
      expect journal_for(all.map(with_names_swapped), citation)?.id
        == journal_for(all, citation)?.id
    }
  }
}

test "an other title is seen by just the same rules as a name" {
  for cited in Cited.all {
    listed = Journal { ..journal_with([], "Zoology"), other_titles: [cited.title] }
    for lead in Lead.all {
      for tail in Tail.all {
        citation = "{lead.text}{cited.text}{tail.text}"
        expect find([listed], citation).map(it => it.sighting)
          == find(titled([cited.title]), citation).map(it => it.sighting)
      }
    }
  }
}
