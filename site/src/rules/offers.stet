// What to call each journal that's offered for a citation, so that no two look alike.
import ./journals { JournalId }
import ./titles { Match }
import ./words

// These are added in turn, to the labels that still look like another.
type Detail = issn | latest_title | record

pub fn labels(matches: [Match]) -> Map<JournalId, Text> {
  var all = Map.of(matches, found => (found.journal.id, found.sighting.name.title))
  for detail in Detail.all {
    var counts = Map<Text, Int>()
    for _, label in all { counts.get_or_insert(words.folded(label), 0) += 1 }
    if counts.size == all.size { break }

    for found in matches {
      edit label = all[found.journal.id]
      if counts[words.folded(label)] > 1 and detail_of(found, detail) is some(text) {
        label.add(" ({text})")
      }
    }
  }

  all
}

fn detail_of(found: Match, detail: Detail) -> Text? {
  (name, journal) = (found.sighting.name, found.journal)
  match detail {
    :issn => if found.is_by_other_title() { none } else { name.issns.first() }
    :latest_title => if journal.title() != name.title { journal.title() } else { none }
    :record => "record {Int(journal.id)}"
  }
}
