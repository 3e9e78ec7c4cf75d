// Chooses the journal that a citation, or a few typed words, refers to, from the sightings of all
// their names.
import ./journals { Journal, JournalId }
import ./sightings { Citation, Place, Sighting, is_clear, is_within, sight }

pub data Match { journal: Journal, sighting: Sighting }

pub fn Match.is_trusted(self) -> Bool {
  claim result == (@sighting.basis is :issn | :title | :abbreviated | :begun)

  @sighting.basis.trust > 0
}

pub fn Match.is_by_other_title(self) -> Bool { @journal.other_titles.has(@sighting.name.title) }

// The match to answer for: the journal that was picked, or else the likeliest, if it's trusted and
// no other is as likely.
pub fn answered(matches: [Match], picked: JournalId?) -> read Match? {
  claim if result is some(found) {
    matches.has(found)
      and (picked == found.journal.id or picked is none and stands_out(found, matches))
  }

  claim (result is none) == every found in matches {
    if picked is some(id) { found.journal.id != id } else { not stands_out(found, matches) }
  }

  if picked is some(id) { return matches.first_where(it => it.journal.id == id) }

  likeliest = try matches.min_by(it => it.sighting.order())
  is_tied = matches.count(it => it.sighting.order() == likeliest.sighting.order()) > 1
  if likeliest.is_trusted() and not is_tied { likeliest } else { none }
}

// Whether it's trusted, and is the only match that's as likely as it is.
spec fn stands_out(found: Match, matches: [Match]) -> Bool {
  found.is_trusted() and matches.count(it => it.sighting.order() <= found.sighting.order()) == 1
}

// Until someone picks a journal, the page answers only for a name that the citation clearly gives.
pub proof fn offers_wait_to_be_picked(all: [Journal], citation: Str) {
  claim if answered(find(all, citation), none) is some(found) {
    all.has(found.journal)
      and found.journal.search_names().has(found.sighting.name)
      and is_clear(found.sighting, Citation(citation))
  }
}

// No journal is answered unasked while another fits as well.
pub proof fn a_tie_is_not_answered(all: [Journal], citation: Str) {
  claim if find(all, citation) returns matches and answered(matches, none) is some(found) {
    matches.count(it => it.sighting.order() <= found.sighting.order()) == 1
  }
}

// A title that's typed as it's recorded is never answered for a journal that hasn't had it, unless
// it has that journal's ISSN in it. With no ISSN in it, it's answered just when one journal has had
// it.
pub proof fn a_typed_title_is_answered(all: [Journal], citation: Str) {
  claim if find(all, citation) returns matches
      and (any journal in all { has_had(journal, Citation(citation)) })
      and answered(matches, none) is some(found) {
    Citation(citation).is_just(found.sighting.name.title) or found.sighting.basis is :issn
  }

  spec owners = all.count(journal => has_had(journal, Citation(citation)))
  claim if find(all, citation) returns matches
      and owners > 0
      and matches.all(it => it.sighting.basis is not :issn) {
    (answered(matches, none) is not none) == (owners == 1)
  }

  // The exact titles are as likely as each other, and likelier than the rest.
  if find(all, citation) returns matches and matches.all(it => it.sighting.basis is not :issn) {
    prove every exact in matches {
      if exact.sighting.is_exact {
        every other in matches {
          (other.sighting.order() <= exact.sighting.order()) == other.sighting.is_exact
        }
      }
    }

    prove every exact in matches {
      if exact.sighting.is_exact {
        matches.count(it => it.sighting.order() <= exact.sighting.order())
          == matches.count(it => it.sighting.is_exact)
      }
    }
  }
}

spec fn has_had(journal: Journal, typed: Citation) -> Bool {
  typed.is_just(journal.first_name.title)
    or journal.renames.any(it => typed.is_just(it.name.title))
    or journal.other_titles.any(title => typed.is_just(title))
}

// The journals that `citation` may refer to, with the likeliest first.
pub fn find(all: [Journal], citation: Str) -> List<Match> {
  // A journal is found under each title that it has ever had.
  claim every journal in all {
    if has_had(journal, Citation(citation)) {
      any found in result { found.journal == journal and found.is_trusted() }
    }
  }

  claim every found in result {
    all.has(found.journal) and is_sound(found, Citation(citation))
  }

  claim result.count(it => it.sighting.is_exact)
    == all.count(journal => has_had(journal, Citation(citation)))

  matches = best_matches(all, Citation(citation))
  doubted = matches.filter(it => it.sighting.basis is :doubted).filter_map(it => it.sighting.place)
  weighed = matches.map(it => it.yielding_to(doubted))
  prove weighed.count(it => it.sighting.is_exact) == matches.count(it => it.sighting.is_exact)
  weighed.sorted_by(it => it.sighting.order())
}

// Whether it's for one of the journal's names, which is trusted only if the citation is clear.
spec fn is_sound(found: Match, citation: Citation) -> Bool {
  found.journal.search_names().has(found.sighting.name)
    and (if found.is_trusted() { is_clear(found.sighting, citation) })
    and is_ranked_fairly(found, citation)
}

// Whether a title that's typed exactly takes up the whole citation, and no other takes up more.
spec fn is_ranked_fairly(found: Match, citation: Citation) -> Bool {
  (seen, place) = (found.sighting, Place { start: 0, end: citation.cited.size })
  if not has_had(found.journal, citation) {
    return not seen.is_exact and (seen.basis.trust == 0 or is_within(seen, citation))
  }

  citation.is_just(seen.name.title)
    and seen == Sighting { name: seen.name, basis: :title, place, is_exact: true }
}

fn best_matches(all: [Journal], citation: Citation) -> List<Match> {
  claim every found in result { all.has(found.journal) and is_sound(found, citation) }
  claim every journal in all {
    if has_had(journal, citation) { result.any(it => it.journal == journal) }
  }

  claim result.count(it => it.sighting.is_exact) == all.count(it => has_had(it, citation))

  var matches = List<Match>()
  for journal in all {
    if best_match(journal, citation) is some(found) { matches.push(found) }
  }

  matches
}

fn best_match(journal: Journal, citation: Citation) -> Match? {
  claim if result is some(found) { found.journal == journal and is_sound(found, citation) }
  claim if has_had(journal, citation) { result is not none }

  names = journal.search_names()
  if names.first_where(name => citation.is_just(name.title)) is some(name) {
    place = Place { start: 0, end: citation.cited.size }
    return Match { journal, sighting: Sighting { name, basis: :title, place, is_exact: true } }
  }

  sighting = try names.filter_map(name => sight(name, citation)).min_by(it => it.order())
  Match { journal, sighting }
}

// Doubt about the likeliest title mustn't hand the answer to a less likely one that ends inside it
// or before it, such as Immunity in "Stress. Brain, Behavior, and Immunity, 26".
fn Match.yielding_to(self, doubted: [Place]) -> Match {
  claim result.journal == @journal and result.sighting.name == @sighting.name
  claim identical(result, self)
    or result.sighting.basis is :mentioned
      and @sighting.basis is not :issn
      and not @sighting.is_exact

  seen = @sighting
  if seen.basis is :issn or not @is_trusted() or seen.is_exact { return self }

  if doubted.any(it => outdoes(it, seen)) {
    Match { ..self, sighting: Sighting { ..seen, basis: :mentioned } }
  } else {
    self
  }
}

fn outdoes(doubted: Place, seen: Sighting) -> Bool {
  place = seen.place else return true
  doubted.end >= place.end and (doubted.length(), doubted.end) > (place.length(), place.end)
}
