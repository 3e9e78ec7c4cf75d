// Finds the journal that a citation, or a few typed words, refers to.
import ./journals { Journal, Name }
import ./notation
import ./words { Word }

// How a name was recognized. One that's only `mentioned` is part of a longer phrase, as Hydrology
// is in Journal of Applied Hydrology, so it may be another journal and is only ever suggested.
pub table Basis | trust: Int {
  issn          | 3
  title         | 2
  abbreviated   | 2
  begun         | 1
  mentioned     | 0
}

// The name takes up the citation's words from `start` to just before `end`.
pub data Sighting { name: Name, basis: Basis, start: Size = 0, end: Size = 0 }
pub data Match { journal: Journal, sighting: Sighting }

pub fn Match.is_trusted(self) -> Bool { @sighting.basis.trust > 0 }

// The journals that `citation` may refer to, with the likeliest first.
pub fn find(all: [Journal], citation: Str) -> List<Match> {
  // A journal is found under each title that it has ever had.
  claim every journal in all {
    if journal.first_name.title == citation
        or journal.renames.any(it => it.name.title == citation) {
      any found in result { found.journal == journal and found.is_trusted() }
    }
  }

  cited = words.of(citation)
  all
    .filter_map(journal => best_match(journal, citation, cited))
    .sorted_by(it => it.sighting.rank())
}

fn best_match(journal: Journal, citation: Str, cited: [Word]) -> Match? {
  claim if journal.names().any(name => name.title == citation) {
    result is some(found) and found.journal == journal and found.is_trusted()
  }

  names = journal.names()
  if names.first_where(name => name.title == citation) is some(name) {
    return Match { journal, sighting: Sighting { name, basis: :title, end: cited.size } }
  }

  sighting = try names.filter_map(name => sight(name, citation, cited)).min_by(it => it.rank())
  Match { journal, sighting }
}

// Smaller is likelier. Of two titles, the longer wins, and then the later, since a citation names
// the article before the journal.
fn Sighting.rank(self) -> (Int, Int, Int, Int) {
  (-@basis.trust, Int(@start) - @end, Int(@basis), -Int(@start))
}

fn sight(name: Name, citation: Str, cited: [Word]) -> Sighting? {
  if name.issns.any(issn => has_issn(citation, issn)) { return Sighting { name, basis: :issn } }

  title = words.of(name.title)
  if title.is_empty() { return none }

  var seen = List<Sighting>()
  for start in 0..cited.size {
    if basis_at(title, cited, start) is some(basis) {
      seen.push(Sighting { name, basis, start, end: start + title.size })
    }
  }

  if is_begun(title, cited) { seen.push(Sighting { name, basis: :begun }) }
  seen.min_by(sighting => sighting.rank())
}

fn has_issn(citation: Str, issn: Str) -> Bool {
  capitals = citation.upper_ascii().replace("–", "-")
  capitals.contains(issn) or capitals.words().list().has(issn.replace("-", ""))
}

fn basis_at(title: [Word], cited: [Word], start: Size) -> Basis? {
  end = start + title.size
  if end > cited.size { return none }

  var is_in_full = true
  for at, word in title {
    given = cited[start + at].text
    if given == word.text { continue }
    if title.size == 1 or not abbreviates(given, word.text) { return none }
    is_in_full = false
  }

  // A period may end a full title, but after "Phys. Rev." it could be followed by "Lett."
  is_whole = is_break(cited, start, periods: true) and is_break(cited, end, periods: is_in_full)
  if not is_whole { :mentioned } else if is_in_full { :title } else { :abbreviated }
}

// Other single letters are more likely to be an author's initials.
fn abbreviates(short: Str, word: Str) -> Bool {
  word.starts_with(short) and (short.size >= 3 or short is "j" | "z" | "q" | "am" | "br")
}

// Whether one part of the citation ends just before the word `at`.
fn is_break(cited: [Word], at: Size, periods: Bool = true) -> Bool {
  if at == 0 or at >= cited.size { return true }
  word = cited[at]
  word.is_number()
    or cited[at - 1].is_number()
    or word.text is "vol" | "volume" | "v" | "no" | "issn"
    or word.follows(",;()[]\"“”‘?!*\n")
    or (periods and word.follows("."))
    or notation.month_number(word.text) is not none and cited.get(at + 1)?.is_number() == true
}

// Whether each word that was typed, apart from a date, begins one of the title's.
fn is_begun(title: [Word], cited: [Word]) -> Bool {
  typed = cited.filter(word => not word.is_number())
  begins = typed.filter(word => title.any(it => it.text.starts_with(word.text)))
  dates = typed.count(word => not begins.has(word) and notation.month_number(word.text) is not none)
  begins.any(word => word.text.size >= 3) and begins.size + dates == typed.size
}
