// Looks for one name in a citation, and says where it stands and how far it can be trusted.
import ./cited_issns { Issns }
import ./edges { is_break }
import ./journals { Name }
import ./notation
import ./vocabulary { is_date_part }
import ./words { Word }

// How a name was recognized. With no trust it may be another journal, and is only ever offered.
// One that's `doubted` stands where a journal's title would, but after a lone word, as Cancer does
// in "Br. J. Cancer 107". One that's `mentioned` is part of a longer phrase, as Hydrology is in
// "Journal of Applied Hydrology". One that's `clipped` has words so short that they could be an
// author's initials, as in "N Engl J Med". One that's `numbered` has an ISSN that could as well be
// the citation's pages.
pub table Basis | trust: Int {
  issn          | 3
  title         | 2
  abbreviated   | 2
  begun         | 1
  doubted       | 0
  mentioned     | 0
  clipped       | 0
  numbered      | 0
}

// The citation's words from `start` to just before `end`, not counting minor ones.
pub data Place { start: Size, end: Size }

pub fn Place.length(self) -> Int { Int(@end) - @start }

// A name that's found only by its ISSN or its words' beginnings has no `place` in the citation. If
// the citation has it word for word, minor words and all, `spelled_out` is how many words that is.
// If `is_exact`, the citation is just the title, letter for letter.
pub data Sighting {
  name: Name,
  basis: Basis,
  place: Place? = none,
  spelled_out: Size = 0,
  is_exact: Bool = false,
}

pub fn Sighting.has(self, at: Int) -> Bool {
  @place is some(place) and place.start <= at < place.end
}

pub fn Sighting.comes_before(self, at: Int) -> Bool { @place is some(place) and place.end <= at }

// Smaller is likelier. Of two titles, the longer wins, and then the later, since a citation names
// the article before the journal.
fn Sighting.rank(self) -> (Int, Int, Int, Int) {
  place = @place else return (-@basis.trust, 0, Int(@basis), 0)
  (-@basis.trust, -place.length(), Int(@basis), -Int(place.start))
}

// Titles such as "Nature" and "La Nature" have the same rank, so the one that's as written wins.
pub fn Sighting.order(self) -> ((Int, Int, Int, Int), Bool, Int) {
  (@rank(), not @is_exact, -Int(@spelled_out))
}

// A citation's text without possessives, its words, its words with the minor ones left in, and its
// ISSNs.
pub type Citation { text: Text, pub readonly cited: List<Word>, all: List<Word>, issns: Issns }

pub fn Citation.new(text: Str) -> Citation {
  cited = words.of(text)
  Citation {
    text: words.without_possessives(text),
    cited,
    all: words.with_minor(text),
    issns: cited_issns.find(cited),
  }
}

// Whether the citation is that title letter for letter, apart from how a final "'s" is written.
pub fn Citation.is_just(self, title: Str) -> Bool { words.without_possessives(title) == @text }

pub spec fn is_within(seen: Sighting, citation: Citation) -> Bool {
  if seen.place is some(place) { place.end <= citation.cited.size }
}

// Whether a citation gives a name clearly enough to be answered unasked.
pub spec fn is_clear(seen: Sighting, citation: Citation) -> Bool {
  opaque
  title = words.of(seen.name.title)
  match seen.basis {
    :issn => seen.name.issns.any(issn => citation.issns.sure.has(issn))
    :title | :abbreviated => citation.is_just(seen.name.title)
      or seen.place is some(place)
        and is_set_apart(title, citation.cited, place.start, seen.basis)
        and has_clear_ends(seen.name, title, citation, place.start)
    :begun => only_begins(title, citation.cited)
    :doubted | :mentioned | :clipped | :numbered => false
  }
}

// Whether the title's words stand side by side from `start`, with a break on either side.
spec fn is_set_apart(title: [Word], cited: [Word], start: Size, basis: Basis) -> Bool {
  0 < title.size <= cited.size - start
    and is_break(cited, start, periods: true)
    and is_break(cited, start + title.size, periods: basis == :title)
    and every at, word in title {
      cited[start + at].text == word.text
        or basis == :abbreviated
          and title.size > 1
          and abbreviates(cited[start + at].text, word.text)
    }
}

// Whether no lone word comes before the title, and either it's typed with nothing but a date, or a
// number, a label or a date follows it and it isn't one itself.
spec fn has_clear_ends(name: Name, title: [Word], citation: Citation, start: Size) -> Bool {
  (first, after) = extent(name, title, citation, start)
  is_alone = every at, word in citation.cited {
    start <= at < start + title.size or is_date_part(word)
  }

  not edges.follows_lone_word(citation.all, first)
    and (is_alone
      or after <= citation.all.size
        and edges.can_follow_title(citation.all[after..])
        and not edges.could_be_date_or_labels(citation.cited, start, start + title.size))
}

// Whether nothing was typed but a date and the beginnings of the title's words, one of three
// letters. It doesn't use `vocabulary.is_month`, since the code that it checks does.
spec fn only_begins(title: [Word], cited: [Word]) -> Bool {
  (any word in cited {
    word.text.size >= 3 and title.any(it => it.text.starts_with(word.text))
  })
    and every word in cited {
      word.is_number()
        or notation.month_number(word.text) is not none
        or title.any(it => it.text.starts_with(word.text))
    }
}

pub fn sight(name: Name, citation: Citation) -> Sighting? {
  claim if result is some(it) and it.basis.trust > 0 { is_within(it, citation) }
  claim if result is some(it) {
    it.name == name and not it.is_exact and (it.basis.trust == 0 or is_clear(it, citation))
  }

  seen = sight_title(name, citation)
  if name.issns.any(issn => citation.issns.sure.has(issn)) {
    // Where the title stands is kept, since the date is read by it.
    if seen is some(title) and title.basis is not :mentioned {
      return Sighting { ..title, basis: :issn }
    }

    return Sighting { name, basis: :issn }
  }

  is_possible = name.issns.any(issn => citation.issns.possible.has(issn))
  if seen is none and is_possible { Sighting { name, basis: :numbered } } else { seen }
}

fn sight_title(name: Name, citation: Citation) -> Sighting? {
  claim if result is some(it) { is_within(it, citation) }
  claim if result is some(it) {
    it.name == name and not it.is_exact and (it.basis.trust == 0 or is_clear(it, citation))
  }

  (title, cited) = (words.of(name.title), citation.cited)
  if title.is_empty() {
    // A title such as "?!" has no word to be seen by inside a citation.
    is_typed = words.are_same(name.title, citation.text)
    return if is_typed { Sighting { name, basis: :mentioned } } else { none }
  }

  var seen = List<Sighting>(), is_inside_citation = false
  for start in 0..cited.size {
    invariant every it in seen {
      it.name == name and not it.is_exact and (it.basis.trust == 0 or is_clear(it, citation))
    }

    invariant every it in seen { is_within(it, citation) }

    end = start + title.size
    found = basis_at(title, cited, start) else continue
    (first, after) = extent(name, title, citation, start)
    is_after_lone_word = edges.follows_lone_word(citation.all, first)
    is_typed_alone =
      not is_after_lone_word and cited[..start].all(is_date_part) and cited[end..].all(is_date_part)
    if not is_typed_alone { is_inside_citation = true }

    is_ended = is_typed_alone
      or edges.can_follow_title(citation.all[after..])
        and not edges.could_be_date_or_labels(cited, start, end)
    basis = cautious(found, is_ended, is_after_lone_word)
    spelled_out = words_spelled_out(name, citation.all[first..after])
    seen.push(Sighting { name, basis, place: Place { start, end }, spelled_out })
  }

  // "Phys. Chem. Chem. Phys." isn't Chemical Physics, though each word begins one of that title's.
  if not is_inside_citation and is_begun(title, cited) {
    seen.push(Sighting { name, basis: :begun })
  }

  seen.min_by(sighting => sighting.rank()) else sight_clipped(name, title, citation)
}

table cautious(found: Basis, is_ended: Bool, is_after_lone_word: Bool) -> Basis {
  :mentioned | _     | _     => :mentioned
  _          | false | _     => :mentioned
  _          | true  | true  => :doubted
  _          | true  | false => found
}

// Where a title that's seen at `start` begins and ends among all the citation's words. Its own
// minor words, as in "La. Bar Journal" or "Hands On", are part of it.
fn extent(name: Name, title: [Word], citation: Citation, start: Size) -> (Size, Size) {
  (own, last) = (words.with_minor(name.title), title.size - 1)
  var first = citation.cited[start].position
  for word in reverse own[..title[0].position] {
    if first > 0 and citation.all[first - 1].text == word.text { first -= 1 }
  }

  var after: Size = citation.cited[start + last].position + 1
  for word in own[title[last].position + 1..] {
    if citation.all.get(after)?.text == word.text { after += 1 }
  }

  (first, after)
}

fn words_spelled_out(name: Name, given: [Word]) -> Size {
  own = words.with_minor(name.title)
  if own.map(word => word.text) == given.map(word => word.text) { own.size } else { 0 }
}

fn sight_clipped(name: Name, title: [Word], citation: Citation) -> Sighting? {
  claim if result is some(seen) {
    seen.name == name and not seen.is_exact and seen.basis is :clipped and is_within(seen, citation)
  }

  if title.size < 2 { return none }

  for first in reverse 0..citation.all.size {
    if not title[0].text.starts_with(citation.all[first].text) { continue }
    after = clipped_end(title, citation.all, first) else continue
    start = citation.cited.count(word => word.position < first)
    end = citation.cited.count(word => word.position < after)

    // One that's cut to minor words, and begins the citation, ends before the first that counts.
    place = if end > 0 { some(Place { start, end }) } else { none }
    return Sighting { name, basis: :clipped, place }
  }

  none
}

// Where the title ends, if its words stand side by side from `first`, each whole or cut short, and
// one keeps three letters. What looks like a minor word may be one of them, as in "Mater. Des."
fn clipped_end(title: [Word], all: [Word], first: Size) -> Size? {
  var matched = 0, has_stem = false
  for at in first..all.size {
    (given, next, word) = (all[at], all.get(at + 1), title[matched])
    is_cut = word.text.starts_with(given.text) and (given.text == word.text or not word.is_number())
    if given.is_minor(next) and not (is_cut and next?.before.starts_with(".") != false) { continue }
    if not is_cut { return none }

    if given.text.char_count() >= 3 and not given.is_number() { has_stem = true }
    matched += 1
    if matched == title.size {
      return if has_stem { at + 1 } else { none }
    }
  }

  none
}

fn basis_at(title: [Word], cited: [Word], start: Size) -> Basis? {
  claim if result is some(basis) and basis != :mentioned and title.size > 0 {
    basis is :title | :abbreviated and is_set_apart(title, cited, start, basis)
  }

  end = start + title.size
  if end > cited.size { return none }

  var is_in_full = true, has_stem = false
  for at, word in title {
    given = cited[start + at].text
    if given == word.text or given.size >= 3 { has_stem = true }
    if given == word.text { continue }
    if title.size == 1 or not abbreviates(given, word.text) { return none }
    is_in_full = false
  }

  // "Q. J." by itself is someone's initials.
  if not has_stem { return none }

  // A period may end a full title, but after "Phys. Rev." it could be followed by "Lett."
  is_whole = is_break(cited, start, periods: true) and is_break(cited, end, periods: is_in_full)
  if not is_whole { :mentioned } else if is_in_full { :title } else { :abbreviated }
}

// Other single letters are more likely to be an author's initials.
fn abbreviates(short: Str, word: Str) -> Bool {
  word.starts_with(short) and (short.size >= 3 or short is "j" | "z" | "q" | "am" | "br")
}

// Whether each word that was typed, apart from a date, begins one of the title's.
fn is_begun(title: [Word], cited: [Word]) -> Bool {
  claim if result { only_begins(title, cited) }

  typed = cited.filter(word => not word.is_number())
  typed.any(word => word.text.size >= 3 and begins_one_of(title, word))
    and typed.all(word => begins_one_of(title, word) or vocabulary.is_month(word))
}

fn begins_one_of(title: [Word], word: Word) -> Bool {
  title.any(it => it.text.starts_with(word.text))
}
