// Picks a citation's ISSNs out from among its other numbers. One in eleven of those that are as
// long has the right check digit by chance.
import ./vocabulary
import ./words { Word }

// A `possible` one could as well be a range of pages, a PubMed number or part of a link.
pub data Issns { sure: List<Text> = [], possible: List<Text> = [] }

// Two numbers that are further apart than this aren't an article's first and last page.
const most_pages = 500

pub fn find(cited: [Word]) -> Issns {
  is_alone = cited.all(vocabulary.is_date_part)
  var found = Issns {}
  for at, word in cited {
    issn = issn_from(cited[at..]) else continue
    if is_in_orcid(cited, at) { continue }
    is_labeled = cited[max(0, at - 2)..at].any(vocabulary.is_issn_label)
    if is_alone or is_labeled or not could_be_other(issn, word) {
      found.sure.push(issn)
    } else {
      found.possible.push(issn)
    }
  }

  found
}

// The ISSN that these words begin with. A hyphen starts a new word, and so does a final X.
fn issn_from(rest: [Word]) -> Text? {
  var code = ""
  for word in rest {
    is_part = code.is_empty()
      or code.size == 4 and word.before is "-" | "–" | "‐"
      or code.size == 7 and word.before == "" and word.text == "x"
    if not is_part { break }
    code.add(word.text)
  }

  words.read_issn(code)
}

fn is_in_orcid(cited: [Word], at: Size) -> Bool {
  for start in max(0, at - 3)..=at {
    if begins_orcid(cited[start..]) { return true }
  }

  false
}

// An ORCID has four groups of four, and the last may end in X. Every one begins 0000-00 or 0009-00,
// which tells it from a DOI such as 10.17323/1813-8918-2019-0012.
fn begins_orcid(rest: [Word]) -> Bool {
  [first, second, third, fourth, ..] = rest else return false
  first.text is "0000" | "0009"
    and second.text.starts_with("00")
    and rest[1..4].all(word => word.is_number() and word.follows_dash())
    and second.text.size == 4
    and third.text.size == 4
    and (fourth.text.size == 4 or fourth.text.size == 3 and rest.get(4)?.text == "x")
}

// `start` is the word that the ISSN begins with.
fn could_be_other(issn: Str, start: Word) -> Bool {
  has_hyphen = start.text.size == 4
  is_in_link = start.position > 0 and not start.follows(" \n")
  if is_in_link and not has_hyphen { return true }

  [some(first), some(last)] =
    issn.split('-').list().map(half => half.parse_digits(10)) else return false
  first >= 1000 and (not has_hyphen or first < last <= first + most_pages)
}
