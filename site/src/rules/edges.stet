// Says whether a title that's seen in a citation can be taken for a journal's whole title, from the
// words on either side of it. `all` has the citation's minor words too.
import ./notation
import ./words { Word }

// Whether a word such as the "J." of "Br. J. Cancer" comes straight before the word `at`. Minor
// words in between don't hide it.
pub fn follows_lone_word(all: [Word], at: Size) -> Bool {
  for previous in reverse 0..at {
    (word, next) = (all[previous], all[previous + 1])
    if next.before.starts_with(".") {
      return not word.is_number() and (previous == 0 or not word.before.is_blank())
    }

    if not word.is_minor(next) { break }
  }

  false
}

// Whether `rest` is empty, or begins with a number, a label, a date or an ISSN.
pub fn can_follow_title(rest: [Word]) -> Bool {
  first = rest.first() else return true
  is_label(first, rest.get(1))
    or rest.first_where(word => not is_time_of_year(word))?.is_number() == true
}

// Most labels are ordinary words too, as in "Brain volume in mice", so they need their number.
fn is_label(word: Word, next: Word?) -> Bool {
  is_numbered = next?.is_number() == true
  is_roman = next is some(numeral) and numeral.text.bytes.all(byte => "ivxlc".has(byte))
  match word.text {
    "vol" => true
    "volume" | "v" | "tome" | "t" | "bd" | "issue" => is_numbered or is_roman
    "number" | "no" | "nº" | "n" | "nr" | "iss" | "heft" => is_numbered
    else => is_issn_label(word)
  }
}

pub fn is_issn_label(word: Word) -> Bool { word.text is "issn" | "eissn" | "pissn" }

// Whether the words from `start` to just before `end` could all be the citation's own date, numbers
// and labels. There are journals called October, Volume and 19.
pub fn is_numbering(cited: [Word], start: Size, end: Int) -> Bool {
  for at in start..end {
    word = cited[at]
    is_page_label = word.text is "p" | "pp" | "page" | "pages" | "article"
    if not (is_date_part(word) or is_label(word, cited.get(at + 1)) or is_page_label) {
      return false
    }
  }

  true
}

pub fn is_date_part(word: Word) -> Bool { word.is_number() or is_time_of_year(word) }

fn is_time_of_year(word: Word) -> Bool {
  notation.month_number(word.text) is not none
    or word.text is "spring" | "summer" | "autumn" | "fall" | "winter"
}
