// The words that a citation has besides its names and titles: its dates, and the labels of its
// numbers. There are several lists of labels, since each settles a different doubt.
import ./notation
import ./words { Word }

pub fn is_month(word: Word) -> Bool { notation.month_number(word.text) is not none }

pub fn is_time_of_year(word: Word) -> Bool {
  is_month(word) or word.text is "spring" | "summer" | "autumn" | "fall" | "winter"
}

pub fn is_date_part(word: Word) -> Bool { word.is_number() or is_time_of_year(word) }

pub fn is_issn_label(word: Word) -> Bool { word.text is "issn" | "eissn" | "pissn" }

// A label that can come next after a journal's title, as in "Tides, Heft 3". Most are ordinary
// words too, as in "Brain volume in mice", so they need their number.
pub fn is_label_after_title(word: Word, next: Word?) -> Bool {
  is_numbered = next?.is_number() == true
  is_roman = next is some(numeral) and numeral.text.bytes.all(byte => "ivxlc".has(byte))
  match word.text {
    "vol" => true
    "volume" | "v" | "tome" | "t" | "bd" | "issue" => is_numbered or is_roman
    "number" | "no" | "nº" | "n" | "nr" | "iss" | "heft" => is_numbered
    else => is_issn_label(word)
  }
}

// The few of those that need no punctuation to part them from the title, as in "Tides vol 3".
pub fn is_label_that_parts(word: Word) -> Bool {
  word.text is "vol" | "volume" | "v" | "no" | "issn"
}

// A label that comes further on. It doesn't show that a title has ended, but it could be mistaken
// for a journal called Pages.
pub fn is_page_label(word: Word) -> Bool { word.text is "p" | "pp" | "page" | "pages" | "article" }

// A label whose number is no year, as in "p. 1990".
pub fn is_label_never_of_year(word: Word) -> Bool {
  is_page_label(word) or word.text is "no" | "iss" | "vol" | "art"
}

// A label whose number is no year in "Tides, issue 1985", but is one in "Spring issue 1985".
pub fn is_label_maybe_of_year(word: Word) -> Bool { word.text is "issue" | "number" | "volume" }
