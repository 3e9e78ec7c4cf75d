// Says whether a title that's seen in a citation can be taken for a journal's whole title, from the
// words on either side of it. `all` has the citation's minor words too.
import ./vocabulary {
  is_date_part, is_label_after_title, is_label_that_parts, is_month, is_page_label, is_time_of_year,
}
import ./words { Word }

// Whether one part of the citation ends just before the word `at`.
pub fn is_break(cited: [Word], at: Size, periods: Bool = true) -> Bool {
  if at == 0 or at >= cited.size { return true }
  word = cited[at]
  word.is_number()
    or cited[at - 1].is_number()
    or is_label_that_parts(word)
    or word.follows(",;()[]\"“”‘?!*\n")
    or (periods and word.follows("."))
    or is_month(word) and cited.get(at + 1)?.is_number() == true
}

// Whether a word such as the "J." of "Br. J. Cancer" comes straight before the word `at`. Minor
// words in between don't hide it.
pub fn follows_lone_word(all: [Word], at: Size) -> Bool {
  for previous in reverse 0..at {
    (word, next) = (all[previous], all[previous + 1])
    if next.before.starts_with(".") {
      return not word.is_number() and (previous == 0 or not word.before.is_blank())
    }

    if not word.is_minor(next) { break }
  }

  false
}

// Whether `rest` is empty, or begins with a number, a label, a date or an ISSN.
pub fn can_follow_title(rest: [Word]) -> Bool {
  first = rest.first() else return true
  is_label_after_title(first, rest.get(1))
    or rest.first_where(word => not is_time_of_year(word))?.is_number() == true
}

// Whether the words from `start` to just before `end` could all be the citation's own date, numbers
// and labels. There are journals called October, Volume and 19.
pub fn could_be_date_or_labels(cited: [Word], start: Size, end: Int) -> Bool {
  for at in start..end {
    word = cited[at]
    is_label = is_label_after_title(word, cited.get(at + 1)) or is_page_label(word)
    if not (is_date_part(word) or is_label) { return false }
  }

  true
}
