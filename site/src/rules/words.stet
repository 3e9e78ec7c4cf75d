// Splits titles and citations into words that can be compared, whatever their case and accents.
import text_search
import unicode

// `before` is the punctuation and space between this word and the one before it. `position`
// counts all the words before it, even minor ones.
pub data Word { text: Text, before: Text, position: Size }

// Citations often drop or change these, so titles are compared without them.
const minor_words: List<Text> = [
  "the", "of", "and", "for", "in", "on", "d", "l", "de", "des", "du", "la", "le", "et", "der",
  "und", "fur",
]

pub fn of(text: Str) -> List<Word> { without_minor(with_minor(text)) }

// A word is all letters or all digits, so "1994a" is two.
pub fn with_minor(text: Str) -> List<Word> {
  var found = List<Word>(), gap = ""
  for letter in folded(text).chars {
    if not is_in_word(letter) {
      gap.push_char(letter)
    } else if gap.is_empty() and found.last()?.is_number() == letter.is_digit() {
      found[found.size - 1].text.push_char(letter)
    } else {
      found.push(Word { text: "{letter}", before: replace(edit gap, ""), position: found.size })
    }
  }

  found
}

fn is_in_word(letter: Char) -> Bool { unicode.is_letter(letter) or letter.is_digit() }

// The text in lower case, without accents, and with "women's" as "womens".
pub fn folded(text: Str) -> Text { without_possessives(text_search.fold(text)) }

// Drops the apostrophe of each word's final "'s".
pub fn without_possessives(text: Str) -> Text {
  if not (text.contains("'") or text.contains("’")) { return text }

  letters = text.chars.list()
  var kept = ""
  for at, letter in letters {
    is_dropped = letter is '\'' | '’' and follows_word(letters, at) and is_final_s(letters, at + 1)
    if not is_dropped { kept.push_char(letter) }
  }

  kept
}

// Puts an apostrophe before each word's final "s" that has none.
pub fn with_possessives(text: Str) -> Text {
  letters = text.chars.list()
  var marked = ""
  for at, letter in letters {
    if is_final_s(letters, at) and follows_word(letters, at) { marked.add("'") }
    marked.push_char(letter)
  }

  marked
}

fn follows_word(letters: [Char], at: Size) -> Bool { at > 0 and is_in_word(letters[at - 1]) }

fn is_final_s(letters: [Char], at: Int) -> Bool {
  letters.get(at) is some('s' | 'S') and letters.get(at + 1).map(unicode.is_letter) != true
}

fn without_minor(all: [Word]) -> List<Word> {
  var kept = List<Word>(), gap = ""
  for at, word in all {
    gap.add(word.before)
    if word.is_minor(all.get(at + 1)) { continue }
    kept.push(Word { ..word, before: replace(edit gap, "") })
  }

  kept
}

// The "d" of "d'histoire" is minor, but that of "Physical Review D" isn't.
pub fn Word.is_minor(self, next: Word?) -> Bool {
  minor_words.has(@text) and (@text.size > 1 or next is some(after) and after.before is "'" | "’")
}

pub fn Word.is_number(self) -> Bool { @text.bytes.all(byte => byte.is_digit()) }

pub fn Word.follows(self, marks: Str) -> Bool {
  for mark in marks.chars {
    if @before.contains("{mark}") { return true }
  }

  false
}

pub fn Word.follows_dash(self) -> Bool { @before.trim() is "-" | "–" | "—" }

// Two titles with the same key are taken to be the same.
pub fn key(title: Str) -> Text {
  joined = of(title).map(word => word.text).join(" ")
  if joined.is_empty() { folded(title.trim()) } else { joined }
}

pub fn are_same(a: Str, b: Str) -> Bool { a == b or key(a) == key(b) }

// Publishers put this where a journal has no ISSN. Its check digit happens to be right.
pub const placeholder_issn = "0000-0000"

// Reads an ISSN, with or without its hyphen, if its check digit is right.
pub fn read_issn(text: Str) -> Text? {
  // Lists, citations and forms all get their ISSNs here.
  claim result != placeholder_issn

  code = text.trim().replace("-", "").replace("–", "").upper_ascii()
  if code.size != 8 { return none }

  var sum = 0
  for at, byte in code.bytes {
    digit: Int = if at == 7 and byte == 'X' { 10 } else { try byte.to_digit(10) }
    sum += digit * (8 - at)
  }

  if sum % 11 != 0 { return none }
  issn = "{code.first_bytes(4)}-{try code.slice(4, 8)}"
  if issn == placeholder_issn { none } else { issn }
}

expect key("The Journal of Art & Design") == key("journal of art and design")
expect key("Revue d’Économie rurale") == "revue economie rurale"
expect key("Physical Review D") != key("Physical Review")
expect read_issn(" 9900707x") == "9900-707X" and read_issn("9900-7071") is none
expect read_issn("0000-0000") is none and read_issn("00000000") is none
