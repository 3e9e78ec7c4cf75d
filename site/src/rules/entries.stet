// Turns what's typed in the forms into values, or says what's wrong with it.
import unicode
import ./holdings { CollectionId, Holding, Source, Unit, Wall, WallLength }
import ./journals { Name }
import ./months
import ./notation { Mistake }
import ./register { Money, Price }
import ./runs { Stretch }
import ./words

pub fn name(title: Str, issns: Str) -> Name {
  trimmed = unicode.trim(title)
  if trimmed.is_empty() { fail Mistake { message: "Enter the journal's title." } }

  var codes = List<Text>()
  for typed in issns.replace(",", " ").replace(";", " ").words() {
    code = words.read_issn(typed) else fail not_an_issn(typed)
    if not codes.has(code) { codes.push(code) }
  }

  Name { title: trimmed, issns: codes }
}

fn not_an_issn(typed: Str) -> Mistake {
  why = if typed == words.placeholder_issn {
    "It's a placeholder, so leave it out."
  } else {
    "It has eight digits, and the last one checks the others."
  }

  Mistake { message: "“{typed}” isn't an ISSN. {why}" }
}

// `thing` is "package" or "collection".
pub fn name_of(thing: Str, text: Str) -> Text {
  trimmed = unicode.trim(text)
  if trimmed.is_empty() { fail Mistake { message: "Enter the {thing}'s name." } }
  trimmed
}

// A year or a month, or none if the field is blank.
pub fn date(text: Str) -> Stretch? {
  if text.is_blank() { return none }
  notation.read_date(text) else fail Mistake {
    message: "Couldn't read “{text.trim()}”. Write a year or a month, as in 1987 or Jun 1987.",
  }
}

// Some people write twelve and a half as "12,50", and twelve thousand as "12.000". Both are
// refused, so that neither is misread.
pub fn price(text: Str) -> Price {
  (whole, cents) = text.trim().cut('.')
  is_grouped = whole.split(',').list()[1..].all(group => group.size == 3)
  is_plain = is_grouped and (cents else "").size <= 2 and not (cents else "").has(',')
  amount = if is_plain { Money.read(text.trim().replace(",", "")) } else { none }
  if amount is some(read) and Price.of(read) is some(valid) { return valid }
  fail Mistake { message: "Enter the yearly price as a number, such as 12,500 or 980.50." }
}

// A blank or a zero means that there's no wall.
pub fn wall(length: Str, unit: Unit) -> Wall? {
  if length.trim() is "" | "0" { return none }
  if length.trim().parse_digits(10) is some(number) and WallLength.of(number) is some(valid) {
    return Wall { length: valid, unit }
  }

  fail Mistake { message: "The number of months or years has to be from 1 to {holdings.max_wall}." }
}

pub fn holding(take source: Source, years: Str, collection: CollectionId? = none) -> Holding {
  claim if succeeds and result.source is :owned(_) { not result.years.has(months.latest) }

  entered = Holding { source, years: notation.read_run(years), collection }
  check_ending(entered)
  entered
}

// Ownership that ran "to the present" would keep growing after its package had been canceled, and
// would hide next year's loss.
pub fn check_ending(entered: Holding) {
  if entered.source is :owned(_) and entered.years.has(months.latest) {
    fail Mistake { message: "Owned years need an end. Give the last one that's been paid for." }
  }
}
