import ./edits
import ./helpers { journal_for, journal_with, title_list }
import ./import_report { Outcome }
import ./importing
import ./journals { Name }
import ./kbart
import ./notation { Mistake }
import ./register

const apostrophes: List<Text> = ["", "'", "’"]

// The underscore stands for an apostrophe.
const possessives: List<Text> = [
  "Journal of Women_s Health", "Harper_s", "CHILDREN_S BOOKS", "Men_s and Women_s Lives",
  "Alzheimer_s & Dementia", "The 1990_s Review", "L'Atelier_s Notes",
]

test "a citation, a form and a list take a final ’s the same way however it's written" {
  title = each(possessives)
  (recorded, given) = (title.replace("_", each(apostrophes)), title.replace("_", each(apostrophes)))

  var library = register.empty()
  package = library.add_package("Large", 1)
  id = library.add_journal(Name { title: recorded })
  twins = [journal_with([], recorded, 1), journal_with([], given, 2)]
  for citation in [given, "{given} 2005", "Lee K. Sleep in midlife. {given}. 2005;14:1-9."] {
    expect journal_for(library.journals.values(), citation)?.id == id
    expect journal_for(twins, citation) is none
  }

  details = edits.Details { name: Name { title: given } }
  expect edits.add_journal(edit library, details) fails Mistake { .. }

  list = kbart.read(title_list(["{given}||1992||"]), :package(package))
  expect importing.replace_titles(edit library, list)
    == Outcome { known: 1, added: 0, dropped: 0, skipped: [] }
}

test "any other apostrophe still parts two words" {
  expect key("L'Santé d’Spa") == "sante spa" and key("O'Shea") == "o shea"
  expect key("Tides 's Nachts") == "tides s nachts"
}
