import ./example
import ./helpers { month }
import ./journals { Name, Rename }

const coastal = JournalId(6)

test "the example has no mistake" { expect first_mistake(example.library()) is none }

test "a journal that has two records is pointed out, under any of its names" {
  for name in [Name { title: "coastal systems" }, Name { title: "Other", issns: ["9900-1012"] }] {
    var library = example.library()
    _ = library.add_journal(name)
    expect first_mistake(library) == "Coastal Systems: Another journal has its title or ISSN."
  }
}

test "dates that contradict each other are pointed out" {
  var library = example.library()
  var journal = library.journal(coastal)
  journal.renames.push(Rename { since: month("1998"), name: Name { title: "Shores" } })
  library.save_journal(journal)
  expect first_mistake(library) == "Shores: There's already a name change in 1998."
}
