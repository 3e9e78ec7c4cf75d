import ./helpers { collected, in_package, on_shelf, owned }

// It has packages 1 and 2, and journal 3.
fn small_register() -> Register {
  var register = empty()
  _ = register.add_package("Large", 1200.50)
  _ = register.add_package("Small", 99.75)
  id = register.add_journal(Name { title: "Tides" })
  for holding in [in_package(1, "1990-"), owned("1995"), in_package(2, "2000"), on_shelf("1980")] {
    register.add_holding(id, holding)
  }

  register
}

test "deleting a package takes its own years and no others" {
  var register = small_register()
  register.remove_package(PackageId(1))
  expect register.journal(JournalId(3)).holdings
    == [owned("1995"), in_package(2, "2000"), on_shelf("1980")]
  expect register.add_holding(JournalId(3), in_package(1, "1990")) fails Mistake { .. }
}

test "the saving counts each selected package once, and ignores any that have gone" {
  register = small_register()
  expect register.saving([PackageId(2), PackageId(2), PackageId(9)]) == 99.75
  expect register.yearly_spend() == 1300.25
}

test "a register reads back as it was saved" {
  var register = small_register()
  register.add_other_title(JournalId(3), "Waves")
  expect json.try_decode<Register>(json.encode(register)) == register
}

test "a register from before there were other titles still opens" {
  saved = json.encode(small_register())
  expect saved.contains(`,"other_titles":[]`)
  expect json.try_decode<Register>(saved.replace(`,"other_titles":[]`, "")) == small_register()
}

test "a saved register that names an unknown package isn't loaded" {
  saved = json.encode(small_register())
  expect saved.contains(`"package":2`)
  expect json.try_decode<Register>(saved.replace(`"package":2`, `"package":7`)) is none
}

// The same, with a year of the journal in the print collection 4.
fn with_annex() -> Register {
  var register = small_register()
  annex = register.add_collection("Annex", :print)
  register.add_holding(JournalId(3), collected(annex, on_shelf("1981")))
  register
}

test "a collection's holding goes under its place, or else the collection's present name" {
  var register = with_annex()
  placed = collected(CollectionId(4), on_shelf("1981"))
  unplaced = Holding { ..placed, source: :shelf("") }
  expect [placed, unplaced].map(it => register.label(it)) == ["Stacks", "Annex"]
  register.rename_collection(CollectionId(4), "Depot")
  expect [placed, unplaced].map(it => register.label(it)) == ["Stacks", "Depot"]
}

test "deleting a collection takes its own years and no others" {
  var register = with_annex()
  register.remove_collection(register.collections.values()[0])
  expect register.journals == small_register().journals and register.collections.is_empty()
}

test "a holding can't name a collection that's unknown, or of the other kind" {
  var register = with_annex()
  for holding in [
    collected(CollectionId(9), on_shelf("1990")),
    collected(CollectionId(4), owned("1990")),
  ] {
    expect register.add_holding(JournalId(3), holding) fails Mistake { .. }
  }

  saved = json.encode(register)
  expect json.try_decode<Register>(saved) == register
  expect json.try_decode<Register>(saved.replace(`"collection":4`, `"collection":9`)) is none
  expect json.try_decode<Register>(saved.replace(`"print"`, `"owned"`)) is none
}

test "a register from before there were collections still opens" {
  older = json.encode(small_register()).replace(`,"collections":[]`, "")
  expect not older.contains("collection")
  expect json.try_decode<Register>(older) == small_register()
}
