import ./helpers { in_package, on_shelf, owned }

// It has packages 1 and 2, and journal 3.
fn small_register() -> Register {
  var register = empty()
  _ = register.add_package("Large", 1200.50)
  _ = register.add_package("Small", 99.75)
  id = register.add_journal(Name { title: "Tides" })
  for holding in [in_package(1, "1990-"), owned("1995"), in_package(2, "2000"), on_shelf("1980")] {
    register.add_holding(id, holding)
  }

  register
}

test "deleting a package takes its own years and no others" {
  var register = small_register()
  register.remove_package(PackageId(1))
  expect register.journal(JournalId(3)).holdings
    == [owned("1995"), in_package(2, "2000"), on_shelf("1980")]
  expect register.add_holding(JournalId(3), in_package(1, "1990")) fails Mistake { .. }
}

test "the saving counts each selected package once, and ignores any that have gone" {
  register = small_register()
  expect register.saving([PackageId(2), PackageId(2), PackageId(9)]) == 99.75
  expect register.yearly_spend() == 1300.25
}

test "a register reads back as it was saved" {
  var register = small_register()
  register.add_other_title(JournalId(3), "Waves")
  expect json.try_decode<Register>(json.encode(register)) == register
}

test "a register from before there were other titles still opens" {
  saved = json.encode(small_register())
  expect saved.contains(`,"other_titles":[]`)
  expect json.try_decode<Register>(saved.replace(`,"other_titles":[]`, "")) == small_register()
}

test "a saved register that names an unknown package isn't loaded" {
  saved = json.encode(small_register())
  expect saved.contains(`"package":2`)
  expect json.try_decode<Register>(saved.replace(`"package":2`, `"package":7`)) is none
}
