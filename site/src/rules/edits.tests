import ./helpers { collected, month, on_shelf, owned }

fn details(title: Str, issns: List<Text> = []) -> Details {
  Details { name: Name { title, issns } }
}

fn renamed(since: Str, title: Str) -> Rename {
  Rename { since: month(since), name: Name { title } }
}

test "a journal can't be entered twice, under any of its names" {
  var library = register.empty()
  id = add_journal(edit library, details("The Tides", ["9900-1012"]))
  replace_rename(edit library, id, none, renamed("1990", "Waves"))
  for again in [details("tides"), details("WAVES"), details("Other", ["9900-1012"])] {
    expect add_journal(edit library, again) fails Mistake { .. }
  }

  _ = add_journal(edit library, details("Tides", ["9900-1020"]))
  expect library.journals.size == 2
}

test "a journal may go back to a title that it had before" {
  var library = register.empty()
  id = add_journal(edit library, details("Tides"))
  replace_rename(edit library, id, none, renamed("1990", "Waves"))
  replace_rename(edit library, id, none, renamed("1995", "Tides"))
  expect library.journal(id).former_titles() == ["Waves"]
}

test "dates that contradict each other are refused, and change nothing" {
  var library = register.empty()
  id = add_journal(edit library, Details {
    ..details("Tides"),
    began: month("1980"),
    ceased: month("2000"),
  })

  replace_rename(edit library, id, none, renamed("1990", "Waves"))

  before = copy library
  for since in ["1980", "1990", "2001"] {
    expect replace_rename(edit library, id, none, renamed(since, "Surf")) fails Mistake { .. }
  }

  expect set_details(edit library, id, details_of(library.journal(id)), Details {
    ..details("Tides"),
    began: month("1991"),
  }) fails Mistake { .. }

  expect add_journal(edit library, Details {
    ..details("Surf"),
    began: month("1991"),
    ceased: month("1990"),
  }) fails Mistake { .. }

  expect library == before
}

test "a holding is replaced where it was, unless it has already changed" {
  var library = register.empty()
  id = add_journal(edit library, details("Tides"))
  for holding in [on_shelf("1980"), owned("1990")] {
    replace_holding(edit library, id, none, holding)
  }

  replace_holding(edit library, id, on_shelf("1980"), on_shelf("1981"))
  expect replace_holding(edit library, id, on_shelf("1980"), none) fails Mistake { .. }
  expect library.journal(id).holdings == [on_shelf("1981"), owned("1990")]
}

test "an other title goes when it becomes a name, and the rest stay" {
  var library = register.empty()
  id = add_journal(edit library, details("Tides"))
  for other in ["Waves", "Surf", "Foam"] { library.add_other_title(id, other) }
  replace_rename(edit library, id, none, renamed("1990", "The Waves"))
  expect library.journal(id).other_titles == ["Surf", "Foam"]
  set_details(edit library, id, details("Tides"), details("SURF"))
  replace_rename(edit library, id, renamed("1990", "The Waves"), none)
  expect library.journal(id).other_titles == ["Foam"]
}

test "a collection has a name that no other has, and only the one that was opened is renamed" {
  var library = register.empty()
  for name in ["Annex", "Store"] { _ = add_collection(edit library, name, :print) }
  expect add_collection(edit library, "the ANNEX", :owned) fails Mistake { .. }

  annex = copy library.collections.values()[0]
  expect rename_collection(edit library, annex, "store") fails Mistake { .. }
  rename_collection(edit library, annex, "The Annex")
  expect rename_collection(edit library, annex, "Depot") fails Mistake { .. }
  expect library.collections.values().map(it => it.name) == ["The Annex", "Store"]
}

test "a correction can't change a holding's collection, or its kind within one" {
  var library = register.empty()
  id = add_journal(edit library, details("Tides"))
  (annex, store) =
    (library.add_collection("Annex", :print), library.add_collection("Store", :print))
  before = collected(annex, on_shelf("1990"))
  library.add_holding(id, before)
  for after in [
    on_shelf("1990"),
    collected(store, on_shelf("1990")),
    collected(annex, owned("1990")),
  ] {
    expect replace_holding(edit library, id, before, after) fails Mistake { .. }
  }

  replace_holding(edit library, id, before, collected(annex, on_shelf("1991")))
  expect library.journal(id).holdings == [collected(annex, on_shelf("1991"))]
}
