import json
import test_tabs { css, open_tab }
import ../rules/example
import ../rules/helpers { month, owned }
import ../rules/journals { JournalId, Name, Rename }
import ../steps {
  choose_file, coverage, import_lines, lantern, look_up, open_journal, save, summary,
}

with test_tabs

test "a backup carries the register to another browser" {
  tab = open_tab("/")
  open_journal(tab, "Coastal Systems")
  tab.click("Edit Level 2, GC96 .E8")
  save(tab, [("Years", "1972-1985, 1987-1995")])
  tab.click("Backup")
  tab.click("Download a backup")
  [file] = tab.downloads() else panic("nothing was downloaded")
  expect file.name == "coverage-register-2027-03-01.json"

  other = open_tab("/cancel", browser: "laptop")
  other.click("Lantern Archive")
  other.click("Backup")
  choose_file(other, file.body)
  expect other.is_visible("Restore 8 journals and 5 packages?")
  other.click("Replace")
  other.click("Coastal Systems")
  expect coverage(other)[1] == "1986"
  other.click("Cancellations")
  expect summary(other)[0] == "$0"
}

test "a file that isn't a backup replaces nothing" {
  tab = open_tab("/backup")
  for contents in ["\{}", "[1, 2]", "title,from", `{"next_id":1,"journals":7}`] {
    choose_file(tab, contents.bytes)
    expect tab.count(css("dialog")) == 0 and tab.is_disabled("Undo")
  }

  expect tab.has_text(css(".toasts"), "That file isn't a backup of a register.")
}

test "starting empty asks first, and every screen then says what to do" {
  tab = open_tab("/")
  tab.click("Start your own register")
  tab.click("Cancel")
  expect tab.is_visible("Coastal Systems")
  tab.click("Start your own register")
  tab.click("Replace")
  expect tab.is_visible("There are no journals yet.")
    and not tab.is_visible("Start your own register")

  for (address, words) in [
    ("/", "The register is empty."),
    ("/cancel", "There's nothing to cancel."),
    ("/packages", "There are no packages yet."),
    ("/journals/6", "That journal isn't in the register."),
    ("/packages/1", "That package isn't in the register."),
  ] {
    tab.visit(address)
    expect tab.is_visible(words)
  }

  expect look_up(tab, "Coastal Systems 1990") == "No journal in the register has that title."
}

test "loading the example asks first, and clears the ticks" {
  tab = open_tab("/cancel")
  tab.click("Current Issues Online")
  expect tab.texts(css(".is-ticked .stake")) == ["Keeping it would rescue nothing"]
  tab.click("Backup")
  tab.click("Load the example")
  expect tab.is_visible("This replaces the 8 journals and 5 packages that are here now.")
  tab.click("Replace")
  tab.click("Cancellations")
  expect tab.count(css(".is-ticked")) == 0 and summary(tab)[0] == "$0"
}

test "the page says so if what was saved is damaged" {
  tab = open_tab("/")
  tab.store(:local, "register", "\{\"journals\":")
  tab.reload()
  expect tab.has_text(css("main [role=alert]"), "The saved register couldn't be read")
}

test "a change that can't be saved isn't announced as done" {
  tab = open_tab("/journals")
  tab.set_storage_full(true)
  tab.click("Add journal")
  save(tab, [("Title", "Peat Notes")])
  expect tab.has_text(css("main [role=alert]"), "This browser couldn't save")
  expect not tab.has_text(css("body"), "Added Peat Notes.")

  tab.set_storage_full(false)
  tab.click("Journals")
  tab.click("Add journal")
  save(tab, [("Title", "Reed Notes")])
  expect tab.has_text(css("body"), "Added Reed Notes.") and tab.count(css("main [role=alert]")) == 0
  tab.visit("/journals")
  expect tab.count(css("tbody .journal-title")) == 10
}

test "after a save has failed, Undo doesn't erase what another tab has saved since" {
  (tab, other) = (open_tab("/journals"), open_tab("/journals"))
  tab.set_storage_full(true)
  tab.click("Add journal")
  save(tab, [("Title", "Peat Notes")])
  tab.set_storage_full(false)
  other.click("Add journal")
  save(other, [("Title", "Reed Notes")])

  tab.click("Undo")
  other.visit("/journals")
  expect other.is_visible("Reed Notes")
}

test "a backup with owned years that never end says so before it's restored" {
  var library = example.library()
  library.add_holding(JournalId(6), owned("2015-"))
  tab = open_tab("/")
  tab.click("Backup")
  choose_file(tab, json.encode(library).bytes)
  expect tab.has_text(
    css("dialog"),
    "It has a mistake to correct, and maybe more. Coastal Systems: Owned years need an end.",
  )

  tab.click("Cancel")
  choose_file(tab, json.encode(example.library()).bytes)
  expect tab.is_visible("This replaces the 8 journals and 5 packages that are here now.")
}

test "the placeholder is no ISSN in an older register or backup, under any name" {
  var library = example.library()
  id = library.add_journal(Name { title: "Alder Notes", issns: ["0000-0000"] })
  later = Name { title: "Birch Papers", issns: ["0000-0000", "8800-0028"] }
  var journal = library.journal(id)
  journal.renames.push(Rename { since: month("2000"), name: later })
  library.save_journal(journal)

  tab = open_tab("/")
  if each(false, true) {
    tab.click("Backup")
    choose_file(tab, json.encode(library).bytes)
    tab.click("Replace")
  } else {
    tab.store(:local, "register", json.encode(library))
  }

  // A name that has no ISSN is matched by its title.
  import_lines(tab, lantern, ["Alder Notes|8800-001X|1990|1995|"])
  expect look_up(tab, "Birch Papers 1992") == "1992 can be read today"
  expect look_up(tab, "0000-0000") == "No journal in the register has that title."
  open_journal(tab, "Birch Papers")
  expect tab.texts(css(".names small")) == ["At first", "From 2000 · ISSN 8800-0028"]

  // A second copy would take up half the browser's room.
  expect tab.stored_keys(:local).filter(key => key.starts_with("register")) == ["register"]
}

test "Undo and Redo work in a register that has the placeholder" {
  var library = example.library()
  id = library.add_journal(Name { title: "Alder Notes", issns: ["0000-0000"] })
  tab = open_tab("/journals/{Int(id)}")
  tab.store(:local, "register", json.encode(library))
  tab.click("Edit details")
  save(tab, [("Began", "1990")])
  tab.click("Undo")
  expect tab.is_visible("Still published") and tab.texts(css(".names small")) == ["At first"]
  tab.click("Redo")
  expect tab.is_visible("Published since 1990")
}
