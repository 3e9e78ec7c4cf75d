import test_tabs { BrowserTab, css, open_tab }
import ./steps { add_journal }

with test_tabs

type Side = left | right
type Step = add | add_while_full | undo | redo
type Steps = List<(Side, Step)> where it.size <= 6

fn is_saved(tab: BrowserTab, title: Str) -> Bool {
  tab.stored(:local, "register")?.contains(title) == true
}

test "whatever one tab does, it never takes away a journal that the other has saved" (
  steps: Steps,
) {
  set_time_limit(5m)
  tabs = [open_tab("/journals"), open_tab("/journals")]
  var added = List<(Side, Text)>()
  for at, (side, step) in steps {
    tab = tabs[Int(side)]
    theirs = added.filter(((adder, title)) => adder != side and is_saved(tab, title))
    match step {
      :add | :add_while_full => {
        tab.set_storage_full(step == :add_while_full)
        add_journal(tab, "Notes {at}")
        tab.set_storage_full(false)
        added.push((side, "Notes {at}"))
      }
      :undo => if not tab.is_disabled("Undo") { tab.click("Undo") }
      :redo => if not tab.is_disabled("Redo") { tab.click("Redo") }
    }

    expect theirs.all(((_, title)) => is_saved(tab, title))
  }
}

test "Undo goes back thirty changes, and no further" {
  set_time_limit(5m)
  tab = open_tab("/journals")
  for number in 1..=31 { add_journal(tab, "Reed {number}") }
  tab.click("Journals")
  for _ in 0..30 { tab.click("Undo") }
  expect tab.is_disabled("Undo")
  expect tab.texts(css("tbody .journal-title")).filter(it => it.starts_with("Reed")) == ["Reed 1"]
}
