import test_tabs { BrowserTab, css, open_tab, wait }
import ./steps { add_journal }

with test_tabs

const cut_short = `{"journals":`

fn open_damaged(text: Str) -> BrowserTab {
  tab = open_tab("/journals")
  tab.store(:local, "register", text)
  tab.reload()
  tab
}

fn is_warning(tab: BrowserTab) -> Bool {
  tab.texts(css("main [role=alert]")).any(it => it.contains("The saved register couldn't be read"))
}

test "a damaged register can be downloaded after a change, and goes only after a yes" {
  tab = open_damaged(cut_short)
  expect is_warning(tab)
  add_journal(tab, "Peat Notes")
  tab.visit("/journals")
  expect tab.is_visible("Peat Notes") and is_warning(tab)

  tab.click("Download the damaged register")
  expect tab.downloads().map(file => file.text()) == [cut_short]
  tab.click("Discard the damaged register")
  tab.click("Cancel")
  expect tab.is_visible("Download the damaged register")

  tab.click("Discard the damaged register")
  tab.click("Discard")
  expect not is_warning(tab)
  tab.reload()
  expect tab.is_visible("Peat Notes") and not is_warning(tab)
}

test "every screen warns of a damaged register" {
  tab = open_damaged(cut_short)
  add_journal(tab, "Peat Notes")
  for address in [
    "/", "/cancel", "/journals", "/journals/6", "/packages", "/packages/2", "/backup", "/nowhere",
  ] {
    tab.visit(address)
    expect is_warning(tab)
  }
}

test "a damaged register that leaves no room can be discarded, and the changes are then saved" {
  tab = open_damaged(cut_short)
  tab.set_storage_full(true)
  add_journal(tab, "Peat Notes")
  expect tab.count(css("main [role=alert]")) == 2
  tab.click("Discard the damaged register")
  tab.set_storage_full(false)
  tab.click("Discard")
  expect tab.count(css("main [role=alert]")) == 0
  tab.visit("/journals")
  expect tab.is_visible("Peat Notes") and not is_warning(tab)
}

test "a tab that fell behind warns of the text that it puts back, and keeps the other's work" {
  (tab, other) = (open_damaged(cut_short), open_tab("/journals"))
  tab.set_storage_full(true)
  add_journal(tab, "Peat Notes")
  tab.set_storage_full(false)
  add_journal(other, "Reed Notes")
  ask_to_discard(tab, "Discard")
  add_journal(tab, "Moss Notes")
  expect offered(tab) == [cut_short]

  tab.visit("/journals")
  ask_to_discard(tab, "Discard")
  add_journal(tab, "Moss Notes")
  expect held(tab) == [] and tab.stored(:local, "register")?.contains("Reed Notes") == true
}

// The last has what a careless download would change.
const damaged_texts: List<Text> = [cut_short, "", "\u{feff} [\"é\"\r\n\u{0}\n"]

type Damage = Int where 0 <= it < 3

type Step =
  | damage(Damage)
  | damage_unheard_and_add(Damage)
  | add
  | add_while_full
  | undo
  | reload
  | start_empty
  | say_no
  | say_yes

type Steps = List<(Bool, Step)> where it.size <= 6

// The damaged texts that the browser holds, under any key.
fn held(tab: BrowserTab) -> List<Text> {
  stored = tab.stored_keys(:local).filter_map(key => tab.stored(:local, key))
  damaged_texts.filter(text => stored.has(text)).sorted()
}

// What each of the page's warnings downloads.
fn offered(tab: BrowserTab) -> List<Text> {
  // A browser drops a tab's eleventh download in one second.
  wait(1s)
  before = tab.downloads().size
  for at in 0..tab.count(css(".damage")) {
    tab.click(css(".damage:nth-child({at + 1}) button", text: "Download the damaged register"))
  }

  tab.downloads()[before..].map(file => file.text())
}

fn ask_to_discard(tab: BrowserTab, answer: Str) {
  tab.click(css(".damage:first-child button", text: "Discard the damaged register"))
  tab.click(answer)
}

test "both tabs offer each damaged text that the browser holds, and only a yes takes one" (
  first: Damage,
  steps: Steps,
) {
  set_time_limit(5m)
  tabs = [open_damaged(damaged_texts[first]), open_tab("/journals")]
  for at, (is_second, step) in steps {
    tab = tabs[Int(is_second)]
    var expected = held(tab)
    has_failed = tab.has_text(css("main"), "This browser couldn't save")
    match step {
      :damage(which) => {
        tab.store(:local, "register", damaged_texts[which])
        expected = held(tab)
      }
      :damage_unheard_and_add(which) => {
        tab.store(:local, "register", damaged_texts[which], is_heard: false)
        expected = held(tab)
        add_journal(tab, "Notes {at}")
      }
      :add | :add_while_full => {
        tab.set_storage_full(step == :add_while_full)
        add_journal(tab, "Notes {at}")
        tab.set_storage_full(false)
      }
      :undo => if not tab.is_disabled("Undo") { tab.click("Undo") }
      :reload => tab.reload()
      :start_empty => {
        tab.click("Backup")
        tab.click("Start empty")
        tab.click("Replace")
      }
      :say_no => if not expected.is_empty() { ask_to_discard(tab, "Cancel") }
      :say_yes => if offered(tab).first() is some(text) {
        ask_to_discard(tab, "Discard")
        expected.retain(other => other != text)
      }
    }

    // A tab that couldn't save over a damaged text sets it aside again when it next tries.
    tries_again = has_failed and step is :add | :damage_unheard_and_add(_) | :undo | :start_empty
    expect expected.all(text => held(tab).has(text))
    expect held(tab).size - expected.size <= Int(tries_again)
    for each_tab in tabs { expect offered(each_tab).sorted() == held(tab) }
  }
}
