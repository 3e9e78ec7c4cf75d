import test_tabs { BrowserTab, css, open_tab }
import ./steps { save }

with test_tabs

const cut_short = `{"journals":`

fn open_damaged(text: Str) -> BrowserTab {
  tab = open_tab("/journals")
  tab.store(:local, "register", text)
  tab.reload()
  tab
}

fn add(tab: BrowserTab, title: Str) {
  tab.click("Journals")
  tab.click("Add journal")
  save(tab, [("Title", title)])
}

fn is_warning(tab: BrowserTab) -> Bool {
  tab.texts(css("main [role=alert]")).any(it => it.contains("The saved register couldn't be read"))
}

test "a damaged register can be downloaded after a change, and goes only after a yes" {
  tab = open_damaged(cut_short)
  expect is_warning(tab)
  add(tab, "Peat Notes")
  tab.visit("/journals")
  expect tab.is_visible("Peat Notes") and is_warning(tab)

  tab.click("Download the damaged register")
  expect tab.downloads().map(file => file.body.utf8_lossy()) == [cut_short]
  tab.click("Discard the damaged register")
  tab.click("Cancel")
  expect tab.is_visible("Download the damaged register")

  tab.click("Discard the damaged register")
  tab.click("Discard")
  expect not is_warning(tab)
  tab.reload()
  expect tab.is_visible("Peat Notes") and not is_warning(tab)
}

test "every screen warns of a damaged register" {
  tab = open_damaged(cut_short)
  add(tab, "Peat Notes")
  for address in [
    "/", "/cancel", "/journals", "/journals/6", "/packages", "/packages/2", "/backup", "/nowhere",
  ] {
    tab.visit(address)
    expect is_warning(tab)
  }
}
