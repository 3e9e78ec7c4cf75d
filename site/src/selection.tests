import test_tabs { BrowserTab, css, open_tab }
import ./steps { add_package, save }

with test_tabs

type Step = add | undo | redo

// In a register that's started empty, Beacon has the id of one of the example's packages.
test "whatever two steps follow an Undo, a tick never moves to another package" {
  set_time_limit(5m)
  (starts_empty, first, second) =
    (each(false, true), each(Step.add, :undo, :redo), each(Step.add, :undo, :redo))
  tab = open_tab("/backup")
  if starts_empty {
    tab.click("Start empty")
    tab.click("Replace")
  }

  add_package(tab, "Beacon", "1")
  tab.click("Try canceling")
  for at, step in [Step.undo, first, second] {
    match step {
      :add => add_package(tab, "Package {at}", "1")
      :undo => if not tab.is_disabled("Undo") { tab.click("Undo") }
      :redo => if not tab.is_disabled("Redo") { tab.click("Redo") }
    }

    tab.click("Cancellations")
    expect tab.texts(css(".is-ticked strong")).all(name => name == "Beacon")
  }
}

test "a tick stays when Undo takes back a price or a deletion" {
  tab = open_tab("/packages/3")
  tab.click("Try canceling")
  tab.visit("/packages/3")
  tab.click("Edit details")
  save(tab, [("Yearly price", "1")])
  tab.click("Edit details")
  tab.click("Delete package")
  tab.click("Cancellations")
  for _ in 0..2 {
    tab.click("Undo")
    expect tab.texts(css(".is-ticked strong")) == ["Lantern Archive"]
  }
}
