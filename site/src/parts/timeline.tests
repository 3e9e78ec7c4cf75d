// Reads the bars back from where they're drawn, and compares them with a model that asks about one
// month at a time. Months are counted from January 2020, when the journal began.
import json
import random
import test_tabs { BrowserTab, css, open_tab }
import ../rules/helpers { in_months }
import ../rules/holdings { Holding, PackageId, Source, Terms }
import ../rules/journals { Name }
import ../rules/register
import ../steps { choose_file }

with test_tabs

const start = 2020 * 12
const today = 86  // March 2027.
const a_year_on = today + 12

type Kind = ticked | embargoed | shelf | owned
data Line { kind: Kind, from: Int, to: Int }

table source_of(kind: Kind) -> Source {
  :ticked    => :package(Terms { package: PackageId(1) })
  :embargoed => :package(Terms { package: PackageId(2), withholds: in_months(18) })
  :shelf     => :shelf("")
  :owned     => :owned("")
}

fn open_with(lines: [Line]) -> BrowserTab {
  var library = register.empty()
  for name in ["Ticked", "Embargoed"] { _ = library.add_package(name, 1) }
  id = library.add_journal(Name { title: "Tides" })
  held = lines.map(it => Holding {
    source: source_of(it.kind),
    years: runs.between(start + it.from, start + it.to),
  })

  library.save_journal(Journal { ..library.journal(id), began: start, holdings: held })
  tab = open_tab("/backup")
  tab.resize(1280, 900)
  tab.click("Restore a backup")
  choose_file(tab, json.encode(library).bytes)
  tab.click("Replace")
  tab
}

// The kinds of holding that offer a month, in the month `on`.
fn having(lines: [Line], month: Int, on: Int) -> List<Kind> {
  lines
    .filter(it => it.from <= month <= it.to)
    .map(it => it.kind)
    .filter(kind => kind != :embargoed or month <= on - 18)
}

// The ink that each month up to `on` should have.
fn modeled(lines: [Line], on: Int, ink_for: fn([Kind]) -> Ink) -> List<(Int, Ink)> {
  List.filled_by(on + 1, month => (month, ink_for(having(lines, month, on))))
}

// The first month under the ruler, which ends with `last_year`, and how many months it has.
fn ruler(tab: BrowserTab, last_year: Int) -> (Int, Int) {
  first_year = tab.texts(css(".ruler span"))[0].to_int() else panic("that's no year")
  (first_year * 12 - start, (last_year + 1 - first_year) * 12)
}

// Each month that a bar lies over, and that bar's ink.
fn drawn(tab: BrowserTab, lane: Str, axis: (Int, Int)) -> List<(Int, Ink)> {
  (first, length) = axis
  track = tab.bounding_box(css("{lane} .track"))
  var inked = List<(Int, Ink)>()
  for ink in Ink.all {
    bars = css("{lane} .bar.ink-{ink.name}")
    if tab.count(bars) == 0 { continue }
    for bar in tab.bounding_boxes(bars) {
      for month in 0..length {
        middle = track.x + (F64(month) + 0.5) * track.width / F64(length)
        if bar.x < middle < bar.x + bar.width { inked.push((first + month, ink)) }
      }
    }
  }

  inked.sorted_by(it => it.0)
}

fn safest(kinds: [Kind]) -> Ink {
  if kinds.has(:owned) { return :owned }
  if kinds.has(:shelf) { return :shelf }
  if kinds.is_empty() { :missing } else { :package }
}

fn after_canceling(kinds: [Kind]) -> Ink {
  if kinds.is_empty() { return :missing }
  if kinds.all(kind => kind == :ticked) { :lost } else { :readable }
}

// Each register takes a real browser a second or two, so there are just a few. In all of them, the
// last month of next year's losses is lost, so that there's a card to look at.
fn drawn_lines(seed: Int) -> List<Line> {
  var rng = random.new(seed)
  var lines: List<Line> = [Line { kind: :ticked, from: a_year_on, to: a_year_on }]
  for _ in 0..seed {
    (kind, from, length) = (Kind.all[rng.below(4)], rng.below(a_year_on), rng.below(40))
    to = min(from + length, a_year_on - 1)

    // Every third run misses one month.
    hole = if rng.below(3) == 0 { (from + to) / 2 } else { to + 1 }
    if from < hole { lines.push(Line { kind, from, to: hole - 1 }) }
    if hole < to { lines.push(Line { kind, from: hole + 1, to }) }
  }

  lines
}

test "every month is drawn once, in its place and in the right ink" {
  set_time_limit(120s)
  lines = drawn_lines(each(0..10))
  tab = open_with(lines)
  expect drawn(tab, "tbody", ruler(tab, 2027)) == modeled(lines, today, safest)

  tab.click("Tides")
  expect drawn(tab, ".sum-lane", ruler(tab, 2027))
    == modeled(lines, today, kinds => if kinds.is_empty() { :missing } else { :readable })

  // A loss's axis may start late, but never after a month that's lost.
  tab.click("Cancellations")
  tab.click("Ticked")
  axis = ruler(tab, 2028)
  for (lane, on) in [(".after:nth-last-child(2)", today), (".after:last-child", a_year_on)] {
    expected = modeled(lines, on, after_canceling)
    expect drawn(tab, lane, axis)
      == expected.filter(((month, ink)) => month >= axis.0 or ink == :lost)
  }
}
