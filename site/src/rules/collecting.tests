import ./collection_file
import ./edits
import ./helpers { in_months, month }
import ./holdings { Holding, Source, Terms }
import ./journals { Name }

// The rules are compared with a model that asks about one month at a time, in a small world of
// three journals and four years.
const start = 2020 * 12

type Offset = Int where 0 <= it <= 47
type Title = tides | reefs | peat

// `to` is none for a run with no end.
data Span { title: Title, from: Offset, to: Offset? }
type Spans = List<Span> where it.size <= 4

type Holder = package | typed | perpetual | annex
type Target = perpetual | annex
type Step = bring_in(Target, Spans, paid: Offset) | delete(Target)
type Steps = List<Step> where it.size <= 5

// The package withholds this many months.
const embargo = 6

data Held { holder: Holder, title: Title, first: Int, last: Int }

fn Span.held_by(self, holder: Holder) -> Held {
  to = @to else 999
  Held { holder, title: @title, first: min(@from, to), last: max(@from, to) }
}

fn Span.years(self) -> Text {
  to = @to else return "{months.text(start + @from)}-"
  "{months.text(start + min(@from, to))}-{months.text(start + max(@from, to))}"
}

fn holders(model: [Held], title: Title, offset: Int) -> List<Holder> {
  model.filter(it => it.title == title and it.first <= offset <= it.last).map(it => it.holder)
}

// Each month that stops being safe, and whether it can't then be read.
fn model_exposures(before: [Held], after: [Held], today: Int) -> List<(Text, Int, Bool)> {
  var found = List<(Text, Int, Bool)>()
  for title in Title.all {
    for offset in 0..=today {
      left = holders(after, title, offset)
      if holders(before, title, offset).any(it => it != :package)
          and left.all(it => it == :package) {
        found.push((title.name, offset, left.is_empty() or offset > today - embargo))
      }
    }
  }

  found
}

fn month_by_month(shown: [Exposure]) -> List<(Text, Int, Bool)> {
  var found = List<(Text, Int, Bool)>()
  for it in shown {
    for stretch in it.exposed.stretches {
      for at in Int(stretch.first)..=stretch.last {
        found.push((it.title, at - start, it.unreadable.has(at)))
      }
    }
  }

  found
}

fn register_of(licensed: [Span], typed: [Span]) -> Register {
  var library = register.empty()
  terms = Terms { package: library.add_package("Large", 1), withholds: in_months(embargo) }
  for title in Title.all {
    id = library.add_journal(Name { title: title.name })
    for (spans, source) in [(licensed, Source.package(terms)), (typed, Source.shelf(""))] {
      for span in spans.filter(it => it.title == title) {
        library.add_holding(id, Holding { source, years: notation.read_run(span.years()) })
      }
    }
  }

  library
}

fn collection_for(edit library: Register, target: Target) -> Collection {
  if library.collections.all((_, it) => it.name != target.name) {
    _ = library.add_collection(target.name, if target is :annex { :print } else { :owned })
  }

  library.collections.values().first_where(it => it.name == target.name) else panic("it's gone")
}

fn holder_of(library: Register, holding: Holding) -> Holder {
  if holding.source is :package(_) { return :package }
  Holder.from_name(library.label(holding)) else :typed
}

test "imports and deletions show and take the same months as a plain version" (
  licensed: Spans,
  typed: Spans,
  steps: Steps,
  today: Offset,
) {
  var library = register_of(licensed, typed)
  var model = licensed.map(it => it.held_by(:package)) + typed.map(it => it.held_by(:typed))
  now: Month = start + today
  for step in steps {
    (:bring_in(target, _, _) | :delete(target)) = step
    collection = collection_for(edit library, target)
    holder: Holder = if target is :annex { :annex } else { :perpetual }
    var next = model.filter(it => it.holder != holder)
    match step {
      :delete(_) => {
        shown = preview_deletion(library, collection, now)
        expect month_by_month(shown) == model_exposures(model, next, today)
        if not shown.is_empty() {
          expect delete(edit library, collection, shown[1..], now) fails Mistake { .. }
        }

        delete(edit library, collection, shown, now)
      }
      :bring_in(_, spans, paid) => {
        text = "Title,Years\n{spans.map(it => "{it.title.name},{it.years()}").join("\n")}"
        chosen = Import { list: collection_file.read(text, collection), paid: start + paid }
        last: Int = if target is :annex { 999 } else { paid }
        stated = spans.map(it => it.held_by(holder)).filter(it => it.first <= last)
        if stated.is_empty() or target is :perpetual and paid / 12 > today / 12 + 1 {
          shown = preview_import(library, chosen, now).exposures catch _ { [] }
          expect save_import(edit library, chosen, shown, now) fails Mistake { .. }
          continue
        }

        next.extend(stated.map(it => Held { ..it, last: min(it.last, last) }))
        preview = preview_import(library, chosen, now)
        expect preview.outcome.cut == stated.count(it => it.last > last)
        expect month_by_month(preview.exposures) == model_exposures(model, next, today)
        if not preview.exposures.is_empty() {
          expect save_import(edit library, chosen, [], now) fails Mistake { .. }
        }

        save_import(edit library, chosen, preview.exposures, now)
      }
    }

    model = next
    for title in Title.all {
      held = library.journals.values()[Int(title)].holdings
      for offset in 0..60 {
        expect held.filter(it => it.years.has(start + offset)).map(it => holder_of(library, it))
          == holders(model, title, offset)
      }
    }
  }
}

test "a month is only shown if it came out while the journal was published" {
  var library = register.empty()
  annex = collection_for(edit library, :annex)
  details = edits.Details {
    name: Name { title: "Tides" },
    began: month("1990"),
    ceased: month("Jun 1999"),
  }

  _ = edits.add_journal(edit library, details)
  list = collection_file.read("Title,Years\nTides,1980-", annex)
  save_import(edit library, Import { list, paid: none }, [], month("2027"))
  expect preview_deletion(library, annex, month("2027")).map(it => notation.run_text(it.exposed))
    == ["Jan 1990–Jun 1999"]
}

test "a file whose every line matches two journals is refused" {
  var library = register.empty()
  annex = collection_for(edit library, :annex)
  for issn in ["8800-001X", "8800-0028"] {
    _ = library.add_journal(Name { title: "Tides", issns: [issn] })
  }

  list = collection_file.read("Title,Years\nTides,1980-", annex)
  expect save_import(edit library, Import { list, paid: none }, [], month("2027")) fails Mistake {
    message: "No line can be used, so the collection stays as it is.",
  }
}
