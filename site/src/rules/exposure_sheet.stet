// The months that would stop being safe, as a spreadsheet. It has a row for each stretch.
import csv
import ./months
import ./notation
import ./register { Register }
import ./runs
import ./safety { Exposure }

pub fn write(exposures: [Exposure], library: Register, collection: Str) -> Text {
  var sheet = csv.Writer.for_people(',')
  sheet.write_row([
    "Journal", "ISSNs", "Unsafe from", "Unsafe to", "Months", "Unreadable today",
    "Unreadable months", "Collection",
  ])
  for it in exposures {
    journal = library.journals.get(it.id) else panic("the journal is unknown")
    issns = journal.issns().join(" ")
    for stretch in it.exposed.stretches {
      unreadable = it.unreadable.shared_with(runs.between(stretch.first, stretch.last))
      sheet.write_row([
        it.title,
        issns,
        months.text(stretch.first),
        months.text(stretch.last),
        "{stretch.length()}",
        notation.run_text(unreadable),
        "{unreadable.length()}",
        collection,
      ])
    }
  }

  sheet.take_text()
}
