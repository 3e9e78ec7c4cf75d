// The losses as a spreadsheet, to take to a committee. It has a row for each lost stretch.
import csv
import ./losses { Loss }
import ./months { Month }

pub fn write(report: [Loss], canceled: [Text], today: Month) -> Text {
  var sheet = csv.Writer.for_people(',')
  sheet.write_row(["Journal", "ISSNs", "As of", "Lost from", "Lost to", "Months", "Canceling"])
  for loss in report {
    for (as_of, lost) in [(today, loss.now), (months.a_year_after(today), loss.next_year)] {
      issns = loss.journal.names().flat_map(name => name.issns).join(" ")
      for stretch in lost.stretches {
        dates = [as_of, stretch.first, stretch.last].map(months.text)
        sheet.write_row(
          [loss.journal.title(), issns] + dates + ["{stretch.length()}", canceled.join("; ")]
        )
      }
    }
  }

  sheet.take_text()
}
