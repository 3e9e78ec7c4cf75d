// The losses as a spreadsheet, to take to a committee. It has a row for each lost stretch.
import csv
import ./journals { Journal }
import ./losses { Loss }
import ./months { Month }
import ./runs { Run, Stretch, count_of }

data Row { journal: read Journal, as_of: Month, lost: Stretch }

pub fn write(report: [Loss], canceled: [Text], today: Month) -> Text {
  var sheet = csv.Writer.for_people(',')
  sheet.write_row(["Journal", "ISSNs", "As of", "Lost from", "Lost to", "Months", "Canceling"])
  for row in rows(report, today) {
    issns = row.journal.issns().join(" ")
    dates = [row.as_of, row.lost.first, row.lost.last].map(months.text)
    sheet.write_row(
      [row.journal.title(), issns] + dates + ["{row.lost.length()}", canceled.join("; ")]
    )
  }

  sheet.take_text()
}

fn rows(report: [Loss], today: Month) -> List<Row> {
  spec next_year = months.a_year_after(today)

  // A row is one whole stretch, so it never reaches over a month that stays.
  claim every row in result {
    any loss in report {
      row.journal == loss.journal
        and (row.as_of == today and loss.now.stretches.has(row.lost)
          or row.as_of == next_year and loss.next_year.stretches.has(row.lost))
    }
  }

  claim every loss in report {
    lists(result, loss.journal, today, loss.now)
      and lists(result, loss.journal, next_year, loss.next_year)
  }

  // No stretch is listed twice, so the rows add up to the totals on the page.
  claim result.sum(row => row.lost.length())
    == report.sum(loss => count_of(loss.now) + count_of(loss.next_year))

  var all = List<Row>()
  for loss in report {
    all.extend(rows_of(loss.journal, today, loss.now))
    all.extend(rows_of(loss.journal, months.a_year_after(today), loss.next_year))
  }

  all
}

spec fn lists(all: [Row], journal: Journal, as_of: Month, lost: Run) -> Bool {
  every stretch in lost.stretches {
    any row in all {
      row.journal == journal and row.as_of == as_of and row.lost == stretch
    }
  }
}

fn rows_of(journal: Journal, as_of: Month, lost: Run) -> List<Row> {
  claim result.sum(row => row.lost.length()) == count_of(lost)

  prove lost.length() == count_of(lost)
  lost.stretches.map(stretch => Row { journal, as_of, lost: stretch })
}
