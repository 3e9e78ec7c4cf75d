// Reads a collection's file, which is a KBART list or a comma-separated one.
import csv
import unicode
import ./catalog
import ./entries
import ./holdings
import ./kbart
import ./lists { Line, Skipped, TitleList }
import ./notation { Mistake }
import ./register { Collection }
import ./words

pub fn read(text: Str, collection: Collection) -> TitleList {
  claim if succeeds { result.supplier == collection.supplier() }

  if kbart.has_its_heading(text) { return kbart.read(text, collection.supplier()) }

  (rows, broken) = rows_of(text)
  heading: read Row? = rows.first()
  if broken.first() is some(first) and first.number < (heading?.number else Int.max_value()) {
    fail Mistake { message: "That file's heading can't be read. {first.reason}" }
  }

  columns = columns_of(heading?.cells else [])
  var lines = List<Line>(), skipped = broken
  for row in rows[1..] {
    line = read_line(row, columns, collection) catch mistake {
      skipped.push(Skipped { number: row.number, reason: mistake.message })
      continue
    }

    lines.push(line)
  }

  lists.of(collection.supplier(), lines, skipped)
}

// `number` is the one that a spreadsheet shows, so a line break inside a cell doesn't count.
data Row { number: Int, cells: List<Text> }

// The rows that aren't blank, and those that can't be split into cells. A stray quote spoils only
// its own row.
fn rows_of(text: Str) -> (List<Row>, List<Skipped>) {
  repaired = csv.repair(text, ',')
  file_lines = repaired.split('\n').list()
  var reader = csv.line_reader(',')
  (reader.reread_after_error, reader.max_row_bytes) = (true, repaired.size + 1)

  var rows = List<Row>(), broken = List<Skipped>(), lines_read = 0, breaks_in_cells = 0
  loop {
    step = if reader.reread_next() is some(again) {
      again
    } else if file_lines.get(lines_read) is some(next) {
      lines_read += 1
      reader.add_line(next)
    } else if reader.is_mid_row() {
      reader.end()
    } else {
      return (rows, broken)
    }

    number = reader.line - breaks_in_cells
    match step {
      :row => {
        breaks_in_cells += reader.row.sum(cell => cell.bytes.count(byte => byte == '\n'))
        cells = reader.row.map(cell => "{unicode.trim(cell)}")
        if cells.any(cell => not cell.is_empty()) { rows.push(Row { number, cells }) }
      }
      :invalid(why) =>
        broken.push(Skipped { number, reason: "It can't be split into cells: {why.message()}." })
      :need_input => {}
    }
  }
}

// Where each column is, and how many the heading has.
data Columns { title: Int, years: Int, issn: Int?, place: Int?, count: Size }

fn columns_of(heading: [Text]) -> Columns {
  Columns {
    title: find_column(heading, "Title") else fail missing("Title"),
    years: find_column(heading, "Years") else fail missing("Years"),
    issn: find_column(heading, "ISSN"),
    place: find_column(heading, "Place"),
    count: heading.size,
  }
}

fn find_column(heading: [Text], name: Str) -> Int? {
  if heading.count(it => it.equals_no_case_ascii(name)) > 1 {
    fail Mistake { message: "That file has more than one column called {name}." }
  }

  heading.find_where(it => it.equals_no_case_ascii(name))
}

fn missing(name: Str) -> Mistake {
  Mistake { message: "That file has no column called {name}." }
}

fn Row.cell(self, column: Int?) -> Str { @cells.get(column else return "") else "" }

fn read_line(row: Row, columns: Columns, collection: Collection) -> Line {
  claim if succeeds { result.holding.supplier() == collection.supplier() }

  // A comma outside quotes has split a cell, so the others can't be trusted.
  if row.cells[min(columns.count, row.cells.size)..].any(cell => not cell.is_empty()) {
    fail Mistake {
      message: "It has more cells than the heading. A cell with a comma needs quotes.",
    }
  }

  if row.cell(columns.title).is_empty() { fail Mistake { message: "It has no title." } }
  name = entries.name(row.cell(columns.title), issns_in(row.cell(columns.issn)).join(" "))
  years = catalog.read_years(row.cell(columns.years))
  holding = holdings.in_collection(collection.id, collection.kind, row.cell(columns.place), years)
  Line { number: row.number, name, holding }
}

// As in a KBART list, whatever isn't an ISSN is ignored, such as "n/a" or "(print)".
fn issns_in(cell: Str) -> List<Text> {
  var spaced = ""
  for letter in cell.chars {
    is_in_word = unicode.is_letter(letter) or letter.is_digit() or letter is '-' | '–'
    spaced.push_char(if is_in_word { letter } else { ' ' })
  }

  spaced.words().list().filter_map(words.read_issn)
}
