// Reads a title list in KBART, the tab-separated format that publishers supply them in.
import ./entries
import ./holdings { Holding, PackageId, Supplier, Terms, Unit, Wall, WallLength }
import ./lists { Line, Skipped, TitleList }
import ./months
import ./notation { Mistake }
import ./runs { Run, Stretch }
import ./words

// A line's cells, by the names of their columns.
type Cells = Map<Text, Text>

// Without these, a title would seem to have more years than it does.
const needed_columns: List<Text> = [
  "publication_title", "date_first_issue_online", "date_last_issue_online", "embargo_info",
]

// Whether the file is meant as a KBART list, though it may lack a column.
pub fn has_its_heading(text: Str) -> Bool { columns_of(text).any(it => needed_columns.has(it)) }

fn columns_of(text: Str) -> List<Text> {
  heading = (text.strip_prefix("\u{feff}") else text).cut('\n').0
  heading.split('\t').list().map(it => it.trim().lower_ascii())
}

pub fn read(text: Str, supplier: Supplier) -> TitleList {
  claim if succeeds { result.supplier == supplier }

  // KBART never quotes a cell, so this needs no CSV reader.
  columns = columns_of(text)
  if needed_columns.first_where(name => not columns.has(name)) is some(missing) {
    fail Mistake { message: "That isn't a KBART title list. It has no column called {missing}." }
  }

  // The cells that a download never reached would read as blank, which means "to the present".
  rows = text.lines()
  if rows.last() is some(last)
      and not text.ends_with("\n")
      and not last.is_blank()
      and last.split('\t').list().size < columns.size {
    fail Mistake {
      message: "That list seems to be cut short at line {rows.size}. Download it again.",
    }
  }

  var lines = List<Line>(), skipped = List<Skipped>()
  for index, row in rows {
    if index == 0 or row.is_blank() { continue }
    line = read_line(cells_of(row, columns), index + 1, supplier) catch mistake {
      skipped.push(Skipped { number: index + 1, reason: mistake.message })
      continue
    }

    lines.push(line)
  }

  lists.of(supplier, lines, skipped)
}

fn cells_of(row: Str, columns: [Text]) -> Cells {
  texts = row.split('\t').list()
  var cells = Cells()
  for at, column in columns { cells[column] = (texts.get(at) else "").trim() }
  cells
}

fn cell(cells: Cells, column: Str) -> Str { cells.get(column) else "" }

fn read_line(cells: Cells, number: Int, supplier: Supplier) -> Line {
  claim if succeeds { result.holding.supplier() == supplier }

  if cell(cells, "publication_type").lower_ascii() == "monograph" {
    fail Mistake { message: "It's a book." }
  }

  if words.folded(cell(cells, "coverage_depth")).replace(" ", "") is not "" | "fulltext" {
    fail Mistake { message: "It doesn't have the full text." }
  }

  if cell(cells, "publication_title").is_empty() { fail Mistake { message: "It has no title." } }
  issns =
    ["print_identifier", "online_identifier"].filter_map(it => words.read_issn(cell(cells, it)))
  name = entries.name(cell(cells, "publication_title"), issns.join(" "))

  first = read_date(cell(cells, "date_first_issue_online")).first
  ending = cell(cells, "date_last_issue_online")
  last = if ending.is_empty() { months.latest } else { read_date(ending).last }
  if last < first { fail Mistake { message: "It ends before it begins." } }

  holding = holding_for(supplier, runs.between(first, last), cell(cells, "embargo_info"))
  Line { number, name, holding }
}

// Only a package has walls. Without its wall, a line would seem to have more years than it does.
fn holding_for(supplier: Supplier, years: Run, embargo: Str) -> Holding {
  match supplier {
    :package(id) => Holding { source: :package(read_embargo(embargo, id)), years }
    :collection(id, kind) if embargo.is_empty() => holdings.in_collection(id, kind, "", years)
    :collection(_, _) => fail Mistake {
      message: "It has an embargo or a rolling window, “{embargo}”.",
    }
  }
}

// Reads "1997", "1997-03" or "1997-03-01".
fn read_date(text: Str) -> Stretch {
  if text.is_empty() { fail Mistake { message: "It has no first date." } }

  date = match text.split('-').list().map(part => part.parse_digits(10)) {
    [some(year)] => notation.whole_year(year)
    [some(year), some(number)] | [some(year), some(number), some(_)] =>
      months.of(year, number).map(notation.one_month)
    else => none
  }

  date else fail Mistake { message: "“{text}” isn't a date." }
}

// "P1Y" withholds the latest calendar year, "R10Y" offers only the latest ten, and "R10Y;P30D" has
// a wall of each kind.
fn read_embargo(text: Str, package: PackageId) -> Terms {
  var terms = Terms { package }
  for part in text.upper_ascii().split(';') {
    code = part.trim()
    if code.is_empty() { continue }
    wall = read_wall(code) else fail Mistake { message: "“{text}” isn't an embargo." }
    if code.starts_with("P") { terms.withholds = wall } else { terms.offers_only = wall }
  }

  terms
}

fn read_wall(code: Str) -> Wall? {
  if code.size < 3 or code[0] is not 'P' | 'R' { return none }
  count = try (try code.slice(1, code.size - 1)).parse_digits(10)
  if not (1 <= count <= 99_999) { return none }

  // Days are rounded to months in the direction that promises less. A wall counts the present
  // month, which may only just have begun, so an embargo needs that one on top of its days.
  (length, unit) = match code[code.size - 1] {
    'Y' => (count, Unit.years)
    'M' => (count, Unit.months)
    'D' if code[0] == 'P' => ((count * 12).ceil_div(365) + 1, Unit.months)
    'D' => (count * 12 / 365, Unit.months)
    else => return none
  }

  Wall { length: try WallLength.of(length), unit }
}
