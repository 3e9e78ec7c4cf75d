import ./helpers { title_list }
import ./holdings { CollectionId }

const annex = Collection { id: CollectionId(1), name: "Annex", kind: :print }

// Each line that's used, and then each that's left out.
fn lines_of(text: Str) -> List<Text> {
  list = read(text, annex)
  used = list.lines.map(line => {
    :shelf(place) = line.holding.source else panic("it isn't in print")
    "{line.number}|{line.name.title}|{line.name.issns.join(" ")}|{notation.run_text(line.holding.years)}|{place}"
  })

  used + list.skipped.sorted_by(it => it.number).map(it => "{it.number}: {it.reason}")
}

test "columns are found in any order and case, whichever way the file was saved" {
  rows: List<Text> = [
    "years, TITLE ,Barcode,ISSN,Place",
    `"v.26(1989)-v.29(1992), v.31(1994)",Tropical Health,101,9900-4054,"Annex, row 4"`,
    `1985,"""Tides"", Weekly",102,,`,
    "v.1(1990)-,Alder Notes,103,8800-001X; 8800-0028",
  ]
  (mark, ending) = (each("", "\u{feff}"), each("\n", "\r\n", "\r"))
  expect lines_of("{mark}{rows.join(ending)}{each("", ending)}") == [
    "2|Tropical Health|9900-4054|1989–1992, 1994|Annex, row 4",
    `3|"Tides", Weekly||1985|`,
    "4|Alder Notes|8800-001X 8800-0028|1990–present|",
  ]
  expect lines_of("{mark}\"Title\",\"Years\"{ending}A,1990") == ["2|A||1990|"]
}

test "an ISSN cell may have several, and whatever else is in it is ignored" {
  for cell in [
    "8800-001X 8800-0028",
    "8800001x/8800–0028",
    "8800-001X (print),\ne-ISSN:8800-0028",
    "0000-0000|8800-001X|8800-0029|8800-0028|8800-001X|n/a",
  ] {
    expect lines_of("Title,Years,ISSN\nA,1990,\"{cell}\"") == ["2|A|8800-001X 8800-0028|1990|"]
  }
}

test "a row that can't be read is left out whole, under the number that a spreadsheet shows" {
  rows: List<Text> = [
    "Title,Years,Note", "A,1990,\"two\r\nlines\"", "", ",,", `B "x",1990,`, `"C,1990,`, "D,1990,",
    `E,"1990, 1992",`, "F,1990, 1992,gift", ",1990,", "G", `"H,1990,`, "I,1990,,",
  ]
  expect lines_of(rows.join("\r\n")) == [
    "2|A||1990|",
    "7|D||1990|",
    "8|E||1990, 1992|",
    "13|I||1990|",
    "5: It can't be split into cells: an unquoted cell contains a quote.",
    "6: It can't be split into cells: there's text after a cell's closing quote.",
    "9: It has more cells than the heading. A cell with a comma needs quotes.",
    "10: It has no title.",
    "11: It has no years.",
    "12: It can't be split into cells: a quote isn't closed.",
  ]
}

fn refusal(text: Str) -> Text {
  _ = read(text, annex) catch mistake { return mistake.message }
  "It was read."
}

test refusal {
  "Title,Holdings\nA,1990"  => "That file has no column called Years."
  ""                        => "That file has no column called Title."
  "Title,Years,years"       => "That file has more than one column called Years."
  "\"Title,Years\nA,1990"   => "That file's heading can't be read. It can't be split into cells: a quote isn't closed."
  "publication_title\tname" => "That isn't a KBART title list. It has no column called date_first_issue_online."
}

test "a KBART list is known by its heading" {
  expect lines_of(title_list([`"A", B|9900-4054|1989|1990|`])) == [`2|"A", B|9900-4054|1989–1990|`]
}

type Piece = quote | comma | line_break | carriage_return | letter

table piece_text(piece: Piece) -> Str {
  :quote           => "\""
  :comma           => ","
  :line_break      => "\n"
  :carriage_return => "\r"
  :letter          => "é"
}

test "whatever is in its other cells, each row that a spreadsheet saves keeps its number and years" (
  notes: List<List<Piece>>,
) {
  var sheet = csv.Writer.for_programs(',')
  sheet.write_row(["Note", "Title", "Years"])
  for at, note in notes {
    sheet.write_row([note.map(piece_text).join(""), "A", "{1800 + at}"])
  }

  expect lines_of(sheet.take_text()) == List.filled_by(notes.size, at => "{at + 2}|A||{1800 + at}|")
}

test "no damage makes the reader panic, or gives two rows one number" (damage: List<Piece>) {
  list = read("Title,Years\nA,1990\n{damage.map(piece_text).join("")}\nB,1990", annex)
  numbers = list.lines.map(it => it.number) + list.skipped.map(it => it.number)
  expect Set.of(numbers).size == numbers.size
  expect list.lines.map(it => it.name.title) == ["A", "B"]
}
