import ./example
import ./journals { JournalId }

test "each stretch has one row, with just its own unreadable months" {
  exposure = Exposure {
    id: JournalId(6),
    title: "=Tides",
    exposed: notation.read_run("1980-1989, Jun 1991-1992"),
    unreadable: notation.read_run("1981, 1985-1986"),
  }

  rows = csv.rows(write([exposure], example.library(), "Annex, East"), ',')
  expect rows[1..].map(cells => cells.join("|")) == [
    "'=Tides|9900-1012 9900-1020|Jan 1980|Dec 1989|120|1981, 1985–1986|36|Annex, East",
    "'=Tides|9900-1012 9900-1020|Jun 1991|Dec 1992|19||0|Annex, East",
  ]
}
