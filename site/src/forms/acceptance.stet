// Shows the stretches that would stop being safe from any cancellation, and asks for a tick.
import fields
import icons { Icon }
import locale
import extra/data_table
import ../library
import ../parts/spreadsheet
import ../rules/exposure_sheet
import ../rules/losses { Tally }
import ../rules/months
import ../rules/notation
import ../rules/safety { Exposure }

// `accepted` has the stretches that were showing at the tick.
pub view Acceptance(collection: Str, exposures: List<Exposure>, edit accepted: List<Exposure>) {
  live totals = safety.totals(exposures)

  task ask_afresh {
    restart on exposures

    @accepted = []
  }

  if exposures.is_empty() {
    <p class="alert success exposed">"Nothing would stop being safe from any cancellation."</p>
    return
  }

  <div class="alert warning exposed">
    <p><b>{tally_text(@totals.exposed)}</b> " would stop being safe from any cancellation."</p>
    if @totals.unreadable.months == 0 {
      <p>"All of it could still be read today."</p>
    } else {
      <p>"Of that, " <b>{tally_text(@totals.unreadable)}</b> " couldn't be read at all today."</p>
    }
  </div>
  <div class="row">
    <button type="button" class="small" on.click={download(exposures, collection)}>
      <Icon name={icons.download}/>"Download as a spreadsheet"
    </button>
  </div>
  <Stretches exposures={exposures}/>
  <label>
    <input
      type="checkbox"
      checked={@accepted == exposures}
      on.change={@accepted = if checked { copy exposures } else { [] }}
    />
    "I accept that these will no longer be safe"
  </label>
}

fn tally_text(tally: Tally) -> Text {
  "{months.length_text(tally.months)} from {tally.journals.with_noun("journal", "journals")}"
}

data Row { id: Int, title: Text, exposed: Text, unreadable: Text }
Row is fields.Fields

fn row_for(exposure: Exposure) -> Row {
  Row {
    id: Int(exposure.id),
    title: exposure.title,
    exposed: notation.run_text(exposure.exposed),
    unreadable: if exposure.unreadable.is_empty() {
      "Nothing"
    } else {
      notation.run_text(exposure.unreadable)
    },
  }
}

view Stretches(exposures: [Exposure]) {
  live rows = exposures.map(row_for)
  live columns = [
    data_table.column("title", "Journal", cell_class: "wrap"),
    data_table.column("exposed", "No longer safe", sortable: false, cell_class: "wrap"),
    data_table.column("unreadable", "Unreadable today", sortable: false, cell_class: "wrap"),
  ]
  live table = data_table.table(@rows, row => "{row.id}", @columns, default_sort: "title")

  <data_table.Table
    table={@table}
    label="Stretches that would stop being safe"
    style.max-height="18rem"
  />
  if @table.page_count > 1 { <data_table.Footer table={@table}/> }
}

fn download(take exposures: List<Exposure>, collection: Str) {
  locale.sort_by(edit exposures, it => it.title)
  sheet = exposure_sheet.write(exposures, library.register, collection)
  spreadsheet.download(sheet, "no-longer-safe.csv")
}
