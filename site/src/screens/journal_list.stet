import fields
import icons { Icon }
import extra/data_table
import ../calendar
import ../forms/journal_form { JournalForm }
import ../library
import ../parts/journal_cell { JournalLink }
import ../parts/timeline { Legend, OverviewBars, Ruler, Track }
import ../rules/journals { Journal, JournalId }
import ../rules/months { Month }
import ../rules/overview
import ./layout { Layout }

// `issns` is there so that the table's search finds a journal under any of them.
data Row { journal: journal_cell.Cell, issns: Text, gaps: Int }
Row is fields.Fields

fn row_for(journal: Journal, today: Month) -> Row {
  Row {
    journal: journal_cell.of(journal),
    issns: journal.issns().join(" "),
    gaps: journal.missing(today).stretches.size,
  }
}

pub view JournalList() at "/journals" in Layout {
  var is_adding = false
  live axis = overview.axis_for(library.journals, calendar.today)
  live rows = library.journals.map(journal => row_for(journal, calendar.today))
  live columns = [
    journal_cell.column(also_searched: ["issns"]),
    data_table.column("coverage", "Coverage", cell_class: "coverage", has_data: false),
    data_table.column("gaps", "Gaps", cell_class: "wide-only", searchable: false),
  ]
  live table = data_table.table(
    @rows,
    row => "{row.journal.id}",
    @columns,
    default_sort: journal_cell.title_field,
  )

  <title>"Journals · Coverage Register"</title>
  <header>
    <hgroup>
      <h1>"Journals"</h1>
      <p>"Every year that can be read today, and every year that can't."</p>
    </hgroup>
    <button class="primary" on.click={@is_adding = true}>
      <Icon name={icons.plus}/>"Add journal"
    </button>
  </header>
  if @is_adding {
    <JournalForm key="new" journal={none} on.close={@is_adding = false}/>
  }
  <div class="row spread">
    <data_table.Search table={@table} label="Search titles and ISSNs"/>
    <Legend inks={[:owned, :shelf, :package, :missing]}/>
  </div>
  <data_table.Table
    table={@table}
    label="Journals"
    empty="There are no journals yet."
    class="journal-table"
  >
    view header(index, column) {
      if column.field == "coverage" {
        <th scope="col" aria-label="Coverage"><Ruler axis={@axis}/></th>
      } else {
        <data_table.Header table={@table} index={index} column={column}/>
      }
    }
    view cell(row, field) {
      match field {
        journal_cell.title_field => <JournalLink cell={row.journal}/>
        "coverage" => if library.register.journals.get(JournalId(row.journal.id)) is some(journal) {
          <div class="narrow-only"><Ruler axis={@axis}/></div>
          <Track axis={@axis}><OverviewBars axis={@axis} journal={journal}/></Track>
        }
        else => "{row.gaps}"
      }
    }
  </data_table.Table>
  <data_table.Footer table={@table}/>
}
