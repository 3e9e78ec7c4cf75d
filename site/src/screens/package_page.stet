// One package, and what it brings of each journal.
import fields
import icons { Icon }
import router
import extra/data_table
import ../calendar
import ../forms/package_form { PackageForm }
import ../forms/package_import { PackageImport }
import ../library
import ../parts/journal_cell { JournalLink }
import ../parts/lanes
import ../rules/holdings { PackageId }
import ../rules/journals { Journal }
import ../rules/losses
import ../rules/months { Month }
import ../rules/notation
import ../rules/register { Package }
import ../selection
import ./layout { Layout }

data Row { journal: journal_cell.Cell, terms: Text, only_here: Text }
Row is fields.Fields

fn row_for(journal: Journal, package: PackageId, today: Month) -> Row {
  Row {
    journal: journal_cell.of(journal),
    terms: journal.holdings.filter(it => it.package() == package).map(lanes.terms_text).join("; "),
    only_here: notation.run_text(losses.lost(journal, [package], today)),
  }
}

pub view PackagePage(id: Int) at "/packages/{id}" in Layout {
  if library.register.packages.get(PackageId(id)) is some(package) {
    <Record key={id} package={package}/>
  } else {
    <title>"Not found · Coverage Register"</title>
    <h1>"That package isn't in the register."</h1>
    <p><a href="/packages">"See the packages"</a></p>
  }
}

view Record(package: Package) {
  var is_editing = false
  live carried = library.journals.filter(journal => journal.is_in(package.id))

  fn try_canceling() {
    selection.set_canceled(package.id, true)
    router.push("/cancel")
  }

  <title>"{package.name} · Coverage Register"</title>
  <header>
    <hgroup>
      <h1>{package.name}</h1>
      <p>
        "{library.money_text(package.yearly_price)} a year for {@carried.size.with_noun("journal", "journals")}"
      </p>
    </hgroup>
    <div class="row">
      <button on.click={@is_editing = true}><Icon name={icons.pencil}/>"Edit details"</button>
      <button on.click={try_canceling()}><Icon name={icons.scissors}/>"Try canceling"</button>
    </div>
  </header>
  if @is_editing {
    <PackageForm key={package.id} package={package} on.close={@is_editing = false}/>
  }
  <Titles package={package.id} carried={@carried}/>
}

view Titles(package: PackageId, carried: [Journal]) {
  live rows = carried.map(journal => row_for(journal, package, calendar.today))
  live columns = [
    journal_cell.column(),
    data_table.column("terms", "Years in this package", sortable: false, cell_class: "wrap"),
    data_table.column("only_here", "Found nowhere else", sortable: false, cell_class: "wrap"),
  ]
  live table = data_table.table(
    @rows,
    row => "{row.journal.id}",
    @columns,
    default_sort: journal_cell.title_field,
  )

  <div class="row spread">
    <data_table.Search table={@table} label="Search its titles"/>
    <PackageImport package={package}/>
  </div>
  <data_table.Table
    table={@table}
    label="Its journals"
    empty="It has no journals yet. Import its KBART title list, or add a holding on a journal's page."
  >
    view cell(row, field) {
      match field {
        journal_cell.title_field => <JournalLink cell={row.journal}/>
        "terms" => "{row.terms}"
        else => if row.only_here.is_empty() {
          <span class="muted">"Nothing"</span>
        } else {
          {row.only_here}
        }
      }
    }
  </data_table.Table>
  <data_table.Footer table={@table}/>
}
