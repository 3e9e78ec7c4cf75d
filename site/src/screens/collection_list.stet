import fields
import icons { Icon }
import extra/data_table
import ../forms/collection_form { CollectionForm }
import ../library
import ../rules/journals { Journal }
import ../rules/register { Collection }
import ./layout { Layout }

data Row { id: Int, name: Text, kind: Text, journals: Int }
Row is fields.Fields

fn row_for(collection: Collection, all: [Journal]) -> Row {
  Row {
    id: Int(collection.id),
    name: collection.name,
    kind: collection.kind.label,
    journals: all.count(journal => journal.is_from(collection.supplier())),
  }
}

pub view CollectionList() at "/collections" in Layout {
  var is_adding = false
  live rows = library.register.collections.values().map(it => row_for(it, library.journals))
  live columns = [
    data_table.column("name", "Collection", cell_class: "wrap"),
    data_table.column("kind", "Kind"),
    data_table.column("journals", "Journals"),
  ]
  live table =
    data_table.table(@rows, row => "{row.id}", @columns, default_sort: "name", is_paged: false)

  <title>"Collections · Coverage Register"</title>
  <header>
    <hgroup>
      <h1>"Collections"</h1>
      <p>"Lists of years that are owned or in print, which survive any cancellation."</p>
    </hgroup>
    <button class="primary" on.click={@is_adding = true}>
      <Icon name={icons.plus}/>"Add collection"
    </button>
  </header>
  if @is_adding {
    <CollectionForm key="new" collection={none} on.close={@is_adding = false}/>
  }
  <data_table.Table table={@table} label="Collections" empty="There are no collections yet.">
    view cell(row, field) {
      match field {
        "name" => <a class="journal-title row-link" href="/collections/{row.id}">{row.name}</a>
        "kind" => "{row.kind}"
        else => "{row.journals.with_commas()}"
      }
    }
  </data_table.Table>
}
