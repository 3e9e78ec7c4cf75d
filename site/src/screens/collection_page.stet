// One collection, and the years that it has of each journal.
import fields
import icons { Icon }
import extra/data_table
import ../forms/collection_form { CollectionForm, DeletionForm }
import ../forms/collection_import { CollectionImport }
import ../library
import ../parts/journal_cell { JournalLink }
import ../rules/holdings { CollectionId, Holding }
import ../rules/journals { Journal }
import ../rules/notation
import ../rules/register { Collection }
import ./layout { Layout }

data Row { journal: journal_cell.Cell, years: Text }
Row is fields.Fields

fn row_for(journal: Journal, collection: CollectionId) -> Row {
  Row {
    journal: journal_cell.of(journal),
    years: journal.holdings.filter(it => it.collection == collection).map(years_text).join("; "),
  }
}

fn years_text(holding: Holding) -> Text {
  years = notation.run_text(holding.years)
  match holding.source {
    :shelf(place) | :owned(place) if not place.is_empty() => "{years} · {place}"
    else => years
  }
}

pub view CollectionPage(id: Int) at "/collections/{id}" in Layout {
  if library.register.collections.get(CollectionId(id)) is some(collection) {
    <Record key={id} collection={collection}/>
  } else {
    <title>"Not found · Coverage Register"</title>
    <h1>"That collection isn't in the register."</h1>
    <p><a href="/collections">"See the collections"</a></p>
  }
}

view Record(collection: Collection) {
  var is_renaming = false
  var is_deleting = false
  live carried = library.journals.filter(journal => journal.is_from(collection.supplier()))

  <title>"{collection.name} · Coverage Register"</title>
  <header>
    <hgroup>
      <h1>{collection.name}</h1>
      <p>"{collection.kind.label} · {@carried.size.with_noun("journal", "journals")}"</p>
    </hgroup>
    <div class="row">
      <button on.click={@is_renaming = true}><Icon name={icons.pencil}/>"Rename"</button>
      <button on.click={@is_deleting = true}><Icon name={icons.trash}/>"Delete collection"</button>
    </div>
  </header>
  if @is_renaming {
    <CollectionForm key={collection.id} collection={collection} on.close={@is_renaming = false}/>
  }
  if @is_deleting {
    <DeletionForm collection={collection} on.close={@is_deleting = false}/>
  }
  <Titles collection={collection} carried={@carried}/>
}

view Titles(collection: Collection, carried: [Journal]) {
  live rows = carried.map(journal => row_for(journal, collection.id))
  live columns = [
    journal_cell.column(),
    data_table.column("years", "Years in this collection", sortable: false, cell_class: "wrap"),
  ]
  live table = data_table.table(
    @rows,
    row => "{row.journal.id}",
    @columns,
    default_sort: journal_cell.title_field,
  )

  <div class="row spread">
    <data_table.Search table={@table} label="Search its titles"/>
    <CollectionImport collection={collection}/>
  </div>
  <data_table.Table
    table={@table}
    label="Its journals"
    empty="It has no journals yet. Import a KBART title list, or a comma-separated file with the columns Title and Years."
  >
    view cell(row, field) {
      match field {
        journal_cell.title_field => <JournalLink cell={row.journal}/>
        else => "{row.years}"
      }
    }
  </data_table.Table>
  <data_table.Footer table={@table}/>
}
