// One collection, and the years that it has of each journal.
import fields
import icons { Icon }
import extra/data_table
import ../forms/collection_form { CollectionForm, DeletionForm }
import ../forms/collection_import { CollectionImport }
import ../library
import ../parts/journal_link { JournalLink }
import ../rules/holdings { CollectionId, Holding }
import ../rules/journals { Journal }
import ../rules/notation
import ../rules/register { Collection }
import ./layout { Layout }

data Row { id: Int, title: Text, former: Text, searched: Text, years: Text }
Row is fields.Fields

fn row_for(journal: Journal, collection: CollectionId) -> Row {
  Row {
    id: Int(journal.id),
    title: journal.title(),
    former: journal.former_titles().join(", "),
    searched: journal.search_text(),
    years: journal.holdings.filter(it => it.collection == collection).map(years_text).join("; "),
  }
}

fn years_text(holding: Holding) -> Text {
  years = notation.run_text(holding.years)
  match holding.source {
    :shelf(place) | :owned(place) if not place.is_empty() => "{years} · {place}"
    else => years
  }
}

pub view CollectionPage(id: Int) at "/collections/{id}" in Layout {
  if library.register.collections.get(CollectionId(id)) is some(collection) {
    <Record key={id} collection={collection}/>
  } else {
    <title>"Not found · Coverage Register"</title>
    <h1>"That collection isn't in the register."</h1>
    <p><a href="/collections">"See the collections"</a></p>
  }
}

view Record(collection: Collection) {
  var is_renaming = false
  var is_deleting = false
  live carried = library.journals.filter(journal => journal.is_from(collection.supplier()))

  <title>"{collection.name} · Coverage Register"</title>
  <header>
    <hgroup>
      <h1>{collection.name}</h1>
      <p>"{collection.kind.label} · {@carried.size.with_noun("journal", "journals")}"</p>
    </hgroup>
    <div class="row">
      <button on.click={@is_renaming = true}><Icon name={icons.pencil}/>"Rename"</button>
      <button on.click={@is_deleting = true}><Icon name={icons.trash}/>"Delete collection"</button>
    </div>
  </header>
  if @is_renaming {
    <CollectionForm key={collection.id} collection={collection} on.close={@is_renaming = false}/>
  }
  if @is_deleting {
    <DeletionForm collection={collection} on.close={@is_deleting = false}/>
  }
  <Titles collection={collection} carried={@carried}/>
}

view Titles(collection: Collection, carried: [Journal]) {
  live rows = carried.map(journal => row_for(journal, collection.id))
  live columns = [
    data_table.column("title", "Journal", cell_class: "wrap", also_shows: ["searched"]),
    data_table.column("years", "Years in this collection", sortable: false, cell_class: "wrap"),
  ]
  live table = data_table.table(@rows, row => "{row.id}", @columns, default_sort: "title")

  <div class="row spread">
    <data_table.Search table={@table} label="Search its titles"/>
    <CollectionImport collection={collection}/>
  </div>
  <data_table.Table
    table={@table}
    label="Its journals"
    empty="It has no journals yet. Import a KBART title list, or a comma-separated file with the columns Title and Years."
  >
    view cell(row, field) {
      match field {
        "title" => <JournalLink id={row.id} title={row.title} former={row.former}/>
        else => "{row.years}"
      }
    }
  </data_table.Table>
  <data_table.Footer table={@table}/>
}
