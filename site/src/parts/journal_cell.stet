// A table's first column: each journal's title, with the titles that it had before. The table's row
// keeps a `Cell` in its field `journal`.
import fields
import extra/data_table
import ../rules/journals { Journal }

// `searched` is there so that the table's search finds the journal under any of its titles.
pub data Cell { id: Int, title: Text, former: Text, searched: Text }
pub Cell is fields.Fields

pub const title_field = "journal.title"

pub fn of(journal: Journal) -> Cell {
  Cell {
    id: Int(journal.id),
    title: journal.title(),
    former: journal.former_titles().join(", "),
    searched: journal.search_text(),
  }
}

// `also_searched` names any of the row's other fields that find the journal.
pub fn column(also_searched: List<Text> = []) -> data_table.Column {
  data_table.column(
    title_field,
    "Journal",
    cell_class: "wrap",
    also_shows: ["journal.searched"] + also_searched,
  )
}

pub view JournalLink(cell: Cell) {
  <div class="titles">
    <a class="journal-title" href="/journals/{cell.id}">{cell.title}</a>
    if not cell.former.is_empty() { <small class="muted">"Formerly {cell.former}"</small> }
  </div>
}
