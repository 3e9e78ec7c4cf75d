import router
import ../calendar
import ../library
import ../rules/collecting
import ../rules/edits
import ../rules/entries
import ../rules/holdings { CollectionKind }
import ../rules/months { Month }
import ../rules/register { Collection, Register }
import ../rules/safety { Exposure }
import ./acceptance { Acceptance }
import ./form_dialog { Field, FormDialog }

// With no `collection`, this adds one.
pub view CollectionForm(collection: Collection?, on.close) {
  // `collection` follows the register, which another tab may change.
  var opened = copy collection
  var name: Text = collection?.name else ""
  var kind = CollectionKind.owned
  var problem: Text? = none

  fn save() {
    (typed, chosen) = (entries.name_of("collection", @name), @kind)
    if copy @opened is some(before) {
      library.change("Saved {typed}.", it => edits.rename_collection(edit it, before, typed))
    } else {
      id = library.change("Added {typed}.", it => edits.add_collection(edit it, typed, chosen))
      router.push("/collections/{Int(id)}")
    }

    on.close()
  }

  <FormDialog
    title={if collection is none { "New collection" } else { "Rename this collection" }}
    problem={@problem}
    on.save={save() catch mistake { @problem = mistake.message }}
    on.close={on.close()}
  >
    <Field label="Name" text={edit @name} autofocus/>
    if collection is none {
      <label>
        "Kind"
        <select aria-label="Kind" value={edit @kind}>
          for each in CollectionKind.all { <option value={each.name}>{each.label}</option> }
        </select>
        <small>"This can't be changed later."</small>
      </label>
    }
  </FormDialog>
}

pub view DeletionForm(collection: Collection, on.close) {
  var accepted = List<Exposure>()
  var problem: Text? = none

  // The preview follows the register, which another tab may change before it's accepted.
  live exposures = try_deleting(library.register, collection, calendar.today)

  fn delete() {
    (opened, ticked, today) = (copy collection, copy @accepted, calendar.today)
    library.change(
      "Deleted {opened.name} and its years. Undo brings them back.",
      it => collecting.delete(edit it, opened, ticked, today),
    )
    router.push("/collections")
  }

  <FormDialog
    title="Delete this collection?"
    problem={@problem}
    save="Delete"
    on.save={delete() catch mistake { @problem = mistake.message }}
    on.close={on.close()}
  >
    <p class="muted">
      "Its years will go. Its journals, and their other holdings, stay as they are."
    </p>
    if @exposures is some(exposures) {
      <Acceptance collection={collection.name} exposures={exposures} accepted={edit @accepted}/>
    }
  </FormDialog>
}

// There's no preview if the collection has already gone.
fn try_deleting(register: Register, collection: Collection, today: Month) -> List<Exposure>? {
  some(collecting.preview_deletion(register, collection, today)) catch _ { none }
}
