import router
import ../library
import ../rules/edits
import ../rules/entries
import ../rules/holdings { CollectionKind }
import ../rules/register { Collection }
import ./form_dialog { Field, FormDialog }

// With no `collection`, this adds one.
pub view CollectionForm(collection: Collection?, on.close) {
  // `collection` follows the register, which another tab may change.
  var opened = copy collection
  var name: Text = collection?.name else ""
  var kind = CollectionKind.owned
  var problem: Text? = none

  fn save() {
    (typed, chosen) = (entries.name_of("collection", @name), @kind)
    if copy @opened is some(before) {
      library.change("Saved {typed}.", it => edits.rename_collection(edit it, before, typed))
    } else {
      id = library.change("Added {typed}.", it => edits.add_collection(edit it, typed, chosen))
      router.push("/collections/{Int(id)}")
    }

    on.close()
  }

  <FormDialog
    title={if collection is none { "New collection" } else { "Rename this collection" }}
    problem={@problem}
    on.save={save() catch mistake { @problem = mistake.message }}
    on.close={on.close()}
  >
    <Field label="Name" text={edit @name} autofocus/>
    if collection is none {
      <label>
        "Kind"
        <select aria-label="Kind" value={edit @kind}>
          for each in CollectionKind.all { <option value={each.name}>{each.label}</option> }
        </select>
        <small>"This can't be changed later."</small>
      </label>
    }
  </FormDialog>
}
