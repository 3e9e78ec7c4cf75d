// Brings in a collection's file, after showing what that will change and what it will take.
import widgets/toasts
import ../calendar
import ../library
import ../parts/list_button { ListButton }
import ../parts/list_changes { ListChanges }
import ../rules/collecting { Import, Preview }
import ../rules/collection_file
import ../rules/entries
import ../rules/importing
import ../rules/lists { TitleList }
import ../rules/months { Month }
import ../rules/register { Collection, Register }
import ../rules/safety { Exposure }
import ./acceptance { Acceptance }
import ./form_dialog { Field, FormDialog }

pub view CollectionImport(collection: Collection) {
  var pending: TitleList? = none

  <ListButton
    label="Import a list"
    tip="A KBART or comma-separated file"
    on.read={@pending = collection_file.read(value, collection) catch mistake {
      return toasts.show(mistake.message, kind: :error)
    }}
  />
  if @pending is some(list) {
    <CollectionImportForm collection={collection} list={list} on.close={@pending = none}/>
  }
}

view CollectionImportForm(collection: Collection, list: TitleList, on.close) {
  var paid = ""
  var accepted = List<Exposure>()
  var problem: Text? = none

  // The preview follows the register, which another tab may change before the list is saved.
  live trial = try_out(library.register, list, @paid, calendar.today)
  live refusal = if @trial is :previewed(preview) { refusal_of(preview, list) } else { none }

  fn save() {
    (chosen, ticked, today) = (import_of(list, @paid), copy @accepted, calendar.today)
    library.change(
      "Imported the list.",
      it => collecting.save_import(edit it, chosen, ticked, today),
    )
    on.close()
  }

  <FormDialog
    title="Replace this collection's years?"
    problem={@refusal else @problem}
    on.save={save() catch mistake { @problem = mistake.message }}
    on.close={on.close()}
  >
    if collection.kind is :owned {
      <Field
        label="Paid through"
        text={edit @paid}
        hint="A year or a month, such as 2024 or Jun 2024. No line's years go past it."
        on.input={@problem = none}
        autofocus
      />
    }
    match @trial {
      :waiting(reason) => if @problem is none { <p class="muted">{reason}</p> }
      :previewed(preview) => {
        <ListChanges outcome={preview.outcome} supplier={list.supplier}/>
        if @refusal is none {
          <Acceptance
            collection={collection.name}
            exposures={preview.exposures}
            accepted={edit @accepted}
          />
        }
      }
    }
  </FormDialog>
}

fn import_of(list: TitleList, paid: Str) -> Import {
  Import { list, paid: entries.date(paid)?.last }
}

// An owned collection has no preview until its paid-through date is sound.
type Trial = previewed(Preview) | waiting(reason: Text)

fn try_out(register: Register, list: TitleList, paid: Str, today: Month) -> Trial {
  Trial.previewed(collecting.preview_import(register, import_of(list, paid), today)) catch mistake {
    :waiting(mistake.message)
  }
}

fn refusal_of(preview: Preview, list: TitleList) -> Text? {
  importing.check_usable(preview.outcome, list.supplier) catch mistake { return mistake.message }
  none
}
