import router
import ../library
import ../rules/edits
import ../rules/entries
import ../rules/register { Package }
import ./form_dialog { Field, FormDialog }

// With no `package`, this adds one.
pub view PackageForm(package: Package?, on.close) {
  // `package` follows the register, which another tab may change.
  var opened = copy package
  var name: Text = package?.name else ""
  var price = package.map(it => "{it.yearly_price}") else ""
  var problem: Text? = none

  fn save() {
    (typed_name, yearly_price) = (entries.name_of("package", @name), entries.price(@price))
    existing = copy @opened
    id = library.change(
      "Saved {typed_name}.",
      it => edits.put_package(edit it, existing, typed_name, yearly_price),
    )
    on.close()
    if existing is none { router.push("/packages/{Int(id)}") }
  }

  fn remove() {
    id = package?.id else return
    library.change(
      "Deleted the package and its years. Undo brings them back.",
      it => it.remove_package(id),
    )
    router.push("/packages")
  }

  <FormDialog
    title={if package is none { "New package" } else { "Package details" }}
    problem={@problem}
    remove={if package is not none { "Delete package" } else { none }}
    on.save={save() catch mistake { @problem = mistake.message }}
    on.remove={remove() catch mistake { @problem = mistake.message }}
    on.close={on.close()}
  >
    <Field label="Name" text={edit @name} autofocus/>
    <Field
      label="Yearly price"
      text={edit @price}
      inputmode="decimal"
      hint="In {library.currency_code}. This is what canceling it would save."
    />
  </FormDialog>
}
