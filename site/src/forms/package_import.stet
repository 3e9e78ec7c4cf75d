// Brings in a package's title list, after showing what that will change.
import widgets/toasts
import ../library
import ../parts/list_button { ListButton }
import ../parts/list_changes { ListChanges }
import ../rules/holdings { PackageId }
import ../rules/import_report { Outcome }
import ../rules/importing
import ../rules/kbart
import ../rules/lists { TitleList }
import ../rules/register { Register }
import ./form_dialog { FormDialog }

pub view PackageImport(package: PackageId) {
  var pending: TitleList? = none
  var problem: Text? = none

  // The preview follows the register, which another tab may change before the list is saved.
  live outcome = @pending.map(list => try_out(library.register, list)) else none

  fn read(text: Str) {
    (@pending, @problem) = (kbart.read(text, :package(package)), none)
  }

  fn save() {
    list = copy (@pending else return)
    library.change("Imported the title list.", it => importing.save_package_list(edit it, list))
    @pending = none
  }

  <ListButton
    label="Import title list"
    tip="A publisher's KBART file"
    on.read={read(value) catch mistake { toasts.show(mistake.message, kind: :error) }}
  />
  if @outcome is some(outcome) {
    <FormDialog
      title="Replace this package's years?"
      problem={@problem}
      on.save={save() catch mistake { @problem = mistake.message }}
      on.close={@pending = none}
    >
      <ListChanges outcome={outcome} supplier={:package(package)}/>
      <p class="muted">"Shelves, owned years and other packages stay as they are."</p>
    </FormDialog>
  }
}

// There's no outcome if the package has been deleted.
fn try_out(register: Register, list: TitleList) -> Outcome? {
  var trial = copy register
  some(importing.replace_titles(edit trial, list)) catch _ { none }
}
