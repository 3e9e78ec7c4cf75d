// A library's register of journals, packages and print runs. The rules are in rules/, and the
// state is in the files beside this one. screens/ draws the addresses, with the dialogs in forms/
// and the shared views in parts/.
import calls { CallError }
import widgets/dialog
import ./damaged
import ./library
import ./screens/backup
import ./screens/cancel
import ./screens/collection_list
import ./screens/collection_page
import ./screens/find
import ./screens/journal_list
import ./screens/journal_page
import ./screens/layout { Layout }
import ./screens/package_list
import ./screens/package_page

// An empty register, the example or a backup takes the place of someone's work only if they agree.
claim before library.replace_all(_) { dialog.confirm returned true }

// A damaged register is discarded only after a yes.
claim before damaged.discard(_) { dialog.confirm returned true }

view NotFound(error: CallError) at else in Layout {
  <title>"Not found · Coverage Register"</title>
  <h1>{error.message}</h1>
  <p><a href="/journals">"See the journals"</a></p>
}
