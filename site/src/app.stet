// A library's register of journals, packages and print runs. The rules are in rules/, the saved
// state is in library.stet, and each file in screens/ draws one address.
import calls { CallError }
import ./screens/cancel
import ./screens/find
import ./screens/journal_list
import ./screens/journal_page
import ./screens/layout { Layout }
import ./screens/package_list
import ./screens/package_page

view NotFound(error: CallError) at else in Layout {
  <title>"Not found · Coverage Register"</title>
  <h1>{error.message}</h1>
  <p><a href="/journals">"See the journals"</a></p>
}
