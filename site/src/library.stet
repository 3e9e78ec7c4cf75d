// The register, which is saved in the browser.
import locale
import storage
import ./rules/example
import ./rules/journals { Journal }

live saved = storage.slot("register", example.library())

pub live register = @saved.value
pub live is_example = @register.is_example
pub live journals = by_title(@register.journals.values())

fn by_title(take all: List<Journal>) -> List<Journal> {
  locale.sort_by(edit all, journal => journal.title())
  all
}
