// The register, which is saved in the browser.
import locale
import storage
import ./rules/example
import ./rules/journals { Journal }
import ./rules/register { Money, Package }

live saved = storage.slot("register", example.library())

pub live register = @saved.value
pub live is_example = @register.is_example
pub live journals = by_title(@register.journals.values())
pub live packages = by_name(@register.packages.values())

// Cents are shown only if there are some.
pub fn money_text(amount: Money) -> Text {
  decimals = if amount.units % 100 == 0 { 0 } else { 2 }
  locale.money(amount, @register.currency.name.upper_ascii(), decimals: decimals)
}

fn by_name(take all: List<Package>) -> List<Package> {
  locale.sort_by(edit all, package => package.name)
  all
}

fn by_title(take all: List<Journal>) -> List<Journal> {
  locale.sort_by(edit all, journal => journal.title())
  all
}
