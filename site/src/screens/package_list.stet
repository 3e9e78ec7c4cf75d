import fields
import icons { Icon }
import extra/data_table
import ../calendar
import ../forms/package_form { PackageForm }
import ../library
import ../rules/journals { Journal }
import ../rules/losses
import ../rules/months { Month }
import ../rules/register { Currency, Money, Package }
import ./layout { Layout }

// `only_here` is the number of months that nothing else supplies.
data Row { id: Int, name: Text, journals: Int, only_here: Int, price: Money }
Row is fields.Fields

fn row_for(package: Package, all: [Journal], today: Month) -> Row {
  Row {
    id: Int(package.id),
    name: package.name,
    journals: all.count(journal => journal.is_in(package.id)),
    only_here: losses.at_stake(all, package.id, [], today).now.months,
    price: package.yearly_price,
  }
}

pub view PackageList() at "/packages" in Layout {
  var is_adding = false
  live rows = library.packages.map(package => row_for(package, library.journals, calendar.today))
  live columns = [
    data_table.column("name", "Package", cell_class: "wrap"),
    data_table.column("journals", "Journals"),
    data_table.column("only_here", "Found nowhere else"),
    data_table.column("price", "Yearly price"),
  ]
  live table =
    data_table.table(@rows, row => "{row.id}", @columns, default_sort: "name", is_paged: false)

  <title>"Packages · Coverage Register"</title>
  <header>
    <hgroup>
      <h1>"Packages"</h1>
      <p>
        "The library spends {library.money_text(library.register.yearly_spend())} a year on {@rows.size.with_noun("package", "packages")}."
      </p>
    </hgroup>
    <div class="row">
      <select
        aria-label="Currency"
        value={library.register.currency}
        on.change={set_currency(value)}
      >
        for currency in Currency.all {
          <option value={currency.name}>{currency.name.upper_ascii()}</option>
        }
      </select>
      <button class="primary" on.click={@is_adding = true}>
        <Icon name={icons.plus}/>"Add package"
      </button>
    </div>
  </header>
  if @is_adding {
    <PackageForm key="new" package={none} on.close={@is_adding = false}/>
  }
  <data_table.Table table={@table} label="Packages" empty="There are no packages yet.">
    view cell(row, field) {
      match field {
        "name" => <a class="journal-title row-link" href="/packages/{row.id}">{row.name}</a>
        "journals" => "{row.journals.with_commas()}"
        "only_here" => if row.only_here == 0 {
          "Nothing"
        } else {
          {months.length_text(row.only_here)}
        }
        else => "{library.money_text(row.price)}"
      }
    }
  </data_table.Table>
}

fn set_currency(currency: Currency) {
  library.change(
    "Changed the currency. The amounts weren't converted.",
    it => it.currency = currency,
  )
}
