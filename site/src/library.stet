// The register, which is saved in the browser, and the way to change it.
import locale
import storage
import extra/undo
import widgets/toasts
import ./rules/example
import ./rules/journals { Journal }
import ./rules/notation { Mistake }
import ./rules/register { Money, Package, Register }

// Each step is a whole copy of the register.
const undo_steps = 30

pub const storage_key = "register"

// How often this tab has tried to save.
pub var saves = 0
var history = undo.History<Register>.new(undo_steps)

// Undo mustn't erase what another tab has done.
live saved = storage.slot(
  storage_key,
  example.library(),
  shows_notice: false,
  on.outside_change: @history.clear(),
)

pub live is_unreadable = @saved.is_unreadable
pub live has_save_failed = @saved.has_failed
pub live can_undo = @history.can_undo()
pub live can_redo = @history.can_redo()

// If the slot dropped the placeholder as it read, it would keep a second copy of the whole
// register.
pub live register = @saved.value.without_placeholder()
pub live is_example = @register.is_example
pub live currency_code = @register.currency.name.upper_ascii()
pub live journals = by_title(@register.journals.values())
pub live packages = by_name(@register.packages.values())

// Makes a change as one step for Undo, and announces it as `done`. If it fails, nothing changes.
pub fn change<R: Owned>(done: Str, make_change: pure fn(edit Register) -> R fails Mistake) -> R {
  (before, outcome) = @saved.change(current => {
    var changed = current.without_placeholder()
    made = make_change(edit changed)
    (replace(edit current, changed), made)
  })

  @saves += 1
  if before != @register { @history.record(before) }
  if not @has_save_failed { toasts.show(done, kind: :success) }
  outcome
}

pub fn replace_all(replacement: Register) {
  change("Replaced the register.", it => it = copy replacement)
}

// Saves the changes that couldn't be saved before, over whatever is there.
pub fn save_unsaved() {
  if @has_save_failed { @saved.set(copy @saved.value) }
}

pub fn undo_change() {
  var current = copy @register
  if @history.undo(edit current) { go_to(current) }
}

pub fn redo_change() {
  var current = copy @register
  if @history.redo(edit current) { go_to(current) }
}

// Unlike the slot's `set`, this never saves over a change that this tab hasn't heard of.
fn go_to(version: Register) {
  seen = copy @saved.value
  @saved.change(current => if current == seen { current = copy version })
  @saves += 1
}

// Cents are shown only if there are some.
pub fn money_text(amount: Money) -> Text {
  decimals = if amount.units % 100 == 0 { 0 } else { 2 }
  locale.money(amount, @currency_code, decimals: decimals)
}

fn by_name(take all: List<Package>) -> List<Package> {
  locale.sort_by(edit all, package => package.name)
  all
}

fn by_title(take all: List<Journal>) -> List<Journal> {
  locale.sort_by(edit all, journal => journal.title())
  all
}
