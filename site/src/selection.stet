// The packages that are ticked for cancellation. Ticking one changes nothing in the register.
import json { Json }
import storage
import ./library
import ./rules/holdings { PackageId }
import ./rules/register { Package }

data Selection { ticked: List<PackageId> = [] }
Selection is Json

live saved = storage.slot("selection", Selection {})

// A package that was ticked may since have been deleted.
pub live canceled = library.packages.map(it => it.id).filter(id => @saved.value.ticked.has(id))

pub fn set_canceled(id: PackageId, is_canceled: Bool) {
  @saved.change(selection => {
    selection.ticked.retain(other => other != id)
    if is_canceled { selection.ticked.push(id) }
  })
}

pub fn clear() { @saved.set(Selection {}) }

// Undo and Redo can hand a package's id to another, so a tick goes with the package that it was
// for.
pub fn untick_replaced(before: [Package]) {
  for package in before {
    is_replaced = library.register.packages.get(package.id)?.name != package.name
    if is_replaced and @saved.value.ticked.has(package.id) { set_canceled(package.id, false) }
  }
}
