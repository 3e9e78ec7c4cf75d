// The packages that are ticked for cancellation. Ticking one changes nothing in the register.
import storage
import ./library
import ./rules/holdings { PackageId }

live saved = storage.slot("selection", List<Int>())

// A package that was ticked may since have been deleted.
pub live canceled =
  library.packages.map(package => package.id).filter(id => @saved.value.has(Int(id)))

pub fn set_canceled(id: PackageId, is_canceled: Bool) {
  @saved.change(ids => {
    ids.retain(other => other != Int(id))
    if is_canceled { ids.push(Int(id)) }
  })
}

pub fn clear() { @saved.set([]) }
