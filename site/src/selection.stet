// The packages that are ticked for cancellation. Ticking one changes nothing in the register.
import json { Json }
import storage
import ./calendar
import ./library
import ./rules/holdings { PackageId }
import ./rules/register { Package }
import ./rules/sparing { Outcome }

data Selection { ticked: List<PackageId> = [] }
Selection is Json

live saved = storage.slot("selection", Selection {})

// A package that was ticked may since have been deleted.
pub live canceled = library.packages.map(it => it.id).filter(id => @saved.value.ticked.has(id))

pub fn set_canceled(id: PackageId, is_canceled: Bool) {
  @saved.change(selection => {
    selection.ticked.retain(other => other != id)
    if is_canceled { selection.ticked.push(id) }
  })
}

pub fn clear() { @saved.set(Selection {}) }

// Undo and Redo can hand a package's id to another, so a tick goes with the package that it was
// for.
pub fn untick_replaced(before: [Package]) {
  for package in before {
    is_replaced = library.register.packages.get(package.id)?.name != package.name
    if is_replaced and @saved.value.ticked.has(package.id) { set_canceled(package.id, false) }
  }
}

// What the last press of "Tick what we can spare" did, until anything that it went by changes.
pub var outcome: Outcome? = none

// The ticks as that press left them, so that its own don't count as a change.
var ticks_after = List<PackageId>()

// Goes by the newest saved ticks, which another tab may have just changed.
pub fn tick_spare() {
  (all, listed, today) = (library.journals, library.packages, calendar.today)
  @outcome = @saved.change(it => sparing.tick_spare(edit it.ticked, all, listed, today))
  @ticks_after = copy @canceled
}

task follow_ticks {
  restart on @canceled

  if @canceled != @ticks_after { @outcome = none }
}

task follow_register {
  restart on library.register, calendar.today

  @outcome = none
}
