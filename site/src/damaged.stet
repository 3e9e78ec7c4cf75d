// The saved texts that couldn't be read as a register. One may be someone's only copy.
import json
import storage
import ./library
import ./rules/register { Register }

// Before the slot saves over a text that it couldn't read, it copies that to a free key that begins
// like this. If there's no room for the copy, it doesn't save.
const set_aside = "{library.storage_key}.unread"

pub var texts = List<Text>()
var outside_changes = 0

live other_tabs = storage.watch(library.storage_key, on.outside_change: @outside_changes += 1)

task follow_storage {
  restart on library.saves, library.is_unreadable, @outside_changes

  look_again()
}

fn look_again() {
  @texts = Set.of(in_storage().map(((_, text)) => text)).keys()
}

// Each damaged text, with its key.
fn in_storage() -> List<(Text, Text)> {
  var found = List<(Text, Text)>()
  for key in Storage.keys(:local) {
    if key.starts_with(set_aside) and Storage.get(:local, key) is some(text) {
      found.push((key, text))
    }
  }

  // A large register is slow to read, so that's done only if there's a doubt.
  if (library.is_unreadable or library.has_save_failed)
      and Storage.get(:local, library.storage_key) is some(text)
      and json.try_decode<Register>(text) is none {
    found.push((library.storage_key, text))
  }

  found
}

// This goes by the text, since another tab may have moved it, or put another in its place.
pub fn discard(text: Str) {
  for (key, stored) in in_storage() {
    if stored != text { continue }
    _ = Storage.set(:local, key, none)

    // The text may have left no room for this tab's changes.
    if key == library.storage_key { library.save_unsaved() }
  }

  look_again()
}
