// The journals' names, under each ISSN and each title's key. A title list may have thousands of
// lines, and looks each one up here.
import ./journals { JournalId, Name, answers_to, are_alike }
import ./register { Register }
import ./words

pub type Index { entries: Map<Text, List<(JournalId, Name)>> = Map() }

// Whether a line with that name belongs to the journal.
pub spec fn is_match(library: Register, id: JournalId, name: Name) -> Bool {
  library.journals.get(id) is some(journal) and answers_to(journal, name)
}

// Whether the index finds just the journals that going through the register would.
pub spec fn mirrors(index: Index, library: Register) -> Bool {
  every name: Name {
    every id: JournalId { finds(index, name, id) == is_match(library, id, name) }
  }
}

pub spec fn finds(index: Index, name: Name, id: JournalId) -> Bool {
  opaque
  any key: Text { is_key(name, key) and finds_under(index, key, name, id) }
}

spec fn finds_under(index: Index, key: Text, name: Name, id: JournalId) -> Bool {
  index.entries.get(key) is some(named) and named.any(it => it.0 == id and are_alike(name, it.1))
}

spec fn is_key(name: Name, key: Text) -> Bool {
  name.issns.has(key) or key == words.key(name.title)
}

fn keys_of(name: Name) -> List<Text> {
  claim every key: Text { result.has(key) == is_key(name, key) }

  name.issns + [words.key(name.title)]
}

pub fn of(library: Register) -> Index {
  claim mirrors(result, library)

  var index = Index {}
  for id, journal in library.journals {
    invariant every name: Name {
      every done: JournalId {
        finds(index, name, done) == (is_match(library, done, name) and not _rest.has(done))
      }
    }

    index.add_all(id, journal.names())
  }

  index
}

fn Index.add_all(edit self, id: JournalId, names: [Name]) {
  claim every sought: Name {
    every other: JournalId {
      finds(self, sought, other)
        == (finds(old self, sought, other)
          or other == id and names.any(it => are_alike(sought, it)))
    }
  }

  for name in names { @add(id, name) }
}

pub fn Index.add(edit self, id: JournalId, name: Name) {
  claim every sought: Name {
    every other: JournalId {
      finds(self, sought, other)
        == (finds(old self, sought, other) or other == id and are_alike(sought, name))
    }
  }

  keys = keys_of(name)
  for at, key in keys {
    invariant every under: Text {
      every sought: Name {
        every other: JournalId {
          finds_under(self, under, sought, other)
            == (finds_under(old self, under, sought, other)
              or keys[..at].has(under) and other == id and are_alike(sought, name))
        }
      }
    }

    @add_under(key, id, name)
  }

  prove every sought: Name {
    if are_alike(sought, name) {
      any key in keys { is_key(sought, key) }
    }
  }
}

fn Index.add_under(edit self, key: Text, id: JournalId, name: Name) {
  claim every under: Text {
    every sought: Name {
      every other: JournalId {
        finds_under(self, under, sought, other)
          == (finds_under(old self, under, sought, other)
            or under == key and other == id and are_alike(sought, name))
      }
    }
  }

  @entries.get_or_insert(key, []).push((id, name))
}

pub fn Index.find(self, name: Name) -> List<JournalId> {
  claim every id: JournalId { result.has(id) == finds(self, name, id) }
  claim if result.size > 1 { result[0] != result[1] }

  var found = Set<JournalId>()
  keys = keys_of(name)
  for at, key in keys {
    invariant every id: JournalId {
      found.has(id) == keys[..at].any(it => finds_under(self, it, name, id))
    }

    named = @entries.get(key) else continue
    spec earlier = found
    for done, (id, other) in named {
      invariant every sought: JournalId {
        found.has(sought)
          == (earlier.has(sought)
            or named[..done].any(it => it.0 == sought and are_alike(name, it.1)))
      }

      if name.matches(other) { found.add(id) }
    }
  }

  found.keys()
}
