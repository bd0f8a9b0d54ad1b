// Recognizes a move to another disk. It gives a file a new identity, but keeps its size, its time
// and the last part of its path.
import ./catalog { Catalog }
import ./files { File, Identity, Name, Time }

// Whether `file` looks like the move of a file that the last run saw, other than `drawing`.
pub spec fn is_anothers_move(
  file: File,
  drawing: Identity,
  files: [File],
  listing: [File],
) -> Bool {
  opaque
  any other in listing {
    not other.identity.matches(drawing) and is_move_of(file, other, files)
  }
}

spec fn is_move_of(file: File, earlier: File, files: [File]) -> Bool {
  earlier.modified is not none
    and file.modified == earlier.modified
    and file.size == earlier.size
    and any name in file.names {
      any lost in earlier.names {
        name.leaf() == lost.leaf() and has_lost(earlier, lost, files)
      }
    }
}

// A hard link is lost even if another file has taken its place.
spec fn has_lost(earlier: File, name: Name, files: [File]) -> Bool {
  opaque
  not name.is_symlink and every file in files {
    not (file.has_name(name) and file.identity.matches(earlier.identity))
  }
}

// What every move keeps of a file, even one that renames it.
pub data Stamp { size: Int, modified: Time? }

pub fn stamp(file: File) -> Stamp { Stamp { size: file.size, modified: file.modified } }

// What a new name has to share with a lost one, to be taken for its move.
data Clue { stamp: Stamp, leaf: Text }

fn clue(file: File, name: Name) -> Clue { Clue { stamp: stamp(file), leaf: name.leaf() } }

// The files of the last run's listing that have since lost a name. It only has those with one of
// these `times`, so that a run in which little is new needn't look up the rest.
pub type Departures {
  pub readonly listing: [File],
  pub readonly files: [File],
  pub readonly times: Set<Time>,
  by_clue: Map<Clue, List<Identity>>,
}
  claim every key: Clue {
    every identity: Identity {
      is_listed(@by_clue, key, identity)
        == (key.stamp.modified is some(time) and @times.has(time) and any earlier in @listing {
          earlier.identity == identity and has_departed(earlier, key, @files)
        })
    }
  }

spec fn is_listed(by_clue: Map<Clue, List<Identity>>, key: Clue, identity: Identity) -> Bool {
  by_clue.get(key) is some(listed) and listed.has(identity)
}

spec fn has_departed(earlier: File, key: Clue, files: [File]) -> Bool {
  any name in earlier.names {
    has_lost(earlier, name, files) and clue(earlier, name) == key
  }
}

pub fn Departures.new(listing: [File], catalog: Catalog, take times: Set<Time>) -> Departures {
  claim result.listing == listing and result.files == catalog.files and result.times == old times

  var by_clue = Map<Clue, List<Identity>>()
  for done, earlier in listing {
    invariant every key: Clue {
      every identity: Identity {
        is_listed(by_clue, key, identity)
          == (key.stamp.modified is some(time) and times.has(time) and any i in 0..done {
            listing[i].identity == identity and has_departed(listing[i], key, catalog.files)
          })
      }
    }

    if not times.has(earlier.modified else continue) { continue }
    add(edit by_clue, lost_clues(earlier, catalog), earlier.identity)
  }

  Departures { listing, files: catalog.files, times, by_clue }
}

fn add(edit by_clue: Map<Clue, List<Identity>>, keys: [Clue], added: Identity) {
  claim every key: Clue {
    every identity: Identity {
      is_listed(by_clue, key, identity)
        == (is_listed(old by_clue, key, identity) or (identity == added and keys.has(key)))
    }
  }

  for key in keys { by_clue.get_or_insert(key, []).push(added) }
}

fn lost_clues(earlier: File, catalog: Catalog) -> List<Clue> {
  claim every key: Clue { result.has(key) == has_departed(earlier, key, catalog.files) }

  earlier.names.filter(name => is_lost(earlier, name, catalog)).map(name => clue(earlier, name))
}

fn is_lost(earlier: File, name: Name, catalog: Catalog) -> Bool {
  claim result == has_lost(earlier, name, catalog.files)

  not name.is_symlink
    and not catalog.with_name(name).any(at => catalog.files[at].identity.matches(earlier.identity))
}

// Whether `file` looks like the move of one of them, other than `drawing`.
pub fn Departures.explain(self, file: File, drawing: Identity) -> Bool {
  claim if file.modified is none or (file.modified is some(time) and @times.has(time)) {
    result == is_anothers_move(file, drawing, @files, @listing)
  }

  file.names.any(name => {
    @by_clue.get(clue(file, name)) is some(origins)
      and origins.any(origin => not origin.matches(drawing))
  })
}

// Returns another of them that `file` looks like the move of, if there is one.
pub fn Departures.origin(self, file: File) -> Identity? {
  for name in file.names {
    origins = @by_clue.get(clue(file, name)) else continue
    if origins.first_where(origin => not origin.matches(file.identity)) is some(found) {
      return found
    }
  }

  none
}
