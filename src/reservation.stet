// One person's reservation, and the files that it protects.
import bytes { Bytes }
import ./files { File, Identity, Name }
import ./watch { WatchedName }

pub type Person = Text where not it.is_blank()

// The latest thing that was seen to happen to a drawing.
pub type Change =
  | moved(from: Text)  // An earlier version saved this, and meant the file's first name.
  | replaced
  | appeared  // It's new, and looks like a name of the drawing that vanished at the same time.
  | returned  // It had been out of the folders, and another file had taken its place.
  | moved_to(path: Text, from: Text)

// A file that is the reserved drawing or may be, as it was last seen.
pub data Trace {
  file: File,
  change: Change? = none,
  is_missing: Bool = false,
  // It's one of several candidates, and was drawn in only for its looks or by a watched name, so
  // nobody has reserved it.
  is_guess: Bool = false,
  // Each run works this out afresh. While the file itself is still there, another with its contents
  // is a copy, unless it's new and has its time too.
  is_under_ignored_name: Bool = false,
}

pub Trace is Bytes { is_under_ignored_name as "is_set_aside" }

pub data Reservation {
  number: Int,
  holder: Person,
  since: Moment,
  traces: List<Trace>,
  watched: List<WatchedName> = [],
  is_split: Bool = false,  // a save has made separate files of names that were linked
  // The files that it has been handed on from, which may only have left the folders for a while.
  // Each has a time of birth, since without one it couldn't be told from the next file to get its
  // inode.
  former: List<Identity> = [],
  // Each of its files that a run has found under an ignored name, since it was made or decided. One
  // that's a side of a split still keeps others from the rest, even if it has dropped out of
  // `traces`.
  ever_ignored: List<Identity> = [],
}

pub Reservation is Bytes { watched as "vacancies", ever_ignored as "set_aside" }

pub fn Reservation.protects(self, identity: Identity) -> Bool {
  claim if any trace in @traces { trace.file.identity == identity } { result }
  claim if every trace in @traces { trace.file.identity.inode != identity.inode } { not result }

  @traces.any(trace => trace.file.identity.matches(identity))
}

// The files that it protects.
pub fn Reservation.identities(self) -> List<Identity> { @traces.map(trace => trace.file.identity) }

// Whether this file has the identity or a name that the reservation knows.
pub fn Reservation.points_to(self, file: File) -> Bool {
  claim result
    == ((any trace in @traces { file.continues(trace.file) })
      or (any entry in @watched {
        any name in file.names { name.continues(entry.name) }
      })
      or @former.has(file.identity))

  @traces.any(trace => file.continues(trace.file))
    or @watched.any(entry => file.has_name(entry.name))
    or @former.has(file.identity)
}

// Its files' names, and those that it watches.
pub fn Reservation.names(self) -> List<Name> {
  claim every trace in @traces {
    every name in trace.file.names { result.has(name) }
  }

  claim every entry in @watched { result.has(entry.name) }

  @traces.flat_map(trace => trace.file.names) + @watched.map(entry => entry.name)
}

// The hard links of its files that aren't missing.
pub fn Reservation.paths(self) -> List<Text> {
  @traces.filter(trace => not trace.is_missing).flat_map(trace => trace.file.paths())
}

// Whether the evidence fits more than one file.
pub fn Reservation.is_in_doubt(self) -> Bool { @traces.size > 1 }

pub fn Reservation.is_missing(self) -> Bool { @traces.all(trace => trace.is_missing) }

// Whether there's a split to warn of. If both halves are gone, the warning is that it's missing.
pub fn Reservation.shows_split(self) -> Bool { @is_split and not @is_missing() }
