// Notices when a save has parted a reserved drawing's linked names, so that its holder is warned.
// That's only a mark on the reservation, and is kept apart from the registry's list of splits.
part of follow

// Whether names that were linked now lead to different files.
fn finds_split(before: Reservation, present: [Trace]) -> Bool {
  claim if has_linked_pair(before, present) { result }
  claim if result { had_a_link(before) }

  present.size > 1
    and (before.traces.any(trace => has_split(trace.file, present))
      or present.any(found => has_taken_a_link(found.file, before)))
}

spec fn has_linked_pair(before: Reservation, present: [Trace]) -> Bool {
  any i, saved in present {
    any j, other in present { i != j and were_linked(saved.file, other.file, before) }
  }
}

// A file with one name that's renamed to a backup has two successors too, but no link was broken.
fn has_split(earlier: File, present: [Trace]) -> Bool {
  has_lost_a_symlink = earlier.names.any(name => {
    name.is_symlink and present.any(found => found.file.has_name(name))
  })

  (earlier.paths().size > 1 or has_lost_a_symlink)
    and present.count(found => found.file.continues(earlier)) > 1
}

// A run in the middle of a save finds a link gone, and the next finds a separate file in its place.
fn has_taken_a_link(file: File, before: Reservation) -> Bool {
  before.watched.any(entry => entry.was_link and file.has_name(entry.name))
    and not before.traces.any(trace => not trace.is_missing and file.continues(trace.file))
}
