// Finds the files that may be a reserved drawing: those that have its identity or one of its names,
// and if it has lost a name, those that look as if it has become them.
part of follow

// Returns the positions of the files that the reservation's evidence fits.
fn fitting(before: Reservation, scene: Scene) -> List<Size> {
  claim every at in result { at < scene.catalog.files.size }
  claim every at, file in scene.catalog.files { result.has(at) == fits(before, file, scene) }

  catalog = scene.catalog
  var positions = Set<Size>()
  for done, trace in before.traces {
    invariant every at in positions { at < catalog.files.size }
    invariant every at, file in catalog.files {
      positions.has(at) == any i in 0..done {
        file.continues(before.traces[i].file) or is_lookalike(before.traces[i], file, scene)
      }
    }

    positions.extend(catalog.successors(trace.file))
    positions.extend(lookalikes(trace, scene))
  }

  for done, entry in before.watched {
    invariant every at in positions { at < catalog.files.size }
    invariant every at, file in catalog.files {
      positions.has(at)
        == ((any trace in before.traces {
          file.continues(trace.file) or is_lookalike(trace, file, scene)
        }) or any i in 0..done { file.has_name(before.watched[i].name) })
    }

    positions.extend(catalog.with_name(entry.name))
  }

  for done, identity in before.former {
    invariant every at in positions { at < catalog.files.size }
    invariant every at, file in catalog.files {
      positions.has(at)
        == ((any trace in before.traces {
          file.continues(trace.file) or is_lookalike(trace, file, scene)
        })
          or (any entry in before.watched { file.has_name(entry.name) })
          or any i in 0..done { file.identity == before.former[i] })
    }

    positions.extend(catalog.with_identity(identity))
  }

  positions.keys()
}

spec fn fits(before: Reservation, file: File, scene: Scene) -> Bool {
  before.points_to(file) or any trace in before.traces { is_lookalike(trace, file, scene) }
}

spec fn is_lookalike(trace: Trace, file: File, scene: Scene) -> Bool {
  may_have_become(trace, file, scene.catalog.files, scene.listing, scene.reservations)
}

// When a name vanishes, these are the files that the drawing could have become.
fn lookalikes(trace: Trace, scene: Scene) -> List<Size> {
  claim every at in result { at < scene.catalog.files.size }
  claim every at, file in scene.catalog.files { result.has(at) == is_lookalike(trace, file, scene) }

  if not has_lost_a_name(trace.file, scene.catalog) { return backed_up_lookalikes(trace, scene) }
  new_lookalikes(trace, scene) + early_copies(trace, scene)
}

// Another file's move is left out, and so is a copy of a drawing that's under an ignored name,
// unless that may be its move.
fn new_lookalikes(trace: Trace, scene: Scene) -> List<Size> {
  claim every at in result { at < scene.catalog.files.size }
  claim every at, file in scene.catalog.files {
    result.has(at)
      == is_new_lookalike(trace, file, scene.catalog.files, scene.listing, scene.reservations)
  }

  suspects = if trace.is_missing {
    restorations(trace.file, scene)
  } else {
    arrivals(trace.file, vacant(trace.file.names, scene.catalog), scene)
  }

  suspects.filter(at => {
    file = scene.catalog.files[at]
    is_copy = if trace.is_missing {
      file.has_same_contents(trace.file)
    } else {
      file.is_plain_copy_of(trace.file)
    }

    not (trace.is_under_ignored_name and is_copy) and not scene.has_other_source(file, trace.file)
  })
}

// A drawing that has as many names may still have left one for a backup's.
fn backed_up_lookalikes(trace: Trace, scene: Scene) -> List<Size> {
  claim every at in result { at < scene.catalog.files.size }
  claim every at, file in scene.catalog.files {
    result.has(at)
      == may_have_left_a_backup(trace, file, scene.catalog.files, scene.listing, scene.reservations)
  }

  if trace.is_missing { return [] }
  vanished = gaps(trace.file, scene.catalog)
  if vanished.is_empty() { return [] }
  prove trace.file.names.has(vanished[0]) and is_gap(vanished[0], trace.file, scene.catalog.files)
  arrivals(trace.file, vanished, scene).filter(at => {
    file = scene.catalog.files[at]
    not is_plain_copy(file, trace.file, scene.catalog)
      and not scene.has_other_source(file, trace.file)
  })
}

// The drawing's own file may have been edited in place before it was copied.
fn is_plain_copy(file: File, drawing: File, catalog: Catalog) -> Bool {
  claim result == is_copy_of_either(file, drawing, catalog.files)

  if file.has_same_contents(drawing) { return file.differs_from(drawing) }
  catalog.with_identity(drawing.identity).any(at => file.is_plain_copy_of(catalog.files[at]))
}

// The new files that may be a drawing which has just lost these names. A move to another disk keeps
// its contents. A rename and then a save keeps nothing, but is probably near. A file that has
// replaced a reserved drawing is taken for its save, so being near isn't enough.
fn arrivals(drawing: File, vanished: [Name], scene: Scene) -> List<Size> {
  claim every at in result { at < scene.catalog.files.size }
  claim every at, file in scene.catalog.files {
    result.has(at)
      == (is_unseen(file, scene.listing)
        and (file.has_same_contents(drawing)
          or (not continues_reserved(file, scene.reservations) and any name in file.names {
            any gone in vanished { name.is_near(gone) }
          })))
  }

  scene.newcomers.filter(at => {
    file = scene.catalog.files[at]
    file.has_same_contents(drawing)
      or (file.names.any(name => vanished.any(gone => name.is_near(gone)))
        and not scene.reserved.has(at))
  })
}

// A file that brings back a missing drawing's contents may be that drawing. But if a copy has been
// there all along, it's a copy of that.
fn restorations(missing: File, scene: Scene) -> List<Size> {
  if missing.digest is some(digest) and scene.known_digests.has(digest) { return [] }
  scene.newcomers.filter(at => scene.catalog.files[at].has_same_contents(missing))
}

// The last run may have come in the middle of a move, and taken the new file for a copy.
fn early_copies(trace: Trace, scene: Scene) -> List<Size> {
  claim every at in result { at < scene.catalog.files.size }
  claim every at, file in scene.catalog.files {
    result.has(at) == is_early_copy(trace, file, scene.listing, scene.reservations)
  }

  if trace.is_missing or trace.is_under_ignored_name { return [] }
  of_its_time = scene.bystanders.get(trace.file.modified) else return []
  of_its_time.filter(at => scene.catalog.files[at].is_twin_of(trace.file))
}

// Whether a drawing that's gone was last seen just before a file with its contents arrived. One
// that arrived sooner or later is less sure, and leaves the drawing missing.
fn has_moved_by_copy(trace: Trace, scene: Scene) -> Bool {
  claim result
    == (not trace.is_missing
      and has_fewer_names(trace.file, scene.catalog.files)
      and any file in scene.catalog.files {
        is_lookalike(trace, file, scene)
          and is_unseen(file, scene.listing)
          and file.has_same_contents(trace.file)
      })

  not trace.is_missing
    and has_lost_a_name(trace.file, scene.catalog)
    and new_lookalikes(trace, scene)
      .any(at => scene.catalog.files[at].has_same_contents(trace.file))
}
