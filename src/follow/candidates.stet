// Finds the files that may be a reserved drawing: those that have its identity or one of its names,
// and if it has lost a name, those that look as if it has become them.
part of follow

// Returns the positions of the files that the reservation's evidence fits.
fn fitting(before: Reservation, scene: Scene) -> List<Size> {
  claim every at in result { at < scene.catalog.files.size }
  claim every at, file in scene.catalog.files { result.has(at) == fits(before, file, scene) }

  catalog = scene.catalog
  var positions = Set<Size>()
  for done, trace in before.traces {
    invariant every at in positions { at < catalog.files.size }
    invariant every at, file in catalog.files {
      positions.has(at) == any i in 0..done {
        file.continues(before.traces[i].file) or is_lookalike(before.traces[i], file, scene)
      }
    }

    positions.extend(catalog.successors(trace.file))
    positions.extend(lookalikes(trace, scene))
  }

  for done, entry in before.watched {
    invariant every at in positions { at < catalog.files.size }
    invariant every at, file in catalog.files {
      positions.has(at)
        == ((any trace in before.traces {
          file.continues(trace.file) or is_lookalike(trace, file, scene)
        }) or any i in 0..done { file.has_name(before.watched[i].name) })
    }

    positions.extend(catalog.with_name(entry.name))
  }

  for done, identity in before.former {
    invariant every at in positions { at < catalog.files.size }
    invariant every at, file in catalog.files {
      positions.has(at)
        == ((any trace in before.traces {
          file.continues(trace.file) or is_lookalike(trace, file, scene)
        })
          or (any entry in before.watched { file.has_name(entry.name) })
          or any i in 0..done { file.identity == before.former[i] })
    }

    positions.extend(catalog.with_identity(identity))
  }

  positions.keys()
}

spec fn fits(before: Reservation, file: File, scene: Scene) -> Bool {
  before.points_to(file) or any trace in before.traces { is_lookalike(trace, file, scene) }
}

spec fn is_lookalike(trace: Trace, file: File, scene: Scene) -> Bool {
  may_have_become(trace, file, scene.catalog.files, scene.listing, scene.reservations)
}

// When a name vanishes, these are the files that the drawing could have become.
fn lookalikes(trace: Trace, scene: Scene) -> List<Size> {
  claim every at in result { at < scene.catalog.files.size }
  claim every at, file in scene.catalog.files { result.has(at) == is_lookalike(trace, file, scene) }

  loss = loss_of(trace.file, scene.catalog)
  new = new_lookalikes(trace, loss, scene)
  if loss is :fewer_links { new + early_copies(trace, scene) } else { new }
}

// Those that the last run didn't see. A mere copy is left out, and so is another file's move.
fn new_lookalikes(trace: Trace, loss: Loss, scene: Scene) -> List<Size> {
  proved require loss.is_true_of(trace.file, scene.catalog.files)
  claim every at in result { at < scene.catalog.files.size }
  claim if loss is :fewer_links {
    every at, file in scene.catalog.files {
      result.has(at)
        == is_new_lookalike(trace, file, scene.catalog.files, scene.listing, scene.reservations)
    }
  }

  claim if loss is not :fewer_links {
    every at, file in scene.catalog.files {
      result.has(at) == may_have_left_a_backup(
        trace, file, scene.catalog.files, scene.listing, scene.reservations,
      )
    }
  }

  suspects: List<Size> = match loss {
    :fewer_links if trace.is_missing => restorations(trace.file, scene)
    :fewer_links => alike_or_near(trace.file, vacant(trace.file.names, scene.catalog), scene)
    :gaps(names) if not trace.is_missing => alike_or_near(trace.file, names, scene)
    :gaps(_) | :nothing => return []
  }

  suspects.filter(at => {
    file = scene.catalog.files[at]
    not is_mere_copy(file, trace, loss, scene.catalog)
      and not scene.has_other_source(file, trace.file)
  })
}

// Whether the file is taken for a copy, and not for the drawing's move to another disk. That's only
// when the drawing may still be there, under another ending or an ignored name.
fn is_mere_copy(file: File, trace: Trace, loss: Loss, catalog: Catalog) -> Bool {
  if loss is :gaps(_) { return is_plain_copy_then_or_now(file, trace.file, catalog) }
  if not trace.is_under_ignored_name { return false }

  // If it has only just lost its name, a copy with its time may still be its move.
  if trace.is_missing {
    file.has_same_contents(trace.file)
  } else {
    file.is_plain_copy_of(trace.file)
  }
}

// Asks `is_plain_copy_of` of the drawing as it was last seen, or else of its own file as it is now,
// which may have been edited in place before it was copied.
fn is_plain_copy_then_or_now(file: File, drawing: File, catalog: Catalog) -> Bool {
  claim result == is_copy_of_either(file, drawing, catalog.files)

  if file.has_same_contents(drawing) { return file.is_plain_copy_of(drawing) }
  catalog.with_identity(drawing.identity).any(at => file.is_plain_copy_of(catalog.files[at]))
}

// The new files that may be a drawing which has just lost these names. A move to another disk keeps
// its contents. A rename and then a save keeps nothing, but is probably near. A file that has
// replaced a reserved drawing is taken for its save, so being near isn't enough.
fn alike_or_near(drawing: File, vanished: [Name], scene: Scene) -> List<Size> {
  claim every at in result { at < scene.catalog.files.size }
  claim every at, file in scene.catalog.files {
    result.has(at)
      == (is_unseen(file, scene.listing)
        and (file.has_same_contents(drawing)
          or (not continues_reserved(file, scene.reservations) and any name in file.names {
            any gone in vanished { name.is_near(gone) }
          })))
  }

  scene.newcomers.filter(at => {
    file = scene.catalog.files[at]
    file.has_same_contents(drawing)
      or (file.names.any(name => vanished.any(gone => name.is_near(gone)))
        and not scene.reserved.has(at))
  })
}

// A file that brings back a missing drawing's contents may be that drawing. But if a copy has been
// there all along, it's a copy of that.
fn restorations(missing: File, scene: Scene) -> List<Size> {
  if missing.digest is some(digest) and scene.known_digests.has(digest) { return [] }
  scene.newcomers.filter(at => scene.catalog.files[at].has_same_contents(missing))
}

// The last run may have come in the middle of a move, and taken the new file for a copy.
fn early_copies(trace: Trace, scene: Scene) -> List<Size> {
  claim every at in result { at < scene.catalog.files.size }
  claim every at, file in scene.catalog.files {
    result.has(at) == is_early_copy(trace, file, scene.listing, scene.reservations)
  }

  if trace.is_missing or trace.is_under_ignored_name { return [] }
  of_its_time = scene.bystanders.get(trace.file.modified) else return []
  of_its_time.filter(at => scene.catalog.files[at].is_twin_of(trace.file))
}

// Whether a drawing that's gone was last seen just before a file with its contents arrived. One
// that arrived sooner or later is less sure, and leaves the drawing missing.
fn has_moved_by_copy(trace: Trace, scene: Scene) -> Bool {
  claim result
    == (not trace.is_missing
      and has_fewer_names(trace.file, scene.catalog.files)
      and any file in scene.catalog.files {
        is_lookalike(trace, file, scene)
          and is_unseen(file, scene.listing)
          and file.has_same_contents(trace.file)
      })

  if trace.is_missing { return false }
  loss = loss_of(trace.file, scene.catalog)
  loss is :fewer_links
    and new_lookalikes(trace, loss, scene)
      .any(at => scene.catalog.files[at].has_same_contents(trace.file))
}
