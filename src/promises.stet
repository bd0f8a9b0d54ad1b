// What `follow` promises. Only claims use these, and they're worded apart from its code.
part of follow

// Every file that has the drawing's identity or one of its names is protected, however many do.
pub spec fn protects_all_that_fit(before: Reservation, after: Reservation, files: [File]) -> Bool {
  every file in files {
    if before.points_to(file) { after.protects(file.identity) }
  }
}

// A protected file stays so, unless it's handed on to one with its identity, its name or its
// contents.
pub spec fn keeps_every_candidate(before: Reservation, after: Reservation, files: [File]) -> Bool {
  every trace in before.traces {
    after.protects(trace.file.identity) or any file in files {
      after.protects(file.identity)
        and (file.continues(trace.file) or file.has_same_contents(trace.file))
    }
  }
}

// While the drawing is still there with as many names, no other file is drawn in by its contents or
// by where it lies.
pub spec fn leaves_copies_free(before: Reservation, after: Reservation, files: [File]) -> Bool {
  if every trace in before.traces { is_still_there(trace.file, files) } {
    every trace in after.traces { before.points_to(trace.file) }
  }
}

pub spec fn is_still_there(earlier: File, files: [File]) -> Bool {
  any file in files {
    file.continues(earlier) and file.paths().size >= earlier.paths().size
  }
}

// When a drawing has just vanished, a file that the last run didn't see is protected if it has the
// contents. So is one that's near, unless it's a reserved drawing's save. It makes no difference
// whether some other file had that name before.
pub spec fn protects_where_it_went(
  before: Reservation,
  after: Reservation,
  files: [File],
  listing: [File],
  reservations: [Reservation],
) -> Bool {
  every trace in before.traces {
    every file in files {
      if may_have_become(trace, file, files, listing, reservations) {
        after.protects(file.identity)
      }
    }
  }
}

pub spec fn may_have_become(
  trace: Trace,
  file: File,
  files: [File],
  listing: [File],
  reservations: [Reservation],
) -> Bool {
  opaque
  has_just_vanished(trace, files)
    and is_unseen(file, listing)
    and (file.has_same_contents(trace.file)
      or (lies_near(file, trace.file) and not continues_reserved(file, reservations)))
}

// Whatever has become of this reservation's drawing, it doesn't draw in another one that was saved
// with contents of its own.
pub spec fn leaves_saves_alone(
  before: Reservation,
  after: Reservation,
  reservations: [Reservation],
) -> Bool {
  every found in after.traces {
    if continues_reserved(found.file, reservations) {
      before.points_to(found.file)
        or any trace in before.traces { found.file.has_same_contents(trace.file) }
    }
  }
}

pub spec fn has_just_vanished(trace: Trace, files: [File]) -> Bool {
  not trace.is_missing
    and (any name in trace.file.names { not name.is_symlink })
    and every file in files { not file.continues(trace.file) }
}

pub spec fn is_unseen(file: File, listing: [File]) -> Bool {
  opaque
  every earlier in listing { not file.identity.matches(earlier.identity) }
}

pub spec fn lies_near(file: File, earlier: File) -> Bool {
  any name in file.names {
    any gone in earlier.names { not gone.is_symlink and name.is_near(gone) }
  }
}

pub spec fn continues_reserved(file: File, reservations: [Reservation]) -> Bool {
  opaque
  any each in reservations {
    any trace in each.traces { not trace.is_missing and file.continues(trace.file) }
  }
}
