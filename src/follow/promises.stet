// What `follow` promises. Only claims use these, and they're worded apart from its code. The first
// two list all of the promises, for both `follow` and `Registry.reconcile`, so add any new one
// there.
part of follow

// All that's promised whichever files are new.
pub spec fn follows_its_own(
  before: Reservation,
  after: Reservation,
  files: [File],
  watch: Watch,
) -> Bool {
  opaque
  protects_all_that_fit(before, after, files)
    and forgets_no_file(before, after.traces, after.former)
    and marks_guesses(before, after)
    and is_up_to_date(before, after, files)
    and watches_lost_names(before, after.traces, after.watched, watch)
    and notices_splits(before, after, files)
}

// All that's promised of the files that `listing` doesn't have, and of those that it has.
pub spec fn weighs_new_files(
  before: Reservation,
  after: Reservation,
  files: [File],
  listing: [File],
  reservations: [Reservation],
) -> Bool {
  opaque
  keeps_every_candidate(before, after, files, listing)
    and leaves_copies_free(before, after, files, listing)
    and protects_where_it_went(before, after, files, listing, reservations)
    and sees_past_backups(before, after, files, listing, reservations)
    and draws_in_nothing_else(before, after, files, listing, reservations)
    and leaves_saves_alone(before, after, reservations)
    and keeps_moves_apart(before, after, files, listing)
    and follows_moves(before, after, files, reservations)
}

// Every file that has the drawing's identity or one of its names is protected, however many do.
pub spec fn protects_all_that_fit(before: Reservation, after: Reservation, files: [File]) -> Bool {
  every file in files {
    if before.points_to(file) { after.protects(file.identity) }
  }
}

// A protected file stays so, unless it's handed on to one with its identity or its name, or to a
// new one with its contents.
pub spec fn keeps_every_candidate(
  before: Reservation,
  after: Reservation,
  files: [File],
  listing: [File],
) -> Bool {
  every trace in before.traces {
    after.protects(trace.file.identity) or any file in files {
      after.protects(file.identity)
        and (file.continues(trace.file)
          or (file.has_same_contents(trace.file) and is_unseen(file, listing)))
    }
  }
}

// A file that's been handed on from is still known, so it's protected again if it comes back. No
// other file is, and nor is an inode without a time of birth, which any new file might get.
pub spec fn forgets_no_file(before: Reservation, traces: [Trace], former: [Identity]) -> Bool {
  every identity: Identity {
    former.has(identity)
      == (identity.born is not none
        and (before.former.has(identity) or is_traced(before.traces, identity))
        and not is_traced(traces, identity))
  }
}

spec fn is_traced(traces: [Trace], identity: Identity) -> Bool {
  any trace in traces { trace.file.identity == identity }
}

// Each protected file is recorded as it is now, so that its next save is followed under whatever
// names it has. A file is only called missing if nothing continues it, and keeps its last record.
pub spec fn is_up_to_date(before: Reservation, after: Reservation, files: [File]) -> Bool {
  (every file in files {
    if before.points_to(file) {
      any found in after.traces { found.file == file and not found.is_missing }
    }
  })
    and every found in after.traces {
      if found.is_missing {
        (any trace in before.traces { trace.file == found.file })
          and every file in files { not file.continues(found.file) }
      } else {
        files.has(found.file)
      }
    }
}

// No name is forgotten until it has surely been vacant for a minute, and none is watched for
// longer.
pub spec fn watches_lost_names(
  before: Reservation,
  traces: [Trace],
  watched: [WatchedName],
  watch: Watch,
) -> Bool {
  (every trace in before.traces {
    (any kept in traces { kept.is_missing and kept.file == trace.file })
      or every name in trace.file.names {
        has_place(traces, name) or is_watched(watched, name, trace.file, watch.now)
      }
  })
    and (every entry in before.watched {
      is_long_vacant(entry, watch) or has_place(traces, entry.name) or watched.has(entry)
    })
    and every entry in watched {
      (before.watched.has(entry) and not is_long_vacant(entry, watch))
        or any trace in before.traces {
          any name in trace.file.names { is_new_watch(entry, name, trace.file, watch.now) }
        }
    }
}

spec fn is_long_vacant(entry: WatchedName, watch: Watch) -> Bool {
  watch.now - entry.since >= 1m and not watch.unsettled.has(entry.name)
}

spec fn has_place(traces: [Trace], place: Name) -> Bool {
  any trace in traces {
    not trace.is_missing and any name in trace.file.names { name.is_same_place(place) }
  }
}

spec fn is_watched(watched: [WatchedName], name: Name, file: File, since: Moment) -> Bool {
  any entry in watched { is_new_watch(entry, name, file, since) }
}

spec fn is_new_watch(entry: WatchedName, name: Name, file: File, since: Moment) -> Bool {
  entry.name == name and entry.since == since and entry.was_link == is_link(name, file)
}

// While the drawing is still there with as many names, no other file is drawn in by its contents or
// by where it lies. If it has left a gap, that still holds for plain copies and older files.
pub spec fn leaves_copies_free(
  before: Reservation,
  after: Reservation,
  files: [File],
  listing: [File],
) -> Bool {
  if every trace in before.traces { is_still_there(trace.file, files) } {
    every found in after.traces {
      before.points_to(found.file)
        or (is_unseen(found.file, listing) and any trace in before.traces {
          has_gap(trace.file, files) and not is_copy_with_own_time(found.file, trace.file)
        })
    }
  }
}

spec fn is_copy_with_own_time(file: File, drawing: File) -> Bool {
  file.has_same_contents(drawing)
    and file.modified is some(mine)
    and drawing.modified is some(theirs)
    and mine != theirs
}

pub spec fn is_still_there(earlier: File, files: [File]) -> Bool {
  any file in files {
    file.continues(earlier) and hard_links(file) >= hard_links(earlier)
  }
}

// When a drawing has lost a name, or all of them, every file that it may have become is protected.
pub spec fn protects_where_it_went(
  before: Reservation,
  after: Reservation,
  files: [File],
  listing: [File],
  reservations: [Reservation],
) -> Bool {
  every trace in before.traces {
    every file in files {
      if may_have_become(trace, file, files, listing, reservations) {
        after.protects(file.identity)
      }
    }
  }
}

// Nothing else is drawn in, whichever of the reservation's files are missing or have lost a name.
pub spec fn draws_in_nothing_else(
  before: Reservation,
  after: Reservation,
  files: [File],
  listing: [File],
  reservations: [Reservation],
) -> Bool {
  every found in after.traces {
    before.points_to(found.file) or any trace in before.traces {
      may_have_become(trace, found.file, files, listing, reservations)
    }
  }
}

// Only a drawing with fewer names, or with a gap, may have become another file.
pub spec fn may_have_become(
  trace: Trace,
  file: File,
  files: [File],
  listing: [File],
  reservations: [Reservation],
) -> Bool {
  opaque
  if has_fewer_names(trace.file, files) {
    is_new_lookalike(trace, file, files, listing, reservations)
      or is_early_copy(trace, file, listing, reservations)
  } else {
    may_have_left_a_backup(trace, file, files, listing, reservations)
  }
}

// Beside a gap, only a new file counts, and not if it's a plain copy or another file's move.
spec fn may_have_left_a_backup(
  trace: Trace,
  file: File,
  files: [File],
  listing: [File],
  reservations: [Reservation],
) -> Bool {
  not trace.is_missing
    and is_unseen(file, listing)
    and not is_copy_of_either(file, trace.file, files)
    and not (file.differs_from(trace.file)
      and is_anothers_move(file, trace.file.identity, files, listing))
    and any gone in trace.file.names {
      is_gap(gone, trace.file, files)
        and (file.has_same_contents(trace.file)
          or (not continues_reserved(file, reservations)
            and any name in file.names { name.is_near(gone) }))
    }
}

// It's a plain copy of the drawing as it was last seen, or else as it is now.
spec fn is_copy_of_either(file: File, drawing: File, files: [File]) -> Bool {
  if file.has_same_contents(drawing) {
    file.differs_from(drawing)
  } else {
    any own in files {
      own.identity == drawing.identity and file.has_same_contents(own) and file.differs_from(own)
    }
  }
}

// A file that the last run didn't see counts if it's alike or near. It makes no difference whether
// some other file had its name before. If the drawing was already missing, only contents count, and
// only if no copy of it was there. Another file's move doesn't count, unless nothing tells it apart
// from the drawing. Nor does a copy of a drawing that's under an ignored name, unless it may be its
// move.
spec fn is_new_lookalike(
  trace: Trace,
  file: File,
  files: [File],
  listing: [File],
  reservations: [Reservation],
) -> Bool {
  is_unseen(file, listing)
    and not (is_anothers_move(file, trace.file.identity, files, listing)
      and file.differs_from(trace.file))
    and not (trace.is_under_ignored_name
      and file.has_same_contents(trace.file)
      and (trace.is_missing or file.differs_from(trace.file)))
    and if trace.is_missing {
      file.has_same_contents(trace.file)
        and every earlier in listing { not earlier.has_same_contents(trace.file) }
    } else {
      is_alike_or_near(file, trace.file, files, reservations)
    }
}

// It has the drawing's contents, or is near a name that's gone and isn't a reserved drawing's save.
spec fn is_alike_or_near(
  file: File,
  drawing: File,
  files: [File],
  reservations: [Reservation],
) -> Bool {
  file.has_same_contents(drawing)
    or (lies_near(file, drawing, files) and not continues_reserved(file, reservations))
}

// A file that the last run saw beside the drawing counts if it now has the drawing's contents and
// time, and nobody had reserved it.
spec fn is_early_copy(
  trace: Trace,
  file: File,
  listing: [File],
  reservations: [Reservation],
) -> Bool {
  not trace.is_missing
    and not trace.is_under_ignored_name
    and not is_unseen(file, listing)
    and not was_reserved(file, reservations)
    and file.is_twin_of(trace.file)
}

pub spec fn was_reserved(file: File, reservations: [Reservation]) -> Bool {
  opaque
  any each in reservations {
    any trace in each.traces {
      not trace.is_guess and file.identity.matches(trace.file.identity)
    }
  }
}

// When a move that kept the time has just finished, the drawing is protected where it now is,
// whatever earlier runs saw of it, unless someone had reserved that file.
pub spec fn follows_moves(
  before: Reservation,
  after: Reservation,
  files: [File],
  reservations: [Reservation],
) -> Bool {
  every trace in before.traces {
    every file in files {
      if is_finished_move(trace, file, files) {
        after.protects(file.identity) or was_reserved(file, reservations)
      }
    }
  }
}

spec fn is_finished_move(trace: Trace, file: File, files: [File]) -> Bool {
  not trace.is_missing
    and not trace.is_under_ignored_name
    and has_fewer_names(trace.file, files)
    and file.has_same_contents(trace.file)
    and file.size == trace.file.size
    and trace.file.modified is not none
    and file.modified == trace.file.modified
}

// However many names with other endings a drawing has gained, they may all be backups. So if one of
// its own has gone, a new file that's clearly its move, or may be its save, is protected.
pub spec fn sees_past_backups(
  before: Reservation,
  after: Reservation,
  files: [File],
  listing: [File],
  reservations: [Reservation],
) -> Bool {
  every trace in before.traces {
    every file in files {
      if is_behind_a_backup(trace, file, files, listing, reservations) {
        after.protects(file.identity)
      }
    }
  }
}

spec fn is_behind_a_backup(
  trace: Trace,
  file: File,
  files: [File],
  listing: [File],
  reservations: [Reservation],
) -> Bool {
  opaque
  not trace.is_missing and is_unseen(file, listing) and any gone in trace.file.names {
    is_gap(gone, trace.file, files)
      and (is_exact_copy(file, trace.file)
        or is_save_near(file, gone, trace.file, files, listing, reservations))
  }
}

// It's a hard link of `earlier` that no file has now, and no name with its ending makes up for it.
pub spec fn is_gap(name: Name, earlier: File, files: [File]) -> Bool {
  not name.is_symlink and is_vacant(name, files) and has_fewer_with(name.ending(), earlier, files)
}

spec fn has_fewer_with(ending: Str, earlier: File, files: [File]) -> Bool {
  opaque
  files.sum(file => if file.continues(earlier) { links_with(file, ending) } else { 0 })
    < links_with(earlier, ending)
}

spec fn has_gap(earlier: File, files: [File]) -> Bool {
  any name in earlier.names { is_gap(name, earlier, files) }
}

spec fn is_exact_copy(file: File, drawing: File) -> Bool {
  file.has_same_contents(drawing)
    and file.size == drawing.size
    and file.modified == drawing.modified
}

// It has contents of its own, and isn't another drawing's move or a reserved one's save.
spec fn is_save_near(
  file: File,
  gone: Name,
  drawing: File,
  files: [File],
  listing: [File],
  reservations: [Reservation],
) -> Bool {
  not file.has_same_contents(drawing)
    and (every own in files {
      own.identity != drawing.identity or not file.has_same_contents(own)
    })
    and (any name in file.names { name.is_near(gone) })
    and not is_anothers_move(file, drawing.identity, files, listing)
    and not continues_reserved(file, reservations)
}

// A file that a reservation has followed by its identity or its name never becomes a guess. Any
// other is one, if there are several candidates.
pub spec fn marks_guesses(before: Reservation, after: Reservation) -> Bool {
  every found in after.traces { is_marked_rightly(found, before, after.is_in_doubt()) }
}

spec fn is_marked_rightly(found: Trace, before: Reservation, is_in_doubt: Bool) -> Bool {
  if before.former.has(found.file.identity)
      or any trace in before.traces { found.file.continues(trace.file) } {
    not found.is_guess or any trace in before.traces {
      trace.is_guess and trace.file.identity.matches(found.file.identity)
    }
  } else {
    found.is_guess == is_in_doubt
  }
}

// Whatever has become of this reservation's drawing, it doesn't draw in another one that was saved
// with contents of its own.
pub spec fn leaves_saves_alone(
  before: Reservation,
  after: Reservation,
  reservations: [Reservation],
) -> Bool {
  every found in after.traces {
    if continues_reserved(found.file, reservations) {
      before.points_to(found.file) or any trace in before.traces {
        found.file.has_same_contents(trace.file) or found.file.is_twin_of(trace.file)
      }
    }
  }
}

// Whatever has become of this reservation's drawing, another that has moved to a new disk stays out
// of it, unless it has landed on a name that the reservation knows or watches.
pub spec fn keeps_moves_apart(
  before: Reservation,
  after: Reservation,
  files: [File],
  listing: [File],
) -> Bool {
  every found in after.traces {
    if is_unseen(found.file, listing) and every trace in before.traces {
      is_anothers_move(found.file, trace.file.identity, files, listing)
        and found.file.differs_from(trace.file)
    } {
      before.points_to(found.file)
    }
  }
}

// Whether the files that continue a drawing have fewer hard links between them than it had.
pub spec fn has_fewer_names(earlier: File, files: [File]) -> Bool {
  opaque
  files.sum(file => if file.continues(earlier) { hard_links(file) } else { 0 })
    < hard_links(earlier)
}

spec fn hard_links(file: File) -> Int { links_with(file, none) }

// If no ending is given, they all count.
spec fn links_with(file: File, ending: Str?) -> Int {
  file.names.count(name => not name.is_symlink and (ending is none or ending == name.ending()))
}

// A drawing that has vanished altogether has fewer names, and one that's still there hasn't.
pub proof fn plain_cases_of_fewer_names(earlier: File, files: [File]) {
  claim if every file in files { not file.continues(earlier) } {
    has_fewer_names(earlier, files) == any name in earlier.names { not name.is_symlink }
  }

  claim if is_still_there(earlier, files) { not has_fewer_names(earlier, files) }
}

pub spec fn is_unseen(file: File, listing: [File]) -> Bool {
  opaque
  every earlier in listing { not file.identity.matches(earlier.identity) }
}

// Whether the file is near a hard link of `earlier` that no file has now.
pub spec fn lies_near(file: File, earlier: File, files: [File]) -> Bool {
  any name in file.names {
    any gone in earlier.names {
      not gone.is_symlink and is_vacant(gone, files) and name.is_near(gone)
    }
  }
}

spec fn is_vacant(name: Name, files: [File]) -> Bool {
  every file in files { not file.has_name(name) }
}

pub spec fn continues_reserved(file: File, reservations: [Reservation]) -> Bool {
  opaque
  any each in reservations {
    any trace in each.traces { not trace.is_missing and file.continues(trace.file) }
  }
}

// When names that were linked lead to two files, the reservation is marked as split. It stays so
// for as long as it's in doubt, and a drawing that had no link is never marked.
pub spec fn notices_splits(before: Reservation, after: Reservation, files: [File]) -> Bool {
  (every i, saved in files {
    every j, other in files {
      if i != j and were_linked(saved, other, before) { after.is_split and not after.is_missing() }
    }
  })
    and (if before.is_split {
      after.is_split == after.is_in_doubt()
    } else {
      had_a_link(before) or not after.is_split
    })
}

// Both come of one hard-linked drawing, or `saved` has replaced a symbolic link to the other, or it
// has arrived where the last run found a link gone.
spec fn were_linked(saved: File, other: File, before: Reservation) -> Bool {
  (any trace in before.traces {
    saved.continues(trace.file)
      and other.continues(trace.file)
      and (hard_links(trace.file) > 1
        or any name in trace.file.names { name.is_symlink and saved.has_name(name) })
  })
    or ((any entry in before.watched { entry.was_link and saved.has_name(entry.name) })
      and (every trace in before.traces { trace.is_missing or not saved.continues(trace.file) })
      and before.points_to(other))
}

spec fn had_a_link(reservation: Reservation) -> Bool {
  (any trace in reservation.traces {
    any name in trace.file.names { is_link(name, trace.file) }
  }) or any entry in reservation.watched { entry.was_link }
}

spec fn is_link(name: Name, file: File) -> Bool { name.is_symlink or hard_links(file) > 1 }
