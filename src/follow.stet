// Works out which of today's files a reservation has to protect. This file makes its traces, and
// each other job has a part in follow/.
part follow/candidates
part follow/losses
part follow/parting
part follow/promises
part follow/remarks
part follow/scene
part follow/watching

import ./catalog { Catalog }
import ./files { Digest, File, Identity, Inode, Name, Time }
import ./moves { Departures, is_anothers_move }
import ./reservation { Change, Reservation, Trace }
import ./watch { Watch, WatchedName }

// Nothing here ever chooses between two files. Each one that fits gets a trace, and a trace that no
// file continues is kept, in case its file comes back.
pub fn follow(before: Reservation, scene: Scene) -> Reservation {
  claim result.number == before.number and result.holder == before.holder
  claim follows_its_own(before, result, scene.catalog.files, scene.watch)
  claim weighs_new_files(before, result, scene.catalog.files, scene.listing, scene.reservations)

  files = scene.catalog.files
  positions = fitting(before, scene)
  missing = missing_traces(before, scene)
  is_in_doubt = positions.size + missing.size > 1
  present = present_traces(before, scene, positions, is_in_doubt)

  prove every file in files {
    if fits(before, file, scene) {
      any found in present { found.file == file and not found.is_missing }
    }
  }

  prove every found in present {
    not found.is_missing and files.has(found.file) and fits(before, found.file, scene)
  }

  prove every trace in before.traces {
    every file in files {
      if is_finished_move(trace, file, files) and not was_reserved(file, scene.reservations) {
        is_lookalike(trace, file, scene)
      }
    }
  }

  prove every trace in before.traces {
    every file in files {
      if is_behind_a_backup(trace, file, files, scene.listing, scene.reservations) {
        is_lookalike(trace, file, scene)
      }
    }
  }

  prove every trace in before.traces {
    if is_still_there(trace.file, files) { not has_fewer_names(trace.file, files) }
  } by {
    // This is why a drawing that's still there has no lookalikes, and so leaves its copies free.
    plain_cases_of_fewer_names(trace.file, files)
  }

  traces = present + missing
  prove every i, saved in files {
    every j, other in files {
      if i != j and were_linked(saved, other, before) { has_linked_pair(before, present) }
    }
  } by {
    // Each of the two has a trace of its own.
    prove any first, at in positions { at == i and present[first].file == saved }
    prove any second, at in positions { at == j and present[second].file == other }
  }

  is_split = is_in_doubt and (before.is_split or finds_split(before, present))
  after = Reservation {
    ..before,
    traces,
    watched: names_to_watch(before, traces, scene.watch),
    is_split,
    former: former_files(before, traces),
  }

  // The prover needs a long search for this promise if it takes it together with the others.
  prove leaves_copies_free(before, after, files, scene.listing)
  after
}

fn former_files(before: Reservation, traces: [Trace]) -> List<Identity> {
  claim forgets_no_file(before, traces, result)

  current = Set.of(traces.map(trace => trace.file.identity))
  known = before.former + before.traces.map(trace => trace.file.identity)
  known.filter(identity => identity.born is not none and not current.has(identity))
}

// Returns a trace of the file at each of these positions.
fn present_traces(
  before: Reservation,
  scene: Scene,
  positions: [Size],
  is_in_doubt: Bool,
) -> List<Trace> {
  claim result.size == positions.size
  claim every i, at in positions {
    result[i].file == scene.catalog.files[at] and not result[i].is_missing
  }

  claim every found in result { is_marked_rightly(found, before, is_in_doubt) }

  files = scene.catalog.files
  by_inode = before.traces.group_by(trace => trace.file.identity.inode)
  prove is_index_of(by_inode, before.traces)
  positions.map(at => Trace {
    file: files[at],
    change: latest_change(before, by_inode, at, scene),
    is_guess: is_in_doubt and is_guessed(before, by_inode, files[at]),
  })
}

spec fn is_index_of(by_inode: Map<Inode, List<Trace>>, traces: [Trace]) -> Bool {
  (every trace in traces {
    by_inode.get(trace.file.identity.inode) is some(listed) and listed.has(trace)
  })
    and every _, listed in by_inode {
      every trace in listed { traces.has(trace) }
    }
}

// Returns the traces that no file continues, or has taken over by its contents.
fn missing_traces(before: Reservation, scene: Scene) -> List<Trace> {
  claim every found in result {
    found.is_missing
      and (any trace in before.traces {
        trace.file == found.file and trace.is_guess == found.is_guess
      })
      and every file in scene.catalog.files { not file.continues(found.file) }
  }

  claim every trace in before.traces {
    (any found in result { found.file == trace.file }) or any file in scene.catalog.files {
      fits(before, file, scene)
        and (file.continues(trace.file)
          or (file.has_same_contents(trace.file) and is_unseen(file, scene.listing)))
    }
  }

  spec files = scene.catalog.files
  prove every trace in before.traces {
    if not scene.catalog.successors(trace.file).is_empty() {
      any file in files { file.continues(trace.file) and fits(before, file, scene) }
    }
  }

  before.traces
    .filter(
      trace => scene.catalog.successors(trace.file).is_empty()
        and not has_moved_by_copy(trace, scene)
    )
    .map(trace => Trace { ..trace, is_missing: true })
}

fn is_guessed(before: Reservation, by_inode: Map<Inode, List<Trace>>, file: File) -> Bool {
  claim if is_index_of(by_inode, before.traces) {
    is_marked_rightly(Trace { file, is_guess: result }, before, true)
  }

  if trace_of(file.identity, by_inode) is some(same) { return same.is_guess }
  not before.traces.any(trace => file.continues(trace.file))
    and not before.former.has(file.identity)
}

fn trace_of(identity: Identity, by_inode: Map<Inode, List<Trace>>) -> read Trace? {
  (try by_inode.get(identity.inode)).first_where(trace => trace.file.identity.matches(identity))
}
