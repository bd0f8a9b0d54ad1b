// Chooses the names that a reservation watches until the next run.
part of follow

// A name is only given up once it has surely been vacant for longer than a save takes. Until then,
// nobody knows when a file that's there arrived.
fn names_to_watch(before: Reservation, traces: [Trace], watch: Watch) -> List<WatchedName> {
  claim watches_lost_names(before, traces, result, watch)

  now = watch.now
  recent = before.watched.filter(entry => watch.keeps(entry))

  // A missing drawing keeps its names.
  missing = Set.of(traces.filter(trace => trace.is_missing).map(trace => trace.file))
  continued = before.traces.filter(trace => not missing.has(trace.file))

  lost = continued.flat_map(trace => watch_all(trace.file, now))
  prove every trace in continued {
    every name in trace.file.names { is_watched(lost, name, trace.file, now) }
  }

  prove every entry in lost {
    any trace in continued {
      any name in trace.file.names { is_new_watch(entry, name, trace.file, now) }
    }
  }

  prove every trace in before.traces {
    continued.has(trace) or any kept in traces { kept.is_missing and kept.file == trace.file }
  }

  still_vacant(recent + lost, traces)
}

// Leaves out the places that one of the reservation's files is in.
fn still_vacant(watched: [WatchedName], traces: [Trace]) -> List<WatchedName> {
  claim every entry in result { watched.has(entry) }
  claim every entry in watched { result.has(entry) or has_place(traces, entry.name) }

  names = traces.filter(trace => not trace.is_missing).flat_map(trace => trace.file.names)

  // Most names keep their paths, which spares them the search.
  paths = Set.of(names.map(name => name.path))
  watched.filter(entry => {
    not paths.has(entry.name.path) and not names.any(name => name.is_same_place(entry.name))
  })
}

// What to watch if the file has lost every name.
fn watch_all(file: File, now: Moment) -> List<WatchedName> {
  claim every name in file.names { is_watched(result, name, file, now) }
  claim every entry in result {
    any name in file.names { is_new_watch(entry, name, file, now) }
  }

  is_linked = file.paths().size > 1
  file.names.map(name => WatchedName { name, since: now, was_link: is_linked or name.is_symlink })
}
