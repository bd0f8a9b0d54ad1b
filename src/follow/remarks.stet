// Works out what `status` says has happened to a file. No protection depends on this.
part of follow

// `by_inode` has the reservation's traces.
fn latest_change(
  before: Reservation,
  by_inode: Map<Inode, List<Trace>>,
  at: Size,
  scene: Scene,
) -> Change? {
  file = scene.catalog.files[at]
  same = trace_of(file.identity, by_inode) else {
    if before.former.has(file.identity) { return :returned }
    if before.points_to(file) { return :replaced }
    if not scene.is_new(at) { return none }
    for trace in before.traces {
      if not file.has_same_contents(trace.file) { continue }
      gone = trace.file.names.first_where(
        name => not name.is_symlink and not scene.catalog.has_path(name.path)
      ) else continue
      return :moved_to(file.path(), from: gone.path)
    }

    return :appeared
  }

  if rename(same.file, file, scene.catalog) is some(change) { return change }
  change = match try same.change {
    :moved(from) => Change.moved_to(same.file.path(), from)
    other => other
  }

  if change is :moved_to(path, _) and not file.paths().has(path) { none } else { change }
}

// If the file has lost one path and gained another, that's a move. A save may have taken one of the
// lost paths, so a vacant one is likelier, unless it's in another folder.
fn rename(earlier: File, file: File, catalog: Catalog) -> Change? {
  (had, has) = (Set.of(earlier.paths()), Set.of(file.paths()))
  to = try file.names.first_where(name => not name.is_symlink and not had.has(name.path))
  lost = earlier.names.filter(name => not name.is_symlink and not has.has(name.path))
  from = try lost.min_by(name => (not name.folder.matches(to.folder), catalog.has_path(name.path)))
  :moved_to(to.path, from: from.path)
}
