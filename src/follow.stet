// Works out which of today's files a reservation has to protect.
part promises

import ./catalog { Catalog }
import ./files { Digest, File, Identity, Inode, Name, Time }
import ./moves { Departures, is_anothers_move }
import ./reservation { Change, Reservation, Trace }
import ./watch { Watch, WatchedName }

// The folders as they are now, set beside the last run's listing.
pub type Scene {
  pub readonly catalog: read Catalog,
  pub readonly listing: [File],
  pub readonly reservations: [Reservation],  // as the last run left them
  newcomers: List<Size>,  // the files whose identity the listing doesn't have, in order
  reserved: Set<Size>,  // the files that continue a reserved one, as its save does
  known_digests: Set<Digest>,  // the contents that the listing has
  departures: Departures,  // the files that a newcomer may be the move of
  bystanders: Map<Time?, List<Size>>,  // the files that aren't new or reserved, by their times
  pub readonly watch: read Watch,
}
  claim every at in @newcomers { at < @catalog.files.size }
  claim every at, file in @catalog.files { @newcomers.has(at) == is_unseen(file, @listing) }
  claim every at, file in @catalog.files {
    @reserved.has(at) == continues_reserved(file, @reservations)
  }
  claim every digest: Digest {
    @known_digests.has(digest) == any earlier in @listing { earlier.digest == digest }
  }
  claim every _, listed in @bystanders {
    every at in listed { at < @catalog.files.size }
  }
  claim every at, file in @catalog.files {
    (@bystanders.get(file.modified) is some(listed) and listed.has(at))
      == (not is_unseen(file, @listing) and not was_reserved(file, @reservations))
  }
  claim @departures.listing == @listing and @departures.files == @catalog.files
  claim every at in @newcomers {
    if @catalog.files[at].modified is some(time) { @departures.times.has(time) }
  }

pub fn Scene.new(
  catalog: Catalog,
  listing: [File],
  reservations: [Reservation],
  watch: Watch,
) -> Scene {
  claim result.catalog.files == catalog.files and identical(result.watch, watch)
  claim result.listing == listing and result.reservations == reservations

  present = reservations.flat_map(each => each.traces.filter(trace => not trace.is_missing))
  reserved = continuations(present, catalog)
  known_digests = Set.of(listing.filter_map(file => file.digest))
  newcomers = catalog.newcomers(listing)
  new_times = Set.of(newcomers.filter_map(at => catalog.files[at].modified))
  Scene {
    catalog,
    listing,
    reservations,
    bystanders: bystanders(catalog, newcomers, reservations),
    newcomers,
    reserved,
    known_digests,
    departures: Departures(listing, catalog, new_times),
    watch,
  }
}

fn Scene.is_new(self, at: Size) -> Bool {
  @newcomers.get(@newcomers.partition_point(each => each < at)) == at
}

// The positions of the files that continue any of these traces.
fn continuations(traces: [Trace], catalog: Catalog) -> Set<Size> {
  claim every at, file in catalog.files {
    result.has(at) == any trace in traces { file.continues(trace.file) }
  }

  Set.of(traces.flat_map(trace => catalog.successors(trace.file)))
}

fn bystanders(
  catalog: Catalog,
  newcomers: [Size],
  reservations: [Reservation],
) -> Map<Time?, List<Size>> {
  claim every _, listed in result {
    every at in listed { at < catalog.files.size }
  }

  claim every at, file in catalog.files {
    (result.get(file.modified) is some(listed) and listed.has(at))
      == (not newcomers.has(at) and not was_reserved(file, reservations))
  }

  reserved = reservations.flat_map(each => each.traces.filter(trace => not trace.is_guess))
  new = Set.of(newcomers)
  unreserved = catalog.newcomers(reserved.map(trace => trace.file))
  unreserved.filter(at => not new.has(at)).group_by(at => catalog.files[at].modified)
}

// Nothing here ever chooses between two files. Each one that fits gets a trace, and a trace that no
// file continues is kept, in case its file comes back.
pub fn follow(before: Reservation, scene: Scene) -> Reservation {
  claim result.number == before.number and result.holder == before.holder
  claim protects_all_that_fit(before, result, scene.catalog.files)
  claim keeps_every_candidate(before, result, scene.catalog.files, scene.listing)
  claim forgets_no_file(before, result.traces, result.former)
  claim is_up_to_date(before, result, scene.catalog.files)
  claim watches_lost_names(before, result.traces, result.watched, scene.watch)
  claim leaves_copies_free(before, result, scene.catalog.files, scene.listing)
  claim protects_where_it_went(
    before, result, scene.catalog.files, scene.listing, scene.reservations,
  )
  claim draws_in_nothing_else(
    before, result, scene.catalog.files, scene.listing, scene.reservations,
  )
  claim leaves_saves_alone(before, result, scene.reservations)
  claim keeps_moves_apart(before, result, scene.catalog.files, scene.listing)
  claim follows_moves(before, result, scene.catalog.files, scene.reservations)
  claim sees_past_backups(before, result, scene.catalog.files, scene.listing, scene.reservations)
  claim marks_guesses(before, result)
  claim notices_splits(before, result, scene.catalog.files)

  files = scene.catalog.files
  positions = fitting(before, scene)
  missing = missing_traces(before, scene)
  is_in_doubt = positions.size + missing.size > 1
  present = present_traces(before, scene, positions, is_in_doubt)

  prove every file in files {
    if fits(before, file, scene) {
      any found in present { found.file == file and not found.is_missing }
    }
  }

  prove every found in present {
    not found.is_missing and files.has(found.file) and fits(before, found.file, scene)
  }

  prove every trace in before.traces {
    every file in files {
      if is_finished_move(trace, file, files) and not was_reserved(file, scene.reservations) {
        is_lookalike(trace, file, scene)
      }
    }
  }

  prove every trace in before.traces {
    every file in files {
      if is_behind_a_backup(trace, file, files, scene.listing, scene.reservations) {
        is_lookalike(trace, file, scene)
      }
    }
  }

  prove every trace in before.traces {
    if is_still_there(trace.file, files) { not has_fewer_names(trace.file, files) }
  } by {
    // This is why a drawing that's still there has no lookalikes, and so leaves its copies free.
    plain_cases_of_fewer_names(trace.file, files)
  }

  traces = present + missing
  prove every i, saved in files {
    every j, other in files {
      if i != j and were_linked(saved, other, before) { has_linked_pair(before, present) }
    }
  } by {
    // Each of the two has a trace of its own.
    prove any first, at in positions { at == i and present[first].file == saved }
    prove any second, at in positions { at == j and present[second].file == other }
  }

  is_split = is_in_doubt and (before.is_split or finds_split(before, present))
  Reservation {
    ..before,
    traces,
    watched: names_to_watch(before, traces, scene.watch),
    is_split,
    former: former_files(before, traces),
  }
}

fn former_files(before: Reservation, traces: [Trace]) -> List<Identity> {
  claim forgets_no_file(before, traces, result)

  current = Set.of(traces.map(trace => trace.file.identity))
  known = before.former + before.traces.map(trace => trace.file.identity)
  known.filter(identity => identity.born is not none and not current.has(identity))
}

// Returns a trace of the file at each of these positions.
fn present_traces(
  before: Reservation,
  scene: Scene,
  positions: [Size],
  is_in_doubt: Bool,
) -> List<Trace> {
  claim result.size == positions.size
  claim every i, at in positions {
    result[i].file == scene.catalog.files[at] and not result[i].is_missing
  }

  claim every found in result { is_marked_rightly(found, before, is_in_doubt) }

  files = scene.catalog.files
  by_inode = before.traces.group_by(trace => trace.file.identity.inode)
  prove is_index_of(by_inode, before.traces)
  positions.map(at => Trace {
    file: files[at],
    change: latest_change(before, by_inode, at, scene),
    is_guess: is_in_doubt and is_guessed(before, by_inode, files[at]),
  })
}

spec fn is_index_of(by_inode: Map<Inode, List<Trace>>, traces: [Trace]) -> Bool {
  (every trace in traces {
    by_inode.get(trace.file.identity.inode) is some(listed) and listed.has(trace)
  })
    and every _, listed in by_inode {
      every trace in listed { traces.has(trace) }
    }
}

// Returns the traces that no file continues, or has taken over by its contents.
fn missing_traces(before: Reservation, scene: Scene) -> List<Trace> {
  claim every found in result {
    found.is_missing
      and (any trace in before.traces {
        trace.file == found.file and trace.is_guess == found.is_guess
      })
      and every file in scene.catalog.files { not file.continues(found.file) }
  }

  claim every trace in before.traces {
    (any found in result { found.file == trace.file }) or any file in scene.catalog.files {
      fits(before, file, scene)
        and (file.continues(trace.file)
          or (file.has_same_contents(trace.file) and is_unseen(file, scene.listing)))
    }
  }

  spec files = scene.catalog.files
  prove every trace in before.traces {
    if not scene.catalog.successors(trace.file).is_empty() {
      any file in files { file.continues(trace.file) and fits(before, file, scene) }
    }
  }

  before.traces
    .filter(
      trace => scene.catalog.successors(trace.file).is_empty()
        and not has_moved_by_copy(trace, scene)
    )
    .map(trace => Trace { ..trace, is_missing: true })
}

// Returns the positions of the files that the reservation's evidence fits.
fn fitting(before: Reservation, scene: Scene) -> List<Size> {
  claim every at in result { at < scene.catalog.files.size }
  claim every at, file in scene.catalog.files { result.has(at) == fits(before, file, scene) }

  catalog = scene.catalog
  var positions = Set<Size>()
  for done, trace in before.traces {
    invariant every at in positions { at < catalog.files.size }
    invariant every at, file in catalog.files {
      positions.has(at) == any i in 0..done {
        file.continues(before.traces[i].file) or is_lookalike(before.traces[i], file, scene)
      }
    }

    positions.extend(catalog.successors(trace.file))
    positions.extend(lookalikes(trace, scene))
  }

  for done, entry in before.watched {
    invariant every at in positions { at < catalog.files.size }
    invariant every at, file in catalog.files {
      positions.has(at)
        == ((any trace in before.traces {
          file.continues(trace.file) or is_lookalike(trace, file, scene)
        }) or any i in 0..done { file.has_name(before.watched[i].name) })
    }

    positions.extend(catalog.with_name(entry.name))
  }

  for done, identity in before.former {
    invariant every at in positions { at < catalog.files.size }
    invariant every at, file in catalog.files {
      positions.has(at)
        == ((any trace in before.traces {
          file.continues(trace.file) or is_lookalike(trace, file, scene)
        })
          or (any entry in before.watched { file.has_name(entry.name) })
          or any i in 0..done { file.identity == before.former[i] })
    }

    positions.extend(catalog.with_identity(identity))
  }

  positions.keys()
}

spec fn fits(before: Reservation, file: File, scene: Scene) -> Bool {
  before.points_to(file) or any trace in before.traces { is_lookalike(trace, file, scene) }
}

spec fn is_lookalike(trace: Trace, file: File, scene: Scene) -> Bool {
  may_have_become(trace, file, scene.catalog.files, scene.listing, scene.reservations)
}

// When a name vanishes, these are the files that the drawing could have become.
fn lookalikes(trace: Trace, scene: Scene) -> List<Size> {
  claim every at in result { at < scene.catalog.files.size }
  claim every at, file in scene.catalog.files { result.has(at) == is_lookalike(trace, file, scene) }

  if not has_lost_a_name(trace.file, scene.catalog) { return backed_up_lookalikes(trace, scene) }
  new_lookalikes(trace, scene) + early_copies(trace, scene)
}

// A drawing that has as many names may still have left one for a backup's.
fn backed_up_lookalikes(trace: Trace, scene: Scene) -> List<Size> {
  claim every at in result { at < scene.catalog.files.size }
  claim every at, file in scene.catalog.files {
    result.has(at)
      == may_have_left_a_backup(trace, file, scene.catalog.files, scene.listing, scene.reservations)
  }

  if trace.is_missing { return [] }
  vanished = gaps(trace.file, scene.catalog)
  if vanished.is_empty() { return [] }
  prove trace.file.names.has(vanished[0]) and is_gap(vanished[0], trace.file, scene.catalog.files)
  arrivals(trace.file, vanished, scene).filter(at => {
    file = scene.catalog.files[at]
    not is_plain_copy(file, trace.file, scene.catalog)
      and not scene.has_other_source(file, trace.file)
  })
}

// The drawing's own file may have been edited in place before it was copied.
fn is_plain_copy(file: File, drawing: File, catalog: Catalog) -> Bool {
  claim result == is_copy_of_either(file, drawing, catalog.files)

  if file.has_same_contents(drawing) { return file.differs_from(drawing) }
  catalog.with_identity(drawing.identity).any(at => file.is_plain_copy_of(catalog.files[at]))
}

// The vacant hard links that no name with their own ending makes up for.
pub fn gaps(earlier: File, catalog: Catalog) -> List<Name> {
  claim every name in result {
    earlier.names.has(name) and is_gap(name, earlier, catalog.files)
  }

  claim every name in earlier.names {
    if is_gap(name, earlier, catalog.files) { result.has(name) }
  }

  // Most names keep their paths, or at least their endings, which spares them the search.
  left = earlier.names.filter(name => not name.is_symlink and not catalog.has_path(name.path))
  endings = Set.of(left.map(name => Text(name.ending())))
  short = Set.of(endings.keys().filter(ending => is_short_of(ending, earlier, catalog)))
  prove every name in left {
    short.has(name.ending()) == has_fewer_with(name.ending(), earlier, catalog.files)
  }

  vacant(left.filter(name => short.has(name.ending())), catalog)
}

fn is_short_of(ending: Str, earlier: File, catalog: Catalog) -> Bool {
  claim result == has_fewer_with(ending, earlier, catalog.files)

  remaining_links(earlier, catalog, ending) < earlier.count_links(ending)
}

// The last run may have come in the middle of a move, and taken the new file for a copy.
fn early_copies(trace: Trace, scene: Scene) -> List<Size> {
  claim every at in result { at < scene.catalog.files.size }
  claim every at, file in scene.catalog.files {
    result.has(at) == is_early_copy(trace, file, scene.listing, scene.reservations)
  }

  if trace.is_missing or trace.is_under_ignored_name { return [] }
  of_its_time = scene.bystanders.get(trace.file.modified) else return []
  of_its_time.filter(at => scene.catalog.files[at].is_twin_of(trace.file))
}

// Another file's move is left out, and so is a copy of a drawing that's under an ignored name,
// unless that may be its move.
fn new_lookalikes(trace: Trace, scene: Scene) -> List<Size> {
  claim every at in result { at < scene.catalog.files.size }
  claim every at, file in scene.catalog.files {
    result.has(at)
      == is_new_lookalike(trace, file, scene.catalog.files, scene.listing, scene.reservations)
  }

  suspects = if trace.is_missing {
    restorations(trace.file, scene)
  } else {
    arrivals(trace.file, vacant(trace.file.names, scene.catalog), scene)
  }

  suspects.filter(at => {
    file = scene.catalog.files[at]
    is_copy = if trace.is_missing {
      file.has_same_contents(trace.file)
    } else {
      file.is_plain_copy_of(trace.file)
    }

    not (trace.is_under_ignored_name and is_copy) and not scene.has_other_source(file, trace.file)
  })
}

// Whether it looks like another file's move, and something tells it apart from the drawing.
fn Scene.has_other_source(self, file: File, drawing: File) -> Bool {
  file.differs_from(drawing) and @departures.explain(file, drawing.identity)
}

// The hard links among these that no file has now.
fn vacant(names: [Name], catalog: Catalog) -> List<Name> {
  claim every name in result {
    names.has(name) and not name.is_symlink and is_vacant(name, catalog.files)
  }

  claim every name in names {
    if not name.is_symlink and is_vacant(name, catalog.files) { result.has(name) }
  }

  names.filter(name => not name.is_symlink and catalog.with_name(name).is_empty())
}

// The new files that may be a drawing which has just lost these names. A move to another disk keeps
// its contents. A rename and then a save keeps nothing, but is probably near. A file that has
// replaced a reserved drawing is taken for its save, so being near isn't enough.
fn arrivals(drawing: File, vanished: [Name], scene: Scene) -> List<Size> {
  claim every at in result { at < scene.catalog.files.size }
  claim every at, file in scene.catalog.files {
    result.has(at)
      == (is_unseen(file, scene.listing)
        and (file.has_same_contents(drawing)
          or (not continues_reserved(file, scene.reservations) and any name in file.names {
            any gone in vanished { name.is_near(gone) }
          })))
  }

  scene.newcomers.filter(at => {
    file = scene.catalog.files[at]
    file.has_same_contents(drawing)
      or (file.names.any(name => vanished.any(gone => name.is_near(gone)))
        and not scene.reserved.has(at))
  })
}

// A file that brings back a missing drawing's contents may be that drawing. But if a copy has been
// there all along, it's a copy of that.
fn restorations(missing: File, scene: Scene) -> List<Size> {
  if missing.digest is some(digest) and scene.known_digests.has(digest) { return [] }
  scene.newcomers.filter(at => scene.catalog.files[at].has_same_contents(missing))
}

// Whether a drawing that's gone was last seen just before a file with its contents arrived. One
// that arrived sooner or later is less sure, and leaves the drawing missing.
fn has_moved_by_copy(trace: Trace, scene: Scene) -> Bool {
  claim result
    == (not trace.is_missing
      and has_fewer_names(trace.file, scene.catalog.files)
      and any file in scene.catalog.files {
        is_lookalike(trace, file, scene)
          and is_unseen(file, scene.listing)
          and file.has_same_contents(trace.file)
      })

  not trace.is_missing
    and has_lost_a_name(trace.file, scene.catalog)
    and new_lookalikes(trace, scene)
      .any(at => scene.catalog.files[at].has_same_contents(trace.file))
}

// Whether any of its files has lost a name. If none has, it makes no difference which files are
// new.
pub fn is_astray(reservation: Reservation, catalog: Catalog) -> Bool {
  reservation.traces.any(trace => {
    has_lost_a_name(trace.file, catalog) or not gaps(trace.file, catalog).is_empty()
  })
}

// A rename loses none, since it gives the file another.
fn has_lost_a_name(earlier: File, catalog: Catalog) -> Bool {
  claim result == has_fewer_names(earlier, catalog.files)

  remaining_links(earlier, catalog) < earlier.count_links()
}

// How many hard links the files that continue `earlier` have between them, or how many with this
// ending.
pub fn remaining_links(earlier: File, catalog: Catalog, ending: Str? = none) -> Int {
  claim result
    == catalog.files.sum(file => if file.continues(earlier) { links_with(file, ending) } else { 0 })

  successors = Set.of(catalog.successors(earlier)).keys()
  counts = successors.map(at => catalog.files[at].count_links(ending))
  spec links =
    catalog.files.map(file => if file.continues(earlier) { links_with(file, ending) } else { 0 })
  proof sum_at_positions(links, successors)
  prove counts == successors.map(at => links[at])

  counts.sum()
}

// A total can be added up from a list of the places where it isn't 0.
proof fn sum_at_positions(numbers: [Int], positions: [Size]) {
  require every at in positions { at < numbers.size }
  require every i, first in positions {
    every j, second in positions { i == j or first != second }
  }

  require every at, number in numbers { number == 0 or positions.has(at) }
  claim positions.sum(at => numbers[at]) == numbers.sum()
  decreases positions.size

  if positions.last() is some(last) {
    rest = positions[..positions.size - 1]
    others = numbers.with_item_at(last, 0)
    sum_at_positions(others, rest)
  }
}

// A name is only given up once it has surely been vacant for longer than a save takes. Until then,
// nobody knows when a file that's there arrived.
fn names_to_watch(before: Reservation, traces: [Trace], watch: Watch) -> List<WatchedName> {
  claim watches_lost_names(before, traces, result, watch)

  now = watch.now
  recent = before.watched.filter(entry => watch.keeps(entry))

  // A missing drawing keeps its names.
  missing = Set.of(traces.filter(trace => trace.is_missing).map(trace => trace.file))
  continued = before.traces.filter(trace => not missing.has(trace.file))

  lost = continued.flat_map(trace => watch_all(trace.file, now))
  prove every trace in continued {
    every name in trace.file.names { is_watched(lost, name, trace.file, now) }
  }

  prove every entry in lost {
    any trace in continued {
      any name in trace.file.names { is_new_watch(entry, name, trace.file, now) }
    }
  }

  prove every trace in before.traces {
    continued.has(trace) or any kept in traces { kept.is_missing and kept.file == trace.file }
  }

  still_vacant(recent + lost, traces)
}

// Leaves out the places that one of the reservation's files is in.
fn still_vacant(watched: [WatchedName], traces: [Trace]) -> List<WatchedName> {
  claim every entry in result { watched.has(entry) }
  claim every entry in watched { result.has(entry) or has_place(traces, entry.name) }

  names = traces.filter(trace => not trace.is_missing).flat_map(trace => trace.file.names)

  // Most names keep their paths, which spares them the search.
  paths = Set.of(names.map(name => name.path))
  watched.filter(entry => {
    not paths.has(entry.name.path) and not names.any(name => name.is_same_place(entry.name))
  })
}

// What to watch if the file has lost every name.
fn watch_all(file: File, now: Moment) -> List<WatchedName> {
  claim every name in file.names { is_watched(result, name, file, now) }
  claim every entry in result {
    any name in file.names { is_new_watch(entry, name, file, now) }
  }

  is_linked = file.paths().size > 1
  file.names.map(name => WatchedName { name, since: now, was_link: is_linked or name.is_symlink })
}

// `by_inode` has the reservation's traces.
fn latest_change(
  before: Reservation,
  by_inode: Map<Inode, List<Trace>>,
  at: Size,
  scene: Scene,
) -> Change? {
  file = scene.catalog.files[at]
  same = trace_of(file.identity, by_inode) else {
    if before.former.has(file.identity) { return :returned }
    if before.points_to(file) { return :replaced }
    if not scene.is_new(at) { return none }
    for trace in before.traces {
      if not file.has_same_contents(trace.file) { continue }
      gone = trace.file.names.first_where(
        name => not name.is_symlink and not scene.catalog.has_path(name.path)
      ) else continue
      return :moved_to(file.path(), from: gone.path)
    }

    return :appeared
  }

  if rename(same.file, file, scene.catalog) is some(change) { return change }
  change = match try same.change {
    :moved(from) => Change.moved_to(same.file.path(), from)
    other => other
  }

  if change is :moved_to(path, _) and not file.paths().has(path) { none } else { change }
}

// If the file has lost one path and gained another, that's a move. A save may have taken one of the
// lost paths, so a vacant one is likelier, unless it's in another folder.
fn rename(earlier: File, file: File, catalog: Catalog) -> Change? {
  (had, has) = (Set.of(earlier.paths()), Set.of(file.paths()))
  to = try file.names.first_where(name => not name.is_symlink and not had.has(name.path))
  lost = earlier.names.filter(name => not name.is_symlink and not has.has(name.path))
  from = try lost.min_by(name => (not name.folder.matches(to.folder), catalog.has_path(name.path)))
  :moved_to(to.path, from: from.path)
}

fn is_guessed(before: Reservation, by_inode: Map<Inode, List<Trace>>, file: File) -> Bool {
  claim if is_index_of(by_inode, before.traces) {
    is_marked_rightly(Trace { file, is_guess: result }, before, true)
  }

  if trace_of(file.identity, by_inode) is some(same) { return same.is_guess }
  not before.traces.any(trace => file.continues(trace.file))
    and not before.former.has(file.identity)
}

fn trace_of(identity: Identity, by_inode: Map<Inode, List<Trace>>) -> read Trace? {
  (try by_inode.get(identity.inode)).first_where(trace => trace.file.identity.matches(identity))
}

// Whether names that were linked now lead to different files.
fn finds_split(before: Reservation, present: [Trace]) -> Bool {
  claim if has_linked_pair(before, present) { result }
  claim if result { had_a_link(before) }

  present.size > 1
    and (before.traces.any(trace => has_split(trace.file, present))
      or present.any(found => has_taken_a_link(found.file, before)))
}

spec fn has_linked_pair(before: Reservation, present: [Trace]) -> Bool {
  any i, saved in present {
    any j, other in present { i != j and were_linked(saved.file, other.file, before) }
  }
}

// A file with one name that's renamed to a backup has two successors too, but no link was broken.
fn has_split(earlier: File, present: [Trace]) -> Bool {
  has_lost_a_symlink = earlier.names.any(name => {
    name.is_symlink and present.any(found => found.file.has_name(name))
  })

  (earlier.paths().size > 1 or has_lost_a_symlink)
    and present.count(found => found.file.continues(earlier)) > 1
}

// A run in the middle of a save finds a link gone, and the next finds a separate file in its place.
fn has_taken_a_link(file: File, before: Reservation) -> Bool {
  before.watched.any(entry => entry.was_link and file.has_name(entry.name))
    and not before.traces.any(trace => not trace.is_missing and file.continues(trace.file))
}
