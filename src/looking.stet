// Reads the folders for a run. It works out what the registry needs to know, and asks scan.stet.
import ./catalog { Catalog }
import ./files { File }
import ./follow { is_steady }
import ./registry { Registry }
import ./scan { Survey }

// A walk can miss a file that's moved meanwhile, or see it twice. So if a reserved drawing or a
// side seems to have lost or gained a name, it's a second look that counts.
pub fn look_carefully(registry: Registry, own_folder: Str, now: Moment) -> (Catalog, Survey) {
  first = look(registry, own_folder, now)
  sides = Set.of(registry.splits.flat_map(split => split.members.map(each => each.file.identity)))
  are_drawings_steady = registry.reservations.all(each => {
    each.traces.all(trace => trace.is_missing or is_steady(trace.file, first.0))
  })

  if are_drawings_steady
      and registry.listing.all(file => not sides.has(file.identity) or is_steady(file, first.0)) {
    return first
  }

  _ = take first  // Otherwise both would be in memory at once.
  look(registry, own_folder, now)
}

// Surveys the folders, and moves the survey's files into a catalog.
pub fn look(registry: Registry, own_folder: Str, now: Moment) -> (Catalog, Survey) {
  var survey = scan.survey(
    registry.folders,
    own_folder,
    registry.listing,
    now,
    registry.patterns,
    registry.overdue_names(now) + registry.ignored_members(),
  )
  scan.read_contents(
    edit survey.files,
    registry.sizes().union(edited_sizes(registry, survey.files)),
  )
  catalog = Catalog(replace(edit survey.files, []))
  (catalog, survey)
}

// The sizes that the reserved files have now, which an edit in place may have changed.
fn edited_sizes(registry: Registry, files: [File]) -> Set<Int> {
  reserved = Set.of(registry.reservations.flat_map(each => each.identities()))
  Set.of(files.filter_map(file => if reserved.has(file.identity) { some(file.size) } else { none }))
}

// The paths that reservations or splits know which now lead to a file by way of a linked folder,
// and the path that the survey has for each.
pub fn redirects(registry: Registry, catalog: Catalog) -> Map<Text, Text> {
  names = registry.reservations.flat_map(each => each.names())
    + registry.splits.flat_map(split => split.names())
  var found = scan.redirects(names.filter(name => not catalog.has_path(name.path)))
  found.retain((_, path) => catalog.has_path(path))
  found
}

// The reserved paths that the survey took to be as they were last seen.
pub fn unreadable_paths(registry: Registry, survey: Survey) -> Set<Text> {
  reserved = registry.reservations.flat_map(each => each.paths())
  Set.of(reserved.filter(path => survey.is_unreadable(path)))
}
