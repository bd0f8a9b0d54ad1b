// The names that have appeared since the last run, which are where a lost name may have gone.
import ../catalog { Catalog, entry }
import ../files { File, Identity, Inode, Name, Time }
import ../moves { Departures, Stamp, stamp }
import ./places { Place }
import ./split { Member }

pub type Destinations {
  pub readonly catalog: read Catalog,
  last_run: LastRun,
  known_times: Set<Time>,             // the times in `by_kind` that the listing has too
  by_inode: Map<Inode, List<Place>>,  // each file's new names
  // The names of the files that are new or have been written to. Each list is sorted by `backward`,
  // so that those which end alike are together.
  by_kind: Map<Kind, List<Written>>,
  departures: Departures,
}

// A name can only have moved to one of the same Kind, though that may be spelled differently.
data Kind { stamp: Stamp, is_symlink: Bool }

fn kind(file: File, name: Name) -> Kind { Kind { stamp: stamp(file), is_symlink: name.is_symlink } }

data Written { backward: List<u8>, place: Place }

// The ending and then the path, spelled backward. So a name is more like any with its own ending,
// even an empty one, than like any other.
fn backward(name: Name) -> List<u8> { "{name.path}/{name.ending()}".bytes.reversed() }

pub fn Destinations.new(catalog: Catalog, listing: [File]) -> Destinations {
  var last_run = LastRun { listing, positions: Map() }
  for at, file in listing { last_run.positions[file.identity.inode] = at }

  var by_inode = Map<Inode, List<Place>>(), written = List<Place>()
  for at, file in catalog.files {
    if last_run.find(file.identity) is some(earlier) {
      if earlier.names != file.names {
        by_inode[file.identity.inode] = new_places(at, file, earlier.names)
      }

      if earlier.size == file.size and earlier.modified == file.modified { continue }
    } else {
      by_inode[file.identity.inode] = new_places(at, file, [])
    }

    written.append(new_places(at, file, []))
  }

  times = Set.of(written.filter_map(place => catalog.files[place.at].modified))
  Destinations {
    catalog,
    last_run,
    known_times: Set.of(listing.filter_map(file => file.modified).filter(time => times.has(time))),
    by_inode,
    by_kind: by_kind(written, catalog),
    departures: Departures(listing, catalog, times),
  }
}

type LastRun { listing: [File], positions: Map<Inode, Size> }

fn LastRun.find(self, identity: Identity) -> read File? {
  at = try @positions.get(identity.inode)
  if @listing[at].identity.matches(identity) { @listing[at] } else { none }
}

// Whether the last run saw this file, or another that a new file with its time may have come of.
pub fn Destinations.have_a_source(self, file: File) -> Bool {
  @last_run.find(file.identity) is not none
    or (file.modified is some(time) and @known_times.has(time))
}

fn by_kind(take places: List<Place>, catalog: Catalog) -> Map<Kind, List<Written>> {
  var found = Map<Kind, List<Written>>()
  for place in take places {
    edit listed = found.get_or_insert(kind(catalog.files[place.at], place.name), [])
    listed.push(Written { backward: backward(place.name), place })
  }

  for _, edit listed in found { listed.sort_by(each => each.backward[..]) }
  found
}

// A name that has only moved with its folder isn't new, and a .bak doesn't count.
fn new_places(at: Size, file: File, earlier: [Name]) -> List<Place> {
  (paths, entries) = (Set.of(earlier.map(name => name.path)), Set.of(earlier.map(entry)))
  file.names
    .filter(name => not (name.ends_in_bak() or paths.has(name.path) or entries.has(entry(name))))
    .map(name => Place { at, name })
}

// The new name of its file that a lost one is likeliest to have become. The split's other names are
// at the `taken` paths.
pub fn Destinations.rename_of(self, member: Member, taken: Set<Text>) -> Place? {
  Member { name: lost, file, .. } = member
  listed = try @by_inode.get(file.identity.inode)
  (leaf, ending) = (lost.leaf(), lost.ending())
  best = try listed.min_by(
    place => (
      place.name.is_symlink != lost.is_symlink,
      place.name.ending() != ending,
      taken.has(place.name.path),
      not place.name.folder.matches(lost.folder),
      place.name.leaf() != leaf,
    )
  )

  is_same_file = @catalog.files[best.at].identity.matches(file.identity)
  if is_same_file and best.name.is_symlink == lost.is_symlink { best } else { none }
}

// Where the name is likeliest to be moving to on another disk, or to have moved. Of the files with
// its size and time, that's the one whose path ends most like it. `known` is the best that earlier
// runs found.
pub fn Destinations.move_of(
  self,
  member: Member,
  known: Place?,
  is_spare: fn(Place) -> Bool,
) -> Place? {
  Member { name, file, .. } = member
  var candidates = List<Place>()
  if @by_kind.get(kind(file, name)) is some(listed)
      and closest(listed, name, is_spare) is some(place) {
    candidates.push(place)
  }

  if known is some(place) and is_spare(place) { candidates.push(place) }
  candidates.retain(place => {
    other = @catalog.files[place.at]
    not other.differs_from(file)
      and (place.name.leaf() == name.leaf() or not @departures.explain(other, file.identity))
  })

  candidates.min_by(place => -shared_start(backward(place.name), backward(name)))
}

// Searches outward from where the name would be in the list, so the closest come first.
fn closest(listed: [Written], name: Name, is_spare: fn(Place) -> Bool) -> Place? {
  key = backward(name)
  var above = listed.partition_point(each => each.backward < key)
  var below = above - 1
  while below >= 0 or above < listed.size {
    is_below = above == listed.size
      or (below >= 0
        and shared_start(listed[below].backward, key) >= shared_start(listed[above].backward, key))
    at = if is_below { below } else { above }
    if is_spare(listed[at].place) { return listed[at].place }
    if is_below { below -= 1 } else { above += 1 }
  }

  none
}

// How many bytes they have in common at their starts.
fn shared_start(first: [u8], second: [u8]) -> Int {
  shorter = min(first.size, second.size)
  for count in 0..shorter {
    if first[count] != second[count] { return count }
  }

  shorter
}

expect shared_start("a/egdirb/dlo/", "a/egdirb/wen/") == 9 and shared_start("a/", "a/b/") == 2
