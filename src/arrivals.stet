// The names that have appeared since the last run, which are where a lost name may have gone.
import ./catalog { Catalog, entry }
import ./files { File, Inode, Name }
import ./places { Place }

pub type Arrivals {
  pub readonly catalog: read Catalog,
  by_inode: Map<Inode, List<Place>>,  // each file's new names
}

pub fn Arrivals.new(catalog: Catalog, listing: [File]) -> Arrivals {
  var listed_at = Map<Inode, Size>()
  for at, file in listing { listed_at[file.identity.inode] = at }

  var by_inode = Map<Inode, List<Place>>()
  for at, file in catalog.files {
    if listed_at.get(file.identity.inode) is some(listed)
        and listing[listed].identity.matches(file.identity) {
      if listing[listed].names == file.names { continue }
      by_inode[file.identity.inode] = new_places(at, file, listing[listed].names)
    } else {
      by_inode[file.identity.inode] = new_places(at, file, [])
    }
  }

  Arrivals { catalog, by_inode }
}

// A name that has only moved with its folder isn't new, and a backup's doesn't count.
fn new_places(at: Size, file: File, earlier: [Name]) -> List<Place> {
  (paths, entries) = (Set.of(earlier.map(name => name.path)), Set.of(earlier.map(entry)))
  file.names
    .filter(name => not (name.is_backup() or paths.has(name.path) or entries.has(entry(name))))
    .map(name => Place { at, name })
}

// The new name of `file` that `lost` is likeliest to have become. The split's other names are at
// the `taken` paths.
pub fn Arrivals.rename_of(self, lost: Name, file: File, taken: Set<Text>) -> Place? {
  listed = try @by_inode.get(file.identity.inode)
  best = try listed.min_by(
    place => (
      place.name.is_symlink != lost.is_symlink,
      taken.has(place.name.path),
      not place.name.folder.matches(lost.folder),
      place.name.leaf() != lost.leaf(),
    )
  )

  is_same_file = @catalog.files[best.at].identity.matches(file.identity)
  if is_same_file and best.name.is_symlink == lost.is_symlink { best } else { none }
}
