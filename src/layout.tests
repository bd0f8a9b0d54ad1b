// Two folders, as they really are. Nothing here knows the program's rules.
import ./files { File, Time }
import ./samples { identity, name }

pub type Folder = p | q

pub table Place | folder: Folder | leaf: Str | ending: Str {
  p_a           | :p             | "a"       | ""
  p_b           | :p             | "b"       | ""
  p_c           | :p             | "c"       | ""
  p_old         | :p             | "a.old"   | "old"
  q_a           | :q             | "a"       | ""
  q_d           | :q             | "d"       | ""
}

pub fn Place.is_near(self, other: Place) -> Bool { @folder == other.folder or @leaf == other.leaf }

// No two files have the same time of birth.
pub data Stored { inode: Int, born: Int, contents: u8, modified: Int }

pub fn Stored.is_twin_of(self, other: Stored) -> Bool {
  @contents == other.contents and @modified == other.modified
}

pub type Entry = regular(Stored) | symlink(target: Text)

pub data Layout { entries: Map<Place, Entry> = Map(), renamed: Set<Folder> = Set() }

pub fn Layout.folder_path(self, folder: Folder) -> Text {
  "/{folder.name}{if @renamed.has(folder) { "2" } else { "" }}"
}

pub fn Layout.path(self, place: Place) -> Text { "{@folder_path(place.folder)}/{place.leaf}" }

// Where a place leads, through any symbolic links. A link may dangle, or be part of a loop.
pub fn Layout.resolve(self, place: Place) -> Place? {
  var current = place
  for _ in Place.all {
    :symlink(target) = try @entries.get(current) else return current
    current = try Place.all.first_where(each => @path(each) == target)
  }

  none
}

// The places that a symbolic link goes through, if it ends where there's nothing.
pub fn Layout.dangling_hops(self, place: Place) -> List<Place> {
  var hops = List<Place>(), current = place
  for _ in Place.all {
    entry = @entries.get(current) else return hops
    :symlink(target) = entry else return []
    current = Place.all.first_where(each => @path(each) == target) else return hops
    hops.push(current)
  }

  []
}

// Whether the folder has been renamed since then, or a name in it made, removed or renamed.
pub fn Layout.has_stirred(self, folder: Folder, then: Layout) -> Bool {
  @renamed.has(folder) != then.renamed.has(folder)
    or Place.all.any(
      place => place.folder == folder and @entries.get(place) != then.entries.get(place)
    )
}

pub fn Layout.file_at(self, place: Place) -> Stored? { @hard_link_at(try @resolve(place)) }

pub fn Layout.hard_link_at(self, place: Place) -> Stored? {
  if @entries.get(place) is some(:regular(stored)) { stored } else { none }
}

pub fn Layout.is_symlink(self, place: Place) -> Bool { @entries.get(place) is some(:symlink(_)) }

pub fn Layout.files(self) -> List<Stored> {
  Set.of(Place.all.filter_map(place => @hard_link_at(place))).keys()
}

pub fn Layout.places(self, stored: Stored) -> List<Place> {
  Place.all.filter(place => @file_at(place) == stored)
}

pub fn Layout.hard_links(self, stored: Stored) -> List<Place> {
  Place.all.filter(place => @hard_link_at(place) == stored)
}

// What a survey would say of the file.
pub fn Layout.seen(self, stored: Stored) -> File {
  symlinks = @places(stored).filter(place => @is_symlink(place))
  File {
    identity: identity(stored.inode, born: stored.born),
    names: @hard_links(stored).map(place => name(@path(place)))
      + symlinks.map(place => name("{@path(place)}@")),
    size: 1,
    digest: [stored.contents; 32],
    modified: Time { seconds: stored.modified, nanoseconds: 0 },
  }
}

// As on ext4, a new file gets the lowest inode that's free.
pub fn Layout.free_inode(self) -> Int {
  var inode = 1
  while @files().any(stored => stored.inode == inode) { inode += 1 }
  inode
}

// Whether a place that led to `earlier` then leads to `stored` now, other than by the same link.
pub fn Layout.has_replaced(self, stored: Stored, earlier: Stored, then: Layout) -> Bool {
  then.places(earlier).any(place => {
    @file_at(place) == stored and not (@is_symlink(place) and then.is_symlink(place))
  })
}

// The hard links of `earlier`, and of the files that have replaced it.
fn Layout.inherited_links(self, earlier: Stored, then: Layout) -> List<Place> {
  heirs = @files().filter(stored => stored == earlier or @has_replaced(stored, earlier, then))
  heirs.flat_map(stored => @hard_links(stored))
}

// Whether `earlier`, with the files that have replaced it, has fewer hard links than it had then.
pub fn Layout.has_shrunk(self, earlier: Stored, then: Layout) -> Bool {
  @inherited_links(earlier, then).size < then.hard_links(earlier).size
}

// The hard links that `earlier` had then, which lead nowhere now, and which no name with their own
// ending has made up for.
pub fn Layout.unmade_gaps(self, earlier: Stored, then: Layout) -> List<Place> {
  (had, has) = (then.hard_links(earlier), @inherited_links(earlier, then))
  had.filter(gap => {
    @file_at(gap) is none
      and has.count(each => each.ending == gap.ending)
        < had.count(each => each.ending == gap.ending)
  })
}

// Whether `stored` is near a hard link that `earlier` had then, and that leads nowhere now.
pub fn Layout.is_near_a_gap(self, stored: Stored, earlier: Stored, then: Layout) -> Bool {
  then.hard_links(earlier).any(gap => {
    @file_at(gap) is none and @places(stored).any(place => place.is_near(gap))
  })
}

// Whether `stored` has the time of `earlier`, and the last part of a hard link that it has lost.
pub fn Layout.is_move_of(self, stored: Stored, earlier: Stored, then: Layout) -> Bool {
  stored.modified == earlier.modified and then.hard_links(earlier).any(lost => {
    @file_at(lost) != earlier and @places(stored).any(place => place.leaf == lost.leaf)
  })
}
