// What's known about a file in the tracked folders: which file it is, and what it's called.

// The numbers that the system knows a file by, whatever its name.
pub data Inode { device: Int, number: Int }

// An inode's number is given out again as soon as its file is gone, so it takes the time of birth
// to tell a file from a later one. `born` is in nanoseconds, and is none if the disk doesn't keep
// it or the file couldn't be opened.
pub data Identity { inode: Inode, born: Int? }

// An unknown time of birth counts as a match, so a file that reuses an inode can pass for the last.
pub fn Identity.matches(self, other: Identity) -> Bool {
  claim if self == other { result }
  claim if @inode == other.inode and (@born is none or other.born is none) { result }
  claim if @inode.device != other.inode.device or @inode.number != other.inode.number { not result }
  claim if @born is some(mine) and other.born is some(theirs) and mine != theirs { not result }

  @inode == other.inode and (@born is none or other.born is none or @born == other.born)
}

// One name of a file. The path is absolute, and no folder in it is a symbolic link. `folder` is the
// folder that has the name, which stays the same when that folder or one above it is renamed.
pub data Name { path: Text, folder: Identity, is_symlink: Bool = false }

// The last part of the path.
pub fn Name.leaf(self) -> Str {
  claim @path.ends_with(result) and not result.has('/')
  claim result.size == @path.size or @path[@path.size - result.size - 1] == '/'

  @path.cut_last('/').1 else @path
}

// What follows the last dot, as in "dwg". It's empty if there's no dot.
pub fn Name.ending(self) -> Str { @leaf().cut_last('.').1 else "" }

pub fn Name.ends_like(self, other: Name) -> Bool { @ending() == other.ending() }

// Such a name is never in a split, whether or not a pattern ignores it.
pub fn Name.ends_in_bak(self) -> Bool { @ending() == "bak" }

pub fn Name.is_same_place(self, other: Name) -> Bool {
  @path == other.path or (@folder.matches(other.folder) and @leaf() == other.leaf())
}

// Whether a rename, or a move that keeps the last part of the path, leads from one to the other.
pub fn Name.is_near(self, other: Name) -> Bool {
  claim if @folder == other.folder or @leaf() == other.leaf() { result }
  claim if @folder.inode != other.folder.inode and @leaf() != other.leaf() { not result }

  @folder.matches(other.folder) or @leaf() == other.leaf()
}

// Whether a save under the name `earlier` could have left this one. An editor may put a file in a
// symbolic link's place, but a link that's still a link was only pointed somewhere.
pub fn Name.continues(self, earlier: Name) -> Bool {
  @is_same_place(earlier) and not (@is_symlink and earlier.is_symlink)
}

// A SHA-256 hash of a file's contents.
pub type Digest = [u8; 32]

// An exact time, since the start of 1970.
pub data Time { seconds: Int, nanoseconds: Int }

pub data File {
  identity: Identity,
  names: List<Name>,  // its hard links, and then the symbolic links that lead to it
  size: Int,
  digest: Digest? = none,  // only for a file that has the size of a reserved drawing
  // When it last changed in any way, in nanoseconds. It's none if that was so recent that another
  // change could still get the same time.
  changed: Int? = none,
  // Its time of modification, which a move to another disk keeps. It's none if it was last seen by
  // a version of the program that didn't record that.
  modified: Time? = none,
  links: Int? = none,  // how many hard links it has anywhere, which is none for the same reason
} where names.size > 0

pub fn File.has_same_contents(self, other: File) -> Bool {
  // Two files that weren't read aren't alike.
  claim result == (@digest is some(mine) and other.digest is some(theirs) and mine == theirs)

  @digest is not none and @digest == other.digest
}

// Whether they're known not to have both the same contents and the same time.
pub fn File.differs_from(self, other: File) -> Bool {
  claim if @digest is some(mine) and other.digest is some(theirs) and mine != theirs { result }
  claim if @modified is some(mine) and other.modified is some(theirs) and mine != theirs { result }

  // A drawing's own move doesn't differ from it, whichever of the two couldn't be read.
  claim if @size == other.size
      and (@modified == other.modified or other.modified is none)
      and (@digest == other.digest or @digest is none or other.digest is none) {
    not result
  }

  @size != other.size
    or (@modified is not none and other.modified is not none and @modified != other.modified)
    or (@digest is not none and other.digest is not none and @digest != other.digest)
}

// Whether it has the other's contents, and is known not to have its time.
pub fn File.is_plain_copy_of(self, other: File) -> Bool {
  @has_same_contents(other) and @differs_from(other)
}

// Whether they have the same contents and time. If either is empty or couldn't be read, the last
// part of the path stands in for the contents.
pub fn File.is_twin_of(self, other: File) -> Bool {
  claim if result {
    @modified is not none and @modified == other.modified and not @differs_from(other)
  }

  claim if @has_same_contents(other) and @size == other.size {
    result == (@modified is not none and @modified == other.modified)
  }

  @modified is not none
    and @modified == other.modified
    and not @differs_from(other)
    and (@has_same_contents(other)
      or @names.any(name => other.names.any(each => each.leaf() == name.leaf())))
}

// The path that stands for the file in messages.
pub fn File.path(self) -> Str { @names[0].path }

// The paths of its hard links.
pub fn File.paths(self) -> List<Text> {
  @names.filter(name => not name.is_symlink).map(name => name.path)
}

// How many hard links it has in the folders, or how many with this ending.
pub fn File.count_links(self, ending: Str? = none) -> Int {
  @names.count(name => not name.is_symlink and (ending is none or ending == name.ending()))
}

pub spec fn File.is_at(self, path: Str) -> Bool {
  any name in @names { name.path == path }
}

pub fn File.has_name(self, earlier: Name) -> Bool { @names.any(name => name.continues(earlier)) }

// Whether this is the file that was seen as `earlier`, or has taken one of its names.
pub fn File.continues(self, earlier: File) -> Bool {
  // A link or a rename keeps the identity, and a save keeps the path.
  claim if @identity == earlier.identity { result }
  claim if any now in @names {
    not now.is_symlink and any was in earlier.names { now.path == was.path }
  } {
    result
  }

  // If the folder has been renamed, a save still keeps the last part of the path.
  claim if any now in @names {
    not now.is_symlink
      and any was in earlier.names { now.folder == was.folder and now.leaf() == was.leaf() }
  } {
    result
  }

  // A copy has an inode and names of its own.
  claim if @identity.inode != earlier.identity.inode and every now in @names {
    every was in earlier.names {
      now.path != was.path and (now.folder.inode != was.folder.inode or now.leaf() != was.leaf())
    }
  } {
    not result
  }

  @identity.matches(earlier.identity) or earlier.names.any(name => @has_name(name))
}

// All that a survey keeps of a file's ignored hard links. They're `count` of its `total`.
pub data IgnoredLinks { identity: Identity, modified: Time, total: Int, count: Int = 0 }

// Whether it's the file that was seen as `earlier`, and any name that it has lost was only renamed.
// Without a time of birth, it takes the other time to tell it from a file that reuses the inode.
pub fn IgnoredLinks.accounts_for(self, earlier: File) -> Bool {
  @identity.matches(earlier.identity)
    and ((@identity.born is not none and earlier.identity.born is not none)
      or earlier.modified == @modified)
    and earlier.links is some(links)
    and @total >= links
}

// Whether `path` is `folder` or is below it. Both are absolute, with links resolved.
pub fn is_within(path: Str, folder: Str) -> Bool {
  claim result
    == (path.starts_with(folder)
      and (path.size == folder.size or path[folder.size] == '/' or folder == "/"))

  rest = path.strip_prefix(folder) else return false
  rest.is_empty() or rest.starts_with("/") or folder == "/"
}

// Where each tracked folder is now. One may have been moved, with a symbolic link left in its
// place.
pub data RealPaths { by_folder: Map<Text, Text> = Map() }

// Whether a walk of these tracked folders would reach `path`. A folder that couldn't be looked up
// is taken to be where it was.
pub fn RealPaths.covers(self, folders: [Text], path: Str) -> Bool {
  folders.any(folder => is_within(path, @by_folder.get(folder) else folder))
}
