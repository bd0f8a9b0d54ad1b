// A list of files with an index, so that following a drawing needn't look at every one of them.
import ./files { File, Identity, Inode, Name }

// A name by its folder's inode and its last part.
pub type Entry = (Inode, Text)

pub type Catalog {
  pub readonly files: List<File>,
  by_inode: Map<Inode, List<Size>>,
  by_path: Map<Text, List<Size>>,
  by_entry: Map<Entry, List<Size>>,
}
  claim every at, file in @files {
    @by_inode.get(file.identity.inode) is some(listed) and listed.has(at)
  }
  claim every at, file in @files {
    every name in file.names { @by_path.get(name.path) is some(listed) and listed.has(at) }
  }
  claim every at, file in @files {
    every name in file.names {
      @by_entry.get(entry(name)) is some(listed) and listed.has(at)
    }
  }
  claim every path, listed in @by_path {
    listed.size > 0 and every at in listed { at < @files.size and @files[at].is_at(path) }
  }

pub fn entry(name: Name) -> Entry { (name.folder.inode, name.leaf()) }

pub fn Catalog.new(take files: List<File>) -> Catalog {
  claim result.files == old files

  var by_inode = Map<Inode, List<Size>>()
  var by_path = Map<Text, List<Size>>(), by_entry = Map<Entry, List<Size>>()
  for at, file in files {
    by_inode.get_or_insert(file.identity.inode, []).push(at)
    for name in file.names {
      by_path.get_or_insert(name.path, []).push(at)
      by_entry.get_or_insert(entry(name), []).push(at)
    }
  }

  Catalog { files, by_inode, by_path, by_entry }
}

pub fn Catalog.into_files(take self) -> List<File> {
  claim result == old @files

  @files
}

pub fn Catalog.has_path(self, path: Str) -> Bool {
  claim result == any file in @files { file.is_at(path) }

  @by_path.has(path)
}

pub fn Catalog.at_path(self, path: Str) -> File? {
  claim (result is none) == every file in @files { not file.is_at(path) }
  claim if result is some(file) { @files.has(file) and file.is_at(path) }

  @files[try (try @by_path.get(path)).first()]
}

// Returns the positions of the files that have exactly this identity.
pub fn Catalog.with_identity(self, identity: Identity) -> List<Size> {
  claim every at in result { at < @files.size }
  claim every at, file in @files { result.has(at) == (file.identity == identity) }

  listed = @by_inode.get(identity.inode) else return []
  listed.filter(at => @files[at].identity == identity)
}

// Returns the file that was seen with this identity, if it's still there.
pub fn Catalog.find(self, identity: Identity) -> read File? {
  listed = try @by_inode.get(identity.inode)
  @files[try listed.first_where(at => @files[at].identity.matches(identity))]
}

// Returns the positions of the files that have taken this name, or still have it. One may be listed
// twice.
pub fn Catalog.with_name(self, name: Name) -> List<Size> {
  claim every at in result { at < @files.size and @files[at].has_name(name) }
  claim every at, file in @files {
    if file.has_name(name) { result.has(at) }
  }

  @listed_under(name).filter(at => @files[at].has_name(name))
}

// Returns the positions of the files that may be in this name's place, even by a symbolic link.
pub fn Catalog.listed_under(self, name: Name) -> List<Size> {
  claim every at, file in @files {
    if file.has_name(name) { result.has(at) }
  }

  var found = List<Size>()
  if @by_path.get(name.path) is some(listed) { found.extend(listed) }
  if @by_entry.get(entry(name)) is some(listed) { found.extend(listed) }
  found
}

// Returns the positions of the files that continue `earlier`. One may be listed more than once.
pub fn Catalog.successors(self, earlier: File) -> List<Size> {
  claim every at in result { at < @files.size and @files[at].continues(earlier) }
  claim every at, file in @files {
    if file.continues(earlier) { result.has(at) }
  }

  var found = List<Size>()
  if @by_inode.get(earlier.identity.inode) is some(listed) { found.extend(listed) }
  for done, name in earlier.names {
    invariant every at, file in @files {
      every i in 0..done {
        if file.has_name(earlier.names[i]) { found.has(at) }
      }
    }

    found.extend(@listed_under(name))
  }

  found.filter(at => @files[at].continues(earlier))
}

// Returns the positions of the files whose identity isn't in an earlier listing. It makes no
// difference whether their names are.
pub fn Catalog.newcomers(self, listing: [File]) -> List<Size> {
  claim every at in result { at < @files.size }
  claim every at, file in @files {
    result.has(at) == every earlier in listing { not file.identity.matches(earlier.identity) }
  }

  var known = Set<Size>()
  for done, earlier in listing {
    invariant every at, file in @files {
      known.has(at) == any i in 0..done { file.identity.matches(listing[i].identity) }
    }

    listed = @by_inode.get(earlier.identity.inode) else continue
    known.extend(listed.filter(at => @files[at].identity.matches(earlier.identity)))
  }

  var found = List<Size>()
  for at in 0..@files.size {
    if not known.has(at) { found.push(at) }
  }

  found
}
