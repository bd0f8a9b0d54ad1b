// A list of files with an index, so that following a drawing needn't look at every one of them.
import ./files { File, Inode, Name }

// A file that continues another shares its inode, or the last part of one of its names.
pub type Catalog {
  pub readonly files: List<File>,
  by_inode: Map<Inode, List<Size>>,
  by_leaf: Map<Text, List<Size>>,
}
  claim every at, file in @files {
    @by_inode.get(file.identity.inode) is some(listed) and listed.has(at)
  }
  claim every at, file in @files {
    every name in file.names { @by_leaf.get(name.leaf()) is some(listed) and listed.has(at) }
  }

pub fn Catalog.new(take files: List<File>) -> Catalog {
  claim result.files == old files

  var by_inode = Map<Inode, List<Size>>(), by_leaf = Map<Text, List<Size>>()
  for at, file in files {
    by_inode.get_or_insert(file.identity.inode, []).push(at)
    for name in file.names { by_leaf.get_or_insert(name.leaf(), []).push(at) }
  }

  Catalog { files, by_inode, by_leaf }
}

// Returns the positions of the files that have taken this name, or still have it.
pub fn Catalog.with_name(self, name: Name) -> List<Size> {
  claim every at in result { at < @files.size and @files[at].has_name(name) }
  claim every at, file in @files {
    if file.has_name(name) { result.has(at) }
  }

  listed = @by_leaf.get(name.leaf()) else return []
  listed.filter(at => @files[at].has_name(name))
}

// Returns the positions of the files that continue `earlier`. One may be listed more than once.
pub fn Catalog.successors(self, earlier: File) -> List<Size> {
  claim every at in result { at < @files.size and @files[at].continues(earlier) }
  claim every at, file in @files {
    if file.continues(earlier) { result.has(at) }
  }

  var found = List<Size>()
  if @by_inode.get(earlier.identity.inode) is some(listed) { found.extend(listed) }
  for done, name in earlier.names {
    invariant every at, file in @files {
      if file.identity.matches(earlier.identity) { found.has(at) }
    }

    invariant every at, file in @files {
      every i in 0..done {
        if file.has_name(earlier.names[i]) { found.has(at) }
      }
    }

    found.extend(@with_name(name))
  }

  found.filter(at => @files[at].continues(earlier))
}
