// Short ways for tests to describe files.
import ./files { File, Identity, Inode, Name }

pub fn identity(number: Int, born: Int? = 0) -> Identity {
  Identity { inode: Inode { device: 1, number }, born }
}

// `paths` has the file's names, with spaces between them.
pub fn file(number: Int, paths: Str) -> File {
  File { identity: identity(number), names: paths.words().map(path => Name { path }) }
}
