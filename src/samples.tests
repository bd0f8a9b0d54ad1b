// Short ways for tests to describe files.
import ./files { File, Identity, Inode, Name, Time }

pub fn identity(number: Int, born: Int? = 0) -> Identity {
  Identity { inode: Inode { device: 1, number }, born }
}

// The path has one folder, whose first letter is its identity. So /p2 is /p after a rename. A final
// @ marks a symbolic link.
pub fn name(path: Str) -> Name {
  Name {
    path: path.trim_suffix("@"),
    folder: identity(1000 + Int(path[1])),
    is_symlink: path.ends_with("@"),
  }
}

// `paths` has the file's names, with spaces between them.
pub fn file(number: Int, paths: Str, contents: u8? = none, time: Int? = none) -> File {
  File {
    identity: identity(number),
    names: paths.words().map(name),
    size: 1,
    digest: contents.map(byte => [byte; 32]),
    modified: time.map(seconds => Time { seconds, nanoseconds: 0 }),
  }
}
