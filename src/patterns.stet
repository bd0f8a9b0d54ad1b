// The patterns that say which names aren't drawings.
import glob
import ./files { File }

pub type Pattern = Text
  where not it.is_empty() and not it.has('/'), "can't be empty or have a slash"

pub data Patterns { all: Set<Pattern> = Set() }

// Whether any of them matches the last part of the path.
pub fn Patterns.ignores(self, path: Str) -> Bool {
  leaf = path.cut_last('/').1 else path
  @all.any(pattern => matches(pattern, leaf))
}

// Whether they leave the file no hard link. A survey doesn't list one for its symbolic links alone.
pub fn Patterns.hides(self, file: File) -> Bool {
  @ignores(file.path()) and file.names.all(name => name.is_symlink or @ignores(name.path))
}

fn matches(pattern: Pattern, leaf: Str) -> Bool {
  // Each run asks this of every name, and most are ruled out by their last byte.
  last = pattern[pattern.size - 1]
  if last is not '*' | '?' and leaf.bytes.last() != last { return false }

  // The library would take a backslash for an escape.
  if pattern.has('\\') {
    return glob.matches_wildcard(pattern.replace(`\`, `\\`), leaf)
  }

  glob.matches_wildcard(pattern, leaf)
}
