// The patterns that say which names aren't drawings. A name is ignored if a pattern matches it, and
// otherwise it counts. A file is ignored if all of its hard links are. Such names are usually an
// editor's backups, but a backup needn't be ignored, and an ignored file needn't be a backup.
import glob
import ./files { File }

pub type Pattern = Text
  where not it.is_empty() and not it.has('/'), "can't be empty or have a slash"

pub data Patterns { all: Set<Pattern> = Set() }

// Whether any of them matches the last part of the path.
pub fn Patterns.ignores(self, path: Str) -> Bool {
  leaf = path.cut_last('/').1 else path
  @all.any(pattern => matches(pattern, leaf))
}

// Only hard links matter, since a survey doesn't list a file for its symbolic links alone.
pub fn Patterns.ignores_file(self, file: File) -> Bool {
  @ignores(file.path()) and file.names.all(name => name.is_symlink or @ignores(name.path))
}

fn matches(pattern: Pattern, leaf: Str) -> Bool {
  // Each run asks this of every name, and most are ruled out by their last byte.
  last = pattern[pattern.size - 1]
  if last is not '*' | '?' and leaf.bytes.last() != last { return false }

  // The library would take a backslash for an escape.
  if pattern.has('\\') {
    return glob.matches_wildcard(pattern.replace(`\`, `\\`), leaf)
  }

  glob.matches_wildcard(pattern, leaf)
}
