// Works out whether a drawing has lost a name since it was last seen.
part of follow

// A rename or a save loses nothing, since the files that continue the drawing have as many names.
pub type Loss =
  | nothing
  | fewer_links       // They have fewer hard links between them than it had.
  | gaps(List<Name>)  // Only names with other endings, perhaps backups, make up for these.

spec fn Loss.is_true_of(self, earlier: File, files: [File]) -> Bool {
  (self is :fewer_links) == has_fewer_names(earlier, files) and match self {
    :nothing => not has_gap(earlier, files)
    :fewer_links => true
    :gaps(names) => has_gap(earlier, files)
      and (every name in names { earlier.names.has(name) and is_gap(name, earlier, files) })
      and every name in earlier.names {
        if is_gap(name, earlier, files) { names.has(name) }
      }
  }
}

pub fn loss_of(earlier: File, catalog: Catalog) -> Loss {
  claim result.is_true_of(earlier, catalog.files)

  loss_given(remaining_links(earlier, catalog), earlier, catalog)
}

// Whether it has lost nothing, and gained no hard link either.
pub fn is_steady(earlier: File, catalog: Catalog) -> Bool {
  remaining = remaining_links(earlier, catalog)
  remaining <= earlier.count_links() and loss_given(remaining, earlier, catalog) is :nothing
}

// Counting the `remaining` links can be slow, so each caller does that just once.
fn loss_given(remaining: Int, earlier: File, catalog: Catalog) -> Loss {
  claim if (remaining < earlier.count_links()) == has_fewer_names(earlier, catalog.files) {
    result.is_true_of(earlier, catalog.files)
  }

  if remaining < earlier.count_links() { return :fewer_links }
  names = gaps(earlier, catalog)
  if names.is_empty() { return :nothing }
  prove earlier.names.has(names[0]) and is_gap(names[0], earlier, catalog.files)
  :gaps(names)
}

// The vacant hard links that no name with their own ending makes up for.
fn gaps(earlier: File, catalog: Catalog) -> List<Name> {
  claim every name in result {
    earlier.names.has(name) and is_gap(name, earlier, catalog.files)
  }

  claim every name in earlier.names {
    if is_gap(name, earlier, catalog.files) { result.has(name) }
  }

  // Most names keep their paths, or at least their endings, which spares them the search.
  left = earlier.names.filter(name => not name.is_symlink and not catalog.has_path(name.path))
  endings = Set.of(left.map(name => Text(name.ending())))
  short = Set.of(endings.keys().filter(ending => is_short_of(ending, earlier, catalog)))
  prove every name in left {
    short.has(name.ending()) == has_fewer_with(name.ending(), earlier, catalog.files)
  }

  vacant(left.filter(name => short.has(name.ending())), catalog)
}

fn is_short_of(ending: Str, earlier: File, catalog: Catalog) -> Bool {
  claim result == has_fewer_with(ending, earlier, catalog.files)

  remaining_links(earlier, catalog, ending) < earlier.count_links(ending)
}

// The hard links among these that no file has now.
fn vacant(names: [Name], catalog: Catalog) -> List<Name> {
  claim every name in result {
    names.has(name) and not name.is_symlink and is_vacant(name, catalog.files)
  }

  claim every name in names {
    if not name.is_symlink and is_vacant(name, catalog.files) { result.has(name) }
  }

  names.filter(name => not name.is_symlink and catalog.with_name(name).is_empty())
}

// How many hard links the files that continue `earlier` have between them, or how many with this
// ending.
fn remaining_links(earlier: File, catalog: Catalog, ending: Str? = none) -> Int {
  claim result
    == catalog.files.sum(file => if file.continues(earlier) { links_with(file, ending) } else { 0 })

  successors = Set.of(catalog.successors(earlier)).keys()
  counts = successors.map(at => catalog.files[at].count_links(ending))
  spec links =
    catalog.files.map(file => if file.continues(earlier) { links_with(file, ending) } else { 0 })
  proof sum_at_positions(links, successors)
  prove counts == successors.map(at => links[at])

  counts.sum()
}

// A total can be added up from a list of the places where it isn't 0.
proof fn sum_at_positions(numbers: [Int], positions: [Size]) {
  require every at in positions { at < numbers.size }
  require every i, first in positions {
    every j, second in positions { i == j or first != second }
  }

  require every at, number in numbers { number == 0 or positions.has(at) }
  claim positions.sum(at => numbers[at]) == numbers.sum()
  decreases positions.size

  if positions.last() is some(last) {
    rest = positions[..positions.size - 1]
    others = numbers.with_item_at(last, 0)
    sum_at_positions(others, rest)
  }
}
