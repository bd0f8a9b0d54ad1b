// Works out whether a drawing has lost a name since it was last seen.
part of follow

// Whether any of its files has lost a name. If none has, it makes no difference which files are
// new.
pub fn is_astray(reservation: Reservation, catalog: Catalog) -> Bool {
  reservation.traces.any(trace => {
    has_lost_a_name(trace.file, catalog) or not gaps(trace.file, catalog).is_empty()
  })
}

// A rename loses none, since it gives the file another.
fn has_lost_a_name(earlier: File, catalog: Catalog) -> Bool {
  claim result == has_fewer_names(earlier, catalog.files)

  remaining_links(earlier, catalog) < earlier.count_links()
}

// The vacant hard links that no name with their own ending makes up for.
pub fn gaps(earlier: File, catalog: Catalog) -> List<Name> {
  claim every name in result {
    earlier.names.has(name) and is_gap(name, earlier, catalog.files)
  }

  claim every name in earlier.names {
    if is_gap(name, earlier, catalog.files) { result.has(name) }
  }

  // Most names keep their paths, or at least their endings, which spares them the search.
  left = earlier.names.filter(name => not name.is_symlink and not catalog.has_path(name.path))
  endings = Set.of(left.map(name => Text(name.ending())))
  short = Set.of(endings.keys().filter(ending => is_short_of(ending, earlier, catalog)))
  prove every name in left {
    short.has(name.ending()) == has_fewer_with(name.ending(), earlier, catalog.files)
  }

  vacant(left.filter(name => short.has(name.ending())), catalog)
}

fn is_short_of(ending: Str, earlier: File, catalog: Catalog) -> Bool {
  claim result == has_fewer_with(ending, earlier, catalog.files)

  remaining_links(earlier, catalog, ending) < earlier.count_links(ending)
}

// The hard links among these that no file has now.
fn vacant(names: [Name], catalog: Catalog) -> List<Name> {
  claim every name in result {
    names.has(name) and not name.is_symlink and is_vacant(name, catalog.files)
  }

  claim every name in names {
    if not name.is_symlink and is_vacant(name, catalog.files) { result.has(name) }
  }

  names.filter(name => not name.is_symlink and catalog.with_name(name).is_empty())
}

// How many hard links the files that continue `earlier` have between them, or how many with this
// ending.
pub fn remaining_links(earlier: File, catalog: Catalog, ending: Str? = none) -> Int {
  claim result
    == catalog.files.sum(file => if file.continues(earlier) { links_with(file, ending) } else { 0 })

  successors = Set.of(catalog.successors(earlier)).keys()
  counts = successors.map(at => catalog.files[at].count_links(ending))
  spec links =
    catalog.files.map(file => if file.continues(earlier) { links_with(file, ending) } else { 0 })
  proof sum_at_positions(links, successors)
  prove counts == successors.map(at => links[at])

  counts.sum()
}

// A total can be added up from a list of the places where it isn't 0.
proof fn sum_at_positions(numbers: [Int], positions: [Size]) {
  require every at in positions { at < numbers.size }
  require every i, first in positions {
    every j, second in positions { i == j or first != second }
  }

  require every at, number in numbers { number == 0 or positions.has(at) }
  claim positions.sum(at => numbers[at]) == numbers.sum()
  decreases positions.size

  if positions.last() is some(last) {
    rest = positions[..positions.size - 1]
    others = numbers.with_item_at(last, 0)
    sum_at_positions(others, rest)
  }
}
