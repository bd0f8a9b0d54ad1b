// Notices when a save splits linked names, and follows each split from run to run.
import ./arrivals { Arrivals }
import ./catalog { Catalog }
import ./files { File, Identity }
import ./members { follow_names }
import ./patterns { Patterns }
import ./split { Member, Split }
import ./watch { Watch }

// Linked names that have left the `awaited` paths, so a save may be under way there.
pub data Pending { linked: Split, awaited: Set<Text> }

// Returns the splits that are open now, and those that are pending. `listing` is what the last run
// found.
pub fn follow(
  open: [Split],
  pending: [Pending],
  catalog: Catalog,
  listing: [File],
  watch: Watch,
  patterns: Patterns,
) -> (List<Split>, List<Pending>) {
  var disturbed = List<Size>()
  for at, file in listing {
    if is_disturbed(file, catalog) { disturbed.push(at) }
  }

  if open.is_empty() and pending.is_empty() and disturbed.is_empty() { return ([], []) }

  arrivals = Arrivals(catalog, listing)
  var found = Findings {}
  for split in open {
    found.keep(split, follow_names(split, arrivals, watch, patterns))
  }

  for each in pending {
    later = follow_names(each.linked, arrivals, watch, patterns)
    if each.has_returned(later) {
      found.join(each.linked, later)
      found.watch(later, vacant_paths(later))
    } else {
      found.watch(later, vacant_paths(later).intersection(each.awaited))
    }
  }

  for at in disturbed {
    for linked in linked_names(listing[at], catalog, patterns) {
      later = follow_names(linked, arrivals, watch, patterns)
      found.join(linked, later)
      found.watch(later, vacant_paths(later))
    }
  }

  (found.open.map(without_dropouts).filter(split => not split.is_whole()), found.pending)
}

// Follows each name that has moved since the last run, to or from one that the `added` patterns are
// about to ignore. `catalog` doesn't go by them yet. Its side stays as the reservations know it.
pub fn follow_before_ignoring(
  edit open: List<Split>,
  catalog: Catalog,
  listing: [File],
  watch: Watch,
  patterns: Patterns,
  added: Patterns,
) {
  arrivals = Arrivals(catalog, listing)
  for edit split in open {
    later = follow_names(split, arrivals, watch, patterns)
    for at, edit member in split.members {
      Member { name, vacancies, is_gone, .. } = later.members[at]
      if not added.ignores(name.path) and not added.ignores(member.name.path) { continue }
      member.name = name
      member.vacancies = vacancies
      member.is_gone = is_gone
    }
  }
}

// What a run has found so far. An open split is found by a side that the last run saw, or else by
// one of its paths, since a name that's in the middle of a save may have seemed to move.
type Findings {
  open: List<Split> = [],
  pending: List<Pending> = [],
  by_side: Map<Identity, List<Size>> = Map(),
  by_path: Map<Text, List<Size>> = Map(),
  dormant: Set<Size> = Set(),  // those that only their ignored names have kept open
}

fn Findings.keep(edit self, earlier: Split, take later: Split) {
  var counted = Set<Identity>()
  for at, member in later.members {
    if not member.is_ignored { counted.add(earlier.members[at].file.identity) }
  }

  if later.has_ignored_names() and counted.size <= 1 { @dormant.add(@open.size) }
  @add(earlier, later)
}

fn Findings.add(edit self, earlier: Split, take later: Split) {
  for member in earlier.members {
    @by_side.get_or_insert(member.file.identity, []).push_unique(@open.size)
  }

  for member in later.members {
    @by_path.get_or_insert(member.name.path, []).push_unique(@open.size)
  }

  @open.push(later)
}

// If linked names have come apart, that's a new split, or part of the one whose side they were.
fn Findings.join(edit self, earlier: Split, later: Split) {
  if not has_come_apart(later) { return }

  // A name that the last run had already found gone only joins if it comes back.
  var members = List<Member>()
  for at, member in later.members {
    if not (member.is_gone and earlier.members[at].is_gone) { members.push(member) }
  }

  positions = earlier.members.filter_map(member => @by_side.get(member.file.identity)).first()
    else members.filter_map(member => @by_path.get(member.name.path)).first()
    else return @add(earlier, Split { ..later, members })
  latest = positions[positions.size - 1]
  for at in positions {
    if at != latest and not @open[at].has_ignored_names() { continue }
    known = Set.of(@open[at].members.map(member => member.name.path))
    @open[at].members.extend(members.filter(member => not known.has(member.name.path)))
  }

  // The names that count had become one drawing again, so they're also marked by its later time.
  if @dormant.has(latest) and @open[latest].whole_time != later.whole_time {
    @add(earlier, Split { ..later, members })
  }
}

fn Findings.watch(edit self, linked: Split, take awaited: Set<Text>) {
  if awaited.is_empty() { return }
  var kept = without_dropouts(linked)
  if kept.is_whole() { kept.whole_time = kept.members[0].file.modified }
  @pending.push(Pending { linked: kept, awaited })
}

fn vacant_paths(split: Split) -> Set<Text> {
  Set.of(split.vacancies().map(vacancy => vacancy.name.path))
}

fn without_dropouts(split: Split) -> Split {
  members = split.members.filter(
    member => not member.is_gone or member.is_ignored or not member.vacancies.is_empty()
  )
  Split { ..split, members }
}

// Whether it had several names, and they've changed in any way.
fn is_disturbed(earlier: File, catalog: Catalog) -> Bool {
  earlier.names.size > 1
    and not (catalog.find(earlier.identity) is some(file) and file.names == earlier.names)
}

// The sets of a file's names that a save could split, each as a split that's still whole.
fn linked_names(file: File, catalog: Catalog, patterns: Patterns) -> List<Split> {
  // An earlier version didn't record times, so the file's time now has to stand in.
  whole_time = file.modified else catalog.find(file.identity)?.modified
  counted = file.names.filter(name => not name.ends_in_bak() and not patterns.ignores(name.path))
  by_ending = counted.group_by(name => Text(name.ending()))
  by_ending.values()
    .filter(names => names.size > 1)
    .map(names => Split { members: names.map(name => Member(name, file)), whole_time })
}

// Whether there's been a save, and there are two files.
fn has_come_apart(linked: Split) -> Bool {
  present = linked.members.filter(member => not member.is_gone)
  linked.members.any(member => member.is_saved)
    and present.any(member => member.file.identity != present[0].file.identity)
}

// Nothing else that happens to pending names counts, since the listing shows any other save.
fn Pending.has_returned(self, later: Split) -> Bool {
  for at, member in later.members {
    earlier = @linked.members[at]
    is_back = earlier.vacancies.any(vacancy => {
      @awaited.has(vacancy.name.path)
        and (member.name.is_same_place(vacancy.name)
          or (earlier.is_gone and earlier.name == vacancy.name))
    })

    if is_back and not member.is_gone { return true }
  }

  false
}
