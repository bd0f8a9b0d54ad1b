// Notices when a save splits linked names, and follows each split from run to run. A run follows
// three kinds of linked names, each as a Split: those that are open splits, those that are pending
// since a save may be under way, and those of any linked file whose names have just changed.
//
// - split.stet has the record of a split, and the rules that mark and refuse its sides.
// - members.stet works out where each name is now. It asks places.stet what's at the names that it
//   knows, and if nothing is, it asks destinations.stet where the name may have gone.
// - findings.stet takes the names that have come apart, and chooses which splits they belong to.
// - shelf.stet only reads what an earlier version saved.
import ../catalog { Catalog }
import ../files { File }
import ../patterns { Patterns }
import ../watch { Watch }
import ./destinations { Destinations }
import ./findings { Findings }
import ./members { follow_names }
import ./split { Member, Split }

// Linked names that have left the `awaited` paths, so a save may be under way there.
pub data Pending { linked: Split, awaited: Set<Text> }

// Returns the splits that are open now, and those that are pending. `listing` is what the last run
// found.
pub fn follow(
  open: [Split],
  pending: [Pending],
  catalog: Catalog,
  listing: [File],
  watch: Watch,
  patterns: Patterns,
) -> (List<Split>, List<Pending>) {
  var disturbed = List<Size>()
  for at, file in listing {
    if is_disturbed(file, catalog) { disturbed.push(at) }
  }

  if open.is_empty() and pending.is_empty() and disturbed.is_empty() { return ([], []) }

  destinations = Destinations(catalog, listing)
  var found = Findings(), still_pending = List<Pending>()
  for split in open {
    found.keep(split, follow_names(split, destinations, watch, patterns))
  }

  for each in pending {
    later = follow_names(each.linked, destinations, watch, patterns)
    if each.has_returned(later) {
      found.join(each.linked, later)
      keep_pending(edit still_pending, later, vacant_paths(later))
    } else {
      keep_pending(edit still_pending, later, vacant_paths(later).intersection(each.awaited))
    }
  }

  for at in disturbed {
    for linked in linked_names(listing[at], catalog, patterns) {
      later = follow_names(linked, destinations, watch, patterns)
      found.join(linked, later)
      keep_pending(edit still_pending, later, vacant_paths(later))
    }
  }

  still_open = found.into_splits().map(without_dropouts).filter(split => not split.is_whole())
  (still_open, still_pending)
}

// Follows each name that has moved since the last run, to or from one that the `added` patterns are
// about to ignore. `catalog` doesn't go by them yet. Its side stays as the reservations know it.
pub fn follow_before_ignoring(
  edit open: List<Split>,
  catalog: Catalog,
  listing: [File],
  watch: Watch,
  patterns: Patterns,
  added: Patterns,
) {
  destinations = Destinations(catalog, listing)
  for edit split in open {
    later = follow_names(split, destinations, watch, patterns)
    for at, edit member in split.members {
      Member { name, vacancies, is_gone, .. } = later.members[at]
      if not added.ignores(name.path) and not added.ignores(member.name.path) { continue }
      member.name = name
      member.vacancies = vacancies
      member.is_gone = is_gone
    }
  }
}

fn keep_pending(edit pending: List<Pending>, linked: Split, take awaited: Set<Text>) {
  if awaited.is_empty() { return }
  var kept = without_dropouts(linked)
  if kept.is_whole() { kept.whole_time = kept.members[0].file.modified }
  pending.push(Pending { linked: kept, awaited })
}

fn vacant_paths(split: Split) -> Set<Text> {
  Set.of(split.vacancies().map(vacancy => vacancy.name.path))
}

fn without_dropouts(split: Split) -> Split {
  members = split.members.filter(
    member => not member.is_gone or member.is_ignored or not member.vacancies.is_empty()
  )
  Split { ..split, members }
}

// Whether it had several names, and they've changed in any way.
fn is_disturbed(earlier: File, catalog: Catalog) -> Bool {
  earlier.names.size > 1
    and not (catalog.find(earlier.identity) is some(file) and file.names == earlier.names)
}

// The sets of a file's names that a save could split, each as a split that's still whole.
fn linked_names(file: File, catalog: Catalog, patterns: Patterns) -> List<Split> {
  // An earlier version didn't record times, so the file's time now has to stand in.
  whole_time = file.modified else catalog.find(file.identity)?.modified
  counted = file.names.filter(name => not name.ends_in_bak() and not patterns.ignores(name.path))
  by_ending = counted.group_by(name => Text(name.ending()))
  by_ending.values()
    .filter(names => names.size > 1)
    .map(names => Split { members: names.map(name => Member(name, file)), whole_time })
}

// Nothing else that happens to pending names counts, since the listing shows any other save.
fn Pending.has_returned(self, later: Split) -> Bool {
  for at, member in later.members {
    earlier = @linked.members[at]
    is_back = earlier.vacancies.any(vacancy => {
      @awaited.has(vacancy.name.path)
        and (member.name.is_same_place(vacancy.name)
          or (earlier.is_gone and earlier.name == vacancy.name))
    })

    if is_back and not member.is_gone { return true }
  }

  false
}
