// Collects a run's open splits, and chooses which of them newly parted names belong to.
//
// A side is usually in just one split. But ignored names can keep a split open after its other
// names have been linked again, and it's then dormant. If a save parts those names once more, they
// have a later time to be marked by, so they get a second split, and their sides are in both.
import ../files { Identity }
import ./split { Member, Split }

pub type Findings {
  open: List<Split> = [],                      // oldest first
  by_side: Map<Identity, List<Size>> = Map(),  // positions, by the sides that the last run saw
  by_path: Map<Text, List<Size>> = Map(),      // positions, by the paths that the names have now
  dormant: Set<Size> = Set(),
}

pub fn Findings.new() -> Findings { Findings {} }

pub fn Findings.into_splits(take self) -> List<Split> { @open }

// Keeps a split that was already open. Here and below, `earlier` has names as the last run left
// them, and `later` has the same names as they are now.
pub fn Findings.keep(edit self, earlier: Split, take later: Split) {
  if is_dormant(earlier, later) { @dormant.add(@open.size) }
  @add(earlier, later)
}

fn is_dormant(earlier: Split, later: Split) -> Bool {
  if not later.has_ignored_names() { return false }
  var counted = Set<Identity>()
  for at, member in later.members {
    if not member.is_ignored { counted.add(earlier.members[at].file.identity) }
  }

  counted.size <= 1
}

// If linked names have come apart, that's a new split, or part of those whose side they were.
pub fn Findings.join(edit self, earlier: Split, later: Split) {
  if not has_come_apart(later) { return }
  parted = without_long_gone(earlier, later)
  positions = @splits_with(earlier, parted) else return @add(earlier, parted)
  latest = positions[positions.size - 1]

  // The latest split is the one that lists and marks the names. An older one only takes them while
  // it has ignored names, since whoever holds one of those has to keep others from these too.
  for at in positions {
    if at == latest or @open[at].has_ignored_names() { extend(edit @open[at], parted.members) }
  }

  // A dormant split still marks them rightly if the drawing's time is the same.
  if @dormant.has(latest) and @open[latest].whole_time != parted.whole_time {
    @add(earlier, parted)
  }
}

// Whether there's been a save, and there are two files.
fn has_come_apart(linked: Split) -> Bool {
  present = linked.members.filter(member => not member.is_gone)
  linked.members.any(member => member.is_saved)
    and present.any(member => member.file.identity != present[0].file.identity)
}

// A name that the last run had already found gone only joins if it comes back.
fn without_long_gone(earlier: Split, later: Split) -> Split {
  var members = List<Member>()
  for at, member in later.members {
    if not (member.is_gone and earlier.members[at].is_gone) { members.push(member) }
  }

  Split { ..later, members }
}

// They're found by a side that the last run saw, or else by a path, since a name that was in the
// middle of a save may have seemed to move.
fn Findings.splits_with(self, earlier: Split, parted: Split) -> List<Size>? {
  earlier.members.filter_map(member => @by_side.get(member.file.identity)).first()
    else parted.members.filter_map(member => @by_path.get(member.name.path)).first()
}

fn Findings.add(edit self, earlier: Split, take later: Split) {
  for member in earlier.members {
    @by_side.get_or_insert(member.file.identity, []).push_unique(@open.size)
  }

  for member in later.members {
    @by_path.get_or_insert(member.name.path, []).push_unique(@open.size)
  }

  @open.push(later)
}

fn extend(edit split: Split, members: [Member]) {
  known = Set.of(split.members.map(member => member.name.path))
  split.members.extend(members.filter(member => not known.has(member.name.path)))
}
