// Keeps a split's names while they're ignored, so that a mistaken pattern frees no stale side for
// good.
import ./files { Identity, Time }
import ./patterns { Patterns }
import ./split { Member, Split }

// The names that were taken out of a split, and the rest of it as it was then.
pub data Shelved { ignored: List<Member>, rest: Split }

// Takes the ignored names out of the open splits, which have just been followed and so lost them.
pub fn put_away(edit open: List<Split>, edit shelved: List<Shelved>, patterns: Patterns) {
  for edit split in open {
    if not split.members.any(member => patterns.ignores(member.name.path)) { continue }
    members = split.members.map(member => before_backup(member, patterns))
    ignored = members.filter(member => patterns.ignores(member.name.path))
    split.members = members.filter(member => not patterns.ignores(member.name.path))
    if not ignored.is_empty() { shelved.push(Shelved { ignored, rest: split }) }
  }

  open.retain(split => not split.is_whole())
}

// An earlier run may have followed a name to its backup, in a save that's still under way.
fn before_backup(member: Member, patterns: Patterns) -> Member {
  if not patterns.ignores(member.name.path) { return member }
  vacancies = member.vacancies.filter(vacancy => not patterns.ignores(vacancy.name.path))
  latest = vacancies.last() else return member
  Member { ..member, name: latest.name, vacancies }
}

// A name in one split. The time tells that from a later split of the same names.
data Seat { path: Text, whole_time: Time? }

fn seat(split: Split, member: Member) -> Seat {
  Seat { path: member.name.path, whole_time: split.whole_time }
}

// Returns the names that count again to their splits, and opens those that had closed without them.
pub fn bring_back(edit open: List<Split>, edit shelved: List<Shelved>, patterns: Patterns) {
  if shelved.is_empty() { return }
  var positions = Map<Seat, Size>()
  for at, split in open {
    for member in split.members { positions[seat(split, member)] = at }
  }

  for edit each in shelved {
    back = each.ignored.filter(member => not patterns.ignores(member.name.path))
    if back.is_empty() { continue }
    each.ignored.retain(member => patterns.ignores(member.name.path))
    each.rest.members.extend(back)

    seats = each.rest.members.map(member => seat(each.rest, member))
    at = seats.filter_map(key => positions.get(key)).first() else open.size
    if at == open.size {
      open.push(each.rest)
    } else {
      open[at].members.extend(back.filter(member => not positions.has(seat(each.rest, member))))
    }

    for member in open[at].members { positions[seat(each.rest, member)] = at }
  }

  shelved.retain(each => not each.ignored.is_empty())
}

// Forgets a side of the open splits, so that `unignore` doesn't undo its separation.
pub fn separate(edit shelved: List<Shelved>, open: [Split], side: Identity) {
  members = open.flat_map(split => split.members.filter(each => each.file.identity.matches(side)))
  paths = Set.of(members.map(member => member.name.path))
  for edit each in shelved {
    each.rest.members.retain(member => not paths.has(member.name.path))
  }
}
