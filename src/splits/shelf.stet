// An earlier version took ignored names out of their splits, and saved them apart.
import ../files { Time }
import ./split { Member, Split }

// The names that were taken out of a split, and the rest of it as it was then.
pub data Shelved { ignored: List<Member>, rest: Split }

// A name in one split. The time tells that from a later split of the same names.
data Seat { path: Text, whole_time: Time? }

fn seat(split: Split, member: Member) -> Seat {
  Seat { path: member.name.path, whole_time: split.whole_time }
}

// Returns the names to their splits, and opens those that had closed without them.
pub fn bring_back(edit open: List<Split>, shelved: [Shelved]) {
  if shelved.is_empty() { return }
  var positions = Map<Seat, Size>()
  for at, split in open {
    for member in split.members { positions[seat(split, member)] = at }
  }

  were_open = open.size
  for each in shelved {
    whole = Split { ..each.rest, members: each.rest.members + each.ignored }
    at = whole.members.filter_map(member => positions.get(seat(whole, member))).first()
      else open.size
    if at == open.size {
      open.push(whole)
    } else {
      open[at].members.extend(each.ignored.filter(member => not positions.has(seat(whole, member))))
    }

    for member in open[at].members { positions[seat(whole, member)] = at }
  }

  // Those that had closed are older than any later split of their names.
  reopened = open.split_off(were_open)
  open = reopened + open
}
