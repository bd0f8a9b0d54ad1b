// Chooses a command's warnings of splits. A reservation has a record of its own split, which shares
// one warning with the splits whose sides it protects.
import ./files { Identity, Inode }
import ./reservation { Reservation }
import ./splits/split { Split }

// One warning. `is_settled` means that the command has just released or decided the reservation.
pub data Notice { splits: List<Split>, reservation: Reservation? = none, is_settled: Bool = false }

// There's one for each of the `open` and `settled` reservations. Any other split gets its own if
// one of these `files` is a side, or if all are wanted.
pub fn notices(
  open: [Reservation],
  settled: [Reservation],
  splits: [Split],
  files: [Identity],
  wants_all: Bool,
) -> List<Notice> {
  claim every each: Reservation {
    if open.has(each) or settled.has(each) {
      any notice in result { notice.reservation == each }
    }
  }

  claim every split in splits {
    if wants_all or any identity in files { split.has_side(identity) } {
      any notice in result { notice.splits.has(split) }
    }
  }

  sides = Sides(splits)
  var found = List<Notice>(), told = Set<Size>()
  for at, each in open + settled {
    invariant every position in told {
      position < splits.size and any notice in found { notice.splits.has(splits[position]) }
    }

    positions = sides.find(each.identities()).keys()
    told.extend(positions)
    found.push(Notice {
      splits: positions.map(position => splits[position]),
      reservation: each,
      is_settled: at >= open.size,
    })
  }

  wanted = sides.find(files)
  for at, split in splits {
    invariant every position in 0..splits.size {
      if told.has(position) or (position < at and (wants_all or wanted.has(position))) {
        any notice in found { notice.splits.has(splits[position]) }
      }
    }

    if (wants_all or wanted.has(at)) and not told.has(at) { found.push(Notice { splits: [split] }) }
  }

  found
}

// An index, so that thousands of reservations needn't each look at thousands of splits.
type Sides { splits: [Split], by_inode: Map<Inode, List<Size>> }
  claim every _, listed in @by_inode {
    every at in listed { at < @splits.size }
  }
  claim every at, split in @splits {
    every member in split.members {
      @by_inode.get(member.file.identity.inode) is some(listed) and listed.has(at)
    }
  }

fn Sides.new(splits: [Split]) -> Sides {
  claim result.splits == splits

  var by_inode = Map<Inode, List<Size>>()
  for at, split in splits {
    for member in split.members {
      by_inode.get_or_insert(member.file.identity.inode, []).push_unique(at)
    }
  }

  Sides { splits, by_inode }
}

// Returns the positions of the splits that have any of these files as a side.
fn Sides.find(self, files: [Identity]) -> Set<Size> {
  claim every at in result { at < @splits.size }
  claim every at, split in @splits {
    result.has(at) == any identity in files { split.has_side(identity) }
  }

  Set.of(files.flat_map(identity => @find_one(identity)))
}

fn Sides.find_one(self, identity: Identity) -> List<Size> {
  claim every at in result { at < @splits.size }
  claim every at, split in @splits { result.has(at) == split.has_side(identity) }

  listed = @by_inode.get(identity.inode) else return []
  listed.filter(at => @splits[at].has_side(identity))
}
