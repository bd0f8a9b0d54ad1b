// Names that were linked until a save made separate files of them. Those files are its sides.
import ../files { File, Identity, Name, Time }
import ../reservation { Reservation }
import ../watch { WatchedName }

// One of a split's names.
pub data Member {
  name: Name,
  file: File,              // the side that it leads to, with only the first of that file's names
  is_saved: Bool = false,  // another file has taken the name since it was linked
  is_gone: Bool = false,   // It leads nowhere, so it counts as it was last seen.
  // the places that it has left and that are watched, oldest first
  vacancies: List<WatchedName> = [],
  twin: Name? = none,  // a copy with its time, which may be a move that's under way
  // A pattern ignores it, so it counts as it was last seen, but isn't shown.
  is_ignored: Bool = false,
}

pub fn Member.new(name: Name, file: File) -> Member {
  File { identity, size, digest, modified, .. } = file
  Member {
    name,
    file: File { identity, names: [file.names[0]], size, digest, modified, links: none },
  }
}

// Where to look for it, in order.
pub fn Member.places(self) -> List<Name> { @vacancies.map(vacancy => vacancy.name) + [@name] }

pub data Split {
  members: List<Member>,
  whole_time: Time?,  // the drawing's time when a run last saw it whole
}

pub type Mark = ahead | diverged | stale | same

table mark(has_changed: Bool, has_another_changed: Bool) -> Mark {
  true  | false => :ahead
  true  | true  => :diverged
  false | true  => :stale
  false | false => :same
}

pub fn Split.has_changed(self, member: Member) -> Bool { member.file.modified != @whole_time }

// The path and mark of each name that isn't ignored, sorted by path.
pub fn Split.marks(self) -> List<(Text, Mark)> {
  changed = Set.of(@members.filter(each => @has_changed(each)).map(each => each.file.identity))
  var marks = @members.filter(member => not member.is_ignored).map(member => {
    has_another_changed = changed.any(side => side != member.file.identity)
    (member.name.path, mark(@has_changed(member), has_another_changed))
  })

  marks.sort_by(each => each.0[..])
  marks.dedup()  // One name may have been moved over another.
  marks
}

pub fn Split.names(self) -> List<Name> { @members.map(member => member.name) }

pub fn Split.vacancies(self) -> List<WatchedName> { @members.flat_map(member => member.vacancies) }

pub fn Split.has_side(self, identity: Identity) -> Bool {
  claim result == any member in @members { member.file.identity.matches(identity) }

  @members.any(member => member.file.identity.matches(identity))
}

// Whether the reservation protects any of its sides.
pub fn Split.is_protected_by(self, reservation: Reservation) -> Bool {
  claim result == any member in @members { reservation.protects(member.file.identity) }

  @members.any(member => reservation.protects(member.file.identity))
}

// Whether the reservation keeps others from its sides. It may have dropped one that's ignored.
pub fn Split.is_taken_by(self, reservation: Reservation) -> Bool {
  claim result == any member in @members {
    reservation.protects(member.file.identity)
      or (member.is_ignored and reservation.ever_ignored.has(member.file.identity))
  }

  @is_protected_by(reservation)
    or @members.any(
      member => member.is_ignored and reservation.ever_ignored.has(member.file.identity)
    )
}

// Whether this file is a side that still has the drawing's time, while another hasn't.
pub spec fn Split.is_stale(self, identity: Identity) -> Bool {
  (any own in @members {
    own.file.identity.matches(identity) and own.file.modified == @whole_time
  }) and any other in @members { other.file.modified != @whole_time }
}

// If this file is a stale side, returns a name of one that has changed.
pub fn Split.newer_than(self, identity: Identity) -> Member? {
  claim (result is not none) == @is_stale(identity)
  claim if result is some(other) { @members.has(other) and other.file.modified != @whole_time }

  if not @members.any(own => own.file.identity.matches(identity) and not @has_changed(own)) {
    return none
  }

  changed = @members.filter(other => @has_changed(other))
  changed.min_by(other => (other.is_ignored, other.is_gone))
}

pub fn Split.without(self, side: Identity) -> Split {
  claim result.whole_time == @whole_time
  claim every member: Member {
    result.members.has(member) == (@members.has(member) and not member.file.identity.matches(side))
  }

  Split { ..self, members: @members.filter(member => not member.file.identity.matches(side)) }
}

// Whether its names lead to one file.
pub fn Split.is_whole(self) -> Bool {
  @members.all(member => member.file.identity == @members[0].file.identity)
}

pub fn Split.has_ignored_names(self) -> Bool { @members.any(member => member.is_ignored) }

// The splits that are listed and warned of. Without its ignored names, one may show just one side,
// or only sides that a later split shows too.
pub fn shown(open: [Split]) -> List<Split> {
  claim every split in result { open.has(split) }
  claim every split in open {
    if every member in split.members { not member.is_ignored } { result.has(split) }
  }

  latest = latest_showing(open)
  var found = List<Split>()
  for at, split in open {
    if not split.has_ignored_names() or shows_more(split, at, latest) { found.push(split) }
  }

  found
}

fn Split.shown_sides(self) -> Set<Identity> {
  Set.of(@members.filter(member => not member.is_ignored).map(member => member.file.identity))
}

// The position of the last split that shows each side.
fn latest_showing(open: [Split]) -> Map<Identity, Size> {
  var positions = Map<Identity, Size>()
  for at, split in open {
    for side in split.shown_sides() { positions[side] = at }
  }

  positions
}

fn shows_more(split: Split, at: Size, latest: Map<Identity, Size>) -> Bool {
  sides = split.shown_sides()
  positions = Set.of(sides.filter_map(side => latest.get(side)))
  sides.size > 1 and (positions.size > 1 or positions.has(at))
}
