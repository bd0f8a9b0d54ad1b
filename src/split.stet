// Names that were linked until a save made separate files of them. Those files are its sides.
import ./files { File, Identity, Name, Time }
import ./reservation { Reservation, Vacancy }

// One of a split's names.
pub data Member {
  name: Name,
  file: File,  // the side that it leads to, with only the first of that file's names
  is_saved: Bool = false,  // another file has taken the name since it was linked
  is_gone: Bool = false,  // It leads nowhere, so it counts as it was last seen.
  vacancies: List<Vacancy> = [],  // the places that it has left and that are watched, oldest first
  twin: Name? = none,  // a copy with its time, which may be a move that's under way
}

pub fn Member.new(name: Name, file: File) -> Member {
  File { identity, size, digest, modified, .. } = file
  Member {
    name,
    file: File { identity, names: [file.names[0]], size, digest, modified, links: none },
  }
}

// Where to look for it, in order.
pub fn Member.places(self) -> List<Name> { @vacancies.map(vacancy => vacancy.name) + [@name] }

pub data Split {
  members: List<Member>,
  whole_time: Time?,  // the drawing's time when a run last saw it whole
}

pub type Mark = ahead | diverged | stale | same

table mark(has_changed: Bool, has_another_changed: Bool) -> Mark {
  true  | false => :ahead
  true  | true  => :diverged
  false | true  => :stale
  false | false => :same
}

pub fn Split.has_changed(self, member: Member) -> Bool { member.file.modified != @whole_time }

// Each name's path and mark, sorted by path.
pub fn Split.marks(self) -> List<(Text, Mark)> {
  changed = Set.of(@members.filter(each => @has_changed(each)).map(each => each.file.identity))
  var marks = @members.map(member => {
    has_another_changed = changed.any(side => side != member.file.identity)
    (member.name.path, mark(@has_changed(member), has_another_changed))
  })

  marks.sort_by(each => each.0[..])
  marks.dedup()  // One name may have been moved over another.
  marks
}

pub fn Split.vacancies(self) -> List<Vacancy> { @members.flat_map(member => member.vacancies) }

pub fn Split.has_side(self, identity: Identity) -> Bool {
  claim result == any member in @members { member.file.identity.matches(identity) }

  @members.any(member => member.file.identity.matches(identity))
}

// Whether the reservation protects any of its sides.
pub fn Split.is_protected_by(self, reservation: Reservation) -> Bool {
  claim result == any member in @members { reservation.protects(member.file.identity) }

  @members.any(member => reservation.protects(member.file.identity))
}

// Whether this file is a side that still has the drawing's time, while another hasn't.
pub spec fn Split.is_stale(self, identity: Identity) -> Bool {
  (any own in @members {
    own.file.identity.matches(identity) and own.file.modified == @whole_time
  }) and any other in @members { other.file.modified != @whole_time }
}

// If this file is a stale side, returns the path of one that has changed.
pub fn Split.newer_than(self, identity: Identity) -> Text? {
  claim (result is not none) == @is_stale(identity)
  claim if result is some(path) {
    any other in @members {
      other.name.path == path and other.file.modified != @whole_time
    }
  }

  if not @members.any(own => own.file.identity.matches(identity) and not @has_changed(own)) {
    return none
  }

  changed = @members.filter(other => @has_changed(other))
  (try changed.min_by(other => other.is_gone)).name.path
}

pub fn Split.without(self, side: Identity) -> Split {
  claim result.whole_time == @whole_time
  claim every member: Member {
    result.members.has(member) == (@members.has(member) and not member.file.identity.matches(side))
  }

  Split { ..self, members: @members.filter(member => not member.file.identity.matches(side)) }
}

// Whether its names lead to one file.
pub fn Split.is_whole(self) -> Bool {
  @members.all(member => member.file.identity == @members[0].file.identity)
}
