// Works out where each of a split's names is now.
import ../files { File, Name }
import ../patterns { Patterns }
import ../watch { Watch, WatchedName }
import ./destinations { Destinations }
import ./places { Place, Places }
import ./split { Member, Split }

// The names stay in their order, and even one whose watch has ended is kept.
pub fn follow_names(
  split: Split,
  destinations: Destinations,
  watch: Watch,
  patterns: Patterns,
) -> Split {
  var site = Site(split, destinations, watch, patterns)
  Split { ..split, members: split.members.map(member => site.follow(member)) }
}

// What's at one split's names now.
type Site {
  destinations: read Destinations,
  watch: read Watch,
  patterns: read Patterns,
  places: Places,
  sides: Set<Size>,  // the files that they're sure to lead to
  taken: Set<Text>,  // the paths that they have
}

fn Site.new(split: Split, destinations: Destinations, watch: Watch, patterns: Patterns) -> Site {
  names = split.members.flat_map(member => member.places())
  places = Places(names + split.members.filter_map(member => member.twin), destinations.catalog)
  sides = Set.of(names.filter_map(name => {
    place = try places.find(name)
    if place.name.continues(name) { place.at } else { none }
  }))

  taken = Set.of(names.filter_map(name => places.find(name)?.name.path))
  Site { destinations, watch, patterns, places, sides, taken }
}

// A file that has taken an old name comes before a rename, since that may have been part of a save.
fn Site.follow(edit self, member: Member) -> Member {
  for at, name in member.places() {
    place = @find(name, member.file) else continue
    return @stay(member, place, @still_watched(member.vacancies[..at]))
  }

  // If its side is still there under other names, they all have one mark.
  side = Member(member.name, @destinations.catalog.find(member.file.identity) else member.file).file
  is_ignored = @patterns.ignores(member.name.path)
    or (member.name.is_symlink and @patterns.ignores(side.path()))
  if is_ignored { @follow_ignored(member, side) } else { @follow_lost(member, side) }
}

// A name that counts and isn't in the catalog has moved, or else it's gone.
fn Site.follow_lost(edit self, member: Member, take side: File) -> Member {
  if @destination(member) is some(place) { return @move(member, place) }
  vacancies = @vacancies_on_leaving(member)
  Member { ..member, file: side, is_gone: true, vacancies, is_ignored: false }
}

// The catalog never has an ignored name, so one stays as it was unless it's been renamed. While a
// file may still have it, another name of its side is only a link or a backup.
fn Site.follow_ignored(edit self, member: Member, take side: File) -> Member {
  may_be_renamed = not member.is_gone and not @watch.ignored_but_there.has(member.name)
  if may_be_renamed and @destinations.rename_of(member, @taken) is some(place) {
    return @move(member, place)
  }

  Member { ..member, file: side, vacancies: @still_watched(member.vacancies), is_ignored: true }
}

fn Site.move(edit self, member: Member, place: Place) -> Member {
  @taken.add(place.name.path)
  vacancies = @vacancies_on_leaving(member)
  Member { ..Member(place.name, @file_at(place)), is_saved: member.is_saved, vacancies }
}

fn Site.vacancies_on_leaving(self, member: Member) -> List<WatchedName> {
  var vacancies = @still_watched(member.vacancies)
  if not member.is_gone {
    vacancies.push(WatchedName { name: member.name, since: @watch.now })
  }

  vacancies
}

fn Site.destination(self, member: Member) -> Place? {
  // A name that had already gone may be back from outside the folders, unless its side or a copy
  // was there.
  if member.is_gone and @destinations.have_a_source(member.file) { return none }

  // A name with another ending may only be a backup's. Otherwise a rename comes before a move.
  renamed = @destinations.rename_of(member, @taken) else return @move_of(member, member.twin)
  if not renamed.name.ends_like(member.name)
      and @move_of(member, member.twin) is some(moved)
      and moved.name.ends_like(member.name) {
    return moved
  }

  renamed
}

fn Site.stay(self, member: Member, place: Place, take vacancies: List<WatchedName>) -> Member {
  file = @file_at(place)
  is_replaced = not place.name.is_symlink and not file.identity.matches(member.file.identity)
  found = Member(place.name, file)
  twin = @move_of(found, member.twin)?.name
  Member {
    ..found,
    is_saved: member.is_saved or is_replaced,
    vacancies,
    twin: if twin?.leaf() == place.name.leaf() { twin } else { none },
  }
}

// A symbolic link that's been pointed at another drawing doesn't draw that in.
fn Site.find(self, name: Name, earlier: File) -> Place? {
  place = try @places.find(name)
  is_a_side = @sides.has(place.at) or @file_at(place).continues(earlier)
  if is_a_side or @file_at(place).is_twin_of(earlier) { place } else { none }
}

// A side can't have moved to another, however alike they are.
fn Site.move_of(self, member: Member, twin: Name?) -> Place? {
  known = if twin is some(name) { @places.find(name) } else { none }
  @destinations.move_of(member, known, place => {
    not @sides.has(place.at) and not @taken.has(place.name.path)
  })
}

fn Site.file_at(self, place: Place) -> read File { @destinations.catalog.files[place.at] }

fn Site.still_watched(self, vacancies: [WatchedName]) -> List<WatchedName> {
  vacancies.filter(vacancy => @watch.keeps(vacancy))
}
