// Notices when a save splits linked names, and follows each split from run to run.
import ./catalog { Catalog }
import ./files { File, Identity, Name }
import ./places { Place, Places }
import ./split { Member, Split }

// Returns the splits that are open now. `listing` is what the last run found.
pub fn follow(before: [Split], catalog: Catalog, listing: [File]) -> List<Split> {
  var splits = Growing()
  for split in before { splits.keep(split, follow_names(split, catalog)) }
  for file in listing {
    if file.names.size == 1 or has_kept_its_names(file, catalog) { continue }
    for linked in linked_names(file, catalog) {
      later = follow_names(linked, catalog)
      if has_come_apart(later) { splits.join(linked, later) }
    }
  }

  (take splits.list).filter(split => not split.is_whole())
}

// The splits that a run has found so far, by the sides that the last run saw.
type Growing { list: List<Split> = [], by_side: Map<Identity, Size> = Map() }

fn Growing.new() -> Growing { Growing {} }

fn Growing.keep(edit self, earlier: Split, take later: Split) {
  for member in earlier.members { @by_side[member.file.identity] = @list.size }
  @list.push(later)
}

// If a side has split again, that's part of the same split.
fn Growing.join(edit self, earlier: Split, take later: Split) {
  at = earlier.members.filter_map(member => @by_side.get(member.file.identity)).first()
    else return @keep(earlier, later)
  known = Set.of(@list[at].members.map(member => member.name.path))
  @list[at].members.extend(later.members.filter(member => not known.has(member.name.path)))
}

fn has_kept_its_names(earlier: File, catalog: Catalog) -> Bool {
  catalog.with_identity(earlier.identity).any(at => catalog.files[at].names == earlier.names)
}

// The sets of a file's names that a save could split, each as a split that's still whole.
fn linked_names(file: File, catalog: Catalog) -> List<Split> {
  // An earlier version didn't record times, so the file's time now has to stand in.
  whole_time = file.modified else catalog.find(file.identity)?.modified
  by_ending = file.names.filter(name => not name.is_backup()).group_by(name => Text(name.ending()))
  by_ending.values()
    .filter(names => names.size > 1)
    .map(names => Split { members: names.map(name => Member(name, file)), whole_time })
}

fn has_come_apart(linked: Split) -> Bool {
  linked.members.any(member => member.is_saved) and not linked.is_whole()
}

// What's at one split's names now. `sides` has the files that they're sure to lead to.
type Site { catalog: read Catalog, places: Places, sides: Set<Size> }

fn Site.new(split: Split, catalog: Catalog) -> Site {
  names = split.members.map(member => member.name)
  places = Places(names, catalog)
  sides = Set.of(names.filter_map(name => {
    place = try places.find(name)
    if place.name.continues(name) { place.at } else { none }
  }))

  Site { catalog, places, sides }
}

fn follow_names(split: Split, catalog: Catalog) -> Split {
  site = Site(split, catalog)
  Split { ..split, members: split.members.filter_map(member => site.follow(member)) }
}

fn Site.follow(self, member: Member) -> Member? {
  place = try @find(member.name, member.file)
  file = @catalog.files[place.at]
  is_replaced = not place.name.is_symlink and not file.identity.matches(member.file.identity)
  Member { ..Member(place.name, file), is_saved: member.is_saved or is_replaced }
}

// A symbolic link that's been pointed at another drawing doesn't draw that in.
fn Site.find(self, name: Name, earlier: File) -> Place? {
  place = try @places.find(name)
  if @sides.has(place.at) or @catalog.files[place.at].continues(earlier) { place } else { none }
}
