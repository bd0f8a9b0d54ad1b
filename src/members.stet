// Works out where each of a split's names is now.
import ./catalog { Catalog }
import ./files { File, Name }
import ./follow { longest_save }
import ./places { Place, Places }
import ./reservation { Vacancy }
import ./split { Member, Split }

// The names stay in their order, and even one whose watch has ended is kept.
pub fn follow_names(split: Split, catalog: Catalog, now: Moment) -> Split {
  site = Site(split, catalog, now)
  Split { ..split, members: split.members.map(member => site.follow(member)) }
}

// What's at one split's names now. `sides` has the files that they're sure to lead to.
type Site { catalog: read Catalog, now: Moment, places: Places, sides: Set<Size> }

fn Site.new(split: Split, catalog: Catalog, now: Moment) -> Site {
  names = split.members.flat_map(member => member.places())
  places = Places(names, catalog)
  sides = Set.of(names.filter_map(name => {
    place = try places.find(name)
    if place.name.continues(name) { place.at } else { none }
  }))

  Site { catalog, now, places, sides }
}

fn Site.follow(self, member: Member) -> Member {
  for at, name in member.places() {
    place = @find(name, member.file) else continue
    file = @catalog.files[place.at]
    is_replaced = not place.name.is_symlink and not file.identity.matches(member.file.identity)
    return Member {
      ..Member(place.name, file),
      is_saved: member.is_saved or is_replaced,
      vacancies: @recent(member.vacancies[..at]),
    }
  }

  var vacancies = @recent(member.vacancies)
  if not member.is_gone { vacancies.push(Vacancy { name: member.name, since: @now }) }

  // If its side is still there under other names, they all have one mark.
  side = @catalog.find(member.file.identity) else member.file
  Member { ..member, file: Member(member.name, side).file, is_gone: true, vacancies }
}

// A symbolic link that's been pointed at another drawing doesn't draw that in.
fn Site.find(self, name: Name, earlier: File) -> Place? {
  place = try @places.find(name)
  if @sides.has(place.at) or @catalog.files[place.at].continues(earlier) { place } else { none }
}

fn Site.recent(self, vacancies: [Vacancy]) -> List<Vacancy> {
  vacancies.filter(vacancy => @now - vacancy.since < longest_save)
}
