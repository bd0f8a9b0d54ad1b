// Finds what's now at a split's names, in one step even if a file has thousands.
import ../catalog { Catalog, Entry, entry }
import ../files { Name }

// One name of the file at this position in the catalog.
pub data Place { at: Size, name: Name }

pub type Places { by_entry: Map<Entry, Place>, by_path: Map<Text, Place> }

pub fn Places.new(names: [Name], catalog: Catalog) -> Places {
  var by_entry = Map<Entry, Place>(), by_path = Map<Text, Place>()
  for at in Set.of(names.flat_map(name => catalog.listed_under(name))) {
    for name in catalog.files[at].names {
      by_entry[entry(name)] = Place { at, name }
      by_path[name.path] = Place { at, name }
    }
  }

  Places { by_entry, by_path }
}

// A name goes with its folder, even if another folder has taken the old path.
pub fn Places.find(self, name: Name) -> Place? {
  if @by_entry.get(entry(name)) is some(place) and place.name.folder.matches(name.folder) {
    return place
  }

  @by_path.get(name.path)
}
