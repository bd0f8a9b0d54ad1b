// Compares the registry with a small firm in which the test knows the truth: every file carries a
// tag that says whose reserved drawing it is. A link, a rename or a save keeps the tag, and a copy
// doesn't.
import ./catalog { Catalog }
import ./files { File }
import ./registry { Registry }
import ./samples { identity, name }

table Place | path: Str {
  p_a       | "/p/a"
  p_b       | "/p/b"
  p_c       | "/p/c"
  q_a       | "/q/a"
  q_d       | "/q/d"
}

type Drafter = ann | bob

type Step =
  | reserve(Drafter, Place)
  | create(Place)
  | link(from: Place, to: Place)
  | duplicate(from: Place, to: Place)
  | rename(from: Place, to: Place)
  | move_between_disks(from: Place, to: Place)
  | rename_and_save(from: Place, to: Place)
  | save(Place)
  | save_with_backup(Place, backup: Place, is_seen_halfway: Bool)
  | remove(Place)
  | remove_during_save(Place, saved: Place)
  | rename_during_save(from: Place, to: Place, saved: Place)
  | wait

// `is_involved` means that it has ever been near enough to a reserved drawing to be suspected.
data Stored {
  inode: Int,
  born: Int,
  contents: u8,
  owner: Drafter? = none,
  is_involved: Bool = false,
}

type Firm {
  files: Map<Place, Stored> = Map(),
  registry: Registry = Registry(),
  now: Moment = Moment.epoch(),
  births: Int = 0,
  involved_places: Set<Place> = Set(),
}

// As on ext4, a new file gets the lowest inode that's free.
fn Firm.new_file(edit self) -> Stored {
  @births += 1
  var inode = 1
  while @files.any((_, stored) => stored.inode == inode) { inode += 1 }
  Stored { inode, born: @births, contents: u8(@births) }
}

fn Firm.saved(edit self, stored: Stored) -> Stored {
  Stored { ..@new_file(), owner: stored.owner, is_involved: stored.is_involved }
}

fn Firm.seen(self, stored: Stored) -> File {
  places = Place.all.filter(place => @files.get(place)?.born == stored.born)
  File {
    identity: identity(stored.inode, born: stored.born),
    names: places.map(place => name(place.path)),
    size: 1,
    digest: [stored.contents; 32],
  }
}

fn Firm.run(edit self) {
  var found = List<File>()
  for _, stored in @files { found.push_unique(@seen(stored)) }
  @registry.reconcile(Catalog(found), @now)
  @registry.remember(found)

  // Suspicion spreads from a place to the file that's there, and on to that file's other places.
  for _ in Place.all {
    births = @files.filter_map((place, stored) => {
      is_involved = stored.is_involved or @involved_places.has(place)
      if is_involved { stored.born } else { none }
    })

    for place in @files.keys() {
      if not births.has(@files[place].born) { continue }
      @files[place].is_involved = true
      @involved_places.add(place)
    }
  }
}

fn Firm.take_out(edit self, place: Place) -> Stored? { @files.swap_remove(place) }

fn Firm.is_reserved(self, place: Place) -> Bool {
  identity = @seen(@files.get(place) else return false).identity
  @registry.reservations.any(each => each.protects(identity))
}

fn Firm.holder(self, place: Place) -> Drafter? {
  identity = @seen(try @files.get(place)).identity
  Drafter.all.first_where(drafter => @registry.is_held_by(drafter.name, identity))
}

// A new file or a copy is only made where there's room, but a move may land on another file. One
// that's also saved doesn't land on a reserved file, since that's taken for the file's own save.
fn Firm.apply(edit self, step: Step) {
  match step {
    :reserve(drafter, place) => {
      stored = @files.get(place) else return
      _ = @registry.reserve(drafter.name, @seen(stored), @now) catch _ {
        expect stored.is_involved
        return
      }

      expect stored.owner is none or stored.owner == drafter
      for each in @files.keys() {
        if @files[each].born != stored.born { continue }
        @files[each] = Stored { ..stored, owner: drafter, is_involved: true }
      }
    }
    :create(place) => if not @files.has(place) { @files[place] = @new_file() }
    :link(from, to) => @files[to] = @files.get(from) else return
    :duplicate(from, to) => {
      original = @files.get(from) else return
      if not @files.has(to) {
        @files[to] = Stored { ..@new_file(), contents: original.contents }
      }
    }
    :rename(from, to) => @files[to] = @take_out(from) else return
    :move_between_disks(from, to) => {
      stored = @take_out(from) else return
      @files[to] = Stored { ..@saved(stored), contents: stored.contents }
    }
    :rename_and_save(from, to) => if is_near(from, to) and not @is_reserved(to) {
      @files[to] = @saved(@take_out(from) else return)
    }
    :save(place) => @files[place] = @saved(@files.get(place) else return)
    :save_with_backup(place, backup, is_seen_halfway) => if place != backup {
      stored = @take_out(place) else return
      @files[backup] = stored
      if is_seen_halfway { @run() }
      @files[place] = @saved(stored)
    }
    :remove(place) => _ = @take_out(place)
    :remove_during_save(place, saved) => if place != saved and @files.has(saved) {
      holder = @holder(saved)
      if @is_reserved(place) and is_near(place, saved) { @involved_places.add(saved) }
      @apply(:remove(place))
      @apply(:save(saved))
      @run()
      if holder is not none { expect @holder(saved) == holder }
    }
    :rename_during_save(from, to, saved) => if not @files.has(to) and saved != to {
      @apply(:rename(from, to))
      @apply(:save(saved))
    }
    :wait => @now += 1h
  }
}

// The same folder, or the same last part.
fn is_near(from: Place, to: Place) -> Bool {
  from.path[1] == to.path[1] or from.path[3] == to.path[3]
}

// Each step makes at most one file, whose contents have to fit in a byte.
type Steps = List<Step> where it.size <= 200

test "a reserved drawing is never anyone else's, and a file that's apart from them is free" (
  steps: Steps,
) {
  var firm = Firm {}
  start: List<Step> = [:create(:p_a), :create(:q_d), :reserve(:ann, :p_a)]
  for step in start + steps {
    firm.apply(step)
    firm.run()
    for _, stored in firm.files {
      seen = firm.seen(stored).identity
      for drafter in Drafter.all {
        is_kept_out = firm.registry.obstacle(drafter.name, seen) is not none
        if stored.owner is some(owner) and owner != drafter { expect is_kept_out }
        if not stored.is_involved { expect not is_kept_out }
      }
    }
  }
}
