// Compares the registry with a small firm in which the test knows the truth: which files are each
// reserved drawing. A link, a rename or a save is still the drawing, and a copy isn't.
import ./catalog { Catalog }
import ./files { Identity, Name }
import ./layout { Folder, Layout, Place, Stored }
import ./registry { Refusal, Registry }
import ./samples
import ./watch { Watch }
import ./wording

pub type Drafter = ann | bob
pub type Age = oldest | newest

pub type Step =
  | reserve(Drafter, Place)
  | release(Drafter, Age, is_forced: Bool)
  | decide(Drafter, Age, Place, is_forced: Bool)
  | create(Place)
  | link(from: Place, to: Place)
  | symlink(from: Place, to: Place)
  | duplicate(from: Place, to: Place)
  | duplicate_with_time(from: Place, to: Place)
  | rename(from: Place, to: Place)
  | rename_folder(Folder)
  | move_between_disks(from: Place, to: Place)
  | move_with_time(from: Place, to: Place, is_seen_halfway: Bool)
  | rename_and_save(from: Place, to: Place)
  | save(Place)
  | save_with_backup(Place, backup: Place, is_seen_halfway: Bool)
  | save_after_removing(Place)
  | remove(Place)
  | remove_during_save(Place, saved: Place)
  | rename_during_save(from: Place, to: Place, saved: Place)
  | wait

// The truth about a reservation. It has to protect its `drawings`, and may protect its `suspects`,
// which are all the files that have ever been near enough to be taken for them.
data Booking {
  number: Int,
  drafter: Drafter,
  chosen: Stored,  // the file that was reserved or decided on
  drawings: Set<Stored> = Set(),
  suspects: Set<Stored> = Set(),
  places: Set<Place> = Set(),  // everywhere that a suspect has been seen
  has_had_links: Bool = false,
  is_split: Bool = false,
}

// One run of the program, with what it should answer and the registry that it should leave.
pub data Visit { layout: Layout, now: Moment, command: Text, exit_code: Int, registry: Registry }

type Firm {
  visits: List<Visit> = [],
  layout: Layout = Layout {},
  last_seen: Layout = Layout {},
  steps_unseen: Int = 0,
  sources: Map<Stored, Stored> = Map(),  // for a file saved since the last run, the one that it was
  bookings: List<Booking> = [],
  numbers_used: Set<Int> = Set(),
  registry: Registry = Registry(),
  now: Moment = Moment.epoch(),
  stirred: Map<Folder, Moment> = Map(),  // when a run last found each changed
  births: Int = 0,
  moves_told: Set<(Text, Text)> = Set(),
}

fn Firm.new_file(edit self, contents: u8? = none, modified: Int? = none) -> Stored {
  @births += 1
  Stored {
    inode: @layout.free_inode(),
    born: @births,
    contents: contents else u8(@births),
    modified: modified else @births,
  }
}

// Puts a new version of `earlier` at `place`.
fn Firm.write(
  edit self,
  place: Place,
  earlier: Stored,
  contents: u8? = none,
  modified: Int? = none,
) {
  stored = @new_file(contents, modified)
  @sources[stored] = @sources.get(earlier) else earlier
  @layout.entries[place] = :regular(stored)
}

fn Firm.identity(self, stored: Stored) -> Identity { @layout.seen(stored).identity }

fn Firm.is_reserved(self, place: Place) -> Bool {
  identity = @identity(@layout.file_at(place) else return false)
  @registry.reservations.any(each => each.protects(identity))
}

fn Firm.is_at_a_reserved_name(self, stored: Stored) -> Bool {
  file = @layout.seen(stored)
  @registry.reservations.any(each => each.traces.any(trace => file.continues(trace.file)))
}

fn Firm.holder(self, place: Place) -> Drafter? {
  identity = @identity(try @layout.file_at(place))
  Drafter.all.first_where(drafter => @registry.is_held_by(drafter.name, identity))
}

// Lets the registry see the folders.
fn Firm.survey(edit self) {
  found = @layout.files().map(stored => @layout.seen(stored))
  catalog = Catalog(found)
  for folder in Folder.all {
    if @layout.has_stirred(folder, @visits.last()?.layout else Layout {}) {
      @stirred[folder] = @now
    }
  }

  unsettled = @registry.overdue_names(@now).filter(name => @is_unsettled(name))
  watch = Watch { now: @now, unsettled: Set.of(unsettled) }
  @registry.reconcile(catalog, watch)
  @registry.follow_splits(catalog, watch)
  @registry.remember(found)
  if @visits.last() is some(last) { @check_moves(last) }
  @record("status", 0)
}

// Each move that `status` tells of, with the path that it led to and the one that it left.
fn moves_in(registry: Registry) -> List<(Text, Text)> {
  wording.status(registry).filter_map(line => {
    (head, rest) = line.cut_text(" (moved from ")
    (Text(try head.words().last()), Text((try rest).trim_suffix(")")))
  })
}

// A name that has the same file as at the last run has no part in a move that's news.
fn Firm.check_moves(edit self, last: Visit) {
  stayed = Place.all.filter(place => {
    @layout.hard_link_at(place) is some(stored)
      and last.layout.hard_link_at(place) == stored
      and @layout.path(place) == last.layout.path(place)
  })

  paths = stayed.map(place => @layout.path(place))
  told = moves_in(last.registry)
  for (to, from) in moves_in(@registry) {
    expect told.has((to, from)) or not paths.has(to)

    // A move isn't shown while its file is missing, and isn't news when that comes back.
    expect @moves_told.has((to, from)) or not paths.has(from)
    @moves_told.add((to, from))
  }
}

// Its folder has changed within a minute, or it's a link that dangles into one that has.
fn Firm.is_unsettled(self, name: Name) -> Bool {
  place = Place.all.first_where(each => samples.name(@layout.path(each)).is_same_place(name))
    else panic("it's one of the places")
  ([place] + @layout.dangling_hops(place)).any(each => {
    @stirred.get(each.folder) is some(time) and @now - time < 1m
  })
}

fn Firm.record(edit self, command: Str, exit_code: Int) {
  @visits.push(Visit { layout: @layout, now: @now, command, exit_code, registry: @registry })
}

fn command_line(drafter: Drafter, arguments: Str, is_forced: Bool = false) -> Text {
  "DIBS_USER={drafter.name} {arguments}{if is_forced { " --force" } else { "" }}"
}

// The same, and checks what it has made of them.
fn Firm.run(edit self) {
  @survey()
  expect @registry.reservations.map(each => (each.number, Text(each.holder)))
    == @bookings.map(each => (each.number, Text(each.drafter.name)))
  @bookings = @bookings.map(booking => @checked(booking))
  @last_seen = @layout
  @steps_unseen = 0
  @sources = Map()
}

// This run may find that a drawing has lost a name, though the save will put it back.
fn Firm.run_during_save(edit self) {
  @survey()
  for at in 0..@bookings.size {
    for stored in @layout.files() {
      if @may_be_an_early_copy(stored, @bookings[at]) { @bookings[at].suspect(stored, @layout) }
    }
  }
}

// If the backup has replaced the other half of a split, this run finds that the split is over.
fn Firm.run_after_backup(edit self) {
  @run_during_save()
  files = @layout.files()
  for edit booking in @bookings {
    if booking.drawings.count(drawing => files.has(drawing)) < 2 { booking.is_split = false }
  }
}

// Checks a reservation against the truth, and returns what's true from now on.
fn Firm.checked(self, before: Booking) -> Booking {
  reservation =
    @registry.reservations.first_where(each => each.number == before.number) else panic("it's kept")
  var after = Booking { ..before, drawings: Set() }
  for stored in @layout.files() {
    is_protected = reservation.protects(@identity(stored))
    source = @sources.get(stored) else stored
    if before.drawings.has(source) {
      expect is_protected or not @has_left_evidence(stored, source)
      if is_protected { after.drawings.add(stored) }
    }

    if @is_suspect(stored, before) {
      after.suspect(stored, @layout)
    } else {
      expect not is_protected
    }
  }

  has_split = before.drawings.any(drawing => @has_split(drawing))
  is_warned = reservation.shows_split()
  if has_split or (before.is_split and after.drawings.size > 1) { expect is_warned }
  if not before.has_had_links { expect not is_warned }
  Booking { ..after, is_split: (has_split or before.is_split) and after.drawings.size > 1 }
}

fn Booking.suspect(edit self, stored: Stored, layout: Layout) {
  @suspects.add(stored)
  @places.extend(layout.places(stored))
  if layout.places(stored).size > 1 { @has_had_links = true }
}

// Any one step can be followed. README.md says which longer histories can.
fn Firm.has_left_evidence(self, stored: Stored, source: Stored) -> Bool {
  is_saved_over_a_reserved_file = @bookings.any(booking => {
    booking.suspects.any(suspect => @layout.has_replaced(stored, suspect, @last_seen))
  })

  @steps_unseen <= 1
    or stored == source
    or @layout.has_replaced(stored, source, @last_seen)
    or (@layout.has_shrunk(source, @last_seen)
      and (stored.contents == source.contents
        or (@layout.is_near_a_gap(stored, source, @last_seen)
          and not is_saved_over_a_reserved_file)))
    or @may_have_left_a_backup(stored, source, is_saved_over_a_reserved_file)
}

// Whether `earlier` may be just a backup of this new file, since a name of its own has gone.
fn Firm.may_have_left_a_backup(
  self,
  stored: Stored,
  earlier: Stored,
  is_a_reserved_save: Bool,
) -> Bool {
  @layout.unmade_gaps(earlier, @last_seen).any(gap => {
    if stored.contents == earlier.contents { return stored.is_twin_of(earlier) }
    not is_a_reserved_save and @layout.places(stored).any(place => place.is_near(gap))
  })
}

fn Firm.is_suspect(self, stored: Stored, booking: Booking) -> Bool {
  if booking.suspects.has(stored) { return true }
  if @layout.places(stored).any(place => booking.places.has(place)) { return true }
  earlier_files = @last_seen.files()
  if earlier_files.has(stored) { return @may_be_an_early_copy(stored, booking) }

  is_a_reserved_save = @bookings.any(each => {
    each.drawings.any(drawing => @layout.has_replaced(stored, drawing, @last_seen))
  })

  origins = earlier_files.filter(earlier => @layout.is_move_of(stored, earlier, @last_seen))
  booking.suspects.any(suspect => {
    if origins.any(origin => origin != suspect) and not stored.is_twin_of(suspect) { return false }
    is_copy = stored.contents == suspect.contents
    if not earlier_files.has(suspect) {
      return is_copy and not earlier_files.any(each => each.contents == stored.contents)
    }

    if @may_have_left_a_backup(stored, suspect, is_a_reserved_save) { return true }
    @layout.has_shrunk(suspect, @last_seen)
      and (is_copy
        or (@layout.is_near_a_gap(stored, suspect, @last_seen) and not is_a_reserved_save))
  })
}

// Whether an unreserved file has the contents and time of a suspect that has lost a name.
fn Firm.may_be_an_early_copy(self, stored: Stored, booking: Booking) -> Bool {
  not @bookings.any(each => each.chosen == stored) and booking.suspects.any(suspect => {
    stored.is_twin_of(suspect) and @layout.has_shrunk(suspect, @last_seen)
  })
}

// Whether names of the drawing are now separate files. A symbolic link counts if a save has
// replaced it, but not if the drawing itself was moved over it.
fn Firm.has_split(self, drawing: Stored) -> Bool {
  files = @last_seen.places(drawing).filter_map(place => {
    stored = try @layout.hard_link_at(place)
    if @last_seen.is_symlink(place) and stored == drawing { none } else { stored }
  })

  Set.of(files).size > 1
}

fn Firm.booking(self, age: Age) -> Size? {
  if @bookings.is_empty() { return none }
  if age is :oldest { 0 } else { @bookings.size - 1 }
}

fn Firm.reserve(edit self, drafter: Drafter, place: Place) {
  stored = @layout.file_at(place) else return
  others = @bookings.filter(each => each.drafter != drafter)
  command = command_line(drafter, "reserve {@layout.path(place)}")
  number = @registry.reserve(drafter.name, @layout.seen(stored), @now) catch reason {
    expect others.any(each => each.suspects.has(stored)) or @is_for_a_split(reason, drafter, stored)
    return @record(command, 1)
  }

  @record(command, 0)
  expect not others.any(each => each.drawings.has(stored))
  if edit @bookings.first_where(each => each.number == number) is some(own) {
    expect own.drafter == drafter and own.suspects.has(stored)
    own.drawings.add(stored)
  } else {
    expect not @numbers_used.has(number)
    @numbers_used.add(number)
    @bookings.push(@new_booking(number, drafter, stored))
  }
}

// Whether the file is a side that's marked stale, or another side may be someone else's drawing.
fn Firm.is_for_a_split(self, reason: Refusal, drafter: Drafter, stored: Stored) -> Bool {
  path = Text(@layout.seen(stored).path())
  @registry.splits.filter(split => split.has_side(@identity(stored))).any(split => match reason {
    :stale(_) => split.members.any(member => {
      member.file.path() == path and split.marks().has((member.name.path, :stale))
    })
    :taken(other) => other.holder != drafter.name and @bookings.any(each => {
      each.number == other.number and each.suspects.any(suspect => {
        split.has_side(samples.identity(suspect.inode, suspect.born))
      })
    })
    else => false
  })
}

fn Firm.new_booking(self, number: Int, drafter: Drafter, stored: Stored) -> Booking {
  var booking = Booking { number, drafter, chosen: stored, drawings: Set.of([stored]) }
  booking.suspect(stored, @layout)
  booking
}

fn Firm.release(edit self, drafter: Drafter, age: Age, is_forced: Bool) {
  at = @booking(age) else return
  Booking { number, drafter: holder, .. } = @bookings[at]
  command = command_line(drafter, "release -n {number}", is_forced)
  if holder == drafter or is_forced {
    expect @registry.release(drafter.name, number, is_forced) succeeds
    @bookings.remove(at)
    @record(command, 0)
  } else {
    expect @registry.release(drafter.name, number, is_forced) fails :not_yours(_)
    @record(command, 1)
  }
}

fn Firm.decide(edit self, drafter: Drafter, age: Age, place: Place, is_forced: Bool) {
  at = @booking(age) else return
  stored = @layout.file_at(place) else return
  booking = @bookings[at]
  others = @bookings.filter(each => each.drafter != booking.drafter)
  is_allowed = booking.drafter == drafter or is_forced
  command = command_line(drafter, "decide -n {booking.number} {@layout.path(place)}", is_forced)
  @registry.decide(drafter.name, booking.number, @layout.seen(stored), is_forced) catch reason {
    is_contested = not booking.drawings.has(stored)
      and (others.any(each => each.suspects.has(stored))
        or @is_for_a_split(reason, booking.drafter, stored))
    expect not is_allowed or is_contested
    return @record(command, 1)
  }

  @record(command, 0)
  expect is_allowed
  expect booking.suspects.has(stored) or not others.any(each => each.drawings.has(stored))
  @bookings[at] = @new_booking(booking.number, booking.drafter, stored)
}

// A new file or a copy is only made where there's room, but a move may land on another file. One
// that's also saved doesn't land on a reserved file, since that's taken for the file's own save.
fn Firm.apply(edit self, step: Step) {
  if step.is_watched() { @run() }
  @steps_unseen += 1
  match step {
    :reserve(drafter, place) => @reserve(drafter, place)
    :release(drafter, age, is_forced) => @release(drafter, age, is_forced)
    :decide(drafter, age, place, is_forced) => @decide(drafter, age, place, is_forced)
    :create(place) => if not @layout.entries.has(place) {
      @layout.entries[place] = :regular(@new_file())
    }
    :link(from, to) => @layout.entries[to] = :regular(@layout.file_at(from) else return)
    :symlink(from, to) => @layout.entries[to] = :symlink(@layout.path(from))
    :duplicate(from, to) => if not @layout.entries.has(to) {
      original = @layout.file_at(from) else return
      @layout.entries[to] = :regular(@new_file(original.contents))
    }
    :duplicate_with_time(from, to) => if not @layout.entries.has(to) {
      original = @layout.file_at(from) else return
      @layout.entries[to] = :regular(@new_file(original.contents, original.modified))
    }
    :rename(from, to) => @rename(from, to)
    :rename_folder(folder) => if @layout.renamed.has(folder) {
      _ = @layout.renamed.swap_remove(folder)
    } else {
      @layout.renamed.add(folder)
    }
    :move_between_disks(from, to) => {
      stored = @layout.hard_link_at(from) else return
      @remove(from)
      @write(to, stored, stored.contents)
    }
    :move_with_time(from, to, true) => if not @layout.entries.has(to) {
      stored = @layout.hard_link_at(from) else return
      moved = @new_file(stored.contents, stored.modified)
      @layout.entries[to] = :regular(moved)
      is_taken_for_a_save = @is_at_a_reserved_name(moved)
      @run()
      @remove(from)
      if not is_taken_for_a_save { @sources[moved] = stored }
    }
    :move_with_time(from, to, false) => {
      stored = @layout.hard_link_at(from) else return
      @remove(from)
      @write(to, stored, stored.contents, stored.modified)
    }
    :rename_and_save(from, to) => if from.is_near(to) and not @is_reserved(to) {
      stored = @layout.hard_link_at(from) else return
      @remove(from)
      @write(to, stored)
    }
    :save(place) => @save(place)
    :save_with_backup(place, backup, is_seen_halfway) => if place != backup {
      stored = @layout.file_at(place) else return
      @rename(place, backup)
      if is_seen_halfway { @run_after_backup() }
      @write(place, stored)
    }
    :save_after_removing(place) => {
      stored = @layout.file_at(place) else return
      @remove(place)
      @run_during_save()
      @write(place, stored)
    }
    :remove(place) => @remove(place)
    :remove_during_save(place, saved) => if place != saved and not @layout.is_symlink(saved) {
      holder = @holder(saved)
      @remove(place)
      @save(saved)
      @run()
      if holder is not none { expect @holder(saved) == holder }
    }
    :rename_during_save(from, to, saved) => if not @layout.entries.has(to) and saved != to {
      earlier = @layout.file_at(saved)
      @rename(from, to)

      // Giving a drawing a name and then saving it under that name are two steps.
      if @layout.file_at(saved) != earlier { @steps_unseen += 1 }
      @save(saved)
    }
    :wait => @now += 1h
  }

  if step.is_watched() { @run() }
}

// Whether there's a run just before the step and just after it. Every command starts with one.
fn Step.is_watched(self) -> Bool {
  self is :reserve(_, _)
    | :release(_, _, _)
    | :decide(_, _, _, _)
    | :move_with_time(_, _, true)
    | :save_with_backup(_, _, true)
    | :save_after_removing(_)
    | :remove_during_save(_, _)
}

fn Firm.remove(edit self, place: Place) { _ = @layout.entries.swap_remove(place) }

fn Firm.rename(edit self, from: Place, to: Place) {
  @layout.entries[to] = @layout.entries.swap_remove(from) else return
}

// This puts a file in a symbolic link's place, too.
fn Firm.save(edit self, place: Place) { @write(place, @layout.file_at(place) else return) }

// Ann has a drawing, and another is free. In all but the first of these, Bob has one too.
pub type Start = one_drawing | neighbors | hard_linked | symlinked

fn Firm.new(start: Start) -> Firm {
  var steps: List<Step> = [:create(:p_a), :create(:q_d), :reserve(:ann, :p_a)]
  if start is not :one_drawing { steps += [:create(:p_b), :reserve(:bob, :p_b)] }
  if start is :hard_linked { steps.push(:link(:p_a, :q_a)) }
  if start is :symlinked { steps.push(:symlink(:p_a, :q_a)) }

  var firm = Firm {}
  firm.live(steps)
  firm
}

// Takes these steps, with no run in between unless one needs it.
fn Firm.live(edit self, steps: [Step]) {
  for step in steps { @apply(step) }
  @run()
}

// The runs that a history takes, for a test that repeats them with the whole program.
pub fn visits(start: Start, rounds: [Round]) -> List<Visit> {
  var firm = Firm(start)
  for round in rounds { firm.live(round) }

  var kept = List<Visit>()
  for visit in firm.visits {
    is_idle = visit.command == "status"
      and kept.last() is some(last)
      and last.layout == visit.layout
      and last.now == visit.now
    if not is_idle { kept.push(visit) }
  }

  kept
}

// Each step makes at most one file, whose contents have to fit in a byte.
type Steps = List<Step> where it.size <= 200
pub type Round = List<Step> where it.size <= 5
type Rounds = List<Round> where it.size <= 40

test "a reserved drawing is never anyone else's, and a file that's apart from them is free" (
  start: Start,
  steps: Steps,
) {
  var firm = Firm(start)
  for step in steps { firm.live([step]) }
}

test "the registry agrees with the model, with several changes between runs" (
  start: Start,
  rounds: Rounds,
) {
  var firm = Firm(start)
  for round in rounds { firm.live(round) }
}

// Every step that changes the folders and names no more than two places.
fn plain_steps() -> List<Step> {
  var steps = Folder.all.map(folder => Step.rename_folder(folder))
  for from in Place.all {
    steps += [:create(from), :save(from), :save_after_removing(from), :remove(from)]
    for to in Place.all.filter(place => place != from) {
      steps += [
        :link(from, to),
        :symlink(from, to),
        :duplicate(from, to),
        :duplicate_with_time(from, to),
        :rename(from, to),
        :move_between_disks(from, to),
        :move_with_time(from, to, false),
        :move_with_time(from, to, true),
        :rename_and_save(from, to),
        :save_with_backup(from, to, false),
        :save_with_backup(from, to, true),
      ]
    }
  }

  steps
}

// Generated steps often name an empty place and do nothing, so these leave nothing to chance.
test "the model agrees on every change and then a save or a removal, with a run between or without" {
  start = Firm(each(Start.all))
  for first in plain_steps() {
    for place in Place.all {
      for second in [Step.save(place), :remove(place)] {
        var together = copy start, apart = copy start
        together.live([first, second])
        apart.live([first])
        apart.live([second])
      }
    }
  }
}

test "the model agrees on every change just before or after a drawing gets a backup's name" {
  start = Firm(each(Start.all))
  for step in plain_steps() {
    for place in Place.all {
      for backup in [Step.save_with_backup(place, :p_old, false), :link(place, :p_old)] {
        var before = copy start, after = copy start
        before.live([step, backup])
        after.live([backup, step])
      }
    }
  }
}

// Takes the file at `place` out of the folders during `rounds`, and then puts it at `home`.
fn Firm.lend(edit self, place: Place, rounds: [Round], home: Place) {
  stored = @layout.file_at(place) else return
  identity = @identity(stored)
  protectors = @registry.reservations.filter(each => each.protects(identity))
  for link in @layout.hard_links(stored) { @remove(link) }
  @steps_unseen += 1
  for round in rounds {
    @live(round.filter(step => step is not :release(_, _, _) | :decide(_, _, _, _)))
  }

  @layout.entries[home] = :regular(stored)
  @survey()
  for before in protectors {
    expect @registry.reservations.any(each => {
      each.number == before.number and each.protects(identity)
    })
  }
}

test "whatever happens while a protected file is away, it's protected when it comes back" (
  start: Start,
  before: Round,
  place: Place,
  meanwhile: Rounds,
  home: Place,
) {
  var firm = Firm(start)
  firm.live(before)
  firm.lend(place, meanwhile, home)
}

test "a file that comes back is protected after every change that's made as it leaves" {
  start = Firm(each(Start.all))
  for step in plain_steps() {
    for home in Place.all {
      var firm = copy start
      firm.lend(:p_a, [[step], [:wait]], home)
    }
  }
}
