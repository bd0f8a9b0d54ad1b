// The shared registry, and the rules for who may reserve and release what. It uses no ports.
import bytes { Bytes }
import ./backlog { Backlog }
import ./catalog { Catalog }
import ./files { File, Identity, IgnoredLinks, Inode, Name, RealPaths }
import ./follow { Scene, follow, follows_its_own, loss_of, weighs_new_files }
import ./ignored {
  changes_only_ignored_names, drops_only_ignored_files, leaves_no_ignored_file,
  records_ignored_files,
}
import ./patterns { Pattern, Patterns }
import ./reservation { Person, Reservation, Trace }
import ./splits/links { Pending }
import ./splits/shelf { Shelved }
import ./splits/split { Member, Split }
import ./watch { Watch, WatchedName, is_recent }

pub type Registry {
  pub readonly folders: List<Text> = [],
  pub readonly reservations: List<Reservation> = [],
  pub readonly listing: List<File> = [],  // every file that the last run saw
  next_number: Int = 1,
  pub readonly splits: List<Split> = [],
  pending_splits: List<Pending> = [],
  pub readonly patterns: Patterns = Patterns {},
  shelved_splits: List<Shelved> = [],  // only from an earlier version, until the first run
  backlog: Backlog = Backlog {},
}
  // No two reservations have the same number, and no number is given out again. The first of these
  // compares only neighbors, since it's tested whenever the registry is read.
  claim every at in 1..@reservations.size {
    @reservations[at - 1].number < @reservations[at].number
  }
  claim every each in @reservations { each.number < @next_number }
  claim every method { @next_number >= old @next_number }

  // The listing says which files are new, so it's only replaced at the end of a run.
  claim every method except [remember] { @listing == old @listing }

  // A pattern only comes or goes when someone asks for that.
  claim every method except [ignore, unignore] { @patterns == old @patterns }

  // A split is remembered whatever becomes of its reservations.
  claim every method except [follow_splits, follow_before_ignoring, separate] {
    @splits == old @splits
      and @pending_splits == old @pending_splits
      and @shelved_splits == old @shelved_splits
  }

  // Only a release ends a reservation, and nothing gives one to somebody else.
  claim every method except [release] {
    @reservations.size >= (old @reservations).size and every at, before in old @reservations {
      @reservations[at].number == before.number and @reservations[at].holder == before.holder
    }
  }

pub Registry is Bytes { is_saved = true }

pub type Refusal =
  | taken(by: Reservation)
  | stale(newer: Member)
  | not_yours(Reservation)
  | no_such_reservation(number: Int)
  | not_split
  | not_tracked
  | not_ignored
  | has_reserved(Reservation)

pub fn Registry.new() -> Registry { Registry {} }

// A number means one reservation.
pub proof fn numbers_are_unique(registry: Registry) {
  claim every i, first in registry.reservations {
    every j, second in registry.reservations {
      if i < j { first.number < second.number }
    }
  }
}

// `folder` is absolute, with links resolved.
pub fn Registry.track(edit self, folder: Str) {
  claim @folders.has(folder) and every kept in old @folders { @folders.has(kept) }
  claim @reservations == old @reservations

  @folders.push_unique(folder)
}

// A folder can't be dropped while that would hide a name of a reserved drawing.
pub fn Registry.untrack(edit self, folder: Str, real_paths: RealPaths) {
  claim succeeds
    == ((old @folders).has(folder)
      and hides_no_drawing(old self, (old @folders).filter(each => each != folder), real_paths))
  claim if succeeds { @folders == (old @folders).filter(each => each != folder) }
  claim if fails { identical(self, old self) }
  claim @reservations == old @reservations

  if not @folders.has(folder) { fail Refusal.not_tracked }
  others = @folders.filter(each => each != folder)
  for each in @reservations {
    for trace in each.traces {
      is_uncovered = trace.file.names.any(name => {
        real_paths.covers(@folders, name.path) and not real_paths.covers(others, name.path)
      })

      if is_uncovered and not trace.is_missing { fail Refusal.has_reserved(each) }
    }
  }

  @folders = others
}

// Whether `folders` would show every name of a reserved drawing that the tracked ones show now.
spec fn hides_no_drawing(registry: Registry, folders: [Text], real_paths: RealPaths) -> Bool {
  every each in registry.reservations {
    every trace in each.traces {
      trace.is_missing or every name in trace.file.names {
        if real_paths.covers(registry.folders, name.path) { real_paths.covers(folders, name.path) }
      }
    }
  }
}

pub fn Registry.ignore(edit self, pattern: Pattern) { @patterns.all.add(pattern) }

pub fn Registry.unignore(edit self, pattern: Str) {
  if not @patterns.all.has(pattern) { fail Refusal.not_ignored }
  _ = @patterns.all.swap_remove(pattern)
}

// Readies the reservations for a survey that has no ignored names.
pub fn Registry.forget_ignored_names(edit self, found: Map<Inode, IgnoredLinks>) {
  claim every at, before in old @reservations {
    changes_only_ignored_names(before, @reservations[at], @patterns, found)
      and records_ignored_files(before, @reservations[at], @patterns)
  }

  @reservations = @reservations.map(each => ignored.forget_names(each, @patterns, found))
}

// Frees the files that still have only ignored names after `reconcile`.
pub fn Registry.drop_ignored_files(edit self) {
  claim every at, before in old @reservations {
    drops_only_ignored_files(before, @reservations[at], @patterns)
      and leaves_no_ignored_file(before, @reservations[at], @patterns)
  }

  @reservations = @reservations.map(each => ignored.drop_files(each, @patterns))
}

// Has each reservation watch two kinds of name that its traces don't have, so that `reconcile` will
// protect any file that's there:
// - Where one of its paths leads, now that a folder in it is a symbolic link. `redirects` has
//   those.
// - The name of a side of its own that was ignored and counts again, which may have been saved
//   since.
pub fn Registry.watch_other_names(edit self, redirects: Map<Text, Text>, now: Moment) {
  claim @folders == old @folders and @reservations.size == (old @reservations).size
  claim every at, before in old @reservations {
    @reservations[at] == Reservation { ..before, watched: @reservations[at].watched }
      and every kept in before.watched { @reservations[at].watched.has(kept) }
  }

  by_side = @unignored_members().group_by(member => member.file.identity)
  @reservations = @reservations.map(each => {
    redirected =
      each.names().filter_map(name => Name { ..name, path: try redirects.get(name.path) })
    unignored = each.ever_ignored.filter_map(side => by_side.get(side)).flat_map(listed => listed)
    names = redirected + unignored.map(member => member.name)
    Reservation {
      ..each,
      watched: each.watched + names.map(name => WatchedName { name, since: now }),
    }
  })
}

// The splits' hard links that the last run ignored, and this one doesn't.
fn Registry.unignored_members(self) -> List<Member> {
  @splits.flat_map(split => split.members.filter(member => {
    member.is_ignored and not member.name.is_symlink and not @patterns.ignores(member.name.path)
  }))
}

// The watched names that this run gives up, unless they're unsettled.
pub fn Registry.overdue_names(self, now: Moment) -> List<Name> {
  linked = @splits.flat_map(split => split.vacancies())
    + @pending_splits.flat_map(pending => pending.linked.vacancies())
  (@reservations.flat_map(each => each.watched) + linked)
    .filter(watched => not is_recent(watched.since, now))
    .map(watched => watched.name)
}

// The splits' ignored names, each of which stays where it is unless it's been found vacant.
pub fn Registry.ignored_members(self) -> List<Name> {
  if @patterns.all.is_empty() { return [] }
  names = @splits.flat_map(split => split.names())
    + @pending_splits.flat_map(pending => pending.linked.names())
  names.filter(name => @patterns.ignores(name.path))
}

// Brings every reservation up to date with the files that are in the folders now. `unreadable` has
// the reserved paths that this run can't see.
pub fn Registry.reconcile(
  edit self,
  catalog: Catalog,
  watch: Watch,
  unreadable: Set<Text> = Set(),
) {
  claim @folders == old @folders
  claim @reservations.size == (old @reservations).size
  claim every at, before in old @reservations {
    follows_its_own(before, @reservations[at], catalog.files, watch)
  }

  // A file is new if the last run didn't see it, or if it came while the drawing was unreadable.
  claim every at, before in old @reservations {
    round = (old self).lost_in_round(before, catalog, unreadable)
    (old self).weighs_files_since(round, before, @reservations[at], catalog.files)
  }

  rounds = @reservations.map(each => @lost_in_round(each, catalog, unreadable))
  scene = Scene(catalog, @listing, @reservations, watch)
  var followed = @reservations.map(each => follow(each, scene))
  reopened = Set.of(rounds.filter_map(round => round)).keys()
  for done, round in reopened {
    invariant every at, before in @reservations {
      if rounds[at] is none or any i in 0..done { rounds[at] == reopened[i] } {
        @weighs_files_since(rounds[at], before, followed[at], catalog.files)
      }
    }

    listing = @backlog.listing_before(round, @listing, @reservations)
    reservations = @backlog.reservations_before(round, @reservations)
    past = Scene(catalog, listing, reservations, watch)
    followed = List.filled_by(followed.size, at => {
      if rounds[at] == round { follow(@reservations[at], past) } else { followed[at] }
    })
  }

  prove every round in rounds {
    round is none or any each in reopened { round == each }
  }

  @reservations = followed
  @backlog = @backlog.after_run(unreadable, catalog, @listing)
}

spec fn Registry.weighs_files_since(
  self,
  round: Int?,
  before: Reservation,
  after: Reservation,
  files: [File],
) -> Bool {
  first = round else return weighs_new_files(before, after, files, @listing, @reservations)
  listing = @backlog.listing_before(first, @listing, @reservations)
  weighs_new_files(
    before,
    after,
    files,
    listing,
    @backlog.reservations_before(first, @reservations),
  )
}

// If the drawing may have lost a name while runs couldn't see it, returns the round when that
// began.
fn Registry.lost_in_round(
  self,
  reservation: Reservation,
  catalog: Catalog,
  unreadable: Set<Text>,
) -> Int? {
  round = try @backlog.reopened(reservation, unreadable)

  // If it has lost nothing, it makes no difference which files are new.
  if reservation.traces.all(trace => loss_of(trace.file, catalog) is :nothing) { return none }
  round
}

// Brings the splits up to date with the files that are in the folders now. `redirects` is as above.
pub fn Registry.follow_splits(
  edit self,
  catalog: Catalog,
  watch: Watch,
  redirects: Map<Text, Text> = Map(),
) {
  claim @reservations == old @reservations and @folders == old @folders

  shelf.bring_back(edit @splits, replace(edit @shelved_splits, []))
  for edit split in @splits {
    for edit member in split.members {
      member.name.path = redirects.get(member.name.path) else continue
    }
  }

  (open, pending) = links.follow(@splits, @pending_splits, catalog, @listing, watch, @patterns)
  @splits = open
  @pending_splits = pending
}

// Lets the splits follow any move to a name that the `added` patterns are about to ignore.
pub fn Registry.follow_before_ignoring(edit self, catalog: Catalog, watch: Watch, added: Patterns) {
  claim @reservations == old @reservations and @folders == old @folders

  links.follow_before_ignoring(edit @splits, catalog, @listing, watch, @patterns, added)
}

// The sizes of the reserved drawings. Only a file of such a size can have the contents of one.
pub fn Registry.sizes(self) -> Set<Int> {
  claim every each in @reservations {
    every trace in each.traces { result.has(trace.file.size) }
  }

  Set.of(@reservations.flat_map(each => each.traces.map(trace => trace.file.size)))
}

// Ends a run, by keeping its files and their digests for the next one to compare with.
pub fn Registry.remember(edit self, take found: List<File>) {
  claim @reservations.size == (old @reservations).size
  claim every at, before in old @reservations {
    has_learned_digests(before, @reservations[at], old found)
  }

  claim @listing == old found and @folders == old @folders

  digests = Map.of_pairs(found.filter_map(file => (file.identity, try file.digest)))
  @reservations = @reservations.map(each => Reservation {
    ..each,
    traces: each.traces.map(trace => Trace {
      ..trace,
      file: File { ..trace.file, digest: digests.get(trace.file.identity) else trace.file.digest },
    }),
  })

  @listing = found
}

// Whether nothing has changed, except that each trace has been given its file's digest.
spec fn has_learned_digests(before: Reservation, after: Reservation, found: [File]) -> Bool {
  after == Reservation { ..before, traces: after.traces }
    and after.traces.size == before.traces.size
    and every at, trace in before.traces { has_learned_digest(trace, after.traces[at], found) }
}

spec fn has_learned_digest(before: Trace, after: Trace, found: [File]) -> Bool {
  digest = after.file.digest
  after == Trace { ..before, file: File { ..before.file, digest } }
    and if every file in found { file.identity != before.file.identity or file.digest is none } {
      digest == before.file.digest
    } else {
      digest is not none and any file in found {
        file.identity == before.file.identity and file.digest == digest
      }
    }
}

// Returns someone else's reservation that keeps `person` from this file, if there is one.
pub fn Registry.obstacle(self, person: Person, identity: Identity) -> Reservation? {
  claim (result is none)
    == every each in @reservations { each.holder == person or not each.protects(identity) }
  claim if result is some(other) {
    @reservations.has(other) and other.holder != person and other.protects(identity)
  }

  @reservations.first_where(each => each.holder != person and each.protects(identity))
}

pub fn Registry.protected_for(self, person: Person) -> List<Identity> {
  claim every each in @reservations {
    if each.holder == person {
      every trace in each.traces { result.has(trace.file.identity) }
    }
  }

  @reservations.filter(each => each.holder == person).flat_map(each => each.identities())
}

// Whether the file is reserved for this person and for nobody else.
pub fn Registry.is_held_by(self, person: Person, identity: Identity) -> Bool {
  claim result
    == ((any own in @reservations { own.holder == person and own.protects(identity) })
      and every other in @reservations { other.holder == person or not other.protects(identity) })

  @reservations.any(each => each.protects(identity)) and @obstacle(person, identity) is none
}

// Returns someone else's reservation of any side of a split that this file is in, if there is one.
fn Registry.rival(self, person: Person, identity: Identity) -> Reservation? {
  claim (result is not none) == has_rival(self, person, identity)

  for split in @splits {
    if not split.has_side(identity) { continue }
    for other in @reservations {
      if other.holder != person and split.is_taken_by(other) { return other }
    }
  }

  none
}

// Fails unless this person may work on the file.
pub fn Registry.admit(self, person: Person, identity: Identity) {
  claim fails == is_barred(self, person, identity)
  claim (fails Refusal.taken(_)) == is_someone_elses(self, person, identity)

  if @obstacle(person, identity) is some(other) { fail Refusal.taken(other) }
  if not @is_held_by(person, identity) and @rival(person, identity) is some(other) {
    fail Refusal.taken(other)
  }

  for split in @splits {
    if split.newer_than(identity) is some(newer) { fail Refusal.stale(newer) }
  }
}

pub spec fn is_barred(registry: Registry, person: Person, identity: Identity) -> Bool {
  is_someone_elses(registry, person, identity) or is_stale(registry, identity)
}

// It's protected for someone else, or else another side is, and this one isn't already theirs.
spec fn is_someone_elses(registry: Registry, person: Person, identity: Identity) -> Bool {
  (any other in registry.reservations { other.holder != person and other.protects(identity) })
    or (has_rival(registry, person, identity)
      and every each in registry.reservations { not each.protects(identity) })
}

spec fn has_rival(registry: Registry, person: Person, identity: Identity) -> Bool {
  any split in registry.splits {
    split.has_side(identity)
      and any other in registry.reservations { other.holder != person and split.is_taken_by(other) }
  }
}

pub spec fn is_stale(registry: Registry, identity: Identity) -> Bool {
  any split in registry.splits { split.is_stale(identity) }
}

// Whatever has happened in the folders, no file is held by two people.
pub proof fn one_holder(registry: Registry, first: Person, second: Person, identity: Identity) {
  claim if registry.is_held_by(first, identity) and registry.is_held_by(second, identity) {
    first == second
  }
}

// Whether no file is protected for two different people.
spec fn has_no_clash(reservations: [Reservation]) -> Bool {
  every first in reservations {
    every second in reservations {
      first.holder == second.holder
        or every trace in first.traces { not second.protects(trace.file.identity) }
    }
  }
}

// Whether a reservation knows this file, and nothing of any other.
spec fn is_just_for(reservation: Reservation, file: File) -> Bool {
  reservation.traces == [Trace { file }]
    and reservation.watched.is_empty()
    and reservation.former.is_empty()
    and reservation.ever_ignored.is_empty()
    and not reservation.is_split
}

// Whether this is the reservation that was asked for, and this person may release or decide it.
spec fn may_change(person: Person, number: Int, is_forced: Bool, reservation: Reservation) -> Bool {
  reservation.number == number and (reservation.holder == person or is_forced)
}

// Returns the reservation's number. Reserving a file that's already yours changes nothing.
pub fn Registry.reserve(edit self, person: Person, file: File, now: Moment) -> Int {
  claim fails == is_barred(old self, person, file.identity)
  claim if succeeds { @is_held_by(person, file.identity) }
  claim if fails { identical(self, old self) }
  claim every kept in old @reservations { @reservations.has(kept) }
  claim if has_no_clash(old @reservations) { has_no_clash(@reservations) }
  claim if (old self).is_held_by(person, file.identity) { identical(self, old self) }
  claim if succeeds {
    any own in @reservations {
      own.number == result and own.holder == person and own.protects(file.identity)
    }
  }

  // A new reservation has a new number, and is for this file alone, with all of its names.
  claim every each in @reservations {
    (old @reservations).has(each)
      or (each.number == old @next_number and is_just_for(each, file) and each.holder == person)
  }

  // Nobody is granted a stale side, or newly gets one while another is protected for someone else.
  claim if succeeds { not is_stale(self, file.identity) }
  claim if has_rival(old self, person, file.identity) { identical(self, old self) }

  @admit(person, file.identity)
  if @reservations.first_where(each => each.protects(file.identity)) is some(own) {
    return own.number
  }

  number = @next_number
  @next_number += 1
  @reservations.push(Reservation { number, holder: person, since: now, traces: [Trace { file }] })
  number
}

// Ends a reservation, and returns it. Only its holder may, unless it's forced.
pub fn Registry.release(edit self, person: Person, number: Int, is_forced: Bool) -> Reservation {
  claim succeeds == any each in old @reservations { may_change(person, number, is_forced, each) }
  claim if fails { identical(self, old self) }
  claim every kept in old @reservations {
    @reservations.has(kept) or (kept.number == number and (kept.holder == person or is_forced))
  }

  claim every left in @reservations { (old @reservations).has(left) }
  claim if succeeds {
    every left in @reservations { left.number != number }
  }

  claim if succeeds { result.number == number and (old @reservations).has(result) }

  proof numbers_are_unique(self)
  @reservations.remove(@position_to_change(person, number, is_forced))
}

// Settles which file a reservation is for, and so frees any others. It may be a file that the
// evidence didn't point to, as long as its holder could reserve that.
pub fn Registry.decide(edit self, person: Person, number: Int, file: File, is_forced: Bool) {
  claim succeeds == any each in old @reservations {
    may_change(person, number, is_forced, each)
      and ((any trace in each.traces { trace.file.identity == file.identity })
        or not is_barred(old self, each.holder, file.identity))
  }

  claim if fails { identical(self, old self) }
  claim @reservations.size == (old @reservations).size
  claim every at, before in old @reservations {
    @reservations[at] == before
      or (before.number == number
        and (before.holder == person or is_forced)
        and @reservations[at].holder == before.holder)
  }

  claim if succeeds {
    any each in @reservations { each.number == number and is_just_for(each, file) }
  }

  claim if has_no_clash(old @reservations) { has_no_clash(@reservations) }

  proof numbers_are_unique(self)
  at = @position_to_change(person, number, is_forced)
  before = @reservations[at]

  // Two people whose evidence has crossed can each keep a file that the other still has too.
  is_candidate = before.traces.any(trace => trace.file.identity == file.identity)
  if not is_candidate { @admit(before.holder, file.identity) }

  @reservations[at] = Reservation {
    number,
    holder: before.holder,
    since: before.since,
    traces: [Trace { file }],
    former: [],
    ever_ignored: [],
  }
}

// Takes a side out of its split, as a drawing of its own.
pub fn Registry.separate(edit self, person: Person, side: Identity, is_forced: Bool) {
  claim succeeds
    == ((any split in old @splits { split.has_side(side) })
      and (is_forced or not has_rival(old self, person, side)))
  claim if fails { identical(self, old self) }
  claim @reservations == old @reservations
  claim if succeeds {
    every split in @splits { not split.has_side(side) }
  }

  // Every other side stays in its split, unless it's the only one left.
  claim if succeeds {
    every split in old @splits {
      split.without(side).is_whole() or @splits.has(split.without(side))
    }
  }

  if not @splits.any(split => split.has_side(side)) { fail Refusal.not_split }
  if not is_forced and @rival(person, side) is some(other) { fail Refusal.not_yours(other) }
  @splits = @splits.map(split => split.without(side)).filter(split => not split.is_whole())

  // Otherwise a watched name that came back would bring the side back too.
  for edit pending in @pending_splits {
    if not pending.linked.is_whole() { pending.linked = pending.linked.without(side) }
  }
}

fn Registry.position_to_change(self, person: Person, number: Int, is_forced: Bool) -> Size {
  at = @reservations.find_where(each => each.number == number)
    else fail Refusal.no_such_reservation(number)
  if @reservations[at].holder != person and not is_forced {
    fail Refusal.not_yours(@reservations[at])
  }

  at
}
