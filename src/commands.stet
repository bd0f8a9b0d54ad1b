// Performs a command, once the registry is up to date with the folders.
import cli
import io
import ./catalog { Catalog }
import ./command_line { Command, Decide, Release, Separate }
import ./files { File, Identity, IgnoredLinks, Inode, RealPaths }
import ./notices { Notice }
import ./patterns { Patterns }
import ./registry { Refusal, Registry, is_barred, is_stale, numbers_are_unique }
import ./report { Outcome, Report }
import ./reservation { Person, Reservation }
import ./scan { Target }
import ./splits/split { shown }
import ./warnings { Listener, warn_of_reservations, warn_of_splits }
import ./wording

// What a command works from, besides the registry, and what it has to say so far. `named` has the
// files that its command line has led to.
pub data Turn {
  person: Person,
  now: Moment,
  catalog: Catalog,
  real_paths: RealPaths,
  ignored_links: Map<Inode, IgnoredLinks>,
  report: Report,
  named: List<Identity> = [],
}

// Why a file that the command line names can't be acted on.
table Unusable        | outcome: Outcome | message: Str {
  outside_the_folders | :trouble         | "not in the tracked folders"
  ignored             | :trouble         | "ignored"
  leads_to_ignored    | :trouble         | "it leads to a name that's ignored"
  just_changed        | :trouble         | "wasn't seen when the folders were read, as happens during a save. Try again"
  not_reserved        | :refused         | "not reserved"
  in_doubt            | :refused         | "its reservation fits other files too. Decide first, or release it by --number"
  needs_number        | :refused         | "say which reservation to decide, by --number"
}

pub spec fn may_end(command: Command, person: Person, reservation: Reservation) -> Bool {
  command is :release(_, options) and (reservation.holder == person or options.force)
}

spec fn may_decide(command: Command, person: Person, reservation: Reservation) -> Bool {
  command is :decide(_, options) and (reservation.holder == person or options.force)
}

pub spec fn is_kept(before: Reservation, registry: Registry) -> Bool {
  any after in registry.reservations {
    after.number == before.number and after.holder == before.holder
  }
}

pub fn Turn.perform_and_warn(edit self, edit registry: Registry, command: Command) {
  claim every before in (old registry).reservations {
    may_end(command, old @person, before) or is_kept(before, registry)
  }

  // Whatever command I run, I hear of every split of a drawing of mine.
  claim if succeeds {
    every each in (old registry).reservations {
      if each.shows_split() and (each.holder == old @person or command is :status) {
        any notice: Notice {
          notice.reservation == each and @report.warns_of(wording.split(notice))
        }
      }
    }
  }

  // I also hear of each split that's still shown, if I've named or reserved a side or run `status`.
  claim if succeeds {
    every split in shown(registry.splits) {
      if command is :status
          or (any identity in @named { split.has_side(identity) })
          or any each in (old registry).reservations {
            each.holder == old @person and split.is_protected_by(each)
          } {
        any notice: Notice {
          notice.splits.has(split) and @report.warns_of(wording.split(notice))
        }
      }
    }
  }

  were_split = registry.reservations.filter(each => each.shows_split())
  own = registry.protected_for(@person)
  @perform(edit registry, command)

  listener = Listener { person: @person, command, named: @named, own }
  warn_of_reservations(listener, registry, edit @report)
  warn_of_splits(listener, were_split, registry, edit @report)
}

pub fn Turn.perform(edit self, edit registry: Registry, command: Command) {
  claim @person == old @person

  // No other command touches a reservation at all, so none settles a doubt by the way.
  claim every before in (old registry).reservations {
    registry.reservations.has(before)
      or may_end(command, old @person, before)
      or (may_decide(command, old @person, before) and is_kept(before, registry))
  }

  // Only `separate` touches a split, so one outlasts a release or a decision.
  claim command is :separate(_, _) or registry.splits == (old registry).splits

  // A script that goes by the exit code never starts the editor on a drawing that was refused.
  claim if Turn.standing failed _ or Turn.reserve failed _ { @report.outcome is not :fine }

  patterns = registry.patterns
  match command {
    :track(_) | :ignore(_) | :unignore(_) => {}  // `scope.adjust` has done these.
    :status => {}                                // `take_turn` ends with this.
    :splits => for line in wording.splits(registry.splits) { @report.say(line) }
    :untrack(folder) => @untrack(edit registry, folder)
    :reserve(files) => @each_target(
      files,
      (edit turn, target) => turn.reserve(edit registry, target),
      refusing: patterns,
    )
    :check(files) =>
      @each_target(files, (edit turn, target) => turn.check(registry, target), refusing: patterns)
    :release(files, options) => @release_all(edit registry, files, options)
    :decide(file, options) => @each_target(
      [file],
      (edit turn, target) => turn.decide(edit registry, target, options),
      refusing: patterns,
    )
    :separate(file, options) =>
      @each_target([file], (edit turn, target) => turn.separate(edit registry, target, options))
  }
}

fn Turn.untrack(edit self, edit registry: Registry, folder: cli.File) {
  path = @tracked_as(registry, folder)
  registry.untrack(path, @real_paths) catch reason {
    return @report.complain(:refused, "{folder.text()}: {wording.refusal(reason)}")
  }

  @report.say("no longer tracking {path}")
}

// The path that the registry has for a folder, which may have been moved since.
fn Turn.tracked_as(self, registry: Registry, folder: cli.File) -> Text {
  // A folder that's gone can only be named as the warning about it does.
  if registry.folders.has(folder.text()) { return folder.text() }
  path = io.real_path(folder.path())
  if registry.folders.has(path) { return path }
  registry.folders.first_where(each => @real_paths.by_folder.get(each) == path) else path
}

// A file that's refused or can't be found doesn't stop the others.
fn Turn.each_target(
  edit self,
  files: [cli.File],
  act: fn(edit Turn, Target) fails Refusal | Unusable,
  refusing: Patterns = Patterns {},
) {
  for file in files {
    {
      if refusing.ignores(file.text()) { fail Unusable.ignored }
      target = scan.locate(file.path())
      @named.push(target.identity)
      act(edit self, target)
    } catch e {
      match e {
        Refusal(reason) => @report.complain(:refused, "{file.text()}: {wording.refusal(reason)}")
        Unusable(reason) => @report.complain(reason.outcome, "{file.text()}: {reason.message}")
        io.Error(reason) => @report.complain(:trouble, reason.unquoted())
      }
    }
  }
}

// The name has to be in the survey too, since a save under a name outside can't be followed.
fn Turn.surveyed(self, registry: Registry, target: Target) -> File {
  claim succeeds == @has_seen(target)
  claim if succeeds { @catalog.at_path(target.path) == result }

  if @catalog.at_path(target.path) is some(file) and file.identity.matches(target.identity) {
    return file
  }

  if registry.patterns.ignores(target.path) { fail Unusable.leads_to_ignored }
  is_tracked = @real_paths.covers(registry.folders, target.path)
  fail if is_tracked { Unusable.just_changed } else { Unusable.outside_the_folders }
}

// Whether the survey found this file under this path.
spec fn Turn.has_seen(self, target: Target) -> Bool {
  @catalog.at_path(target.path) is some(file) and file.identity.matches(target.identity)
}

fn Turn.reserve(edit self, edit registry: Registry, target: Target) {
  // It's the file that counts, and not which of its paths was asked for.
  claim succeeds
    == ((old self).has_seen(target)
      and (old @catalog).at_path(target.path) is some(file)
      and not is_barred(old registry, old @person, file.identity))
  claim if succeeds {
    (old @catalog).at_path(target.path) is some(file)
      and registry.is_held_by(old @person, file.identity)
  }

  claim if fails {
    identical(registry, old registry) and @report.lines == old @report.lines
  }

  file = @surveyed(registry, target)
  number = registry.reserve(@person, file, @now)
  @report.say("reserved {target.path} for {@person} (#{number})")

  ignored_links = @ignored_links.get(file.identity.inode)?.count else 0
  unseen = target.links - ignored_links - file.names.count(name => not name.is_symlink)
  if unseen > 0 {
    @report.warn(
      "{target.path} has {unseen.with_noun("hard link", "hard links")} that the "
        + "tracked folders don't show. A save there can't be followed"
    )
  }
}

type Standing = yours | free

fn Turn.check(edit self, registry: Registry, target: Target) {
  @report.say("{target.path} is {@standing(registry, target).name}")
}

fn Turn.standing(self, registry: Registry, target: Target) -> Standing {
  claim (fails Refusal) == is_barred(registry, @person, target.identity)
  claim if is_stale(registry, target.identity) { fails }
  claim (succeeds and result is :yours)
    == (registry.is_held_by(@person, target.identity) and not is_stale(registry, target.identity))
  claim (succeeds and result is :free)
    == (@has_seen(target)
      and not is_barred(registry, @person, target.identity)
      and every each in registry.reservations { not each.protects(target.identity) })

  registry.admit(@person, target.identity)
  if registry.is_held_by(@person, target.identity) { return :yours }
  _ = @surveyed(registry, target)
  :free
}

fn Turn.release_all(edit self, edit registry: Registry, files: [cli.File], options: Release) {
  if files.is_empty() and options.numbers.is_empty() {
    @report.complain(:trouble, "release needs a file or a --number")
  }

  @each_target(
    files,
    (edit turn, target) => turn.release_file(edit registry, target, options.force),
  )
  for number in options.numbers {
    @release(edit registry, number, options.force) catch reason {
      @report.complain(:refused, wording.refusal(reason))
    }
  }
}

// This person's reservations of the file, or if they have none, other people's.
fn Turn.meant(self, registry: Registry, target: Target) -> List<Reservation> {
  all = registry.reservations.filter(each => each.protects(target.identity))
  own = all.filter(each => each.holder == @person)
  if own.is_empty() { all } else { own }
}

fn Turn.release_file(edit self, edit registry: Registry, target: Target, is_forced: Bool) {
  // Naming a file never ends another file's reservation, or one that's in doubt.
  claim every before in (old registry).reservations {
    registry.reservations.has(before)
      or (before.protects(target.identity)
        and not before.is_in_doubt()
        and (before.holder == old @person or is_forced))
  }

  meant = @meant(registry, target)
  if meant.is_empty() { fail Unusable.not_reserved }

  // Someone who only means to free a backup mustn't lose the drawing with it.
  if meant.any(each => each.is_in_doubt()) { fail Unusable.in_doubt }
  proof numbers_are_unique(registry)
  for each in meant {
    invariant every before in (old registry).reservations {
      registry.reservations.has(before)
        or ((any named in meant { named.number == before.number })
          and (before.holder == old @person or is_forced))
    }

    @release(edit registry, each.number, is_forced)
  }
}

fn Turn.release(edit self, edit registry: Registry, number: Int, is_forced: Bool) {
  ended = registry.release(@person, number, is_forced)
  @report.say("released {ended.holder}'s reservation #{number}")
}

fn Turn.decide(edit self, edit registry: Registry, target: Target, options: Decide) {
  number = options.number else {
    [only] = @meant(registry, target) else fail Unusable.needs_number
    only.number
  }

  registry.decide(@person, number, @surveyed(registry, target), options.force)
  @report.say("reservation #{number} is for {target.path}, and no other file")
}

fn Turn.separate(edit self, edit registry: Registry, target: Target, options: Separate) {
  registry.separate(@person, target.identity, options.force)
  @report.say("{target.path} is now a drawing of its own")
}
