// The order of one run, which all happens in a single turn at the registry.
import io
import ./catalog { Catalog }
import ./command_line { Command }
import ./commands { Turn, is_kept, may_end }
import ./looking
import ./registry { Registry }
import ./report { Report }
import ./reservation { Person }
import ./scan { Survey }
import ./scope
import ./store
import ./warnings { warn_of_folders }
import ./wording

pub fn run(registry_folder: Path, person: Person, command: Command) -> Report {
  store.change(registry_folder, may_create: command is :track(_), (edit registry) => {
    take_turn(edit registry, io.real_path(registry_folder), person, command)
  })
}

fn take_turn(edit registry: Registry, own_folder: Str, person: Person, command: Command) -> Report {
  // Only `release` ends a reservation, and only with --force if it's someone else's.
  claim every before in (old registry).reservations {
    may_end(command, person, before) or is_kept(before, registry)
  }

  // The disk is only read, and a command acts on what's there now.
  claim never uses files except [files.read]
  claim before Turn.perform(_, _, _) { Registry.reconcile returned _ }
  claim before Turn.perform(_, _, _) { Registry.follow_splits returned _ }
  claim before Turn.perform(_, _, _) { Registry.drop_ignored_files returned _ }

  now = Clock.now()
  var report = Report()
  scope.adjust(edit registry, command, own_folder, now, edit report)
  (catalog, survey) = looking.look_carefully(registry, own_folder, now)

  // This goes by where the last run left the drawings, so it comes before they're followed.
  warn_of_folders(survey, registry, command, edit report)
  catch_up(edit registry, catalog, survey)

  var turn = Turn {
    person,
    now,
    catalog,
    real_paths: survey.real_paths,
    ignored_links: survey.ignored_links,
    report,
  }

  turn.perform_and_warn(edit registry, command)

  // A save or a new reservation may have brought a size whose files haven't been read yet.
  var files = (take turn.catalog).into_files()
  scan.read_contents(edit files, registry.sizes())
  registry.remember(files)

  // It takes those contents to list each drawing's copies.
  if command is :status {
    for line in wording.status(registry) { turn.report.say(line) }
  }

  turn.report
}

// Brings the reservations and the splits up to date with the folders.
fn catch_up(edit registry: Registry, catalog: Catalog, survey: Survey) {
  claim every before in (old registry).reservations { is_kept(before, registry) }

  // `reconcile` goes by the names that a reservation knows, so these put them right first. It would
  // miss a file at a name that isn't watched, and would take an ignored name for one that's lost.
  redirects = looking.redirects(registry, catalog)
  unreadable = looking.unreadable_paths(registry, survey)
  registry.watch_other_names(redirects, survey.watch.now)
  registry.forget_ignored_names(survey.ignored_links)

  registry.reconcile(catalog, survey.watch, unreadable)

  // Any sooner, this would free an ignored file that has just been given a name that counts.
  registry.drop_ignored_files()

  // This has to come after `watch_other_names`, which reads which sides the last run ignored.
  registry.follow_splits(catalog, survey.watch, redirects)
}
