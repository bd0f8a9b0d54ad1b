// The commands that change what their own run sees, and so come before it reads the folders.
import cli
import io
import ./command_line { Command }
import ./looking { look }
import ./patterns { Pattern, Patterns }
import ./registry { Registry }
import ./report { Report }
import ./scan
import ./wording

// `untrack` isn't among them, since it has to know where the reserved drawings are now.
pub fn adjust(
  edit registry: Registry,
  command: Command,
  own_folder: Str,
  now: Moment,
  edit report: Report,
) {
  claim registry.reservations == (old registry).reservations

  match command {
    :track(folders) => track(edit registry, folders, edit report)
    :ignore([]) => for line in wording.ignored(registry.patterns) { report.say(line) }
    :ignore(added) => ignore(edit registry, added, own_folder, now, edit report)
    :unignore(pattern) => {
      registry.unignore(pattern) catch reason {
        return report.complain(:refused, "{pattern}: {wording.refusal(reason)}")
      }

      report.say("no longer ignoring {pattern}")
    }
    else => {}
  }
}

fn track(edit registry: Registry, folders: [cli.File], edit report: Report) {
  claim registry.reservations == (old registry).reservations

  for folder in folders {
    _ = io.Folder.open_to_read(folder.path())  // This fails for anything but a readable folder.
    path = io.real_path(folder.path())
    registry.track(path)
    report.say("tracking {path}")
  }
}

fn ignore(
  edit registry: Registry,
  added: [Pattern],
  own_folder: Str,
  now: Moment,
  edit report: Report,
) {
  claim registry.reservations == (old registry).reservations

  // A side may have moved to one of these names since the last run, and no later look could tell.
  names = registry.splits.flat_map(split => split.names())
  if not names.all(name => scan.may_exist(name.path)) {
    (catalog, survey) = look(registry, own_folder, now)
    registry.follow_before_ignoring(catalog, survey.watch, Patterns { all: Set.of(added) })
  }

  for pattern in added {
    registry.ignore(pattern)
    report.say("ignoring {pattern}")
  }
}
