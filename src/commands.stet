// The commands. Each one runs in a single turn at the registry.
import cli
import io
import ./registry { Registry }
import ./report { Report }
import ./scan
import ./store

type Files = List<cli.File> where it.size > 0

// Reserves drawings, and follows them through links, renames and saves.
// DIBS_REGISTRY names the shared folder that holds the registry.
pub type Command =
  | track(folders: Files)  // add project folders, and start the registry if there's none

pub Command is cli.Cli

pub fn run(registry_folder: Path, command: Command) -> Report {
  var report = Report()
  store.change(registry_folder, may_create: command is :track(_), (edit registry) => {
    if command is :track(folders) { track(edit registry, folders, edit report) }
    survey = scan.survey(registry.folders, io.real_path(registry_folder))
    for folder in survey.missing_folders { report.warn("the tracked folder {folder} is missing") }
  })

  report
}

fn track(edit registry: Registry, folders: [cli.File], edit report: Report) {
  for folder in folders {
    _ = io.Folder.open_to_read(folder.path())  // This fails for anything but a readable folder.
    path = io.real_path(folder.path())
    registry.track(path)
    report.say("tracking {path}")
  }
}
