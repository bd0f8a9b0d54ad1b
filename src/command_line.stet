// The commands and their options. The comments on them are what `--help` prints.
import cli
import ./patterns { Pattern }

type Files = List<cli.File> where it.size > 0

// Reserves drawings, and follows them through links, renames and saves.
// DIBS_REGISTRY names the shared folder that holds the registry.
pub type Command =
  | track(folders: Files)  // add project folders, starting the registry if need be
  | untrack(folder: cli.File)  // stop tracking a folder
  | reserve(files: Files)  // reserve drawings
  | release(files: List<cli.File>, Release)  // end reservations
  | check(files: Files)  // exit with 1 if a drawing is someone else's, or is stale
  | decide(file: cli.File, Decide)  // say which file a reservation is for
  | separate(file: cli.File, Separate)  // take a side out of its split, as a drawing of its own
  | status  // show who holds what
  | splits  // list the linked names that saves have split
  | ignore(patterns: List<Pattern>)  // pass over the names that match, or list the patterns
  | unignore(pattern: Text)  // let a pattern's names count again

pub data Release {
  numbers: List<Int>,  // a reservation to end, by its number
  force: Bool,         // even if it's someone else's
}

pub data Decide {
  number: Int?,  // the reservation, if the file doesn't tell which
  force: Bool,   // even if it's someone else's
}

pub data Separate {
  force: Bool,  // even if a side is someone else's
}

pub Command is cli.Cli
pub Release is cli.Cli { numbers as "-n --number NUMBER" }
pub Decide is cli.Cli { number as "-n --number NUMBER" }
pub Separate is cli.Cli
