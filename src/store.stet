// Keeps the registry in a shared folder, where the runs of the program take turns.
import bytes
import error
import file_details
import io
import ./registry { Registry }
import ./seal

pub const file_name = "registry"

const quiet_wait = 5s
const longest_wait = 60s

// Passes the registry to `change` and saves the result, while every other run waits. If `change`
// fails, nothing is saved.
pub fn change<T: Owned, E>(
  folder: Path,
  may_create: Bool,
  change: fn(edit Registry) -> T fails E,
) -> T {
  _lock = wait_for_turn(folder)
  path: Path = "{folder}/{file_name}"
  saved: List<u8>? = io.read(path) catch io.Error { reason: :missing, .. } { none }
  if saved is none and not may_create {
    fail error.other("there's no registry in {folder} yet. Start one with `dibs track FOLDER`")
  }

  var registry = if saved is some(contents) {
    decode(contents) else fail error.other("{path} is damaged")
  } else {
    Registry()
  }

  answer = change(edit registry)
  contents = seal.wrap(bytes.encode(registry))
  if saved is none {
    create(folder, contents)
  } else if saved != contents {
    io.save(path, contents)
  } else {
    io.sync(folder)  // The run that saved it may have been killed just before it did this.
  }

  answer
}

// The lock is on the folder, since each save replaces the file.
fn wait_for_turn(folder: Path) -> io.Lock {
  io.lock("{folder}/", quiet_wait) catch io.Error { reason: :busy, .. } {
    io.print_error("dibs: waiting for another run")
    io.lock("{folder}/", longest_wait - quiet_wait) catch io.Error { reason: :busy, .. } {
      fail error.other("the registry is busy")
    }
  }
}

fn decode(saved: [u8]) -> Registry? { bytes.try_decode<Registry>(try seal.unwrap(saved)) }

// Whoever may write the folder may write the registry, whatever its creator's umask and group.
fn create(folder: Path, contents: [u8]) {
  draft: Path = "{folder}/{file_name}.new"
  shared = io.Folder.open_to_read(folder)
  io.save(draft, contents)
  if not file_details.copy_permissions(shared, io.open_to_write(draft), mask: 0o666) {
    // The folder's owner needn't be in its group, and then can't give a file to it.
    file_details.chmod(draft, file_details.metadata_of(shared).mode & 0o666)
  }

  io.sync(draft)
  io.rename(draft, "{folder}/{file_name}")
}
