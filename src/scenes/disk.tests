// What drafters and their editors do to the simulated disk.
import file_details
import io
import system { any_path }
import server/scenarios { main_host, move_clock, write_file }
import ./runs { status }

pub fn on_disk(change: fn()) { main_host().run_function(change) }

// The simulated disk keeps no times of birth, so a new file that reused an inode would pass for the
// old one. A file's last link is therefore moved out of the folders, which keeps its inode in use.
// That only works on the machine's first disk.
pub fn remove(path: Str) {
  place = any_path(path)
  on_disk(() => {
    metadata = file_details.metadata(place, follow: false) else return
    if metadata.links == 1 {
      io.rename(place, "/removed{metadata.inode}")
    } else {
      io.remove(place)
    }
  })
}

// As `mv` does on one disk, to a file or a folder.
pub fn move(from: Str, to: Str) {
  remove(to)
  on_disk(() => io.rename(any_path(from), any_path(to)))
}

// As `mv` does between disks.
pub fn move_by_copy(from: Str, to: Str) {
  copy_with_time(from, to)
  remove(from)
}

// Puts a new file at the path, with a new time. The editor first renames the old one to `keeping`,
// or else removes it. If it `is_seen_halfway`, a run comes while the name is vacant.
pub fn save(path: Str, contents: Str? = none, keeping: Str? = none, is_seen_halfway: Bool = false) {
  if keeping is some(backup) { move(path, backup) } else { remove(path) }
  if is_seen_halfway { _ = status() }
  move_clock(1ms)
  on_disk(() => io.save(any_path(path), contents else "revised at {Clock.now()}"))
}

// Puts a new file at the path, with the old one's contents and time.
pub fn replace_by_copy(path: Str) {
  copy_with_time(path, "{path}.tmp")
  move("{path}.tmp", path)
}

// As `ln -f` does.
pub fn link(from: Str, to: Str) {
  remove(to)
  on_disk(() => file_details.make_hard_link(any_path(from), any_path(to)))
}

// As `ln -sf` does.
pub fn symlink(from: Str, to: Str) {
  remove(to)
  on_disk(() => file_details.make_symlink(any_path(from), any_path(to)))
}

// As `cp -p` does, into the file that's there if there is one.
pub fn copy_with_time(from: Str, to: Str) {
  (source, target) = (any_path(from), any_path(to))
  on_disk(() => {
    io.make_folders(any_path(to.cut_last('/').0))
    io.open_to_write(target).write_at(0, io.read(source))
    modified = file_details.metadata_of(io.open(source)).modified
    file_details.set_times(target, modified, modified)
  })
}

// Writes into the file that's there, if there is one, and sets its time of modification.
pub fn write_dated(path: Str, contents: Str, time: Int) {
  write_file(path, contents)
  modified = system.FileTime.from_nanos(time)
  on_disk(() => file_details.set_times(any_path(path), modified, modified))
}

// The simulated machine has one account, so this stands for someone who can't read the folder.
pub fn while_unreadable(folder: Str, scene: fn()) {
  on_disk(() => file_details.chmod(any_path(folder), 0))
  scene()
  on_disk(() => file_details.chmod(any_path(folder), 0o755))
}
