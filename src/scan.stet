// Looks at the folders. This is the only module that touches drawings, and it only reads.
import file_details
import file_trees { WalkEntry }
import io
import sha256
import system
import unix { FileInfo, Metadata }
import ./files { Digest, File, Identity, Inode, Name, is_within }

// What one pass over the tracked folders found. `missing_folders` are tracked, but aren't there.
pub data Survey { files: List<File> = [], missing_folders: List<Text> = [] }

// A survey that's under way. `positions` says where each identity is among its files.
type Scanner {
  survey: Survey = Survey {},
  positions: Map<Identity, Size> = Map(),
  symlinks: List<(Name, Inode)> = [],
}

// Lists every regular file in `folders`, once, with all of its names there. `skipped` is the
// registry's own folder.
pub fn survey(folders: [Text], skipped: Str) -> Survey {
  var scanner = Scanner {}, tops = List<Text>()
  for folder in folders {
    top = io.real_path(at(folder)) catch io.Error { reason: :missing | :not_folder, .. } {
      scanner.survey.missing_folders.push(folder)
      continue
    }

    tops.push_unique(top)
  }

  for top in tops {
    if not tops.any(other => other != top and is_within(top, other)) { scanner.walk(top, skipped) }
  }

  scanner.finish()
}

// The file that a path on the command line leads to. `links` counts its hard links anywhere.
pub data Target { path: Text, identity: Identity, links: Int }

pub fn locate(path: Path) -> Target {
  metadata = file_details.metadata(path, follow: true) else fail io.error(path, :missing)
  identity = identity_of(file_details.open_regular_file(path).handle) catch e {
    match e {
      io.Error { reason: :denied | :busy, .. } => Identity { inode: inode_of(metadata), born: none }
      io.Error(other) => fail other
      system.FsError(reason) => fail io.error(path, reason)
    }
  }

  Target { path: io.real_path(path), identity, links: metadata.links }
}

// Gives a digest to each file that has one of these sizes. Empty files are all alike, and get none.
pub fn read_contents(edit files: [File], sizes: Set<Int>) {
  for edit file in files {
    if file.digest is not none or file.size == 0 or not sizes.has(file.size) { continue }

    // A file that's closed to this user, or has just changed, can still be followed in other ways.
    file.digest = digest_of(file) catch io.Error {
      reason: :denied | :busy | :missing | :not_folder | :not_file | :is_folder | :invalid,
      ..,
    } {
      none
    }
  }
}

fn digest_of(file: File) -> Digest? {
  opened = file_details.open_regular_file(at(file.path()))
  if inode_of(file_details.metadata_of(opened)) != file.identity.inode { return none }
  var hash = sha256.Sha256()
  opened.read_with(piece => hash.add(piece))
  hash.digest()
}

// The registry names the folders, and the folders name the drawings, so these paths are data.
fn at(path: Str) -> Path { system.any_path(path) }

fn Scanner.walk(edit self, top: Str, skipped: Str) {
  var current_folder: Identity? = none  // This is looked up once for each run of files.
  file_trees.walk(at(top), entry => {
    path = path_of(top, entry)
    if entry.event is :failed(reason) { fail io.error(at(path), reason) }
    if entry.event is :found(:folder) | :leaving(_) { current_folder = none }
    if entry.event is :found(:file | :link) {
      folder = current_folder else identity_of(entry.folder)
      current_folder = folder
      @add(entry, Name { path, folder })
    }

    if path == skipped { :skip } else { :enter }
  })
}

fn path_of(top: Str, entry: WalkEntry) -> Text {
  if entry.depth == 0 { return top }
  "{top.trim_suffix("/")}/{system.decode_file_name(entry.relative_path)}"
}

fn Scanner.add(edit self, entry: WalkEntry, take name: Name) {
  metadata = file_trees.metadata_of(entry) else return
  if metadata.kind is :link { return @add_symlink(Name { ..name, is_symlink: true }) }
  if metadata.kind is not :file { return }

  identity = identity_of_entry(entry, metadata) else return
  if @positions.get(identity) is some(position) { return @survey.files[position].names.push(name) }
  @positions[identity] = @survey.files.size
  @survey.files.push(File { identity, names: [name], size: metadata.size })
}

fn Scanner.add_symlink(edit self, take name: Name) {
  // A link in a loop, or into a folder that's closed to this user, leads to no drawing of theirs.
  target = file_details.metadata(at(name.path), follow: true) catch io.Error {
    reason: :invalid | :denied,
    ..,
  } {
    return
  }

  if target is some(metadata) { @symlinks.push((name, inode_of(metadata))) }
}

// Gives each symbolic link to the file that it leads to, if that's in the folders.
fn Scanner.finish(take self) -> Survey {
  var survey = take @survey
  links = @symlinks.group_by(((_, target)) => target)
  for edit file in survey.files {
    for (name, _) in links.get(file.identity.inode) else continue { file.names.push(name) }
  }

  survey
}

// Returns none if the file has just gone. The time of birth can only be read from an open file.
fn identity_of_entry(entry: WalkEntry, metadata: Metadata) -> Identity? {
  opened = file_trees.open_entry(entry) catch io.Error { reason: :denied | :busy, .. } {
    return Identity { inode: inode_of(metadata), born: none }
  }

  identity_of((try opened).handle)
}

fn identity_of(handle: system.OpenFile) -> Identity {
  metadata = match FileInfo.stat_of(handle) {
    :ok(found) => found
    :failed(reason) => fail reason
  }

  born = match FileInfo.id_of(handle) {
    :ok(details) => details.created
    :unsupported => none
    :failed(reason) => fail reason
  }

  Identity { inode: inode_of(metadata), born }
}

fn inode_of(metadata: Metadata) -> Inode {
  Inode { device: metadata.device, number: metadata.inode }
}
