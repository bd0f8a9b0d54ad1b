// Looks at the folders. This is the only module that touches drawings, and it only reads.
import file_details
import file_trees { WalkEntry }
import io
import sha256
import system
import unix { FileInfo, Metadata }
import ./files { Digest, File, Identity, IgnoredLinks, Inode, Name, RealPaths, Time }
import ./patterns { Patterns }
import ./store
import ./watch { Watch, is_recent }

const longest_chain = 40  // Linux follows no more symbolic links than this.

// The coarsest tick of a disk's clock, which is FAT's.
const clock_tick = 2s

// What one pass over the tracked folders found.
pub data Survey {
  files: List<File> = [],
  // This only has the files that have other links, or were in the listing.
  ignored_links: Map<Inode, IgnoredLinks> = Map(),
  real_paths: RealPaths = RealPaths {},
  tops: Set<Text> = Set(),                // where the walks began
  missing_folders: List<Text> = [],       // tracked, but not there
  unreadable_folders: Set<Text> = Set(),  // there, but this user may not look inside
  watch: Watch,
}

// A survey that's under way.
type Scanner {
  listing: [File],              // what the last run found
  listed_at: Map<Inode, Size>,  // positions in `listing`
  started: Moment,
  patterns: read Patterns,
  survey: Survey,
  positions: Map<Identity, Size> = Map(),  // positions among the survey's files
  symlinks: List<(Name, Inode)> = [],
  unreadable_symlinks: Set<Text> = Set(),  // listed, but this user may not follow them
  dangling_symlinks: Set<Text> = Set(),
  watched_folders: Map<Inode, Text?>,  // those of the watched names, and where the walk found each
  restless_folders: Map<Text, Bool> = Map(),  // the answers so far
}

type Unchanged { identity: Identity, digest: Digest? }

// Lists every regular file in `folders`, once, with all of its names there. It leaves out the
// ignored names, and the registry, which is in `own_folder`. `listing` is what the last run found.
pub fn survey(
  folders: [Text],
  own_folder: Str,
  listing: [File],
  now: Moment,
  patterns: Patterns = Patterns {},
  watched: [Name] = [],
) -> Survey {
  var listed_at = Map<Inode, Size>()
  for position, file in listing { listed_at[file.identity.inode] = position }

  var watched_folders = Map<Inode, Text?>()
  for name in watched { watched_folders[name.folder.inode] = none }

  var scanner = Scanner {
    listing,
    listed_at,
    started: now,
    patterns,
    watched_folders,
    survey: Survey { watch: Watch { now } },
  }

  scanner.resolve(folders)
  tops = scanner.survey.tops

  // A tracked folder inside another gets a walk of its own, since the way to it may be unreadable.
  skipped = tops.union(Set.of([below(own_folder, store.file_name)]))
  for top in tops {
    scanner.walk(top, skipped) catch e { scanner.go_without(top, e) }
  }

  scanner.keep_unreadable_hard_links()
  scanner.keep_unreadable_symlinks()

  // This has to come after the walk, which may itself have come during a save.
  for name in watched { scanner.watch(name) }
  scanner.finish()
}

// A tracked folder may have been moved since, with a symbolic link left in its place.
fn Scanner.resolve(edit self, folders: [Text]) {
  for folder in folders {
    // The slash makes this fail for anything but a folder.
    top = io.real_path(at("{folder}/")) catch e {
      @go_without(folder, e)
      continue
    }

    @survey.tops.add(top)
    @survey.real_paths.by_folder[folder] = top
  }
}

fn Scanner.go_without(edit self, folder: Str, failure: io.Error) {
  if is_denied(failure) {
    @survey.unreadable_folders.add(folder)
  } else {
    @survey.missing_folders.push(folder)
  }
}

// The file that a path on the command line leads to. `links` counts its hard links anywhere.
pub data Target { path: Text, identity: Identity, links: Int }

pub fn locate(path: Path) -> Target {
  metadata = file_details.metadata(path, follow: true) else fail io.error(path, :missing)
  identity = identity_of(file_details.open_regular_file(path).handle) catch e {
    match e {
      io.Error { reason: :denied | :busy, .. } => Identity { inode: inode_of(metadata), born: none }
      io.Error(other) => fail other
      system.FsError(reason) => fail io.error(path, reason)
    }
  }

  Target { path: io.real_path(path), identity, links: metadata.links }
}

// Returns the real place of each name whose folder is now reached through a symbolic link.
pub fn redirects(names: [Name]) -> Map<Text, Text> {
  var found = Map<Text, Text>()
  for name in names {
    folder = io.real_path(at(folder_of(name.path))) catch io.Error {
      reason: :missing | :not_folder | :denied | :invalid,
      ..,
    } {
      continue
    }

    path = below(folder, name.leaf())
    if path != name.path { found[name.path] = path }
  }

  found
}

// Gives a digest to each file that has one of these sizes. Empty files are all alike, and get none.
pub fn read_contents(edit files: [File], sizes: Set<Int>) {
  for edit file in files {
    if file.digest is not none or file.size == 0 or not sizes.has(file.size) { continue }

    // A file that's unreadable to this user, or has just changed, can still be followed in other
    // ways.
    file.digest = digest_of(file) catch io.Error {
      reason: :denied | :busy | :missing | :not_folder | :not_file | :is_folder | :invalid,
      ..,
    } {
      none
    }
  }
}

fn digest_of(file: File) -> Digest? {
  opened = file_details.open_regular_file(at(file.path()))
  if inode_of(file_details.metadata_of(opened)) != file.identity.inode { return none }
  var hash = sha256.Sha256()
  opened.read_with(piece => hash.add(piece))
  hash.digest()
}

// The registry names the folders, and the folders name the drawings, so these paths are data.
fn at(path: Str) -> Path { system.any_path(path) }

fn Scanner.walk(edit self, top: Str, skipped: Set<Text>) {
  var current_folder: Identity? = none  // This is looked up once for each run of files.
  file_trees.walk(at(top), entry => {
    path = path_of(top, entry)
    if entry.depth > 0 and skipped.has(path) { return :skip }
    match entry.event {
      :failed(:denied) => @survey.unreadable_folders.add(path)
      :failed(reason) => fail io.error(at(path), reason)
      :found(:folder) => {
        current_folder = none
        @add_folder(entry, path)
      }
      :leaving(_) => current_folder = none
      :found(:file | :link) => {
        folder = current_folder else identity_of(entry.folder)
        current_folder = folder

        // A folder can show its names and still refuse to say what they are.
        @add(entry, Name { path, folder }) catch io.Error { reason: :denied, .. } {
          @survey.unreadable_folders.add(path.cut_last('/').0)
        }
      }
      :found(_) => {}
    }

    :enter
  })
}

fn path_of(top: Str, entry: WalkEntry) -> Text {
  if entry.depth == 0 { return top }
  below(top, system.decode_file_name(entry.relative_path))
}

fn Scanner.add_folder(edit self, entry: WalkEntry, path: Str) {
  if @watched_folders.is_empty() { return }
  inode = inode_of(file_trees.metadata_of(entry) else return)
  if @watched_folders.has(inode) { @watched_folders[inode] = Text(path) }
}

fn Scanner.add(edit self, entry: WalkEntry, take name: Name) {
  metadata = file_trees.metadata_of(entry) else return
  if metadata.kind is :link { return @add_symlink(Name { ..name, is_symlink: true }) }
  if metadata.kind is not :file { return }
  if @patterns.ignores(name.path) { return @add_ignored_link(entry, metadata) }

  is_settled = @started - metadata.changed.moment() > clock_tick
  changed = if is_settled { metadata.changed.to_nanos() } else { none }
  known = @unchanged(inode_of(metadata), changed)
  identity = known?.identity else identity_of_entry(entry, metadata) else return
  @add_file(File {
    identity,
    names: [name],
    size: metadata.size,
    digest: known?.digest,
    changed,
    modified: time_of(metadata),
    links: metadata.links,
  })
}

fn Scanner.add_ignored_link(edit self, entry: WalkEntry, metadata: Metadata) {
  if metadata.links == 1 and not @listed_at.has(inode_of(metadata)) { return }
  known = @unchanged(inode_of(metadata), metadata.changed.to_nanos())
  identity = known?.identity else identity_of_entry(entry, metadata) else return
  edit links = @survey.ignored_links.get_or_insert(identity.inode, IgnoredLinks {
    identity,
    modified: time_of(metadata),
    total: metadata.links,
  })

  links.count += 1
}

// Returns what the last run learned of a file that hasn't changed since, so it needn't be opened or
// read again. Unlike the time of modification, the time of change can't be set back.
fn Scanner.unchanged(self, inode: Inode, changed: Int?) -> Unchanged? {
  known = @listing[try @listed_at.get(inode)]
  if changed is none or known.changed != changed { return none }
  Unchanged { identity: known.identity, digest: known.digest }
}

fn Scanner.add_file(edit self, take file: File) {
  if @positions.get(file.identity) is some(known) {
    for name in file.names { @survey.files[known].names.push(name) }
  } else {
    @positions[file.identity] = @survey.files.size
    @survey.files.push(file)
  }
}

// Takes an unreadable folder to be as it was last seen, so that one drafter's permissions don't
// make another's drawings vanish.
fn Scanner.keep_unreadable_hard_links(edit self) {
  if @survey.unreadable_folders.is_empty() { return }
  listing = @listing
  walked = Map.of(@survey.files, file => (file.identity.inode, file.identity))
  for file in listing {
    // If it has a name elsewhere too, only one of the two runs may have read its time of birth.
    var identity = file.identity
    if walked.get(identity.inode) is some(seen) and seen.matches(identity) { identity = seen }

    for name in file.names {
      if name.is_symlink or not @survey.is_unreadable(name.path) { continue }

      if not @patterns.ignores(name.path) { @add_file(File { ..file, identity, names: [name] }) }
    }
  }
}

// A symbolic link that this user can't see or follow is taken to lead to the path that it did. A
// save may have put another file there.
fn Scanner.keep_unreadable_symlinks(edit self) {
  if @survey.unreadable_folders.is_empty() and @unreadable_symlinks.is_empty() { return }
  var inodes = Map<Text, Inode>()
  for file in @survey.files {
    for name in file.names { inodes[name.path] = file.identity.inode }
  }

  for file in @listing {
    for name in file.names {
      if not name.is_symlink or @patterns.ignores(name.path) { continue }
      if @unreadable_symlinks.has(name.path) or @survey.is_unreadable(name.path) {
        @symlinks.push((name, inodes.get(file.path()) else file.identity.inode))
      }
    }
  }
}

// The folder that's unreadable on the way to `path` from the nearest tracked one, if any is.
pub fn Survey.unreadable_above(self, path: Str) -> Text? {
  if @unreadable_folders.is_empty() { return none }
  var above = path
  while not @unreadable_folders.has(above) {
    if @tops.has(above) { return none }
    (parent, some(_)) = above.cut_last('/') else return none
    above = parent
  }

  Text(above)
}

pub fn Survey.is_unreadable(self, path: Str) -> Bool { @unreadable_above(path) is not none }

fn Scanner.add_symlink(edit self, take name: Name) {
  if @patterns.ignores(name.path) { return }
  target = file_details.metadata(at(name.path), follow: true) catch e {
    match e.reason {
      :denied => @unreadable_symlinks.add(name.path)
      :invalid => {}  // It's part of a loop.
      else => fail e
    }

    return
  }

  if target is some(metadata) {
    @symlinks.push((name, inode_of(metadata)))
  } else {
    @dangling_symlinks.add(name.path)
  }
}

// A name is watched at its old path, and wherever its folder has been moved to.
fn Scanner.watch(edit self, name: Name) {
  var paths: List<Text> = [name.path]
  if @watched_folders.get(name.folder.inode) is some(some(folder)) {
    paths.push_unique(below(folder, name.leaf()))
  }

  is_ignored_but_there = @patterns.ignores(name.path) and paths.any(path => may_exist(path))
  if is_ignored_but_there { @survey.watch.ignored_but_there.add(name) }
  if is_ignored_but_there or paths.any(path => @may_have_had_a_file(path)) {
    @survey.watch.unsettled.add(name)
  }
}

fn Scanner.may_have_had_a_file(edit self, path: Str) -> Bool {
  if @is_restless(folder_of(path)) { return true }

  // A symbolic link leads nowhere during each save of its drawing.
  (@dangling_symlinks.has(path) or @unreadable_symlinks.has(path))
    and hops(path).any(hop => @is_restless(folder_of(hop)))
}

// Whether a name in the folder may have been made, removed or renamed within a minute.
fn Scanner.is_restless(edit self, folder: Str) -> Bool {
  if @restless_folders.get(folder) is some(known) { return known }
  is_restless = {
    real = io.real_path(at(folder))

    // Unlike the time of modification, the time of change can't be set back.
    @survey.is_unreadable(real)
      or (file_details.metadata(at(real), follow: true) is some(metadata)
        and is_recent(metadata.changed.moment(), @started))
  } catch e {
    is_denied(e)
  }

  @restless_folders[folder] = is_restless
  is_restless
}

// The paths that a symbolic link goes through, as far as they can be read.
fn hops(link: Str) -> List<Text> {
  var found = List<Text>(), path = Text(link)
  while found.size < longest_chain {
    target = system.decode_file_name(
      file_details.link_target(at(path)) catch io.Error {
        reason: :missing | :not_folder | :invalid | :denied,
        ..,
      } {
        break
      }
    )

    path = if target.starts_with("/") { target } else { below(folder_of(path), target) }
    found.push(path)
  }

  found
}

// Whether something has this name, or this user can't tell.
pub fn may_exist(path: Str) -> Bool {
  (file_details.metadata(at(path), follow: false) is not none) catch e { is_denied(e) }
}

// Tells a path that this user may not follow from one that leads nowhere.
fn is_denied(failure: io.Error) -> Bool {
  match failure.reason {
    // A path is invalid if its links form a loop.
    :missing | :not_folder | :invalid => false
    :denied => true
    else => fail failure
  }
}

// It ends in a slash.
fn folder_of(path: Str) -> Text { "{path.cut_last('/').0}/" }

fn below(folder: Str, relative: Str) -> Text { "{folder.trim_suffix("/")}/{relative}" }

// Gives each symbolic link to the file that it leads to, if that's in the folders.
fn Scanner.finish(take self) -> Survey {
  var survey = take @survey
  links = @symlinks.group_by(((_, target)) => target)
  for edit file in survey.files {
    for (name, _) in links.get(file.identity.inode) else continue { file.names.push(name) }
  }

  survey
}

// Returns none if the file has just gone. The time of birth can only be read from an open file.
fn identity_of_entry(entry: WalkEntry, metadata: Metadata) -> Identity? {
  opened = file_trees.open_entry(entry) catch io.Error { reason: :denied | :busy, .. } {
    return Identity { inode: inode_of(metadata), born: none }
  }

  identity_of((try opened).handle)
}

fn identity_of(handle: system.OpenFile) -> Identity {
  metadata = match FileInfo.stat_of(handle) {
    :ok(found) => found
    :failed(reason) => fail reason
  }

  born = match FileInfo.id_of(handle) {
    :ok(details) => details.created
    :unsupported => none
    :failed(reason) => fail reason
  }

  Identity { inode: inode_of(metadata), born }
}

fn inode_of(metadata: Metadata) -> Inode {
  Inode { device: metadata.device, number: metadata.inode }
}

fn time_of(metadata: Metadata) -> Time {
  Time { seconds: metadata.modified.seconds, nanoseconds: metadata.modified.subsecond_nanos }
}
