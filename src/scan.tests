import system { FakeDisk }
import ./files { is_within }

with Fs, Disk, FileInfo, FileControl = FakeDisk.new()

// Returns a line for each file, with its names.
fn listing(found: Survey) -> List<Text> {
  found.files.map(file => {
    file.names.map(name => "{name.path}{if name.is_symlink { "@" } else { "" }}").join(" ")
  })
}

fn make(paths: [Str]) {
  for path in paths { Fs.files[path] = copy path.bytes }
}

test "each file is listed once, with its hard and symbolic links" {
  make(["/p/a", "/p/sub/b", "/q/c", "/outside/d"])
  file_details.make_hard_link("/p/a", "/q/hard")
  file_details.make_symlink("/p/sub/b", "/p/soft")
  expect listing(survey(["/p", "/q"], "", [], Clock.now()))
    == ["/p/a /q/hard", "/p/sub/b /p/soft@", "/q/c"]
}

test "links to nothing, to a folder, in a loop or out of the folders add no name" {
  make(["/p/sub/a", "/outside/b"])
  file_details.make_symlink("/p/none", "/p/dangling")
  file_details.make_symlink("/p/sub", "/p/folder")
  file_details.make_symlink("/p/loop", "/p/loop")
  file_details.make_symlink("/outside/b", "/p/out")
  file_details.make_pipe("/p/pipe", 0o600)
  expect listing(survey(["/p"], "", [], Clock.now())) == ["/p/sub/a"]
}

test "overlapping folders are walked once, without the registry" {
  make(["/p/sub/a", "/p/registry/registry"])
  file_details.make_symlink("/p", "/alias")
  found = survey(["/p/sub", "/p", "/alias", "/gone"], "/p/registry", [], Clock.now())
  expect listing(found) == ["/p/sub/a"]
  expect found.missing_folders == ["/gone"]
}

test "a file that can be reached from any tracked folder is listed, and just once" {
  folders: List<Text> = ["/p", "/p/m", "/p/m/n"]
  make(["/p/a", "/p/m/a", "/p/m/n/a"])
  everything = survey(["/p"], "", [], Clock.now()).files
  tracked = folders.filter(_ => each(false, true))
  own_folder = each("/reg", "/p", "/p/m")
  make(["{own_folder}/registry"])

  // This folder can be passed through, but not listed.
  unreadable = each("/reg", "/p", "/p/m", "/p/m/n")
  if unreadable != "/reg" { file_details.chmod(at(unreadable), 0o100) }

  reachable = folders.filter(folder => tracked.any(top => {
    is_within(folder, top) and not (is_within(folder, unreadable) and is_within(unreadable, top))
  }))

  expect listing(survey(tracked, own_folder, [], Clock.now())).sorted()
    == reachable.map(folder => "{folder}/a")
  expect survey(tracked, own_folder, everything, Clock.now()).files
    .all(file => file.names.size == 1)
}

test "the root can be tracked, and can hold the registry" {
  make(["/a", "/p/b", "/registry"])
  expect listing(survey(["/", "/p"], "/", [], Clock.now())) == ["/a", "/p/b"]
}

test "a name knows its folder, before and after a subfolder" {
  make(["/p/a", "/p/m/b", "/p/z"])
  folders = survey(["/p"], "", [], Clock.now()).files.map(file => file.names[0].folder)
  expect folders[0] == folders[2] and folders[0] != folders[1]
}

test "only files of the given sizes are read, and never an empty one" {
  Fs.files["/p/a"] = [1, 2]
  Fs.files["/p/b"] = [1, 2]
  Fs.files["/p/c"] = [1, 3]
  Fs.files["/p/d"] = [1]
  Fs.files["/p/e"] = []
  var found = survey(["/p"], "", [], Clock.now()).files
  read_contents(edit found, Set.of([0, 2]))
  expect found.map(file => file.has_same_contents(found[0])) == [true, true, false, false, false]
  expect found.map(file => file.digest is none) == [false, false, false, true, true]
}

test "an unreadable folder is taken to be as it was last seen" {
  make(["/p/open", "/p/secret/a", "/p/secret/deep/b", "/p/secret2"])
  file_details.make_hard_link("/p/open", "/p/secret/hard")
  file_details.make_symlink("/p/open", "/p/secret/soft")
  before = survey(["/p"], "", [], Clock.now()).files
  io.remove("/p/secret2")
  file_details.chmod("/p/secret", each(0o000, 0o100, 0o400))

  after = survey(["/p"], "", before, Clock.now())
  expect after.unreadable_folders.has("/p/secret")
  expect listing(after)
    == ["/p/open /p/secret/hard /p/secret/soft@", "/p/secret/a", "/p/secret/deep/b"]
  expect listing(survey(["/p/secret/deep"], "", before, Clock.now())) == ["/p/secret/deep/b"]
  expect listing(survey(["/p/secret"], "", before, Clock.now())).size == 3
}

// Each name, and the file that it leads to.
fn destinations(found: Survey) -> List<(Text, Int)> {
  found.files
    .flat_map(file => file.names.map(name => (name.path, file.identity.inode.number)))
    .sorted()
}

test "while nothing changes in an unreadable folder, a survey finds all that it would if it were open" {
  make(["/p/a", "/q/b", "/r/c", "/outside/d"])
  file_details.make_hard_link("/p/a", "/q/hard")
  file_details.make_symlink("/p/a", "/q/soft")
  file_details.make_symlink("/q/soft", "/r/chained")
  file_details.make_symlink("/r/c", "/outside/hop")
  file_details.make_symlink("/outside/hop", "/p/around")
  tracked: List<Text> = ["/p", "/q", "/r"]
  before = survey(tracked, "", [], Clock.now()).files

  unreadable = each("/p", "/q", "/r", "/outside")
  for path in ["/p/a", "/q/b", "/r/c"] {
    if not is_within(path, unreadable) and each(false, true) { io.save(at(path), "wider") }
  }

  expected = destinations(survey(tracked, "", before, Clock.now()))
  file_details.chmod(at(unreadable), each(0o000, 0o100, 0o400))
  expect destinations(survey(tracked, "", before, Clock.now())) == expected
}

test "a file with a link in an unreadable folder is one file, even if its time of birth can't be read" {
  make(["/p/open", "/p/secret/a"])
  file_details.make_hard_link("/p/open", "/p/secret/hard")

  // Its owner's run could read that. The simulated disk, like a file that can't be opened, has
  // none.
  before = survey(["/p"], "", [], Clock.now()).files
    .map(file => File { ..file, identity: Identity { ..file.identity, born: 7 }, changed: none })
  file_details.chmod("/p/secret", 0)
  expect listing(survey(["/p"], "", before, Clock.now()))
    == ["/p/open /p/secret/hard", "/p/secret/a"]
}

test "a file that can't be opened is still listed, without a digest" {
  make(["/p/a"])
  file_details.chmod("/p/a", 0)
  var found = survey(["/p"], "", [], Clock.now()).files
  read_contents(edit found, Set.of([4]))
  expect found.size == 1 and found[0].digest is none
  expect locate("/p/a").identity.matches(found[0].identity)
}

test "a digest is used again only if the file hadn't just changed, and hasn't since" {
  make(["/p/a"])
  written = Moment.from_ms(Fs.time / 1_000_000)
  for (age, is_kept) in [(1s, false), (3s, true)] {
    var before = survey(["/p"], "", [], written + age).files
    read_contents(edit before, Set.of([4]))
    expect (survey(["/p"], "", before, written + 1h).files[0].digest is not none) == is_kept
  }

  var before = survey(["/p"], "", [], written + 3s).files
  read_contents(edit before, Set.of([4]))
  Fs.time += 5_000_000_000
  io.open_to_write("/p/a").write_at(0, "x")
  expect survey(["/p"], "", before, written + 1h).files[0].digest is none
}

test "ignored names are left out, even of a folder that's taken to be as it was last seen" {
  make(["/p/m/a", "/p/m/b.bak", "/p/m/x.bak/c"])
  file_details.make_hard_link("/p/m/a", "/p/m/hard.bak")
  file_details.make_symlink("/p/m/a", "/p/m/soft.bak")
  everything = survey(["/p"], "", [], Clock.now()).files
  if each(false, true) { file_details.chmod("/p/m", 0) }
  found = survey(["/p"], "", everything, Clock.now(), Patterns { all: Set.of(["*.bak"]) })
  expect listing(found) == ["/p/m/a", "/p/m/x.bak/c"]
}
