// Reserved drawings that move to another disk, by being copied and then removed.
import io
import server/scenarios { CommandResult, main_host, run_command, write_file }
import ./disk { copy_with_time, move_by_copy, on_disk, remove, save, symlink, write_dated }
import ./firms { Few, before_issuing, in_firm, in_new_firm }
import ./runs { ann, bob, cy, expect_anns, protected_paths, refused, said, status }

test "a move by copying and removing is followed, straight after a reservation or a save"
    with scenarios {
  in_firm(() => {
    _ = ann("reserve /q/other")
    write_file("/p/b", "tunnel")
    remove("/q/other")
    expect status() == ["#1 ann", "  /p/b (moved from /q/other)"]

    save("/p/b", "tunnel, wider")
    _ = status()
    write_file("/q/c", "tunnel, wider")
    remove("/p/b")
    expect bob("reserve /q/c") == refused("/q/c: reserved by ann (#1)")
  })
}

test "a drawing that's moved over a file on another disk is followed" with scenarios {
  before_issuing(() => {
    save("/issued/road", "deck")
    remove("/wip/deck")
    expect bob("reserve /issued/road") == refused("/issued/road: reserved by ann (#1)")
    expect status() == ["#1 ann", "  /issued/road (moved from /wip/deck)"]
    expect bob("status").stderr == ""
  })
}

test "a drawing that's moved over someone else's on another disk is held by neither"
    with scenarios {
  before_issuing(() => {
    _ = bob("reserve /issued/road")
    save("/issued/road", "deck")
    remove("/wip/deck")
    for result in [ann("check /issued/road"), bob("check /issued/road")] {
      expect result.exit_code == 1
      expect result.stderr.contains("/issued/road fits both ann's drawing (#1) and bob's (#2)")
    }
  })
}

// A firm that tracks /old and /new, which are on different disks.
fn with_two_disks(scene: fn()) {
  in_new_firm(() => {
    on_disk(() => for disk in ["old", "new"] { io.make_folders("/{disk}") })
    main_host().edit_disk(disk => disk.mount("/new"))
    expect run_command("track /old /new").exit_code == 0
    scene()
  })
}

// The same, with three projects on the old disk. Ann has the bridge's plan, and Bob the tunnel's.
fn before_moving(scene: fn()) {
  with_two_disks(() => {
    for at, project in projects {
      write_dated("/old/{project}/plan.dwg", "plan {at}", time: at)
    }

    expect ann("reserve /old/bridge/plan.dwg").exit_code == 0
    expect bob("reserve /old/tunnel/plan.dwg").exit_code == 0
    scene()
  })
}

const projects: List<Text> = ["bridge", "tunnel", "road"]

fn copy_project(project: Str) {
  copy_with_time("/old/{project}/plan.dwg", "/new/{project}/plan.dwg")
}

fn remove_project(project: Str) { on_disk(() => io.remove_tree("/old/{project}")) }

// What a move leaves in a project's old place.
type Leftover = nothing | folder_link | file_link

fn move_project(project: Str, leftover: Leftover = :nothing) {
  copy_project(project)
  remove_project(project)
  match leftover {
    :nothing => {}
    :folder_link => symlink("/new/{project}", "/old/{project}")
    :file_link => {
      on_disk(() => io.make_folders("/old/{project}"))
      symlink("/new/{project}/plan.dwg", "/old/{project}/plan.dwg")
    }
  }
}

test "projects that move to another disk keep their own reservations" with scenarios {
  before_moving(() => {
    leftover = each(Leftover.all)
    for project in projects { move_project(project, leftover) }
    expect ann("check /new/bridge/plan.dwg") == said("/new/bridge/plan.dwg is yours")
    expect bob("check /new/tunnel/plan.dwg") == said("/new/tunnel/plan.dwg is yours")
    expect cy("reserve /new/road/plan.dwg") == said("reserved /new/road/plan.dwg for cy (#3)")
  })
}

test "a copy that moves with the drawing stays free, unless it has the drawing's time too"
    with scenarios {
  before_moving(() => {
    has_its_time = each(false, true)
    write_file("/old/spare/plan.dwg", "plan 0")
    if has_its_time {
      copy_with_time("/old/bridge/plan.dwg", "/old/spare/plan.dwg")
    }

    _ = status()
    for project in projects + ["spare"] { move_project(project) }
    result = cy("check /new/spare/plan.dwg")
    if has_its_time {
      expect result.exit_code == 1 and result.stderr.contains("reserved by ann (#1)")
    } else {
      expect result == said("/new/spare/plan.dwg is free")
    }
  })
}

test "a backup that looks like the drawing's move doesn't free its save" with scenarios {
  before_moving(() => {
    copy_with_time("/old/bridge/plan.dwg", "/new/archive/plan.dwg")
    save("/old/bridge/plan.dwg", "plan 9")
    move_by_copy("/old/bridge/plan.dwg", "/new/issued/plan.dwg")
    for folder in ["archive", "issued"] { expect_anns("/new/{folder}/plan.dwg") }
  })
}

test "a run in the middle of a move doesn't free the drawing" with scenarios {
  before_moving(() => {
    path = "/new/bridge/plan.dwg"
    is_half_written = each(false, true)
    if is_half_written { write_file(path, "pla") } else { copy_project("bridge") }
    expect bob("check {path}") == said("{path} is free")
    copy_project("bridge")
    remove_project("bridge")
    for command in ["check", "reserve"] {
      expect bob("{command} {path}") == CommandResult {
        exit_code: 1,
        stderr: "dibs: {path}: reserved by ann (#1)\n"
          + "dibs: warning: the evidence for ann's drawing (#1) fits {path} and the missing "
          + "/old/bridge/plan.dwg. Each stays protected until `dibs decide -n 1 FILE`\n",
      }
    }

    expect ann("decide {path}").exit_code == 0
    expect ann("status").stderr == ""
  })
}

test "a copy that's someone else's, or has another time, isn't drawn in when the drawing goes"
    with scenarios {
  before_moving(() => {
    copy_project("bridge")
    expect cy("reserve /new/bridge/plan.dwg") == said("reserved /new/bridge/plan.dwg for cy (#3)")
    write_file("/new/spare.dwg", "plan 0")
    _ = status()
    remove_project("bridge")
    expect cy("check /new/bridge/plan.dwg /new/spare.dwg")
      == said("/new/bridge/plan.dwg is yours\n/new/spare.dwg is free")
    expect cy("status").stderr.contains("ann's drawing (#1) is missing")
  })
}

test "a run in the middle of one project's move leaves the others in no doubt" with scenarios {
  before_moving(() => {
    copy_project("bridge")
    _ = status()
    for project in projects[1..] { copy_project(project) }
    for project in projects { remove_project(project) }
    expect ann("check /new/bridge/plan.dwg").stdout == "/new/bridge/plan.dwg is yours\n"
    expect bob("check /new/tunnel/plan.dwg") == said("/new/tunnel/plan.dwg is yours")
    expect cy("check /new/road/plan.dwg") == said("/new/road/plan.dwg is free")
    warnings = cy("status").stderr
    expect warnings.lines().size == 1 and warnings.contains("the evidence for ann's drawing (#1)")
  })
}

data Drawing { leaf: Few, contents: Few, time: Few, is_reserved: Bool }

type Drawings = List<Drawing> where 2 <= it.size <= 5

fn Drawing.path(self, disk: Str, at: Int) -> Text { "/{disk}/{at}/{@leaf}.dwg" }

type Stage = half_written | copied | removed

fn Drawing.advance(self, at: Int, stage: Stage) {
  (from, to) = (@path("old", at), @path("new", at))
  match stage {
    :half_written => write_file(to, "pla")
    :copied => copy_with_time(from, to)
    :removed => remove(from)
  }
}

// Puts each drawing in a folder on the old disk. Each that's reserved has a holder of its own.
fn with_drawings(drawings: [Drawing], scene: fn()) {
  with_two_disks(() => {
    for at, drawing in drawings {
      path = drawing.path("old", at)
      write_dated(path, "plan {drawing.contents}", drawing.time)
      if drawing.is_reserved {
        expect run_command("DIBS_USER=d{at} reserve {path}").exit_code == 0
      }
    }

    _ = status()
    scene()
  })
}

// Where the drawing is on the new disk, with any others that nothing tells apart from it.
fn twins(drawing: Drawing, drawings: [Drawing]) -> Set<Text> {
  var found = Set<Text>()
  for at, other in drawings {
    if other.contents == drawing.contents and other.time == drawing.time {
      found.add(other.path("new", at))
    }
  }

  found
}

fn expect_protected_on_new_disk(drawings: [Drawing]) {
  protected = protected_paths()
  for at, drawing in drawings {
    if drawing.is_reserved {
      expect protected.get("d{at}")?.has(drawing.path("new", at)) == true
    }
  }
}

test "whichever drawings move to another disk, each reservation protects just its own" (
  drawings: Drawings,
  are_free_names_taken: Bool,
) with scenarios {
  with_drawings(drawings, () => {
    for at, drawing in drawings {
      for stage in Stage.all { drawing.advance(at, stage) }
    }

    // These may be anyone's save, so the test leaves them out.
    var fresh = Set<Text>()
    for at, drawing in drawings {
      if are_free_names_taken and not drawing.is_reserved { fresh.add(drawing.path("old", at)) }
    }

    for path in fresh { write_file(path, "a fresh start") }
    protected = protected_paths()
    for at, drawing in drawings {
      if not drawing.is_reserved { continue }
      expect protected.get("d{at}")?.difference(fresh) == twins(drawing, drawings)
    }
  })
}

type Pick = Int where 0 <= it < 5

// The next stage of one drawing's move, and whether a run follows it.
data Progress { pick: Pick, is_seen: Bool }

type Schedule = List<Progress> where it.size <= 15

test "whenever runs come during a move, each drawing ends up protected for its holder" (
  drawings: Drawings,
  schedule: Schedule,
) with scenarios {
  with_drawings(drawings, () => {
    var stages_done = List.filled(drawings.size, 0)
    for progress in schedule {
      at = progress.pick % drawings.size
      drawings[at].advance(at, Stage.all.get(stages_done[at]) else continue)
      stages_done[at] += 1
      if progress.is_seen { _ = status() }
    }

    for at, drawing in drawings {
      for stage in Stage.all[stages_done[at]..] { drawing.advance(at, stage) }
    }

    expect_protected_on_new_disk(drawings)
  })
}

test "two drawings end up protected if a run finds one moved, and the other at any stage"
    with scenarios {
  first = Drawing { leaf: 0, contents: 0, time: 0, is_reserved: true }
  second = Drawing { leaf: each(0, 1), contents: each(0, 1), time: each(0, 1), is_reserved: true }
  with_drawings([first, second], () => {
    seen = each(Stage.all)
    for stage in Stage.all { first.advance(0, stage) }
    for stage in Stage.all {
      second.advance(1, stage)
      if stage == seen {
        for _ in 0..2 { _ = status() }
      }
    }

    expect_protected_on_new_disk([first, second])
  })
}
