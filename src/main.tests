// These tests run the real main on a simulated machine.
import file_details
import io
import system
import server/scenarios { CommandResult, move_clock, run_command, write_file }
import ./layout { Folder, Layout, Place }
import ./model { Drafter, Round, Start, Visit }
import ./wording
import ./scenes/disk { copy_with_time, link, move, on_disk, remove, save, symlink, write_dated }
import ./scenes/firms {
  Few, both_diverged, bridge, bridge_ahead, in_firm, plan, plan_backup, road, stale, tunnel,
  with_road_plans, with_shared_deck,
}
import ./scenes/runs {
  ann, answer, bob, cy, expect_anns, ignore, no_splits, refused, said, splits, status, unignore,
  warnings,
}

// Runs a scene on a machine that has these files, and an empty folder for the registry.
pub fn on_new_machine(take files: List<(Str, [u8])>, scene: fn()) {
  files.push(("/reg/.keep", ""))
  scenarios.run(main, autostart: false, settings: ["DIBS_REGISTRY=/reg"], files: files, scene)
}

test "a drawing is reserved under every one of its paths" with scenarios {
  in_firm(() => {
    expect ann("reserve /q/soft") == said("reserved /p/a for ann (#1)")
    for path in ["/p/a", "/q/hard", "/q/soft", "/q/../p/a"] {
      expect bob("reserve {path}") == refused("{path}: reserved by ann (#1)")
      expect bob("check {path}") == refused("{path}: reserved by ann (#1)")
    }

    expect ann("check /q/hard") == said("/q/hard is yours")
    expect bob("check /q/other") == said("/q/other is free")
    expect status() == ["#1 ann", "  /p/a", "    hard link /q/hard", "    symbolic link /q/soft"]
  })
}

test "only its holder ends a reservation, unless it's forced" with scenarios {
  in_firm(() => {
    _ = ann("reserve /p/a /q/other")
    expect bob("release /q/hard")
      == refused("/q/hard: reserved by ann (#1). To act for them, add --force")
    expect bob("release -n 2") == refused("reserved by ann (#2). To act for them, add --force")
    expect ann("release /q/hard") == said("released ann's reservation #1")
    expect ann("release /q/hard") == refused("/q/hard: not reserved")
    expect ann("release -n 1") == refused("there's no reservation #1")
    expect ann("release").exit_code == 2
    expect bob("release --force -n 2") == said("released ann's reservation #2")
    expect status() == ["nothing is reserved"]
  })
}

test "a file that can't be reserved doesn't stop the others" with scenarios {
  in_firm(() => {
    link("/p/a", "/outside")
    result = ann("reserve /p/none /p /outside /p/a")
    expect result.exit_code == 2 and result.stdout == "reserved /p/a for ann (#1)\n"
    expect result.stderr.lines() == [
      "dibs: /p/none: no such file or folder",
      "dibs: /p: it's a folder",
      "dibs: /outside: not in the tracked folders",
      "dibs: warning: /p/a has 1 hard link that the tracked folders don't show. A save there can't be followed",
    ]
    expect bob("check /outside") == refused("/outside: reserved by ann (#1)")
  })
}

test "a name can't forge a line" with scenarios {
  in_firm(() => {
    move("/q/other", "/q/x\n#9 bob")
    _ = ann("reserve '/q/x\n#9 bob'")
    expect status() == ["#1 ann", "  /q/x\u{fffd}#9 bob"]
  })
}

test "patterns are added for everyone, listed and removed" with scenarios {
  in_firm(() => {
    expect cy("ignore") == said("nothing is ignored")
    expect ann("ignore '*.bak' '*.????.rvt'") == said("ignoring *.bak\nignoring *.????.rvt")
    expect bob("ignore '*.bak'") == said("ignoring *.bak")
    for invalid in ["'*.tmp' 'road/*'", "''"] {
      result = cy("ignore {invalid}")
      expect result.exit_code == 2 and result.stdout == ""
    }

    expect cy("ignore") == said("*.????.rvt\n*.bak")
    expect cy("unignore '*.bak'") == said("no longer ignoring *.bak")
    for unlisted in ["*.bak", "road/*", ""] {
      expect cy("unignore '{unlisted}'") == refused("{unlisted}: not ignored")
    }

    expect cy("ignore -- '-*'") == said("ignoring -*")
    expect cy("ignore") == said("*.????.rvt\n-*")
  })
}

fn ignored(path: Str) -> CommandResult {
  CommandResult { exit_code: 2, stderr: "dibs: {path}: ignored\n" }
}

fn expect_just_saved(path: Str) {
  expect status() == ["#1 ann", "  {path} (saved by replacement)"]
  expect ann("status").stderr == ""
}

test "an ignored backup isn't drawn in, even by a run in the middle of the save" with scenarios {
  with_road_plans(() => {
    ignore("*.bak")
    _ = ann("reserve {plan}")
    for _ in 0..3 {
      save(plan, keeping: plan_backup, is_seen_halfway: each(false, true))
      expect_just_saved(plan)
    }

    expect bob("reserve {plan}") == refused("{plan}: reserved by ann (#1)")
    expect ann("release {plan_backup}") == refused("{plan_backup}: not reserved")
    expect ann("release {plan}") == said("released ann's reservation #1")
  })
}

test "a drawing that's moved just before or after a save with an ignored backup stays protected"
    with scenarios {
  with_road_plans(() => {
    ignore("*.bak")
    _ = ann("reserve {plan}")
    moved = each("/road/new.dwg", "/road/m.rvt", "/bridge/plan.dwg")
    if each(false, true) {
      save(plan, keeping: plan_backup)
      move(plan, moved)
    } else {
      move(plan, moved)
      save(moved, keeping: "{moved}.bak")
    }

    expect_anns(moved)
  })
}

test "an ignored name can't be checked, reserved or decided on until it counts again"
    with scenarios {
  with_road_plans(() => {
    ignore("*.bak")
    ignore("*.????.rvt")
    for at, leaf in ["old.bak", ".bak", "old.BAK", "old.bak.dwg", "m.001.rvt", "x.bak/a.dwg"] {
      path = "/road/{leaf}"
      write_file(path, leaf)
      if at < 2 {
        for command in ["check", "reserve", "decide", "decide -n 1"] {
          expect bob("{command} {path}") == ignored(path)
        }
      } else {
        expect bob("check {path}") == said("{path} is free")
      }
    }

    expect bob("check /road/none.bak {plan}")
      == CommandResult { ..ignored("/road/none.bak"), stdout: "{plan} is free\n" }
    unignore("*.bak")
    expect bob("reserve /road/old.bak") == said("reserved /road/old.bak for bob (#1)")
  })
}

test "a file with an ignored name is reserved by its other names as usual" with scenarios {
  with_road_plans(() => {
    if each(false, true) { link(plan, plan_backup) } else { symlink(plan, plan_backup) }
    ignore("*.bak")
    expect ann("reserve {plan}") == said("reserved {plan} for ann (#1)")
    expect status() == ["#1 ann", "  {plan}"]
    for command in ["check", "reserve", "decide"] {
      expect ann("{command} {plan_backup}") == ignored(plan_backup)
    }

    save(plan)
    expect_just_saved(plan)
  })
}

test "a symbolic link to an ignored name is never called free" with scenarios {
  with_road_plans(() => {
    ignore("*.bak")
    _ = ann("reserve {plan}")
    symlink(plan_backup, road)
    save(plan, keeping: plan_backup)
    expect_just_saved(plan)
    expect bob("{each("check", "reserve")} {road}")
      == CommandResult { exit_code: 2, stderr: "dibs: {road}: it leads to a name that's ignored\n" }
  })
}

test "an ignored backup has no part in its drawing's split" with scenarios {
  with_shared_deck(() => {
    ignore("*.bak")
    _ = ann("reserve {bridge}")
    save(bridge, keeping: "/bridge/deck.bak", is_seen_halfway: each(false, true))
    result = cy("status")
    [warning] = warnings(result) else panic("there's just one")
    expect warning.starts_with("a save has split")
    expect not (result.stdout + result.stderr).contains("deck.bak")
    expect splits() == bridge_ahead
    expect_anns(tunnel)

    link(bridge, tunnel)
    expect cy("status").stderr == ""
    expect ann("release {bridge}") == said("released ann's reservation #1")
  })
}

fn save_both_decks_twice() {
  for path in [bridge, tunnel, bridge, tunnel] {
    save(path, keeping: "{path}~")
    _ = status()
  }
}

test "ignored backups start no split of their own" with scenarios {
  with_shared_deck(() => {
    ignore("*~")
    save_both_decks_twice()
    expect splits() == both_diverged
  })
}

test "a pattern drops the backups that were already drawn in, even missing ones" with scenarios {
  with_road_plans(() => {
    _ = ann("reserve /road/m.rvt")
    for version in 1..=3 {
      save("/road/m.rvt", keeping: "/road/m.000{version}.rvt")
      _ = status()
    }

    remove("/road/m.0001.rvt")
    if each(true, false) { expect ann("release /road/m.rvt").exit_code == 1 }

    // Either of these would be drawn in if the backups seemed to have vanished.
    save(plan)
    copy_with_time("/road/m.0002.rvt", "/bridge/old.rvt")
    expect ann("ignore '*.????.rvt'") == said("ignoring *.????.rvt")
    expect_just_saved("/road/m.rvt")
    expect ann("release /road/m.rvt") == said("released ann's reservation #1")
  })
}

test "a pattern can be added at any point of a save, whatever the last run saw" with scenarios {
  with_road_plans(() => {
    _ = ann("reserve {plan}")
    (backup_is_a_link, added_at) = (each(false, true), each(0..2))
    for stage in 0..2 {
      if stage == 1 {
        save(plan)
      } else if backup_is_a_link {
        link(plan, plan_backup)
      } else {
        move(plan, plan_backup)
      }

      if each(false, true) { _ = status() }
      if stage == added_at { ignore("*.bak") }
    }

    expect_just_saved(plan)
  })
}

test "ignoring one of a drawing's names draws nothing in" with scenarios {
  with_road_plans(() => {
    link(plan, plan_backup)
    copy_with_time(plan, "/bridge/copy.dwg")
    _ = ann("reserve {plan}")
    save("/road/m.rvt")
    expect ann("ignore '*.bak'") == said("ignoring *.bak")
    expect status() == ["#1 ann", "  {plan}", "    separate copy /bridge/copy.dwg"]
  })
}

test "a backup that has just been given a name that counts stays protected" with scenarios {
  with_road_plans(() => {
    _ = ann("reserve {plan}")
    save(plan, keeping: plan_backup)
    _ = status()
    move(plan_backup, "/road/restored.dwg")
    ignore("*.bak")
    expect status().has("  /road/restored.dwg (moved from an ignored name)")
    expect_anns("/road/restored.dwg")
  })
}

test "a reservation whose own drawing is ignored waits for it to count again" with scenarios {
  with_road_plans(() => {
    _ = ann("reserve {plan}")
    ignore("plan.*")
    expect status() == ["#1 ann", "  an ignored name (missing)"]
    expect warnings(ann("status")) == [
      "ann's drawing (#1) is missing, since its name is ignored. Use `dibs unignore PATTERN`, or "
        + "`dibs release -n 1`",
    ]

    if each(false, true) { save(plan) }
    move_clock(1h)
    _ = status()
    unignore("plan.*")
    expect ann("check {plan}") == said("{plan} is yours")
  })
}

test "a run that finds the drawing under its backup's name leaves plain and older copies free"
    with scenarios {
  with_road_plans(() => {
    ignore("*.bak")
    _ = ann("reserve {plan}")
    duplicate = each("/road/copy.dwg", "/bridge/plan.dwg")
    (has_its_time, was_seen) = (each(false, true), each(false, true))
    if has_its_time { copy_with_time(plan, duplicate) } else { write_file(duplicate, "the plan") }
    if was_seen { _ = status() }
    save(plan, keeping: plan_backup, is_seen_halfway: true)

    // This one may be the drawing's move to another disk.
    if has_its_time and not was_seen {
      for path in [plan, duplicate] { expect_anns(path) }
      return
    }

    expect_just_saved(plan)
    expect bob("check {duplicate}") == said("{duplicate} is free")
  })
}

test "a copy of a reserved drawing that's ignored is free" with scenarios {
  with_road_plans(() => {
    _ = ann("reserve {plan}")
    ignore("plan.*")
    copy_with_time(plan, "/road/copy.dwg")
    expect bob("check /road/copy.dwg") == said("/road/copy.dwg is free")
  })
}

test "a move to another disk is followed, though it leaves an ignored hard link behind"
    with scenarios {
  with_road_plans(() => {
    link(plan, plan_backup)
    _ = cy("track /vault")
    if each(false, true) { ignore("*.bak") }
    _ = ann("reserve {plan}")
    copy_with_time(plan, "/vault/new.dwg")
    if each(false, true) { _ = status() }
    remove(plan)
    ignore("*.bak")
    expect_anns("/vault/new.dwg")
  })
}

test "a move to another disk is followed, though an ignored backup has reused the inode"
    with scenarios {
  with_road_plans(() => {
    _ = cy("track /vault")
    ignore("*.bak")
    _ = ann("reserve {plan}")
    copy_with_time(plan, "/vault/new.dwg")
    move(plan, "/road/m.bak")
    write_dated("/road/m.bak", "a backup", time: 3)
    expect_anns("/vault/new.dwg")
  })
}

test "a split of backups is neither listed nor warned of once they're ignored" with scenarios {
  with_shared_deck(() => {
    save_both_decks_twice()
    expect splits().size == 5
    ignore("*~")
    expect splits() == both_diverged and warnings(cy("status")).size == 1
  })
}

test "a name starts no split in the run that ignores it" with scenarios {
  with_shared_deck(() => {
    move(tunnel, "/tunnel/old.dwg")
    _ = status()
    move_clock(61s)
    _ = status()
    copy_with_time(bridge, road)
    save(bridge)
    ignore("old.*")
    expect splits() == no_splits
  })
}

test "a split outlasts a pattern that's added during a save, or just after it" with scenarios {
  with_shared_deck(() => {
    save(bridge)
    _ = status()
    move(bridge, "{bridge}~")
    _ = status()
    if each(false, true) {
      ignore("*~")
      expect splits() == no_splits
      expect bob("check {tunnel}") == refused("{tunnel}: stale, since an ignored name has changed")
    }

    save(bridge)
    ignore("*~")
    move_clock(61s)
    expect splits() == bridge_ahead
  })
}

test "a stale side is still stale after a mistaken pattern is removed" with scenarios {
  with_shared_deck(() => {
    save(bridge)
    _ = status()
    ignore("*")
    if each(false, true) { save(bridge) }
    move_clock(1h)
    expect splits() == no_splits
    unignore("*")
    expect splits() == bridge_ahead
    expect answer(bob("reserve {tunnel}")) == stale(tunnel)
  })
}

// One split, in which /road/a.dwg and /road/b.dwg have changed and the two decks haven't.
fn with_three_sides(scene: fn()) {
  with_shared_deck(() => {
    for leaf in ["a", "b"] { link(bridge, "/road/{leaf}.dwg") }
    _ = status()
    for leaf in ["a", "b"] { save("/road/{leaf}.dwg") }
    _ = status()
    scene()
  })
}

test "in whatever order a split's names count again, they make one split" with scenarios {
  with_three_sides(() => {
    before = splits()
    var patterns: List<Text> = ["a.*", "b.*", "deck.*"]
    for pattern in patterns { ignore(pattern) }
    while not patterns.is_empty() { unignore(patterns.remove(each(0..patterns.size))) }
    expect splits() == before
  })
}

test "a name that counts again doesn't undo a separation" with scenarios {
  with_three_sides(() => {
    ignore("a.*")
    save("/road/b.dwg")
    expect cy("separate /road/b.dwg").exit_code == 0
    expect splits() == no_splits
    unignore("a.*")
    expect splits() == ["stale {bridge}", "ahead /road/a.dwg", "stale {tunnel}"]
  })
}

// What may happen in a day's work on one drawing.
type Chore = save(Keeping, is_numbered: Bool, is_seen_halfway: Bool) | remove_a_backup | run | wait

type Keeping = by_rename | by_link | by_copy
type Chores = List<Chore> where it.size <= 6

fn work_on_plan(chores: [Chore], edit backups: List<Text>) {
  for chore in chores {
    match chore {
      :save(keeping, is_numbered, is_seen_halfway) => {
        backup: Text = if is_numbered { "/road/plan.{backups.size}.bak" } else { plan_backup }
        backups.push(backup)
        remove(backup)
        match keeping {
          :by_rename => move(plan, backup)
          :by_link => link(plan, backup)
          :by_copy => copy_with_time(plan, backup)
        }

        if is_seen_halfway { _ = status() }
        save(plan)
      }
      :remove_a_backup => remove(backups.pop() else continue)
      :run => _ = status()
      :wait => move_clock(61s)
    }
  }
}

test "however my saves keep backups, before the pattern or after, they leave no doubt" (
  before: Chores,
  after: Chores,
) with scenarios {
  with_road_plans(() => {
    var backups = List<Text>()
    _ = ann("reserve {plan}")
    work_on_plan(before, edit backups)
    expect ann("ignore '*.bak'") == said("ignoring *.bak")
    work_on_plan(after, edit backups)
    expect status().map(line => Text(line.cut_text(" (").0)) == ["#1 ann", "  {plan}"]
    expect splits() == no_splits
    expect ann("release {plan}") == said("released ann's reservation #1")
  })
}

test "a blank DIBS_USER is refused" with scenarios {
  in_firm(() => {
    expect run_command("DIBS_USER=' ' reserve /p/a").exit_code == 2
    expect status() == ["nothing is reserved"]
  })
}

// Makes the simulated disk match the model's folders. Each file also has a name in /kept, so that
// its inode stays in use.
fn arrange(before: Layout, after: Layout) {
  on_disk(() => {
    for folder in Folder.all {
      (from, to) = (before.folder_path(folder), after.folder_path(folder))
      if from != to { io.rename(in_model(from), in_model(to)) }
    }

    for place in Place.all {
      if before.entries.get(place) == after.entries.get(place) { continue }
      path = in_model(after.path(place))
      io.remove(path)
      match after.entries.get(place) else continue {
        :symlink(target) => file_details.make_symlink(in_model(target), path)
        :regular(stored) => {
          kept: Path = "/kept/{stored.born}"
          if not io.exists(kept) {
            io.save(kept, "{stored.contents}".repeat(1 + stored.contents % 3))
            modified = system.FileTime.from_seconds(stored.modified)
            file_details.set_times(kept, modified, modified)
          }

          file_details.make_hard_link(kept, path)
        }
      }
    }
  })
}

fn in_model(path: Str) -> Path { system.any_path("/firm{path}") }

// Asks about every path there is, and compares each answer with the model's registry.
fn expect_answers(visit: Visit, drafter: Drafter) {
  Visit { layout, registry, .. } = visit
  places = Place.all.filter(place => layout.file_at(place) is not none)
  if places.is_empty() { return }

  var lines = List<Text>(), refusals = List<Text>()
  for place in places {
    real = layout.resolve(place) else panic("it leads to a file")
    identity = layout.seen(layout.file_at(real) else panic("it's a file")).identity
    registry.admit(drafter.name, identity) catch reason {
      why = wording.refusal(reason).replace(" /", " /firm/")
      refusals.push("dibs: /firm{layout.path(place)}: {why}")
      continue
    }

    standing = if registry.is_held_by(drafter.name, identity) { "yours" } else { "free" }
    lines.push("/firm{layout.path(real)} is {standing}")
  }

  paths = places.map(place => "/firm{layout.path(place)}").join(" ")
  result = run_command("DIBS_USER={drafter.name} check {paths}")
  expect result.stdout.lines().join("\n") == lines.join("\n")
  complaints = result.stderr.lines().filter(line => not line.starts_with("dibs: warning: "))
  expect complaints.join("\n") == refusals.join("\n")
  expect result.exit_code == if refusals.is_empty() { 0 } else { 1 }
  for each in registry.reservations.filter(each => each.holder == drafter.name) {
    warning = "a save has split the linked names of {drafter.name}'s drawing (#{each.number})"
    expect result.stderr.contains(warning) == each.shows_split()
  }
}

// The model knows nothing of the `idle_pattern`, which is added and removed by turns.
fn replay(visits: [Visit], idle_pattern: Str? = none) {
  on_new_machine([], () => {
    on_disk(() => {
      io.make_folders("/kept")
      for folder in Folder.all { io.make_folders("/firm/{folder.name}") }
    })

    expect run_command("track /firm").exit_code == 0
    var layout = Layout {}, now = Moment.epoch()
    for at, visit in visits {
      if visit.now > now { move_clock(visit.now - now) }
      arrange(layout, visit.layout)
      layout = visit.layout
      now = visit.now
      expect run_command(visit.command.replace(" /", " /firm/")).exit_code == visit.exit_code
      if idle_pattern is some(pattern) {
        expect cy("{if at % 4 == 3 { "unignore" } else { "ignore" }} '{pattern}'").exit_code == 0
      }

      expect splits().join("\n")
        == wording.splits(visit.registry.splits).join("\n").replace(" /", " /firm/")
      for drafter in Drafter.all { expect_answers(visit, drafter) }
    }
  })
}

type History = List<Round> where it.size <= 8

test "the whole program answers for every path as the model does" (start: Start, rounds: History)
    with scenarios {
  replay(model.visits(start, rounds))
}

test "a pattern that has never matched a name changes none of the model's answers" (
  start: Start,
  rounds: History,
) with scenarios {
  replay(model.visits(start, rounds), idle_pattern: "p*")  // Only a folder has such a name.
}

test "the whole program agrees with the model through a busy week" with scenarios {
  rounds: List<Round> = [
    [:symlink(:p_b, :q_d), :rename_folder(:p), :save(:p_b)],
    [:save_after_removing(:p_a), :reserve(:bob, :q_a)],
    [:decide(:bob, :oldest, :p_a, false), :decide(:ann, :oldest, :p_a, false), :wait],
    [:duplicate(:p_a, :p_c), :rename_folder(:p), :reserve(:bob, :p_c)],
    [:move_between_disks(:p_a, :q_a)],
    [:save_with_backup(:q_d, :p_a, true), :release(:ann, :newest, true)],
    [:remove_during_save(:p_c, :p_b), :release(:bob, :oldest, false)],
  ]
  replay(model.visits(each(Start.all), rounds))
}

test "ignoring the side that's ahead doesn't free the stale one" with scenarios {
  with_shared_deck(() => {
    move(bridge, "/bridge/a.dwg")
    _ = status()
    save("/bridge/a.dwg")
    _ = ann("reserve /bridge/a.dwg")
    ignore("a.*")
    expect splits() == no_splits
    expect_anns(tunnel)
    expect bob("separate {tunnel}")
      == refused("{tunnel}: reserved by ann (#1). To act for them, add --force")

    expect ann("release -n 1") == said("released ann's reservation #1")
    expect bob("check {tunnel}") == refused("{tunnel}: stale, since an ignored name has changed")
    expect bob("separate {tunnel}") == said("{tunnel} is now a drawing of its own")
    expect bob("reserve {tunnel}") == said("reserved {tunnel} for bob (#2)")
  })
}

test "a stale side that's renamed and ignored at once rejoins its split" with scenarios {
  with_shared_deck(() => {
    save(bridge)
    _ = status()
    move(tunnel, "/tunnel/old.dwg")
    if each(true, false) { _ = status() }
    ignore("old*")
    expect splits() == no_splits
    move_clock(62s)
    _ = status()
    unignore("old*")
    _ = ann("reserve {bridge}")
    expect_anns("/tunnel/old.dwg")
    expect splits() == ["ahead {bridge}", "stale /tunnel/old.dwg"]
  })
}

test "an ignored backup in a split doesn't keep its other names from starting afresh"
    with scenarios {
  with_road_plans(() => {
    link("/road/m.rvt", "/bridge/m.rvt")
    _ = status()
    for folder in ["road", "bridge"] {
      save("/{folder}/m.rvt", keeping: "/{folder}/m.0001.rvt")
      _ = status()
    }

    ignore("*.????.rvt")
    for version in 2..=3 {
      link("/road/m.rvt", "/bridge/m.rvt")
      expect splits() == no_splits
      expect bob("check /road/m.rvt") == said("/road/m.rvt is free")
      save("/road/m.rvt", keeping: "/road/m.000{version}.rvt", is_seen_halfway: each(false, true))
      expect splits() == ["stale /bridge/m.rvt", "ahead /road/m.rvt"]
      expect answer(bob("check /bridge/m.rvt"))
        == refused("/bridge/m.rvt: stale, since /road/m.rvt has changed")
    }
  })
}

test "a side that's renamed out of its pattern is followed, and its link or its backup isn't"
    with scenarios {
  with_three_sides(() => {
    ignore("a.dwg")
    others: List<Text> = ["stale {bridge}", "diverged /road/b.dwg", "stale {tunnel}"]
    if each(false, true) {
      link("/road/a.dwg", "/road/c.dwg")
    } else {
      save("/road/a.dwg", keeping: "/road/c.dwg")
    }

    expect splits() == others
    remove("/road/c.dwg")
    move_clock(1h)
    expect splits() == others

    ignore("b.dwg")
    move("/road/b.dwg", "/road/d.dxf")
    expect splits() == ["stale {bridge}", "diverged /road/d.dxf", "stale {tunnel}"]
  })
}

test "a symbolic link to an ignored side is left out with it, and rejoins with it" with scenarios {
  with_shared_deck(() => {
    move(bridge, "/bridge/a.dwg")
    symlink("/bridge/a.dwg", road)
    _ = status()
    save("/bridge/a.dwg")
    before = splits()
    ignore("a.*")
    for _ in 0..2 {
      expect splits() == no_splits
      move_clock(1h)
    }

    unignore("a.*")
    expect splits() == before
  })
}

test "a name that joins a split while my side is ignored is refused to others too" with scenarios {
  with_shared_deck(() => {
    move(bridge, "/bridge/a.dwg")
    _ = status()
    save("/bridge/a.dwg")
    _ = ann("reserve /bridge/a.dwg")
    ignore("a.*")
    save(tunnel)
    for (from, to) in [(tunnel, road), (road, "/road/b.dwg")] {
      link(from, to)
      _ = status()
      save(to)
      expect_anns(to)
    }

    expect splits() == ["diverged /road/b.dwg", "diverged {road}", "stale {tunnel}"]
  })
}

test "a side that my reservation dropped is mine again after unignore, even if I've saved it"
    with scenarios {
  with_three_sides(() => {
    _ = ann("reserve /road/a.dwg")
    save("/road/a.dwg", keeping: "/road/a.bak")
    _ = status()
    ignore("a.dwg")
    expect_anns("/road/b.dwg")
    if each(false, true) { save("/road/a.dwg") }
    unignore("a.dwg")
    for path in ["/road/a.dwg", "/road/b.dwg"] { expect_anns(path) }
  })
}

// Something that happens to one of a drawing's three names, which are /road/0-N.dwg to 2-N.dwg.
type Incident = save(Few, has_backup: Bool) | rename(Few) | wait
type Incidents = List<Incident> where it.size <= 4

type Trio { renames: List<Int> = [0, 0, 0] }

fn Trio.path(self, at: Int) -> Text { "/road/{at}-{@renames[at]}.dwg" }

// Nothing happens to the `spared` name, and there's a run after each incident.
fn Trio.live(edit self, incidents: [Incident], spared: Int? = none) {
  for incident in incidents {
    match incident {
      :save(at, _) | :rename(at) if at == spared => continue
      :save(at, true) => save(@path(at), keeping: "{@path(at)}.bak")
      :save(at, false) => save(@path(at))
      :rename(at) => @rename(at)
      :wait => move_clock(62s)
    }

    _ = status()
  }
}

fn Trio.rename(edit self, at: Int) {
  from = @path(at)
  @renames[at] += 1
  move(from, @path(at))
}

// Whether Ann and Bob may each have the other two names, and whether Bob is told that they're hers.
fn Trio.answers(self, hidden: Int) -> List<(Int, Int, Bool)> {
  [0, 1, 2].filter(at => at != hidden).map(at => {
    bobs = bob("check {@path(at)}")
    (ann("check {@path(at)}").exit_code, bobs.exit_code, bobs.stderr.contains("reserved by ann"))
  })
}

test "ignoring one side of a split changes no answer about the others, and it comes back as it was" (
  before: Incidents,
  meanwhile: Incidents,
  held: Few?,
  hidden: Few,
  is_just_renamed: Bool,
) with scenarios {
  with_shared_deck(() => {
    var trio = Trio {}
    write_dated(trio.path(0), "pier", time: 1)
    for at in [1, 2] { link(trio.path(0), trio.path(at)) }
    _ = status()
    save(trio.path(0))
    if held is some(at) { _ = ann("reserve {trio.path(at)}") }
    _ = status()
    trio.live(before)

    answers = trio.answers(hidden)
    if is_just_renamed { trio.rename(hidden) }
    ignore("{hidden}-*.dwg")
    expect trio.answers(hidden) == answers
    trio.live(meanwhile, spared: hidden)

    (last_answers, shown) = (trio.answers(hidden), splits())
    unignore("{hidden}-*.dwg")
    expect trio.answers(hidden) == last_answers
    (own_lines, others) = (
      splits().filter(line => line.ends_with(trio.path(hidden))),
      splits().filter(line => not line.ends_with(trio.path(hidden))),
    )
    expect own_lines.size == 1 and (shown == others or shown == no_splits)
  })
}
