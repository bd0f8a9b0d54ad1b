// Patterns, and what they do to reservations.
import server/scenarios { CommandResult, move_clock, write_file }
import ./disk { copy_with_time, link, move, remove, save, symlink, write_dated }
import ./firms { in_firm, plan, plan_backup, road, with_road_plans }
import ./runs {
  ann, bob, cy, expect_anns, ignore, no_splits, refused, said, splits, status, unignore, warnings,
}

fn ignored(path: Str) -> CommandResult {
  CommandResult { exit_code: 2, stderr: "dibs: {path}: ignored\n" }
}

fn expect_just_saved(path: Str) {
  expect status() == ["#1 ann", "  {path} (saved by replacement)"]
  expect ann("status").stderr == ""
}

test "patterns are added for everyone, listed and removed" with scenarios {
  in_firm(() => {
    expect cy("ignore") == said("nothing is ignored")
    expect ann("ignore '*.bak' '*.????.rvt'") == said("ignoring *.bak\nignoring *.????.rvt")
    expect bob("ignore '*.bak'") == said("ignoring *.bak")
    for invalid in ["'*.tmp' 'road/*'", "''"] {
      result = cy("ignore {invalid}")
      expect result.exit_code == 2 and result.stdout == ""
    }

    expect cy("ignore") == said("*.????.rvt\n*.bak")
    expect cy("unignore '*.bak'") == said("no longer ignoring *.bak")
    for unlisted in ["*.bak", "road/*", ""] {
      expect cy("unignore '{unlisted}'") == refused("{unlisted}: not ignored")
    }

    expect cy("ignore -- '-*'") == said("ignoring -*")
    expect cy("ignore") == said("*.????.rvt\n-*")
  })
}

test "an ignored name can't be checked, reserved or decided on until it counts again"
    with scenarios {
  with_road_plans(() => {
    ignore("*.bak")
    ignore("*.????.rvt")
    for at, leaf in ["old.bak", ".bak", "old.BAK", "old.bak.dwg", "m.001.rvt", "x.bak/a.dwg"] {
      path = "/road/{leaf}"
      write_file(path, leaf)
      if at < 2 {
        for command in ["check", "reserve", "decide", "decide -n 1"] {
          expect bob("{command} {path}") == ignored(path)
        }
      } else {
        expect bob("check {path}") == said("{path} is free")
      }
    }

    expect bob("check /road/none.bak {plan}")
      == CommandResult { ..ignored("/road/none.bak"), stdout: "{plan} is free\n" }
    unignore("*.bak")
    expect bob("reserve /road/old.bak") == said("reserved /road/old.bak for bob (#1)")
  })
}

test "a file with an ignored name is reserved by its other names as usual" with scenarios {
  with_road_plans(() => {
    if each(false, true) { link(plan, plan_backup) } else { symlink(plan, plan_backup) }
    ignore("*.bak")
    expect ann("reserve {plan}") == said("reserved {plan} for ann (#1)")
    expect status() == ["#1 ann", "  {plan}"]
    for command in ["check", "reserve", "decide"] {
      expect ann("{command} {plan_backup}") == ignored(plan_backup)
    }

    save(plan)
    expect_just_saved(plan)
  })
}

test "a reservation can be released by an ignored name, but only by its holder" with scenarios {
  with_road_plans(() => {
    link(plan, plan_backup)
    ignore("*.bak")
    _ = ann("reserve {plan}")
    expect bob("release {plan_backup}")
      == refused("{plan_backup}: reserved by ann (#1). To act for them, add --force")
    expect ann("release {plan_backup}") == said("released ann's reservation #1")
  })
}

test "a symbolic link to an ignored name is never called free" with scenarios {
  with_road_plans(() => {
    ignore("*.bak")
    _ = ann("reserve {plan}")
    symlink(plan_backup, road)
    save(plan, keeping: plan_backup)
    expect_just_saved(plan)
    expect bob("{each("check", "reserve")} {road}")
      == CommandResult { exit_code: 2, stderr: "dibs: {road}: it leads to a name that's ignored\n" }
  })
}

test "an ignored backup isn't drawn in, even by a run in the middle of the save" with scenarios {
  with_road_plans(() => {
    ignore("*.bak")
    _ = ann("reserve {plan}")
    for _ in 0..3 {
      save(plan, keeping: plan_backup, is_seen_halfway: each(false, true))
      expect_just_saved(plan)
    }

    expect bob("reserve {plan}") == refused("{plan}: reserved by ann (#1)")
    expect ann("release {plan_backup}") == refused("{plan_backup}: not reserved")
    expect ann("release {plan}") == said("released ann's reservation #1")
  })
}

test "a drawing that's moved just before or after a save with an ignored backup stays protected"
    with scenarios {
  with_road_plans(() => {
    ignore("*.bak")
    _ = ann("reserve {plan}")
    moved = each("/road/new.dwg", "/road/m.rvt", "/bridge/plan.dwg")
    if each(false, true) {
      save(plan, keeping: plan_backup)
      move(plan, moved)
    } else {
      move(plan, moved)
      save(moved, keeping: "{moved}.bak")
    }

    expect_anns(moved)
  })
}

test "a pattern drops the backups that were already drawn in, even missing ones" with scenarios {
  with_road_plans(() => {
    _ = ann("reserve /road/m.rvt")
    for version in 1..=3 {
      save("/road/m.rvt", keeping: "/road/m.000{version}.rvt")
      _ = status()
    }

    remove("/road/m.0001.rvt")
    if each(true, false) { expect ann("release /road/m.rvt").exit_code == 1 }

    // Either of these would be drawn in if the backups seemed to have vanished.
    save(plan)
    copy_with_time("/road/m.0002.rvt", "/bridge/old.rvt")
    expect ann("ignore '*.????.rvt'") == said("ignoring *.????.rvt")
    expect_just_saved("/road/m.rvt")
    expect ann("release /road/m.rvt") == said("released ann's reservation #1")
  })
}

test "a pattern can be added at any point of a save, whatever the last run saw" with scenarios {
  with_road_plans(() => {
    _ = ann("reserve {plan}")
    (backup_is_a_link, added_at) = (each(false, true), each(0..2))
    for stage in 0..2 {
      if stage == 1 {
        save(plan)
      } else if backup_is_a_link {
        link(plan, plan_backup)
      } else {
        move(plan, plan_backup)
      }

      if each(false, true) { _ = status() }
      if stage == added_at { ignore("*.bak") }
    }

    expect_just_saved(plan)
  })
}

test "ignoring one of a drawing's names draws nothing in" with scenarios {
  with_road_plans(() => {
    link(plan, plan_backup)
    copy_with_time(plan, "/bridge/copy.dwg")
    _ = ann("reserve {plan}")
    save("/road/m.rvt")
    expect ann("ignore '*.bak'") == said("ignoring *.bak")
    expect status() == ["#1 ann", "  {plan}", "    separate copy /bridge/copy.dwg"]
  })
}

test "a backup that has just been given a name that counts stays protected" with scenarios {
  with_road_plans(() => {
    _ = ann("reserve {plan}")
    save(plan, keeping: plan_backup)
    _ = status()
    move(plan_backup, "/road/restored.dwg")
    ignore("*.bak")
    expect status().has("  /road/restored.dwg (moved from an ignored name)")
    expect_anns("/road/restored.dwg")
  })
}

test "a reservation whose own drawing is ignored waits for it to count again" with scenarios {
  with_road_plans(() => {
    _ = ann("reserve {plan}")
    ignore("plan.*")
    expect status() == ["#1 ann", "  an ignored name (missing)"]
    expect warnings(ann("status")) == [
      "ann's drawing (#1) is missing, since its name is ignored. Use `dibs unignore PATTERN`, or "
        + "`dibs release -n 1`",
    ]

    if each(false, true) { save(plan) }
    move_clock(1h)
    _ = status()
    unignore("plan.*")
    expect ann("check {plan}") == said("{plan} is yours")
  })
}

test "a folder whose reserved drawing is ignored can be untracked, and the reservation lasts"
    with scenarios {
  with_road_plans(() => {
    _ = ann("reserve {plan}")
    expect bob("untrack /road") == refused("/road: it has a drawing that's reserved by ann (#1)")
    for command in ["ignore 'plan.*'", "untrack /road", "track /road", "unignore 'plan.*'"] {
      expect bob(command).exit_code == 0
    }

    expect_anns(plan)
  })
}

test "a run that finds the drawing under its backup's name leaves plain and older copies free"
    with scenarios {
  with_road_plans(() => {
    ignore("*.bak")
    _ = ann("reserve {plan}")
    duplicate = each("/road/copy.dwg", "/bridge/plan.dwg")
    (has_its_time, was_seen) = (each(false, true), each(false, true))
    if has_its_time { copy_with_time(plan, duplicate) } else { write_file(duplicate, "the plan") }
    if was_seen { _ = status() }
    save(plan, keeping: plan_backup, is_seen_halfway: true)

    // This one may be the drawing's move to another disk.
    if has_its_time and not was_seen {
      for path in [plan, duplicate] { expect_anns(path) }
      return
    }

    expect_just_saved(plan)
    expect bob("check {duplicate}") == said("{duplicate} is free")
  })
}

test "a copy of a reserved drawing that's ignored is free" with scenarios {
  with_road_plans(() => {
    _ = ann("reserve {plan}")
    ignore("plan.*")
    copy_with_time(plan, "/road/copy.dwg")
    expect bob("check /road/copy.dwg") == said("/road/copy.dwg is free")
  })
}

test "a move to another disk is followed, though it leaves an ignored hard link behind"
    with scenarios {
  with_road_plans(() => {
    link(plan, plan_backup)
    _ = cy("track /vault")
    if each(false, true) { ignore("*.bak") }
    _ = ann("reserve {plan}")
    copy_with_time(plan, "/vault/new.dwg")
    if each(false, true) { _ = status() }
    remove(plan)
    ignore("*.bak")
    expect_anns("/vault/new.dwg")
  })
}

test "a move to another disk is followed, though an ignored backup has reused the inode"
    with scenarios {
  with_road_plans(() => {
    _ = cy("track /vault")
    ignore("*.bak")
    _ = ann("reserve {plan}")
    copy_with_time(plan, "/vault/new.dwg")
    move(plan, "/road/m.bak")
    write_dated("/road/m.bak", "a backup", time: 3)
    expect_anns("/vault/new.dwg")
  })
}

// What may happen in a day's work on one drawing.
type Chore = save(Keeping, is_numbered: Bool, is_seen_halfway: Bool) | remove_a_backup | run | wait

type Keeping = by_rename | by_link | by_copy

type Chores = List<Chore> where it.size <= 6

fn work_on_plan(chores: [Chore], edit backups: List<Text>) {
  for chore in chores {
    match chore {
      :save(keeping, is_numbered, is_seen_halfway) => {
        backup: Text = if is_numbered { "/road/plan.{backups.size}.bak" } else { plan_backup }
        backups.push(backup)
        remove(backup)
        match keeping {
          :by_rename => move(plan, backup)
          :by_link => link(plan, backup)
          :by_copy => copy_with_time(plan, backup)
        }

        if is_seen_halfway { _ = status() }
        save(plan)
      }
      :remove_a_backup => remove(backups.pop() else continue)
      :run => _ = status()
      :wait => move_clock(61s)
    }
  }
}

test "however my saves keep backups, before the pattern or after, they leave no doubt" (
  before: Chores,
  after: Chores,
) with scenarios {
  with_road_plans(() => {
    var backups = List<Text>()
    _ = ann("reserve {plan}")
    work_on_plan(before, edit backups)
    expect ann("ignore '*.bak'") == said("ignoring *.bak")
    work_on_plan(after, edit backups)
    expect status().map(line => Text(line.cut_text(" (").0)) == ["#1 ann", "  {plan}"]
    expect splits() == no_splits
    expect ann("release {plan}") == said("released ann's reservation #1")
  })
}
