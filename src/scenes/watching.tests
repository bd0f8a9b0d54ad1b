// A name that has fallen vacant is watched, since a run may have come in the middle of a save.
import file_details
import system
import server/scenarios { move_clock, write_file }
import ./disk { link, move, on_disk, remove, save, symlink, while_unreadable, write_dated }
import ./firms {
  both_diverged, bridge, bridge_ahead, plan, plan_backup, road, stale, tunnel, with_anns_plan,
  with_road_plans, with_shared_deck,
}
import ./runs {
  ann, answer, bob, cy, expect_anns, ignore, interrupt_a_run, no_splits, said, splits, status,
  unignore,
}

fn two_saves_seen_halfway(path: Str, backup: Str?) {
  save(path, keeping: backup, is_seen_halfway: true)
  move_clock(62s)
  save(path, keeping: backup, is_seen_halfway: true)
}

test "runs in the middle of two saves don't free a drawing, though they're a minute apart"
    with scenarios {
  with_anns_plan(() => {
    two_saves_seen_halfway(plan, plan_backup)
    expect_anns(plan)
  })
}

test "runs in the middle of two saves don't lose a split, though they're a minute apart"
    with scenarios {
  with_shared_deck(() => {
    ignore("*.bak")
    _ = ann("reserve {bridge}")
    two_saves_seen_halfway(bridge, each(some("/bridge/deck.bak"), none))
    expect_anns(bridge)
    expect splits() == bridge_ahead
    expect answer(ann("check {tunnel}")) == stale(tunnel)
  })
}

test "with a pattern, a drawing is followed even if every run comes during a save" with scenarios {
  with_road_plans(() => {
    ignore("*.bak")
    _ = ann("reserve {plan}")
    for _ in 0..2 {
      save(plan, keeping: plan_backup, is_seen_halfway: true)
      move_clock(61s)
    }

    expect ann("check {plan}") == said("{plan} is yours")
  })
}

test "a second save keeps its name watched, whenever in a run it begins" with scenarios {
  with_anns_plan(() => {
    save(plan, keeping: plan_backup, is_seen_halfway: true)
    move_clock(1h)
    if not interrupt_a_run(() => move(plan, plan_backup)) { return }
    save(plan)
    expect_anns(plan)
  })
}

test "a name that has been vacant for a minute, in a quiet folder, is given up" with scenarios {
  with_anns_plan(() => {
    move(plan, "/road/plan2.dwg")
    _ = status()
    move_clock(62s)
    if each(false, true) { write_file("/tunnel/new.dwg", "in another folder") }
    write_dated("/road/m.rvt", "changed in place", time: 3)
    _ = status()
    write_file(plan, "unrelated")
    expect bob("reserve {plan}") == said("reserved {plan} for bob (#2)")
  })
}

test "a name is watched while its folder is busy, even if that's renamed or its time is set back"
    with scenarios {
  with_road_plans(() => {
    write_file("/road/a/pier.dwg", "pier")
    _ = ann("reserve /road/a/pier.dwg")
    move("/road/a/pier.dwg", "/road/pier.dwg")
    _ = status()
    folder = each("/road/a", "/road/b")
    if folder != "/road/a" { move("/road/a", "/road/b") }
    for round in 0..3 {
      move_clock(1h)
      write_file("{folder}/{round}.txt", "notes")
      long_ago = system.FileTime.from_seconds(0)
      on_disk(() => file_details.set_times(system.any_path(folder), long_ago, long_ago))
      move_clock(59s)
      _ = status()
    }

    write_file("{folder}/pier.dwg", "pier, taller")
    expect_anns("{folder}/pier.dwg")
  })
}

test "a name isn't given up while a pattern ignores the file that has come back to it"
    with scenarios {
  with_anns_plan(() => {
    save(plan, keeping: plan_backup, is_seen_halfway: true)
    ignore("*.dwg")
    move_clock(1h)
    _ = status()
    unignore("*.dwg")
    expect_anns(plan)
  })
}

test "an editor that keeps a backup makes one split, even with runs in the middle of its saves"
    with scenarios {
  with_shared_deck(() => {
    is_seen_halfway = each(false, true)
    for round in 0..3 {
      move(bridge, "/bridge/deck.bak")
      if is_seen_halfway {
        expect splits() == if round == 0 { no_splits } else { bridge_ahead }
      }

      save(bridge)
      _ = status()
      expect splits() == bridge_ahead
    }

    link(bridge, tunnel)
    expect splits() == no_splits
  })
}

test "a split is noticed though a run finds both names in the middle of saves" with scenarios {
  with_shared_deck(() => {
    for path in [bridge, tunnel] { remove(path) }
    for path in [bridge, tunnel] {
      expect splits() == no_splits
      save(path)
    }

    expect splits() == both_diverged
  })
}

test "a split's name that's gone counts as last seen for a minute, and then drops out"
    with scenarios {
  with_shared_deck(() => {
    save(bridge)
    _ = status()
    gone = each(bridge, tunnel)
    remove(gone)
    expect splits() == bridge_ahead
    move_clock(59s)
    expect splits() == bridge_ahead
    move_clock(2s)
    expect splits() == no_splits
    save(gone)
    expect splits() == no_splits
  })
}

test "a link that was removed is in no split, unless a file takes its name while that's watched"
    with scenarios {
  with_shared_deck(() => {
    link(bridge, road)
    _ = status()
    remove(road)
    _ = status()
    write_dated(tunnel, "changed in place", time: 1)
    _ = status()
    save(bridge)
    expect splits() == bridge_ahead

    is_late = each(false, true)
    move_clock(if is_late { 61s } else { 59s })
    _ = status()
    save(road)
    expect splits()
      == if is_late {
        bridge_ahead
      } else {
        ["diverged {bridge}", "diverged {road}", "stale {tunnel}"]
      }
  })
}

test "a split's name stays with a file that takes it while it's watched" with scenarios {
  with_shared_deck(() => {
    aside = each("/bridge/old.dwg", "/bridge/deck.dwg~")
    is_split = each(false, true)
    if is_split { save(bridge) }
    _ = status()
    save(bridge, keeping: aside, is_seen_halfway: each(false, true))
    expect splits() == bridge_ahead
  })
}

test "a file that takes a side's old name after its watch is another drawing" with scenarios {
  with_shared_deck(() => {
    save(bridge)
    move(tunnel, "/tunnel/old.dwg")
    _ = status()
    move_clock(61s)
    _ = status()
    save(tunnel)
    expect splits() == ["ahead {bridge}", "stale /tunnel/old.dwg"]
  })
}

test "in a busy folder, a file that takes a renamed side's old name takes its place in the split"
    with scenarios {
  with_shared_deck(() => {
    save(bridge)
    _ = status()
    move(tunnel, "/tunnel/old.dwg")
    _ = status()
    move_clock(62s)
    write_file("/tunnel/notes.txt", "notes")
    _ = status()
    write_file(tunnel, "unrelated")
    expect splits() == both_diverged
    expect bob("check /tunnel/old.dwg") == said("/tunnel/old.dwg is free")
  })
}

type Leaving = no_backup | bak | tilde | numbered

// What comes between a save and the next. Bob's run can't read the drawing's folder.
type Pause = no_time | a_minute | a_day | a_minute_and_bobs_run

data Save { leaving: Leaving, is_seen_halfway: Bool, pause: Pause }

type Saves = List<Save> where 1 <= it.size <= 5

fn Leaving.backup(self, number: Int) -> Text? {
  match self {
    :no_backup => none
    :bak => "/bridge/deck.bak"
    :tilde => "{bridge}~"
    :numbered => "{bridge}.{number}"
  }
}

fn Pause.pass(self) {
  match self {
    :no_time => {}
    :a_minute => move_clock(62s)
    :a_day => move_clock(24h)
    :a_minute_and_bobs_run => while_unreadable("/bridge", () => {
      move_clock(62s)
      _ = bob("status")
    })
  }
}

test "whichever of my saves are caught by runs, my drawing keeps every name and its split" (
  saves: Saves,
  has_patterns: Bool,
  was_split: Bool,
) with scenarios {
  with_shared_deck(() => {
    symlink(bridge, road)
    if has_patterns { _ = cy("ignore '*.bak' '*~' '*.dwg.?'") }
    _ = ann("reserve {bridge}")
    if was_split {
      save(bridge)
      _ = status()
    }

    for number, each in saves {
      save(bridge, keeping: each.leaving.backup(number), is_seen_halfway: each.is_seen_halfway)
      each.pause.pass()
    }

    if each(false, true) {
      expect splits() == ["ahead {bridge}", "ahead {road}", "stale {tunnel}"]
    } else {
      save(road)
      expect splits() == ["diverged {bridge}", "diverged {road}", "stale {tunnel}"]
    }

    for path in [bridge, road] {
      expect answer(ann("check {path}")).stdout.ends_with("is yours\n")
    }

    expect answer(ann("check {tunnel}")).stderr.contains("stale")
  })
}
