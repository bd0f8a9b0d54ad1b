// What patterns do to splits.
import server/scenarios { move_clock }
import ./disk { copy_with_time, link, move, remove, save, symlink, write_dated }
import ./firms {
  Few, both_diverged, bridge, bridge_ahead, road, stale, tunnel, with_road_plans, with_shared_deck,
}
import ./runs {
  ann, answer, bob, cy, expect_anns, ignore, no_splits, refused, said, splits, status, unignore,
  warnings,
}

test "an ignored backup has no part in its drawing's split" with scenarios {
  with_shared_deck(() => {
    ignore("*.bak")
    _ = ann("reserve {bridge}")
    save(bridge, keeping: "/bridge/deck.bak", is_seen_halfway: each(false, true))
    result = cy("status")
    [warning] = warnings(result) else panic("there's just one")
    expect warning.starts_with("a save has split")
    expect not (result.stdout + result.stderr).contains("deck.bak")
    expect splits() == bridge_ahead
    expect_anns(tunnel)

    link(bridge, tunnel)
    expect cy("status").stderr == ""
    expect ann("release {bridge}") == said("released ann's reservation #1")
  })
}

fn save_both_decks_twice() {
  for path in [bridge, tunnel, bridge, tunnel] {
    save(path, keeping: "{path}~")
    _ = status()
  }
}

test "ignored backups start no split of their own" with scenarios {
  with_shared_deck(() => {
    ignore("*~")
    save_both_decks_twice()
    expect splits() == both_diverged
  })
}

test "a split of backups is neither listed nor warned of once they're ignored" with scenarios {
  with_shared_deck(() => {
    save_both_decks_twice()
    expect splits().size == 5
    ignore("*~")
    expect splits() == both_diverged and warnings(cy("status")).size == 1
  })
}

test "a name starts no split in the run that ignores it" with scenarios {
  with_shared_deck(() => {
    move(tunnel, "/tunnel/old.dwg")
    _ = status()
    move_clock(61s)
    _ = status()
    copy_with_time(bridge, road)
    save(bridge)
    ignore("old.*")
    expect splits() == no_splits
  })
}

test "a split outlasts a pattern that's added during a save, or just after it" with scenarios {
  with_shared_deck(() => {
    save(bridge)
    _ = status()
    move(bridge, "{bridge}~")
    _ = status()
    if each(false, true) {
      ignore("*~")
      expect splits() == no_splits
      expect bob("check {tunnel}") == refused("{tunnel}: stale, since an ignored name has changed")
    }

    save(bridge)
    ignore("*~")
    move_clock(61s)
    expect splits() == bridge_ahead
  })
}

// Each of the model's two links was saved before its backups were ignored.
fn with_an_ignored_backup_as_a_side(scene: fn()) {
  with_road_plans(() => {
    link("/road/m.rvt", "/bridge/m.rvt")
    _ = status()
    for folder in ["road", "bridge"] {
      save("/{folder}/m.rvt", keeping: "/{folder}/m.0001.rvt")
      _ = status()
    }

    ignore("*.????.rvt")
    scene()
  })
}

test "an ignored backup in a split doesn't keep its other names from starting afresh"
    with scenarios {
  with_an_ignored_backup_as_a_side(() => {
    for version in 2..=3 {
      link("/road/m.rvt", "/bridge/m.rvt")
      expect splits() == no_splits
      expect bob("check /road/m.rvt") == said("/road/m.rvt is free")
      save("/road/m.rvt", keeping: "/road/m.000{version}.rvt", is_seen_halfway: each(false, true))
      expect splits() == ["stale /bridge/m.rvt", "ahead /road/m.rvt"]
      expect answer(bob("check /bridge/m.rvt"))
        == refused("/bridge/m.rvt: stale, since /road/m.rvt has changed")
    }
  })
}

test "a split that began afresh beside an ignored backup is listed with the old one after unignore"
    with scenarios {
  with_an_ignored_backup_as_a_side(() => {
    link("/road/m.rvt", "/bridge/m.rvt")
    _ = status()
    save("/road/m.rvt", keeping: "/road/m.0002.rvt")
    _ = status()
    unignore("*.????.rvt")
    expect splits() == [
      "diverged /bridge/m.rvt",
      "stale /road/m.0001.rvt",
      "diverged /road/m.rvt",
      "",
      "stale /bridge/m.rvt",
      "ahead /road/m.rvt",
    ]
  })
}

test "a side can be separated by an ignored name" with scenarios {
  with_shared_deck(() => {
    save(bridge)
    _ = status()
    ignore("deck.*")
    expect bob("separate {tunnel}").exit_code == 0
    unignore("deck.*")
    expect splits() == no_splits
    expect bob("check {tunnel}") == said("{tunnel} is free")
  })
}

test "a stale side is still stale after a mistaken pattern is removed" with scenarios {
  with_shared_deck(() => {
    save(bridge)
    _ = status()
    ignore("*")
    if each(false, true) { save(bridge) }
    move_clock(1h)
    expect splits() == no_splits
    unignore("*")
    expect splits() == bridge_ahead
    expect answer(bob("reserve {tunnel}")) == stale(tunnel)
  })
}

test "ignoring the side that's ahead doesn't free the stale one" with scenarios {
  with_shared_deck(() => {
    move(bridge, "/bridge/a.dwg")
    _ = status()
    save("/bridge/a.dwg")
    _ = ann("reserve /bridge/a.dwg")
    ignore("a.*")
    expect splits() == no_splits
    expect_anns(tunnel)
    expect bob("separate {tunnel}")
      == refused("{tunnel}: reserved by ann (#1). To act for them, add --force")

    expect ann("release -n 1") == said("released ann's reservation #1")
    expect bob("check {tunnel}") == refused("{tunnel}: stale, since an ignored name has changed")
    expect bob("separate {tunnel}") == said("{tunnel} is now a drawing of its own")
    expect bob("reserve {tunnel}") == said("reserved {tunnel} for bob (#2)")
  })
}

test "a stale side that's renamed and ignored at once rejoins its split" with scenarios {
  with_shared_deck(() => {
    save(bridge)
    _ = status()
    move(tunnel, "/tunnel/old.dwg")
    if each(true, false) { _ = status() }
    ignore("old*")
    expect splits() == no_splits
    move_clock(62s)
    _ = status()
    unignore("old*")
    _ = ann("reserve {bridge}")
    expect_anns("/tunnel/old.dwg")
    expect splits() == ["ahead {bridge}", "stale /tunnel/old.dwg"]
  })
}

test "a side that's renamed to a name which was already ignored drops out" with scenarios {
  with_shared_deck(() => {
    ignore("old*")
    save(bridge)
    _ = status()
    move(tunnel, "/tunnel/old.dwg")
    expect splits() == bridge_ahead
    move_clock(62s)
    expect splits() == no_splits
    unignore("old*")
    expect bob("check /tunnel/old.dwg") == said("/tunnel/old.dwg is free")
  })
}

test "a symbolic link to an ignored side is left out with it, and rejoins with it" with scenarios {
  with_shared_deck(() => {
    move(bridge, "/bridge/a.dwg")
    symlink("/bridge/a.dwg", road)
    _ = status()
    save("/bridge/a.dwg")
    before = splits()
    ignore("a.*")
    for _ in 0..2 {
      expect splits() == no_splits
      move_clock(1h)
    }

    unignore("a.*")
    expect splits() == before
  })
}

test "a name that joins a split while my side is ignored is refused to others too" with scenarios {
  with_shared_deck(() => {
    move(bridge, "/bridge/a.dwg")
    _ = status()
    save("/bridge/a.dwg")
    _ = ann("reserve /bridge/a.dwg")
    ignore("a.*")
    save(tunnel)
    for (from, to) in [(tunnel, road), (road, "/road/b.dwg")] {
      link(from, to)
      _ = status()
      save(to)
      expect_anns(to)
    }

    expect splits() == ["diverged /road/b.dwg", "diverged {road}", "stale {tunnel}"]
  })
}

// One split, in which /road/a.dwg and /road/b.dwg have changed and the two decks haven't.
fn with_three_sides(scene: fn()) {
  with_shared_deck(() => {
    for leaf in ["a", "b"] { link(bridge, "/road/{leaf}.dwg") }
    _ = status()
    for leaf in ["a", "b"] { save("/road/{leaf}.dwg") }
    _ = status()
    scene()
  })
}

test "in whatever order a split's names count again, they make one split" with scenarios {
  with_three_sides(() => {
    before = splits()
    var patterns: List<Text> = ["a.*", "b.*", "deck.*"]
    for pattern in patterns { ignore(pattern) }
    while not patterns.is_empty() { unignore(patterns.remove(each(0..patterns.size))) }
    expect splits() == before
  })
}

test "a name that counts again doesn't undo a separation" with scenarios {
  with_three_sides(() => {
    ignore("a.*")
    save("/road/b.dwg")
    expect cy("separate /road/b.dwg").exit_code == 0
    expect splits() == no_splits
    unignore("a.*")
    expect splits() == ["stale {bridge}", "ahead /road/a.dwg", "stale {tunnel}"]
  })
}

test "a side that's renamed out of its pattern is followed, and its link or its backup isn't"
    with scenarios {
  with_three_sides(() => {
    ignore("a.dwg")
    others: List<Text> = ["stale {bridge}", "diverged /road/b.dwg", "stale {tunnel}"]
    if each(false, true) {
      link("/road/a.dwg", "/road/c.dwg")
    } else {
      save("/road/a.dwg", keeping: "/road/c.dwg")
    }

    expect splits() == others
    remove("/road/c.dwg")
    move_clock(1h)
    expect splits() == others

    ignore("b.dwg")
    move("/road/b.dwg", "/road/d.dxf")
    expect splits() == ["stale {bridge}", "diverged /road/d.dxf", "stale {tunnel}"]
  })
}

test "a side that my reservation dropped is mine again after unignore, even if I've saved it"
    with scenarios {
  with_three_sides(() => {
    _ = ann("reserve /road/a.dwg")
    save("/road/a.dwg", keeping: "/road/a.bak")
    _ = status()
    ignore("a.dwg")
    expect_anns("/road/b.dwg")
    if each(false, true) { save("/road/a.dwg") }
    unignore("a.dwg")
    for path in ["/road/a.dwg", "/road/b.dwg"] { expect_anns(path) }
  })
}

// Something that happens to one of a drawing's three names, which are /road/0-N.dwg to 2-N.dwg.
type Incident = save(Few, has_backup: Bool) | rename(Few) | wait

type Incidents = List<Incident> where it.size <= 4

type Trio { renames: List<Int> = [0, 0, 0] }

fn Trio.path(self, at: Int) -> Text { "/road/{at}-{@renames[at]}.dwg" }

// Nothing happens to the `spared` name, and there's a run after each incident.
fn Trio.live(edit self, incidents: [Incident], spared: Int? = none) {
  for incident in incidents {
    match incident {
      :save(at, _) | :rename(at) if at == spared => continue
      :save(at, true) => save(@path(at), keeping: "{@path(at)}.bak")
      :save(at, false) => save(@path(at))
      :rename(at) => @rename(at)
      :wait => move_clock(62s)
    }

    _ = status()
  }
}

fn Trio.rename(edit self, at: Int) {
  from = @path(at)
  @renames[at] += 1
  move(from, @path(at))
}

// Whether Ann and Bob may each have the other two names, and whether Bob is told that they're hers.
fn Trio.answers(self, hidden: Int) -> List<(Int, Int, Bool)> {
  [0, 1, 2].filter(at => at != hidden).map(at => {
    bobs = bob("check {@path(at)}")
    (ann("check {@path(at)}").exit_code, bobs.exit_code, bobs.stderr.contains("reserved by ann"))
  })
}

test "ignoring one side of a split changes no answer about the others, and it comes back as it was" (
  before: Incidents,
  meanwhile: Incidents,
  held: Few?,
  hidden: Few,
  is_just_renamed: Bool,
) with scenarios {
  with_shared_deck(() => {
    var trio = Trio {}
    write_dated(trio.path(0), "pier", time: 1)
    for at in [1, 2] { link(trio.path(0), trio.path(at)) }
    _ = status()
    save(trio.path(0))
    if held is some(at) { _ = ann("reserve {trio.path(at)}") }
    _ = status()
    trio.live(before)

    answers = trio.answers(hidden)
    if is_just_renamed { trio.rename(hidden) }
    ignore("{hidden}-*.dwg")
    expect trio.answers(hidden) == answers
    trio.live(meanwhile, spared: hidden)

    (last_answers, shown) = (trio.answers(hidden), splits())
    unignore("{hidden}-*.dwg")
    expect trio.answers(hidden) == last_answers
    (own_lines, others) = (
      splits().filter(line => line.ends_with(trio.path(hidden))),
      splits().filter(line => not line.ends_with(trio.path(hidden))),
    )
    expect own_lines.size == 1 and (shown == others or shown == no_splits)
  })
}
