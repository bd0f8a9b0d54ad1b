// Who may have a side of a split, and what `separate` does.
import server/scenarios { write_file }
import ./disk { link, remove, replace_by_copy, save, symlink }
import ./firms { bridge, bridge_ahead, road, stale, tunnel, with_shared_deck }
import ./runs { ann, answer, bob, cy, no_splits, refused, said, splits, status }

test "a stale side is refused until it's linked again, and a copy of it is free" with scenarios {
  with_shared_deck(() => {
    save(bridge)
    for command in ["check", "reserve"] {
      expect answer(bob("{command} {tunnel}")) == stale(tunnel)
    }

    expect answer(bob("check {bridge}")) == said("{bridge} is free")
    write_file("/road/copy.dwg", "deck")
    expect cy("reserve /road/copy.dwg") == said("reserved /road/copy.dwg for cy (#1)")
    link(bridge, tunnel)
    expect splits() == no_splits
    expect bob("check {tunnel}") == said("{tunnel} is free")
  })
}

test "a stale side is refused by any of its paths, and during a save of the other" with scenarios {
  with_shared_deck(() => {
    save(bridge)
    _ = status()
    link(tunnel, "/road/old.dxf")
    link(tunnel, "/outside")
    symlink(tunnel, road)
    if each(false, true) { remove(bridge) }
    for path in [tunnel, "/road/old.dxf", "/outside"] {
      expect answer(bob("check {path}")) == stale(path)
    }

    expect answer(bob("reserve {road}")) == stale(road)
  })
}

test "a split outlasts a release, and keeps others from the next holder's drawing" with scenarios {
  with_shared_deck(() => {
    _ = ann("reserve {bridge}")
    save(bridge)
    for command in ["check", "reserve"] {
      expect answer(ann("{command} {tunnel}")) == stale(tunnel)
    }

    released = if each(false, true) { ann("release -n 1") } else { cy("release -n 1 --force") }
    expect released.exit_code == 0 and splits() == bridge_ahead
    expect answer(bob("reserve {bridge}")) == said("reserved {bridge} for bob (#2)")
    expect answer(cy("reserve {tunnel}")) == refused("{tunnel}: reserved by bob (#2)")
  })
}

test "a side that isn't stale is free to the holder of another, and to nobody else" with scenarios {
  with_shared_deck(() => {
    mark = each("diverged", "same")
    if mark == "same" {
      replace_by_copy(tunnel)
    } else {
      save(bridge)
      _ = status()
      save(tunnel)
    }

    expect splits() == ["{mark} {bridge}", "{mark} {tunnel}"]
    expect answer(ann("reserve {bridge}")) == said("reserved {bridge} for ann (#1)")
    expect answer(bob("check {tunnel}")) == refused("{tunnel}: reserved by ann (#1)")
    expect answer(ann("check {tunnel}")) == said("{tunnel} is free")
    expect answer(ann("reserve {tunnel}")) == said("reserved {tunnel} for ann (#2)")
  })
}

test "a decision can't move a reservation to a side that its holder couldn't reserve"
    with scenarios {
  with_shared_deck(() => {
    write_file("/road/pier.dwg", "pier")
    _ = bob("reserve /road/pier.dwg")
    save(bridge)
    expect answer(bob("decide -n 1 {tunnel}")) == stale(tunnel)
    _ = ann("reserve {bridge}")
    save(tunnel)
    for result in [bob("decide -n 1 {tunnel}"), ann("decide -n 1 --force {tunnel}")] {
      expect answer(result) == refused("{tunnel}: reserved by ann (#2)")
    }

    expect ann("decide -n 2 {tunnel}").exit_code == 0
  })
}

test "a split outlasts a decision, until its holder separates a side or that's forced"
    with scenarios {
  with_shared_deck(() => {
    _ = ann("reserve {bridge}")
    save(bridge)
    expect ann("decide {bridge}").exit_code == 0
    expect answer(bob("reserve {tunnel}")) == refused("{tunnel}: reserved by ann (#1)")
    expect answer(bob("separate {tunnel}"))
      == refused("{tunnel}: reserved by ann (#1). To act for them, add --force")
    result = if each(false, true) {
      ann("separate {tunnel}")
    } else {
      bob("separate --force {tunnel}")
    }

    expect result == said("{tunnel} is now a drawing of its own")
    expect ann("separate {tunnel}") == refused("{tunnel}: not split")
    expect bob("reserve {tunnel}") == said("reserved {tunnel} for bob (#2)")
    expect bob("status").stderr == ""
  })
}

test "separating a side takes all of its names, and changes no reservation" with scenarios {
  with_shared_deck(() => {
    symlink(tunnel, road)
    _ = ann("reserve {bridge}")
    save(bridge)
    before = status()
    expect ann("separate {road}").exit_code == 0
    expect splits() == no_splits and status() == before
    expect answer(ann("check {tunnel}")) == said("{tunnel} is yours")
  })
}

test "a watched name that comes back doesn't undo a separation" with scenarios {
  with_shared_deck(() => {
    link(bridge, road)
    _ = status()
    remove(road)
    save(bridge)
    expect ann("separate {bridge}").exit_code == 0
    save(road)
    expect splits() == ["ahead {road}", "stale {tunnel}"]
  })
}
