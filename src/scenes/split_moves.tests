// A split's names follow renames, and moves to another disk.
import io
import server/scenarios { move_clock, run_command, write_file }
import ./disk {
  copy_with_time, link, move, move_by_copy, on_disk, remove, replace_by_copy, save, symlink,
  write_dated,
}
import ./firms { both_diverged, bridge, bridge_ahead, road, tunnel, with_shared_deck }
import ./runs { ann, cy, expect_anns, interrupt_a_run, no_splits, splits, status }

test "a split's name follows a rename of its file or its folder, even along with the save"
    with scenarios {
  with_shared_deck(() => {
    save(bridge)
    if each(false, true) { _ = status() }
    to = each("/tunnel/old.dwg", "/road/deck.dwg", "/tunnel/deck.old")
    move(tunnel, to)
    expect splits() == ["ahead {bridge}", "stale {to}"]

    on_disk(() => io.make_folders("/road/a"))
    move(to, "/road/a/old.dwg")
    _ = status()
    move("/road/a", "/road/b")
    write_file("/road/a/old.dwg", "another drawing")
    expect splits() == ["ahead {bridge}", "stale /road/b/old.dwg"]
    move_clock(1h)
    save("/road/b/old.dwg")
    expect splits() == ["diverged {bridge}", "diverged /road/b/old.dwg"]
  })
}

test "each of a side's names follows its own rename" with scenarios {
  with_shared_deck(() => {
    link(bridge, road)
    _ = status()
    save(bridge)
    _ = status()
    move(road, "/tunnel/x.dwg")
    move(tunnel, "/tunnel/y.dwg")
    expect splits() == ["ahead {bridge}", "stale /tunnel/x.dwg", "stale /tunnel/y.dwg"]
    move(bridge, "/tunnel/x.dwg")
    expect splits() == ["ahead /tunnel/x.dwg", "stale /tunnel/y.dwg"]
    move("/tunnel/x.dwg", "/tunnel/y.dwg")
    expect splits() == no_splits
  })
}

test "a split is followed through a rename and a move to another disk, until a side is removed"
    with scenarios {
  with_shared_deck(() => {
    save(bridge)
    _ = status()
    move(tunnel, "/tunnel/old.dwg")
    expect splits() == ["ahead {bridge}", "stale /tunnel/old.dwg"]
    _ = run_command("track /vault")
    move_by_copy("/tunnel/old.dwg", "/vault/old.dwg")
    expect splits() == ["ahead {bridge}", "stale /vault/old.dwg"]
    on_disk(() => io.remove("/vault/old.dwg"))
    expect splits() == ["ahead {bridge}", "stale /vault/old.dwg"]
    move_clock(61s)
    expect splits() == no_splits
  })
}

test "a side's move to another disk is followed, whenever runs come during it" with scenarios {
  with_shared_deck(() => {
    save(bridge)
    _ = run_command("track /vault")
    to = "/vault/deck.dwg"
    write_file(to, "de")
    if each(false, true) { _ = status() }
    copy_with_time(tunnel, to)
    for _ in 0..each(0, 2) { expect splits() == bridge_ahead }
    remove(tunnel)
    expect splits() == ["ahead {bridge}", "stale {to}"]
  })
}

test "a side's move to another disk may rename it, or end in a folder that's tracked just after"
    with scenarios {
  with_shared_deck(() => {
    save(bridge)
    to = each("/vault/deck.dwg", "/vault/old.dwg")
    _ = status()
    move_by_copy(tunnel, to)
    if each(false, true) { expect splits() == bridge_ahead }
    _ = run_command("track /vault")
    expect splits() == ["ahead {bridge}", "stale {to}"]
  })
}

test "moving a hard link to another disk isn't a save" with scenarios {
  with_shared_deck(() => {
    _ = run_command("track /vault")
    move_by_copy(tunnel, "/vault/deck.dwg")
    if each(false, true) { symlink("/vault/deck.dwg", tunnel) }
    expect splits() == no_splits
    save(bridge)
    expect splits() == no_splits
  })
}

test "a side that's removed isn't taken to have become another drawing with its size and time"
    with scenarios {
  with_shared_deck(() => {
    for path in [road, "/road/pier.dwg"] { write_dated(path, "pier", time: 0) }
    _ = run_command("track /vault")
    save(bridge)
    _ = status()
    copy_with_time(tunnel, "/vault/spare.dwg")
    _ = status()

    copy_with_time("/road/pier.dwg", "/vault/pier.dwg")
    write_file("/vault/deck.dwg", "deck")
    for path in [tunnel, "/road/pier.dwg"] { remove(path) }
    expect splits() == bridge_ahead
    move_clock(61s)
    expect splits() == no_splits
  })
}

test "a copy with a side's name and time stands in for it once it's removed, but not during a save"
    with scenarios {
  with_shared_deck(() => {
    save(bridge)
    _ = status()
    copy_with_time(tunnel, road)
    expect splits() == bridge_ahead
    remove(tunnel)
    expect splits() == ["ahead {bridge}", "stale {road}"]
    save(tunnel)
    expect splits() == both_diverged
  })
}

test "files with one name, size and time are told apart by their folders when they move"
    with scenarios {
  with_shared_deck(() => {
    write_dated(road, "road", time: 0)
    _ = run_command("track /vault")
    replace_by_copy(tunnel)
    _ = status()
    for path in [bridge, road, tunnel] {
      copy_with_time(path, "/vault{path}")
      if each(false, true) { _ = status() }
    }

    for path in [bridge, road, tunnel] { remove(path) }
    expect splits() == ["same /vault{bridge}", "same /vault{tunnel}"]
  })
}

test "a split's name leads through a folder that has become a link to a copy" with scenarios {
  with_shared_deck(() => {
    save(bridge)
    write_file(road, "deck")
    _ = status()
    move("/tunnel", "/away")
    symlink("/road", "/tunnel")
    expect splits() == ["diverged {bridge}", "diverged {road}"]
  })
}

test "a side that's moved while a run reads the folders isn't lost" with scenarios {
  with_shared_deck(() => {
    save(tunnel)
    _ = status()
    (from, to) = each((bridge, road), (tunnel, road))
    if not interrupt_a_run(() => move(from, to)) { return }
    expect splits()
      == if from == bridge {
        ["stale {road}", "ahead {tunnel}"]
      } else {
        ["stale {bridge}", "ahead {road}"]
      }
  })
}

test "a split follows its stale side's move, and not the backup of the other" with scenarios {
  with_shared_deck(() => {
    _ = cy("track /vault")
    save(bridge, keeping: "{bridge}~")
    to = each("/road/old.dwg", "/vault/old.dwg")
    if to.starts_with("/vault") { move_by_copy(tunnel, to) } else { move(tunnel, to) }
    _ = ann("reserve {bridge}")
    expect splits() == ["ahead {bridge}", "stale {to}"]
    save(bridge, keeping: "{bridge}~")
    expect splits() == ["ahead {bridge}", "stale {to}"]
    expect_anns(to)
  })
}

test "of all the places that a side may have moved to, one with its ending comes first"
    with scenarios {
  with_shared_deck(() => {
    _ = cy("track /vault")
    ending = each(".dwg", "")
    (saved, side) = ("/bridge/pier{ending}", "/tunnel/pier{ending}")
    write_dated(saved, "pier", time: 1)
    link(saved, side)
    _ = status()
    save(saved)
    if each(false, true) { _ = status() }

    // The other is nearer, or has a path that's more alike.
    if each(false, true) { link(side, "{side}.old") } else { copy_with_time(side, "/vault/a.pier") }
    to = "/{each("road", "vault")}/old{ending}"
    if to.starts_with("/vault") { move_by_copy(side, to) } else { move(side, to) }
    expect splits() == ["ahead {saved}", "stale {to}"]
  })
}
