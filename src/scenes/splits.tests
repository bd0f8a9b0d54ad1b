// When a split begins and ends, how its sides are marked, and who is warned of it.
import server/scenarios { move_clock, run_command, write_file }
import ./disk { link, move, replace_by_copy, save, symlink, write_dated }
import ./firms { both_diverged, bridge, bridge_ahead, in_firm, road, tunnel, with_shared_deck }
import ./runs { ann, bob, cy, ending_advice, no_splits, said, splits, status, warnings }

test "a split of an unreserved drawing is listed until it's linked again" with scenarios {
  with_shared_deck(() => {
    expect splits() == no_splits
    for _ in 0..2 {
      save(bridge)
      expect splits() == bridge_ahead
      move_clock(24h)
    }

    if each(false, true) { link(bridge, tunnel) } else { symlink(bridge, tunnel) }
    expect splits() == no_splits
  })
}

test "each side is marked by whether it and another have changed" with scenarios {
  with_shared_deck(() => {
    replace_by_copy(tunnel)
    expect splits() == ["same {bridge}", "same {tunnel}"]
    write_file(bridge, "changed in place")
    expect splits() == bridge_ahead
    save(tunnel)
    expect splits() == both_diverged
  })
}

test "a side that splits again is part of the same split" with scenarios {
  with_shared_deck(() => {
    symlink(tunnel, road)
    _ = status()
    save(bridge)
    expect splits() == ["ahead {bridge}", "stale {road}", "stale {tunnel}"]
    save(road)
    expect splits() == ["diverged {bridge}", "diverged {road}", "stale {tunnel}"]
    expect cy("separate {road}") == said("{road} is now a drawing of its own")
    expect splits() == bridge_ahead
  })
}

test "a new link to a side joins the split once a save parts them" with scenarios {
  with_shared_deck(() => {
    save(bridge)
    link(bridge, road)
    expect splits() == bridge_ahead
    save(bridge)
    expect splits() == ["diverged {bridge}", "diverged {road}", "stale {tunnel}"]
  })
}

test "splits go by their first paths, and have an empty line between them" with scenarios {
  with_shared_deck(() => {
    write_dated("/tunnel/arch.dxf", "arch", time: 1)
    link("/tunnel/arch.dxf", "/bridge/arch.dxf")
    save(bridge)
    _ = status()
    save("/tunnel/arch.dxf")
    expect splits() == ["stale /bridge/arch.dxf", "ahead /tunnel/arch.dxf", ""] + bridge_ahead
  })
}

test "a name with another ending starts no split, and nor do two backups" with scenarios {
  with_shared_deck(() => {
    others: List<Text> = ["/road/deck.dxf", "/road/deck", "/bridge/deck.bak", "/tunnel/deck.bak"]
    for path in others { link(bridge, path) }
    _ = status()
    save(each(others))
    expect splits() == no_splits
    save(bridge)
    expect splits() == bridge_ahead
  })
}

test "a symbolic link follows its drawing's saves, but not to another drawing" with scenarios {
  with_shared_deck(() => {
    write_file("/road/pier.dwg", "pier")
    symlink(bridge, road)
    _ = status()
    symlink("/road/pier.dwg", road)
    expect splits() == no_splits

    symlink(bridge, road)
    _ = status()
    save(bridge)
    expect splits() == ["ahead {bridge}", "ahead {road}", "stale {tunnel}"]
    symlink(tunnel, road)
    expect splits() == ["ahead {bridge}", "stale {road}", "stale {tunnel}"]
    symlink("/road/pier.dwg", road)
    _ = status()
    move_clock(61s)
    expect splits() == bridge_ahead
  })
}

const marks_after_save = "The names are ahead /p/a, stale /q/hard, ahead /q/soft. {ending_advice}"

test "a save that splits two hard links is reported until they're linked again" with scenarios {
  in_firm(() => {
    _ = ann("reserve /p/a")
    save("/p/a", "deck, longer")
    split =
      "dibs: warning: a save has split the linked names of ann's drawing (#1), so /q/hard and "
        + "/p/a are separate files. Each stays protected until they're linked again, or until "
        + "`dibs decide -n 1 FILE`. {marks_after_save}"
    expect bob("status").stderr == split
    expect ann("check /q/other").stderr == split
    for path in ["/p/a", "/q/hard", "/q/soft"] { expect bob("reserve {path}").exit_code == 1 }

    link("/p/a", "/q/hard")
    expect ann("check /q/hard") == said("/q/hard is yours")
  })
}

test "a command that settles a reservation's split still tells of it" with scenarios {
  in_firm(() => {
    _ = ann("reserve /p/a")
    save("/p/a", "deck, longer")
    result = ann(each("decide /p/a", "release -n 1"))
    expect result.exit_code == 0
    expect result.stderr
      == "dibs: warning: a save has split the linked names of ann's drawing (#1), so /q/hard and "
        + "/p/a are separate files. {marks_after_save}"
    expect ann("status").stderr
      == "dibs: warning: a save has split the linked names of a drawing. {marks_after_save}"
  })
}

const deck_marks = "The names are ahead {bridge}, stale {tunnel}. {ending_advice.trim()}"
const deck_warning = "a save has split the linked names of a drawing. {deck_marks}"

test "status warns of every split, and other commands of those that you name or have reserved"
    with scenarios {
  with_shared_deck(() => {
    write_file("/road/pier.dwg", "pier")
    save(bridge)
    for command in [
      "status",
      "check {bridge}",
      "check {tunnel}",
      "reserve {tunnel}",
      "release {bridge}",
      "reserve {bridge} {tunnel}",
      "check /road/pier.dwg",
      "splits",
      "track /road",
      "decide {bridge}",
    ] {
      expect warnings(bob(command)) == [deck_warning]
      for other in ["check /road/pier.dwg", "splits"] { expect cy(other).stderr == "" }
    }

    expect warnings(bob("release -n 1")) == [deck_warning]
    expect bob("splits").stderr == ""
  })
}

test "a reserved drawing's split gets one warning, even if its editor keeps a backup"
    with scenarios {
  with_shared_deck(() => {
    _ = ann("reserve {bridge}")
    for _ in 0..each(1, 2) {
      if each(false, true) { move(bridge, "/bridge/deck.bak") }
      _ = status()
      save(bridge)
    }

    last = each("ann release -n 1", "cy release -n 1 --force", "ann decide {bridge}")
    for command in ["ann check {tunnel}", "bob reserve {bridge}", "cy status", last] {
      [warning] = warnings(run_command("DIBS_USER={command}")) else panic("there's just one")
      expect warning.contains("ann's drawing (#1)") and warning.ends_with(deck_marks)
    }
  })
}
