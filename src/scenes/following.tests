// A reservation follows its drawing through renames and saves, and leaves other files free.
import io
import server/scenarios { CommandResult, move_clock, write_file }
import ./disk { move, on_disk, remove, save, symlink }
import ./firms { before_issuing, bridge, in_firm, tunnel, with_shared_deck }
import ./runs { ann, bob, expect_anns, ignore, interrupt_a_run, refused, said, status }

test "a reservation follows a rename and a save" with scenarios {
  in_firm(() => {
    _ = ann("reserve /q/other")
    move("/q/other", "/p/b")
    expect status() == ["#1 ann", "  /p/b (moved from /q/other)"]
    save("/p/b", "tunnel, wider")
    expect bob("reserve /p/b") == refused("/p/b: reserved by ann (#1)")
    expect status() == ["#1 ann", "  /p/b (saved by replacement)"]
  })
}

test "what a refused command saw is remembered too" with scenarios {
  in_firm(() => {
    _ = ann("reserve /q/other")
    save("/q/other", "tunnel, wider")
    expect bob("reserve /q/other").exit_code == 1
    move("/q/other", "/p/b")
    expect ann("check /p/b") == said("/p/b is yours")
  })
}

test "a drawing that's renamed and then saved between two runs stays protected" with scenarios {
  in_firm(() => {
    _ = ann("reserve /q/other")
    move("/q/other", "/q/b")
    save("/q/b", "tunnel, wider")
    result = bob("reserve /q/b")
    expect result.exit_code == 1 and result.stderr.contains("fits /q/b and the missing /q/other")
    expect status() == ["#1 ann", "  /q/b (appeared when a name vanished)", "  /q/other (missing)"]
  })
}

test "a missing drawing stays reserved, and its holder can point to it" with scenarios {
  in_firm(() => {
    _ = ann("reserve /q/other")
    move("/q/other", "/p/b")
    save("/p/b", "tunnel, wider")
    expect status() == ["#1 ann", "  /q/other (missing)"]
    expect bob("reserve /p/a").stderr.contains("ann's drawing (#1) is missing from /q/other")
    expect ann("decide /p/b").stderr.contains("say which reservation to decide")
    expect ann("decide -n 1 /p/a").stderr.contains("/p/a: reserved by bob (#2)")
    expect ann("decide -n 1 /p/b").exit_code == 0
    expect bob("check /p/b") == refused("/p/b: reserved by ann (#1)")
  })
}

test "a copy is shown as one, and is free even after the drawing is removed" with scenarios {
  in_firm(() => {
    _ = ann("reserve /q/other")
    write_file("/q/twin", "tunnel")
    expect status() == ["#1 ann", "  /q/other", "    separate copy /q/twin"]
    remove("/q/other")
    expect bob("reserve /q/twin").stdout == "reserved /q/twin for bob (#2)\n"
  })
}

test "without times of birth, a new file that reuses a reserved drawing's inode is protected too"
    with scenarios {
  in_firm(() => {
    _ = ann("reserve /q/other")

    // Unlike `save`, this frees the inode.
    write_file("/q/other.tmp", "tunnel, wider")
    on_disk(() => io.rename("/q/other.tmp", "/q/other"))
    write_file("/p/b", "pier")
    for path in ["/q/other", "/p/b"] { expect_anns(path) }
  })
}

test "a drawing that's moved over someone else's is held by neither" with scenarios {
  in_firm(() => {
    _ = ann("reserve /q/other")
    write_file("/p/b", "pier")
    _ = bob("reserve /p/b")
    move("/q/other", "/p/b")
    for result in [ann("check /p/b"), bob("check /p/b"), ann("reserve /p/b")] {
      expect result.exit_code == 1
      expect result.stderr.contains("/p/b fits both ann's drawing (#1) and bob's (#2)")
    }

    expect bob("release /p/b") == said("released bob's reservation #2")
    expect ann("check /p/b") == said("/p/b is yours")
  })
}

test "a drawing that's saved and moved over an older file stays protected" with scenarios {
  before_issuing(() => {
    save("/wip/deck", "deck, wider")
    move("/wip/deck", "/issued/deck")
    for command in ["check", "reserve"] {
      expect bob("{command} /issued/deck") == CommandResult {
        exit_code: 1,
        stderr: "dibs: /issued/deck: reserved by ann (#1)\n"
          + "dibs: warning: the evidence for ann's drawing (#1) fits /issued/deck and the missing "
          + "/wip/deck. Each stays protected until `dibs decide -n 1 FILE`\n",
      }
    }

    expect ann("decide /issued/deck").exit_code == 0
    expect bob("status").stderr == ""
  })
}

test "a drawing that's moved over a neighbor and then saved stays protected" with scenarios {
  before_issuing(() => {
    move("/wip/deck", "/wip/pier")
    save("/wip/pier", "deck, wider")
    expect bob("reserve /wip/pier").exit_code == 1
    expect bob("reserve /issued/deck") == said("reserved /issued/deck for bob (#2)")
  })
}

test "files that are saved beside a plain rename stay free" with scenarios {
  before_issuing(() => {
    move("/wip/deck", "/wip/deck2")
    save("/wip/pier", "pier, taller")
    save("/issued/deck", "last month's deck, mended")
    expect bob("reserve /wip/pier /issued/deck")
      == said("reserved /wip/pier for bob (#2)\nreserved /issued/deck for bob (#3)")
  })
}

test "removing a drawing doesn't cost a neighbor the one that they've just saved" with scenarios {
  before_issuing(() => {
    _ = bob("reserve /wip/pier")
    remove("/wip/deck")
    save("/wip/pier", "pier, taller")
    save("/issued/road", "road, longer")
    expect bob("check /wip/pier /issued/road") == said("/wip/pier is yours\n/issued/road is free")
    expect bob("status").stderr.contains("ann's drawing (#1) is missing from /wip/deck")
  })
}

test "a neighbor that's saved after a drawing was seen to be missing stays free" with scenarios {
  before_issuing(() => {
    remove("/wip/deck")
    _ = status()
    save("/wip/pier", "pier, taller")
    expect bob("check /wip/pier") == said("/wip/pier is free")
  })
}

test "a reserved path stays so when its folder is replaced by a link to a copy" with scenarios {
  in_firm(() => {
    write_file("/p/sub/b", "pier")
    _ = ann("reserve /p/sub/b")
    write_file("/q/sub/b", "pier")
    _ = status()
    on_disk(() => io.remove_tree("/p/sub"))
    symlink("/q/sub", "/p/sub")
    for path in ["/p/sub/b", "/q/sub/b"] { expect_anns(path) }
  })
}

test "whichever part of a reserved path becomes a link, the file that it leads to is protected"
    with scenarios {
  in_firm(() => {
    write_file("/p/x/y/b", "pier")
    _ = ann("reserve /p/x/y/b")
    write_file("/q/new/x/y/b", "pier, taller")
    _ = status()

    below = each("", "/x", "/x/y", "/x/y/b")
    replaced = "/p{below}"
    (aside, is_seen) = (each("/away", "/q/aside"), each(false, true))
    move(replaced, aside)
    if is_seen { _ = status() }
    symlink("/q/new{below}", replaced)

    // A name that was seen to move with its folder has no tie to its old path.
    if is_seen and aside == "/q/aside" and below != "/x/y/b" {
      expect bob("check /p/x/y/b") == said("/q/new/x/y/b is free")
      return expect_anns("/q/aside{"/x/y/b".trim_prefix(below)}")
    }

    expect_anns("/p/x/y/b")
    move_clock(1h)
    _ = status()
    save("/p/x/y/b", "pier, taller still")
    expect_anns("/p/x/y/b")
    expect bob("check /q/other").exit_code == 0
  })
}

test "a drawing that's moved while a run reads the folders isn't lost" with scenarios {
  before_issuing(() => {
    move("/wip/deck", "/issued/span")
    _ = status()

    if not interrupt_a_run(() => move("/issued/span", "/wip/span")) { return }
    save("/wip/span", "deck, wider")
    expect_anns("/wip/span")
  })
}

// The folders are read in the order /wip, /issued. The drawing starts at /wip/m/deck.
table Route         | from: Str     | to: Str        | drawing: Str {
  within_its_folder | "/wip/m/deck" | "/wip/m/span"  | "/wip/m/span"
  backward          | "/wip/m/deck" | "/wip/a/deck"  | "/wip/a/deck"
  forward           | "/wip/m/deck" | "/issued/span" | "/issued/span"
  folder_backward   | "/wip/m"      | "/wip/a/m"     | "/wip/a/m/deck"
  folder_forward    | "/wip/m"      | "/issued/m"    | "/issued/m/deck"
}

test "whenever in a run a drawing is moved, no other file is drawn in" with scenarios {
  before_issuing(() => {
    write_file("/wip/a/wall", "wall")
    write_file("/wip/m/arch", "arch")
    move("/wip/deck", "/wip/m/deck")
    _ = status()

    route = each(Route.all)
    write_file("/wip/copy", "deck")
    if not interrupt_a_run(() => move(route.from, route.to)) { return }
    write_file("/wip/later", "deck")
    expect bob("check /wip/copy /wip/later") == said("/wip/copy is free\n/wip/later is free")
    expect ann("check {route.drawing}") == said("{route.drawing} is yours")
  })
}

test "a name that two saves of another have left alone isn't called moved" with scenarios {
  with_shared_deck(() => {
    _ = ann("reserve {bridge}")
    for _ in 0..2 {
      save(bridge, keeping: "/bridge/deck.bak")
      _ = status()
    }

    expect status().has("  {tunnel}")
  })
}

test "a move is told beside the name that moved, for as long as that counts" with scenarios {
  with_shared_deck(() => {
    _ = ann("reserve {bridge}")
    move(tunnel, "/tunnel/new.dwg")
    expect status()
      == ["#1 ann", "  {bridge}", "    hard link /tunnel/new.dwg (moved from {tunnel})"]
    move(bridge, "/bridge/a.dwg")
    _ = status()
    ignore("a.*")
    expect status() == ["#1 ann", "  /tunnel/new.dwg"]
  })
}
