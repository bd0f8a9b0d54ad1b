// The saved registry: how it starts, what damage or a failure does to it, and earlier versions.
import file_details
import server/scenarios {
  CommandResult, check_all_or_nothing, read_file, read_file_bytes, run_command, write_file,
}
import ./disk { move, on_disk, save }
import ./firms { bridge, checks, in_firm, in_new_firm, tunnel, with_shared_deck }
import ./runs { ann, bob, cy, expect_anns, no_splits, said, splits, status }

test "track starts a registry that its folder's users can write" with scenarios {
  in_new_firm(() => {
    on_disk(() => file_details.chmod("/reg", 0o775))
    expect run_command("track /p /q/../q") == CommandResult { stdout: "tracking /p\ntracking /q\n" }
    on_disk(() => {
      expect file_details.metadata("/reg/registry", follow: true)?.mode == 0o664
    })
  })
}

test "the registry belongs to its folder's owner and group, whoever starts it" with scenarios {
  in_new_firm(() => {
    on_disk(() => {
      file_details.chmod("/reg", each(0o770, 0o755))
      file_details.chown("/reg", 1001, 50)
    })

    for command in ["track /p", "reserve /p/a"] {
      expect ann(command).exit_code == 0
      on_disk(() => {
        saved = file_details.metadata("/reg/registry", follow: true)
        expect saved?.user == 1001 and saved?.group == 50
      })
    }
  })
}

test "without a registry, nothing is called free" with scenarios {
  in_new_firm(() => {
    result = ann("check /p/a")
    expect result.exit_code == 2 and result.stderr.contains("there's no registry")
  })
}

test "a registry that can't be read isn't taken to be empty" with scenarios {
  in_firm(() => {
    _ = ann("reserve /p/a")
    on_disk(() => file_details.chmod("/reg/registry", 0))
    expect bob(each("track /p", "reserve /p/a", "check /p/a")).exit_code == 2
    on_disk(() => file_details.chmod("/reg/registry", 0o644))
    expect ann("check /p/a") == said("/p/a is yours")
  })
}

const damage_report = CommandResult { exit_code: 2, stderr: "dibs: \"/reg/registry\" is damaged\n" }

fn saved_registry() -> List<u8> {
  read_file_bytes("/reg/registry") else panic("it was started")
}

test "a damaged registry is reported, and isn't overwritten" with scenarios {
  in_new_firm(() => {
    for damaged in ["junk", ""] {
      write_file("/reg/registry", damaged)
      expect run_command("track /p")
        == CommandResult { exit_code: 2, stderr: "dibs: \"/reg/registry\" is damaged\n" }
      expect read_file("/reg/registry") == damaged
    }
  })
}

test "every command refuses a registry in which a holder's name has changed" with scenarios {
  in_firm(() => {
    _ = ann("reserve /p/a")
    (before, saved) = (status(), saved_registry())
    damaged = saved.replace("ann", "anm")
    write_file("/reg/registry", damaged)
    for command in [
      "status", "track /q", "untrack /q", "reserve /q/other", "check /p/a", "decide /p/a",
      "release /p/a", "splits", "separate /p/a", "ignore", "ignore a", "unignore a",
    ] {
      expect ann(command) == damage_report
      expect saved_registry() == damaged
    }

    write_file("/reg/registry", saved)
    expect status() == before
  })
}

test "a registry is refused whichever byte of it changes, and wherever it's cut short"
    with scenarios {
  in_firm(() => {
    _ = ann("reserve /q/other")
    saved = saved_registry()
    flipped: u8? = each(some(0x01), some(0xe0), none)
    for at in 0..saved.size {
      var damaged = copy saved
      if flipped is some(bits) { damaged[at] ^= bits } else { damaged.truncate(at) }
      write_file("/reg/registry", damaged)
      expect bob("status") == damage_report
    }
  })
}

// An earlier version saved this in `in_firm`, after the changes that the test below makes.
const earlier_registry: [u8] = embed "../golden/registry"

test "a registry that an earlier version saved keeps its reservations" with scenarios {
  in_firm(() => {
    save("/p/a", "deck, longer")
    move("/q/other", "/p/b")
    write_file("/reg/registry", earlier_registry)
    for path in ["/p/a", "/q/hard", "/q/soft"] { expect_anns(path) }
    expect bob("check /p/b") == said("/p/b is yours")
    expect ann("status").stderr.contains("a save has split")

    // That one happened before its last run, so it ends with the reservation.
    expect splits() == no_splits
    expect ann("release -n 1").stderr.ends_with(" are separate files\n")
    expect bob("check /q/hard") == said("/q/hard is free")
  })
}

test "a save since an earlier version's last run is a split, though no time was recorded"
    with scenarios {
  in_firm(() => {
    save("/p/a", "deck, longer")
    move("/q/other", "/p/b")
    write_file("/reg/registry", earlier_registry)
    save("/q/soft", "deck, longer still")
    expect splits() == ["stale /p/a", "ahead /q/soft"]
  })
}

test "a registry that an earlier version saved is guarded after one run" with scenarios {
  in_firm(() => {
    write_file("/reg/registry", earlier_registry)
    _ = status()
    write_file("/reg/registry", saved_registry().replace("ann", "anm"))
    expect ann("status") == damage_report
  })
}

test "a registry that an earlier version saved has no patterns" with scenarios {
  in_firm(() => {
    write_file("/reg/registry", earlier_registry)
    expect cy("ignore") == said("nothing is ignored")
  })
}

test "whatever fails, the registry is started whole or not at all" with scenarios {
  in_new_firm(() => check_all_or_nothing("track /p /q", reads: checks))
}

test "whatever fails, a reservation is made whole or not at all" with scenarios {
  in_firm(() => {
    _ = bob("reserve /q/other")
    check_all_or_nothing("DIBS_USER=ann reserve /p/a", reads: checks)
  })
}

test "whatever fails, a release or a decision is made whole or not at all" with scenarios {
  in_firm(() => {
    _ = ann("reserve /p/a")
    _ = bob("reserve /q/other")
    save("/p/a", "deck, longer")
    command = each("release -n 1", "decide /q/hard")
    check_all_or_nothing("DIBS_USER=ann {command}", reads: checks)
  })
}

test "whatever fails in a run that follows a save, no reservation is lost" with scenarios {
  in_firm(() => {
    _ = ann("reserve /q/other")
    save("/q/other", "tunnel, wider")
    check_all_or_nothing("DIBS_USER=bob status", reads: checks)
  })
}

test "whatever fails, a split is noticed and separated whole or not at all" with scenarios {
  with_shared_deck(() => {
    save(bridge)
    check_all_or_nothing(each("status", "separate {tunnel}"), reads: ["splits"])
  })
}
