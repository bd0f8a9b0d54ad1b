// These tests run the real main on a simulated machine. They try the plain uses of `reserve`,
// `check` and `release`. Each other subject has its own file in scenes/.
import server/scenarios { run_command }
import ./scenes/disk { link, move }
import ./scenes/firms { in_firm }
import ./scenes/runs { ann, bob, refused, said, status }

// Runs a scene on a machine that has these files, and an empty folder for the registry.
pub fn on_new_machine(take files: List<(Str, [u8])>, scene: fn()) {
  files.push(("/reg/.keep", ""))
  scenarios.run(main, autostart: false, settings: ["DIBS_REGISTRY=/reg"], files: files, scene)
}

test "a drawing is reserved under every one of its paths" with scenarios {
  in_firm(() => {
    expect ann("reserve /q/soft") == said("reserved /p/a for ann (#1)")
    for path in ["/p/a", "/q/hard", "/q/soft", "/q/../p/a"] {
      expect bob("reserve {path}") == refused("{path}: reserved by ann (#1)")
      expect bob("check {path}") == refused("{path}: reserved by ann (#1)")
    }

    expect ann("check /q/hard") == said("/q/hard is yours")
    expect bob("check /q/other") == said("/q/other is free")
    expect status() == ["#1 ann", "  /p/a", "    hard link /q/hard", "    symbolic link /q/soft"]
  })
}

test "only its holder ends a reservation, unless it's forced" with scenarios {
  in_firm(() => {
    _ = ann("reserve /p/a /q/other")
    expect bob("release /q/hard")
      == refused("/q/hard: reserved by ann (#1). To act for them, add --force")
    expect bob("release -n 2") == refused("reserved by ann (#2). To act for them, add --force")
    expect ann("release /q/hard") == said("released ann's reservation #1")
    expect ann("release /q/hard") == refused("/q/hard: not reserved")
    expect ann("release -n 1") == refused("there's no reservation #1")
    expect ann("release").exit_code == 2
    expect bob("release --force -n 2") == said("released ann's reservation #2")
    expect status() == ["nothing is reserved"]
  })
}

test "a file that can't be reserved doesn't stop the others" with scenarios {
  in_firm(() => {
    link("/p/a", "/outside")
    result = ann("reserve /p/none /p /outside /p/a")
    expect result.exit_code == 2 and result.stdout == "reserved /p/a for ann (#1)\n"
    expect result.stderr.lines() == [
      "dibs: /p/none: no such file or folder",
      "dibs: /p: it's a folder",
      "dibs: /outside: not in the tracked folders",
      "dibs: warning: /p/a has 1 hard link that the tracked folders don't show. A save there can't be followed",
    ]
    expect bob("check /outside") == refused("/outside: reserved by ann (#1)")
  })
}

test "a name can't forge a line" with scenarios {
  in_firm(() => {
    move("/q/other", "/q/x\n#9 bob")
    _ = ann("reserve '/q/x\n#9 bob'")
    expect status() == ["#1 ann", "  /q/x\u{fffd}#9 bob"]
  })
}

test "a blank DIBS_USER is refused" with scenarios {
  in_firm(() => {
    expect run_command("DIBS_USER=' ' reserve /p/a").exit_code == 2
    expect status() == ["nothing is reserved"]
  })
}
