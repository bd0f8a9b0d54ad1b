// These tests run the real main on a simulated machine.
import file_details
import server/scenarios { CommandResult, main_host, read_file, run_command, write_file }

// Runs a scene in a firm that has two project folders, and an empty folder for the registry.
fn in_new_firm(scene: fn()) {
  files: List<(Str, [u8])> = [("/p/a", "deck"), ("/q/other", "tunnel"), ("/reg/.keep", "")]
  scenarios.run(main, autostart: false, settings: ["DIBS_REGISTRY=/reg"], files: files, scene)
}

fn on_disk(change: fn()) { main_host().run_function(change) }

test "track starts a registry that its folder's users can write" with scenarios {
  in_new_firm(() => {
    on_disk(() => file_details.chmod("/reg", 0o775))
    expect run_command("track /p /q/../q") == CommandResult { stdout: "tracking /p\ntracking /q\n" }
    on_disk(() => {
      expect file_details.metadata("/reg/registry", follow: true)?.mode == 0o664
    })
  })
}

test "only a folder that's there can be tracked" with scenarios {
  in_new_firm(() => {
    expect run_command("track /p /none")
      == CommandResult { exit_code: 2, stderr: "dibs: \"/none\": no such file or folder\n" }
    expect run_command("track /p/a").exit_code == 2
    expect read_file("/reg/registry") is none
  })
}

test "a damaged registry is reported, and isn't overwritten" with scenarios {
  in_new_firm(() => {
    for damaged in ["junk", ""] {
      write_file("/reg/registry", damaged)
      expect run_command("track /p")
        == CommandResult { exit_code: 2, stderr: "dibs: \"/reg/registry\" is damaged\n" }
      expect read_file("/reg/registry") == damaged
    }
  })
}
