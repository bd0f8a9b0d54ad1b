// Which folders are tracked, and what happens when one is moved or replaced.
import file_details
import system
import server/scenarios { CommandResult, read_file, run_command, write_file }
import ./disk { move, on_disk, save, symlink }
import ./firms { in_firm, in_new_firm }
import ./runs { ann, bob, expect_anns, refused, said }

test "only a folder that's there can be tracked" with scenarios {
  in_new_firm(() => {
    expect run_command("track /p /none")
      == CommandResult { exit_code: 2, stderr: "dibs: \"/none\": no such file or folder\n" }
    expect run_command("track /p/a").exit_code == 2
    expect read_file("/reg/registry") is none
  })
}

test "a folder is only untracked once it has no reserved drawing" with scenarios {
  in_firm(() => {
    _ = ann("reserve /q/other")
    expect bob("untrack /q") == refused("/q: it has a drawing that's reserved by ann (#1)")
    expect bob("untrack /p/") == said("no longer tracking /p")
    expect bob("untrack /p") == refused("/p: not a tracked folder")
    expect bob("check /p/a").exit_code == 2
  })
}

test "a folder that was moved, with a link left in its place, isn't untracked from under a drawing"
    with scenarios {
  in_firm(() => {
    _ = ann("reserve /q/other")
    move("/q", "/r")
    symlink("/r", "/q")
    expect bob("untrack /q") == refused("/q: it has a drawing that's reserved by ann (#1)")
    expect bob("track /r") == said("tracking /r")
    expect bob("untrack {each("/q", "/r")}").exit_code == 0
    expect ann("check /r/other") == said("/r/other is yours")
  })
}

test "a folder that was moved, with a link left in its place, is untracked by any of its paths"
    with scenarios {
  in_firm(() => {
    move("/q", "/r")
    symlink("/r", "/q")
    expect bob("untrack {each("/q", "/q/", "../q", "/r", "/p/../r/.")}")
      == said("no longer tracking /q")
    expect bob("check /r/other").stderr == "dibs: /r/other: not in the tracked folders\n"
  })
}

test "a tracked folder that's renamed is reported, and can be tracked under its new name"
    with scenarios {
  in_firm(() => {
    _ = ann("reserve /q/other")
    move("/q", "/r")
    if each(false, true) { write_file("/q", "a file in its place") }
    expect bob("check /p/a").stderr == "dibs: warning: the tracked folder /q is missing\n"
    expect bob("untrack /q").exit_code == 0
    save("/r/other", "tunnel, wider")
    expect bob("track /r") == said("tracking /r")
    expect bob("reserve /r/other") == refused("/r/other: reserved by ann (#1)")
  })
}

test "a tracked folder that has become a link to itself can be untracked" with scenarios {
  in_firm(() => {
    move("/q", "/r")
    symlink("/q", "/q")
    expect bob("untrack /q").exit_code == 0
  })
}

type StandIn = nothing | file | pipe | dangling_link | link_to_a_file | looping_link

test "whatever takes the place of a tracked folder or its parent, the commands work"
    with scenarios {
  in_firm(() => {
    write_file("/r/s/b", "pier")
    _ = ann("track /r/s")
    place = each("/r", "/r/s")
    move(place, "/away")
    match each(StandIn.all) {
      :nothing => {}
      :file => write_file(place, "wall")
      :pipe => on_disk(() => file_details.make_pipe(system.any_path(place), 0o600))
      :dangling_link => symlink("/none", place)
      :link_to_a_file => symlink("/p/a", place)
      :looping_link => symlink(place, place)
    }

    for command in ["reserve /p/a", "status", "release /p/a", "untrack /r/s"] {
      result = ann(command)
      expect result.stderr == "dibs: warning: the tracked folder /r/s is missing\n"
      expect result.exit_code == 0
    }
  })
}

test "tracking the registry's folder doesn't hide the drawings below it" with scenarios {
  in_firm(() => {
    write_file("/reg/bridge/b", "pier")
    _ = ann("track /reg/bridge")
    _ = ann("reserve /reg/bridge/b")
    expect ann("track /reg") == said("tracking /reg")
    save("/reg/bridge/b", "pier, taller")
    expect_anns("/reg/bridge/b")
    expect bob("reserve /reg/registry").exit_code == 2
  })
}
