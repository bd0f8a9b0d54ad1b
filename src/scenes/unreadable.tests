// Runs by someone who can't read a folder.
import file_details
import server/scenarios { CommandResult, move_clock, write_file }
import ./disk {
  copy_with_time, link, move, move_by_copy, on_disk, remove, save, while_unreadable, write_dated,
}
import ./firms { in_firm, plan, with_road_plans }
import ./runs { ann, answer, bob, cy, expect_anns, protected_paths, refused, said, status }

test "a run by someone who can't read a folder doesn't disturb its reservations" with scenarios {
  in_firm(() => {
    _ = ann("reserve /p/a")
    before = status()
    warning = "dibs: warning: you can't read /p, so it's taken to be as it was last seen\n"
    while_unreadable("/p", () => {
      expect bob("reserve /q/hard")
        == CommandResult { exit_code: 1, stderr: "{warning}dibs: /q/hard: reserved by ann (#1)\n" }
      expect bob("status").stderr == warning
    })

    expect status() == before
  })
}

test "runs by someone who can't follow a symbolic link don't cost the drawing that name"
    with scenarios {
  in_firm(() => {
    _ = ann("reserve /p/a")
    while_unreadable(
      "/p",
      () => for _ in 0..2 {
        _ = bob("status")
        move_clock(1h)
      },
    )

    save("/q/soft", "deck, longer")
    expect_anns("/q/soft")
    expect ann("status").stderr.contains("a save has split")
  })
}

test "a file that the survey didn't see is never called free" with scenarios {
  in_firm(() => {
    _ = ann("reserve /q/other")
    write_file("/q/new", "pier")
    save("/q/other", "tunnel, wider")
    on_disk(() => file_details.chmod("/q", 0o100))  // Its files can be opened, but not listed.
    result = bob("{each("check", "reserve")} {each("/q/other", "/q/new")}")
    expect result.exit_code == 2
      and result.stderr.contains("wasn't seen when the folders were read")
  })
}

const own = "/bridge/own"
const private_drawing = "/bridge/own/x.dwg"
const unreadable_warning = "you can't read {own}, so it's taken to be as it was last seen"

// Ann has reserved a drawing in a folder of her own.
fn with_anns_folder(scene: fn()) {
  with_road_plans(() => {
    _ = cy("track /vault")
    write_dated(private_drawing, "private", time: 3)
    expect ann("reserve {private_drawing}").exit_code == 0
    scene()
  })
}

// A run by Bob, who can't read that folder.
fn bob_from_outside(arguments: Str) -> CommandResult {
  var result = CommandResult {}
  while_unreadable(own, () => result = bob(arguments))
  result
}

test "a drawing that's saved and moved out of an unreadable folder is found once a run reads that"
    with scenarios {
  with_anns_folder(() => {
    save(private_drawing)
    move(private_drawing, "/road/x.dwg")
    for _ in 0..2 { _ = bob_from_outside("status") }
    _ = ann("status")
    expect answer(bob_from_outside("check /road/x.dwg"))
      == refused("/road/x.dwg: reserved by ann (#1)")
  })
}

test "whoever reserves a drawing that left an unreadable folder unseen is warned, and keeps it"
    with scenarios {
  with_anns_folder(() => {
    move_by_copy(private_drawing, "/vault/x.dwg")
    expect bob_from_outside("reserve /vault/x.dwg") == CommandResult {
      stdout: "reserved /vault/x.dwg for bob (#2)\n",
      stderr: "dibs: warning: {unreadable_warning}\n",
    }

    expect ann("status").stderr.contains("ann's drawing (#1) is missing")
    expect bob_from_outside("check /vault/x.dwg") == said("/vault/x.dwg is yours")
  })
}

test "a plain copy of a drawing in an unreadable folder is free" with scenarios {
  with_anns_folder(() => {
    write_file("/road/x.dwg", "private")
    for _ in 0..2 {
      expect bob_from_outside("check /road/x.dwg") == said("/road/x.dwg is free")
      _ = ann("status")
    }
  })
}

test "reserve doesn't warn of an unreadable folder that has no reserved drawing" with scenarios {
  with_anns_folder(() => {
    _ = ann("release -n 1")
    expect bob_from_outside("reserve {plan}") == said("reserved {plan} for bob (#2)")
  })
}

test "a file isn't new for a drawing once a run has seen both it and the drawing's folder"
    with scenarios {
  with_anns_folder(() => {
    _ = cy("reserve {plan}")
    write_file("/tunnel/x.dwg", "unrelated")
    if each(false, true) { _ = bob_from_outside("status") }

    // The road stays unreadable, so its own backlog goes on.
    while_unreadable("/road", () => {
      _ = ann("status")
      remove(private_drawing)
      _ = bob_from_outside("status")
      expect answer(ann("check /tunnel/x.dwg")) == said("/tunnel/x.dwg is free")
    })
  })
}

test "a split outlasts a rename of a folder that the next two runs can't read" with scenarios {
  with_road_plans(() => {
    write_dated(private_drawing, "private", time: 3)
    link(private_drawing, "/tunnel/x.dwg")
    _ = ann("status")
    save(private_drawing)
    _ = ann("reserve {private_drawing}")
    move(own, "/bridge/own2")
    while_unreadable("/bridge/own2", () => {
      _ = bob("status")
      move_clock(62s)
      expect_anns("/tunnel/x.dwg")
    })

    expect ann("splits").stdout == "ahead /bridge/own2/x.dwg\nstale /tunnel/x.dwg\n"
  })
}

// How Ann's drawing leaves her folder.
type Exit = saved_and_moved | moved_by_copy | renamed_by_copy

type Errand =
  | anns_next_step
  | cys_next_step  // He's moving another x.dwg to the vault.
  | bobs_run
  | bobs_run_without_the_road  // Cy has a reserved drawing there.
  | new_drawing

type Errands = List<Errand> where it.size <= 12

// Ann's drawing leaves her folder and then moves on, while Cy moves one of his own.
type Removals { exit: Exit, anns_steps: Int = 0, cys_steps: Int = 0, drawings: Int = 0 }

fn Removals.leaf(self) -> Str {
  if @exit is :renamed_by_copy { "y.dwg" } else { "x.dwg" }
}

const steps_of_a_removal = 4

fn Removals.take_anns_step(edit self) {
  (first, last) = ("/tunnel/a/{@leaf()}", "/vault/b/{@leaf()}")
  match @anns_steps {
    0 => if @exit is :saved_and_moved { save(private_drawing) } else { write_file(first, "pri") }
    1 => copy_with_time(private_drawing, first)
    2 => remove(private_drawing)
    3 => move_by_copy(first, last)
    else => {}
  }

  @anns_steps += 1
}

fn Removals.take_cys_step(edit self) {
  match @cys_steps {
    0 => write_file("/vault/cy/x.dwg", "cy")
    1 => copy_with_time("/tunnel/x.dwg", "/vault/cy/x.dwg")
    2 => remove("/tunnel/x.dwg")
    else => {}
  }

  @cys_steps += 1
}

fn Removals.run(edit self, errand: Errand) {
  match errand {
    :anns_next_step => @take_anns_step()
    :cys_next_step => @take_cys_step()
    :bobs_run => _ = bob_from_outside("status")
    :bobs_run_without_the_road => while_unreadable("/road", () => _ = bob_from_outside("status"))
    :new_drawing => {
      @drawings += 1
      write_file("/tunnel/{@drawings}.dwg", "drawing {@drawings}")
    }
  }
}

test "whenever runs come that can't read my folder, the next that can finds just my drawing" (
  exit: Exit,
  errands: Errands,
  is_cys_reserved: Bool,
) with scenarios {
  with_anns_folder(() => {
    write_dated("/tunnel/x.dwg", "cy's own", time: 4)
    _ = cy("reserve {plan}{if is_cys_reserved { " /tunnel/x.dwg" } else { "" }}")
    var removals = Removals { exit }
    for errand in errands { removals.run(errand) }
    for _ in 0..steps_of_a_removal {
      removals.take_anns_step()
      removals.take_cys_step()
    }

    if each(false, true) { _ = bob_from_outside("status") }
    expect protected_paths().get("ann") == Set.of(["/vault/b/{removals.leaf()}"])
  })
}
