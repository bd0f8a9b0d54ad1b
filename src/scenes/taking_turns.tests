// Commands that run at the same time, and how long one waits for another.
import sim
import server/scenarios { CommandResult, check_all_or_nothing, check_concurrent, start_command }
import ./disk { replace_by_copy, save }
import ./firms { bridge, checks, in_firm, tunnel, with_shared_deck }
import ./runs { ann, bob, ignore, status }

table Rival      | arguments: Str {
  ann_reserves   | "DIBS_USER=ann reserve /p/a"
  bob_reserves   | "DIBS_USER=bob reserve /q/hard"
  ann_releases   | "DIBS_USER=ann release /q/other"
  bob_takes_over | "DIBS_USER=bob reserve /q/other"
  ann_decides    | "DIBS_USER=ann decide -n 1 /q/soft"
  bob_forces     | "DIBS_USER=bob release --force -n 1"
  bob_untracks   | "DIBS_USER=bob untrack /p"
}

test "two commands at once act as if one ran after the other" with scenarios {
  (first, second) = (each(Rival.all), each(Rival.all))
  in_firm(() => {
    _ = ann("reserve /q/other")
    check_concurrent(first.arguments, second.arguments, reads: checks)
  })
}

test "of two people who ask for different sides at once, one is refused" with scenarios {
  with_shared_deck(() => {
    replace_by_copy(tunnel)
    reads = ["ann", "bob"].map(person => "DIBS_USER={person} check {bridge} {tunnel}")
    check_concurrent(
      "DIBS_USER=ann reserve {bridge}",
      "DIBS_USER=bob reserve {tunnel}",
      reads: reads,
    )
  })
}

test "patterns that are changed at once, or as a disk fails, change whole or not at all"
    with scenarios {
  in_firm(() => {
    _ = ann("reserve /q/other")
    save("/q/other", "tunnel, wider", keeping: "/q/other.bak")
    ignore("*~")
    reads: List<Text> = ["ignore", "DIBS_USER=ann check /q/other"]
    if each(false, true) {
      check_all_or_nothing("ignore '*.bak' '*.tmp'", reads: reads)
    } else {
      other = each("ignore '*.tmp'", "unignore '*~'", "DIBS_USER=ann decide /q/other.bak")
      check_concurrent("ignore '*.bak'", other, reads: reads)
    }
  })
}

const waiting = "dibs: waiting for another run\n"
const busy = "dibs: the registry is busy\n"

// Suspends a command just before one of its file operations, and resumes it after `meanwhile`.
// Returns none if it ended first.
fn suspend_a_run<T>(operation: Int, meanwhile: concurrent fn() -> T) -> T? {
  (result, answer) =
    sim.pause_at_file_operation(operation, 1h, () => bob("status"), _ => meanwhile())

  // Reading a whole file has a limit of 30 seconds, which a pause in the middle of it can use up.
  late_read = CommandResult { exit_code: 2, stderr: "dibs: \"/reg/registry\": it's busy\n" }
  expect result.exit_code == 0 or result == late_read
  answer
}

const during_its_turn = 20

test "a command says after 5 seconds that it's waiting, and gives up after 60" with scenarios {
  in_firm(() => {
    exit = suspend_a_run(during_its_turn, () => {
      waiter = start_command("DIBS_USER=cy reserve /p/a")
      expect waiter.wait_for_exit(4.9s) is none and waiter.stderr() == ""
      expect waiter.wait_for_exit(0.2s) is none and waiter.stderr() == waiting
      expect waiter.wait_for_exit(54.8s) is none and waiter.stderr() == waiting
      (waiter.wait_for_exit(0.2s), waiter.stderr())
    })

    expect exit == (some(2), waiting + busy)
    expect status() == ["nothing is reserved"]
  })
}

test "a command that's waiting gets its turn when the other is resumed" with scenarios {
  in_firm(() => {
    waiter = suspend_a_run(during_its_turn, () => {
      started = start_command("DIBS_USER=cy reserve /p/a")
      expect started.wait_for_exit(7s) is none
      started
    }) else panic("it was suspended")

    expect waiter.wait_for_exit(1s) == 0 and waiter.stderr() == waiting
    expect waiter.stdout() == "reserved /p/a for cy (#1)\n"
  })
}

test "wherever a run is suspended, another succeeds or changes nothing within a minute"
    with scenarios {
  in_firm(() => {
    operation = each(1..=100)
    outcome = suspend_a_run(operation, () => {
      waiter = start_command("DIBS_USER=cy reserve /p/a")
      (waiter.wait_for_exit(61s), waiter.stderr())
    }) else return

    expect operation < 100  // So no operation was left out.
    is_unchanged = status() == ["nothing is reserved"]
    expect outcome == if is_unchanged { (some(2), waiting + busy) } else { (some(0), "") }
  })
}
