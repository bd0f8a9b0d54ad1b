// The folders and drawings that the scenes start from.
import io
import server/scenarios { CommandResult, main_host, run_command }
import ../main { on_new_machine }
import ./disk { link, on_disk, symlink, write_dated }
import ./runs { ann, cy, refused, said, status }

// A firm that has two project folders, and hasn't started its registry.
pub fn in_new_firm(scene: fn()) {
  on_new_machine([("/p/a", "deck"), ("/q/other", "tunnel")], scene)
}

// The same, once its folders are tracked. The drawing /p/a is also /q/hard and /q/soft.
pub fn in_firm(scene: fn()) {
  in_new_firm(() => {
    link("/p/a", "/q/hard")
    symlink("/p/a", "/q/soft")
    expect run_command("track /p /q").exit_code == 0
    scene()
  })
}

// Commands that show who holds each of that firm's drawings.
pub const checks: List<Text> = [
  "DIBS_USER=ann check /p/a /q/other",
  "DIBS_USER=bob check /p/a /q/other",
]

// A firm that issues a drawing by moving it over last month's. Ann has reserved /wip/deck.
pub fn before_issuing(scene: fn()) {
  files: List<(Str, [u8])> = [
    ("/wip/deck", "deck"),
    ("/wip/pier", "pier"),
    ("/issued/deck", "last month's deck"),
    ("/issued/road", "road"),
  ]
  on_new_machine(files, () => {
    expect run_command("track /wip /issued").exit_code == 0
    expect ann("reserve /wip/deck") == said("reserved /wip/deck for ann (#1)")
    scene()
  })
}

pub const bridge = "/bridge/deck.dwg"
pub const tunnel = "/tunnel/deck.dwg"
pub const road = "/road/deck.dwg"

// A firm whose bridge and tunnel share a drawing by hard links, which a run has seen. /vault is on
// another disk, and isn't tracked yet.
pub fn with_shared_deck(scene: fn()) {
  in_new_firm(() => {
    on_disk(() => for folder in ["tunnel", "road", "vault"] { io.make_folders("/{folder}") })
    main_host().edit_disk(disk => disk.mount("/vault"))
    write_dated(bridge, "deck", time: 0)
    link(bridge, tunnel)
    expect run_command("track /bridge /road /tunnel").exit_code == 0
    scene()
  })
}

// What `splits` prints once the bridge's deck has been saved, and once both have.
pub const bridge_ahead: List<Text> = ["ahead {bridge}", "stale {tunnel}"]
pub const both_diverged: List<Text> = ["diverged {bridge}", "diverged {tunnel}"]

pub fn stale(path: Str) -> CommandResult { refused("{path}: stale, since {bridge} has changed") }

pub const plan = "/road/plan.dwg"
pub const plan_backup = "/road/plan.bak"

// The road has two drawings of its own too.
pub fn with_road_plans(scene: fn()) {
  with_shared_deck(() => {
    write_dated(plan, "the plan", time: 1)
    write_dated("/road/m.rvt", "the model", time: 2)
    _ = status()
    scene()
  })
}

// The road's drawings, with /vault tracked too. Ann has reserved the plan.
pub fn with_anns_plan(scene: fn()) {
  with_road_plans(() => {
    _ = cy("track /vault")
    expect ann("reserve {plan}") == said("reserved {plan} for ann (#1)")
    scene()
  })
}

// One of three things, so that generated choices often coincide.
pub type Few = Int where 0 <= it <= 2
