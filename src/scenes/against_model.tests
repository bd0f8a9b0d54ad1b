// Replays the histories of model.tests through the whole program, and compares the answers.
import file_details
import io
import system
import server/scenarios { move_clock, run_command }
import ../layout { Folder, Layout, Place }
import ../main { on_new_machine }
import ../model { Drafter, Round, Start, Visit }
import ../wording
import ./disk { on_disk }
import ./runs { cy, splits }

// Makes the simulated disk match the model's folders. Each file also has a name in /kept, so that
// its inode stays in use.
fn arrange(before: Layout, after: Layout) {
  on_disk(() => {
    for folder in Folder.all {
      (from, to) = (before.folder_path(folder), after.folder_path(folder))
      if from != to { io.rename(in_model(from), in_model(to)) }
    }

    for place in Place.all {
      if before.entries.get(place) == after.entries.get(place) { continue }
      path = in_model(after.path(place))
      io.remove(path)
      match after.entries.get(place) else continue {
        :symlink(target) => file_details.make_symlink(in_model(target), path)
        :regular(stored) => {
          kept: Path = "/kept/{stored.born}"
          if not io.exists(kept) {
            io.save(kept, "{stored.contents}".repeat(1 + stored.contents % 3))
            modified = system.FileTime.from_seconds(stored.modified)
            file_details.set_times(kept, modified, modified)
          }

          file_details.make_hard_link(kept, path)
        }
      }
    }
  })
}

fn in_model(path: Str) -> Path { system.any_path("/firm{path}") }

// Asks about every path there is, and compares each answer with the model's registry.
fn expect_answers(visit: Visit, drafter: Drafter) {
  Visit { layout, registry, .. } = visit
  places = Place.all.filter(place => layout.file_at(place) is not none)
  if places.is_empty() { return }

  var lines = List<Text>(), refusals = List<Text>()
  for place in places {
    real = layout.resolve(place) else panic("it leads to a file")
    identity = layout.seen(layout.file_at(real) else panic("it's a file")).identity
    registry.admit(drafter.name, identity) catch reason {
      why = wording.refusal(reason).replace(" /", " /firm/")
      refusals.push("dibs: /firm{layout.path(place)}: {why}")
      continue
    }

    standing = if registry.is_held_by(drafter.name, identity) { "yours" } else { "free" }
    lines.push("/firm{layout.path(real)} is {standing}")
  }

  paths = places.map(place => "/firm{layout.path(place)}").join(" ")
  result = run_command("DIBS_USER={drafter.name} check {paths}")
  expect result.stdout.lines().join("\n") == lines.join("\n")
  complaints = result.stderr.lines().filter(line => not line.starts_with("dibs: warning: "))
  expect complaints.join("\n") == refusals.join("\n")
  expect result.exit_code == if refusals.is_empty() { 0 } else { 1 }
  for each in registry.reservations.filter(each => each.holder == drafter.name) {
    warning = "a save has split the linked names of {drafter.name}'s drawing (#{each.number})"
    expect result.stderr.contains(warning) == each.shows_split()
  }
}

// The model knows nothing of the `idle_pattern`, which is added and removed by turns.
fn replay(visits: [Visit], idle_pattern: Str? = none) {
  on_new_machine([], () => {
    on_disk(() => {
      io.make_folders("/kept")
      for folder in Folder.all { io.make_folders("/firm/{folder.name}") }
    })

    expect run_command("track /firm").exit_code == 0
    var layout = Layout {}, now = Moment.epoch()
    for at, visit in visits {
      if visit.now > now { move_clock(visit.now - now) }
      arrange(layout, visit.layout)
      layout = visit.layout
      now = visit.now
      expect run_command(visit.command.replace(" /", " /firm/")).exit_code == visit.exit_code
      if idle_pattern is some(pattern) {
        expect cy("{if at % 4 == 3 { "unignore" } else { "ignore" }} '{pattern}'").exit_code == 0
      }

      expect splits().join("\n")
        == wording.splits(visit.registry.splits).join("\n").replace(" /", " /firm/")
      for drafter in Drafter.all { expect_answers(visit, drafter) }
    }
  })
}

type History = List<Round> where it.size <= 8

test "the whole program answers for every path as the model does" (start: Start, rounds: History)
    with scenarios {
  replay(model.visits(start, rounds))
}

test "a pattern that has never matched a name changes none of the model's answers" (
  start: Start,
  rounds: History,
) with scenarios {
  replay(model.visits(start, rounds), idle_pattern: "p*")  // Only a folder has such a name.
}

test "the whole program agrees with the model through a busy week" with scenarios {
  rounds: List<Round> = [
    [:symlink(:p_b, :q_d), :rename_folder(:p), :save(:p_b)],
    [:save_after_removing(:p_a), :reserve(:bob, :q_a)],
    [:decide(:bob, :oldest, :p_a, false), :decide(:ann, :oldest, :p_a, false), :wait],
    [:duplicate(:p_a, :p_c), :rename_folder(:p), :reserve(:bob, :p_c)],
    [:move_between_disks(:p_a, :q_a)],
    [:save_with_backup(:q_d, :p_a, true), :release(:ann, :newest, true)],
    [:remove_during_save(:p_c, :p_b), :release(:bob, :oldest, false)],
  ]
  replay(model.visits(each(Start.all), rounds))
}
