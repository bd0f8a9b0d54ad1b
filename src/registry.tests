import ./reservation { Change }
import ./samples { file, identity }

const now = Moment.epoch()

test "a file has one holder, under whichever name it's asked for" {
  var registry = Registry {}
  expect registry.reserve("ann", file(1, "/p/a"), now) == 1
  expect registry.reserve("bob", file(1, "/q/b"), now) fails :taken(Reservation { number: 1, .. })
  expect registry.reserve("ann", file(1, "/q/b"), now) == 1
  expect registry.reserve("bob", file(2, "/p/c"), now) == 2
  expect registry.is_held_by("ann", identity(1)) and not registry.is_held_by("bob", identity(1))
  expect not registry.is_held_by("ann", identity(3))
}

test "a decision frees the other file, and can't take someone else's" {
  var registry = Registry {}
  _ = registry.reserve("ann", file(1, "/p/a"), now)
  _ = registry.reserve("bob", file(3, "/p/c"), now)
  registry.reconcile(Catalog([file(1, "/p/a.bak"), file(2, "/p/a"), file(3, "/p/c")]), Watch {
    now,
  })

  expect registry.decide("bob", 1, file(2, "/p/a"), is_forced: false) fails :not_yours(_)
  expect registry.decide("bob", 1, file(3, "/p/c"), is_forced: true) fails :taken(_)
  registry.decide("bob", 1, file(2, "/p/a"), is_forced: true)
  expect registry.is_held_by("ann", identity(2))
  expect registry.obstacle("bob", identity(1)) is none
}

test "when two people's drawings swap names, nobody holds either until both decide" {
  var registry = Registry {}
  _ = registry.reserve("ann", file(1, "/p/a"), now)
  _ = registry.reserve("bob", file(2, "/p/b"), now)
  registry.reconcile(Catalog([file(2, "/p/a"), file(1, "/p/b")]), Watch { now })
  expect not registry.is_held_by(each("ann", "bob", "cy"), identity(each(1, 2)))
  expect registry.reserve("cy", file(1, "/p/b"), now) fails :taken(_)
  registry.decide("ann", 1, file(1, "/p/b"), is_forced: false)
  registry.decide("bob", 2, file(2, "/p/a"), is_forced: false)
  expect registry.is_held_by("ann", identity(1)) and registry.is_held_by("bob", identity(2))
}

// Ann has reserved /p/a, and Bob /p/b.
fn neighbors() -> Registry {
  var registry = Registry {}
  _ = registry.reserve("ann", file(1, "/p/a", 1), now)
  _ = registry.reserve("bob", file(2, "/p/b", 2), now)
  registry.remember([file(1, "/p/a", 1), file(2, "/p/b", 2)])
  registry
}

test "a save of a reserved drawing isn't drawn in when its neighbor vanishes, even with a backup" {
  var registry = neighbors()
  backups = each(List<File>(), [file(2, "/p/b.bak", 2)])
  registry.reconcile(Catalog([file(3, each("/p/b", "/p2/b"), 3)] + backups), Watch { now })
  expect registry.is_held_by("bob", identity(3))
  expect registry.reservations[0].is_missing()
}

test "a new file at a reserved drawing's vacant name has replaced nothing, so it may be a neighbor" {
  var registry = neighbors()
  halfway = [file(1, "/p/a", 1)] + each(List<File>(), [file(2, "/p/b.bak", 2)])
  registry.reconcile(Catalog(halfway), Watch { now })
  registry.remember(halfway)
  registry.reconcile(Catalog([file(3, "/p/b", 3)] + halfway[1..]), Watch { now })
  expect registry.reservations.all(reservation => reservation.protects(identity(3)))
}

test "only the holder releases, unless it's forced, and a number isn't used again" {
  var registry = Registry {}
  _ = registry.reserve("ann", file(1, "/p/a"), now)
  expect registry.release("bob", 1, is_forced: false) fails :not_yours(_)
  expect registry.release("bob", 2, is_forced: true) fails :no_such_reservation(2)
  expect registry.release("bob", 1, is_forced: true).holder == "ann"
  expect registry.reserve("bob", file(1, "/p/a"), now) == 2
  expect registry.release("bob", 2, is_forced: false).holder == "bob"
  expect registry.reservations.is_empty()
}

test "a copy that someone reserved stays theirs alone, even if their reservation is in doubt" {
  var registry = Registry {}
  drawing = file(1, "/p/a", 1, time: 1)
  _ = registry.reserve("ann", drawing, now)
  _ = registry.reserve("bob", file(2, "/q/b", 1, time: 1), now)
  bobs: List<File> = [file(2, "/q/b.bak", 1, time: 1), file(3, "/q/b", 3, time: 3)]
  registry.reconcile(Catalog(bobs + [drawing]), Watch { now })
  registry.remember(bobs + [drawing])
  registry.reconcile(Catalog(bobs), Watch { now })
  expect registry.is_held_by("bob", identity(2))
}

test "a move to a name that someone else watches is followed, even with a run in the middle" {
  var registry = Registry {}
  (drawing, renamed) = (file(1, "/p/a", 1, time: 1), file(2, "/q/c", 2, time: 2))
  _ = registry.reserve("ann", drawing, now)
  _ = registry.reserve("bob", file(2, "/q/b", 2, time: 2), now)
  moved = file(3, "/q/b", 1, time: 1)
  surveys: List<List<File>> = [[drawing, renamed], [drawing, renamed, moved], [renamed, moved]]
  for found in surveys {
    registry.reconcile(Catalog(found), Watch { now })
    registry.remember(found)
  }

  expect registry.reservations.all(reservation => reservation.protects(identity(3)))
}

test "a side that's already mine stays so, though another is someone else's" {
  var registry = Registry {}
  registry.remember([file(1, "/p/a /q/a /r/a", time: 1)])
  _ = registry.reserve("ann", file(2, "/p/b", time: 2), now)
  _ = registry.reserve("bob", file(3, "/p/c", time: 3), now)
  found: List<File> = [file(2, "/p/a", time: 2), file(3, "/q/a", time: 3), file(4, "/r/a", time: 4)]
  registry.reconcile(Catalog(found), Watch { now })
  registry.follow_splits(Catalog(found), Watch { now })
  expect registry.reserve("ann", found[0], now) == 1
  expect registry.reserve("bob", found[1], now) == 2
  expect registry.reserve(each("ann", "bob", "cy"), found[2], now) fails :taken(_)
}

test "the names that an earlier version shelved are back in their split, even if it had closed" {
  (ahead, stale) = (file(2, "/p/a", time: 2), file(1, "/q/b", time: 1))
  rest = Split { members: [Member(stale.names[0], stale)], whole_time: stale.modified }
  ignored: List<Member> = [Member { ..Member(ahead.names[0], ahead), is_gone: true }]
  var registry = Registry { listing: [stale], shelved_splits: [Shelved { ignored, rest }] }
  registry.ignore("a")
  registry.follow_splits(Catalog([stale]), Watch { now })
  expect registry.reserve("bob", stale, now) fails :stale(_)
  registry.unignore("a")
  registry.follow_splits(Catalog([ahead, stale]), Watch { now })
  expect registry.splits.map(split => split.marks()) == [[("/p/a", :ahead), ("/q/b", :stale)]]
}

// No field has its default, so each one is saved.
fn full_registry() -> Registry {
  drawing = File { ..file(1, "/p/a /q/b@", 1, time: 1), changed: 2, links: 3 }
  vacancy = WatchedName { name: drawing.names[1], since: now, was_link: true }
  changes: List<Change> = [
    :moved("/p/b"),
    :replaced,
    :appeared,
    :returned,
    :moved_to("/p/a", from: "/p/b"),
  ]
  member = Member {
    name: drawing.names[0],
    file: drawing,
    is_saved: true,
    is_gone: true,
    vacancies: [vacancy],
    twin: drawing.names[1],
    is_ignored: true,
  }

  split = Split { members: [member], whole_time: drawing.modified }
  Registry {
    folders: ["/p"],
    reservations: [
      Reservation {
        number: 1,
        holder: "ann",
        since: now,
        traces: changes.map(change => Trace {
          file: drawing,
          change,
          is_missing: true,
          is_guess: true,
          is_under_ignored_name: true,
        }),
        watched: [vacancy],
        is_split: true,
        former: [identity(2)],
        ever_ignored: [identity(3)],
      },
    ],
    listing: [drawing],
    next_number: 2,
    splits: [split],
    pending_splits: [Pending { linked: split, awaited: Set.of(["/q/b"]) }],
    patterns: Patterns { all: Set.of(["*.bak"]) },
    shelved_splits: [Shelved { ignored: [member], rest: split }],
    backlog: Backlog {
      round: 3,
      unreadable: Map.of_pairs([("/p/a", 2)]),
      arrivals: Map.of_pairs([(identity(4), 3)]),
    },
  }
}

// An earlier version saved this, so it mustn't be made again when a field is renamed or added.
const saved_full_registry: [u8] = embed "golden/full_registry"

test "every field is read as an earlier version saved it" {
  expect bytes.try_decode<Registry>(saved_full_registry) == full_registry()
}
