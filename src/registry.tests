import ./samples { file, identity }

const now = Moment.epoch()

test "a file has one holder, under whichever name it's asked for" {
  var registry = Registry {}
  expect registry.reserve("ann", file(1, "/p/a"), now) == 1
  expect registry.reserve("bob", file(1, "/q/b"), now) fails :taken(Reservation { number: 1, .. })
  expect registry.reserve("ann", file(1, "/q/b"), now) == 1
  expect registry.reserve("bob", file(2, "/p/c"), now) == 2
  expect registry.is_held_by("ann", identity(1)) and not registry.is_held_by("bob", identity(1))
  expect not registry.is_held_by("ann", identity(3))
}

test "only the holder releases, unless it's forced, and a number isn't used again" {
  var registry = Registry {}
  _ = registry.reserve("ann", file(1, "/p/a"), now)
  expect registry.release("bob", 1, is_forced: false) fails :not_yours(_)
  expect registry.release("bob", 2, is_forced: true) fails :no_such_reservation(2)
  expect registry.release("bob", 1, is_forced: true).holder == "ann"
  expect registry.reserve("bob", file(1, "/p/a"), now) == 2
  expect registry.release("bob", 2, is_forced: false).holder == "bob"
  expect registry.reservations.is_empty()
}
