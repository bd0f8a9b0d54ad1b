import ./samples { file }

test "successors are found by identity, by path and by a renamed folder" {
  catalog = Catalog([file(1, "/q/z"), file(2, "/p/a"), file(3, "/q/a"), file(4, "/r2/b")])
  expect Set.of(catalog.successors(file(1, "/p/a /r/b"))) == Set.of([0, 1, 3])
  expect catalog.successors(file(9, "/p/z")).is_empty()
}

test "a file is a newcomer if it has replaced another, but not if it was only renamed" {
  catalog = Catalog([file(1, "/p/renamed"), file(3, "/p/saved"), file(4, "/p/new")])
  expect catalog.newcomers([file(1, "/p/a"), file(2, "/p/saved")]) == [1, 2]
}
