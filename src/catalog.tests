import ./samples { file }

test "successors are found by identity, by path and by a renamed folder" {
  catalog = Catalog([file(1, "/q/z"), file(2, "/p/a"), file(3, "/q/a"), file(4, "/r2/b")])
  expect catalog.successors(file(1, "/p/a /r/b")).sorted() == [0, 1, 3]
  expect catalog.successors(file(9, "/p/z")).is_empty()
}
