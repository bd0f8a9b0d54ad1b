import ./samples { file, identity, name }

test "a reused inode is another file, unless a time of birth is unknown" {
  expect identity(7, born: 1).matches(identity(7, born: 1))
  expect not identity(7, born: 1).matches(identity(7, born: 2))
  expect identity(7, born: none).matches(identity(7, born: 2))
  expect not identity(7, born: none).matches(identity(8, born: none))
}

test "the same inode number on another disk is another file" {
  expect not identity(7).matches(Identity { inode: Inode { device: 2, number: 7 }, born: 0 })
}

test "a name is in the same place after its folder is renamed or replaced" {
  expect name("/p/a").is_same_place(name("/p2/a"))
  expect name("/p/a").is_same_place(Name { path: "/p/a", folder: identity(9) })
  expect not name("/p/a").is_same_place(name("/p/b"))
  expect not name("/p/a").is_same_place(name("/q/a"))
}

expect is_within("/p/a", "/p") and is_within("/p", "/p") and is_within("/p", "/")
expect not is_within("/p2/a", "/p") and not is_within("/p", "/p/a")

test "a file continues another by its identity or its name, but not by a link that was pointed at it" {
  earlier = file(1, "/p/a /q/link@")
  expect file(1, "/r/z").continues(earlier)
  expect file(2, "/p/a").continues(earlier)
  expect file(2, "/q/link").continues(earlier)
  expect file(2, "/r/z /p/a@").continues(earlier)
  expect not file(2, "/r/z /q/link@").continues(earlier)
}
