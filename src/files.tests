import ./samples { identity }

test "a reused inode is another file, unless a time of birth is unknown" {
  expect identity(7, born: 1).matches(identity(7, born: 1))
  expect not identity(7, born: 1).matches(identity(7, born: 2))
  expect identity(7, born: none).matches(identity(7, born: 2))
  expect not identity(7, born: none).matches(identity(8, born: none))
}

test "the same inode number on another disk is another file" {
  expect not identity(7).matches(Identity { inode: Inode { device: 2, number: 7 }, born: 0 })
}
