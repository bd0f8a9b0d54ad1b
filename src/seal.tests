import bytes
import ./registry { Registry }
import ./samples { file }

// Saved registries depend on this layout. The checksum is CRC-32's published one for this text.
expect wrap("123456789") == concat(["db", [0xcb, 0xf4, 0x39, 0x26], "123456789"])

test "a registry with no seal is passed on as it is, whichever of its parts are empty" {
  var registry = Registry()
  if each(false, true) { registry.track("/p") }
  if each(false, true) { registry.remember([file(1, "/p/a")]) }
  if each(false, true) {
    number = registry.reserve("ann", file(1, "/p/a"), Moment.epoch())
    if each(false, true) { _ = registry.release("ann", number, is_forced: false) }
  }

  saved = bytes.encode(registry)
  expect unwrap(saved) == saved[..]
}
