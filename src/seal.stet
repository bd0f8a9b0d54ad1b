// Guards the saved registry against damage. A sealed file has a mark, a CRC-32 and the contents.
import crc

// Earlier versions saved the contents alone, which never have either of these bytes in its place.
// So one changed byte can't make a sealed file pass for one of theirs.
const mark: [u8; 2] = ['d', 'b']
const header_size = 6

pub fn wrap(contents: [u8]) -> List<u8> {
  claim is_sealed(result) and result[header_size..] == contents

  var sealed = copy mark[..]
  sealed.put_be32(crc.crc32(0, contents))
  sealed.extend(contents)
  sealed
}

// Returns the contents, or none if they're damaged.
pub fn unwrap(saved: [u8]) -> [u8]? {
  claim never panics
  claim if is_sealed(saved) {
    result is some(contents) and contents == saved[header_size..]
  }

  if saved.get(0) != mark[0] and saved.get(1) != mark[1] { return saved }
  contents = try saved.slice(header_size, saved.size)
  is_intact = saved.starts_with(mark) and saved.be32(mark.size) == crc.crc32(0, contents)
  if is_intact { contents } else { none }
}

spec fn is_sealed(saved: [u8]) -> Bool {
  saved.size >= header_size
    and saved.starts_with(mark)
    and saved.be32(mark.size) == crc.crc32_of(0, saved[header_size..])
}

// A file with any one byte changed is refused.
pub proof fn shows_any_changed_byte(contents: List<u8>, at: Size, byte: u8) {
  claim if at < wrap(contents).size and byte != wrap(contents)[at] {
    unwrap(wrap(contents).with_item_at(at, byte)) is none
  }

  if header_size <= at < header_size + contents.size {
    crc.crc32_shows_change(0, contents, at - header_size, byte)
  }
}
