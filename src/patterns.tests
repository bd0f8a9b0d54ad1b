test "a pattern matches the whole of the last part of a path, and case counts" {
  patterns = Patterns { all: Set.of(["*.bak", "*.????.rvt"]) }
  for path in ["/road/old.bak", "/road/.bak", "old.bak", "/road/m.0001.rvt"] {
    expect patterns.ignores(path)
  }

  for path in ["/road/old.BAK", "/road/old.bak.dwg", "/road/m.001.rvt", "/road/x.bak/a.dwg"] {
    expect not patterns.ignores(path)
  }
}

expect matches("[ab]", "[ab]") and not matches("[ab]", "a") and not matches(`{a,b}`, "a")

fn plainly_matches(pattern: [Char], leaf: [Char]) -> Bool {
  first = pattern.first() else return leaf.is_empty()
  if first == '*' and plainly_matches(pattern[1..], leaf) { return true }
  if leaf.is_empty() { return false }
  if first == '*' { return plainly_matches(pattern, leaf[1..]) }
  (first == '?' or first == leaf[0]) and plainly_matches(pattern[1..], leaf[1..])
}

// Every text of these letters, up to this length.
fn spellings(letters: Str, length: Int) -> List<Text> {
  var found: List<Text> = [""]
  if length == 0 { return found }
  for rest in spellings(letters, length - 1) {
    for letter in letters.chars { found.push("{letter}{rest}") }
  }

  found
}

test "every short pattern matches the names that it would a character at a time" {
  leaves = spellings(`a€\*`, 4)
  for spelling in spellings(`a€\*?`, 4) {
    patterns = Patterns { all: Set.of([Pattern.of(spelling) else continue]) }
    for leaf in leaves {
      expect patterns.ignores("/p/{leaf}")
        == plainly_matches(spelling.char_list(), leaf.char_list())
    }
  }
}
