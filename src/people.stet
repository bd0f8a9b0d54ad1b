// Who is running the program.
import error
import io
import unix { Process }
import ./reservation { Person }

// DIBS_USER comes first, for a workstation where several drafters share one account.
pub fn current() -> Person {
  if Env.get("DIBS_USER") is some(given) {
    return Person.of(given.trim()) else fail error.other("DIBS_USER is blank")
  }

  accounts = io.read("/etc/passwd") catch io.Error { reason: :missing, .. } { [] }
  account_name(accounts.utf8_lossy(), Process.user())
}

// An account from a directory server isn't in the file, so it goes by its number.
fn account_name(accounts: Str, user_id: Int) -> Person {
  for line in accounts.lines() {
    if line.split(':').list() is [name, _, id, ..] and id.to_int() == user_id {
      return Person.of(name) else continue
    }
  }

  "uid:{user_id}"
}

expect account_name("root:x:0:0::/root:/bin/sh\nann:x:1000:7::/:", 1000) == "ann"
expect account_name("# none\n\n:x:7:7", 7) == "uid:7"
