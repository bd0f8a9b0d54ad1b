// Takes ignored names out of a reservation. That's in two steps, one on each side of `follow`,
// since a backup may have been given a name that counts since the last run.
import ./files { Backup, File, Inode }
import ./patterns { Patterns }
import ./reservation { Reservation, Trace }

// The survey leaves out the ignored names, and they mustn't seem to have just been lost.
pub fn pass_over(trace: Trace, patterns: Patterns, backups: Map<Inode, Backup>) -> Trace {
  if patterns.hides(trace.file) {
    return Trace { ..trace, is_missing: true, is_set_aside: true }
  }

  names = trace.file.names.filter(name => not patterns.ignores(name.path))
  is_set_aside =
    backups.get(trace.file.identity.inode) is some(backup) and backup.accounts_for(trace.file)
  Trace { ..trace, file: File { ..trace.file, names }, is_set_aside }
}

// The ignored files become earlier versions. If it has no other, it keeps them for `unignore`.
pub fn drop_ignored(before: Reservation, patterns: Patterns) -> Reservation {
  dropped = before.traces.filter(trace => patterns.hides(trace.file))
  if dropped.is_empty() { return before }
  kept = before.traces.filter(trace => not patterns.hides(trace.file))
  if kept.is_empty() { return before }

  is_in_doubt = kept.size > 1
  identities = dropped.map(trace => trace.file.identity)
  Reservation {
    ..before,
    traces: kept.map(trace => Trace { ..trace, is_guess: trace.is_guess and is_in_doubt }),
    is_split: before.is_split and is_in_doubt,
    former: before.former + identities.filter(identity => identity.born is not none),
  }
}
