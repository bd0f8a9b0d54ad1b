// Takes ignored names out of a reservation. That's in two steps, one on each side of `follow`,
// since a backup may have been given a name that counts since the last run.
import ./files { Backup, File, Inode }
import ./patterns { Patterns }
import ./reservation { Reservation, Trace }

// The survey leaves out the ignored names, and they mustn't seem to have just been lost.
pub fn pass_over_all(
  before: Reservation,
  patterns: Patterns,
  backups: Map<Inode, Backup>,
) -> Reservation {
  claim changes_only_ignored_names(before, result, patterns, backups)
  claim sets_ignored_files_aside(before, result, patterns)

  traces = before.traces.map(trace => pass_over(trace, patterns, backups))
  hidden = traces.filter(trace => trace.is_set_aside).map(trace => trace.file.identity)
  prove every i, trace in before.traces {
    if patterns.hides(trace.file) {
      traces[i].is_set_aside and hidden.has(traces[i].file.identity)
    }
  }

  Reservation { ..before, traces, set_aside: Set.of(before.set_aside + hidden).keys() }
}

pub spec fn changes_only_ignored_names(
  before: Reservation,
  after: Reservation,
  patterns: Patterns,
  backups: Map<Inode, Backup>,
) -> Bool {
  after == Reservation { ..before, traces: after.traces, set_aside: after.set_aside }
    and after.traces.size == before.traces.size
    and every i, trace in before.traces {
      forgets_only_ignored_names(trace, after.traces[i], patterns, backups)
    }
}

// Whichever files `drop_ignored` goes on to free, they still keep others from their splits.
pub spec fn sets_ignored_files_aside(
  before: Reservation,
  after: Reservation,
  patterns: Patterns,
) -> Bool {
  (every kept in before.set_aside { after.set_aside.has(kept) }) and every trace in before.traces {
    if patterns.hides(trace.file) { after.set_aside.has(trace.file.identity) }
  }
}

fn pass_over(trace: Trace, patterns: Patterns, backups: Map<Inode, Backup>) -> Trace {
  claim forgets_only_ignored_names(trace, result, patterns, backups)
  claim if patterns.hides(trace.file) { result.is_set_aside }

  if patterns.hides(trace.file) {
    return Trace { ..trace, is_missing: true, is_set_aside: true }
  }

  names = trace.file.names.filter(name => not patterns.ignores(name.path))
  is_set_aside =
    backups.get(trace.file.identity.inode) is some(backup) and backup.accounts_for(trace.file)
  Trace { ..trace, file: File { ..trace.file, names }, is_set_aside }
}

// A file keeps every name that counts. If it has no other, nothing about it changes.
spec fn forgets_only_ignored_names(
  before: Trace,
  after: Trace,
  patterns: Patterns,
  backups: Map<Inode, Backup>,
) -> Bool {
  after.file.identity == before.file.identity
    and (every name in before.file.names {
      patterns.ignores(name.path) or after.file.names.has(name)
    })
    and (backups.has(before.file.identity.inode)
      or (any name in before.file.names { patterns.ignores(name.path) })
      or after == Trace { ..before, is_set_aside: false })
}

// The ignored files become earlier versions. If it has no other, it keeps them for `unignore`.
pub fn drop_ignored(before: Reservation, patterns: Patterns) -> Reservation {
  claim result.number == before.number and result.holder == before.holder
  claim drops_only_ignored_files(before, result, patterns)
  claim leaves_no_backup(before, result, patterns)

  dropped = before.traces.filter(trace => patterns.hides(trace.file))
  if dropped.is_empty() { return before }
  kept = before.traces.filter(trace => not patterns.hides(trace.file))
  if kept.is_empty() { return before }

  is_in_doubt = kept.size > 1
  identities = dropped.map(trace => trace.file.identity)
  Reservation {
    ..before,
    traces: kept.map(trace => Trace { ..trace, is_guess: trace.is_guess and is_in_doubt }),
    is_split: before.is_split and is_in_doubt,
    former: before.former + identities.filter(identity => identity.born is not none),
  }
}

spec fn counts(file: File, patterns: Patterns) -> Bool {
  any name in file.names { not name.is_symlink and not patterns.ignores(name.path) }
}

// No drawing is freed with the backups, and no reservation is left without a file.
pub spec fn drops_only_ignored_files(
  before: Reservation,
  after: Reservation,
  patterns: Patterns,
) -> Bool {
  (every trace in before.traces {
    if counts(trace.file, patterns) {
      any kept in after.traces {
        kept.file == trace.file and kept.is_missing == trace.is_missing
      }
    }
  })
    and after.traces.is_empty() == before.traces.is_empty()
    and after.vacancies == before.vacancies
    and (not after.is_in_doubt() or after.is_split == before.is_split)
    and (after == before or any trace in before.traces { not counts(trace.file, patterns) })
}

// Beside a file that counts, an ignored one is never a candidate.
pub spec fn leaves_no_backup(before: Reservation, after: Reservation, patterns: Patterns) -> Bool {
  if any trace in before.traces { counts(trace.file, patterns) } {
    every kept in after.traces {
      any name in kept.file.names { not patterns.ignores(name.path) }
    }
  }
}
