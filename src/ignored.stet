// Takes ignored names out of a reservation. That's in two steps, one on each side of `follow`,
// since an ignored file may have been given a name that counts since the last run.
import ./files { File, IgnoredLinks, Inode }
import ./patterns { Patterns }
import ./reservation { Reservation, Trace }

// The survey leaves out the ignored names, and they mustn't seem to have just been lost.
pub fn forget_names(
  before: Reservation,
  patterns: Patterns,
  ignored_links: Map<Inode, IgnoredLinks>,
) -> Reservation {
  claim changes_only_ignored_names(before, result, patterns, ignored_links)
  claim records_ignored_files(before, result, patterns)

  traces = before.traces.map(trace => forget_names_of(trace, patterns, ignored_links))
  found_ignored =
    traces.filter(trace => trace.is_under_ignored_name).map(trace => trace.file.identity)
  prove every i, trace in before.traces {
    if patterns.ignores_file(trace.file) {
      traces[i].is_under_ignored_name and found_ignored.has(traces[i].file.identity)
    }
  }

  Reservation { ..before, traces, ever_ignored: Set.of(before.ever_ignored + found_ignored).keys() }
}

pub spec fn changes_only_ignored_names(
  before: Reservation,
  after: Reservation,
  patterns: Patterns,
  ignored_links: Map<Inode, IgnoredLinks>,
) -> Bool {
  after == Reservation { ..before, traces: after.traces, ever_ignored: after.ever_ignored }
    and after.traces.size == before.traces.size
    and every i, trace in before.traces {
      forgets_only_ignored_names(trace, after.traces[i], patterns, ignored_links)
    }
}

// Whichever files `drop_files` goes on to free, they still keep others from their splits.
pub spec fn records_ignored_files(
  before: Reservation,
  after: Reservation,
  patterns: Patterns,
) -> Bool {
  (every kept in before.ever_ignored { after.ever_ignored.has(kept) })
    and every trace in before.traces {
      if patterns.ignores_file(trace.file) { after.ever_ignored.has(trace.file.identity) }
    }
}

fn forget_names_of(
  trace: Trace,
  patterns: Patterns,
  ignored_links: Map<Inode, IgnoredLinks>,
) -> Trace {
  claim forgets_only_ignored_names(trace, result, patterns, ignored_links)
  claim if patterns.ignores_file(trace.file) { result.is_under_ignored_name }

  if patterns.ignores_file(trace.file) {
    return Trace { ..trace, is_missing: true, is_under_ignored_name: true }
  }

  names = trace.file.names.filter(name => not patterns.ignores(name.path))
  is_under_ignored_name =
    ignored_links.get(trace.file.identity.inode) is some(found) and found.accounts_for(trace.file)
  Trace { ..trace, file: File { ..trace.file, names }, is_under_ignored_name }
}

// A file keeps every name that counts. If it has no other, nothing about it changes.
spec fn forgets_only_ignored_names(
  before: Trace,
  after: Trace,
  patterns: Patterns,
  ignored_links: Map<Inode, IgnoredLinks>,
) -> Bool {
  after.file.identity == before.file.identity
    and (every name in before.file.names {
      patterns.ignores(name.path) or after.file.names.has(name)
    })
    and (ignored_links.has(before.file.identity.inode)
      or (any name in before.file.names { patterns.ignores(name.path) })
      or after == Trace { ..before, is_under_ignored_name: false })
}

// The ignored files become earlier versions. If it has no other, it keeps them for `unignore`.
pub fn drop_files(before: Reservation, patterns: Patterns) -> Reservation {
  claim result.number == before.number and result.holder == before.holder
  claim drops_only_ignored_files(before, result, patterns)
  claim leaves_no_ignored_file(before, result, patterns)

  dropped = before.traces.filter(trace => patterns.ignores_file(trace.file))
  if dropped.is_empty() { return before }
  kept = before.traces.filter(trace => not patterns.ignores_file(trace.file))
  if kept.is_empty() { return before }

  is_in_doubt = kept.size > 1
  identities = dropped.map(trace => trace.file.identity)
  Reservation {
    ..before,
    traces: kept.map(trace => Trace { ..trace, is_guess: trace.is_guess and is_in_doubt }),
    is_split: before.is_split and is_in_doubt,
    former: before.former + identities.filter(identity => identity.born is not none),
  }
}

spec fn counts(file: File, patterns: Patterns) -> Bool {
  any name in file.names { not name.is_symlink and not patterns.ignores(name.path) }
}

// No drawing is freed with the ignored files, and no reservation is left without a file.
pub spec fn drops_only_ignored_files(
  before: Reservation,
  after: Reservation,
  patterns: Patterns,
) -> Bool {
  (every trace in before.traces {
    if counts(trace.file, patterns) {
      any kept in after.traces {
        kept.file == trace.file and kept.is_missing == trace.is_missing
      }
    }
  })
    and after.traces.is_empty() == before.traces.is_empty()
    and after.watched == before.watched
    and (not after.is_in_doubt() or after.is_split == before.is_split)
    and (after == before or any trace in before.traces { not counts(trace.file, patterns) })
}

// Beside a file that counts, an ignored one is never a candidate.
pub spec fn leaves_no_ignored_file(
  before: Reservation,
  after: Reservation,
  patterns: Patterns,
) -> Bool {
  if any trace in before.traces { counts(trace.file, patterns) } {
    every kept in after.traces {
      any name in kept.file.names { not patterns.ignores(name.path) }
    }
  }
}
