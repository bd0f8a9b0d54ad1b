// Works out which of today's files a reservation has to protect.
import ./catalog { Catalog }
import ./files { File }
import ./reservation { Change, Reservation, Trace }

// Nothing here ever chooses between two files. Each one that fits gets a trace, and a trace that no
// file continues is kept, in case its file comes back.
pub fn follow(before: Reservation, catalog: Catalog) -> Reservation {
  claim result.number == before.number and result.holder == before.holder
  claim every trace in before.traces {
    every file in catalog.files {
      if file.continues(trace.file) { result.protects(file.identity) }
    }
  }

  present = fitting(before, catalog).map(at => {
    Trace { file: catalog.files[at], change: latest_change(before.traces, catalog.files[at]) }
  })

  missing = before.traces
    .filter(trace => not present.any(found => found.file.continues(trace.file)))
    .map(trace => Trace { ..trace, is_missing: true })
  traces = present + missing
  is_split = traces.size > 1
    and (before.is_split or before.traces.any(trace => has_split(trace.file, present)))
  Reservation { ..before, traces, is_split }
}

// Returns the positions of the files that the reservation's evidence fits.
fn fitting(before: Reservation, catalog: Catalog) -> List<Size> {
  var positions = Set<Size>()
  for done, trace in before.traces {
    invariant every i in 0..done {
      every at, file in catalog.files {
        if file.continues(before.traces[i].file) { positions.has(at) }
      }
    }

    positions.extend(catalog.successors(trace.file))
  }

  positions.keys()
}

fn latest_change(traces: [Trace], file: File) -> Change? {
  same =
    traces.first_where(trace => trace.file.identity.matches(file.identity)) else return :replaced
  former = same.file.paths().first_where(path => not file.paths().has(path))
  has_new_path = file.paths().any(path => not same.file.paths().has(path))
  if former is some(path) and has_new_path { :moved(from: path) } else { same.change }
}

// A file with one name that's renamed to a backup has two successors too, but no link was broken.
fn has_split(earlier: File, present: [Trace]) -> Bool {
  if earlier.paths().size > 1 { return present.count(now => now.file.continues(earlier)) > 1 }
  present.count(now => earlier.names.any(name => now.file.has_name(name))) > 1
}
