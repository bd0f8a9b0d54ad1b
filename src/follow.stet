// Works out which of today's files a reservation has to protect.
import ./catalog { Catalog }
import ./files { File }
import ./reservation { Change, Reservation, Trace, Vacancy }

// Some editors rename the drawing to a backup, or remove it, before they write the new file. A run
// that comes in between sees a rename, so a name that falls vacant is watched for this long.
const longest_save = 1m

// Nothing here ever chooses between two files. Each one that fits gets a trace, and a trace that no
// file continues is kept, in case its file comes back.
pub fn follow(before: Reservation, catalog: Catalog, now: Moment) -> Reservation {
  claim result.number == before.number and result.holder == before.holder
  claim every trace in before.traces {
    every file in catalog.files {
      if file.continues(trace.file) { result.protects(file.identity) }
    }
  }

  present = fitting(before, catalog).map(at => {
    Trace { file: catalog.files[at], change: latest_change(before.traces, catalog.files[at]) }
  })

  missing = before.traces
    .filter(trace => not present.any(found => found.file.continues(trace.file)))
    .map(trace => Trace { ..trace, is_missing: true })
  traces = present + missing
  is_split = traces.size > 1
    and (before.is_split or before.traces.any(trace => has_split(trace.file, present)))
  Reservation { ..before, traces, vacancies: vacancies(before, traces, now), is_split }
}

// Returns the positions of the files that the reservation's evidence fits.
fn fitting(before: Reservation, catalog: Catalog) -> List<Size> {
  claim every trace in before.traces {
    every at, file in catalog.files { if file.continues(trace.file) { result.has(at) } }
  }

  var positions = Set<Size>()
  for done, trace in before.traces {
    invariant every i in 0..done {
      every at, file in catalog.files {
        if file.continues(before.traces[i].file) { positions.has(at) }
      }
    }

    positions.extend(catalog.successors(trace.file))
  }

  for vacancy in before.vacancies { positions.extend(catalog.with_name(vacancy.name)) }

  positions.keys()
}

// A name is only given up once a run has found it still vacant after `longest_save`. Until then,
// nobody knows when a file that's there arrived.
fn vacancies(before: Reservation, traces: [Trace], now: Moment) -> List<Vacancy> {
  var watched = before.vacancies.filter(vacancy => now - vacancy.since < longest_save)
  for trace in before.traces {
    for name in trace.file.names { watched.push(Vacancy { name, since: now }) }
  }

  watched.filter(
    vacancy => not traces.any(
      trace => trace.file.names.any(name => name.is_same_place(vacancy.name))
    )
  )
}

fn latest_change(traces: [Trace], file: File) -> Change? {
  same =
    traces.first_where(trace => trace.file.identity.matches(file.identity)) else return :replaced
  former = same.file.paths().first_where(path => not file.paths().has(path))
  has_new_path = file.paths().any(path => not same.file.paths().has(path))
  if former is some(path) and has_new_path { :moved(from: path) } else { same.change }
}

// A file with one name that's renamed to a backup has two successors too, but no link was broken.
fn has_split(earlier: File, present: [Trace]) -> Bool {
  if earlier.paths().size > 1 {
    return present.count(found => found.file.continues(earlier)) > 1
  }

  present.count(found => earlier.names.any(name => found.file.has_name(name))) > 1
}
