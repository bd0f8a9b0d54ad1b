// Keeps files new for a reserved drawing whose folder the runs can't read. They take it to be where
// it was, so they can't tell whether it has become one of the files that arrive meanwhile.
import bytes { Bytes }
import ./catalog { Catalog }
import ./files { File, Identity }
import ./moves { Departures }
import ./reservation { Reservation }

// A new round begins with each run that finds another reserved path unreadable.
pub data Backlog {
  round: Int = 0,
  unreadable: Map<Text, Int> = Map(),    // the reserved paths that can't be read, and since when
  arrivals: Map<Identity, Int> = Map(),  // the files of the listing that have arrived meanwhile
}

pub Backlog is Bytes { unreadable as "closed" }

// If this run can see a name of the drawing that the last couldn't, returns the round in which it
// became unreadable. `unreadable` has the reserved paths that this run can't see.
pub fn Backlog.reopened(self, reservation: Reservation, unreadable: Set<Text>) -> Int? {
  if @unreadable.is_empty() { return none }
  reservation.paths()
    .filter(path => not unreadable.has(path))
    .filter_map(path => @unreadable.get(path))
    .min()
}

fn Backlog.is_late(self, identity: Identity, round: Int) -> Bool {
  @arrivals.get(identity) is some(arrived) and arrived >= round
}

// Leaves out the files that have arrived since the round began, unless someone has reserved them.
pub fn Backlog.listing_before(
  self,
  round: Int,
  listing: [File],
  reservations: [Reservation],
) -> List<File> {
  claim every file: File {
    result.has(file)
      == (listing.has(file)
        and (not @is_late(file.identity, round) or any each in reservations {
          any trace in each.traces { not trace.is_guess and trace.file.identity == file.identity }
        }))
  }

  traces = reservations.flat_map(each => each.traces.filter(trace => not trace.is_guess))
  reserved = Set.of(traces.map(trace => trace.file.identity))
  listing.filter(file => not @is_late(file.identity, round) or reserved.has(file.identity))
}

// A file that has only been drawn in as a guess since then mustn't pass for someone else's drawing.
pub fn Backlog.reservations_before(
  self,
  round: Int,
  reservations: [Reservation],
) -> List<Reservation> {
  reservations.map(each => Reservation {
    ..each,
    traces: each.traces.filter(
      trace => not (trace.is_guess and @is_late(trace.file.identity, round))
    ),
  })
}

// What to keep for the next run. `listing` is what the last one found.
pub fn Backlog.after_run(
  self,
  unreadable: Set<Text>,
  catalog: Catalog,
  listing: [File],
) -> Backlog {
  round = if unreadable.all(path => @unreadable.has(path)) { @round } else { @round + 1 }
  since = Map.of(unreadable.keys(), path => (path, @unreadable.get(path) else round))
  oldest = since.values().min() else return Backlog {}

  var arrivals = Map<Identity, Int>()
  for identity, arrived in @arrivals {
    if catalog.find(identity) is some(file) { arrivals[file.identity] = arrived }
  }

  for at in catalog.newcomers(listing) { arrivals[catalog.files[at].identity] = round }
  @backdate_moves(edit arrivals, catalog, listing)
  arrivals.retain((_, arrived) => arrived >= oldest)
  Backlog { round, unreadable: since, arrivals }
}

// A file that has moved to another disk is as old as the one that it came of, which a later run
// won't know of.
fn Backlog.backdate_moves(
  self,
  edit arrivals: Map<Identity, Int>,
  catalog: Catalog,
  listing: [File],
) {
  times = Set.of(arrivals.filter_map((identity, _) => catalog.find(identity)?.modified))
  departures = Departures(listing, catalog, times)
  for identity, edit arrived in arrivals {
    file = catalog.find(identity) else panic("it's in the folders")
    origin = departures.origin(file) else continue
    arrived = min(arrived, @arrivals.get(origin) else 0)
  }
}
