// What a run works out once, for all of the reservations that it follows.
part of follow

// The folders as they are now, set beside the last run's listing.
pub type Scene {
  pub readonly catalog: read Catalog,
  pub readonly listing: [File],
  pub readonly reservations: [Reservation],  // as the last run left them
  newcomers: List<Size>,  // the files whose identity the listing doesn't have, in order
  reserved: Set<Size>,  // the files that continue a reserved one, as its save does
  known_digests: Set<Digest>,  // the contents that the listing has
  departures: Departures,  // the files that a newcomer may be the move of
  bystanders: Map<Time?, List<Size>>,  // the files that aren't new or reserved, by their times
  pub readonly watch: read Watch,
}
  claim every at in @newcomers { at < @catalog.files.size }
  claim every at, file in @catalog.files { @newcomers.has(at) == is_unseen(file, @listing) }
  claim every at, file in @catalog.files {
    @reserved.has(at) == continues_reserved(file, @reservations)
  }
  claim every digest: Digest {
    @known_digests.has(digest) == any earlier in @listing { earlier.digest == digest }
  }
  claim every _, listed in @bystanders {
    every at in listed { at < @catalog.files.size }
  }
  claim every at, file in @catalog.files {
    (@bystanders.get(file.modified) is some(listed) and listed.has(at))
      == (not is_unseen(file, @listing) and not was_reserved(file, @reservations))
  }
  claim @departures.listing == @listing and @departures.files == @catalog.files
  claim every at in @newcomers {
    if @catalog.files[at].modified is some(time) { @departures.times.has(time) }
  }

pub fn Scene.new(
  catalog: Catalog,
  listing: [File],
  reservations: [Reservation],
  watch: Watch,
) -> Scene {
  claim result.catalog.files == catalog.files and identical(result.watch, watch)
  claim result.listing == listing and result.reservations == reservations

  present = reservations.flat_map(each => each.traces.filter(trace => not trace.is_missing))
  reserved = continuations(present, catalog)
  known_digests = Set.of(listing.filter_map(file => file.digest))
  newcomers = catalog.newcomers(listing)
  new_times = Set.of(newcomers.filter_map(at => catalog.files[at].modified))
  Scene {
    catalog,
    listing,
    reservations,
    bystanders: bystanders(catalog, newcomers, reservations),
    newcomers,
    reserved,
    known_digests,
    departures: Departures(listing, catalog, new_times),
    watch,
  }
}

fn Scene.is_new(self, at: Size) -> Bool {
  @newcomers.get(@newcomers.partition_point(each => each < at)) == at
}

// Whether it looks like another file's move, and something tells it apart from the drawing.
fn Scene.has_other_source(self, file: File, drawing: File) -> Bool {
  file.differs_from(drawing) and @departures.explain(file, drawing.identity)
}

// The positions of the files that continue any of these traces.
fn continuations(traces: [Trace], catalog: Catalog) -> Set<Size> {
  claim every at, file in catalog.files {
    result.has(at) == any trace in traces { file.continues(trace.file) }
  }

  Set.of(traces.flat_map(trace => catalog.successors(trace.file)))
}

fn bystanders(
  catalog: Catalog,
  newcomers: [Size],
  reservations: [Reservation],
) -> Map<Time?, List<Size>> {
  claim every _, listed in result {
    every at in listed { at < catalog.files.size }
  }

  claim every at, file in catalog.files {
    (result.get(file.modified) is some(listed) and listed.has(at))
      == (not newcomers.has(at) and not was_reserved(file, reservations))
  }

  reserved = reservations.flat_map(each => each.traces.filter(trace => not trace.is_guess))
  new = Set.of(newcomers)
  unreserved = catalog.newcomers(reserved.map(trace => trace.file))
  unreserved.filter(at => not new.has(at)).group_by(at => catalog.files[at].modified)
}
