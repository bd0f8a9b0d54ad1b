// One person's reservation, and the files that it protects.
import ./files { File, Identity }

pub type Person = Text where not it.is_blank()

// A file that is the reserved drawing or may be, as it was last seen.
pub data Trace { file: File }

pub data Reservation { number: Int, holder: Person, since: Moment, traces: List<Trace> }

pub fn Reservation.protects(self, identity: Identity) -> Bool {
  @traces.any(trace => trace.file.identity.matches(identity))
}
