// How reservations and refusals are put into words.
import time
import ./registry { Refusal }
import ./reservation { Reservation, Trace }

// As in "ann (#3)".
pub fn holder(reservation: Reservation) -> Text { "{reservation.holder} (#{reservation.number})" }

pub fn refusal(reason: Refusal) -> Text {
  match reason {
    :taken(other) => "reserved by {holder(other)}"
    :not_yours(other) => "reserved by {holder(other)}. To act for them, add --force"
    :no_such_reservation(number) => "there's no reservation #{number}"
  }
}

// A reservation's lines in `dibs status`.
pub fn status(reservation: Reservation) -> List<Text> {
  since = time.Timestamp.of(reservation.since.round_down(1s))
  var lines: List<Text> = ["#{reservation.number} {reservation.holder}, since {since}"]
  for trace in reservation.traces {
    for at, name in trace.file.names {
      kind = if name.is_symlink { "symbolic link" } else { "hard link" }
      lines.push(if at == 0 { "  {name.path}{remark(trace)}" } else { "    {kind} {name.path}" })
    }
  }

  lines
}

fn remark(trace: Trace) -> Text {
  if trace.is_missing { return " (missing)" }
  match trace.change else return "" {
    :moved(from) => " (moved from {from})"
    :replaced => " (saved by replacement)"
  }
}
