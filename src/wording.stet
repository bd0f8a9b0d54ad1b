// How reservations and refusals are put into words.
import time
import ./files { Identity, Inode }
import ./notices { Notice }
import ./patterns { Patterns }
import ./registry { Refusal, Registry }
import ./reservation { Person, Reservation, Trace }
import ./splits/split { Mark, Split, shown }

// As in "ann (#3)".
pub fn holder(reservation: Reservation) -> Text { "{reservation.holder} (#{reservation.number})" }

pub fn refusal(reason: Refusal) -> Text {
  match reason {
    :taken(other) => "reserved by {holder(other)}"
    :stale(newer) if newer.is_ignored => "stale, since an ignored name has changed"
    :stale(newer) => "stale, since {newer.name.path} has changed"
    :not_yours(other) => "reserved by {holder(other)}. To act for them, add --force"
    :no_such_reservation(number) => "there's no reservation #{number}"
    :not_split => "not split"
    :not_tracked => "not a tracked folder"
    :not_ignored => "not ignored"
    :has_reserved(other) => "it has a drawing that's reserved by {holder(other)}"
  }
}

// What a save has split, how the names are marked, and what to do about it.
pub fn split(notice: Notice) -> Text {
  var text = "a save has split the linked names of "
  if notice.reservation is some(reservation) {
    text.add("{drawing(reservation)}, so {places(reservation)} are separate files")
    if not notice.is_settled {
      text.add(". Each stays protected until they're linked again, or until {settle(reservation)}")
    }
  } else {
    text.add("a drawing")
  }

  for each in notice.splits {
    text.add(
      ". The names are {marked_names(each.marks()).join(", ")}. To end the split, link them again "
    )
    text.add("or use `dibs separate FILE`")
  }

  text
}

fn marked_names(marks: [(Text, Mark)]) -> List<Text> {
  marks.map(((path, mark)) => "{mark.name} {path}")
}

// What somebody has to settle about a reservation, unless that's a split.
pub fn warnings(reservation: Reservation, patterns: Patterns) -> List<Text> {
  whose = drawing(reservation)
  advice = settle(reservation)
  last_paths = reservation.traces.map(trace => Text(trace.file.path())).join(" and ")
  var found = List<Text>()
  if is_ignored(reservation, patterns) {
    found.push(
      "{whose} is missing, since its name is ignored. Use `dibs unignore PATTERN`, or "
        + "`dibs release -n {reservation.number}`"
    )
  } else if reservation.is_missing() {
    found.push("{whose} is missing from {last_paths}. If it's elsewhere, use {advice}")
  } else if reservation.is_in_doubt() and not reservation.is_split {
    found.push(
      "the evidence for {whose} fits {places(reservation)}. Each stays protected until {advice}"
    )
  }

  found
}

fn is_ignored(reservation: Reservation, patterns: Patterns) -> Bool {
  reservation.traces.all(trace => patterns.ignores_file(trace.file))
}

// A file, and a reservation that protects it.
pub data Protection { identity: Identity, holder: Person, number: Int }

pub fn protections(registry: Registry) -> Map<Inode, List<Protection>> {
  registry.reservations
    .flat_map(each => each.traces.map(trace => Protection {
      identity: trace.file.identity,
      holder: each.holder,
      number: each.number,
    }))
    .group_by(protection => protection.identity.inode)
}

// A warning for each of its files that's protected for someone else too.
pub fn clashes(reservation: Reservation, by_inode: Map<Inode, List<Protection>>) -> List<Text> {
  whose = drawing(reservation)
  var found = List<Text>()
  for trace in reservation.traces {
    if trace.is_missing { continue }
    identity = trace.file.identity
    listed = by_inode.get(identity.inode) else panic("its own protection is listed")
    other = listed.first_where(
      each => each.holder != reservation.holder and each.identity.matches(identity)
    ) else continue
    found.push(
      "{trace.file.path()} fits both {whose} and {other.holder}'s (#{other.number}). "
        + "Neither holds it until the other releases it or decides on another file"
    )
  }

  found
}

fn drawing(reservation: Reservation) -> Text {
  "{reservation.holder}'s drawing (#{reservation.number})"
}

fn settle(reservation: Reservation) -> Text { "`dibs decide -n {reservation.number} FILE`" }

fn places(reservation: Reservation) -> Text { reservation.traces.map(place).join(" and ") }

fn place(trace: Trace) -> Text {
  if trace.is_missing { "the missing {trace.file.path()}" } else { trace.file.path() }
}

// What `dibs status` prints.
pub fn status(registry: Registry) -> List<Text> {
  if registry.reservations.is_empty() { return ["nothing is reserved"] }
  by_contents =
    registry.listing.filter(file => file.digest is not none).group_by(file => file.digest)
  var lines = List<Text>()
  for each in registry.reservations {
    lines.push("#{each.number} {each.holder}, since {time.Timestamp.of(each.since.round_down(1s))}")
    if is_ignored(each, registry.patterns) {
      lines.push("  an ignored name (missing)")
      continue
    }

    protected = Set.of(each.traces.map(trace => trace.file.identity))
    for trace in each.traces {
      lines.push("  {trace.file.path()}{remark(trace, trace.file.path(), registry.patterns)}")
      for name in trace.file.names[1..] {
        kind = if name.is_symlink { "symbolic link" } else { "hard link" }
        lines.push("    {kind} {name.path}{remark(trace, name.path, registry.patterns)}")
      }

      for twin in by_contents.get(trace.file.digest) else continue {
        if not protected.has(twin.identity) { lines.push("    separate copy {twin.path()}") }
      }
    }
  }

  lines
}

// A move is told beside the name that it led to, and anything else beside the file's first.
fn remark(trace: Trace, path: Str, patterns: Patterns) -> Text {
  subject = if not trace.is_missing and trace.change is some(:moved_to(to, _)) {
    to[..]
  } else {
    trace.file.path()
  }

  if path != subject { return "" }
  if trace.is_missing { return " (missing)" }
  match trace.change else return "" {
    :moved(from) | :moved_to(_, from) =>
      " (moved from {if patterns.ignores(from) { "an ignored name" } else { from[..] }})"
    :replaced => " (saved by replacement)"
    :appeared => " (appeared when a name vanished)"
    :returned => " (back in the tracked folders)"
  }
}

// What `dibs splits` prints.
pub fn splits(open: [Split]) -> List<Text> {
  listed = shown(open)
  if listed.is_empty() { return ["nothing is split"] }
  var lines = List<Text>()
  for marks in listed.map(each => each.marks()).sorted_by(marks => marks[0].0[..]) {
    if not lines.is_empty() { lines.push("") }
    lines.append(marked_names(marks))
  }

  lines
}

// What `dibs ignore` prints when it's given no pattern.
pub fn ignored(patterns: Patterns) -> List<Text> {
  if patterns.all.is_empty() { return ["nothing is ignored"] }
  patterns.all.map(pattern => Text(pattern)).sorted()
}
