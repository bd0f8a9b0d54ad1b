// Chooses the warnings that a command gives. wording.stet puts them into words.
import ./command_line { Command }
import ./files { Identity }
import ./notices { Notice, notices }
import ./registry { Registry }
import ./report { Report }
import ./reservation { Person, Reservation }
import ./scan { Survey }
import ./splits/split { shown }
import ./wording

pub fn warn_of_folders(survey: Survey, registry: Registry, command: Command, edit report: Report) {
  for folder in survey.missing_folders { report.warn("the tracked folder {folder} is missing") }
  unreadable = match command {
    :status | :track(_) => survey.unreadable_folders
    // The file that's asked for could be a drawing that has left one of these.
    :reserve(_) => {
      traces =
        registry.reservations.flat_map(each => each.traces.filter(trace => not trace.is_missing))
      Set.of(
        traces.flat_map(
          trace => trace.file.names.filter_map(name => survey.unreadable_above(name.path))
        )
      )
    }
    else => return
  }

  for folder in unreadable {
    report.warn("you can't read {folder}, so it's taken to be as it was last seen")
  }
}

// Whoever has run the command.
pub data Listener {
  person: Person,
  command: read Command,
  named: [Identity],  // the files that the command line led to
  own: [Identity],    // the files that were protected for them before the command
}

// Anyone who reserves hears of missing drawings, since the file they've asked for could be one.
fn Listener.should_hear_of(self, reservation: Reservation) -> Bool {
  @command is :status
    or reservation.holder == @person
    or @named.any(identity => reservation.protects(identity))
    or (@command is :reserve(_) and reservation.is_missing())
}

pub fn warn_of_reservations(listener: Listener, registry: Registry, edit report: Report) {
  protections = wording.protections(registry)
  for each in registry.reservations {
    if not listener.should_hear_of(each) { continue }
    for warning in wording.warnings(each, registry.patterns) { report.warn(warning) }
    for warning in wording.clashes(each, protections) { report.warn(warning) }
  }
}

// `were_split` has the reservations that showed a split before the command.
pub fn warn_of_splits(
  listener: Listener,
  were_split: [Reservation],
  registry: Registry,
  edit report: Report,
) {
  claim every each in were_split {
    if each.shows_split() and (each.holder == listener.person or listener.command is :status) {
      any notice: Notice {
        notice.reservation == each and report.warns_of(wording.split(notice))
      }
    }
  }

  claim every split in shown(registry.splits) {
    if listener.command is :status
        or (any identity in listener.named { split.has_side(identity) })
        or any identity in listener.own { split.has_side(identity) } {
      any notice: Notice {
        notice.splits.has(split) and report.warns_of(wording.split(notice))
      }
    }
  }

  // The files are still separate after a release or a decision, and nobody may have been told yet.
  settled = were_split.filter(each => not registry.reservations.has(each))
  open = registry.reservations.filter(each => each.shows_split() and listener.should_hear_of(each))
  files = listener.own + listener.named
  chosen = notices(open, settled, shown(registry.splits), files, listener.command is :status)
  give_notices(chosen, edit report)
}

fn give_notices(chosen: [Notice], edit report: Report) {
  claim every notice in chosen { report.warns_of(wording.split(notice)) }

  for notice in chosen { report.warn(wording.split(notice)) }
}
