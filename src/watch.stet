// Says how long a name is watched.
import ./files { Name }

// Some editors rename the drawing to a backup, or remove it, before they write the new file. A run
// that comes in between sees a rename, so a name is only given up after it's been vacant this long.
pub const longest_save = 1m

// A name that a drawing isn't known to have now, though a file there would be taken for its save.
// Usually it has just fallen vacant, but `Registry.watch_other_names` adds some that may have a
// file. `was_link` means that it was a symbolic link, or one of several hard links.
pub data WatchedName { name: Name, since: Moment, was_link: Bool = false }

// What a run can tell of the watched names. Two that find one vacant may each come during a save.
pub data Watch {
  now: Moment,
  unsettled: Set<Name> = Set(),          // those that a file may have had within `longest_save`
  ignored_but_there: Set<Name> = Set(),  // those of them that may have an ignored file now
}

pub fn Watch.keeps(self, watched: WatchedName) -> Bool {
  is_recent(watched.since, @now) or @unsettled.has(watched.name)
}

pub fn is_recent(moment: Moment, now: Moment) -> Bool { now - moment < longest_save }
