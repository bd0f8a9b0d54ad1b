// Says how long a name that has fallen vacant is watched.
import ./files { Name }
import ./reservation { Vacancy }

// Some editors rename the drawing to a backup, or remove it, before they write the new file. A run
// that comes in between sees a rename, so a name is only given up after it's been vacant this long.
pub const longest_save = 1m

// What a run can tell of the watched names. Two that find one vacant may each come during a save.
pub data Watch {
  now: Moment,
  unsettled: Set<Name> = Set(),          // those that a file may have had within `longest_save`
  ignored_but_there: Set<Name> = Set(),  // those of them that may have an ignored file now
}

pub fn Watch.keeps(self, vacancy: Vacancy) -> Bool {
  is_recent(vacancy.since, @now) or @unsettled.has(vacancy.name)
}

pub fn is_recent(moment: Moment, now: Moment) -> Bool { now - moment < longest_save }
