import ./samples { file, identity }

fn reserved(drawing: File) -> Reservation {
  Reservation { number: 1, holder: "ann", since: Moment.epoch(), traces: [Trace { file: drawing }] }
}

// The last run saw the reservation's own files, and the drawing /p/old.
fn Reservation.after(self, found: List<File>, at: Duration = 0s) -> Reservation {
  listing = @traces.filter(trace => not trace.is_missing).map(trace => trace.file)
  follow(self, Scene(Catalog(found), listing + [file(50, "/p/old", 5, time: 50)], [self], Watch {
    now: @since + at,
  }))
}

// The inode of each file that's protected, with a ? if it's missing.
fn Reservation.summary(self) -> Text {
  @traces
    .map(trace => "{trace.file.identity.inode.number}{if trace.is_missing { "?" } else { "" }}")
    .join(" ")
}

test "a rename is followed, and then a save under the new name" {
  renamed = reserved(file(1, "/p/a")).after([file(1, "/q/b")])
  expect renamed.traces
    == [Trace { file: file(1, "/q/b"), change: :moved_to("/q/b", from: "/p/a") }]
  expect renamed.after([file(1, "/q/b")]) == renamed
  expect renamed.after([file(2, "/q/b")]).traces
    == [Trace { file: file(2, "/q/b"), change: :replaced }]
}

test "a save in a folder that has just been renamed is followed" {
  expect reserved(file(1, "/p/a")).after([file(2, "/p2/a")]).summary() == "2"
}

test "a new link becomes a known name" {
  linked = reserved(file(1, "/p/a")).after([file(1, "/p/a /q/b")])
  expect linked.traces[0].change is none
  expect linked.after([file(2, "/q/b")]).summary() == "2"
}

test "a copy isn't protected" {
  expect reserved(file(1, "/p/a")).after([file(1, "/p/a"), file(2, "/p/copy")]).summary() == "1"
}

test "when one file has the identity and another the name, both are protected" {
  backed_up = reserved(file(1, "/p/a")).after([file(2, "/p/a"), file(1, "/p/a.bak")])
  expect backed_up.summary() == "1 2"
  expect backed_up.after([file(3, "/p/a"), file(2, "/p/a.bak")]).summary() == "2 3"
  expect backed_up.after([file(2, "/p/a")]).summary() == "2 1?"
}

test "a missing drawing is found again by its identity or by its name" {
  missing = reserved(file(1, "/p/a")).after([])
  expect missing.summary() == "1?"
  expect missing.after([file(1, "/q/b")]).summary() == "1"
  expect missing.after([file(2, "/p/a")]).summary() == "2"
}

test "a save under one of two hard links is a split, until they're linked again" {
  split = reserved(file(1, "/p/a /q/b")).after([file(2, "/p/a"), file(1, "/q/b")])
  expect split.summary() == "1 2" and split.is_split
  expect split.after([file(3, "/p/a"), file(1, "/q/c")]).is_split
  expect not split.after([file(2, "/p/a /q/b")]).is_split
}

test "it's a split if both names were saved, if the other was renamed, or if a link was replaced" {
  expect reserved(file(1, "/p/a /q/b")).after([file(2, "/p/a"), file(3, "/q/b")]).is_split
  expect reserved(file(1, "/p/a /q/b")).after([file(2, "/p/a"), file(1, "/q/c")]).is_split
  expect reserved(file(1, "/p/a /q/b@")).after([file(1, "/p/a"), file(2, "/q/b")]).is_split
}

test "a save that a symbolic link follows isn't a split, even with a backup" {
  linked = reserved(file(1, "/p/a /q/b@"))
  expect linked.after([file(2, "/p/a /q/b@")]).summary() == "2"
  expect not linked.after([file(2, "/p/a /q/b@"), file(1, "/p/a.bak")]).is_split
}

test "it's a split if a link was replaced while the drawing was renamed" {
  expect reserved(file(1, "/p/a /q/b@")).after([file(1, "/p/c"), file(2, "/q/b")]).is_split
}

test "it's a split even if a run came in the middle of the save" {
  halfway = file(1, each("/q/b", "/q/b /p/a.bak"))
  linked = reserved(file(1, each("/q/b /p/a", "/q/b /p/a@")))
  expect linked.after([halfway]).after([halfway, file(2, "/p/a")]).is_split
}

test "it's a split even if a missing candidate once had that link" {
  renamed = file(2, "/p/b")
  relinked = reserved(file(1, "/p/a /q/z@")).after([renamed]).after([file(2, "/p/b /q/z@")])
  expect relinked.summary() == "2 1?"
  expect relinked.after([renamed]).after([renamed, file(3, "/q/z")]).is_split
}

test "a backup isn't a split if a run came in the middle of the save, or a link is put back" {
  backup = file(1, "/p/a.bak")
  halfway = reserved(file(1, "/p/a /q/b@")).after([backup])
  expect not halfway.after([backup, file(2, "/p/a /q/b@")]).is_split

  linked = reserved(file(1, "/p/a")).after([backup, file(2, "/p/a /q/b")])
  unlinked = linked.after([backup, file(2, "/p/a")])
  expect not unlinked.after([backup, file(2, "/p/a /q/b")]).is_split
}

test "a folder that's set aside and copied back splits no names" {
  copied = File { ..file(2, "/p/a"), names: [Name { path: "/p/a", folder: identity(9) }] }
  both = reserved(file(1, "/p/a")).after([file(1, "/p2/a"), copied])
  expect both.summary() == "1 2" and not both.is_split
}

test "a run in the middle of a save doesn't lose the name" {
  halfway = reserved(file(1, "/p/a")).after([file(1, "/p/a.bak")])
  finished = [file(1, "/p/a.bak"), file(2, "/p/a")]
  expect halfway.after(finished, at: 9h).summary() == "1 2"
  expect halfway.after([file(1, "/p/a.bak")], at: 59s).after(finished, at: 9h).summary() == "1 2"

  unlinked = reserved(file(1, "/p/a /q/b")).after([file(1, "/p/a")])
  expect unlinked.after([file(1, "/p/a"), file(2, "/q/b")]).summary() == "1 2"
}

test "a name that was seen to stay vacant is free for a new drawing" {
  settled = reserved(file(1, "/p/a")).after([file(1, "/p/b")]).after([file(1, "/p/b")], at: 1m)
  expect settled.after([file(1, "/p/b"), file(2, "/p/a")], at: 1m).summary() == "1"
}

test "after a rename and a save, each new file that's near is protected" {
  drawing = reserved(file(1, "/p/a"))
  expect drawing.after([file(2, "/p/b")]).summary() == "2 1?"
  expect drawing.after([file(2, "/p/b")]).traces[0].change == :appeared
  expect drawing.after([file(2, "/p/b"), file(3, "/q/a"), file(4, "/q/b")]).summary() == "2 3 1?"
  expect reserved(file(1, "/p/a /q/z")).after([file(1, "/q/z"), file(2, "/p/b")]).summary() == "1 2"
}

test "no file is suspected that was already there, came later, or came beside a plain rename" {
  drawing = reserved(file(1, "/p/a"))
  expect drawing.after([file(50, "/p/old")]).summary() == "1?"
  expect drawing.after([file(50, "/p/renamed")]).summary() == "1?"
  expect drawing.after([]).after([file(2, "/p/b")]).summary() == "1?"
  expect drawing.after([file(1, "/p/b"), file(2, "/p/c")]).summary() == "1"
}

test "a file that has replaced another is suspected as a new one is" {
  expect reserved(file(1, "/p/a")).after([file(51, "/p/old")]).summary() == "51 1?"
  expect reserved(file(1, "/q/old")).after([file(51, "/p/old")]).summary() == "51 1?"
  expect reserved(file(1, "/q/a")).after([file(51, "/p/old")]).summary() == "1?"
  expect reserved(file(1, "/q/a", 7)).after([]).after([file(51, "/p/old", 7)]).summary() == "51 1?"

  linked = reserved(file(1, "/p/a /q/z"))
  expect linked.after([file(1, "/q/z"), file(51, "/p/old")]).summary() == "1 51"
}

test "a neighbor that's saved isn't suspected if a split leaves the drawing as many names" {
  found = [file(1, "/q/y"), file(2, "/p/a"), file(51, "/p/old")]
  expect reserved(file(1, "/p/a /p/z")).after(found).summary() == "1 2"
}

test "a move to another disk is followed by the contents" {
  moved = reserved(file(1, "/p/a", 7)).after([file(2, "/q/b", 7), file(3, "/q/c", 8)])
  expect moved.traces
    == [Trace { file: file(2, "/q/b", 7), change: :moved_to("/q/b", from: "/p/a") }]
}

test "if two new files have a vanished drawing's contents, both are protected" {
  expect reserved(file(1, "/p/a", 7)).after([file(2, "/q/b", 7), file(3, "/r/c", 7)]).summary()
    == "2 3"
}

test "a copy stays free when the drawing is saved or renamed, or if it was there before it vanished" {
  drawing = reserved(file(1, "/p/a", 7))
  expect drawing.after([file(2, "/p/a", 8), file(3, "/p/copy", 7)]).summary() == "2"
  expect drawing.after([file(1, "/p/b", 7), file(3, "/p/copy", 7)]).summary() == "1"
  expect drawing.after([file(50, "/p/old", 7)]).summary() == "1?"
}

test "a missing drawing that's restored elsewhere is protected, but in doubt" {
  expect reserved(file(1, "/p/a", 7)).after([]).after([file(2, "/q/b", 7)]).summary() == "2 1?"
}

test "while a drawing is missing, a copy of a copy of it is free" {
  twin = file(50, "/p/old", 5)
  missing = reserved(file(1, "/p/a", 5)).after([twin])
  expect missing.after([twin, file(2, "/q/b", 5)]).summary() == "1?"
}

test "a drawing that was only out of sight is protected again, beside the file that took its place" {
  stand_in = each(file(2, "/q/copy", 7), file(2, "/p/a", 8))
  away = reserved(file(1, "/p/a", 7)).after([stand_in]).after([stand_in], at: 1h)
  expect away.summary() == "2"
  expect away.after([stand_in, file(1, "/r/b", 7)], at: 2h).summary() == "2 1"
}

test "a new file that gets the inode of an earlier version isn't taken for it" {
  (born, reborn) = each((some(1), some(2)), (some(1), none), (none, none))
  saved = file(2, "/p/a")
  drawing = reserved(File { ..saved, identity: identity(1, born) }).after([saved])
  unrelated = File { ..file(1, "/p/b"), identity: identity(1, reborn) }
  expect drawing.after([saved, unrelated]).summary() == "2"
}

test "another file's move isn't suspected, unless it's at a name that the reservation knows" {
  drawing = reserved(file(1, "/q/old", each(5, 7), time: 1))
  expect drawing.after([file(2, "/r/old", 5, time: 50)]).summary() == "1?"
  expect drawing.after([file(2, "/q/old", 5, time: 50)]).summary() == "2"
}

test "it's no move without the same size, time and last part, or if the other still has its name" {
  drawing = reserved(file(1, "/q/a", 7, time: 1))
  moved = file(2, "/q/old", 5, time: 50)
  expect drawing.after([moved]).summary() == "1?"
  expect drawing.after([File { ..moved, size: 2 }]).summary() == "2 1?"
  expect drawing.after([file(2, "/q/old", 5, time: 51)]).summary() == "2 1?"
  expect drawing.after([file(2, "/q/b", 5, time: 50)]).summary() == "2 1?"
  expect drawing.after([moved, file(50, each("/p/old", "/p2/old"), 5, time: 50)]).summary()
    == "2 1?"
}

test "a file that may be the move of either is protected, if its contents or a time isn't known" {
  expect reserved(file(1, "/q/old", 7, time: 50)).after([file(2, "/r/old", time: 50)]).summary()
    == "2 1?"
  expect reserved(file(1, "/q/old", 5)).after([file(2, "/r/old", 5, time: 50)]).summary() == "2"
}

test "a backup with the drawing's time is protected once the drawing loses a name, and not before" {
  backup = file(50, "/p/old", 5, time: 50)
  drawing = reserved(file(1, "/q/a /r/b", 5, time: 50))
  expect drawing.after([file(1, "/q/renamed /r/b", 5, time: 50), backup]).summary() == "1"
  expect drawing.after([file(2, "/q/a /r/b", 6, time: 51), backup]).summary() == "2"

  unlinked = drawing.after([file(1, "/r/b", 5, time: 50), backup])
  expect unlinked.summary() == "1 50" and not unlinked.is_split
  expect drawing.after([backup]).after([backup], at: 1h).summary() == "50 1?"
  expect drawing.after([]).after([backup]).summary() == "1?"
}

test "a file whose contents can't be compared needs the drawing's time and its last part" {
  unread = file(50, "/p/old", time: 50)
  expect reserved(file(1, "/q/old", each(some(5), none), time: 50)).after([unread]).summary()
    == "50 1?"
  expect reserved(file(1, "/q/a", time: 50)).after([unread]).summary() == "1?"
  expect reserved(file(1, "/q/old", time: 51)).after([unread]).summary() == "1?"
}
