# dibs

Reservations that follow drawings. A drafter reserves a drawing, and the reservation stays with it
through hard and symbolic links, renames, and editors that save by replacing the file. A copy is a
separate drawing. It runs on Linux, and never changes a drawing or stops a save: it tells people who
holds what.

Build it with `stet release -o out/dibs`, and put `out/` on your PATH.

## Try it

```sh
mkdir registry bridge tunnel
export DIBS_REGISTRY="$PWD/registry"
echo deck > bridge/deck.dwg
ln bridge/deck.dwg tunnel/deck.dwg
dibs track bridge tunnel

dibs reserve bridge/deck.dwg
DIBS_USER=bob dibs reserve tunnel/deck.dwg   # refused: it's the same drawing
cp bridge/deck.dwg bridge/copy.dwg
DIBS_USER=bob dibs reserve bridge/copy.dwg   # granted: it's a copy

sed -i s/deck/wider/ bridge/deck.dwg         # a save that replaces the file
dibs status                                  # warns of the split, and protects both halves
dibs decide bridge/deck.dwg                  # keeps just that half
dibs release bridge/deck.dwg
dibs reserve tunnel/deck.dwg                 # refused: it's stale
ln -f bridge/deck.dwg tunnel/deck.dwg        # ends the split
```

| Command | What it does |
|-|-|
| `track FOLDER...` | Adds project folders. The first use starts the registry. |
| `untrack FOLDER` | Drops a folder that has no reserved drawing. |
| `reserve FILE...` | Reserves drawings, by any of their paths in the tracked folders. |
| `check FILE...` | Exits with 0 if each is yours or free, and isn't stale. It suits a script that starts the editor. |
| `status` | Shows who holds what, with each drawing's names, latest change and copies. |
| `decide FILE [-n NUMBER]` | Says which file a reservation is for, and frees the others. |
| `release FILE...`, `release -n NUMBER` | Ends reservations. |
| `splits` | Lists the linked names that saves have split, each with its mark. |
| `separate FILE` | Takes a side out of its split, as a drawing of its own. It changes no reservation. |
| `ignore [PATTERN...]` | Passes over the names that match, for everyone. Given no pattern, it lists them. |
| `unignore PATTERN` | Lets a pattern's names count again. |

`release`, `decide` and `separate` take `--force`, to act on what's protected for someone else. The exit
code is 0 for success, 1 for a refusal and 2 for any other trouble. Warnings go to standard error.

`DIBS_REGISTRY` names a folder that every drafter can write, such as one of their group's with mode
2770. It will list every file name in the tracked folders. You go by your account's name, unless
`DIBS_USER` gives another, so drafters are trusted to be who they say. It's meant for the users of one
machine, since inode numbers and locks may not carry over to another.

Commands take turns at the registry. One that has waited for 5 seconds says "dibs: waiting for another
run". After 60, it says "dibs: the registry is busy", changes nothing and exits with 2.

The registry has a checksum. If it's damaged, every command says so, exits with 2 and leaves it
untouched. One from an earlier version still opens, and gets its checksum when it's next saved. Earlier
versions can't read it after that, so replace every copy of `dibs` at once.

## How it follows a drawing

The registry keeps each reserved file's identity (device, inode and time of birth), its names, its
time and a hash of its contents. Every command first compares those with the folders. A file's time is
its exact time of modification, which `mv` keeps between disks, and a save or a plain `cp` doesn't.

| What it finds | What it concludes |
|-|-|
| The same identity under other names | A rename or a link. The reservation follows. |
| A new file at a known name, even in a renamed folder | A save. The reservation follows. |
| The same contents in another file, while the drawing is still there | A copy, which is free. |
| The drawing is gone, and a new file has its contents | A move from another disk. The reservation follows. |
| A new file has the size, time and last part of a path that another file has lost | That file's move. A different drawing only draws it in if it has both that drawing's contents and its time, or is at a name that the reservation knows or watches. |
| A name is gone, and an unreserved file that the last run saw has the drawing's contents and time | Perhaps a move with a run in the middle. It warns, and protects that file too. A vanished drawing stays missing until someone decides. |
| Linked names that now lead to different files | A split. It warns, and protects both. |
| One file has the identity and another the name, as when an editor keeps a backup | It warns, and protects both. |
| A name is gone, and a new file is in that folder, or has that name in another | Perhaps a rename and then a save. It warns, and protects the new file too. |
| A name is vacant, and only one with another ending makes up for it | Perhaps that's just a backup. It protects each new file that's near in that way, or has the drawing's contents and time, and warns. If there's none, it's a rename. |
| A known path leads to another file, since its folder is now a symbolic link | It protects that file too. |
| A file that the reservation had moved on from is back in the folders | It was only out of sight. It warns, and protects both. |
| One file fits two people's reservations, as when one drawing is moved over another | It warns, and nobody holds the file until one of them gives way. |
| Nothing fits | It warns that the drawing is missing, and keeps the reservation. |

A file is new if the last run didn't see its identity, whether it's under a fresh name or has replaced
another file. So a drawing that's moved over an older one is protected as it is under a fresh name.
- **The price:** the folders can't tell that move from a save of the older file. So if an unreserved
  drawing is saved just as yours vanishes, in the same folder or under the same name in another, it's
  protected for you until you `decide`.
- **The exception:** a file that has replaced another reserved drawing is taken for that drawing's
  save. It fits yours too only if it has your drawing's contents, and then neither of you holds it. If
  you save your drawing and move it over a reserved one, yours is reported as missing.
- **The limit:** a file that's overwritten in place, as by `cp`, keeps its identity and isn't new. Where
  no time of birth can be read, nor is a file that reuses an inode which the last run saw.

A new name with another ending, such as plan.bak, doesn't make up for a vacant plan.dwg, whether or not
it's ignored. Plain copies stay free then, and so do the files that the last run saw.
- **The price:** if you rename a drawing to another ending, or a run comes in the middle of a save that
  keeps a backup, an unreserved file that's new nearby is protected until you `decide`. So is a new
  `cp -p` copy anywhere.
- **The limit:** a backup with the drawing's own ending, such as plan.0001.dwg, passes for a rename
  unless a pattern ignores it. A save with no edits passes for a plain copy. A copy is just a new file
  if the drawing is empty or can't be read, or was edited in place and now has an ignored name.

A name that a drawing or a split has lost is watched, since a save may be under way. It's given up by a
run that comes at least a minute after the one that found it vacant, if nothing directly in its folder
has been made, removed or renamed in the last minute. A run that can't read the folder keeps watching,
and so does one that finds a file at the name but ignores it. A symbolic link that dangles is also
watched while the folder that it points into is busy.
- **The price:** in a folder that's busy whenever a run comes, the watch doesn't end. An unrelated file
  that takes the name is then protected until you `decide`. In a split it takes the place of a side that
  was renamed from there, which is then free, and a side that's been removed stays listed. A change to
  the folder itself, as by `chmod`, counts as busy too.
- **The limit:** a save that leaves the name vacant for a minute can still lose it. The folder's time of
  change has to come from this machine's clock.

A run that can't read a folder takes it to be as it was last seen, so it can't tell that a drawing has
left. A file that arrives meanwhile is still new for a reserved drawing there, at the first run that can
read the folder, unless someone has reserved it or it's another file's move.
- **The price:** if your drawing did lose a name, everything near it that arrived in all that time is
  protected until you `decide`.
- **The limit:** until that run, the file is called free, and whoever reserves it keeps it. They're only
  warned of the closed folder, and your drawing is reported as missing. So it is if you moved it over
  someone else's reserved drawing. Run `dibs status` after you move a drawing out of such a folder.

The two rules that go by time let whole projects move to another tracked disk.
- **The price:** a `cp -p` backup looks just like a move that's under way. So it's protected when its
  drawing loses a name, until you `decide`. A rename or a save loses none by this rule, unless a run
  finds the drawing removed in the middle of the save.
  A copy that someone had reserved stays theirs alone.
- **The limit:** a move that changes the time, or of a file whose time the registry doesn't know yet, is
  left to the other rules. It may draw in every moved file of the same name, and a run in the middle
  leaves the drawing free. A registry from an earlier version learns the times in its next run.
- A run that finds your drawing moved, and another of its name still being copied, protects both for
  you until you `decide`.

It only sees the folders when it runs, and some histories leave no evidence. Each of these takes two
or more changes between two runs:
- A drawing moves to another folder, gets another name and is saved. It's reported as missing.
- It's renamed and saved, or moved to another disk, and a new file takes its old name. The reservation
  goes to that new file.
- It gets a new link, and is saved under that link. The saved file looks unrelated, so it's free, and
  nobody is warned of the split.
- It's copied, and then removed or moved out of sight. The reservation goes to the copy. The original is
  protected again if it comes back, unless it's been saved or its time of birth can't be read.

Running `dibs status` from cron makes those rare. But one takes a run at the wrong moment: it sees the
editor's temporary file, and the saved drawing is moved before the next run. That file isn't new, so
it stays free, and the drawing is reported as missing.

`decide -n` mends any of them. With 200,000 drawings and 2,000 reservations, a run takes about a second
and 240 MB. If a reserved drawing has lost or gained a name, it reads the folders twice, in case a move
misled it. Each drawing that has vanished or changed its ending is compared with each new file, so if
those 2,000 vanish just as all the others are replaced, that run takes about half a minute. It's far
worse if they all have the same name and new times, since each reservation then protects every one.

The first run after a move to another disk makes that comparison too, and later ones are as quick as
before. If all the drawings have one name, it takes 2 seconds for 100 reserved among 30,000, and two
minutes for 2,000 among 200,000.

## Splits

A split begins when a save makes separate files of names that the last run saw linked, by hard or
symbolic links, whether or not they're reserved. Only names with the same ending count, and never a
.bak. The files that those names lead to are its sides, and a side that splits again adds to it. It
outlasts `release` and `decide`, and ends when its names lead to one file: link them again, as by
`ln -f`, or `separate` a side.

A side has changed if its time differs from the drawing's when a run last saw it whole.

| Mark | This side | Another side |
|-|-|-|
| ahead | changed | none changed |
| diverged | changed | changed |
| stale | unchanged | changed |
| same | unchanged | none changed |

While a reservation protects any side, nobody else can check or reserve a side that isn't already
theirs. A stale side is refused even to its holder. `status` warns of every split, and other commands of
those with a side that you name or have reserved.

A name stays through saves. It follows a rename of its file or folder, or a move to another disk that
keeps the time, unless a file takes the old name while that's watched. One that's simply gone counts as
last seen until its watch ends, and then drops out. So runs in the middle of saves do no harm.

Splits go by names and times, and never read a drawing. That has limits:
- A `touch`, or a save with no edits, is a change. So a stale side that's saved becomes diverged and can
  be reserved, though it still lacks the other's work. An edit that puts the old time back isn't seen.
- Any other time is a change, even an earlier one. An old version that's restored over a side is ahead.
- A change in place after the last run that saw the drawing whole counts for every side.
- Copying one side over another doesn't end the split. They're diverged until they're linked again.
- Any file that takes a name is taken for its save, even a different drawing. Use `separate` for that.
- A name drops out if it's renamed and saved between two runs, moved by a copy with a new time, or out
  of the tracked folders for over a minute. So it does if it's removed after a run has seen a new link
  to its side. The file is then a drawing of its own, and isn't stale.
- A file with a side's size and time is taken for its move if it arrives as the name goes, or arrived
  during the split with the same last part of its path. That may be a `cp -p` copy, or even another
  drawing. Of several, it takes the one whose path ends most like the old one.
- Where a name could have moved to several, one with its own ending comes first, and then a rename before
  a move. So a side that's renamed to another ending loses its place to such a `cp -p` copy. If nothing
  has its ending, a backup such as deck.dwg~ can still take the place of a link that was removed.
- Moving one hard link to another disk makes separate files, but isn't a save, so it starts no split.
  Two people can then reserve the two with no warning, unless the drawing was reserved at the time.
- No split is seen if the link was made since the last run, or is outside the tracked folders. One that
  happened before an earlier version's last run is only known to its reservation, if it has one.

With 100,000 drawings of two links each, a run takes about 0.7 seconds and 160 MB, and 5,000 open splits
add 0.1 seconds and 20 MB. If all those drawings are moved to another disk, runs take about a second and
500 MB while the old names are watched. Renaming each of one drawing's 10,000 links makes the next run
take 5 seconds, or half a minute if it's reserved and they all have different endings.

## Ignoring backups

```sh
dibs ignore '*.bak' '*.????.rvt'
```

A pattern matches a file's whole name, without its folders. `*` stands for any run of characters, even
none, `?` for one, and anything else for itself. Case counts. Quote a pattern, so that the shell doesn't
expand it, and put `--` before one that starts with a dash. If any is empty or has a slash, none is added.

From the run that adds the pattern, a name that matches isn't drawn into a reservation, starts no split
and isn't shown. Backups that were already drawn in drop out. `check`, `reserve` and `decide` say
"ignored" and exit with 2. A file's other names count as usual, except that a symbolic link to an
ignored name can't be reserved.

No pattern ends a reservation. One that has only ignored files is reported as missing, and has them
again after `unignore`.

No pattern ends a split either. An ignored side counts as it was last seen, under its latest name, and
rejoins after `unignore`. Meanwhile the other sides are marked and refused as they were, and `separate`
works on them as usual. `splits` and the warnings leave ignored names out, and skip a split that shows
just one side. If a save parts that side's names after it has changed, they're listed as a split of
their own, which goes by that later time. After `unignore`, both splits are listed.
- **The price:** a side can be refused for a split that isn't listed, even if the ignored side has since
  been removed. `separate` it, or use `unignore`.
- **The limit:** a save of an ignored side isn't seen until `unignore`, so it makes no other side stale.
  While it's ignored, a side follows a rename to a name that counts, but no move to another disk. A side
  that's renamed to a name which was already ignored passes for a backup, and drops out.

Patterns have other limits too:
- A run in the middle of a save finds the drawing's name gone, and can't tell that from a save and then
  a move. So a new file in that folder, or of that name in another, is protected until you `decide`.
  If the backup is the file that the last run saw, copies stay free, except a new one with its time.
- A drawing isn't followed while it's ignored. If it's renamed and saved, or saved with a backup whose
  name counts, it needs `decide -n` afterward. A file that has dropped out of a reservation is protected
  again once it counts, unless it's been saved or its time of birth can't be read. A side of a split is
  protected again even then.
- After `unignore`, the files that were ignored are new. So a drawing that has just vanished draws in
  those that are near it.

With 100,000 drawings that each have a .bak copy, ignoring those and nineteen more patterns leaves a run
at about a second, and halves its memory. Each pattern costs up to 0.03 seconds for 200,000 names. If a
split's name has gone since the last run, `ignore` reads the folders once more, to see where it went.

## What's proved, and what's tested

The proofs are of one run. They start from a list of the files in the folders, and hold for any such
list. They end at a command's report and the registry in memory. Contents are compared by hash, so a file
that's empty or wasn't read never counts as having a drawing's contents.

These are proved of comparing the registry with the folders:
- Every file that has a reserved drawing's identity, or one of its names, is protected for its holder,
  and is recorded with the names that it has now. So if two do, both are. A symbolic link that's been
  pointed at another file doesn't count.
- A file only stops being protected when the reservation passes to one with its identity or its name,
  or to a new one with its contents. It's protected again if it comes back, as long as its time of birth
  can be read.
- A name that's gone is watched, and still counts, until a run comes a minute or more later and is told
  that its folder has been quiet. Finding that out, and the same watch for a split, are only tested.
- When a drawing is left with fewer hard links, or none, these are protected too:
  - Every new file with its contents.
  - Every new file in a vacant link's folder or with its name, unless it has replaced a reserved drawing.
  - Every file with its contents and its time, even an old one, unless someone had reserved that. A file
    that's only one of several candidates, and was drawn in as a guess, doesn't count as reserved.
- When a link is vacant and the drawing has fewer with that ending, these are protected, however many
  other names it has gained:
  - Every new file with its contents and its time.
  - Every new file in that link's folder or with its name, unless it has the drawing's contents, as they
    were or are now, has replaced a reserved drawing or looks like another file's move.
- A missing drawing draws in a new file with its contents, unless a copy was already there.
- Those rules leave out a new file that looks like another file's move, if it's known to differ from the
  drawing in contents or time. They also leave out the plain copies and the older copies of a drawing
  whose own file is under an ignored name. Noticing that it's there is only tested.
- An old file with the drawing's time may also be drawn in if one of the two is empty or can't be read.
  That it needs the same size and last part of its path is only tested.
- Nothing else is ever drawn in. So while a reservation's files keep as many names, with the same
  endings, a copy or another drawing's save stays free, unless it lands on a name that the reservation
  knows or watches. While they keep as many with any endings, so do a file that isn't new and a plain
  copy of the file that lost a name. Another reserved drawing's save is never drawn in just for being
  near.
- For a drawing that has lost a name while its folder was closed, all of that holds with the unreserved
  files that are on record as arriving meanwhile counted as new. Keeping that record, and choosing the
  drawings that it applies to, are only tested.
- When a save makes two files of a reserved drawing's names that a run saw linked, the reservation is
  marked as split. It stays so while it fits several files. A drawing that had no link isn't marked.
- The end of a run records the list of files for the next, and changes no reservation except its hashes.

Ignored names are taken out of the reservations just before that comparison and just after it. These
are proved of those two steps:
- A file with a hard link that isn't ignored stays protected, with every name that isn't ignored.
- If a reservation has such a file, it drops every file whose names are all ignored.
- No reservation ends, changes hands or is left without a file.
- A reservation that has no ignored name loses no file and no name.
- Each file that has only ignored names is put on record first, which is what keeps its split closed.

These are proved of the rules that the commands apply. Handing a command's files, numbers and options to
those rules is only tested, and so is turning away an ignored name first.
- A file is never held by two people. If it's protected for two, neither holds it. Two people can still
  hold separate files that were once one drawing.
- `reserve` succeeds exactly when this run saw the file under that path, it's protected for nobody else
  and no split bars it. You then hold it.
- Unless a split bars it, `check` calls a file yours exactly when it's protected for you alone, and free
  exactly when this run saw it and it's protected for nobody. If `check` or `reserve` refuses a file,
  the command has failed.
- A split bars a side that's stale, and one that isn't already yours while any side is protected for
  someone else. Ignored sides count, even one that's only on record for its holder. That goes by the
  sides and times in the registry. Finding them, and keeping a split from one run to the next, are only
  tested.
- Once a run has followed the splits, only `separate` changes one. It succeeds exactly when the file is a
  side, and it's forced or no side is protected for someone else. The file is then in no split, every
  other side stays in its own unless it's the last, and no reservation has changed.
- Only `release` ends a reservation, and none ever changes hands. Releasing a file ends only
  reservations that protect it and no other file.
- After the comparison with the folders, only `release` and `decide` change a reservation, and they need
  `--force` for someone else's. Anyone's `ignore` acts before that, and can free files without `--force`.
- Given a reservation's number, its holder can always release it, and then it's gone. No two
  reservations have the same number, and none is given out again.
- Its holder can decide on any file that this run saw, if the reservation protects it already or they
  could reserve it. The reservation is then for that file alone.
- Dropping a tracked folder is refused exactly when that would hide a name of a reserved drawing that
  isn't missing. One that's ignored counts as missing.
- While a reservation is marked as split and isn't missing, its holder is warned by each of their
  commands that runs to its end, even the one that releases or decides it. Anyone's `status` warns too.
- A command that runs to its end also warns of each split that it leaves open, if it's `status`, or if
  you've named or reserved a side. For a split with ignored names, that's if `splits` would list it, and
  which of those it lists is only tested.

It's also proved that the checksum's test passes what was saved, and refuses it with any one byte
changed, and that each wait for the registry's lock has a limit.

These are only tested:
- Reading identities, names, times and contents from the disk, finding where a path or a folder leads,
  and choosing which files to hash. A model of a small firm tries random histories, with links, folder
  renames and several changes between runs, both on the rules and through the whole program.
- That a whole move between disks ends well, whenever runs come during it. The proofs are of one run.
- That a reserved path is followed through a folder that has become a symbolic link, and that one move
  during a run doesn't mislead it. A move during each of its two readings still can.
- That the evidence means what the table above says, so that the real drawing is the one that's
  protected. The model knows the truth, and checks that.
- That runs in the middle of saves free nothing and end no split, and that a drawing which left a closed
  folder is found. Random histories try both through the whole program, and slow/watch.py tries the first
  with a real clock.
- When a split begins and ends, where its names go, the marks that are printed, and that it gets just one
  warning. A second model is told of each step in a random history, and has to give the same splits and
  refusals, with runs in the middle of saves and moves or without.
- Which names a pattern matches, that they're left out of the list of files and of what's shown of a
  split, and that they stay in it. Random histories check that ignored backups leave no doubt, that
  ignoring one side changes no answer about the others, and that a pattern which matches nothing changes
  no answer at all.
- Which reservation a file's name means to `decide`.
- The other warnings, all wording, and that the report is printed and gives the exit code.
- That the registry is saved, that commands take turns and give up after a minute in all, and that it
  survives a kill, a power cut or a failing disk.
- That every command makes that test of the checksum, and that a registry from an earlier version opens.
- Closed folders are tested on a simulated disk alone, times of birth are only read in a test on a real
  one, and sharing between real accounts isn't tested.

The compiler checks that only the code that keeps the registry can write or lock a file. That nothing
outside `DIBS_REGISTRY` is ever written is enforced as the program runs, and a registry whose numbers
are out of order is refused when it's read.
