# Notes

## Open questions
None.

## Rules that must always hold
README.md explains the terms, and each "See" names one of its limits. A reservation that protects several
files is *in doubt*. They're its *candidates*, and a file that becomes one is *drawn in*.

1. Two paths to the same drawing are never held by different people. They can still hold separate files
   that were once one drawing. See "A split can be missed or forgotten".
2. My reservation follows my drawing through links, renames and saves that replace the file, and
   through a move over an unreserved file as well as one to a fresh name. Once a move to another
   tracked disk has finished, the drawing is protected even if commands ran during it. See "Your
   drawing can be left free", "Ignored names" and "Folders that you can't read".
3. A true copy of a reserved drawing is free to reserve. But one with the drawing's time can be
   protected when the drawing loses a name, and so is a new plain copy when a hard link is removed. One
   with its time can also become a side, as when a symbolic link is pointed at it. See "Another file can
   be protected by mistake" and "A side can be marked wrongly".
4. When the evidence fits two files, both stay protected until someone decides.
5. My reservation never ends or changes hands unless someone asks for that, even if the drawing
   vanishes or is ignored, the power fails or two of us run the command at once.
6. When a save splits two hard-linked names of my drawing apart, I'm warned, if a run saw them linked.
7. The program never changes a drawing, and never stops a save.
8. While my drawing loses no name, another drawing's save never draws it into my reservation, unless
   it's at a name that mine watches, such as a symbolic link that's been pointed elsewhere.
9. Removing my drawing never costs someone else the reserved drawing that they've just saved with
   changes of their own. Nor does moving different drawings to another tracked disk, with the times that
   the last run saw, draw one into another's reservation. Either can fail if a run comes in the middle
   of their save or move, as when it sees their editor's temporary file, or if they both rename and
   save. See "Another file can be protected by mistake".
10. A registry with any one byte changed is refused. One that was saved without a checksum is guarded
    from its next save on.
11. A split is remembered until its names are linked again, separated or gone, whatever becomes of its
    reservations. But a side can drop out while it still exists, as when it's renamed to a name that was
    already ignored, or a file takes its old name while that's watched, which in a busy folder has no
    end. See "A split can be missed or forgotten".
12. A stale side is never granted, or called free or yours, and nobody gets a new reservation of one
    side while another is protected for someone else. Ignoring one side changes neither for the others.
13. The ignored backups that my saves leave never put my reservation in doubt. A run in the middle of a
    save may still draw in another file. See "Another file can be protected by mistake".
14. A pattern that has never matched a name changes no answer about a drawing.
15. Runs in the middle of my saves never free my drawing or end its split, however far apart they are,
    if each save takes under a minute. The exception is a drawing that's moved just after a run saw its
    temporary file. See "Your drawing can be left free".

## Other rules

### Commands
- Of several files on one command line, each succeeds or fails by itself, and the exit code is the
  worst. `track` adds all of its folders or none, and `ignore` all of its patterns or none.
- Reserving a drawing that's already yours succeeds unless it's stale, and changes nothing.
  Reservations don't expire, and their numbers aren't used again.
- A reservation that fits several files can't be released by a file's name, so that freeing a backup
  doesn't free the drawing. Its holder can always release it by number.
- `decide` can keep any file that the reservation protects, even a stale one. It can only choose
  another if the holder could reserve that.
- A path outside the tracked folders can't be reserved, and is never called free. A file that's saved
  while the folders are being read may be refused with "Try again". Both exit with 2.
- Commands other than `status` warn of your own reservations and those of the files that you name, with
  their splits. `reserve` also warns of everyone's missing drawings, and of an unreadable folder with
  any name of a reserved drawing. It doesn't warn of an ignored hard link.
- `status` tells of a move beside the name that it led to, until that name goes. A copy that the last
  run saw isn't called moved, even if it's drawn in.
- A command whose output can't be written has still taken effect, and still gives its warnings. It
  exits with 2, or with 141 for a closed pipe.
- An account that isn't in /etc/passwd goes by `uid:NUMBER`.

### Following a drawing
- A symbolic link that's pointed at another file doesn't take the reservation with it. But if a folder
  in a reserved path becomes a symbolic link, the file that the path then leads to is protected too.
- A new file with the size, time and last part of a path that another file has lost is that file's move,
  even if something has taken the old name. It's only drawn in if neither its contents nor its time
  tells it from my drawing, or it's at a name that my reservation knows or watches.
- A file that replaces any protected file, even a mere candidate or one of my own, is taken for its
  save. It's never drawn in just for being near.
- When a name with another ending makes up for a lost one, plain copies and the files that the last run
  saw stay free. So they do when the drawing is renamed to an ignored name.
- Empty and unreadable files are never matched by their contents, so a copy of one is just a new file.
  So is a copy of a drawing that was edited in place and now has an ignored name. For a move that a run
  saw halfway, the size, the time and the last part of the path stand in for the contents.
- Nobody has reserved a file that's only one of several candidates, and was drawn in for its contents,
  for being near or by a watched name. So it can be protected for a second person too.
- Removing one of two candidates isn't a decision. It's listed as missing, and is protected again if it
  comes back. So is an earlier version, or a backup that stops being ignored, unless it's been saved.
  `decide` forgets all of those.
- A new file that brings back a missing drawing's contents is protected. The drawing is still listed as
  missing until someone decides, as it is after a move that a run saw halfway.
- A watch is ended by a run that comes at least a minute after the one that found the name vacant, if
  the folder's time of change is a minute old too, so even a `chmod` prolongs it. It goes on while the
  folder can't be read, an ignored file has the name, or it's a symbolic link that dangles into a busy
  folder. A name that moves with its folder isn't lost, so its old path isn't watched.

### Splits
- Any file that takes a linked name counts as a save, even by `mv` or `ln -f`. A symbolic link that's
  put there doesn't. A split only begins once two of its files are there.
- A side that splits again adds to its split. A new link to a side is refused as that side is, but only
  becomes one of the split's names when a save parts them.
- A link that the last run had already found removed stays out of a split, unless a file takes its name
  while that's watched.
- A split's name follows a rename of its file or folder, or a move to another disk that keeps the time.
  Of several places, one with its own ending comes first, then a rename before a move, and then the path
  that ends most like the old one.
- A name that's gone counts as it was last seen until its watch ends. One that's renamed to a .bak is
  gone, and so is a symbolic link that's pointed at a file which is neither a side nor its `cp -p` copy.
- A reservation also warns of its own split, whatever the endings, and after `separate`, until it's
  linked again, decided or released. A `release` or `decide` warns whoever ran it one last time.

### Patterns
- A pattern can't be empty or have a slash. Case counts, and every character but `*` and `?` stands for
  itself. One that starts with a dash needs `--` before it. They're listed in the order of their bytes.
- A pattern counts from the run that adds it, and the ignored files that were already protected drop
  out. A reservation that has only ignored files keeps them, and is reported as missing.
- `check`, `reserve` and `decide` say "ignored" and exit with 2, even if nothing has the name. `release`
  and `separate` still go by the file that it leads to.
- A file's other names count as usual. But a symbolic link to an ignored name can't be reserved, and one
  to an ignored side is left out with it.
- `splits` and the warnings leave ignored names out, and skip a split that then shows just one side. A
  side that's stale only because of an ignored one is refused with "stale, since an ignored name has
  changed". An ignored side follows a rename to a name that counts.
- An ignored side that has dropped out of a reservation still keeps others from its split, until that's
  decided or released. It's protected again after `unignore`, even if it's been saved.

### Folders
- The folders are walked without following links, so a folder that one leads to has to be tracked
  itself. A tracked folder that's moved, with a symbolic link left in its place, is tracked where it now
  is, and `untrack` takes any path that leads to it.
- A tracked folder that's gone is taken to be empty. A symbolic link that you can't follow is taken to
  lead where it did. Any other error in reading the folders, as from a failing disk, stops every
  command, even `untrack`.
- A file that arrives while runs can't read a drawing's folder is still new for that drawing at the
  first run that can, unless it's reserved by then or is another file's move.

### The registry
- A registry that's missing or damaged is an error, and is never taken to be empty or overwritten. Only
  `track` starts a new one, with its folder's group, and its read and write permissions.
- A command that has waited 5 seconds for its turn says "waiting for another run".
- A registry from a version that kept no times learns them in its next run, and until then a move
  between disks is treated as one that changes the time. A split from before splits were kept is only
  known to its reservation. A move that an earlier version recorded is told beside the file's first name.
