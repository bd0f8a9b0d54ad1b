# Notes

## Open questions
None.

## Rules that must always hold
1. Two paths to the same drawing are never held by different people.
2. My reservation follows my drawing through links, renames and saves that replace the file. README.md gives the histories that can't be followed.
3. A true copy of a reserved drawing is free to reserve. The exception is an unreserved one with the drawing's time, such as a `cp -p` backup, which is protected when the drawing loses a name.
4. When the evidence fits two files, both stay protected until someone decides.
5. My reservation never ends or changes hands unless someone asks for that, even if the drawing vanishes, the power fails or two of us run the command at once.
6. When a save splits two hard-linked names of my drawing apart, I'm warned.
7. The program never changes a drawing, and never stops a save.
8. Moving my drawing over an unreserved file protects it as well as moving it to a fresh name does.
9. While my drawing keeps as many names, saves of other drawings never draw them into my reservation. There are two exceptions. A name that's left vacant is lost even if the drawing has gained one with another ending, so an unreserved drawing's save near it is protected. And a symbolic link to it that's been pointed elsewhere is watched as a lost name, so a save that replaces it is protected for both drawings.
10. Removing my drawing never costs someone else the reserved drawing that they've just saved with changes of their own. The exception is a new file near mine that has replaced nothing: one at a reserved name that the last run found vacant, or one that they both renamed and saved. That's protected for both of us.
11. Moving different drawings to another tracked disk, with the times that the last run saw, never draws one into another's reservation. The exception is a run that finds my drawing gone, and another of its name copied but not yet removed. That one's new file is protected for me until I decide.
12. Once such a move has finished, my drawing is protected even if commands ran during it, unless someone reserved the new file meanwhile. The exception is a move onto someone else's reserved name, with a run in the middle. That's taken for their save and stays theirs, and mine is reported as missing.
13. A registry with any one byte changed is refused. One that an earlier version saved is guarded from its next save on.
14. A split is remembered until its names are linked again, separated or gone, whatever becomes of its reservations.
15. Nobody gets a new reservation of one side of a split while another is protected for someone else.
16. A stale side is never granted, or called free or yours.
17. The ignored backups that my saves leave never put my reservation in doubt. A run in the middle of a save may still draw in another file that the drawing could have become.
18. A pattern that has never matched a name changes no answer about a drawing.
19. Runs in the middle of my saves never free my drawing or end its split, however far apart they are, if each save takes under a minute.
20. Ignoring one side of an open split never frees another that's stale, or that's closed because I hold the first.

## Other rules
- Reserving a drawing that's already yours succeeds unless it's stale, and changes nothing. Reservations don't expire, and their numbers aren't used again.
- Of several files on one command line, each succeeds or fails by itself. The exit code is the worst. `track` adds all of its folders or none.
- Any file that takes a linked name counts as a save, even by `mv` or `ln -f`. A symbolic link that's put there doesn't. A split only begins once two of its files are there. Endings are compared exactly, so .DWG isn't .dwg.
- A .bak name is never in a split, even without a pattern. Moving one hard link to another disk starts no split. A name that's out of the tracked folders drops out of its split when its watch ends.
- Links outside the tracked folders get no warning of a split, and no message waits for a holder.
- A link that the last run had already found removed stays out of a split, unless a file takes its name while that's watched.
- A new link to a side is refused as that side is, but only becomes one of the split's names when a save parts them.
- A split's name follows a rename, unless that's to a .bak or to a name that was already ignored, which counts as gone. So does a symbolic link that's pointed at a file which isn't a side.
- A symbolic link to an ignored side is left out with it. A side that's stale only because of an ignored one is refused with "stale, since an ignored name has changed".
- For rules 15 and 16, an ignored side that has dropped out of a reservation still counts as protected, until that's decided or released.
- For rules 15 and 16, `decide` can't move a reservation to a side that its holder couldn't reserve. It can always keep a file that it already protects, even a stale one.
- A reservation also warns of its own split, whatever the endings, and after `separate`, until it's linked again, decided or released. A `release` or `decide` warns of it one last time. With `--force`, that goes to whoever ran the command.
- A reservation that's in doubt can't be released by a file's name, so that freeing a backup doesn't free the drawing. Use `decide`, or `release -n`.
- Every file that a reservation protects counts as a reserved drawing when it's replaced, even one that's only a candidate, or is the same person's.
- A file that the last run saw isn't new, wherever it's moved, unless it arrived while the drawing's folder was closed.
- In telling whose move a file is, a file has lost its name even if another has taken it. If it looks like the move of both my drawing and another, and the contents can't be compared, it's protected.
- For rules 3 and 12, and for a file that arrived while a folder was closed, nobody has reserved a file that's only one of several candidates, and was drawn in for its contents, for being near or by a watched name. So it can be protected for a second person too. Only a reservation that still stands counts.
- Removing one of two candidates isn't a decision. It's listed as missing, and is protected again if it comes back.
- An earlier version of a drawing that's moved back into the tracked folders is protected, as a backup is. `decide` forgets the earlier versions.
- A name that a drawing has lost is watched until it has surely been vacant for a minute, since a save may be under way. A file that arrives there sooner is protected too. A name that moves with its folder isn't lost, so its old path isn't watched.
- A symbolic link that's pointed at another file doesn't take the reservation with it. The folders are walked without following links, so a folder that one leads to has to be tracked itself.
- A file that brings back a missing drawing's contents is protected, unless a copy was there all along. Empty files are never matched by their contents. For rule 12, a file that's empty or can't be read needs the drawing's size, its time and the last part of its path.
- A drawing that's renamed to an ignored name has lost a name, and is missing if that was its last. The run that finds that leaves its copies free, since its own file is still there, unless one is new and has its time.
- A backup that has dropped out counts as an earlier version, so it's protected again once it has a name that counts. A file that had only ignored names is new when it gets one.
- `check`, `reserve` and `decide` say "ignored" even if nothing has the name. `release` and `separate` still go by the file that it leads to. `reserve` doesn't warn of an ignored hard link.
- Anyone may add or remove a pattern, with no `--force`. Patterns are sorted by their bytes.
- `status` tells of a move beside the name that it led to, until that name goes. A copy that the last run saw isn't called moved, even if it's drawn in. A move that an earlier version recorded is taken to be of the file's first name.
- A tracked folder that's moved, with a symbolic link left in its place, is tracked where it now is. `untrack` takes any path that leads to it.
- A path outside the tracked folders can't be reserved, and is never called free. `reserve` warns if a drawing has hard links out there.
- A file that's saved while the folders are being read may be refused with "Try again", and exit code 2.
- A folder that you can't read is taken to be as it was last seen. A tracked folder that's gone is taken to be empty. `status` warns of both, and `reserve` of a closed folder with any name of a reserved drawing. A symbolic link that you can't follow is taken to lead where it did.
- Any other error in reading a tracked folder, as from a failing disk, stops every command, even `untrack`.
- Where a time of birth can't be read, a new file that reuses a reserved drawing's inode is protected too.
- `status` gives every warning. Other commands warn of your own reservations and those of the files that you name, with their splits, and `reserve` also of everyone's missing drawings.
- A command whose output can't be written has still taken effect, and still gives its warnings. It exits with 2, or with 141 for a closed pipe.
- A registry that's missing or damaged is an error, and is never taken to be empty. Only `track` starts a new one, with its folder's group, and its read and write permissions.
- An account that isn't in /etc/passwd goes by `uid:NUMBER`.
