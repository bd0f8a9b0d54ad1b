# Notes

## Open questions
- **Should a move that's still under way count as a move?** `mv` takes one folder at a time. If a run finds the bridge gone, and the road copied but not yet removed, the road has lost no name. So its new plan.dwg is only a new file that's near, and it's protected for the bridge's holder until they decide. That follows the rule for moves, but falls short of rule 11. Dropping "has since lost that name" would mend it for a finished copy, though not for a half-written one, which looks just like a save.
- **Whose is a drawing that's moved onto someone else's reserved name, with a run in the middle?** That run takes it for their save, so it's reserved, and stays theirs alone. Mine is reported as missing, which falls short of rule 12. The alternative is that neither of us holds a `cp -p` that they've put in their drawing's place, once mine is removed.
- **Which splits need a warning?** SPEC.md could mean all of them. There's none for an unreserved drawing, or for a hard link outside the tracked folders, which only `reserve` mentions. And if someone forces a release or a decision first, the holder never hears of the split. That would take messages that wait in the registry.

## Rules that must always hold
1. Two paths to the same drawing are never held by different people.
2. My reservation follows my drawing through links, renames and saves that replace the file. README.md gives the histories that can't be followed.
3. A true copy of a reserved drawing is free to reserve. The exception is an unreserved one with the drawing's time, such as a `cp -p` backup, which is protected when the drawing loses a name.
4. When the evidence fits two files, both stay protected until someone decides.
5. My reservation never ends or changes hands unless someone asks for that, even if the drawing vanishes, the power fails or two of us run the command at once.
6. When a save splits two hard-linked names of my drawing apart, I'm warned.
7. The program never changes a drawing, and never stops a save.
8. Moving my drawing over an unreserved file protects it as well as moving it to a fresh name does.
9. While my drawing keeps as many names, saves of other drawings never draw them into my reservation. The exception is a symbolic link to it that's been pointed elsewhere. That's watched as a lost name, so a save that replaces it is protected for both drawings.
10. Removing my drawing never costs someone else the reserved drawing that they've just saved with changes of their own. The exception is a new file near mine that has replaced nothing: one at a reserved name that the last run found vacant, or one that they both renamed and saved. That's protected for both of us.
11. Moving different drawings to another tracked disk, with the times that the last run saw, never draws one into another's reservation.
12. Once such a move has finished, my drawing is protected even if commands ran during it, unless someone reserved the new file meanwhile.
13. A registry with any one byte changed is refused. One that an earlier version saved is guarded from its next save on.

## Other rules
- Reserving a drawing that's already yours succeeds, and changes nothing. Reservations don't expire, and their numbers aren't used again.
- Of several files on one command line, each succeeds or fails by itself. The exit code is the worst. `track` adds all of its folders or none.
- Only splits of reserved drawings are reported. A symbolic link that a save replaces with a file counts as one. Linking the names again ends the split. A `release` or `decide` of a split reservation warns of it one last time. With `--force`, that goes to whoever ran the command.
- A reservation that's in doubt can't be released by a file's name, so that freeing a backup doesn't free the drawing. Use `decide`, or `release -n`.
- Every file that a reservation protects counts as a reserved drawing when it's replaced, even one that's only a candidate, or is the same person's.
- A file that the last run saw isn't new, wherever it's moved.
- In telling whose move a file is, a file has lost its name even if another has taken it. If it looks like the move of both my drawing and another, and the contents can't be compared, it's protected.
- For rules 3 and 12, nobody has reserved a file that's only one of several candidates, and was drawn in for its contents, for being near or by a watched name. So it can be protected for a second person too.
- Removing one of two candidates isn't a decision. It's listed as missing, and is protected again if it comes back.
- An earlier version of a drawing that's moved back into the tracked folders is protected, as a backup is. `decide` forgets the earlier versions.
- A name that a drawing has lost is watched until a run finds it still vacant a minute later, since a save may be under way. A file that arrives there sooner is protected too. A name that moves with its folder isn't lost, so its old path isn't watched.
- A symbolic link that's pointed at another file doesn't take the reservation with it. The folders are walked without following links, so a folder that one leads to has to be tracked itself.
- A file that brings back a missing drawing's contents is protected, unless a copy was there all along. Empty files are never matched by their contents. For rule 12, a file that's empty or can't be read needs the drawing's size, its time and the last part of its path.
- A tracked folder that's moved, with a symbolic link left in its place, is tracked where it now is. `untrack` takes any path that leads to it.
- A path outside the tracked folders can't be reserved, and is never called free. `reserve` warns if a drawing has hard links out there.
- A file that's saved while the folders are being read may be refused with "Try again", and exit code 2.
- A folder that you can't read is taken to be as it was last seen. A tracked folder that's gone is taken to be empty. `status` warns of both. A symbolic link that you can't follow is taken to lead where it did.
- Any other error in reading a tracked folder, as from a failing disk, stops every command, even `untrack`.
- Where a time of birth can't be read, a new file that reuses a reserved drawing's inode is protected too.
- `status` gives every warning. Other commands warn of your own reservations and those of the files that you name, and `reserve` also of everyone's missing drawings.
- A command whose output can't be written has still taken effect, and still gives its warnings. It exits with 2, or with 141 for a closed pipe.
- A registry that's missing or damaged is an error, and is never taken to be empty. Only `track` starts a new one, with its folder's group, and its read and write permissions.
- An account that isn't in /etc/passwd goes by `uid:NUMBER`.
