# Reviews

## 2027-01-08, of f330d7c

I ran the built program on two real disks, with a real clock. These turned up nothing:
- Odd patterns and names, broken links, pipes, very deep folders and far-off dates.
- A registry that's cut short, zeroed, reached through a link or inside a tracked folder.
- Thirty people reserving at once, and 10,000 tries at a drawing while it was saved without pause.
- 100,000 linked drawings with 2,000 reservations and 5,000 splits, through `ignore` and `unignore`. No
  run took over 1.4 seconds.
- About 900 random histories, which gave the same answers with ignored backups as with none, even with
  a run in the middle of each save. Adding `ignore` and then `unignore` to them found bug 6.

I didn't try separate accounts, and tried a closed folder only on the simulated disk.

Each case below starts afresh. The folders bridge, road and tunnel are tracked, and a
run has seen them. road/plan.dwg has no links, and bridge/deck.dwg and tunnel/deck.dwg are hard links.
A save replaces the file. To save "keeping" a name is to rename the drawing to it, and write a new file.

### Bugs, worst first

**1. After a rename and a save that keeps a backup, the drawing is free, and nobody is warned.**
- Input: with no pattern, Ann reserves road/plan.dwg. With no run in between, she renames it to
  road/plan2.dwg and saves it, keeping plan2.bak. Bob runs `reserve road/plan2.dwg`.
- Right: refused, with a warning. By README.md's table, when a name is gone and a new file is in that
  folder, both are protected. This isn't among its histories that can't be followed (rules 2 and 4). He
  is refused if the save keeps no backup, or `*.bak` is ignored.
- Seen: granted (#2). `status` lists just plan2.bak under #1, and no command warns. It's the same if she
  saves it, keeping plan.bak, and then moves it to tunnel/plan.dwg.

**2. A stale side that's renamed and then ignored is lost to its split for good.**
- Input: save bridge/deck.dwg, and run `status`. Rename tunnel/deck.dwg to tunnel/old.dwg. Run `splits`,
  which calls it stale, and at once `ignore 'old*'`. Wait 62 seconds, and run `status` and
  `unignore 'old*'`. Ann reserves bridge/deck.dwg. Bob runs `reserve tunnel/old.dwg`.
- Right: refused, since ignored names rejoin their split (README.md, and rules 14 to 16). He is refused
  if a minute passes before the `ignore`.
- Seen: granted, with no warning, and "nothing is split". Just after the `ignore`, `splits` listed
  "stale tunnel/deck.dwg", which wasn't there.

**3. An ignored name doesn't rejoin its split if the other names have been renamed.**
- Input: link road/old.dwg to bridge/deck.dwg, and run `status`. Save both of the deck.dwg names, and run
  `status` and `ignore 'old*'`. Rename each deck.dwg to d2.dwg. Run `splits`, which has followed both,
  and `unignore 'old*'`. Wait 62 seconds. Ann reserves bridge/d2.dwg. Bob runs `reserve road/old.dwg`.
- Right: one split of three names, and Bob is refused, as with no pattern (rules 14 to 16). README.md
  only excepts a split that's left with one side, and this one kept two.
- Seen: after `unignore` there's a second split, of old.dwg and the two names that are gone. It ends a
  minute later, and Bob is granted the stale side with no warning. If it's a folder with all of the
  names that's renamed, the split is listed twice.

**4. Two runs in the middle of saves free a reserved drawing under its own name, even with a pattern.**
- Input: ignore `*.bak`. Ann reserves bridge/deck.dwg. She renames it to deck.bak, `status` runs, and she
  writes the new file. After 62 seconds with no run, all three happen again. Bob runs
  `reserve bridge/deck.dwg`.
- Right: refused, and Ann is warned of the split (rules 1, 2 and 6). The minute's watch on a name allows
  what happened, but the name was only vacant for two moments. README.md doesn't list this history, and
  says of splits that "a run in the middle of a save does no harm".
- Seen: granted (#2), with no warning, and "nothing is split". Ann is told that the stale tunnel/deck.dwg
  "is yours". A split that was already open is lost too. With no pattern, the unlinked road/plan.dwg is
  freed in the same way.

**5. Renaming a folder that someone can't read lets their runs end a split.** I saw this one by running
`main` on the simulated disk.
- Input: bridge/own/x.dwg and tunnel/x.dwg are hard links that a run has seen, and Bob can't read
  bridge/own. Ann saves and reserves the first, and renames its folder to own2. Bob runs `status`, and
  two minutes later `reserve tunnel/x.dwg`.
- Right: refused. A folder that you can't read is taken to be as it was last seen, and a split's name
  follows a rename of its folder (rules 14 to 16).
- Seen: his `status` says that own2 is "taken to be as it was last seen", but calls her drawing missing.
  He's then granted the stale side. Her next run finds her drawing, gives no warning, and has no split.

**6. After `ignore` and `unignore`, an old copy can become a stale side.**
- Input: `cp -p bridge/deck.dwg road/deck.dwg`, and run `status`. Save bridge/deck.dwg. Run `status`,
  `ignore '*'` and `unignore '*'`. Remove tunnel/deck.dwg, run `status`, and wait 62 seconds. Bob runs
  `reserve road/deck.dwg`.
- Right: granted, as with no pattern. A copy only stands in for a side if it arrived during the split.
  README.md does call such files new after `unignore`, but gives that effect only for a drawing that has
  just vanished.
- Seen: "stale, since bridge/deck.dwg has changed", and exit code 1.

### Known gaps, for the owner to decide

README.md or NOTES.md gives each of these, or it follows from what they say. I saw each one.

Two people can work on one drawing, or one on an old version, mostly with no warning:
- An unreserved hard link is moved to another disk, or is renamed and saved between two runs. Ann and
  Bob can each reserve one.
- A reserved drawing gets a new link and is saved under it, between two runs. Bob gets the saved file.
  It's the same for a symbolic link that's renamed and then replaced by a save.
- A reserved drawing is renamed and saved, and a new file takes its old name. Bob gets the real one.
- A split is linked again and saved again, between two runs. The old side is "diverged", and is granted
  with just the usual warning of a split. So is a stale side after a `touch`.
- A tracked folder is away for two runs a minute apart, as an unmounted disk would be. Its stale side is
  then granted to Bob while Ann holds the other.
- A linked drawing is saved during a mistaken `ignore '*'`. Its holder is warned, but the old side is
  never stale. It's "yours" to her, and free once she releases it.
- A save parts a hard link that's outside the tracked folders.

A reserved drawing is reported as missing, and `check` calls its file free:
- It moves to another folder, gets another name and is saved.
- A run sees the editor's temporary file, and the saved drawing is renamed before the next.
- It's saved with no edits, keeping an ignored backup, and is moved before the next run.

Anyone's pattern gets round a refusal, with no `--force`:
- Bob ignores the name of Ann's side, reserves the other, diverged side, and runs `unignore`. Each is then
  told that their side "is yours".
- Bob ignores the name of Ann's drawing, and can then `untrack` its folder.

A file is wrongly refused until someone steps in:
- A run in the middle of Ann's save draws in an unreserved neighbor that was saved since the last run.
- A plain `cp` of her drawing is drawn in if one of its hard links is removed before the next run. Rule 3
  doesn't give that exception. An older `cp -p` copy is drawn in when the drawing is removed.
- An ignored backup that's renamed to a .dwg, to recover it, puts her reservation in doubt.
- An old version that's restored over one link is "ahead", and the newer one is stale.

## 2027-01-08, a second review, of 5498711

The code is the same, so I looked elsewhere, and the bugs are numbered on from those above. I ran the
built program on two real disks. These turned up nothing:
- Odd arguments, odd paths for the registry, and names of files and people that aren't UTF-8.
- A registry that can't be written, a 1 GB drawing, and 10,000 files on one command line.
- 37,000 runs while other folders and links were made, renamed and removed without pause.

I also tried 3,000 random histories of saves, chains of symbolic links and moves between disks, with a run
after each step. Two lost a side, as in the first gap below, and the rest were right.

I closed folders by their modes on a real disk, with one account. Separate accounts are still untried.
Each case starts afresh, as above, and disk2 is a tracked folder on another disk.

### Bugs, worst first

**7. A run by someone who can't read a folder frees a drawing that was saved and moved out of it.**
- Input: Bob can't read bridge/own. Ann reserves bridge/own/x.dwg, saves it, and moves it to road/x.dwg.
  Bob runs `status`, Ann runs `status`, and Bob runs `check road/x.dwg`.
- Right: refused, at least once Ann's run has seen both folders. A name is gone, and a new file has that
  name in another folder (README.md's table, and rules 2 and 4). He is refused if her run comes first.
- Seen: "is free", and her drawing is missing. If his first command is `reserve`, it's granted (#2) with
  no warning, even of the closed folder. So it is after a plain `mv` to disk2, with no save.

**8. A missing drawing that comes back in another folder can be left free.**
- Input: Ann reserves road/plan.dwg, moves it out of the tracked folders, and runs `status`. She moves it
  to disk2/plan.dwg, and `status` runs when only part of it has been copied. Once it's all there, Bob
  runs `reserve disk2/plan.dwg`.
- Right: refused. By NOTES.md, a file that brings back a missing drawing's contents is protected unless a
  copy was there all along, and there was none. He is refused if no run comes during the copy.
- Seen: granted (#2), with just the warning that her drawing is missing. So it is if she moves it to an
  untracked folder, runs `status`, saves it and tracks that folder. Without that `status`, he's refused.
  README.md lists neither history (rule 2), and the cron job that it advises makes both likelier.

**9. Pointing a symbolic link at a separate drawing makes that drawing a side of a split.**
- Input: tunnel/cur.dwg is a symbolic link to road/plan.dwg. Run `cp -p road/plan.dwg tunnel/plan.dwg`,
  and Bob reserves the copy. Point cur.dwg at the copy, and save road/plan.dwg. Bob runs
  `check tunnel/plan.dwg`, and Ann runs `reserve road/plan.dwg`.
- Right: both succeed, since a copy is a separate drawing. By NOTES.md, a symbolic link that's pointed
  at a file which isn't a side counts as gone. His `check` succeeds if the copy was a plain `cp`.
- Seen: his own copy is "stale, since road/plan.dwg has changed", and she's told "reserved by bob (#1)".
  It's the same a minute later.
- An unrelated drawing can be caught too. Save bridge/deck.dwg, and Bob reserves road/plan.dwg. Run
  `ln -sf ../road/plan.dwg tunnel/deck.dwg`. Ann's `reserve` and `separate` of bridge/deck.dwg both say
  "reserved by bob (#1)", even after the minute's watch.

**10. A split follows the editor's backup in place of its stale side, which is then granted.**
- Input: with no pattern, save bridge/deck.dwg, keeping deck.dwg~. Before any run, move tunnel/deck.dwg
  to road/old.dwg. Ann reserves bridge/deck.dwg, and saves it again in the same way. Bob runs
  `reserve road/old.dwg`.
- Right: refused, since a split's name follows a rename (rules 14 to 16). He is refused if the backup is
  deck.bak, or `*~` is ignored.
- Seen: granted (#2), with no warning. `splits` lists just bridge/deck.dwg and bridge/deck.dwg~.

**11. Removing my drawing costs a neighbor theirs, if a run sees their editor's temporary file.**
- Input: Ann reserves road/plan.dwg, and Bob reserves road/b.dwg. She removes hers. His editor writes his
  changes to road/b.tmp, `status` runs, and the editor renames that to b.dwg. Bob runs `check road/b.dwg`.
- Right: "is yours", as it is without that run. Rule 10 promises this, and neither of its exceptions
  fits: his name was never vacant, and he didn't rename his drawing.
- Seen: "reserved by ann (#1)", and neither holds it. That outlasts his own `decide` and his next save.
  It also happens if she only removes a spare hard link from his folder.

**12. Repointing one symbolic link that many others go through blocks everyone for minutes.**
- Input: road/current.dwg is a symbolic link to plan.dwg, and 1,500 project folders each have a symbolic
  link to current.dwg, as for a shared title block. Ann reserves road/plan.dwg. Point current.dwg at
  another drawing, and run `check tunnel/deck.dwg`.
- Right: seconds at most. The run before took 0.04 seconds, and the one after took 0.2.
- Seen: 166 seconds, and someone else's `check` failed meanwhile with "the registry is busy". It takes
  6 seconds with 500 links, and 48 with 1,000.

### More gaps, for the owner to decide

I saw each one. All but the last follow from README.md or NOTES.md.

An old version or a reserved drawing is granted:
- A stale side is moved with a symbolic link left in its place, a run sees that, and the link is removed.
  A minute later, Bob gets it with no warning while Ann holds the other side. He gets it at once if it's
  given a new hard link, and its old name then becomes a symbolic link to her side.
- Hard links named deck.dwg and DECK.DWG start no split. Ann and Bob each get one, with no warning.
- A linked drawing is saved in a folder that Bob can't read. He gets the old side, with no warning.
- Bob can `untrack` a stale side's folder while Ann holds the other side, track it again after a minute,
  and reserve it. None of that takes `--force`.
- A linked drawing is edited in place and then saved, between two runs. The old side is "diverged". So is
  one of three names that was linked again before a second save, even with a run after each step.
- Ann's drawing moves to a new disk, and a run comes before that's tracked. If there's a plain copy of it
  in the folders, Bob gets the real one, with just the warning that hers is missing.

Everyone is held up:
- 800 reserved sheets in one folder are all renamed and saved between two runs. Each reservation then
  protects them all, and the registry is 106 MB. If that happens again before they're decided, the run
  takes a minute.
- A run waits for any program that has a write lease (`F_SETLEASE`) on a new or changed file, as a file
  server may. With two files whose holder didn't answer, reserving another drawing took 90 seconds, and
  a second command failed with "the registry is busy".
