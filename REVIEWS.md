# Reviews

## 2027-01-08, of f330d7c

I ran the built program on two real disks, with a real clock. These turned up nothing:
- Odd patterns and names, broken links, pipes, very deep folders and far-off dates.
- A registry that's cut short, zeroed, reached through a link or inside a tracked folder.
- Thirty people reserving at once, and 10,000 tries at a drawing while it was saved without pause.
- 100,000 linked drawings with 2,000 reservations and 5,000 splits, through `ignore` and `unignore`. No
  run took over 1.4 seconds.
- About 900 random histories, which gave the same answers with ignored backups as with none, even with
  a run in the middle of each save. Adding `ignore` and then `unignore` to them found bug 6.

I didn't try separate accounts, and tried a closed folder only on the simulated disk.

Each case below starts afresh. The folders bridge, road and tunnel are tracked, and a
run has seen them. road/plan.dwg has no links, and bridge/deck.dwg and tunnel/deck.dwg are hard links.
A save replaces the file. To save "keeping" a name is to rename the drawing to it, and write a new file.

### Bugs, worst first

**1. After a rename and a save that keeps a backup, the drawing is free, and nobody is warned.**
- Input: with no pattern, Ann reserves road/plan.dwg. With no run in between, she renames it to
  road/plan2.dwg and saves it, keeping plan2.bak. Bob runs `reserve road/plan2.dwg`.
- Right: refused, with a warning. By README.md's table, when a name is gone and a new file is in that
  folder, both are protected. This isn't among its histories that can't be followed (rules 2 and 4). He
  is refused if the save keeps no backup, or `*.bak` is ignored.
- Seen: granted (#2). `status` lists just plan2.bak under #1, and no command warns. It's the same if she
  saves it, keeping plan.bak, and then moves it to tunnel/plan.dwg.

**2. A stale side that's renamed and then ignored is lost to its split for good.**
- Input: save bridge/deck.dwg, and run `status`. Rename tunnel/deck.dwg to tunnel/old.dwg. Run `splits`,
  which calls it stale, and at once `ignore 'old*'`. Wait 62 seconds, and run `status` and
  `unignore 'old*'`. Ann reserves bridge/deck.dwg. Bob runs `reserve tunnel/old.dwg`.
- Right: refused, since ignored names rejoin their split (README.md, and rules 14 to 16). He is refused
  if a minute passes before the `ignore`.
- Seen: granted, with no warning, and "nothing is split". Just after the `ignore`, `splits` listed
  "stale tunnel/deck.dwg", which wasn't there.

**3. An ignored name doesn't rejoin its split if the other names have been renamed.**
- Input: link road/old.dwg to bridge/deck.dwg, and run `status`. Save both of the deck.dwg names, and run
  `status` and `ignore 'old*'`. Rename each deck.dwg to d2.dwg. Run `splits`, which has followed both,
  and `unignore 'old*'`. Wait 62 seconds. Ann reserves bridge/d2.dwg. Bob runs `reserve road/old.dwg`.
- Right: one split of three names, and Bob is refused, as with no pattern (rules 14 to 16). README.md
  only excepts a split that's left with one side, and this one kept two.
- Seen: after `unignore` there's a second split, of old.dwg and the two names that are gone. It ends a
  minute later, and Bob is granted the stale side with no warning. If it's a folder with all of the
  names that's renamed, the split is listed twice.

**4. Two runs in the middle of saves free a reserved drawing under its own name, even with a pattern.**
- Input: ignore `*.bak`. Ann reserves bridge/deck.dwg. She renames it to deck.bak, `status` runs, and she
  writes the new file. After 62 seconds with no run, all three happen again. Bob runs
  `reserve bridge/deck.dwg`.
- Right: refused, and Ann is warned of the split (rules 1, 2 and 6). The minute's watch on a name allows
  what happened, but the name was only vacant for two moments. README.md doesn't list this history, and
  says of splits that "a run in the middle of a save does no harm".
- Seen: granted (#2), with no warning, and "nothing is split". Ann is told that the stale tunnel/deck.dwg
  "is yours". A split that was already open is lost too. With no pattern, the unlinked road/plan.dwg is
  freed in the same way.

**5. Renaming a folder that someone can't read lets their runs end a split.** I saw this one by running
`main` on the simulated disk.
- Input: bridge/own/x.dwg and tunnel/x.dwg are hard links that a run has seen, and Bob can't read
  bridge/own. Ann saves and reserves the first, and renames its folder to own2. Bob runs `status`, and
  two minutes later `reserve tunnel/x.dwg`.
- Right: refused. A folder that you can't read is taken to be as it was last seen, and a split's name
  follows a rename of its folder (rules 14 to 16).
- Seen: his `status` says that own2 is "taken to be as it was last seen", but calls her drawing missing.
  He's then granted the stale side. Her next run finds her drawing, gives no warning, and has no split.

**6. After `ignore` and `unignore`, an old copy can become a stale side.**
- Input: `cp -p bridge/deck.dwg road/deck.dwg`, and run `status`. Save bridge/deck.dwg. Run `status`,
  `ignore '*'` and `unignore '*'`. Remove tunnel/deck.dwg, run `status`, and wait 62 seconds. Bob runs
  `reserve road/deck.dwg`.
- Right: granted, as with no pattern. A copy only stands in for a side if it arrived during the split.
  README.md does call such files new after `unignore`, but gives that effect only for a drawing that has
  just vanished.
- Seen: "stale, since bridge/deck.dwg has changed", and exit code 1.

### Known gaps, for the owner to decide

README.md or NOTES.md gives each of these, or it follows from what they say. I saw each one.

Two people can work on one drawing, or one on an old version, mostly with no warning:
- An unreserved hard link is moved to another disk, or is renamed and saved between two runs. Ann and
  Bob can each reserve one.
- A reserved drawing gets a new link and is saved under it, between two runs. Bob gets the saved file.
  It's the same for a symbolic link that's renamed and then replaced by a save.
- A reserved drawing is renamed and saved, and a new file takes its old name. Bob gets the real one.
- A split is linked again and saved again, between two runs. The old side is "diverged", and is granted
  with just the usual warning of a split. So is a stale side after a `touch`.
- A tracked folder is away for two runs a minute apart, as an unmounted disk would be. Its stale side is
  then granted to Bob while Ann holds the other.
- A linked drawing is saved during a mistaken `ignore '*'`. Its holder is warned, but the old side is
  never stale. It's "yours" to her, and free once she releases it.
- A save parts a hard link that's outside the tracked folders.

A reserved drawing is reported as missing, and `check` calls its file free:
- It moves to another folder, gets another name and is saved.
- A run sees the editor's temporary file, and the saved drawing is renamed before the next.
- It's saved with no edits, keeping an ignored backup, and is moved before the next run.

Anyone's pattern gets round a refusal, with no `--force`:
- Bob ignores the name of Ann's side, reserves the other, diverged side, and runs `unignore`. Each is then
  told that their side "is yours".
- Bob ignores the name of Ann's drawing, and can then `untrack` its folder.

A file is wrongly refused until someone steps in:
- A run in the middle of Ann's save draws in an unreserved neighbor that was saved since the last run.
- A plain `cp` of her drawing is drawn in if one of its hard links is removed before the next run. Rule 3
  doesn't give that exception. An older `cp -p` copy is drawn in when the drawing is removed.
- An ignored backup that's renamed to a .dwg, to recover it, puts her reservation in doubt.
- An old version that's restored over one link is "ahead", and the newer one is stale.
