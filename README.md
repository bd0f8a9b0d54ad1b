# dibs

`dibs` lets a drafter reserve a drawing, so that two people don't work on it at once. Ordinary locks
fail when a drawing has paths in several projects, or when the editor saves by replacing the file. A
reservation stays with its drawing through links, renames and such saves, while a copy is free for
someone else. `dibs` runs on Linux. It tells people who holds what, and never changes a drawing or
stops a save.

## Getting started

Build it with `stet release -o out/dibs`, and put `out/` on your PATH. Then set it up for your firm:
1. Make a folder that every drafter can write, such as one of their group's with mode 2770, and have
   them all set `DIBS_REGISTRY` to it. It holds the *registry*, which is the shared record of the
   reservations and of every file name in your projects.
2. Name your project folders with `dibs track`.
3. **Ignore your editor's backups,** as in `dibs ignore '*.bak' '*.????.rvt'`. Otherwise `dibs` can't
   tell a backup from the drawing, and asks the drafter to choose after every save.
4. Run `dibs status` from cron. Each command is a *run*, which compares the registry with the folders.
   `dibs` sees nothing between runs, so it does best when they're frequent.

A drafter then uses `dibs reserve` before working on a drawing, and `dibs release` afterward. You can
try this in an empty folder:

```sh
mkdir registry bridge tunnel
export DIBS_REGISTRY="$PWD/registry" DIBS_USER=ann
echo deck > bridge/deck.dwg
ln bridge/deck.dwg tunnel/deck.dwg
dibs track bridge tunnel
dibs ignore '*.bak'

dibs reserve bridge/deck.dwg
DIBS_USER=bob dibs reserve tunnel/deck.dwg   # This is refused, since it's the same drawing.
cp bridge/deck.dwg bridge/copy.dwg
DIBS_USER=bob dibs reserve bridge/copy.dwg   # This is granted, since it's a copy.

sed -i.bak s/deck/wider/ bridge/deck.dwg     # This saves by replacing the file.
dibs status                                  # It warns that the two names are now separate files.
ln -f bridge/deck.dwg tunnel/deck.dwg        # This makes them one file again.
dibs release bridge/deck.dwg
```

## Words that it uses

- A file's *names* are its hard links and the symbolic links that lead to it. A name's *ending* is the
  part like .dwg.
- A file's *time* is its time of modification. `mv` and `cp -p` keep that, while a save changes it. A
  *plain copy*, as `cp` makes, has a time of its own.
- A reservation *protects* each file that may be its drawing, and nobody else can reserve those. You
  *hold* a file that's protected for you alone. A drawing that can't be found is *missing*.
- A *split* begins when a save makes separate files of names that were linked. Those files are its
  *sides*. A side is *stale* if it hasn't changed and another has, so it lacks the latest work. A side
  that has changed is *ahead*, or *diverged* if another has too. If none has, each is marked *same*.
- A name is *ignored* if a *pattern* matches all of it, apart from its folders. In a pattern, `*`
  stands for any number of characters and `?` for one. Quote it, so that the shell leaves it alone.

## Commands

| Command | What it does |
|-|-|
| `reserve FILE...` | Reserves drawings, by any of their paths in the tracked folders. |
| `release FILE...`, `release -n NUMBER` | Ends reservations. |
| `check FILE...` | Exits with 0 if each is yours or free, and isn't stale. It suits a script that starts the editor. |
| `status` | Shows who holds what, with each drawing's names, latest change and copies. |
| `decide FILE [-n NUMBER]` | Says which file a reservation is for, and frees the others. |
| `splits` | Lists the splits, and marks each side. |
| `separate FILE` | Takes a side out of its split, as a drawing of its own. It changes no reservation. |
| `track FOLDER...` | Adds project folders. The first use starts the registry. |
| `untrack FOLDER` | Drops a folder that has no reserved drawing. |
| `ignore [PATTERN...]` | Ignores the names that match, for everyone. Given no pattern, it lists them. |
| `unignore PATTERN` | Lets a pattern's names count again. |

`release`, `decide` and `separate` take `--force`, to act on what's protected for someone else. You go
by your account's name, unless `DIBS_USER` gives another. The exit code is 0 for success, 1 for a
refusal and 2 for any other trouble.

## What to do about a warning

Warnings go to standard error, and `dibs status` gives everyone's.

| If it says | Do this |
|-|-|
| a save has split the linked names | Link the newest side over the others with `ln -f`. If they've diverged, merge their changes first. If they should stay apart, use `dibs separate FILE`, and `decide` which one any reservation is for. |
| the evidence for a drawing fits several files | Choose the real one with `dibs decide -n NUMBER FILE`. If the others are backups, ignore their names. |
| a drawing is missing from its path | Find it and use `dibs decide -n NUMBER FILE`, or end the reservation with `dibs release -n NUMBER`. If it's someone else's, make sure that it isn't the file that you've just reserved. |
| a drawing is missing, since its name is ignored | Use `dibs unignore PATTERN`, or release it by its number. |
| a file fits both your drawing and someone else's | Agree whose it is. The other person then releases theirs, or decides on another file. |
| a file has hard links that the tracked folders don't show | Track the folders that they're in, or don't save the drawing there. |
| the tracked folder is missing | Put it back, or track its new path and untrack the old one. |
| you can't read a folder | Have someone who can read it run `dibs status`, since a reserved drawing may have left it. |

## How it follows a drawing

The registry keeps each reserved file's names, its time, a hash of its contents and its *identity*,
which is its device, its inode and when it was created. A file is *new* if the last run didn't see its
identity, even if it has replaced another file.

- The same identity under another name is a rename or a link, and a new file at a known name is a save.
  The reservation follows both.
- If the drawing is gone and a new file has its contents, that's a move to another disk, and the
  reservation follows it too.
- A drawing has *lost a name* if it has fewer hard links than before, or if one is vacant and only a
  name with another ending makes up for it. It may have been renamed and then saved, so each new file
  that's *near* is protected too. A file is near if it's in the vacant name's folder, or has that name in
  another folder.
- A name that the drawing has left is *watched* for at least a minute, since a save may be under way.
  A file that arrives there meanwhile is protected.
- When the evidence fits several files, they all stay protected until someone decides.

A split is remembered whether or not its drawing is reserved, until its names are linked again,
separated or gone. While any side is protected for you, nobody else can get another. A stale side is
refused to everyone.

An ignored name isn't protected or shown, starts no split and can't be reserved. A reservation or a
split that already had the name gets it back after `unignore`.

## What's proved, and what's only tested

The proofs are about one run. They start from a list of the files in the folders, hold for any such
list, and end at the command's report and the registry in memory. A file that's empty or wasn't read
never counts as having a drawing's contents. These are the main things that are proved, and
`stet prove --list-claims` lists them all:
- A file is never held by two people.
- Every listed file that has a reserved drawing's identity, one of its names or a watched name is
  protected, unless that name is a symbolic link which has been pointed elsewhere.
- When a drawing loses a name, each new file with its contents and its time is protected. So is each
  new file that's near, unless it passes for a plain copy, another file's move or the save of a reserved
  drawing.
- While none of a reservation's files is missing or loses a name, it takes in no other file, except one
  at a name that it knows or watches, or one that it protected before.
- `reserve` succeeds exactly when the run saw the file under that path, it's protected for nobody else,
  and no split in the registry forbids it. You then hold it. `check` refuses the same protected files
  and sides.
- Only `release` ends a reservation, and none ever changes hands. `release` and `decide` need `--force`
  for someone else's.
- Taking the ignored names out of a reservation never frees a file that has a hard link which isn't
  ignored, and never leaves the reservation without a file.
- When a save parts two names of your drawing that a run saw linked, your reservation is marked as
  split. While it's marked and isn't missing, each of your commands that runs to its end warns you.
- `release` and `decide` never end a split. `separate` takes out just the side that you name, and needs
  `--force` if a side is protected for someone else.
- `untrack` is refused if it would hide a name of a reserved drawing that isn't missing.
- The registry's checksum catches any one changed byte, and each wait for its lock has a limit.

These things are only tested, by examples and by random histories that are compared with two models:
- The program reads the folders rightly, matches patterns, and hands each command's arguments to the
  proved rules.
- The evidence means what the section above says, so that the real drawing is among the protected
  files. That includes histories that take several runs, such as a move to another disk, runs in the
  middle of saves, and runs that can't read a folder.
- Splits are found, followed from run to run and marked rightly, with ignored names or without.
- The other warnings are given, and the report is worded and printed rightly.
- Commands take turns, and the registry survives a kill, a power cut or a failing disk. Every command
  tests its checksum, and one that an earlier version saved still opens.

Unreadable folders are only tested on a simulated disk, and sharing between real accounts isn't tested.
That nothing outside `DIBS_REGISTRY` is written is enforced as the program runs.

## Limits

### Where it can be used
- It's meant for the users of one machine, since inodes, locks and clocks may not carry over to
  another. Drafters are trusted to be who they say.
- An earlier version may not read a later one's registry, so replace every copy of `dibs` at once.
- Where a file's time of creation can't be read, a new file that reuses an inode passes for the old
  one. A file that a reservation has moved on from then isn't recognized if it comes back.

### Your drawing can be left free
`decide -n` mends each of these, unless someone has reserved the file first.
- It's reported as missing if, between two runs, it's moved to another folder, renamed and saved. So it
  is if a run sees the editor's temporary file, and the saved drawing is moved before the next.
- The reservation goes to the wrong file if, between two runs, the drawing is renamed and saved or moved
  to another disk, and a new file takes its old name. It goes to a copy if the drawing is copied and
  then leaves the tracked folders.
- A save under a link that was made since the last run looks unrelated, and nobody is warned. So does a
  save over a symbolic link that has just been renamed.
- A drawing that's both saved with a backup and moved between two runs is lost if the save had no edits,
  or if the backup has the drawing's own ending and isn't ignored.
- If it's saved and moved over another reserved drawing, that's taken for the other's save. So is a move
  there from another disk, with a run in the middle. A file that `cp` overwrites isn't new, so a drawing
  isn't followed there by its contents alone.
- During a move to another disk, the new file is free until the old one is removed. If a run sees both
  and the move changes the time, it stays free.
- A missing drawing that comes back in another folder stays free if it was saved meanwhile, if a run saw
  it half copied, or if a copy of it was in the folders all along.
- A save that leaves the name vacant for a minute can lose it.

### Another file can be protected by mistake
It stays so until the reservation that took it is decided or released.
- When your drawing loses a name, an unreserved neighbor that has just been saved is protected, and so
  is a new `cp -p` copy anywhere. A rename to another ending is enough, or a run in the middle of a save.
- If one of its hard links is removed, a new plain copy and an older, unreserved `cp -p` copy are
  protected as well.
- A neighbor's reserved drawing can be caught too, and then neither of you holds it. That happens if
  they both renamed and saved it, or if a run during their save saw its name vacant or saw their
  editor's temporary file.
- A move to another disk can catch another drawing of the same name, if a run finds that one still being
  copied, or if the move changes the times.
- A watch doesn't end while its folder has changed within a minute of every run. In such a busy folder,
  an unrelated file that takes the old name is protected.

### A split can be missed or forgotten
Two people can then reserve its files, and a stale one isn't refused.
- No split begins between names with different endings, even .dwg and .DWG, or with a .bak. Nor does one
  if the link was made since the last run, is outside the tracked folders, or is moved to another disk.
- A side drops out if it's renamed and saved between two runs, moved by a plain copy, or renamed to a
  name that was already ignored.
- It drops out if it's away for over a minute, as when its disk is unmounted or anyone untracks its
  folder.
- It drops out if a run sees it under a new name as well as its old one, and the old one is then removed
  or made a link to another side.
- An unrelated file that takes a renamed side's old name while that's watched takes its place, and the
  side is then free. A `cp -p` copy can likewise take the place of a side that's renamed to another
  ending.
- If names are linked again and split afresh while another side is ignored, `unignore` leaves two
  splits. A name that joins after that is only in the later one, so holding that side doesn't keep
  others from it.

### A side can be marked wrongly
Splits go by names and times, and never by what a drawing says. Use `separate` on a file that doesn't
belong.
- Any other time counts as a change. So a stale side that's touched or saved becomes diverged and can be
  reserved, and an old version that's restored over a link is ahead. An edit that puts the old time back
  isn't seen.
- A side is compared with the drawing as a run last saw it whole. So an old side is diverged, and not
  stale, if the drawing was edited in place or linked again since then. Copying one side over another
  leaves them diverged too.
- Any file that takes a side's name becomes a side, even an unrelated drawing that a symbolic link there
  leads to. So can a `cp -p` copy that one of the drawing's symbolic links is pointed at.
- When a side goes, a file with its size and time is taken for its move, if it arrived just then, or has
  the same name and arrived during the split. After `unignore`, an older copy that was ignored counts as
  having arrived. A backup such as deck.dwg~ can also be taken for a link that was removed.

### Ignored names
- Anyone may add a pattern, with no `--force`. That can free a file that's protected for someone else,
  or let its folder be untracked.
- A drawing isn't followed while it's ignored. If it's renamed and saved meanwhile, or saved with a
  backup that isn't ignored, it needs `decide -n` afterward. If a save parts its links meanwhile, its
  holder is warned, but the old file is never stale.
- An ignored side counts as it was last seen. Its saves aren't seen until `unignore`, and its move to
  another disk isn't followed. It can get another side refused for a split that isn't listed, even after
  it's been removed.
- A file that stops being ignored is new, so it's protected if it's near a drawing that has just lost a
  name. A backup that you rename to recover it is protected beside the drawing, until you decide.

### Folders that you can't read
A run takes such a folder to be as it was last seen.
- A reserved drawing that's saved and moved out of it, or moved to another disk, is called free until a
  run can read the folder. Whoever reserves it meanwhile keeps it. That later run also protects
  everything near the lost name that has arrived in all that time.
- A save in it isn't seen, so a linked name outside isn't called stale.
- If it's renamed, you're wrongly told that the reserved drawings in it are missing.

### Time and memory
Commands take turns, so a slow run holds everyone up. One that has waited for a minute says "the
registry is busy", and changes nothing. With 200,000 drawings and 2,000 reservations, a run usually
takes about a second and 240 MB. Thousands of splits add little, and each pattern adds up to 0.03
seconds. These runs take longer:

| What has happened | How long the next run takes |
|-|-|
| Those 2,000 vanish or change their endings, just as all the others are replaced. | Up to half a minute |
| Those 200,000 all have one name, and move to another disk. | Two minutes, or far more if their times change |
| 800 reserved drawings in a folder are all renamed and saved, twice, with no `decide`. | A minute, with a registry of over 100 MB |
| Each of a drawing's 10,000 hard links is renamed. | From 5 seconds to half a minute |
| A symbolic link that 1,500 others go through is pointed at another drawing. | Nearly three minutes |
| A program such as a file server has a write lease on a new or changed file, and doesn't answer. | 45 seconds for each file |

After 100,000 linked drawings move to another disk, runs take 500 MB while the old names are watched.

NOTES.md has the finer rules, and AGENTS.md shows a programmer around the code.
