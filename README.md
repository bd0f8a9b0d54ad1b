# dibs

Reservations that follow drawings. A drafter reserves a drawing, and the reservation stays with it
through hard and symbolic links, renames, and editors that save by replacing the file. A copy is a
separate drawing. It runs on Linux, and never changes a drawing or stops a save: it tells people who
holds what.

Build it with `stet release -o out/dibs`, and put `out/` on your PATH.

## Try it

```sh
mkdir registry bridge tunnel
export DIBS_REGISTRY="$PWD/registry"
echo deck > bridge/deck.dwg
ln bridge/deck.dwg tunnel/deck.dwg
dibs track bridge tunnel

dibs reserve bridge/deck.dwg
DIBS_USER=bob dibs reserve tunnel/deck.dwg   # refused: it's the same drawing
cp bridge/deck.dwg bridge/copy.dwg
DIBS_USER=bob dibs reserve bridge/copy.dwg   # granted: it's a copy

sed -i s/deck/wider/ bridge/deck.dwg         # a save that replaces the file
dibs status                                  # warns of the split, and protects both halves
dibs decide bridge/deck.dwg                  # frees tunnel/deck.dwg
dibs release bridge/deck.dwg
```

| Command | What it does |
|-|-|
| `track FOLDER...` | Adds project folders. The first use starts the registry. |
| `untrack FOLDER` | Drops a folder that has no reserved drawing. |
| `reserve FILE...` | Reserves drawings, by any of their paths in the tracked folders. |
| `check FILE...` | Exits with 0 if each is yours or free. It suits a script that starts the editor. |
| `status` | Shows who holds what, with each drawing's names, latest change and copies. |
| `decide FILE [-n NUMBER]` | Says which file a reservation is for, and frees the others. |
| `release FILE...`, `release -n NUMBER` | Ends reservations. |

`release` and `decide` take `--force`, to act on someone else's reservation. The exit code is 0 for
success, 1 for a refusal and 2 for any other trouble. Warnings go to standard error.

`DIBS_REGISTRY` names a folder that every drafter can write, such as one of their group's with mode
2770. It will list every file name in the tracked folders. You go by your account's name, unless
`DIBS_USER` gives another, so drafters are trusted to be who they say. It's meant for the users of one
machine, since inode numbers and locks may not carry over to another.

## How it follows a drawing

The registry keeps each reserved file's identity (device, inode and time of birth), its names and a
hash of its contents. Every command first compares those with the folders.

| What it finds | What it concludes |
|-|-|
| The same identity under other names | A rename or a link. The reservation follows. |
| A new file at a known name, even in a renamed folder | A save. The reservation follows. |
| The same contents in another file, while the drawing is still there | A copy, which is free. |
| The drawing is gone, and a new file has its contents | A move from another disk. The reservation follows. |
| Linked names that now lead to different files | A split. It warns, and protects both. |
| One file has the identity and another the name, as when an editor keeps a backup | It warns, and protects both. |
| A name is gone, and a new file is in that folder, or has that name in another | Perhaps a rename and then a save. It warns, and protects the new file too. |
| One file fits two people's reservations, as when one drawing is moved over another | It warns, and nobody holds the file until one of them gives way. |
| Nothing fits | It warns that the drawing is missing, and keeps the reservation. |

A file is new if the last run didn't see its identity, whether it's under a fresh name or has replaced
another file. So a drawing that's moved over an older one is protected as it is under a fresh name.
- **The price:** the folders can't tell that move from a save of the older file. So if an unreserved
  drawing is saved just as yours vanishes, in the same folder or under the same name in another, it's
  protected for you until you `decide`.
- **The exception:** a file that has replaced another reserved drawing is taken for that drawing's
  save. It fits yours too only if it has your drawing's contents, and then neither of you holds it. If
  you save your drawing and move it over a reserved one, yours is reported as missing.
- **The limit:** a file that's overwritten in place, as by `cp`, keeps its identity and isn't new. Where
  no time of birth can be read, nor is a file that reuses an inode which the last run saw.

It only sees the folders when it runs, and some histories leave no evidence. If a drawing moves to
another folder, gets another name and is saved, all between two runs, it's reported as missing. If
it's renamed and saved, and a new file takes its old name, the reservation goes to that new file.
`decide -n` mends both, and running `dibs status` from cron makes them rare. With 200,000 drawings
and 2,000 reservations, a run takes about half a second and 210 MB. Each drawing that has vanished is
compared with each new file, so if those 2,000 vanish just as all the others are replaced, that run
takes about half a minute.

## What's proved, and what's tested

These are proved of the registry's rules, for any list of files that they're given:
- A file is never held by two people. It's refused exactly when it's protected for someone else.
- Every file that has a reserved drawing's identity, or one of its names, is protected for its holder.
  So if two do, both are. A symbolic link that's been pointed at another file doesn't count.
- Comparing the registry with the folders only stops protecting a file by handing that on to one with
  its identity, its name or its contents.
- While a drawing is still there with as many names, no other file is drawn in unless it has the
  drawing's identity or one of its names. So a copy stays free.
- When a drawing has just vanished altogether, every new file that has its contents is protected. So
  is every new file in its folder or with its name, unless that has replaced a reserved drawing.
- A file that has replaced a reserved drawing is never drawn into another reservation, unless it has
  contents, an identity or a name that the other one knows.
- Only `release` ends a reservation, and none ever changes hands. Only the holder can release or
  decide one, unless it's forced.

These are only tested:
- Reading identities, names and contents from the disk, and matching a path to its file.
- The comparisons of two folders, two file names and two hashes, which the proofs share with the code.
- Which new files are protected when a drawing loses only some of its names or was already missing,
  that files elsewhere stay free when one vanishes, and how long a vacant name is watched. A model
  tries most of these on random histories.
- The warnings, including the one for a split, and all other output.
- That commands take turns, and that the registry survives a kill, a power cut or a failing disk.
- Closed folders are tested on a simulated disk alone, and sharing between real accounts isn't tested.

That nothing outside `DIBS_REGISTRY` is ever written is enforced as the program runs.
