# Reviews

## 2027-01-07, at 254fe5e
**No bug found.**

### What I tried
All of it ran from a separate program that added the package with `stet add`.
- The README's first example, which prints what it says.
- About 11,000 random stacks on a real disk, through the demo's store functions. Each had up to five
  layers with roots and markers, and an alias, and in a quarter of them layers could share a store.
  Each took 20 steps: writes, in place or not, removals, renames, and restarts from saved markers.
  After every step I compared listings, reads and reverse names with a plain tree, and checked what
  had changed on the disk. Nothing differed.
- Odd names (`...`, `%2e%2e`, spaces, emoji, a byte order mark, bytes that aren't UTF-8), links, a
  mount under an alias, and one table used as another's store.
- Sizes. Listing or planning to rename 100,000 files takes under 0.3 s over 100 layers. With markers
  in every layer, it takes under 2 s over 1,000 and 7 to 11 s over 4,000. A tree 2,000 folders deep
  takes 0.3 s.

### For the owner to decide
I saw each of these. None breaks a written rule, but each could hurt a user. The worst is first.
1. **Removing an "empty" folder can delete files.** The player has only `saves/slot\1.sav`, which is
   a legal name on Linux. `/game/saves` lists nothing, and removing it without `whole_tree` deletes
   that file. With the demo's stores, the same goes for a link. Renaming a folder also leaves such
   names behind if they're in a lower layer, with no warning. NOTES.md has the rule for removals, and
   the README doesn't. Should the removal be refused as `not_empty`?
2. **Saving by a temporary file undoes writing in place.** Write `/game/art/hero.tmp` in place, and
   rename it to `/game/art/hero.png`, which is the mod's. The new content lands in the player's layer,
   while the mod keeps the old picture and a hidden `hero.tmp`, and would ship both. The player now has
   `art`, so later new art goes there too. Removing a mod's file and writing it again also leaves the
   old one in the mod. The ticket says that plans don't follow the choice, but many editors save in
   these ways.
3. **A Windows drive gets through as a name.** A write to `/game/C:/Windows/x` is given the inner path
   `C:/Windows/x`. A store on Windows that joins this to its folder in the usual way would write
   outside it (I had no Windows to try). A backslash is refused for such stores, but the README's
   duties for a store don't mention drives.
4. **A store that ignores case gets past a marker.** With `/secret.txt` hidden, `/SECRET.txt` reads it.
   The README warns of this, but the demo, which people will copy, doesn't check spellings.
5. **A rename that stops halfway can't be asked for again.** After the move in a rename of `/game/art`
   to `/game/pics`, the player's files are at the new path and the base's at the old. The same request
   is then refused as `taken`. Nothing is lost, but after a crash the caller has to merge them.
6. **Another table's layer id is accepted.** `unmount` with one returned true, and so removed an
   unrelated layer. That's easy to do when a table is rebuilt from saved markers.
7. **An archive that leaves out its folders gives wrong answers quietly.** `/art/a.png` reads from it,
   but `/art`, which the player also has, lists nothing. The README does require those folders.
8. **A read-only mount doesn't protect its files.** With the player's `keep` also mounted read-only at
   `/backup`, removing the tree `/game/keep` deletes what `/backup` showed. `overlap` only looks at the
   layers of one mount.
9. **A few aliases can be very costly,** so this rests on trusting whoever adds them. With 40 nested
   ones, `names_of` gave two million names in 18 s and 3.7 GB. With 10,000 aliases under `/users` to a
   folder of 10,000 mounts, adding one alias to `/users` took 13 s.

### What's called proved
In a scratch copy, two slips left the changed functions' claims proved: a `mount` that replaces an
alias at its path, and a `names_of` that refuses every path of two or more names. The program does
neither, and tests cover both. The README now says that those parts are only tested.

## 2027-01-07, at 161d090
**One bug found,** and it's a stall. I saw no wrong answer from the table.

### Bug: one long name, followed by parent steps, takes time in proportion to the path's square
Take the table and the `kind_of` of the README's first example, and resolve this path:

```stet
"/game/" + "n".repeat(size) + "/x/..".repeat(steps) + "/../art/hero.png"
```

**The right answer** is `base:art/hero.png`, in about a tenth of a second for 4 MB. The README says
that a long path costs time in proportion to its length, and this one meets no alias. A sandbox's
guest can pass it, and nothing has to be stored under the long name. `test/long_paths.stet` says the
same of a guest's path: its cost has to grow with its length, "and not with its square".

**The program** gives that item, but takes minutes. These times are from a release build. For the last
column, I also mounted 20 stores, at `/game/dlc0` to `/game/dlc19`.

| `size` | `steps` | Path | The README's table | With 20 more mounts |
|-|-|-|-|-|
| 1 | 800,000 | 4 MB | 0.1 s | 0.1 s |
| 500,000 | 100,000 | 1 MB | 1.6 s | 9 s |
| 1,000,000 | 200,000 | 2 MB | 11 s | 40 s |
| 2,000,000 | 400,000 | 4 MB | 70 s | 188 s |

At 1 MB, `resolve_write`, `kind_at`, `list`, `plan_remove` and `plan_rename` are as slow as `resolve`.
`names_of` isn't. A caller that limits a path to 64 KB would lose only about 40 ms.

### What else I tried
- 2,000 random sessions of 100 steps, in which the table changes between writes and plans: nested
  mounts, unmounts, chained aliases, and hiding and unhiding. About 2,800 plans were carried out. After
  each step I compared reads, listings and reverse names with the tests' model. Nothing differed.
- Releasing a program that imports the package, and 1,000 tasks that read one table. Both work.
- Renames on a real disk, through the demo's store functions, with hard links, symbolic links, named
  pipes, private folders, and names that are too long, aren't UTF-8 or have a line break.
- Times for 200,000 removals one by one (0.3 s), markers at many depths, and 50,000 mounts.

### For the owner to decide
I saw each of these, and the first review's nine still stand. The worst is first.
1. **A link can stop a rename halfway.** The player has `art/mine` and a link `art/sub`, and the base
   has a folder `art/sub` and a file `art/z`. The demo's stores report nothing at a link, so renaming
   `/game/art` to `/game/pics` is accepted. The move works and the next step fails, which leaves `mine`
   at the new path and `z` at the old. A pipe at the new path also fails a step. The README says that
   each step works as given, and doesn't say what `kind_of` should report for such things.
2. **Renaming one hard link onto another leaves the old path.** If the player's `a.sav` and `b.sav` are
   the same file, as after a tool has merged duplicates, the demo carries out the move with no error,
   and `/game/a.sav` is still there. That's how a POSIX rename works, and the plan is right. But rule 8
   in NOTES.md says that the old path is gone, and the README's duties for a store don't cover this.
3. **A rename can open up a private folder.** A step that makes a folder doesn't say which one it
   stands for. With the demo's functions, the base's folder of mode 700 arrived as 755. Files kept
   their modes.
4. **Markers at many depths cost more than the README says.** Under 1,000 mods that each have 21
   markers, at depths 1 to 7, listing a folder of 100,000 files that's 6 deep took 14 to 18 s. With a
   marker at each level of a base tree 4,000 deep, one write at the bottom took 36 s, against 0.2 s with
   as many markers at the top. That grows with the cube of the depth. I don't count it as a bug, since a
   guest can't put such a tree in a read-only layer.
5. **A trailing slash doesn't ask for a folder.** Renaming the file `/game/a` to `/game/backup/` makes a
   file named `backup`, which a POSIX rename would refuse. NOTES.md says that empty names are ignored.
6. **Taking down a large table is slow.** Making 50,000 mounts took 0.04 s, and unmounting them, newest
   first, took 9 s. The README does say that `unmount` looks through the whole table.
