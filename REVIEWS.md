# Reviews

## 2027-01-07, at 254fe5e
**No bug found.**

### What I tried
All of it ran from a separate program that added the package with `stet add`.
- The README's first example, which prints what it says.
- About 11,000 random stacks on a real disk, through the demo's store functions. Each had up to five
  layers with roots and markers, and an alias, and in a quarter of them layers could share a store.
  Each took 20 steps: writes, in place or not, removals, renames, and restarts from saved markers.
  After every step I compared listings, reads and reverse names with a plain tree, and checked what
  had changed on the disk. Nothing differed.
- Odd names (`...`, `%2e%2e`, spaces, emoji, a byte order mark, bytes that aren't UTF-8), links, a
  mount under an alias, and one table used as another's store.
- Sizes. Listing or planning to rename 100,000 files takes under 0.3 s over 100 layers. With markers
  in every layer, it takes under 2 s over 1,000 and 7 to 11 s over 4,000. A tree 2,000 folders deep
  takes 0.3 s.

### For the owner to decide
I saw each of these. None breaks a written rule, but each could hurt a user. The worst is first.
1. **Removing an "empty" folder can delete files.** The player has only `saves/slot\1.sav`, which is
   a legal name on Linux. `/game/saves` lists nothing, and removing it without `whole_tree` deletes
   that file. With the demo's stores, the same goes for a link. Renaming a folder also leaves such
   names behind if they're in a lower layer, with no warning. NOTES.md has the rule for removals, and
   the README doesn't. Should the removal be refused as `not_empty`?
2. **Saving by a temporary file undoes writing in place.** Write `/game/art/hero.tmp` in place, and
   rename it to `/game/art/hero.png`, which is the mod's. The new content lands in the player's layer,
   while the mod keeps the old picture and a hidden `hero.tmp`, and would ship both. The player now has
   `art`, so later new art goes there too. Removing a mod's file and writing it again also leaves the
   old one in the mod. The ticket says that plans don't follow the choice, but many editors save in
   these ways.
3. **A Windows drive gets through as a name.** A write to `/game/C:/Windows/x` is given the inner path
   `C:/Windows/x`. A store on Windows that joins this to its folder in the usual way would write
   outside it (I had no Windows to try). A backslash is refused for such stores, but the README's
   duties for a store don't mention drives.
4. **A store that ignores case gets past a marker.** With `/secret.txt` hidden, `/SECRET.txt` reads it.
   The README warns of this, but the demo, which people will copy, doesn't check spellings.
5. **A rename that stops halfway can't be asked for again.** After the move in a rename of `/game/art`
   to `/game/pics`, the player's files are at the new path and the base's at the old. The same request
   is then refused as `taken`. Nothing is lost, but after a crash the caller has to merge them.
6. **Another table's layer id is accepted.** `unmount` with one returned true, and so removed an
   unrelated layer. That's easy to do when a table is rebuilt from saved markers.
7. **An archive that leaves out its folders gives wrong answers quietly.** `/art/a.png` reads from it,
   but `/art`, which the player also has, lists nothing. The README does require those folders.
8. **A read-only mount doesn't protect its files.** With the player's `keep` also mounted read-only at
   `/backup`, removing the tree `/game/keep` deletes what `/backup` showed. `overlap` only looks at the
   layers of one mount.
9. **A few aliases can be very costly,** so this rests on trusting whoever adds them. With 40 nested
   ones, `names_of` gave two million names in 18 s and 3.7 GB. With 10,000 aliases under `/users` to a
   folder of 10,000 mounts, adding one alias to `/users` took 13 s.

### What's called proved
In a scratch copy, two slips left the changed functions' claims proved: a `mount` that replaces an
alias at its path, and a `names_of` that refuses every path of two or more names. The program does
neither, and tests cover both. The README now says that those parts are only tested.
