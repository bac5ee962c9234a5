# overlay
This package presents many stores as one tree of paths, as a game's assets or a sandbox needs. You
mount stores at paths, stack read-only and writable layers, add aliases and hide names. The table
then says where to read or write a path, what a folder holds, how to remove or rename something, and
under which names a stored item can be seen. It does no input or output itself: a store is just a
name, and you pass a function that says what's in it.

## Getting started
Add it with `stet add PATH/TO/THIS/FOLDER vfs/overlay`. This program puts a player's files over a
game's, and prints what its comments say.

```stet
import vfs/overlay { Kind, Table }

// Says what a store has at a path. A real one would ask a disk or an archive.
fn kind_of(store: Str, path: Str) -> Kind? {
  match "{store}:{path}" {
    "base:" | "base:art" => :folder
    "base:art/hero.png" | "base:art/spider.png" => :file
    else => none
  }
}

fn main() {
  var table = Table()
  table.mount("/game", "base")
  player = table.mount("/game", "player", :writable)
  table.hide(player, "/game/art/spider.png")
  table.alias("/skin", "/game/art")

  if table.resolve("/skin/hero.png", kind_of) is some(item) {
    Console.print("read {item.store}:{item.path}")  // read base:art/hero.png
  }

  target = table.resolve_write("/skin/hero.png", kind_of)
  Console.print("write {target.store}:{target.path}")  // write player:art/hero.png

  names = table.names_of("base", "art/hero.png", kind_of)
  Console.print(names.join(" "))  // /game/art/hero.png /skin/hero.png
}
```

For real folders, copy [demo/stores.stet](demo/stores.stet) and [demo/files.stet](demo/files.stet),
and have them import `vfs/overlay`. They also list, remove and rename, as `stet run demo/main.stet`
shows.

| Call | What it does |
|-|-|
| `mount(at, store, access, root, beneath, markers)` | Adds a layer and returns its id. By default it's read-only, shows the whole store and goes on top. |
| `unmount(layer)` | Removes a layer and its markers. |
| `alias(at, target)`, `unalias(at)` | Makes one virtual path stand for another. |
| `hide(layer, path)`, `unhide(layer, path)` | Sets a marker, which conceals a path and all that's under it in the layers beneath that one. |
| `markers(layer)` | Lists a layer's markers, or returns none if the layer is gone. |
| `resolve(path, kind_of)` | Returns the store and inner path to read, or none. |
| `resolve_write(path, kind_of, kind, in_place)` | Returns where to write a file or make a folder. Its `current` is the item to copy first if you're editing. |
| `kind_at(path, kind_of)` | Says whether a virtual path is a file, a folder or nothing. |
| `list(folder, kind_of, entries_of)` | Merges the listings that `entries_of(store, path)` gives. |
| `names_of(store, path, kind_of)` | Returns every virtual path that resolves to a stored item. |
| `plan_remove(path, kind_of, entries_of, whole_tree)` | Returns how to remove a path. |
| `plan_rename(old_path, new_path, kind_of, entries_of)` | Returns how to rename a file or a whole tree within its mount. |

## Writing in place
An ordinary write goes to the highest writable layer. To work on a lower one, such as a mod beneath
the player's layer, pass `in_place: true`.

1. If the item that the path shows is in a writable layer, the write goes to that item.
2. Otherwise it goes to the highest writable layer that has the path's immediate parent, after
   aliases, and where no higher layer's copy, marker or file would conceal it. For a name directly
   under the mount point, that parent is the layer's root.
3. If there's no such layer, you get the answer that an ordinary write gets.

## Removing and renaming
Asking for a plan changes nothing. Take its `steps()` in order, and then pass its `marker`, if it has
one, to `hide`. A step makes a folder, copies a file, or moves or removes an item with all that's in
it. Its parent exists by then, and only a file is ever replaced, by a file.

A plan only changes the mount's highest writable layer, and makes any missing folders above its root,
including the store's top. A rename makes missing parents, moves that layer's part in one step, and
copies what shows from lower layers, so what's hidden stays behind. The old path only gets a marker if
a lower layer would otherwise show there, and existing markers stay.

A bad path is a `PathError`. After that, a refusal is the first `PlanError` that applies:

| Reason | When |
|-|-|
| `busy` | Either path, as written or through aliases, is a mount or an alias, or leads to one. |
| `not_found` | Nothing is at the old path. |
| `other_mount` | The new path isn't in the same mount, after aliases. |
| `read_only` | No layer is writable. Past here, renaming to the same place gives an empty plan. |
| `not_empty` | You didn't pass `whole_tree: true`, and the folder lists something, or the writable layer's copy has a name that no path can reach. An empty name, `.` and `..` don't count. |
| `under_itself` | The new path is under the old. |
| `taken` | Something is at the new path, and they aren't both files. |
| `file_in_way` | A file is on the way to the new path, as for a write. |
| `overlap` | Another layer of the mount has the writable layer's store, and its place there for either path is at, above or under the writable layer's place for either. |
| `shadowed` | A higher layer has a copy of the old path, conceals anything that the writable layer holds there, or would conceal anything that arrives at the new path. |

Markers are only in the table, so save `table.markers(player)` after a plan adds one, and pass that
list to `mount` after a restart. It has each marker once, sorted by bytes, as a path from the mount
point, which is itself `""`. A name can have a line break, so don't save one path to a line. `mount`
accepts a marker even where a deeper mount or an alias now covers it, but one bad path refuses the
whole mount.

A rebuilt table gives new ids, so use those. An id that was given for another mount path, store or
root is taken as that of a layer that's gone. A copy of a table takes the original's ids, and two
tables that were built alike may take each other's.

## What your stores have to do
- `kind_of` has to report each folder that holds something, including the top, `""`, though some
  archives leave those out of their index. If it fails, the call fails in the same way.
- `entries_of` has to list all that a folder holds, or a removal will take it to be empty. Give a link,
  or anything else that's neither a file nor a folder, a name that no path can reach. The demo adds a
  NUL to it.
- Refuse your system's special names. The table refuses a backslash, a NUL and a drive, which is a
  name that begins with one ASCII letter and a colon, such as `C:` or `d:x`. Other colons are legal,
  so `1:x`, `save:1` and `CON` are for a store on Windows to refuse.
- Don't follow a symbolic link at any name of a path. Even one that stays in its store can get past a
  marker or a layer's root.
- If a store ignores case or has other spellings of a name, have `kind_of` and each step of a plan
  fail for all but the exact one. Names are compared byte for byte, so another would get past a marker
  or a deeper mount. Returning none isn't enough, since a write then takes the name to be free.

## Limits
- Read-only is a layer's setting, and not a store's. A writable layer over the same part of a store
  can still change what a read-only one shows.
- Plans don't work in place, so removing a mod's file only hides it. Saving by a temporary file and a
  rename puts a mod's new content in the player's layer, and leaves both files in the mod.
- A plan isn't atomic, and nothing else may change the table or the stores until it's done. A rename
  that stopped halfway may be refused as `taken` if it's asked for again.
- A rename leaves a lower layer's unreachable names behind, such as one with a backslash in it.
- With the demo's stores, a link or a pipe can stop a rename halfway, renaming a hard link onto its
  twin leaves the old path, and a folder that's copied loses its mode. They also list each folder on a
  path's way, which is slow in a large one.
- A trailing slash doesn't ask for a folder, so renaming a file to `/game/backup/` gives a file.
- The table sets no limits on size, so don't let a sandbox's guests add mounts or aliases. One that's
  4,000 names deep takes 300 MB, and 0.3 s for a path that goes that way and has a `..`. With 60
  nested aliases, one item can have two billion names.
- Markers at many depths make listings and writes slow. With one at each level, a write costs the cube
  of the depth.
- `unmount`, `markers`, `beneath` and `names_of` look through the whole table, the last once for each
  name it finds. `alias` looks through all that its target may lead to, and a plan for a folder
  through the markers above the writable layer.
- A plan only spells out a step's paths when you reach it, but `steps().list()` holds them all at once.
  To count them, use `step_count()`.

Otherwise, a path costs time in proportion to its length for each layer, alias and stored folder that
it meets. A lookup takes about a microsecond among 10,000 mounts, apart from your `kind_of`, and
planning to rename 100,000 files takes about a second or less. A plan lists each layer's copy of a
folder at most once.

## What's proved
These hold for any table and any text of a path, even if your stores read a disk:
- `mount`, `alias`, `hide` and their opposites record just what you asked for and change nothing at
  any other path, and one that fails changes nothing. `markers` lists just a layer's markers, in order.
- An id never acts on a layer with another mount path, store or root than it was given for.
- A `..` never steps out of a mount, an alias or the top. A read, a write, a listing, `hide`, `unhide`
  or a plan gives a `PathError` for that, a backslash, a NUL or a drive, and for nothing else.
- The deepest mount or alias on a path wins, and following aliases always ends.
- A read gives the path's place under the root of one of that mount's layers. A write gives its place
  in a writable one, which is the highest unless the write is in place.
- A write never puts a file where a mount or an alias is under it, and only says `not_mounted` or
  `read_only` if that's so. In place, it goes to its `current` item if that's in a writable layer.
- A plan with good paths is `busy` exactly when one is a mount or an alias, or leads to one. Its steps
  and its marker keep to the highest writable layer, apart from making folders above its root.

The rest are proved for stores that have no effects, such as an index in memory, and that report the
folders above each file. Stores on a disk run the same code, but these proofs don't cover them.
- `resolve` returns a layer's copy exactly when no higher layer has a copy, a marker or a file in the
  way, and `kind_at` gives its kind. The exception is a path with a mount or an alias under it, which
  is a folder, and conceals a stored file there.
- An accepted write reads back once you've made it and its folders, and its `current` is what the path
  resolves to now. It never changes the kind of what's at that path, in view or in the store, and the
  store has no file on the way to it.
- An accepted write in place goes to the layer that the three rules above choose.
- If a removal is accepted without `whole_tree`, the writable layer has nothing inside that path.
- Each name that `names_of` gives resolves to that item, and no such name is missed.

One rule is checked on every call: a name is never empty, `.`, `..` or a drive, and has no slash,
backslash or NUL. So an inner path can't climb out of its layer's root.

## What's only tested
Random tables are compared with a plain model, which shares no code with the package. That covers
these:
- Each valid change to the table is accepted, and `mount` doesn't replace an alias. No two layers of a
  table get the same id.
- `list` agrees with reads. `names_of` accepts each valid path, ends, and gives each name once, in
  order.
- A write or a plan is accepted if it's valid, and is otherwise refused for the right reason, as
  when a lower layer's file is on the way.
- A plan changes the right items and no others. Each step works on stores that are as strict as a
  disk, only missing folders are made, and there's a marker just if one is needed. Afterwards the old
  path is gone, and a rename's new path shows exactly what the old one did.

Other tests count the questions to a store, make each fail in turn, and try paths of 100,000 names or
400,000 parent steps under limits on time and memory. The demo's stores are tested with links, pipes
and a simulated disk that ignores case and accents' encodings.
