# overlay
A mount and overlay table, for asset systems and sandboxes that present many stores as one tree. You
mount stores at paths, stack read-only and writable layers, add aliases and hide names. The table
then says where to read or write a path, how to remove or rename it, what a folder holds, and under
which names a stored item can be seen. It does no input or output: a store is just a name, and you
say what's in it.

Whoever adds mounts and aliases is trusted, so don't let a sandbox's guests add them. The table sets
no limits: a mount or an alias that's 4,000 names deep takes 300 MB, and 60 nested aliases can give
one item two billion names. Read-only is a layer's setting, and not a store's, so a writable layer
over the same part of a store can still change what a read-only one shows.

Add it with `stet add PATH/TO/THIS/FOLDER vfs/overlay`.

```stet
import vfs/overlay { Kind, Table }

// Says what a store has at a path. A real one would ask a disk or an archive.
fn kind_of(store: Str, path: Str) -> Kind? {
  match "{store}:{path}" {
    "base:" | "base:art" => :folder
    "base:art/hero.png" | "base:art/spider.png" => :file
    else => none
  }
}

fn main() {
  var table = Table()
  table.mount("/game", "base")
  player = table.mount("/game", "player", :writable)
  table.hide(player, "/game/art/spider.png")
  table.alias("/skin", "/game/art")

  if table.resolve("/skin/hero.png", kind_of) is some(item) {
    Console.print("read {item.store}:{item.path}")  // read base:art/hero.png
  }

  target = table.resolve_write("/skin/hero.png", kind_of)
  Console.print("write {target.store}:{target.path}")  // write player:art/hero.png

  names = table.names_of("base", "art/hero.png", kind_of)
  Console.print(names.join(" "))  // /game/art/hero.png /skin/hero.png
}
```

[demo/main.stet](demo/main.stet) does the same over real folders, lists one, writes in place and
carries out plans.

| Call | What it does |
|-|-|
| `mount(at, store, access, root, beneath, markers)` | Adds a layer and returns its id. By default it's read-only, shows the whole store and goes on top. |
| `unmount(layer)` | Removes a layer and its markers. |
| `alias(at, target)`, `unalias(at)` | Makes one virtual path stand for another. |
| `hide(layer, path)`, `unhide(layer, path)` | Conceals a path, and all that's under it, in the layers beneath that one. |
| `markers(layer)` | Lists a layer's markers as `mount` takes them, or returns none if it's gone. |
| `resolve(path, kind_of)` | Returns the store and inner path to read, or none. |
| `resolve_write(path, kind_of, kind, in_place)` | Returns where to write a file or make a folder, or fails with the reason. That's the highest writable layer, unless you ask for `in_place`. Its `current` is the item to copy first if you're editing. |
| `kind_at(path, kind_of)` | Says whether a virtual path is a file, a folder or nothing. |
| `list(folder, kind_of, entries_of)` | Merges a folder's listings. |
| `names_of(store, path, kind_of)` | Returns every virtual path that resolves to a stored item. |
| `plan_remove(path, kind_of, entries_of, whole_tree)` | Returns how to remove a path. A folder that isn't empty needs `whole_tree: true`. |
| `plan_rename(old_path, new_path, kind_of, entries_of)` | Returns how to rename a file or a whole tree within its mount. |

An id never acts on a layer whose mount path, store or root differs from those that it was given for.
Every call treats such an id as that of a layer that's gone, so use the new ids once you've rebuilt a
table. A copy of a table takes the original's ids. Two tables that were built alike may take each
other's ids too.

## Writing in place
An ordinary write goes to the highest writable layer. To work on a lower one, such as a mod beneath
the player's layer, pass `in_place: true` with a write of a file or a folder. Here the mod has
`v2/art/hero.png`, and the player has no `art`.

```stet
table.mount("/game", "base")
table.mount("/game", "mod", :writable, root: "v2")
table.mount("/game", "player", :writable)

hero = table.resolve_write("/game/art/hero.png", kind_of, in_place: true)  // mod:v2/art/hero.png
sword = table.resolve_write("/game/art/sword.png", kind_of, in_place: true)  // mod:v2/art/sword.png
usual = table.resolve_write("/game/art/hero.png", kind_of)  // player:art/hero.png
```

1. If the item that the path shows is in a writable layer, the write goes to that item.
2. Otherwise it goes to the highest writable layer that already has the path's parent folder and can
   take the write. Only the immediate parent counts, after aliases. For a name directly under the
   mount point, that's the layer's root. A layer can't take a write that a higher one would conceal,
   as it does a name that you've removed.
3. If there's no such layer, you get the answer that an ordinary write gets.

**Plans don't follow this choice.** Removing and renaming only change the highest writable layer, so
removing one of the mod's files leaves it in the mod, and puts a marker in the player's layer.

## Removing and renaming
Asking for a plan changes nothing. Take its steps in order, and then add its marker, if it has one.
Here `disk` stands for your own stores.

```stet
plan = table.plan_rename("/game/art", "/game/old/art", kind_of, entries_of)
for step in plan.steps() {
  match step {
    :make_folder(at) => disk.make_folder(at.store, at.path)
    :copy_file(source, target) => disk.copy_file(source, target)
    :move(source, target) => disk.move(source, target)
    :remove(at) => disk.remove_tree(at)
  }
}

if plan.marker is some(marker) { table.hide(marker.layer, marker.path) }
```

- Each step works as given on an ordinary disk: its parent exists, and only a file is ever replaced,
  by a file. A move or a removal takes all that's in a folder. `plan.step_count()` counts the steps.
- Only the mount's highest writable layer changes, apart from missing folders above its root. Those
  include the store's top, `""`, if `kind_of` says that's missing.
- A rename makes missing parents, and may replace a file with a file. The writable layer's part goes
  by one move. What shows from lower layers is copied, and what's hidden stays behind.
- The old path only gets a marker if a lower layer would otherwise show there, so a temporary file
  leaves none. Existing markers stay.
- A plan is for the table and the stores as they were, so let nothing else change them until it's
  done. It isn't atomic: if a step fails, the earlier ones stay done.

A bad path is a `PathError`. After that, a refusal is the first `PlanError` that applies:

| Reason | When |
|-|-|
| `busy` | Either path, as written or through aliases, is a mount or an alias, or leads to one. |
| `not_found` | Nothing is at the old path. |
| `other_mount` | The new path isn't in the same mount, after aliases. |
| `read_only` | No layer is writable. Past here, renaming to the same place gives an empty plan. |
| `not_empty` | You didn't ask for the whole tree, and the folder lists something, or the writable layer's copy has a name that no path can reach. An empty name, `.` and `..` don't count. |
| `under_itself` | The new path is under the old. |
| `taken` | Something is at the new path, and they aren't both files. |
| `file_in_way` | A file is on the way to the new path, as for a write. |
| `overlap` | Another layer of the mount has the writable layer's store, and its place there for either path is at, above or under the writable layer's place for either. |
| `shadowed` | A higher layer has a copy of the old path, conceals anything that the writable layer holds there, or would conceal anything that arrives at the new path. |

## Saving deletions
Markers are only in the table, so save a layer's list after a plan adds one, and mount the layer with
it after a restart.

```stet
saved = table.markers(player) else panic("it's still mounted")  // ["art", "art/spider.png"]

var restarted = Table()
restarted.mount("/game", "base")
restarted.mount("/game", "player", :writable, markers: saved)
```

The list has each marker once, sorted by bytes, as a path from the mount point, which is itself `""`.
A name can have a line break in it, so don't save one path to a line. `mount` accepts a marker even
where a deeper mount or an alias now covers it. The paths follow the rules for a root, and a bad one
refuses the whole mount.

## What your stores have to do
- `kind_of` has to report `:folder` for each folder that holds something, including the top, `""`.
  Some archives leave those out of their index. If it fails, the call fails in the same way.
- Inner paths are relative to the store, as in `art/hero.png`, and never have a `..`, a backslash, a
  NUL or a drive. That's a name that begins with one ASCII letter and a colon, such as `C:` or `d:x`.
  On every system, a path with one is bad, and listings leave it out. Other colons are legal.
- A system's other special names are for the store to refuse. On Windows, those include `CON`, `save:1`
  and `1:x`, which some of its rules take as a drive.
- The table can't see symbolic links, so don't follow one at any name of a path, to read or to write.
  Even one that stays in its store can get past a marker or a layer's root. `io.Folder` follows none.
- `entries_of` has to list all that a folder holds, or a removal will take it to be empty. Give a link,
  or anything else that's neither a file nor a folder, a name that no path can reach. The demo adds a
  NUL to it.
- Names are compared byte for byte. If a store ignores case or has other spellings of a name, have
  `kind_of` fail for all but the exact one, or another spelling will get past a marker or a deeper
  mount. Returning none isn't enough, since a write then takes the name to be free. A rename doesn't
  ask about each name that it copies, so have a step fail too if it meets another spelling. The demo
  does both. It looks for each name of a path in its folder's listing, which is slow in a large folder.

## What's proved
These are proved of the calls that you make, for any table and any text of a path.

Changing the table:
- `mount`, `alias`, `hide` and their opposites record just what you asked for, and one that fails
  changes nothing. That they accept each valid change is only tested.
- They leave every other layer, alias and marker as it was. One part of that is only tested: that
  `mount` refuses an alias's own path, and doesn't replace the alias.
- `markers` gives just the markers that a layer holds, each once and in order, and gives none only
  for a layer that's gone.
- An id never unmounts, marks, lists or mounts beneath a layer whose mount path, store or root differs
  from those that it was given for, whichever table gave it.

Whatever your `kind_of` does, even if it reads a disk:
- A `..` that steps out of a mount, an alias or the top is refused, including out of a mount that's
  reached through an alias. So a path that enters one ends inside it. `resolve`, `resolve_write`,
  `kind_at`, `list`, `hide`, `unhide`, `plan_remove` and `plan_rename` give a `PathError` for that, a
  backslash, a NUL or a drive, and for nothing else.
- The deepest mount or alias on a path wins. An alias leads to its target followed by the rest of the
  path, and so on until no alias is left.
- Following a path's aliases always ends, and never panics.
- What `resolve` returns is that path's place in one of the winning mount's layers, under its root.
- What `resolve_write` returns is that path's place in one of the winning mount's writable layers.
  Unless the write is in place, that's the highest of them.
- `resolve_write` never accepts a file at a path that has a mount or an alias under it, and only says
  `not_mounted` or `read_only` if that's so.
- If an accepted write is in place and its `current` is in a writable layer, it goes to that very
  item, so it makes no second copy.
- A plan whose paths aren't bad is refused as `busy` exactly when one of them is a mount or an alias,
  or leads to one.
- A plan's steps only change what's under the root of the mount's highest writable layer, or make
  folders above that root, and any marker is for that layer. Another layer or mount that shows the
  same part of the store sees those changes, even if it's read-only. That a plan changes the right
  items, and only makes folders that are missing, is only tested.

The rest is proved for a `kind_of` and an `entries_of` that have no effects, such as lookups in an
index in memory. Those that read a disk run the same code, but these proofs don't cover them. Where a
rule depends on spotting a file on the way to a path, it also relies on your reporting the folders
above each file.
- `resolve` returns a layer's copy exactly when it exists and no higher layer has a copy, a marker or
  a file in the way. So a marker never affects its own layer or those above. The one exception is a
  file at a path that has a mount or an alias under it, which is never returned.
- `kind_at` gives the kind of that item, or `:folder` for a path with a mount or an alias under it.
- A write's `current` is what the path resolves to now.
- An accepted write never turns a file into a folder or a folder into a file, either in what you see
  or in the store. The store has no file on the way to it, even above the layer's root.
- No layer above an accepted write has a copy, a marker or a file in its way, or would get one from
  that write by sharing its store.
- If an accepted write is in place and no writable layer's item shows there, it goes to the highest
  writable layer that has the parent folder and where it would show. If there's none, it goes to the
  highest writable layer.
- An accepted write reads back, in place or not. Once you've made that item and the folders that lead
  to it, and nothing else, `resolve` gives that item for the path, unless a store fails.
- If a removal is accepted without `whole_tree`, the highest writable layer has no folder there, or
  one for which `entries_of` gives nothing but `.`, `..` and empty names. That the plan removes no
  other path is only tested.
- When `names_of` answers, each name resolves to that same item, unless a store fails. Every path
  that resolves to the item is among the names, written without `.`, `..` or extra slashes. That it
  accepts each valid path is only tested.

## What's checked on every call
- A name in a path is never empty, `.` or `..`, has no slash, backslash or NUL, and isn't a drive. So
  an inner path can't climb out of its layer's root.

## What's only tested
Random tables are compared with a plain model, which shares no code with the package. That covers
the rules above, with `..` anywhere in a path, and also these:
- Which changes are refused. An alias is only refused if its path is taken or it would close a ring.
- No two layers of a table get the same id.
- A reverse lookup ends, and gives each name once, in order.
- What `list` returns, and that it agrees with reads.
- A valid write is accepted, in place or not, and any other is refused for exactly the model's
  reason. That's also tried on small stacks whose layers overlap in one store.
- A plan is refused for exactly the model's reason, or else each of its steps works on stores that are
  as strict as a disk, and it has a marker just if one is needed. That's also tried where stores have
  names that no path can reach.
- Once a plan is carried out, the old path is gone, and a rename's new path shows exactly what the
  old one did. Unless layers share a store, nothing else in the mount changes but new parent folders.

Other tests make each question to a store fail in turn, count those questions, and try paths of
100,000 names, or of 400,000 parent steps after a name of 2 MB, under limits on time and memory.
The demo's stores are tested with links, pipes and a simulated disk that ignores case and accents'
encodings.

## What it costs
A lookup takes about a microsecond with 10,000 mounts and as many aliases, apart from your `kind_of`.
- A long path costs time in proportion to its length, for each layer and alias that it meets and each
  stored folder that's asked about on its way. That holds however many `..` it has, after any names.
- A write in place also asks each writable layer about the parent folder, until one can take it.
  With 1,000 layers, it takes under a millisecond.
- A mount's or an alias's own path takes memory in proportion to the square of its depth. A path
  that goes that way and has a `..` takes time in that proportion, once: 0.3 s for 4,000 names.
- `unmount`, `markers`, `beneath` and `names_of` look through the whole table, the last once for each
  name it finds. `alias` looks through all the mounts and aliases that its target may lead to.
- Planning to rename 100,000 files takes about a second or less, and lists each layer's copy of a
  folder at most once. A plan for a folder looks through the markers above the writable layer.
- A step's paths are only spelled out when you reach it, so a long new path doesn't make a plan
  large. `plan.steps().list()` holds them all at once.
