# overlay
A mount and overlay table, for asset systems and sandboxes that present many stores as one tree. You
mount stores at paths, stack read-only and writable layers, add aliases and hide names. The table
then says where to read or write a path, what a folder holds, and under which names a stored item can
be seen. It does no input or output: a store is just a name, and you say what's in it.

Add it with `stet add PATH/TO/THIS/FOLDER vfs/overlay`.

```stet
import vfs/overlay { Kind, Table }

// Says what a store has at a path. A real one would ask a disk or an archive.
fn kind_of(store: Str, path: Str) -> Kind? {
  match "{store}:{path}" {
    "base:" | "base:art" => :folder
    "base:art/hero.png" | "base:art/spider.png" => :file
    else => none
  }
}

fn main() {
  var table = Table()
  table.mount("/game", "base")
  player = table.mount("/game", "player", :writable)
  table.hide(player, "/game/art/spider.png")
  table.alias("/skin", "/game/art")

  if table.resolve("/skin/hero.png", kind_of) is some(item) {
    Console.print("read {item.store}:{item.path}")  // read base:art/hero.png
  }

  target = table.resolve_write("/skin/hero.png", kind_of)
  Console.print("write {target.store}:{target.path}")  // write player:art/hero.png

  names = table.names_of("base", "art/hero.png", kind_of)
  Console.print(names.join(" "))  // /game/art/hero.png /skin/hero.png
}
```

[demo/main.stet](demo/main.stet) does the same over real folders, and lists one.

| Call | What it does |
|-|-|
| `mount(at, store, access, root, beneath)` | Adds a layer and returns its id. By default it's read-only, shows the whole store and goes on top. |
| `unmount(layer)` | Removes a layer and its markers. |
| `alias(at, target)`, `unalias(at)` | Makes one virtual path stand for another. |
| `hide(layer, path)`, `unhide(layer, path)` | Conceals a path, and all that's under it, in the layers beneath that one. |
| `resolve(path, kind_of)` | Returns the store and inner path to read, or none. |
| `resolve_write(path, kind_of, kind)` | Returns where to write a file or make a folder, or fails with the reason. Its `current` is the item to copy first if you're editing. |
| `kind_at(path, kind_of)` | Says whether a virtual path is a file, a folder or nothing. |
| `list(folder, kind_of, entries_of)` | Merges a folder's listings. |
| `names_of(store, path, kind_of)` | Returns every virtual path that resolves to a stored item. |

To delete a file, remove the writable layer's copy, if it has one, and `hide` the path in that layer.

## What your stores have to do
- `kind_of` has to report `:folder` for each folder that holds something, including the top, `""`.
  Some archives leave those out of their index. If it fails, the call fails in the same way.
- Inner paths are relative to the store, as in `art/hero.png`, and never have a `..`. The table can't
  see symbolic links, so don't follow one out of a store.
- Names are compared byte for byte. If a store ignores case or has other spellings of a name, have
  `kind_of` accept only the exact one, or another spelling will get past a marker or a deeper mount.

## What's proved
These are proved of paths that have been split into names, for any `kind_of` that has no effects.
Splitting the text, writing a virtual path back out, and the calls that change the table are only tested.
- If the deepest mount or alias on a path is a mount, that mount serves it. If it's an alias, the
  mount that's reached has nothing deeper on the way. Which path an alias leads to is only tested.
- What's read exists, and is at that same path under the root of one of the mount's layers.
- Nothing shows from beneath a higher copy or a marker. A copy is picked from its mount's layers
  unless a higher one has a copy, a marker or a file in the way, so a marker never affects its own
  layer or those above. Spotting a file in the way is only tested, and so is the rule that a path
  which leads to a deeper mount is a folder.
- A write only goes to one of the mount's writable layers, under its root.

## What's checked on every call
- A name in a path is never empty, `.` or `..`, and has no slash, backslash or NUL. So an inner path
  can't climb out of its layer's root.
- Each name from a reverse lookup is resolved forward, and kept only if it gives that item.
- A write is refused unless the path would then resolve to it.
- A lookup that followed more aliases than there are would panic, and not run forever.

## What's only tested
Random tables are compared with a plain model, which shares no code with the package. That covers
the rules above, and also that a `..` can't leave a mount, that a reverse lookup misses no name, that
listings agree with reads, which writes are refused, and that aliases which could loop are refused.

A lookup takes about a microsecond with 10,000 mounts and as many aliases, apart from your `kind_of`.
`unmount`, `beneath` and `names_of` look through the whole table, the last once for each name it finds.
