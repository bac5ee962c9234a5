# Notes

## Rules that must always hold
1. The deepest mount wins: a path is never served by a mount that has a deeper one on the way.
2. I read the highest layer's copy, and a hidden marker conceals only the layers beneath it.
3. No path gets out of its mount through parent steps.
4. No inner path has a drive, which is a name that begins with one ASCII letter and a colon.
5. Every name from a reverse lookup reads that same item, and no such name is left out.
6. A folder lists exactly the names that can be found in it, each once.
7. No arrangement of aliases makes a lookup run forever.
8. A write never goes to a read-only layer, and only goes to a lower writable one if I ask for it to
   be in place. Either way, what I write is what I read back.
9. Editing in place a file that shows from a writable layer never makes a second copy of it.
10. Once a plan is carried out, the old path is gone, and a rename's new path shows exactly what the
    old one did. Unless layers share a store, nothing else in the mount changes, but for new parent
    folders.
11. No plan changes anything outside the highest writable layer, except to make missing folders above
    its root.
12. Removing a folder never deletes anything inside it, unless I ask for the whole tree.
13. A layer's id never acts on a layer with another mount path, store or root.

## Other rules
These are the ones that neither SPEC.md nor README.md gives.

Paths:
- A leading slash is optional, and empty names and `.` are ignored. A store's own name isn't a path.
- Each step of a path has to be allowed, wherever the path ends. So `/game/C:/../a` is refused, and so
  is `/mods/../saves/x` if `/mods` is a mount.
- A mount point, a layer's root, a marker that's given to `mount` and both ends of an alias can't have
  any `..`. A reverse lookup's path may, as long as it stays in the store.

Mounts and aliases:
- A mount never falls back to the one around it. To combine stores, stack them at the same path.
- An alias can't share its path with a mount or another alias.
- A mount or an alias is made at the path as written, even under an alias, and isn't seen from that
  alias's target.
- An alias is refused if it would close a ring in which each one's target is at, above or under the
  next one's path, even if no lookup would really loop. So with `/data` standing for `/game`, an alias
  inside `/game` has to name its target by `/game/…`, and not `/data/…`.
- `hide` and `unhide` follow aliases, and are refused unless the layer is in the mount that serves the
  path now.

Reads and listings:
- A file conceals a lower layer's folder of the same name, with all that's in it.
- A merged folder resolves to its highest copy, so its lower copies have no names.
- A listing is sorted by bytes. It leaves out a store's names that no path could reach, and a mount or
  an alias that has nothing to show.

Writes:
- A write with several faults is refused for the first of these: it's a file on the way to a mount or
  an alias; nothing is mounted; no layer is writable; the mount shows the other kind there; a file is
  on the way, even above the layer's root; a higher layer would conceal it.
- A write in a folder that a deeper mount makes over a stored file is refused as `file_in_way`, though
  `kind_at` calls it a folder.
- A mount's own path has no parent in any layer. A file may be written there if no layer has anything
  there yet, even at the top of a store that `kind_of` says is missing. Nothing can then be written
  under it.

Plans:
- If both of a rename's paths are bad, the failure is the old one's.
- A name that no path can reach keeps the writable layer's folder from being empty, even where a
  higher layer conceals that folder.
- A rename makes missing parents, then moves, and then copies in the order of listings, each folder
  before its contents.

The demo's stores:
- They fail as `invalid` for any spelling of a stored name but the exact one, and for a new name that
  spells a character by the escapes for its bytes.
