# Notes

## Open questions about the spec
- **Does `/mods/../saves/x` "escape its mount"?** We take it that it does. A `..` that would step out
  of a mount, an alias or the top of the tree is refused, even if the path that it would reach is
  visible. The looser reading would resolve it as `/saves/x`.
- **Where does a hidden marker sit?** We take it to belong to one layer, like a whiteout. It conceals
  a name and everything under it in that mount's lower layers.
- **Does a mount fall back to the one around it?** We take "the deepest mount wins" to mean that it
  doesn't. To combine stores, stack them at the same path.
- **May a file be written at a mount's own path?** It may if no layer has anything there yet, so that
  a single file can be mounted before it exists. That includes the top of a store that `kind_of` says
  is missing, and nothing can then be written under it. The stricter reading would refuse that case.
- **Can I write in a folder that a deeper mount makes, if it conceals a stored file?** No, though
  `kind_at` calls it a folder. It's refused as `file_in_way`, since the file would be gone from view
  once that mount was. The looser reading would allow it, as it does for a file under a marker.
- **Should an alias be refused if no lookup would really loop?** Some are, by the rule on rings below.
  An exact test would accept more, but removing a mount or an alias could then start a loop.
- **Is the table itself trusted?** We take it that it is, and set no limits. A mount or an alias that's
  4,000 names deep takes 300 MB, and 60 nested aliases can give one item two billion names. If guests
  may add either, the table needs limits.

## Rules that must always hold
1. The deepest mount wins: a path is never served by a mount that has a deeper one on the way.
2. I read the highest layer's copy, and a hidden marker conceals only the layers beneath it.
3. No path gets out of its mount through parent steps.
4. Every name from a reverse lookup reads that same item, and no such name is left out.
5. A write never goes to a read-only layer, and what I write is what I read back.
6. A folder lists exactly the names that can be found in it, each once.
7. No arrangement of aliases makes a lookup run forever.

## Other rules
- A leading slash is optional, and empty names and `.` are ignored. A backslash or a NUL is refused.
- A mount point, a layer's root and both ends of an alias can't have any `..`. A reverse lookup's
  path may, as long as it stays in the store.
- Mounts and aliases compete by depth. An alias can't share its path with a mount or another alias.
- A mount or an alias is made at the path as written, even under an alias, and isn't seen from that
  alias's target. `hide` and `unhide` do follow aliases.
- An alias is refused if it would close a ring in which each one's target is at, above or under the
  next one's path, even if no lookup would really loop. So with `/data` standing for `/game`, an alias
  inside `/game` has to name its target by `/game/…`, and not `/data/…`.
- `hide` and `unhide` are refused unless the layer is in the mount that serves the path now.
- A layer's id only means something to the table that gave it. Another takes it for one of its own.
- Read-only is a layer's setting, and not a store's. A writable layer over the same part of a store
  can still change what a read-only one shows.
- A file conceals a lower layer's folder of the same name, with all that's in it.
- A path with a mount or an alias somewhere under it is a folder, and conceals a stored file there.
  A mount or an alias that has nothing to show isn't itself listed.
- A listing is sorted by bytes, and leaves out a store's names that no path could reach.
- A write goes to the highest writable layer, even if a lower writable one has the item. It's refused
  if it would turn a file into a folder or a folder into a file, even above the layer's root.
- A write with several faults is refused for the first of these: it's a file on the way to a mount or
  an alias; nothing is mounted; no layer is writable; the mount shows the other kind there; a file is
  on the way; a higher layer would conceal it.
- A merged folder resolves to its highest copy, so its lower copies have no names.
