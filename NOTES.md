# Notes

## Open questions about the spec
- Should `1:x` be a bad name too? Some of Windows' path rules take any one character and a colon as a
  drive. Only an ASCII letter counts here, since other colons are to stay legal, so the rest are for
  a store to refuse.

## Rules that must always hold
1. The deepest mount wins: a path is never served by a mount that has a deeper one on the way.
2. I read the highest layer's copy, and a hidden marker conceals only the layers beneath it.
3. No path gets out of its mount through parent steps.
4. Every name from a reverse lookup reads that same item, and no such name is left out.
5. A write never goes to a read-only layer, and what I write is what I read back.
6. A folder lists exactly the names that can be found in it, each once.
7. No arrangement of aliases makes a lookup run forever.
8. Once a plan is carried out, the old path is gone, and a rename's new path shows exactly what the
   old one did. Unless layers share a store, nothing else in the mount changes, but for new parent
   folders.
9. No plan changes anything outside the highest writable layer, except to make missing folders above
   its root.
10. Editing in place a file that shows from a writable layer never makes a second copy of it.
11. A write only goes to a lower writable layer if I ask for it to be in place.
12. Removing a folder never deletes anything inside it, unless I ask for the whole tree.
13. No inner path has a name that Windows would take as a drive.
14. A layer's id never acts on a layer with another mount path, store or root.

## Other rules
- A leading slash is optional, and empty names and `.` are ignored. A backslash or a NUL is refused.
  So is a name that begins with one ASCII letter and a colon, at any depth, even if a `..` follows, and
  even in a saved list of markers. Other colons are legal, and a store's own name isn't a path.
- A `..` that would step out of a mount, an alias or the top of the tree is refused, even if the path
  that it would reach is visible, as in `/mods/../saves/x`.
- A mount point, a layer's root, a marker that's given to `mount` and both ends of an alias can't have
  any `..`. A reverse lookup's path may, as long as it stays in the store.
- A mount never falls back to the one around it. To combine stores, stack them at the same path.
- The table sets no limits, since whoever adds mounts and aliases is trusted.
- Mounts and aliases compete by depth. An alias can't share its path with a mount or another alias.
- A mount or an alias is made at the path as written, even under an alias, and isn't seen from that
  alias's target. `hide` and `unhide` do follow aliases.
- An alias is refused if it would close a ring in which each one's target is at, above or under the
  next one's path, even if no lookup would really loop. So with `/data` standing for `/game`, an alias
  inside `/game` has to name its target by `/game/…`, and not `/data/…`.
- A hidden marker belongs to one layer, like a whiteout. It conceals a name and everything under it in
  that mount's lower layers.
- `hide` and `unhide` are refused unless the layer is in the mount that serves the path now. The
  markers that are given to `mount` are accepted even where a deeper mount or an alias covers them,
  but one bad path refuses the whole mount.
- A layer's markers are listed once each, sorted by bytes, as paths from its mount point. A layer
  that's gone has no list.
- Every call takes an id that was given for another mount path, store or root as that of a layer that's
  gone. A copy of a table takes the original's ids, and two that were built alike may take each other's.
- Read-only is a layer's setting, and not a store's. A writable layer over the same part of a store
  can still change what a read-only one shows.
- A file conceals a lower layer's folder of the same name, with all that's in it.
- A path with a mount or an alias somewhere under it is a folder, and conceals a stored file there.
  A mount or an alias that has nothing to show isn't itself listed.
- A listing is sorted by bytes, and leaves out a store's names that no path could reach.
- An ordinary write goes to the highest writable layer, even if a lower writable one has the item.
- A write in place goes to the item that shows, if that's in a writable layer. Otherwise it goes to
  the highest writable layer that has the path's parent folder and can take it. If there's none, it
  gets an ordinary write's answer, which may be a refusal. Plans don't follow this choice.
- That parent is the immediate one, after aliases. For a name directly under the mount point it's the
  layer's root, which has to exist. The mount's own path has no parent in any layer.
- A layer can take a write in place if the path would then read it back. So it can't from beneath a
  higher layer's copy, marker or file in the way, even if that layer is writable, and a name that I
  removed comes back in the layer that has its marker, or one above.
- Any write is refused if it would turn a file into a folder or a folder into a file, even above the
  layer's root.
- A file may be written at a mount's own path if no layer has anything there yet, even at the top of
  a store that `kind_of` says is missing. Nothing can then be written under it.
- A write in a folder that a deeper mount makes over a stored file is refused as `file_in_way`, though
  `kind_at` calls it a folder.
- A write with several faults is refused for the first of these: it's a file on the way to a mount or
  an alias; nothing is mounted; no layer is writable; the mount shows the other kind there; a file is
  on the way; a higher layer would conceal it.
- The demo's stores fail as `invalid` for any spelling of a stored name but the exact one. They also
  refuse a new name that spells a character by the escapes for its bytes.
- A merged folder resolves to its highest copy, so its lower copies have no names.
- A plan is store steps in order, and then at most one marker. Asking for one changes nothing. Each
  step's parent exists by then, and only a file is ever replaced, by a file. If the writable layer's
  store is missing, a rename makes its top, `""`, like any other folder.
- The old path gets a marker only if a lower layer would otherwise show there. Existing markers stay
  where they are.
- A folder isn't empty if it lists anything, or if the highest writable layer's copy has a name that no
  path can reach, even where a higher layer conceals that copy. An empty name, `.` and `..` don't
  count. With the demo's stores, anything that's neither a file nor a folder does.
- A rename makes missing parents, moves the writable layer's part in one step, and then copies what
  shows from lower layers, in the order of listings, each folder before its contents. What's hidden
  stays behind. It may replace a file with a file.
- After bad paths, the old one's first, a plan is refused for the first of these:
  1. Either path, as written or through aliases, is a mount or an alias, or leads to one.
  2. Nothing is at the old path.
  3. The new path isn't in the same mount, after aliases.
  4. No layer is writable. Past here, renaming to the same place gives an empty plan.
  5. The folder to remove isn't empty.
  6. The new path is under the old.
  7. Something is at the new path, and they aren't both files.
  8. A file is on the way to the new path, as for a write.
  9. Another layer of the mount has the writable layer's store, and its place there for either path
     is at, above or under the writable layer's place for either.
  10. A higher layer has a copy of the old path, conceals anything that the writable layer holds
      there, or would conceal anything that arrives at the new path.
