# Notes

## Open questions about the spec
- **Does `/mods/../saves/x` "escape its mount"?** We take it that it does. A `..` that would step out
  of a mount, an alias or the top of the tree is refused, even if the path that it would reach is
  visible. The looser reading would resolve it as `/saves/x`.
- **Where does a hidden marker sit?** We take it to belong to one layer, like a whiteout. It conceals
  a name and everything under it in that mount's lower layers.
- **Does a mount fall back to the one around it?** We take "the deepest mount wins" to mean that it
  doesn't. To combine stores, stack them at the same path.

## Rules that must always hold
1. The deepest mount wins: a path is never served by a mount that has a deeper one on the way.
2. I read the highest layer's copy, and a hidden marker conceals only the layers beneath it.
3. No path gets out of its mount through parent steps.
4. Every name from a reverse lookup reads that same item, and no such name is left out.
5. A write never goes to a read-only layer, and what I write is what I read back.
6. A folder lists exactly the names that can be found in it, each once.
7. No arrangement of aliases makes a lookup run forever.
