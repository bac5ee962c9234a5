// Whether a folder is empty enough to be removed by itself, and not as a whole tree.

import ./layer { Layer }
import ./listing { any_unmarked, merge }
import ./paths { Name, is_name }
import ./stack { Version, is_write_level }
import ./store { Entry, Kind }

// The first of these that a folder has.
pub type Contents =
  | unreachable_name  // The writable layer's copy has a name that no path can reach.
  | listed_name
  | concealed_name  // That copy has a name, but a higher layer conceals it.
  | nothing

// Says what a folder holds, given its versions and the level of the highest writable layer.
pub fn contents_of<E>(
  stack: [Layer],
  level: Size,
  folder: [Name],
  versions: [Version],
  kind_of: fn(Str, Str) -> Kind? fails E,
  entries_of: fn(Str, Str) -> List<Entry> fails E,
) -> Contents fails E {
  claim if succeeds and result == :nothing and is_write_level(stack, level) {
    has_nothing_to_lose(stack, folder, kind_of, entries_of)
  }

  layer = stack[level]
  held = held_in(layer, folder, kind_of, entries_of)
  if held.any(entry => not is_name(entry.name)) { return :unreachable_name }

  // That part of the store has now been listed, so the merge only has to list the rest.
  others = versions.filter(version => not stack[version.level].has_same_source(layer))
  if not merge(stack, folder, others, entries_of).is_empty() { return :listed_name }

  own = versions.first_where(version => stack[version.level].has_same_source(layer))
  if own is some(version) and any_unmarked(stack[..version.level], folder, held) {
    return :listed_name
  }

  if held.is_empty() { :nothing } else { :concealed_name }
}

// Returns all that a layer's copy of a folder holds, whether or not a path can reach it.
fn held_in<E>(
  layer: Layer,
  folder: [Name],
  kind_of: fn(Str, Str) -> Kind? fails E,
  entries_of: fn(Str, Str) -> List<Entry> fails E,
) -> List<Entry> fails E {
  claim if succeeds and result.is_empty() and layer.holds(folder, :folder, kind_of) {
    lists_only_dots(layer, folder, entries_of)
  }

  if layer.kind_at(folder, kind_of) != :folder { return [] }
  entries_of(layer.store, layer.inner_path(folder))
    .filter(entry => entry.name is not ("" | "." | ".."))
}

// Whether the highest writable layer has no folder at a path, or one in which its store lists
// nothing but ".", ".." and empty names.
pub spec fn has_nothing_to_lose<E>(
  stack: [Layer],
  path: [Name],
  kind_of: fn(Str, Str) -> Kind? fails E,
  entries_of: fn(Str, Str) -> List<Entry> fails E,
) -> Bool {
  any level, layer in stack {
    is_write_level(stack, level)
      and if layer.holds(path, :folder, kind_of) { lists_only_dots(layer, path, entries_of) }
  }
}

spec fn lists_only_dots<E>(
  layer: Layer,
  folder: [Name],
  entries_of: fn(Str, Str) -> List<Entry> fails E,
) -> Bool {
  any inner: Text {
    inner == (layer.root + folder).join("/")
      and entries_of(layer.store, inner) returns entries
      and every entry in entries { entry.name == "" or entry.name == "." or entry.name == ".." }
  }
}
