// Merges the listings of a folder's copies. It asks each layer for one listing, and asks nothing
// about each name.

import ./layer { Layer }
import ./paths { Name }
import ./place { locate }
import ./stack { Version, versions_of }
import ./store { Entry, Kind }
import ./tree { Tree }

// Returns a folder's entries in order of name, or none if the path isn't a folder.
pub fn list<E>(
  tree: Tree,
  folder: [Name],
  kind_of: fn(Str, Str) -> Kind? fails E,
  entries_of: fn(Str, Str) -> List<Entry> fails E,
) -> List<Entry>? fails E {
  place = locate(tree, folder)
  if place.kind(kind_of) != :folder { return none }

  versions = versions_of(place.stack, place.inside, kind_of)
  var kinds = merge(place.stack, place.inside, versions, entries_of)
  for way in place.ways {
    // A deeper point wins over what's stored under its name, even if it has nothing to show.
    for name in way {
      if locate(tree, folder + [name]).kind(kind_of) is some(kind) {
        kinds[name] = kind
      } else {
        kinds.swap_remove(name)
      }
    }
  }

  var entries = kinds.map((name, kind) => Entry { name, kind })
  entries.sort_with((a, b) => a.name < b.name)
  entries
}

// Returns the names that find would find in a folder, given the folder's versions. Only the highest
// copy of each name matters for that, so this doesn't pay to keep the others.
pub fn merge<E>(
  stack: [Layer],
  folder: [Name],
  versions: [Version],
  entries_of: fn(Str, Str) -> List<Entry> fails E,
) -> Map<Name, Kind> fails E {
  var merged = Map<Name, Kind>()
  visit_entries(stack, folder, versions, entries_of, (name, version) => {
    if not merged.has(name) and marker_level(stack[..version.level], folder, name) is none {
      merged[name] = version.kind
    }
  })

  merged
}

// Returns the same names, each with its own versions, so that a walk of a tree can go on into them
// without asking kind_of.
pub fn merge_with_versions<E>(
  stack: [Layer],
  folder: [Name],
  versions: [Version],
  entries_of: fn(Str, Str) -> List<Entry> fails E,
) -> Map<Name, List<Version>> fails E {
  var merged = Map<Name, List<Version>>()
  visit_entries(stack, folder, versions, entries_of, (name, version) => {
    edit copies = merged.get_or_insert(name, [])

    // A file conceals the copies beneath it, and a store may list a name twice.
    if copies.last() is some(upper) and (upper.kind == :file or upper.level == version.level) {
      return
    }

    copies.push(version)
  })

  for name, edit copies in merged {
    lowest = marker_level(stack, folder, name) else continue
    copies.retain(version => version.level <= lowest)
  }

  merged.retain((_, copies) => not copies.is_empty())
  merged
}

// Whether any of the entries in a folder's copy gets past the markers of the layers above it.
pub fn any_unmarked(uppers: [Layer], folder: [Name], entries: [Entry]) -> Bool {
  entries.any(
    entry => Name.of(entry.name) is some(name) and marker_level(uppers, folder, name) is none
  )
}

// Visits each entry in each of a folder's copies, from the highest copy down.
fn visit_entries<E>(
  stack: [Layer],
  folder: [Name],
  versions: [Version],
  entries_of: fn(Str, Str) -> List<Entry> fails E,
  visit: fn(take Name, Version),
) fails E {
  for Version { level, kind } in versions {
    if kind == :file { break }
    for entry in entries_of(stack[level].store, stack[level].inner_path(folder)) {
      // No path can reach a name such as "..", so it isn't part of the tree.
      name = Name.of(entry.name) else continue
      visit(name, Version { level, kind: entry.kind })
    }
  }
}

// Returns the level of the highest marker on a name in a folder. One that's further up the path
// needn't be looked for, since it has left what it conceals out of the folder's versions.
fn marker_level(layers: [Layer], folder: [Name], name: Name) -> Size? {
  path = copy folder + [name]
  layers.find_where(layer => layer.markers.has(path))
}
