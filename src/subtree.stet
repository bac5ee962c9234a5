// Walks all that shows under a path in a stack.

import ./layer { Layer }
import ./paths { Name }
import ./stack { Version }
import ./store { Entry }

// An item that shows, by its path from the top of the walk.
pub data Found { rest: List<Name>, shown: Version }

// An item that's yet to be visited. It has at least one version.
data Node { rest: List<Name>, versions: List<Version> }

// Returns the items at or under a path that show from beneath a level, in the order of listings,
// with each folder before its contents. It starts from the path's versions, and lists each layer's
// copy of a folder at most once.
pub fn items_beneath<E>(
  stack: [Layer],
  level: Size,
  top: [Name],
  versions: [Version],
  entries_of: fn(Str, Str) -> List<Entry> fails E,
) -> List<Found> fails E {
  var found = List<Found>(), waiting: List<Node> = [Node { rest: [], versions }]
  while waiting.pop() is some(node) {
    shown = node.versions[0]
    if shown.level > level { found.push(Found { rest: node.rest, shown }) }
    if node.versions.any(version => version.level > level and version.kind == :folder) {
      waiting.append(children(stack, top, node, entries_of).reversed())
    }
  }

  found
}

// Returns what shows in a folder, in order of name.
fn children<E>(
  stack: [Layer],
  top: [Name],
  parent: Node,
  entries_of: fn(Str, Str) -> List<Entry> fails E,
) -> List<Node> fails E {
  folder = top + parent.rest
  var listed = Map<Name, List<Version>>()
  for Version { level, kind } in parent.versions {
    if kind == :file { break }
    for entry in entries_of(stack[level].store, stack[level].inner_path(folder)) {
      name = Name.of(entry.name) else continue
      edit versions = listed.get_or_insert(name, [])

      // A file conceals the copies beneath it, and a store may list a name twice.
      if versions.last() is some(upper) and (upper.kind == :file or upper.level == level) {
        continue
      }

      versions.push(Version { level, kind: entry.kind })
    }
  }

  listed.keys().sorted().filter_map(name => {
    // A marker on a folder above has already left its lower copies out of the parent's versions.
    path = copy folder + [name]
    lowest = stack.find_where(layer => layer.markers.entries.has(path)) else stack.size
    versions = listed[name].filter(version => version.level <= lowest)
    if versions.is_empty() { none } else { Node { rest: parent.rest + [name], versions } }
  })
}
