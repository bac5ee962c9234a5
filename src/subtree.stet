// Walks all that shows under a path in a stack.

import ./layer { Layer }
import ./listing { merge_with_versions }
import ./paths { Name }
import ./stack { Version }
import ./store { Entry }

// An item that shows, by its path from the top of the walk.
pub data Found { rest: List<Name>, shown: Version }

// An item that's yet to be visited. It has at least one version.
data Node { rest: List<Name>, versions: List<Version> }

// Returns the items at or under a path that show from beneath a level, in the order of listings,
// with each folder before its contents. It starts from the path's versions, and lists each layer's
// copy of a folder at most once.
pub fn items_beneath<E>(
  stack: [Layer],
  level: Size,
  top: [Name],
  versions: [Version],
  entries_of: fn(Str, Str) -> List<Entry> fails E,
) -> List<Found> fails E {
  var found = List<Found>(), waiting: List<Node> = [Node { rest: [], versions }]
  while waiting.pop() is some(node) {
    shown = node.versions[0]
    if shown.level > level { found.push(Found { rest: node.rest, shown }) }
    if node.versions.any(version => version.level > level and version.kind == :folder) {
      waiting.append(children(stack, top, node, entries_of).reversed())
    }
  }

  found
}

// Returns what shows in a folder, in order of name.
fn children<E>(
  stack: [Layer],
  top: [Name],
  parent: Node,
  entries_of: fn(Str, Str) -> List<Entry> fails E,
) -> List<Node> fails E {
  listed = merge_with_versions(stack, top + parent.rest, parent.versions, entries_of)
  listed.keys().sorted().map(name => Node { rest: parent.rest + [name], versions: listed[name] })
}
