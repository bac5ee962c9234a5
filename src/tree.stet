// The shape of the virtual tree: what's mounted where, and so which stack serves each path.

import ./path_map { PathMap }
import ./paths { Name, PathError, parse }
import ./stack { Layer, LayerId, Marker }

pub type Tree { pub readonly points: PathMap<List<Layer>> = PathMap.new() }

// Where a path leads. If no mount serves it, the stack is empty.
pub data Place { point: List<Name>, stack: [Layer], inside: List<Name> }

pub fn Tree.new() -> Tree { Tree {} }

// Reads a path whose parent steps each have to stay inside the mount that they start in.
pub fn Tree.parse(self, path: Str) -> List<Name> fails PathError {
  parse(path, names => @points.deepest(names) == names.size)
}

pub fn Tree.locate(self, path: [Name]) -> Place {
  size = @points.deepest(path) else return Place { point: [], stack: [], inside: path }
  Place { point: path[..size], stack: @points.entries[path[..size]], inside: path[size..] }
}

// Returns a layer's mount point, and its level in the stack there.
pub fn Tree.find_layer(self, id: LayerId) -> (List<Name>, Size)? {
  for at, stack in @points.entries {
    if stack.find_where(layer => layer.id == id) is some(level) { return (at, level) }
  }

  none
}

pub fn Tree.add_layer(edit self, at: [Name], level: Size, take layer: Layer) {
  if edit @points.get(at) is some(stack) {
    stack.insert(level, layer)
  } else {
    @points.put(at, [layer])
  }
}

// Adds or removes a layer's marker on a path. Returns false if the layer doesn't serve that path.
pub fn Tree.set_marker(edit self, id: LayerId, path: [Name], is_hidden: Bool) -> Bool {
  Place { point, stack, inside } = @locate(path)
  level = stack.find_where(layer => layer.id == id) else return false
  edit layers = @points.get(point) else panic("a place's mount exists")
  edit markers = layers[level].markers
  if is_hidden { markers.put(inside, Marker {}) } else { markers.remove(inside) }
  true
}

// A mount goes away with its last layer.
pub fn Tree.remove_layer(edit self, at: [Name], level: Size) {
  edit stack = @points.get(at) else panic("a layer is removed from a mount that exists")
  _ = stack.remove(level)
  if stack.is_empty() { @points.remove(at) }
}
