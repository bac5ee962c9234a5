// The shape of the virtual tree: what's mounted where, and so which stack serves each path.

import ./path_map { PathMap }
import ./paths { Name, PathError, parse }
import ./stack { Entry, Item, Kind, Layer, LayerId, Marker, find, merge }

pub type Tree {
  pub readonly points: PathMap<List<Layer>> = PathMap.new(),
  // For each folder that has a point somewhere under it, the names in it that lead to one.
  branches: Map<List<Name>, Set<Name>> = Map(),
}

// Where a path leads. If no mount serves it, the stack is empty.
pub data Place {
  point: List<Name>,
  stack: [Layer],
  inside: List<Name>,
  // Whether there's a deeper mount under the path. That makes it a folder, whatever is stored
  // there.
  is_branch: Bool,
}

pub fn Tree.new() -> Tree { Tree {} }

// Reads a path whose parent steps each have to stay inside the mount that they start in.
pub fn Tree.parse(self, path: Str) -> List<Name> fails PathError {
  parse(path, names => @points.deepest(names) == names.size)
}

pub fn Tree.locate(self, path: [Name]) -> Place {
  is_branch = @branches.has(path)
  size = @points.deepest(path) else return Place { point: [], stack: [], inside: path, is_branch }
  Place {
    point: path[..size],
    stack: @points.entries[path[..size]],
    inside: path[size..],
    is_branch,
  }
}

// Returns the stored item that shows at this place.
pub fn Place.item<E>(self, kind_of: fn(Str, Str) -> Kind? fails E) -> Item? fails E {
  item = try find(@stack, @inside, kind_of)
  if @is_branch and item.kind == :file { none } else { item }
}

pub fn Place.kind<E>(self, kind_of: fn(Str, Str) -> Kind? fails E) -> Kind? fails E {
  if @is_branch { :folder } else { @item(kind_of)?.kind }
}

// Returns a folder's entries in order of name, or none if the path isn't a folder.
pub fn Tree.list<E>(
  self,
  folder: [Name],
  kind_of: fn(Str, Str) -> Kind? fails E,
  entries_of: fn(Str, Str) -> List<Entry> fails E,
) -> List<Entry>? fails E {
  place = @locate(folder)
  if place.kind(kind_of) != :folder { return none }

  var kinds = merge(place.stack, place.inside, kind_of, entries_of)
  if @branches.get(folder) is some(names) {
    // A deeper point wins over what's stored under its name, even if it has nothing to show.
    for name in names {
      if @locate(folder + [name]).kind(kind_of) is some(kind) {
        kinds[name] = kind
      } else {
        kinds.swap_remove(name)
      }
    }
  }

  var entries = kinds.map((name, kind) => Entry { name, kind })
  entries.sort_with((a, b) => a.name < b.name)
  entries
}

// Returns a layer's mount point, and its level in the stack there.
pub fn Tree.find_layer(self, id: LayerId) -> (List<Name>, Size)? {
  for at, stack in @points.entries {
    if stack.find_where(layer => layer.id == id) is some(level) { return (at, level) }
  }

  none
}

pub fn Tree.add_layer(edit self, at: [Name], level: Size, take layer: Layer) {
  if edit @points.get(at) is some(stack) {
    stack.insert(level, layer)
  } else {
    @add_point(at, [layer])
  }
}

// Adds or removes a layer's marker on a path. Returns false if the layer doesn't serve that path.
pub fn Tree.set_marker(edit self, id: LayerId, path: [Name], is_hidden: Bool) -> Bool {
  Place { point, stack, inside, .. } = @locate(path)
  level = stack.find_where(layer => layer.id == id) else return false
  edit layers = @points.get(point) else panic("a place's mount exists")
  edit markers = layers[level].markers
  if is_hidden { markers.put(inside, Marker {}) } else { markers.remove(inside) }
  true
}

// A mount goes away with its last layer.
pub fn Tree.remove_layer(edit self, at: [Name], level: Size) {
  edit stack = @points.get(at) else panic("a layer is removed from a mount that exists")
  _ = stack.remove(level)
  if stack.is_empty() { @remove_point(at) }
}

fn Tree.add_point(edit self, at: [Name], take point: List<Layer>) {
  @points.put(at, point)
  for size, name in at { @branches.get_or_insert(at[..size], Set()).add(name) }
}

fn Tree.remove_point(edit self, at: [Name]) {
  @points.remove(at)
  for size, name in reverse at {
    child = at[..size + 1]
    if @points.entries.has(child) or @branches.has(child) { return }
    edit names = @branches.get(at[..size]) else panic("each folder above a point is a branch")
    names.swap_remove(name)
    if names.is_empty() { @branches.swap_remove(at[..size]) }
  }
}
