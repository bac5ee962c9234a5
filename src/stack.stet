// The layers of one mount, and the rules for which of them shows through. A stack is a list of
// layers with the highest first, and its paths start at the mount point.

import ./layer_id { LayerId }
import ./path_map { PathMap }
import ./paths { Name, inner_text }

pub type Kind = file | folder
pub type Access = read_only | writable

// A file or a folder in a store, and the layer that it's seen through.
pub data Item { store: Text, path: Text, kind: Kind, layer: LayerId }

// A name in a folder.
pub data Entry { name: Text, kind: Kind }

// Where to write, and what the path reads as now. If that's in another layer, an edit has to start
// by copying it.
pub data Destination { store: Text, path: Text, layer: LayerId, current: Item? }

// Whether the write goes to the very item that shows now.
pub spec fn Destination.is_current(self) -> Bool {
  @current is some(item) and item.store == @store and item.path == @path and item.layer == @layer
}

pub table WriteError | message: Str {
  not_mounted        | "nothing is mounted there"
  read_only          | "that mount has no writable layer"
  shadowed           | "a read-only layer above would conceal what was written"
  file_in_way        | "there's a file where a folder is needed"
  folder_in_way      | "there's a folder of that name"
}

WriteError is Shown {
  fn text(self) -> Text { @message }
}

// Shows the part of a store that's under root.
pub data Layer {
  id: LayerId,
  store: Text,
  root: List<Name>,
  access: Access,
  markers: PathMap<Marker> = PathMap.new(),
}

pub data Marker {}

pub fn Layer.inner_path(self, path: [Name]) -> Text { inner_text(@root + path) }

pub fn Layer.item(self, path: [Name], kind: Kind) -> Item {
  Item { store: @store, path: @inner_path(path), kind, layer: @id }
}

pub spec fn Layer.provides(self, item: Item, path: [Name]) -> Bool {
  item.layer == @id and item.store == @store and item.path == (@root + path).join("/")
}

// Whether a store has an item of this kind at a path.
pub spec fn holds<E>(
  store: Str,
  inner: [Name],
  kind: Kind,
  kind_of: fn(Str, Str) -> Kind? fails E,
) -> Bool {
  opaque
  any names: List<Name> {
    any path: Text {
      names == inner
        and path == names.join("/")
        and kind_of(store, path) returns some(stored)
        and stored == kind
    }
  }
}

proof fn answer_is_held<E>(
  store: Str,
  names: List<Name>,
  path: Text,
  kind_of: fn(Str, Str) -> Kind? fails E,
) {
  require path == names.join("/")
  claim if kind_of(store, path) returns some(kind) { holds(store, names, kind, kind_of) }
}

// Whether the stores report the folders that lead to each file.
pub spec fn reports_folders<E>(kind_of: fn(Str, Str) -> Kind? fails E) -> Bool {
  opaque
  every store: Text {
    every inner: List<Name> {
      if holds(store, inner, :file, kind_of) {
        every size in 0..inner.size { holds(store, inner[..size], :folder, kind_of) }
      }
    }
  }
}

proof fn way_is_folders<E>(layer: Layer, path: [Name], kind_of: fn(Str, Str) -> Kind? fails E) {
  require reports_folders(kind_of), layer.holds(path, :file, kind_of)
  claim every size in 0..path.size { layer.holds(path[..size], :folder, kind_of) }

  inner = layer.root + path
  prove every size in 0..path.size { layer.holds(path[..size], :folder, kind_of) } by {
    prove inner[..layer.root.size + size] == layer.root + path[..size]
  }
}

pub spec fn Layer.holds<E>(
  self,
  path: [Name],
  kind: Kind,
  kind_of: fn(Str, Str) -> Kind? fails E,
) -> Bool {
  holds(@store, @root + path, kind, kind_of)
}

pub fn Layer.kind_at<E>(self, path: [Name], kind_of: fn(Str, Str) -> Kind? fails E) -> Kind?
    fails E {
  claim every text: Text {
    if succeeds and text == (@root + path).join("/") and kind_of(@store, text) returns kind {
      result == kind
    }
  }

  claim every kind: Kind {
    if succeeds { (result == kind) == @holds(path, kind, kind_of) }
  }

  names = @root + path
  inner = inner_text(names)
  proof answer_is_held(@store, names, inner, kind_of)
  kind_of(@store, inner)
}

// Whether the layer has a hidden marker on the path, or on a folder that leads to it.
spec fn Layer.is_marked(self, path: [Name]) -> Bool {
  any size in 0..=path.size { @markers.entries.has(path[..size]) }
}

pub fn Layer.hides(self, path: [Name]) -> Bool {
  claim result == @is_marked(path)

  @markers.deepest(path) is not none
}

// Whether the layer has a file where the path needs a folder.
fn Layer.has_file_on_way<E>(self, path: [Name], kind_of: fn(Str, Str) -> Kind? fails E) -> Bool
    fails E {
  claim if succeeds and result {
    any size in 0..path.size { @kind_at(path[..size], kind_of) returns some(:file) }
  }

  claim every size in 0..path.size {
    if succeeds
        and @kind_at(path[..size], kind_of) returns some(:file)
        and (every above in 0..size { @kind_at(path[..above], kind_of) returns some(_) }) {
      result
    }
  }

  claim every size in 0..path.size {
    if succeeds and reports_folders(kind_of) and @holds(path[..size], :file, kind_of) { result }
  } by {
    way_is_folders(self, path[..size], kind_of)
    prove every above in 0..size { @holds(path[..above], :folder, kind_of) } by {
      prove path[..size][..above] == path[..above]
    }
  }

  for size in 0..path.size {
    kind = @kind_at(path[..size], kind_of) else return false
    if kind == :file { return true }
  }

  false
}

pub fn stored_kind<E>(store: Str, inner: [Name], kind_of: fn(Str, Str) -> Kind? fails E) -> Kind?
    fails E {
  claim every path: Text {
    if succeeds and path == inner.join("/") and kind_of(store, path) returns kind { result == kind }
  }

  kind_of(store, inner_text(inner))
}

// Whether a walk from the top of a store toward a path meets a file before it gets there.
pub spec fn meets_file<E>(
  store: Str,
  inner: [Name],
  kind_of: fn(Str, Str) -> Kind? fails E,
) -> Bool {
  any size in 0..inner.size {
    stored_kind(store, inner[..size], kind_of) returns some(:file)
      and every above in 0..size { stored_kind(store, inner[..above], kind_of) returns some(_) }
  }
}

// Whether a store could make the folders that lead to a path. Unlike a read, that also depends on
// what's above a layer's root.
fn can_make_way<E>(store: Str, inner: [Name], kind_of: fn(Str, Str) -> Kind? fails E) -> Bool
    fails E {
  claim if succeeds and result { not meets_file(store, inner, kind_of) }

  for size in 0..inner.size {
    kind = stored_kind(store, inner[..size], kind_of) else return true
    if kind == :file { return false }
  }

  true
}

// Whether an item is a layer's copy of a path, with no copy, marker or file in the way above it.
pub spec fn shows<E>(
  stack: [Layer],
  path: [Name],
  item: Item,
  kind_of: fn(Str, Str) -> Kind? fails E,
) -> Bool {
  any level, layer in stack {
    layer.provides(item, path)
      and layer.kind_at(path, kind_of) returns some(kind)
      and kind == item.kind
      and every upper in stack[..level] {
        upper.kind_at(path, kind_of) returns none
          and not upper.is_marked(path)
          and upper.has_file_on_way(path, kind_of) returns false
      }
  }
}

// Whether a layer has no copy of a path, and no marker on it.
spec fn Layer.lacks<E>(self, path: [Name], kind_of: fn(Str, Str) -> Kind? fails E) -> Bool {
  opaque
  not @is_marked(path) and not @holds(path, :file, kind_of) and not @holds(path, :folder, kind_of)
}

// Whether it also has no file anywhere on the way.
pub spec fn Layer.is_clear<E>(self, path: [Name], kind_of: fn(Str, Str) -> Kind? fails E) -> Bool {
  @lacks(path, kind_of) and every size in 0..path.size { not @holds(path[..size], :file, kind_of) }
}

// Whether an item is a layer's copy of a path, and the layers above it are clear. Unlike shows,
// this can be known of stores that haven't been asked yet.
pub spec fn is_exposed<E>(
  stack: [Layer],
  path: [Name],
  item: Item,
  kind_of: fn(Str, Str) -> Kind? fails E,
) -> Bool {
  any level, layer in stack {
    layer.provides(item, path)
      and layer.holds(path, item.kind, kind_of)
      and every upper in stack[..level] { upper.is_clear(path, kind_of) }
  }
}

// Returns the highest copy of a path, unless a layer above that conceals it. A file conceals a
// lower folder of the same name, with all that's in it, just as a marker does.
pub fn find<E>(stack: [Layer], path: [Name], kind_of: fn(Str, Str) -> Kind? fails E) -> Item?
    fails E {
  // What's found is under the root of one of the layers. This claim doesn't call kind_of, so that
  // it also covers one that reads a disk.
  claim if succeeds and result is some(item) {
    any layer in stack { layer.provides(item, path) }
  }

  // What's found exists.
  claim if succeeds and result is some(item) {
    if kind_of(item.store, item.path) returns kind { kind == item.kind }
  }

  // It finds the item that shows, and nothing if none does.
  claim if succeeds and result is some(item) { shows(stack, path, item, kind_of) }
  claim every item: Item {
    if succeeds and shows(stack, path, item, kind_of) { result == item }
  }

  claim every item: Item {
    if succeeds and is_exposed(stack, path, item, kind_of) { result == item }
  }

  // Nothing shows from beneath a copy or a marker.
  claim every level, layer in stack {
    if succeeds
        and result is some(item)
        and (layer.is_marked(path) or layer.kind_at(path, kind_of) returns some(_)) {
      any upper in 0..=level { stack[upper].provides(item, path) }
    }
  }

  claim every level, layer in stack {
    every kind: Kind {
      if succeeds
          and layer.holds(path, kind, kind_of)
          and (every upper in stack[..level] {
            upper.lacks(path, kind_of) and upper.has_file_on_way(path, kind_of) returns false
          }) {
        result is some(item) and item.kind == kind
      }
    }
  }

  // Only a higher layer can conceal a copy, so a marker in its own layer or a lower one never does.
  claim every level, layer in stack {
    if succeeds
        and layer.kind_at(path, kind_of) returns some(kind)
        and (every upper in stack[..level] {
          upper.kind_at(path, kind_of) returns none
            and not upper.is_marked(path)
            and upper.has_file_on_way(path, kind_of) returns false
        }) {
      result is some(item) and layer.provides(item, path) and item.kind == kind
    }
  }

  (level, kind) = try highest_copy(stack, path, kind_of)

  // This asks several questions of each layer, so it's left until something is found.
  if any_file_on_way(stack[..level], path, kind_of) { return none }
  stack[level].item(path, kind)
}

// Returns the level and kind of a path's highest copy, unless there's a marker above it.
fn highest_copy<E>(
  stack: [Layer],
  path: [Name],
  kind_of: fn(Str, Str) -> Kind? fails E,
) -> (Size, Kind)? fails E {
  claim if succeeds and result is some((level, _)) { level < stack.size }
  claim if succeeds and result is some((level, kind)) {
    level < stack.size
      and stack[level].kind_at(path, kind_of) returns some(stored)
      and stored == kind
      and every upper in stack[..level] {
        upper.kind_at(path, kind_of) returns none and not upper.is_marked(path)
      }
  }

  claim every level, layer in stack {
    if succeeds and result is none and layer.kind_at(path, kind_of) returns some(_) {
      any upper in stack[..level] { upper.is_marked(path) }
    }
  }

  claim every level, layer in stack {
    every kind: Kind {
      if succeeds
          and layer.holds(path, kind, kind_of)
          and (every upper in stack[..level] { upper.lacks(path, kind_of) }) {
        result is some((found, stored)) and found == level and stored == kind
      }
    }
  }

  for level, layer in stack {
    invariant every upper in stack[..level] { upper.lacks(path, kind_of) }

    if layer.kind_at(path, kind_of) is some(kind) { return (level, kind) }
    if layer.hides(path) { return none }
  }

  none
}

fn any_file_on_way<E>(layers: [Layer], path: [Name], kind_of: fn(Str, Str) -> Kind? fails E) -> Bool
    fails E {
  claim if succeeds {
    result != every layer in layers { layer.has_file_on_way(path, kind_of) returns false }
  }

  claim if succeeds and result {
    any layer in layers { not layer.is_clear(path, kind_of) }
  }

  layers.any(layer => layer.has_file_on_way(path, kind_of))
}

// One layer's copy of a path.
pub data Version { level: Size, kind: Kind }

// Whether a version is a copy of a path, and no layer above it has a copy or a marker.
spec fn is_highest<E>(
  stack: [Layer],
  path: [Name],
  version: Version,
  kind_of: fn(Str, Str) -> Kind? fails E,
) -> Bool {
  version.level < stack.size
    and (every kind: Kind {
      stack[version.level].holds(path, kind, kind_of) == (kind == version.kind)
    })
    and every upper in stack[..version.level] { upper.lacks(path, kind_of) }
}

// Returns a path's copies from the highest down, as far as a marker or a file that conceals the
// rest. The first is the one that shows. If that's a folder, the other folders are merged with it.
pub fn versions_of<E>(
  stack: [Layer],
  path: [Name],
  kind_of: fn(Str, Str) -> Kind? fails E,
) -> List<Version> fails E {
  claim if succeeds and result.first() is some(shown) { is_highest(stack, path, shown, kind_of) }

  var versions = List<Version>()
  for level, layer in stack {
    invariant if versions.first() is some(shown) {
      is_highest(stack, path, shown, kind_of)
    } else {
      every upper in stack[..level] { upper.lacks(path, kind_of) }
    }

    if layer.kind_at(path, kind_of) is some(kind) {
      versions.push(Version { level, kind })
      if kind == :file { break }
    } else if layer.has_file_on_way(path, kind_of) {
      break
    }

    if layer.hides(path) { break }
  }

  versions
}

// Returns the names that find would find in a folder. It asks each layer for one listing, and asks
// nothing about each name.
pub fn merge<E>(
  stack: [Layer],
  folder: [Name],
  kind_of: fn(Str, Str) -> Kind? fails E,
  entries_of: fn(Str, Str) -> List<Entry> fails E,
) -> Map<Name, Kind> fails E {
  var merged = Map<Name, Kind>()
  for version in versions_of(stack, folder, kind_of) {
    if version.kind == :file { break }
    layer = stack[version.level]
    for entry in entries_of(layer.store, layer.inner_path(folder)) {
      // No path can reach a name such as "..", so it isn't part of the tree.
      name = Name.of(entry.name) else continue
      if merged.has(name) { continue }
      path = folder + [name]
      if not stack[..version.level].any(upper => upper.hides(path)) { merged[name] = entry.kind }
    }
  }

  merged
}

// Whether the layer is writable, and a destination is the path's place under its root.
pub spec fn Layer.receives(self, target: Destination, path: [Name]) -> Bool {
  @access == :writable
    and target.layer == @id
    and target.store == @store
    and target.path == (@root + path).join("/")
}

// Whether a destination is the path's place under the root of the highest writable layer.
pub spec fn is_in_write_layer(stack: [Layer], path: [Name], target: Destination) -> Bool {
  any level, layer in stack {
    layer.receives(target, path) and every upper in stack[..level] { upper.access == :read_only }
  }
}

pub spec fn is_read_only(stack: [Layer]) -> Bool {
  not stack.is_empty() and every layer in stack { layer.access == :read_only }
}

// Whether a write to a path in this layer would show through those above it. None has a copy, a
// marker or a file in the way now, and none would get one from the write itself.
pub spec fn Layer.would_show<E>(
  self,
  uppers: [Layer],
  path: [Name],
  kind: Kind,
  kind_of: fn(Str, Str) -> Kind? fails E,
) -> Bool {
  every upper in uppers {
    upper.kind_at(path, kind_of) returns none
      and not upper.is_marked(path)
      and upper.has_file_on_way(path, kind_of) returns false
      and (upper.store != @store or is_apart(upper.root, path, @root + path, kind))
  }
}

// Whether a destination is in a layer where the write would show.
pub spec fn write_would_show<E>(
  stack: [Layer],
  path: [Name],
  target: Destination,
  kind: Kind,
  kind_of: fn(Str, Str) -> Kind? fails E,
) -> Bool {
  any level, layer in stack {
    layer.receives(target, path) and layer.would_show(stack[..level], path, kind, kind_of)
  }
}

// Whether each layer above a destination's is clear of a path, and apart from what's written.
pub spec fn is_clear_above<E>(
  stack: [Layer],
  path: [Name],
  target: Destination,
  kind: Kind,
  kind_of: fn(Str, Str) -> Kind? fails E,
) -> Bool {
  any level, layer in stack {
    layer.receives(target, path) and every upper in stack[..level] {
      upper.is_clear(path, kind_of)
        and (upper.store != layer.store or is_apart(upper.root, path, layer.root + path, kind))
    }
  }
}

// Whether an item is a writable layer's copy of a path.
pub spec fn is_editable(stack: [Layer], path: [Name], item: Item?) -> Bool {
  item is some(shown)
    and any layer in stack { layer.access == :writable and layer.provides(shown, path) }
}

// Whether the layer at a level is writable, has a path's parent folder, and would show the write.
spec fn has_room<E>(
  stack: [Layer],
  level: Int,
  path: [Name],
  kind: Kind,
  kind_of: fn(Str, Str) -> Kind? fails E,
) -> Bool {
  0 <= level < stack.size
    and stack[level].access == :writable
    and not path.is_empty()
    and stack[level].kind_at(path[..path.size - 1], kind_of) returns some(:folder)
    and stack[level].would_show(stack[..level], path, kind, kind_of)
}

// Whether a destination is in the highest layer with room for it, or else where any write would be.
pub spec fn follows_parent<E>(
  stack: [Layer],
  path: [Name],
  target: Destination,
  kind: Kind,
  kind_of: fn(Str, Str) -> Kind? fails E,
) -> Bool {
  if every level in 0..stack.size { not has_room(stack, level, path, kind, kind_of) } {
    return is_in_write_layer(stack, path, target)
  }

  any level, layer in stack {
    layer.receives(target, path)
      and has_room(stack, level, path, kind, kind_of)
      and every upper in 0..level { not has_room(stack, upper, path, kind, kind_of) }
  }
}

// Whether writing an item in a store would make nothing at a path under a root, not even a folder
// that leads to the item, and no file between the root and the path.
pub spec fn is_apart(root: [Name], path: [Name], written: [Name], kind: Kind) -> Bool {
  not (root + path).is_prefix_of(written)
    and (kind == :folder or every size in 0..path.size { root + path[..size] != written })
}

// Returns the level of the highest writable layer.
pub fn write_level(stack: [Layer]) -> Size? { stack.find_where(layer => layer.access == :writable) }

// Returns the level of the writable layer that an item is seen through, if it's in one.
fn home_level(stack: [Layer], path: [Name], current: Item?) -> Size? {
  claim (result is not none) == is_editable(stack, path, current)
  claim if result is some(level) and current is some(item) {
    level < stack.size and stack[level].access == :writable and stack[level].provides(item, path)
  }

  item = try current
  stack.find_where(layer => layer.access == :writable and layer.item(path, item.kind) == item)
}

// Returns the level of the highest writable layer that has a path's parent folder, and where a
// write to the path would show.
fn parent_level<E>(
  stack: [Layer],
  path: [Name],
  kind: Kind,
  kind_of: fn(Str, Str) -> Kind? fails E,
) -> Size? fails E {
  claim if succeeds and result is some(level) {
    level < stack.size and stack[level].access == :writable
  }

  claim if succeeds and result is some(level) { has_room(stack, level, path, kind, kind_of) }
  claim every level in 0..stack.size {
    if succeeds and has_room(stack, level, path, kind, kind_of) {
      result is some(found) and found <= level
    }
  }

  if path.is_empty() { return none }
  parent = path[..path.size - 1]
  for level, layer in stack {
    if layer.access == :read_only or layer.kind_at(parent, kind_of) != :folder { continue }
    if layer.write_conceals_itself(stack[..level], path, kind) { continue }

    // Whatever conceals the path in this layer conceals it in each lower one too.
    return if any_conceals(stack[..level], path, kind_of) { none } else { level }
  }

  none
}

// Returns the path's place in the layer to write to, as long as what's written there would show,
// and wouldn't conceal something of the other kind. That's the highest writable layer, unless the
// write is in place and belongs in a lower one.
pub fn destination<E>(
  stack: [Layer],
  path: [Name],
  kind: Kind,
  in_place: Bool,
  kind_of: fn(Str, Str) -> Kind? fails E,
) -> Destination fails WriteError | E {
  claim if succeeds {
    any layer in stack { layer.receives(result, path) }
  }

  claim if succeeds and not in_place { is_in_write_layer(stack, path, result) }
  claim if succeeds and in_place and is_editable(stack, path, result.current) {
    result.is_current()
  }

  claim if succeeds and in_place and not is_editable(stack, path, result.current) {
    follows_parent(stack, path, result, kind, kind_of)
  }

  claim (fails :not_mounted) == stack.is_empty()
  claim (fails :read_only) == is_read_only(stack)

  // What's written isn't concealed, and it's only refused as shadowed if it would be.
  claim if succeeds { write_would_show(stack, path, result, kind, kind_of) }
  claim if succeeds and reports_folders(kind_of) {
    is_clear_above(stack, path, result, kind, kind_of)
  }

  claim if fails :shadowed {
    any level, layer in stack {
      layer.access == :writable
        and (in_place or every upper in stack[..level] { upper.access == :read_only })
        and not layer.would_show(stack[..level], path, kind, kind_of)
    }
  }

  // It's never sent to a stored item of the other kind.
  claim if succeeds and kind_of(result.store, result.path) returns some(stored) { stored == kind }

  claim every item: Item {
    if succeeds {
      (result.current == item) == shows(stack, path, item, kind_of)
    }
  }

  claim if succeeds and result.current is some(item) { item.kind == kind }

  // The store has no file where a folder would have to be made, even above the layer's root.
  claim if succeeds {
    any inner: List<Name> {
      result.path == inner.join("/") and not meets_file(result.store, inner, kind_of)
    }
  }

  if stack.is_empty() { fail :not_mounted }
  var level = write_level(stack) else fail :read_only

  current = find(stack, path, kind_of)
  if current is some(item) and item.kind != kind {
    fail if kind == :file { :folder_in_way } else { :file_in_way }
  }

  if in_place {
    level =
      home_level(stack, path, current) else parent_level(stack, path, kind, kind_of) else level
  }

  if is_way_blocked(stack, level, path, kind_of) { fail :file_in_way }

  layer = stack[level]
  inner = layer.root + path
  uppers = stack[..level]
  if any_conceals(uppers, path, kind_of) { fail :shadowed }
  if layer.write_conceals_itself(uppers, path, kind) { fail :shadowed }

  text = inner_text(inner)
  proof answer_is_held(layer.store, inner, text, kind_of)
  prove every stored: Kind {
    if layer.holds(path, stored, kind_of) { stored == kind }
  }

  Destination { store: layer.store, path: text, layer: layer.id, current }
}

// Whether a file, in view or in a layer's store, is where a write to that layer needs a folder.
pub fn is_way_blocked<E>(
  stack: [Layer],
  level: Size,
  path: [Name],
  kind_of: fn(Str, Str) -> Kind? fails E,
) -> Bool fails E {
  shows_file_on_way(stack, path, kind_of)
    or not can_make_way(stack[level].store, stack[level].root + path, kind_of)
}

// Whether a layer has a copy, a marker or a file that keeps lower copies of a path from showing.
pub fn any_conceals<E>(
  layers: [Layer],
  path: [Name],
  kind_of: fn(Str, Str) -> Kind? fails E,
) -> Bool fails E {
  claim if succeeds {
    result != every layer in layers {
      layer.kind_at(path, kind_of) returns none
        and not layer.is_marked(path)
        and layer.has_file_on_way(path, kind_of) returns false
    }
  }

  claim if succeeds and not result {
    every layer in layers { layer.lacks(path, kind_of) }
  }

  claim if succeeds and not result and reports_folders(kind_of) {
    every layer in layers { layer.is_clear(path, kind_of) }
  }

  for layer in layers {
    if layer.kind_at(path, kind_of) is not none or layer.hides(path) { return true }
  }

  any_file_on_way(layers, path, kind_of)
}

// Whether a write to this layer would be in its own way, as seen through a higher one.
fn Layer.write_conceals_itself(self, uppers: [Layer], path: [Name], kind: Kind) -> Bool {
  claim result != every upper in uppers {
    upper.store != @store or is_apart(upper.root, path, @root + path, kind)
  }

  written = @root + path
  uppers.any(upper => upper.store == @store and upper.would_conceal(path, written, kind))
}

// Layers can overlap in one store. This is whether an item that's written to the store, with the
// folders that lead to it, would give the layer a copy of a path, or a file on its way.
fn Layer.would_conceal(self, path: [Name], written: [Name], kind: Kind) -> Bool {
  claim result != is_apart(@root, path, written, kind)

  rest = written.strip_prefix(@root) else return false
  rest.starts_with(path) or (kind == :file and path.starts_with(rest))
}

fn shows_file_on_way<E>(
  stack: [Layer],
  path: [Name],
  kind_of: fn(Str, Str) -> Kind? fails E,
) -> Bool fails E {
  for size in 0..path.size {
    (_, kind) = highest_copy(stack, path[..size], kind_of) else return false

    // A find walks the whole way again, so it's only asked about the first file.
    if kind == :file { return find(stack, path[..size], kind_of) is not none }
  }

  false
}
