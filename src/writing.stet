// Where a write goes in a stack of layers, and when it's refused.

import ./layer { Item, Layer }
import ./layer_id { LayerId }
import ./paths { Name, inner_text }
import ./stack { any_conceals, find, is_write_level, shows, shows_file_on_way, write_level }
import ./store { Kind, answer_is_held, meets_file, reports_folders, stored_way }

// Where to write, and what the path reads as now. If that's in another layer, an edit has to start
// by copying it.
pub data Destination { store: Text, path: Text, layer: LayerId, current: Item? }

// Whether the write goes to the very item that shows now.
pub spec fn Destination.is_current(self) -> Bool {
  @current is some(item) and item.store == @store and item.path == @path and item.layer == @layer
}

pub table WriteError | message: Str {
  not_mounted        | "nothing is mounted there"
  read_only          | "that mount has no writable layer"
  shadowed           | "a read-only layer above would conceal what was written"
  file_in_way        | "there's a file where a folder is needed"
  folder_in_way      | "there's a folder of that name"
}

WriteError is Shown {
  fn text(self) -> Text { @message }
}

// Returns the path's place in the layer to write to, as long as what's written there would show,
// and wouldn't conceal something of the other kind. That's the highest writable layer, unless the
// write is in place and belongs in a lower one.
pub fn destination<E>(
  stack: [Layer],
  path: [Name],
  kind: Kind,
  in_place: Bool,
  kind_of: fn(Str, Str) -> Kind? fails E,
) -> Destination fails WriteError | E {
  claim if succeeds {
    any layer in stack { receives(layer, result, path) }
  }

  claim if succeeds and not in_place { is_in_write_layer(stack, path, result) }
  claim if succeeds and in_place and is_editable(stack, path, result.current) {
    result.is_current()
  }

  claim if succeeds and in_place and not is_editable(stack, path, result.current) {
    follows_parent(stack, path, result, kind, kind_of)
  }

  claim (fails :not_mounted) == stack.is_empty()
  claim (fails :read_only) == is_read_only(stack)

  // What's written isn't concealed, and it's only refused as shadowed if it would be.
  claim if succeeds { write_would_show(stack, path, result, kind, kind_of) }
  claim if succeeds and reports_folders(kind_of) {
    is_clear_above(stack, path, result, kind, kind_of)
  }

  claim if fails :shadowed {
    any level, layer in stack {
      (is_write_level(stack, level) or (in_place and layer.access == :writable))
        and not would_show(layer, stack[..level], path, kind, kind_of)
    }
  }

  // It's never sent to a stored item of the other kind.
  claim if succeeds and kind_of(result.store, result.path) returns some(stored) { stored == kind }

  claim every item: Item {
    if succeeds {
      (result.current == item) == shows(stack, path, item, kind_of)
    }
  }

  claim if succeeds and result.current is some(item) { item.kind == kind }

  // The store has no file where a folder would have to be made, even above the layer's root.
  claim if succeeds {
    any inner: List<Name> {
      result.path == inner.join("/") and not meets_file(result.store, inner, kind_of)
    }
  }

  if stack.is_empty() { fail :not_mounted }
  var level = write_level(stack) else fail :read_only

  current = find(stack, path, kind_of)
  if current is some(item) and item.kind != kind {
    fail if kind == :file { :folder_in_way } else { :file_in_way }
  }

  if in_place {
    level =
      home_level(stack, path, current) else parent_level(stack, path, kind, kind_of) else level
  }

  if is_way_blocked(stack, level, path, kind_of) { fail :file_in_way }

  layer = stack[level]
  inner = layer.root + path
  uppers = stack[..level]
  if any_conceals(uppers, path, kind_of) { fail :shadowed }
  if conceals_itself(layer, uppers, path, kind) { fail :shadowed }

  text = inner_text(inner)
  proof answer_is_held(layer.store, inner, text, kind_of)
  prove every stored: Kind {
    if layer.holds(path, stored, kind_of) { stored == kind }
  }

  Destination { store: layer.store, path: text, layer: layer.id, current }
}

// Whether a layer is writable, and a destination is the path's place under its root.
pub spec fn receives(layer: Layer, target: Destination, path: [Name]) -> Bool {
  layer.access == :writable
    and target.layer == layer.id
    and target.store == layer.store
    and target.path == (layer.root + path).join("/")
}

pub spec fn is_read_only(stack: [Layer]) -> Bool {
  not stack.is_empty() and every layer in stack { layer.access == :read_only }
}

// Whether a destination is the path's place under the root of the highest writable layer.
pub spec fn is_in_write_layer(stack: [Layer], path: [Name], target: Destination) -> Bool {
  any level, layer in stack {
    is_write_level(stack, level) and receives(layer, target, path)
  }
}

// Whether an item is a writable layer's copy of a path.
pub spec fn is_editable(stack: [Layer], path: [Name], item: Item?) -> Bool {
  item is some(shown)
    and any layer in stack { layer.access == :writable and layer.provides(shown, path) }
}

// Returns the level of the writable layer that an item is seen through, if it's in one.
fn home_level(stack: [Layer], path: [Name], current: Item?) -> Size? {
  claim (result is not none) == is_editable(stack, path, current)
  claim if result is some(level) and current is some(item) {
    level < stack.size and stack[level].access == :writable and stack[level].provides(item, path)
  }

  item = try current
  stack.find_where(layer => layer.access == :writable and layer.item(path, item.kind) == item)
}

// Whether the layer at a level is writable, has a path's parent folder, and would show the write.
spec fn has_room<E>(
  stack: [Layer],
  level: Int,
  path: [Name],
  kind: Kind,
  kind_of: fn(Str, Str) -> Kind? fails E,
) -> Bool {
  0 <= level < stack.size
    and stack[level].access == :writable
    and not path.is_empty()
    and stack[level].kind_at(path[..path.size - 1], kind_of) returns some(:folder)
    and would_show(stack[level], stack[..level], path, kind, kind_of)
}

// Whether a destination is in the highest layer with room for it, or else where any write would be.
pub spec fn follows_parent<E>(
  stack: [Layer],
  path: [Name],
  target: Destination,
  kind: Kind,
  kind_of: fn(Str, Str) -> Kind? fails E,
) -> Bool {
  if every level in 0..stack.size { not has_room(stack, level, path, kind, kind_of) } {
    return is_in_write_layer(stack, path, target)
  }

  any level, layer in stack {
    receives(layer, target, path)
      and has_room(stack, level, path, kind, kind_of)
      and every upper in 0..level { not has_room(stack, upper, path, kind, kind_of) }
  }
}

// Returns the level of the highest writable layer that has a path's parent folder, and where a
// write to the path would show.
fn parent_level<E>(
  stack: [Layer],
  path: [Name],
  kind: Kind,
  kind_of: fn(Str, Str) -> Kind? fails E,
) -> Size? fails E {
  claim if succeeds and result is some(level) {
    level < stack.size and stack[level].access == :writable
  }

  claim if succeeds and result is some(level) { has_room(stack, level, path, kind, kind_of) }
  claim every level in 0..stack.size {
    if succeeds and has_room(stack, level, path, kind, kind_of) {
      result is some(found) and found <= level
    }
  }

  if path.is_empty() { return none }
  parent = path[..path.size - 1]
  for level, layer in stack {
    if layer.access == :read_only or layer.kind_at(parent, kind_of) != :folder { continue }
    if conceals_itself(layer, stack[..level], path, kind) { continue }

    // Whatever conceals the path in this layer conceals it in each lower one too.
    return if any_conceals(stack[..level], path, kind_of) { none } else { level }
  }

  none
}

// Whether a file, in view or in a layer's store, is where a write to that layer needs a folder.
pub fn is_way_blocked<E>(
  stack: [Layer],
  level: Size,
  path: [Name],
  kind_of: fn(Str, Str) -> Kind? fails E,
) -> Bool fails E {
  shows_file_on_way(stack, path, kind_of)
    or stored_way(stack[level].store, stack[level].root + path, kind_of).ends_at_file
}

// Whether a write to a path in a layer would show through those above it. Each lets the path
// through now, and the write itself wouldn't put anything in its way.
spec fn would_show<E>(
  layer: Layer,
  uppers: [Layer],
  path: [Name],
  kind: Kind,
  kind_of: fn(Str, Str) -> Kind? fails E,
) -> Bool {
  every upper in uppers {
    upper.lets_through(path, kind_of)
      and (upper.store != layer.store or is_apart(upper.root, path, layer.root + path, kind))
  }
}

// Whether a destination is in a layer where the write would show.
pub spec fn write_would_show<E>(
  stack: [Layer],
  path: [Name],
  target: Destination,
  kind: Kind,
  kind_of: fn(Str, Str) -> Kind? fails E,
) -> Bool {
  any level, layer in stack {
    receives(layer, target, path) and would_show(layer, stack[..level], path, kind, kind_of)
  }
}

// Whether each layer above a destination's is clear of a path, and apart from what's written.
pub spec fn is_clear_above<E>(
  stack: [Layer],
  path: [Name],
  target: Destination,
  kind: Kind,
  kind_of: fn(Str, Str) -> Kind? fails E,
) -> Bool {
  any level, layer in stack {
    receives(layer, target, path) and every upper in stack[..level] {
      upper.is_clear(path, kind_of)
        and (upper.store != layer.store or is_apart(upper.root, path, layer.root + path, kind))
    }
  }
}

// Whether writing an item in a store would make nothing at a path under a root, not even a folder
// that leads to the item, and no file between the root and the path.
pub spec fn is_apart(root: [Name], path: [Name], written: [Name], kind: Kind) -> Bool {
  not (root + path).is_prefix_of(written)
    and (kind == :folder or every size in 0..path.size { root + path[..size] != written })
}

// Whether a write to a layer would be in its own way, as seen through a higher one.
fn conceals_itself(layer: Layer, uppers: [Layer], path: [Name], kind: Kind) -> Bool {
  claim result != every upper in uppers {
    upper.store != layer.store or is_apart(upper.root, path, layer.root + path, kind)
  }

  written = layer.root + path
  uppers.any(upper => upper.store == layer.store and would_conceal(upper, path, written, kind))
}

// Layers can overlap in one store. This is whether an item that's written to the store, with the
// folders that lead to it, would give a layer a copy of a path, or a file on its way.
fn would_conceal(layer: Layer, path: [Name], written: [Name], kind: Kind) -> Bool {
  claim result != is_apart(layer.root, path, written, kind)

  rest = written.strip_prefix(layer.root) else return false
  rest.starts_with(path) or (kind == :file and path.starts_with(rest))
}
