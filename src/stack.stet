// Which of a mount's layers shows through at a path, and which one takes changes. A stack is a list
// of layers with the highest first.

import ./layer { Item, Layer }
import ./paths { Name }
import ./store { Kind, reports_folders, walk_toward }

// Whether this is the level of the highest writable layer.
pub spec fn is_write_level(stack: [Layer], level: Int) -> Bool {
  0 <= level < stack.size
    and stack[level].access == :writable
    and every upper in stack[..level] { upper.access == :read_only }
}

// Returns the level of the highest writable layer.
pub fn write_level(stack: [Layer]) -> Size? { stack.find_where(layer => layer.access == :writable) }

// Whether an item is a layer's copy of a path, and each layer above it lets it through.
pub spec fn shows<E>(
  stack: [Layer],
  path: [Name],
  item: Item,
  kind_of: fn(Str, Str) -> Kind? fails E,
) -> Bool {
  any level, layer in stack {
    layer.provides(item, path)
      and layer.kind_at(path, kind_of) returns some(kind)
      and kind == item.kind
      and every upper in stack[..level] { upper.lets_through(path, kind_of) }
  }
}

// Whether an item is a layer's copy of a path, and the layers above it are clear. Unlike shows,
// this can be known of stores that haven't been asked yet.
pub spec fn is_exposed<E>(
  stack: [Layer],
  path: [Name],
  item: Item,
  kind_of: fn(Str, Str) -> Kind? fails E,
) -> Bool {
  any level, layer in stack {
    layer.provides(item, path)
      and layer.holds(path, item.kind, kind_of)
      and every upper in stack[..level] { upper.is_clear(path, kind_of) }
  }
}

// Returns the highest copy of a path, unless a layer above that conceals it. A file conceals a
// lower folder of the same name, with all that's in it, just as a marker does.
pub fn find<E>(stack: [Layer], path: [Name], kind_of: fn(Str, Str) -> Kind? fails E) -> Item?
    fails E {
  // What's found is under the root of one of the layers. This claim doesn't call kind_of, so that
  // it also covers one that reads a disk.
  claim if succeeds and result is some(item) {
    any layer in stack { layer.provides(item, path) }
  }

  // What's found exists.
  claim if succeeds and result is some(item) {
    if kind_of(item.store, item.path) returns kind { kind == item.kind }
  }

  // It finds the item that shows, and nothing if none does. Only a higher layer can conceal a copy,
  // so a marker in its own layer or a lower one never does.
  claim if succeeds and result is some(item) { shows(stack, path, item, kind_of) }
  claim every item: Item {
    if succeeds and shows(stack, path, item, kind_of) { result == item }
  }

  claim every item: Item {
    if succeeds and is_exposed(stack, path, item, kind_of) { result == item }
  }

  // Nothing shows from beneath a copy or a marker.
  claim every level, layer in stack {
    if succeeds
        and result is some(item)
        and (layer.is_marked(path) or layer.kind_at(path, kind_of) returns some(_)) {
      any upper in 0..=level { stack[upper].provides(item, path) }
    }
  }

  // A write relies on this one, to know the kind of what its layer holds without asking again.
  claim every level, layer in stack {
    every kind: Kind {
      if succeeds
          and layer.holds(path, kind, kind_of)
          and (every upper in stack[..level] {
            upper.lacks(path, kind_of) and upper.has_file_on_way(path, kind_of) returns false
          }) {
        result is some(item) and item.kind == kind
      }
    }
  }

  (level, kind) = try highest_copy(stack, path, kind_of)

  // This asks several questions of each layer, so it's left until something is found.
  if any_file_on_way(stack[..level], path, kind_of) { return none }
  stack[level].item(path, kind)
}

// Returns the level and kind of a path's highest copy, unless there's a marker above it.
fn highest_copy<E>(
  stack: [Layer],
  path: [Name],
  kind_of: fn(Str, Str) -> Kind? fails E,
) -> (Size, Kind)? fails E {
  claim if succeeds and result is some((level, _)) { level < stack.size }
  claim if succeeds and result is some((level, kind)) {
    level < stack.size
      and stack[level].kind_at(path, kind_of) returns some(stored)
      and stored == kind
      and every upper in stack[..level] {
        upper.kind_at(path, kind_of) returns none and not upper.is_marked(path)
      }
  }

  claim every level, layer in stack {
    if succeeds and result is none and layer.kind_at(path, kind_of) returns some(_) {
      any upper in stack[..level] { upper.is_marked(path) }
    }
  }

  claim every level, layer in stack {
    every kind: Kind {
      if succeeds
          and layer.holds(path, kind, kind_of)
          and (every upper in stack[..level] { upper.lacks(path, kind_of) }) {
        result is some((found, stored)) and found == level and stored == kind
      }
    }
  }

  for level, layer in stack {
    invariant every upper in stack[..level] { upper.lacks(path, kind_of) }

    if layer.kind_at(path, kind_of) is some(kind) { return (level, kind) }
    if layer.hides(path) { return none }
  }

  none
}

fn any_file_on_way<E>(layers: [Layer], path: [Name], kind_of: fn(Str, Str) -> Kind? fails E) -> Bool
    fails E {
  claim if succeeds {
    result != every layer in layers { layer.has_file_on_way(path, kind_of) returns false }
  }

  claim if succeeds and result {
    any layer in layers { not layer.is_clear(path, kind_of) }
  }

  claim every layer in layers {
    every size in 0..path.size {
      if succeeds and reports_folders(kind_of) and layer.holds(path[..size], :file, kind_of) {
        result
      }
    }
  }

  layers.any(layer => layer.has_file_on_way(path, kind_of))
}

// Whether a layer has a copy, a marker or a file that keeps lower copies of a path from showing.
pub fn any_conceals<E>(
  layers: [Layer],
  path: [Name],
  kind_of: fn(Str, Str) -> Kind? fails E,
) -> Bool fails E {
  claim if succeeds {
    result != every layer in layers { layer.lets_through(path, kind_of) }
  }

  claim if succeeds and not result {
    every layer in layers { layer.lacks(path, kind_of) }
  }

  claim if succeeds and not result and reports_folders(kind_of) {
    every layer in layers { layer.is_clear(path, kind_of) }
  }

  for layer in layers {
    if layer.kind_at(path, kind_of) is not none or layer.hides(path) { return true }
  }

  any_file_on_way(layers, path, kind_of)
}

// Whether what shows on the way to a path is a file, where the path needs a folder.
pub fn shows_file_on_way<E>(
  stack: [Layer],
  path: [Name],
  kind_of: fn(Str, Str) -> Kind? fails E,
) -> Bool fails E {
  way = walk_toward(path, folder => highest_copy(stack, folder, kind_of)?.1)

  // A find walks the whole way again, so it's only asked about the first file.
  way.ends_at_file and find(stack, path[..way.folders], kind_of) is not none
}

// One layer's copy of a path.
pub data Version { level: Size, kind: Kind }

// Whether a version is a copy of a path, and no layer above it has a copy or a marker.
spec fn is_highest<E>(
  stack: [Layer],
  path: [Name],
  version: Version,
  kind_of: fn(Str, Str) -> Kind? fails E,
) -> Bool {
  version.level < stack.size
    and (every kind: Kind {
      stack[version.level].holds(path, kind, kind_of) == (kind == version.kind)
    })
    and every upper in stack[..version.level] { upper.lacks(path, kind_of) }
}

// Returns a path's copies from the highest down, as far as a marker or a file that conceals the
// rest. The first is the one that shows. If that's a folder, the other folders are merged with it.
pub fn versions_of<E>(
  stack: [Layer],
  path: [Name],
  kind_of: fn(Str, Str) -> Kind? fails E,
) -> List<Version> fails E {
  claim if succeeds and result.first() is some(shown) { is_highest(stack, path, shown, kind_of) }

  var versions = List<Version>()
  for level, layer in stack {
    invariant if versions.first() is some(shown) {
      is_highest(stack, path, shown, kind_of)
    } else {
      every upper in stack[..level] { upper.lacks(path, kind_of) }
    }

    if layer.kind_at(path, kind_of) is some(kind) {
      versions.push(Version { level, kind })
      if kind == :file { break }
    } else if layer.has_file_on_way(path, kind_of) {
      break
    }

    if layer.hides(path) { break }
  }

  versions
}
