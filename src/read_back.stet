// Why a write that's accepted is read back. This compares two functions that say what the stores
// hold, one before the write and one after it.

import ./layer { Item, Layer }
import ./paths { Name, joined_names_read_back }
import ./stack { is_exposed }
import ./store { Kind, holds }
import ./writing { Destination, is_apart, is_clear_above, receives }

// Whether the stores now have an item, and nothing else that's new but the folders that lead to it.
pub spec fn is_written<E>(
  store: Str,
  written: [Name],
  kind: Kind,
  before: fn(Str, Str) -> Kind? fails E,
  after: fn(Str, Str) -> Kind? fails E,
) -> Bool {
  holds(store, written, kind, after) and every owner: Text {
    every inner: List<Name> {
      every now: Kind {
        if holds(owner, inner, now, after) and not holds(owner, inner, now, before) {
          owner == store
            and inner.is_prefix_of(written)
            and now == if inner == written { kind } else { :folder }
        }
      }
    }
  }
}

// All that's new in the stores is on the way to what was written, and a higher layer that's apart
// from that sees none of it.
proof fn stays_clear<E>(
  upper: Layer,
  path: [Name],
  store: Str,
  written: [Name],
  kind: Kind,
  before: fn(Str, Str) -> Kind? fails E,
  after: fn(Str, Str) -> Kind? fails E,
) {
  require upper.is_clear(path, before), is_written(store, written, kind, before, after)
  require upper.store != store or is_apart(upper.root, path, written, kind)
  claim upper.is_clear(path, after)

  prove every size in 0..=path.size {
    every now: Kind {
      if upper.holds(path[..size], now, after) {
        any inner: List<Name> {
          inner == upper.root + path[..size] and holds(upper.store, inner, now, after)
        }
      }
    }
  }

  prove path[..path.size] == path
}

pub proof fn write_is_exposed<E>(
  stack: [Layer],
  path: [Name],
  target: Destination,
  inner: [Name],
  item: Item,
  before: fn(Str, Str) -> Kind? fails E,
  after: fn(Str, Str) -> Kind? fails E,
) {
  require item.store == target.store, item.path == target.path, item.layer == target.layer
  require target.path == inner.join("/"), every name in inner { paths.is_name(name) }
  require every name in path { paths.is_name(name) }
  require is_clear_above(stack, path, target, item.kind, before),
    is_written(target.store, inner, item.kind, before, after)
  claim is_exposed(stack, path, item, after)

  joined_names_read_back(inner)
  prove every layer in stack {
    if receives(layer, target, path) { inner == layer.root + path }
  } by {
    joined_names_read_back(layer.root + path)
  }

  prove every upper in stack {
    if upper.is_clear(path, before)
        and (upper.store != target.store or is_apart(upper.root, path, inner, item.kind)) {
      upper.is_clear(path, after)
    }
  } by {
    // This is why the write can't come to be concealed by its own folders.
    stays_clear(upper, path, target.store, inner, item.kind, before, after)
  }
}
