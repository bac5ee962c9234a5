// One layer of a mount, and what it has at a path. Its paths start at the mount point.

import ./layer_id { LayerId }
import ./path_map { PathMap }
import ./paths { Name, inner_text }
import ./store { Kind, answer_is_held, holds, reports_folders, walk_toward }

pub type Access = read_only | writable

// A file or a folder in a store, and the layer that it's seen through.
pub data Item { store: Text, path: Text, kind: Kind, layer: LayerId }

// Shows the part of a store that's under root.
pub data Layer {
  id: LayerId,
  store: Text,
  root: List<Name>,
  access: Access,
  markers: PathMap<Marker> = PathMap.new(),
}

pub data Marker {}

// Whether two layers show the same part of the same store.
pub fn Layer.has_same_source(self, other: Layer) -> Bool {
  @store == other.store and @root == other.root
}

pub fn Layer.inner_path(self, path: [Name]) -> Text { inner_text(@root + path) }

pub fn Layer.item(self, path: [Name], kind: Kind) -> Item {
  Item { store: @store, path: @inner_path(path), kind, layer: @id }
}

pub spec fn Layer.provides(self, item: Item, path: [Name]) -> Bool {
  item.layer == @id and item.store == @store and item.path == (@root + path).join("/")
}

pub spec fn Layer.holds<E>(
  self,
  path: [Name],
  kind: Kind,
  kind_of: fn(Str, Str) -> Kind? fails E,
) -> Bool {
  holds(@store, @root + path, kind, kind_of)
}

proof fn way_is_folders<E>(layer: Layer, path: [Name], kind_of: fn(Str, Str) -> Kind? fails E) {
  require reports_folders(kind_of), layer.holds(path, :file, kind_of)
  claim every size in 0..path.size { layer.holds(path[..size], :folder, kind_of) }

  inner = layer.root + path
  prove every size in 0..path.size { layer.holds(path[..size], :folder, kind_of) } by {
    prove inner[..layer.root.size + size] == layer.root + path[..size]
  }
}

pub fn Layer.kind_at<E>(self, path: [Name], kind_of: fn(Str, Str) -> Kind? fails E) -> Kind?
    fails E {
  claim every text: Text {
    if succeeds and text == (@root + path).join("/") and kind_of(@store, text) returns kind {
      result == kind
    }
  }

  claim every kind: Kind {
    if succeeds { (result == kind) == @holds(path, kind, kind_of) }
  }

  names = @root + path
  inner = inner_text(names)
  proof answer_is_held(@store, names, inner, kind_of)
  kind_of(@store, inner)
}

// Whether the layer has a hidden marker on the path, or on a folder that leads to it.
pub spec fn Layer.is_marked(self, path: [Name]) -> Bool {
  any size in 0..=path.size { @markers.entries.has(path[..size]) }
}

pub fn Layer.hides(self, path: [Name]) -> Bool {
  claim result == @is_marked(path)

  @markers.deepest(path) is not none
}

// Whether the layer has a file where the path needs a folder.
pub fn Layer.has_file_on_way<E>(self, path: [Name], kind_of: fn(Str, Str) -> Kind? fails E) -> Bool
    fails E {
  claim if succeeds and result {
    any size in 0..path.size { @kind_at(path[..size], kind_of) returns some(:file) }
  }

  claim every size in 0..path.size {
    if succeeds
        and @kind_at(path[..size], kind_of) returns some(:file)
        and (every above in 0..size { @kind_at(path[..above], kind_of) returns some(_) }) {
      result
    }
  }

  claim every size in 0..path.size {
    if succeeds and reports_folders(kind_of) and @holds(path[..size], :file, kind_of) { result }
  } by {
    way_is_folders(self, path[..size], kind_of)
    prove every above in 0..size { @holds(path[..above], :folder, kind_of) } by {
      prove path[..size][..above] == path[..above]
    }
  }

  walk_toward(path, folder => @kind_at(folder, kind_of)).ends_at_file
}

// Whether the layer has no copy, marker or file in the way of a path, so that a lower copy can
// show.
pub spec fn Layer.lets_through<E>(
  self,
  path: [Name],
  kind_of: fn(Str, Str) -> Kind? fails E,
) -> Bool {
  @kind_at(path, kind_of) returns none
    and not @is_marked(path)
    and @has_file_on_way(path, kind_of) returns false
}

// Whether a layer has no copy of a path, and no marker on it.
pub spec fn Layer.lacks<E>(self, path: [Name], kind_of: fn(Str, Str) -> Kind? fails E) -> Bool {
  opaque
  not @is_marked(path) and not @holds(path, :file, kind_of) and not @holds(path, :folder, kind_of)
}

// Whether it also has no file anywhere on the way.
pub spec fn Layer.is_clear<E>(self, path: [Name], kind_of: fn(Str, Str) -> Kind? fails E) -> Bool {
  @lacks(path, kind_of) and every size in 0..path.size { not @holds(path[..size], :file, kind_of) }
}
