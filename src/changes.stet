// What each change does to a set of mounts and aliases, and what it leaves alone, for claims to
// use.

import ./layer { Layer, Marker }
import ./layer_id { LayerId, is_given_for }
import ./path_map { PathMap }
import ./paths { Name, walked }
import ./points { Points, inside_mount, real_path }

// The layers that are mounted at exactly this path.
pub spec fn layers_at(points: Points, at: [Name]) -> [Layer] {
  if points.get(at) is some(:mount(stack)) { stack } else { [] }
}

// Whether each layer's id was given for that layer's mount path, store and root.
pub spec fn ids_fit(points: Points) -> Bool {
  every at, _ in points {
    every layer in layers_at(points, at) { is_given_for(layer.id, at, layer.store, layer.root) }
  }
}

pub spec fn differ_only_at(before: Points, after: Points, at: [Name]) -> Bool {
  every other: List<Name> {
    other == at or identical(after.get(other), before.get(other))
  }
}

// Whether one stack is the other with one more layer, at this level.
pub spec fn has_extra(longer: [Layer], shorter: [Layer], level: Int) -> Bool {
  0 <= level <= shorter.size
    and longer.size == shorter.size + 1
    and identical(longer[..level], shorter[..level])
    and identical(longer[level + 1..], shorter[level..])
}

// Whether there's a marker on each of these paths, and no others.
pub spec fn has_just_markers(markers: PathMap<Marker>, paths: [Text]) -> Bool {
  opaque
  every key: List<Name> {
    markers.entries.has(key) == any path in paths { key == walked(path.parts('/')) }
  }
}

// Whether the only change is that a layer of the mount that serves a path now has a marker there,
// or now has none.
pub spec fn sets_marker(
  before: Points,
  after: Points,
  id: LayerId,
  path: [Name],
  is_hidden: Bool,
) -> Bool {
  inside = inside_mount(before, path)
  any at, _ in before {
    was = layers_at(before, at)
    at + inside == real_path(before, path)
      and differ_only_at(before, after, at)
      and any level, layer in was {
        layer.id == id and marks_layer(was, layers_at(after, at), level, inside, is_hidden)
      }
  }
}

// Whether the only change to a stack is that the layer at a level now has a marker on a path, or
// now has none.
pub spec fn marks_layer(
  was: [Layer],
  now: [Layer],
  level: Int,
  path: [Name],
  is_hidden: Bool,
) -> Bool {
  0 <= level < was.size
    and now.size == was.size
    and (every other in 0..was.size { other == level or identical(now[other], was[other]) })
    and identical(now[level], Layer { ..was[level], markers: now[level].markers })
    and every key: List<Name> {
      now[level].markers.entries.has(key)
        == if key == path { is_hidden } else { was[level].markers.entries.has(key) }
    }
}
