// Works out how to remove or rename a path by changing only its mount's highest writable layer.

import ./paths { Name, virtual_text }
import ./plan { Location, NewMarker, Plan, Step }
import ./stack { Entry, Kind, Layer, Version, find, merge, versions_of, write_level }
import ./tree { Place, Tree }

// Why there's no plan. If several apply, the first is given.
pub table PlanError | message: Str {
  busy              | "that's a mount or an alias, or leads to one"
  not_found         | "nothing is there"
  read_only         | "that mount has no writable layer"
  not_empty         | "that folder isn't empty"
  overlap           | "another layer of the mount uses that part of the writable layer's store"
  shadowed          | "a read-only layer above is in the way"
}

PlanError is Shown {
  fn text(self) -> Text { @message }
}

pub fn removal<E>(
  tree: Tree,
  names: [Name],
  is_whole_tree: Bool,
  kind_of: fn(Str, Str) -> Kind? fails E,
  entries_of: fn(Str, Str) -> List<Entry> fails E,
) -> Plan fails PlanError | E {
  if tree.is_busy(names) { fail :busy }
  place = tree.locate(names)
  stack = place.stack
  path = place.inside
  shown = versions_of(stack, path, kind_of).first() else fail :not_found
  level = write_level(stack) else fail :read_only
  if shown.kind == :folder and not is_whole_tree {
    if not merge(stack, path, kind_of, entries_of).is_empty() { fail :not_empty }
  }

  if has_overlap(stack, level, path, path) { fail :overlap }
  if is_pinned(stack, level, path, shown, kind_of) { fail :shadowed }

  layer = stack[level]
  var steps = List<Step>()
  if shown.level == level {
    steps.push(:remove(Location { store: layer.store, path: layer.inner_path(path) }))
  }

  Plan { steps, marker: marker_for(place, level, kind_of) }
}

// Whether a change to the writable layer at one path could change another layer at a second.
fn has_overlap(stack: [Layer], level: Size, changed: [Name], path: [Name]) -> Bool {
  written = stack[level].root + changed
  for other, layer in stack {
    if other == level or layer.store != stack[level].store { continue }
    inner = layer.root + path
    if inner.starts_with(written) or written.starts_with(inner) { return true }
  }

  false
}

// Whether a layer above the writable one would keep a path in view, or conceals something there
// that the plan would destroy or bring into view.
fn is_pinned<E>(
  stack: [Layer],
  level: Size,
  path: [Name],
  shown: Version,
  kind_of: fn(Str, Str) -> Kind? fails E,
) -> Bool fails E {
  if shown.level < level { return true }
  shown == Version { level, kind: :folder }
    and any_marker_under(
      stack[..level],
      path,
      rest => stack[level].kind_at(path + rest, kind_of) is not none,
    )
}

// Whether a marker in a folder passes a test, which is given its path from that folder.
fn any_marker_under<E>(layers: [Layer], folder: [Name], passes: fn([Name]) -> Bool fails E) -> Bool
    fails E {
  layers.any(layer => layer.markers.entries.any((marker, _) => {
    marker.strip_prefix(folder) is some(rest) and passes(rest)
  }))
}

// Returns a marker if a lower layer would show at a place once the writable layer's copy was gone.
fn marker_for<E>(place: Place, level: Size, kind_of: fn(Str, Str) -> Kind? fails E) -> NewMarker?
    fails E {
  layer = place.stack[level]
  if layer.hides(place.inside) { return none }
  if find(place.stack[level + 1..], place.inside, kind_of) is none { return none }
  NewMarker { layer: layer.id, path: virtual_text(place.point + place.inside) }
}
