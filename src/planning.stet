// Works out how to remove or rename a path by changing only its mount's highest writable layer.

import ./emptiness { contents_of, has_nothing_to_lose }
import ./layer { Layer }
import ./paths { Name, virtual_text }
import ./place { Place, locate }
import ./plan { Action, NewMarker, Plan, keeps_to_write_layer, make_plan }
import ./points { inside_mount, is_busy, serving_stack }
import ./stack { Version, any_conceals, find, versions_of, write_level }
import ./store { Entry, Kind, stored_way }
import ./subtree { items_beneath }
import ./tree { Tree }
import ./writing { is_way_blocked }

// Why there's no plan. If several apply, the first is given.
pub table PlanError | message: Str {
  busy              | "that's a mount or an alias, or leads to one"
  not_found         | "nothing is there"
  other_mount       | "the new path isn't in the same mount"
  read_only         | "that mount has no writable layer"
  not_empty         | "that folder isn't empty"
  under_itself      | "the new path is under the old one"
  taken             | "something is at the new path, and only a file can replace a file"
  file_in_way       | "there's a file on the way to the new path"
  overlap           | "another layer of the mount uses that part of the writable layer's store"
  shadowed          | "a read-only layer above is in the way"
}

PlanError is Shown {
  fn text(self) -> Text { @message }
}

pub fn removal<E>(
  tree: Tree,
  names: [Name],
  is_whole_tree: Bool,
  kind_of: fn(Str, Str) -> Kind? fails E,
  entries_of: fn(Str, Str) -> List<Entry> fails E,
) -> Plan fails PlanError | E {
  claim (fails :busy) == is_busy(tree.points.entries, names)
  claim if succeeds {
    keeps_to_write_layer(result, serving_stack(tree.points.entries, names))
  }

  claim if succeeds and not is_whole_tree {
    any inside: List<Name> {
      inside == inside_mount(tree.points.entries, names)
        and has_nothing_to_lose(
          serving_stack(tree.points.entries, names),
          inside,
          kind_of,
          entries_of,
        )
    }
  }

  place = locate(tree, names)
  if place.is_busy() { fail :busy }
  stack = place.stack
  path = place.inside
  versions = versions_of(stack, path, kind_of)
  shown = versions.first() else fail :not_found
  level = write_level(stack) else fail :read_only
  must_be_empty = shown.kind == :folder and not is_whole_tree
  contents = if must_be_empty {
    contents_of(stack, level, path, versions, kind_of, entries_of)
  } else {
    none
  }

  if contents is some(:unreachable_name | :listed_name) { fail :not_empty }
  if has_overlap(stack, level, path, path) { fail :overlap }
  if contents == :concealed_name or is_pinned(stack, level, path, shown, kind_of) { fail :shadowed }

  actions: List<Action> = if shown.level == level { [:remove] } else { [] }
  make_plan(stack, level, path, path, actions, marker_for(place, level, kind_of))
}

pub fn renaming<E>(
  tree: Tree,
  old_names: [Name],
  new_names: [Name],
  kind_of: fn(Str, Str) -> Kind? fails E,
  entries_of: fn(Str, Str) -> List<Entry> fails E,
) -> Plan fails PlanError | E {
  claim (fails :busy)
    == (is_busy(tree.points.entries, old_names) or is_busy(tree.points.entries, new_names))
  claim if succeeds {
    keeps_to_write_layer(result, serving_stack(tree.points.entries, old_names))
  }

  place = locate(tree, old_names)
  if place.is_busy() { fail :busy }
  new_place = locate(tree, new_names)
  if new_place.is_busy() { fail :busy }
  stack = place.stack
  source = place.inside
  target = new_place.inside
  versions = versions_of(stack, source, kind_of)
  shown = versions.first() else fail :not_found
  if new_place.stack.is_empty() or new_place.point != place.point { fail :other_mount }
  level = write_level(stack) else fail :read_only
  if target == source { return make_plan(stack, level, source, target, [], none) }
  if target.starts_with(source) { fail :under_itself }
  if find(stack, target, kind_of) is some(item)
      and (item.kind == :folder or shown.kind == :folder) {
    fail :taken
  }

  if is_way_blocked(stack, level, target, kind_of) { fail :file_in_way }
  for changed in [source[..], target[..]] {
    if has_overlap(stack, level, changed, source) or has_overlap(stack, level, changed, target) {
      fail :overlap
    }
  }

  if is_pinned(stack, level, source, shown, kind_of) { fail :shadowed }
  if conceals_arrival(stack, level, source, shown.kind, target, kind_of) { fail :shadowed }

  inner = stack[level].root + target
  var actions = List<Action>()
  for size in stored_way(stack[level].store, inner, kind_of).folders..inner.size {
    actions.push(:make_parent(size))
  }

  if shown.level == level { actions.push(:move) }
  for found in take items_beneath(stack, level, source, versions, entries_of) {
    actions.push(match found.shown.kind {
      :folder => :make_folder(found.rest)
      :file => :copy_file(found.shown.level, found.rest)
    })
  }

  make_plan(stack, level, source, target, actions, marker_for(place, level, kind_of))
}

// Whether a change to the writable layer at one path could change another layer at a second.
fn has_overlap(stack: [Layer], level: Size, changed: [Name], path: [Name]) -> Bool {
  written = stack[level].root + changed
  for other, layer in stack {
    if other == level or layer.store != stack[level].store { continue }
    inner = layer.root + path
    if inner.starts_with(written) or written.starts_with(inner) { return true }
  }

  false
}

// Whether a layer above the writable one would keep a path in view, or conceals something there
// that the plan would destroy or bring into view.
fn is_pinned<E>(
  stack: [Layer],
  level: Size,
  path: [Name],
  shown: Version,
  kind_of: fn(Str, Str) -> Kind? fails E,
) -> Bool fails E {
  if shown.level < level { return true }
  shown == Version { level, kind: :folder }
    and any_marker_under(
      stack[..level],
      path,
      rest => stack[level].kind_at(path + rest, kind_of) is not none,
    )
}

// Whether a layer above the writable one would conceal anything that a rename brings to its target.
fn conceals_arrival<E>(
  stack: [Layer],
  level: Size,
  source: [Name],
  kind: Kind,
  target: [Name],
  kind_of: fn(Str, Str) -> Kind? fails E,
) -> Bool fails E {
  uppers = stack[..level]
  if any_conceals(uppers, target, kind_of) { return true }
  kind == :folder
    and any_marker_under(uppers, target, rest => find(stack, source + rest, kind_of) is not none)
}

// Whether a marker in a folder passes a test, which is given its path from that folder.
fn any_marker_under<E>(layers: [Layer], folder: [Name], passes: fn([Name]) -> Bool fails E) -> Bool
    fails E {
  layers.any(layer => layer.markers.entries.any((marker, _) => {
    marker.strip_prefix(folder) is some(rest) and passes(rest)
  }))
}

// Returns a marker if a lower layer would show at a place once the writable layer's copy was gone.
fn marker_for<E>(place: Place, level: Size, kind_of: fn(Str, Str) -> Kind? fails E) -> NewMarker?
    fails E {
  claim if succeeds and result is some(marker) { marker.layer == place.stack[level].id }

  layer = place.stack[level]
  if layer.hides(place.inside) { return none }
  if find(place.stack[level + 1..], place.inside, kind_of) is none { return none }
  NewMarker { layer: layer.id, path: virtual_text(place.point + place.inside) }
}
