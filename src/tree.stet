// The shape of the virtual tree, which is its mounts and aliases, together called points, and each
// way to change it.

import ./branches { Branches, has_every_step, has_no_stray_step, has_step }
import ./changes { differ_only_at, has_extra, layers_at, marks_layer }
import ./layer { Layer, Marker }
import ./layer_id { LayerId }
import ./path_map { PathMap }
import ./paths { Name }
import ./points { Point, is_on_way }
import ./rings { dead_end_makes_no_ring, has_no_ring, is_dead_end, no_alias_no_ring, would_loop }

pub type Tree {
  pub readonly points: PathMap<Point> = PathMap.new(),
  pub readonly branches: Branches = Map(),
}
  // No aliases lead round in a ring, so every lookup ends.
  claim has_no_ring(@points.entries)
  // The branches have each step on the way to a point, and no others.
  claim has_every_step(@branches, @points.entries)
  claim has_no_stray_step(@branches, @points.entries)

pub fn Tree.new() -> Tree { Tree {} }

// Returns a layer's mount point, and its level in the stack there.
pub fn Tree.find_layer(self, id: LayerId) -> (List<Name>, Size)? {
  claim if result is some((at, level)) {
    layers_at(@points.entries, at).get(level) is some(layer) and layer.id == id
  }

  claim if result is none {
    every at, _ in @points.entries {
      every layer in layers_at(@points.entries, at) { layer.id != id }
    }
  }

  for at, point in @points.entries {
    :mount(stack) = point else continue
    if stack.find_where(layer => layer.id == id) is some(level) { return (at, level) }
  }

  none
}

pub fn Tree.add_layer(edit self, at: [Name], level: Size, take layer: Layer) {
  claim differ_only_at(old @points.entries, @points.entries, at)
  claim has_extra(layers_at(@points.entries, at), layers_at(old @points.entries, at), level)
  claim layers_at(@points.entries, at).get(level) is some(added) and identical(added, old layer)

  if not @points.entries.has(at) { @add_point(at, :mount([])) }
  spec before = @points.entries
  @stack_at(at).insert(level, layer)
  proof no_alias_no_ring(before, @points.entries)
}

// Adds or removes the marker that a layer has on a path from its mount point.
pub fn Tree.set_marker(edit self, at: [Name], level: Size, inside: [Name], is_hidden: Bool) {
  claim differ_only_at(old @points.entries, @points.entries, at)
  claim marks_layer(
    layers_at(old @points.entries, at),
    layers_at(@points.entries, at),
    level,
    inside,
    is_hidden,
  )

  edit markers = @stack_at(at)[level].markers
  if is_hidden { markers.put(inside, Marker {}) } else { markers.remove(inside) }
  proof no_alias_no_ring(old @points.entries, @points.entries)
}

// A mount goes away with its last layer.
pub fn Tree.remove_layer(edit self, at: [Name], level: Size) {
  claim differ_only_at(old @points.entries, @points.entries, at)
  claim has_extra(layers_at(old @points.entries, at), layers_at(@points.entries, at), level)
  claim @points.entries.has(at) == (layers_at(old @points.entries, at).size > 1)

  edit stack = @stack_at(at)
  _ = stack.remove(level)
  if stack.is_empty() { @remove_point(at) }
}

pub fn Tree.stack_at(self, at: [Name]) -> edit List<Layer> {
  some(:mount(stack)) = edit @points.get(at) else panic("layers are only looked for at a mount")
  stack
}

// Adds an alias, unless it could lead back to itself.
pub fn Tree.add_alias(edit self, at: [Name], target: [Name]) -> Bool {
  proved require not @points.entries.has(at)

  if would_loop(@points, @branches, at, target) { return false }
  @add_point(at, :alias(target))
  true
}

pub fn Tree.is_alias(self, at: [Name]) -> Bool { @points.get(at) is some(:alias(_)) }

fn Tree.add_point(edit self, at: [Name], take point: Point) {
  proved require not @points.entries.has(at)
  proved require if point is :alias(target) {
    any reached: Set<List<Name>> { is_dead_end(@points.entries, at, target, reached) }
  }

  claim differ_only_at(old @points.entries, @points.entries, at)
  claim @points.entries.get(at) is some(added) and identical(added, old point)

  spec added = point
  @points.put(at, point)
  proof if added is :alias(target) {
    prove every reached: Set<List<Name>> {
      if is_dead_end(old @points.entries, at, target, reached) { has_no_ring(@points.entries) }
    } by {
      dead_end_makes_no_ring(old @points.entries, @points.entries, at, target, reached)
    }
  }

  for size, name in at {
    invariant every step in 0..size { has_step(@branches, at[..step], at[step]) }
    invariant has_every_step(@branches, old @points.entries)
    invariant has_no_stray_step(@branches, @points.entries)

    spec before = @branches
    @branches.get_or_insert(at[..size], Set()).add(name)
    prove has_step(@branches, at[..size], name)
    prove every folder: List<Name> {
      every next: Name {
        if has_step(before, folder, next) { has_step(@branches, folder, next) }
      }
    }
  }
}

pub fn Tree.remove_point(edit self, at: [Name]) {
  claim differ_only_at(old @points.entries, @points.entries, at) and not @points.entries.has(at)

  @points.remove(at)
  proof no_alias_no_ring(old @points.entries, @points.entries)
  for size, name in reverse at {
    invariant has_every_step(@branches, @points.entries)
    invariant every folder, names in @branches {
      not names.is_empty() and every next in names {
        is_on_way(@points.entries, folder, next)
          or (folder.size < size and at[..folder.size] == folder and at[folder.size] == next)
      }
    }

    child = at[..size + 1]
    if @points.entries.has(child) or @branches.has(child) { return }
    prove every other, _ in @points.entries {
      if size + 1 < other.size { has_step(@branches, other[..size + 1], other[size + 1]) }
    }

    prove every other, _ in @points.entries {
      if size < other.size { other[..size + 1] != child }
    }

    prove not is_on_way(@points.entries, at[..size], name)
    edit names = @branches.get(at[..size]) else panic("each folder above a point is a branch")
    names.swap_remove(name)
    if names.is_empty() { @branches.swap_remove(at[..size]) }
  }
}
