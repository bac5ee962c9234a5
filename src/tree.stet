// The shape of the virtual tree: its mounts and aliases, together called points, and so which stack
// serves each path.

import ./branches { Branches, has_every_step, has_no_stray_step, has_step }
import ./changes { differ_only_at, has_extra, layers_at, sets_marker }
import ./layer { Item, Layer, Marker }
import ./layer_id { LayerId }
import ./path_map { PathMap }
import ./paths { Name }
import ./points {
  Point, deepest_point, form_after, has_point_under, inside_mount, is_busy, is_on_way, is_point,
  last_form_stays, leads_on, leads_to_point, next_form, real_path, serving_stack,
}
import ./rings {
  aliases_run_out, dead_end_makes_no_ring, has_no_ring, is_dead_end, no_alias_no_ring, would_loop,
}
import ./stack { find }
import ./store { Kind }

pub type Tree { pub readonly points: PathMap<Point> = PathMap.new(), branches: Branches = Map() }
  // No aliases lead round in a ring, so every lookup ends.
  claim has_no_ring(@points.entries)
  claim has_every_step(@branches, @points.entries)
  claim has_no_stray_step(@branches, @points.entries)

proof fn branch_has_point_under(tree: Tree, folder: [Name]) {
  claim tree.branches.has(folder) == has_point_under(tree.points.entries, folder)

  prove every at, _ in tree.points.entries {
    if folder.size < at.size { has_step(tree.branches, at[..folder.size], at[folder.size]) }
  }
}

// Where a path leads once its aliases are followed. If no mount serves it, the stack is empty.
pub data Place {
  point: List<Name>,
  stack: [Layer],
  inside: List<Name>,
  // Whether the path is itself a mount or an alias, in any of the forms that it took.
  is_point: Bool,
  // For each form that has a deeper point under it, the names in it that lead to one. If there are
  // any, the path is a folder, whatever is stored there.
  ways: List<read Set<Name>>,
}

// Whether the path is a point or leads to one, either as it's written or through aliases.
pub fn Place.is_busy(self) -> Bool { @is_point or not @ways.is_empty() }

pub fn Tree.new() -> Tree { Tree {} }

pub fn Tree.locate(self, start: [Name]) -> Place {
  from self
  claim never panics
  claim terminates

  // Wherever the aliases lead, the mount that serves the path has no deeper point on the way.
  claim result.stack.is_empty()
    or (@points.entries.get(result.point) is some(:mount(stack)) and identical(stack, result.stack))
  claim every size in 1..=result.inside.size {
    not @points.entries.has(result.point + result.inside[..size])
  }

  // If the deepest point on a path is a mount, that serves it.
  claim every size in 0..=start.size {
    if @points.entries.get(start[..size]) is some(:mount(stack))
        and (every deeper in size + 1..=start.size { not @points.entries.has(start[..deeper]) }) {
      identical(stack, result.stack) and result.inside == start[size..]
    }
  }

  // Each alias on the way is replaced by its target, until none is left.
  claim result.point + result.inside == real_path(@points.entries, start)
  claim next_form(@points.entries, result.point + result.inside) is none
  claim identical(result.stack, serving_stack(@points.entries, start))
  claim result.inside == inside_mount(@points.entries, start)

  // It has ways just if a mount or an alias is somewhere under it, and they miss no name.
  claim result.ways.is_empty() != leads_to_point(@points.entries, start)
  claim every name: Name {
    if leads_on(@points.entries, start, name) {
      any way in result.ways { way.has(name) }
    }
  }

  claim result.is_point == is_point(@points.entries, start)
  claim result.is_busy() == is_busy(@points.entries, start)

  var path = copy start, is_at_point = false, ways = List<read Set<Name>>()
  for hop in 0..=@points.entries.size {
    invariant if hop == 0 {
      path == start
    } else {
      @points.deepest(start) is some(size) and @is_alias(start[..size])
    }

    invariant path == form_after(@points.entries, start, hop)
    invariant is_at_point == any earlier in 0..hop {
      @points.entries.has(form_after(@points.entries, start, earlier))
    }

    invariant ways.is_empty() != any earlier in 0..hop {
      has_point_under(@points.entries, form_after(@points.entries, start, earlier))
    }

    invariant every earlier in 0..hop {
      every name: Name {
        if is_on_way(@points.entries, form_after(@points.entries, start, earlier), name) {
          any way in ways { way.has(name) }
        }
      }
    }

    proof branch_has_point_under(self, path)
    prove @points.deepest(path) == deepest_point(@points.entries, path)
    proof if next_form(@points.entries, path) is none {
      last_form_stays(@points.entries, start, hop, @points.entries.size)
    }

    if @branches.get(path) is some(names) { ways.push(names) }
    size = @points.deepest(path)
      else return Place { point: [], stack: [], inside: path, is_point: is_at_point, ways }

    if size == path.size { is_at_point = true }
    match @points.entries[path[..size]] {
      :mount(stack) => {
        inside = path.split_off(size)
        return Place { point: path, stack, inside, is_point: is_at_point, ways }
      }
      :alias(target) => path = target + path[size..]
    }

    prove hop < @points.entries.size by { aliases_run_out(@points.entries, start) }
  }

  aliases_loop()
}

fn aliases_loop() -> never {
  // No lookup gets here.
  proved require false

  panic("no lookup follows an alias twice, since would_loop refuses those")
}

// Whether the mount's layers show an item here, and no deeper point makes a folder of it.
pub spec fn Place.shows<E>(self, item: Item, kind_of: fn(Str, Str) -> Kind? fails E) -> Bool {
  stack.shows(@stack, @inside, item, kind_of) and (@ways.is_empty() or item.kind == :folder)
}

pub spec fn Place.exposes<E>(self, item: Item, kind_of: fn(Str, Str) -> Kind? fails E) -> Bool {
  stack.is_exposed(@stack, @inside, item, kind_of) and (@ways.is_empty() or item.kind == :folder)
}

// Returns the stored item that shows at this place.
pub fn Place.item<E>(self, kind_of: fn(Str, Str) -> Kind? fails E) -> Item? fails E {
  claim if succeeds and result is some(item) {
    any layer in @stack { layer.provides(item, @inside) }
  }

  claim every item: Item {
    if succeeds { (result == item) == @shows(item, kind_of) }
  }

  claim every item: Item {
    if succeeds and @exposes(item, kind_of) { result == item }
  }

  item = try find(@stack, @inside, kind_of)
  if not @ways.is_empty() and item.kind == :file { none } else { item }
}

// Whether an item of this kind shows here, or it's a folder because a deeper point needs one.
pub spec fn Place.is_a<E>(self, kind: Kind, kind_of: fn(Str, Str) -> Kind? fails E) -> Bool {
  (kind == :folder and not @ways.is_empty())
    or any item: Item { @shows(item, kind_of) and item.kind == kind }
}

pub fn Place.kind<E>(self, kind_of: fn(Str, Str) -> Kind? fails E) -> Kind? fails E {
  claim every kind: Kind {
    if succeeds { (result == kind) == @is_a(kind, kind_of) }
  }

  if @ways.is_empty() { @item(kind_of)?.kind } else { :folder }
}

// Returns a layer's mount point, and its level in the stack there.
pub fn Tree.find_layer(self, id: LayerId) -> (List<Name>, Size)? {
  claim if result is some((at, level)) {
    layers_at(@points.entries, at).get(level) is some(layer) and layer.id == id
  }

  claim if result is none {
    every at, _ in @points.entries {
      every layer in layers_at(@points.entries, at) { layer.id != id }
    }
  }

  for at, point in @points.entries {
    :mount(stack) = point else continue
    if stack.find_where(layer => layer.id == id) is some(level) { return (at, level) }
  }

  none
}

pub fn Tree.add_layer(edit self, at: [Name], level: Size, take layer: Layer) {
  claim differ_only_at(old @points.entries, @points.entries, at)
  claim has_extra(layers_at(@points.entries, at), layers_at(old @points.entries, at), level)
  claim layers_at(@points.entries, at).get(level) is some(added) and identical(added, old layer)

  if not @points.entries.has(at) { @add_point(at, :mount([])) }
  spec before = @points.entries
  @stack_at(at).insert(level, layer)
  proof no_alias_no_ring(before, @points.entries)
}

// Adds or removes a layer's marker on a path. Returns false if the layer doesn't serve that path.
pub fn Tree.set_marker(edit self, id: LayerId, path: [Name], is_hidden: Bool) -> Bool {
  claim result or identical(self, old self)
  claim if result {
    sets_marker(old @points.entries, @points.entries, id, path, is_hidden)
  }

  Place { point, stack, inside, .. } = @locate(path)
  level = stack.find_where(layer => layer.id == id) else return false
  edit markers = @stack_at(point)[level].markers
  if is_hidden { markers.put(inside, Marker {}) } else { markers.remove(inside) }
  proof no_alias_no_ring(old @points.entries, @points.entries)
  true
}

// A mount goes away with its last layer.
pub fn Tree.remove_layer(edit self, at: [Name], level: Size) {
  claim differ_only_at(old @points.entries, @points.entries, at)
  claim has_extra(layers_at(old @points.entries, at), layers_at(@points.entries, at), level)
  claim @points.entries.has(at) == (layers_at(old @points.entries, at).size > 1)

  edit stack = @stack_at(at)
  _ = stack.remove(level)
  if stack.is_empty() { @remove_point(at) }
}

pub fn Tree.stack_at(self, at: [Name]) -> edit List<Layer> {
  some(:mount(stack)) = edit @points.get(at) else panic("layers are only looked for at a mount")
  stack
}

// Adds an alias, unless it could lead back to itself.
pub fn Tree.add_alias(edit self, at: [Name], target: [Name]) -> Bool {
  proved require not @points.entries.has(at)

  if would_loop(@points, @branches, at, target) { return false }
  @add_point(at, :alias(target))
  true
}

pub fn Tree.is_alias(self, at: [Name]) -> Bool { @points.get(at) is some(:alias(_)) }

fn Tree.add_point(edit self, at: [Name], take point: Point) {
  proved require not @points.entries.has(at)
  proved require if point is :alias(target) {
    any reached: Set<List<Name>> { is_dead_end(@points.entries, at, target, reached) }
  }

  claim differ_only_at(old @points.entries, @points.entries, at)
  claim @points.entries.get(at) is some(added) and identical(added, old point)

  spec added = point
  @points.put(at, point)
  proof if added is :alias(target) {
    prove every reached: Set<List<Name>> {
      if is_dead_end(old @points.entries, at, target, reached) { has_no_ring(@points.entries) }
    } by {
      dead_end_makes_no_ring(old @points.entries, @points.entries, at, target, reached)
    }
  }

  for size, name in at {
    invariant every step in 0..size { has_step(@branches, at[..step], at[step]) }
    invariant has_every_step(@branches, old @points.entries)
    invariant has_no_stray_step(@branches, @points.entries)

    spec before = @branches
    @branches.get_or_insert(at[..size], Set()).add(name)
    prove has_step(@branches, at[..size], name)
    prove every folder: List<Name> {
      every next: Name {
        if has_step(before, folder, next) { has_step(@branches, folder, next) }
      }
    }
  }
}

pub fn Tree.remove_point(edit self, at: [Name]) {
  claim differ_only_at(old @points.entries, @points.entries, at) and not @points.entries.has(at)

  @points.remove(at)
  proof no_alias_no_ring(old @points.entries, @points.entries)
  for size, name in reverse at {
    invariant has_every_step(@branches, @points.entries)
    invariant every folder, names in @branches {
      not names.is_empty() and every next in names {
        is_on_way(@points.entries, folder, next)
          or (folder.size < size and at[..folder.size] == folder and at[folder.size] == next)
      }
    }

    child = at[..size + 1]
    if @points.entries.has(child) or @branches.has(child) { return }
    prove every other, _ in @points.entries {
      if size + 1 < other.size { has_step(@branches, other[..size + 1], other[size + 1]) }
    }

    prove every other, _ in @points.entries {
      if size < other.size { other[..size + 1] != child }
    }

    prove not is_on_way(@points.entries, at[..size], name)
    edit names = @branches.get(at[..size]) else panic("each folder above a point is a branch")
    names.swap_remove(name)
    if names.is_empty() { @branches.swap_remove(at[..size]) }
  }
}
