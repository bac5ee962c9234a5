// Follows a path through the aliases to the mount that serves it, and says what shows there.

import ./branches { has_step }
import ./layer { Item, Layer }
import ./paths { Name }
import ./points {
  deepest_point, form_after, has_point_under, inside_mount, is_busy, is_on_way, is_point,
  last_form_stays, leads_on, leads_to_point, next_form, real_path, serving_stack,
}
import ./rings { aliases_run_out }
import ./stack { find }
import ./store { Kind }
import ./tree { Tree }

// Where a path leads once its aliases are followed. If no mount serves it, the stack is empty.
pub data Place {
  point: List<Name>,
  stack: [Layer],
  inside: List<Name>,
  // Whether the path is itself a mount or an alias, in any of the forms that it took.
  is_point: Bool,
  // For each form that has a deeper point under it, the names in it that lead to one. If there are
  // any, the path is a folder, whatever is stored there.
  ways: List<read Set<Name>>,
}

// Whether the path is a point or leads to one, either as it's written or through aliases.
pub fn Place.is_busy(self) -> Bool { @is_point or not @ways.is_empty() }

pub fn locate(tree: Tree, start: [Name]) -> Place {
  from tree
  claim never panics
  claim terminates

  // Wherever the aliases lead, the mount that serves the path has no deeper point on the way.
  claim result.stack.is_empty()
    or (tree.points.entries.get(result.point) is some(:mount(stack))
      and identical(stack, result.stack))
  claim every size in 1..=result.inside.size {
    not tree.points.entries.has(result.point + result.inside[..size])
  }

  // If the deepest point on a path is a mount, that serves it.
  claim every size in 0..=start.size {
    if tree.points.entries.get(start[..size]) is some(:mount(stack))
        and (every deeper in size + 1..=start.size {
          not tree.points.entries.has(start[..deeper])
        }) {
      identical(stack, result.stack) and result.inside == start[size..]
    }
  }

  // Each alias on the way is replaced by its target, until none is left.
  claim result.point + result.inside == real_path(tree.points.entries, start)
  claim next_form(tree.points.entries, result.point + result.inside) is none
  claim identical(result.stack, serving_stack(tree.points.entries, start))
  claim result.inside == inside_mount(tree.points.entries, start)

  // It has ways just if a mount or an alias is somewhere under it, and they miss no name.
  claim result.ways.is_empty() != leads_to_point(tree.points.entries, start)
  claim every name: Name {
    if leads_on(tree.points.entries, start, name) {
      any way in result.ways { way.has(name) }
    }
  }

  claim result.is_point == is_point(tree.points.entries, start)
  claim result.is_busy() == is_busy(tree.points.entries, start)

  var path = copy start, is_at_point = false, ways = List<read Set<Name>>()
  for hop in 0..=tree.points.entries.size {
    invariant if hop == 0 {
      path == start
    } else {
      tree.points.deepest(start) is some(size) and tree.is_alias(start[..size])
    }

    invariant path == form_after(tree.points.entries, start, hop)
    invariant is_at_point == any earlier in 0..hop {
      tree.points.entries.has(form_after(tree.points.entries, start, earlier))
    }

    invariant ways.is_empty() != any earlier in 0..hop {
      has_point_under(tree.points.entries, form_after(tree.points.entries, start, earlier))
    }

    invariant every earlier in 0..hop {
      every name: Name {
        if is_on_way(tree.points.entries, form_after(tree.points.entries, start, earlier), name) {
          any way in ways { way.has(name) }
        }
      }
    }

    proof branch_has_point_under(tree, path)
    prove tree.points.deepest(path) == deepest_point(tree.points.entries, path)
    proof if next_form(tree.points.entries, path) is none {
      last_form_stays(tree.points.entries, start, hop, tree.points.entries.size)
    }

    if tree.branches.get(path) is some(names) { ways.push(names) }
    size = tree.points.deepest(path)
      else return Place { point: [], stack: [], inside: path, is_point: is_at_point, ways }

    if size == path.size { is_at_point = true }
    match tree.points.entries[path[..size]] {
      :mount(stack) => {
        inside = path.split_off(size)
        return Place { point: path, stack, inside, is_point: is_at_point, ways }
      }
      :alias(target) => path = target + path[size..]
    }

    prove hop < tree.points.entries.size by { aliases_run_out(tree.points.entries, start) }
  }

  aliases_loop()
}

fn aliases_loop() -> never {
  // No lookup gets here.
  proved require false

  panic("no lookup follows an alias twice, since would_loop refuses those")
}

proof fn branch_has_point_under(tree: Tree, folder: [Name]) {
  claim tree.branches.has(folder) == has_point_under(tree.points.entries, folder)

  prove every at, _ in tree.points.entries {
    if folder.size < at.size { has_step(tree.branches, at[..folder.size], at[folder.size]) }
  }
}

// Whether the mount's layers show an item here, and no deeper point makes a folder of it.
pub spec fn Place.shows<E>(self, item: Item, kind_of: fn(Str, Str) -> Kind? fails E) -> Bool {
  stack.shows(@stack, @inside, item, kind_of) and (@ways.is_empty() or item.kind == :folder)
}

pub spec fn Place.exposes<E>(self, item: Item, kind_of: fn(Str, Str) -> Kind? fails E) -> Bool {
  stack.is_exposed(@stack, @inside, item, kind_of) and (@ways.is_empty() or item.kind == :folder)
}

// Returns the stored item that shows at this place.
pub fn Place.item<E>(self, kind_of: fn(Str, Str) -> Kind? fails E) -> Item? fails E {
  claim if succeeds and result is some(item) {
    any layer in @stack { layer.provides(item, @inside) }
  }

  claim every item: Item {
    if succeeds { (result == item) == @shows(item, kind_of) }
  }

  claim every item: Item {
    if succeeds and @exposes(item, kind_of) { result == item }
  }

  item = try find(@stack, @inside, kind_of)
  if not @ways.is_empty() and item.kind == :file { none } else { item }
}

// Whether an item of this kind shows here, or it's a folder because a deeper point needs one.
pub spec fn Place.is_a<E>(self, kind: Kind, kind_of: fn(Str, Str) -> Kind? fails E) -> Bool {
  (kind == :folder and not @ways.is_empty())
    or any item: Item { @shows(item, kind_of) and item.kind == kind }
}

pub fn Place.kind<E>(self, kind_of: fn(Str, Str) -> Kind? fails E) -> Kind? fails E {
  claim every kind: Kind {
    if succeeds { (result == kind) == @is_a(kind, kind_of) }
  }

  if @ways.is_empty() { @item(kind_of)?.kind } else { :folder }
}
