// Finds every path that resolves to a stored item, and proves that none is missed. Following the
// aliases of any name ends in a mount of the store, and each form on the way reads the same item.
// So working backward meets every one.

import ./layer { Item }
import ./paths { Name, inner_text, joined_names_read_back }
import ./place { locate }
import ./points {
  Points, form_after, inside_mount, last_form_stays, leads_to_point, next_form, real_path,
  serving_stack,
}
import ./rings { aliases_run_out, has_no_ring }
import ./stack { shows }
import ./store { Kind }
import ./tree { Tree }

// Whether a virtual path resolves to a stored item.
pub spec fn reads<E>(
  points: Points,
  path: [Name],
  store: Str,
  inner: [Name],
  kind_of: fn(Str, Str) -> Kind? fails E,
) -> Bool {
  any inside: List<Name> {
    any item: Item {
      inside == inside_mount(points, path)
        and shows(serving_stack(points, path), inside, item, kind_of)
        and (item.kind == :folder or not leads_to_point(points, path))
        and item.store == store
        and item.path == inner.join("/")
    }
  }
}

// Returns every path that resolves to a stored item.
pub fn names_of<E>(
  tree: Tree,
  store: Str,
  inner: [Name],
  kind_of: fn(Str, Str) -> Kind? fails E,
) -> List<List<Name>> fails E {
  claim if succeeds {
    every name in result { reads(tree.points.entries, name, store, inner, kind_of) }
  }

  claim every path: List<Name> {
    if succeeds and reads(tree.points.entries, path, store, inner, kind_of) { result.has(path) }
  }

  try_guesses(tree, store, inner, kind_of)
    .filter_map((guess, is_right) => if is_right { guess } else { none })
}

// Guesses at a stored item's names, and says whether each resolves to it. It works backward, from
// the mounts that cover the item and then through aliases.
fn try_guesses<E>(
  tree: Tree,
  store: Str,
  inner: [Name],
  kind_of: fn(Str, Str) -> Kind? fails E,
) -> Map<List<Name>, Bool> fails E {
  claim if succeeds {
    every guess, is_right in result {
      is_right == reads(tree.points.entries, guess, store, inner, kind_of)
    }
  }

  claim if succeeds { is_thorough(tree.points.entries, store, inner, result) }

  claim every path: List<Name> {
    if succeeds and reads(tree.points.entries, path, store, inner, kind_of) { result.has(path) }
  } by {
    no_name_is_missed(
      tree.points.entries, path, store, inner, kind_of, result, tree.points.entries.size,
    )
  }

  var guesses = mounted_names(tree, store, inner), tried = Map<List<Name>, Bool>()
  spec var guessed = guesses
  while guesses.pop() is some(guess) {
    invariant covers_mounts(tree.points.entries, store, inner, guessed)
    invariant every name, is_right in tried {
      if is_right { covers_aliases(tree.points.entries, name, guessed) }
    }

    invariant every path in guessed { tried.has(path) or guesses.has(path) }

    if tried.has(guess) { continue }

    // An alias shows no more than its target does, so a wrong guess has no aliases worth trying.
    is_right = resolves_to(tree, guess, store, inner, kind_of)
    if is_right {
      more = aliased_names(tree, guess)
      spec guessed = guessed + more
      guesses.append(more)
    }

    tried[guess] = is_right
  }

  tried
}

fn resolves_to<E>(
  tree: Tree,
  path: [Name],
  store: Str,
  inner: [Name],
  kind_of: fn(Str, Str) -> Kind? fails E,
) -> Bool fails E {
  claim if succeeds {
    result == reads(tree.points.entries, path, store, inner, kind_of)
  }

  locate(tree, path).item(kind_of) is some(item)
    and item.store == store
    and item.path == inner_text(inner)
}

// Where each layer would show a stored item, if nothing were in the way.
fn mounted_names(tree: Tree, store: Str, inner: [Name]) -> List<List<Name>> {
  claim covers_mounts(tree.points.entries, store, inner, result)

  var names = List<List<Name>>()
  for at, point in tree.points.entries {
    :mount(stack) = point else continue
    for layer in stack {
      if layer.store == store and inner.strip_prefix(layer.root) is some(rest) {
        names.push(at + rest)
      }
    }
  }

  names
}

// Where each alias would show a path, if nothing were in the way.
fn aliased_names(tree: Tree, path: [Name]) -> List<List<Name>> {
  claim covers_aliases(tree.points.entries, path, result)

  tree.points.entries.filter_map((at, point) => {
    :alias(target) = point else return none
    at + try path.strip_prefix(target)
  })
}

// Whether the guesses have each path where a layer would show an item, if nothing were in the way.
spec fn covers_mounts(points: Points, store: Str, inner: [Name], guesses: [List<Name>]) -> Bool {
  every at, point in points {
    if point is :mount(stack) {
      every layer in stack {
        if layer.store == store and layer.root.is_prefix_of(inner) {
          guesses.has(at + inner[layer.root.size..])
        }
      }
    }
  }
}

// Whether the guesses have each path where an alias would show a name, if nothing were in the way.
spec fn covers_aliases(points: Points, name: [Name], guesses: [List<Name>]) -> Bool {
  every at, point in points {
    if point is :alias(target) and target.is_prefix_of(name) {
      guesses.has(at + name[target.size..])
    }
  }
}

// Whether each of an item's mounts has been tried, and each alias of a guess that was right.
spec fn is_thorough(
  points: Points,
  store: Str,
  inner: [Name],
  tried: Map<List<Name>, Bool>,
) -> Bool {
  covers_mounts(points, store, inner, tried.keys()) and every name, is_right in tried {
    if is_right { covers_aliases(points, name, tried.keys()) }
  }
}

proof fn forms_shift(points: Points, path: [Name], next: [Name], limit: Int) {
  require next_form(points, path) == next
  claim every hops in 0..=limit {
    form_after(points, next, hops) == form_after(points, path, hops + 1)
  }

  if limit > 0 { forms_shift(points, path, next, limit - 1) }
}

// An alias's target has the same place, and has no more points under it.
proof fn target_has_same_place(points: Points, path: [Name], next: [Name]) {
  require has_no_ring(points), next_form(points, path) == next
  claim real_path(points, next) == real_path(points, path)
  claim if leads_to_point(points, next) { leads_to_point(points, path) }

  aliases_run_out(points, path)
  forms_shift(points, path, next, points.size)
}

proof fn real_path_is_guessed<E>(
  points: Points,
  path: [Name],
  store: Str,
  inner: [Name],
  kind_of: fn(Str, Str) -> Kind? fails E,
  guessed: [List<Name>],
) {
  require covers_mounts(points, store, inner, guessed)
  require reads(points, path, store, inner, kind_of)
  require every name in inner { paths.is_name(name) }
  claim guessed.has(real_path(points, path))

  joined_names_read_back(inner)
  inside = inside_mount(points, path)
  prove every layer in serving_stack(points, path) {
    if (layer.root + inside).join("/") == inner.join("/") { layer.root + inside == inner }
  } by {
    joined_names_read_back(layer.root + inside)
  }
}

proof fn alias_is_guessed(points: Points, path: [Name], next: [Name], guessed: [List<Name>]) {
  require next_form(points, path) == next, covers_aliases(points, next, guessed)
  claim guessed.has(path)
}

proof fn no_name_is_missed<E>(
  points: Points,
  path: [Name],
  store: Str,
  inner: [Name],
  kind_of: fn(Str, Str) -> Kind? fails E,
  tried: Map<List<Name>, Bool>,
  hops: Int,
) {
  require has_no_ring(points), reads(points, path, store, inner, kind_of)
  require every name in inner { paths.is_name(name) }
  require 0 <= hops, form_after(points, path, hops) == real_path(points, path)
  require is_thorough(points, store, inner, tried)
  require every guess, is_right in tried { is_right == reads(points, guess, store, inner, kind_of) }
  claim tried.has(path)
  decreases hops

  if hops > 0 and next_form(points, path) is some(next) {
    forms_shift(points, path, next, hops)
    target_has_same_place(points, path, next)
    no_name_is_missed(points, next, store, inner, kind_of, tried, hops - 1)
    prove covers_aliases(points, next, tried.keys())
    alias_is_guessed(points, path, next, tried.keys())
  } else {
    if hops > 0 { last_form_stays(points, path, 0, hops) }
    real_path_is_guessed(points, path, store, inner, kind_of, tried.keys())
  }
}
