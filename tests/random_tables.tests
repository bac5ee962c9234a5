// Compares each answer of a random table with the model's.

import overlay { Entry, Kind }
import ./model { Model, Sheet }
import ./trial { Trial, names, paths_to_depth }
import ./world { World }

test "reads and listings agree with the model" (seed: u64) {
  Trial { world, model, .. } = Trial(seed)
  for path in paths_to_depth(4) {
    item = world.table.resolve(path, (store, inner) => world.stores.kind_of(store, inner))
    kind = model.kind(world.stores, path)
    expect item == model.item(world.stores, path) and world.kind_at(path) == kind

    if kind == :folder {
      expect world.entries(path) == names.filter_map(name => Entry {
        name,
        kind: try model.kind(world.stores, "{path}/{name}"),
      })
    } else {
      expect world.entries(path) is none
    }
  }
}

test "each layer lists the model's markers" (seed: u64) {
  Trial { world, model, .. } = Trial(seed)
  for sheet in model.sheets {
    expected = sheet.hidden.map(path => copy path[sheet.at.size..].trim_prefix("/"))
    expect world.table.markers(sheet.id) == expected.sorted()
  }
}

test "every call follows a parent step, unless it would leave a mount or an alias" (seed: u64) {
  var trial = Trial(seed)
  for path in paths_to_depth(4) { check_steps(trial.world, trial.model, "{path}/..") }
  for _ in 0..40 {
    path = trial.winding_path()
    check_steps(trial.world, trial.model, path)
  }
}

fn check_steps(world: World, model: Model, path: Str) {
  plain = model.walk(path) else return check_escape(world, model, path)
  item = world.table.resolve(path, (store, inner) => world.stores.kind_of(store, inner))
  expect item == model.item(world.stores, plain)
  expect world.kind_at(path) == model.kind(world.stores, plain)
  expect world.entries(path) == world.entries(plain)

  refusal = world.refusal(plain, :file)
  expect world.refusal(path, :file) == refusal
  if refusal is none { expect world.destination(path) == world.destination(plain) }
  expect world.refusal(path, :file, in_place: true) == world.refusal(plain, :file, in_place: true)
  if refusal is none {
    expect world.destination(path, in_place: true) == world.destination(plain, in_place: true)
  }

  top = model.sheets_for(plain).last() else return
  var marked = copy world, expected = copy world
  marked.table.hide(top.id, path)
  expected.table.hide(top.id, plain)
  expect marked.read(plain) == expected.read(plain)
  marked.table.unhide(top.id, path)
  expected.table.unhide(top.id, plain)
  expect marked.read(plain) == expected.read(plain)
}

fn check_escape(world: World, model: Model, path: Str) {
  expect world.read(path) fails :escapes(path)
  expect world.kind_at(path) fails :escapes(path)
  expect world.entries(path) fails :escapes(path)
  expect world.destination(path) fails :escapes(path)
  expect world.destination(path, in_place: true) fails :escapes(path)

  sheet = model.sheets.last() else return
  var table = copy world.table
  expect table.hide(sheet.id, path) fails :escapes(path)
  expect table.unhide(sheet.id, path) fails :escapes(path)
}

test "a reverse lookup gives just the paths that read the item" (seed: u64) {
  Trial { world, model, .. } = Trial(seed)
  for (store, inner), _ in world.stores.kinds {
    found = world.names_of(store, inner)
    expect found.is_sorted() and Set.of(found).size == found.size
    expect found.all(name => world.read(name) == "{store}:{inner}")
  }

  for path in paths_to_depth(5) {
    item = model.item(world.stores, path) else continue
    expect world.names_of(item.store, item.path).has(if path == "" { "/" } else { path })
  }
}

test "a write is read back, or is refused for the model's reason" (seed: u64) {
  Trial { world, model, .. } = Trial(seed)
  for path in paths_to_depth(3) {
    for kind in Kind.all { check_write(world, model, path, kind) }
  }
}

test "writes to a tall stack with several writable layers agree with the model" (seed: u64) {
  Trial { world, model, .. } = Trial.stacked(seed, writable_odds: each(1, 2))
  for path in paths_to_depth(3) {
    for kind in Kind.all {
      for top in ["/m", "/n"] { check_write(world, model, top + path, kind) }
    }
  }
}

// Random tables seldom stack overlapping parts of one store, where a write can change what the
// layers above it show. So this tries all the small stacks of that kind.
test "writes beneath layers of the same store agree with the model" {
  var model = Model {}
  var world = World([each("x:/", "x:a", "x:a/", "x:a/a", "x:a/a/"), each("y:/", "y:a", "y:a/")])
  for level in 0..3 {
    store = if level == 0 { "x" } else { each("x", "y") }
    root = each("", "/a", "/a/a")
    id = world.table.mount("", store, if level == 0 { :writable } else { :read_only }, root)
    model.sheets.push(Sheet { id, at: "", store, root, is_writable: level == 0, hidden: Set() })
  }

  for path in ["", "/a", "/a/a"] {
    for kind in Kind.all { check_write(world, model, path, kind) }
  }
}

// With several of those writable, a write in place may have to pass over one that has the folder.
test "writes to writable layers of the same store agree with the model" {
  var model = Model {}
  var world = World([each("x:/", "x:a", "x:a/", "x:a/a"), each("y:/", "y:a/")])
  for level in 0..3 {
    store = if level == 1 { "x" } else { each("x", "y") }
    root = each("", "/a")
    is_writable = level < 2 or each(false, true)
    id = world.table.mount("", store, if is_writable { :writable } else { :read_only }, root)
    model.sheets.push(Sheet { id, at: "", store, root, is_writable, hidden: Set() })
  }

  for path in ["", "/a", "/a/a"] {
    for kind in Kind.all { check_write(world, model, path, kind) }
  }
}

fn check_write(world: World, model: Model, path: Str, kind: Kind) {
  for in_place in [false, true] { check_write_as(world, model, path, kind, in_place) }
}

fn check_write_as(world: World, model: Model, path: Str, kind: Kind, in_place: Bool) {
  shown = model.item(world.stores, path)
  is_edit_in_place = in_place
    and shown?.kind == kind
    and model.sheets.any(sheet => sheet.is_writable and sheet.id == shown?.layer)

  expected = (if in_place {
    model.destination_in_place(world.stores, path, kind)
  } else {
    model.destination(world.stores, path, kind)
  }) catch reason {
    expect world.refusal(path, kind, in_place) == reason and not is_edit_in_place

    // Asking for it in place never costs a write that would have been accepted.
    expect world.refusal(path, kind) is not none
    return
  }

  expect world.destination(path, kind, in_place) == expected

  var after = copy world
  written = after.write(path, kind, in_place)
  expect after.read(path) == written and after.kind_at(path) == kind

  // Editing in place what shows from a writable layer adds nothing to any store.
  if is_edit_in_place { expect after.stores == world.stores }

  // Removing the file and hiding its path leaves nothing there.
  if kind == :file {
    after.stores.kinds.swap_remove((expected.store, expected.path))
    after.table.hide(expected.layer, path)
    expect after.kind_at(path) is none
  }
}
