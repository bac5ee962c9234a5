// Builds tables by random steps, and compares each answer with the model's.

import overlay { Access, Entry, Kind, LayerId }
import random
import ./model { Model, Sheet }
import ./world { World }

// With so few names, mounts, aliases and items keep colliding. One is a prefix of the other.
const names: List<Text> = ["a", "ab"]
const store_names: List<Text> = ["x", "y", "z"]
const unreachable_names: List<Text> = ["a\\b", "a\0", "C:", "a:b"]

pub fn paths_to_depth(depth: Int) -> List<Text> {
  var paths: List<Text> = [""]
  if depth > 0 {
    for rest in paths_to_depth(depth - 1) {
      for name in names { paths.push("/{name}{rest}") }
    }
  }

  paths
}

pub data Trial { rng: random.Rng, world: World, model: Model = Model {} }

pub fn Trial.new(seed: u64) -> Trial {
  var trial = Trial { rng: random.new(seed), world: World([]) }
  for _ in 0..14 {
    store = trial.pick(store_names)
    path = "{trial.path(2)}/{trial.pick(names)}"
    _ = trial.world.stores.create(store, path[1..], trial.kind())
  }

  for _ in 0..trial.rng.below(30) { trial.step() }
  trial
}

// Most random tables have little in each mount. This one has a tall stack of fuller stores at /m,
// which some layers share, and an alias /n of /m/a. The second layer is writable, and so is about
// one in writable_odds of the others.
pub fn Trial.stacked(seed: u64, writable_odds: Int = 4) -> Trial {
  var trial = Trial { rng: random.new(seed), world: World([]) }
  for level in 0..2 + trial.rng.below(3) {
    store = "{if trial.rng.below(6) == 0 { 0 } else { level }}"
    root = if trial.rng.below(3) == 0 { trial.path(2) } else { "" }
    for _ in 0..trial.rng.below(if level < 2 { 7 } else { 2 }) {
      path = "{root}{trial.path(2)}/{trial.pick(names)}"
      _ = trial.world.stores.create(store, path[1..], trial.kind())
    }

    is_writable = level == 1 or trial.rng.below(writable_odds) == 0
    access: Access = if is_writable { :writable } else { :read_only }
    markers = List.filled_by(trial.rng.below(3), _ => "{trial.path(2)}{trial.path(1)}/a")
    id = trial.world.table.mount("/m", store, access, root, markers: markers)
    hidden = Set.of(markers.map(marker => "/m{marker}"))
    trial.model.sheets.push(Sheet { id, at: "/m", store, root, is_writable, hidden })
  }

  trial.world.table.alias("/n", "/m/a")
  trial.model.aliases["/n"] = "/m/a"
  trial
}

// Gives about half of the stores' folders an item whose name no path can reach.
pub fn Trial.add_unreachable_names(edit self) {
  for (store, inner) in @world.stores.kinds.filter((_, kind) => kind == :folder).keys() {
    if @rng.below(2) == 0 { continue }
    path = "{inner}/{@pick(unreachable_names)}"
    expect @world.stores.create(store, path.trim_prefix("/"), @kind())
  }
}

fn Trial.pick(edit self, choices: [Text]) -> Text { choices[@rng.below(choices.size)] }

fn Trial.kind(edit self) -> Kind {
  if @rng.below(3) == 0 { :folder } else { :file }
}

pub fn Trial.path(edit self, max_depth: Int) -> Text {
  var path = ""
  for _ in 0..@rng.below(max_depth + 1) { path.add("/{@pick(names)}") }
  path
}

// Returns a path with "..", "." and empty names anywhere in it. Some go deeper than any mount.
fn Trial.winding_path(edit self) -> Text {
  var path = @path(6)
  for _ in 0..@rng.below(9) { path.add("/{@pick(names + ["..", "..", "..", ".", ""])}") }
  if @rng.below(4) == 0 { path.trim_prefix("/") } else { path }
}

fn Trial.step(edit self) {
  match @rng.below(12) {
    0..=3 => @mount()
    4..=6 => @alias()
    7..=9 => @mark()
    10 => if not @model.sheets.is_empty() {
      expect @world.table.unmount(@model.sheets.remove(@rng.below(@model.sheets.size)).id)
    }
    else => {
      at = @path(2)
      expect @world.table.unalias(at) == (@model.aliases.swap_remove(at) is not none)
    }
  }
}

fn Trial.mount(edit self) {
  // Half of the layers join a mount that's already there, and some of those go beneath another.
  var at = @path(2), position = @model.sheets.size, beneath: LayerId? = none
  if position > 0 and @rng.below(2) == 0 {
    other = @rng.below(position)
    at = @model.sheets[other].at
    if @rng.below(2) == 0 {
      position = other
      beneath = @model.sheets[other].id
    }
  }

  store = @pick(store_names)
  root = @path(if @rng.below(3) == 0 { 3 } else { 1 })  // Most deep roots have little to show.
  is_writable = @rng.below(2) == 0
  if @model.aliases.has(at) {
    expect @world.table.mount(at, store) fails :occupied(_)
    return
  }

  markers = List.filled_by(@rng.below(4) / 2, _ => @path(3))
  id = @world.table.mount(
    at,
    store,
    if is_writable { :writable } else { :read_only },
    root,
    beneath,
    markers,
  )
  hidden = Set.of(markers.map(marker => at + marker))
  @model.sheets.insert(position, Sheet { id, at, store, root, is_writable, hidden })
}

fn Trial.alias(edit self) {
  at = @path(3)
  target = @path(3)
  var next = copy @model
  next.aliases[at] = target
  if @model.points().has(at) {
    expect @world.table.alias(at, target) fails :occupied(_)
  } else if next.has_ring() {
    expect @world.table.alias(at, target) fails :alias_loop(_)
  } else {
    @world.table.alias(at, target)
    @model = next
  }
}

fn Trial.mark(edit self) {
  path = @path(3)
  serving = @model.sheets_for(path).map(sheet => sheet.id)
  real_path = @model.real_path(path)
  for edit sheet in @model.sheets {
    if not serving.has(sheet.id) {
      expect @world.table.hide(sheet.id, path) fails :layer_not_there(_)
    } else if @rng.below(2) == 0 {
      @world.table.hide(sheet.id, path)
      sheet.hidden.add(real_path)
    } else {
      @world.table.unhide(sheet.id, path)
      sheet.hidden.swap_remove(real_path)
    }
  }
}

test "reads and listings agree with the model" (seed: u64) {
  Trial { world, model, .. } = Trial(seed)
  for path in paths_to_depth(4) {
    item = world.table.resolve(path, (store, inner) => world.stores.kind_of(store, inner))
    kind = model.kind(world.stores, path)
    expect item == model.item(world.stores, path) and world.kind_at(path) == kind

    if kind == :folder {
      expect world.entries(path) == names.filter_map(name => Entry {
        name,
        kind: try model.kind(world.stores, "{path}/{name}"),
      })
    } else {
      expect world.entries(path) is none
    }
  }
}

test "each layer lists the model's markers" (seed: u64) {
  Trial { world, model, .. } = Trial(seed)
  for sheet in model.sheets {
    expected = sheet.hidden.map(path => copy path[sheet.at.size..].trim_prefix("/"))
    expect world.table.markers(sheet.id) == expected.sorted()
  }
}

test "every call follows a parent step, unless it would leave a mount or an alias" (seed: u64) {
  var trial = Trial(seed)
  for path in paths_to_depth(4) { check_steps(trial.world, trial.model, "{path}/..") }
  for _ in 0..40 {
    path = trial.winding_path()
    check_steps(trial.world, trial.model, path)
  }
}

fn check_steps(world: World, model: Model, path: Str) {
  plain = model.walk(path) else return check_escape(world, model, path)
  item = world.table.resolve(path, (store, inner) => world.stores.kind_of(store, inner))
  expect item == model.item(world.stores, plain)
  expect world.kind_at(path) == model.kind(world.stores, plain)
  expect world.entries(path) == world.entries(plain)

  refusal = world.refusal(plain, :file)
  expect world.refusal(path, :file) == refusal
  if refusal is none { expect world.destination(path) == world.destination(plain) }
  expect world.refusal(path, :file, in_place: true) == world.refusal(plain, :file, in_place: true)
  if refusal is none {
    expect world.destination(path, in_place: true) == world.destination(plain, in_place: true)
  }

  top = model.sheets_for(plain).last() else return
  var marked = copy world, expected = copy world
  marked.table.hide(top.id, path)
  expected.table.hide(top.id, plain)
  expect marked.read(plain) == expected.read(plain)
  marked.table.unhide(top.id, path)
  expected.table.unhide(top.id, plain)
  expect marked.read(plain) == expected.read(plain)
}

fn check_escape(world: World, model: Model, path: Str) {
  expect world.read(path) fails :escapes(path)
  expect world.kind_at(path) fails :escapes(path)
  expect world.entries(path) fails :escapes(path)
  expect world.destination(path) fails :escapes(path)
  expect world.destination(path, in_place: true) fails :escapes(path)

  sheet = model.sheets.last() else return
  var table = copy world.table
  expect table.hide(sheet.id, path) fails :escapes(path)
  expect table.unhide(sheet.id, path) fails :escapes(path)
}

test "a reverse lookup gives just the paths that read the item" (seed: u64) {
  Trial { world, model, .. } = Trial(seed)
  for (store, inner), _ in world.stores.kinds {
    found = world.names_of(store, inner)
    expect found.is_sorted() and Set.of(found).size == found.size
    expect found.all(name => world.read(name) == "{store}:{inner}")
  }

  for path in paths_to_depth(5) {
    item = model.item(world.stores, path) else continue
    expect world.names_of(item.store, item.path).has(if path == "" { "/" } else { path })
  }
}

test "a write is read back, or is refused for the model's reason" (seed: u64) {
  Trial { world, model, .. } = Trial(seed)
  for path in paths_to_depth(3) {
    for kind in Kind.all { check_write(world, model, path, kind) }
  }
}

test "writes to a tall stack with several writable layers agree with the model" (seed: u64) {
  Trial { world, model, .. } = Trial.stacked(seed, writable_odds: each(1, 2))
  for path in paths_to_depth(3) {
    for kind in Kind.all {
      for top in ["/m", "/n"] { check_write(world, model, top + path, kind) }
    }
  }
}

// Random tables seldom stack overlapping parts of one store, where a write can change what the
// layers above it show. So this tries all the small stacks of that kind.
test "writes beneath layers of the same store agree with the model" {
  var model = Model {}
  var world = World([each("x:/", "x:a", "x:a/", "x:a/a", "x:a/a/"), each("y:/", "y:a", "y:a/")])
  for level in 0..3 {
    store = if level == 0 { "x" } else { each("x", "y") }
    root = each("", "/a", "/a/a")
    id = world.table.mount("", store, if level == 0 { :writable } else { :read_only }, root)
    model.sheets.push(Sheet { id, at: "", store, root, is_writable: level == 0, hidden: Set() })
  }

  for path in ["", "/a", "/a/a"] {
    for kind in Kind.all { check_write(world, model, path, kind) }
  }
}

// With several of those writable, a write in place may have to pass over one that has the folder.
test "writes to writable layers of the same store agree with the model" {
  var model = Model {}
  var world = World([each("x:/", "x:a", "x:a/", "x:a/a"), each("y:/", "y:a/")])
  for level in 0..3 {
    store = if level == 1 { "x" } else { each("x", "y") }
    root = each("", "/a")
    is_writable = level < 2 or each(false, true)
    id = world.table.mount("", store, if is_writable { :writable } else { :read_only }, root)
    model.sheets.push(Sheet { id, at: "", store, root, is_writable, hidden: Set() })
  }

  for path in ["", "/a", "/a/a"] {
    for kind in Kind.all { check_write(world, model, path, kind) }
  }
}

fn check_write(world: World, model: Model, path: Str, kind: Kind) {
  for in_place in [false, true] { check_write_as(world, model, path, kind, in_place) }
}

fn check_write_as(world: World, model: Model, path: Str, kind: Kind, in_place: Bool) {
  shown = model.item(world.stores, path)
  is_edit_in_place = in_place
    and shown?.kind == kind
    and model.sheets.any(sheet => sheet.is_writable and sheet.id == shown?.layer)

  expected = (if in_place {
    model.destination_in_place(world.stores, path, kind)
  } else {
    model.destination(world.stores, path, kind)
  }) catch reason {
    expect world.refusal(path, kind, in_place) == reason and not is_edit_in_place

    // Asking for it in place never costs a write that would have been accepted.
    expect world.refusal(path, kind) is not none
    return
  }

  expect world.destination(path, kind, in_place) == expected

  var after = copy world
  written = after.write(path, kind, in_place)
  expect after.read(path) == written and after.kind_at(path) == kind

  // Editing in place what shows from a writable layer adds nothing to any store.
  if is_edit_in_place { expect after.stores == world.stores }

  // Removing the file and hiding its path leaves nothing there.
  if kind == :file {
    after.stores.kinds.swap_remove((expected.store, expected.path))
    after.table.hide(expected.layer, path)
    expect after.kind_at(path) is none
  }
}
