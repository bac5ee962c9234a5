// Builds a table by random steps, and keeps the model in step with it.

import overlay { Access, Kind, LayerId }
import random
import ./model { Model, Sheet }
import ./world { World }

// With so few names, mounts, aliases and items keep colliding. One is a prefix of the other.
pub const names: List<Text> = ["a", "ab"]
const store_names: List<Text> = ["x", "y", "z"]
const unreachable_names: List<Text> = ["a\\b", "a\0", "C:", "a:b"]

pub fn paths_to_depth(depth: Int) -> List<Text> {
  var paths: List<Text> = [""]
  if depth > 0 {
    for rest in paths_to_depth(depth - 1) {
      for name in names { paths.push("/{name}{rest}") }
    }
  }

  paths
}

pub data Trial { rng: random.Rng, world: World, model: Model = Model {} }

pub fn Trial.new(seed: u64) -> Trial {
  var trial = Trial { rng: random.new(seed), world: World([]) }
  for _ in 0..14 {
    store = trial.pick(store_names)
    path = "{trial.path(2)}/{trial.pick(names)}"
    _ = trial.world.stores.create(store, path[1..], trial.kind())
  }

  for _ in 0..trial.rng.below(30) { trial.step() }
  trial
}

// Most random tables have little in each mount. This one has a tall stack of fuller stores at /m,
// which some layers share, and an alias /n of /m/a. The second layer is writable, and so is about
// one in writable_odds of the others.
pub fn Trial.stacked(seed: u64, writable_odds: Int = 4) -> Trial {
  var trial = Trial { rng: random.new(seed), world: World([]) }
  for level in 0..2 + trial.rng.below(3) {
    store = "{if trial.rng.below(6) == 0 { 0 } else { level }}"
    root = if trial.rng.below(3) == 0 { trial.path(2) } else { "" }
    for _ in 0..trial.rng.below(if level < 2 { 7 } else { 2 }) {
      path = "{root}{trial.path(2)}/{trial.pick(names)}"
      _ = trial.world.stores.create(store, path[1..], trial.kind())
    }

    is_writable = level == 1 or trial.rng.below(writable_odds) == 0
    access: Access = if is_writable { :writable } else { :read_only }
    markers = List.filled_by(trial.rng.below(3), _ => "{trial.path(2)}{trial.path(1)}/a")
    id = trial.world.table.mount("/m", store, access, root, markers: markers)
    hidden = Set.of(markers.map(marker => "/m{marker}"))
    trial.model.sheets.push(Sheet { id, at: "/m", store, root, is_writable, hidden })
  }

  trial.world.table.alias("/n", "/m/a")
  trial.model.aliases["/n"] = "/m/a"
  trial
}

// Gives about half of the stores' folders an item whose name no path can reach.
pub fn Trial.add_unreachable_names(edit self) {
  for (store, inner) in @world.stores.kinds.filter((_, kind) => kind == :folder).keys() {
    if @rng.below(2) == 0 { continue }
    path = "{inner}/{@pick(unreachable_names)}"
    expect @world.stores.create(store, path.trim_prefix("/"), @kind())
  }
}

fn Trial.pick(edit self, choices: [Text]) -> Text { choices[@rng.below(choices.size)] }

fn Trial.kind(edit self) -> Kind {
  if @rng.below(3) == 0 { :folder } else { :file }
}

pub fn Trial.path(edit self, max_depth: Int) -> Text {
  var path = ""
  for _ in 0..@rng.below(max_depth + 1) { path.add("/{@pick(names)}") }
  path
}

// Returns a path with "..", "." and empty names anywhere in it. Some go deeper than any mount.
pub fn Trial.winding_path(edit self) -> Text {
  var path = @path(6)
  for _ in 0..@rng.below(9) { path.add("/{@pick(names + ["..", "..", "..", ".", ""])}") }
  if @rng.below(4) == 0 { path.trim_prefix("/") } else { path }
}

fn Trial.step(edit self) {
  match @rng.below(12) {
    0..=3 => @mount()
    4..=6 => @alias()
    7..=9 => @mark()
    10 => if not @model.sheets.is_empty() {
      expect @world.table.unmount(@model.sheets.remove(@rng.below(@model.sheets.size)).id)
    }
    else => {
      at = @path(2)
      expect @world.table.unalias(at) == (@model.aliases.swap_remove(at) is not none)
    }
  }
}

fn Trial.mount(edit self) {
  // Half of the layers join a mount that's already there, and some of those go beneath another.
  var at = @path(2), position = @model.sheets.size, beneath: LayerId? = none
  if position > 0 and @rng.below(2) == 0 {
    other = @rng.below(position)
    at = @model.sheets[other].at
    if @rng.below(2) == 0 {
      position = other
      beneath = @model.sheets[other].id
    }
  }

  store = @pick(store_names)
  root = @path(if @rng.below(3) == 0 { 3 } else { 1 })  // Most deep roots have little to show.
  is_writable = @rng.below(2) == 0
  if @model.aliases.has(at) {
    expect @world.table.mount(at, store) fails :occupied(_)
    return
  }

  markers = List.filled_by(@rng.below(4) / 2, _ => @path(3))
  id = @world.table.mount(
    at,
    store,
    if is_writable { :writable } else { :read_only },
    root,
    beneath,
    markers,
  )
  hidden = Set.of(markers.map(marker => at + marker))
  @model.sheets.insert(position, Sheet { id, at, store, root, is_writable, hidden })
}

fn Trial.alias(edit self) {
  at = @path(3)
  target = @path(3)
  var next = copy @model
  next.aliases[at] = target
  if @model.points().has(at) {
    expect @world.table.alias(at, target) fails :occupied(_)
  } else if next.has_ring() {
    expect @world.table.alias(at, target) fails :alias_loop(_)
  } else {
    @world.table.alias(at, target)
    @model = next
  }
}

fn Trial.mark(edit self) {
  path = @path(3)
  serving = @model.sheets_for(path).map(sheet => sheet.id)
  real_path = @model.real_path(path)
  for edit sheet in @model.sheets {
    if not serving.has(sheet.id) {
      expect @world.table.hide(sheet.id, path) fails :layer_not_there(_)
    } else if @rng.below(2) == 0 {
      @world.table.hide(sheet.id, path)
      sheet.hidden.add(real_path)
    } else {
      @world.table.unhide(sheet.id, path)
      sheet.hidden.swap_remove(real_path)
    }
  }
}
