// Asks random tables for plans, and carries each one out on stores that are as strict as a disk.

import overlay { Location, Plan, PlanError }
import ./model { Model, Sheet, is_within }
import ./plan_model { Request, refusal, stored, writable_sheet }
import ./stores { Stores, holds }
import ./trial { Trial, paths_to_depth }
import ./world { World }

test "plans for any table agree with the model" (seed: u64) {
  var trial = Trial(seed)
  for path in paths_to_depth(3) { check_requests(edit trial, "", path) }
}

test "plans for a tall stack agree with the model" (seed: u64) {
  var trial = Trial.stacked(seed)
  for path in paths_to_depth(2) { check_requests(edit trial, "/m", "/m{path}") }
  for path in paths_to_depth(1) { check_requests(edit trial, "/m", "/n{path}") }
}

test "plans agree with the model where stores have names that no path can reach" (seed: u64) {
  var trial = Trial.stacked(seed)
  trial.add_unreachable_names()
  for path in paths_to_depth(2) { check_requests(edit trial, "/m", "/m{path}") }
}

fn check_requests(edit trial: Trial, top: Str, path: Str) {
  var requests: List<Request> = [:remove, :remove_tree]
  for _ in 0..6 { requests.push(:rename(top + trial.path(4))) }
  for request in requests { check(trial.world, trial.model, path, request) }
}

fn plan_for(world: World, path: Str, request: Request) -> Plan {
  match request {
    :remove => world.plan_remove(path)
    :remove_tree => world.plan_remove(path, whole_tree: true)
    :rename(new_path) => world.plan_rename(path, new_path)
  }
}

fn check(world: World, model: Model, path: Str, request: Request) {
  expected = refusal(model, world.stores, path, request)
  plan = plan_for(world, path, request) catch PlanError(reason) {
    expect expected == reason
    return
  }

  var after = copy world
  done = after.carry_out(plan)

  // Whatever the model says, only a whole tree's removal may delete more than the item itself.
  if request == :remove {
    expect after.stores.kinds.size >= world.stores.kinds.size - 1
  }

  expect expected is none and plan.steps().count() == plan.step_count()
  source = model.real_path(path)
  target = if request is :rename(new_path) { model.real_path(new_path) } else { none }
  if target == source {
    expect done == ""
    return
  }

  expect after.kind_at(path) is none
  if request is :rename(new_path) { expect tree_at(after, new_path) == tree_at(world, path) }

  // There's a marker just if the steps alone leave something in view.
  writable = writable_sheet(model, path) else panic("the model accepted it")
  expect (plan.marker is not none) == (model.item(after.stores, path) is not none)
  var marked = copy model
  if plan.marker is some(marker) {
    expect marker.layer == writable.id and marker.path == source
    for edit sheet in marked.sheets {
      if sheet.id == writable.id { sheet.hidden.add(source) }
    }
  }

  check_confined(world.stores, after.stores, writable)
  sheets = model.sheets_for(path)
  if sheets.count(sheet => sheet.store == writable.store) == 1 {
    before = view(model, world.stores, source)
    expect view(marked, after.stores, source) == changed(before, source, target)
  }

  // What the writable layer had goes by one step.
  had = world.stores.kind_of(writable.store, stored(writable, source)[1..]) is not none
  expect plan.steps().filter(step => step is :move(_, _) | :remove(_)).size
    == if had { 1 } else { 0 }
}

// All that the table shows at a path, with each file's content.
fn tree_at(world: World, path: Str) -> Text? {
  entries = world.entries(path) else {
    (store, inner) = (try world.read(path)).cut(':')
    return world.stores.content_of(store, try inner)
  }

  "{entries.map(entry => (entry.name, tree_at(world, "{path}/{entry.name}") else "missing"))}"
}

// Each path that a mount shows, and its content.
fn view(model: Model, stores: Stores, path: Str) -> Map<Text, Text?> {
  Map.of_pairs(
    model.picture(stores, path)
      .map((shown, item) => (shown, stores.content_of(item.store, item.path)))
  )
}

// What a view should become: the old tree gone, and any new one the same, with folders above it.
fn changed(before: Map<Text, Text?>, source: Str, target: Text?) -> Map<Text, Text?> {
  var after = copy before
  after.retain((shown, _) => not is_within(shown, source))
  new_path = target else return after
  for shown, content in before {
    if is_within(shown, source) { after[new_path + shown[source.size..]] = content }
  }

  var parent = new_path.cut_last('/').0
  while not before.has(parent) {
    after[parent] = "/"
    parent = parent.cut_last('/').0
  }

  after
}

// Outside the writable layer, the only changes are new folders above its root.
fn check_confined(before: Stores, after: Stores, writable: Sheet) {
  root = Location { store: writable.store, path: writable.root.trim_prefix("/") }
  for (store, path) in before.kinds.keys() + after.kinds.keys() {
    if holds(root, store, path) { continue }
    if before.kind_of(store, path) is none {
      expect after.kind_of(store, path) == :folder
      expect holds(Location { store, path }, root.store, root.path)
    } else {
      expect after.content_of(store, path) == before.content_of(store, path)
    }
  }
}
