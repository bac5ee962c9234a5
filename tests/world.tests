// A table together with its stores, with answers as short texts that tests can compare.

import overlay { Destination, Entry, Kind, Location, Plan, Table, WriteError }
import ./stores { Stores }

pub data World { table: Table, stores: Stores }

pub fn World.new(items: [Str]) -> World { World { table: Table(), stores: Stores(items) } }

pub fn World.read(self, path: Str) -> Text? {
  item = try @table.resolve(path, (store, inner) => @stores.kind_of(store, inner))
  "{item.store}:{item.path}"
}

pub fn World.kind_at(self, path: Str) -> Kind? {
  @table.kind_at(path, (store, inner) => @stores.kind_of(store, inner))
}

pub fn World.entries(self, folder: Str) -> List<Entry>? {
  @table.list(
    folder,
    (store, inner) => @stores.kind_of(store, inner),
    (store, inner) => @stores.entries_of(store, inner),
  )
}

// Returns a listing such as "a b/", where b is a folder.
pub fn World.list(self, folder: Str) -> Text? {
  entries = try @entries(folder)
  entries.map(entry => if entry.kind == :folder { "{entry.name}/" } else { entry.name }).join(" ")
}

pub fn World.destination(
  self,
  path: Str,
  kind: Kind = :file,
  in_place: Bool = false,
) -> Destination {
  @table.resolve_write(path, (store, inner) => @stores.kind_of(store, inner), kind, in_place)
}

pub fn World.refusal(self, path: Str, kind: Kind, in_place: Bool = false) -> WriteError? {
  _ = @destination(path, kind, in_place) catch WriteError(reason) { return reason }
  none
}

// Creates an item where the table says to, and returns where that was.
pub fn World.write(edit self, path: Str, kind: Kind = :file, in_place: Bool = false) -> Text {
  target = @destination(path, kind, in_place)
  expect @stores.create(target.store, target.path, kind)
  "{target.store}:{target.path}"
}

pub fn World.names_of(self, store: Str, path: Str) -> List<Text> {
  @table.names_of(store, path, (owner, inner) => @stores.kind_of(owner, inner))
}

pub fn World.plan_remove(self, path: Str, whole_tree: Bool = false) -> Plan {
  @table.plan_remove(
    path,
    (store, inner) => @stores.kind_of(store, inner),
    (store, inner) => @stores.entries_of(store, inner),
    whole_tree,
  )
}

pub fn World.plan_rename(self, old_path: Str, new_path: Str) -> Plan {
  @table.plan_rename(
    old_path,
    new_path,
    (store, inner) => @stores.kind_of(store, inner),
    (store, inner) => @stores.entries_of(store, inner),
  )
}

// Removes a path, and returns what that took, such as "remove a:b, hide /b".
pub fn World.remove(edit self, path: Str, whole_tree: Bool = false) -> Text {
  @carry_out(@plan_remove(path, whole_tree))
}

pub fn World.rename(edit self, old_path: Str, new_path: Str) -> Text {
  @carry_out(@plan_rename(old_path, new_path))
}

pub fn World.carry_out(edit self, plan: Plan) -> Text {
  var done = List<Text>()
  for step in plan.steps() {
    @stores.take_step(step)
    done.push(match step {
      :make_folder(at) => "make {shown(at)}"
      :copy_file(source, target) => "copy {shown(source)} {shown(target)}"
      :move(source, target) => "move {shown(source)} {shown(target)}"
      :remove(at) => "remove {shown(at)}"
    })
  }

  if plan.marker is some(marker) {
    @table.hide(marker.layer, marker.path)
    done.push("hide {marker.path}")
  }

  done.join(", ")
}

fn shown(at: Location) -> Text { "{at.store}:{at.path}" }
