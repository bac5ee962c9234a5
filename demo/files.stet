// Files by their virtual paths. Each call asks the table what to do, and then has the stores do it.

import overlay { Entry, Item, Plan, Table }
import ./stores { Folders }

pub data Files { folders: Folders, table: Table = Table() }

// A file's text, and where it was read from.
pub data Loaded { item: Item, text: Text }

pub fn Files.read(self, path: Str) -> Loaded? {
  item = try @folders.lend((kind_of, _) => @table.resolve(path, kind_of))
  Loaded { item, text: @folders.read(item.store, item.path) }
}

pub fn Files.write(self, path: Str, text: Str, in_place: Bool = false) {
  target = @folders.lend((kind_of, _) => @table.resolve_write(path, kind_of, :file, in_place))
  @folders.save(target.store, target.path, text)
}

pub fn Files.list(self, folder: Str) -> List<Entry>? {
  @folders.lend((kind_of, entries_of) => @table.list(folder, kind_of, entries_of))
}

pub fn Files.names_of(self, store: Str, inner: Str) -> List<Text> {
  @folders.lend((kind_of, _) => @table.names_of(store, inner, kind_of))
}

pub fn Files.remove(edit self, path: Str, whole_tree: Bool = false) {
  plan = @folders.lend((kind_of, entries_of) => {
    @table.plan_remove(path, kind_of, entries_of, whole_tree)
  })

  @carry_out(plan)
}

pub fn Files.rename(edit self, old_path: Str, new_path: Str) {
  plan = @folders.lend((kind_of, entries_of) => {
    @table.plan_rename(old_path, new_path, kind_of, entries_of)
  })

  @carry_out(plan)
}

fn Files.carry_out(edit self, plan: Plan) {
  @folders.take_steps(plan)
  if plan.marker is some(marker) { @table.hide(marker.layer, marker.path) }
}
