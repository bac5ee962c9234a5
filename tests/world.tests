// A table together with its stores, with answers as short texts that tests can compare.

import overlay { Kind, Table }
import ./stores { Stores }

pub data World { table: Table, stores: Stores }

pub fn World.new(items: [Str]) -> World { World { table: Table(), stores: Stores(items) } }

pub fn World.read(self, path: Str) -> Text? {
  item = try @table.resolve(path, (store, inner) => @stores.kind_of(store, inner))
  "{item.store}:{item.path}"
}

pub fn World.kind_at(self, path: Str) -> Kind? {
  @table.kind_at(path, (store, inner) => @stores.kind_of(store, inner))
}
