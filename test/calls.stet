// Makes any of the table's calls that take a path, for the tests and the scripts that try each one.

import overlay { Destination, Entry, Item, Kind, LayerId, Plan, Table }

// A call, and which of its arguments the path is.
pub type Call =
  | read
  | kind
  | list
  | reverse
  | write_file
  | write_folder
  | write_in_place
  | remove
  | remove_tree
  | rename_from
  | rename_to
  | hide
  | unhide
  | mount_point
  | root
  | marker
  | alias_path
  | alias_target
  | unalias

// The call's other arguments. A mount or an alias that needs another path gets "/new".
pub data Arguments {
  store: Text,       // To look in, or to mount.
  other_path: Text,  // A rename's other end.
  layer: LayerId?,   // To hide or unhide in.
}

pub type Answer =
  | item(Item?)
  | kind(Kind?)
  | entries(List<Entry>?)
  | names(List<Text>)
  | destination(Destination)
  | plan(Plan)
  | layer(LayerId)
  | done

pub fn Call.make<E>(
  self,
  edit table: Table,
  path: Str,
  arguments: Arguments,
  kind_of: fn(Str, Str) -> Kind? fails E,
  entries_of: fn(Str, Str) -> List<Entry> fails E,
) -> Answer {
  Arguments { store, other_path, layer } = arguments
  match self {
    :read => return :item(table.resolve(path, kind_of))
    :kind => return :kind(table.kind_at(path, kind_of))
    :list => return :entries(table.list(path, kind_of, entries_of))
    :reverse => return :names(table.names_of(store, path, kind_of))
    :write_file => return :destination(table.resolve_write(path, kind_of))
    :write_folder => return :destination(table.resolve_write(path, kind_of, :folder))
    :write_in_place => return :destination(table.resolve_write(path, kind_of, in_place: true))
    :remove => return :plan(table.plan_remove(path, kind_of, entries_of))
    :remove_tree => return :plan(table.plan_remove(path, kind_of, entries_of, whole_tree: true))
    :rename_from => return :plan(table.plan_rename(path, other_path, kind_of, entries_of))
    :rename_to => return :plan(table.plan_rename(other_path, path, kind_of, entries_of))
    :mount_point => return :layer(table.mount(path, store))
    :root => return :layer(table.mount("/new", store, :writable, root: path))
    :marker => return :layer(table.mount("/", store, markers: [path]))
    :hide => table.hide(layer else panic("hide needs a layer"), path)
    :unhide => table.unhide(layer else panic("unhide needs a layer"), path)
    :alias_path => table.alias(path, "/new")
    :alias_target => table.alias("/new", path)
    :unalias => _ = table.unalias(path)
  }

  :done
}
