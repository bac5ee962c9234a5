// Stores in memory, for the tests to mount.

import overlay { Entry, Kind, Location, Step }

// Each key is a store and a path inside it. A file's content is its own name, unless a step of a
// plan put it there.
pub data Stores {
  kinds: Map<(Text, Text), Kind> = Map(),
  contents: Map<(Text, Text), Text> = Map(),
}

// Takes items such as "base:maps/a.txt". One that ends in a slash is a folder.
pub fn Stores.new(items: [Str]) -> Stores {
  var stores = Stores {}
  for item in items {
    (store, rest) = item.cut(':')
    path = rest else panic("an item names its store")
    kind: Kind = if path.ends_with("/") { :folder } else { :file }
    expect stores.create(store, path.trim_suffix("/"), kind)
  }

  stores
}

// Creates an item and the folders that lead to it. Like a disk, it refuses if something of the
// other kind is in the way.
pub fn Stores.create(edit self, store: Str, path: Str, kind: Kind) -> Bool {
  if path != "" and not @create(store, parent_of(path), :folder) { return false }
  @kinds.get_or_insert((store, path), kind) == kind
}

pub fn Stores.kind_of(self, store: Str, path: Str) -> Kind? { @kinds.get((store, path)) }

// Returns a file's content, or "/" for a folder.
pub fn Stores.content_of(self, store: Str, path: Str) -> Text? {
  if (try @kind_of(store, path)) == :folder { return "/" }
  @contents.get((store, path)) else "{store}:{path}"
}

pub fn Stores.entries_of(self, store: Str, folder: Str) -> List<Entry> {
  expect @kind_of(store, folder) == :folder
  @kinds.filter_map(((owner, path), kind) => {
    if owner != store or path == "" or parent_of(path) != folder { return none }
    Entry { name: path.cut_last('/').1 else path, kind }
  })
}

// Takes a step of a plan, and fails the test if an ordinary disk would refuse it.
pub fn Stores.take_step(edit self, step: Step) {
  match step {
    :make_folder(at) => @put(at, :folder)
    :copy_file(source, target) => {
      expect @kind_of(source.store, source.path) == :file
      @put(target, :file)
      @copy_content(source, target)
    }
    :move(source, target) => {
      expect source.store == target.store and not holds(source, target.store, target.path)
      for (rest, kind) in @take_tree(source) {
        moved = Location { ..target, path: target.path + rest }
        @put(moved, kind)
        @copy_content(Location { ..source, path: source.path + rest }, moved)
      }
    }
    :remove(at) => _ = @take_tree(at)
  }
}

fn Stores.put(edit self, at: Location, kind: Kind) {
  expect at.path == "" or @kind_of(at.store, parent_of(at.path)) == :folder
  if @kind_of(at.store, at.path) is some(replaced) { expect replaced == :file and kind == :file }
  @kinds[(at.store, at.path)] = kind
}

fn Stores.copy_content(edit self, source: Location, target: Location) {
  content = @contents.get((source.store, source.path)) else "{source.store}:{source.path}"
  @contents[(target.store, target.path)] = content
}

// Removes an item and all that's in it, and returns the rest of each one's path, in order.
fn Stores.take_tree(edit self, at: Location) -> List<(Text, Kind)> {
  taken: List<(Text, Kind)> = @kinds.filter_map(((store, path), kind) => {
    if holds(at, store, path) { (copy path[at.path.size..], kind) } else { none }
  })

  expect not taken.is_empty()
  @kinds.retain(((store, path), _) => not holds(at, store, path))
  taken.sorted_by(item => item.0[..])
}

// Whether an item is at a location or somewhere under it.
pub fn holds(at: Location, store: Str, path: Str) -> Bool {
  store == at.store and (at.path == "" or "{path}/".starts_with("{at.path}/"))
}

fn parent_of(path: Str) -> Str {
  (parent, name) = path.cut_last('/')
  if name is none { "" } else { parent }
}
