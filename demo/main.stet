// A game's assets on a real disk: the base game, a mod above it, and the player's own files on top.
// Each store is a folder inside a temporary one.

import io
import overlay { Entry, Kind, Location, Plan, Step, Table }
import system

// An io.Folder never follows a symbolic link. One could lead past a marker, out of a layer's root
// or into a read-only store.
type Folders { top: io.Folder }

fn path_in(store: Str, inner: Str) -> Text {
  if inner == "" { store } else { "{store}/{inner}" }
}

// Returns an item's path on the disk, and fails if the disk would take one of its names for
// another. That would get past a marker or a deeper mount, so every use of the disk starts here.
fn Folders.exact_path(self, store: Str, inner: Str) -> Text {
  var exact = Set<Text>()
  @checked(Location { store, path: inner }, edit exact)
}

// Does the same, and keeps the paths that are known to be exact, so that a plan's steps needn't
// each list a large folder again.
fn Folders.checked(self, at: Location, edit exact: Set<Text>) -> Text {
  path = path_in(at.store, at.path)

  // Escapes can stand for a character's bytes, and even a new name would be listed without them.
  if system.decode_file_name(system.raw_name_bytes(path)) != path {
    fail @top.error(path, :invalid)
  }

  // A disk may ignore case, or how accents are encoded. Only its listings have the real names.
  var opened: io.Folder? = none
  for name in path.split('/') {
    folder = opened else @top
    here = folder.name_of(name)
    stat = folder.stat(name) else {
      exact.add(here)  // If a step makes it, that's how it will be spelled.
      break
    }

    if not exact.has(here) {
      exact.extend(folder.list_names().map(real => folder.name_of(real)))
    }

    if not exact.has(here) { fail folder.error(name, :invalid) }
    if stat.kind != :folder { break }
    opened = folder.subfolder(name)
  }

  path
}

fn kind_in(stat: io.Stat) -> Kind? {
  match stat.kind {
    :file => :file
    :folder => :folder
    else => none
  }
}

fn Folders.kind_of(self, store: Str, inner: Str) -> Kind? {
  stat = @top.stat(@exact_path(store, inner)) catch io.Error { reason: :link, .. } { return none }
  kind_in(try stat)
}

// A link, a pipe or a device gets a name that no path can reach. So the table leaves it out of
// listings, but knows that its folder isn't empty.
fn Folders.entries_of(self, store: Str, inner: Str) -> List<Entry> {
  @top.list(@exact_path(store, inner)).map(entry => match kind_in(entry.stat) {
    some(kind) => Entry { name: entry.name, kind }
    none => Entry { name: "{entry.name}\0", kind: :file }
  })
}

fn Folders.read(self, store: Str, inner: Str) -> Text { @top.read_text(@exact_path(store, inner)) }

fn Folders.save(self, store: Str, inner: Str, text: Str) {
  path = @exact_path(store, inner)
  @top.make_folders(path.cut_last('/').0)
  @top.save(path, text)
}

fn Folders.take_step(self, step: Step, edit exact: Set<Text>) {
  match step {
    :make_folder(at) => @top.make_folders(@checked(at, edit exact))
    :copy_file(source, target) =>
      @top.copy_file(@checked(source, edit exact), @checked(target, edit exact))
    :move(source, target) => @top.rename(@checked(source, edit exact), @checked(target, edit exact))
    :remove(at) => @top.remove_tree(@checked(at, edit exact))
  }
}

fn carry_out(edit table: Table, folders: Folders, plan: Plan) {
  var exact = Set<Text>()
  for step in plan.steps() { folders.take_step(step, edit exact) }
  if plan.marker is some(marker) { table.hide(marker.layer, marker.path) }
}

fn show(table: Table, folders: Folders, path: Str) {
  found = table.resolve(
    path,
    (store, inner) => folders.kind_of(store, inner),
  ) catch overlay.PathError(e) {
    Console.print("refused: {e}")
    return
  }

  item = found else return Console.print("{path} isn't there")
  text = folders.read(item.store, item.path)
  Console.print("{path} is {item.store}:{item.path}, {text}")
}

fn play(folders: Folders) {
  folders.save("base", "art/hero.txt", "a knight")
  folders.save("base", "art/spider.txt", "eight legs")
  folders.save("base", "art/tree.txt", "an oak")
  folders.save("mod", "v2/art/hero.txt", "a wizard")
  folders.save("mod", "v2/mod.ini", "version 1")

  var table = Table()
  table.mount("/game", "base")
  mod = table.mount("/game", "mod", :writable, root: "v2")
  player = table.mount("/game", "player", :writable)
  table.hide(mod, "/game/art/spider.txt")
  table.alias("/skin", "/game/art")

  for path in ["/skin/hero.txt", "/skin/tree.txt", "/skin/spider.txt", "/game/../secret"] {
    show(table, folders, path)
  }

  target = table.resolve_write("/skin/tree.txt", (store, inner) => folders.kind_of(store, inner))
  folders.save(target.store, target.path, "a palm")
  show(table, folders, "/game/art/tree.txt")

  // The mod's author edits its file where it is, and leaves no copy in the player's layer.
  original = table.resolve_write(
    "/game/mod.ini",
    (store, inner) => folders.kind_of(store, inner),
    in_place: true,
  )
  folders.save(original.store, original.path, "version 2")
  show(table, folders, "/game/mod.ini")

  entries = table.list(
    "/skin",
    (store, inner) => folders.kind_of(store, inner),
    (store, inner) => folders.entries_of(store, inner),
  )
  if entries is some(found) {
    Console.print("/skin has {found.map(entry => entry.name).join(", ")}")
  }

  names = table.names_of("mod", "v2/art/hero.txt", (store, inner) => folders.kind_of(store, inner))
  Console.print("the mod's hero is at {names.join(" and ")}")

  renaming = table.plan_rename(
    "/game/art",
    "/game/old/art",
    (store, inner) => folders.kind_of(store, inner),
    (store, inner) => folders.entries_of(store, inner),
  )
  carry_out(edit table, folders, renaming)
  for name in ["hero", "tree", "spider"] { show(table, folders, "/game/old/art/{name}.txt") }

  removal = table.plan_remove(
    "/game/old/art/tree.txt",
    (store, inner) => folders.kind_of(store, inner),
    (store, inner) => folders.entries_of(store, inner),
  )
  carry_out(edit table, folders, removal)
  show(table, folders, "/game/old/art/tree.txt")

  // A real game would save this list, and mount the layer with it when it next starts.
  markers = table.markers(player) else panic("the player's layer is still mounted")
  Console.print("the player's layer hides {markers.join(", ")}")
  table.unmount(player)
  table.mount("/game", "player", :writable, markers: markers)
  show(table, folders, "/skin/hero.txt")
}

fn main() {
  io.with_temp_folder(top => play(Folders { top: io.Folder.open_to_edit(top) }))
}
