// A game's assets on a real disk: the base game, a mod above it, and the player's own files on top.
// Each store is a folder inside a temporary one.

import io
import overlay { Plan, Table }
import ./stores { Folders }

fn carry_out(edit table: Table, folders: Folders, plan: Plan) {
  folders.take_steps(plan)
  if plan.marker is some(marker) { table.hide(marker.layer, marker.path) }
}

fn show(table: Table, folders: Folders, path: Str) {
  found = table.resolve(
    path,
    (store, inner) => folders.kind_of(store, inner),
  ) catch overlay.PathError(e) {
    Console.print("refused: {e}")
    return
  }

  item = found else return Console.print("{path} isn't there")
  text = folders.read(item.store, item.path)
  Console.print("{path} is {item.store}:{item.path}, {text}")
}

fn play(folders: Folders) {
  folders.save("base", "art/hero.txt", "a knight")
  folders.save("base", "art/spider.txt", "eight legs")
  folders.save("base", "art/tree.txt", "an oak")
  folders.save("mod", "v2/art/hero.txt", "a wizard")
  folders.save("mod", "v2/mod.ini", "version 1")

  var table = Table()
  table.mount("/game", "base")
  mod = table.mount("/game", "mod", :writable, root: "v2")
  player = table.mount("/game", "player", :writable)
  table.hide(mod, "/game/art/spider.txt")
  table.alias("/skin", "/game/art")

  for path in ["/skin/hero.txt", "/skin/tree.txt", "/skin/spider.txt", "/game/../secret"] {
    show(table, folders, path)
  }

  target = table.resolve_write("/skin/tree.txt", (store, inner) => folders.kind_of(store, inner))
  folders.save(target.store, target.path, "a palm")
  show(table, folders, "/game/art/tree.txt")

  // The mod's author edits its file where it is, and leaves no copy in the player's layer.
  original = table.resolve_write(
    "/game/mod.ini",
    (store, inner) => folders.kind_of(store, inner),
    in_place: true,
  )
  folders.save(original.store, original.path, "version 2")
  show(table, folders, "/game/mod.ini")

  entries = table.list(
    "/skin",
    (store, inner) => folders.kind_of(store, inner),
    (store, inner) => folders.entries_of(store, inner),
  )
  if entries is some(found) {
    Console.print("/skin has {found.map(entry => entry.name).join(", ")}")
  }

  names = table.names_of("mod", "v2/art/hero.txt", (store, inner) => folders.kind_of(store, inner))
  Console.print("the mod's hero is at {names.join(" and ")}")

  renaming = table.plan_rename(
    "/game/art",
    "/game/old/art",
    (store, inner) => folders.kind_of(store, inner),
    (store, inner) => folders.entries_of(store, inner),
  )
  carry_out(edit table, folders, renaming)
  for name in ["hero", "tree", "spider"] { show(table, folders, "/game/old/art/{name}.txt") }

  removal = table.plan_remove(
    "/game/old/art/tree.txt",
    (store, inner) => folders.kind_of(store, inner),
    (store, inner) => folders.entries_of(store, inner),
  )
  carry_out(edit table, folders, removal)
  show(table, folders, "/game/old/art/tree.txt")

  // A real game would save this list, and mount the layer with it when it next starts.
  markers = table.markers(player) else panic("the player's layer is still mounted")
  Console.print("the player's layer hides {markers.join(", ")}")
  table.unmount(player)
  table.mount("/game", "player", :writable, markers: markers)
  show(table, folders, "/skin/hero.txt")
}

fn main() {
  io.with_temp_folder(top => play(Folders { top: io.Folder.open_to_edit(top) }))
}
