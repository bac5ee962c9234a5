// A game's assets on a real disk: the base game, a mod above it, and the player's own files on top.
// This file is only the story. The parts to copy are stores.stet and files.stet.

import io
import overlay { LayerId }
import ./files { Files }
import ./stores { Folders }

fn main() {
  io.with_temp_folder(top => play(Folders { top: io.Folder.open_to_edit(top) }))
}

fn play(take folders: Folders) {
  var files = Files { folders }
  player = set_up(edit files)
  read_assets(files)
  edit_assets(files)
  look_around(files)
  rename_and_remove(edit files)
  restart(edit files, player)
}

// Fills the stores and mounts them. Returns the id of the player's layer.
fn set_up(edit files: Files) -> LayerId {
  files.folders.save("base", "art/hero.txt", "a knight")
  files.folders.save("base", "art/spider.txt", "eight legs")
  files.folders.save("base", "art/tree.txt", "an oak")
  files.folders.save("mod", "v2/art/hero.txt", "a wizard")
  files.folders.save("mod", "v2/mod.ini", "version 1")

  files.table.mount("/game", "base")
  mod = files.table.mount("/game", "mod", :writable, root: "v2")
  player = files.table.mount("/game", "player", :writable)
  files.table.hide(mod, "/game/art/spider.txt")
  files.table.alias("/skin", "/game/art")
  player
}

fn read_assets(files: Files) {
  for path in ["/skin/hero.txt", "/skin/tree.txt", "/skin/spider.txt", "/game/../secret"] {
    show(files, path)
  }
}

fn edit_assets(files: Files) {
  files.write("/skin/tree.txt", "a palm")
  show(files, "/game/art/tree.txt")

  // The mod's author edits its file where it is, and leaves no copy in the player's layer.
  files.write("/game/mod.ini", "version 2", in_place: true)
  show(files, "/game/mod.ini")
}

fn look_around(files: Files) {
  if files.list("/skin") is some(entries) {
    Console.print("/skin has {entries.map(entry => entry.name).join(", ")}")
  }

  names = files.names_of("mod", "v2/art/hero.txt")
  Console.print("the mod's hero is at {names.join(" and ")}")
}

fn rename_and_remove(edit files: Files) {
  files.rename("/game/art", "/game/old/art")
  for name in ["hero", "tree", "spider"] { show(files, "/game/old/art/{name}.txt") }

  files.remove("/game/old/art/tree.txt")
  show(files, "/game/old/art/tree.txt")
}

// A real game would save the player's markers, and mount the layer with them when it next starts.
fn restart(edit files: Files, player: LayerId) {
  markers = files.table.markers(player) else panic("the player's layer is still mounted")
  Console.print("the player's layer hides {markers.join(", ")}")
  files.table.unmount(player)
  files.table.mount("/game", "player", :writable, markers: markers)
  show(files, "/skin/hero.txt")
}

fn show(files: Files, path: Str) {
  found = files.read(path) catch overlay.PathError(e) {
    Console.print("refused: {e}")
    return
  }

  file = found else return Console.print("{path} isn't there")
  Console.print("{path} is {file.item.store}:{file.item.path}, {file.text}")
}
