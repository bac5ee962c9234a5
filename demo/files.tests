import file_details
import io
import system { FakeDisk }
import ./stores { empty_folders }

with Fs, Disk, FileInfo, FileControl = FakeDisk.new()

// The mod and the player each have a link to the base game's art, which is hidden and read-only.
fn linked_game() -> Files {
  var files = Files { folders: empty_folders() }
  files.folders.save("base", "art/spider.txt", "eight legs")
  for store in ["mod", "player"] { files.folders.save(store, "readme.txt", "hello") }
  file_details.make_symlink("../base/art", "stores/mod/peek")
  file_details.make_symlink("../base/art", "stores/player/poke")

  files.table.mount("/", "base")
  files.table.hide(files.table.mount("/", "mod"), "/art")
  files.table.mount("/", "player", :writable)
  files
}

test "a link in a store can't be used to read what's hidden" {
  files = linked_game()
  path = each("/peek", "/peek/spider.txt")
  expect files.read(path) is none
}

test "a link in a store can't be used to write to a read-only one" {
  files = linked_game()
  target =
    files.folders.lend((kind_of, _) => files.table.resolve_write("/poke/spider.txt", kind_of))
  expect files.folders.save(target.store, target.path, "no legs") fails io.Error {
    reason: :link,
    ..,
  }

  expect io.read_text("stores/base/art/spider.txt") == "eight legs"
}

// The player's layer is over the base game's, which has one picture.
fn new_game() -> Files {
  var files = Files { folders: empty_folders() }
  files.folders.save("base", "art/hero.png", "a knight")
  files.folders.top.make_folders("player")

  files.table.mount("/game", "base")
  files.table.mount("/game", "player", :writable)
  files.table.alias("/skin", "/game/art")
  files
}

test "a link or a pipe stops its folder's removal, and the names beside it are listed and read" {
  var files = new_game()
  files.folders.top.make_folders("player/saves")
  if each(true, false) {
    file_details.make_symlink("one.sav", "stores/player/saves/latest")
  } else {
    file_details.make_pipe("stores/player/saves/latest", 0x180)
  }

  expect files.remove("/game/saves") fails overlay.PlanError.not_empty
  expect io.exists("stores/player/saves/latest")

  files.folders.save("player", "saves/one.sav", "level 1")
  expect files.list("/game/saves") == [Entry { name: "one.sav", kind: :file }]
  expect files.read("/game/saves/one.sav")?.text == "level 1"
  expect files.read("/game/saves/latest") is none

  files.remove("/game/saves", whole_tree: true)
  expect not io.exists("stores/player/saves")
}

test "a name with U+FFFD can't be read or written by its escapes, whether or not it's hidden" {
  var files = new_game()
  files.folders.save("base", "s\u{FFFD}.txt", "secret")
  expect files.read("/game/s\u{FFFD}.txt")?.text == "secret"
  if each(false, true) {
    files.remove("/game/s\u{FFFD}.txt")
    expect files.read("/game/s\u{FFFD}.txt") is none
  }

  before = copy Fs.files
  path = "/game/s\u{10FEEF}\u{10FEBF}\u{10FEBD}.txt"
  expect files.read(path) fails io.Error { reason: :invalid, .. }
  expect files.write(path, "mine") fails io.Error { reason: :invalid, .. }
  expect Fs.files == before
}

test "a new name can't be written in a spelling that the disk would list as another" {
  files = new_game()
  path = "/game/{each("", "new/")}\u{10FEEF}\u{10FEBF}\u{10FEBD}"
  expect files.write(path, "mine") fails io.Error { reason: :invalid, .. }
  expect files.folders.top.list_names("player") == []
}

test "a rename stops where it would copy one spelling onto another" {
  Fs.ignores_case = true
  var files = new_game()

  // The other spelling gets there first, by a move or by a copy.
  files.folders.save(each("user", "mod"), "art/Hero.png", "a wizard")
  files.table.mount("/game", "mod")
  files.table.mount("/game", "user", :writable)
  expect files.rename("/game/art", "/game/old") fails io.Error { reason: :invalid, .. }
  expect files.folders.read("user", "old/Hero.png") == "a wizard"
}

// The rest are limits that README.md lists.

test "a link or a pipe can stop a rename halfway" {
  var files = new_game()
  files.folders.save("base", "art/icons/a.png", "an icon")
  files.folders.save("player", "art/mine.png", "mine")
  if each(true, false) {
    file_details.make_symlink("mine.png", "stores/player/art/icons")
  } else {
    file_details.make_pipe("stores/player/art/icons", 0x180)
  }

  expect files.rename("/game/art", "/game/pics") fails io.Error { .. }
  expect files.read("/game/pics/mine.png")?.text == "mine"
  expect files.read("/game/art/hero.png")?.text == "a knight"
}

test "renaming a hard link onto its twin leaves the old path" {
  var files = new_game()
  files.write("/game/a.sav", "level 1")
  file_details.make_hard_link("stores/player/a.sav", "stores/player/b.sav")
  files.rename("/game/a.sav", "/game/b.sav")
  expect files.read(each("/game/a.sav", "/game/b.sav"))?.text == "level 1"
}

test "a folder that's copied loses its mode" {
  var files = new_game()
  usual = file_details.metadata_in(files.folders.top, "base/art")?.mode
  file_details.chmod("stores/base/art", 0x1c0)
  expect file_details.metadata_in(files.folders.top, "base/art")?.mode != usual
  files.rename("/game/art", "/game/pics")
  expect file_details.metadata_in(files.folders.top, "player/pics")?.mode == usual
}
