import file_details
import overlay { Entry }
import system { FakeDisk, FakeStdout }
import ./stores { empty_folders }

with Fs, Disk, FileInfo, FileControl = FakeDisk.new()

test "the demo reads, hides, writes, lists, reverses, renames and removes" {
  var stdout = FakeStdout.new()
  with Console = edit stdout { play(empty_folders()) }
  expect stdout.out.utf8_lossy().lines() == [
    "/skin/hero.txt is mod:v2/art/hero.txt, a wizard",
    "/skin/tree.txt is base:art/tree.txt, an oak",
    "/skin/spider.txt isn't there",
    "refused: /game/../secret has a .. that isn't allowed to step out of its folder",
    "/game/art/tree.txt is player:art/tree.txt, a palm",
    "/game/mod.ini is mod:v2/mod.ini, version 2",
    "/skin has hero.txt, tree.txt",
    "the mod's hero is at /game/art/hero.txt and /skin/hero.txt",
    "/game/old/art/hero.txt is player:old/art/hero.txt, a wizard",
    "/game/old/art/tree.txt is player:old/art/tree.txt, a palm",
    "/game/old/art/spider.txt isn't there",
    "/game/old/art/tree.txt isn't there",
    "the player's layer hides art",
    "/skin/hero.txt isn't there",
  ]
}

// The mod and the player each have a link to the base game's art, which is hidden and read-only.
fn linked_game(folders: Folders) -> Table {
  folders.save("base", "art/spider.txt", "eight legs")
  for store in ["mod", "player"] { folders.save(store, "readme.txt", "hello") }
  file_details.make_symlink("../base/art", "stores/mod/peek")
  file_details.make_symlink("../base/art", "stores/player/poke")

  var table = Table()
  table.mount("/", "base")
  table.hide(table.mount("/", "mod"), "/art")
  table.mount("/", "player", :writable)
  table
}

test "a link in a store can't be used to read what's hidden" {
  folders = empty_folders()
  table = linked_game(folders)
  path = each("/peek", "/peek/spider.txt")
  expect table.resolve(path, (store, inner) => folders.kind_of(store, inner)) is none
}

test "a link in a store can't be used to write to a read-only one" {
  folders = empty_folders()
  table = linked_game(folders)
  target = table.resolve_write("/poke/spider.txt", (store, inner) => folders.kind_of(store, inner))
  expect folders.save(target.store, target.path, "no legs") fails io.Error { reason: :link, .. }
  expect io.read_text("stores/base/art/spider.txt") == "eight legs"
}

// The player's layer is over the base game's, which has one picture.
fn new_game(folders: Folders) -> Table {
  folders.save("base", "art/hero.png", "a knight")
  folders.top.make_folders("player")

  var table = Table()
  table.mount("/game", "base")
  table.mount("/game", "player", :writable)
  table.alias("/skin", "/game/art")
  table
}

fn remove(edit table: Table, folders: Folders, path: Str, whole_tree: Bool = false) {
  plan = table.plan_remove(
    path,
    (store, inner) => folders.kind_of(store, inner),
    (store, inner) => folders.entries_of(store, inner),
    whole_tree,
  )
  carry_out(edit table, folders, plan)
}

fn read(table: Table, folders: Folders, path: Str) -> Text? {
  item = try table.resolve(path, (store, inner) => folders.kind_of(store, inner))
  folders.read(item.store, item.path)
}

test "a link or a pipe stops its folder's removal, and the names beside it are listed and read" {
  folders = empty_folders()
  var table = new_game(folders)
  folders.top.make_folders("player/saves")
  if each(true, false) {
    file_details.make_symlink("one.sav", "stores/player/saves/latest")
  } else {
    file_details.make_pipe("stores/player/saves/latest", 0x180)
  }

  expect remove(edit table, folders, "/game/saves") fails overlay.PlanError.not_empty
  expect io.exists("stores/player/saves/latest")

  folders.save("player", "saves/one.sav", "level 1")
  expect table.list(
    "/game/saves",
    (store, inner) => folders.kind_of(store, inner),
    (store, inner) => folders.entries_of(store, inner),
  ) == [Entry { name: "one.sav", kind: :file }]
  expect read(table, folders, "/game/saves/one.sav") == "level 1"
  expect read(table, folders, "/game/saves/latest") is none

  remove(edit table, folders, "/game/saves", whole_tree: true)
  expect not io.exists("stores/player/saves")
}

fn write(table: Table, folders: Folders, path: Str, text: Str) {
  target = table.resolve_write(path, (store, inner) => folders.kind_of(store, inner))
  folders.save(target.store, target.path, text)
}

test "a name with U+FFFD can't be read or written by its escapes, whether or not it's hidden" {
  folders = empty_folders()
  var table = new_game(folders)
  folders.save("base", "s\u{FFFD}.txt", "secret")
  expect read(table, folders, "/game/s\u{FFFD}.txt") == "secret"
  if each(false, true) {
    remove(edit table, folders, "/game/s\u{FFFD}.txt")
    expect read(table, folders, "/game/s\u{FFFD}.txt") is none
  }

  before = copy Fs.files
  path = "/game/s\u{10FEEF}\u{10FEBF}\u{10FEBD}.txt"
  expect read(table, folders, path) fails io.Error { reason: :invalid, .. }
  expect write(table, folders, path, "mine") fails io.Error { reason: :invalid, .. }
  expect Fs.files == before
}

test "a new name can't be written in a spelling that the disk would list as another" {
  folders = empty_folders()
  table = new_game(folders)
  path = "/game/{each("", "new/")}\u{10FEEF}\u{10FEBF}\u{10FEBD}"
  expect write(table, folders, path, "mine") fails io.Error { reason: :invalid, .. }
  expect folders.top.list_names("player") == []
}

test "a rename stops where it would copy one spelling onto another" {
  Fs.ignores_case = true
  folders = empty_folders()
  var table = new_game(folders)

  // The other spelling gets there first, by a move or by a copy.
  folders.save(each("user", "mod"), "art/Hero.png", "a wizard")
  table.mount("/game", "mod")
  table.mount("/game", "user", :writable)
  plan = table.plan_rename(
    "/game/art",
    "/game/old",
    (store, inner) => folders.kind_of(store, inner),
    (store, inner) => folders.entries_of(store, inner),
  )
  expect carry_out(edit table, folders, plan) fails io.Error { reason: :invalid, .. }
  expect folders.read("user", "old/Hero.png") == "a wizard"
}
