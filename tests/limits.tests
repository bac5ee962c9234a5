// The answers that may surprise a user, which README.md lists among the limits.

import ./game { new_game }

test "saving by a temporary file puts a mod's new content in the player's layer" {
  var (world, player) = new_game(["base:cfg.ini", "mod:v2/art/hero.png"])
  world.table.mount("/game", "mod", :writable, root: "v2", beneath: player)
  expect world.write("/game/art/hero.tmp", in_place: true) == "mod:v2/art/hero.tmp"
  expect world.rename("/game/art/hero.tmp", "/game/art/hero.png")
    == "make player:art, copy mod:v2/art/hero.tmp player:art/hero.png, hide /game/art/hero.tmp"
  expect world.table.markers(player) == ["art/hero.tmp"]
  expect world.stores.kind_of("mod", each("v2/art/hero.png", "v2/art/hero.tmp")) == :file
}

test "a rename that stopped halfway is refused if it's asked for again" {
  var (world, _) = new_game(["base:cfg.ini", "player:art/mine.png"])
  plan = world.plan_rename("/game/art", "/game/pics")
  var finished = copy world
  expect finished.carry_out(plan)
    == "move player:art player:pics, copy base:art/hero.png player:pics/hero.png, hide /game/art"

  world.stores.take_step(plan.steps().list()[0])
  expect world.list("/game/art") == "hero.png" and world.list("/game/pics") == "mine.png"
  expect world.rename("/game/art", "/game/pics") fails :taken
}

test "a trailing slash doesn't ask for a folder" {
  var (world, _) = new_game(["base:cfg.ini"])
  expect world.rename("/game/cfg.ini", "/game/backup/")
    == "copy base:cfg.ini player:backup, hide /game/cfg.ini"
  expect world.kind_at("/game/backup/") == :file
}

test "a rename moves the writable layer's unreachable names, and leaves a lower layer's behind" {
  var (world, _) = new_game(["base:cfg.ini", "player:saves/slot\\1.sav", "base:saves/old\\1.sav"])
  expect world.rename("/game/saves", "/game/kept")
    == "move player:saves player:kept, hide /game/saves"
  expect world.list("/game/kept") == ""
  expect world.remove("/game/kept") fails :not_empty
}

test "a read-only mount doesn't protect what a writable layer also shows" {
  var (world, _) = new_game(["base:cfg.ini", "player:keep/a.sav"])
  world.table.mount("/backup", "player", root: "keep")
  expect world.remove("/backup/a.sav") fails :read_only
  expect world.remove("/game/keep", whole_tree: true) == "remove player:keep"
  expect world.kind_at("/backup/a.sav") is none
}

test "a mount under a stored file makes it a folder that can't be written in" {
  var (world, _) = new_game(["base:cfg.ini", "extra:a"])
  world.table.mount("/game/cfg.ini/extra", "extra")
  expect world.kind_at("/game/cfg.ini") == :folder and world.list("/game/cfg.ini") == "extra/"
  expect world.write("/game/cfg.ini/new") fails :file_in_way
  expect world.write("/game/cfg.ini") fails :folder_in_way
}
