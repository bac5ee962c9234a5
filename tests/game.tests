// The table that many tests start from. At /game, a writable player is over a read-only base, and
// /skin is an alias of /game/art.

import overlay { LayerId }
import ./world { World }

// Returns that table over stores that hold these items, and the id of the player's layer.
fn game_with(items: [Str]) -> (World, LayerId) {
  var world = World(items)
  world.table.mount("/game", "base")
  player = world.table.mount("/game", "player", :writable)
  world.table.alias("/skin", "/game/art")
  (world, player)
}

// The base has one picture and the player has nothing, apart from these items.
pub fn new_game(items: [Str]) -> (World, LayerId) {
  game_with(items + ["base:art/hero.png", "player:/"])
}

// The player has changed a picture and left a temporary file. Two more stores aren't mounted yet.
pub fn played_game() -> (World, LayerId) {
  game_with([
    "base:art/hero.png", "base:art/spider.png", "base:art/tree.png", "base:cfg.ini",
    "player:art/hero.png", "player:cfg.tmp", "patch:cfg.ini", "saves:/",
  ])
}

// A writable mod is between the player and the base. Its id is returned after the player's.
pub fn modded_game() -> (World, LayerId, LayerId) {
  var (world, player) = game_with([
    "base:art/hero.png", "base:art/tree.png", "base:maps/one.map", "base:cfg.ini",
    "mod:v2/art/hero.png", "mod:v2/mod.ini", "player:save.dat",
  ])
  mod = world.table.mount("/game", "mod", :writable, root: "v2", beneath: player)
  (world, player, mod)
}
