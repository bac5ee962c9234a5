// The table that the tests of plans start from.

import overlay { LayerId }
import ./stores { Stores }
import ./world { World }

// Returns a writable player layer over a base at /game, and that layer's id.
pub fn game() -> (World, LayerId) {
  var world = World([
    "base:art/hero.png", "base:art/spider.png", "base:art/tree.png", "base:cfg.ini",
    "player:art/hero.png", "player:cfg.tmp", "patch:cfg.ini", "saves:/",
  ])
  world.table.mount("/game", "base")
  player = world.table.mount("/game", "player", :writable)
  world.table.alias("/skin", "/game/art")
  (world, player)
}

// The same table, where the base has one picture and the player has nothing, apart from these
// items.
pub fn new_game(items: [Str]) -> (World, LayerId) {
  var (world, player) = game()
  world.stores = Stores(items + ["base:art/hero.png", "player:/"])
  (world, player)
}
