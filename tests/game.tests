// The table that the tests of plans start from.

import overlay { LayerId }
import ./world { World }

// Returns a writable player layer over a base at /game, and that layer's id.
pub fn game() -> (World, LayerId) {
  var world = World([
    "base:art/hero.png", "base:art/spider.png", "base:art/tree.png", "base:cfg.ini",
    "player:art/hero.png", "player:cfg.tmp", "patch:cfg.ini", "saves:/",
  ])
  world.table.mount("/game", "base")
  player = world.table.mount("/game", "player", :writable)
  world.table.alias("/skin", "/game/art")
  (world, player)
}
