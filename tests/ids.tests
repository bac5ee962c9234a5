// Which layer an id stands for, in the table that gave it and in others.

import overlay { LayerId, Table }
import ./game { new_game }
import ./world { World }

// Tries each call that takes an id, where the mount at a path could have that layer.
fn expect_gone(table: Table, id: LayerId, at: Str) {
  var tried = copy table
  expect tried.markers(id) is none
  expect tried.hide(id, at) fails :layer_not_there(at)
  expect tried.unhide(id, at) fails :layer_not_there(at)
  expect tried.mount(at, "new", beneath: id) fails :layer_not_there(at)
  expect not tried.unmount(id)
}

test "a rebuilt table doesn't take the old one's id for another layer, but a copy does take it" {
  (first, player) = new_game([])
  var second = World(["mod:mod.ini"])
  second.table.mount("/game", "base")
  second.table.mount("/game", "mod")
  second.table.mount("/game", "player", :writable)
  expect not second.table.unmount(player)
  expect_gone(second.table, player, "/game")
  expect second.read("/game/mod.ini") == "mod:mod.ini"

  var copied = copy first.table
  expect copied.unmount(player)
}
