// Which layer an id stands for, in the table that gave it and in others.

import overlay { LayerId, Table }
import ./game { new_game }
import ./trial { Trial }
import ./world { World }

// Tries each call that takes an id, where the mount at a path could have that layer.
fn expect_gone(table: Table, id: LayerId, at: Str) {
  var tried = copy table
  expect tried.markers(id) is none
  expect tried.hide(id, at) fails :layer_not_there(at)
  expect tried.unhide(id, at) fails :layer_not_there(at)
  expect tried.mount(at, "new", beneath: id) fails :layer_not_there(at)
  expect not tried.unmount(id)
}

test "a rebuilt table doesn't take the old one's id for another layer, but a copy does take it" {
  (first, player) = new_game([])
  var second = World(["mod:mod.ini"])
  second.table.mount("/game", "base")
  second.table.mount("/game", "mod")
  second.table.mount("/game", "player", :writable)
  expect not second.table.unmount(player)
  expect_gone(second.table, player, "/game")
  expect second.read("/game/mod.ini") == "mod:mod.ini"

  var copied = copy first.table
  expect copied.unmount(player)
}

test "no id acts on a layer with another mount path, store or root" (seed: u64, other_seed: u64) {
  given = Trial(seed).model.sheets
  Trial { world, model, .. } = Trial(other_seed)
  for sheet in given {
    is_alike = model.sheets.any(other => {
      (other.at, other.store, other.root) == (sheet.at, sheet.store, sheet.root)
    })

    if is_alike { continue }
    for other in model.sheets { expect_gone(world.table, sheet.id, other.at) }
  }
}

test "copies of a table keep their new ids apart, if just one of those three differs" {
  (world, _) = new_game([])
  var left = copy world.table, right = copy world.table
  (at, store, root) =
    each(("/a", "x", "b/c"), ("/a/b", "y", "c"), ("/a/b", "x", "d"), ("/a/d", "x", "c"))
  right.mount(at, store, root: root)
  expect_gone(right, left.mount("/a/b", "x", root: "c"), at)
}

test "ids can be keys, and are sorted and shown in the order that they were given" {
  var table = Table()
  ids = List.filled_by(3, n => table.mount("/", "{9 - n}"))
  expect Set.of(ids + ids).size == 3 and ids.reversed().sorted() == ids
  expect ids.map(id => "{id}") == ["0", "1", "2"]
}
