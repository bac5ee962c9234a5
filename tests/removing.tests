import overlay { Entry }
import ./game { new_game, played_game }
import ./world { World }

test "a file's writable copy is removed, and it's only hidden if a lower one would show" {
  var (world, player) = played_game()
  expect world.plan_remove("/skin/hero.png").marker?.layer == player
  expect world.remove("/skin/hero.png") == "remove player:art/hero.png, hide /game/art/hero.png"
  expect world.list("/game/art") == "spider.png tree.png"
  expect world.remove("/game/cfg.tmp") == "remove player:cfg.tmp"
  expect world.remove("/game/cfg.ini") == "hide /game/cfg.ini"
  expect world.list("/game") == "art/"
  expect world.table.markers(player) == ["art/hero.png", "cfg.ini"]
}

test "a folder that lists anything is only removed as a whole tree" {
  var (world, _) = played_game()
  expect world.remove("/game/art") fails :not_empty
  expect world.remove("/game/art", whole_tree: true) == "remove player:art, hide /game/art"
  expect world.kind_at("/skin") is none
  expect world.write("/game/art", :folder) == "player:art" and world.list("/game/art") == ""

  // The marker is still there, so it isn't asked for again.
  expect world.remove("/game/art") == "remove player:art"
}

test "a folder whose names have all been removed is empty" {
  var (world, player) = played_game()
  for name in ["hero", "spider", "tree"] { _ = world.remove("/skin/{name}.png") }
  expect world.remove("/game/art") == "remove player:art, hide /game/art"
  expect world.table.markers(player)?.size == 4
}

test "a folder isn't empty if its writable copy has a name that no path can reach" {
  var (world, _) = new_game(["player:saves/slot\\1.sav"])
  expect world.list("/game/saves") == ""
  expect world.remove("/game/saves") fails :not_empty
  expect world.remove("/game/saves", whole_tree: true) == "remove player:saves"
}

test "such a name is refused before an overlap or a higher layer, even one that conceals it" {
  var (world, player) = new_game(["player:saves/slot\\1.sav", "patch:saves/"])
  match each(0..3) {
    0 => _ = world.table.mount("/game", "player", beneath: player)
    1 => _ = world.table.mount("/game", "patch")
    else => _ = world.table.mount("/game", "patch", markers: ["saves"])
  }

  expect world.remove("/game/saves") fails :not_empty
}

test "such a name doesn't count in another layer, where it isn't deleted" {
  var (world, player) = new_game(["base:saves/slot\\1.sav"])
  expect world.plan_remove("/game/saves").marker?.layer == player
  expect world.remove("/game/saves") == "hide /game/saves"
}

test "a folder is empty if its store only lists dots and empty names" {
  var (world, _) = new_game(["player:saves/"])
  plan = world.table.plan_remove(
    "/game/saves",
    (store, inner) => world.stores.kind_of(store, inner),
    (_, _) => [".", "..", ""].map(name => Entry { name, kind: :folder }),
  )
  expect world.carry_out(plan) == "remove player:saves"
}

test "a name that a higher layer hides isn't deleted, even if only a listing knows of it" {
  var (world, _) = new_game(["player:saves/"])
  world.table.mount("/game", "patch", markers: ["saves/latest"])
  expect world.table.plan_remove(
    "/game/saves",
    (store, inner) => world.stores.kind_of(store, inner),
    (_, _) => [Entry { name: "latest", kind: :file }],
  ) fails :shadowed
}

test "a folder that a second layer also shows is listed once, and is seen through the higher" {
  var (world, _) = new_game(["player:saves/a.sav"])
  world.table.mount("/game", "patch", markers: ["saves/a.sav"])
  world.table.mount("/game", "player")
  var listings = 0
  expect world.table.plan_remove(
    "/game/saves",
    (store, inner) => world.stores.kind_of(store, inner),
    (store, inner) => {
      listings += 1
      world.stores.entries_of(store, inner)
    },
  ) fails :not_empty
  expect listings == 1
}

test "a mount, an alias and the way to either are busy" {
  var (world, _) = played_game()
  world.table.mount("/game/art/deep/er", "saves")
  world.table.alias("/nowhere", "/missing")
  path = each("/", "/game", "/skin", "/nowhere", "/game/art", "/skin/deep", "/skin/deep/er")
  expect world.remove(path, whole_tree: true) fails :busy
}

test "a removal needs a good path, an item and a writable layer" {
  var (world, player) = played_game()
  world.table.mount("/saves", "saves", :writable)
  expect world.remove("/game/../saves/x") fails :escapes(_)
  expect world.remove(each("/game/none", "/game/cfg.ini/x", "/other")) fails :not_found
  world.table.unmount(player)
  expect world.remove("/game/none") fails :not_found
  expect world.remove(each("/game/cfg.ini", "/game/art")) fails :read_only
}

test "a removal is shadowed by a higher copy, or a marker on what the writable layer holds" {
  var (world, _) = played_game()
  patch = world.table.mount("/game", "patch")
  expect world.remove("/game/cfg.ini") fails :shadowed
  world.table.hide(patch, "/game/art/hero.png")
  expect world.remove("/game/art") fails :not_empty
  expect world.remove("/game/art", whole_tree: true) fails :shadowed

  world.table.unhide(patch, "/game/art/hero.png")
  world.table.hide(patch, "/game/art/tree.png")
  expect world.remove("/game/art", whole_tree: true) == "remove player:art, hide /game/art"
}

test "a removal is refused where another layer overlaps it in the same store" {
  var (world, player) = played_game()
  world.table.mount("/game", "player", root: "art", beneath: player)
  expect world.remove("/game/art", whole_tree: true) fails :overlap
  expect world.remove("/game/cfg.tmp") == "remove player:cfg.tmp"
}

test "a lower writable layer's copy is hidden, and not removed" {
  var world = World(["old:a", "user:ann/a/b"])
  world.table.mount("/", "old", :writable)
  world.table.mount("/", "user", :writable, root: "ann")
  expect world.remove("/a", whole_tree: true) == "remove user:ann/a, hide /a"
}
