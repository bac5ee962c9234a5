// A name such as "C:" would take a store on Windows out of its folder.

import overlay { PathError }
import ../test/calls { Arguments, Call }
import ./game { new_game }
import ./model { is_unreachable }

test "a name that begins with a drive makes a bad path, even if a parent step follows" {
  (world, _) = new_game([])
  path = each("/game/C:/Windows/x", "/game/art/d:x", "/game/C:/../art/hero.png")
  expect world.read(path) fails :bad_name(path)
  expect world.destination(path) fails :bad_name(path)
  expect world.plan_rename("/game/art/hero.png", path) fails :bad_name(path)
}

test "a layer's root can't have a drive, but a store's name can" {
  var (world, _) = new_game([])
  expect world.stores.create("C:/games", "a", :file)
  expect world.table.mount("/game/art", "base", root: "C:/games") fails :bad_name("C:/games")
  expect world.list("/game/art") == "hero.png"

  world.table.mount("/game", "C:/games")
  expect world.read("/game/a") == "C:/games:a" and world.names_of("C:/games", "a") == ["/game/a"]
}

test "a listing leaves out a drive, and other colons are legal" {
  var (world, _) = new_game(["player:C:/x", "player:12:30.log", "player:save:1"])
  expect world.list("/game") == "12:30.log art/ save:1"
  expect world.write("/game/save:1") == "player:save:1"
}

test "a name with a drive keeps its folder from being empty" {
  var (world, _) = new_game(["player:saves/C:x"])
  expect world.list("/game/saves") == ""
  expect world.remove("/game/saves") fails :not_empty
  expect world.remove("/game/saves", whole_tree: true) == "remove player:saves"
}

fn is_bad_path(call: Call, path: Str) -> Bool {
  var (world, player) = new_game([])
  other_path = if call == :rename_to { "/game/art" } else { "/game/new" }
  _ = call.make(
    edit world.table,
    path,
    Arguments { store: "base", other_path, layer: player },
    (store, inner) => world.stores.kind_of(store, inner),
    (store, inner) => world.stores.entries_of(store, inner),
  ) catch e {
    return e is PathError(_)
  }

  false
}

// The first characters are each end of the letters, and those just outside them.
test "every call refuses just the names that begin with one ASCII letter and a colon" {
  name = each("A", "Z", "a", "z", "@", "[", "`", "\{", "1", "é", "ab", "") + each(":", ":x", "x")
  for path in [name, "/game/{name}", "/game/art/{name}/x"] {
    for call in Call.all { expect is_bad_path(call, path) == is_unreachable(path) }
  }
}
