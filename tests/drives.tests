// A name such as "C:" would take a store on Windows out of its folder.

import overlay { PathError }
import ./game { new_game }
import ./model { is_unreachable }

test "a name that begins with a drive makes a bad path, even if a parent step follows" {
  (world, _) = new_game([])
  path = each("/game/C:/Windows/x", "/game/art/d:x", "/game/C:/../art/hero.png")
  expect world.read(path) fails :bad_name(path)
  expect world.destination(path) fails :bad_name(path)
  expect world.plan_rename("/game/art/hero.png", path) fails :bad_name(path)
}

test "a layer's root can't have a drive, but a store's name can" {
  var (world, _) = new_game([])
  expect world.stores.create("C:/games", "a", :file)
  expect world.table.mount("/game/art", "base", root: "C:/games") fails :bad_name("C:/games")
  expect world.list("/game/art") == "hero.png"

  world.table.mount("/game", "C:/games")
  expect world.read("/game/a") == "C:/games:a" and world.names_of("C:/games", "a") == ["/game/a"]
}

test "a listing leaves out a drive, and other colons are legal" {
  var (world, _) = new_game(["player:C:/x", "player:12:30.log", "player:save:1"])
  expect world.list("/game") == "12:30.log art/ save:1"
  expect world.write("/game/save:1") == "player:save:1"
}

test "a name with a drive keeps its folder from being empty" {
  var (world, _) = new_game(["player:saves/C:x"])
  expect world.list("/game/saves") == ""
  expect world.remove("/game/saves") fails :not_empty
  expect world.remove("/game/saves", whole_tree: true) == "remove player:saves"
}

type Call =
  | read
  | write
  | kind
  | list
  | reverse
  | remove
  | rename_from
  | rename_to
  | hide
  | unhide
  | mount_point
  | root
  | marker
  | alias_path
  | alias_target
  | unalias

fn is_bad_path(call: Call, path: Str) -> Bool {
  var (world, player) = new_game([])
  {
    match call {
      :read => _ = world.read(path)
      :write => _ = world.destination(path)
      :kind => _ = world.kind_at(path)
      :list => _ = world.list(path)
      :reverse => _ = world.names_of("base", path)
      :remove => _ = world.plan_remove(path)
      :rename_from => _ = world.plan_rename(path, "/game/new")
      :rename_to => _ = world.plan_rename("/game/art", path)
      :hide => world.table.hide(player, path)
      :unhide => world.table.unhide(player, path)
      :mount_point => _ = world.table.mount(path, "base")
      :root => _ = world.table.mount("/new", "base", root: path)
      :marker => _ = world.table.mount("/new", "base", markers: [path])
      :alias_path => world.table.alias(path, "/new")
      :alias_target => world.table.alias("/new", path)
      :unalias => _ = world.table.unalias(path)
    }
  } catch e {
    return e is PathError(_)
  }

  false
}

// The first characters are each end of the letters, and those just outside them.
test "every call refuses just the names that begin with one ASCII letter and a colon" {
  name = each("A", "Z", "a", "z", "@", "[", "`", "\{", "1", "é", "ab", "") + each(":", ":x", "x")
  for path in [name, "/game/{name}", "/game/art/{name}/x"] {
    for call in Call.all { expect is_bad_path(call, path) == is_unreachable(path) }
  }
}
