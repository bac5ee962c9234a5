import overlay { Item, Table }
import ./world { World }

test "a path is translated to a store and a path inside it" {
  var world = World(["pack:v2/maps/a"])
  layer = world.table.mount("/game/data", "pack", root: "v2")
  found =
    world.table.resolve("game//data/./maps/a/", (store, path) => world.stores.kind_of(store, path))
  expect found == Item { store: "pack", path: "v2/maps/a", kind: :file, layer }
  expect world.read("/game/data") == "pack:v2"
  expect world.read(each("/game/data/b", "/game/database/maps/a", "/maps/a")) is none
}

test "the deepest mount wins, in whichever order they were made" {
  var world = World(["outer:m/a", "outer:m/b", "outer:mm", "inner:a"])
  mounts = [("/", "outer"), ("/m", "inner")]
  for (at, store) in each(copy mounts[..], mounts.reversed()) { world.table.mount(at, store) }
  expect world.read("/m/a") == "inner:a"
  expect world.read("/m/b") is none
  expect world.read("/mm") == "outer:mm"
}

test "a single file can be mounted" {
  var world = World(["base:logo", "theme:dark/logo"])
  world.table.mount("/", "base")
  world.table.mount("/logo", "theme", root: "dark/logo")
  expect world.read("/logo") == "theme:dark/logo"
}

test "a layer goes on top, or directly beneath the one that's named" {
  var world = World(["base:a", "base:b", "user:a", "mod:a", "mod:b"])
  world.table.mount("/", "base")
  user = world.table.mount("/", "user")
  world.table.mount("/", "mod", beneath: user)
  expect world.read("/a") == "user:a" and world.read("/b") == "mod:b"
  expect world.table.mount("/other", "mod", beneath: user) fails :layer_not_there("/other")

  left = world.table.mount("/left", "base")
  world.table.mount("/right", "base")
  expect world.table.mount("/right", "mod", beneath: left) fails :layer_not_there("/right")
}

test "unmounting uncovers the next layer, and then the outer mount" {
  var world = World(["outer:m/a", "lower:a", "upper:a"])
  world.table.mount("/", "outer")
  lower = world.table.mount("/m", "lower")
  upper = world.table.mount("/m", "upper")
  expect world.table.unmount(upper) and world.read("/m/a") == "lower:a"
  expect world.table.unmount(lower) and world.read("/m/a") == "outer:m/a"

  world.table.mount("/m", "upper")
  expect not world.table.unmount(upper) and not world.table.unmount(lower)
}

test "an old id never names a new layer" {
  var table = Table()
  first = table.mount("/", "base")
  table.unmount(first)
  for n in 0..1_000 { expect table.mount("/{n}", "mod") != first }
  expect not table.unmount(first)
}

test "the way to a mount is made of folders, for as long as a mount needs them" {
  var world = World(["outer:a", "inner:x"])
  world.table.mount("/", "outer")
  first = world.table.mount("/a/b/c", "inner")
  second = world.table.mount("/a/d", "inner")
  expect world.kind_at(each("/a", "/a/b", "/a/b/c")) == :folder
  expect world.kind_at("/a/d/x") == :file and world.kind_at("/a/e") is none
  expect world.read("/a") is none

  world.table.unmount(first)
  expect world.kind_at("/a/b") is none and world.kind_at("/a") == :folder
  world.table.unmount(second)
  expect world.kind_at("/a") == :file and world.read("/a") == "outer:a"
}

test "parent steps work inside a mount, and never leave it" {
  var world = World(["disk:secret", "disk:jail/a", "outer:secret"])
  world.table.mount("/", "outer")
  world.table.mount("/box", "disk", root: "jail")
  expect world.read("/box/d/../a") == "disk:jail/a"
  expect world.read("/d/../box/a") == "disk:jail/a"
  expect world.read(
    each("/box/../secret", "/box/d/../../secret", "/box/../box/a", "/../secret")
  ) fails :escapes(_)
  expect world.read("/box/..\\secret") fails :bad_name(_)
}

test "a mount's own paths can't have parent steps" {
  var table = Table()
  expect table.mount("/mods/../saves", "disk") fails :escapes(_)
  expect table.mount("/mods", "disk", root: "mods/../secret") fails :escapes(_)
}

data Offline { store: Text }

test "a store's failure reaches the caller, and isn't taken for a missing file" {
  var table = Table()
  table.mount("/", "base")
  table.mount("/", "remote")
  expect table.resolve("/a", (store, _) => if store == "remote" {
    fail Offline { store }
  } else {
    :file
  }) fails Offline { store: "remote" }
}
