import ./world { World }

test "a marker conceals lower layers until it's removed" {
  var world = World(["base:v1/old/a", "base:v1/old/b", "patch:old/b"])
  world.table.mount("/data", "base", root: "v1")
  patch = world.table.mount("/data", "patch")
  world.table.hide(patch, "/data/old")
  expect world.read("/data/old/a") is none and world.read("/data/old/b") == "patch:old/b"

  world.table.unhide(patch, "/data/old/a")
  expect world.read("/data/old/a") is none
  world.table.unhide(patch, "/data/old")
  expect world.read("/data/old/a") == "base:v1/old/a"
}

test "a marker doesn't touch a higher layer, a deeper mount or another mount of the store" {
  var world = World(["base:d/a", "base:d/b", "mod:d/a", "deep:a"])
  world.table.mount("/", "base")
  world.table.hide(world.table.mount("/", "patch"), "/d")
  world.table.mount("/", "mod")
  world.table.mount("/d/deep", "deep")
  world.table.mount("/original", "base")
  expect world.read("/d/b") is none
  expect world.read("/d/a") == "mod:d/a"
  expect world.read("/d/deep/a") == "deep:a"
  expect world.read("/original/d/b") == "base:d/b"
}

test "a marker works at any level of a tall stack" {
  var world = World(List.filled_by(8, n => "{n}:{n}").map(item => item[..]))
  layers = List.filled_by(8, n => world.table.mount("/", "{n}"))
  marked = each(0..8)
  world.table.hide(layers[marked], "/")
  for n in 0..8 { expect (world.read("/{n}") is none) == (n < marked) }
}

test "a layer's markers leave with it" {
  var world = World(["base:a"])
  world.table.mount("/", "base")
  patch = world.table.mount("/", "patch")
  world.table.hide(patch, "/a")
  world.table.unmount(patch)
  expect world.read("/a") == "base:a"
  expect world.table.hide(patch, "/a") fails :layer_not_there("/a")
}

test "a marker is refused where its layer doesn't serve the path" {
  var world = World([])
  outer = world.table.mount("/m", "outer")
  world.table.mount("/m/deep", "deep")
  path = each("/m/deep/a", "/other")
  expect world.table.hide(outer, path) fails :layer_not_there(_)
  expect world.table.unhide(outer, path) fails :layer_not_there(_)
}
