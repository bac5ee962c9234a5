import ./world { World }

test "a marker conceals lower layers until it's removed" {
  var world = World(["base:v1/old/a", "base:v1/old/b", "patch:old/b"])
  world.table.mount("/data", "base", root: "v1")
  patch = world.table.mount("/data", "patch")
  world.table.hide(patch, "/data/old")
  expect world.read("/data/old/a") is none and world.read("/data/old/b") == "patch:old/b"

  world.table.unhide(patch, "/data/old/a")
  expect world.read("/data/old/a") is none
  world.table.unhide(patch, "/data/old")
  expect world.read("/data/old/a") == "base:v1/old/a"
}

test "a marker doesn't touch a higher layer, a deeper mount or another mount of the store" {
  var world = World(["base:d/a", "base:d/b", "mod:d/a", "deep:a"])
  world.table.mount("/", "base")
  world.table.hide(world.table.mount("/", "patch"), "/d")
  world.table.mount("/", "mod")
  world.table.mount("/d/deep", "deep")
  world.table.mount("/original", "base")
  expect world.read("/d/b") is none
  expect world.read("/d/a") == "mod:d/a"
  expect world.read("/d/deep/a") == "deep:a"
  expect world.read("/original/d/b") == "base:d/b"
}

test "a marker works at any level of a tall stack" {
  var world = World(List.filled_by(8, n => "{n}:{n}").map(item => item[..]))
  layers = List.filled_by(8, n => world.table.mount("/", "{n}"))
  marked = each(0..8)
  world.table.hide(layers[marked], "/")
  for n in 0..8 { expect (world.read("/{n}") is none) == (n < marked) }
}

test "a layer's markers leave with it" {
  var world = World(["base:a"])
  world.table.mount("/", "base")
  patch = world.table.mount("/", "patch")
  world.table.hide(patch, "/a")
  world.table.unmount(patch)
  expect world.read("/a") == "base:a"
  expect world.table.hide(patch, "/a") fails :layer_not_there("/a")
}

test "a marker is refused where its layer doesn't serve the path" {
  var world = World([])
  outer = world.table.mount("/m", "outer")
  world.table.mount("/m/deep", "deep")
  path = each("/m/deep/a", "/other")
  expect world.table.hide(outer, path) fails :layer_not_there(_)
  expect world.table.unhide(outer, path) fails :layer_not_there(_)
}

test "a layer lists its markers once each, from its mount point, sorted by bytes" {
  var world = World([])
  other = world.table.mount("/m", "base")
  patch = world.table.mount("/m", "patch", root: "v1")
  world.table.alias("/link", "/m/a")
  for path in ["/m/é", "/m/a/b", "/link/b", "/m/a-b", "/m", "/m/Z", "/m/gone"] {
    world.table.hide(patch, path)
  }

  world.table.unhide(patch, "/m/gone")
  expect world.table.markers(patch) == ["", "Z", "a-b", "a/b", "é"]
  expect world.table.markers(other) == []
  world.table.unmount(patch)
  expect world.table.markers(patch) is none
}

test "a layer is mounted with markers, which are read as a root is" {
  var world = World(["base:a", "base:b", "base:d/c", "base:d/e"])
  world.table.mount("/m", "base")
  patch = world.table.mount("/m", "patch", markers: ["/d//./c/", "a", "d/c"])
  expect world.table.markers(patch) == ["a", "d/c"]
  expect world.list("/m") == "b d/" and world.list("/m/d") == "e"
  world.table.mount("/m", "blank", markers: [""])
  expect world.kind_at("/m") is none
}

test "a mount accepts a marker that a deeper mount or an alias covers" {
  var world = World(["base:deep/a", "base:link/a", "other:a"])
  world.table.mount("/m", "base")
  deep = world.table.mount("/m/deep", "other")
  world.table.alias("/m/link", "/m/deep")
  world.table.mount("/m", "patch", markers: ["deep/a", "link/a"])
  expect world.read("/m/deep/a") == "other:a" and world.read("/m/link/a") == "other:a"
  world.table.unmount(deep)
  world.table.unalias("/m/link")
  expect world.list("/m/deep") == "" and world.list("/m/link") == ""
}

test "one bad marker refuses the whole mount" {
  var world = World(["base:a", "patch:b"])
  world.table.mount("/", "base")
  expect world.table.mount("/", "patch", markers: ["a", "d/../a"]) fails :escapes("d/../a")
  expect world.table.mount("/new", "patch", markers: ["a\\b"]) fails :bad_name("a\\b")
  expect world.list("/") == "a"
}
