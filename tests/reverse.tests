import ./world { World }

test "an item is named through every mount and chain of aliases, once each" {
  var world = World(["pack:art/a", "other:art/a"])
  for _ in 0..2 { world.table.mount("/pack", "pack") }
  world.table.mount("/art", "pack", root: "art")
  world.table.mount("/other", "other")
  world.table.alias("/skin", "/art")
  world.table.alias("/logo", "/skin/a")
  expect world.names_of("pack", each("art/a", "/art/./x/../a"))
    == ["/art/a", "/logo", "/pack/art/a", "/skin/a"]
  expect world.names_of("pack", "") == ["/pack"]
  expect world.names_of("pack", "art/missing") == [] and world.names_of("unknown", "art/a") == []
  expect world.names_of("pack", "../art/a") fails :escapes(_)
}

test "names are sorted by the bytes of their whole text" {
  var world = World(["base:x"])
  for at in ["/a", "/a-", "/B"] { world.table.mount(at, "base") }
  expect world.names_of("base", "x") == ["/B/x", "/a-/x", "/a/x"]
}

test "a name is left out if anything covers it" {
  var world = World(["base:a", "mod:a"])
  for at in ["/plain", "/layered", "/hidden", "/mounted", "/aliased", "/branch"] {
    world.table.mount(at, "base")
  }

  world.table.mount("/layered", "mod")
  world.table.hide(world.table.mount("/hidden", "patch"), "/hidden/a")
  world.table.mount("/mounted/a", "other")
  world.table.alias("/aliased/a", "/nowhere")
  world.table.mount("/branch/a/deep", "other")
  world.table.alias("/link", "/plain")
  world.table.mount("/link/a", "other")
  expect world.names_of("base", "a") == ["/plain/a"]
}

test "a merged folder's names belong to its highest copy" {
  var world = World(["base:d/a", "mod:d/b"])
  for store in ["base", "mod"] { world.table.mount("/", store) }
  expect world.names_of("mod", "d") == ["/d"] and world.names_of("base", "d") == []
}

test "names multiply through nested aliases, and all are found" {
  var world = World(["base:a"])
  world.table.mount("/0", "base")
  for level in 0..8 {
    for side in ["left", "right"] { world.table.alias("/{level + 1}/{side}", "/{level}") }
  }

  names = world.names_of("base", "a")
  expect names.size == 511 and names.all(name => world.read(name) == "base:a")
}
