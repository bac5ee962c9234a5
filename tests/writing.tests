import ./world { World }

test "a write goes to the highest writable layer, and says what it replaces" {
  var world = World(["old:d/a"])
  world.table.mount("/data", "old", :writable)
  user = world.table.mount("/data", "user", :writable, root: "ann")
  world.table.mount("/data", "policy")
  world.table.alias("/d", "/data/d")
  expect world.destination("/d/a").layer == user
  expect world.destination("/d/a").current?.store == "old"
  expect world.destination("/d/b").current is none

  expect world.write("/d/a") == "user:ann/d/a" and world.read("/data/d/a") == "user:ann/d/a"
  expect world.destination("/d/a").current?.layer == user
  expect world.write("/d/e/f", :folder) == "user:ann/d/e/f" and world.list("/d") == "a e/"
}

test "a read-only mount doesn't pass a write to the one around it" {
  var world = World([])
  world.table.mount("/home", "user", :writable)
  world.table.mount("/home/system", "base")
  expect world.write("/home/system/a") fails :read_only
  expect world.write("/other") fails :not_mounted
  expect world.write("/home/system/../a") fails :escapes(_)
}

test "a hidden name can be written again, and the old contents stay hidden" {
  var world = World(["base:a", "base:d/old"])
  world.table.mount("/", "base")
  user = world.table.mount("/", "user", :writable)
  for path in ["/a", "/d"] { world.table.hide(user, path) }
  expect world.destination("/a").current is none
  expect world.write("/a/b") == "user:a/b" and world.read("/a/b") == "user:a/b"
  expect world.write("/d/new") == "user:d/new" and world.list("/d") == "new"
}

test "a write that couldn't be read back is refused" {
  var world = World(["policy:locked"])
  world.table.mount("/", "user", :writable)
  world.table.hide(world.table.mount("/", "policy"), "/banned")
  expect world.write(each("/locked", "/banned", "/banned/a")) fails :shadowed
}

test "a write is refused if it would conceal itself through an overlapping layer" {
  var world = World(["disk:/"])
  world.table.mount("/", "disk", :writable)
  world.table.mount("/", "disk", root: "overrides")
  expect world.write("/overrides") fails :shadowed
  expect world.write("/overrides", :folder) == "disk:overrides"
}

test "a folder isn't made over a file that conceals itself through an overlapping layer" {
  var world = World(["disk:a", "top:/"])
  world.table.mount("/", "disk", :writable)
  world.table.mount("/", "disk", root: "a")
  world.table.mount("/", "top")
  expect world.destination("/a", :folder) fails :shadowed
}

test "a write never turns a file into a folder, or a folder into a file" {
  var world = World(["base:file", "base:folder/a", "user:covered", "top:covered/a"])
  world.table.mount("/", "base")
  world.table.mount("/", "user", :writable)
  world.table.mount("/", "top")
  world.table.mount("/way/in", "other")
  expect world.write(each("/folder", "/way", "/")) fails :folder_in_way
  expect world.write(each("/file/a", "/file/a/b", "/covered/b")) fails :file_in_way
  expect world.write("/file", :folder) fails :file_in_way
}

test "a write is refused if there's a file on the way to its layer's root" {
  var world = World(["s:saves"])
  world.table.mount("/m", "s", :writable, root: each("saves", "saves/slot1", "saves/slot1/auto"))
  expect world.destination("/m/a.sav", each(:file, :folder)) fails :file_in_way
  expect world.destination("/m", :folder) fails :file_in_way
}

test "a file on the way to a layer's root doesn't affect the other layers" {
  var world = World(["s:saves", "user:a.sav"])
  world.table.mount("/m", "user", :writable)
  world.table.mount("/m", "s", root: "saves/slot1")
  expect world.read("/m/a.sav") == "user:a.sav"
  expect world.write("/m/b.sav") == "user:b.sav" and world.list("/m") == "a.sav b.sav"
}

test "a write deep in a lower layer's folders asks about each one only a few times" {
  folders = "a/".repeat(100)
  var world = World(["upper:{folders}", "lower:{folders}{folders}"])
  world.table.mount("/", "lower")
  world.table.mount("/", "upper", :writable)
  var questions = 0
  _ = world.table.resolve_write("{folders}{folders}x", (store, inner) => {
    questions += 1
    world.stores.kind_of(store, inner)
  })

  expect questions <= 1_000
}

data Misspelled {}

test "a store that ignores case can refuse a write to another spelling of a folder" {
  var world = World(["disk:system/a"])
  world.table.mount("/", "disk", :writable)
  world.table.mount("/system", "disk", root: "system")
  expect world.write("/system/b") fails :read_only
  expect world.table.resolve_write("/SYSTEM/b", (store, inner) => {
    kind = world.stores.kind_of(store, inner)
    if kind != world.stores.kind_of(store, inner.lower_ascii()) { fail Misspelled {} }
    kind
  }) fails Misspelled {}

  // To the table, this is just a new folder.
  expect world.destination("/SYSTEM/b").path == "SYSTEM/b"
}
