import overlay { Entry, Table }
import ./world { World }

test "layers are merged in order of name, and the highest says what each name is" {
  var world =
    World(["base:z", "base:d/a", "base:e/a", "base:f", "mod:z", "mod:d/b", "mod:e", "mod:f/"])
  for store in ["base", "mod"] { world.table.mount("/", store) }
  expect world.list("/") == "d/ e f/ z"
  expect world.list("/d") == "a b"
  expect world.list("/f") == ""
  expect world.list(each("/e", "/z", "/missing")) is none
}

test "names are sorted by their bytes" {
  var world = World(["base:é", "base:b", "base:a-", "base:a/", "base:C"])
  world.table.mount("/", "base")
  expect world.list("/") == "C a/ a- b é"
}

test "a marker removes only lower layers' names" {
  var world = World(["base:a", "base:b", "base:c", "base:d/x", "patch:b", "patch:d/y", "mod:c"])
  world.table.mount("/", "base")
  patch = world.table.mount("/", "patch")
  world.table.mount("/", "mod")
  for path in ["/a", "/b", "/c", "/d"] { world.table.hide(patch, path) }
  expect world.list("/") == "b c d/"
  expect world.list("/d") == "y"
}

test "a file between two folders stops the merge" {
  var world = World(["bottom:d/e/a", "middle:d", "top:d/e/b"])
  for store in ["bottom", "middle", "top"] { world.table.mount("/", store) }
  expect world.list("/d/e") == "b"
}

test "deeper mounts are listed in place of what they cover" {
  var world = World(["base:empty/a", "base:logo/a", "base:way", "theme:logo"])
  world.table.mount("/", "base")
  world.table.mount("/empty", "nothing")
  world.table.mount("/logo", "theme", root: "logo")
  world.table.mount("/way/to/theme", "theme")
  expect world.list("/") == "logo way/"
  expect world.list("/way") == "to/"
  expect world.list("/way/to") == "theme/"
}

test "a store's names that no path could reach are left out, and repeats are listed once" {
  var table = Table()
  table.mount("/", "archive")
  entries = [".", "..", "", "../x", "a\\b", "ok", "ok"].map(name => Entry { name, kind: :file })
  expect table.list("/", (_, _) => :folder, (_, _) => entries)
    == [Entry { name: "ok", kind: :file }]
}
