import overlay { Table }
import ./world { World }

fn world_with_skin() -> World {
  var world = World(["base:art/hd/a", "base:secret", "base:skin/old", "extra:b"])
  world.table.mount("/", "base")
  world.table.mount("/art/hd/extra", "extra")
  world.table.alias("/skin", "/art/hd")
  world
}

test "an alias shows its target, with the mounts under it, in place of what was there" {
  var world = world_with_skin()
  expect world.read("/skin/a") == "base:art/hd/a" and world.read("/skin/extra/b") == "extra:b"
  expect world.list("/skin") == "a extra/"

  expect world.table.unalias("/skin") and world.list("/skin") == "old"
  expect not world.table.unalias(each("/skin", "/art/hd/extra"))
}

test "aliases chain, and a deeper mount or alias wins over one" {
  var world = world_with_skin()
  world.table.alias("/current", "/skin")
  world.table.mount("/skin/a", "extra")
  world.table.alias("/current/c", "/art/hd/a")
  expect world.list("/current") == "a/ c extra/"
  expect world.read("/current/a/b") == "extra:b" and world.read("/current/c") == "base:art/hd/a"
  expect world.list("/art/hd") == "a extra/"
}

test "an alias can't reveal what's hidden, and one with nothing to show isn't listed" {
  var world = world_with_skin()
  world.table.alias("/peek", "/secret")
  expect world.list("/") == "art/ peek secret skin/"
  world.table.hide(world.table.mount("/", "patch"), each("/secret", "/peek"))
  expect world.read(each("/peek", "/secret")) is none
  expect world.list("/") == "art/ skin/"
}

test "a parent step can't leave an alias, or a mount that's reached through one" {
  world = world_with_skin()
  expect world.read("/skin/x/y/z/w/v/u/../../../../../../a") == "base:art/hd/a"
  expect world.read(each("/skin/../secret", "/skin/extra/../a")) fails :escapes(_)
}

test "an alias's own paths can't have parent steps" {
  var world = world_with_skin()
  expect world.table.alias("/link", "/skin/../secret") fails :escapes("/skin/../secret")
  expect world.table.alias("/skin/../link", "/art") fails :escapes("/skin/../link")
  expect world.table.unalias("/art/../skin") fails :escapes("/art/../skin")
}

test "an alias has its path to itself" {
  var world = world_with_skin()
  expect world.table.alias(each("/skin", "/art/hd/extra"), "/other") fails :occupied(_)
  expect world.table.mount("/skin", "extra") fails :occupied("/skin")
}

test "an alias that could lead back to itself is refused" {
  var table = Table()
  expect table.alias("/a/b", each("/a/b", "/a/b/c", "/a", "/")) fails :alias_loop("/a/b")
  table.alias("/a/b", "/c/d")
  table.alias("/c/d/e", "/f")
  expect table.alias("/f", each("/a", "/a/b", "/a/b/e", "/c")) fails :alias_loop("/f")
  table.alias("/f", "/a/c")
}

test "a long chain of aliases is followed to its end" {
  var world = World(["base:a"])
  world.table.mount("/0", "base")
  for link in 0..100 { world.table.alias("/{link + 1}", "/{link}") }
  expect world.read("/100/x/../a") == "base:a"
}
