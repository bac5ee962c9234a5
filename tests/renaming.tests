import overlay { Entry, Table }
import ./game { played_game }
import ./world { World }

test "a writable file is moved, and a lower one is copied and hidden" {
  var (world, _) = played_game()
  expect world.rename("/game/cfg.tmp", "/game/cfg.ini") == "move player:cfg.tmp player:cfg.ini"
  expect world.rename("/skin/tree.png", "/skin/hero.png")
    == "copy base:art/tree.png player:art/hero.png, hide /game/art/tree.png"
}

test "renaming to the same place is an empty plan, once a layer is writable" {
  var (world, player) = played_game()
  world.table.mount("/game", "patch")
  expect world.rename("/skin/tree.png", "/game/art/tree.png") == ""
  expect world.rename("/game/cfg.ini", "game/./cfg.ini") == ""
  world.table.unmount(player)
  expect world.rename("/skin/tree.png", "/game/art/tree.png") fails :read_only
}

fn game_with_old_art() -> (World, List<Text>) {
  var (world, player) = played_game()
  _ = world.remove("/game/art/spider.png")
  expect world.plan_rename("/game/art", "/game/old/art").marker?.layer == player
  expect world.rename("/game/art", "/game/old/art").split_text(", ") == [
    "make player:old",
    "move player:art player:old/art",
    "copy base:art/tree.png player:old/art/tree.png",
    "hide /game/art",
  ]

  (world, world.table.markers(player) else panic("it's still mounted"))
}

fn check_old_art(world: World) {
  expect world.list("/game/old/art") == "hero.png tree.png"
  expect world.read("/game/old/art/hero.png") == "player:old/art/hero.png"
  expect world.read("/game/old/art/tree.png") == "player:old/art/tree.png"
  expect world.list("/game") == "cfg.ini cfg.tmp old/" and world.kind_at("/game/art") is none
}

test "a tree is renamed with what shows in it, and what's hidden stays behind" {
  (world, markers) = game_with_old_art()
  check_old_art(world)
  expect markers == ["art", "art/spider.png"]
}

test "saved markers keep a renamed tree gone in a new table" {
  var (world, markers) = game_with_old_art()
  world.table = Table()
  world.table.mount("/game", "base")
  expect world.table.mount(
    "/game",
    "player",
    :writable,
    markers: markers + ["art/../cfg.ini"],
  ) fails :escapes(_)
  expect world.list("/game") == "art/ cfg.ini"

  cover = if each(false, true) { world.table.mount("/game/art", "saves") } else { none }
  world.table.mount("/game", "player", :writable, markers: markers)
  if cover is some(layer) { world.table.unmount(layer) }
  check_old_art(world)
}

test "each refusal has its own reason" {
  var (world, _) = played_game()
  world.table.mount("/saves", "saves", :writable)
  expect world.remove("/skin") fails :busy
  expect world.rename("/skin", "/game/../saves/x") fails :escapes(_)
  expect world.rename("/game/none", each("/skin", "/saves", "/")) fails :busy
  expect world.rename("/game/none", "/saves/x") fails :not_found
  expect world.rename("/game/cfg.ini", each("/saves/cfg.ini", "/other")) fails :other_mount
  expect world.rename("/game/art", "/skin/sub") fails :under_itself
  expect world.rename("/game/cfg.ini", "/game/cfg.ini/x") fails :under_itself
  expect world.rename("/game/cfg.ini", "/game/art") fails :taken
  expect world.rename("/game/art", "/game/cfg.ini") fails :taken
  expect world.rename("/skin/tree.png", "/game/cfg.ini/x") fails :file_in_way
}

test "a rename is shadowed by a higher marker on what it moves, or on where anything arrives" {
  var (world, _) = played_game()
  world.table.hide(world.table.mount("/game", "patch"), "/game/pics/tree.png")
  expect world.rename("/game/art", "/game/pics") fails :shadowed
  expect world.rename("/game/cfg.ini", "/game/x") fails :shadowed
  expect world.rename("/game/cfg.tmp", "/game/cfg.ini") fails :shadowed

  world.table.hide(world.table.mount("/game", "saves"), "/game/art/hero.png")
  expect world.rename("/game/art", "/game/other") fails :shadowed
}

test "a higher marker doesn't stop a rename if it only conceals what stays behind" {
  var (world, _) = played_game()
  patch = world.table.mount("/game", "patch")
  for path in ["/game/art/tree.png", "/game/pics/tree.png"] { world.table.hide(patch, path) }
  _ = world.rename("/game/art", "/game/pics")
  expect world.list("/game/pics") == "hero.png spider.png"
}

test "a rename makes the missing folders above its layer's root, and copies in order" {
  var world = World(["base:d/z", "base:d/e/b", "base:d/empty/", "mod:v2/d/e/a", "mod:v2/d/a"])
  world.table.mount("/", "base")
  world.table.mount("/", "mod", root: "v2")
  world.table.mount("/", "new", :writable, root: "u")
  expect world.rename("/d", "/x").split_text(", ") == [
    "make new:",
    "make new:u",
    "make new:u/x",
    "copy mod:v2/d/a new:u/x/a",
    "make new:u/x/e",
    "copy mod:v2/d/e/a new:u/x/e/a",
    "copy base:d/e/b new:u/x/e/b",
    "make new:u/x/empty",
    "copy base:d/z new:u/x/z",
    "hide /d",
  ]
}

test "a rename copies a name once, and leaves those that no path could reach" {
  var table = Table()
  table.mount("/", "archive")
  table.mount("/", "user", :writable)
  entries = [".", "..", "", "../x", "a\\b", "ok", "ok"].map(name => Entry { name, kind: :file })
  plan = table.plan_rename(
    "/d",
    "/e",
    (store, inner) => if inner == "" or "{store}:{inner}" == "archive:d" { :folder } else { none },
    (_, _) => entries,
  )

  var world = World(["archive:d/ok", "user:/"])
  world.table = table
  expect world.carry_out(plan) == "make user:e, copy archive:d/ok user:e/ok, hide /d"
}

test "what's beneath a file or another layer's marker stays behind, deep in a tree" {
  var world = World(["base:d/e/a", "base:d/f/a", "base:d/f/b", "middle:d/e", "user:d/e/b"])
  for store in ["base", "middle"] { world.table.mount("/", store) }
  world.table.mount("/", "empty", markers: ["d/f/a"])
  world.table.mount("/", "user", :writable)
  expect world.rename("/d", "/x")
    == "move user:d user:x, make user:x/f, copy base:d/f/b user:x/f/b, hide /d"
}
