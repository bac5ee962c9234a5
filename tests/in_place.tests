// Writes that ask to be in place.

import overlay { Destination, Item, Kind }
import ./game { modded_game }
import ./world { World }

// Says where a write in place would go, without making it.
fn goes_to(world: World, path: Str, kind: Kind = :file) -> Text {
  target = world.destination(path, kind, in_place: true)
  "{target.store}:{target.path}"
}

test "an item that shows from a writable layer is written where it is" {
  (world, _, mod) = modded_game()
  hero = Item { store: "mod", path: "v2/art/hero.png", kind: :file, layer: mod }
  expect world.destination("/skin/hero.png", in_place: true)
    == Destination { store: "mod", path: "v2/art/hero.png", layer: mod, current: hero }
  expect goes_to(world, "/game/mod.ini") == "mod:v2/mod.ini"
  expect goes_to(world, "/game/save.dat") == "player:save.dat"
  expect goes_to(world, "/game/art", :folder) == "mod:v2/art"
}

test "a write that doesn't ask still goes to the highest writable layer" {
  (world, _, _) = modded_game()
  target = world.table.resolve_write(
    "/skin/hero.png",
    (store, inner) => world.stores.kind_of(store, inner),
  )
  expect target.store == "player" and target.path == "art/hero.png"
}

test "once the player has a copy, that's the one that's edited" {
  var (world, _, _) = modded_game()
  expect world.write("/skin/hero.png") == "player:art/hero.png"
  expect goes_to(world, "/skin/hero.png") == "player:art/hero.png"
}

test "a new item, or an edit of a read-only one, goes to the layer that has its folder" {
  (world, _, mod) = modded_game()
  expect world.destination("/game/art/sword.png", in_place: true)
    == Destination { store: "mod", path: "v2/art/sword.png", layer: mod, current: none }
  expect goes_to(world, "/game/art/tree.png") == "mod:v2/art/tree.png"
  shown = world.destination("/game/art/tree.png", in_place: true).current
  expect shown?.store == "base" and shown?.path == "art/tree.png"
}

test "a name directly under the mount point goes to the highest layer that has its root" {
  var (world, _, _) = modded_game()
  expect goes_to(world, "/game/cfg.ini") == "player:cfg.ini"
  world.table.mount("/game", "player", :writable, root: "missing")
  expect goes_to(world, "/game/cfg.ini") == "player:cfg.ini"
}

test "if no writable layer has the folder, it's an ordinary write" {
  (world, _, _) = modded_game()
  expect goes_to(world, "/game/maps/two.map") == "player:maps/two.map"
}

test "only the immediate parent counts" {
  var (world, _, _) = modded_game()
  expect goes_to(world, "/game/art/icons/a.png") == "player:art/icons/a.png"
  expect world.write("/game/art/icons", :folder, in_place: true) == "mod:v2/art/icons"
  expect goes_to(world, "/game/art/icons/a.png") == "mod:v2/art/icons/a.png"
}

test "a higher layer with the folder gets new items, but not those that show from a lower one" {
  var (world, _, _) = modded_game()
  expect world.stores.create("player", "art", :folder)
  expect goes_to(world, "/game/art/sword.png") == "player:art/sword.png"
  expect goes_to(world, "/game/art/hero.png") == "mod:v2/art/hero.png"
}

test "the parent is the one that an alias leads to" {
  var (world, _, _) = modded_game()
  world.table.alias("/game/sword.png", "/skin/sword.png")
  expect goes_to(world, "/game/sword.png") == "mod:v2/art/sword.png"
}

test "a mount's own path has no parent in any layer" {
  var world = World(["lower:/"])
  world.table.mount("/m", "lower", :writable, root: "missing")
  world.table.mount("/m", "upper", :writable)
  expect goes_to(world, "/m", each(:file, :folder)) == "upper:"
}

test "a name that was removed comes back where it can be read" {
  var (world, _, _) = modded_game()
  _ = world.remove(each("/game/art/hero.png", "/game/art"), whole_tree: true)
  expect world.write("/skin/hero.png", in_place: true) == "player:art/hero.png"
  expect world.read("/skin/hero.png") == "player:art/hero.png"
}

test "a layer's own marker doesn't keep a write from it" {
  var (world, _, mod) = modded_game()
  world.table.hide(mod, "/game/art")
  expect goes_to(world, "/skin/tree.png") == "mod:v2/art/tree.png"
}

test "a layer can't take a write from beneath a read-only copy" {
  var (world, player, _) = modded_game()
  expect world.stores.create("patch", "art/hero.png", :file)
  world.table.mount("/game", "patch", beneath: player)
  expect goes_to(world, "/skin/hero.png") == "player:art/hero.png"
  world.table.unmount(player)
  expect goes_to(world, "/skin/hero.png") fails :shadowed
}

test "a layer is passed over if the write would conceal itself there" {
  var world = World(["disk:/", "mod:/"])
  world.table.mount("/", "mod", :writable)
  world.table.mount("/", "disk", :writable)
  world.table.mount("/", "disk", root: "overrides")
  expect world.write("/overrides") fails :shadowed
  expect world.write("/overrides", in_place: true) == "mod:overrides"
  expect world.read("/overrides") == "mod:overrides"
}

test "a file above the highest layer's root doesn't keep a write from a lower one" {
  var (world, _, _) = modded_game()
  world.table.mount("/game", "player", :writable, root: "save.dat/slot")
  expect world.write("/skin/sword.png") fails :file_in_way
  expect goes_to(world, "/skin/sword.png") == "mod:v2/art/sword.png"
  expect goes_to(world, "/skin/hero.png") == "mod:v2/art/hero.png"
}

test "a write in place is refused for the usual reasons" {
  var (world, _, _) = modded_game()
  world.table.mount("/ro", "base")
  expect goes_to(world, "/game/art") fails :folder_in_way
  expect goes_to(world, "/game/mod.ini/x") fails :file_in_way
  expect goes_to(world, "/game/mod.ini", :folder) fails :file_in_way
  expect goes_to(world, "/game/../x") fails :escapes(_)
  expect goes_to(world, "/other") fails :not_mounted
  expect goes_to(world, "/ro/cfg.ini") fails :read_only
}

test "a plan still changes only the highest writable layer" {
  var (world, player, _) = modded_game()
  expect world.plan_remove("/game/mod.ini").marker?.layer == player
  expect world.remove("/game/mod.ini") == "hide /game/mod.ini"
  expect world.rename("/skin/hero.png", "/game/hero.png")
    == "copy mod:v2/art/hero.png player:hero.png, hide /game/art/hero.png"
}
