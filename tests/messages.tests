// What each kind of refusal prints.

import overlay { PathError, PlanError, TableError, WriteError }
import ./game { new_game }

fn message_of(call: fn() fails PathError | PlanError | TableError | WriteError) -> Text? {
  call() catch e { return "{e}" }
  none
}

test "each kind of refusal prints its message" {
  var (world, _) = new_game(["base:cfg.ini"])
  expect message_of(() => _ = world.read("/game/C:/x"))
    == "/game/C:/x has a backslash, a NUL or a drive in it"
  expect message_of(() => world.table.alias("/skin", "/game"))
    == "an alias can't share /skin with a mount or another alias"
  expect message_of(() => _ = world.write("/other")) == "nothing is mounted there"
  expect message_of(() => _ = world.remove("/game/art")) == "that folder isn't empty"
}
