// How the calls treat the functions that they're given. Each question may be a trip to a disk.

import overlay { Entry, Kind, WriteError }
import ./world { World }

type Call = read | write | kind | list | reverse

// Makes a call about a path in a table of one mount at the top, and tells ask of each question.
fn make_call<E>(world: World, call: Call, path: Str, ask: fn(Text) fails E) {
  match call {
    :read => _ = world.table.resolve(path, (store, inner) => kind_of(world, store, inner, ask))
    :write => {
      _ = world.table.resolve_write(
        path,
        (store, inner) => kind_of(world, store, inner, ask),
      ) catch WriteError(_) {}
    }
    :kind => _ = world.table.kind_at(path, (store, inner) => kind_of(world, store, inner, ask))
    :list => {
      _ = world.table.list(
        path,
        (store, inner) => kind_of(world, store, inner, ask),
        (store, inner) => world.stores.entries_of(store, inner),
      )
    }
    :reverse =>
      _ = world.table.names_of("0", path, (store, inner) => kind_of(world, store, inner, ask))
  }
}

fn kind_of<E>(world: World, store: Str, inner: Str, ask: fn(Text) fails E) -> Kind? fails E {
  ask("{store}:{inner}")
  world.stores.kind_of(store, inner)
}

type Depth = Int where 0 <= it <= 20

// A layer whose store has one line of folders, which may end in a file.
type Line { depth: Depth, ends_in_file: Bool, is_writable: Bool }

test "no call asks the same question more than four times" (lines: [Line; 4], depth: Depth) {
  var world = World([])
  for n, line in lines {
    inner = "/a".repeat(line.depth).trim_prefix("/")
    expect world.stores.create("{n}", inner, if line.ends_in_file { :file } else { :folder })
    world.table.mount("/", "{n}", if line.is_writable { :writable } else { :read_only })
  }

  for call in Call.all {
    var counts = Map<Text, Int>()
    make_call(world, call, "/a".repeat(depth), question => counts.increment(question))
    expect counts.all((_, count) => count <= 4)
  }
}
